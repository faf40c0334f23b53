// The Content-Type of a download. An upload's may have the file's name in any of its parameters.

const charset_bytes =
  ascii_set_where(c => c is 'a'..='z' | 'A'..='Z' | '0'..='9' | '-' | '_' | '.' | '+' | ':')

// Keeps just the media type and its charset.
pub fn for_download(uploaded: Str) -> Text {
  (media_type, parameters) = uploaded.cut(';')
  for parameter in split(parameters else "") {
    charset = as_charset(parameter) else continue
    return "{media_type.trim()}; {charset}"
  }

  media_type.trim()
}

// Splits at each semicolon that isn't inside a quoted value.
fn split(parameters: Str) -> List<Text> {
  var parts = List<Text>(), part = "", is_quoted = false, is_escaped = false
  for char in parameters.chars {
    if is_quoted {
      is_quoted = is_escaped or char != '"'
      is_escaped = not is_escaped and char == '\\'
    } else if char == ';' {
      parts.push(replace(edit part, ""))
      continue
    } else {
      is_quoted = char == '"' and part.trim_end().ends_with("=")
    }

    part.push_char(char)
  }

  parts + [part]
}

// Returns the parameter if it gives a charset, without whatever follows that, such as a comment.
fn as_charset(parameter: Str) -> Text? {
  (name, rest) = parameter.cut('=')
  if not name.trim().equals_no_case_ascii("charset") { return none }
  value = (try rest).trim()
  quote = if value.starts_with("\"") { "\"" } else { "" }
  charset = value[quote.size..value.skip(quote.size, charset_bytes)]
  if charset.is_empty() { none } else { "{name.trim()}={quote}{charset}{quote}" }
}

test "any media type can be downloaded, with at most one parameter" (uploaded: Text, value: Text) {
  expect for_download("{uploaded};charset={value}").count(";") <= 1
}
