// Finds the stored file that an upload or a rename would make a copy of, and words the refusal.
import json
import server/http { Response }
import ./state { Report, State, Verdict }

pub data StoredCopy { id: Text, verdict: Verdict? }

// Returns the oldest stored file that this report duplicates, whatever its verdict. `own_key` is
// the report's, if it's stored already.
pub fn find(state: State, report: Report, own_key: (Text, Text)? = none) -> StoredCopy? {
  claim if result is none {
    every key: (Text, Text) {
      if state.reports.row(key) is some(stored) and report.duplicates(stored) { key == own_key }
    }
  }

  claim if result is some(found) {
    any key: (Text, Text) {
      state.reports.row(key) is some(stored)
        and (key.1 == found.id and stored.verdict == found.verdict)
        and (stored.sample.piece == report.sample.piece
          and stored.sample.kind == report.sample.kind)
        and stored.file.sha256 == report.file.sha256
    }
  }

  for row in state.reports.all_with_key(it => it.upload, report.upload_key(report.name())) {
    if row.key() == own_key { continue }
    prove identical(state.reports.row(row.key()), some(row.value()))
    (_, id) = row.key()
    return StoredCopy { id, verdict: row.value().verdict }
  }

  none
}

// Each case is named after the code that it's sent as.
pub type CopyRefusal = duplicate_file(StoredCopy) | verdict_differs(StoredCopy)

pub fn CopyRefusal.response(self) -> Response {
  match self {
    :duplicate_file(stored) =>
      conflict("duplicate_file", "that file is already stored, as {stored.id}")
    :verdict_differs(stored) => {
      verdict = stored.verdict?.name else "none"
      conflict(
        "verdict_differs",
        "that file is stored as {stored.id}, whose verdict is {verdict}, so withdraw it first",
      )
    }
  }
}

// An error.Error's message can't hold an id, so this is written as `http.coded_errors` would.
fn conflict(code: Str, message: Str) -> Response {
  http.json(409, json.object().put("error", code).put("message", message).finish())
}
