// Every test sends its files as an Upload, either at once or with a pause partway. A test names
// just the fields that matter to it, and the defaults cover all of the slab that `with_slab` adds.
import server/scenarios { Reply, TestClient, close, write }

pub data Upload {
  piece: Text = "S",
  name: Text = "pull.txt",
  kind: Text = "tensile",
  from: Text = "0",
  to: Text = "10",
  contents: Text = "410 MPa",
  verdict: Text? = none,
}

// Its name gives away a customer, so it's one to rename.
pub const acme_pull = Upload { name: "acme-pull.txt" }

pub fn Upload.path(self) -> Text {
  verdict = @verdict.map(word => "&verdict={word}") else ""
  "/pieces/{@piece}/files?name={@name}&kind={@kind}&from={@from}&to={@to}{verdict}"
}

pub fn Upload.send(self, by: TestClient) -> Reply { by.post(@path(), @contents, :text) }

pub fn Upload.send_as(self, by: TestClient, media_type: Str) -> Reply {
  by.with_header("content-type", media_type).call_with_bytes("POST", @path(), @contents)
}

pub type UnderWay { connection: Text, rest: Text }

// Sends all but the last byte, with no media type, and waits until the server is reading the file.
// Uploads that are under way together each need a connection of their own.
pub fn Upload.begin(self, by: TestClient, connection: Str = "upload") -> UnderWay {
  var head = "POST {@path()} HTTP/1.1\r\nhost: 127.0.0.1\r\ncontent-length: {@contents.size}\r\n"
  for (name, value) in by.headers { head.add("{name}: {value}\r\n") }
  last = @contents.size - 1
  expect write(connection, "{head}\r\n{@contents[..last]}", 100ms)[0].end is :gave_up
  UnderWay { connection, rest: @contents[last..] }
}

pub fn UnderWay.finish(self) -> Reply {
  replies = write(@connection, @rest, 5s)
  close(@connection)
  expect replies.size == 1
  replies[0]
}
