// Helpers for tests that run the real server on a simulated network, disk and clock.
import json
import server/scenarios { Reply, TestClient, anonymous, as_user, power_loss, start }
import ../main { with_server }
import ./upload { Upload }

// Whatever the server hadn't synced to its disk is lost.
pub fn restart_after_power_loss() {
  power_loss()
  start([])
}

pub fn restart_with_admin(name: Str) {
  start(["ADMIN_NAME={name}", "ADMIN_PASSWORD={name} pass phrase"])
}

pub fn try_password(name: Str, password: Str) -> Reply {
  anonymous().post("/login", json.object().put("name", name).put("password", password).finish())
}

pub fn log_in(name: Str) -> TestClient {
  as_user(name).with_login(try_password(name, "{name} pass phrase"))
}

pub fn add_account(admin: TestClient, name: Str, role: Str) -> TestClient {
  account = json.object().put("name", name).put("password", "{name} pass phrase").put("role", role)
  expect admin.post("/accounts", account.finish()).status() == 201
  log_in(name)
}

pub data Mill { admin: TestClient, operator: TestClient, lab: TestClient, metallurgist: TestClient }

// Signs in again to a mill that's already open.
pub fn Mill.signed_in() -> Mill {
  Mill {
    admin: log_in("admin"),
    operator: log_in("operator"),
    lab: log_in("lab"),
    metallurgist: log_in("metallurgist"),
  }
}

// Returns the same mill, whose staff send this idempotency key. So a request that's repeated is a
// retry.
pub fn Mill.with_key(self, key: Str) -> Mill {
  Mill {
    ..self,
    operator: @operator.with_header("idempotency-key", key),
    lab: @lab.with_header("idempotency-key", key),
    metallurgist: @metallurgist.with_header("idempotency-key", key),
  }
}

// Makes the staff's accounts, and declares the kinds of test and the processes. Annealing
// invalidates the mechanical tests, `tensile` and `impact`, but not `chemistry` or a `micro`
// picture.
pub fn open_mill() -> Mill {
  admin = log_in("admin")
  metallurgist = add_account(admin, "metallurgist", "metallurgist")
  declarations = [
    ("/kinds/chemistry", `{"required":true}`),
    ("/kinds/tensile", `{"required":true}`),
    ("/kinds/impact", `{"required":false}`),
    ("/kinds/micro", `{"required":false}`),
    ("/processes/anneal", `{"invalidates":["tensile","impact"]}`),
    ("/processes/skin-pass", `{"invalidates":[]}`),
    ("/processes/recoil", `{"invalidates":[]}`),
    ("/processes/shear", `{"invalidates":[]}`),
  ]
  for (path, body) in declarations { expect metallurgist.put(path, body).status() == 200 }

  operator = add_account(admin, "operator", "operator")
  lab = add_account(admin, "lab", "lab")
  Mill { admin, operator, lab, metallurgist }
}

// Most scenes begin with one of these three.
pub fn with_mill(scene: fn(Mill)) { with_server(() => scene(open_mill())) }

// The mill has a slab S of length 10, and only requires tensile tests.
pub fn with_slab(scene: fn(Mill)) {
  with_mill(mill => {
    expect mill.metallurgist.put("/kinds/chemistry", `{"required":false}`).status() == 200
    mill.add_slab("S", "10")
    scene(mill)
  })
}

// It has that slab, and the customers ann and bob.
pub fn with_customers(scene: fn(Mill, TestClient, TestClient)) {
  with_slab(mill => {
    ann = add_account(mill.admin, "ann", "customer")
    scene(mill, ann, add_account(mill.admin, "bob", "customer"))
  })
}

pub fn refusal(reply: Reply) -> Text { "{reply.status()} {reply.text_at("error")}" }

pub fn Mill.add_slab(self, id: Str, length: Str) {
  slab = json.object().put("id", id).put("length", length)
  expect @operator.post("/slabs", slab.finish()).status() == 201
}

pub fn Mill.roll(self, id: Str, into: Str, length: Str, process: Str = "skin-pass") {
  step = json.object().put("process", process).put("into", into).put("length", length)
  expect @operator.post("/pieces/{id}/roll", step.finish()).status() == 201
}

pub fn Mill.rewind(self, id: Str, into: Str) {
  step = json.object().put("process", "recoil").put("into", into)
  expect @operator.post("/pieces/{id}/rewind", step.finish()).status() == 201
}

pub fn Mill.treat(self, id: Str, into: Str, process: Str) {
  step = json.object().put("process", process).put("into", into)
  expect @operator.post("/pieces/{id}/treat", step.finish()).status() == 201
}

pub fn Mill.anneal(self, id: Str, into: Str) { @treat(id, into, "anneal") }

pub fn Mill.undo(self, id: Str) {
  expect @operator.post("/pieces/{id}/undo", "").status() == 204
}

data Part is json.Json { id: Text, length: Text }

// Each part is an id and a length.
pub fn Mill.try_cut(self, id: Str, parts: [(Str, Str)], process: Str = "shear") -> Reply {
  into = parts.map(part => Part { id: part.0, length: part.1 })
  @operator.post(
    "/pieces/{id}/cut",
    json.object().put("process", process).put("into", into).finish(),
  )
}

pub fn Mill.cut(self, id: Str, parts: [(Str, Str)], process: Str = "shear") {
  expect @try_cut(id, parts, process).status() == 201
}

pub fn Mill.try_deliver(self, id: Str, customer: Str) -> Reply {
  @operator.post("/pieces/{id}/deliver", json.object().put("customer", customer).finish())
}

pub fn Mill.deliver(self, id: Str, customer: Str) {
  expect @try_deliver(id, customer).status() == 204
}

// Has the lab store a file, and returns its id. To see the whole reply, use `Upload.send`.
pub fn Mill.upload(self, file: Upload) -> Text { file.send(@lab).text_at("id") }

// Uploads a failed test, and returns the file's id.
pub fn Mill.fail_test(self, id: Str, name: Str, from: Str, to: Str, kind: Str = "tensile") -> Text {
  @upload(Upload { piece: id, name, kind, from, to, verdict: "fail" })
}

pub fn Mill.try_rename(self, id: Str, file: Str, name: Str) -> Reply {
  @lab.put("/pieces/{id}/files/{file}/name", json.object().put("name", name).finish())
}

pub fn Mill.rename(self, id: Str, file: Str, name: Str) {
  reply = @try_rename(id, file, name)
  expect reply.status() == 200 and reply.text_at("id") == file and reply.text_at("name") == name
}

pub fn Mill.withdraw(self, id: Str, file: Str) {
  expect @lab.delete("/pieces/{id}/files/{file}").status() == 204
}

// Returns a line such as "bend.pdf 0..25/2" for each of a piece's files.
pub fn files_of(client: TestClient, id: Str) -> List<Text> {
  spans_in(client.get("/pieces/{id}/files?limit=200"), "files", "name")
}

// Returns a line such as "tensile 0..25/2" for each length of a piece that needs a test.
pub fn Mill.untested(self, id: Str) -> List<Text> {
  spans_in(@metallurgist.get("/pieces/{id}/untested"), "untested", "kind")
}

pub fn Mill.is_held(self, id: Str) -> Bool {
  json.parse(@lab.get("/pieces/{id}/failures").body).at("held").bool()
}

pub fn Mill.held_stock(self) -> List<Text> { @held_pieces("limit=2") }

// Returns a line such as "A ann" for each piece to recall.
pub fn Mill.recalls(self) -> List<Text> { @held_pieces("limit=2&status=delivered") }

fn Mill.held_pieces(self, query: Str) -> List<Text> {
  pages = pages_of(@metallurgist, "/holds?{query}")
  lines = pages.flat_map(page => List.filled_by(page.int_at("pieces.size"), i => {
    customer = json.parse(page.json_at("pieces.{i}")).at("customer").opt_text()
    page.text_at("pieces.{i}.id") + (customer.map(name => " {name}") else "")
  }))

  expect pages.size == max(lines.size.ceil_div(2), 1)
  lines
}

pub fn Mill.try_release(self, id: Str, file: Str, reason: Str = "retested") -> Reply {
  @metallurgist.put("/pieces/{id}/releases/{file}", json.object().put("reason", reason).finish())
}

pub fn Mill.release(self, id: Str, file: Str, reason: Str = "retested") {
  expect @try_release(id, file, reason).status() == 204
}

pub fn Mill.try_take_back(self, id: Str, file: Str) -> Reply {
  @metallurgist.delete("/pieces/{id}/releases/{file}")
}

// Returns a line such as "FILE tensile 0..25/2" or "FILE tensile 0..1, retested on S" for each of a
// piece's failures, from small pages.
pub fn Mill.failures(self, id: Str) -> List<Text> {
  pages = pages_of(@operator, "/pieces/{id}/failures?limit=2")
  lines = pages.flat_map(page => {
    expect page.json_at("held") == pages[0].json_at("held")
    spans = spans_in(page, "failures", "kind")
    List.filled_by(spans.size, i => {
      line = "{page.text_at("failures.{i}.file")} {spans[i]}"
      if not page.json_at("failures.{i}").contains(`"release":`) { return line }
      release = "failures.{i}.release"
      "{line}, {page.text_at("{release}.reason")} on {page.text_at("{release}.piece")}"
    })
  })

  expect pages.size == max(lines.size.ceil_div(2), 1)
  lines
}

// Follows `next` to the last page. The path has to have a query already.
pub fn pages_of(client: TestClient, path: Str) -> List<Reply> {
  var pages: List<Reply> = [client.get(path)]
  while json.parse(pages[pages.size - 1].body).at("next").opt_text() is some(next) {
    expect pages.size < 100
    pages.push(client.get("{path}&cursor={next}"))
  }

  pages
}

pub fn spans_in(reply: Reply, list: Str, label: Str) -> List<Text> {
  List.filled_by(reply.int_at("{list}.size"), i => {
    item = "{list}.{i}"
    "{reply.text_at("{item}.{label}")} {reply.text_at("{item}.from")}..{reply.text_at("{item}.to")}"
  })
}
