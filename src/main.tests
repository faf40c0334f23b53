// These tests run the real server on a simulated network, disk and clock.
import random
import tasks
import server/scenarios { Reply, anonymous, served_routes, wait }
import ./testing/mill {
  Mill, files_of, refusal, restart_after_power_loss, with_customers, with_mill, with_slab,
}
import ./testing/model { Mark, Strip }
import ./testing/shift { Shift }
import ./testing/upload { Upload, acme_pull }
import ./testing/writes { ReadyMill, Write, summary_at_first }

with scenarios

// The server starts with no data, and with an admin called "admin".
pub fn with_server(scene: fn()) {
  scenarios.run(main, settings: ["ADMIN_NAME=admin", "ADMIN_PASSWORD=admin pass phrase"], scene)
}

// An earlier version gave every admin the lowest rank.
fn add_two_old_admins() {
  with saved_state.Store = database.open(store_options) {
    members.add_admin_from_env("FIRST_NAME", "OLD_PASSWORD", database, role: admin_rank)
    members.add_admin_from_env("SECOND_NAME", "OLD_PASSWORD", database, role: admin_rank)
  }
}

fn main_after_old_admins() -> u8 {
  add_two_old_admins() catch _ { return 1 }
  main()
}

// The server starts with the admins "admin" and "admin2", as an earlier version stored them.
pub fn with_old_admins(scene: fn()) {
  old_admins = ["FIRST_NAME=admin", "SECOND_NAME=admin2", "OLD_PASSWORD=an old pass phrase"]
  scenarios.run(main_after_old_admins, settings: old_admins, scene)
}

test "a retry of an upload gets its first reply, even once its piece is gone or replaced" {
  with_slab(mill => {
    keyed = mill.with_key("k1").lab
    first = Upload {}.send(keyed)
    expect mill.lab.delete("/pieces/S/files/{first.text_at("id")}").status() == 204
    slow_retry = Upload {}.begin(keyed)
    expect mill.operator.delete("/slabs/S").status() == 204
    expect Upload {}.send(keyed).body == first.body
    mill.add_slab("S", "10")
    expect slow_retry.finish().body == first.body
    expect files_of(mill.lab, "S").is_empty()
  })
}

test "only a retry with the same key, within a day, gets a stored file's first reply" {
  with_slab(mill => {
    keyed = mill.with_key("k1").lab
    (first, retry) = (Upload {}.send(keyed), Upload {}.send(keyed))
    expect first.status() == 201 and retry.status() == 201 and retry.body == first.body
    expect refusal(Upload {}.send(mill.with_key("k2").lab)) == "409 duplicate_file"

    wait(48h, jumps: 2)
    later = Mill.signed_in()
    expect refusal(Upload {}.send(later.with_key("k1").lab)) == "409 duplicate_file"
    expect files_of(later.lab, "S").size == 1
    expect later.lab.get("/pieces/S/files").text_at("files.0.id") == first.text_at("id")
  })
}

test "a refusal isn't remembered under its key" {
  with_slab(mill => {
    file = mill.upload(Upload {})
    keyed = mill.with_key("k1").lab
    expect refusal(Upload {}.send(keyed)) == "409 duplicate_file"
    expect mill.lab.delete("/pieces/S/files/{file}").status() == 204
    expect Upload {}.send(keyed).status() == 201
  })
}

fn expect_bad_name(reply: Reply, name: Str) {
  expect refusal(reply) == "400 bad_request" and reply.text_at("message").contains(name)
}

test "an upload with a misspelled verdict is refused, and not stored without one" {
  with_customers((mill, _, _) => {
    for (extra, name) in [
      ("Verdict=fail", "Verdict"),
      ("verdit=fail", "verdit"),
      ("verdict=fail&note=x", "note"),
    ] {
      path = "{acme_pull.path()}&{extra}"
      expect_bad_name(mill.lab.post(path, "410 MPa", :text), name)
      expect mill.operator.post(path, "410 MPa", :text).status() == 403
    }

    expect files_of(mill.lab, "S").is_empty()
    expect Upload { ..acme_pull, verdict: "fail" }.send(mill.lab).status() == 201
    expect refusal(mill.try_deliver("S", "ann")) == "409 on_hold"
  })
}

test "a list with a misspelled query is refused, and not taken for another list" {
  with_customers((mill, ann, bob) => {
    mill.deliver("S", "ann")
    _ = mill.fail_test("S", "F", "0", "10")
    (misspelled, right) = ("/holds?stat=delivered", "/holds?status=delivered&limit=1")
    expect_bad_name(mill.metallurgist.get(misspelled), "stat")
    expect mill.metallurgist.get(right).text_at("pieces.0.id") == "S"
    expect ann.get(misspelled).status() == 403 and ann.get(right).status() == 403

    expect_bad_name(ann.get("/pieces/S/files?kind=tensile"), "kind")
    expect ann.get("/pieces/S/files").status() == 200
    hidden = bob.get("/pieces/S/files?kind=tensile")
    missing = bob.get("/pieces/nothing/files?kind=tensile")
    expect hidden.status() == missing.status() and hidden.body == missing.body
  })
}

// A query with every name that the route takes, or none if it's neither an upload nor a list. A GET
// counts as a list unless it's named here, so a new one can't be forgotten.
table full_query(method: Str, pattern: Str) -> Str? {
  "POST" | "/pieces/:id/files"          => "name=a&kind=tensile&from=0&to=1&verdict=fail"
  "GET"  | "/catalog"                   => ""
  "GET"  | "/holds"                     => "cursor=&limit=1&status=delivered"
  "GET"  | "/untested"                  => "cursor=&limit=1&status=delivered&kind=tensile"
  "GET"  | "/pieces/:id/untested"       => "kind=tensile"
  "GET"  | "/healthz" or "/pieces/:id"  => none
  "GET"  | "/pieces/:id/files/:file_id" => none
  "GET"  | _                            => "cursor=&limit=1"
  _      | _                            => none
}

test "no upload or list ignores a name in its query, or lets one hide a 401 or a 403" {
  set_time_limit(2m)
  any_route_takes = ["name", "kind", "from", "to", "verdict", "cursor", "limit", "status"]
  with_customers((mill, ann, _) => {
    mill.deliver("S", "ann")
    for (method, pattern) in served_routes() {
      query = full_query(method, pattern) else continue
      path = "{pattern.replace(":id", "S")}?"
      body = if method == "POST" { "410 MPa" } else { "" }
      for name in any_route_takes[..] + ["note", "verdict[]", "limit ", "prüfung"] {
        if query.contains("{name}=") {
          // It's spelled wrongly, in place of the right name, even one that's needed.
          misspelled = query.replace("{name}=", "{name.upper_ascii()}=")
          expect_bad_name(mill.lab.call(method, path + misspelled, body), name.upper_ascii())
          continue
        }

        for extra in ["{name.percent_encode()}=1", name.percent_encode()] {
          expect_bad_name(mill.lab.call(method, "{path}{extra}&{query}", body), name)
        }
      }

      several = mill.lab.call(method, "{path}{query}&first=1&limit=0&second=2", body)
      for name in ["first", "second"] { expect_bad_name(several, name) }
      if method == "POST" { expect files_of(mill.lab, "S").is_empty() }

      for caller in [anonymous(), ann, mill.admin, mill.operator, mill.lab] {
        usual = caller.call(method, path + query, body).status()
        expect usual != 400
        expect caller.call(method, "{path}{query}&note=x", body).status()
          == if usual is 401 | 403 { usual } else { 400 }
      }
    }
  })
}

test "a retry of a rename gets its first reply, and doesn't undo a later one" {
  with_slab(mill => {
    file = mill.upload(acme_pull)
    keyed = mill.with_key("k1")
    keyed.rename("S", file, "one.txt")
    mill.rename("S", file, "two.txt")
    restart_after_power_loss()
    keyed.rename("S", file, "one.txt")
    expect files_of(mill.lab, "S") == ["two.txt 0..10"]
  })
}

fn upload_or_cut(mill: Mill, number: Int) -> Reply {
  if number == 0 {
    Upload { name: "pull", from: "2", to: "6" }.send(mill.with_key("upload").lab)
  } else {
    mill.with_key("cut").try_cut("S", [("A", "4"), ("B", "6")])
  }
}

// Each run has a different fault: a crash, a power loss, a full disk or a failed sync.
test "whatever fails, what was accepted is kept and a retry doesn't record it twice" {
  set_time_limit(5m)
  with_mill(mill => {
    mill.add_slab("S", "10")
    replies = simulate(() => tasks.map_index(2, i => upload_or_cut(mill, i)))
    if replies[0].end is :status(201) { expect files_of(mill.lab, "S") == ["pull 2..6"] }
    if replies[1].end is :status(201) { expect mill.lab.get("/pieces").int_at("pieces.size") == 3 }

    retries = tasks.map_index(2, i => upload_or_cut(mill, i))
    expect retries.all(reply => reply.status() == 201)
    expect files_of(mill.lab, "A") == ["pull 2..4"] and files_of(mill.lab, "B") == ["pull 0..2"]
    expect mill.lab.get("/pieces/B/files/{retries[0].text_at("id")}").body == "410 MPa"
  })
}

test "whatever fails, each kind of write is made whole or not at all, and once after a retry" {
  set_time_limit(10m)
  write = each(Write.all)
  with_server(() => {
    ready = ReadyMill()
    reply = simulate(() => ready.send(write))
    if reply.end == :status(write.status) {
      expect ready.summary() == write.result
    } else {
      summary = ready.summary()
      expect summary == summary_at_first or summary == write.result
    }

    retry = ready.send(write)
    expect retry.status() == write.status
    if reply.end == :status(write.status) { expect retry.body == reply.body }
    restart_after_power_loss()
    expect ready.summary() == write.result
  })
}

// Most repeats would be refused anyway, since the piece has left stock. These wouldn't.
test "a late retry doesn't repeat a write that has since been taken back" {
  write = each(Write.all)
  with_server(() => {
    ready = ReadyMill()
    reply = ready.send(write)
    expect ready.summary() == write.result
    ready.take_back(write, reply)
    restart_after_power_loss()
    wait(23h, jumps: 2)

    retry = ready.send(write)
    expect retry.status() == write.status and retry.body == reply.body
    expect ready.summary() == summary_at_first
  })
}

test "a retry that races with its first try doesn't repeat the write" {
  set_time_limit(5m)
  write = each(Write.all)
  with_server(() => {
    ready = ReadyMill()
    replies = simulate(only: [], () => tasks.map_index(2, _ => ready.send(write)))
    expect replies.all(reply => reply.status() == write.status and reply.body == replies[0].body)
    expect ready.summary() == write.result
  })
}

// Does one random thing to a piece, on the server and in the model, and returns what it became.
fn random_step(mill: Mill, edit rng: random.Rng, strip: Strip, id: Str) -> List<Strip> {
  length = strip.length()
  match rng.below(7) {
    0 | 1 if length < 200 => {
      factor = 2 + rng.below(6)
      mill.roll(strip.id, id, "{length * factor}")
      [strip.stretched(id, factor)]
    }
    2 | 3 if length > 1 => {
      at = 1 + rng.below(length - 1)
      mill.cut(strip.id, [("{id}a", "{at}"), ("{id}b", "{length - at}")])
      [strip.part("{id}a", 0, at), strip.part("{id}b", at, length)]
    }
    4 => {
      mill.anneal(strip.id, id)
      [strip.annealed(id)]
    }
    else => {
      mill.rewind(strip.id, id)
      [strip.rewound(id)]
    }
  }
}

fn whole(cells: Int) -> Text { "{cells}" }

test "files and untested lengths match a model that paints them on the steel" {
  var rng = random.new(u64(each(0..30)))
  rounds = 25
  with_mill(mill => {
    mill.add_slab("S", "7")
    var stock: List<Strip> = [Strip("S", 7)]
    for number in 0..rounds {
      var strip = stock.remove(rng.below(stock.size))
      kind = ["chemistry", "tensile"][rng.below(2)]
      from = rng.below(strip.length() + 1)
      to = from + rng.below(strip.length() + 1 - from)
      name = "{number}"
      _ = mill.upload(Upload { piece: strip.id, name, kind, from: "{from}", to: "{to}" })
      strip.paint(Mark { number, name, kind }, from, to)

      for made in random_step(mill, edit rng, strip, "P{number}") {
        expect files_of(mill.lab, made.id) == made.files(rounds, whole)
        expect mill.untested(made.id)
          == made.untested("chemistry", whole) + made.untested("tensile", whole)
        stock.push(made)
      }
    }
  })
}

test "a random shift at the mill leaves everyone seeing what the model does" (seed: u64) {
  set_time_limit(5m)
  with_server(() => {
    var shift = Shift(seed)
    for _ in 0..2 {
      for _ in 0..40 { shift.act() }
      shift.check_everything()
    }
  })
}

test "whatever happens during uploads, each is stored just when the model stores it" (seed: u64) {
  set_time_limit(5m)
  with_server(() => {
    var shift = Shift(seed)
    for _ in 0..150 { shift.act_during_uploads() }
    shift.check_everything()
  })
}

test "whatever fails its test or is released, the same pieces are held as in the model" (
  seed: u64,
) {
  set_time_limit(5m)
  with_server(() => {
    var shift = Shift(seed)
    for _ in 0..80 { shift.act_on_failures() }
    shift.check_everything()
  })
}
