// These tests run the real server on a simulated network, disk and clock.
import random
import tasks
import server/scenarios { Reply, TestClient, anonymous, served_routes, wait }
import ./testing/mill {
  Mill, add_account, files_of, refusal, restart_after_power_loss, with_customers, with_mill,
  with_slab,
}
import ./testing/model { Mark, Strip }
import ./testing/shift { Shift }
import ./testing/upload { Upload, acme_pull }
import ./testing/writes { ReadyMill, Write, summary_at_first }

with scenarios

// The server starts with no data, and with an admin called "admin".
pub fn with_server(scene: fn()) {
  scenarios.run(main, settings: ["ADMIN_NAME=admin", "ADMIN_PASSWORD=admin pass phrase"], scene)
}

// An earlier version gave every admin the lowest rank.
fn add_two_old_admins() {
  with saved_state.Store = database.open(store_options) {
    members.add_admin_from_env("FIRST_NAME", "OLD_PASSWORD", database, role: admin_rank)
    members.add_admin_from_env("SECOND_NAME", "OLD_PASSWORD", database, role: admin_rank)
  }
}

fn main_after_old_admins() -> u8 {
  add_two_old_admins() catch _ { return 1 }
  main()
}

// The server starts with the admins "admin" and "admin2", as an earlier version stored them.
pub fn with_old_admins(scene: fn()) {
  old_admins = ["FIRST_NAME=admin", "SECOND_NAME=admin2", "OLD_PASSWORD=an old pass phrase"]
  scenarios.run(main_after_old_admins, settings: old_admins, scene)
}

test "files follow the steel to each customer, who can download no others" {
  with_mill(mill => {
    acme = add_account(mill.admin, "acme", "customer")
    bolt = add_account(mill.admin, "bolt", "customer")
    mill.add_slab("S", "9")
    heat = mill.upload(Upload { name: "heat", kind: "chemistry", to: "9", contents: "C 0.08%" })
    as_cast = mill.upload(Upload { name: "as-cast", to: "9", contents: "350 MPa" })
    mill.roll("S", "H", "1000", process: "anneal")
    mill.rewind("H", "C")
    mill.cut("C", [("A", "400"), ("B", "600")])
    mill.deliver("A", "acme")
    mill.deliver("B", "bolt")

    // These come in after the pieces that they were taken from are gone.
    head = mill.upload(Upload { name: "head", kind: "chemistry", to: "3", contents: "C 0.11%" })
    _ = mill.upload(Upload { piece: "H", name: "pull", from: "550", to: "650" })
    _ = mill.upload(Upload { piece: "H", name: "grain", kind: "micro", from: "990.5", to: "990.5" })

    expect files_of(acme, "A") == ["heat 0..400", "pull 350..400", "grain 19/2..19/2"]
    expect files_of(bolt, "B") == ["heat 0..600", "head 800/3..600", "pull 0..50"]
    expect bolt.get("/pieces/B/files/{head}").body == "C 0.11%"
    expect mill.metallurgist.get("/pieces/S/files/{as_cast}").body == "350 MPa"

    mill.add_slab("T", "9")
    other_slab = mill.upload(Upload { piece: "T", name: "other", kind: "chemistry", to: "9" })
    missing = acme.get("/pieces/nothing/files")
    hidden = [
      "A/files/{head}",
      "A/files/{as_cast}",
      "A/files/{other_slab}",
      "B/files",
      "B/files/{heat}",
      "S/files/{heat}",
    ]
    for path in hidden {
      reply = acme.get("/pieces/{path}")
      expect reply.status() == 404 and reply.body == missing.body
    }
  })
}

test "an upload has to name a kind of test and a place on the piece" {
  with_mill(mill => {
    mill.add_slab("S", "9")
    for (from, to) in [("-1", "2"), ("3", "2"), ("0", "9.0001")] {
      expect refusal(Upload { from, to }.send(mill.lab)) == "422 off_piece"
    }

    expect refusal(Upload { to: "1/1{"0".repeat(200)}" }.send(mill.lab)) == "422 too_precise"
    expect refusal(Upload { kind: "Tensile", to: "1" }.send(mill.lab)) == "422 unknown_kind"
    expect Upload { to: "1/0" }.send(mill.lab).status() == 400
    expect Upload { piece: "T", to: "1" }.send(mill.lab).status() == 404
    expect refusal(Upload { to: "1", contents: "" }.send(mill.lab)) == "400 empty_file"
    expect refusal(Upload { to: "1" }.send(mill.operator)) == "403 not_allowed"
    expect files_of(mill.lab, "S").is_empty()
  })
}

test "a piece's files come in pages" {
  with_mill(mill => {
    mill.add_slab("S", "9")
    for i, at in ["1", "8", "2", "8", "3", "8"] {
      _ = mill.upload(Upload { name: "{i}", kind: "micro", from: at, to: at })
    }

    mill.cut("S", [("A", "5"), ("B", "4")])
    first = mill.lab.get("/pieces/A/files?limit=2")
    expect first.text_at("files.0.name") == "0" and first.text_at("files.1.name") == "2"
    second = mill.lab.get("/pieces/A/files?limit=1&cursor={first.text_at("next")}")
    expect second.text_at("files.0.name") == "4" and not second.contains("next")
  })
}

test "when an upload races with the undoing of its piece, just one of them happens" {
  with_mill(mill => {
    mill.add_slab("S", "10")
    mill.rewind("S", "C")
    statuses = simulate(only: [], () => tasks.map_index(2, i => {
      if i == 0 {
        return Upload { piece: "C", name: "pull", to: "6" }.send(mill.lab).status()
      }

      mill.operator.post("/pieces/S/undo", "").status()
    }))

    expect statuses == [201, 409] or statuses == [404, 204]
  })
}

test "an upload doesn't land on other steel when its piece is cut again differently" {
  with_slab(mill => {
    mill.cut("S", [("A", "4"), ("B", "6")])
    upload = Upload { piece: "A", to: "4" }.begin(mill.lab)
    mill.undo("S")
    mill.cut("S", [("B", "6"), ("A", "4")])
    expect refusal(upload.finish()) == "409 piece_changed"
    expect files_of(mill.lab, "A").is_empty() and files_of(mill.lab, "B").is_empty()
    expect mill.untested("A") == ["tensile 0..4"]

    expect Upload { piece: "B", to: "4" }.send(mill.lab).status() == 201
    expect mill.untested("B") == ["tensile 4..6"]
  })
}

test "an upload doesn't land on a new slab that looks just like the one that was removed" {
  with_slab(mill => {
    upload = Upload {}.begin(mill.lab)
    expect mill.operator.delete("/slabs/S").status() == 204
    mill.add_slab("S", "10")
    expect refusal(upload.finish()) == "409 piece_changed"
    expect files_of(mill.lab, "S").is_empty()
    restart_after_power_loss()
    expect files_of(mill.lab, "S").is_empty()
    expect Upload {}.send(mill.lab).status() == 201
  })
}

test "an upload whose piece is undone gets 409 if the id is in use again, and otherwise 404" {
  with_slab(mill => {
    mill.treat("S", "T", "shear")
    first = Upload { piece: "T" }.begin(mill.lab)
    mill.undo("S")
    mill.anneal("S", "T")
    expect refusal(first.finish()) == "409 piece_changed"

    second = Upload { piece: "T" }.begin(mill.lab)
    mill.undo("S")
    expect second.finish().status() == 404
  })
}

test "an upload is told that its piece changed, even if the new one is too short or on another slab" {
  length = each("1", "10")
  with_slab(mill => {
    mill.rewind("S", "T")
    upload = Upload { piece: "T" }.begin(mill.lab)
    mill.undo("S")
    mill.add_slab("T", length)
    expect refusal(upload.finish()) == "409 piece_changed"
  })
}

test "an upload succeeds whatever is meanwhile made from its piece" {
  with_slab(mill => {
    ann = add_account(mill.admin, "ann", "customer")
    upload = Upload { to: "5" }.begin(mill.lab)
    mill.cut("S", [("A", "4"), ("B", "6")])
    mill.undo("S")
    mill.cut("S", [("B", "6"), ("A", "4")])
    mill.deliver("B", "ann")
    expect upload.finish().status() == 201
    expect files_of(ann, "B") == ["pull.txt 0..5"] and files_of(mill.lab, "A").is_empty()
  })
}

test "a retry of an upload gets its first reply, even once its piece is gone or replaced" {
  with_slab(mill => {
    keyed = mill.with_key("k1").lab
    first = Upload {}.send(keyed)
    expect mill.lab.delete("/pieces/S/files/{first.text_at("id")}").status() == 204
    slow_retry = Upload {}.begin(keyed)
    expect mill.operator.delete("/slabs/S").status() == 204
    expect Upload {}.send(keyed).body == first.body
    mill.add_slab("S", "10")
    expect slow_retry.finish().body == first.body
    expect files_of(mill.lab, "S").is_empty()
  })
}

test "a report that's sent again isn't stored again, so one withdrawal takes it from its customer" {
  with_slab(mill => {
    ann = add_account(mill.admin, "ann", "customer")
    other_lab = add_account(mill.admin, "other-lab", "lab")
    report = Upload { to: "2.5" }
    file = mill.upload(report)
    restart_after_power_loss()
    again = other_lab.post(Upload { to: "5/2" }.path(), report.contents, :form)
    expect refusal(again) == "409 duplicate_file" and again.text_at("message").contains(file)

    mill.deliver("S", "ann")
    expect files_of(ann, "S") == ["pull.txt 0..5/2"]
    expect ann.get("/pieces/S/files").text_at("files.0.id") == file
    expect mill.lab.delete("/pieces/S/files/{file}").status() == 204
    expect files_of(ann, "S").is_empty()
    afresh = report.send(mill.lab)
    expect afresh.status() == 201 and afresh.text_at("id") != file
  })
}

test "an upload that differs from a stored file in any one way is a new file" {
  with_slab(mill => {
    expect Upload {}.send(mill.lab).status() == 201
    mill.treat("S", "T", "shear")
    others = [
      Upload { name: "pull2.txt" },
      Upload { contents: "411 MPa" },
      Upload { kind: "chemistry" },
      Upload { to: "9" },
      Upload { piece: "T" },
    ]
    for other in others { expect other.send(mill.lab).status() == 201 }
    expect files_of(mill.lab, "T").size == 6
    expect Upload { from: "1" }.send(mill.lab).status() == 201
  })
}

test "only a retry with the same key, within a day, gets a stored file's first reply" {
  with_slab(mill => {
    keyed = mill.with_key("k1").lab
    (first, retry) = (Upload {}.send(keyed), Upload {}.send(keyed))
    expect first.status() == 201 and retry.status() == 201 and retry.body == first.body
    expect refusal(Upload {}.send(mill.with_key("k2").lab)) == "409 duplicate_file"

    wait(48h, jumps: 2)
    later = Mill.signed_in()
    expect refusal(Upload {}.send(later.with_key("k1").lab)) == "409 duplicate_file"
    expect files_of(later.lab, "S").size == 1
    expect later.lab.get("/pieces/S/files").text_at("files.0.id") == first.text_at("id")
  })
}

test "a refusal isn't remembered under its key" {
  with_slab(mill => {
    file = mill.upload(Upload {})
    keyed = mill.with_key("k1").lab
    expect refusal(Upload {}.send(keyed)) == "409 duplicate_file"
    expect mill.lab.delete("/pieces/S/files/{file}").status() == 204
    expect Upload {}.send(keyed).status() == 201
  })
}

test "when the same upload is under way twice, only one is stored" {
  with_slab(mill => {
    twins = [Upload {}.begin(mill.lab, "one"), Upload {}.begin(mill.lab, "other")]
    replies = simulate(only: [], () => tasks.map_index(2, i => twins[i].finish()))
    in_order = replies.sorted_by(reply => reply.status())
    expect in_order[0].status() == 201 and refusal(in_order[1]) == "409 duplicate_file"
    expect files_of(mill.lab, "S").size == 1
  })
}

test "when a failure races with a copy that has no verdict, it's stored or the lab is told why not" {
  with_slab(mill => {
    twins = [Upload { verdict: "fail" }.begin(mill.lab, "one"), Upload {}.begin(mill.lab, "other")]
    replies = simulate(only: [], () => tasks.map_index(2, i => twins[i].finish()))
    in_order = replies.sorted_by(reply => reply.status())
    expect in_order[0].status() == 201 and refusal(in_order[1]) == "409 verdict_differs"
    expect mill.is_held("S") == (replies[0].status() == 201)
  })
}

test "any other reason to refuse an upload comes before its being a duplicate" {
  with_slab(mill => {
    under_way = Upload {}.begin(mill.lab)
    expect mill.operator.delete("/slabs/S").status() == 204
    mill.add_slab("S", "10")
    expect Upload {}.send(mill.lab).status() == 201
    expect refusal(under_way.finish()) == "409 piece_changed"
    expect refusal(Upload {}.send(mill.operator)) == "403 not_allowed"

    keyed = mill.with_key("k1").lab
    expect Upload { name: "pull2.txt" }.send(keyed).status() == 201
    expect refusal(Upload {}.send(keyed)) == "409 key_reused"
  })
}

test "a verdict is pass or fail, and is shown to customers if it was given" {
  with_slab(mill => {
    for verdict in ["maybe", "", "FAIL", "fail&verdict=pass"] {
      expect Upload { verdict }.send(mill.lab).status() == 400
    }

    expect files_of(mill.lab, "S").is_empty()
    ann = add_account(mill.admin, "ann", "customer")
    mill.deliver("S", "ann")
    plain = Upload {}.send(mill.lab)
    expect plain.status() == 201 and not plain.contains("verdict")
    for verdict in ["pass", "fail"] {
      expect Upload { name: verdict, verdict }.send(mill.lab).text_at("verdict") == verdict
    }

    restart_after_power_loss()
    listed = ann.get("/pieces/S/files")
    expect listed.json_at("files.0") == plain.body
    expect listed.text_at("files.1.verdict") == "pass"
    expect listed.text_at("files.2.verdict") == "fail"
  })
}

test "a verdict doesn't make an upload a new file, so it's changed by withdrawing the file" {
  verdict = each<Text?>(none, "pass")
  with_slab(mill => {
    first = Upload { verdict }.send(mill.lab)
    expect refusal(Upload { verdict: "fail" }.send(mill.lab)) == "409 verdict_differs"
    expect mill.lab.get("/pieces/S/files").json_at("files") == "[{first.body}]"
    expect not mill.is_held("S")
    expect refusal(mill.try_release("S", first.text_at("id"))) == "409 not_failed"

    expect mill.lab.delete("/pieces/S/files/{first.text_at("id")}").status() == 204
    expect Upload { verdict: "fail" }.send(mill.lab).text_at("verdict") == "fail"
    expect mill.untested("S").is_empty()
  })
}

fn expect_bad_name(reply: Reply, name: Str) {
  expect refusal(reply) == "400 bad_request" and reply.text_at("message").contains(name)
}

test "an upload with a misspelled verdict is refused, and not stored without one" {
  with_customers((mill, _, _) => {
    for (extra, name) in [
      ("Verdict=fail", "Verdict"),
      ("verdit=fail", "verdit"),
      ("verdict=fail&note=x", "note"),
    ] {
      path = "{acme_pull.path()}&{extra}"
      expect_bad_name(mill.lab.post(path, "410 MPa", :text), name)
      expect mill.operator.post(path, "410 MPa", :text).status() == 403
    }

    expect files_of(mill.lab, "S").is_empty()
    expect Upload { ..acme_pull, verdict: "fail" }.send(mill.lab).status() == 201
    expect refusal(mill.try_deliver("S", "ann")) == "409 on_hold"
  })
}

test "a list with a misspelled query is refused, and not taken for another list" {
  with_customers((mill, ann, bob) => {
    mill.deliver("S", "ann")
    _ = mill.fail_test("S", "F", "0", "10")
    (misspelled, right) = ("/holds?stat=delivered", "/holds?status=delivered&limit=1")
    expect_bad_name(mill.metallurgist.get(misspelled), "stat")
    expect mill.metallurgist.get(right).text_at("pieces.0.id") == "S"
    expect ann.get(misspelled).status() == 403 and ann.get(right).status() == 403

    expect_bad_name(ann.get("/pieces/S/files?kind=tensile"), "kind")
    expect ann.get("/pieces/S/files").status() == 200
    hidden = bob.get("/pieces/S/files?kind=tensile")
    missing = bob.get("/pieces/nothing/files?kind=tensile")
    expect hidden.status() == missing.status() and hidden.body == missing.body
  })
}

// A query with every name that the route takes, or none if it's neither an upload nor a list. A GET
// counts as a list unless it's named here, so a new one can't be forgotten.
table full_query(method: Str, pattern: Str) -> Str? {
  "POST" | "/pieces/:id/files"          => "name=a&kind=tensile&from=0&to=1&verdict=fail"
  "GET"  | "/catalog"                   => ""
  "GET"  | "/holds"                     => "cursor=&limit=1&status=delivered"
  "GET"  | "/untested"                  => "cursor=&limit=1&status=delivered&kind=tensile"
  "GET"  | "/pieces/:id/untested"       => "kind=tensile"
  "GET"  | "/healthz" or "/pieces/:id"  => none
  "GET"  | "/pieces/:id/files/:file_id" => none
  "GET"  | _                            => "cursor=&limit=1"
  _      | _                            => none
}

test "no upload or list ignores a name in its query, or lets one hide a 401 or a 403" {
  set_time_limit(2m)
  any_route_takes = ["name", "kind", "from", "to", "verdict", "cursor", "limit", "status"]
  with_customers((mill, ann, _) => {
    mill.deliver("S", "ann")
    for (method, pattern) in served_routes() {
      query = full_query(method, pattern) else continue
      path = "{pattern.replace(":id", "S")}?"
      body = if method == "POST" { "410 MPa" } else { "" }
      for name in any_route_takes[..] + ["note", "verdict[]", "limit ", "prüfung"] {
        if query.contains("{name}=") {
          // It's spelled wrongly, in place of the right name, even one that's needed.
          misspelled = query.replace("{name}=", "{name.upper_ascii()}=")
          expect_bad_name(mill.lab.call(method, path + misspelled, body), name.upper_ascii())
          continue
        }

        for extra in ["{name.percent_encode()}=1", name.percent_encode()] {
          expect_bad_name(mill.lab.call(method, "{path}{extra}&{query}", body), name)
        }
      }

      several = mill.lab.call(method, "{path}{query}&first=1&limit=0&second=2", body)
      for name in ["first", "second"] { expect_bad_name(several, name) }
      if method == "POST" { expect files_of(mill.lab, "S").is_empty() }

      for caller in [anonymous(), ann, mill.admin, mill.operator, mill.lab] {
        usual = caller.call(method, path + query, body).status()
        expect usual != 400
        expect caller.call(method, "{path}{query}&note=x", body).status()
          == if usual is 401 | 403 { usual } else { 400 }
      }
    }
  })
}

// Downloads a file whole, by HEAD, and from where an earlier download stopped.
fn each_download(customer: TestClient, path: Str) -> List<Reply> {
  whole = customer.get(path)
  resuming = customer.with_header("range", "bytes=4-").with_header("if-range", whole.header("etag"))
  (head, rest) = (customer.call("HEAD", path, ""), resuming.get(path))
  expect whole.body == "410 MPa" and head.status() == 200
  expect rest.status() == 206 and rest.body == "MPa"
  [whole, head, rest]
}

test "a download doesn't show an old name that was in its upload's media type" {
  (sent, shown) = each(
    (`text/plain; charset=iso-8859-1; name="acme-pull.txt"`, "text/plain; charset=iso-8859-1"),
    (`text/plain; filename="acme-pull.txt"`, "text/plain"),
  )

  with_customers((mill, _, bob) => {
    file = acme_pull.send_as(mill.lab, sent).text_at("id")
    mill.deliver("S", "bob")
    mill.rename("S", file, "pull.txt")
    for reply in each_download(bob, "/pieces/S/files/{file}") {
      expect reply.header("content-type") == shown and not reply.contains("acme")
    }
  })
}

// Ways in which a client may put a name in a media type, some of which look like a charset.
const naming_parameters: List<Text> = [
  "name=acme.txt",
  `FileName="acme pull.txt"`,
  "name*=UTF-8''acme.txt",
  "x-charset=acme",
  "charset-of=acme",
  `name="a; charset=acme"`,
  `name="a\"; charset=acme; \\"`,
  `name=5"-acme.txt`,
  "acme.txt",
  "",
]

test "whatever a file was uploaded as, it's downloaded with just its media type and charset" {
  var rng = random.new(u64(each(0..5)))
  with_customers((mill, ann, _) => {
    mill.deliver("S", "ann")
    for number in 0..30 {
      media_type = ["text/plain", "application/pdf", "image/svg+xml"][rng.below(3)]
      var parameters = List.filled_by(rng.below(4), _ => {
        copy naming_parameters[rng.below(naming_parameters.size)]
      })

      var shown = copy media_type
      if rng.below(3) > 0 {
        charset = ["charset=utf-8", `charset="Shift_JIS"`, "CHARSET=ISO-8859-1"][rng.below(3)]
        shown.add("; {charset}")
        tail = ["", " ", " (acme.txt)", ", name=acme.txt", "; charset=acme"][rng.below(5)]
        parameters.insert(rng.below(parameters.size + 1), "{charset}{tail}")
      }

      sent = ([copy media_type] + parameters).join([";", "; ", " ;\t"][rng.below(3)])
      file = Upload { name: "acme-{number}.txt" }.send_as(mill.lab, sent).text_at("id")
      mill.rename("S", file, "{number}.txt")
      for reply in each_download(ann, "/pieces/S/files/{file}") {
        expect reply.header("content-type") == shown and not reply.contains("acme")
      }
    }
  })
}

test "a retry of a rename gets its first reply, and doesn't undo a later one" {
  with_slab(mill => {
    file = mill.upload(acme_pull)
    keyed = mill.with_key("k1")
    keyed.rename("S", file, "one.txt")
    mill.rename("S", file, "two.txt")
    restart_after_power_loss()
    keyed.rename("S", file, "one.txt")
    expect files_of(mill.lab, "S") == ["two.txt 0..10"]
  })
}

test "an upload that's sent again after its file was renamed doesn't bring the old name back" {
  with_customers((mill, ann, _) => {
    under_way = acme_pull.begin(mill.lab)
    file = mill.upload(acme_pull)
    mill.deliver("S", "ann")
    for name in ["one.txt", "two.txt"] { mill.rename("S", file, name) }
    expect refusal(under_way.finish()) == "409 duplicate_file"
    restart_after_power_loss()
    again = acme_pull.send(mill.lab)
    expect refusal(again) == "409 duplicate_file" and again.text_at("message").contains(file)
    expect files_of(ann, "S") == ["two.txt 0..10"]

    mill.withdraw("S", file)
    expect files_of(ann, "S").is_empty()
    expect acme_pull.send(mill.lab).status() == 201
  })
}

test "an upload under a renamed file's name is a duplicate, for as long as it has that name" {
  with_slab(mill => {
    file = mill.upload(acme_pull)
    mill.rename("S", file, "pull.txt")
    again = Upload { name: "pull.txt" }.send(mill.lab)
    expect refusal(again) == "409 duplicate_file" and again.text_at("message").contains(file)

    mill.rename("S", file, "other.txt")
    expect Upload { name: "pull.txt" }.send(mill.lab).status() == 201
  })
}

test "a file that's sent again with another verdict isn't called a duplicate, under either name" {
  with_slab(mill => {
    first = acme_pull.send(mill.lab)
    for verdict in ["fail", "pass"] {
      reply = Upload { ..acme_pull, verdict }.send(mill.lab)
      expect refusal(reply) == "409 verdict_differs"
      for words in [first.text_at("id"), "none", "withdraw it first"] {
        expect reply.text_at("message").contains(words)
      }
    }

    expect refusal(acme_pull.send(mill.lab)) == "409 duplicate_file"
    expect mill.lab.get("/pieces/S/files").json_at("files") == "[{first.body}]"
    expect not mill.is_held("S")

    mill.withdraw("S", first.text_at("id"))
    file = mill.upload(Upload { ..acme_pull, verdict: "fail" })
    expect mill.is_held("S")
    mill.rename("S", file, "pull.txt")
    for name in ["acme-pull.txt", "pull.txt"] {
      expect refusal(Upload { name, verdict: "fail" }.send(mill.lab)) == "409 duplicate_file"
      expect refusal(Upload { name }.send(mill.lab)) == "409 verdict_differs"
    }
  })
}

test "a rename can't make a file a copy of another, which one withdrawal would leave behind" {
  verdict = each<Text?>(none, "pass", "fail")
  with_slab(mill => {
    file = mill.upload(acme_pull)
    twin = mill.upload(Upload { name: "one.txt", verdict })
    mill.rename("S", twin, "two.txt")
    for name in ["one.txt", "two.txt"] {
      reply = mill.try_rename("S", file, name)
      expect refusal(reply) == "409 duplicate_file" and reply.text_at("message").contains(twin)
    }

    expect files_of(mill.lab, "S") == ["acme-pull.txt 0..10", "two.txt 0..10"]
    mill.withdraw("S", twin)
    mill.rename("S", file, "two.txt")
  })
}

test "files that differ in any other way may be given the same name" {
  with_slab(mill => {
    expect Upload {}.send(mill.lab).status() == 201
    mill.treat("S", "T", "shear")
    others = [
      Upload { ..acme_pull, contents: "411 MPa" },
      Upload { ..acme_pull, kind: "chemistry" },
      Upload { ..acme_pull, from: "1" },
      Upload { ..acme_pull, to: "9" },
      Upload { ..acme_pull, piece: "T" },
    ]
    for other in others { mill.rename("T", mill.upload(other), "pull.txt") }
  })
}

test "when a rename races with an upload or a rename of a copy, only one gets the name" {
  is_upload = each(true, false)
  with_slab(mill => {
    file = mill.upload(acme_pull)
    twin = mill.upload(Upload { name: "twin.txt" })
    statuses = simulate(only: [], () => tasks.map_index(2, i => {
      if i == 0 { return mill.try_rename("S", file, "pull.txt").status() }
      if is_upload { return Upload { name: "pull.txt" }.send(mill.lab).status() }
      mill.try_rename("S", twin, "pull.txt").status()
    }))

    expect statuses == [200, 409] or statuses == [409, if is_upload { 201 } else { 200 }]
    expect files_of(mill.lab, "S").count(line => line == "pull.txt 0..10") == 1
  })
}

fn upload_or_cut(mill: Mill, number: Int) -> Reply {
  if number == 0 {
    Upload { name: "pull", from: "2", to: "6" }.send(mill.with_key("upload").lab)
  } else {
    mill.with_key("cut").try_cut("S", [("A", "4"), ("B", "6")])
  }
}

// Each run has a different fault: a crash, a power loss, a full disk or a failed sync.
test "whatever fails, what was accepted is kept and a retry doesn't record it twice" {
  set_time_limit(5m)
  with_mill(mill => {
    mill.add_slab("S", "10")
    replies = simulate(() => tasks.map_index(2, i => upload_or_cut(mill, i)))
    if replies[0].end is :status(201) { expect files_of(mill.lab, "S") == ["pull 2..6"] }
    if replies[1].end is :status(201) { expect mill.lab.get("/pieces").int_at("pieces.size") == 3 }

    retries = tasks.map_index(2, i => upload_or_cut(mill, i))
    expect retries.all(reply => reply.status() == 201)
    expect files_of(mill.lab, "A") == ["pull 2..4"] and files_of(mill.lab, "B") == ["pull 0..2"]
    expect mill.lab.get("/pieces/B/files/{retries[0].text_at("id")}").body == "410 MPa"
  })
}

test "whatever fails, each kind of write is made whole or not at all, and once after a retry" {
  set_time_limit(10m)
  write = each(Write.all)
  with_server(() => {
    ready = ReadyMill()
    reply = simulate(() => ready.send(write))
    if reply.end == :status(write.status) {
      expect ready.summary() == write.result
    } else {
      summary = ready.summary()
      expect summary == summary_at_first or summary == write.result
    }

    retry = ready.send(write)
    expect retry.status() == write.status
    if reply.end == :status(write.status) { expect retry.body == reply.body }
    restart_after_power_loss()
    expect ready.summary() == write.result
  })
}

// Most repeats would be refused anyway, since the piece has left stock. These wouldn't.
test "a late retry doesn't repeat a write that has since been taken back" {
  write = each(Write.all)
  with_server(() => {
    ready = ReadyMill()
    reply = ready.send(write)
    expect ready.summary() == write.result
    ready.take_back(write, reply)
    restart_after_power_loss()
    wait(23h, jumps: 2)

    retry = ready.send(write)
    expect retry.status() == write.status and retry.body == reply.body
    expect ready.summary() == summary_at_first
  })
}

test "a retry that races with its first try doesn't repeat the write" {
  set_time_limit(5m)
  write = each(Write.all)
  with_server(() => {
    ready = ReadyMill()
    replies = simulate(only: [], () => tasks.map_index(2, _ => ready.send(write)))
    expect replies.all(reply => reply.status() == write.status and reply.body == replies[0].body)
    expect ready.summary() == write.result
  })
}

// Does one random thing to a piece, on the server and in the model, and returns what it became.
fn random_step(mill: Mill, edit rng: random.Rng, strip: Strip, id: Str) -> List<Strip> {
  length = strip.length()
  match rng.below(7) {
    0 | 1 if length < 200 => {
      factor = 2 + rng.below(6)
      mill.roll(strip.id, id, "{length * factor}")
      [strip.stretched(id, factor)]
    }
    2 | 3 if length > 1 => {
      at = 1 + rng.below(length - 1)
      mill.cut(strip.id, [("{id}a", "{at}"), ("{id}b", "{length - at}")])
      [strip.part("{id}a", 0, at), strip.part("{id}b", at, length)]
    }
    4 => {
      mill.anneal(strip.id, id)
      [strip.annealed(id)]
    }
    else => {
      mill.rewind(strip.id, id)
      [strip.rewound(id)]
    }
  }
}

fn whole(cells: Int) -> Text { "{cells}" }

test "files and untested lengths match a model that paints them on the steel" {
  var rng = random.new(u64(each(0..30)))
  rounds = 25
  with_mill(mill => {
    mill.add_slab("S", "7")
    var stock: List<Strip> = [Strip("S", 7)]
    for number in 0..rounds {
      var strip = stock.remove(rng.below(stock.size))
      kind = ["chemistry", "tensile"][rng.below(2)]
      from = rng.below(strip.length() + 1)
      to = from + rng.below(strip.length() + 1 - from)
      name = "{number}"
      _ = mill.upload(Upload { piece: strip.id, name, kind, from: "{from}", to: "{to}" })
      strip.paint(Mark { number, name, kind }, from, to)

      for made in random_step(mill, edit rng, strip, "P{number}") {
        expect files_of(mill.lab, made.id) == made.files(rounds, whole)
        expect mill.untested(made.id)
          == made.untested("chemistry", whole) + made.untested("tensile", whole)
        stock.push(made)
      }
    }
  })
}

test "a random shift at the mill leaves everyone seeing what the model does" (seed: u64) {
  set_time_limit(5m)
  with_server(() => {
    var shift = Shift(seed)
    for _ in 0..2 {
      for _ in 0..40 { shift.act() }
      shift.check_everything()
    }
  })
}

test "whatever happens during uploads, each is stored just when the model stores it" (seed: u64) {
  set_time_limit(5m)
  with_server(() => {
    var shift = Shift(seed)
    for _ in 0..150 { shift.act_during_uploads() }
    shift.check_everything()
  })
}

test "whatever fails its test or is released, the same pieces are held as in the model" (
  seed: u64,
) {
  set_time_limit(5m)
  with_server(() => {
    var shift = Shift(seed)
    for _ in 0..80 { shift.act_on_failures() }
    shift.check_everything()
  })
}
