// These tests run the real server on a simulated network, disk and clock.
import json
import random
import tasks
import server/access_test { Customer }
import server/request_search
import server/scenarios { Reply, TestClient, anonymous, served_routes, wait }
import server/two_worlds
import ./testing/mill {
  Mill, add_account, files_of, log_in, open_mill, pages_of, refusal, restart_after_power_loss,
  with_customers, with_mill, with_slab,
}
import ./testing/model { Mark, Strip }
import ./testing/shift { Shift }
import ./testing/upload { Upload, acme_pull }
import ./testing/writes { ReadyMill, Write, summary_at_first }

with scenarios

// The server starts with no data, and with an admin called "admin".
pub fn with_server(scene: fn()) {
  scenarios.run(main, settings: ["ADMIN_NAME=admin", "ADMIN_PASSWORD=admin pass phrase"], scene)
}

// An earlier version gave every admin the lowest rank.
fn add_two_old_admins() {
  with saved_state.Store = database.open(store_options) {
    members.add_admin_from_env("FIRST_NAME", "OLD_PASSWORD", database, role: admin_rank)
    members.add_admin_from_env("SECOND_NAME", "OLD_PASSWORD", database, role: admin_rank)
  }
}

fn main_after_old_admins() -> u8 {
  add_two_old_admins() catch _ { return 1 }
  main()
}

// The server starts with the admins "admin" and "admin2", as an earlier version stored them.
pub fn with_old_admins(scene: fn()) {
  old_admins = ["FIRST_NAME=admin", "SECOND_NAME=admin2", "OLD_PASSWORD=an old pass phrase"]
  scenarios.run(main_after_old_admins, settings: old_admins, scene)
}

test "files follow the steel to each customer, who can download no others" {
  with_mill(mill => {
    acme = add_account(mill.admin, "acme", "customer")
    bolt = add_account(mill.admin, "bolt", "customer")
    mill.add_slab("S", "9")
    heat = mill.upload(Upload { name: "heat", kind: "chemistry", to: "9", contents: "C 0.08%" })
    as_cast = mill.upload(Upload { name: "as-cast", to: "9", contents: "350 MPa" })
    mill.roll("S", "H", "1000", process: "anneal")
    mill.rewind("H", "C")
    mill.cut("C", [("A", "400"), ("B", "600")])
    mill.deliver("A", "acme")
    mill.deliver("B", "bolt")

    // These come in after the pieces that they were taken from are gone.
    head = mill.upload(Upload { name: "head", kind: "chemistry", to: "3", contents: "C 0.11%" })
    _ = mill.upload(Upload { piece: "H", name: "pull", from: "550", to: "650" })
    _ = mill.upload(Upload { piece: "H", name: "grain", kind: "micro", from: "990.5", to: "990.5" })

    expect files_of(acme, "A") == ["heat 0..400", "pull 350..400", "grain 19/2..19/2"]
    expect files_of(bolt, "B") == ["heat 0..600", "head 800/3..600", "pull 0..50"]
    expect bolt.get("/pieces/B/files/{head}").body == "C 0.11%"
    expect mill.metallurgist.get("/pieces/S/files/{as_cast}").body == "350 MPa"

    mill.add_slab("T", "9")
    other_slab = mill.upload(Upload { piece: "T", name: "other", kind: "chemistry", to: "9" })
    missing = acme.get("/pieces/nothing/files")
    hidden = [
      "A/files/{head}",
      "A/files/{as_cast}",
      "A/files/{other_slab}",
      "B/files",
      "B/files/{heat}",
      "S/files/{heat}",
    ]
    for path in hidden {
      reply = acme.get("/pieces/{path}")
      expect reply.status() == 404 and reply.body == missing.body
    }
  })
}

test "a file's entry doesn't tell a customer where it was uploaded, or by whom" {
  with_mill(mill => {
    acme = add_account(mill.admin, "acme", "customer")
    mill.add_slab("S", "9")
    upload = Upload { name: "heat", kind: "chemistry", from: "1", to: "8" }.send(mill.lab)
    mill.cut("S", [("A", "3"), ("B", "4"), ("C", "2")])
    mill.deliver("B", "acme")
    entry = json.object()
      .put("id", upload.text_at("id"))
      .put("name", "heat")
      .put("kind", "chemistry")
      .put("from", "0")
      .put("to", "4")
      .put("size", "410 MPa".size)
      .put("sha256", upload.text_at("sha256"))
      .put("uploaded_at", upload.text_at("uploaded_at"))
    expect acme.get("/pieces/B/files").body == "\{\"files\":[{entry.finish()}]}"
  })
}

test "an upload has to name a kind of test and a place on the piece" {
  with_mill(mill => {
    mill.add_slab("S", "9")
    for (from, to) in [("-1", "2"), ("3", "2"), ("0", "9.0001")] {
      expect refusal(Upload { from, to }.send(mill.lab)) == "422 off_piece"
    }

    expect refusal(Upload { to: "1/1{"0".repeat(200)}" }.send(mill.lab)) == "422 too_precise"
    expect refusal(Upload { kind: "Tensile", to: "1" }.send(mill.lab)) == "422 unknown_kind"
    expect Upload { to: "1/0" }.send(mill.lab).status() == 400
    expect Upload { piece: "T", to: "1" }.send(mill.lab).status() == 404
    expect refusal(Upload { to: "1", contents: "" }.send(mill.lab)) == "400 empty_file"
    expect refusal(Upload { to: "1" }.send(mill.operator)) == "403 not_allowed"
    expect files_of(mill.lab, "S").is_empty()
  })
}

test "a piece's files come in pages" {
  with_mill(mill => {
    mill.add_slab("S", "9")
    for i, at in ["1", "8", "2", "8", "3", "8"] {
      _ = mill.upload(Upload { name: "{i}", kind: "micro", from: at, to: at })
    }

    mill.cut("S", [("A", "5"), ("B", "4")])
    first = mill.lab.get("/pieces/A/files?limit=2")
    expect first.text_at("files.0.name") == "0" and first.text_at("files.1.name") == "2"
    second = mill.lab.get("/pieces/A/files?limit=1&cursor={first.text_at("next")}")
    expect second.text_at("files.0.name") == "4" and not second.contains("next")
  })
}

test "when an upload races with the undoing of its piece, just one of them happens" {
  with_mill(mill => {
    mill.add_slab("S", "10")
    mill.rewind("S", "C")
    statuses = simulate(only: [], () => tasks.map_index(2, i => {
      if i == 0 {
        return Upload { piece: "C", name: "pull", to: "6" }.send(mill.lab).status()
      }

      mill.operator.post("/pieces/S/undo", "").status()
    }))

    expect statuses == [201, 409] or statuses == [404, 204]
  })
}

test "an upload doesn't land on other steel when its piece is cut again differently" {
  with_slab(mill => {
    mill.cut("S", [("A", "4"), ("B", "6")])
    upload = Upload { piece: "A", to: "4" }.begin(mill.lab)
    mill.undo("S")
    mill.cut("S", [("B", "6"), ("A", "4")])
    expect refusal(upload.finish()) == "409 piece_changed"
    expect files_of(mill.lab, "A").is_empty() and files_of(mill.lab, "B").is_empty()
    expect mill.untested("A") == ["tensile 0..4"]

    expect Upload { piece: "B", to: "4" }.send(mill.lab).status() == 201
    expect mill.untested("B") == ["tensile 4..6"]
  })
}

test "an upload doesn't land on a new slab that looks just like the one that was removed" {
  with_slab(mill => {
    upload = Upload {}.begin(mill.lab)
    expect mill.operator.delete("/slabs/S").status() == 204
    mill.add_slab("S", "10")
    expect refusal(upload.finish()) == "409 piece_changed"
    expect files_of(mill.lab, "S").is_empty()
    restart_after_power_loss()
    expect files_of(mill.lab, "S").is_empty()
    expect Upload {}.send(mill.lab).status() == 201
  })
}

test "an upload whose piece is undone gets 409 if the id is in use again, and otherwise 404" {
  with_slab(mill => {
    mill.treat("S", "T", "shear")
    first = Upload { piece: "T" }.begin(mill.lab)
    mill.undo("S")
    mill.anneal("S", "T")
    expect refusal(first.finish()) == "409 piece_changed"

    second = Upload { piece: "T" }.begin(mill.lab)
    mill.undo("S")
    expect second.finish().status() == 404
  })
}

test "an upload is told that its piece changed, even if the new one is too short or on another slab" {
  length = each("1", "10")
  with_slab(mill => {
    mill.rewind("S", "T")
    upload = Upload { piece: "T" }.begin(mill.lab)
    mill.undo("S")
    mill.add_slab("T", length)
    expect refusal(upload.finish()) == "409 piece_changed"
  })
}

test "an upload succeeds whatever is meanwhile made from its piece" {
  with_slab(mill => {
    ann = add_account(mill.admin, "ann", "customer")
    upload = Upload { to: "5" }.begin(mill.lab)
    mill.cut("S", [("A", "4"), ("B", "6")])
    mill.undo("S")
    mill.cut("S", [("B", "6"), ("A", "4")])
    mill.deliver("B", "ann")
    expect upload.finish().status() == 201
    expect files_of(ann, "B") == ["pull.txt 0..5"] and files_of(mill.lab, "A").is_empty()
  })
}

test "a retry of an upload gets its first reply, even once its piece is gone or replaced" {
  with_slab(mill => {
    keyed = mill.with_key("k1").lab
    first = Upload {}.send(keyed)
    expect mill.lab.delete("/pieces/S/files/{first.text_at("id")}").status() == 204
    slow_retry = Upload {}.begin(keyed)
    expect mill.operator.delete("/slabs/S").status() == 204
    expect Upload {}.send(keyed).body == first.body
    mill.add_slab("S", "10")
    expect slow_retry.finish().body == first.body
    expect files_of(mill.lab, "S").is_empty()
  })
}

test "a report that's sent again isn't stored again, so one withdrawal takes it from its customer" {
  with_slab(mill => {
    ann = add_account(mill.admin, "ann", "customer")
    other_lab = add_account(mill.admin, "other-lab", "lab")
    report = Upload { to: "2.5" }
    file = mill.upload(report)
    restart_after_power_loss()
    again = other_lab.post(Upload { to: "5/2" }.path(), report.contents, :form)
    expect refusal(again) == "409 duplicate_file" and again.text_at("message").contains(file)

    mill.deliver("S", "ann")
    expect files_of(ann, "S") == ["pull.txt 0..5/2"]
    expect ann.get("/pieces/S/files").text_at("files.0.id") == file
    expect mill.lab.delete("/pieces/S/files/{file}").status() == 204
    expect files_of(ann, "S").is_empty()
    afresh = report.send(mill.lab)
    expect afresh.status() == 201 and afresh.text_at("id") != file
  })
}

test "an upload that differs from a stored file in any one way is a new file" {
  with_slab(mill => {
    expect Upload {}.send(mill.lab).status() == 201
    mill.treat("S", "T", "shear")
    others = [
      Upload { name: "pull2.txt" },
      Upload { contents: "411 MPa" },
      Upload { kind: "chemistry" },
      Upload { to: "9" },
      Upload { piece: "T" },
    ]
    for other in others { expect other.send(mill.lab).status() == 201 }
    expect files_of(mill.lab, "T").size == 6
    expect Upload { from: "1" }.send(mill.lab).status() == 201
  })
}

test "only a retry with the same key, within a day, gets a stored file's first reply" {
  with_slab(mill => {
    keyed = mill.with_key("k1").lab
    (first, retry) = (Upload {}.send(keyed), Upload {}.send(keyed))
    expect first.status() == 201 and retry.status() == 201 and retry.body == first.body
    expect refusal(Upload {}.send(mill.with_key("k2").lab)) == "409 duplicate_file"

    wait(48h, jumps: 2)
    later = Mill.signed_in()
    expect refusal(Upload {}.send(later.with_key("k1").lab)) == "409 duplicate_file"
    expect files_of(later.lab, "S").size == 1
    expect later.lab.get("/pieces/S/files").text_at("files.0.id") == first.text_at("id")
  })
}

test "a refusal isn't remembered under its key" {
  with_slab(mill => {
    file = mill.upload(Upload {})
    keyed = mill.with_key("k1").lab
    expect refusal(Upload {}.send(keyed)) == "409 duplicate_file"
    expect mill.lab.delete("/pieces/S/files/{file}").status() == 204
    expect Upload {}.send(keyed).status() == 201
  })
}

test "when the same upload is under way twice, only one is stored" {
  with_slab(mill => {
    twins = [Upload {}.begin(mill.lab, "one"), Upload {}.begin(mill.lab, "other")]
    replies = simulate(only: [], () => tasks.map_index(2, i => twins[i].finish()))
    in_order = replies.sorted_by(reply => reply.status())
    expect in_order[0].status() == 201 and refusal(in_order[1]) == "409 duplicate_file"
    expect files_of(mill.lab, "S").size == 1
  })
}

test "when a failure races with a copy that has no verdict, it's stored or the lab is told why not" {
  with_slab(mill => {
    twins = [Upload { verdict: "fail" }.begin(mill.lab, "one"), Upload {}.begin(mill.lab, "other")]
    replies = simulate(only: [], () => tasks.map_index(2, i => twins[i].finish()))
    in_order = replies.sorted_by(reply => reply.status())
    expect in_order[0].status() == 201 and refusal(in_order[1]) == "409 verdict_differs"
    expect mill.is_held("S") == (replies[0].status() == 201)
  })
}

test "any other reason to refuse an upload comes before its being a duplicate" {
  with_slab(mill => {
    under_way = Upload {}.begin(mill.lab)
    expect mill.operator.delete("/slabs/S").status() == 204
    mill.add_slab("S", "10")
    expect Upload {}.send(mill.lab).status() == 201
    expect refusal(under_way.finish()) == "409 piece_changed"
    expect refusal(Upload {}.send(mill.operator)) == "403 not_allowed"

    keyed = mill.with_key("k1").lab
    expect Upload { name: "pull2.txt" }.send(keyed).status() == 201
    expect refusal(Upload {}.send(keyed)) == "409 key_reused"
  })
}

test "a verdict is pass or fail, and is shown to customers if it was given" {
  with_slab(mill => {
    for verdict in ["maybe", "", "FAIL", "fail&verdict=pass"] {
      expect Upload { verdict }.send(mill.lab).status() == 400
    }

    expect files_of(mill.lab, "S").is_empty()
    ann = add_account(mill.admin, "ann", "customer")
    mill.deliver("S", "ann")
    plain = Upload {}.send(mill.lab)
    expect plain.status() == 201 and not plain.contains("verdict")
    for verdict in ["pass", "fail"] {
      expect Upload { name: verdict, verdict }.send(mill.lab).text_at("verdict") == verdict
    }

    restart_after_power_loss()
    listed = ann.get("/pieces/S/files")
    expect listed.json_at("files.0") == plain.body
    expect listed.text_at("files.1.verdict") == "pass"
    expect listed.text_at("files.2.verdict") == "fail"
  })
}

test "a verdict doesn't make an upload a new file, so it's changed by withdrawing the file" {
  verdict = each<Text?>(none, "pass")
  with_slab(mill => {
    first = Upload { verdict }.send(mill.lab)
    expect refusal(Upload { verdict: "fail" }.send(mill.lab)) == "409 verdict_differs"
    expect mill.lab.get("/pieces/S/files").json_at("files") == "[{first.body}]"
    expect not mill.is_held("S")
    expect refusal(mill.try_release("S", first.text_at("id"))) == "409 not_failed"

    expect mill.lab.delete("/pieces/S/files/{first.text_at("id")}").status() == 204
    expect Upload { verdict: "fail" }.send(mill.lab).text_at("verdict") == "fail"
    expect mill.untested("S").is_empty()
  })
}

test "a failed length is held until it's cut out" {
  with_customers((mill, _, _) => {
    file = mill.fail_test("S", "F", "2", "3")
    mill.roll("S", "H", "100")
    mill.rewind("H", "C")
    failure =
      json.object().put("file", file).put("kind", "tensile").put("from", "70").put("to", "80")
    expect mill.lab.get("/pieces/C/failures").body
      == "\{\"held\":true,\"failures\":[{failure.finish()}]}"
    expect refusal(mill.try_deliver("C", "ann")) == "409 on_hold"
    expect refusal(mill.try_deliver("C", "nobody")) == "422 unknown_customer"

    mill.cut("C", [("A", "70"), ("B", "10"), ("D", "20")])
    expect mill.lab.get("/holds").body == `{"pieces":[{"id":"B"}]}`
    expect mill.failures("B") == ["{file} tensile 0..10"]
    for id in ["A", "D"] {
      expect mill.lab.get("/pieces/{id}/failures").body == `{"held":false,"failures":[]}`
      mill.deliver(id, "ann")
    }

    expect mill.operator.post("/pieces/B/scrap", "").status() == 204
    expect mill.held_stock().is_empty() and mill.recalls().is_empty()
    expect refusal(mill.try_deliver("B", "ann")) == "409 not_in_stock"
    expect mill.lab.get("/pieces/nothing/failures").status() == 404
  })
}

test "a failed spot on a cut holds both pieces, until it's withdrawn" {
  with_customers((mill, _, _) => {
    picture = mill.fail_test("S", "grain", "4", "4", kind: "micro")
    mill.cut("S", [("A", "4"), ("B", "6")])
    expect mill.is_held("A") and mill.failures("A") == ["{picture} micro 4..4"]
    expect mill.is_held("B") and mill.failures("B") == ["{picture} micro 0..0"]
    mill.anneal("A", "A2")
    expect mill.held_stock() == ["A2", "B"]

    mill.withdraw("S", picture)
    expect mill.held_stock().is_empty() and not mill.is_held("A2")
  })
}

test "a pass doesn't lift a hold, and a process does for as long as it's declared to" {
  with_customers((mill, ann, _) => {
    _ = mill.fail_test("S", "F", "0", "10")
    expect Upload { verdict: "pass" }.send(mill.lab).status() == 201
    expect mill.is_held("S") and mill.untested("S").is_empty()
    mill.anneal("S", "T")
    expect not mill.is_held("T") and mill.untested("T") == ["tensile 0..10"]
    mill.deliver("T", "ann")

    expect mill.metallurgist.put("/processes/anneal", `{"invalidates":[]}`).status() == 200
    expect mill.is_held("T") and mill.recalls() == ["T ann"]
    files = ann.get("/pieces/T/files")
    expect files.text_at("files.0.verdict") == "fail" and files.text_at("files.1.verdict") == "pass"
  })
}

test "a release covers one file, on a piece and all that comes from it" {
  with_customers((mill, _, _) => {
    first = mill.fail_test("S", "F", "0", "10")
    mill.cut("S", [("A", "4"), ("B", "6")])
    mill.release("A", first)
    mill.cut("A", [("A1", "1"), ("A2", "3")])
    expect not mill.is_held("A2") and mill.failures("A2") == ["{first} tensile 0..3, retested on A"]
    mill.deliver("A2", "ann")
    expect refusal(mill.try_deliver("B", "ann")) == "409 on_hold"

    second = mill.fail_test("S", "G", "3", "5")
    expect mill.failures("A2") == ["{first} tensile 0..3, retested on A", "{second} tensile 2..3"]
    expect mill.recalls() == ["A2 ann"] and mill.held_stock() == ["B"]

    expect mill.try_take_back("A2", first).status() == 404
    expect mill.try_take_back("A", first).status() == 204
    expect mill.held_stock() == ["A1", "B"]
  })
}

test "a release ends with its piece or its file, and the nearest one is shown" {
  with_customers((mill, _, _) => {
    file = mill.fail_test("S", "F", "0", "10")
    mill.cut("S", [("A", "4"), ("B", "6")])
    mill.release("A", file)
    mill.undo("S")
    expect mill.is_held("S")
    mill.cut("S", [("A", "4"), ("B", "6")])
    expect mill.is_held("A") and mill.is_held("B")
    expect mill.try_take_back("A", file).status() == 404

    mill.release("S", file)
    restart_after_power_loss()
    expect not mill.is_held("A") and not mill.is_held("B")
    mill.release("A", file)
    expect mill.failures("A") == ["{file} tensile 0..4, retested on A"]
    expect mill.failures("B") == ["{file} tensile 0..6, retested on S"]

    mill.withdraw("S", file)
    expect mill.try_take_back("S", file).status() == 404
    _ = mill.fail_test("S", "F", "0", "10")
    expect mill.is_held("A") and mill.is_held("B")
  })
}

test "a release outlasts a declaration that stops its file from applying" {
  with_customers((mill, _, _) => {
    file = mill.fail_test("S", "F", "0", "10")
    mill.cut("S", [("A", "4"), ("B", "6")])
    for id in ["A", "B"] { mill.release(id, file) }
    expect mill.metallurgist.put("/processes/shear", `{"invalidates":["tensile"]}`).status() == 200
    expect mill.try_release("B", file).status() == 404
    expect mill.try_take_back("B", file).status() == 204

    expect mill.metallurgist.put("/processes/shear", `{"invalidates":[]}`).status() == 200
    expect not mill.is_held("A") and mill.is_held("B")
  })
}

test "only a metallurgist releases a file that applies, and has to say why" {
  with_customers((mill, ann, _) => {
    file = mill.fail_test("S", "F", "0", "4")
    mill.cut("S", [("A", "4"), ("B", "6")])
    mill.deliver("B", "ann")
    for id in ["B", "nothing"] { expect mill.try_release(id, file).status() == 404 }
    for reason in ["", "é".repeat(500) + "."] {
      expect mill.try_release("A", file, reason).status() == 400
    }

    for other in [mill.operator, mill.lab, mill.admin, ann] {
      expect other.put("/pieces/A/releases/{file}", `{"reason":"mine"}`).status() == 403
      expect other.delete("/pieces/A/releases/{file}").status() == 403
    }

    for path in ["/holds", "/pieces/B/failures"] {
      expect ann.get(path).status() == 403 and mill.admin.get(path).status() == 403
    }

    expect mill.is_held("A")

    for reason in ["é".repeat(500), "second choice"] { mill.release("A", file, reason) }
    wait(1h)
    colleague = Mill { ..mill, metallurgist: add_account(mill.admin, "Cy", "metallurgist") }
    colleague.release("A", file, "retested")
    expect mill.failures("A") == ["{file} tensile 0..4, retested on A"]
    shown = mill.lab.get("/pieces/A/failures")
    expect shown.text_at("failures.0.release.by") == "Cy"
    expect shown.text_at("failures.0.release.at").starts_with("2027-03-01T10:0")
  })
}

test "a failure that comes in after delivery puts its pieces on the recall list" {
  with_customers((mill, _, bob) => {
    mill.cut("S", [("A", "2"), ("B", "3"), ("D", "5")])
    keyed = mill.with_key("k1")
    keyed.deliver("A", "ann")
    mill.deliver("B", "bob")
    mill.deliver("D", "ann")
    file = mill.fail_test("S", "F", "1", "4")
    [first, second] = pages_of(mill.operator, "/holds?status=delivered&limit=1") else {
      panic("there should be two pages")
    }

    expect first.json_at("pieces") == `[{"id":"A","customer":"ann"}]`
    expect second.body == `{"pieces":[{"id":"B","customer":"bob"}]}`
    expect mill.operator.get("/holds?status=scrapped").status() == 400
    keyed.deliver("A", "ann")

    paths: List<Text> = ["/me/pieces", "/pieces/B/files", "/pieces/B/files/{file}"]
    replies = paths.map(path => bob.get(path).body)
    expect files_of(bob, "B") == ["F 0..2"] and replies[1].contains(`"verdict":"fail"`)
    expect replies[2] == "410 MPa"
    mill.release("B", file)
    expect mill.recalls() == ["A ann"]
    expect paths.map(path => bob.get(path).body) == replies

    mill.undo("A")
    expect refusal(mill.try_deliver("A", "ann")) == "409 on_hold"
  })
}

fn expect_bad_name(reply: Reply, name: Str) {
  expect refusal(reply) == "400 bad_request" and reply.text_at("message").contains(name)
}

test "an upload with a misspelled verdict is refused, and not stored without one" {
  with_customers((mill, _, _) => {
    for (extra, name) in [
      ("Verdict=fail", "Verdict"),
      ("verdit=fail", "verdit"),
      ("verdict=fail&note=x", "note"),
    ] {
      path = "{acme_pull.path()}&{extra}"
      expect_bad_name(mill.lab.post(path, "410 MPa", :text), name)
      expect mill.operator.post(path, "410 MPa", :text).status() == 403
    }

    expect files_of(mill.lab, "S").is_empty()
    expect Upload { ..acme_pull, verdict: "fail" }.send(mill.lab).status() == 201
    expect refusal(mill.try_deliver("S", "ann")) == "409 on_hold"
  })
}

test "a list with a misspelled query is refused, and not taken for another list" {
  with_customers((mill, ann, bob) => {
    mill.deliver("S", "ann")
    _ = mill.fail_test("S", "F", "0", "10")
    (misspelled, right) = ("/holds?stat=delivered", "/holds?status=delivered&limit=1")
    expect_bad_name(mill.metallurgist.get(misspelled), "stat")
    expect mill.metallurgist.get(right).text_at("pieces.0.id") == "S"
    expect ann.get(misspelled).status() == 403 and ann.get(right).status() == 403

    expect_bad_name(ann.get("/pieces/S/files?kind=tensile"), "kind")
    expect ann.get("/pieces/S/files").status() == 200
    hidden = bob.get("/pieces/S/files?kind=tensile")
    missing = bob.get("/pieces/nothing/files?kind=tensile")
    expect hidden.status() == missing.status() and hidden.body == missing.body
  })
}

// A query with every name that the route takes, or none if it's neither an upload nor a list. A GET
// counts as a list unless it's named here, so a new one can't be forgotten.
table full_query(method: Str, pattern: Str) -> Str? {
  "POST" | "/pieces/:id/files"          => "name=a&kind=tensile&from=0&to=1&verdict=fail"
  "GET"  | "/catalog"                   => ""
  "GET"  | "/holds"                     => "cursor=&limit=1&status=delivered"
  "GET"  | "/untested"                  => "cursor=&limit=1&status=delivered&kind=tensile"
  "GET"  | "/pieces/:id/untested"       => "kind=tensile"
  "GET"  | "/healthz" or "/pieces/:id"  => none
  "GET"  | "/pieces/:id/files/:file_id" => none
  "GET"  | _                            => "cursor=&limit=1"
  _      | _                            => none
}

test "no upload or list ignores a name in its query, or lets one hide a 401 or a 403" {
  set_time_limit(2m)
  any_route_takes = ["name", "kind", "from", "to", "verdict", "cursor", "limit", "status"]
  with_customers((mill, ann, _) => {
    mill.deliver("S", "ann")
    for (method, pattern) in served_routes() {
      query = full_query(method, pattern) else continue
      path = "{pattern.replace(":id", "S")}?"
      body = if method == "POST" { "410 MPa" } else { "" }
      for name in any_route_takes[..] + ["note", "verdict[]", "limit ", "prüfung"] {
        if query.contains("{name}=") {
          // It's spelled wrongly, in place of the right name, even one that's needed.
          misspelled = query.replace("{name}=", "{name.upper_ascii()}=")
          expect_bad_name(mill.lab.call(method, path + misspelled, body), name.upper_ascii())
          continue
        }

        for extra in ["{name.percent_encode()}=1", name.percent_encode()] {
          expect_bad_name(mill.lab.call(method, "{path}{extra}&{query}", body), name)
        }
      }

      several = mill.lab.call(method, "{path}{query}&first=1&limit=0&second=2", body)
      for name in ["first", "second"] { expect_bad_name(several, name) }
      if method == "POST" { expect files_of(mill.lab, "S").is_empty() }

      for caller in [anonymous(), ann, mill.admin, mill.operator, mill.lab] {
        usual = caller.call(method, path + query, body).status()
        expect usual != 400
        expect caller.call(method, "{path}{query}&note=x", body).status()
          == if usual is 401 | 403 { usual } else { 400 }
      }
    }
  })
}

type NewHold = failed_upload | release_taken_back | declaration

test "a delivery that races with a new hold is made before it, or not at all" {
  cause = each(NewHold.all)
  with_customers((mill, _, _) => {
    _ = mill.fail_test("S", "F", "0", "10")
    mill.anneal("S", "T")
    released = mill.fail_test("T", "G", "0", "10")
    mill.release("T", released)

    outcome = simulate(only: [], () => tasks.map_index(2, i => {
      if i == 0 { return "{mill.try_deliver("T", "ann").status()}" }
      match cause {
        :failed_upload => _ = mill.fail_test("T", "H", "5", "5")
        :release_taken_back => expect mill.try_take_back("T", released).status() == 204
        :declaration =>
          expect mill.metallurgist.put("/processes/anneal", `{"invalidates":[]}`).status() == 200
      }

      // It's held by now, so if it's still in stock it has to stay there.
      mill.lab.get("/pieces/T").text_at("status")
    }))

    expect outcome == ["204", "delivered"] or outcome == ["409", "in_stock"]
    expect mill.is_held("T")
  })
}

test "a release that races with an undo neither stops it nor passes to the next piece" {
  with_customers((mill, _, _) => {
    file = mill.fail_test("S", "F", "0", "10")
    mill.rewind("S", "C")
    statuses = simulate(only: [], () => tasks.map_index(2, i => {
      if i == 0 { return mill.try_release("C", file).status() }
      mill.operator.post("/pieces/S/undo", "").status()
    }))

    expect statuses == [204, 204] or statuses == [404, 204]
    mill.rewind("S", "C")
    expect mill.is_held("C")
  })
}

test "a renamed file has only its new name, through every piece that it applies to" {
  with_customers((mill, ann, bob) => {
    file = mill.upload(Upload { ..acme_pull, from: "2", to: "6" })
    mill.cut("S", [("A", "4"), ("B", "6")])
    mill.deliver("A", "ann")
    mill.deliver("B", "bob")
    owners = [(ann, "A"), (bob, "B")]
    lists = owners.map(((owner, id)) => owner.get("/pieces/{id}/files").body)

    wait(1h)
    reply = mill.try_rename("B", file, "pull.txt")
    expect reply.status() == 200 and reply.text_at("id") == file
    expect reply.body == bob.get("/pieces/B/files").json_at("files.0")
    expect files_of(ann, "A") == ["pull.txt 2..4"] and files_of(bob, "B") == ["pull.txt 0..2"]
    for at, (owner, id) in owners {
      (list, download) = (owner.get("/pieces/{id}/files"), owner.get("/pieces/{id}/files/{file}"))
      expect list.body == lists[at].replace("acme-pull.txt", "pull.txt")
      expect download.body == "410 MPa" and download.header("content-type") == "text/plain"
      expect download.header("content-disposition").contains(`filename="pull.txt"`)
      expect download.header("cache-control").contains("no-store")
      expect not list.contains("acme") and not download.contains("acme")
    }
  })
}

// Downloads a file whole, by HEAD, and from where an earlier download stopped.
fn each_download(customer: TestClient, path: Str) -> List<Reply> {
  whole = customer.get(path)
  resuming = customer.with_header("range", "bytes=4-").with_header("if-range", whole.header("etag"))
  (head, rest) = (customer.call("HEAD", path, ""), resuming.get(path))
  expect whole.body == "410 MPa" and head.status() == 200
  expect rest.status() == 206 and rest.body == "MPa"
  [whole, head, rest]
}

test "a download doesn't show an old name that was in its upload's media type" {
  (sent, shown) = each(
    (`text/plain; charset=iso-8859-1; name="acme-pull.txt"`, "text/plain; charset=iso-8859-1"),
    (`text/plain; filename="acme-pull.txt"`, "text/plain"),
  )

  with_customers((mill, _, bob) => {
    file = acme_pull.send_as(mill.lab, sent).text_at("id")
    mill.deliver("S", "bob")
    mill.rename("S", file, "pull.txt")
    for reply in each_download(bob, "/pieces/S/files/{file}") {
      expect reply.header("content-type") == shown and not reply.contains("acme")
    }
  })
}

// Ways in which a client may put a name in a media type, some of which look like a charset.
const naming_parameters: List<Text> = [
  "name=acme.txt",
  `FileName="acme pull.txt"`,
  "name*=UTF-8''acme.txt",
  "x-charset=acme",
  "charset-of=acme",
  `name="a; charset=acme"`,
  `name="a\"; charset=acme; \\"`,
  `name=5"-acme.txt`,
  "acme.txt",
  "",
]

test "whatever a file was uploaded as, it's downloaded with just its media type and charset" {
  var rng = random.new(u64(each(0..5)))
  with_customers((mill, ann, _) => {
    mill.deliver("S", "ann")
    for number in 0..30 {
      media_type = ["text/plain", "application/pdf", "image/svg+xml"][rng.below(3)]
      var parameters = List.filled_by(rng.below(4), _ => {
        copy naming_parameters[rng.below(naming_parameters.size)]
      })

      var shown = copy media_type
      if rng.below(3) > 0 {
        charset = ["charset=utf-8", `charset="Shift_JIS"`, "CHARSET=ISO-8859-1"][rng.below(3)]
        shown.add("; {charset}")
        tail = ["", " ", " (acme.txt)", ", name=acme.txt", "; charset=acme"][rng.below(5)]
        parameters.insert(rng.below(parameters.size + 1), "{charset}{tail}")
      }

      sent = ([copy media_type] + parameters).join([";", "; ", " ;\t"][rng.below(3)])
      file = Upload { name: "acme-{number}.txt" }.send_as(mill.lab, sent).text_at("id")
      mill.rename("S", file, "{number}.txt")
      for reply in each_download(ann, "/pieces/S/files/{file}") {
        expect reply.header("content-type") == shown and not reply.contains("acme")
      }
    }
  })
}

test "a renamed failure keeps its releases, and holds the same steel" {
  with_customers((mill, _, _) => {
    file = mill.upload(Upload { ..acme_pull, verdict: "fail" })
    mill.cut("S", [("A", "4"), ("B", "6")])
    mill.release("A", file)
    paths: List<Text> = ["/pieces/A/failures", "/pieces/B/failures"]
    failures = paths.map(path => mill.lab.get(path).body)

    mill.rename("S", file, "pull.txt")
    expect paths.map(path => mill.lab.get(path).body) == failures
    expect mill.held_stock() == ["B"]
    mill.deliver("A", "ann")
    expect refusal(mill.try_deliver("B", "bob")) == "409 on_hold"
  })
}

test "a file keeps its place and what it covers, however often it's renamed" {
  with_slab(mill => {
    file = mill.upload(Upload { ..acme_pull, to: "4" })
    _ = mill.upload(Upload { name: "b.txt", from: "4", to: "8" })
    for _ in 0..2 { mill.rename("S", file, "z.txt") }
    expect files_of(mill.lab, "S") == ["z.txt 0..4", "b.txt 4..8"]
    expect mill.untested("S") == ["tensile 8..10"]

    mill.rename("S", file, "Prüfung 1.txt")
    restart_after_power_loss()
    expect files_of(mill.lab, "S") == ["Prüfung 1.txt 0..4", "b.txt 4..8"]
    download = mill.lab.get("/pieces/S/files/{file}")
    expect download.body == "410 MPa"
    expect download.header("content-disposition").contains("Pr%C3%BCfung%201.txt")

    mill.rename("S", file, "acme-pull.txt")
    expect files_of(mill.lab, "S") == ["acme-pull.txt 0..4", "b.txt 4..8"]
  })
}

test "a file is renamed only through a piece that it applies to" {
  with_slab(mill => {
    file = mill.upload(Upload { ..acme_pull, to: "4" })
    mill.cut("S", [("A", "4"), ("B", "6")])
    mill.anneal("A", "T")
    for id in ["B", "T", "nothing"] { expect mill.try_rename(id, file, "pull.txt").status() == 404 }
    expect files_of(mill.lab, "A") == ["acme-pull.txt 0..4"]

    mill.rename("A", file, "pull.txt")
    mill.withdraw("A", file)
    expect mill.try_rename("A", file, "pull.txt").status() == 404
  })
}

test "only the lab renames a file, and the name has 1 to 255 bytes" {
  with_customers((mill, ann, bob) => {
    file = mill.upload(acme_pull)
    mill.deliver("S", "ann")
    path = "/pieces/S/files/{file}/name"
    for other in [mill.operator, mill.metallurgist, mill.admin, ann, bob] {
      for body in [`{"name":"pull.txt"}`, `{}`] { expect other.put(path, body).status() == 403 }
    }

    for body in ["", `{}`, `{"name":null}`, `{"name":7}`, `{"name":"a","verdict":"pass"}`] {
      expect mill.lab.put(path, body).status() == 400
    }

    for name in ["", "é".repeat(128)] { expect mill.try_rename("S", file, name).status() == 400 }
    expect files_of(ann, "S") == ["acme-pull.txt 0..10"]
    mill.rename("S", file, "x".repeat(255))
  })
}

test "a name can be whatever an upload's can, and is downloaded alike" {
  name = each("a\r\nx-forged: 1", `"; filename="b`, "../a\\b", " ", "\u{0}", "%41.txt")
  with_slab(mill => {
    uploaded = mill.upload(Upload { name: name.percent_encode(), to: "4" })
    renamed = mill.upload(acme_pull)
    mill.rename("S", renamed, name)
    expect mill.lab.get("/pieces/S/files/{renamed}").header("content-disposition")
      == mill.lab.get("/pieces/S/files/{uploaded}").header("content-disposition")
  })
}

test "a retry of a rename gets its first reply, and doesn't undo a later one" {
  with_slab(mill => {
    file = mill.upload(acme_pull)
    keyed = mill.with_key("k1")
    keyed.rename("S", file, "one.txt")
    mill.rename("S", file, "two.txt")
    restart_after_power_loss()
    keyed.rename("S", file, "one.txt")
    expect files_of(mill.lab, "S") == ["two.txt 0..10"]
  })
}

test "an upload that's sent again after its file was renamed doesn't bring the old name back" {
  with_customers((mill, ann, _) => {
    under_way = acme_pull.begin(mill.lab)
    file = mill.upload(acme_pull)
    mill.deliver("S", "ann")
    for name in ["one.txt", "two.txt"] { mill.rename("S", file, name) }
    expect refusal(under_way.finish()) == "409 duplicate_file"
    restart_after_power_loss()
    again = acme_pull.send(mill.lab)
    expect refusal(again) == "409 duplicate_file" and again.text_at("message").contains(file)
    expect files_of(ann, "S") == ["two.txt 0..10"]

    mill.withdraw("S", file)
    expect files_of(ann, "S").is_empty()
    expect acme_pull.send(mill.lab).status() == 201
  })
}

test "an upload under a renamed file's name is a duplicate, for as long as it has that name" {
  with_slab(mill => {
    file = mill.upload(acme_pull)
    mill.rename("S", file, "pull.txt")
    again = Upload { name: "pull.txt" }.send(mill.lab)
    expect refusal(again) == "409 duplicate_file" and again.text_at("message").contains(file)

    mill.rename("S", file, "other.txt")
    expect Upload { name: "pull.txt" }.send(mill.lab).status() == 201
  })
}

test "a file that's sent again with another verdict isn't called a duplicate, under either name" {
  with_slab(mill => {
    first = acme_pull.send(mill.lab)
    for verdict in ["fail", "pass"] {
      reply = Upload { ..acme_pull, verdict }.send(mill.lab)
      expect refusal(reply) == "409 verdict_differs"
      for words in [first.text_at("id"), "none", "withdraw it first"] {
        expect reply.text_at("message").contains(words)
      }
    }

    expect refusal(acme_pull.send(mill.lab)) == "409 duplicate_file"
    expect mill.lab.get("/pieces/S/files").json_at("files") == "[{first.body}]"
    expect not mill.is_held("S")

    mill.withdraw("S", first.text_at("id"))
    file = mill.upload(Upload { ..acme_pull, verdict: "fail" })
    expect mill.is_held("S")
    mill.rename("S", file, "pull.txt")
    for name in ["acme-pull.txt", "pull.txt"] {
      expect refusal(Upload { name, verdict: "fail" }.send(mill.lab)) == "409 duplicate_file"
      expect refusal(Upload { name }.send(mill.lab)) == "409 verdict_differs"
    }
  })
}

test "a rename can't make a file a copy of another, which one withdrawal would leave behind" {
  verdict = each<Text?>(none, "pass", "fail")
  with_slab(mill => {
    file = mill.upload(acme_pull)
    twin = mill.upload(Upload { name: "one.txt", verdict })
    mill.rename("S", twin, "two.txt")
    for name in ["one.txt", "two.txt"] {
      reply = mill.try_rename("S", file, name)
      expect refusal(reply) == "409 duplicate_file" and reply.text_at("message").contains(twin)
    }

    expect files_of(mill.lab, "S") == ["acme-pull.txt 0..10", "two.txt 0..10"]
    mill.withdraw("S", twin)
    mill.rename("S", file, "two.txt")
  })
}

test "files that differ in any other way may be given the same name" {
  with_slab(mill => {
    expect Upload {}.send(mill.lab).status() == 201
    mill.treat("S", "T", "shear")
    others = [
      Upload { ..acme_pull, contents: "411 MPa" },
      Upload { ..acme_pull, kind: "chemistry" },
      Upload { ..acme_pull, from: "1" },
      Upload { ..acme_pull, to: "9" },
      Upload { ..acme_pull, piece: "T" },
    ]
    for other in others { mill.rename("T", mill.upload(other), "pull.txt") }
  })
}

test "when a rename races with an upload or a rename of a copy, only one gets the name" {
  is_upload = each(true, false)
  with_slab(mill => {
    file = mill.upload(acme_pull)
    twin = mill.upload(Upload { name: "twin.txt" })
    statuses = simulate(only: [], () => tasks.map_index(2, i => {
      if i == 0 { return mill.try_rename("S", file, "pull.txt").status() }
      if is_upload { return Upload { name: "pull.txt" }.send(mill.lab).status() }
      mill.try_rename("S", twin, "pull.txt").status()
    }))

    expect statuses == [200, 409] or statuses == [409, if is_upload { 201 } else { 200 }]
    expect files_of(mill.lab, "S").count(line => line == "pull.txt 0..10") == 1
  })
}

test "a rename that races with a withdrawal doesn't bring the file back" {
  with_slab(mill => {
    file = mill.upload(acme_pull)
    statuses = simulate(only: [], () => tasks.map_index(2, i => {
      if i == 0 { return mill.try_rename("S", file, "pull.txt").status() }
      mill.lab.delete("/pieces/S/files/{file}").status()
    }))

    expect statuses == [200, 204] or statuses == [404, 204]
    expect files_of(mill.lab, "S").is_empty()
  })
}

test "once any of several renames is accepted, a customer never sees the old name" {
  with_customers((mill, ann, _) => {
    file = mill.upload(acme_pull)
    mill.deliver("S", "ann")
    _ = simulate(only: [], () => tasks.map_index(2, i => {
      mill.rename("S", file, "{i}.txt")
      for path in ["/pieces/S/files", "/pieces/S/files/{file}"] {
        reply = ann.get(path)
        expect reply.status() == 200 and not reply.contains("acme")
      }
    }))

    expect files_of(ann, "S") == ["0.txt 0..10"] or files_of(ann, "S") == ["1.txt 0..10"]
  })
}

fn upload_or_cut(mill: Mill, number: Int) -> Reply {
  if number == 0 {
    Upload { name: "pull", from: "2", to: "6" }.send(mill.with_key("upload").lab)
  } else {
    mill.with_key("cut").try_cut("S", [("A", "4"), ("B", "6")])
  }
}

// Each run has a different fault: a crash, a power loss, a full disk or a failed sync.
test "whatever fails, what was accepted is kept and a retry doesn't record it twice" {
  set_time_limit(5m)
  with_mill(mill => {
    mill.add_slab("S", "10")
    replies = simulate(() => tasks.map_index(2, i => upload_or_cut(mill, i)))
    if replies[0].end is :status(201) { expect files_of(mill.lab, "S") == ["pull 2..6"] }
    if replies[1].end is :status(201) { expect mill.lab.get("/pieces").int_at("pieces.size") == 3 }

    retries = tasks.map_index(2, i => upload_or_cut(mill, i))
    expect retries.all(reply => reply.status() == 201)
    expect files_of(mill.lab, "A") == ["pull 2..4"] and files_of(mill.lab, "B") == ["pull 0..2"]
    expect mill.lab.get("/pieces/B/files/{retries[0].text_at("id")}").body == "410 MPa"
  })
}

test "whatever fails, each kind of write is made whole or not at all, and once after a retry" {
  set_time_limit(10m)
  write = each(Write.all)
  with_server(() => {
    ready = ReadyMill()
    reply = simulate(() => ready.send(write))
    if reply.end == :status(write.status) {
      expect ready.summary() == write.result
    } else {
      summary = ready.summary()
      expect summary == summary_at_first or summary == write.result
    }

    retry = ready.send(write)
    expect retry.status() == write.status
    if reply.end == :status(write.status) { expect retry.body == reply.body }
    restart_after_power_loss()
    expect ready.summary() == write.result
  })
}

// Most repeats would be refused anyway, since the piece has left stock. These wouldn't.
test "a late retry doesn't repeat a write that has since been taken back" {
  write = each(Write.all)
  with_server(() => {
    ready = ReadyMill()
    reply = ready.send(write)
    expect ready.summary() == write.result
    ready.take_back(write, reply)
    restart_after_power_loss()
    wait(23h, jumps: 2)

    retry = ready.send(write)
    expect retry.status() == write.status and retry.body == reply.body
    expect ready.summary() == summary_at_first
  })
}

test "a retry that races with its first try doesn't repeat the write" {
  set_time_limit(5m)
  write = each(Write.all)
  with_server(() => {
    ready = ReadyMill()
    replies = simulate(only: [], () => tasks.map_index(2, _ => ready.send(write)))
    expect replies.all(reply => reply.status() == write.status and reply.body == replies[0].body)
    expect ready.summary() == write.result
  })
}

test "nobody but an operator records what happens to steel" {
  role = each("lab", "metallurgist", "customer")
  with_mill(mill => {
    other = add_account(mill.admin, "other", role)
    mill.add_slab("S", "10")
    steps = [
      ("roll", `{"process":"shear","into":"A","length":20}`),
      ("rewind", `{"process":"shear","into":"A"}`),
      ("treat", `{"process":"shear","into":"A"}`),
      ("cut", `{"process":"shear","into":[{"id":"A","length":4},{"id":"B","length":6}]}`),
      ("deliver", `{"customer":"other"}`),
      ("scrap", ""),
      ("undo", ""),
    ]
    for (step, body) in steps {
      expect refusal(other.post("/pieces/S/{step}", body)) == "403 not_allowed"
      expect refusal(mill.admin.post("/pieces/S/{step}", body)) == "403 not_allowed"
    }
  })
}

// Things that happen to or beside acme's pieces, A and C, and that acme has no right to know of.
type Secret =
  | file_on_other_piece
  | last_file_on_the_slab
  | file_that_touches_both_ends
  | spot_just_past_the_end
  | invalidated_file
  | rename
  | withdrawal
  | delivery
  | cut_and_delivery
  | release

fn make_secret(mill: Mill, secret: Secret, bolts_file: Str, heat: Str) -> Reply {
  file = Upload { name: "secret", kind: "chemistry", contents: "results of secret" }
  match secret {
    :file_on_other_piece | :last_file_on_the_slab =>
      Upload { ..file, piece: "B", to: "3" }.send(mill.lab)
    :file_that_touches_both_ends => Upload { ..file, from: "3", to: "6" }.send(mill.lab)
    :spot_just_past_the_end =>
      Upload { ..file, piece: "T", from: "3.001", to: "3.001" }.send(mill.lab)
    :invalidated_file => Upload { ..file, kind: "tensile", to: "12" }.send(mill.lab)
    :rename => mill.try_rename("B", bolts_file, "secret")
    :withdrawal => mill.lab.delete("/pieces/B/files/{bolts_file}")
    :delivery => mill.try_deliver("D", "bolt")
    :cut_and_delivery => {
      mill.cut("D", [("A2", "1"), ("C2", "2")])
      mill.deliver("A2", "bolt")
      mill.try_deliver("C2", "bolt")
    }
    :release => {
      mill.release("A", heat)
      mill.try_release("S", heat)
    }
  }
}

test "a customer's replies are the same whatever happens to other steel, or is released" {
  set_time_limit(5m)
  secret = each(Secret.all)
  two_worlds.run(with_server, worlds => {
    mill = open_mill()
    acme = add_account(mill.admin, "acme", "customer")
    _ = add_account(mill.admin, "bolt", "customer")
    mill.add_slab("S", "12")
    mill.anneal("S", "T")
    mill.cut("T", [("A", "3"), ("B", "3"), ("C", "3"), ("D", "3")])
    for (id, customer) in [("A", "acme"), ("B", "bolt"), ("C", "acme")] {
      mill.deliver(id, customer)
    }

    bolts_file = mill.upload(Upload { piece: "B", name: "pull", to: "3", contents: "395 MPa" })
    verdict = if secret is :release { "fail" } else { "pass" }
    heat = Upload { name: "heat", kind: "chemistry", to: "12", verdict }
    first = mill.upload(heat)
    _ = worlds.secretly(
      owner: mill.lab,
      outsiders: [acme, anonymous()],
      () => make_secret(mill, secret, bolts_file, first),
    )

    // This puts a secret file between two of A's. Without it, only the secret follows a full page.
    if secret is not :last_file_on_the_slab {
      _ = mill.upload(Upload { piece: "A", name: "bend", to: "1", contents: "no cracks" })
    }

    for id in ["A", "C"] {
      pages = ["limit=1", "limit=2", "limit=1&cursor={first}", "limit=1&cursor={bolts_file}"]
      worlds.also_get(pages.map(page => "/pieces/{id}/files?{page}"))
    }

    cursor = acme.get("/me/pieces?limit=1").text_at("next")
    worlds.also_get(["/me/pieces?limit=2", "/me/pieces?limit=1&cursor={cursor}"])
  })
}

fn with_open_mill(scene: fn()) { with_mill(_ => scene()) }

// The next two tests find each route by themselves, and copy the requests that are sent here.
fn set_up_customer(name: Str) -> Customer {
  mill = Mill.signed_in()
  (customer, spare) = (add_account(mill.admin, name, "customer"), log_in(name))
  mill.add_slab("{name}-slab", "10")
  failed = mill.fail_test("{name}-slab", "{name}-melt", "5", "7", kind: "chemistry")
  mill.release("{name}-slab", failed, "{name} agreed")
  mill.add_slab("{name}-typo", "1")
  expect mill.operator.delete("/slabs/{name}-typo").status() == 204
  mill.roll("{name}-slab", "{name}-strip", "100")
  mill.rewind("{name}-strip", "{name}-coil")
  mill.anneal("{name}-coil", "{name}-soft")
  mill.cut("{name}-soft", [("{name}-sent", "40"), ("{name}-kept", "60")])
  heat = Upload { piece: "{name}-sent", name: "{name}-heat", kind: "chemistry" }
  file = mill.upload(Upload { ..heat, contents: "results of {name}-heat" })
  mill.deliver("{name}-sent", name)
  mill.rename("{name}-sent", file, "{name}-analysis")
  expect customer.get("/pieces/{name}-sent/files/{file}").status() == 200

  Customer {
    people: [customer],
    leavers: [(spare, spare.new_request("POST", "/logout", ""))],
    staff: [mill.admin, mill.operator, mill.lab, mill.metallurgist],
    staff_only: [
      "/accounts/*",
      "/catalog",
      "/holds",
      "/kinds/*",
      "/processes/*",
      "/slabs/*",
      "/untested",
      "GET /pieces",
      "GET /pieces/:id",
      "GET /pieces/:id/failures",
      "GET /pieces/:id/untested",
      "POST PUT DELETE /pieces/*",
    ],
    refused: [
      (mill.operator, "PUT /kinds/*"),
      (mill.lab, "PUT /processes/*"),
      (mill.lab, "POST /pieces/* except /pieces/:id/files"),
      (mill.operator, "/pieces/:id/releases/*"),
      (mill.lab, "/pieces/:id/releases/*"),
      (mill.operator, "PUT /pieces/:id/files/*"),
      (mill.metallurgist, "PUT /pieces/:id/files/*"),
      (mill.metallurgist, "POST DELETE /pieces/* except /pieces/:id/releases/*"),
      (mill.metallurgist, "/slabs/*"),
      (mill.metallurgist, "/accounts/*"),
    ],
  }
}

test "each route keeps customers apart" {
  set_time_limit(5m)
  access_test.run(with_open_mill, set_up_customer)
}

test "no sequence of requests breaks a rule" (seed: request_search.Seed) {
  set_time_limit(5m)
  request_search.run(with_open_mill, seed, set_up_customer)
}

// Does one random thing to a piece, on the server and in the model, and returns what it became.
fn random_step(mill: Mill, edit rng: random.Rng, strip: Strip, id: Str) -> List<Strip> {
  length = strip.length()
  match rng.below(7) {
    0 | 1 if length < 200 => {
      factor = 2 + rng.below(6)
      mill.roll(strip.id, id, "{length * factor}")
      [strip.stretched(id, factor)]
    }
    2 | 3 if length > 1 => {
      at = 1 + rng.below(length - 1)
      mill.cut(strip.id, [("{id}a", "{at}"), ("{id}b", "{length - at}")])
      [strip.part("{id}a", 0, at), strip.part("{id}b", at, length)]
    }
    4 => {
      mill.anneal(strip.id, id)
      [strip.annealed(id)]
    }
    else => {
      mill.rewind(strip.id, id)
      [strip.rewound(id)]
    }
  }
}

fn whole(cells: Int) -> Text { "{cells}" }

test "files and untested lengths match a model that paints them on the steel" {
  var rng = random.new(u64(each(0..30)))
  rounds = 25
  with_mill(mill => {
    mill.add_slab("S", "7")
    var stock: List<Strip> = [Strip("S", 7)]
    for number in 0..rounds {
      var strip = stock.remove(rng.below(stock.size))
      kind = ["chemistry", "tensile"][rng.below(2)]
      from = rng.below(strip.length() + 1)
      to = from + rng.below(strip.length() + 1 - from)
      name = "{number}"
      _ = mill.upload(Upload { piece: strip.id, name, kind, from: "{from}", to: "{to}" })
      strip.paint(Mark { number, name, kind }, from, to)

      for made in random_step(mill, edit rng, strip, "P{number}") {
        expect files_of(mill.lab, made.id) == made.files(rounds, whole)
        expect mill.untested(made.id)
          == made.untested("chemistry", whole) + made.untested("tensile", whole)
        stock.push(made)
      }
    }
  })
}

test "a random shift at the mill leaves everyone seeing what the model does" (seed: u64) {
  set_time_limit(5m)
  with_server(() => {
    var shift = Shift(seed)
    for _ in 0..2 {
      for _ in 0..40 { shift.act() }
      shift.check_everything()
    }
  })
}

test "whatever happens during uploads, each is stored just when the model stores it" (seed: u64) {
  set_time_limit(5m)
  with_server(() => {
    var shift = Shift(seed)
    for _ in 0..150 { shift.act_during_uploads() }
    shift.check_everything()
  })
}

test "whatever fails its test or is released, the same pieces are held as in the model" (
  seed: u64,
) {
  set_time_limit(5m)
  with_server(() => {
    var shift = Shift(seed)
    for _ in 0..80 { shift.act_on_failures() }
    shift.check_everything()
  })
}
