// Which pieces a failure holds, and the lists of them. hold_search.tests tries the search on larger
// mills.
import json
import tasks
import server/scenarios
import ./testing/mill { files_of, pages_of, refusal, with_customers }
import ./testing/upload { Upload }

with scenarios

test "a failed length is held until it's cut out" {
  with_customers((mill, _, _) => {
    file = mill.fail_test("S", "F", "2", "3")
    mill.roll("S", "H", "100")
    mill.rewind("H", "C")
    failure =
      json.object().put("file", file).put("kind", "tensile").put("from", "70").put("to", "80")
    expect mill.lab.get("/pieces/C/failures").body
      == "\{\"held\":true,\"failures\":[{failure.finish()}]}"
    expect refusal(mill.try_deliver("C", "ann")) == "409 on_hold"
    expect refusal(mill.try_deliver("C", "nobody")) == "422 unknown_customer"

    mill.cut("C", [("A", "70"), ("B", "10"), ("D", "20")])
    expect mill.lab.get("/holds").body == `{"pieces":[{"id":"B"}]}`
    expect mill.failures("B") == ["{file} tensile 0..10"]
    for id in ["A", "D"] {
      expect mill.lab.get("/pieces/{id}/failures").body == `{"held":false,"failures":[]}`
      mill.deliver(id, "ann")
    }

    expect mill.operator.post("/pieces/B/scrap", "").status() == 204
    expect mill.held_stock().is_empty() and mill.recalls().is_empty()
    expect refusal(mill.try_deliver("B", "ann")) == "409 not_in_stock"
    expect mill.lab.get("/pieces/nothing/failures").status() == 404
  })
}

test "a failed spot on a cut holds both pieces, until it's withdrawn" {
  with_customers((mill, _, _) => {
    picture = mill.fail_test("S", "grain", "4", "4", kind: "micro")
    mill.cut("S", [("A", "4"), ("B", "6")])
    expect mill.is_held("A") and mill.failures("A") == ["{picture} micro 4..4"]
    expect mill.is_held("B") and mill.failures("B") == ["{picture} micro 0..0"]
    mill.anneal("A", "A2")
    expect mill.held_stock() == ["A2", "B"]

    mill.withdraw("S", picture)
    expect mill.held_stock().is_empty() and not mill.is_held("A2")
  })
}

test "a pass doesn't lift a hold, and a process does for as long as it's declared to" {
  with_customers((mill, ann, _) => {
    _ = mill.fail_test("S", "F", "0", "10")
    expect Upload { verdict: "pass" }.send(mill.lab).status() == 201
    expect mill.is_held("S") and mill.untested("S").is_empty()
    mill.anneal("S", "T")
    expect not mill.is_held("T") and mill.untested("T") == ["tensile 0..10"]
    mill.deliver("T", "ann")

    expect mill.metallurgist.put("/processes/anneal", `{"invalidates":[]}`).status() == 200
    expect mill.is_held("T") and mill.recalls() == ["T ann"]
    files = ann.get("/pieces/T/files")
    expect files.text_at("files.0.verdict") == "fail" and files.text_at("files.1.verdict") == "pass"
  })
}

test "a failure that comes in after delivery puts its pieces on the recall list" {
  with_customers((mill, _, bob) => {
    mill.cut("S", [("A", "2"), ("B", "3"), ("D", "5")])
    keyed = mill.with_key("k1")
    keyed.deliver("A", "ann")
    mill.deliver("B", "bob")
    mill.deliver("D", "ann")
    file = mill.fail_test("S", "F", "1", "4")
    [first, second] = pages_of(mill.operator, "/holds?status=delivered&limit=1") else {
      panic("there should be two pages")
    }

    expect first.json_at("pieces") == `[{"id":"A","customer":"ann"}]`
    expect second.body == `{"pieces":[{"id":"B","customer":"bob"}]}`
    expect mill.operator.get("/holds?status=scrapped").status() == 400
    keyed.deliver("A", "ann")

    paths: List<Text> = ["/me/pieces", "/pieces/B/files", "/pieces/B/files/{file}"]
    replies = paths.map(path => bob.get(path).body)
    expect files_of(bob, "B") == ["F 0..2"] and replies[1].contains(`"verdict":"fail"`)
    expect replies[2] == "410 MPa"
    mill.release("B", file)
    expect mill.recalls() == ["A ann"]
    expect paths.map(path => bob.get(path).body) == replies

    mill.undo("A")
    expect refusal(mill.try_deliver("A", "ann")) == "409 on_hold"
  })
}

test "a failed coupon doesn't hold its coil, and an undone delivery leaves the recall list" {
  with_customers((mill, ann, _) => {
    mill.cut("S", [("Coupon", "1"), ("Coil", "9")])
    _ = mill.fail_test("Coupon", "F", "0", "1")
    expect mill.held_stock() == ["Coupon"]
    mill.deliver("Coil", "ann")
    expect files_of(ann, "Coil").is_empty()

    _ = mill.fail_test("S", "F", "0", "10")
    expect mill.recalls() == ["Coil ann"]
    mill.undo("Coil")
    expect mill.recalls().is_empty() and mill.held_stock() == ["Coil", "Coupon"]
    coil = mill.lab.get("/pieces/Coil")
    expect coil.text_at("status") == "in_stock" and not coil.body.contains("customer")
  })
}

test "a failure follows a sheared coil as far as a release, or a process that invalidates it" {
  with_customers((mill, _, _) => {
    mill.cut("S", [("A", "1"), ("R1", "9")])
    mill.cut("R1", [("B", "1"), ("R2", "8")])
    mill.cut("R2", [("C", "1"), ("R3", "7")])
    mill.cut("R3", [("D", "1"), ("E", "6")], process: "anneal")
    file = mill.fail_test("S", "F", "0", "10")
    expect mill.held_stock() == ["A", "B", "C"]
    mill.release("R2", file)
    expect mill.held_stock() == ["A", "B"]

    _ = mill.fail_test("R1", "grain", "1", "1", kind: "micro")
    expect mill.held_stock() == ["A", "B", "C"]
    _ = mill.fail_test("R3", "grain", "0", "0", kind: "micro")
    expect mill.held_stock() == ["A", "B", "C", "D"]
  })
}

type NewHold = failed_upload | release_taken_back | declaration

test "a delivery that races with a new hold is made before it, or not at all" {
  cause = each(NewHold.all)
  with_customers((mill, _, _) => {
    _ = mill.fail_test("S", "F", "0", "10")
    mill.anneal("S", "T")
    released = mill.fail_test("T", "G", "0", "10")
    mill.release("T", released)

    outcome = simulate(only: [], () => tasks.map_index(2, i => {
      if i == 0 { return "{mill.try_deliver("T", "ann").status()}" }
      match cause {
        :failed_upload => _ = mill.fail_test("T", "H", "5", "5")
        :release_taken_back => expect mill.try_take_back("T", released).status() == 204
        :declaration =>
          expect mill.metallurgist.put("/processes/anneal", `{"invalidates":[]}`).status() == 200
      }

      // It's held by now, so if it's still in stock it has to stay there.
      mill.lab.get("/pieces/T").text_at("status")
    }))

    expect outcome == ["204", "delivered"] or outcome == ["409", "in_stock"]
    expect mill.is_held("T")
  })
}
