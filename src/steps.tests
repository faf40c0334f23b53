// Adding slabs, processing and delivering them, and undoing that.
import tasks
import server/scenarios
import ./testing/mill { add_account, refusal, with_mill, with_slab }
import ./testing/upload { Upload }

with scenarios

test "a step that can't be right is refused, and changes nothing" {
  with_mill(mill => {
    mill.add_slab("S", "10")
    expect mill.operator.post("/slabs", `{"id":"T","length":0}`).status() == 400
    expect mill.operator.post("/slabs", `{"id":"T/1","length":1}`).status() == 400
    expect refusal(mill.operator.post("/slabs", `{"id":"S","length":1}`)) == "409 id_taken"
    expect refusal(mill.lab.post("/slabs", `{"id":"T","length":1}`)) == "403 not_allowed"
    expect refusal(mill.operator.post("/pieces/S/treat", `{"process":"aneal","into":"A"}`))
      == "422 unknown_process"
    expect refusal(
      mill.operator.post("/pieces/S/roll", `{"process":"anneal","into":"A","length":10}`)
    ) == "422 not_longer"
    expect refusal(mill.try_cut("S", [("A", "4"), ("B", "5.999")])) == "422 wrong_total"
    expect refusal(mill.try_cut("S", [("A", "4"), ("A", "6")])) == "409 id_taken"
    expect refusal(mill.try_cut("S", [("A", "4"), ("S", "6")])) == "409 id_taken"
    expect mill.try_cut("S", [("A", "-1"), ("B", "11")]).status() == 400
    expect mill.try_cut("T", [("A", "4"), ("B", "6")]).status() == 404

    expect mill.try_cut("S", [("A", "10/3"), ("B", "20/3")]).json_at("pieces")
      == `[{"id":"A","length":"10/3"},{"id":"B","length":"20/3"}]`
    expect refusal(mill.try_cut("S", [("C", "4"), ("D", "6")])) == "409 not_in_stock"
  })
}

test "an id has up to 64 characters and keeps its case, and a cut makes at least two pieces" {
  with_slab(mill => {
    for id in ["s", "a".repeat(64)] { mill.add_slab(id, "10") }
    for id in ["a".repeat(65), ".a"] {
      slab = json.object().put("id", id).put("length", 10)
      expect mill.operator.post("/slabs", slab.finish()).status() == 400
    }

    expect mill.try_cut("S", [("A", "10")]).status() == 400
  })
}

test "when several requests cut the same piece at once, only one succeeds" {
  with_mill(mill => {
    mill.add_slab("S", "10")
    statuses = simulate(only: [], () => {
      tasks.map_index(3, i => mill.try_cut("S", [("A{i}", "4"), ("B{i}", "6")]).status())
    })

    expect statuses.sorted() == [201, 409, 409]
  })
}

test "a piece goes to one customer, who sees only its id and length" {
  with_mill(mill => {
    acme = add_account(mill.admin, "acme", "customer")
    bolt = add_account(mill.admin, "bolt", "customer")
    mill.add_slab("S", "10")
    mill.cut("S", [("A", "9"), ("crop", "1")])
    expect refusal(mill.try_deliver("A", each("nobody", "lab"))) == "422 unknown_customer"
    mill.deliver("A", "acme")
    expect mill.operator.post("/pieces/crop/scrap", "").status() == 204
    for id in ["S", "A", "crop"] {
      expect refusal(mill.try_deliver(id, "bolt")) == "409 not_in_stock"
    }

    expect acme.get("/me/pieces").body == `{"pieces":[{"id":"A","length":"9"}]}`
    expect bolt.get("/me/pieces").body == `{"pieces":[]}`
    expect acme.get("/pieces").status() == 403 and acme.get("/pieces/A").status() == 403
    expect mill.lab.get("/pieces/A").text_at("customer") == "acme"
  })
}

test "mistakes are undone from the last step back, and never take a file with them" {
  with_mill(mill => {
    acme = add_account(mill.admin, "acme", "customer")
    mill.add_slab("S", "10")
    mill.cut("S", [("A", "4"), ("B", "6")])
    file = mill.upload(Upload { piece: "B", name: "pull", to: "6" })
    mill.deliver("B", "acme")
    expect refusal(mill.operator.post("/pieces/S/undo", "")) == "409 has_later_steps"
    expect refusal(mill.operator.delete("/slabs/S")) == "409 has_later_steps"
    expect mill.operator.delete("/slabs/A").status() == 404

    expect acme.get("/pieces/B/files/{file}").status() == 200
    expect mill.operator.post("/pieces/B/undo", "").status() == 204
    expect acme.get("/pieces/B/files/{file}").status() == 404
    expect refusal(mill.operator.post("/pieces/B/undo", "")) == "409 nothing_to_undo"

    expect refusal(mill.operator.post("/pieces/S/undo", "")) == "409 has_files"
    expect mill.lab.delete("/pieces/B/files/{file}").status() == 204
    expect mill.operator.post("/pieces/S/undo", "").status() == 204
    expect mill.operator.delete("/slabs/S").status() == 204
    expect mill.operator.get("/pieces").int_at("pieces.size") == 0
  })
}
