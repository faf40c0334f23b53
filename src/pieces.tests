// The routes that show pieces.
import server/scenarios
import ./testing/mill { with_mill, with_slab }

with scenarios

test "staff can trace a piece to its slab, and page through all pieces" {
  with_mill(mill => {
    mill.add_slab("S", "10")
    mill.roll("S", "H", "300")
    mill.rewind("H", "C")
    mill.cut("C", [("A", "100"), ("B", "200")])
    piece = mill.metallurgist.get("/pieces/A")
    expect piece.text_at("slab") == "S" and piece.json_at("reversed") == "true"
    expect piece.json_at("on_slab") == `{"from":"20/3","to":"10"}`
    expect piece.json_at("made_by") == `{"parent":"C","process":"shear"}`
    expect mill.metallurgist.get("/pieces/C").json_at("into") == `["A","B"]`

    cursor = mill.operator.get("/pieces?limit=4").text_at("next")
    expect mill.operator.get("/pieces?cursor={cursor}").text_at("pieces.0.id") == "S"
  })
}

test "a page may have 1 to 200 pieces" {
  with_slab(mill => {
    expect mill.lab.get("/pieces?limit=200").status() == 200
    for limit in [0, 201] { expect mill.lab.get("/pieces?limit={limit}").status() == 400 }
  })
}
