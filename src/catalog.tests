// Declaring kinds of test and processes.
import server/scenarios
import ./testing/mill { add_account, files_of, refusal, with_mill, with_slab }
import ./testing/upload { Upload }

with scenarios

test "a metallurgist declares what each process invalidates" {
  with_mill(mill => {
    expect mill.lab.get("/catalog").json_at("processes.0")
      == `{"name":"anneal","invalidates":["tensile","impact"]}`
    expect refusal(mill.operator.put("/processes/anneal", `{"invalidates":[]}`))
      == "403 not_allowed"
    expect refusal(mill.metallurgist.put("/processes/anneal", `{"invalidates":["tensil"]}`))
      == "422 unknown_kind"
    expect mill.metallurgist.put("/processes/anneal", `{}`).status() == 400
    expect add_account(mill.admin, "acme", "customer").get("/catalog").status() == 403
  })
}

test "a corrected declaration reaches earlier steps, and a withdrawn file is gone everywhere" {
  with_mill(mill => {
    mill.add_slab("S", "9")
    file = mill.upload(Upload { name: "pull", to: "9" })
    mill.roll("S", "H", "10")
    expect mill.metallurgist.put("/processes/skin-pass", `{"invalidates":["tensile"]}`).status()
      == 200
    expect files_of(mill.lab, "H").is_empty()
    expect mill.metallurgist.put("/processes/skin-pass", `{"invalidates":[]}`).status() == 200
    expect files_of(mill.lab, "H") == ["pull 0..10"]

    expect mill.operator.delete("/pieces/H/files/{file}").status() == 403
    expect mill.lab.delete("/pieces/H/files/{file}").status() == 204
    expect mill.lab.get("/pieces/S/files/{file}").status() == 404
  })
}

test "a new kind survives a process until that's declared again, which replaces its whole list" {
  with_slab(mill => {
    expect mill.metallurgist.put("/kinds/hardness", `{"required":true}`).status() == 200
    for kind in ["tensile", "hardness"] { _ = mill.upload(Upload { name: kind, kind }) }
    mill.anneal("S", "T")
    expect files_of(mill.lab, "T") == ["hardness 0..10"] and mill.untested("T") == ["tensile 0..10"]

    expect mill.metallurgist.put("/processes/anneal", `{"invalidates":["hardness"]}`).status()
      == 200
    expect files_of(mill.lab, "T") == ["tensile 0..10"] and mill.untested("T") == ["hardness 0..10"]

    both = `{"invalidates":["tensile","hardness"]}`
    expect mill.metallurgist.put("/processes/anneal", both).status() == 200
    expect files_of(mill.lab, "T").is_empty()
    expect mill.untested("T") == ["hardness 0..10", "tensile 0..10"]
  })
}
