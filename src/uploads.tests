// Uploading a file, and what becomes of one whose piece changes while it's under way.
import tasks
import server/scenarios
import ./testing/mill {
  add_account, files_of, refusal, restart_after_power_loss, with_mill, with_slab,
}
import ./testing/upload { Upload }

with scenarios

test "an upload has to name a kind of test and a place on the piece" {
  with_mill(mill => {
    mill.add_slab("S", "9")
    for (from, to) in [("-1", "2"), ("3", "2"), ("0", "9.0001")] {
      expect refusal(Upload { from, to }.send(mill.lab)) == "422 off_piece"
    }

    expect refusal(Upload { to: "1/1{"0".repeat(200)}" }.send(mill.lab)) == "422 too_precise"
    expect refusal(Upload { kind: "Tensile", to: "1" }.send(mill.lab)) == "422 unknown_kind"
    expect Upload { to: "1/0" }.send(mill.lab).status() == 400
    expect Upload { piece: "T", to: "1" }.send(mill.lab).status() == 404
    expect refusal(Upload { to: "1", contents: "" }.send(mill.lab)) == "400 empty_file"
    expect refusal(Upload { to: "1" }.send(mill.operator)) == "403 not_allowed"
    expect files_of(mill.lab, "S").is_empty()
  })
}

test "a verdict is pass or fail, and is shown to customers if it was given" {
  with_slab(mill => {
    for verdict in ["maybe", "", "FAIL", "fail&verdict=pass"] {
      expect Upload { verdict }.send(mill.lab).status() == 400
    }

    expect files_of(mill.lab, "S").is_empty()
    ann = add_account(mill.admin, "ann", "customer")
    mill.deliver("S", "ann")
    plain = Upload {}.send(mill.lab)
    expect plain.status() == 201 and not plain.contains("verdict")
    for verdict in ["pass", "fail"] {
      expect Upload { name: verdict, verdict }.send(mill.lab).text_at("verdict") == verdict
    }

    restart_after_power_loss()
    listed = ann.get("/pieces/S/files")
    expect listed.json_at("files.0") == plain.body
    expect listed.text_at("files.1.verdict") == "pass"
    expect listed.text_at("files.2.verdict") == "fail"
  })
}

test "an upload doesn't land on other steel when its piece is cut again differently" {
  with_slab(mill => {
    mill.cut("S", [("A", "4"), ("B", "6")])
    upload = Upload { piece: "A", to: "4" }.begin(mill.lab)
    mill.undo("S")
    mill.cut("S", [("B", "6"), ("A", "4")])
    expect refusal(upload.finish()) == "409 piece_changed"
    expect files_of(mill.lab, "A").is_empty() and files_of(mill.lab, "B").is_empty()
    expect mill.untested("A") == ["tensile 0..4"]

    expect Upload { piece: "B", to: "4" }.send(mill.lab).status() == 201
    expect mill.untested("B") == ["tensile 4..6"]
  })
}

test "an upload doesn't land on a new slab that looks just like the one that was removed" {
  with_slab(mill => {
    upload = Upload {}.begin(mill.lab)
    expect mill.operator.delete("/slabs/S").status() == 204
    mill.add_slab("S", "10")
    expect refusal(upload.finish()) == "409 piece_changed"
    expect files_of(mill.lab, "S").is_empty()
    restart_after_power_loss()
    expect files_of(mill.lab, "S").is_empty()
    expect Upload {}.send(mill.lab).status() == 201
  })
}

test "an upload whose piece is undone gets 409 if the id is in use again, and otherwise 404" {
  with_slab(mill => {
    mill.treat("S", "T", "shear")
    first = Upload { piece: "T" }.begin(mill.lab)
    mill.undo("S")
    mill.anneal("S", "T")
    expect refusal(first.finish()) == "409 piece_changed"

    second = Upload { piece: "T" }.begin(mill.lab)
    mill.undo("S")
    expect second.finish().status() == 404
  })
}

test "an upload is told that its piece changed, even if the new one is too short or on another slab" {
  length = each("1", "10")
  with_slab(mill => {
    mill.rewind("S", "T")
    upload = Upload { piece: "T" }.begin(mill.lab)
    mill.undo("S")
    mill.add_slab("T", length)
    expect refusal(upload.finish()) == "409 piece_changed"
  })
}

test "an upload succeeds whatever is meanwhile made from its piece" {
  with_slab(mill => {
    ann = add_account(mill.admin, "ann", "customer")
    upload = Upload { to: "5" }.begin(mill.lab)
    mill.cut("S", [("A", "4"), ("B", "6")])
    mill.undo("S")
    mill.cut("S", [("B", "6"), ("A", "4")])
    mill.deliver("B", "ann")
    expect upload.finish().status() == 201
    expect files_of(ann, "B") == ["pull.txt 0..5"] and files_of(mill.lab, "A").is_empty()
  })
}

test "when an upload races with the undoing of its piece, just one of them happens" {
  with_mill(mill => {
    mill.add_slab("S", "10")
    mill.rewind("S", "C")
    statuses = simulate(only: [], () => tasks.map_index(2, i => {
      if i == 0 {
        return Upload { piece: "C", name: "pull", to: "6" }.send(mill.lab).status()
      }

      mill.operator.post("/pieces/S/undo", "").status()
    }))

    expect statuses == [201, 409] or statuses == [404, 204]
  })
}
