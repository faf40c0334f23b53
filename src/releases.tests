// Releasing a failed file for a piece, and taking that back.
import tasks
import server/scenarios { wait }
import ./testing/mill { Mill, add_account, refusal, restart_after_power_loss, with_customers }

with scenarios

test "a release covers one file, on a piece and all that comes from it" {
  with_customers((mill, _, _) => {
    first = mill.fail_test("S", "F", "0", "10")
    mill.cut("S", [("A", "4"), ("B", "6")])
    mill.release("A", first)
    mill.cut("A", [("A1", "1"), ("A2", "3")])
    expect not mill.is_held("A2") and mill.failures("A2") == ["{first} tensile 0..3, retested on A"]
    mill.deliver("A2", "ann")
    expect refusal(mill.try_deliver("B", "ann")) == "409 on_hold"

    second = mill.fail_test("S", "G", "3", "5")
    expect mill.failures("A2") == ["{first} tensile 0..3, retested on A", "{second} tensile 2..3"]
    expect mill.recalls() == ["A2 ann"] and mill.held_stock() == ["B"]

    expect mill.try_take_back("A2", first).status() == 404
    expect mill.try_take_back("A", first).status() == 204
    expect mill.held_stock() == ["A1", "B"]
  })
}

test "a release ends with its piece or its file, and the nearest one is shown" {
  with_customers((mill, _, _) => {
    file = mill.fail_test("S", "F", "0", "10")
    mill.cut("S", [("A", "4"), ("B", "6")])
    mill.release("A", file)
    mill.undo("S")
    expect mill.is_held("S")
    mill.cut("S", [("A", "4"), ("B", "6")])
    expect mill.is_held("A") and mill.is_held("B")
    expect mill.try_take_back("A", file).status() == 404

    mill.release("S", file)
    restart_after_power_loss()
    expect not mill.is_held("A") and not mill.is_held("B")
    mill.release("A", file)
    expect mill.failures("A") == ["{file} tensile 0..4, retested on A"]
    expect mill.failures("B") == ["{file} tensile 0..6, retested on S"]

    mill.withdraw("S", file)
    expect mill.try_take_back("S", file).status() == 404
    _ = mill.fail_test("S", "F", "0", "10")
    expect mill.is_held("A") and mill.is_held("B")
  })
}

test "a release outlasts a declaration that stops its file from applying" {
  with_customers((mill, _, _) => {
    file = mill.fail_test("S", "F", "0", "10")
    mill.cut("S", [("A", "4"), ("B", "6")])
    for id in ["A", "B"] { mill.release(id, file) }
    expect mill.metallurgist.put("/processes/shear", `{"invalidates":["tensile"]}`).status() == 200
    expect mill.try_release("B", file).status() == 404
    expect mill.try_take_back("B", file).status() == 204

    expect mill.metallurgist.put("/processes/shear", `{"invalidates":[]}`).status() == 200
    expect not mill.is_held("A") and mill.is_held("B")
  })
}

test "a release needs a file that applies and a reason, and the latest one is shown" {
  with_customers((mill, _, _) => {
    file = mill.fail_test("S", "F", "0", "4")
    mill.cut("S", [("A", "4"), ("B", "6")])
    mill.deliver("B", "ann")
    for id in ["B", "nothing"] { expect mill.try_release(id, file).status() == 404 }
    for reason in ["", "é".repeat(500) + "."] {
      expect mill.try_release("A", file, reason).status() == 400
    }

    expect mill.is_held("A")

    for reason in ["é".repeat(500), "second choice"] { mill.release("A", file, reason) }
    wait(1h)
    colleague = Mill { ..mill, metallurgist: add_account(mill.admin, "Cy", "metallurgist") }
    colleague.release("A", file, "retested")
    expect mill.failures("A") == ["{file} tensile 0..4, retested on A"]
    shown = mill.lab.get("/pieces/A/failures")
    expect shown.text_at("failures.0.release.by") == "Cy"
    expect shown.text_at("failures.0.release.at").starts_with("2027-03-01T10:0")
  })
}

test "a release that races with an undo neither stops it nor passes to the next piece" {
  with_customers((mill, _, _) => {
    file = mill.fail_test("S", "F", "0", "10")
    mill.rewind("S", "C")
    statuses = simulate(only: [], () => tasks.map_index(2, i => {
      if i == 0 { return mill.try_release("C", file).status() }
      mill.operator.post("/pieces/S/undo", "").status()
    }))

    expect statuses == [204, 204] or statuses == [404, 204]
    mill.rewind("S", "C")
    expect mill.is_held("C")
  })
}
