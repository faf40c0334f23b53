// These tests break each rule in `State.rules` on purpose, which the routes never do.
import ./processing
import ./testing/fake_state { between, opened, put_release, report_on, stamp }

// Returns the name of the rule that's broken when `user_id` makes this edit, if any is.
fn broken_rule(before: State, user_id: Str, make_edit: fn(edit State)) -> Text? {
  rank = if user_id == "admin" { admin_rank } else { 0 }
  var after = copy before, tx = saved_state.fake_tx(user_id, stamp.at, rank)
  make_edit(edit after)
  saved_state.run_rules(before, after, edit tx)
  tx.broken_rule.map(rule => "{rule.text()}")
}

test "only an admin gives roles" {
  expect broken_rule(State {}, "admin", state => state.roles.put("ann", :lab)) is none
  expect broken_rule(State {}, "ann", state => state.roles.put("ann", :lab))
    == "only an admin gives roles"
}

test "only a metallurgist declares, and nothing declared is removed" {
  relaxed = MillProcess { invalidates: [] }
  expect broken_rule(opened(), "metallurgist", state => state.processes.put("anneal", relaxed))
    is none
  expect broken_rule(opened(), "operator", state => state.processes.put("anneal", relaxed))
    == "only a metallurgist declares kinds and processes"
  expect broken_rule(opened(), "metallurgist", state => state.processes.remove("anneal"))
    == "a kind or a process is never removed"
}

// The slab S has been annealed, and is now the piece A.
fn with_steel() -> State {
  var state = fake_state.with_slab(10)
  fake_state.record(edit state, "S", "anneal", :treat, ["A"])
  state
}

fn put_with_new_serial(edit state: State, id: Str, piece: Piece) {
  state.last_serial += 1
  state.pieces.put(id, Piece { ..piece, serial: state.last_serial })
}

test "only an operator changes a piece, and only its status" {
  before = with_steel()
  slab = Piece { ..before.piece("S"), slab: "T", status: :in_stock }
  expect broken_rule(before, "operator", state => put_with_new_serial(edit state, "T", slab))
    is none
  expect broken_rule(before, "lab", state => put_with_new_serial(edit state, "T", slab))
    == "only an operator changes pieces"

  turned = Piece { ..before.piece("A"), placement: slab.placement.rewound() }
  expect broken_rule(before, "operator", state => state.pieces.put("A", turned))
    == "only a piece's status changes"
}

test "a serial is never used again" {
  before = with_steel()
  rule = "a new piece's serial is higher than any earlier one's"
  serial = each(0, before.last_serial, before.last_serial + 1)
  slab = Piece { ..before.piece("S"), slab: "T", status: :in_stock, serial }
  expect broken_rule(before, "operator", state => state.pieces.put("T", slab)) == rule
  expect broken_rule(before, "operator", state => state.last_serial -= 1) == rule
}

test "steel can't be used twice, or vanish" {
  before = with_steel()
  rule = "a processed piece lists just the pieces that came from it"
  restocked = Piece { ..before.piece("S"), status: :in_stock }
  expect broken_rule(before, "operator", state => state.pieces.put("S", restocked)) == rule
  expect broken_rule(
    before,
    "operator",
    state => put_with_new_serial(edit state, "B", before.piece("A")),
  ) == rule
  expect broken_rule(before, "operator", state => state.pieces.remove("A")) == rule
  expect broken_rule(before, "operator", state => state.pieces.remove("S")) == rule
}

test "only the lab adds a report, which lies on its piece" {
  var before = with_steel()
  stored = report_on("A", between(0, 10))
  before.reports.put(("S", "1"), stored)
  expect broken_rule(before, "lab", state => state.reports.put(("S", "2"), stored)) is none

  by_lab = "only the lab adds, renames or withdraws a report"
  expect broken_rule(before, "operator", state => state.reports.remove(("S", "1"))) == by_lab

  on_piece = "a report lies on the piece that it names"
  for (slab, piece, to) in [("S", "A", 11), ("S", "B", 10), ("T", "A", 10)] {
    report = report_on(piece, between(0, to))
    expect broken_rule(before, "lab", state => state.reports.put((slab, "2"), report)) == on_piece
  }

  expect broken_rule(before, "operator", state => state.pieces.clear()) == on_piece
}

test "only the lab edits a report, and only to correct its name" {
  var before = with_steel()
  stored = report_on("A", between(0, 10))
  before.reports.put(("S", "1"), stored)
  renamed = Report { ..stored, corrected_name: "bend.pdf" }
  for role in Role.all {
    rule = broken_rule(before, role.name, state => state.reports.put(("S", "1"), renamed))
    expect if role == :lab {
      rule is none
    } else {
      rule == "only the lab adds, renames or withdraws a report"
    }
  }

  only_name = "a report is added as it was uploaded, and only its name is corrected"
  expect broken_rule(before, "lab", state => state.reports.put(("S", "2"), renamed)) == only_name
  edits = [
    report_on("A", between(0, 5)),
    Report { ..renamed, uploaded_name: "bend.pdf" },
    Report { ..renamed, media_type: "application/pdf" },
    Report { ..renamed, file: attachments.fake_file("411 MPa") },
    Report { ..renamed, uploaded: Stamp { ..stamp, at: stamp.at + 1s } },
    Report { ..renamed, verdict: :pass },
  ]
  for edited in edits {
    expect broken_rule(before, "lab", state => state.reports.put(("S", "1"), edited)) == only_name
  }
}

// S and A are held by the file 1. The file 2 passed.
fn with_failure() -> State {
  var state = with_steel()
  state.processes.put("anneal", MillProcess { invalidates: [] })
  state.reports.put(("S", "1"), Report { ..report_on("S", between(0, 10)), verdict: :fail })
  state.reports.put(("S", "2"), Report { ..report_on("S", between(0, 5)), verdict: :pass })
  state
}

test "only a metallurgist makes a release or takes it back" {
  var before = with_failure()
  put_release(edit before, "1", "A")
  role = each(Role.all)
  rule: Text? = if role == :metallurgist {
    none
  } else {
    "only a metallurgist makes a release, or ends one whose file and piece remain"
  }

  expect broken_rule(before, role.name, state => put_release(edit state, "1", "S")) == rule
  expect broken_rule(before, role.name, state => state.releases.clear()) == rule
}

test "a release needs its failed file and its piece" {
  var before = with_failure()
  put_release(edit before, "1", "A")
  rule = "a release lasts no longer than its failed file and its piece"
  for (file, piece) in [("2", "A"), ("3", "A"), ("1", "B")] {
    expect broken_rule(before, "metallurgist", state => put_release(edit state, file, piece))
      == rule
  }

  expect broken_rule(before, "lab", state => state.reports.remove(("S", "1"))) == rule
  expect broken_rule(before, "operator", state => processing.undo(edit state, "S")) is none
  expect broken_rule(before, "operator", state => {
    processing.undo(edit state, "S")
    put_release(edit state, "1", "A")
  }) == rule
}
