// These tests start from reports that the routes would take too long to store, or now refuse to.
import tasks
import ./state { Kind }

fn scan_at(position: Int) -> NewFile {
  NewFile { name: "scan", kind: "tensile", from: Fraction(position), to: Fraction(position + 1) }
}

// The slab S has the same scan at each of these positions. Each file's id is its place in the list.
fn scanned_at(positions: [Int]) -> State {
  var state = State {}
  state.roles.put("lab", :lab)
  state.kinds.put("tensile", Kind { is_required: true })
  tx = saved_state.fake_tx("operator", Moment.epoch())
  processing.add_slab(edit state, tx, "S", Fraction(100_000))
  (file, uploaded) = (attachments.fake_file("410 MPa"), Stamp(tx))
  for number, position in positions {
    NewFile { name, kind, from, to, .. } = scan_at(position)
    sample = Sample { piece: "S", kind, on_slab: Span { from, to } }
    report = Report { sample, uploaded_name: name, media_type: "text/plain", file, uploaded }
    state.reports.insert(("S", "{number}"), report)
  }

  state
}

fn add_scan(edit state: State, position: Int) {
  var tx = saved_state.fake_tx("lab", Moment.epoch())
  (serial, file) = (state.piece("S").serial, attachments.fake_file("410 MPa"))
  _ = add_report(edit state, edit tx, "S", serial, scan_at(position), "text/plain", file)
}

test "duplicates that are already stored may stay, and each bars the upload until it's withdrawn" {
  var state = scanned_at([7, 7, 7])
  for id in ["0", "1", "2"] {
    key = ("S", copy id)
    expect state.reports.get(key) is some(report) and not state.reports.has_conflict(key, report)
    expect add_scan(edit state, 7) fails Duplicate { stored_as, .. } and stored_as == id
    state.reports.remove(key)
  }

  add_scan(edit state, 7)
}

fn rename_scan(edit state: State, id: Str, name: Label) {
  tx = saved_state.fake_tx("lab", Moment.epoch())
  _ = rename_report(edit state, tx, "S", id, name)
}

test "duplicates that are already stored may keep their name, or be renamed apart" {
  var state = scanned_at([7, 7])
  before = copy state
  rename_scan(edit state, "1", "scan")
  expect state.reports.get(("S", "1")) == before.reports.get(("S", "1"))

  rename_scan(edit state, "1", "copy")
  expect rename_scan(edit state, "0", "copy") fails Duplicate { stored_as: "1", .. }
  expect rename_scan(edit state, "1", "scan") fails Duplicate { stored_as: "0", .. }
}

test "a duplicate is found without a search, and refused only if its slab has room" {
  set_time_limit(2m)
  var state = scanned_at(List.filled_by(99_999, position => position))
  last = state.reports.get(("S", "99998")) else panic("it was just stored")

  // A test counts CPU time in steps, so this doesn't depend on the machine.
  tasks.isolated(limits: tasks.Limits { cpu: :total(1ms) }, () => {
    expect check_is_new(state, last) fails Duplicate { stored_as: "99998", .. }
    check_is_new(state, Report { ..last, uploaded_name: "another" })
  })

  expect add_scan(edit state, 7) fails Duplicate { stored_as: "7", .. }
  add_scan(edit state, 99_999)
  expect add_scan(edit state, 7) fails error.Error { status: 507, .. }
}
