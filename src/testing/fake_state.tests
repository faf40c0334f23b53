// Helpers for tests that build a State by hand, with no server. That's for a mill that the routes
// would take too long to fill, or one that they'd refuse to store.
import server/attachments
import server/saved_state { Tx }
import ../fraction { Fraction }
import ../processing { Work }
import ../span { Span }
import ../state { Kind, MillProcess, Name, Release, Report, Role, Sample, Stamp, State }

pub const stamp = Stamp { by: "someone", at: Moment.epoch() }

pub fn tx_by(role: Role) -> Tx { saved_state.fake_tx(role.name, stamp.at) }

// The mill has no steel yet. Each member's id is the name of their role.
pub fn opened() -> State {
  var state = State {}
  for role in Role.all { state.roles.put(role.name, role) }
  state.kinds.put("tensile", Kind { is_required: true })
  state.processes.put("cold", MillProcess { invalidates: [] })
  state.processes.put("rewind", MillProcess { invalidates: ["surface"] })
  state.processes.put("anneal", MillProcess { invalidates: ["tensile"] })
  state
}

// The same mill, with a slab S.
pub fn with_slab(length: Int) -> State {
  var state = opened()
  add_slab(edit state, "S", length)
  state
}

pub fn add_slab(edit state: State, id: Name, length: Int) {
  processing.add_slab(edit state, tx_by(:operator), id, Fraction(length))
}

pub fn record(edit state: State, id: Str, process: Name, work: Work, into: [Name]) {
  processing.record_step(edit state, tx_by(:operator), id, process, work, into)
}

// The new pieces all have the same length.
pub fn cut_evenly(edit state: State, id: Str, into: [Name], length: Int) {
  record(edit state, id, "cold", :cut(List.filled(into.size, Fraction(length))), into)
}

pub fn between(one_end: Int, other_end: Int) -> Span {
  Span.between(Fraction(one_end), Fraction(other_end))
}

// It's called "scan", has the bytes "410 MPa" and has no verdict.
pub fn report_on(piece: Str, on_slab: Span, kind: Name = "tensile") -> Report {
  Report {
    sample: Sample { piece, kind, on_slab },
    uploaded_name: "scan",
    media_type: "text/plain",
    file: attachments.fake_file("410 MPa"),
    uploaded: stamp,
  }
}

// The file is one of the slab S's.
pub fn put_release(edit state: State, file: Str, piece: Str) {
  state.releases.put(("S", file, piece), Release { reason: "retested", made: stamp })
}
