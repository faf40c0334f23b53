import server/saved_state
import ./fraction { Fraction }
import ./processing
import ./state { MillProcess }

// S is cut into A and B. A is annealed into A2, which is rewound into A3.
fn processed() -> State {
  var state = State {}
  state.processes.put("cold", MillProcess { invalidates: [] })
  state.processes.put("anneal", MillProcess { invalidates: ["tensile"] })
  tx = saved_state.fake_tx("operator", Moment.epoch())
  processing.add_slab(edit state, tx, "S", Fraction(10))
  processing.record_step(edit state, tx, "S", "cold", :cut([Fraction(4), Fraction(6)]), ["A", "B"])
  processing.record_step(edit state, tx, "A", "anneal", :treat, ["A2"])
  processing.record_step(edit state, tx, "A2", "cold", :rewind, ["A3"])
  state
}

fn reached_by(piece: Str, kind: Name, from: Int, to: Int) -> List<Text> {
  state = processed()
  sample = Sample { piece, kind, on_slab: Span { from: Fraction(from), to: Fraction(to) } }
  state.pieces.all().keys().filter(id => history_of(state, id).covered_by(sample) is not none)
}

test "a test follows its own steel" {
  expect reached_by("S", "chemistry", 3, 5) == ["A", "A2", "A3", "B", "S"]
  expect reached_by("S", "chemistry", 0, 4) == ["A", "A2", "A3", "S"]
  expect reached_by("S", "chemistry", 4, 10) == ["B", "S"]
}

test "a spot on a cut goes to both pieces" {
  expect reached_by("S", "chemistry", 4, 4) == ["A", "A2", "A3", "B", "S"]
  expect reached_by("S", "chemistry", 10, 10) == ["B", "S"]
}

test "a process invalidates earlier tests for good, but only on the steel that went through it" {
  expect reached_by("S", "tensile", 0, 10) == ["A", "B", "S"]
}

test "a test after the process applies from then on, and not to earlier pieces" {
  expect reached_by("A2", "tensile", 0, 4) == ["A2", "A3"]
}
