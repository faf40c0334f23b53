import ./fraction { Fraction }
import ./testing/fake_state { between, record }

// S is cut into A and B. A is annealed into A2, which is rewound into A3.
fn processed() -> State {
  var state = fake_state.with_slab(10)
  record(edit state, "S", "cold", :cut([Fraction(4), Fraction(6)]), ["A", "B"])
  record(edit state, "A", "anneal", :treat, ["A2"])
  record(edit state, "A2", "cold", :rewind, ["A3"])
  state
}

fn reached_by(piece: Str, kind: Name, from: Int, to: Int) -> List<Text> {
  state = processed()
  sample = Sample { piece, kind, on_slab: between(from, to) }
  state.pieces.all().keys().filter(id => history_of(state, id).covered_by(sample) is not none)
}

test "a test follows its own steel" {
  expect reached_by("S", "chemistry", 3, 5) == ["A", "A2", "A3", "B", "S"]
  expect reached_by("S", "chemistry", 0, 4) == ["A", "A2", "A3", "S"]
  expect reached_by("S", "chemistry", 4, 10) == ["B", "S"]
}

test "a spot on a cut goes to both pieces" {
  expect reached_by("S", "chemistry", 4, 4) == ["A", "A2", "A3", "B", "S"]
  expect reached_by("S", "chemistry", 10, 10) == ["B", "S"]
}

test "a process invalidates earlier tests for good, but only on the steel that went through it" {
  expect reached_by("S", "tensile", 0, 10) == ["A", "B", "S"]
}

test "a test after the process applies from then on, and not to earlier pieces" {
  expect reached_by("A2", "tensile", 0, 4) == ["A2", "A3"]
}
