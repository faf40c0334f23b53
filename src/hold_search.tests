// These tests start from mills that the routes would take too long to fill.
import random
import tasks
import ./fraction { Fraction }
import ./holds
import ./placement { Length }
import ./state { Report }
import ./testing/fake_state { between, cut_evenly, put_release, record, report_on }

// The slab S has been wound, so the positions on W run the other way.
fn wound(length: Int) -> State {
  var state = fake_state.with_slab(length)
  record(edit state, "S", "cold", :rewind, ["W"])
  state
}

fn cut(edit state: State, id: Str, count: Int, length: Int) -> List<Name> {
  ids = List.filled_by<Name>(count, number => "{id}-{number}")
  cut_evenly(edit state, id, ids, length)
  ids
}

// The numbers of sheets that one stroke of a shear cuts off a coil's head and tail, and whether
// the rest is then rewound.
data Stroke { head: Int = 0, tail: Int = 0, rewinds: Bool = false }

const strokes = [
  Stroke { head: 1 },
  Stroke { tail: 1 },
  Stroke { head: 1, tail: 1 },
  Stroke { head: 3 },
  Stroke { head: 1, rewinds: true },
  Stroke { tail: 2, rewinds: true },
]

// Cuts a coil into sheets of length 1, and returns them in the order that they came off.
fn shear(edit state: State, id: Str, length: Int, next_stroke: fn() -> Stroke) -> List<Name> {
  var sheets = List<Name>(), rest: Name = copy id
  while sheets.size < length - 4 {
    Stroke { head, tail, rewinds } = next_stroke()
    var ids = List.filled_by<Name>(head + tail, i => "{id}-{(sheets.size + i).zero_pad(3)}")
    var lengths = List.filled<Length>(ids.size, Fraction(1))
    sheets.extend(ids)
    ids.insert(head, "{id}-rest-{sheets.size}")
    lengths.insert(head, Fraction(length - sheets.size))
    record(edit state, rest, "cold", :cut(lengths), ids)
    rest = ids[head]
    if rewinds {
      record(edit state, rest, "rewind", :rewind, ["{rest}-wound"])
      rest = "{rest}-wound"
    }
  }

  sheets + cut(edit state, rest, length - sheets.size, 1)
}

// Returns the file's id.
fn add_failure(edit state: State, piece: Str, kind: Name, on_slab: Span) -> Text {
  id = "{state.reports.size()}"
  state.reports.insert(("S", id), Report { ..report_on(piece, on_slab, kind), verdict: :fail })
  id
}

// A test counts CPU time in steps, so this doesn't depend on the machine.
fn held_within(limit: Duration, state: State, status: Whereabouts) -> List<Text> {
  tasks.isolated(limits: tasks.Limits { cpu: :total(limit) }, () => {
    held_pieces(state, status).keys().sorted()
  })
}

// How the slab is cut into coils, and those into sheets.
table Cutting | coils: Int | coil_length: Int | sheet_length: Int | many_releases: Int {
  wide_cuts   | 3          | 40               | 2                 | 40
  sheared     | 2          | 30               | 1                 | 10
}

fn Cutting.sheets(self, edit state: State, edit rng: random.Rng, coil: Str) -> List<Name> {
  match self {
    :wide_cuts => cut(edit state, coil, @coil_length / @sheet_length, @sheet_length)
    :sheared => shear(edit state, coil, @coil_length, () => strokes[rng.below(strokes.size)])
  }
}

test "the search finds just the pieces that can't be delivered, however a coil is cut" (seed: u64) {
  set_time_limit(4m)
  for cutting in Cutting.all {
    end = cutting.coils * cutting.coil_length
    var rng = random.new(seed), state = wound(end)
    for coil in cut(edit state, "W", cutting.coils, cutting.coil_length) {
      for sheet in cutting.sheets(edit state, edit rng, coil) {
        if rng.below(3) > 0 { continue }
        record(edit state, sheet, ["cold", "anneal"][rng.below(2)], :rewind, ["{sheet}-wound"])
      }
    }

    ids = state.pieces.all().keys()
    for _ in 0..rng.below(12) {
      middle = rng.below(end + 1)
      reach = [0, cutting.sheet_length, rng.below(end / 2), end][rng.below(4)]
      (piece, kind) = (["S", "W"][rng.below(2)], ["tensile", "surface", "micro"][rng.below(3)])
      on_slab = between(max(middle - reach, 0), min(middle + reach, end))
      file = add_failure(edit state, piece, kind, on_slab)
      for _ in 0..[0, 1, cutting.many_releases][rng.below(3)] {
        put_release(edit state, file, ids[1 + rng.below(ids.size - 1)])
      }
    }

    stock = ids.filter(id => state.piece(id).status is :in_stock)
    expect held_pieces(state, :in_stock).keys().sorted()
      == stock.filter(id => holds.is_on_hold(state, id))
  }
}

test "a hundred held pieces are found without reading the 100,000 that were delivered" {
  set_time_limit(5m)
  var state = wound(100_000), held = List<Text>()
  for number, coil in cut(edit state, "W", 100, 1_000) {
    sheets = cut(edit state, coil, 1_000, 1)
    for id in sheets {
      _ = state.pieces.update(id, piece => piece.status = :delivered("ann"))
    }

    end = 100_000 - 1_000 * number - 7 * number
    _ = add_failure(edit state, "S", "tensile", between(end - 1, end))
    held.push(sheets[7 * number])
  }

  whole = add_failure(edit state, "S", "tensile", between(0, 100_000))
  put_release(edit state, whole, "W")
  expect held_within(10ms, state, :delivered) == held.sorted()
}

test "the search's work grows with the files and the pieces, and not with their product" {
  set_time_limit(2m)
  length = each(0, 1, 1_000, 2_000)
  var rng = random.new(1), state = wound(2_000)
  for sheet in cut(edit state, "W", 1_000, 2) {
    record(edit state, sheet, "anneal", :treat, ["{sheet}-soft"])
  }

  for _ in 0..2_000 {
    from = rng.below(2_001 - length)
    _ = add_failure(edit state, "S", "tensile", between(from, from + length))
  }

  expect held_within(100ms, state, :in_stock).is_empty()
}

test "ten failed spots on each of 1,000 sheets are found quickly, if those were cut one at a time" {
  set_time_limit(2m)
  var state = wound(1_000)
  sheets = shear(edit state, "W", 1_000, () => Stroke { head: 1 })
  for number in 0..10_000 {
    spot = Fraction(19_999 - 2 * number).divided_by(Fraction(20))
    file = add_failure(edit state, "S", "tensile", Span { from: spot, to: spot })
    if number < 10 { put_release(edit state, file, sheets[0]) }
  }

  expect held_within(500ms, state, :in_stock) == sheets[1..].map(id => "{id}")
}

test "the search's work doesn't grow with the product of files and steps, however a coil is sheared" {
  set_time_limit(5m)
  (stroke, length) = (each(strokes), each(0, 1, 300, 1_000))
  var rng = random.new(1), state = wound(1_000)
  for sheet in shear(edit state, "W", 1_000, () => stroke) {
    record(edit state, sheet, "anneal", :treat, ["{sheet}-soft"])
  }

  for _ in 0..2_000 {
    from = rng.below(1_001 - length)
    _ = add_failure(
      edit state,
      "S",
      ["tensile", "surface"][rng.below(2)],
      between(from, from + length),
    )
  }

  expect held_within(100ms, state, :delivered).is_empty()
}

test "a sheared coil is followed only as far as its failures, with little work for each step" {
  set_time_limit(5m)
  (failed, limit) = each((0, 12ms), (999, 40ms))
  var state = wound(10_000), held = List<Text>()
  for number, coil in cut(edit state, "W", 10, 1_000) {
    held.push(shear(edit state, coil, 1_000, () => Stroke { head: 1 })[failed])
    end = 10_000 - 1_000 * number - failed
    for _ in 0..100 {
      _ = add_failure(edit state, "S", "tensile", between(end - 1, end))
    }
  }

  expect held_within(limit, state, :in_stock) == held
}
