// Which steel has been tested. A coil's sheets all inherit its reports, so one request reads those
// once, and then looks up each sheet's stretch of them.
import ./evidence { History, is_covered }
import ./ratio { Ratio }
import ./span { Span, Union }
import ./state { State }

// This bounds a request's memory, and is room for about three slabs at their limit of files.
const max_remembered = 300_000

// `tested` is by piece and kind, and `size` counts its entries and their lengths.
pub type Coverage {
  pub readonly state: read State,
  tested: Map<(Text, Text), Union> = Map(),
  size: Int = 0,
}
  claim every key, union in @tested { is_tested_steel(@state, key.0, key.1, union) }

pub fn Coverage.new(state: State) -> Coverage {
  claim identical(result.state, state)

  Coverage { state }
}

// Says that a report of that kind was uploaded against this very piece, and covers this steel.
spec fn was_tested(state: State, piece_id: Text, kind: Text, steel: Ratio) -> Bool {
  any key: (Text, Text) {
    state.reports.row(key)?.sample is some(sample)
      and (sample.piece == piece_id and sample.kind == kind)
      and sample.on_slab.holds(steel)
  }
}

spec fn is_tested_steel(state: State, piece_id: Text, kind: Text, union: Union) -> Bool {
  every steel: Ratio {
    union.holds(steel) == was_tested(state, piece_id, kind, steel)
  }
}

// Returns the steel in a piece that no report of that kind speaks for, as positions on the slab.
pub fn Coverage.untested(edit self, history: History, kind: Str) -> List<Span> {
  spec id = history.stages[0].piece
  proved require history.stages.size > 0 and history.is_of(@state, id)
  claim identical(@state, old @state)
  claim every steel: Ratio {
    span.any_holds(result, steel)
      == (history.placement.holds(steel) and not is_covered(@state, id, kind, steel))
  }

  claim every gap in result { gap.has_length() }

  whole = history.placement.on_slab()
  count = history.stages_that_count(kind)
  var covered = List<Span>()
  for done in 0..count {
    invariant every steel: Ratio {
      if whole.holds(steel) {
        span.any_holds(covered, steel) == was_tested_in(@state, history, done, kind, steel)
      }
    }

    covered.append(@tested_near(history.stages[done].piece, kind, whole))
  }

  proof stages_decide(@state, id, history, count, kind)
  whole.without(covered)
}

spec fn was_tested_in(
  state: State,
  history: History,
  count: Int,
  kind: Text,
  steel: Ratio,
) -> Bool {
  any i in 0..min(count, history.stages.size) {
    was_tested(state, history.stages[i].piece, kind, steel)
  }
}

proof fn stages_decide(state: State, id: Text, history: History, count: Int, kind: Text) {
  require history.is_of(state, id), history.is_carried_from_first(count, kind)
  claim every steel: Ratio {
    if history.placement.holds(steel) {
      was_tested_in(state, history, count, kind, steel) == is_covered(state, id, kind, steel)
    }
  }

  evidence.history_decides(state, id, history)
}

fn Coverage.tested_near(edit self, piece_id: Str, kind: Str, bounds: Span) -> List<Span> {
  claim identical(@state, old @state)
  claim every steel: Ratio {
    if bounds.holds(steel) {
      span.any_holds(result, steel) == was_tested(@state, piece_id, kind, steel)
    }
  }

  key = (copy piece_id, copy kind)
  if @tested.get(key) is some(known) { return copy known.near(bounds) }
  if @size > max_remembered {
    @tested.clear()
    @size = 0
  }

  union = tested_steel(@state, piece_id, kind)
  near = copy union.near(bounds)
  @size += 1 + union.size()
  @tested[key] = union
  near
}

fn tested_steel(state: State, piece_id: Str, kind: Str) -> Union {
  claim is_tested_steel(state, piece_id, kind, result)

  var spans = List<Span>()
  for row in state.reports.all_with_key(it => it.piece_and_kind, (piece_id, kind)) {
    invariant every steel: Ratio {
      if span.any_holds(spans, steel) { was_tested(state, piece_id, kind, steel) }
    }

    invariant every key: (Text, Text) {
      if state.reports.row(key)?.sample is some(sample)
          and sample.piece == piece_id
          and sample.kind == kind {
        _rest.rows_left().has(key) or spans.has(sample.on_slab)
      }
    }

    prove identical(state.reports.row(row.key()), some(row.value()))
    spans.push(row.value().sample.on_slab)
  }

  Union(spans)
}
