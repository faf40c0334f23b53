// The routes that show which lengths still need a test.
import error
import format { Flat }
import json { Json }
import server/http { Later, Request, SignedIn }
import server/verbs { Verbs }
import ./access
import ./catalog
import ./coverage { Coverage }
import ./evidence { is_covered }
import ./fraction { Fraction }
import ./paging { Paging }
import ./placement { Placement }
import ./query { Strict }
import ./ratio { Ratio }
import ./span { Span }
import ./state { database, Name, State, Whereabouts }

pub fn add_routes(edit router: http.Router<Text>) {
  router.read("GET /pieces/:id/untested", show)
  router.read("GET /untested", list)
}

data Gap is Json { kind: Text, from: Fraction, to: Fraction }
data PieceGaps is Json { id: Text, untested: List<Gap> }

spec fn shows(gaps: [Gap], piece: Placement, kind: Text, position: Ratio) -> Bool {
  any gap in gaps {
    gap.kind == kind and piece.is_between(position, gap.from, gap.to)
  }
}

// Each kind's gaps are in order from the piece's head.
fn gaps_in(edit coverage: Coverage, id: Str, kinds: [Text]) -> List<Gap> {
  spec state = (old coverage).state

  // A position is shown as needing a test exactly when no report that applies covers its steel.
  claim state.pieces.row(id)?.placement is some(piece)
    and every kind: Text, position: Ratio, steel: Ratio {
      if piece.is_same_steel(position, steel) {
        shows(result, piece, kind, position)
          == (kinds.has(kind) and piece.holds(steel) and not is_covered(state, id, kind, steel))
      }
    }

  claim every gap in result { gap.from.value().is_below(gap.to.value()) }
  claim identical(coverage.state, state)

  history = evidence.history_of(coverage.state, id)
  var gaps = List<Gap>()
  for done, kind in kinds {
    // The claim holds for the kinds so far.
    invariant every shown: Text, position: Ratio, steel: Ratio {
      if history.placement.is_same_steel(position, steel) {
        shows(gaps, history.placement, shown, position)
          == (kinds[..done].has(shown)
            and history.placement.holds(steel)
            and not is_covered(state, id, shown, steel))
      }
    }

    gaps.append(gaps_on(history.placement, kind, coverage.untested(history, kind)))
  }

  gaps
}

fn gaps_on(piece: Placement, kind: Str, on_slab: [Span]) -> List<Gap> {
  proved require every length in on_slab { length.has_length() }
  claim every gap in result { gap.from.value().is_below(gap.to.value()) }
  claim every shown: Text, position: Ratio, steel: Ratio {
    if piece.is_same_steel(position, steel) {
      shows(result, piece, shown, position) == (shown == kind and span.any_holds(on_slab, steel))
    }
  }

  var gaps = List<Gap>()
  for done, length in on_slab {
    invariant every shown: Text, position: Ratio, steel: Ratio {
      if piece.is_same_steel(position, steel) {
        shows(gaps, piece, shown, position)
          == (shown == kind and span.any_holds(on_slab[..done], steel))
      }
    }

    on_piece = piece.span_from_slab(length)
    gaps.push(Gap { kind, from: on_piece.from, to: on_piece.to })
  }

  if piece.is_reversed() { gaps.reverse() }
  gaps
}

fn required_kinds(state: State) -> List<Text> {
  claim every name: Text {
    result.has(name) == (state.kinds.row(name)?.is_required == true)
  }

  state.kinds.all().to_list().filter(((_, kind)) => kind.is_required).map(((name, _)) => name)
}

data OfKind is http.Query { kind: Name? }

fn show(caller: SignedIn<Text>, request: Request, id: Str, sent: Later<OfKind>) -> PieceGaps {
  query = Strict(request, sent)
  database.read(request, state => {
    access.permit(state, caller.id, :see_mill)
    only = query.checked()
    if not state.pieces.has(id) { fail error.not_found() }
    var coverage = Coverage(state)
    PieceGaps { id, untested: gaps_in(edit coverage, id, only.kinds(state)) }
  })
}

fn OfKind.kinds(self, state: State) -> List<Text> {
  kind = @kind else return required_kinds(state)
  catalog.check_kind(state, kind)
  [kind]
}

data Worklist is Json { pieces: List<PieceGaps>, next: Text? }

data WorklistQuery is http.Query {
  paging: Flat<Paging>,
  only: Flat<OfKind>,
  status: Whereabouts = :in_stock,
}

fn list(caller: SignedIn<Text>, request: Request, sent: Later<WorklistQuery>) -> Worklist {
  query = Strict(request, sent)
  database.read(request, state => {
    access.permit(state, caller.id, :see_mill)
    WorklistQuery { paging, only, status } = query.checked()
    worklist(state, status, only.value.kinds(state), paging.value)
  })
}

// A page looks at `limit` pieces and keeps those that need a test. Searching on until it's full
// could take a pass over everything that the mill has ever delivered.
fn worklist(state: State, status: Whereabouts, kinds: [Text], wanted: Paging) -> Worklist {
  var coverage = Coverage(state)
  rows = state.pieces.all_with_key(it => it.status, status.name)
  page = rows.page(wanted.cursor, wanted.limit, (id, _) => {
    PieceGaps { id, untested: gaps_in(edit coverage, id, kinds) }
  })

  Worklist { pieces: page.items.filter(piece => not piece.untested.is_empty()), next: page.next }
}
