// The routes that show which lengths still need a test.
import json { Json }
import server/http { Request, SignedIn }
import server/verbs { Verbs }
import ./access
import ./catalog
import ./evidence { History }
import ./fraction { Fraction }
import ./paging { Paging }
import ./state { database, Name, Sample, State }

pub fn add_routes(edit router: http.Router<Text>) {
  router.read("GET /pieces/:id/untested", show)
  router.read("GET /untested", list)
}

data Gap is Json { kind: Text, from: Fraction, to: Fraction }
data PieceGaps is Json { id: Text, untested: List<Gap> }

// Each kind's gaps are in order from the piece's head.
fn gaps_in(state: State, history: History, kinds: [Text]) -> List<Gap> {
  samples = samples_along(state, history)
  var gaps = List<Gap>()
  for kind in kinds {
    var on_slab = history.untested(samples, kind)
    if history.placement.is_reversed() { on_slab.reverse() }
    for span in on_slab {
      on_piece = history.placement.span_from_slab(span)
      gaps.push(Gap { kind, from: on_piece.from, to: on_piece.to })
    }
  }

  gaps
}

// Returns the samples that were taken from this piece or from one that it came from.
fn samples_along(state: State, history: History) -> List<Sample> {
  history.stages.flat_map(stage => {
    state.reports.all_with_key(it => it.piece, stage.piece).map(row => row.value().sample)
  })
}

fn required_kinds(state: State) -> List<Text> {
  state.kinds.all().to_list().filter(((_, kind)) => kind.is_required).map(((name, _)) => name)
}

data OfKind is http.Query { kind: Name? }

fn show(caller: SignedIn<Text>, request: Request, id: Str, only: OfKind) -> PieceGaps {
  database.read(request, state => {
    access.permit(state, caller.id, :see_mill)
    history = access.history(state, caller.id, id)
    PieceGaps { id, untested: gaps_in(state, history, only.kinds(state)) }
  })
}

fn OfKind.kinds(self, state: State) -> List<Text> {
  kind = @kind else return required_kinds(state)
  catalog.check_kind(state, kind)
  [kind]
}

type Whereabouts = in_stock | delivered
data OfStatus is http.Query { status: Whereabouts = :in_stock }
data Worklist is Json { pieces: List<PieceGaps>, next: Text? }

// A page looks at `limit` pieces and keeps those that need a test. Searching on until it's full
// could take a pass over everything that the mill has ever delivered.
fn list(
  caller: SignedIn<Text>,
  request: Request,
  wanted: Paging,
  only: OfKind,
  of: OfStatus,
) -> Worklist {
  database.read(request, state => {
    access.permit(state, caller.id, :see_mill)
    kinds = only.kinds(state)
    rows = state.pieces.all_with_key(it => it.status, of.status.name)
    page = rows.page(wanted.cursor, wanted.limit, (id, _) => {
      PieceGaps { id, untested: gaps_in(state, evidence.history_of(state, id), kinds) }
    })

    Worklist { pieces: page.items.filter(piece => not piece.untested.is_empty()), next: page.next }
  })
}
