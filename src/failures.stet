// The route that shows staff the failed files that apply to a piece.
import error
import json { Json }
import server/http { Request, SignedIn }
import server/verbs { Verbs }
import ./access
import ./evidence
import ./fraction { Fraction }
import ./holds
import ./paging { Paging }
import ./state { database, State }

pub fn add_routes(edit router: http.Router<Text>) { router.read("GET /pieces/:id/failures", list) }

data Failure is Json { file: Text, kind: Text, from: Fraction, to: Fraction }

// `held` is about the whole piece, and not just this page.
data Failures is Json { held: Bool, failures: List<Failure>, next: Text? }

fn list(caller: SignedIn<Text>, request: Request, id: Str, wanted: Paging) -> Failures {
  database.read(request, state => {
    access.permit(state, caller.id, :see_mill)
    if not state.pieces.has(id) { fail error.not_found() }
    page(state, id, wanted)
  })
}

fn page(state: State, piece_id: Str, wanted: Paging) -> Failures {
  held = holds.is_on_hold(state, piece_id)
  history = evidence.history_of(state, piece_id)
  rows = state.reports.all_with_key(it => it.failed_on_slab, history.slab)
  var failures = List<Failure>()
  for row in rows.after((history.slab, wanted.cursor)) {
    ((_, file), sample) = (row.key(), row.value().sample)
    covered = history.covered_by(sample) else continue
    if failures.size == wanted.limit {
      return Failures { held, next: failures.last()?.file, failures }
    }

    on_piece = history.placement.span_from_slab(covered)
    failures.push(Failure { file, kind: sample.kind, from: on_piece.from, to: on_piece.to })
  }

  Failures { held, failures, next: none }
}
