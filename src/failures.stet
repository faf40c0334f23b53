// The route that shows staff the failed files that apply to a piece.
import error
import json { Json }
import server/http { Later, Request, SignedIn }
import server/store { Page }
import server/verbs { Verbs }
import ./access
import ./accounts
import ./evidence
import ./fraction { Fraction }
import ./holds
import ./paging { Paging }
import ./query { Strict }
import ./span { Span }
import ./state { database, Release, State }

pub fn add_routes(edit router: http.Router<Text>) { router.read("GET /pieces/:id/failures", list) }

data ReleaseView is Json { piece: Text, reason: Text, by: Text, at: Moment }

data FailureView is Json {
  file: Text,
  kind: Text,
  from: Fraction,
  to: Fraction,
  release: ReleaseView?,
}

// `held` is about the whole piece, and not just this page.
data Failures is Json { held: Bool, failures: List<FailureView>, next: Text? }

fn list(caller: SignedIn<Text>, request: Request, id: Str, sent: Later<Paging>) -> Failures {
  query = Strict(request, sent)
  (held, page) = database.read(request, state => {
    access.permit(state, caller.id, :see_mill)
    wanted = query.checked()
    if not state.pieces.has(id) { fail error.not_found() }
    (holds.is_on_hold(state, id), failures_of(state, id, wanted))
  })

  Failures { held, failures: page.items.map(failure => failure.view()), next: page.next }
}

// A release comes with the id of the piece that it was made on.
data Failure { file: Text, kind: Text, on_piece: Span, release: (Text, Release)? }

fn Failure.view(self) -> FailureView {
  release = @release.map(((piece, Release { reason, made })) => {
    ReleaseView { piece, reason, by: accounts.name_of(made.by), at: made.at }
  })

  FailureView { file: @file, kind: @kind, from: @on_piece.from, to: @on_piece.to, release }
}

fn failures_of(state: State, piece_id: Str, wanted: Paging) -> Page<Failure> {
  history = evidence.history_of(state, piece_id)
  rows = state.reports.all_with_key(it => it.failed_on_slab, history.slab)
  rows.page(wanted.cursor, wanted.limit, ((_, file), report) => {
    on_piece = history.placement.span_from_slab(try history.covered_by(report.sample))
    release = holds.nearest_release(state, history, file)
    some(Failure { file, kind: report.sample.kind, on_piece, release })
  })
}
