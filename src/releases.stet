// The routes by which metallurgists release a piece from one failed file, and take that back.
import error
import json { Json }
import server/http { Request, Response, SignedIn }
import server/saved_state { Tx }
import server/verbs { Verbs }
import ./access
import ./evidence
import ./state { database, Reason, Release, Stamp, State }

// For a route whose change may end many releases. 100,000 take nearly the second that a change
// usually gets, and they mustn't stop an undo or a withdrawal.
pub const ends_releases = http.Options { cpu: 30s }

pub fn add_routes(edit router: http.Router<Text>) {
  router.write("PUT /pieces/:id/releases/:file_id", release)
  router.write("DELETE /pieces/:id/releases/:file_id", take_back)
}

data NewRelease is Json { reason: Reason }

fn release(
  caller: SignedIn<Text>,
  request: Request,
  id: Str,
  file_id: Str,
  new: NewRelease,
) -> Response {
  database.write(request, caller, (state, tx) => {
    access.permit(state, tx.user_id, :release)
    add_release(edit state, tx, id, file_id, new.reason)
    http.empty(204)
  })
}

fn add_release(edit state: State, tx: Tx, id: Str, file_id: Str, reason: Reason) {
  claim succeeds
    == (access.is_staff_or_owner(old state, tx.user_id, id)
      and evidence.file_of(old state, id, file_id)?.verdict == :fail)

  // It's saved for that file and that piece, and nothing else changes.
  claim identical(state, State { ..old state, releases: state.releases })
  claim if succeeds {
    state.pieces.row(id)?.slab is some(slab)
      and state.releases.differs_only_at((old state).releases, (slab, file_id, id))
      and state.releases.row((slab, file_id, id))?.reason == reason
  }

  if access.report(state, tx.user_id, id, file_id).verdict != :fail {
    fail error.conflict("that file isn't of a failed test", code: "not_failed")
  }

  state.releases.put((state.piece(id).slab, file_id, id), Release { reason, made: Stamp(tx) })
}

// The file needn't apply any longer, since a declaration may have changed, and may change back.
fn take_back(caller: SignedIn<Text>, request: Request, id: Str, file_id: Str) -> Response {
  database.write(request, caller, (state, tx) => {
    access.permit(state, tx.user_id, :release)
    key = (error.found(state.pieces.get(id)).slab, copy file_id, copy id)
    if not state.releases.has(key) { fail error.not_found() }
    state.releases.remove(key)
    http.empty(204)
  })
}
