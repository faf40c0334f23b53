// The route by which the lab corrects a file's name.
import json { Json }
import server/http { Later, Request, Response, SignedIn }
import server/saved_state { Tx }
import server/verbs { Verbs }
import ./access
import ./duplicates { CopyRefusal }
import ./evidence { file_of }
import ./holds
import ./listing { FileView }
import ./ratio { Ratio }
import ./state { database, Label, Piece, Report, Sample, State }

part renames_proofs

pub fn add_routes(edit router: http.Router<Text>) {
  router.write("PUT /pieces/:id/files/:file_id/name", rename)
}

data NewName is Json { name: Label }

fn rename(
  caller: SignedIn<Text>,
  request: Request,
  id: Str,
  file_id: Str,
  new: Later<NewName>,
) -> Response {
  database.write(request, caller, (state, tx) => {
    access.permit(state, tx.user_id, :report)
    name = new.read().name
    renamed = rename_report(edit state, tx, id, file_id, name) catch CopyRefusal(refusal) {
      return refusal.response()
    }

    http.json_of(200, renamed)
  })
}

pub fn rename_report(edit state: State, tx: Tx, id: Str, file_id: Str, name: Label) -> FileView {
  spec key = ((old state).pieces.row(id)?.slab else "", file_id)
  spec file = file_of(old state, id, file_id)
  claim (succeeds or fails CopyRefusal.duplicate_file(_))
    == (access.is_staff_or_owner(old state, tx.user_id, id) and file is not none)

  // The file gets that name and nothing else changes, and the reply is its entry in the list.
  claim if succeeds {
    is_renaming(old state, state, key)
      and state.reports.row(key)?.name() == name
      and result.id == file_id
      and listing.is_file_of(state, id, result)
  }

  claim if fails or file?.name() == name { identical(state, old state) }

  var report = access.report(state, tx.user_id, id, file_id)
  Piece { slab, placement, .. } = state.piece(id)
  if report.name() != name {
    report.corrected_name = name
    if duplicates.find(state, report, (slab, file_id)) is some(stored) {
      fail CopyRefusal.duplicate_file(stored)
    }

    state.reports.put((slab, file_id), report)
    proof renaming_does_no_harm(old state, state, key, id)
  }

  listing.view_on(placement, file_id, report) else panic("a file that applies is on the piece")
}
