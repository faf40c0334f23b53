// The routes that list, download and withdraw stored files. uploads.stet and renames.stet have the
// other routes for files.
import server/attachments
import server/http { Later, Request, Response, SignedIn }
import server/verbs { Verbs }
import ./access
import ./content_type
import ./listing { FileList }
import ./paging { Paging }
import ./query { Strict }
import ./releases { ends_releases }
import ./state { database }

pub fn add_routes(edit router: http.Router<Text>) {
  router.read("GET /pieces/:id/files", list)
  router.stream("GET /pieces/:id/files/:file_id", download)
  router.with(ends_releases, group => group.write("DELETE /pieces/:id/files/:file_id", withdraw))
}

fn list(caller: SignedIn<Text>, request: Request, id: Str, sent: Later<Paging>) -> FileList {
  // No role gets 403 here. Someone else's piece gets 404, and a bad query comes before that.
  wanted = Strict(request, sent).checked()
  database.read(request, state => listing.files(state, caller.id, id, wanted))
}

pub fn download(
  caller: SignedIn<Text>,
  edit out: http.Stream,
  request: Request,
  id: Str,
  file_id: Str,
) {
  report = database.read(request, state => access.report(state, caller.id, id, file_id))
  attachments.send(
    request,
    database.upload_folder(),
    report.file,
    content_type.for_download(report.media_type),
    report.name(),
    edit out,
  )
}

fn withdraw(caller: SignedIn<Text>, request: Request, id: Str, file_id: Str) -> Response {
  database.write(request, caller, (state, tx) => {
    access.permit(state, tx.user_id, :report)
    _ = access.report(state, tx.user_id, id, file_id)
    key = (state.piece(id).slab, copy file_id)
    state.reports.remove(key)
    _ = state.releases.remove_range(:under(key))
    http.empty(204)
  })
}
