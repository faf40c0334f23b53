// The routes for the lab's files. A picture is stored as a report like any other.
import error
import json { Json }
import server/attachments
import server/http { Later, Request, Response, SignedIn }
import server/rules
import server/saved_state { Tx }
import server/verbs { Verbs }
import ./access
import ./catalog
import ./content_type
import ./duplicates { CopyRefusal }
import ./evidence { file_of }
import ./fraction { Fraction }
import ./holds
import ./listing { FileList, FileView }
import ./paging { Paging }
import ./placement { Placement }
import ./processing
import ./query { Strict }
import ./ratio { Ratio }
import ./releases { ends_releases }
import ./span { Span }
import ./state { database, Label, Name, Piece, Report, Sample, Stamp, State, Verdict }

part reports_proofs

const max_file_bytes = 1 << 30
pub const max_files_per_slab = 100_000

pub fn add_routes(edit router: http.Router<Text>) {
  router.read("GET /pieces/:id/files", list)
  router.stream("GET /pieces/:id/files/:file_id", download)
  router.write("PUT /pieces/:id/files/:file_id/name", rename)
  router.with(ends_releases, group => group.write("DELETE /pieces/:id/files/:file_id", withdraw))
  router.with(http.Options { max_body: max_file_bytes, stream_body: true }, group => {
    group.write_stream("POST /pieces/:id/files", upload)
  })
}

data NewFile { name: Label, kind: Name, from: Fraction, to: Fraction, verdict: Verdict? = none }

// An empty `verdict=` is refused, since it may be a failure that got lost on the way.
NewFile is http.Query { null_is_none = false }

data FileHeaders is http.Header { content_type: Label = "application/octet-stream" }

spec fn NewFile.fits(self, piece: Placement) -> Bool {
  (from, to) = (@from.value(), @to.value())
  from.top >= 0 and not to.is_below(from) and not piece.length.value().is_below(to)
}

// Says that the sample is of just the steel that's between `from` and `to` on the piece.
spec fn NewFile.describes(self, sample: Sample, state: State, id: Text) -> Bool {
  state.pieces.row(id)?.placement is some(piece)
    and @fits(piece)
    and (sample.piece == id and sample.kind == @kind)
    and piece.is_same_span(Span { from: @from, to: @to }, sample.on_slab)
    and (piece.reaches(sample.on_slab.from.value()) and piece.reaches(sample.on_slab.to.value()))
}

// `began_on` is the serial of the piece that had the id when the upload began, if any did. Results
// often come in after the steel has moved on, so that piece needn't be in stock.
fn sample_for(state: State, id: Str, began_on: Int?, new: NewFile) -> Sample {
  claim if succeeds { new.describes(result, state, id) }
  claim succeeds
    == (state.pieces.row(id)?.placement is some(piece)
      and state.pieces.row(id)?.serial == began_on
      and state.kinds.row(new.kind) is not none
      and new.fits(piece)
      and piece.to_slab(new.from).is_storable()
      and piece.to_slab(new.to).is_storable())

  Piece { placement, serial, .. } = error.found(state.pieces.get(id))
  if serial != error.found(began_on) {
    fail error.conflict(
      "the piece was taken away during the upload, and another now has its id",
      code: "piece_changed",
    )
  }

  catalog.check_kind(state, new.kind)
  if new.from.sign() < 0 or new.to.is_below(new.from) or placement.length.is_below(new.to) {
    fail error.new(422, "from and to have to be on the piece, in that order", code: "off_piece")
  }

  on_slab = placement.span_to_slab(Span { from: new.from, to: new.to })
  if not (on_slab.from.is_storable() and on_slab.to.is_storable()) { fail processing.too_precise() }
  Sample { piece: id, kind: new.kind, on_slab }
}

fn upload(
  caller: SignedIn<Text>,
  edit out: http.Stream,
  request: Request,
  id: Str,
  sent: Later<NewFile>,
  headers: FileHeaders,
) {
  query = Strict(request, sent)

  // A missing piece isn't refused here, since a retry gets its first reply even then.
  began_on = database.state().pieces.get(id)?.serial
  attachments.receive(
    request,
    rules.caller(caller),
    database.upload_folder(),
    max_file_bytes,
    edit out,
    database,
    // This refuses a bad request before and after its body is read. Files are counted by slab.
    (state, tx) => {
      access.permit(state, tx.user_id, :report)
      _ = sample_for(state, id, began_on, query.checked())
      state.piece(id).slab
    },
    (state, tx, file) => {
      access.permit(state, tx.user_id, :report)
      new = query.checked()
      added = add_report(
        edit state,
        edit tx,
        id,
        began_on,
        new,
        headers.content_type,
        file,
      ) catch CopyRefusal(refusal) {
        return refusal.response()
      }

      http.json_of(201, added)
    },
  )
}

fn add_report(
  edit state: State,
  edit tx: Tx,
  id: Str,
  began_on: Int?,
  new: NewFile,
  media_type: Label,
  take file: attachments.File,
) -> FileView {
  // The file is saved under a new id, on the steel that was named, and no other report changes.
  claim if succeeds {
    state.pieces.row(id)?.slab is some(slab)
      and (old state).reports.row((slab, result.id)) is none
      and state.reports.differs_only_at((old state).reports, (slab, result.id))
      and state.reports.row((slab, result.id)) is some(saved)
      and new.describes(saved.sample, state, id)
      and identical(saved.file, old file)
      and saved.verdict == new.verdict
  }

  // It's saved on the piece that the upload began on, or not at all.
  claim if succeeds {
    state.pieces.row(id) is some(piece) and piece.serial == began_on
  }

  // It's called a duplicate only if the lab has nothing left to do: a file with these bytes and
  // this verdict is stored on that piece.
  claim if fails CopyRefusal.duplicate_file(named) {
    any key: (Text, Text) {
      state.reports.row(key) is some(stored)
        and key.1 == named.id
        and (stored.sample.piece == id and stored.sample.kind == new.kind)
        and (stored.file.sha256 == (old file).sha256 and stored.verdict == new.verdict)
    }
  }

  error.check(file.blob.size > 0, "the file is empty", code: "empty_file")
  sample = sample_for(state, id, began_on, new)
  report = Report {
    sample,
    uploaded_name: new.name,
    media_type,
    file,
    uploaded: Stamp(tx),
    verdict: new.verdict,
  }

  slab = state.piece(id).slab

  // The store has this limit too, but tests it later, and a duplicate has to be the last refusal.
  if state.reports.count_under(slab) >= max_files_per_slab {
    fail error.new(507, code: "too_many_files")
  }

  if duplicates.find(state, report) is some(stored) {
    if stored.verdict != new.verdict { fail CopyRefusal.verdict_differs(stored) }
    fail CopyRefusal.duplicate_file(stored)
  }

  file_id = tx.new_id()
  state.reports.insert((slab, file_id), report)
  listing.view(file_id, report, Span { from: new.from, to: new.to })
}

fn list(caller: SignedIn<Text>, request: Request, id: Str, sent: Later<Paging>) -> FileList {
  wanted = Strict(request, sent).checked()
  database.read(request, state => listing.files(state, caller.id, id, wanted))
}

pub fn download(
  caller: SignedIn<Text>,
  edit out: http.Stream,
  request: Request,
  id: Str,
  file_id: Str,
) {
  report = database.read(request, state => access.report(state, caller.id, id, file_id))
  attachments.send(
    request,
    database.upload_folder(),
    report.file,
    content_type.for_download(report.media_type),
    report.name(),
    edit out,
  )
}

data NewName is Json { name: Label }

fn rename(
  caller: SignedIn<Text>,
  request: Request,
  id: Str,
  file_id: Str,
  new: Later<NewName>,
) -> Response {
  database.write(request, caller, (state, tx) => {
    access.permit(state, tx.user_id, :report)
    name = new.read().name
    renamed = rename_report(edit state, tx, id, file_id, name) catch CopyRefusal(refusal) {
      return refusal.response()
    }

    http.json_of(200, renamed)
  })
}

fn rename_report(edit state: State, tx: Tx, id: Str, file_id: Str, name: Label) -> FileView {
  spec key = ((old state).pieces.row(id)?.slab else "", file_id)
  spec file = file_of(old state, id, file_id)
  claim (succeeds or fails CopyRefusal.duplicate_file(_))
    == (access.is_staff_or_owner(old state, tx.user_id, id) and file is not none)

  // The file gets that name and nothing else changes, and the reply is its entry in the list.
  claim if succeeds {
    is_renaming(old state, state, key)
      and state.reports.row(key)?.name() == name
      and result.id == file_id
      and listing.is_file_of(state, id, result)
  }

  claim if fails or file?.name() == name { identical(state, old state) }

  var report = access.report(state, tx.user_id, id, file_id)
  Piece { slab, placement, .. } = state.piece(id)
  if report.name() != name {
    report.corrected_name = name
    if duplicates.find(state, report, (slab, file_id)) is some(stored) {
      fail CopyRefusal.duplicate_file(stored)
    }

    state.reports.put((slab, file_id), report)
    proof renaming_does_no_harm(old state, state, key, id)
  }

  listing.view_on(placement, file_id, report) else panic("a file that applies is on the piece")
}

fn withdraw(caller: SignedIn<Text>, request: Request, id: Str, file_id: Str) -> Response {
  database.write(request, caller, (state, tx) => {
    access.permit(state, tx.user_id, :report)
    _ = access.report(state, tx.user_id, id, file_id)
    key = (state.piece(id).slab, copy file_id)
    state.reports.remove(key)
    _ = state.releases.remove_range(:under(key))
    http.empty(204)
  })
}
