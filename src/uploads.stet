// The route by which the lab uploads a file. A picture is stored as a report like any other.
import error
import server/attachments
import server/http { Later, Request, SignedIn }
import server/rules
import server/saved_state { Tx }
import server/verbs { Verbs }
import ./access
import ./catalog
import ./duplicates { CopyRefusal }
import ./fraction { Fraction }
import ./listing { FileView }
import ./placement { Placement }
import ./processing
import ./query { Strict }
import ./span { Span }
import ./state { database, Label, Name, Piece, Report, Sample, Stamp, State, Verdict }

const max_file_bytes = 1 << 30
pub const max_files_per_slab = 100_000

pub fn add_routes(edit router: http.Router<Text>) {
  router.with(http.Options { max_body: max_file_bytes, stream_body: true }, group => {
    group.write_stream("POST /pieces/:id/files", upload)
  })
}

pub data NewFile { name: Label, kind: Name, from: Fraction, to: Fraction, verdict: Verdict? = none }

// An empty `verdict=` is refused, since it may be a failure that got lost on the way.
NewFile is http.Query { null_is_none = false }

data FileHeaders is http.Header { content_type: Label = "application/octet-stream" }

spec fn NewFile.fits(self, piece: Placement) -> Bool {
  (from, to) = (@from.value(), @to.value())
  from.top >= 0 and not to.is_below(from) and not piece.length.value().is_below(to)
}

// Says that the sample is of just the steel that's between `from` and `to` on the piece.
spec fn NewFile.describes(self, sample: Sample, state: State, id: Text) -> Bool {
  state.pieces.row(id)?.placement is some(piece)
    and @fits(piece)
    and (sample.piece == id and sample.kind == @kind)
    and piece.is_same_span(Span { from: @from, to: @to }, sample.on_slab)
    and (piece.reaches(sample.on_slab.from.value()) and piece.reaches(sample.on_slab.to.value()))
}

// Where an upload lies, on the slab and on the piece that it names.
data Place { sample: Sample, on_piece: Span }

// `began_on` is the serial of the piece that had the id when the upload began, if any did. Results
// often come in after the steel has moved on, so that piece needn't be in stock.
fn place_for(state: State, id: Str, began_on: Int?, new: NewFile) -> Place {
  claim if succeeds { new.describes(result.sample, state, id) }
  claim succeeds
    == (state.pieces.row(id)?.placement is some(piece)
      and state.pieces.row(id)?.serial == began_on
      and state.kinds.row(new.kind) is not none
      and new.fits(piece)
      and piece.to_slab(new.from).is_storable()
      and piece.to_slab(new.to).is_storable())

  Piece { placement, serial, .. } = error.found(state.pieces.get(id))
  if serial != error.found(began_on) {
    fail error.conflict(
      "the piece was taken away during the upload, and another now has its id",
      code: "piece_changed",
    )
  }

  catalog.check_kind(state, new.kind)
  if new.from.sign() < 0 or new.to.is_below(new.from) or placement.length.is_below(new.to) {
    fail error.new(422, "from and to have to be on the piece, in that order", code: "off_piece")
  }

  on_piece = Span { from: new.from, to: new.to }
  on_slab = placement.span_to_slab(on_piece)
  if not (on_slab.from.is_storable() and on_slab.to.is_storable()) { fail processing.too_precise() }
  Place { sample: Sample { piece: id, kind: new.kind, on_slab }, on_piece }
}

fn upload(
  caller: SignedIn<Text>,
  edit out: http.Stream,
  request: Request,
  id: Str,
  sent: Later<NewFile>,
  headers: FileHeaders,
) {
  query = Strict(request, sent)

  // A missing piece isn't refused here, since a retry gets its first reply even then.
  began_on = database.state().pieces.get(id)?.serial
  attachments.receive(
    request,
    rules.caller(caller),
    database.upload_folder(),
    max_file_bytes,
    edit out,
    database,
    // This refuses a bad request before and after its body is read. Files are counted by slab.
    (state, tx) => {
      access.permit(state, tx.user_id, :report)
      _ = place_for(state, id, began_on, query.checked())
      state.piece(id).slab
    },
    (state, tx, file) => {
      access.permit(state, tx.user_id, :report)
      new = query.checked()
      added = add_report(
        edit state,
        edit tx,
        id,
        began_on,
        new,
        headers.content_type,
        file,
      ) catch CopyRefusal(refusal) {
        return refusal.response()
      }

      http.json_of(201, added)
    },
  )
}

pub fn add_report(
  edit state: State,
  edit tx: Tx,
  id: Str,
  began_on: Int?,
  new: NewFile,
  media_type: Label,
  take file: attachments.File,
) -> FileView {
  // The file is saved under a new id, on the steel that was named, and no other report changes.
  claim if succeeds {
    state.pieces.row(id)?.slab is some(slab)
      and (old state).reports.row((slab, result.id)) is none
      and state.reports.differs_only_at((old state).reports, (slab, result.id))
      and state.reports.row((slab, result.id)) is some(saved)
      and new.describes(saved.sample, state, id)
      and identical(saved.file, old file)
      and saved.verdict == new.verdict
  }

  // It's saved on the piece that the upload began on, or not at all.
  claim if succeeds {
    state.pieces.row(id) is some(piece) and piece.serial == began_on
  }

  // It's called a duplicate only if the lab has nothing left to do: a file with these bytes and
  // this verdict is stored on that piece.
  claim if fails CopyRefusal.duplicate_file(named) {
    any key: (Text, Text) {
      state.reports.row(key) is some(stored)
        and key.1 == named.id
        and (stored.sample.piece == id and stored.sample.kind == new.kind)
        and (stored.file.sha256 == (old file).sha256 and stored.verdict == new.verdict)
    }
  }

  error.check(file.blob.size > 0, "the file is empty", code: "empty_file")
  Place { sample, on_piece } = place_for(state, id, began_on, new)
  report = Report {
    sample,
    uploaded_name: new.name,
    media_type,
    file,
    uploaded: Stamp(tx),
    verdict: new.verdict,
  }

  slab = state.piece(id).slab

  // The store has this limit too, but tests it later, and a duplicate has to be the last refusal.
  if state.reports.count_under(slab) >= max_files_per_slab {
    fail error.new(507, code: "too_many_files")
  }

  if duplicates.find(state, report) is some(stored) {
    if stored.verdict != new.verdict { fail CopyRefusal.verdict_differs(stored) }
    fail CopyRefusal.duplicate_file(stored)
  }

  file_id = tx.new_id()
  state.reports.insert((slab, file_id), report)
  listing.view(file_id, report, on_piece)
}
