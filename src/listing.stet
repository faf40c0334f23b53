// The list of a piece's files. Customers see it, so it names no other piece.
import error
import json { Json }
import ./access
import ./evidence { file_of, History }
import ./fraction { Fraction }
import ./paging { Paging }
import ./placement { Placement }
import ./ratio { Ratio }
import ./span { Span }
import ./state { Report, State, Verdict }

part listing_proofs

// `from` and `to` are on the piece that was asked about.
pub data FileView is Json {
  id: Text,
  name: Text,
  kind: Text,
  from: Fraction,
  to: Fraction,
  size: Int,
  sha256: Text,
  uploaded_at: Moment,
  verdict: Verdict?,
}

pub fn view(id: Str, report: Report, on_piece: Span) -> FileView {
  FileView {
    id,
    name: report.name(),
    kind: report.sample.kind,
    from: on_piece.from,
    to: on_piece.to,
    size: report.file.blob.size,
    sha256: report.file.sha256,
    uploaded_at: report.uploaded.at,
    verdict: report.verdict,
  }
}

// Says that this describes the report, and spans just the positions that have the tested steel.
spec fn FileView.shows(self, report: Report, piece: Placement) -> Bool {
  opaque
  (@name == report.name() and @kind == report.sample.kind and @uploaded_at == report.uploaded.at)
    and (@size == report.file.blob.size
      and @sha256 == report.file.sha256
      and @verdict == report.verdict)
    and every position: Ratio, steel: Ratio {
      if piece.is_same_steel(position, steel) {
        (not position.is_below(@from.value()) and not @to.value().is_below(position))
          == (report.sample.on_slab.reaches(steel) and piece.reaches(steel))
      }
    }
}

// Returns none if the piece has none of the tested steel.
pub fn view_on(piece: Placement, id: Str, report: Report) -> FileView? {
  claim (result is not none) == piece.meets(report.sample.on_slab)
  claim if result is some(file) { file.id == id and file.shows(report, piece) }

  covered = try report.sample.on_slab.clipped_to(piece.on_slab())
  view(id, report, piece.span_from_slab(covered))
}

pub data FileList is Json { files: List<FileView>, next: Text? }

pub spec fn is_file_of(state: State, piece_id: Text, file: FileView) -> Bool {
  state.pieces.row(piece_id) is some(piece)
    and file_of(state, piece_id, file.id) is some(report)
    and file.shows(report, piece.placement)
    and view_on(piece.placement, file.id, report) == file
}

spec fn in_order_after(files: [FileView], cursor: Text) -> Bool {
  every j in 0..files.size {
    cursor < files[j].id and every i in 0..j { files[i].id < files[j].id }
  }
}

pub spec fn FileList.is_page_of(self, state: State, piece_id: Text, wanted: Paging) -> Bool {
  // It lists only files that apply, each once.
  is_sound = (every file in @files { is_file_of(state, piece_id, file) })
    and in_order_after(@files, wanted.cursor)

  // It leaves out none between the cursor and `next`.
  is_complete = every id: Text {
    if file_of(state, piece_id, id) is not none and wanted.cursor < id {
      (any file in @files { file.id == id }) or (@next is some(next) and next < id)
    }
  }

  // There's a `next` only if the page is full, and a later file applies.
  ends_rightly = @files.size <= wanted.limit
    and if @next is some(next) {
      @files.size == wanted.limit
        and @files.last()?.id == next
        and any id: Text { next < id and file_of(state, piece_id, id) is not none }
    }

  is_sound and is_complete and ends_rightly
}

// This doesn't use the store's `page`, whose cursor would show a customer the slab's id, and which
// a proof can't tell leaves nothing out.
pub fn files(state: State, user_id: Str, piece_id: Str, wanted: Paging) -> FileList {
  claim succeeds == access.is_staff_or_owner(state, user_id, piece_id)
  claim if succeeds { result.is_page_of(state, piece_id, wanted) }
  claim if fails { fails refusal and identical(refusal, error.not_found()) }

  history = access.history(state, user_id, piece_id)
  var files = List<FileView>(), reached = copy wanted.cursor
  while first_file_after(state, piece_id, history, reached) is some(file) {
    invariant files.size <= wanted.limit and (files.last()?.id else wanted.cursor) == reached

    // `files` has just the files that apply from the cursor up to `reached`.
    invariant every listed in files { is_file_of(state, piece_id, listed) and listed.id <= reached }
    invariant wanted.cursor <= reached and in_order_after(files, wanted.cursor)
    invariant every id: Text {
      if file_of(state, piece_id, id) is not none and wanted.cursor < id <= reached {
        any listed in files { listed.id == id }
      }
    }

    if files.size == wanted.limit { return FileList { files, next: reached } }
    reached = file.id
    files.push(file)
  }

  FileList { files, next: none }
}

fn first_file_after(state: State, piece_id: Str, history: History, after: Str) -> FileView? {
  proved require history.is_of(state, piece_id)
  claim if result is some(file) { after < file.id and is_file_of(state, piece_id, file) }
  claim every id: Text {
    if file_of(state, piece_id, id) is not none and after < id {
      result is some(file) and file.id <= id
    }
  }

  (id, report) = try first_report_after(state, piece_id, history, after)
  view_on(history.placement, id, report)
}

fn first_report_after(
  state: State,
  piece_id: Str,
  history: History,
  after: Str,
) -> (Text, Report)? {
  proved require history.is_of(state, piece_id)
  claim if result is some((id, report)) {
    after < id
      and identical(file_of(state, piece_id, id), some(report))
      and history.accepts(report.sample)
  }

  claim every id: Text {
    if file_of(state, piece_id, id) is not none and after < id {
      result is some((first, _)) and first <= id
    }
  }

  proof evidence.history_decides(state, piece_id, history)
  for row in state.reports.all().under(history.slab).after((history.slab, after)) {
    invariant every id: Text {
      if file_of(state, piece_id, id) is not none and after < id {
        _rest.rows_left().has((history.slab, id))
      }
    }

    (slab, id) = row.key()
    prove slab == history.slab
    prove after < id
    prove every later: Text {
      if file_of(state, piece_id, later) is not none and after < later { id <= later }
    }

    report = row.value()
    prove identical(state.reports.row((slab, id)), some(report))
    if history.covered_by(report.sample) is not none { return (id, report) }
  }

  none
}
