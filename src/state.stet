// The stored data, and the rules that every change to it has to pass.
import json { Json }
import server/attachments
import server/saved_state { Tx }
import server/store
import ./holds
import ./placement { Placement }
import ./span { Span }
import ./stocktake

pub type Role = operator | lab | metallurgist | customer
pub Role is Json

// The lowest rank, in server/members, of those who manage accounts. They have no Role.
pub const admin_rank = 1

const name_bytes = ascii_set_where(c => c is 'a'..='z' | 'A'..='Z' | '0'..='9' | '-' | '_' | '.')

// What people call a piece, a kind of test or a process. It can stand in a path as it is.
pub type Name = Text
  where 1 <= it.size <= 64,
    not it.starts_with("."), "can't begin with a dot",
    it.bytes.all(byte => name_bytes.has(byte)), "may only have letters, digits, -, _ and ."

// A kind of test. If it's required, every length of steel needs one.
pub data Kind { is_required: Bool }

pub data MillProcess { invalidates: List<Name> }

// Who recorded something, by member id, and when.
pub data Stamp { by: Text, at: Moment }

pub fn Stamp.new(tx: Tx) -> Stamp { Stamp { by: tx.user_id, at: tx.now } }

pub data Step { parent: Text, process: Text }

// A processed piece lists the pieces that it became, and a delivered one has its customer's id.
pub type Status = in_stock | processed(List<Name>) | delivered(Text) | scrapped

pub table status_name(status: Status) -> Text {
  :in_stock     => "in_stock"
  :processed(_) => "processed"
  :delivered(_) => "delivered"
  :scrapped     => "scrapped"
}

// The lists of held and untested pieces show either those in stock or those that were delivered.
pub type Whereabouts = in_stock | delivered

// A piece that was used up or scrapped is on neither list.
pub table whereabouts_of(status: Status) -> Whereabouts? {
  :in_stock     => :in_stock
  :delivered(_) => :delivered
  :processed(_) => none
  :scrapped     => none
}

// A slab wasn't made by any step, and is its own `slab`.
pub data Piece {
  slab: Text,
  placement: Placement,
  made_by: Step?,
  recorded: Stamp,
  status: Status = :in_stock,
  // Ids are used again, so this tells a piece from the others that have had its id. It's 0 for
  // those that were saved before pieces were numbered.
  serial: Int = 0,
}

pub fn Piece.customer(self) -> Text? {
  if @status is :delivered(customer) { customer } else { none }
}

pub data PieceIndexes {
  status: store.Index<Text>,  // by the name of a Whereabouts
  customer: store.Index<Text>,
}

pub PieceIndexes is store.Indexes<Text, Piece> {
  fn add_keys(edit self, _id: Text, piece: Piece) {
    if whereabouts_of(piece.status) is some(listed) { @status.add(listed.name) }
    if piece.status is :delivered(customer) { @customer.add(customer) }
  }
}

// The steel that was tested, the piece that it was part of at the time, and the kind of test.
pub data Sample { piece: Text, kind: Name, on_slab: Span }

pub type Label = Text where 1 <= it.size <= 255

pub type Verdict = pass | fail
pub Verdict is Json

pub data Report {
  sample: Sample,
  uploaded_name: Label,
  media_type: Label,
  file: attachments.File,
  uploaded: Stamp,
  verdict: Verdict? = none,
  corrected_name: Label? = none,
}

pub Report is store.Row { uploaded_name as "name" }

// Only this name is ever shown. The uploaded one is kept to know that upload if it's sent again.
pub fn Report.name(self) -> Label { @corrected_name else @uploaded_name }

// Says that this report, as it's now named, is the other as it was uploaded or as it is now. Who
// sent them, when, as what media type and with what verdict makes no difference.
pub spec fn Report.duplicates(self, other: Report) -> Bool {
  @sample == other.sample
    and @file.sha256 == other.file.sha256
    and (@name() == other.uploaded_name or @name() == other.name())
}

pub type UploadKey = (Text, Text, Text, Text, Text, Text)

// Two uploads share this just if they're the same, since a fraction prints in lowest terms.
pub fn Report.upload_key(self, name: Str) -> UploadKey {
  Sample { piece, kind, on_slab } = @sample
  (piece, kind, "{on_slab.from}", "{on_slab.to}", name, @file.sha256)
}

pub data ReportIndexes {
  piece: store.Index<Text>,
  piece_and_kind: store.Index<(Text, Text)>,
  upload: store.Index<UploadKey>,
  failed_on_slab: store.Index<Text>,
  failed_on_piece: store.Index<(Text, Text)>,  // by slab and piece
}

pub ReportIndexes is store.Indexes<(Text, Text), Report> {
  fn add_keys(edit self, key: (Text, Text), report: Report) {
    @piece.add(report.sample.piece)
    @piece_and_kind.add((report.sample.piece, report.sample.kind))

    // This isn't unique, or the store wouldn't open with duplicates that an older release saved.
    @upload.add(report.upload_key(report.uploaded_name))
    if report.name() != report.uploaded_name { @upload.add(report.upload_key(report.name())) }

    if report.verdict == :fail {
      @failed_on_slab.add(key.0)
      @failed_on_piece.add((key.0, report.sample.piece))
    }
  }
}

pub type Reason = Text where 1 <= it.size <= 1_000

// A metallurgist's decision that one failed file doesn't hold a piece, or any that comes from it.
pub data Release { reason: Reason, made: Stamp }

// The file's slab and id, and then the piece's id.
pub type ReleaseKey = (Text, Text, Text)

pub data ReleaseIndexes { piece: store.Index<Text> }

pub ReleaseIndexes is store.Indexes<ReleaseKey, Release> {
  fn add_keys(edit self, key: ReleaseKey, _release: Release) { @piece.add(key.2) }
}

pub type State {
  pub roles: store.Table<Text, Role> = store.Table(),  // by member id
  pub kinds: store.Table<Text, Kind> = store.Table(),
  pub processes: store.Table<Text, MillProcess> = store.Table(),
  pub pieces: store.Table<Text, Piece, store.InMemory, PieceIndexes> = store.Table(),
  pub last_serial: Int = 0,
  // A report's key is its slab and its id.
  pub reports: store.Table<(Text, Text), Report, store.InMemory, ReportIndexes> = store.Table(),
  pub releases: store.Table<ReleaseKey, Release, store.InMemory, ReleaseIndexes> = store.Table(),
}

pub State is store.Tables

pub const database = saved_state.Database<State>.new()

// This is for an id that's known to exist, such as one from another row.
pub fn State.piece(self, id: Str) -> Piece { @pieces.get(id) else panic("a piece is missing") }

pub State is saved_state.Stored {
  keeps_members = true
  keeps_files = true

  // Routes give their own refusals. These rules are for the day that one of them has a bug, and
  // those with `keeps_rule` are also proved for every route.
  fn rules(before: State, after: State, edit tx: Tx) {
    State { roles, kinds, processes, pieces, last_serial, reports, releases } = after
    role = before.roles.get(tx.user_id)

    by_admin = roles.all_changes(before.roles, (_, _, _) => tx.role >= admin_rank)
    kept_by_admin = tx.keeps_rule("only an admin gives roles", by_admin)
    proved require kept_by_admin

    by_metallurgist = kinds.all_changes(before.kinds, (_, _, _) => role == :metallurgist)
      and processes.all_changes(before.processes, (_, _, _) => role == :metallurgist)
    kept_by_metallurgist =
      tx.keeps_rule("only a metallurgist declares kinds and processes", by_metallurgist)
    proved require kept_by_metallurgist

    still_declared = kinds.all_changes(before.kinds, (_, _, kind) => kind is not none)
      and processes.all_changes(before.processes, (_, _, process) => process is not none)
    kept_still_declared = tx.keeps_rule("a kind or a process is never removed", still_declared)
    proved require kept_still_declared

    by_operator = pieces.all_changes(before.pieces, (_, _, _) => role == :operator)
    kept_by_operator = tx.keeps_rule("only an operator changes pieces", by_operator)
    proved require kept_by_operator

    same_steel = pieces.all_changes(
      before.pieces,
      (_, old_row, new_row) => match (old_row, new_row) {
        (some(was), some(now)) => now == Piece { ..was, status: now.status }
        else => true
      },
    )
    kept_same_steel = tx.keeps_rule("only a piece's status changes", same_steel)
    proved require kept_same_steel

    serials_are_new = before.last_serial <= last_serial
      and pieces.all_changes(before.pieces, (_, old_row, new_row) => match (old_row, new_row) {
        (none, some(made)) => before.last_serial < made.serial <= last_serial
        else => true
      })

    kept_serials_are_new =
      tx.keeps_rule("a new piece's serial is higher than any earlier one's", serials_are_new)
    proved require kept_serials_are_new

    used_once = pieces.all_changes(before.pieces, (id, old_row, new_row) => {
      after.is_linked(id, old_row, new_row)
    })

    tx.guard_rule("a processed piece lists just the pieces that came from it", used_once)

    by_lab = reports.all_changes(before.reports, (_, _, _) => role == :lab)
    kept_by_lab = tx.keeps_rule("only the lab adds, renames or withdraws a report", by_lab)
    proved require kept_by_lab

    same_evidence = reports.all_changes(
      before.reports,
      (_, old_row, new_row) => match (old_row, new_row) {
        (some(was), some(now)) => now == Report { ..was, corrected_name: now.corrected_name }
        (none, some(added)) => added.corrected_name is none
        else => true
      },
    )
    kept_same_evidence = tx.keeps_rule(
      "a report is added as it was uploaded, and only its name is corrected",
      same_evidence,
    )
    proved require kept_same_evidence

    on_its_piece = reports.all_changes(before.reports, ((slab, _), old_row, row) => {
      sample = row?.sample else return true
      if old_row?.sample == sample { return true }  // It was tested when it was put there.
      pieces.get(sample.piece) is some(piece)
        and piece.slab == slab
        and sample.on_slab.clipped_to(piece.placement.on_slab()) == sample.on_slab
    })

    piece_is_kept = pieces.all_changes(before.pieces, (id, _, piece) => {
      piece is not none or reports.count_by(it => it.piece, id) == 0
    })

    kept_on_its_piece =
      tx.keeps_rule("a report lies on the piece that it names", on_its_piece and piece_is_kept)
    proved require kept_on_its_piece

    releases_by_metallurgist = releases.all_changes(
      before.releases,
      ((slab, file, piece), _, row) => {
        role == :metallurgist
          or (row is none and not (reports.has((slab, file)) and pieces.has(piece)))
      },
    )

    kept_releases_by_metallurgist = tx.keeps_rule(
      "only a metallurgist makes a release, or ends one whose file and piece remain",
      releases_by_metallurgist,
    )
    proved require kept_releases_by_metallurgist

    has_file_and_piece = releases.all_changes(before.releases, ((slab, file, piece), _, row) => {
      row is none or (reports.get((slab, file))?.verdict == :fail and pieces.has(piece))
    })

    ends_with_file = reports.all_changes(before.reports, (key, _, report) => {
      report is not none or releases.count_under(key) == 0
    })

    ends_with_piece = pieces.all_changes(before.pieces, (id, _, piece) => {
      piece is not none or releases.count_by(it => it.piece, id) == 0
    })

    kept_file_and_piece = tx.keeps_rule(
      "a release lasts no longer than its failed file and its piece",
      has_file_and_piece and ends_with_file and ends_with_piece,
    )
    proved require kept_file_and_piece

    // These are about all the rows, so they're proved, and would be too slow to test as well.
    if not tx.skips_proof {
      proved require if stocktake.adds_up(before.pieces) { stocktake.adds_up(pieces) }
      proved require if before.files_by_slab() { after.files_by_slab() }
      proved require after.has_no_new_duplicate(before)
      proved require after.delivers_nothing_held(before)
    }
  }
}

// Says that each report's key has the slab of the piece that it was uploaded against.
pub spec fn State.files_by_slab(self) -> Bool {
  every key: (Text, Text) {
    if @reports.row(key) is some(report) { @pieces.row(report.sample.piece)?.slab == key.0 }
  }
}

pub proof fn a_new_mill_files_by_slab() { claim State {}.files_by_slab() }

// Says that no report that was added or renamed duplicates another. Older ones may.
spec fn State.has_no_new_duplicate(self, before: State) -> Bool {
  every key: (Text, Text), other: (Text, Text) {
    if @reports.row(key) is some(report)
        and before.reports.row(key)?.name() != report.name()
        and @reports.row(other) is some(stored)
        and report.duplicates(stored) {
      other == key
    }
  }
}

// Says that each piece that has gone to a customer came from stock, and wasn't held.
spec fn State.delivers_nothing_held(self, before: State) -> Bool {
  every id: Text {
    if @pieces.row(id)?.status is some(:delivered(customer))
        and before.pieces.row(id)?.status != :delivered(customer) {
      before.pieces.row(id)?.status == :in_stock and not holds.is_held(before, id)
    }
  }
}

// Tests the links between one changed piece, its parent and its children.
fn State.is_linked(self, id: Str, old_row: Piece?, new_row: Piece?) -> Bool {
  step = (new_row else old_row)?.made_by
  is_listed =
    step is some(made_by) and children_of(@pieces.get(made_by.parent)).any(child => child == id)
  if step is not none and is_listed != (new_row is not none) { return false }

  children = children_of(new_row)
  (children_of(old_row) + children).all(child => {
    children.has(child) == (@pieces.get(child)?.made_by?.parent == id)
  })
}

fn children_of(row: Piece?) -> List<Name> {
  if row?.status is some(:processed(children)) { children } else { [] }
}
