// The stored data. state_rules.stet has the rules that every change to it has to pass.
import json { Json }
import server/attachments
import server/saved_state { Tx }
import server/store
import ./holds
import ./placement { Placement }
import ./span { Span }
import ./stocktake

part state_rules

pub type Role = operator | lab | metallurgist | customer
pub Role is Json

// The lowest rank, in server/members, of those who manage accounts. They have no Role.
pub const admin_rank = 1

const name_bytes = ascii_set_where(c => c is 'a'..='z' | 'A'..='Z' | '0'..='9' | '-' | '_' | '.')

// What people call a piece, a kind of test or a process. It can stand in a path as it is.
pub type Name = Text
  where 1 <= it.size <= 64,
    not it.starts_with("."), "can't begin with a dot",
    it.bytes.all(byte => name_bytes.has(byte)), "may only have letters, digits, -, _ and ."

// A kind of test. If it's required, every length of steel needs one.
pub data Kind { is_required: Bool }

pub data MillProcess { invalidates: List<Name> }

// Who recorded something, by member id, and when.
pub data Stamp { by: Text, at: Moment }

pub fn Stamp.new(tx: Tx) -> Stamp { Stamp { by: tx.user_id, at: tx.now } }

pub data Step { parent: Text, process: Text }

// A processed piece lists the pieces that it became, and a delivered one has its customer's id.
pub type Status = in_stock | processed(List<Name>) | delivered(Text) | scrapped

pub table status_name(status: Status) -> Text {
  :in_stock     => "in_stock"
  :processed(_) => "processed"
  :delivered(_) => "delivered"
  :scrapped     => "scrapped"
}

// The lists of held and untested pieces show either those in stock or those that were delivered.
pub type Whereabouts = in_stock | delivered

// A piece that was used up or scrapped is on neither list.
pub table whereabouts_of(status: Status) -> Whereabouts? {
  :in_stock     => :in_stock
  :delivered(_) => :delivered
  :processed(_) => none
  :scrapped     => none
}

// A slab wasn't made by any step, and is its own `slab`.
pub data Piece {
  slab: Text,
  placement: Placement,
  made_by: Step?,
  recorded: Stamp,
  status: Status = :in_stock,
  // Ids are used again, so this tells a piece from the others that have had its id. It's 0 for
  // those that were saved before pieces were numbered.
  serial: Int = 0,
}

pub fn Piece.customer(self) -> Text? {
  if @status is :delivered(customer) { customer } else { none }
}

pub data PieceIndexes {
  status: store.Index<Text>,  // by the name of a Whereabouts
  customer: store.Index<Text>,
}

pub PieceIndexes is store.Indexes<Text, Piece> {
  fn add_keys(edit self, _id: Text, piece: Piece) {
    if whereabouts_of(piece.status) is some(listed) { @status.add(listed.name) }
    if piece.status is :delivered(customer) { @customer.add(customer) }
  }
}

// The steel that was tested, the piece that it was part of at the time, and the kind of test.
pub data Sample { piece: Text, kind: Name, on_slab: Span }

pub type Label = Text where 1 <= it.size <= 255

pub type Verdict = pass | fail
pub Verdict is Json

pub data Report {
  sample: Sample,
  uploaded_name: Label,
  media_type: Label,
  file: attachments.File,
  uploaded: Stamp,
  verdict: Verdict? = none,
  corrected_name: Label? = none,
}

pub Report is store.Row { uploaded_name as "name" }

// Only this name is ever shown. The uploaded one is kept to know that upload if it's sent again.
pub fn Report.name(self) -> Label { @corrected_name else @uploaded_name }

// Says that this report, as it's now named, is the other as it was uploaded or as it is now. Who
// sent them, when, as what media type and with what verdict makes no difference.
pub spec fn Report.duplicates(self, other: Report) -> Bool {
  @sample == other.sample
    and @file.sha256 == other.file.sha256
    and (@name() == other.uploaded_name or @name() == other.name())
}

// Two uploads share this just if they're the same, since a fraction prints in lowest terms.
pub data UploadKey is Ordered {
  piece: Text,
  kind: Text,
  from: Text,
  to: Text,
  name: Text,
  sha256: Text,
}

pub fn Report.upload_key(self, name: Str) -> UploadKey {
  Sample { piece, kind, on_slab } = @sample
  (from, to) = ("{on_slab.from}", "{on_slab.to}")
  UploadKey { piece, kind, from, to, name, sha256: @file.sha256 }
}

pub data ReportIndexes {
  piece: store.Index<Text>,
  piece_and_kind: store.Index<(Text, Text)>,
  upload: store.Index<UploadKey>,
  failed_on_slab: store.Index<Text>,
  failed_on_piece: store.Index<(Text, Text)>,  // by slab and piece
}

pub ReportIndexes is store.Indexes<(Text, Text), Report> {
  fn add_keys(edit self, key: (Text, Text), report: Report) {
    @piece.add(report.sample.piece)
    @piece_and_kind.add((report.sample.piece, report.sample.kind))

    // This isn't unique, or the store wouldn't open with duplicates that an older version saved.
    @upload.add(report.upload_key(report.uploaded_name))
    if report.name() != report.uploaded_name { @upload.add(report.upload_key(report.name())) }

    if report.verdict == :fail {
      @failed_on_slab.add(key.0)
      @failed_on_piece.add((key.0, report.sample.piece))
    }
  }
}

pub type Reason = Text where 1 <= it.size <= 1_000

// A metallurgist's decision that one failed file doesn't hold a piece, or any that comes from it.
pub data Release { reason: Reason, made: Stamp }

// The file's slab and id, and then the piece's id.
pub type ReleaseKey = (Text, Text, Text)

pub data ReleaseIndexes { piece: store.Index<Text> }

pub ReleaseIndexes is store.Indexes<ReleaseKey, Release> {
  fn add_keys(edit self, key: ReleaseKey, _release: Release) { @piece.add(key.2) }
}

pub type State {
  pub roles: store.Table<Text, Role> = store.Table(),  // by member id
  pub kinds: store.Table<Text, Kind> = store.Table(),
  pub processes: store.Table<Text, MillProcess> = store.Table(),
  pub pieces: store.Table<Text, Piece, store.InMemory, PieceIndexes> = store.Table(),
  pub last_serial: Int = 0,
  // A report's key is its slab and its id.
  pub reports: store.Table<(Text, Text), Report, store.InMemory, ReportIndexes> = store.Table(),
  pub releases: store.Table<ReleaseKey, Release, store.InMemory, ReleaseIndexes> = store.Table(),
}

pub State is store.Tables

pub const database = saved_state.Database<State>.new()

// This is for an id that's known to exist, such as one from another row.
pub fn State.piece(self, id: Str) -> Piece { @pieces.get(id) else panic("a piece is missing") }
