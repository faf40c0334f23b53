// A slow model of the whole mill. It keeps what was done, and paints each piece afresh by doing it
// all again. Positions are counted in cells, and only become fractions when they're written out.
import ./model { Mark, Strip }

// The length of one of a piece's cells.
pub data Unit { top: Int, bottom: Int }

pub fn Unit.times(self, cells: Int) -> Text {
  factor = (@top * cells).gcd(@bottom)
  (top, bottom) = (@top * cells / factor, @bottom / factor)
  if bottom == 1 { "{top}" } else { "{top}/{bottom}" }
}

pub type Shape = stretched(Int) | rewound | unmoved | part(Int, Int)
pub data Origin { parent: Text, process: Text, shape: Shape }
pub type Fate = in_stock | processed | scrapped | delivered(Text)
pub data ModelPiece { origin: Origin?, cells: Int, unit: Unit, fate: Fate = :in_stock }

pub data ModelUpload {
  piece: Text,
  name: Text,
  kind: Text,
  from: Int,
  to: Int,
  contents: Text,
  verdict: Text?,
}

// The mark has the name that the file has now.
pub data ModelFile { id: Text, upload: ModelUpload, mark: Mark }
pub data Unfinished { upload: ModelUpload, has_lost_its_piece: Bool = false }
pub type Outcome = stored | no_piece | piece_changed | duplicate_of(Text) | differs_from(ModelFile)

pub data Model {
  pieces: Map<Text, ModelPiece> = Map(),
  files: List<ModelFile> = [],
  withdrawn: List<ModelFile> = [],
  unfinished: Map<Text, Unfinished> = Map(),   // by connection
  invalidates: Map<Text, List<Text>> = Map(),  // by process
  required: Set<Text> = Set(),
  releases: Map<(Text, Text), Text> = Map(),  // reasons, by piece and file
}

pub fn Model.uploads(self) -> Int { @files.size + @withdrawn.size }

pub fn Model.strip(self, id: Str) -> Strip {
  piece = @pieces[id]
  var strip = Strip(id, piece.cells)
  if piece.origin is some(origin) {
    parent = @strip(origin.parent)
    moved = match origin.shape {
      :stretched(factor) => parent.stretched(id, factor)
      :rewound => parent.rewound(id)
      :unmoved => parent
      :part(from, to) => parent.part(id, from, to)
    }

    strip = moved.without(@invalidates[origin.process])
  }

  for file in @files {
    if file.upload.piece == id { strip.paint(file.mark, file.upload.from, file.upload.to) }
  }

  strip
}

pub fn Model.files_of(self, id: Str) -> List<Text> {
  @strip(id).files(@uploads(), cells => @pieces[id].unit.times(cells))
}

pub fn Model.applying(self, id: Str) -> List<ModelFile> {
  strip = @strip(id)
  @files.filter(file => strip.cells.any(cell => cell.has(file.mark)))
}

pub fn Model.untested(self, id: Str) -> List<Text> {
  strip = @strip(id)
  @required.keys()
    .sorted()
    .flat_map(kind => { strip.untested(kind, cells => @pieces[id].unit.times(cells)) })
}

pub fn Model.failures(self, id: Str) -> List<Text> {
  var lines = List<Text>(), places = @files_of(id)
  for at, file in @applying(id) {
    if file.upload.verdict != "fail" { continue }
    release = @release_for(id, file.id).map(words => ", {words}") else ""
    lines.push("{file.id} {file.upload.kind}{places[at].trim_prefix(file.mark.name)}{release}")
  }

  lines
}

pub fn Model.is_held(self, id: Str) -> Bool {
  @applying(id).any(file => file.upload.verdict == "fail" and @release_for(id, file.id) is none)
}

fn Model.release_for(self, id: Str, file: Str) -> Text? {
  if @releases.get((copy id, copy file)) is some(reason) { return "{reason} on {id}" }
  @release_for(try @pieces[id].origin?.parent, file)
}

// The pieces' ids, in order.
pub fn Model.ids_where(self, is_wanted: fn(ModelPiece) -> Bool) -> List<Text> {
  @pieces.keys().filter(id => is_wanted(@pieces[id])).sorted()
}

// Says what becomes of an upload that ends now.
pub fn Model.outcome(self, ending: Unfinished) -> Outcome {
  if not @pieces.has(ending.upload.piece) { return :no_piece }
  if ending.has_lost_its_piece { return :piece_changed }
  same = @files.first_where(file => file.is_copy_of(ending.upload)) else return :stored
  if same.upload.verdict == ending.upload.verdict {
    :duplicate_of(same.id)
  } else {
    :differs_from(same)
  }
}

pub fn ModelFile.is_copy_of(self, upload: ModelUpload) -> Bool {
  as_sent = ModelUpload { ..@upload, verdict: upload.verdict }
  upload == as_sent or upload == ModelUpload { ..as_sent, name: @mark.name }
}

pub fn Model.store(edit self, id: Text, upload: ModelUpload) {
  mark = Mark { number: @uploads(), name: upload.name, kind: upload.kind }
  @files.push(ModelFile { id, upload, mark })
}

pub fn Model.withdraw(edit self, at: Int) {
  file = @files.remove(at)
  @releases.retain(((_, released), _) => released != file.id)
  @withdrawn.push(file)
}

// Each of the rest makes a change if the mill allows it, and returns whether it did.

pub fn Model.add(edit self, made: [(Text, ModelPiece)]) -> Bool {
  if made.any(((id, _)) => @pieces.has(id)) { return false }
  for (id, piece) in made { @pieces[id] = piece }
  true
}

pub fn Model.process(edit self, id: Str, made: [(Text, ModelPiece)]) -> Bool {
  @pieces[id].fate is :in_stock and @add(made) and @take_out(id, :processed)
}

pub fn Model.take_out(edit self, id: Str, fate: Fate) -> Bool {
  if @pieces[id].fate is not :in_stock { return false }
  @pieces[id].fate = fate
  true
}

pub fn Model.undo(edit self, id: Str) -> Bool {
  children = @ids_where(piece => piece.origin?.parent == id)
  if @pieces[id].fate is :in_stock or not @remove(children) { return false }
  @pieces[id].fate = :in_stock
  true
}

pub fn Model.remove(edit self, ids: [Text]) -> Bool {
  if ids.any(id => @pieces[id].fate is not :in_stock) { return false }
  if @files.any(file => ids.has(file.upload.piece)) { return false }
  @pieces.retain((id, _) => not ids.has(id))
  @releases.retain(((id, _), _) => not ids.has(id))
  for _, edit begun in @unfinished {
    if ids.has(begun.upload.piece) { begun.has_lost_its_piece = true }
  }

  true
}
