// A slow model of the whole mill. It keeps what was done, and paints each piece afresh by doing it
// all again. Positions are counted in cells, and only become fractions when they're written out.
import ./model { Mark, Strip }

// The length of one of a piece's cells.
pub data Unit { top: Int, bottom: Int }

pub fn Unit.times(self, cells: Int) -> Text {
  factor = (@top * cells).gcd(@bottom)
  (top, bottom) = (@top * cells / factor, @bottom / factor)
  if bottom == 1 { "{top}" } else { "{top}/{bottom}" }
}

pub type Shape = stretched(Int) | rewound | unmoved | part(Int, Int)
pub data Origin { parent: Text, process: Text, shape: Shape }
pub type Fate = in_stock | processed | scrapped | delivered(Text)
pub data ModelPiece { origin: Origin?, cells: Int, unit: Unit, fate: Fate = :in_stock }

// A file's name is its number.
pub data ModelFile { id: Text, piece: Text, mark: Mark, from: Int, to: Int }

pub data Model {
  pieces: Map<Text, ModelPiece> = Map(),
  files: List<ModelFile> = [],
  withdrawn: List<ModelFile> = [],
  invalidates: Map<Text, List<Text>> = Map(),  // by process
  required: Set<Text> = Set(),
}

pub fn Model.uploads(self) -> Int { @files.size + @withdrawn.size }

pub fn Model.strip(self, id: Str) -> Strip {
  piece = @pieces[id]
  var strip = Strip(id, piece.cells)
  if piece.origin is some(origin) {
    parent = @strip(origin.parent)
    moved = match origin.shape {
      :stretched(factor) => parent.stretched(id, factor)
      :rewound => parent.rewound(id)
      :unmoved => parent
      :part(from, to) => parent.part(id, from, to)
    }

    strip = moved.without(@invalidates[origin.process])
  }

  for file in @files {
    if file.piece == id { strip.paint(file.mark, file.from, file.to) }
  }

  strip
}

pub fn Model.files_of(self, id: Str) -> List<Text> {
  @strip(id).files(@uploads(), cells => @pieces[id].unit.times(cells))
}

pub fn Model.applying(self, id: Str) -> List<ModelFile> {
  strip = @strip(id)
  @files.filter(file => strip.cells.any(cell => cell.has(file.mark)))
}

pub fn Model.untested(self, id: Str) -> List<Text> {
  strip = @strip(id)
  @required.keys()
    .sorted()
    .flat_map(kind => { strip.untested(kind, cells => @pieces[id].unit.times(cells)) })
}

// The pieces' ids, in order.
pub fn Model.ids_where(self, is_wanted: fn(ModelPiece) -> Bool) -> List<Text> {
  @pieces.keys().filter(id => is_wanted(@pieces[id])).sorted()
}

// Each of the rest makes a change if the mill allows it, and returns whether it did.

pub fn Model.add(edit self, made: [(Text, ModelPiece)]) -> Bool {
  if made.any(((id, _)) => @pieces.has(id)) { return false }
  for (id, piece) in made { @pieces[id] = piece }
  true
}

pub fn Model.process(edit self, id: Str, made: [(Text, ModelPiece)]) -> Bool {
  @pieces[id].fate is :in_stock and @add(made) and @take_out(id, :processed)
}

pub fn Model.take_out(edit self, id: Str, fate: Fate) -> Bool {
  if @pieces[id].fate is not :in_stock { return false }
  @pieces[id].fate = fate
  true
}

pub fn Model.undo(edit self, id: Str) -> Bool {
  children = @ids_where(piece => piece.origin?.parent == id)
  if @pieces[id].fate is :in_stock or not @remove(children) { return false }
  @pieces[id].fate = :in_stock
  true
}

pub fn Model.remove(edit self, ids: [Text]) -> Bool {
  if ids.any(id => @pieces[id].fate is not :in_stock) { return false }
  if @files.any(file => ids.has(file.piece)) { return false }
  @pieces.retain((id, _) => not ids.has(id))
  true
}
