// A slow model of a piece, written from the spec's words. It has no fractions and knows nothing of
// slabs: each file is painted on the steel, and the paint moves with it.

// Files are numbered in the order that they were stored.
pub data Mark { number: Int, name: Text, kind: Text }

// Cell 2n is the spot at position n, and cell 2n + 1 is the length from n to n + 1.
pub data Strip { id: Text, cells: List<List<Mark>> }

pub fn Strip.new(id: Str, length: Int) -> Strip {
  Strip { id, cells: List.filled(2 * length + 1, List<Mark>()) }
}

pub fn Strip.length(self) -> Int { @cells.size / 2 }

pub fn Strip.paint(edit self, mark: Mark, from: Int, to: Int) {
  if from == to { @cells[2 * from].push(mark) }
  for at in from..to { @cells[2 * at + 1].push(mark) }
}

pub fn Strip.stretched(self, id: Str, factor: Int) -> Strip {
  var longer = Strip(id, @length() * factor)
  for at in 0..=@length() { longer.cells[2 * at * factor] = @cells[2 * at] }
  for at in 0..longer.length() { longer.cells[2 * at + 1] = @cells[2 * (at / factor) + 1] }
  longer
}

pub fn Strip.rewound(self, id: Str) -> Strip { Strip { id, cells: @cells.reversed() } }

pub fn Strip.without(self, kinds: [Text]) -> Strip {
  Strip { id: @id, cells: @cells.map(cell => cell.filter(mark => not kinds.has(mark.kind))) }
}

pub fn Strip.annealed(self, id: Str) -> Strip { Strip { ..@without(["tensile"]), id } }

pub fn Strip.part(self, id: Str, from: Int, to: Int) -> Strip {
  Strip { id, cells: copy @cells[2 * from..2 * to + 1] }
}

// Here and below, `position` writes out the position that's so many cells from the head.
pub fn Strip.files(self, count: Int, position: fn(Int) -> Text) -> List<Text> {
  var lines = List<Text>()
  for number in 0..count {
    is_painted = @cells.map(cell => cell.any(mark => mark.number == number))
    first = is_painted.find(true) else continue
    last = is_painted.find_last_where(it => it) else continue
    mark = @cells[first].first_where(it => it.number == number) else continue
    lines.push("{mark.name} {position(first / 2)}..{position((last + 1) / 2)}")
  }

  lines
}

pub fn Strip.untested(self, kind: Str, position: fn(Int) -> Text) -> List<Text> {
  var lines = List<Text>(), start = 0
  for at in 0..=@length() {
    if at == @length() or @cells[2 * at + 1].any(mark => mark.kind == kind) {
      if start < at { lines.push("{kind} {position(start)}..{position(at)}") }
      start = at + 1
    }
  }

  lines
}
