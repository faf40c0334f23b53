// Where a piece lies on the slab that it came from.
//
// A position on the slab names the same steel forever. Rolling, rewinding and cutting all keep the
// map from a piece to its slab a straight line, so three numbers describe it after any history.
import ./fraction { Fraction }
import ./ratio { Ratio }
import ./span { Span }

part placement_proofs

pub type Length = Fraction where it.sign() > 0, "must be more than 0"

// The piece's position 0 is at `head` on the slab, and its position `length` is at `tail`.
pub data Placement { head: Fraction, tail: Fraction, length: Length }
  where head.is_below(tail) or tail.is_below(head)

// Two positions are the same steel if they're the same share of the way from head to tail.
pub spec fn Placement.is_same_steel(self, on_piece: Ratio, on_slab: Ratio) -> Bool {
  opaque
  ratio.in_proportion(@past_head(on_slab), @past_head(@tail.value()), on_piece, @length.value())
}

spec fn Placement.past_head(self, on_slab: Ratio) -> Ratio { on_slab.minus(@head.value()) }

pub fn Placement.of_slab(length: Length) -> Placement {
  claim every position: Ratio { result.is_same_steel(position, position) }

  Placement { head: Fraction(0), tail: length, length }
}

pub fn Placement.on_slab(self) -> Span {
  claim every steel: Ratio { result.holds(steel) == @holds(steel) }
  claim every steel: Ratio { result.reaches(steel) == @reaches(steel) }

  Span.between(@head, @tail)
}

// The piece's ends, in their order on the slab.
spec fn Placement.ends(self) -> (Ratio, Ratio) {
  if @runs_back() { (@tail.value(), @head.value()) } else { (@head.value(), @tail.value()) }
}

// Says that this steel is in the piece, or right at one of its ends.
pub spec fn Placement.reaches(self, steel: Ratio) -> Bool {
  (low, high) = @ends()
  not steel.is_below(low) and not high.is_below(steel)
}

// A length has to share some length with the piece, but a spot may be right at its end.
pub spec fn Placement.meets(self, on_slab: Span) -> Bool {
  ((low, high), from, to) = (@ends(), on_slab.from.value(), on_slab.to.value())
  if from.equals(to) { @reaches(from) } else { from.is_below(high) and low.is_below(to) }
}

pub spec fn Placement.runs_back(self) -> Bool { @tail.value().is_below(@head.value()) }

pub fn Placement.is_reversed(self) -> Bool {
  claim result == @runs_back()

  @tail.is_below(@head)
}

// The steel that a piece has is just what lies from its position 0 to its length.
pub proof fn steel_is_between_the_ends(piece: Placement, position: Ratio, steel: Ratio) {
  require piece.is_same_steel(position, steel)
  claim piece.reaches(steel) == (position.top >= 0 and not piece.length.value().is_below(position))

  zero = Ratio { top: 0, bottom: 1 }
  order_is_kept(piece, position, steel, zero, piece.head.value())
  order_is_kept(piece, position, steel, piece.length.value(), piece.tail.value())
}

pub fn Placement.to_slab(self, on_piece: Fraction) -> Fraction {
  claim @is_same_steel(on_piece.value(), result.value())

  whole = @tail.minus(@head)
  along = on_piece.rescaled(@length, whole)
  on_slab = @head.plus(along)
  proof ratio.subtracting_undoes_adding(on_slab.value(), @head.value(), along.value())
  proof same_share(self, on_piece.value(), on_slab.value(), along.value(), whole.value())
  on_slab
}

pub fn Placement.from_slab(self, on_slab: Fraction) -> Fraction {
  claim @is_same_steel(result.value(), on_slab.value())

  whole = @tail.minus(@head)
  along = on_slab.minus(@head)
  on_piece = along.rescaled(whole, @length)
  proof same_share(self, on_piece.value(), on_slab.value(), along.value(), whole.value())
  on_piece
}

pub proof fn mapping_back_is_exact(
  piece: Placement,
  position: Fraction,
  steel: Fraction,
  back: Fraction,
) {
  require piece.to_slab(position) == steel, piece.from_slab(steel) == back
  claim back.value().equals(position.value())

  steel_is_in_one_place(piece, back.value(), position.value(), steel.value())
}

// `Span.holds` for positions on this piece. It leaves out the end that's further along the slab.
pub spec fn Placement.is_between(self, position: Ratio, from: Fraction, to: Fraction) -> Bool {
  if @runs_back() {
    from.value().is_below(position) and not to.value().is_below(position)
  } else {
    not position.is_below(from.value()) and position.is_below(to.value())
  }
}

// Says that a span on the piece and one on the slab are exactly the same steel.
pub spec fn Placement.is_same_span(self, on_piece: Span, on_slab: Span) -> Bool {
  every position: Ratio, steel: Ratio {
    if @is_same_steel(position, steel) {
      on_piece.reaches(position) == on_slab.reaches(steel)
        and @is_between(position, on_piece.from, on_piece.to) == on_slab.holds(steel)
    }
  }
}

pub fn Placement.span_to_slab(self, span: Span) -> Span {
  claim @is_same_span(span, result) and result.has_length() == span.has_length()
  claim if span.from.value().top >= 0 and not @length.value().is_below(span.to.value()) {
    @reaches(result.from.value()) and @reaches(result.to.value())
  }

  (from, to) = (@to_slab(span.from), @to_slab(span.to))
  proof steel_is_between_the_ends(self, span.from.value(), from.value())
  proof steel_is_between_the_ends(self, span.to.value(), to.value())
  proof all_order_is_kept(self, span.from.value(), from.value())
  proof all_order_is_kept(self, span.to.value(), to.value())
  Span.between(from, to)
}

pub fn Placement.span_from_slab(self, span: Span) -> Span {
  claim @is_same_span(result, span) and result.has_length() == span.has_length()

  (from, to) = (@from_slab(span.from), @from_slab(span.to))
  proof all_order_is_kept(self, from.value(), span.from.value())
  proof all_order_is_kept(self, to.value(), span.to.value())
  Span.between(from, to)
}

// Says that each position has grown by the same factor as the length.
pub spec fn Placement.is_rolled_from(self, piece: Placement) -> Bool {
  every before: Ratio, after: Ratio, steel: Ratio {
    if piece.is_same_steel(before, steel)
        and ratio.in_proportion(before, piece.length.value(), after, @length.value()) {
      @is_same_steel(after, steel)
    }
  }
}

pub fn Placement.rolled_to(self, length: Length) -> Placement {
  claim result.length == length and result.is_rolled_from(self)
  claim every steel: Ratio { result.holds(steel) == @holds(steel) }

  longer = Placement { ..self, length }
  prove every before: Ratio, after: Ratio, steel: Ratio {
    if @is_same_steel(before, steel)
        and ratio.in_proportion(before, @length.value(), after, length.value()) {
      longer.is_same_steel(after, steel)
    }
  } by {
    stretching(self, length, before, after, steel)
  }

  longer
}

// Says that each position is now measured from the other end.
pub spec fn Placement.is_rewound_from(self, piece: Placement) -> Bool {
  @length == piece.length and every before: Ratio, steel: Ratio {
    if piece.is_same_steel(before, steel) { @is_same_steel(@length.value().minus(before), steel) }
  }
}

pub fn Placement.rewound(self) -> Placement {
  claim result.is_rewound_from(self)
  claim every steel: Ratio { result.holds(steel) == @holds(steel) }

  turned = Placement { head: @tail, tail: @head, length: @length }
  prove every before: Ratio, steel: Ratio {
    if @is_same_steel(before, steel) { turned.is_same_steel(@length.value().minus(before), steel) }
  } by {
    reversing(self, before, steel)
  }

  turned
}

// How many of these pieces have the steel that's at this position on their slab.
pub spec fn copies(pieces: [Placement], steel: Ratio) -> Int {
  pieces.count(piece => piece.holds(steel))
}

pub spec fn Placement.holds(self, steel: Ratio) -> Bool {
  opaque
  steel.is_below(@head.value()) != steel.is_below(@tail.value())
}

// What a position becomes once these lengths have been cut off in front of it.
spec fn after_removing(position: Ratio, lengths: [Length]) -> Ratio {
  last = lengths.last() else return position
  after_removing(position, lengths[..lengths.size - 1]).minus(last.value())
}

// Says that `part` has the whole's positions, less the lengths that were cut off in front of it.
spec fn keeps_positions(whole: Placement, part: Placement, in_front: [Length]) -> Bool {
  every before: Ratio, steel: Ratio {
    if whole.is_same_steel(before, steel) {
      part.is_same_steel(after_removing(before, in_front), steel)
    }
  }
}

// Says that the parts have all of this piece's steel, each length once, and no other.
pub spec fn Placement.is_shared_among(self, parts: [Placement]) -> Bool {
  every steel: Ratio {
    copies(parts, steel) == if @holds(steel) { 1 } else { 0 }
  }
}

pub spec fn Placement.lies_within(self, steel: Span) -> Bool {
  (low, high) = @ends()
  not low.is_below(steel.from.value()) and not steel.to.value().is_below(high)
}

pub spec fn Placement.contains(self, part: Placement) -> Bool {
  @reaches(part.head.value()) and @reaches(part.tail.value())
}

// Says that this piece ends before `later` begins, going along the slab or back along it. Either
// piece may itself run either way.
pub spec fn Placement.precedes(self, later: Placement, going_back: Bool) -> Bool {
  ((low, high), (later_low, later_high)) = (@ends(), later.ends())
  not if going_back { low.is_below(later_high) } else { later_low.is_below(high) }
}

// Says that the parts are inside this piece, all run the same way, and are in order that way.
pub spec fn Placement.is_laid_out_as(self, parts: [Placement]) -> Bool {
  every j in 0..parts.size {
    @contains(parts[j])
      and parts[j].runs_back() == parts[0].runs_back()
      and every i in 0..j { parts[i].precedes(parts[j], parts[0].runs_back()) }
  }
}

// Says that the lengths add up to this piece's, and that the parts are those lengths of it in turn.
pub spec fn Placement.is_cut_into(self, parts: [Placement], lengths: [Length]) -> Bool {
  after_removing(@length.value(), lengths).top == 0
    and parts.size == lengths.size
    and every i in 0..parts.size {
      parts[i].length == lengths[i] and keeps_positions(self, parts[i], lengths[..i])
    }
}

pub type CutError = wrong_total | too_precise

// Cuts the piece into these lengths, starting from its head. They have to add up to its own.
pub fn Placement.cut(self, lengths: [Length]) -> List<Placement> {
  claim if succeeds { @is_shared_among(result) and @is_cut_into(result, lengths) }
  claim if succeeds { @is_laid_out_as(result) }

  last = lengths.last() else fail CutError.wrong_total
  var parts = List<Placement>(), rest = copy self
  for done in 0..lengths.size - 1 {
    invariant parts.size == done and keeps_positions(self, rest, lengths[..done])
    invariant rest.length.value().equals(after_removing(@length.value(), lengths[..done]))
    invariant every i in 0..done {
      parts[i].length == lengths[i] and keeps_positions(self, parts[i], lengths[..i])
    }

    invariant @is_laid_out_as(parts) and @contains(rest) and rest.runs_back() == @runs_back()
    invariant every part in parts {
      part.runs_back() == @runs_back() and part.precedes(rest, @runs_back())
    }

    invariant every steel: Ratio {
      copies(parts, steel) + (if rest.holds(steel) { 1 } else { 0 })
        == if @holds(steel) { 1 } else { 0 }
    }

    if not lengths[done].is_below(rest.length) { fail CutError.wrong_total }
    (front, back) = rest.split(lengths[done])
    proof one_more_part(self, rest, front, back, lengths, done)

    // Fractions can grow with each part, so this can't wait until the end.
    if not (front.is_storable() and back.is_storable()) { fail CutError.too_precise }
    proof one_more_copy(parts, front)
    parts.push(front)
    rest = back
  }

  if rest.length != last { fail CutError.wrong_total }
  proof one_more_copy(parts, rest)
  parts.push(rest)
  parts
}

fn Placement.split(self, at: Length) -> (Placement, Placement) {
  require at.is_below(@length)
  claim result.0.length == at and result.1.length.value().equals(@length.value().minus(at.value()))
  claim every steel: Ratio {
    @holds(steel) == (result.0.holds(steel) or result.1.holds(steel))
      and not (result.0.holds(steel) and result.1.holds(steel))
  }

  claim every before: Ratio, steel: Ratio {
    if @is_same_steel(before, steel) {
      result.0.is_same_steel(before, steel)
        and result.1.is_same_steel(before.minus(at.value()), steel)
    }
  }

  claim @contains(result.0) and @contains(result.1) and result.0.precedes(result.1, @runs_back())
  claim result.0.runs_back() == @runs_back() and result.1.runs_back() == @runs_back()

  middle = @to_slab(at)
  proof cut_is_between_the_ends(self, at.value(), middle.value())
  front = Placement { head: @head, tail: middle, length: at }
  back = Placement { head: middle, tail: @tail, length: @length.minus(at) }
  prove every before: Ratio, steel: Ratio {
    if @is_same_steel(before, steel) {
      front.is_same_steel(before, steel) and back.is_same_steel(before.minus(at.value()), steel)
    }
  } by {
    splitting(self, front, back, before, steel)
  }

  (front, back)
}

pub fn Placement.is_storable(self) -> Bool {
  @head.is_storable() and @tail.is_storable() and @length.is_storable()
}
