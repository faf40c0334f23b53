// Where a piece lies on the slab that it came from.
//
// A position on the slab names the same steel forever. Rolling, rewinding and cutting all keep the
// map from a piece to its slab a straight line, so three numbers describe it after any history.
import ./fraction { Fraction }
import ./ratio { Ratio }
import ./span { Span }

part placement_proofs

pub type Length = Fraction where it.sign() > 0, "must be more than 0"

// The piece's position 0 is at `head` on the slab, and its position `length` is at `tail`.
pub data Placement { head: Fraction, tail: Fraction, length: Length }
  where head.is_below(tail) or tail.is_below(head)

// Two positions are the same steel if they're the same share of the way from head to tail.
pub spec fn Placement.is_same_steel(self, on_piece: Ratio, on_slab: Ratio) -> Bool {
  ratio.in_proportion(@past_head(on_slab), @past_head(@tail.value()), on_piece, @length.value())
}

spec fn Placement.past_head(self, on_slab: Ratio) -> Ratio { on_slab.minus(@head.value()) }

pub fn Placement.of_slab(length: Length) -> Placement {
  claim every position: Ratio { result.is_same_steel(position, position) }

  Placement { head: Fraction(0), tail: length, length }
}

pub fn Placement.on_slab(self) -> Span { Span.between(@head, @tail) }

pub fn Placement.is_reversed(self) -> Bool { @tail.is_below(@head) }

pub fn Placement.to_slab(self, on_piece: Fraction) -> Fraction {
  claim @is_same_steel(on_piece.value(), result.value())

  whole = @tail.minus(@head)
  along = on_piece.rescaled(@length, whole)
  on_slab = @head.plus(along)
  proof ratio.subtracting_undoes_adding(on_slab.value(), @head.value(), along.value())
  proof same_share(self, on_piece.value(), on_slab.value(), along.value(), whole.value())
  on_slab
}

pub fn Placement.from_slab(self, on_slab: Fraction) -> Fraction {
  claim @is_same_steel(result.value(), on_slab.value())

  whole = @tail.minus(@head)
  along = on_slab.minus(@head)
  on_piece = along.rescaled(whole, @length)
  proof same_share(self, on_piece.value(), on_slab.value(), along.value(), whole.value())
  on_piece
}

pub proof fn mapping_back_is_exact(
  piece: Placement,
  position: Fraction,
  steel: Fraction,
  back: Fraction,
) {
  require piece.to_slab(position) == steel, piece.from_slab(steel) == back
  claim back.value().equals(position.value())

  steel_is_in_one_place(piece, back.value(), position.value(), steel.value())
}

pub fn Placement.span_to_slab(self, span: Span) -> Span {
  Span.between(@to_slab(span.from), @to_slab(span.to))
}

pub fn Placement.span_from_slab(self, span: Span) -> Span {
  Span.between(@from_slab(span.from), @from_slab(span.to))
}

pub fn Placement.rolled_to(self, length: Length) -> Placement {
  // Each position grows by the same factor as the length.
  claim result.length == length
  claim every before: Ratio, after: Ratio, steel: Ratio {
    if @is_same_steel(before, steel)
        and ratio.in_proportion(before, @length.value(), after, length.value()) {
      result.is_same_steel(after, steel)
    }
  } by {
    stretching(self, length, before, after, steel)
  }

  Placement { ..self, length }
}

pub fn Placement.rewound(self) -> Placement {
  // Each position is now measured from the other end.
  claim result.length == @length
  claim every before: Ratio, steel: Ratio {
    if @is_same_steel(before, steel) { result.is_same_steel(@length.value().minus(before), steel) }
  } by {
    reversing(self, before, steel)
  }

  Placement { head: @tail, tail: @head, length: @length }
}
