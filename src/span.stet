// A stretch of steel between two positions.
import json { Json }
import ./fraction { Fraction }
import ./ratio { Ratio }

// If `from` and `to` are the same, it's a spot, such as where a picture was taken.
pub data Span { from: Fraction, to: Fraction } where not to.is_below(from)
pub Span is Json

// Leaving out `to` puts each position in just one of two spans that meet.
pub spec fn Span.holds(self, position: Ratio) -> Bool {
  not position.is_below(@from.value()) and position.is_below(@to.value())
}

pub fn Span.between(one: Fraction, other: Fraction) -> Span {
  if other.is_below(one) { Span { from: other, to: one } } else { Span { from: one, to: other } }
}

pub fn Span.is_spot(self) -> Bool { not @from.is_below(@to) }

// A length has to share some length with `bounds`, but a spot may be right on their edge.
pub spec fn Span.meets(self, bounds: Span) -> Bool {
  (from, to) = (@from.value(), @to.value())
  (low, high) = (bounds.from.value(), bounds.to.value())
  if from.equals(to) { return not (from.is_below(low) or high.is_below(from)) }
  from.is_below(high) and low.is_below(to) and low.is_below(high)
}

// Returns the part that's inside `bounds`.
pub fn Span.clipped_to(self, bounds: Span) -> Span? {
  claim every position: Ratio {
    (result is some(part) and part.holds(position)) == (@holds(position) and bounds.holds(position))
  }

  claim if result is some(part) { part.is_spot() == @is_spot() }
  claim (result is not none) == @meets(bounds)

  from = if @from.is_below(bounds.from) { bounds.from } else { @from }
  to = if bounds.to.is_below(@to) { bounds.to } else { @to }
  is_inside = if @is_spot() { not to.is_below(from) } else { from.is_below(to) }
  if is_inside { Span { from, to } } else { none }
}
