// A stretch of steel between two positions.
import json { Json }
import ./fraction { Fraction }
import ./ratio { Ratio }

// If `from` and `to` are the same, it's a spot, such as where a picture was taken.
pub data Span { from: Fraction, to: Fraction } where not to.is_below(from)
pub Span is Json

// Leaving out `to` puts each position in just one of two spans that meet.
pub spec fn Span.holds(self, position: Ratio) -> Bool {
  not position.is_below(@from.value()) and position.is_below(@to.value())
}

// Unlike `holds`, this takes in both ends, so it also says where a spot is.
pub spec fn Span.reaches(self, position: Ratio) -> Bool {
  not position.is_below(@from.value()) and not @to.value().is_below(position)
}

pub fn Span.between(one: Fraction, other: Fraction) -> Span {
  if other.is_below(one) { Span { from: other, to: one } } else { Span { from: one, to: other } }
}

pub spec fn Span.has_length(self) -> Bool { @from.value().is_below(@to.value()) }

pub fn Span.is_spot(self) -> Bool {
  claim result == not @has_length()

  not @from.is_below(@to)
}

pub spec fn Span.surrounds(self, inner: Span) -> Bool {
  @reaches(inner.from.value()) and @reaches(inner.to.value())
}

pub fn Span.contains(self, inner: Span) -> Bool {
  claim result == @surrounds(inner)

  not inner.from.is_below(@from) and not @to.is_below(inner.to)
}

// Returns the shortest span that contains both.
pub fn Span.joined(self, other: Span) -> Span {
  claim result.surrounds(self) and result.surrounds(other)

  from = if other.from.is_below(@from) { other.from } else { @from }
  to = if @to.is_below(other.to) { other.to } else { @to }
  Span { from, to }
}

// A length has to share some length with `bounds`, but a spot may be right on their edge.
pub spec fn Span.meets(self, bounds: Span) -> Bool {
  (from, to) = (@from.value(), @to.value())
  (low, high) = (bounds.from.value(), bounds.to.value())
  if from.equals(to) { return not (from.is_below(low) or high.is_below(from)) }
  from.is_below(high) and low.is_below(to) and low.is_below(high)
}

// Returns the part that's inside `bounds`.
pub fn Span.clipped_to(self, bounds: Span) -> Span? {
  claim every position: Ratio {
    (result is some(part) and part.holds(position)) == (@holds(position) and bounds.holds(position))
  }

  claim if result is some(part) {
    every position: Ratio {
      part.reaches(position) == (@reaches(position) and bounds.reaches(position))
    }
  }

  claim if result is some(part) { part.has_length() == @has_length() }
  claim (result is not none) == @meets(bounds)
  claim if bounds.reaches(@from.value()) and bounds.reaches(@to.value()) { result == self }

  from = if @from.is_below(bounds.from) { bounds.from } else { @from }
  to = if bounds.to.is_below(@to) { bounds.to } else { @to }
  is_inside = if @is_spot() { not to.is_below(from) } else { from.is_below(to) }
  if is_inside { Span { from, to } } else { none }
}

pub spec fn any_holds(spans: [Span], position: Ratio) -> Bool {
  any span in spans { span.holds(position) }
}

// Returns the lengths of this span that are in none of `covered`, in order.
pub fn Span.without(self, covered: [Span]) -> List<Span> {
  claim every position: Ratio {
    any_holds(result, position) == (@holds(position) and not any_holds(covered, position))
  }

  claim every gap in result { gap.has_length() }

  lengths = in_order(lengths_among(covered))
  var gaps = List<Span>(), reached = copy @from
  for done, span in lengths {
    invariant not reached.value().is_below(@from.value())
    invariant every i in 0..done { not reached.value().is_below(lengths[i].to.value()) }
    invariant every position: Ratio {
      any_holds(gaps, position)
        == (position.is_below(reached.value())
          and @holds(position)
          and not any_holds(lengths, position))
    }

    if not span.from.is_below(@to) { break }
    if reached.is_below(span.from) { gaps.push(Span { from: reached, to: span.from }) }
    if reached.is_below(span.to) { reached = span.to }
  }

  if reached.is_below(@to) { gaps.push(Span { from: reached, to: @to }) }
  gaps
}

// The steel that's in any of some spans, kept so that a short stretch of it is quick to find.
pub type Union { lengths: List<Span> }
  claim are_apart(@lengths)

// Says that each span ends before the next begins.
spec fn are_apart(spans: [Span]) -> Bool {
  every j in 0..spans.size {
    every i in 0..j { spans[i].to.value().is_below(spans[j].from.value()) }
  }
}

pub spec fn Union.holds(self, position: Ratio) -> Bool { any_holds(@lengths, position) }

pub fn Union.size(self) -> Size { @lengths.size }

pub fn Union.new(spans: [Span]) -> Union {
  claim every position: Ratio { result.holds(position) == any_holds(spans, position) }

  sorted = in_order(lengths_among(spans))
  var lengths = List<Span>()
  for done, span in sorted {
    invariant are_apart(lengths)
    invariant every length in lengths {
      every later in done..sorted.size {
        not sorted[later].from.value().is_below(length.from.value())
      }
    }

    invariant every position: Ratio {
      any_holds(lengths, position) == any_holds(sorted[..done], position)
    }

    if lengths.last() is some(last) and not last.to.is_below(span.from) {
      if last.to.is_below(span.to) { lengths[lengths.size - 1] = Span { ..last, to: span.to } }
    } else {
      lengths.push(span)
    }
  }

  Union { lengths }
}

// Returns just the lengths that reach into `bounds`.
pub fn Union.near(self, bounds: Span) -> [Span] {
  claim every position: Ratio {
    if bounds.holds(position) { any_holds(result, position) == @holds(position) }
  }

  first = @count_ending_by(bounds.from)
  var end = first
  while end < @lengths.size and @lengths[end].from.is_below(bounds.to) { end += 1 }
  prove every i in end..@lengths.size { not @lengths[i].from.value().is_below(bounds.to.value()) }
  @lengths[first..end]
}

// A proof can't use `partition_point` here, since comparing fractions may run out of memory.
fn Union.count_ending_by(self, position: Fraction) -> Int {
  claim 0 <= result <= @lengths.size
  claim every i in 0..result { not position.value().is_below(@lengths[i].to.value()) }

  var low = 0, high = @lengths.size
  while low < high {
    invariant every i in 0..low { not position.value().is_below(@lengths[i].to.value()) }

    middle = (low + high) / 2
    if position.is_below(@lengths[middle].to) { high = middle } else { low = middle + 1 }
  }

  low
}

// A spot covers no length, so it mustn't split a gap in two.
fn lengths_among(spans: [Span]) -> List<Span> {
  claim every position: Ratio { any_holds(result, position) == any_holds(spans, position) }

  var lengths = List<Span>()
  for span in spans {
    if not span.is_spot() { lengths.push(span) }
  }

  lengths
}

spec fn is_in_order(spans: [Span], count: Int) -> Bool {
  every j in 0..min(count, spans.size) {
    every i in 0..j { not spans[j].from.value().is_below(spans[i].from.value()) }
  }
}

fn in_order(take spans: List<Span>) -> List<Span> {
  claim is_in_order(result, result.size)
  claim every position: Ratio {
    any_holds(result, position) == any_holds(old spans, position)
  }

  spans.sort_with((a, b) => a.from.is_below(b.from))

  // A sort's order is only known if its comparison can't run out of memory, and this one allocates.
  for at in 1..spans.size {
    if spans[at].from.is_below(spans[at - 1].from) { panic("the spans aren't sorted") }
  }

  spans
}
