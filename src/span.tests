fn span(from: Int, to: Int) -> Span { Span.between(Fraction(from), Fraction(to)) }

test "a length is clipped to the bounds, and is lost if it only touches them" {
  expect span(2, 8).clipped_to(span(5, 10)) == span(5, 8)
  expect span(0, 20).clipped_to(span(5, 10)) == span(5, 10)
  expect span(2, 5).clipped_to(span(5, 10)) is none
  expect span(10, 12).clipped_to(span(5, 10)) is none
}

test "a spot is kept even on the edge of the bounds" {
  at = each(0..15)
  expect (span(at, at).clipped_to(span(5, 10)) == span(at, at)) == (5 <= at <= 10)
}

test "gaps are whole and in order, however the covered spans overlap" {
  covered = [span(12, 20), span(3, 4), span(8, 8), span(2, 5), span(5, 6), span(2, 5)]
  expect span(0, 10).without(covered) == [span(0, 2), span(6, 10)]
  expect span(2, 6).without(covered).is_empty()
  expect span(0, 10).without([]) == [span(0, 10)]
}

test "a union joins lengths that meet, and a search of it returns no others" {
  union = Union([span(12, 20), span(3, 4), span(8, 8), span(2, 5), span(5, 6), span(9, 10)])
  expect union.near(span(0, 30)) == [span(2, 6), span(9, 10), span(12, 20)]
  expect union.near(span(6, 12)) == [span(9, 10)]
  expect union.near(span(13, 14)) == [span(12, 20)]
  expect union.near(each(span(0, 2), span(6, 9), span(20, 30))).is_empty()
  expect Union([]).near(span(0, 30)).is_empty()
}
