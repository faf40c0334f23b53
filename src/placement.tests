fn number(text: Str) -> Fraction { Fraction.read(text) else panic("not a number") }

test "a position follows rolling and rewinding" {
  coil = Placement.of_slab(number("9")).rolled_to(number("1000")).rewound()
  expect coil.from_slab(number("3")) == number("2000/3")
  expect coil.to_slab(number("0")) == number("9")
  expect coil.is_reversed() and not coil.rewound().is_reversed()
  expect coil.span_from_slab(Span { from: number("0"), to: number("0.9") })
    == Span { from: number("900"), to: number("1000") }
}

fn lengths(texts: [Str]) -> List<Length> { texts.map(text => Length(number(text))) }

test "a rewound coil is cut from its new head" {
  coil = Placement.of_slab(number("10")).rolled_to(number("300")).rewound()
  parts = coil.cut(lengths(["100", "100", "100"]))
  expect parts.map(part => "{part.head} to {part.tail}")
    == ["10 to 20/3", "20/3 to 10/3", "10/3 to 0"]
  expect parts[1].from_slab(number("5")) == number("50")
}

test "a cut has to use exactly the whole length" {
  slab = Placement.of_slab(number("1"))
  expect slab.cut(lengths(["1/3", "1/3", "1/3"])).size == 3
  expect slab.cut(lengths(["1/3", "1/3", "0.33333333333333333333"])) fails :wrong_total
  expect slab.cut(lengths(["1/3", "1/3", "0.33333333333333333334"])) fails :wrong_total
  expect slab.cut(lengths(["1", "1"])) fails :wrong_total
  expect slab.cut([]) fails :wrong_total
}

test "any lengths that add up can be cut" (first: (u8, u8), others: List<(u8, u8)>) {
  wanted = ([first].list() + others).map(
    ((top, bottom)) => Length(number("{Int(top) + 1}/{Int(bottom) + 1}"))
  )
  var total = Fraction(0)
  for length in wanted { total = total.plus(length) }
  expect Placement.of_slab(number("7")).rolled_to(total).cut(wanted).size == wanted.size
}

test "a cut that would be too precise to store is refused, and not rounded" {
  zeros = "0".repeat(200)
  expect Placement.of_slab(number("1"))
    .cut(lengths(["1/1{zeros}", "0.{"9".repeat(200)}"])) fails :too_precise
}
