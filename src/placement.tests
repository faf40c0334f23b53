fn number(text: Str) -> Fraction { Fraction.read(text) else panic("not a number") }

test "a position follows rolling and rewinding" {
  coil = Placement.of_slab(number("9")).rolled_to(number("1000")).rewound()
  expect coil.from_slab(number("3")) == number("2000/3")
  expect coil.to_slab(number("0")) == number("9")
  expect coil.is_reversed() and not coil.rewound().is_reversed()
  expect coil.span_from_slab(Span { from: number("0"), to: number("0.9") })
    == Span { from: number("900"), to: number("1000") }
}
