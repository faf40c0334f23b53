import json

fn reread(text: Str) -> Text? { Fraction.read(text).map(number => "{number}") }

test "whole numbers, decimals and fractions are read into lowest terms" {
  expect reread("12") == "12"
  expect reread("12.50") == "25/2"
  expect reread("50/4") == "25/2"
  expect reread("0/7") == "0"
  expect reread("-0") == "0"
  expect reread("-0.1") == "-1/10"
}

test "anything else is refused" {
  expect reread(
    each("", "-", "--1", "+1", " 1", "1/0", "1/-2", "1/2/3", "1.5/2", ".5", "5.", "1e3")
  ) is none

  expect reread("9".repeat(max_input_digits)) is not none
  expect reread("9".repeat(max_input_digits + 1)) is none
}

test "a JSON number is read without rounding" {
  numbers = json.decode<List<Fraction>>(`[0.1, 1.00000000000000000001, "1/3"]`)
  expect json.encode(numbers) == `["1/10","100000000000000000001/100000000000000000000","1/3"]`
}

data Sample { numerator: Int, denominator: Int } where denominator != 0

fn Sample.fraction(self) -> Fraction { Fraction(@numerator).divided_by(Fraction(@denominator)) }

test "equal values are ==, however they were reached" (first: Sample, second: Sample) {
  (a, b) = (first.fraction(), second.fraction())
  expect a.plus(b).minus(b) == a
  if b.sign() != 0 { expect a.divided_by(b).times(b) == a }
  expect Fraction.read("{a.times(b)}") == b.times(a)
}
