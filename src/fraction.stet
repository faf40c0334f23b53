// Exact fractions of any size.
import big { Integer, Nat }
import ./ratio { Ratio }

// These bound the work of a request. A position that's sent out is worked out from five stored
// fractions, so it's always short enough to be sent back.
const max_stored_bits = 664  // just under 200 digits
const max_input_digits = 1_100

// Always in lowest terms, so `==` compares values.
pub type Fraction { numerator: Integer, denominator: Integer }
  where not denominator.negative, not denominator.is_zero()

Fraction is Equal

pub spec fn Fraction.value(self) -> Ratio {
  Ratio { top: @numerator.value(), bottom: @denominator.value() }
}

pub fn Fraction.new(whole: Int) -> Fraction {
  claim result.value().top == whole and result.value().bottom == 1

  Fraction { numerator: Integer.from_int(whole), denominator: Integer.from_int(1) }
}

fn reduced(numerator: Integer, denominator: Integer) -> Fraction {
  require not denominator.is_zero()
  claim result.value().top * denominator.value() == numerator.value() * result.value().bottom

  // Giving this the denominator's sign leaves the new denominator positive.
  factor = Integer.from_sign_and_magnitude(
    denominator.negative,
    numerator.magnitude.gcd(denominator.magnitude),
  )

  Fraction {
    numerator: divide_exactly(numerator, factor),
    denominator: divide_exactly(denominator, factor),
  }
}

fn divide_exactly(number: Integer, factor: Integer) -> Integer {
  claim result.value() * factor.value() == number.value()

  division = number.div_rem_truncated(factor) else panic("a common factor is zero")
  if not division.remainder.is_zero() { panic("a common factor leaves a remainder") }
  division.quotient
}

pub fn Fraction.plus(self, other: Fraction) -> Fraction {
  claim result.value().equals(@value().plus(other.value()))

  sum = @numerator.mul(other.denominator).add(other.numerator.mul(@denominator))
  reduced(sum, @denominator.mul(other.denominator))
}

pub fn Fraction.minus(self, other: Fraction) -> Fraction {
  claim result.value().equals(@value().minus(other.value()))

  difference = @numerator.mul(other.denominator).sub(other.numerator.mul(@denominator))
  reduced(difference, @denominator.mul(other.denominator))
}

pub fn Fraction.times(self, other: Fraction) -> Fraction {
  claim result.value().equals(@value().times(other.value()))

  reduced(@numerator.mul(other.numerator), @denominator.mul(other.denominator))
}

pub fn Fraction.divided_by(self, divisor: Fraction) -> Fraction {
  require divisor.sign() != 0
  claim result.value().times(divisor.value()).equals(@value())

  reduced(@numerator.mul(divisor.denominator), @denominator.mul(divisor.numerator))
}

// Returns the number that's the same share of `new_whole` as this is of `whole`.
pub fn Fraction.rescaled(self, whole: Fraction, new_whole: Fraction) -> Fraction {
  require whole.sign() != 0
  claim ratio.in_proportion(result.value(), new_whole.value(), @value(), whole.value())

  @times(new_whole).divided_by(whole)
}

pub fn Fraction.sign(self) -> Int {
  claim result == @value().top.sign()

  @numerator.sign()
}

pub fn Fraction.is_below(self, other: Fraction) -> Bool {
  claim result == @value().is_below(other.value())

  @numerator.mul(other.denominator).compare(other.numerator.mul(@denominator)) < 0
}

pub fn Fraction.is_over_half_of(self, whole: Fraction) -> Bool {
  @numerator.mul(whole.denominator).mul_int(2).compare(whole.numerator.mul(@denominator)) > 0
}

pub fn Fraction.is_storable(self) -> Bool {
  max(@numerator.magnitude.bit_length(), @denominator.magnitude.bit_length()) <= max_stored_bits
}

pub Fraction is Shown {
  fn text(self) -> Text {
    if @denominator.to_int() == 1 { "{@numerator}" } else { "{@numerator}/{@denominator}" }
  }
}

pub Fraction is FromText {
  is_number = true
  misfit = "must be a number such as 12, 12.5 or 25/2"
  fn read(text: Str) -> Fraction? {
    unsigned = text.strip_prefix("-") else return read_unsigned(text)
    Fraction(0).minus(try read_unsigned(unsigned))
  }
}

fn read_unsigned(text: Str) -> Fraction? {
  if text.cut('/') is (above, some(below)) {
    denominator = try read_digits(below)
    if denominator.is_zero() { return none }
    return reduced(try read_digits(above), denominator)
  }

  if text.cut('.') is (whole, some(places)) {
    if whole.is_empty() or places.is_empty() { return none }
    numerator = try read_digits("{whole}{places}")
    return reduced(numerator, Integer.from_int(10).pow(places.size))
  }

  reduced(try read_digits(text), Integer.from_int(1))
}

fn read_digits(text: Str) -> Integer? {
  (try Nat.parse_decimal(text, max_input_digits)).to_integer()
}
