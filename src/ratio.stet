// What a Fraction means, for claims: the textbook's arithmetic, with nothing reduced. None of this
// is built into the program.
//
// The operations are opaque, so that proofs about positions use the laws below and don't multiply
// everything out.

pub spec data Ratio { top: Int, bottom: Int } where bottom > 0

pub spec fn Ratio.equals(self, other: Ratio) -> Bool {
  opaque
  @top * other.bottom == other.top * @bottom
}

pub spec fn Ratio.is_below(self, other: Ratio) -> Bool {
  opaque
  @top * other.bottom < other.top * @bottom
}

pub spec fn Ratio.plus(self, other: Ratio) -> Ratio {
  opaque
  Ratio { top: @top * other.bottom + other.top * @bottom, bottom: @bottom * other.bottom }
}

pub spec fn Ratio.minus(self, other: Ratio) -> Ratio {
  opaque
  Ratio { top: @top * other.bottom - other.top * @bottom, bottom: @bottom * other.bottom }
}

pub spec fn Ratio.times(self, other: Ratio) -> Ratio {
  opaque
  Ratio { top: @top * other.top, bottom: @bottom * other.bottom }
}

// Says that a / b is c / d, without dividing.
pub spec fn in_proportion(a: Ratio, b: Ratio, c: Ratio, d: Ratio) -> Bool {
  a.times(d).equals(c.times(b))
}

pub proof fn order_is_total(a: Ratio, b: Ratio) {
  about a.is_below(b)
  about a.equals(b)
  claim a.equals(b) == b.equals(a)
  claim a.equals(b) == not (a.is_below(b) or b.is_below(a))
  claim not (a.is_below(b) and b.is_below(a))
}

pub proof fn order_is_transitive(a: Ratio, b: Ratio, c: Ratio) {
  about a.is_below(b), a.is_below(c)
  claim if a.is_below(c) { a.is_below(b) or b.is_below(c) }
}

pub proof fn equality_is_transitive(a: Ratio, b: Ratio, c: Ratio) {
  require a.equals(b), b.equals(c)
  claim a.equals(c)
}

pub proof fn multiply_both_sides(a: Ratio, b: Ratio, factor: Ratio) {
  require a.equals(b)
  claim a.times(factor).equals(b.times(factor))
  claim factor.times(a).equals(factor.times(b))
}

pub proof fn subtracting_undoes_adding(sum: Ratio, a: Ratio, b: Ratio) {
  claim sum.equals(a.plus(b)) == b.equals(sum.minus(a))
}

pub proof fn sign_of_difference(a: Ratio, b: Ratio) {
  claim (a.minus(b).top > 0) == b.is_below(a)
  claim (a.minus(b).top < 0) == a.is_below(b)
}

pub proof fn replace_in_proportion(
  a: Ratio,
  b: Ratio,
  c: Ratio,
  d: Ratio,
  new_a: Ratio,
  new_b: Ratio,
) {
  require in_proportion(a, b, c, d), a.equals(new_a), b.equals(new_b)
  claim in_proportion(new_a, new_b, c, d)

  multiply_both_sides(b, new_b, c)
}

proof fn cancel(a: Ratio, b: Ratio, factor: Ratio) {
  require a.times(factor).equals(b.times(factor)), factor.top != 0
  claim a.equals(b)

  cancel_integer(a.top * b.bottom, b.top * a.bottom, factor.top * factor.bottom)
}

proof fn cancel_integer(a: Int, b: Int, factor: Int) {
  require a * factor == b * factor, factor != 0
  claim a == b
}

proof fn swap_factors(a: Ratio, b: Ratio, c: Ratio) {
  claim a.times(b).times(c) == a.times(c).times(b)
}

pub proof fn proportion_is_transitive(a: Ratio, b: Ratio, c: Ratio, d: Ratio, e: Ratio, f: Ratio) {
  require in_proportion(a, b, c, d), in_proportion(c, d, e, f), d.top != 0
  claim in_proportion(a, b, e, f)

  multiply_both_sides(a.times(d), c.times(b), f)
  multiply_both_sides(c.times(f), e.times(d), b)
  swap_factors(c, b, f)
  cancel(a.times(f), e.times(b), d)
}

pub proof fn proportion_has_one_answer(a: Ratio, b: Ratio, c: Ratio, other_c: Ratio, d: Ratio) {
  require in_proportion(a, b, c, d), in_proportion(a, b, other_c, d), b.top != 0
  claim c.equals(other_c)

  cancel(c, other_c, b)
}

pub proof fn remainders_are_in_proportion(a: Ratio, b: Ratio, c: Ratio, d: Ratio) {
  require in_proportion(a, b, c, d)
  claim in_proportion(b.minus(a), b, d.minus(c), d)
}

pub proof fn difference_ignores_origin(a: Ratio, b: Ratio, origin: Ratio) {
  claim a.minus(origin).minus(b.minus(origin)).equals(a.minus(b))
}

pub proof fn reverse_both_differences(a: Ratio, b: Ratio, end: Ratio, c: Ratio, d: Ratio) {
  require in_proportion(end.minus(a), end.minus(b), c, d)
  claim in_proportion(a.minus(end), b.minus(end), c, d)
}

pub proof fn sign_of_share(a: Ratio, b: Ratio, c: Ratio, d: Ratio) {
  require in_proportion(a, b, c, d), c.top > 0, d.top > 0
  claim (a.top > 0) == (b.top > 0) and (a.top < 0) == (b.top < 0)
}

pub proof fn signs_in_proportion(a: Ratio, b: Ratio, c: Ratio, d: Ratio) {
  require in_proportion(a, b, c, d), d.top > 0
  claim if b.top > 0 { (a.top > 0) == (c.top > 0) and (a.top < 0) == (c.top < 0) }
  claim if b.top < 0 { (a.top > 0) == (c.top < 0) and (a.top < 0) == (c.top > 0) }
}

// In the next two, each of `a` and `b` is the same share of `whole` as its twin is of `twin_whole`.
pub proof fn shares_are_in_proportion(
  a: Ratio,
  twin_a: Ratio,
  b: Ratio,
  twin_b: Ratio,
  whole: Ratio,
  twin_whole: Ratio,
) {
  require in_proportion(a, whole, twin_a, twin_whole), in_proportion(b, whole, twin_b, twin_whole)
  require twin_whole.top != 0
  claim in_proportion(a, b, twin_a, twin_b)

  proportion_is_transitive(a, twin_a, whole, twin_whole, b, twin_b)
}

pub proof fn subtract_shares(
  a: Ratio,
  twin_a: Ratio,
  b: Ratio,
  twin_b: Ratio,
  whole: Ratio,
  twin_whole: Ratio,
) {
  require in_proportion(a, whole, twin_a, twin_whole), in_proportion(b, whole, twin_b, twin_whole)
  claim in_proportion(a.minus(b), whole, twin_a.minus(twin_b), twin_whole)
}

pub proof fn subtract_equals(a: Ratio, same_a: Ratio, b: Ratio, same_b: Ratio) {
  require a.equals(same_a), b.equals(same_b)
  claim a.minus(b).equals(same_a.minus(same_b))
}
