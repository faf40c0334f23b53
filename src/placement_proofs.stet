// The lemmas behind placement.stet's claims.
part of placement

proof fn same_share(piece: Placement, on_piece: Ratio, on_slab: Ratio, along: Ratio, whole: Ratio) {
  require along.equals(piece.past_head(on_slab)), whole.equals(piece.past_head(piece.tail.value()))
  require ratio.in_proportion(along, whole, on_piece, piece.length.value())
  claim piece.is_same_steel(on_piece, on_slab)

  (exact_along, exact_whole) = (piece.past_head(on_slab), piece.past_head(piece.tail.value()))
  ratio.replace_in_proportion(
    along,
    whole,
    on_piece,
    piece.length.value(),
    exact_along,
    exact_whole,
  )
}

proof fn steel_is_in_one_place(piece: Placement, one: Ratio, other: Ratio, steel: Ratio) {
  require piece.is_same_steel(one, steel), piece.is_same_steel(other, steel)
  claim one.equals(other)

  whole = piece.past_head(piece.tail.value())
  ratio.proportion_has_one_answer(piece.past_head(steel), whole, one, other, piece.length.value())
}

// Says that one position comes before another just when its steel does, going from head to tail.
spec fn in_same_order(
  piece: Placement,
  a: Ratio,
  steel_a: Ratio,
  b: Ratio,
  steel_b: Ratio,
) -> Bool {
  if piece.runs_back() {
    a.is_below(b) == steel_b.is_below(steel_a) and b.is_below(a) == steel_a.is_below(steel_b)
  } else {
    a.is_below(b) == steel_a.is_below(steel_b) and b.is_below(a) == steel_b.is_below(steel_a)
  }
}

proof fn order_is_kept(piece: Placement, a: Ratio, steel_a: Ratio, b: Ratio, steel_b: Ratio) {
  require piece.is_same_steel(a, steel_a), piece.is_same_steel(b, steel_b)
  claim in_same_order(piece, a, steel_a, b, steel_b)

  (head, tail, length) = (piece.head.value(), piece.tail.value(), piece.length.value())
  (to_a, to_b, whole) = (steel_a.minus(head), steel_b.minus(head), tail.minus(head))
  apart = steel_a.minus(steel_b)
  ratio.subtract_shares(to_a, a, to_b, b, whole, length)
  ratio.replace_in_proportion(to_a.minus(to_b), whole, a.minus(b), length, apart, whole)
  ratio.signs_in_proportion(apart, whole, a.minus(b), length)
}

proof fn all_order_is_kept(piece: Placement, a: Ratio, steel_a: Ratio) {
  require piece.is_same_steel(a, steel_a)
  claim every b: Ratio, steel_b: Ratio {
    if piece.is_same_steel(b, steel_b) { in_same_order(piece, a, steel_a, b, steel_b) }
  } by {
    order_is_kept(piece, a, steel_a, b, steel_b)
  }
}

proof fn stretching(piece: Placement, length: Length, before: Ratio, after: Ratio, steel: Ratio) {
  spec is_stretched = ratio.in_proportion(before, piece.length.value(), after, length.value())
  claim if piece.is_same_steel(before, steel) and is_stretched {
    Placement { ..piece, length }.is_same_steel(after, steel)
  }

  if not (piece.is_same_steel(before, steel) and is_stretched) { return }
  (along, whole) = (piece.past_head(steel), piece.past_head(piece.tail.value()))
  ratio.proportion_is_transitive(along, whole, before, piece.length.value(), after, length.value())
}

// What's left after a position is the same share of the piece as of its steel on the slab.
proof fn share_that_is_left(piece: Placement, position: Ratio, steel: Ratio) {
  spec tail = piece.tail.value()
  spec length = piece.length.value()

  require piece.is_same_steel(position, steel)

  claim ratio.in_proportion(
    tail.minus(steel),
    piece.past_head(tail),
    length.minus(position),
    length,
  )

  (along, whole) = (piece.past_head(steel), piece.past_head(tail))
  left = length.minus(position)
  ratio.remainders_are_in_proportion(along, whole, position, length)
  ratio.difference_ignores_origin(tail, steel, piece.head.value())
  ratio.replace_in_proportion(whole.minus(along), whole, left, length, tail.minus(steel), whole)
}

proof fn reversing(piece: Placement, before: Ratio, steel: Ratio) {
  spec length = piece.length.value()
  claim if piece.is_same_steel(before, steel) {
    Placement { ..piece, head: piece.tail, tail: piece.head }.is_same_steel(
      length.minus(before),
      steel,
    )
  }

  if not piece.is_same_steel(before, steel) { return }
  (head, tail) = (piece.head.value(), piece.tail.value())
  share_that_is_left(piece, before, steel)
  ratio.reverse_both_differences(steel, head, tail, length.minus(before), length)
}

proof fn cut_is_between_the_ends(piece: Placement, at: Ratio, middle: Ratio) {
  spec head = piece.head.value()
  spec tail = piece.tail.value()

  require piece.is_same_steel(at, middle), at.top > 0, at.is_below(piece.length.value())

  claim (head.is_below(middle) and middle.is_below(tail))
    or (tail.is_below(middle) and middle.is_below(head))

  (whole, length) = (tail.minus(head), piece.length.value())
  share_that_is_left(piece, at, middle)
  ratio.sign_of_difference(length, at)
  ratio.sign_of_share(middle.minus(head), whole, at, length)
  ratio.sign_of_share(tail.minus(middle), whole, length.minus(at), length)
  ratio.sign_of_difference(middle, head)
  ratio.sign_of_difference(tail, middle)
}

proof fn splitting(
  piece: Placement,
  front: Placement,
  back: Placement,
  before: Ratio,
  steel: Ratio,
) {
  spec at = front.length.value()
  spec middle = front.tail.value()

  require front.head == piece.head, back.head == front.tail, back.tail == piece.tail
  require back.length.value().equals(piece.length.value().minus(at))
  require piece.is_same_steel(at, middle), piece.is_same_steel(before, steel)

  claim front.is_same_steel(before, steel) and back.is_same_steel(before.minus(at), steel)

  (tail, length) = (piece.tail.value(), piece.length.value())
  (to_steel, to_cut, whole) =
    (piece.past_head(steel), piece.past_head(middle), piece.past_head(tail))
  ratio.shares_are_in_proportion(to_steel, before, to_cut, at, whole, length)

  (past_cut, after) = (steel.minus(middle), before.minus(at))
  ratio.subtract_shares(to_steel, before, to_cut, at, whole, length)
  ratio.replace_in_proportion(to_steel.minus(to_cut), whole, after, length, past_cut, whole)

  (back_steel, back_length) = (tail.minus(middle), length.minus(at))
  share_that_is_left(piece, at, middle)
  ratio.shares_are_in_proportion(past_cut, after, back_steel, back_length, whole, length)
  ratio.replace_in_proportion(after, back_length, past_cut, back_steel, after, back.length.value())
}

proof fn one_more_part(
  whole: Placement,
  rest: Placement,
  front: Placement,
  back: Placement,
  lengths: [Length],
  done: Int,
) {
  require 0 <= done < lengths.size, keeps_positions(whole, rest, lengths[..done])

  spec at = lengths[done].value()
  spec left = after_removing(whole.length.value(), lengths[..done])

  require rest.length.value().equals(left),
    back.length.value().equals(rest.length.value().minus(at))
  require every before: Ratio, steel: Ratio {
    if rest.is_same_steel(before, steel) {
      front.is_same_steel(before, steel) and back.is_same_steel(before.minus(at), steel)
    }
  }

  claim keeps_positions(whole, front, lengths[..done])
  claim keeps_positions(whole, back, lengths[..done + 1])
  claim back.length.value().equals(after_removing(whole.length.value(), lengths[..done + 1]))

  ratio.subtract_equals(rest.length.value(), left, at, at)
}

proof fn one_more_copy(parts: [Placement], part: Placement) {
  claim every steel: Ratio {
    copies(parts + [part], steel) == copies(parts, steel) + if part.holds(steel) { 1 } else { 0 }
  }
}
