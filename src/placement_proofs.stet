// The lemmas behind placement.stet's claims.
part of placement

proof fn same_share(piece: Placement, on_piece: Ratio, on_slab: Ratio, along: Ratio, whole: Ratio) {
  require along.equals(piece.past_head(on_slab)), whole.equals(piece.past_head(piece.tail.value()))
  require ratio.in_proportion(along, whole, on_piece, piece.length.value())
  claim piece.is_same_steel(on_piece, on_slab)

  (exact_along, exact_whole) = (piece.past_head(on_slab), piece.past_head(piece.tail.value()))
  ratio.replace_in_proportion(
    along,
    whole,
    on_piece,
    piece.length.value(),
    exact_along,
    exact_whole,
  )
}

proof fn steel_is_in_one_place(piece: Placement, one: Ratio, other: Ratio, steel: Ratio) {
  require piece.is_same_steel(one, steel), piece.is_same_steel(other, steel)
  claim one.equals(other)

  whole = piece.past_head(piece.tail.value())
  ratio.sign_of_difference(piece.tail.value(), piece.head.value())
  ratio.proportion_has_one_answer(piece.past_head(steel), whole, one, other, piece.length.value())
}

proof fn stretching(piece: Placement, length: Length, before: Ratio, after: Ratio, steel: Ratio) {
  spec is_stretched = ratio.in_proportion(before, piece.length.value(), after, length.value())
  claim if piece.is_same_steel(before, steel) and is_stretched {
    Placement { ..piece, length }.is_same_steel(after, steel)
  }

  if not (piece.is_same_steel(before, steel) and is_stretched) { return }
  (along, whole) = (piece.past_head(steel), piece.past_head(piece.tail.value()))
  ratio.proportion_is_transitive(along, whole, before, piece.length.value(), after, length.value())
}

// What's left after a position is the same share of the piece as of its steel on the slab.
proof fn share_that_is_left(piece: Placement, position: Ratio, steel: Ratio) {
  spec tail = piece.tail.value()
  spec length = piece.length.value()

  require piece.is_same_steel(position, steel)

  claim ratio.in_proportion(
    tail.minus(steel),
    piece.past_head(tail),
    length.minus(position),
    length,
  )

  (along, whole) = (piece.past_head(steel), piece.past_head(tail))
  left = length.minus(position)
  ratio.remainders_are_in_proportion(along, whole, position, length)
  ratio.difference_ignores_origin(tail, steel, piece.head.value())
  ratio.replace_in_proportion(whole.minus(along), whole, left, length, tail.minus(steel), whole)
}

proof fn reversing(piece: Placement, before: Ratio, steel: Ratio) {
  spec length = piece.length.value()
  claim if piece.is_same_steel(before, steel) {
    Placement { ..piece, head: piece.tail, tail: piece.head }.is_same_steel(
      length.minus(before),
      steel,
    )
  }

  if not piece.is_same_steel(before, steel) { return }
  (head, tail) = (piece.head.value(), piece.tail.value())
  share_that_is_left(piece, before, steel)
  ratio.reverse_both_differences(steel, head, tail, length.minus(before), length)
}
