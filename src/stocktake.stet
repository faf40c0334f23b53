// What's true of all the stored pieces together. `State.rules` proves that each change keeps it so.
import server/store
import ./placement { Placement }
import ./ratio { Ratio }
import ./state { Name, Piece, PieceIndexes, State }

part stocktake_proofs

pub type Pieces = store.Table<Text, Piece, store.InMemory, PieceIndexes>

pub spec fn adds_up(pieces: Pieces) -> Bool {
  opaque
  all_steel_is_there_once(pieces) and every id: Text { is_linked(pieces, id) }
}

pub proof fn a_new_mill_adds_up() { claim adds_up(State {}.pieces) }

// Each length of each slab is in exactly one piece that's in stock, delivered or scrapped, and
// those pieces have no other steel.
spec fn all_steel_is_there_once(pieces: Pieces) -> Bool {
  opaque
  every slab: Text, steel: Ratio {
    copies_of(pieces, slab, steel) == Int(was_cast(pieces, slab, steel))
  }
}

pub spec fn copies_of(pieces: Pieces, slab: Text, steel: Ratio) -> Int {
  pieces.sum(piece => {
    Int(piece.slab == slab and piece.status is not :processed(_) and piece.placement.holds(steel))
  })
}

spec fn was_cast(pieces: Pieces, slab: Text, steel: Ratio) -> Bool {
  pieces.row(slab) is some(piece) and piece.made_by is none and piece.placement.holds(steel)
}

spec fn is_linked(pieces: Pieces, id: Text) -> Bool {
  opaque
  piece = pieces.row(id) else return true
  has_origin(pieces, id, piece)
    and if piece.status is :processed(children) { is_divided(pieces, id, piece, children) }
}

// A slab is its own `slab`, and any other piece is listed by the one that it came from.
spec fn has_origin(pieces: Pieces, id: Text, piece: Piece) -> Bool {
  step = piece.made_by else return piece.slab == id
  pieces.row(step.parent)?.status is some(:processed(children)) and lists(children, id)
}

pub spec fn lists(ids: [Name], id: Text) -> Bool {
  any listed in ids { listed == id }
}

// Says that the children were made from the piece, and have its steel, each length once.
pub spec fn is_divided(pieces: Pieces, id: Text, piece: Piece, children: [Name]) -> Bool {
  opaque
  (every child in children {
    pieces.row(child) is some(made) and made.made_by?.parent == id and made.slab == piece.slab
  })
    and every steel: Ratio {
      holders(pieces, children, steel) == Int(piece.placement.holds(steel))
    }
    and is_laid_out(pieces, piece, children)
}

// Says that one step made all the children, and that they lie inside the piece. They all run the
// same way, and are in order from head to tail.
pub spec fn is_laid_out(pieces: Pieces, piece: Piece, children: [Name]) -> Bool {
  opaque
  first = children.first() else return true
  going_back = pieces.row(first) is some(made_first) and made_first.placement.runs_back()
  are_in_order(pieces, children, going_back) and every child in children {
    pieces.row(child) is some(made)
      and made.made_by == pieces.row(first)?.made_by
      and made.placement.runs_back() == going_back
      and piece.placement.contains(made.placement)
  }
}

// `Placement.precedes`, for the pieces that have these ids.
pub spec fn precedes(pieces: Pieces, id: Text, later: Text, going_back: Bool) -> Bool {
  opaque
  pieces.row(id) is some(one)
    and pieces.row(later) is some(other)
    and one.placement.precedes(other.placement, going_back)
}

pub spec fn are_in_order(pieces: Pieces, ids: [Name], going_back: Bool) -> Bool {
  every j in 0..ids.size {
    every i in 0..j { precedes(pieces, ids[i], ids[j], going_back) }
  }
}

pub spec fn are_in_either_order(pieces: Pieces, ids: [Name]) -> Bool {
  are_in_order(pieces, ids, false) or are_in_order(pieces, ids, true)
}

// How many of the pieces with these ids have the steel.
pub spec fn holders(pieces: Pieces, ids: [Name], steel: Ratio) -> Int {
  last = ids.last() else return 0
  holders(pieces, ids[..ids.size - 1], steel)
    + Int(pieces.row(last) is some(piece) and piece.placement.holds(steel))
}
