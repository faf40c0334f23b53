// Why each kind of change keeps the steel adding up.
part of stocktake

spec fn is_same_but_status(one: Piece?, other: Piece?) -> Bool {
  one is some(a)
    and other is some(b)
    and (a.slab == b.slab and a.placement == b.placement and a.made_by == b.made_by)
}

pub spec fn has_same_steel(one: Pieces, other: Pieces) -> Bool {
  every slab: Text, steel: Ratio { copies_of(one, slab, steel) == copies_of(other, slab, steel) }
}

proof fn division_stays(one: Pieces, other: Pieces, id: Text, piece: Piece, children: [Name]) {
  require is_divided(one, id, piece, children)
  require every child in children { is_same_but_status(one.row(child), other.row(child)) }
  claim is_divided(other, id, piece, children)

  prove every steel: Ratio {
    holders(one, children, steel) == holders(other, children, steel)
  }

  layout_stays(one, other, piece, children)
}

proof fn layout_stays(one: Pieces, other: Pieces, piece: Piece, children: [Name]) {
  require is_laid_out(one, piece, children)
  require every child in children { is_same_but_status(one.row(child), other.row(child)) }
  claim is_laid_out(other, piece, children)
}

// A piece stays linked if its own row, its parent's and its children's steel are left alone.
proof fn link_stays(one: Pieces, other: Pieces, id: Text) {
  require is_linked(one, id), one.row(id) == other.row(id)
  require if one.row(id)?.made_by is some(step)
      and one.row(step.parent)?.status is some(:processed(_)) {
    one.row(step.parent) == other.row(step.parent)
  }

  require every child: Text {
    if one.row(child)?.made_by?.parent == id {
      is_same_but_status(one.row(child), other.row(child))
    }
  }

  claim is_linked(other, id)

  if one.row(id) is some(piece) and piece.status is :processed(children) {
    division_stays(one, other, id, piece, children)
  }
}

// Delivering a piece, scrapping it, or undoing either.
pub proof fn moving_adds_up(before: Pieces, after: Pieces, id: Text) {
  require after.differs_only_at(before, id), is_same_but_status(before.row(id), after.row(id))
  require before.row(id)?.status is not some(:processed(_)),
    after.row(id)?.status is not some(:processed(_))
  claim if adds_up(before) { adds_up(after) }

  if not adds_up(before) { return }
  prove has_same_steel(before, after)
  prove every other: Text {
    if other != id { is_linked(after, other) }
  } by {
    link_stays(before, after, other)
  }
}

// Adding a slab, or removing it again.
pub proof fn casting_adds_up(without: Pieces, having: Pieces, id: Text) {
  require having.differs_only_at(without, id) or without.differs_only_at(having, id)
  require without.row(id) is none
  require having.row(id) is some(slab)
    and slab.slab == id
    and slab.made_by is none
    and slab.status is :in_stock
  claim adds_up(without) == adds_up(having)

  prove all_steel_is_there_once(without) == all_steel_is_there_once(having)

  if adds_up(without) {
    prove every other: Text {
      if other != id { is_linked(having, other) }
    } by {
      link_stays(without, having, other)
    }
  }

  if adds_up(having) {
    prove every other: Text {
      if other != id { is_linked(without, other) }
    } by {
      link_stays(having, without, other)
    }
  }
}

// Says that `stepped` is `fresh` after a step has turned the piece `id` into `children`.
pub spec fn is_step(fresh: Pieces, stepped: Pieces, id: Text, children: [Name]) -> Bool {
  is_same_but_status(fresh.row(id), stepped.row(id))
    and fresh.row(id)?.status is some(:in_stock)
    and stepped.row(id) is some(piece)
    and piece.status is :processed(listed)
    and listed == children
    and is_divided(stepped, id, piece, children)
    and has_same_steel(fresh, stepped)
    and every other: Text {
      if lists(children, other) {
        fresh.row(other) is none and stepped.row(other)?.status is some(:in_stock)
      } else {
        other == id or fresh.row(other) == stepped.row(other)
      }
    }
}

// Recording a step, or undoing it.
pub proof fn stepping_adds_up(fresh: Pieces, stepped: Pieces, id: Text, children: [Name]) {
  require is_step(fresh, stepped, id, children)
  claim adds_up(fresh) == adds_up(stepped)

  prove every child: Text {
    if lists(children, child) { stepped.row(child)?.made_by?.parent == id }
  }

  prove every slab: Text, steel: Ratio {
    was_cast(fresh, slab, steel) == was_cast(stepped, slab, steel)
  }

  prove all_steel_is_there_once(fresh) == all_steel_is_there_once(stepped)

  if adds_up(fresh) {
    prove every other: Text {
      if other != id and not lists(children, other) { is_linked(stepped, other) }
    } by {
      link_stays(fresh, stepped, other)
    }
  }

  if adds_up(stepped) {
    prove every other: Text {
      if other != id and not lists(children, other) { is_linked(fresh, other) }
    } by {
      link_stays(stepped, fresh, other)
    }
  }
}

pub proof fn holders_are_copies(pieces: Pieces, ids: [Name], parts: [Placement]) {
  require ids.size == parts.size,
    every i in 0..ids.size { pieces.row(ids[i])?.placement == parts[i] }
  decreases ids.size
  claim every steel: Ratio {
    holders(pieces, ids, steel) == placement.copies(parts, steel)
  }

  if ids.size > 0 {
    holders_are_copies(pieces, ids[..ids.size - 1], parts[..ids.size - 1])
  }
}

// Says that these pieces were in stock and are gone, along with their steel, and that no other is.
pub spec fn are_removed(before: Pieces, after: Pieces, ids: [Name]) -> Bool {
  (every id: Text {
    if lists(ids, id) {
      after.row(id) is none and before.row(id)?.status is some(:in_stock)
    } else {
      after.row(id) == before.row(id)
    }
  })
    and every slab: Text {
      if are_of_slab(before, ids, slab) { has_lost(before, after, ids, slab) }
    }
}

spec fn are_of_slab(pieces: Pieces, ids: [Name], slab: Text) -> Bool {
  every id in ids { pieces.row(id)?.slab == slab }
}

spec fn has_lost(before: Pieces, after: Pieces, ids: [Name], slab: Text) -> Bool {
  every of: Text, steel: Ratio {
    copies_of(before, of, steel) - copies_of(after, of, steel)
      == if of == slab { holders(before, ids, steel) } else { 0 }
  }
}

pub proof fn one_more_removed(
  first: Pieces,
  before: Pieces,
  after: Pieces,
  ids: [Name],
  done: Int,
) {
  require 0 <= done < ids.size, are_removed(first, before, ids[..done])
  require after.differs_only_at(before, ids[done]), after.row(ids[done]) is none
  require before.row(ids[done])?.status is some(:in_stock)
  claim are_removed(first, after, ids[..done + 1])
}

pub proof fn undoing_adds_up(
  before: Pieces,
  emptied: Pieces,
  after: Pieces,
  id: Text,
  children: [Name],
) {
  require before.row(id)?.status is some(:processed(listed)) and listed == children
  require are_removed(before, emptied, children), after.differs_only_at(emptied, id)
  require is_same_but_status(before.row(id), after.row(id)),
    after.row(id)?.status is some(:in_stock)
  claim if adds_up(before) { adds_up(after) }

  if not adds_up(before) { return }
  piece = before.row(id) else return
  prove is_linked(before, id)
  prove is_divided(before, id, piece, children)
  prove are_of_slab(before, children, piece.slab)
  prove has_lost(before, emptied, children, piece.slab)
  prove every steel: Ratio {
    holders(before, children, steel) == Int(piece.placement.holds(steel))
  }

  prove not lists(children, id)
  prove every slab: Text, steel: Ratio {
    copies_of(emptied, slab, steel)
      == copies_of(before, slab, steel) - Int(slab == piece.slab and piece.placement.holds(steel))
  }

  prove every slab: Text, steel: Ratio {
    copies_of(emptied, slab, steel)
      == copies_of(after, slab, steel) - Int(slab == piece.slab and piece.placement.holds(steel))
  }

  stepping_adds_up(after, before, id, children)
}

pub proof fn a_slab_is_its_own(pieces: Pieces, id: Text) {
  require adds_up(pieces), pieces.row(id) is some(piece) and piece.made_by is none
  claim pieces.row(id)?.slab == id
}

pub proof fn slab_is_inherited(pieces: Pieces, id: Text, parent: Text) {
  require adds_up(pieces), pieces.row(id)?.made_by?.parent == parent
  claim pieces.row(id)?.slab == pieces.row(parent)?.slab
}

pub proof fn is_part_of_parent(pieces: Pieces, id: Text, parent: Text) {
  require adds_up(pieces), pieces.row(id)?.made_by?.parent == parent
  claim pieces.row(parent) is some(whole)
    and whole.status is :processed(children)
    and lists(children, id)
    and pieces.row(id) is some(part)
    and whole.placement.contains(part.placement)

  prove is_linked(pieces, id) and is_linked(pieces, parent)
}

pub proof fn children_are_of_one_step(pieces: Pieces, id: Text, children: [Name]) {
  require adds_up(pieces), pieces.row(id)?.status is some(:processed(listed)) and listed == children
  claim are_in_either_order(pieces, children)
  claim every child in children {
    pieces.row(child) is some(made) and are_in_order(pieces, children, made.placement.runs_back())
  }

  claim every child in children {
    pieces.row(child)?.made_by is some(step)
      and step.parent == id
      and pieces.row(children[0])?.made_by == step
  }

  prove is_linked(pieces, id)
}
