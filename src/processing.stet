// What operators do to steel. Each step uses up one piece and makes new ones, so a piece's length
// and direction never change, and a position on it always means the same steel.
import error
import server/saved_state { Tx }
import ./placement { CutError, Length, Placement }
import ./ratio { Ratio }
import ./state { Name, Piece, Stamp, State, Step }

pub fn add_slab(edit state: State, tx: Tx, id: Name, length: Length) {
  // A slab's own positions are those that all its steel is known by.
  claim if succeeds {
    state.pieces.row(id)?.placement is some(slab)
      and slab.length == length
      and every position: Ratio { slab.is_same_steel(position, position) }
  }

  placement = Placement.of_slab(length)
  add_piece(edit state, id, Piece { slab: id, placement, made_by: none, recorded: Stamp(tx) })
}

pub type Work = roll(Length) | rewind | cut(List<Length>) | treat

// Says that doing this work to `piece` gives these parts.
spec fn Work.makes(self, piece: Placement, parts: [Placement]) -> Bool {
  opaque
  match self {
    :roll(length) => parts is [part] and part.length == length and part.is_rolled_from(piece)
    :rewind => parts is [part] and part.is_rewound_from(piece)
    :treat => parts is [part] and part == piece
    :cut(lengths) => piece.is_cut_into(parts, lengths)
  }
}

// Records that `process` turned the piece `id` into the pieces called `new_ids`, from head to tail.
pub fn record_step(edit state: State, tx: Tx, id: Str, process: Name, work: Work, new_ids: [Name]) {
  // The piece is used up. The new ones have its steel, each length once, where the work puts it.
  claim if succeeds {
    (old state).pieces.row(id) is some(piece)
      and piece.status is :in_stock
      and state.pieces.row(id)?.status is some(:processed(children))
      and children == new_ids
      and any parts: List<Placement> {
        work.makes(piece.placement, parts)
          and piece.placement.is_shared_among(parts)
          and are_saved(state, new_ids, parts, piece.slab, Step { parent: id, process })
      }
  }

  // No other piece changes, and none is overwritten.
  claim if succeeds {
    every other: Text {
      if new_ids.any(new_id => new_id == other) {
        (old state).pieces.row(other) is none
      } else {
        other == id or state.pieces.row(other) == (old state).pieces.row(other)
      }
    }
  }

  piece = in_stock(state, id)
  if not state.processes.has(process) {
    fail error.new(422, "that process hasn't been declared", code: "unknown_process")
  }

  parts = reshape(piece.placement, work)
  if parts.size != new_ids.size { panic("each new piece needs one id") }
  state.pieces.put(id, Piece { ..piece, status: :processed(copy new_ids) })
  add_parts(edit state, tx, new_ids, parts, piece.slab, Step { parent: id, process })
}

spec fn are_saved(
  state: State,
  ids: [Name],
  parts: [Placement],
  slab: Text,
  made_by: Step,
) -> Bool {
  ids.size == parts.size and every i in 0..ids.size {
    state.pieces.row(ids[i]) is some(piece)
      and (piece.slab == slab and piece.placement == parts[i])
      and (piece.made_by == made_by and piece.status is :in_stock)
  }
}

fn add_parts(edit state: State, tx: Tx, ids: [Name], parts: [Placement], slab: Str, made_by: Step) {
  proved require ids.size == parts.size
  claim if succeeds { are_saved(state, ids, parts, slab, made_by) }
  claim if succeeds {
    every id: Text {
      if ids.any(added => added == id) {
        (old state).pieces.row(id) is none
      } else {
        state.pieces.row(id) == (old state).pieces.row(id)
      }
    }
  }

  for at, placement in parts {
    invariant are_saved(state, ids[..at], parts[..at], slab, made_by)
    invariant every id: Text {
      if ids[..at].any(added => added == id) {
        (old state).pieces.row(id) is none
      } else {
        state.pieces.row(id) == (old state).pieces.row(id)
      }
    }

    add_piece(edit state, ids[at], Piece { slab, placement, made_by, recorded: Stamp(tx) })
  }
}

fn reshape(before: Placement, work: Work) -> List<Placement> {
  claim if succeeds {
    work.makes(before, result) and before.is_shared_among(result)
  }

  match work {
    :roll(length) if before.length.is_below(length) => [before.rolled_to(length)]
    :roll(_) => fail error.new(422, "rolling has to make the piece longer", code: "not_longer")
    :rewind => [before.rewound()]
    :treat => [before]
    :cut(lengths) => before.cut(lengths) catch reason { fail refusal(reason) }
  }
}

fn refusal(reason: CutError) -> error.Error {
  match reason {
    :wrong_total => error.new(422, "the lengths have to add up to the piece's", code: "wrong_total")
    :too_precise => too_precise()
  }
}

pub fn too_precise() -> error.Error {
  error.new(422, "that would take a fraction of about 200 digits", code: "too_precise")
}

pub fn deliver(edit state: State, tx: Tx, id: Str, customer_name: Str) {
  piece = in_stock(state, id)
  customer = tx.members.by_name(customer_name) else fail unknown_customer()
  if state.roles.get(customer.id) != :customer { fail unknown_customer() }
  state.pieces.put(id, Piece { ..piece, status: :delivered(customer.id) })
}

fn unknown_customer() -> error.Error {
  error.new(422, "no customer has that name", code: "unknown_customer")
}

pub fn scrap(edit state: State, id: Str) {
  state.pieces.put(id, Piece { ..in_stock(state, id), status: :scrapped })
}

// Takes back the step, delivery or scrapping that took a piece out of stock.
pub fn undo(edit state: State, id: Str) {
  piece = error.found(state.pieces.get(id))
  match piece.status {
    :in_stock => fail error.conflict("that piece is still in stock", code: "nothing_to_undo")
    :processed(children) => for child in children { remove_unused(edit state, child) }
    :delivered(_) | :scrapped => {}
  }

  state.pieces.put(id, Piece { ..piece, status: :in_stock })
}

pub fn remove_slab(edit state: State, id: Str) {
  if state.pieces.get(id)?.slab != id { fail error.not_found() }
  remove_unused(edit state, id)
}

// A file's positions were measured on its piece, and would mean nothing without it.
fn remove_unused(edit state: State, id: Str) {
  if state.piece(id).status is not :in_stock {
    fail error.conflict("undo the later steps first", code: "has_later_steps")
  }

  if state.reports.count_by(it => it.piece, id) > 0 {
    fail error.conflict(
      "files were uploaded against a piece that this would remove",
      code: "has_files",
    )
  }

  state.pieces.remove(id)
}

fn in_stock(state: State, id: Str) -> Piece {
  piece = error.found(state.pieces.get(id))
  if piece.status is not :in_stock {
    fail error.conflict("that piece is no longer in stock", code: "not_in_stock")
  }

  piece
}

fn add_piece(edit state: State, id: Name, take piece: Piece) {
  if state.pieces.has(id) {
    fail error.conflict("another piece has that id", code: "id_taken")
  }

  if not piece.placement.is_storable() { fail too_precise() }
  state.pieces.insert(id, piece)
}
