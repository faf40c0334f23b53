// What operators do to steel. Each step uses up one piece and makes new ones, so a piece's length
// and direction never change, and a position on it always means the same steel.
import error
import server/saved_state { Tx }
import ./holds
import ./placement { copies, CutError, Length, Placement }
import ./ratio { Ratio }
import ./state { Name, Piece, ReleaseKey, Stamp, State, Step }
import ./stocktake { adds_up, are_removed, copies_of, lists }

pub fn add_slab(edit state: State, tx: Tx, id: Name, length: Length) {
  claim if succeeds and adds_up((old state).pieces) { adds_up(state.pieces) }

  // A slab's own positions are those that all its steel is known by.
  claim if succeeds {
    state.pieces.row(id)?.placement is some(slab)
      and slab.length == length
      and every position: Ratio { slab.is_same_steel(position, position) }
  }

  placement = Placement.of_slab(length)
  add_piece(edit state, id, Piece { slab: id, placement, made_by: none, recorded: Stamp(tx) })
  proof stocktake.casting_adds_up((old state).pieces, state.pieces, id)
}

pub type Work = roll(Length) | rewind | cut(List<Length>) | treat

// Says that doing this work to `piece` gives these parts.
spec fn Work.makes(self, piece: Placement, parts: [Placement]) -> Bool {
  opaque
  match self {
    :roll(length) => parts is [part] and part.length == length and part.is_rolled_from(piece)
    :rewind => parts is [part] and part.is_rewound_from(piece)
    :treat => parts is [part] and part == piece
    :cut(lengths) => piece.is_cut_into(parts, lengths)
  }
}

// Records that `process` turned the piece `id` into the pieces called `new_ids`, from head to tail.
pub fn record_step(edit state: State, tx: Tx, id: Str, process: Name, work: Work, new_ids: [Name]) {
  claim if succeeds and adds_up((old state).pieces) { adds_up(state.pieces) }

  // The piece is used up. The new ones have its steel, each length once, where the work puts it.
  claim if succeeds {
    (old state).pieces.row(id) is some(piece)
      and piece.status is :in_stock
      and state.pieces.row(id)?.status is some(:processed(children))
      and children == new_ids
      and any parts: List<Placement> {
        work.makes(piece.placement, parts)
          and piece.placement.is_shared_among(parts)
          and are_saved(state, new_ids, parts, piece.slab, Step { parent: id, process })
      }
  }

  // No other piece changes, and none is overwritten.
  claim if succeeds {
    every other: Text {
      if lists(new_ids, other) {
        (old state).pieces.row(other) is none
      } else {
        other == id or state.pieces.row(other) == (old state).pieces.row(other)
      }
    }
  }

  piece = in_stock(state, id)
  if not state.processes.has(process) {
    fail error.new(422, "that process hasn't been declared", code: "unknown_process")
  }

  parts = reshape(piece.placement, work)
  if parts.size != new_ids.size { panic("each new piece needs one id") }
  spec parent = piece
  state.pieces.put(id, Piece { ..piece, status: :processed(copy new_ids) })
  add_parts(edit state, tx, new_ids, parts, piece.slab, Step { parent: id, process })
  proof stocktake.holders_are_copies(state.pieces, new_ids, parts)
  prove stocktake.is_laid_out(state.pieces, parent, new_ids)
  prove stocktake.has_same_steel((old state).pieces, state.pieces)
  proof stocktake.stepping_adds_up((old state).pieces, state.pieces, id, new_ids)
}

spec fn are_saved(
  state: State,
  ids: [Name],
  parts: [Placement],
  slab: Text,
  made_by: Step,
) -> Bool {
  ids.size == parts.size and every i in 0..ids.size {
    state.pieces.row(ids[i]) is some(piece)
      and (piece.slab == slab and piece.placement == parts[i])
      and (piece.made_by == made_by and piece.status is :in_stock)
  }
}

fn add_parts(edit state: State, tx: Tx, ids: [Name], parts: [Placement], slab: Str, made_by: Step) {
  proved require ids.size == parts.size
  claim if succeeds { are_saved(state, ids, parts, slab, made_by) }
  claim if succeeds {
    every id: Text {
      if lists(ids, id) {
        (old state).pieces.row(id) is none
      } else {
        state.pieces.row(id) == (old state).pieces.row(id)
      }
    }
  }

  claim if succeeds {
    every of: Text, steel: Ratio {
      copies_of(state.pieces, of, steel) - copies_of((old state).pieces, of, steel)
        == if of == slab { copies(parts, steel) } else { 0 }
    }
  }

  for at, placement in parts {
    invariant every of: Text, steel: Ratio {
      copies_of(state.pieces, of, steel) - copies_of((old state).pieces, of, steel)
        == if of == slab { copies(parts[..at], steel) } else { 0 }
    }

    invariant are_saved(state, ids[..at], parts[..at], slab, made_by)
    invariant every id: Text {
      if lists(ids[..at], id) {
        (old state).pieces.row(id) is none
      } else {
        state.pieces.row(id) == (old state).pieces.row(id)
      }
    }

    add_piece(edit state, ids[at], Piece { slab, placement, made_by, recorded: Stamp(tx) })
  }
}

fn reshape(before: Placement, work: Work) -> List<Placement> {
  claim if succeeds {
    work.makes(before, result) and before.is_shared_among(result) and before.is_laid_out_as(result)
  }

  match work {
    :roll(length) if before.length.is_below(length) => [before.rolled_to(length)]
    :roll(_) => fail error.new(422, "rolling has to make the piece longer", code: "not_longer")
    :rewind => [before.rewound()]
    :treat => [before]
    :cut(lengths) => before.cut(lengths) catch reason { fail refusal(reason) }
  }
}

fn refusal(reason: CutError) -> error.Error {
  match reason {
    :wrong_total => error.new(422, "the lengths have to add up to the piece's", code: "wrong_total")
    :too_precise => too_precise()
  }
}

pub fn too_precise() -> error.Error {
  error.new(422, "that would take a fraction of about 200 digits", code: "too_precise")
}

pub fn deliver(edit state: State, tx: Tx, id: Str, customer_name: Str) {
  claim if succeeds and adds_up((old state).pieces) { adds_up(state.pieces) }
  claim if succeeds { not holds.is_held(old state, id) }

  piece = in_stock(state, id)
  customer = tx.members.by_name(customer_name) else fail unknown_customer()
  if state.roles.get(customer.id) != :customer { fail unknown_customer() }
  if holds.is_on_hold(state, id) {
    fail error.conflict("that piece failed a test, and hasn't been released", code: "on_hold")
  }

  state.pieces.put(id, Piece { ..piece, status: :delivered(customer.id) })
  proof stocktake.moving_adds_up((old state).pieces, state.pieces, id)
}

fn unknown_customer() -> error.Error {
  error.new(422, "no customer has that name", code: "unknown_customer")
}

pub fn scrap(edit state: State, id: Str) {
  claim if succeeds and adds_up((old state).pieces) { adds_up(state.pieces) }

  state.pieces.put(id, Piece { ..in_stock(state, id), status: :scrapped })
  proof stocktake.moving_adds_up((old state).pieces, state.pieces, id)
}

// Takes back the step, delivery or scrapping that took a piece out of stock.
pub fn undo(edit state: State, id: Str) {
  claim if succeeds and adds_up((old state).pieces) { adds_up(state.pieces) }

  piece = error.found(state.pieces.get(id))
  match piece.status {
    :in_stock => fail error.conflict("that piece is still in stock", code: "nothing_to_undo")
    :processed(children) => remove_parts(edit state, children)
    :delivered(_) | :scrapped => {}
  }

  spec emptied = state.pieces
  state.pieces.put(id, Piece { ..piece, status: :in_stock })
  proof if (old state).pieces.row(id)?.status is some(:processed(children)) {
    stocktake.undoing_adds_up((old state).pieces, emptied, state.pieces, id, children)
  } else {
    stocktake.moving_adds_up((old state).pieces, state.pieces, id)
  }
}

// Says that no report was uploaded against these pieces, and no release is on one.
spec fn leave_nothing_behind(state: State, ids: [Name]) -> Bool {
  (every key: (Text, Text) {
    if state.reports.row(key) is some(report) { not lists(ids, report.sample.piece) }
  })
    and every key: ReleaseKey {
      if lists(ids, key.2) { state.releases.row(key) is none }
    }
}

fn remove_parts(edit state: State, ids: [Name]) {
  claim if succeeds { are_removed((old state).pieces, state.pieces, ids) }
  claim if succeeds { leave_nothing_behind(state, ids) }
  claim if succeeds {
    every id: Text {
      if lists(ids, id) { state.releases.count_by(it => it.piece, id) == 0 }
    }
  }

  for done, id in ids {
    invariant are_removed((old state).pieces, state.pieces, ids[..done])
    invariant leave_nothing_behind(state, ids[..done])

    spec before = state.pieces
    remove_unused(edit state, id)
    proof stocktake.one_more_removed((old state).pieces, before, state.pieces, ids, done)
  }
}

pub fn remove_slab(edit state: State, id: Str) {
  claim if succeeds and adds_up((old state).pieces) { adds_up(state.pieces) }

  if error.found(state.pieces.get(id)).made_by is not none { fail error.not_found() }
  remove_unused(edit state, id)
  proof if adds_up((old state).pieces) {
    stocktake.a_slab_is_its_own((old state).pieces, id)
    stocktake.casting_adds_up(state.pieces, (old state).pieces, id)
  }
}

// A file's positions were measured on its piece, and would mean nothing without it.
fn remove_unused(edit state: State, id: Str) {
  if state.piece(id).status is not :in_stock {
    fail error.conflict("undo the later steps first", code: "has_later_steps")
  }

  if state.reports.count_by(it => it.piece, id) > 0 {
    fail error.conflict(
      "files were uploaded against a piece that this would remove",
      code: "has_files",
    )
  }

  end_releases(edit state, id)
  state.pieces.remove(id)
}

fn end_releases(edit state: State, piece_id: Str) {
  claim identical(state, State { ..old state, releases: state.releases })
  claim state.releases.has_same_origin((old state).releases)
  claim every key: ReleaseKey {
    state.releases.row(key) == if key.2 == piece_id { none } else { (old state).releases.row(key) }
  }

  claim state.releases.count_by(it => it.piece, piece_id) == 0

  keys = state.releases.all_with_key(it => it.piece, piece_id).keys()
  for done, ended in keys {
    invariant every key: ReleaseKey {
      state.releases.row(key)
        == if keys[..done].has(key) { none } else { (old state).releases.row(key) }
    }

    state.releases.remove(ended)
  }
}

fn in_stock(state: State, id: Str) -> Piece {
  piece = error.found(state.pieces.get(id))
  if piece.status is not :in_stock {
    fail error.conflict("that piece is no longer in stock", code: "not_in_stock")
  }

  piece
}

fn add_piece(edit state: State, id: Name, take piece: Piece) {
  if state.pieces.has(id) {
    fail error.conflict("another piece has that id", code: "id_taken")
  }

  if not piece.placement.is_storable() { fail too_precise() }
  state.last_serial += 1
  state.pieces.insert(id, Piece { ..piece, serial: state.last_serial })
}
