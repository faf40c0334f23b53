// The lemmas behind evidence.stet's claims.
part of evidence

// The records give a piece just one history, so any history of it settles what applies.
pub proof fn history_decides(state: State, id: Text, history: History) {
  require history.is_of(state, id)
  claim every sample: Sample { applies(state, sample, id) == history.accepts(sample) }

  prove every other: History, sample: Sample {
    if other.is_of(state, id) { other.accepts(sample) == history.accepts(sample) }
  } by {
    histories_agree(state, id, history, other, sample)
  }
}

proof fn histories_agree(state: State, id: Text, one: History, other: History, sample: Sample) {
  require one.is_of(state, id), other.is_of(state, id)
  claim one.is_unbroken_since(sample) == other.is_unbroken_since(sample)

  stages_agree(state, id, one, other, min(one.stages.size, other.stages.size))
  prove one.stages.size == other.stages.size
  prove every i in 1..one.stages.size {
    one.stages[i - 1].invalidated == other.stages[i - 1].invalidated
  }
}

pub proof fn has_one_line_of_pieces(state: State, id: Text, one: History, other: History) {
  require one.is_of(state, id), other.is_of(state, id)
  claim one.stages.size == other.stages.size
  claim every i in 0..one.stages.size { one.stages[i].piece == other.stages[i].piece }

  stages_agree(state, id, one, other, min(one.stages.size, other.stages.size))
}

proof fn stages_agree(state: State, id: Text, one: History, other: History, count: Int) {
  require one.is_of(state, id), other.is_of(state, id)
  require count <= one.stages.size, count <= other.stages.size
  decreases count
  claim every i in 0..count { one.stages[i].piece == other.stages[i].piece }

  if count > 1 { stages_agree(state, id, one, other, count - 1) }
}

pub proof fn stages_share_a_slab(state: State, id: Text, history: History, count: Int) {
  require stocktake.adds_up(state.pieces), history.is_of(state, id), count <= history.stages.size
  decreases count
  claim every i in 0..count {
    state.pieces.row(history.stages[i].piece)?.slab == history.slab
  }

  if count <= 1 { return }
  stages_share_a_slab(state, id, history, count - 1)
  (child, parent) = (history.stages[count - 2], history.stages[count - 1])
  stocktake.slab_is_inherited(state.pieces, child.piece, parent.piece)
}
