// Which pieces are held. That's never stored, so it follows each upload, withdrawal, release
// and declaration at once.
import ./evidence { History }
import ./state { Release, State }

pub spec fn release_at(state: State, history: History, file_id: Text, at: Int) -> Release? {
  stage = history.stages.get(at) else return none
  state.releases.row((history.slab, file_id, stage.piece))
}

// Says that the file is released on this piece or one that it came from.
pub spec fn is_released(state: State, history: History, file_id: Text) -> Bool {
  any i in 0..history.stages.size { release_at(state, history, file_id, i) is not none }
}

pub spec fn is_held_by(state: State, history: History, file_id: Text) -> Bool {
  state.reports.row((history.slab, file_id)) is some(report)
    and report.verdict == :fail
    and history.accepts(report.sample)
    and not is_released(state, history, file_id)
}

// What it means for a piece to be held, going by the stored records alone.
pub spec fn is_held(state: State, piece_id: Text) -> Bool {
  opaque
  any history: History, file_id: Text {
    history.is_of(state, piece_id) and is_held_by(state, history, file_id)
  }
}

pub proof fn history_decides(state: State, id: Text, history: History) {
  require history.is_of(state, id)
  claim is_held(state, id) == any file_id: Text { is_held_by(state, history, file_id) }

  prove every other: History, file_id: Text {
    if other.is_of(state, id) {
      is_held_by(state, other, file_id) == is_held_by(state, history, file_id)
    }
  } by {
    evidence.history_decides(state, id, history)
    evidence.history_decides(state, id, other)
    evidence.has_one_line_of_pieces(state, id, history, other)
  }
}

pub fn is_on_hold(state: State, piece_id: Str) -> Bool {
  claim result == is_held(state, piece_id)

  slab = state.piece(piece_id).slab
  if state.reports.count_by(it => it.failed_on_slab, slab) == 0 { return false }

  history = evidence.history_of(state, piece_id)
  proof history_decides(state, piece_id, history)
  history.stages.any(stage => is_held_by_upload_on(state, history, stage.piece))
}

fn is_held_by_upload_on(state: State, history: History, piece_id: Str) -> Bool {
  claim result == any file_id: Text {
    state.reports.row((history.slab, file_id))?.sample.piece == piece_id
      and is_held_by(state, history, file_id)
  }

  for row in state.reports.all_with_key(it => it.failed_on_piece, (history.slab, piece_id)) {
    invariant every file_id: Text {
      if state.reports.row((history.slab, file_id))?.sample.piece == piece_id
          and is_held_by(state, history, file_id) {
        _rest.rows_left().has((history.slab, file_id))
      }
    }

    (_, file_id) = row.key()
    if history.covered_by(row.value().sample) is none { continue }
    if nearest_release(state, history, file_id) is none { return true }
  }

  false
}

// Returns the file's release on this piece, or else on the nearest that it came from, with that
// piece's id.
pub fn nearest_release(state: State, history: History, file_id: Str) -> (Text, Release)? {
  claim (result is not none) == is_released(state, history, file_id)
  claim if result is some((piece_id, release)) {
    any i in 0..history.stages.size {
      history.stages[i].piece == piece_id
        and release_at(state, history, file_id, i) == release
        and every nearer in 0..i { release_at(state, history, file_id, nearer) is none }
    }
  }

  for stage in history.stages {
    release = state.releases.get((history.slab, file_id, stage.piece)) else continue
    return (stage.piece, release)
  }

  none
}
