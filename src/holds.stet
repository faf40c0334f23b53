// Which pieces are held. That's never stored, so it follows each upload, withdrawal, release
// and declaration at once.
import ./evidence { History }
import ./state { Release, State }

pub fn is_on_hold(state: State, piece_id: Str) -> Bool {
  slab = state.piece(piece_id).slab
  if state.reports.count_by(it => it.failed_on_slab, slab) == 0 { return false }

  history = evidence.history_of(state, piece_id)
  for stage in history.stages {
    for row in state.reports.all_with_key(it => it.failed_on_piece, (slab, stage.piece)) {
      (_, file_id) = row.key()
      if history.covered_by(row.value().sample) is none { continue }
      if nearest_release(state, history, file_id) is none { return true }
    }
  }

  false
}

// Returns the file's release on this piece, or else on the nearest that it came from, with that
// piece's id.
pub fn nearest_release(state: State, history: History, file_id: Str) -> (Text, Release)? {
  for stage in history.stages {
    release = state.releases.get((history.slab, file_id, stage.piece)) else continue
    return (stage.piece, release)
  }

  none
}
