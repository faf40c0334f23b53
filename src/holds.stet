// Which pieces are held. That's never stored, so it follows each upload, withdrawal and declaration
// at once.
import ./evidence
import ./state { State }

pub fn is_on_hold(state: State, piece_id: Str) -> Bool {
  slab = state.piece(piece_id).slab
  if state.reports.count_by(it => it.failed_on_slab, slab) == 0 { return false }

  history = evidence.history_of(state, piece_id)
  for stage in history.stages {
    for row in state.reports.all_with_key(it => it.failed_on_piece, (slab, stage.piece)) {
      if history.covered_by(row.value().sample) is not none { return true }
    }
  }

  false
}
