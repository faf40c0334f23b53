// Who may do what. Handlers don't test the caller themselves.
import error
import ./evidence { History }
import ./state { Report, Role, State }

pub type Action = see_mill | declare | release | process | report

table may(role: Role, action: Action) -> Bool {
  :customer     | _         => false
  _             | :see_mill => true
  :metallurgist | :declare  => true
  :metallurgist | :release  => true
  :operator     | :process  => true
  :lab          | :report   => true
  _             | _         => false
}

pub fn permit(state: State, user_id: Str, action: Action) {
  spec given = state.roles.row(user_id)
  claim succeeds == match action {
    :see_mill => given is some(:operator | :lab | :metallurgist)
    :declare | :release => given is some(:metallurgist)
    :process => given is some(:operator)
    :report => given is some(:lab)
  }

  if not (state.roles.get(user_id) is some(role) and may(role, action)) {
    fail error.forbidden("your role doesn't allow that", code: "not_allowed")
  }
}

pub spec fn is_staff_or_owner(state: State, user_id: Text, piece_id: Text) -> Bool {
  state.pieces.row(piece_id) is some(piece) and match state.roles.row(user_id) {
    none => false
    some(:customer) => piece.status == :delivered(user_id)
    some(:operator | :lab | :metallurgist) => true
  }
}

// Someone else's piece gets 404, as if it didn't exist.
pub fn history(state: State, user_id: Str, piece_id: Str) -> History {
  claim succeeds == is_staff_or_owner(state, user_id, piece_id)
  claim if succeeds { result.is_of(state, piece_id) }

  role = error.found(state.roles.get(user_id))
  piece = error.found(state.pieces.get(piece_id))
  if not (may(role, :see_mill) or piece.customer() == user_id) { fail error.not_found() }
  evidence.history_of(state, piece_id)
}

// A report can be reached through each piece that it applies to, and in no other way.
pub fn report(state: State, user_id: Str, piece_id: Str, report_id: Str) -> Report {
  spec file = evidence.file_of(state, piece_id, report_id)
  claim succeeds == (is_staff_or_owner(state, user_id, piece_id) and file is not none)
  claim if succeeds { file == result }

  piece = history(state, user_id, piece_id)
  proof evidence.history_decides(state, piece_id, piece)
  found = error.found(state.reports.get((piece.slab, report_id)))
  if piece.covered_by(found.sample) is none { fail error.not_found() }
  found
}
