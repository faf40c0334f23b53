// Who may do what. Handlers don't test the caller themselves.
import error
import ./state { Role, State }

pub type Action = see_mill | declare | process

table may(role: Role, action: Action) -> Bool {
  :customer     | _         => false
  _             | :see_mill => true
  :metallurgist | :declare  => true
  :operator     | :process  => true
  _             | _         => false
}

pub fn permit(state: State, user_id: Str, action: Action) {
  claim if state.roles.row(user_id) is none | some(:customer) { fails }

  if not (state.roles.get(user_id) is some(role) and may(role, action)) {
    fail error.forbidden("your role doesn't allow that", code: "not_allowed")
  }
}
