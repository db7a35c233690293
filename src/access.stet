// Who may do what. Queries and mutations ask these functions, and don't test the user themselves.
// Everyone who is signed in may read the catalogue.
import calls
import ./roles
import ./roles { Role }

pub table Action | refusal: Str {
  take_clients   | "Only a coach can take on a client."
  edit_catalogue | "Only a researcher can change the catalogue."
  manage_people  | "Only an admin can manage people."
}

table may(role: Role, action: Action) -> Bool {
  :admin      | _               => true
  :coach      | :take_clients   => true
  :researcher | :edit_catalogue => true
  _           | _               => false
}

pub fn is_allowed(rank: Int, action: Action) -> Bool { may(roles.with_rank(rank), action) }

pub fn permit(rank: Int, action: Action) {
  if not is_allowed(rank, action) { fail calls.forbidden(action.refusal) }
}
