// Who may do what. Queries and mutations ask these functions, and don't test the user themselves.
// Everyone who is signed in may read the catalogue.
import ./roles
import ./roles { Role }

pub type Action = take_clients | edit_catalogue | manage_people

table may(role: Role, action: Action) -> Bool {
  :admin      | _               => true
  :coach      | :take_clients   => true
  :researcher | :edit_catalogue => true
  _           | _               => false
}

pub fn is_allowed(rank: Int, action: Action) -> Bool { may(roles.with_rank(rank), action) }
