// Who may do what. Queries and mutations ask these functions, and don't test the user themselves.
// Everyone who is signed in may read the catalogue.
import calls
import server/backend { User }
import server/private_rows
import ./client { Client }
import ./roles
import ./roles { Role }
import ./state { State }

pub table Action | refusal: Str {
  take_clients   | "Only a coach can take on a client."
  edit_catalogue | "Only a researcher can change the catalogue."
  manage_people  | "Only an admin can manage people."
}

table may(role: Role, action: Action) -> Bool {
  :admin      | _               => true
  :coach      | :take_clients   => true
  :researcher | :edit_catalogue => true
  _           | _               => false
}

pub fn is_allowed(rank: Int, action: Action) -> Bool { may(roles.with_rank(rank), action) }

pub fn permit(rank: Int, action: Action) {
  if not is_allowed(rank, action) { fail calls.forbidden(action.refusal) }
}

pub fn own_client_ids(db: State, user: User) -> List<Text> {
  db.clients.all_with_key(it => it.coach, user.id).keys()
}

// This is the only way to look inside a client's row. Someone else's client gets the same refusal
// as one who doesn't exist.
pub fn own_client(db: State, user: User, id: Str) -> Client {
  claim succeeds == (db.clients.row(id) is some(saved) and saved.owner == user.id)
  claim if succeeds { db.client(id) == result }

  if db.clients.get(id) is some(row) and row.read(private_rows.read_as(user.id)) is some(found) {
    return found
  }

  fail calls.not_found("That isn't one of your clients.")
}
