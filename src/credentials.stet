// The foreign credentials that a qualification may accept as its equivalents.
import calls { Edit, Seen }
import server/backend { Tx, User }
import ./access
import ./catalogue { Credential, Entry, is_same_name }
import ./lookup
import ./state { State }

pub data ListedCredential { key id: Text, details: Credential, accepted_for: List<Entry> }

export query list(_user: User, db: State) -> List<ListedCredential> {
  db.credentials.all().map(row => ListedCredential {
    id: row.key(),
    details: row.value(),
    accepted_for: lookup.qualifications_accepting(db, row.key()),
  })
}

// allow(mass-assignment): A researcher sets every field.
export mutation add(edit db: State, edit tx: Tx, details: Credential) -> Text {
  access.permit(tx.role, :edit_catalogue)
  id = tx.new_id()
  check(db, id, details)
  db.credentials.put(id, details)
  id
}

// allow(mass-assignment): A researcher sets every field.
export mutation update(
  edit db: State,
  edit tx: Tx,
  id: Text,
  change: Edit<Credential>,
) -> Credential {
  access.permit(tx.role, :edit_catalogue)
  details = change.over(find(db, id))
  check(db, id, details)
  db.credentials.put(id, details)
  details
}

// allow(mass-assignment): `seen` is only compared.
export mutation remove(edit db: State, edit tx: Tx, id: Text, seen: Seen<Credential>) {
  access.permit(tx.role, :edit_catalogue)
  seen.check_unchanged(find(db, id))
  users = lookup.qualifications_accepting(db, id)
  if not users.is_empty() {
    fail calls.invalid("It can't be removed while it's accepted for {lookup.names(users)}.")
  }

  db.credentials.remove(id)
}

fn find(db: State, id: Str) -> Credential {
  db.credentials.get(id) else fail calls.not_found("That credential isn't in the catalogue.")
}

// With two entries for one credential, a coach might record the one that isn't accepted.
fn check(db: State, id: Str, details: Credential) {
  for row in db.credentials.all() {
    if row.key() != id and is_same_name(row.value().label(), details.label()) {
      fail calls.invalid("That credential is already listed.", field: "name")
    }
  }
}
