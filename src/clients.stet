// A coach's own clients.
import calls { Edit, Seen }
import server/backend { Tx, User }
import server/private_rows { Private }
import ./access
import ./client { Client, Profile }
import ./state { State }

export query profile(user: User, db: State, id: Text) -> Profile {
  access.own_client(db, user, id).profile
}

// allow(mass-assignment): A coach sets every field of a profile.
export mutation add(user: User, edit db: State, edit tx: Tx, details: Profile) -> Text {
  claim if succeeds { db.clients.differs_only_at((old db).clients, result) }
  claim if succeeds { (old db).client(result) is none }

  access.permit(tx.role, :take_clients)
  id = tx.new_id()
  db.clients.insert(id, Private(user.id, Client { profile: details }))
  id
}

// allow(mass-assignment): A coach sets every field of a profile.
export mutation update(user: User, edit db: State, id: Text, change: Edit<Profile>) -> Profile {
  claim if succeeds { db.clients.differs_only_at((old db).clients, id) }
  claim if succeeds { db.coach_of(id) == user.id }
  claim if succeeds {
    (old db).client(id) is some(before) and db.client(id) == Client { ..before, profile: result }
  }

  var saved = access.own_client(db, user, id)
  saved.profile = change.over(saved.profile)
  db.clients.put(id, Private(user.id, saved))
  saved.profile
}

// allow(mass-assignment): `seen` is only compared.
export mutation remove(user: User, edit db: State, id: Text, seen: Seen<Profile>) {
  claim if succeeds { db.clients.differs_only_at((old db).clients, id) }
  claim if succeeds { db.client(id) is none }

  seen.check_unchanged(access.own_client(db, user, id).profile)
  db.clients.remove(id)
}
