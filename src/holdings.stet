// What a client already holds.
import calls
import time { Date }
import server/backend { User }
import server/private_rows { Private }
import ./access
import ./client { Client, Holding }
import ./lookup
import ./state { State }

// What the catalogue makes of a holding today.
pub type Standing = local(passed_on: Date?) | foreign | unlisted

// `counts_as` names the qualifications that accept it.
pub data ListedHolding { key id: Text, name: Text, standing: Standing, counts_as: List<Text> }

export query list(user: User, db: State, id: Text) -> List<ListedHolding> {
  access.own_client(db, user, id).holdings.map(holding => {
    (name, standing) = look_up(db, holding)
    counts_as = lookup.qualifications_accepting(db, holding.id).map(it => it.name)
    ListedHolding { id: holding.id, name, standing, counts_as }
  })
}

fn look_up(db: State, holding: Holding) -> (Text, Standing) {
  if lookup.qualification(db, holding.id) is some(entry) {
    return (entry.name, :local(holding.passed_on))
  }

  credential = lookup.credential(db, holding.id) else return (holding.name, :unlisted)
  (credential.name, :foreign)
}

// `entry_id` is a qualification's or a credential's.
export mutation add(user: User, edit db: State, id: Text, entry_id: Text) {
  claim if succeeds { db.clients.differs_only_at((old db).clients, id) }
  claim if succeeds { db.coach_of(id) == user.id }
  claim if succeeds {
    (old db).client(id) is some(before)
      and db.client(id) is some(after)
      and after == Client { ..before, holdings: after.holdings }
      and after.holdings.any(it => it.id == entry_id)
      and before.holdings.all(it => after.holdings.has(it))
      and after.holdings.all(it => it.id == entry_id or before.holdings.has(it))
  }

  var saved = access.own_client(db, user, id)
  entry = lookup.qualification_or_credential(db, entry_id)
    else fail calls.invalid("That has just been removed from the catalogue.")

  saved.hold(Holding { id: entry.id, name: entry.name })
  db.clients.put(id, Private(user.id, saved))
}

export mutation remove(user: User, edit db: State, id: Text, entry_id: Text) {
  claim if succeeds { db.clients.differs_only_at((old db).clients, id) }
  claim if succeeds { db.coach_of(id) == user.id }
  claim if succeeds {
    (old db).client(id) is some(before)
      and db.client(id) is some(after)
      and after == Client { ..before, holdings: after.holdings }
      and after.holdings == before.holdings.filter(it => it.id != entry_id)
  }

  var saved = access.own_client(db, user, id)
  saved.holdings.retain(holding => holding.id != entry_id)
  db.clients.put(id, Private(user.id, saved))
}
