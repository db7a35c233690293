// The days on which a client can't attend a course, such as a stay in hospital.
import calls
import server/backend { User }
import server/private_rows { Private }
import ./access
import ./catalogue { Day, Notes }
import ./client { Client, TimeAway }
import ./state { State }

const limit = 50

// This is the only reply that has the reasons.
export query list(user: User, db: State, id: Text) -> List<TimeAway> {
  access.own_client(db, user, id).times_away.sorted_by(it => (it.first, it.last))
}

export mutation add(user: User, edit db: State, id: Text, first: Day, last: Day, reason: Notes) {
  claim succeeds
    == (access.own_client(old db, user, id) returns before
      and first <= last
      and before.times_away.size < 50)

  claim if succeeds { db.clients.differs_only_at((old db).clients, id) }
  claim if succeeds { db.coach_of(id) == user.id }
  claim if succeeds {
    (old db).client(id) is some(before)
      and db.client(id) is some(after)
      and after == Client { ..before, times_away: after.times_away }
      and after.times_away == before.times_away + [TimeAway { first, last, reason }]
  }

  var saved = access.own_client(db, user, id)
  if last < first {
    fail calls.invalid("The last day can't be before the first.", field: "last")
  }

  if saved.times_away.size >= limit {
    fail calls.invalid("A client can have up to {limit} times away. Remove one first.")
  }

  saved.times_away.push(TimeAway { first, last, reason })
  db.clients.put(id, Private(user.id, saved))
}

// allow(mass-assignment): `seen` is only compared.
export mutation remove(user: User, edit db: State, id: Text, seen: TimeAway) {
  claim if succeeds { db.clients.differs_only_at((old db).clients, id) }
  claim if succeeds { db.coach_of(id) == user.id }
  claim if succeeds {
    (old db).client(id) is some(before)
      and db.client(id) is some(after)
      and after == Client { ..before, times_away: after.times_away }
      and any at, it in before.times_away {
        it == seen and after.times_away == before.times_away[..at] + before.times_away[at + 1..]
      }
  }

  var saved = access.own_client(db, user, id)
  position =
    saved.times_away.find(seen) else fail calls.invalid("That time away has already been removed.")

  _ = saved.times_away.remove(position)
  db.clients.put(id, Private(user.id, saved))
}
