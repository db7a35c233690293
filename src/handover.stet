// Passing a client to another coach.
import calls
import server/backend { Tx, User }
import server/members { Member }
import server/private_rows { Private }
import ./access
import ./account
import ./state { database, State }

// The address tells apart two coaches who have the same name.
pub data Colleague { key id: Text, name: Text, email: Text }

export query colleagues(user: User) -> List<Colleague> {
  others = database.members().list().items.filter(member => can_take_over(member, user))
  others.map(member => Colleague {
    id: member.id,
    name: account.name_of(database.state(), member.id),
    email: member.name,
  })
}

export mutation hand_over(user: User, edit db: State, edit tx: Tx, id: Text, coach_id: Text) {
  claim if succeeds { db.clients.differs_only_at((old db).clients, id) }
  claim if succeeds {
    db.coach_of(id) == coach_id and db.client(id) == (old db).client(id)
  }

  saved = access.own_client(db, user, id)
  if not (tx.members.get(coach_id) is some(member) and can_take_over(member, user)) {
    fail calls.invalid("That person can't take over a client.", field: "coach_id")
  }

  db.clients.put(id, Private(coach_id, saved))
}

// A client who went to someone who can't sign in would be out of everyone's reach.
fn can_take_over(member: Member, from: User) -> Bool {
  member.id != from.id
    and not member.invited
    and not member.disabled
    and access.is_allowed(member.role, :take_clients)
}
