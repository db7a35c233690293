// Passing clients to another coach.
import calls
import fields
import server/backend { Staff, Tx, User }
import server/members { Member }
import server/private_rows { Private }
import ./access
import ./account
import ./roles
import ./state { database, Move, State }

// The address tells apart two coaches who have the same name.
pub data Colleague { key id: Text, name: Text, email: Text }

export query colleagues(user: User) -> List<Colleague> {
  others =
    database.members().list().items.filter(member => member.id != user.id and can_take_over(member))
  others.map(member => Colleague {
    id: member.id,
    name: account.name_of(database.state(), member.id),
    email: member.name,
  })
}

export mutation hand_over(user: User, edit db: State, edit tx: Tx, id: Text, coach_id: Text) {
  claim if succeeds { db.clients.differs_only_at((old db).clients, id) }
  claim if succeeds {
    db.coach_of(id) == coach_id and db.client(id) == (old db).client(id)
  }

  saved = access.own_client(db, user, id)
  check_can_take_over(tx, coach_id)
  db.clients.put(id, Private(coach_id, saved))
}

// For a coach who has left without handing over. The admin mustn't learn whether they had clients,
// so nothing here is refused, returned or recorded differently if they had none.
export mutation move_all(_: Staff, edit db: State, edit tx: Tx, from_id: Text, coach_id: Text) {
  // Whether it's accepted depends on the accounts alone.
  claim succeeds
    == ((old tx).members.get(from_id)?.disabled == true
      and (old tx).members.get(coach_id) is some(heir)
      and coach_id != tx.user_id
      and not heir.disabled
      and not heir.invited
      and roles.with_rank(heir.role) is :coach | :admin)

  // All of that account's clients move, nobody else's do, and only their coach changes.
  claim if succeeds {
    every id: Text {
      db.client(id) == (old db).client(id)
        and db.coach_of(id)
          == if (old db).coach_of(id) == from_id { some(coach_id) } else { (old db).coach_of(id) }
    }
  }

  claim if succeeds {
    db.moves.row((old db).moves.size())
      == Move { from_id, to_id: coach_id, admin_id: tx.user_id, at: tx.now }
  }

  if tx.members.get(from_id)?.disabled != true {
    fail calls.invalid("Only a disabled account's clients can be moved.")
  }

  check_can_take_over(tx, coach_id)
  db.moves.insert(db.moves.size(), Move {
    from_id,
    to_id: coach_id,
    admin_id: tx.user_id,
    at: tx.now,
  })

  ids = db.clients.all_with_key(it => it.coach, from_id).keys()
  for done, id in ids {
    invariant every it: Text {
      db.client(it) == (old db).client(it)
        and db.coach_of(it)
          == if ids[..done].has(it) { some(coach_id) } else { (old db).coach_of(it) }
    }

    row = db.clients.get(id) else panic("the index has just listed it")
    saved = row.read(private_rows.read_as(from_id)) else panic("the index is by coach")
    db.clients.put(id, Private(coach_id, saved))
  }
}

pub data ListedMove { key number: Int, at: Moment, leaver: Text, new_coach: Text, admin: Text }

pub ListedMove is fields.Fields

export query moves(_: Staff) -> List<ListedMove> {
  database.state().moves.all().to_list().map(((number, move)) => ListedMove {
    number,
    at: move.at,
    leaver: describe(move.from_id),
    new_coach: describe(move.to_id),
    admin: describe(move.admin_id),
  })
}

// Withdrawing an invitation is the only way to remove an account.
fn describe(member_id: Str) -> Text {
  member = database.members().get(member_id) else return "Someone whose invitation was withdrawn"
  "{account.name_of(database.state(), member_id)} ({member.name})"
}

fn check_can_take_over(tx: Tx, coach_id: Str) {
  if coach_id == tx.user_id
      or not (tx.members.get(coach_id) is some(member) and can_take_over(member)) {
    fail calls.invalid("That person can't take over a client.", field: "coach_id")
  }
}

// A client who went to someone who can't sign in would be out of everyone's reach.
fn can_take_over(member: Member) -> Bool {
  not member.invited and not member.disabled and access.is_allowed(member.role, :take_clients)
}
