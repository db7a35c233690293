// Proves that what someone is sent about clients doesn't depend on anyone else's. Nothing calls
// this code. main.stet imports it so that it's proved.
import server/backend { Now, ServerZone, User }
import server/private_rows { Private }
import ./account
import ./caseload
import ./client { Client }
import ./clients
import ./holdings
import ./plans
import ./state { State }
import ./times_away

// Whatever happens to someone else's client, and whichever id the user asks about, these queries
// give the same reply or the same refusal. Add any new one that reads a client. A proof can't
// compare two walks of an index, so `caseload.list` has its own claims instead.
pub fn other_clients_change_no_reply(
  edit db: State,
  user: User,
  now: Now,
  zone: ServerZone,
  asked_id: Text,
  changed_id: Str,
  row: Private<Client>?,
) -> ProofOnly<Bool> fails nothing {
  claim result

  before = copy db
  change_unseen(edit db, user, changed_id, row)
  me = ask_both(before, db, it => account.me(user, it))
  profile = ask_both(before, db, it => clients.profile(user, it, asked_id))
  held = ask_both(before, db, it => holdings.list(user, it, asked_id))
  away = ask_both(before, db, it => times_away.list(user, it, asked_id))
  goal = ask_both(before, db, it => plans.goal(user, it, now, zone, asked_id))
  prospects = ask_both(before, db, it => plans.prospects(user, it, now, zone, asked_id))
  proof_only(
    agree(me)
      and agree(profile)
      and agree(held)
      and agree(away)
      and agree(goal)
      and agree(prospects)
  )
}

type Outcome<T, E> = replied(T) | refused(E)

// A refusal could give a client away too, so it's compared as a reply is.
fn outcome<T, E>(call: fn() -> T fails E) -> Outcome<T, E> {
  :replied(call() catch refusal { return :refused(refusal) })
}

// Adds, changes, hands over or deletes a client, unless they're the user's before or after.
fn change_unseen(edit db: State, user: User, id: Str, row: Private<Client>?) {
  if db.clients.get(id)?.owner == user.id or row?.owner == user.id { return }
  if row is some(saved) { db.clients.put(id, saved) } else { db.clients.remove(id) }
}

fn ask_both<T, E>(
  before: State,
  after: State,
  ask: fn(State) -> T fails E,
) -> (Outcome<T, E>, Outcome<T, E>) {
  (outcome(() => ask(before)), outcome(() => ask(after)))
}

spec fn agree<T>(pair: (T, T)) -> Bool { identical(pair.0, pair.1) }
