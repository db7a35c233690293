// What the server saves, and the rules that it follows. Rows are held in memory, and each change is
// synced to a log on disk before the reply is sent.
import system
import server/members
import server/private_rows { Private }
import server/saved_state
import server/store
import ./catalogue { Credential, Occupation, Qualification }
import ./client { Client }
import ./roles { Role }
import ./syllabus { Syllabus }

// A form shows the message that follows each `where`.
pub type UserName = Text
  where not it.is_blank() and it.char_count() <= 100, "Enter a name of up to 100 characters."

pub data ClientIndexes { coach: store.Index<Text> }

pub ClientIndexes is store.Indexes<Text, Private<Client>> {
  fn add_keys(edit self, _id: Text, row: Private<Client>) { @coach.add(row.owner) }
}

// An admin handed all of a disabled account's clients to someone else. Admins see this, so it's the
// same whether or not there were any. The ids are accounts'.
pub data Move { from_id: Text, to_id: Text, admin_id: Text, at: Moment }

pub type State {
  pub names: store.Table<Text, UserName> = store.Table(),  // by account id
  pub credentials: store.Table<Text, Credential> = store.Table(),
  pub qualifications: store.Table<Text, Qualification> = store.Table(),
  pub occupations: store.Table<Text, Occupation> = store.Table(),

  // A row's owner is that client's coach.
  pub clients: store.Table<Text, Private<Client>, store.InMemory, ClientIndexes> = store.Table(),

  // These are numbered from 0, in the order that they were made.
  pub moves: store.Table<Int, Move> = store.Table(),
}

pub State is store.Tables

// It's only none partway through a change, since `invariants` doesn't let a circle be saved.
pub fn State.syllabus(self) -> Syllabus? { Syllabus.of(@qualifications.all().to_map()) }

// What's inside a client's row, whoever their coach is. Only a claim can call this.
pub spec fn State.client(self, id: Str) -> Client? {
  row = try @clients.row(id)
  row.read(private_rows.read_as(row.owner))
}

pub spec fn State.coach_of(self, id: Str) -> Text? { @clients.row(id)?.owner }

pub fn State.has_qualifications(self, ids: [Text]) -> Bool {
  ids.all(id => @qualifications.has(id))
}

pub fn State.has_all_named_by(self, details: Qualification) -> Bool {
  @has_qualifications(details.prerequisites)
    and details.equivalents.all(id => @credentials.has(id) or @qualifications.has(id))
}

fn State.has_catalogue_of(self, before: State) -> Bool {
  @credentials.all_changes(before.credentials, (_, _, _) => false)
    and @qualifications.all_changes(before.qualifications, (_, _, _) => false)
    and @occupations.all_changes(before.occupations, (_, _, _) => false)
}

// The move that this change has recorded, if any.
fn State.move_since(self, before: State) -> Move? {
  number = before.moves.size()
  if before.moves.has(number) { none } else { @moves.get(number) }
}

// An admin makes it, in their own name, from a disabled account to someone else.
fn Move.is_allowed(self, tx: saved_state.Tx) -> Bool {
  tx.role >= Role.admin.rank()
    and @admin_id == tx.user_id
    and @to_id != tx.user_id
    and tx.members.get(@from_id)?.disabled == true
}

// The client was that account's, and only their coach has changed.
fn Move.explains(self, old_row: Private<Client>?, new_row: Private<Client>?) -> Bool {
  old_row?.read(private_rows.read_as(@from_id)) is some(saved)
    and new_row == Private(@to_id, copy saved)
}

pub const database = saved_state.Database<State>.new()

// Users sign in with an email address that they've shown is theirs. Their session is in a cookie.
pub const store_options: saved_state.Options = saved_state.Options {
  members: members.Options {
    token_transport: :cookie,
    names: :confirmed_emails,
    // This lets an admin who leaves be removed by another.
    top_role: Role.admin.rank(),
  },
  // A move is one change. Refusing a large one would strand those clients, and reveal them.
  max_change_bytes: system.no_limit,
}

pub State is saved_state.Stored {
  keeps_members = true
  keeps_jobs = true
  staff_role = Role.admin.rank()  // The lowest rank for an export that takes `Staff`.

  // This runs after every change, whichever mutation, job or sign-up made it. If a rule is broken,
  // nothing is saved. Each `proved require` has `stet prove` show that no mutation can break one.
  fn rules(before: State, after: State, edit tx: saved_state.Tx) {
    State { names, credentials: _, qualifications: _, occupations: _, clients, moves } = after

    only_own_name = names.all_changes(before.names, (member_id, _, _) => member_id == tx.user_id)
    tx.guard_rule(
      "only an admin can set someone else's name",
      only_own_name or tx.role >= Role.admin.rank(),
    )

    kept_catalogue = tx.keeps_rule(
      "a coach can't change the catalogue",
      after.has_catalogue_of(before) or tx.role >= Role.researcher.rank(),
    )
    proved require kept_catalogue

    only_allowed_moves = moves.all_changes(before.moves, (_, old_move, new_move) => {
      old_move is none and new_move is some(made) and made.is_allowed(tx)
    })

    kept_moves = tx.keeps_rule("a move has to be allowed, and its record stays", only_allowed_moves)
    proved require kept_moves

    // A change that records a move does nothing else to any client. Otherwise a row that was there
    // is judged by whose it was, and a new one by whose it is.
    move = after.move_since(before)
    only_own_clients = clients.all_changes(before.clients, (_, old_row, new_row) => {
      if move is some(made) { return made.explains(old_row, new_row) }
      if old_row is some(row) { row.owner == tx.user_id } else { new_row?.owner == tx.user_id }
    })

    kept_clients =
      tx.keeps_rule("only their coach can add, change or delete a client", only_own_clients)
    proved require kept_clients

    only_one_client = move is not none or clients.all_changes(before.clients, (id, _, _) => {
      clients.all_changes(before.clients, (other_id, _, _) => other_id == id)
    })

    kept_others = tx.keeps_rule("changing one client leaves the others alone", only_one_client)
    proved require kept_others

    // An admin has clients of their own, whose places a change to the catalogue mustn't touch.
    kept_apart = tx.keeps_rule(
      "changing the catalogue leaves every client alone",
      after.has_catalogue_of(before) or clients.all_changes(before.clients, (_, _, _) => false),
    )
    proved require kept_apart
  }

  // These run after every change too, and on the saved rows when a new release starts.
  fn invariants(before: State, after: State, edit checks: saved_state.Checks) {
    if after.has_catalogue_of(before) { return }

    checks.guard_rule("no qualification is its own prerequisite", after.syllabus() is not none)
    checks.guard_rule(
      "no qualification is its own equivalent",
      after.qualifications.all().to_list().all(((id, details)) => not details.equivalents.has(id)),
    )

    is_whole = after.qualifications.all().values().all(details => after.has_all_named_by(details))
      and after.occupations.all()
        .values()
        .all(details => after.has_qualifications(details.requirements))
    checks.guard_rule("nothing in the catalogue refers to an entry that's gone", is_whole)
  }
}
