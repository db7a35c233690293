// What the server saves, and the rules that it follows. Rows are held in memory, and each change is
// synced to a log on disk before the reply is sent.
import server/members
import server/private_rows { Private }
import server/saved_state
import server/store
import ./catalogue { Credential, Occupation, Qualification }
import ./client { Client }
import ./roles { Role }
import ./syllabus { Syllabus }

// A form shows the message that follows each `where`.
pub type UserName = Text
  where not it.is_blank() and it.char_count() <= 100, "Enter a name of up to 100 characters."

pub data ClientIndexes { coach: store.Index<Text> }

pub ClientIndexes is store.Indexes<Text, Private<Client>> {
  fn add_keys(edit self, _id: Text, row: Private<Client>) { @coach.add(row.owner) }
}

pub type State {
  pub names: store.Table<Text, UserName> = store.Table(),  // by account id
  pub credentials: store.Table<Text, Credential> = store.Table(),
  pub qualifications: store.Table<Text, Qualification> = store.Table(),
  pub occupations: store.Table<Text, Occupation> = store.Table(),

  // A row's owner is that client's coach.
  pub clients: store.Table<Text, Private<Client>, store.InMemory, ClientIndexes> = store.Table(),
}

pub State is store.Tables

// It's only none partway through a change, since `invariants` doesn't let a circle be saved.
pub fn State.syllabus(self) -> Syllabus? { Syllabus.of(@qualifications.all().to_map()) }

// What's inside a client's row, whoever their coach is. Only a claim can call this.
pub spec fn State.client(self, id: Str) -> Client? {
  row = try @clients.row(id)
  row.read(private_rows.read_as(row.owner))
}

pub spec fn State.coach_of(self, id: Str) -> Text? { @clients.row(id)?.owner }

pub fn State.has_qualifications(self, ids: [Text]) -> Bool {
  ids.all(id => @qualifications.has(id))
}

pub fn State.has_all_named_by(self, details: Qualification) -> Bool {
  @has_qualifications(details.prerequisites) and details.equivalents.all(id => @credentials.has(id))
}

fn State.has_catalogue_of(self, before: State) -> Bool {
  @credentials.all_changes(before.credentials, (_, _, _) => false)
    and @qualifications.all_changes(before.qualifications, (_, _, _) => false)
    and @occupations.all_changes(before.occupations, (_, _, _) => false)
}

pub const database = saved_state.Database<State>.new()

// Users sign in with an email address that they've shown is theirs. Their session is in a cookie.
pub const store_options: saved_state.Options = saved_state.Options {
  members: members.Options {
    token_transport: :cookie,
    names: :confirmed_emails,
    // This lets an admin who leaves be removed by another.
    top_role: Role.admin.rank(),
  },
}

pub State is saved_state.Stored {
  keeps_members = true
  keeps_jobs = true
  staff_role = Role.admin.rank()  // The lowest rank for an export that takes `Staff`.

  // This runs after every change, whichever mutation, job or sign-up made it. If a rule is broken,
  // nothing is saved. Each `proved require` has `stet prove` show that no mutation can break one.
  fn rules(before: State, after: State, edit tx: saved_state.Tx) {
    State { names, credentials: _, qualifications: _, occupations: _, clients } = after

    only_own_name = names.all_changes(before.names, (member_id, _, _) => member_id == tx.user_id)
    tx.guard_rule(
      "only an admin can set someone else's name",
      only_own_name or tx.role >= Role.admin.rank(),
    )

    kept_catalogue = tx.keeps_rule(
      "a coach can't change the catalogue",
      after.has_catalogue_of(before) or tx.role >= Role.researcher.rank(),
    )
    proved require kept_catalogue

    // A row that was there is judged by whose it was, and a new one by whose it is.
    only_own_clients = clients.all_changes(before.clients, (_, old_row, new_row) => {
      if old_row is some(row) { row.owner == tx.user_id } else { new_row?.owner == tx.user_id }
    })

    kept_clients =
      tx.keeps_rule("only their coach can add, change or delete a client", only_own_clients)
    proved require kept_clients

    only_one_client = clients.all_changes(before.clients, (id, _, _) => {
      clients.all_changes(before.clients, (other_id, _, _) => other_id == id)
    })

    kept_others = tx.keeps_rule("changing one client leaves the others alone", only_one_client)
    proved require kept_others

    // An admin has clients of their own, whose places a change to the catalogue mustn't touch.
    kept_apart = tx.keeps_rule(
      "changing the catalogue leaves every client alone",
      after.has_catalogue_of(before) or clients.all_changes(before.clients, (_, _, _) => false),
    )
    proved require kept_apart
  }

  // These run after every change too, and on the saved rows when a new release starts.
  fn invariants(before: State, after: State, edit checks: saved_state.Checks) {
    if after.has_catalogue_of(before) { return }

    checks.guard_rule("no qualification is its own prerequisite", after.syllabus() is not none)

    is_whole = after.qualifications.all().values().all(details => after.has_all_named_by(details))
      and after.occupations.all()
        .values()
        .all(details => after.has_qualifications(details.requirements))
    checks.guard_rule("nothing in the catalogue refers to an entry that's gone", is_whole)
  }
}
