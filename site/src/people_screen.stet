// The admins' list of accounts. For anyone else the query is refused, and they get the error page.
import icons { Icon }
import extra/data_table
import widgets/menus
import widgets/toasts
import ../../src/handover
import ../../src/people { Person }
import ../../src/roles { Role }
import ./forms { Field }
import ./layout { Shell }
import ./moves { MoveClients, MoveTable }

view PeopleScreen() at "/people" in Shell {
  live everyone = await Server.people.list()
  live past_moves = await Server.handover.moves()
  var leaver: Person? = none
  live columns = [
    data_table.column("name", "Name"),
    data_table.column("email", "Email"),
    data_table.column("role", "Role"),
    data_table.column("status", "Status", has_data: false),
    data_table.actions_column("Change"),
  ]
  live table = data_table.table(@everyone, person => person.id, @columns, default_sort: "name")

  <title>"People"</title>
  <header>
    <hgroup>
      <h1>"People"</h1>
      <p>
        "Before a coach leaves, ask them to hand over their clients. If they haven't, disable their account, and you can then hand them all to someone else."
      </p>
    </hgroup>
  </header>
  <data_table.DataTable table={@table} label="People">
    view cell(person, field) {
      match field {
        "status" => <Status person={person}/>
        "actions" => if person.may_change {
          <PersonMenu person={person} on.move={@leaver = person}/>
        }
        else => "{@table.cell_text(person, field)}"
      }
    }
  </data_table.DataTable>
  <section class="card stack">
    <h2>"Invite someone"</h2>
    <InvitationForm/>
  </section>
  if not @past_moves.is_empty() {
    <section class="stack" id="moves">
      <h2>"Handovers by admins"</h2>
      <MoveTable moves={@past_moves}/>
    </section>
  }
  if @leaver is some(leaver) { <MoveClients leaver={leaver} on.close={@leaver = none}/> }
}

view Status(person: Person) {
  if person.is_disabled {
    <span class="status danger">"Disabled"</span>
  } else if person.is_invited {
    <span class="status warning">"Invited"</span>
  } else {
    <span class="status success">"Active"</span>
  }
}

view PersonMenu(person: Person, on.move) {
  <menus.Menu aria-label="Change {person.email}" class="ghost icon small">
    view label() { <Icon name={icons.ellipsis}/> }
    for role in Role.all if role != person.role key role {
      <menus.MenuItem on.click={await Server.people.set_role(person.id, role)}>
        "Make {role.name}"
      </menus.MenuItem>
    }
    <menus.MenuItem on.click={await Server.people.set_disabled(person.id, not person.is_disabled)}>
      if person.is_disabled { "Enable" } else { "Disable" }
    </menus.MenuItem>
    if person.is_disabled {
      <menus.MenuItem on.click={on.move()}>"Hand over their clients"</menus.MenuItem>
    }
    if person.is_invited {
      <menus.MenuItem on.click={await Server.people.withdraw(person.id)}>
        "Withdraw the invitation"
      </menus.MenuItem>
    }
  </menus.Menu>
}

view InvitationForm() {
  <form
    on.submit={
      await Server.people.invite(form)
      form.reset()
      toasts.show("The invitation is on its way.", kind: :success)
    }
  >
    <div class="columns">
      <Field label="Their name" name="name" required autocomplete="off"/>
      <Field label="Their email" name="email" type="email" required autocomplete="off"/>
      <label>
        "Their role"
        <select name="role">
          for role in Role.all key role { <option value={role}>{role.name}</option> }
        </select>
      </label>
    </div>
    <p class="muted">
      "A coach plans routes for their own clients, and a researcher keeps the catalogue. An admin does both, and can demote or disable any other admin, including you."
    </p>
    <footer><button class="primary">"Invite"</button></footer>
  </form>
}
