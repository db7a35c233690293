// The list of foreign credentials, which a researcher edits in a dialog.
import calls
import editing { Draft }
import fields
import icons { Icon }
import extra/data_table
import widgets/dialog
import widgets/menus
import ../../src/catalogue { Credential, Entry }
import ../../src/credentials { ListedCredential }
import ./forms { Field, FormButtons, FormDialog }
import ./layout { Shell }
import ./parts { EntryLinks }
import ../../src/account

data Row { id: Text, name: Text, origin: Text, accepted_for: List<Entry> }

Row is fields.Fields

view CredentialsScreen() at "/credentials" in Shell {
  live me = await Server.account.me()
  live listed = await Server.credentials.list()
  live may_edit = @me.allowed.has(:edit_catalogue)
  live columns = [
    data_table.column("name", "Credential", cell_class: "wrap"),
    data_table.column("origin", "From", filter: true),
    data_table.column("accepted", "Accepted for", cell_class: "wrap", has_data: false),
    data_table.actions_column("Change"),
  ]
  live rows = @listed.map(it => Row {
    id: it.id,
    name: it.details.name,
    origin: it.details.origin,
    accepted_for: it.accepted_for,
  })

  live table = data_table.table(@rows, row => row.id, @columns, default_sort: "name")
  var is_adding = false

  <title>"Foreign credentials"</title>
  <header>
    <hgroup>
      <h1>"Foreign credentials"</h1>
      <p>"What people bring with them, and what each is accepted for here."</p>
    </hgroup>
    if @may_edit {
      <button class="primary" on.click={@is_adding = true}>
        <Icon name={icons.plus}/>"Add a credential"
      </button>
    }
  </header>
  <data_table.DataTable table={@table} label="Credentials" empty="No credentials are listed yet.">
    view cell(row, field) {
      match field {
        "accepted" => <EntryLinks entries={row.accepted_for} empty="Nothing yet"/>
        "actions" => if @may_edit and @listed.first_where(it => it.id == row.id) is some(found) {
          <CredentialMenu listed={found}/>
        }
        else => "{@table.cell_text(row, field)}"
      }
    }
  </data_table.DataTable>
  if @is_adding { <NewCredential on.close={@is_adding = false}/> }
}

view CredentialMenu(listed: ListedCredential) {
  live decision = calls.deciding_on(listed.details)
  var is_editing = false

  action remove() {
    skip if running

    if await dialog.confirm(
      "Remove {listed.details.name}?",
      accept: "Remove",
      is_destructive: true,
    ) {
      await Server.credentials.remove(listed.id, @decision.seen)
    }
  }

  <menus.Menu aria-label="Change {listed.details.name}" class="ghost icon small">
    view label() { <Icon name={icons.ellipsis}/> }
    <menus.MenuItem on.click={@is_editing = true}>"Edit"</menus.MenuItem>
    <menus.MenuItem on.click={remove()}>"Remove"</menus.MenuItem>
  </menus.Menu>
  if @is_editing {
    <CredentialEditor listed={listed} on.close={@is_editing = false}/>
  }
}

// `on.add` is given the new credential's id.
pub view NewCredential(on.add: Text, on.close) {
  var draft = Draft<Credential>.blank()

  <FormDialog title="New foreign credential" on.close={on.close()}>
    <form
      edits={edit @draft}
      key="credential"
      on.submit={
        id = await Server.credentials.add(form)
        await on.add(id)
        await on.close()
      }
    >
      <CredentialFields draft={edit @draft}/>
      <FormButtons save="Add" on.cancel={on.close()}/>
    </form>
  </FormDialog>
}

view CredentialEditor(listed: ListedCredential, on.close) {
  var draft = Draft.of(listed.details)

  <FormDialog title="Edit a credential" on.close={on.close()}>
    <form
      edits={edit @draft}
      key={listed.id}
      on.submit={
        await Server.credentials.update(listed.id, form)
        on.close()
      }
    >
      <CredentialFields draft={edit @draft}/>
      <FormButtons on.cancel={on.close()}/>
    </form>
  </FormDialog>
}

view CredentialFields(edit draft: Draft<Credential>) {
  <Field label="Title on the certificate" value={edit @draft.name} required autofocus/>
  <Field label="Country or awarding body" value={edit @draft.origin} required/>
}
