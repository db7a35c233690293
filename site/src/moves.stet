// Moving the clients of someone who has left, and the record of each time that was done.
import locale
import extra/data_table
import widgets/dialog
import widgets/toasts
import ../../src/handover { ListedMove }
import ../../src/people { Person }
import ./forms { FormButtons, FormDialog }

pub view MoveClients(leaver: Person, on.close) {
  live colleagues = Server.handover.colleagues()

  fn move_to(coach_id: Text) {
    heir = (@colleagues else []).first_where(it => it.id == coach_id) else return
    question = "Hand all of {leaver.name}'s clients to {heir.name} ({heir.email})?"
    detail = "You can't undo this, and enabling the account again won't bring them back."
    if not await dialog.confirm(question, detail, accept: "Hand them over", is_destructive: true) {
      return
    }

    await Server.handover.move_all(leaver.id, coach_id)
    toasts.show("Any clients that {leaver.name} had are now {heir.name}'s.", kind: :success)
    await on.close()
  }

  <FormDialog title="Hand over {leaver.name}'s clients" on.close={on.close()}>
    <form data-never-store="" on.submit={await move_to(form)}>
      <p>
        "Their new coach will see everything about them. You won't see them, or be told whether there were any."
      </p>
      <div>
        <label>
          "New coach"
          <select name="coach_id" required>
            <option value="">"Choose someone"</option>
            for colleague in @colleagues else [] {
              <option value={colleague.id}>"{colleague.name} ({colleague.email})"</option>
            }
          </select>
        </label>
      </div>
      <FormButtons save="Continue" on.cancel={on.close()}/>
    </form>
  </FormDialog>
}

pub view MoveTable(moves: List<ListedMove>) {
  live columns = [
    data_table.column("at", "When"),
    data_table.column("leaver", "Any clients of", cell_class: "wrap"),
    data_table.column("new_coach", "Handed to", cell_class: "wrap"),
    data_table.column("admin", "By", cell_class: "wrap"),
  ]
  live table = data_table.table(moves, move => "{move.number}", @columns, default_sort: "-at")

  <data_table.DataTable table={@table} label="Handovers by admins">
    view cell(move, field) {
      if field == "at" { "{locale.date_time(move.at)}" } else { "{@table.cell_text(move, field)}" }
    }
  </data_table.DataTable>
}
