// Compares the occupations for one client, and lets their coach choose one.
import extra/data_table
import ../../src/comparison { Prospect }
import ../../src/plans
import ./parts { BudgetBadge, Finish }
import ./wording

pub view Prospects(id: Str, on.choose) {
  live prospects = Server.plans.prospects(id)
  live columns = [
    data_table.column("occupation", "Occupation", cell_class: "wrap"),
    data_table.column("course_count", "Courses"),
    data_table.column("end", "Finishes"),
    data_table.column("fees", "Fees", cell_class: "wrap"),
    data_table.column("budget_left", "Budget"),
    data_table.actions_column("Choose", width: 96),
  ]
  live table = data_table.table(@prospects, row => row.id, @columns)

  <data_table.DataTable
    table={@table}
    label="Occupations"
    empty="Your researcher hasn't listed any occupations yet."
  >
    view cell(row, field) {
      match field {
        "occupation" => <strong>{row.occupation}</strong>
        "course_count" => "{row.course_count}"
        "end" => <Finish
          course_count={row.course_count}
          end={row.end}
          may_not_be_quickest={row.may_not_be_quickest}
        />
        "fees" => <Fees prospect={row}/>
        "budget_left" => <BudgetBadge left={row.budget_left}/>
        else => <Choice
          prospect={row}
          on.choose={
            await Server.plans.choose(id, row.id)
            await on.choose()
          }
        />
      }
    }
  </data_table.DataTable>
}

view Fees(prospect: Prospect) {
  <div>{wording.money(prospect.fees)}</div>
  if prospect.other_fees > 0 {
    <small class="muted">"and {wording.money(prospect.other_fees)} for other booked places"</small>
  }
}

view Choice(prospect: Prospect, on.choose) {
  if prospect.is_chosen {
    <span class="badge primary">"Chosen"</span>
  } else {
    <button class="small" aria-label="Choose {prospect.occupation}" on.click={await on.choose()}>
      "Choose"
    </button>
  }
}
