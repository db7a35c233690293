// A coach's list of their own clients.
import avatar { Avatar }
import icons { Icon }
import locale
import extra/data_table
import ../../src/account
import ../../src/caseload { Case }
import ./client_forms { NewClient }
import ./layout { Shell }
import ./parts { BudgetBadge, Finish, StageStatus }

view ClientsScreen() at "/clients" in Shell {
  live me = await Server.account.me()
  live cases = await Server.caseload.list()
  var is_adding = false

  <title>"Your clients"</title>
  <header>
    <hgroup>
      <h1>"Your clients"</h1>
      <p>"Only you can see these people and their routes."</p>
    </hgroup>
    if @me.allowed.has(:take_clients) {
      <button class="primary" on.click={@is_adding = true}>
        <Icon name={icons.plus}/>"Add a client"
      </button>
    }
  </header>
  if @cases.is_empty() {
    <div class="empty">
      <Icon name={icons.users}/>
      <h2>"No clients yet"</h2>
      <p>
        "Add someone, record what they already hold, and choose an occupation to see their route."
      </p>
    </div>
  } else {
    <CaseTable cases={@cases}/>
  }
  if @is_adding { <NewClient on.close={@is_adding = false}/> }
}

view CaseTable(cases: List<Case>) {
  live columns = [
    data_table.column("name", "Client", cell_class: "wrap", also_shows: ["background"]),
    data_table.column("occupation", "Occupation", filter: true, cell_class: "wrap"),
    data_table.column("next_start", "Next course", cell_class: "wrap", also_shows: ["next_course"]),
    data_table.column("next_stage", "Status", searchable: false),
    data_table.column("end", "Finishes"),
    data_table.column("budget_left", "Budget"),
  ]
  live table = data_table.table(cases, row => row.id, @columns, default_sort: "name")

  <data_table.DataTable table={@table} label="Clients">
    view cell(row, field) { <CaseCell row={row} field={field}/> }
  </data_table.DataTable>
}

view CaseCell(row: Case, field: Str) {
  match field {
    "name" => <div class="person">
      <Avatar name={row.name}/>
      <div class="titled">
        <a class="row-link" href="/clients/{row.id}">{row.name}</a>
        <small>{row.background}</small>
      </div>
    </div>
    "occupation" if row.is_occupation_removed => <span class="warning">"Occupation removed"</span>
    "occupation" if row.occupation.is_empty() => <span class="muted">"Not chosen yet"</span>
    "occupation" => <div class="titled">
      <span>{row.occupation}</span>
      if row.course_count > 0 {
        <small>"{row.course_count.with_noun("course", "courses")} to go"</small>
      }
    </div>
    "next_start" => <div class="titled">
      <span>{row.next_course}</span>
      if row.next_start is some(day) { <small>{locale.date(day)}</small> }
    </div>
    "next_stage" => <CaseStatus row={row}/>
    "end" => if not row.occupation.is_empty() {
      <Finish
        course_count={row.course_count}
        end={row.end}
        may_not_be_quickest={row.may_not_be_quickest}
      />
    }
    else => if row.budget_left is some(left) { <BudgetBadge left={left}/> }
  }
}

view CaseStatus(row: Case) {
  if row.has_unused_booking {
    <span class="status danger">"Check a booking"</span>
  } else if row.next_start is not none {
    <StageStatus stage={row.next_stage}/>
  }
  if row.has_clash {
    <div><span class="status danger">"A place clashes"</span></div>
  }
  if row.has_place_in_doubt {
    <div><span class="status danger">"Check with the provider"</span></div>
  }
}
