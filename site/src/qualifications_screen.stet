// The list of local qualifications.
import icons { Icon }
import locale
import extra/data_table { FilterOption }
import ../../src/account
import ../../src/catalogue { Kind }
import ../../src/qualifications { ListedQualification }
import ./layout { Shell }
import ./parts { KindBadge }
import ./wording

view QualificationsScreen() at "/qualifications" in Shell {
  live me = await Server.account.me()
  live listed = await Server.qualifications.list()
  live undated = @listed.filter(row => row.next_start is none).map(row => row.name)

  <title>"Qualifications"</title>
  <header>
    <hgroup>
      <h1>"Qualifications"</h1>
      <p>"What employers ask for here, and the course that leads to each."</p>
    </hgroup>
    if @me.allowed.has(:edit_catalogue) {
      <a class="button primary" href="/qualifications/new">
        <Icon name={icons.plus}/>"Add a qualification"
      </a>
    }
  </header>
  if not @undated.is_empty() {
    <p class="alert warning">
      "No start dates are coming up for {locale.list(@undated)}. That holds up any route which goes that way."
    </p>
  }
  <QualificationTable listed={@listed}/>
}

view QualificationTable(listed: List<ListedQualification>) {
  live kinds = Kind.all.map(kind => FilterOption { value: kind.name, label: kind.label })
  live columns = [
    data_table.column("name", "Qualification", cell_class: "wrap", also_shows: ["provider"]),
    data_table.column("kind", "Kind", options: @kinds),
    data_table.column("length", "Length", has_data: false),
    data_table.column("next_start", "Next start"),
    data_table.column("equivalent_count", "Equivalents"),
    data_table.column("fee", "Fee"),
  ]
  live table = data_table.table(listed, row => row.id, @columns, default_sort: "name")

  <data_table.DataTable
    table={@table}
    label="Qualifications"
    empty="No qualifications are listed yet."
  >
    view cell(row, field) {
      match field {
        "name" => <div class="titled">
          <a class="row-link" href="/qualifications/{row.id}">{row.name}</a>
          <small>{row.provider}</small>
        </div>
        "kind" => <KindBadge kind={row.kind}/>
        "length" => "{wording.length(row.length)}"
        "next_start" if row.next_start is some(start) => "{locale.date(start)}"
        "next_start" => <span class="status warning">"None listed"</span>
        "fee" => "{wording.money(row.fee)}"
        else => "{@table.cell_text(row, field)}"
      }
    }
  </data_table.DataTable>
}
