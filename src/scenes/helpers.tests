// Steps that the scenes share.
import test_tabs { BrowserTab, css, role }

// Chooses an option in a combobox.
pub fn pick(tab: BrowserTab, field: Str, option: Str) {
  tab.type(field, option.first_bytes(4))
  tab.click(role(:option, option))
}

// Each row of the table on the screen, with bars between its cells.
pub fn table_rows(tab: BrowserTab) -> List<Text> {
  var rows = List<Text>()
  for cells in tab.texts(css("tbody td")).chunks(tab.count(css("thead th"))) {
    rows.push(cells.join(" | "))
  }

  rows
}

// The figures at the top of a client's route.
pub fn figures(tab: BrowserTab) -> Text { tab.texts(css(".stats dd")).join(" | ") }
