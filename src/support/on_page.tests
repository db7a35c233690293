// What scenes read from a page, and do on it.
import test_tabs { BrowserTab, css, role }
import ../catalogue { Day }

// ## Reading

// Each row of the table on the screen, with bars between its cells.
pub fn table_rows(tab: BrowserTab) -> List<Text> {
  var rows = List<Text>()
  for cells in tab.texts(css("tbody td")).chunks(tab.count(css("thead th"))) {
    rows.push(cells.join(" | "))
  }

  rows
}

// The figures at the top of a client's route.
pub fn figures(tab: BrowserTab) -> Text { tab.texts(css(".stats dd")).join(" | ") }

pub fn warnings(tab: BrowserTab) -> List<Text> { tab.texts(css(".alert.warning p")) }

pub fn delays(tab: BrowserTab) -> List<Text> { tab.texts(css(".delay")) }

// ## Doing

// Chooses an option in a combobox.
pub fn pick(tab: BrowserTab, field: Str, option: Str) {
  tab.type(field, option.first_bytes(4))
  tab.click(role(:option, option))
}

pub fn book_on_page(tab: BrowserTab, course: Str, dates: Str) {
  tab.click("Mark {course} as booked")
  tab.click(role(:menuitem, dates))
}

pub fn record_on_page(tab: BrowserTab, course: Str, has_passed: Bool) {
  tab.click("Booking for {course}")
  tab.click(role(:menuitem, if has_passed { "They passed" } else { "They didn't pass" }))
  tab.click("Record it")
}

pub fn remove_from_menu(tab: BrowserTab, course: Str) {
  tab.click("Booking for {course}")
  tab.click(role(:menuitem, "Remove the booking"))
  tab.click("Remove it")
}

// The button is beside a warning about the place.
pub fn remove_by_button(tab: BrowserTab, course: Str) {
  tab.click("Remove the booking for {course}")
  tab.click("Remove it")
}

pub fn add_time_away_on_page(tab: BrowserTab, first: Day, last: Day, reason: Str = "") {
  tab.click("Add time away")
  tab.type("First day", "{first}")
  tab.type("Last day", "{last}")
  tab.type("Reason (optional, and never printed)", reason)
  tab.click("Add")
}

pub fn take_one_at_a_time(tab: BrowserTab) {
  for target in ["Edit details", "Takes one course at a time", "Save"] { tab.click(target) }
}
