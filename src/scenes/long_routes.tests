// Routes with more than seven courses.
import test_tabs { css }
import server/scenarios
import ../catalogue { Pace }
import ../main { play }
import ../support/office { Office }
import ../support/on_page { figures, table_rows, warnings }

with scenarios, test_tabs

// These clash with nothing. Part-time ones are all on day 1, and full-time ones from day 100 on.
// Returns their names.
fn add_extras(office: Office, count: Int, pace: Pace) -> List<Text> {
  names = List.filled_by(count, n => "Extra {n}")
  for n, name in names {
    office.add_course(name, 0, 1, [if pace is :part_time { 1 } else { 100 + n }], pace: pace)
  }

  names
}

fn without_extras(office: Office) -> Text {
  office.dates().split_text(", ").list().filter(it => not it.starts_with("Extra")).join(", ")
}

// The place on C can only be followed if B goes before A.
fn with_two_places(extra_count: Int, pace: Pace) -> Office {
  office = Office()
  office.add_course("A", 0, 5, [0, 10], pace: :full_time)
  office.add_course("B", 0, 5, [0, 20, 80], pace: :full_time)
  office.add_course("C", 0, 5, [30, 90], needs: ["A", "B"], pace: :full_time)
  office.add_course("D", 0, 5, [20, 60], pace: :full_time)
  office.aim_for("Fitter", ["A", "B", "C", "D"] + add_extras(office, extra_count, pace))
  office.book("C", 30)
  office.book("D", 20)
  office
}

// A only has a date if it goes before B.
fn with_one_date(pace: Pace) -> Office {
  office = Office()
  office.add_course("A", 0, 10, [0], pace: :full_time)
  office.add_course("B", 0, 5, [0, 10], pace: :full_time)
  office.aim_for("Fitter", ["A", "B"] + add_extras(office, 6, pace))
  office
}

test "part-time courses don't make a route call a good booking too early" {
  extra_count = each(6, 20)
  play(() => {
    office = with_two_places(extra_count, :part_time)
    expect without_extras(office) == "B 0-4, A 10-14, D 20-24, C 30-34"
    expect office.open_amal().count(css(".alert")) == 0
  })
}

test "part-time courses don't leave another without a date" {
  play(() => {
    office = with_one_date(:part_time)
    expect without_extras(office) == "A 0-9, B 10-14"
    tab = office.open_amal()
    expect figures(tab).starts_with("15 Mar 2027 | after 8 courses")
    expect tab.count(css(".alert")) == 0
  })
}

test "a route of eight courses that want the same days says that it may not be the quickest" {
  play(() => {
    office = Office()
    courses = List.filled_by(8, n => "Day {n}")
    for name in courses {
      office.add_course(name, 0, 1, List.filled_by(8, n => n), pace: :full_time)
    }

    office.aim_for("Fitter", courses)
    for tab in [office.open_amal(), office.rita.open_tab("/occupations/{office.id("Fitter")}")] {
      expect tab.has_text(css(".alert"), "This may not be the quickest route.")
    }

    office.book("Day 0", 0)
    expect office.open_amal().count(css(".alert")) == 0
  })
}

test "if the simpler rule leaves a course without a date, every screen says what wasn't tried" {
  play(() => {
    office = with_one_date(:full_time)
    expect without_extras(office) == "B 0-4, A ?"
    tab = office.open_amal()
    expect figures(tab).starts_with("No date yet | Not every order was tried")
    for it in [tab, office.rita.open_tab("/occupations/{office.id("Fitter")}")] {
      expect it.texts(css(".undated")) == ["No date yet, but not every order was tried"]
    }

    tab.click("Compare occupations")
    expect table_rows(tab)[0].contains("| No date yet Not every order was tried |")
    expect office.list_row().contains("| No date yet Not every order was tried |")
  })
}

test "so does the warning about a place that the simpler rule ignores" {
  play(() => {
    office = with_two_places(6, :full_time)
    expect without_extras(office) == "A 0-4, D 20-24, B 80-84, C 90-94"
    expect warnings(office.open_amal()) == [
      "The place on C from 31 Mar 2027 would start before its prerequisites end, but not every order was tried.",
    ]

    // It has a finishing date, so there's nothing to add to that.
    expect not office.list_row().contains("order")
  })
}
