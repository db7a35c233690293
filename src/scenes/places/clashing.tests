// The days that a place takes up, and the warnings when it clashes.
import test_tabs { browser_only, css, role }
import server/scenarios { wait }
import ../../catalogue { Pace }
import ../../main { play }
import ../../support/days { day }
import ../../support/office { Office }
import ../../support/on_page {
  add_time_away_on_page, delays, figures, record_on_page, remove_by_button, remove_from_menu,
  take_one_at_a_time, warnings,
}
import ../../support/set_ups { aiming_for_electrician }

with scenarios, test_tabs

test "a date that would clash is marked, and is followed with a warning if it's booked anyway" {
  play(() => {
    office = aiming_for_electrician()
    tab = office.open_amal()
    tab.click("Mark Safety as booked")
    expect tab.count(role(:menuitem)) == 4 and tab.count(css(".offer .warning")) == 0
    tab.click(role(:menuitem, "8 Mar – 12 Mar 2027"))
    expect office.dates() == "English 0-29, Safety 7-11, Wiring 60-79, Exam 85"

    tab.click("Mark Wiring as booked")
    marked = "11 Mar – 30 Mar 2027 Clashes with the place on Safety (8 Mar – 12 Mar 2027)"
    expect tab.texts(role(:menuitem)) == [marked, "30 Apr – 19 May 2027"]
    tab.click(role(:menuitem, marked))
    expect office.dates() == "English 0-29, Safety 7-11, Wiring 10-29, Exam 30"
    expect warnings(tab) == [
      "The place on Safety (8 Mar – 12 Mar 2027) clashes with the place on Wiring (11 Mar – 30 Mar 2027).",
      "The place on Wiring (11 Mar – 30 Mar 2027) clashes with the place on Safety (8 Mar – 12 Mar 2027).",
    ]
    expect office.list_row().contains("A place clashes")

    remove_from_menu(tab, "Safety")
    expect office.dates() == "English 0-29, Wiring 10-29, Safety 30-34, Exam 35"
    expect warnings(tab).is_empty() and not office.list_row().contains("clashes")
  })
}

test "a date in time away is marked, and its place is warned of even with no occupation" {
  play(() => {
    office = aiming_for_electrician()
    office.add_time_away(11, 12)
    tab = office.open_amal()
    tab.click("Mark Safety as booked")
    tab.click(role(:menuitem, "8 Mar – 12 Mar 2027 Clashes with time away (12 Mar – 13 Mar 2027)"))

    office.remove_job("Electrician")
    expect warnings(office.open_amal()).last()
      == "The place on Safety (8 Mar – 12 Mar 2027) clashes with time away (12 Mar – 13 Mar 2027)."
    expect office.list_row().contains("Check a booking A place clashes")
  })
}

test "in the menu of dates, a date with a warning is well clear of its neighbours" {
  browser_only()
  play(() => {
    office = aiming_for_electrician()

    // There are more dates than fit in the window, and only the third has no warning.
    office.set_starts("Safety", List.filled_by(20, n => 7 * n))
    for (first, last) in [(0, 7), (11, 11), (21, 140)] { office.add_time_away(first, last) }
    tab = office.open_amal()
    tab.click("Mark Safety as booked")
    offers = tab.bounding_boxes(css(".offer"))
    expect offers.size == 20 and tab.count(css(".offer .warning")) == 19
    for i in 1..offers.size {
      expect offers[i].y - (offers[i - 1].y + offers[i - 1].height) >= 12
    }
  })
}

test "a date that has no warning can still cost another place" {
  play(() => {
    office = Office()
    office.add_course("Wiring", 300, 20, [10, 60], pace: :full_time)
    office.add_course("Exam", 50, 1, [30, 85], needs: ["Wiring"], pace: :full_time)
    office.add_course("Safety", 100, 5, [21, 42], pace: :full_time)
    office.aim_for("Fitter", ["Exam", "Safety"])
    office.book("Exam", 30)
    expect office.route() == "Wiring 10-29, Exam 30, Safety 42-46 | 250.00"

    tab = office.open_amal()
    tab.click("Mark Safety as booked")
    expect tab.texts(role(:menuitem)) == ["22 Mar – 26 Mar 2027", "12 Apr – 16 Apr 2027"]
    tab.click(role(:menuitem, "22 Mar – 26 Mar 2027"))
    expect office.route() == "Safety 21-25, Wiring 60-79, Exam 85 | 250.00"
    expect warnings(tab)
      == ["The place on Exam from 31 Mar 2027 would start before its prerequisites end."]
  })
}

test "a place is kept though ignoring it would finish sooner, and though they're then away" {
  play(() => {
    office = aiming_for_electrician()
    office.book("Exam", 30)
    tab = office.open_amal()
    take_one_at_a_time(tab)
    dates = "Wiring 10-29, Exam 30, Safety 42-46, English 70-99"
    expect office.dates() == dates and warnings(tab).is_empty()

    add_time_away_on_page(tab, day(30), day(30))
    expect office.dates() == dates
    expect warnings(tab)
      == ["The place on Exam (31 Mar 2027) clashes with time away (31 Mar 2027)."]
    expect office.list_row().contains("A place clashes")

    tab.click("Remove the time away on 31 Mar 2027")
    expect warnings(tab).is_empty() and not office.list_row().contains("clashes")
  })
}

test "a place that's off the route keeps its days and its mark" {
  play(() => {
    office = aiming_for_electrician()
    office.book("Wiring", 10)
    office.choose("Labourer")
    for pace in [Pace.full_time, :part_time] {
      office.change("Wiring", it => it.pace = pace)
      tab = office.open_amal()
      expect office.dates() == "Safety 30-34" and figures(tab).contains("£300 to spare")
      expect delays(tab)
        == ["Put off from 8 Mar 2027 by the place on Wiring (11 Mar – 30 Mar 2027)"]
    }

    tab = office.open_amal()
    remove_by_button(tab, "Wiring")
    expect office.dates() == "Safety 7-11" and figures(tab).contains("£600 to spare")
  })
}

test "a place that has its result is no longer warned of, but still takes up its days" {
  play(() => {
    office = aiming_for_electrician()
    office.book("Safety", 7)
    office.book("Wiring", 10)
    wait(24h * 11)
    tab = office.open_amal()
    expect warnings(tab).size == 2
    record_on_page(tab, "Safety", true)
    expect warnings(tab).is_empty() and not office.list_row().contains("clashes")

    remove_from_menu(tab, "Wiring")
    tab.click("Mark Wiring as booked")
    expect tab.texts(css(".offer .warning"))
      == ["Clashes with the place on Safety (8 Mar – 12 Mar 2027)"]
  })
}

test "a place that has its result takes up its days even if its qualification was already held" {
  play(() => {
    office = Office()
    office.add_course("Safety", 100, 5, [-4], pace: :full_time)
    office.add_course("Wiring", 300, 20, [0, 1], pace: :full_time)
    office.aim_for("Fitter", ["Safety", "Wiring"])
    office.book("Safety", -4)
    office.hold("Safety")
    tab = office.open_amal()
    record_on_page(tab, "Safety", true)
    expect office.route() == "Wiring 1-20 | 300.00"
    expect delays(tab) == ["Put off from 1 Mar 2027 by the place on Safety (25 Feb – 1 Mar 2027)"]
  })
}
