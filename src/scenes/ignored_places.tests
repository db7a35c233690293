// What a place costs once the route ignores it. Today is day 0.
import test_tabs { css }
import server/scenarios { wait }
import ../main { play }
import ../support/office { Office }
import ../support/on_page { figures, record_on_page, table_rows, warnings }

with scenarios, test_tabs

// Books Amal on Trade, which then turns out to need B1.
fn with_ignored_place(start: Int) -> Office {
  office = Office()
  office.add_course("Trade", 400, 20, [-9, 5, 40])
  office.aim_for("Fitter", ["Trade"])
  office.book("Trade", start)
  office.add_course("B1", 240, 30, [0])
  office.set_needs("Trade", ["B1"])
  office
}

test "an ignored place that has begun counts as well as the new session, on every screen" {
  play(() => {
    office = with_ignored_place(-9)
    expect office.route() == "B1 0-29, Trade 40-59 | -340.00"
    tab = office.open_amal()
    expect figures(tab)
      == "29 Apr 2027 | after 2 courses | £640 | £340 over | £400 | £700 | The fees don't fit"
    expect warnings(tab) == [
      "The place on Trade from 20 Feb 2027 would start before its prerequisites end. Its fee of £400 still counts against the budget, and another date can't be booked until it has its result or is removed.",
    ]

    tab.click("Compare occupations")
    expect table_rows(tab)
      == ["Fitter | 2 | 29 Apr 2027 | £640 and £400 for other booked places | £340 over | Chosen"]
    expect office.list_row().ends_with("£340 over")
  })
}

test "the new session can't be booked until that place is removed" {
  play(() => {
    office = with_ignored_place(-9)
    before = office.plan()
    expect office.book("Trade", 40) fails e
      and e.message
        == "First record the result of their earlier place on Trade, or remove that booking."
    expect office.plan() == before

    office.cancel("Trade", -9)
    office.book("Trade", 40)
    expect office.route() == "B1 0-29, Trade 40-59 | 60.00"
  })
}

test "that place's result moves its fee to what's been spent" {
  has_passed = each(false, true)
  play(() => {
    office = with_ignored_place(-9)
    wait(24h * 10)
    expect office.route() == "B1 ?, Trade ? | -340.00"
    tab = office.open_amal()
    record_on_page(tab, "Trade", has_passed)
    expect office.route() == if has_passed { " | 300.00" } else { "B1 ?, Trade ? | -340.00" }
    expect tab.texts(css("#about dd")) == ["£700", "£400"] and warnings(tab).is_empty()
  })
}

test "before its first day, an ignored place isn't counted, and a new booking replaces it" {
  play(() => {
    office = with_ignored_place(5)
    expect office.route() == "B1 0-29, Trade 40-59 | 60.00"
    office.book("Trade", 40)
    expect office.route() == "B1 0-29, Trade 40-59 | 60.00"
    expect warnings(office.open_amal()).is_empty()
  })
}

test "an ignored place that's left alone counts from its first day" {
  play(() => {
    office = with_ignored_place(5)
    wait(24h * 4)
    expect office.route() == "B1 ?, Trade ? | 60.00"
    wait(24h)
    expect office.route() == "B1 ?, Trade ? | -340.00"
  })
}
