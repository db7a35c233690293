// A place that the route doesn't follow: what the coach is told, and how its fee counts.
import test_tabs { BrowserTab, css }
import server/scenarios { becomes_true, wait }
import ../../account { joined }
import ../../catalogue { Amount }
import ../../main { play }
import ../../plans
import ../../support/by_call { aiming_for }
import ../../support/days { date }
import ../../support/office { Office }
import ../../support/on_page {
  book_on_page, figures, pick, record_on_page, remove_by_button, table_rows, warnings,
}
import ../../support/sample { Sample }
import ../../support/set_ups { a_week_into_english, remove_labourer_and_its_courses }

with scenarios, test_tabs

test "a coach is told why the route has stopped using a booking" {
  play(() => {
    (sample, ann) = (Sample(), joined("ann"))
    id = aiming_for(ann, sample.electrician)
    tab = ann.open_tab("/clients/{id}")
    book_on_page(tab, "Wiring", "5 Apr – 25 Apr 2027")
    expect tab.is_visible("Booked") and tab.count(css(".alert")) == 0

    book_on_page(tab, "English", "3 May – 30 May 2027")
    expect tab.is_visible(
      "The place on Wiring from 5 Apr 2027 would start before its prerequisites end."
    )
    expect tab.texts(css(".when"))[..2] == ["3 May – 30 May 2027", "7 Jun – 27 Jun 2027"]

    sample.change(sample.wiring, it => it.start_dates = [date(6, 7)])
    wait(15s)
    expect tab.texts(css(".alert p"))
      == ["The place on Wiring from 5 Apr 2027 would start before its prerequisites end."]
    ann.send(Server.plans.choose(id, sample.labourer))
    expect becomes_true(15s, () => tab.has_text(css(".alert"), "isn't needed for this route"))
    tab.click("Your clients")
    expect tab.is_visible("Check a booking")
    tab.click("Amal")
    remove_by_button(tab, "Wiring")
    expect tab.count(css(".alert")) == 0
  })
}

// ## If its course isn't needed

// How the budget stands for each occupation.
fn comparison(tab: BrowserTab) -> List<Text> {
  tab.click("Compare occupations")
  tab.texts(css("tbody strong, tbody .badge:not(.primary)"))
}

test "a place that's off the route counts against the budget until it's removed" {
  play(() => {
    office = a_week_into_english()
    tab = office.open_amal()
    expect comparison(tab) == ["Carer", "£100 over", "Labourer", "£100 to spare"]
    expect table_rows(tab)[0].contains("| £300 and £200 for other booked places |")

    tab.click("Choose Carer")
    expect tab.texts(css(".stats dt")) == ["Finishes", "Fees", "Other booked places", "Budget"]
    expect figures(tab)
      == "24 Mar 2027 | after 1 course | £300 | £100 over | £200 | £400 | The fees don't fit"
    expect warnings(tab) == [
      "The place on English from 22 Feb 2027 isn't needed for this route. Its fee of £200 still counts against the budget.",
    ]
    expect office.list_row().ends_with("£100 over")

    remove_by_button(tab, "English")
    expect figures(tab)
      == "24 Mar 2027 | after 1 course | £300 | £100 to spare | £400 | The fees fit"
    expect office.list_row().ends_with("£100 to spare")
    expect comparison(tab)[..2] == ["Carer", "£100 to spare"]
  })
}

test "a place that's off the route counts at its own fee, and only as spent once it has its result" {
  play(() => {
    office = a_week_into_english()
    office.choose("Carer")
    office.change("English", it => it.fee = 350)
    wait(24h * 20)
    tab = office.open_amal()
    expect figures(tab).ends_with("£300 | £100 over | £200 | £400 | The fees don't fit")
    record_on_page(tab, "English", false)
    expect figures(tab).ends_with("£300 | £100 over | £200 | The fees don't fit")
    expect tab.texts(css(".stats dt")) == ["Finishes", "Fees", "Left of £400"]
  })
}

test "a place counts even if the client needs no courses" {
  play(() => {
    office = a_week_into_english()
    office.hold("Safety")
    tab = office.open_amal()
    expect tab.is_visible("Qualified now. No courses are needed.")
    expect figures(tab) == "£0 | £200 to spare | £200 | £400 | The fees fit"
    expect office.list_row().ends_with("Qualified now | £200 to spare")
  })
}

// ## If it would start too early

test "a booked course that's planned afresh only counts once, at the route's fee" {
  (fee, sums) = each<(Amount, Str)>((100, "£300 | £100 to spare"), (150, "£350 | £50 to spare"))
  play(() => {
    office = a_week_into_english()
    office.book("Safety", 28)
    office.cancel("English", -7)
    office.change("Safety", it => it.fee = fee)
    tab = office.open_amal()
    expect tab.texts(css(".when")) == ["5 Apr – 2 May 2027", "10 May – 14 May 2027"]
    expect warnings(tab)
      == ["The place on Safety from 29 Mar 2027 would start before its prerequisites end."]
    expect figures(tab) == "14 May 2027 | after 2 courses | {sums} | £400 | The fees fit"
  })
}

// Books Amal on Trade, which then turns out to need B1.
fn with_ignored_place(start: Int) -> Office {
  office = Office()
  office.add_course("Trade", 400, 20, [-9, 5, 40])
  office.aim_for("Fitter", ["Trade"])
  office.book("Trade", start)
  office.add_course("B1", 240, 30, [0])
  office.set_needs("Trade", ["B1"])
  office
}

test "an ignored place that has begun counts as well as the new session, on every screen" {
  play(() => {
    office = with_ignored_place(-9)
    expect office.route() == "B1 0-29, Trade 40-59 | -340.00"
    tab = office.open_amal()
    expect figures(tab)
      == "29 Apr 2027 | after 2 courses | £640 | £340 over | £400 | £700 | The fees don't fit"
    expect warnings(tab) == [
      "The place on Trade from 20 Feb 2027 would start before its prerequisites end. Its fee of £400 still counts against the budget, and another date can't be booked until it has its result or is removed.",
    ]

    tab.click("Compare occupations")
    expect table_rows(tab)
      == ["Fitter | 2 | 29 Apr 2027 | £640 and £400 for other booked places | £340 over | Chosen"]
    expect office.list_row().ends_with("£340 over")
  })
}

test "that place counts against every occupation, until the route can follow it again" {
  play(() => {
    office = with_ignored_place(-9)
    office.set_starts("Trade", [-9, 40])
    office.add_job("Tutor", ["B1"])
    tab = office.open_amal()
    tab.click("Compare occupations")
    expect table_rows(tab) == [
      "Tutor | 1 | 30 Mar 2027 | £240 and £400 for other booked places | £60 to spare | Choose",
      "Fitter | 2 | 29 Apr 2027 | £640 and £400 for other booked places | £340 over | Chosen",
    ]

    pick(tab, "Add something they hold", "B1")
    expect table_rows(tab) == [
      "Tutor | 0 | Qualified now | £0 and £400 for other booked places | £300 to spare | Choose",
      "Fitter | 1 | 11 Mar 2027 | £400 | £300 to spare | Chosen",
    ]
    expect office.dates() == "Trade -9-10" and warnings(office.open_amal()).is_empty()
  })
}

test "the new session can't be booked until that place is removed" {
  play(() => {
    office = with_ignored_place(-9)
    before = office.plan()
    expect office.book("Trade", 40) fails e
      and e.message
        == "First record the result of their earlier place on Trade, or remove that booking."
    expect office.plan() == before

    office.cancel("Trade", -9)
    office.book("Trade", 40)
    expect office.route() == "B1 0-29, Trade 40-59 | 60.00"
  })
}

test "that place's result moves its fee to what's been spent" {
  has_passed = each(false, true)
  play(() => {
    office = with_ignored_place(-9)
    wait(24h * 10)
    expect office.route() == "B1 ?, Trade ? | -340.00"
    tab = office.open_amal()
    record_on_page(tab, "Trade", has_passed)
    expect office.route() == if has_passed { " | 300.00" } else { "B1 ?, Trade ? | -340.00" }
    expect tab.texts(css("#about dd")) == ["£700", "£400"] and warnings(tab).is_empty()
  })
}

test "before its first day, an ignored place isn't counted, and a new booking replaces it" {
  play(() => {
    office = with_ignored_place(5)
    expect office.route() == "B1 0-29, Trade 40-59 | 60.00"
    office.book("Trade", 40)
    expect office.route() == "B1 0-29, Trade 40-59 | 60.00"
    expect warnings(office.open_amal()).is_empty()
  })
}

test "an ignored place that's left alone counts from its first day" {
  play(() => {
    office = with_ignored_place(5)
    wait(24h * 4)
    expect office.route() == "B1 ?, Trade ? | 60.00"
    wait(24h)
    expect office.route() == "B1 ?, Trade ? | -340.00"
  })
}

// ## If the occupation has been removed

test "a client whose occupation is removed still has their place, and its result" {
  play(() => {
    office = a_week_into_english()
    remove_labourer_and_its_courses(office)
    expect office.list_row() == "A Amal | Occupation removed |  | Check a booking |  | "
    wait(24h * 20)
    tab = office.open_amal()
    expect warnings(tab) == [
      "The place on English from 22 Feb 2027 is still booked. Its fee of £200 still counts against the budget.",
    ]

    record_on_page(tab, "English", false)
    expect tab.texts(css("#about dd")) == ["£400", "£200"] and warnings(tab).is_empty()
    expect office.list_row() == "A Amal | Occupation removed |  |  |  | "
  })
}
