// Removing a place, which a coach is always asked about first.
import test_tabs { BrowserTab, css, role }
import server/scenarios { wait }
import ../../main { play }
import ../../support/office { Office }
import ../../support/on_page { remove_by_button, table_rows, warnings }
import ../../support/set_ups { a_week_into_english, remove_labourer_and_its_courses }

with scenarios, test_tabs

const warning = "Its fee will stop counting, and it may not be possible to book it again."

// Books Amal on five days of Wiring, for £200.
fn with_place(start: Int) -> Office {
  office = Office()
  office.add_course("Wiring", 200, 5, [start])
  office.aim_for("Fitter", ["Wiring"])
  office.book("Wiring", start)
  office
}

fn ask_from_menu(tab: BrowserTab, course: Str) {
  tab.click("Booking for {course}")
  tab.click(role(:menuitem, "Remove the booking"))
}

fn question(tab: BrowserTab) -> List<Text> { tab.texts(css("dialog h2, dialog p")) }

test "a place whose result is due stays unless the coach agrees to remove it" {
  play(() => {
    office = with_place(-4)
    (tab, before) = (office.open_amal(), office.plan())
    ask_from_menu(tab, "Wiring")
    expect question(tab) == ["Remove the booking for Wiring from 25 Feb 2027?", warning]
    tab.click("Keep it")
    expect office.plan() == before and tab.is_visible("Result due")

    ask_from_menu(tab, "Wiring")
    tab.click("Remove it")
    expect office.route() == "Wiring ? | 500.00" and not tab.is_visible("Result due")
  })
}

test "the button beside a warning asks too, and has nothing to add about a place that's to come" {
  play(() => {
    office = with_place(10)
    office.hold("Wiring")
    tab = office.open_amal()
    tab.click("Remove the booking for Wiring")
    expect question(tab) == ["Remove the booking for Wiring from 11 Mar 2027?"]
    expect office.route() == " | 500.00"
    tab.click("Remove it")
    expect office.route() == " | 700.00"
  })
}

// Each way that a place can be shown.
type Standing = followed | unlisted | not_needed | too_early | no_route

test "wherever it's offered, the question names the place, and warns from its first day on" {
  standing = each(Standing.all)
  (start, date) = each((-4, "25 Feb"), (-1, "28 Feb"), (0, "1 Mar"), (1, "2 Mar"))
  play(() => {
    office = with_place(start)
    match standing {
      :followed => {}
      :unlisted => office.set_starts("Wiring", [])
      :not_needed => office.hold("Wiring")
      :too_early => {
        office.add_course("English", 0, 5, [0])
        office.set_needs("Wiring", ["English"])
      }
      :no_route => office.remove_job("Fitter")
    }

    var asked: List<Text> = ["Remove the booking for Wiring from {date} 2027?"]
    if start <= 0 { asked.push(warning) }
    tab = office.open_amal()
    for answer in ["Keep it", "Remove it"] {
      if tab.is_visible("Remove the booking for Wiring") {
        tab.click("Remove the booking for Wiring")
      } else {
        ask_from_menu(tab, "Wiring")
      }

      expect question(tab) == asked
      tab.click(answer)
    }

    expect not tab.is_visible("Remove the booking for Wiring")
    expect not tab.is_visible("Booking for Wiring")
  })
}

test "if an unused place's course is renamed, the question uses the name that's on its control" {
  (start, name, date) = each((-3, "Wiring", "26 Feb"), (-4, "Cabling", "25 Feb"))
  play(() => {
    office = with_place(start)
    office.hold("Wiring")
    office.change("Wiring", it => it.name = "Cabling")
    tab = office.open_amal()
    if name == "Wiring" {
      tab.click("Remove the booking for Wiring")
    } else {
      ask_from_menu(tab, "Cabling")
    }

    expect question(tab) == ["Remove the booking for {name} from {date} 2027?", warning]
  })
}

test "a yes never removes a place that was booked while the question was open" {
  play(() => {
    office = with_place(10)
    office.set_starts("Wiring", [10, 20])
    tab = office.open_amal()
    ask_from_menu(tab, "Wiring")
    office.cancel("Wiring", 10)
    office.book("Wiring", 20)
    wait(15s)
    tab.click("Remove it")
    expect office.plan().route.legs[0].stage is :booked
    expect tab.screen().contains("That booking has already been changed.")
  })
}

test "a place can be removed while its client has no occupation" {
  play(() => {
    office = a_week_into_english()
    remove_labourer_and_its_courses(office)
    tab = office.open_amal()
    expect table_rows(tab)[0].contains("£100 over")
    remove_by_button(tab, "English")
    expect warnings(tab).is_empty() and table_rows(tab)[0].contains("£100 to spare")
  })
}
