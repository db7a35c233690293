// A coach is asked before a place is removed. Today is day 0.
import test_tabs { BrowserTab, css, role }
import server/scenarios
import ../main { play }
import ./attending { day, plan_of }
import ./office { Office }
import ./places { add_course }

with scenarios, test_tabs

const warning = "Its fee will stop counting, and it may not be possible to book it again."

// Books Amal on five days of Wiring, for £200. Returns its id and the job's too.
fn with_place(start: Int) -> (Office, Text, Text) {
  office = Office()
  wiring = add_course(office.rita, "Wiring", 200, 5, [day(start)])
  job = office.aim_for("Fitter", [wiring])
  office.book(wiring, start)
  (office, wiring, job)
}

fn remove_from_menu(tab: BrowserTab) {
  tab.click("Booking for Wiring")
  tab.click(role(:menuitem, "Remove the booking"))
}

fn question(tab: BrowserTab) -> List<Text> { tab.texts(css("dialog h2, dialog p")) }

test "a place whose result is due stays unless the coach agrees to remove it" {
  play(() => {
    (office, _, _) = with_place(-4)
    (tab, before) = (office.open_amal(), plan_of(office.ann, office.amal))
    remove_from_menu(tab)
    expect question(tab) == ["Remove the booking for Wiring from 25 Feb 2027?", warning]
    tab.click("Keep it")
    expect plan_of(office.ann, office.amal) == before and tab.is_visible("Result due")

    remove_from_menu(tab)
    tab.click("Remove it")
    expect office.route() == "Wiring ? | 500.00" and not tab.is_visible("Result due")
  })
}

test "the button beside a warning asks too, and has nothing to add about a place that's to come" {
  play(() => {
    (office, wiring, _) = with_place(10)
    office.hold(wiring)
    tab = office.open_amal()
    tab.click("Remove the booking for Wiring")
    expect question(tab) == ["Remove the booking for Wiring from 11 Mar 2027?"]
    expect office.route() == " | 500.00"
    tab.click("Remove it")
    expect office.route() == " | 700.00"
  })
}
