// A coach is asked before a place is removed. Today is day 0.
import calls { Seen }
import test_tabs { BrowserTab, css, role }
import server/scenarios { wait }
import ../bookings
import ../main { play }
import ../occupations
import ../support/by_call { add_course, change_course, plan_of, remove_job }
import ../support/days { date, day }
import ../support/office { Office }

with scenarios, test_tabs

const warning = "Its fee will stop counting, and it may not be possible to book it again."

// Books Amal on five days of Wiring, for £200. Returns its id and the job's too.
fn with_place(start: Int) -> (Office, Text, Text) {
  office = Office()
  wiring = add_course(office.rita, "Wiring", 200, 5, [day(start)])
  job = office.aim_for("Fitter", [wiring])
  office.book(wiring, start)
  (office, wiring, job)
}

fn ask_from_menu(tab: BrowserTab) {
  tab.click("Booking for Wiring")
  tab.click(role(:menuitem, "Remove the booking"))
}

fn question(tab: BrowserTab) -> List<Text> { tab.texts(css("dialog h2, dialog p")) }

test "a place whose result is due stays unless the coach agrees to remove it" {
  play(() => {
    (office, _, _) = with_place(-4)
    (tab, before) = (office.open_amal(), plan_of(office.ann, office.amal))
    ask_from_menu(tab)
    expect question(tab) == ["Remove the booking for Wiring from 25 Feb 2027?", warning]
    tab.click("Keep it")
    expect plan_of(office.ann, office.amal) == before and tab.is_visible("Result due")

    ask_from_menu(tab)
    tab.click("Remove it")
    expect office.route() == "Wiring ? | 500.00" and not tab.is_visible("Result due")
  })
}

test "the button beside a warning asks too, and has nothing to add about a place that's to come" {
  play(() => {
    (office, wiring, _) = with_place(10)
    office.hold(wiring)
    tab = office.open_amal()
    tab.click("Remove the booking for Wiring")
    expect question(tab) == ["Remove the booking for Wiring from 11 Mar 2027?"]
    expect office.route() == " | 500.00"
    tab.click("Remove it")
    expect office.route() == " | 700.00"
  })
}

// Each way that a place can be shown.
type Standing = followed | unlisted | not_needed | too_early | no_route

test "wherever it's offered, the question names the place, and warns from its first day on" {
  standing = each(Standing.all)
  (start, date) = each((-4, "25 Feb"), (-1, "28 Feb"), (0, "1 Mar"), (1, "2 Mar"))
  play(() => {
    (office, wiring, job) = with_place(start)
    rita = office.rita
    match standing {
      :followed => {}
      :unlisted => change_course(rita, wiring, it => it.start_dates = [])
      :not_needed => office.hold(wiring)
      :too_early => {
        english = add_course(rita, "English", 0, 5, [day(0)])
        change_course(rita, wiring, it => it.prerequisites = [english])
      }
      :no_route => { remove_job(rita, job) }
    }

    var asked: List<Text> = ["Remove the booking for Wiring from {date} 2027?"]
    if start <= 0 { asked.push(warning) }
    tab = office.open_amal()
    for answer in ["Keep it", "Remove it"] {
      if tab.is_visible("Remove the booking for Wiring") {
        tab.click("Remove the booking for Wiring")
      } else {
        ask_from_menu(tab)
      }

      expect question(tab) == asked
      tab.click(answer)
    }

    expect not tab.is_visible("Remove the booking for Wiring")
    expect not tab.is_visible("Booking for Wiring")
  })
}

test "a yes never removes a place that was booked while the question was open" {
  play(() => {
    (office, wiring, _) = with_place(10)
    change_course(office.rita, wiring, it => it.start_dates.push(day(20)))
    tab = office.open_amal()
    ask_from_menu(tab)
    office.ann.send(Server.bookings.cancel(office.amal, wiring, day(10)))
    office.book(wiring, 20)
    wait(15s)
    tab.click("Remove it")
    expect plan_of(office.ann, office.amal).route.legs[0].stage is :booked
    expect tab.screen().contains("That booking has already been changed.")
  })
}
