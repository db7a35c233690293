// Routes that a client can attend. Days are counted from today, which is day 0 and 1 March 2027.
import calls { Seen }
import test_tabs { BrowserTab, browser_only, css, role }
import server/scenarios { TestClient, wait }
import ../account { signed_in }
import ../bookings
import ../catalogue { Day, Occupation, Pace }
import ../client { Profile }
import ../clients
import ../handover
import ../itinerary { Itinerary }
import ../main { play }
import ../occupations
import ../people { invited, researcher }
import ../plans { Plan }
import ../support/by_call {
  add_course, add_job, aiming_for, change_course, dates_of, plan_of, remove_job,
}
import ../support/days { day, number_of }
import ../support/on_page {
  add_time_away_on_page, delays, figures, first_row_of_list, record_on_page, remove_by_button,
  remove_from_menu, table_rows, take_one_at_a_time, warnings,
}
import ../times_away

with scenarios, test_tabs

// Amal is Ann's client, has £700, holds nothing and aims for Electrician. Rita is the researcher,
// and the other fields are ids.
data Spring {
  rita: TestClient,
  ann: TestClient,
  amal: Text,
  safety: Text,
  wiring: Text,
  exam: Text,
  electrician: Text,
  labourer: Text,
}

fn Spring.new() -> Spring {
  (rita, (ann, _)) = (researcher(), invited("ann"))
  english = add_course(rita, "English", 200, 30, [0, 35, 70].map(day))
  safety = add_course(rita, "Safety", 100, 5, [7, 21, 30, 42].map(day), pace: :full_time)
  wiring = add_course(rita, "Wiring", 300, 20, [10, 60].map(day), pace: :full_time)
  exam = add_course(rita, "Exam", 50, 1, [30, 35, 85].map(day), needs: [wiring], pace: :full_time)
  electrician = add_job(rita, "Electrician", [english, safety, exam])
  labourer = add_job(rita, "Labourer", [safety])
  amal = ann.send(Server.clients.add(Profile { name: "Amal", budget: 700 }))
  ann.send(Server.plans.choose(amal, electrician))
  Spring { rita, ann, amal, safety, wiring, exam, electrician, labourer }
}

fn Spring.open_amal(self) -> BrowserTab { @ann.open_tab("/clients/{@amal}") }

fn Spring.add_time_away(self, first: Int, last: Int) {
  @ann.send(Server.times_away.add(@amal, day(first), day(last), ""))
}

fn Spring.dates(self) -> Text { dates_of(plan_of(@ann, @amal).route) }

test "a course is put off if that finishes sooner, and every screen agrees" {
  play(() => {
    scene = Spring()
    expect scene.dates() == "English 0-29, Wiring 10-29, Safety 30-34, Exam 35"
    tab = scene.open_amal()
    expect figures(tab).starts_with("5 Apr 2027 | after 4 courses | £650 | £50 to spare")
    expect delays(tab)
      == ["Put off from 8 Mar 2027 by Wiring", "Put off from 31 Mar 2027 by Safety"]
    expect tab.count(css(".alert")) == 0
    tab.click("Compare occupations")
    expect table_rows(tab)[1].starts_with("Electrician | 4 | 5 Apr 2027")
    expect first_row_of_list().ends_with("5 Apr 2027 | £50 to spare")
    expect dates_of(scene.rita.send(Server.occupations.from_scratch(scene.electrician)))
      == scene.dates()

    change_course(scene.rita, scene.safety, it => it.pace = :part_time)
    expect scene.dates() == "English 0-29, Safety 7-11, Wiring 10-29, Exam 30"
    expect delays(scene.open_amal()).is_empty()
  })
}

test "one client takes one course at a time, and the coach's others needn't" {
  play(() => {
    scene = Spring()
    tab = scene.open_amal()
    take_one_at_a_time(tab)
    expect tab.texts(css("#about dd")) == ["£700", "One at a time"]
    expect scene.dates() == "English 0-29, Safety 30-34, Wiring 60-79, Exam 85"
    expect delays(tab)
      == ["Put off from 8 Mar 2027 by English", "Put off from 11 Mar 2027 by English"]
    expect plan_of(scene.ann, aiming_for(scene.ann, scene.electrician)).route.end == day(35)
  })
}

test "a client can miss a tenth of a course, but no more, and not its last day" {
  play(() => {
    scene = Spring()
    scene.add_time_away(3, 4)
    scene.add_time_away(4, 5)
    expect scene.dates() == "English 0-29, Wiring 10-29, Safety 30-34, Exam 35"

    scene.add_time_away(6, 6)
    expect scene.dates() == "Wiring 10-29, Exam 30, English 35-64, Safety 42-46"
    expect delays(scene.open_amal())[0]
      == "Put off from 1 Mar 2027 by time away (4 Mar – 5 Mar 2027), time away (5 Mar – 6 Mar 2027) and time away (7 Mar 2027)"

    for it in scene.ann.send(Server.times_away.list(scene.amal)) {
      scene.ann.send(Server.times_away.remove(scene.amal, it))
    }

    scene.add_time_away(29, 29)
    expect scene.dates() == "Safety 7-11, English 35-64, Wiring 60-79, Exam 85"
    both: List<Text> = [
      "Put off from 1 Mar 2027 by time away (30 Mar 2027)",
      "Put off from 11 Mar 2027 by time away (30 Mar 2027) and Safety",
    ]
    expect delays(scene.open_amal()) == both

    // They could miss this day of either course, so it isn't in the way.
    scene.add_time_away(20, 20)
    expect delays(scene.open_amal()) == both
  })
}

test "as few courses as possible are left without a date, and their fees still count" {
  play(() => {
    scene = Spring()
    scene.add_time_away(30, 50)
    expect scene.dates() == "English 0-29, Safety 7-11, Wiring 60-79, Exam 85"

    scene.add_time_away(60, 60)
    expect scene.dates() == "English 0-29, Wiring 10-29, Exam 85, Safety ?"
    tab = scene.open_amal()
    expect tab.texts(css(".when"))[3] == "No listed start date is free of clashes"
    expect delays(tab)[1] == "Can't start on 8 Mar 2027 because of Wiring"
    expect figures(tab).starts_with("No date yet") and figures(tab).contains("£650 | £50 to spare")
  })
}

test "a place that's off the route keeps its days and its mark" {
  play(() => {
    scene = Spring()
    scene.ann.send(Server.bookings.book(scene.amal, scene.wiring, day(10)))
    scene.ann.send(Server.plans.choose(scene.amal, scene.labourer))
    for pace in [Pace.full_time, :part_time] {
      change_course(scene.rita, scene.wiring, it => it.pace = pace)
      tab = scene.open_amal()
      expect scene.dates() == "Safety 30-34" and figures(tab).contains("£300 to spare")
      expect delays(tab)
        == ["Put off from 8 Mar 2027 by the place on Wiring (11 Mar – 30 Mar 2027)"]
    }

    tab = scene.open_amal()
    remove_by_button(tab, "Wiring")
    expect scene.dates() == "Safety 7-11" and figures(tab).contains("£600 to spare")
  })
}

test "a route of eight courses that want the same days says that it may not be the quickest" {
  play(() => {
    scene = Spring()
    starts = List.filled_by(8, day)
    courses =
      List.filled_by(8, n => add_course(scene.rita, "Day {n}", 0, 1, starts, pace: :full_time))
    job = add_job(scene.rita, "Fitter", courses)
    scene.ann.send(Server.plans.choose(scene.amal, job))
    for tab in [scene.open_amal(), scene.rita.open_tab("/occupations/{job}")] {
      expect tab.has_text(css(".alert"), "This may not be the quickest route.")
    }

    scene.ann.send(Server.bookings.book(scene.amal, courses[0], day(0)))
    expect scene.open_amal().count(css(".alert")) == 0
  })
}

// ## Places that clash

test "a date that would clash is marked, and is followed with a warning if it's booked anyway" {
  play(() => {
    scene = Spring()
    tab = scene.open_amal()
    tab.click("Mark Safety as booked")
    expect tab.count(role(:menuitem)) == 4 and tab.count(css(".offer .warning")) == 0
    tab.click(role(:menuitem, "8 Mar – 12 Mar 2027"))
    expect scene.dates() == "English 0-29, Safety 7-11, Wiring 60-79, Exam 85"

    tab.click("Mark Wiring as booked")
    marked = "11 Mar – 30 Mar 2027 Clashes with the place on Safety (8 Mar – 12 Mar 2027)"
    expect tab.texts(role(:menuitem)) == [marked, "30 Apr – 19 May 2027"]
    tab.click(role(:menuitem, marked))
    expect scene.dates() == "English 0-29, Safety 7-11, Wiring 10-29, Exam 30"
    expect warnings(tab) == [
      "The place on Safety (8 Mar – 12 Mar 2027) clashes with the place on Wiring (11 Mar – 30 Mar 2027).",
      "The place on Wiring (11 Mar – 30 Mar 2027) clashes with the place on Safety (8 Mar – 12 Mar 2027).",
    ]
    expect first_row_of_list().contains("A place clashes")

    remove_from_menu(tab, "Safety")
    expect scene.dates() == "English 0-29, Wiring 10-29, Safety 30-34, Exam 35"
    expect warnings(tab).is_empty() and not first_row_of_list().contains("clashes")
  })
}

test "a place is kept though ignoring it would finish sooner, and though they're then away" {
  play(() => {
    scene = Spring()
    scene.ann.send(Server.bookings.book(scene.amal, scene.exam, day(30)))
    tab = scene.open_amal()
    take_one_at_a_time(tab)
    dates = "Wiring 10-29, Exam 30, Safety 42-46, English 70-99"
    expect scene.dates() == dates and warnings(tab).is_empty()

    add_time_away_on_page(tab, day(30), day(30))
    expect scene.dates() == dates
    expect warnings(tab)
      == ["The place on Exam (31 Mar 2027) clashes with time away (31 Mar 2027)."]
    expect first_row_of_list().contains("A place clashes")

    tab.click("Remove the time away on 31 Mar 2027")
    expect warnings(tab).is_empty() and not first_row_of_list().contains("clashes")
  })
}

test "a place that has its result is no longer warned of, but still takes up its days" {
  play(() => {
    scene = Spring()
    scene.ann.send(Server.bookings.book(scene.amal, scene.safety, day(7)))
    scene.ann.send(Server.bookings.book(scene.amal, scene.wiring, day(10)))
    wait(24h * 11)
    tab = signed_in("ann").open_tab("/clients/{scene.amal}")
    expect warnings(tab).size == 2
    record_on_page(tab, "Safety", true)
    expect warnings(tab).is_empty() and not first_row_of_list().contains("clashes")

    remove_from_menu(tab, "Wiring")
    tab.click("Mark Wiring as booked")
    expect tab.texts(css(".offer .warning"))
      == ["Clashes with the place on Safety (8 Mar – 12 Mar 2027)"]
  })
}

test "a date in time away is marked, and its place is warned of even with no occupation" {
  play(() => {
    scene = Spring()
    scene.add_time_away(11, 12)
    tab = scene.open_amal()
    tab.click("Mark Safety as booked")
    tab.click(role(:menuitem, "8 Mar – 12 Mar 2027 Clashes with time away (12 Mar – 13 Mar 2027)"))

    remove_job(scene.rita, scene.electrician)
    expect warnings(scene.open_amal()).last()
      == "The place on Safety (8 Mar – 12 Mar 2027) clashes with time away (12 Mar – 13 Mar 2027)."
    expect first_row_of_list().contains("Check a booking A place clashes")
  })
}

test "in the menu of dates, a date with a warning is well clear of its neighbours" {
  browser_only()
  play(() => {
    scene = Spring()

    // There are more dates than fit in the window, and only the third has no warning.
    change_course(
      scene.rita,
      scene.safety,
      it => it.start_dates = List.filled_by(20, n => day(7 * n)),
    )
    for (first, last) in [(0, 7), (11, 11), (21, 140)] { scene.add_time_away(first, last) }
    tab = scene.open_amal()
    tab.click("Mark Safety as booked")
    offers = tab.bounding_boxes(css(".offer"))
    expect offers.size == 20 and tab.count(css(".offer .warning")) == 19
    for i in 1..offers.size {
      expect offers[i].y - (offers[i - 1].y + offers[i - 1].height) >= 12
    }
  })
}

// ## Showing time away

test "the timeline shades time away, as far as it goes" {
  play(() => {
    scene = Spring()
    for (first, last) in [(30, 50), (-9, -1), (-5, 0), (91, 200), (122, 130)] {
      scene.add_time_away(first, last)
    }

    // It runs from March to May, which is 92 days.
    tab = scene.open_amal()
    expect scene.dates() == "Safety 7-11, Wiring 60-79, Exam 85, English ?"
    expect tab.count(css(".away")) == 3
    expect [1, 2, 3].map(n => tab.attribute(css(".away:nth-child({n})"), "style") else "")
      == ["left: 32.61%; width: 22.83%;", "left: 0%; width: 1.09%;", "left: 98.91%; width: 1.09%;"]
  })
}

test "the reason for time away is only in the part of the screen that isn't printed" {
  play(() => {
    scene = Spring()
    tab = scene.open_amal()
    add_time_away_on_page(tab, day(30), day(50), reason: "Surgery")
    expect tab.texts(css("#away:not(.unprinted) span")) == ["31 Mar – 20 Apr 2027"]
    expect tab.texts(css("#away li small.unprinted")) == ["Surgery"]
    expect tab.screen().split_text("Surgery").list().size == 2
    expect not scene.ann.post_call(Server.plans.goal(scene.amal)).contains("Surgery")
  })
}

test "the print has the days away, but not the reason" {
  browser_only()
  play(() => {
    tab = Spring().open_amal()
    add_time_away_on_page(tab, day(30), day(50), reason: "Surgery")
    expect tab.is_visible("Surgery")
    tab.set_printing(true)
    expect tab.is_visible("31 Mar – 20 Apr 2027") and not tab.screen().contains("Surgery")
  })
}

test "a new coach sees the same time away and the same route" {
  play(() => {
    (scene, (bo, bo_id)) = (Spring(), invited("bo"))
    scene.ann.send(Server.times_away.add(scene.amal, day(30), day(50), "Surgery"))
    take_one_at_a_time(scene.open_amal())
    plan = plan_of(scene.ann, scene.amal)
    scene.ann.send(Server.handover.hand_over(scene.amal, bo_id))
    expect plan_of(bo, scene.amal) == plan
    expect bo.open_tab("/clients/{scene.amal}").texts(css(".time-away"))
      == ["31 Mar – 20 Apr 2027 Surgery"]
  })
}
