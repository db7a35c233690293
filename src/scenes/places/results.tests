// Recording a place's result, and which courses then wait for it.
import calls { Edit, Seen }
import tasks
import test_tabs { css }
import server/scenarios { TestClient, wait }
import ../../account { joined, signed_in }
import ../../bookings
import ../../catalogue { Occupation }
import ../../client { Profile }
import ../../clients
import ../../holdings
import ../../main { play }
import ../../occupations
import ../../plans
import ../../support/by_call { aiming_for, first_leg, result_of }
import ../../support/days { date }
import ../../support/office { Office }
import ../../support/on_page {
  figures, pick, record_on_page, remove_from_menu, table_rows, warnings,
}
import ../../support/sample { Sample }
import ../../support/set_ups { a_week_into_english, remove_labourer_and_its_courses }

with scenarios, test_tabs

// Books Amal on English, and waits for its last day. Returns her coach and her id.
fn at_end_of_english() -> (TestClient, Text) {
  (sample, ann) = (Sample(), joined("ann"))
  id = aiming_for(ann, sample.labourer)
  ann.send(Server.bookings.book(id, sample.english, date(3, 8)))
  wait(24h * 33)
  too_soon = Server.bookings.record_result(id, result_of(first_leg(signed_in("ann"), id)), true)
  expect signed_in("ann").send(too_soon) fails e and e.message.contains("from its last day on")
  wait(24h)
  (signed_in("ann"), id)
}

test "a course that's passed is held, and its fee comes out of the budget" {
  play(() => {
    tab = at_end_of_english().0.open_tab("/clients")
    expect tab.is_visible("Result due")
    tab.click("Amal")
    record_on_page(tab, "English", true)
    expect tab.texts(css(".holding small")) == ["Passed on 4 Apr 2027"]

    // Safety starts today as well, but English hasn't quite ended.
    expect figures(tab)
      == "13 Apr 2027 | after 1 course | £35.50 | £444.50 to spare | £480 | The fees fit"
    expect tab.texts(css("#about dd")) == ["£600", "£120"]
  })
}

test "a course that isn't passed is planned again, and has to be paid for again" {
  play(() => {
    tab = at_end_of_english().0.open_tab("/clients")
    tab.click("Amal")
    record_on_page(tab, "English", false)
    expect tab.texts(css(".when"))[0] == "3 May – 30 May 2027" and tab.count(css(".holding")) == 0
    expect figures(tab).ends_with("£155.50 | £324.50 to spare | £480 | The fees fit")
  })
}

test "a one-day course can't be planned or charged again on the day of its result" {
  has_passed = each(true, false)
  play(() => {
    (sample, ann, today) = (Sample(), joined("ann"), date(3, 1))
    sample.change(sample.safety, it => it.length.count = 1)
    id = aiming_for(ann, sample.labourer)
    ann.send(Server.holdings.add(id, sample.ielts))
    booking = Server.bookings.book(id, sample.safety, today)
    ann.send(booking)
    recording = Server.bookings.record_result(id, result_of(first_leg(ann, id)), has_passed)
    ann.send(recording)

    // This is how a coach takes back a pass that they recorded by mistake.
    if has_passed { ann.send(Server.holdings.remove(id, sample.safety)) }

    expect first_leg(ann, id).session?.start == date(4, 4)
    expect ann.send(booking) fails e and e.message == "That date for Safety is no longer possible."
    expect ann.send(recording) fails e
      and e.message == "A booked course's result can be recorded once, from its last day on."
    expect ann.send(Server.clients.profile(id)).spent == 35.50
  })
}

test "the list shows a result that's due, even behind a longer course" {
  play(() => {
    (sample, ann) = (Sample(), joined("ann"))
    id = aiming_for(ann, sample.electrician)
    ann.send(Server.holdings.add(id, sample.ielts))
    ann.send(Server.bookings.book(id, sample.wiring, date(4, 5)))
    ann.send(Server.bookings.book(id, sample.safety, date(4, 12)))
    wait(24h * 45)  // until 15 April
    expect table_rows(signed_in("ann").open_tab("/clients"))[0]
      .contains("Safety 12 Apr 2027 | Result due")
  })
}

test "a place's result can be recorded once its qualification has been removed" {
  play(() => {
    office = a_week_into_english()
    office.choose("Carer")
    remove_labourer_and_its_courses(office)
    wait(24h * 20)
    tab = office.open_amal()
    record_on_page(tab, "English", true)
    expect tab.texts(css("#about dd")) == ["£400", "£200"] and tab.is_visible("Remove English")
  })
}

test "a pass counts for nothing once its qualification is removed, even if that's listed again" {
  play(() => {
    office = Office()
    office.add_course("Food", 200, 5, [-4, 50])
    office.aim_for("Cook", ["Food"])
    office.book("Food", -4)
    record_on_page(office.open_amal(), "Food", true)
    office.remove_job("Cook")
    office.remove_course("Food")

    office.add_course("Food", 200, 5, [50])
    office.aim_for("Cook", ["Food"])
    expect office.route() == "Food 50-54 | 300.00"
    expect office.open_amal().texts(css(".holding"))
      == ["Food No longer in the catalogue, so it counts for nothing"]
  })
}

// Books Amal on English and Safety, and waits until both have ended.
fn after_english_and_safety() -> (Sample, TestClient, Text) {
  (sample, ann) = (Sample(), joined("ann"))
  id = aiming_for(ann, sample.labourer)
  sample.change(sample.safety, it => it.start_dates.push(date(6, 7)))
  ann.send(Server.bookings.book(id, sample.english, date(3, 8)))
  ann.send(Server.bookings.book(id, sample.safety, date(4, 12)))
  wait(24h * 44)  // until 14 April
  (sample, signed_in("ann"), id)
}

test "a prerequisite's result can be recorded after that of the course that needed it" {
  play(() => {
    (_, ann, id) = after_english_and_safety()
    tab = ann.open_tab("/clients/{id}")
    record_on_page(tab, "Safety", true)
    record_on_page(tab, "English", true)
    expect tab.texts(css(".holding small")) == ["Passed on 13 Apr 2027", "Passed on 4 Apr 2027"]
    expect tab.texts(css("#about dd")) == ["£600", "£155.50"] and tab.count(css(".warning")) == 0
  })
}

test "a new booking doesn't replace one whose result is due" {
  play(() => {
    (sample, ann, id) = after_english_and_safety()
    tab = ann.open_tab("/clients/{id}")
    record_on_page(tab, "English", false)
    rebooking = Server.bookings.book(id, sample.safety, date(6, 7))
    expect ann.send(rebooking) fails e
      and e.message
        == "First record the result of their earlier place on Safety, or remove that booking."

    remove_from_menu(tab, "Safety")
    ann.send(rebooking)
    expect ann.send(Server.clients.profile(id)).spent == 120
  })
}

test "a result isn't recorded at a fee that the coach hasn't seen" {
  play(() => {
    (sample, ann) = (Sample(), joined("ann"))
    sample.change(sample.english, it => it.start_dates.push(date(2, 2)))  // It ends today.
    id = aiming_for(ann, sample.labourer)
    booking = Server.bookings.book(id, sample.english, date(2, 2))
    ann.send(booking)
    recording = Server.bookings.record_result(id, result_of(first_leg(ann, id)), true)

    // Only a new booking has the new fee.
    sample.change(sample.english, it => it.fee = 500)
    ann.send(Server.bookings.cancel(id, sample.english, date(2, 2)))
    ann.send(booking)
    expect ann.send(recording) fails e and e.code == "changed_elsewhere"
  })
}

test "a result that's recorded from two screens at once is charged once" {
  play(() => {
    (ann, id) = at_end_of_english()
    recording = Server.bookings.record_result(id, result_of(first_leg(ann, id)), each(true, false))
    replies = tasks.map_index(2, _ => ann.post_call(recording))
    expect replies.count(reply => reply.status() == 200) == 1
    expect ann.send(Server.clients.profile(id)).spent == 120
  })
}

test "a result is charged once, even if the server crashes or its disk fails" {
  set_time_limit(5m)
  play(() => {
    // English ends today, since a scene that waited for that would have time for fewer faults.
    office = Office()
    office.add_course("English", 120, 28, [-27])
    office.aim_for("Labourer", ["English"])
    office.book("English", -27)
    (ann, id) = (office.ann, office.amal)
    recording = Server.bookings.record_result(id, result_of(first_leg(ann, id)), true)
    same_call = ann.with_header("idempotency-key", "result")
    _ = simulate(() => same_call.post_call(recording))
    same_call.send(recording)
    expect ann.send(Server.clients.profile(id)).spent == 120
  })
}

// ## What waits for a result

test "a course still waits for its prerequisite's last day once that result is corrected" {
  has_passed = each(false, true)
  play(() => {
    tab = at_end_of_english().0.open_tab("/clients")
    tab.click("Amal")
    record_on_page(tab, "English", has_passed)
    if has_passed { tab.click("Remove English") }
    pick(tab, "Add something they hold", "English")
    expect tab.texts(css(".when")) == ["12 Apr – 13 Apr 2027"]
  })
}

test "nothing waits for a passed course if the client holds its equivalent too" {
  play(() => {
    tab = at_end_of_english().0.open_tab("/clients")
    tab.click("Amal")
    record_on_page(tab, "English", true)
    pick(tab, "Add something they hold", "IELTS (International)")
    expect tab.texts(css(".when")) == ["4 Apr – 5 Apr 2027"]
  })
}

test "a result for a prerequisite that was already held leaves a running course where it is" {
  has_passed = each(true, false)
  play(() => {
    office = Office()
    office.add_course("B1", 240, 30, [-29])
    office.add_course("Trade", 100, 90, [-10, 150], needs: ["B1"])
    office.aim_for("Fitter", ["Trade"])
    office.book("B1", -29)
    office.hold("B1")
    office.book("Trade", -10)

    tab = office.open_amal()
    record_on_page(tab, "B1", has_passed)
    expect office.route() == "Trade -10-79 | 360.00"
    expect tab.is_visible("Under way") and warnings(tab).is_empty()
    expect tab.texts(css("#about dd")) == ["£700", "£240"]
  })
}

test "so does a result for an equivalent that was already held" {
  has_passed = each(true, false)
  play(() => {
    office = Office()
    office.add_course("B1", 240, 30, [-29])
    office.add_course("B2", 320, 30, [-29])
    office.set_equivalents("B1", ["B2"])
    office.add_course("Trade", 100, 90, [-10, 150], needs: ["B1"])
    office.aim_for("Clerk", ["B2"])
    office.book("B2", -29)
    office.hold("B2")
    office.aim_for("Fitter", ["Trade"])
    office.book("Trade", -10)

    tab = office.open_amal()
    record_on_page(tab, "B2", has_passed)
    expect office.route() == "Trade -10-79 | 280.00"
    expect tab.is_visible("Under way") and warnings(tab).is_empty()
  })
}

test "a holding that's entered after the result still waits for that session's last day" {
  play(() => {
    office = Office()
    office.add_course("B1", 240, 30, [-29])
    office.add_course("Trade", 100, 90, [0, 1], needs: ["B1"])
    office.aim_for("Fitter", ["Trade"])
    office.book("B1", -29)
    record_on_page(office.open_amal(), "B1", false)
    office.hold("B1")
    expect office.route() == "Trade 1-90 | 360.00"
    expect office.book("Trade", 0) fails e
      and e.message == "That date for Trade is no longer possible."
  })
}

test "removing that holding and entering it again brings back no wait" {
  play(() => {
    office = Office()
    office.add_course("B1", 240, 30, [-29])
    office.add_course("Trade", 100, 90, [-10, 150], needs: ["B1"])
    office.aim_for("Fitter", ["Trade"])
    office.book("B1", -29)
    office.hold("B1")
    office.book("Trade", -10)
    tab = office.open_amal()
    record_on_page(tab, "B1", false)

    tab.click("Remove B1")
    expect office.route() == "B1 ?, Trade ? | 20.00" and office.plan().other_fees == 100
    expect office.plan().unused_bookings.map(it => (it.name, it.reason)) == [("Trade", :too_early)]

    pick(tab, "Add something they hold", "B1")
    expect office.route() == "Trade -10-79 | 360.00" and warnings(tab).is_empty()
  })
}

// ## Whatever happens in between

type Which = english | wiring | safety

type Upset =
  | other_job
  | job_removed
  | date_unlisted(Which)
  | fee_raised(Which)
  | lengthened(Which)
  | held_already(Which)
  | equivalent_found
  | free_later

// `first` and `is_backward` give each order in which the three results could be recorded.
data Ending { first: Which, is_backward: Bool, passes: [Bool; 3] }

test "each booked course that has ended is paid for once, whatever has become of the route" (
  upsets: [Upset?; 2],
  ending: Ending,
) {
  set_time_limit(5m)
  play(() => {
    (sample, ann) = (Sample(), joined("ann"))
    id = aiming_for(ann, sample.electrician)
    courses = [sample.english, sample.wiring, sample.safety]
    for i, start in [date(3, 8), date(4, 5), date(4, 12)] {
      ann.send(Server.bookings.book(id, courses[i], start))
    }

    for upset in upsets {
      match upset else continue {
        :other_job => ann.send(Server.plans.choose(id, sample.labourer))
        :job_removed => {
          porter = Occupation { name: "Porter" }
          job = sample.rita.send(Server.occupations.add(porter))
          ann.send(Server.plans.choose(id, job))
          sample.rita.send(Server.occupations.remove(job, Seen.of(porter)))
        }
        :date_unlisted(which) => sample.change(courses[Int(which)], it => it.start_dates = [])
        :fee_raised(which) => sample.change(courses[Int(which)], it => it.fee = 999)
        :lengthened(which) => sample.change(courses[Int(which)], it => it.length.count = 99)
        :held_already(which) => ann.send(Server.holdings.add(id, courses[Int(which)]))
        :equivalent_found => ann.send(Server.holdings.add(id, sample.ielts))
        :free_later => {
          saved = ann.send(Server.clients.profile(id))
          _ = ann.send(Server.clients.update(id, Edit.of(saved, Profile {
            ..saved,
            free_from: date(9, 1),
          })))
        }
      }
    }

    wait(24h * 55)  // until 25 April, which is Wiring's last day
    tab = signed_in("ann").open_tab("/clients/{id}")
    for turn in 0..3 {
      at = (Int(ending.first) + turn * (if ending.is_backward { 2 } else { 1 })) % 3
      name = ["English", "Wiring", "Safety"][at]
      record_on_page(tab, name, ending.passes[at])
      expect tab.is_visible("Remove {name}")
        == (ending.passes[at] or upsets.has(:held_already(Which.all[at])))
    }

    expect tab.texts(css("#about dd"))[1] == "£605.50"

    // The only warning that's left is that their occupation has gone.
    job_changes = upsets.filter_map(it => it).filter(it => it is :other_job | :job_removed)
    expect tab.count(css(".alert.warning"))
      == if job_changes.last() == :job_removed { 1 } else { 0 }
  })
}
