// Routes that a client can attend, given their other courses and their time away.
import test_tabs { browser_only, css }
import server/scenarios
import ../handover
import ../main { play }
import ../occupations
import ../people { invited }
import ../plans
import ../support/by_call { aiming_for, dates_of, plan_of }
import ../support/days { day }
import ../support/on_page { add_time_away_on_page, delays, figures, table_rows, take_one_at_a_time }
import ../support/set_ups { aiming_for_electrician }
import ../times_away

with scenarios, test_tabs

test "a course is put off if that finishes sooner, and every screen agrees" {
  play(() => {
    office = aiming_for_electrician()
    expect office.dates() == "English 0-29, Wiring 10-29, Safety 30-34, Exam 35"
    tab = office.open_amal()
    expect figures(tab).starts_with("5 Apr 2027 | after 4 courses | £650 | £50 to spare")
    expect delays(tab)
      == ["Put off from 8 Mar 2027 by Wiring", "Put off from 31 Mar 2027 by Safety"]
    expect tab.count(css(".alert")) == 0
    tab.click("Compare occupations")
    expect table_rows(tab)[1].starts_with("Electrician | 4 | 5 Apr 2027")
    expect office.list_row().ends_with("5 Apr 2027 | £50 to spare")
    expect dates_of(office.rita.send(Server.occupations.from_scratch(office.id("Electrician"))))
      == office.dates()

    office.change("Safety", it => it.pace = :part_time)
    expect office.dates() == "English 0-29, Safety 7-11, Wiring 10-29, Exam 30"
    expect delays(office.open_amal()).is_empty()
  })
}

test "one client takes one course at a time, and the coach's others needn't" {
  play(() => {
    office = aiming_for_electrician()
    tab = office.open_amal()
    take_one_at_a_time(tab)
    expect tab.texts(css("#about dd")) == ["£700", "One at a time"]
    expect office.dates() == "English 0-29, Safety 30-34, Wiring 60-79, Exam 85"
    expect delays(tab)
      == ["Put off from 8 Mar 2027 by English", "Put off from 11 Mar 2027 by English"]
    expect plan_of(office.ann, aiming_for(office.ann, office.id("Electrician"))).route.end
      == day(35)
  })
}

test "a client can miss a tenth of a course, but no more, and not its last day" {
  play(() => {
    office = aiming_for_electrician()
    office.add_time_away(3, 4)
    office.add_time_away(4, 5)
    expect office.dates() == "English 0-29, Wiring 10-29, Safety 30-34, Exam 35"

    office.add_time_away(6, 6)
    expect office.dates() == "Wiring 10-29, Exam 30, English 35-64, Safety 42-46"
    expect delays(office.open_amal())[0]
      == "Put off from 1 Mar 2027 by time away (4 Mar – 5 Mar 2027), time away (5 Mar – 6 Mar 2027) and time away (7 Mar 2027)"

    for it in office.ann.send(Server.times_away.list(office.amal)) {
      office.ann.send(Server.times_away.remove(office.amal, it))
    }

    office.add_time_away(29, 29)
    expect office.dates() == "Safety 7-11, English 35-64, Wiring 60-79, Exam 85"
    both: List<Text> = [
      "Put off from 1 Mar 2027 by time away (30 Mar 2027)",
      "Put off from 11 Mar 2027 by time away (30 Mar 2027) and Safety",
    ]
    expect delays(office.open_amal()) == both

    // They could miss this day of either course, so it isn't in the way.
    office.add_time_away(20, 20)
    expect delays(office.open_amal()) == both
  })
}

test "as few courses as possible are left without a date, and their fees still count" {
  play(() => {
    office = aiming_for_electrician()
    office.add_time_away(30, 50)
    expect office.dates() == "English 0-29, Safety 7-11, Wiring 60-79, Exam 85"

    office.add_time_away(60, 60)
    expect office.dates() == "English 0-29, Wiring 10-29, Exam 85, Safety ?"
    tab = office.open_amal()
    expect tab.texts(css(".when"))[3] == "No listed start date is free of clashes"
    expect delays(tab)[1] == "Can't start on 8 Mar 2027 because of Wiring"
    expect figures(tab).starts_with("No date yet") and figures(tab).contains("£650 | £50 to spare")
  })
}

// ## Showing time away

test "the timeline shades time away, as far as it goes" {
  play(() => {
    office = aiming_for_electrician()
    for (first, last) in [(30, 50), (-9, -1), (-5, 0), (91, 200), (122, 130)] {
      office.add_time_away(first, last)
    }

    // It runs from March to May, which is 92 days.
    tab = office.open_amal()
    expect office.dates() == "Safety 7-11, Wiring 60-79, Exam 85, English ?"
    expect tab.count(css(".away")) == 3
    expect [1, 2, 3].map(n => tab.attribute(css(".away:nth-child({n})"), "style") else "")
      == ["left: 32.61%; width: 22.83%;", "left: 0%; width: 1.09%;", "left: 98.91%; width: 1.09%;"]
  })
}

test "the reason for time away is only in the part of the screen that isn't printed" {
  play(() => {
    office = aiming_for_electrician()
    tab = office.open_amal()
    add_time_away_on_page(tab, day(30), day(50), reason: "Surgery")
    expect tab.texts(css("#away:not(.unprinted) span")) == ["31 Mar – 20 Apr 2027"]
    expect tab.texts(css("#away li small.unprinted")) == ["Surgery"]
    expect tab.screen().split_text("Surgery").list().size == 2
    expect not office.ann.post_call(Server.plans.goal(office.amal)).contains("Surgery")
  })
}

test "the print has the days away, but not the reason" {
  browser_only()
  play(() => {
    tab = aiming_for_electrician().open_amal()
    add_time_away_on_page(tab, day(30), day(50), reason: "Surgery")
    expect tab.is_visible("Surgery")
    tab.set_printing(true)
    expect tab.is_visible("31 Mar – 20 Apr 2027") and not tab.screen().contains("Surgery")
  })
}

test "a new coach sees the same time away and the same route" {
  play(() => {
    (office, (bo, bo_id)) = (aiming_for_electrician(), invited("bo"))
    office.ann.send(Server.times_away.add(office.amal, day(30), day(50), "Surgery"))
    take_one_at_a_time(office.open_amal())
    plan = office.plan()
    office.ann.send(Server.handover.hand_over(office.amal, bo_id))
    expect plan_of(bo, office.amal) == plan
    expect bo.open_tab("/clients/{office.amal}").texts(css(".time-away"))
      == ["31 Mar – 20 Apr 2027 Surgery"]
  })
}
