import test_tabs { css }
import server/scenarios { becomes_true }
import ../account { joined }
import ../client { Profile }
import ../clients
import ../main { play, play_in_zone }
import ../occupations
import ../support/by_call { aiming_for, remove_job }
import ../support/on_page { figures, pick, table_rows }
import ../support/sample { Sample }
import ../support/days { date }

with scenarios, test_tabs

test "a route shortens as the coach records equivalents" {
  play(() => {
    (sample, ann) = (Sample(), joined("ann"))
    tab = ann.open_tab("/clients/{aiming_for(ann, sample.electrician)}")
    expect figures(tab)
      == "10 May 2027 | after 4 courses | £685.50 | £85.50 over | £600 | The fees don't fit"

    pick(tab, "Add something they hold", "Diploma (Syria)")
    expect tab.texts(css(".courses a")) == ["English", "Safety", "Exam"]
    expect figures(tab)
      == "20 Apr 2027 | after 3 courses | £235.50 | £364.50 to spare | £600 | The fees fit"

    pick(tab, "Add something they hold", "IELTS (International)")
    expect tab.texts(css(".when")) == ["1 Mar – 2 Mar 2027", "20 Apr 2027"]

    pick(tab, "Add something they hold", "Safety")
    expect tab.texts(css(".requirements li"))
      == ["Exam Still needed", "Safety Held", "English Met by IELTS (International)"]

    pick(tab, "Add something they hold", "Exam")
    expect tab.is_visible("Qualified now. No courses are needed.") and tab.count(css(".bar")) == 0
  })
}

test "courses are listed in the order that they start" {
  play(() => {
    (sample, ann) = (Sample(), joined("ann"))
    tab = ann.open_tab("/clients/{aiming_for(ann, sample.electrician)}")
    pick(tab, "Add something they hold", "IELTS (International)")
    expect tab.texts(css(".courses a")) == ["Safety", "Wiring", "Exam"]

    // Sorting moved Wiring down the list, and it's still the one that Exam is said to wait for.
    sample.change(sample.wiring, it => it.start_dates = [])
    expect becomes_true(15s, () => figures(tab).starts_with("No date yet"))
    expect tab.texts(css(".when")) == [
      "1 Mar – 2 Mar 2027",
      "No listed start date is late enough",
      "Waiting for a date for Wiring",
    ]
  })
}

test "today is the date at the charity, and not in UTC" {
  play_in_zone("HST10", () => {
    sample = Sample()
    expect sample.rita.send(Server.occupations.from_scratch(sample.labourer)).today == date(2, 28)
  })
}

test "fees fit a budget that equals them, and not one that's a penny less" {
  play(() => {
    (sample, ann) = (Sample(), joined("ann"))
    tab = ann.open_tab("/clients/{aiming_for(ann, sample.labourer)}")
    for (budget, verdict) in [
      ("155.50", "Fits exactly | £155.50 | The fees fit"),
      ("155.49", "£0.01 over | £155.49 | The fees don't fit"),
    ] {
      tab.click("Edit details")
      tab.type("Budget for fees (GBP)", budget)
      tab.click("Save")
      expect figures(tab) == "13 Apr 2027 | after 2 courses | £155.50 | {verdict}"
      expect tab.count(css(".badge.danger")) == if budget == "155.50" { 0 } else { 1 }
    }
  })
}

test "a route waits until the client is free, and follows the researcher's new dates" {
  play(() => {
    (sample, ann) = (Sample(), joined("ann"))
    tab = ann.open_tab("/clients/{aiming_for(ann, sample.labourer)}")
    tab.click("Edit details")
    tab.type("Free from, if not now", "2027-03-09")
    tab.click("Save")
    expect figures(tab).starts_with("No date yet | Ask your researcher for later dates | £155.50")

    sample.change(sample.safety, it => it.start_dates.push(date(5, 31)))
    expect becomes_true(15s, () => figures(tab).starts_with("1 Jun 2027"))
    expect tab.texts(css(".when")) == ["3 May – 30 May 2027", "31 May – 1 Jun 2027"]
  })
}

test "a coach is told if a client's occupation is removed, and chooses another" {
  play(() => {
    (sample, ann) = (Sample(), joined("ann"))
    tab = ann.open_tab("/clients/{aiming_for(ann, sample.labourer)}")
    remove_job(sample.rita, sample.labourer)
    expect becomes_true(15s, () => tab.has_text(css("main"), "is no longer in the catalogue"))
    tab.click("Choose Electrician")
    expect tab.is_visible("Route to Electrician")
  })
}

test "the list sums up the routes of a coach's own clients" {
  play(() => {
    (sample, ann) = (Sample(), joined("ann"))
    _ = aiming_for(joined("bo"), sample.labourer)
    _ = ann.send(Server.clients.add(Profile { name: "Yonas", background: "Nurse", budget: 0 }))
    _ = aiming_for(ann, sample.electrician)
    expect table_rows(ann.open_tab("/clients")) == [
      "A Amal | Electrician 4 courses to go | English 8 Mar 2027 | To book | 10 May 2027 | £85.50 over",
      "Y Yonas Nurse | Not chosen yet |  |  |  | ",
    ]
  })
}
