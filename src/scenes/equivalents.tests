// One local qualification in place of another.
import calls { Edit, Seen }
import tasks
import test_tabs { BrowserTab, css }
import server/scenarios { wait }
import ../account { signed_in }
import ../catalogue { Credential, Qualification }
import ../credentials
import ../main { play }
import ../occupations
import ../qualifications
import ../support/by_call { change_course, dates_of }
import ../support/office { Office }
import ../support/on_page { pick, record_on_page, remove_by_button, table_rows, warnings }

with scenarios, test_tabs

const ielts = "IELTS (International)"

// Amal has £700, and aims for Labourer.
fn with_levels() -> Office {
  office = Office()
  _ = office.rita.send(Server.credentials.add(Credential {
    name: "IELTS",
    origin: "International",
  }))

  office.add_course("B1", 240, 30, [0, 35])
  office.add_course("B2", 320, 30, [35, 70], needs: ["B1"])
  office.add_course("C1", 400, 30, [70], needs: ["B2"])
  office.add_course("Safety", 60, 5, [7, 42, 70], needs: ["B1"])
  office.set_equivalents("B1", ["B2"])
  office.set_equivalents("B2", ["C1", ielts])
  office.aim_for("Labourer", ["Safety"])
  office.add_job("Clerk", ["B1", "B2"])
  office
}

fn details_of(office: Office, course: Str) -> Qualification {
  office.rita.send(Server.qualifications.one(office.id(course))).details
}

test "a local equivalent takes a prerequisite off the route, for as long as it's listed" {
  play(() => {
    office = with_levels()
    expect office.route() == "B1 0-29, Safety 42-46 | 400.00"
    tab = office.open_amal()
    pick(tab, "Add something they hold", "B2")
    expect office.route() == "Safety 7-11 | 640.00"
    expect tab.texts(css(".holding")) == ["B2 Counts as B1"]
    tab.click("Compare occupations")
    expect table_rows(tab)[1] == "Labourer | 1 | 12 Mar 2027 | £60 | £640 to spare | Chosen"
    expect office.list_row().ends_with("Safety 8 Mar 2027 | To book | 12 Mar 2027 | £640 to spare")

    office.set_equivalents("B1", [])
    expect office.route() == "B1 0-29, Safety 42-46 | 400.00"
  })
}

test "a requirement says what meets it, and a course that's only planned or booked meets none" {
  play(() => {
    office = with_levels()
    office.hold("B2")
    office.choose("Clerk")
    tab = office.open_amal()
    expect tab.is_visible("Qualified now. No courses are needed.")
    expect tab.texts(css(".requirements li")) == ["B1 Met by B2", "B2 Held"]

    tab.click("Remove B2")
    expect office.route() == "B1 0-29, B2 35-64 | 140.00"
    expect tab.texts(css(".requirements li")) == ["B1 Still needed", "B2 Still needed"]
    expect dates_of(office.rita.send(Server.occupations.from_scratch(office.id("Clerk"))))
      == "B1 0-29, B2 35-64"

    office.book("B2", 35)
    expect office.route() == "B1 0-29, B2 35-64 | 140.00"
  })
}

test "an equivalent's equivalents don't count until they're listed too" {
  play(() => {
    office = with_levels()
    for name in ["C1", ielts] { office.hold(name) }
    expect office.open_amal().texts(css(".holding small")) == ["Counts as B2", "Counts as B2"]
    expect office.route() == "B1 0-29, Safety 42-46 | 400.00"

    tab = office.rita.open_tab("/qualifications/{office.id("B1")}/edit")
    pick(tab, "Accepted equivalents", "C1")
    tab.click("Save")
    expect tab.texts(css("#equivalents .list li")) == ["B2", "C1"]
    expect office.open_amal().texts(css(".holding small"))
      == ["Counts as B1 and B2", "Counts as B2"]
    expect office.route() == "Safety 7-11 | 640.00"
  })
}

test "a place that an equivalent makes needless is paid for until it's removed" {
  play(() => {
    office = with_levels()
    office.book("B1", 35)
    expect office.route() == "B1 35-64, Safety 70-74 | 400.00"

    office.hold("B2")
    expect office.route() == "Safety 7-11 | 400.00"
    tab = office.open_amal()
    expect warnings(tab) == [
      "The place on B1 from 5 Apr 2027 isn't needed for this route. Its fee of £240 still counts against the budget.",
    ]

    remove_by_button(tab, "B1")
    expect office.route() == "Safety 7-11 | 640.00"
  })
}

// Books Amal on B2, and waits for its last day, which outlasts every sign-in. Returns her screen.
fn sit_b2(edit office: Office) -> BrowserTab {
  office.choose("Clerk")
  office.book("B2", 35)
  wait(24h * 64)
  (office.rita, office.ann) = (signed_in("rita"), signed_in("ann"))
  office.open_amal()
}

test "a course stands in for another once it's passed, but not if it isn't" {
  has_passed = each(true, false)
  play(() => {
    var office = with_levels()
    tab = sit_b2(edit office)
    record_on_page(tab, "B2", has_passed)
    if has_passed {
      expect tab.texts(css(".holding")) == ["B2 Passed on 4 May 2027 · Counts as B1"]
      expect tab.texts(css(".requirements li")) == ["B1 Met by B2", "B2 Held"]
    } else {
      expect tab.texts(css(".requirements li")) == ["B1 Still needed", "B2 Still needed"]
    }
  })
}

test "a course doesn't start on the last day of the one that stands in for its prerequisite" {
  has_ielts = each(false, true)
  play(() => {
    var office = with_levels()
    office.set_equivalents("B1", ["B2", ielts])
    office.set_starts("Safety", [64, 65])
    record_on_page(sit_b2(edit office), "B2", true)
    office.choose("Labourer")
    if has_ielts { office.hold(ielts) }
    expect office.route()
      == if has_ielts { "Safety 64-68 | 320.00" } else { "Safety 65-69 | 320.00" }
  })
}

test "two prerequisites that accept each other and end on one day still hold a course up" {
  play(() => {
    office = with_levels()
    for name in ["Oral", "Written"] { office.add_course(name, 0, 1, [0]) }
    office.set_equivalents("Oral", ["Written"])
    office.set_equivalents("Written", ["Oral"])
    office.add_course("Exam", 0, 1, [0, 1], needs: ["Oral", "Written"])
    office.aim_for("Guide", ["Exam"])
    for name in ["Oral", "Written"] { office.book(name, 0) }
    tab = office.open_amal()
    for name in ["Oral", "Written"] {
      record_on_page(tab, name, true)
      expect office.route() == "Exam 1 | 700.00"
    }
  })
}

test "passing an equivalent later doesn't spoil a place that followed the prerequisite itself" {
  order = each(["B1", "B2"], ["B2", "B1"])
  play(() => {
    var office = with_levels()
    office.book("B1", 0)
    office.book("Safety", 42)
    tab = sit_b2(edit office)
    office.choose("Labourer")
    tab.reload()
    for name in order {
      record_on_page(tab, name, true)
      expect office.route() == "Safety 42-46 | 80.00"
    }
  })
}

test "a qualification's page shows what it accepts, and what it's accepted for" {
  play(() => {
    office = with_levels()
    tab = office.ann.open_tab("/qualifications/{office.id("B2")}")
    expect tab.texts(css("#equivalents"))
      == ["Accepted equivalents C1 IELTS (International) Accepted for B1"]
    tab.click(css("#equivalents a"))
    expect tab.texts(css("#equivalents"))
      == ["Accepted equivalents B2 Accepted for No other qualification accepts it."]
  })
}

test "two qualifications can accept each other" {
  play(() => {
    office = with_levels()
    tab = office.rita.open_tab("/qualifications/new")
    tab.type("Name", "Site Card")
    tab.type("Fee (GBP)", "30")
    tab.type("Course length", "1")
    tab.type("Accepted equivalents", "Safe")
    tab.click(css("[role=option]"))  // `pick` would find the kind that's called Safety too.
    tab.click("Save")
    expect tab.texts(css("#equivalents .list li")) == ["Safety"]

    tab.visit("/qualifications/{office.id("Safety")}/edit")
    pick(tab, "Accepted equivalents", "Site Card")
    tab.click("Save")
    expect tab.texts(css("#equivalents .list li")) == ["Site Card"]
    expect office.route() == "B1 0-29, Safety 42-46 | 400.00"

    amal_tab = office.open_amal()
    pick(amal_tab, "Add something they hold", "Site Card")
    expect amal_tab.is_visible("Qualified now. No courses are needed.")
  })
}

test "a qualification can't accept itself, and a coach can't change what it accepts" {
  play(() => {
    office = with_levels()
    before = details_of(office, "Safety")
    expect office.set_equivalents("Safety", ["C1", "Safety"]) fails e
      and e.message == "A qualification can't be an equivalent of itself."
    expect change_course(office.ann, office.id("Safety"), it => it.equivalents = [
      office.id("C1"),
    ]) fails e and e.kind is :forbidden
    expect details_of(office, "Safety") == before

    tab = office.rita.open_tab("/qualifications/{office.id("B1")}/edit")
    tab.type("Accepted equivalents", "1")
    expect tab.texts(css("[role=option]")) == ["C1"]
  })
}

test "a qualification can't be removed while another accepts it" {
  play(() => {
    office = with_levels()
    removing = Server.qualifications.remove(office.id("C1"), Seen.of(details_of(office, "C1")))
    expect office.rita.send(removing) fails e
      and e.message == "It can't be removed while it's accepted for B2."

    office.set_equivalents("B2", [ielts])
    office.rita.send(removing)
  })
}

test "if a qualification is listed as an equivalent and removed at once, just one is saved" {
  play(() => {
    office = Office()
    office.add_course("B1", 240, 30, [0, 35])
    b1 = details_of(office, "B1")
    office.add_course("Site Card", 30, 1, [])
    card = office.id("Site Card")
    listing = Server.qualifications.update(
      office.id("B1"),
      Edit.of(b1, Qualification { ..b1, equivalents: [card] }),
    )

    removing = Server.qualifications.remove(card, Seen.of(details_of(office, "Site Card")))
    simulate(only: [], () => {
      replies = tasks.map_index(2, i => {
        if i == 0 { office.rita.post_call(listing) } else { office.rita.post_call(removing) }
      })

      expect replies.map(reply => reply.status()).sorted() == [200, 400]
    })
  })
}
