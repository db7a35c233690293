// One local qualification in place of another. Days are counted from today, which is day 0 and
// 1 March 2027.
import calls { Edit, Seen }
import tasks
import test_tabs { BrowserTab, css }
import server/scenarios { TestClient, wait }
import ../account { signed_in }
import ../bookings
import ../catalogue { Credential, Qualification }
import ../client { Profile }
import ../clients
import ../credentials
import ../holdings
import ../main { play }
import ../occupations
import ../people { invited, researcher }
import ../plans
import ../qualifications
import ../support/by_call { add_course, add_job, change_course, dates_of, plan_of }
import ../support/days { day }
import ../support/on_page {
  first_row_of_list, pick, record_on_page, remove_by_button, table_rows, warnings,
}

with scenarios, test_tabs

// B1 accepts B2, which accepts C1 and IELTS. Amal is Ann's client, has £700, holds nothing and aims
// for Labourer. Rita is the researcher, and the other fields are ids.
data Levels {
  rita: TestClient,
  ann: TestClient,
  amal: Text,
  ielts: Text,
  b1: Text,
  b2: Text,
  c1: Text,
  safety: Text,
  labourer: Text,
  clerk: Text,
}

fn Levels.new() -> Levels {
  (rita, (ann, _)) = (researcher(), invited("ann"))
  ielts = rita.send(Server.credentials.add(Credential { name: "IELTS", origin: "International" }))
  b1 = add_course(rita, "B1", 240, 30, [0, 35].map(day))
  b2 = add_course(rita, "B2", 320, 30, [35, 70].map(day), needs: [b1])
  c1 = add_course(rita, "C1", 400, 30, [day(70)], needs: [b2])
  safety = add_course(rita, "Safety", 60, 5, [7, 42, 70].map(day), needs: [b1])
  change_course(rita, b1, it => it.equivalents = [b2])
  change_course(rita, b2, it => it.equivalents = [c1, ielts])
  (labourer, clerk) = (add_job(rita, "Labourer", [safety]), add_job(rita, "Clerk", [b1, b2]))
  amal = ann.send(Server.clients.add(Profile { name: "Amal", budget: 700 }))
  ann.send(Server.plans.choose(amal, labourer))
  Levels { rita, ann, amal, ielts, b1, b2, c1, safety, labourer, clerk }
}

fn Levels.open_amal(self) -> BrowserTab { @ann.open_tab("/clients/{@amal}") }

fn Levels.hold(self, id: Str) { @ann.send(Server.holdings.add(@amal, id)) }

fn Levels.details(self, id: Str) -> Qualification {
  @rita.send(Server.qualifications.one(id)).details
}

// Amal's route, and what she has to spare.
fn Levels.route(self) -> Text {
  plan = plan_of(@ann, @amal)
  "{dates_of(plan.route)} | {plan.budget_left}"
}

test "a local equivalent takes a prerequisite off the route, for as long as it's listed" {
  play(() => {
    scene = Levels()
    expect scene.route() == "B1 0-29, Safety 42-46 | 400.00"
    tab = scene.open_amal()
    pick(tab, "Add something they hold", "B2")
    expect scene.route() == "Safety 7-11 | 640.00"
    expect tab.texts(css(".holding")) == ["B2 Counts as B1"]
    tab.click("Compare occupations")
    expect table_rows(tab)[1] == "Labourer | 1 | 12 Mar 2027 | £60 | £640 to spare | Chosen"
    expect first_row_of_list()
      .ends_with("Safety 8 Mar 2027 | To book | 12 Mar 2027 | £640 to spare")

    change_course(scene.rita, scene.b1, it => it.equivalents.clear())
    expect scene.route() == "B1 0-29, Safety 42-46 | 400.00"
  })
}

test "a requirement says what meets it, and a course that's only planned or booked meets none" {
  play(() => {
    scene = Levels()
    scene.hold(scene.b2)
    scene.ann.send(Server.plans.choose(scene.amal, scene.clerk))
    tab = scene.open_amal()
    expect tab.is_visible("Qualified now. No courses are needed.")
    expect tab.texts(css(".requirements li")) == ["B1 Met by B2", "B2 Held"]

    tab.click("Remove B2")
    expect scene.route() == "B1 0-29, B2 35-64 | 140.00"
    expect tab.texts(css(".requirements li")) == ["B1 Still needed", "B2 Still needed"]
    expect dates_of(scene.rita.send(Server.occupations.from_scratch(scene.clerk)))
      == "B1 0-29, B2 35-64"

    scene.ann.send(Server.bookings.book(scene.amal, scene.b2, day(35)))
    expect scene.route() == "B1 0-29, B2 35-64 | 140.00"
  })
}

test "an equivalent's equivalents don't count until they're listed too" {
  play(() => {
    scene = Levels()
    for id in [scene.c1, scene.ielts] { scene.hold(id) }
    expect scene.open_amal().texts(css(".holding small")) == ["Counts as B2", "Counts as B2"]
    expect scene.route() == "B1 0-29, Safety 42-46 | 400.00"

    tab = scene.rita.open_tab("/qualifications/{scene.b1}/edit")
    pick(tab, "Accepted equivalents", "C1")
    tab.click("Save")
    expect tab.texts(css("#equivalents .list li")) == ["B2", "C1"]
    expect scene.open_amal().texts(css(".holding small")) == ["Counts as B1 and B2", "Counts as B2"]
    expect scene.route() == "Safety 7-11 | 640.00"
  })
}

test "a place that an equivalent makes needless is paid for until it's removed" {
  play(() => {
    scene = Levels()
    scene.ann.send(Server.bookings.book(scene.amal, scene.b1, day(35)))
    expect scene.route() == "B1 35-64, Safety 70-74 | 400.00"

    scene.hold(scene.b2)
    expect scene.route() == "Safety 7-11 | 400.00"
    tab = scene.open_amal()
    expect warnings(tab) == [
      "The place on B1 from 5 Apr 2027 isn't needed for this route. Its fee of £240 still counts against the budget.",
    ]

    remove_by_button(tab, "B1")
    expect scene.route() == "Safety 7-11 | 640.00"
  })
}

// Books Amal on B2, and waits for its last day. Returns her screen.
fn Levels.sit_b2(edit self) -> BrowserTab {
  @ann.send(Server.plans.choose(@amal, @clerk))
  @ann.send(Server.bookings.book(@amal, @b2, day(35)))
  wait(24h * 64)
  @ann = signed_in("ann")
  @open_amal()
}

test "a course stands in for another once it's passed, but not if it isn't" {
  has_passed = each(true, false)
  play(() => {
    var scene = Levels()
    tab = scene.sit_b2()
    record_on_page(tab, "B2", has_passed)
    if has_passed {
      expect tab.texts(css(".holding")) == ["B2 Passed on 4 May 2027 · Counts as B1"]
      expect tab.texts(css(".requirements li")) == ["B1 Met by B2", "B2 Held"]
    } else {
      expect tab.texts(css(".requirements li")) == ["B1 Still needed", "B2 Still needed"]
    }
  })
}

test "a course doesn't start on the last day of the one that stands in for its prerequisite" {
  has_ielts = each(false, true)
  play(() => {
    var scene = Levels()
    change_course(scene.rita, scene.b1, it => it.equivalents.push(scene.ielts))
    change_course(scene.rita, scene.safety, it => it.start_dates = [day(64), day(65)])
    record_on_page(scene.sit_b2(), "B2", true)
    scene.ann.send(Server.plans.choose(scene.amal, scene.labourer))
    if has_ielts { scene.hold(scene.ielts) }
    expect scene.route()
      == if has_ielts { "Safety 64-68 | 320.00" } else { "Safety 65-69 | 320.00" }
  })
}

test "two prerequisites that accept each other and end on one day still hold a course up" {
  play(() => {
    scene = Levels()
    (oral, written) = (
      add_course(scene.rita, "Oral", 0, 1, [day(0)]),
      add_course(scene.rita, "Written", 0, 1, [day(0)]),
    )

    change_course(scene.rita, oral, it => it.equivalents = [written])
    change_course(scene.rita, written, it => it.equivalents = [oral])
    exam = add_course(scene.rita, "Exam", 0, 1, [day(0), day(1)], needs: [oral, written])
    scene.ann.send(Server.plans.choose(scene.amal, add_job(scene.rita, "Guide", [exam])))
    for id in [oral, written] { scene.ann.send(Server.bookings.book(scene.amal, id, day(0))) }
    tab = scene.open_amal()
    for name in ["Oral", "Written"] {
      record_on_page(tab, name, true)
      expect scene.route() == "Exam 1 | 700.00"
    }
  })
}

test "passing an equivalent later doesn't spoil a place that followed the prerequisite itself" {
  order = each(["B1", "B2"], ["B2", "B1"])
  play(() => {
    var scene = Levels()
    scene.ann.send(Server.bookings.book(scene.amal, scene.b1, day(0)))
    scene.ann.send(Server.bookings.book(scene.amal, scene.safety, day(42)))
    tab = scene.sit_b2()
    scene.ann.send(Server.plans.choose(scene.amal, scene.labourer))
    tab.reload()
    for name in order {
      record_on_page(tab, name, true)
      expect scene.route() == "Safety 42-46 | 80.00"
    }
  })
}

test "a qualification's page shows what it accepts, and what it's accepted for" {
  play(() => {
    scene = Levels()
    tab = scene.ann.open_tab("/qualifications/{scene.b2}")
    expect tab.texts(css("#equivalents"))
      == ["Accepted equivalents C1 IELTS (International) Accepted for B1"]
    tab.click(css("#equivalents a"))
    expect tab.texts(css("#equivalents"))
      == ["Accepted equivalents B2 Accepted for No other qualification accepts it."]
  })
}

test "two qualifications can accept each other" {
  play(() => {
    scene = Levels()
    tab = scene.rita.open_tab("/qualifications/new")
    tab.type("Name", "Site Card")
    tab.type("Fee (GBP)", "30")
    tab.type("Course length", "1")
    tab.type("Accepted equivalents", "Safe")
    tab.click(css("[role=option]"))  // `pick` would find the kind that's called Safety too.
    tab.click("Save")
    expect tab.texts(css("#equivalents .list li")) == ["Safety"]

    tab.visit("/qualifications/{scene.safety}/edit")
    pick(tab, "Accepted equivalents", "Site Card")
    tab.click("Save")
    expect tab.texts(css("#equivalents .list li")) == ["Site Card"]
    expect scene.route() == "B1 0-29, Safety 42-46 | 400.00"

    amal_tab = scene.open_amal()
    pick(amal_tab, "Add something they hold", "Site Card")
    expect amal_tab.is_visible("Qualified now. No courses are needed.")
  })
}

test "a qualification can't accept itself, and a coach can't change what it accepts" {
  play(() => {
    scene = Levels()
    before = scene.details(scene.safety)
    expect change_course(scene.rita, scene.safety, it => it.equivalents = [
      scene.c1,
      scene.safety,
    ]) fails e and e.message == "A qualification can't be an equivalent of itself."
    expect change_course(scene.ann, scene.safety, it => it.equivalents = [scene.c1]) fails e
      and e.kind is :forbidden
    expect scene.details(scene.safety) == before

    tab = scene.rita.open_tab("/qualifications/{scene.b1}/edit")
    tab.type("Accepted equivalents", "1")
    expect tab.texts(css("[role=option]")) == ["C1"]
  })
}

test "a qualification can't be removed while another accepts it" {
  play(() => {
    scene = Levels()
    removing = Server.qualifications.remove(scene.c1, Seen.of(scene.details(scene.c1)))
    expect scene.rita.send(removing) fails e
      and e.message == "It can't be removed while it's accepted for B2."

    change_course(scene.rita, scene.b2, it => it.equivalents = [scene.ielts])
    scene.rita.send(removing)
  })
}

test "if a qualification is listed as an equivalent and removed at once, just one is saved" {
  play(() => {
    scene = Levels()
    b1 = scene.details(scene.b1)
    card = add_course(scene.rita, "Site Card", 30, 1, [])
    listing = Server.qualifications.update(scene.b1, Edit.of(b1, Qualification {
      ..b1,
      equivalents: [card],
    }))

    removing = Server.qualifications.remove(card, Seen.of(scene.details(card)))
    simulate(only: [], () => {
      replies = tasks.map_index(2, i => {
        if i == 0 { scene.rita.post_call(listing) } else { scene.rita.post_call(removing) }
      })

      expect replies.map(reply => reply.status()).sorted() == [200, 400]
    })
  })
}
