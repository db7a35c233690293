import test_tabs
import server/scenarios
import ./account { joined }
import ./catalogue { Length, Pace, Qualification }
import ./client { Holding, Profile }
import ./main { play }
import ./support/by_call { add_amal }
import ./support/on_page { pick, table_rows }
import ./support/sample { Sample }
import ./support/days { date }

test "a coach compares the occupations, soonest first, and chooses one" with scenarios, test_tabs {
  play(() => {
    (_, ann) = (Sample(), joined("ann"))
    id = add_amal(ann)
    tab = ann.open_tab("/clients/{id}")
    expect table_rows(tab) == [
      "Labourer | 2 | 13 Apr 2027 | £155.50 | £444.50 to spare | Choose",
      "Electrician | 4 | 10 May 2027 | £685.50 | £85.50 over | Choose",
    ]

    pick(tab, "Add something they hold", "Safety")
    tab.click("Choose Electrician")
    tab.click("Compare occupations")
    expect table_rows(tab) == [
      "Labourer | 0 | Qualified now | £0 | £600 to spare | Choose",
      "Electrician | 3 | 10 May 2027 | £650 | £50 over | Chosen",
    ]

    tab.click("Choose Labourer")
    expect tab.is_visible("Route to Labourer")
    expect ann.send(Server.plans.choose(id, "unknown")) fails e
      and e.message == "That occupation isn't in the catalogue."
  })
}

// ## Equivalents that aren't held

type Number = Int where 0 <= it <= 4
type DayOfMarch = Int where 1 <= it <= 28
type Standing = untaken | entered | booked(DayOfMarch) | passed(DayOfMarch) | failed(DayOfMarch)

// A course of two days, and how far the client has got with it.
data Sketch {
  starts: List<DayOfMarch>,
  pace: Pace,
  needs: List<Number>,
  accepts: List<Number>,
  standing: Standing,
}

test "listing a local equivalent changes nothing for a client who doesn't hold it" (
  sketches: [Sketch; 5],
  goals: List<Number>,
  today: DayOfMarch,
) {
  var db = State {}, saved = Client { profile: Profile { name: "Amal", budget: 600 }, goal: "job" }
  db.occupations.put("job", Occupation { name: "Job", requirements: goals.map(n => "q{n}") })
  for i, sketch in sketches {
    id = "q{i}"
    db.qualifications.put(id, Qualification {
      name: "Course {i}",
      fee: 10,
      length: Length { count: 2, unit: :days },
      pace: sketch.pace,
      start_dates: sketch.starts.map(n => date(3, n)),
      prerequisites: sketch.needs.filter(n => n < i).map(n => "q{n}"),
    })

    match sketch.standing {
      :untaken => {}
      :entered => saved.hold(Holding { id, name: id })
      :booked(n) => saved.bookings.push(Booking { course_id: id, name: id, start: date(3, n) })
      :passed(n) | :failed(n) => {
        end = date(3, n + 1)
        saved.taken.push(Booking { course_id: id, name: id, start: date(3, n), ended_on: end })
        if sketch.standing is :passed(_) { saved.hold(Holding { id, name: id, passed_on: end }) }
      }
    }
  }

  before = plan_for(db, lookup.courses(db), saved, date(3, today))
  for i, sketch in sketches {
    unheld =
      sketch.accepts.filter(n => n != i and sketches[n].standing is not :entered | :passed(_))
    _ = db.qualifications.update("q{i}", it => { it.equivalents = unheld.map(n => "q{n}") })
  }

  expect before is not none and plan_for(db, lookup.courses(db), saved, date(3, today)) == before
}
