import ./catalogue { Length, Pace, Qualification }
import ./client { Holding, Profile }
import ./support/days { date }

type Number = Int where 0 <= it <= 4
type DayOfMarch = Int where 1 <= it <= 28
type Standing = untaken | entered | booked(DayOfMarch) | passed(DayOfMarch) | failed(DayOfMarch)

// A course of two days, and how far the client has got with it.
data Sketch {
  starts: List<DayOfMarch>,
  pace: Pace,
  needs: List<Number>,
  accepts: List<Number>,
  standing: Standing,
}

test "listing a local equivalent changes nothing for a client who doesn't hold it" (
  sketches: [Sketch; 5],
  goals: List<Number>,
  today: DayOfMarch,
) {
  var db = State {}, saved = Client { profile: Profile { name: "Amal", budget: 600 }, goal: "job" }
  db.occupations.put("job", Occupation { name: "Job", requirements: goals.map(n => "q{n}") })
  for i, sketch in sketches {
    id = "q{i}"
    db.qualifications.put(id, Qualification {
      name: "Course {i}",
      fee: 10,
      length: Length { count: 2, unit: :days },
      pace: sketch.pace,
      start_dates: sketch.starts.map(n => date(3, n)),
      prerequisites: sketch.needs.filter(n => n < i).map(n => "q{n}"),
    })

    match sketch.standing {
      :untaken => {}
      :entered => saved.hold(Holding { id, name: id })
      :booked(n) => saved.bookings.push(Booking { course_id: id, name: id, start: date(3, n) })
      :passed(n) | :failed(n) => {
        end = date(3, n + 1)
        saved.taken.push(Booking { course_id: id, name: id, start: date(3, n), ended_on: end })
        if sketch.standing is :passed(_) { saved.hold(Holding { id, name: id, passed_on: end }) }
      }
    }
  }

  before = plan_for(db, lookup.courses(db), saved, date(3, today))
  for i, sketch in sketches {
    unheld =
      sketch.accepts.filter(n => n != i and sketches[n].standing is not :entered | :passed(_))
    _ = db.qualifications.update("q{i}", it => { it.equivalents = unheld.map(n => "q{n}") })
  }

  expect before is not none and plan_for(db, lookup.courses(db), saved, date(3, today)) == before
}
