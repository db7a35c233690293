// No mutation makes a booking without its terms or its pace now, so these build their own rows.
import ./catalogue { Length, Money, Occupation, Qualification }
import ./client { Profile }
import ./client_plan { plan_for }
import ./lookup
import ./support/by_call { dates_of }
import ./support/days { date, day }

test "a booking that was saved without its terms has the catalogue's, for as long as there are any" {
  var db = State {}
  db.qualifications.put("english", Qualification {
    name: "English",
    fee: 120,
    length: Length { count: 4 },
    pace: :full_time,
  })

  db.occupations.put("teacher", Occupation { name: "Teacher", requirements: ["english"] })
  db.occupations.put("porter", Occupation { name: "Porter" })
  var saved = Client {
    profile: Profile { name: "Amal", budget: 600 },
    goal: "teacher",
    bookings: [Booking { course_id: "english", name: "English", start: date(3, 8) }],
  }

  followed = plan_for(db, lookup.courses(db), saved, date(4, 4)) else panic("they have no route")
  expect followed.route.end == date(4, 4) and followed.budget_left == 480
  expect followed.route.legs[0].pace is :full_time
  expect followed.due_results.map(it => it.fee) == [120]

  saved.goal = "porter"
  unneeded = plan_for(db, lookup.courses(db), saved, date(4, 4)) else panic("they have no route")
  expect unneeded.other_fees == 120 and unneeded.budget_left == 480

  db.occupations.remove("teacher")
  db.qualifications.remove("english")
  orphaned = plan_for(db, lookup.courses(db), saved, date(4, 4)) else panic("they have no route")
  expect orphaned.unused_bookings.map(it => it.fee) == [none]
  expect orphaned.due_results.is_empty() and orphaned.budget_left == 600
}

test "the next course follows a booking's own length, or else the catalogue's" {
  agreed = Terms { fee: 70, length: Length { count: 2 } }
  (kept, dates, fees) = each<(Terms?, Str, Money)>(
    (agreed, "English 2-15, Wiring 25-29", 470),
    (none, "English 2-11, Wiring 15-19", 500),
  )

  var db = State {}
  db.qualifications.put("english", Qualification {
    name: "English",
    fee: 100,
    length: Length { count: 10, unit: :days },
  })

  db.qualifications.put("wiring", Qualification {
    name: "Wiring",
    fee: 400,
    length: Length { count: 5, unit: :days },
    start_dates: [15, 11, 25].map(day),
    prerequisites: ["english"],
  })

  db.occupations.put("fitter", Occupation { name: "Fitter", requirements: ["wiring"] })
  saved = Client {
    profile: Profile { name: "Amal", budget: 0 },
    goal: "fitter",
    bookings: [Booking { course_id: "english", name: "English", start: day(2), terms: kept }],
  }

  plan = plan_for(db, lookup.courses(db), saved, day(1)) else panic("they have no route")
  expect dates_of(plan.route) == dates and plan.route.fees == fees
}

test "a place takes up its days, whether it's off the route, has its result or was saved long ago" {
  var db = State {}
  length = Length { count: 2, unit: :days }
  start_dates = List.filled_by(9, i => date(3, i + 1))
  course = Qualification { name: "Safety", fee: 0, length, pace: :full_time, start_dates }
  db.qualifications.put("safety", course)
  db.qualifications.put("care", Qualification { ..course, name: "Care" })
  db.occupations.put("porter", Occupation { name: "Porter", requirements: ["safety"] })

  care = Booking { course_id: "care", name: "Care", start: date(3, 1) }
  gone = Booking { ..care, course_id: "gone" }
  terms = Terms { fee: 0, length: Length { count: 1 } }
  (place, takes_one_at_a_time, start) = each<(Booking, Bool, Int)>(
    (Booking { ..care, terms, pace: :full_time }, false, 8),
    (Booking { ..care, terms, pace: :part_time }, false, 1),
    (Booking { ..care, terms }, false, 8),
    (care, false, 3),
    (Booking { ..care, ended_on: date(3, 1) }, false, 2),
    (Booking { ..gone, terms, pace: :full_time }, false, 8),
    (Booking { ..gone, terms }, false, 1),
    (Booking { ..gone, terms }, true, 8),
    (gone, true, 2),
  )

  profile = Profile { name: "Amal", budget: 0, takes_one_at_a_time }
  var saved = Client { profile, goal: "porter" }
  if place.ended_on is none { saved.bookings.push(place) } else { saved.taken.push(place) }
  plan = plan_for(db, lookup.courses(db), saved, date(3, 1))
  expect plan?.route.legs[0].session?.start == date(3, start)
}
