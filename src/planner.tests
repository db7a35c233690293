import ./catalogue { Amount, Length, Qualification }
import ./support/days { day, number_of }

fn course(
  id: Str,
  fee: Amount,
  days: Int,
  starts: [Int],
  needs: List<Text> = [],
  accepts: List<Text> = [],
) -> Course {
  details = Qualification {
    name: "Any",
    fee,
    length: Length { count: days, unit: :days },
    start_dates: starts.map(day),
    prerequisites: needs,
    equivalents: accepts,
  }

  Course { id, details }
}

fn syllabus_of(courses: [Course]) -> Syllabus {
  Syllabus.of(Map.of(courses, it => (it.id, it.details))) else panic("there's no circle")
}

// Wiring and safety both need English, and the exam needs both of them.
fn trade() -> Syllabus {
  syllabus_of([
    course("exam", 80.25, 1, [30, 19, 20], needs: ["wiring", "safety"]),
    course("wiring", 400, 5, [15, 11, 25], needs: ["english"], accepts: ["diploma"]),
    course("safety", 35.50, 2, [3, 12], needs: ["english"]),
    course("english", 100, 10, [9, 2], accepts: ["toefl", "ielts"]),
  ])
}

fn route_to(required: [Text], held: List<Text> = [], from: Int = 1) -> Route {
  plan(trade(), required, Learner { held, free_from: day(from) })
}

fn summary(route: Route) -> Text {
  route.steps
    .map(step => match step.session {
      some(session) => "{step.course.id} {number_of(session.start)}-{number_of(session.end)}"
      none => "{step.course.id} ?"
    })
    .join(", ")
}

test "each course takes its first date after the last day of its prerequisites" {
  route = route_to(["exam"])
  expect summary(route) == "english 2-11, wiring 15-19, safety 12-13, exam 20-20"
  expect route.end() == day(20)
}

test "a route ends with whichever course ends last" {
  expect route_to(["wiring", "safety"]).end() == day(19)
}

test "a course that serves several requirements is charged once" {
  route = route_to(["wiring", "safety", "english", "safety"])
  expect route.steps.size == 3 and route.fees == 535.50
}

test "a qualification, or any one of its equivalents, takes the course off the route" {
  route = route_to(["safety"], held: [each("english", "toefl", "ielts")])
  expect summary(route) == "safety 3-4" and route.fees == 35.50
}

test "the prerequisites of what's held are only taken if something else needs them" {
  expect summary(route_to(["wiring"], held: ["diploma"])) == ""
  expect summary(route_to(["exam"], held: ["diploma"])) == "english 2-11, safety 12-13, exam 19-19"
}

test "a course can start today, but not yesterday" {
  expect summary(route_to(["english"], from: 2)) == "english 2-11"
  expect summary(route_to(["english"], from: 3)) == "english 9-18"
}

test "a course with no date left holds up those that need it, and is still charged" {
  route = route_to(["exam"], from: 3)
  expect summary(route) == "english 9-18, wiring 25-29, safety ?, exam ?"
  expect route.end() is none and route.fees == 615.75
}

fn route_with_bookings(bookings: [(Str, Int)], from: Int) -> Route {
  booked = Map.of(bookings, ((id, start)) => {
    listed = (trade().courses.first_where(it => it.id == id) else never).details
    (Text(id), Place { start: day(start), terms: listed.terms(), pace: listed.pace })
  })

  plan(trade(), ["wiring"], Learner { free_from: day(from), booked })
}

test "a booked course keeps its date, whether that's later than need be or has passed" {
  expect summary(route_with_bookings([("english", 9)], 1)) == "english 9-18, wiring 25-29"
  expect summary(route_with_bookings([("english", 2)], 10)) == "english 2-11, wiring 15-19"
}

test "a booking is ignored if it's before a prerequisite ends, whether or not its date is listed" {
  route = route_with_bookings([("wiring", each(11, 10))], 1)
  expect summary(route) == "english 2-11, wiring 15-19" and not route.steps[1].is_booked
}

test "a booking is followed even if its date isn't listed" {
  expect summary(route_with_bookings([("wiring", 16)], 1)) == "english 2-11, wiring 16-20"
}

test "a booking has its own fee and length" {
  terms = Terms { fee: 70, length: Length { count: 2 } }
  var learner = Learner { free_from: day(1) }
  learner.booked["english"] = Place { start: day(2), terms, pace: :part_time }
  route = plan(trade(), ["wiring"], learner)
  expect summary(route) == "english 2-15, wiring 25-29" and route.fees == 470
}

test "a course doesn't start on the last day of a prerequisite that has just been passed" {
  waits: List<Wait> = [Wait { course_id: "english", last_day: day(11) }]
  learner = Learner { held: ["english"], free_from: day(11), waits }
  expect summary(plan(trade(), ["wiring"], learner)) == "wiring 15-19"
}

test "a session that has its result is left out, but not another course's on the same day" {
  learner = Learner { free_from: day(1), taken: [("english", day(2)), ("safety", day(9))] }
  expect summary(plan(trade(), ["english"], learner)) == "english 9-18"
}

test "a course that would clash takes its next date, or has none" {
  (diary, dates) = each<(Diary, Str)>(
    (Diary { away: [Session { start: day(2), end: day(2) }] }, "english 9-18, wiring 25-29"),
    (Diary { away: [Session { start: day(10), end: day(11) }] }, "english ?, wiring ?"),
  )

  expect summary(plan(trade(), ["wiring"], Learner { free_from: day(1), diary })) == dates
}

test "someone who takes one course at a time isn't planned two at once" {
  courses = syllabus_of([course("a", 0, 5, [1]), course("b", 0, 5, [5, 6])])
  learner = Learner { free_from: day(1), diary: Diary { is_one_at_a_time: true } }
  expect summary(plan(courses, ["a", "b"], learner)) == "a 1-5, b 6-10"
}

// ## Against a slow model

type Small = Int where 0 <= it <= 7
type DayNumber = Int where 0 <= it <= 40

data Sketch {
  days: Small,
  starts: List<DayNumber>,
  needs: List<Small>,
  accepts: Small,
  accepts_local: Small?,
}

// A course only needs those with lower numbers, but may accept any other. They're entered in the
// opposite order.
fn courses_from(sketches: [Sketch]) -> List<Course> {
  var courses = List<Course>()
  for i, sketch in sketches[..min(8, sketches.size)] {
    needs = sketch.needs.filter(n => n < i).map(n => "q{n}")
    var accepts: List<Text> = ["c{sketch.accepts}"]
    if sketch.accepts_local is some(n) and n != i { accepts.push("q{n}") }
    starts = sketch.starts.map(n => Int(n))
    courses.push(course("q{i}", Money.units(1 << i), sketch.days + 1, starts, needs, accepts))
  }

  courses.reversed()
}

// Follows prerequisites down from `id`, and stops at whatever is held.
fn add_wanted(edit wanted: Map<Text, Qualification>, id: Str, courses: [Course], held: [Text]) {
  details = (courses.first_where(it => it.id == id) else return).details
  if wanted.has(id) or held.any(it => it == id or details.equivalents.has(it)) { return }
  wanted[id] = details
  for other in details.prerequisites { add_wanted(edit wanted, other, courses, held) }
}

// Lives through the days one at a time, and walks into each course as soon as it can.
fn attend(wanted: Map<Text, Qualification>, from: Int) -> Map<Text, Session> {
  var sessions = Map<Text, Session>()
  for today in from..=40 {
    for id, details in wanted {
      is_ready = details.prerequisites.all(other => {
        not wanted.has(other) or (sessions.get(other) is some(taken) and taken.end < day(today))
      })

      if is_ready and not sessions.has(id) and details.start_dates.has(day(today)) {
        sessions[id] = Session { start: day(today), end: day(today + details.length.count - 1) }
      }
    }
  }

  sessions
}

test "a route matches the model's" (
  sketches: List<Sketch>,
  goals: List<Small>,
  local: Small,
  foreign: Small,
  from: Small,
) {
  (courses, required) = (courses_from(sketches), goals.map(n => "q{n}"))
  learner = Learner { held: ["q{local}", "c{foreign}"], free_from: day(from) }
  var wanted = Map<Text, Qualification>()
  for id in required { add_wanted(edit wanted, id, courses, learner.held) }

  sessions = attend(wanted, from)
  route = plan(syllabus_of(courses), required, learner)
  expect route.steps.map(step => step.course.id).sorted() == wanted.keys().sorted()
  expect route.steps.all(step => step.session == sessions.get(step.course.id))
  expect route.fees == wanted.values().sum(details => details.fee)
}
