// Checks the planner's dates against a model that tries every date for every course.
import random
import ./catalogue { Day, Length, Pace, Qualification, Session, Terms }
import ./clashes { Diary, Sitting }
import ./planner { Learner, Place, Route }
import ./support/days { day, number_of }
import ./syllabus { Syllabus }

// A day here is a number, and today is day 0.
data Run { first: Int, last: Int, is_full_time: Bool }

// A course only needs those that come before it.
data Sketch {
  name: Text,
  days: Int,
  starts: List<Int>,
  is_full_time: Bool = true,
  needs: List<Int> = [],
  place: Run? = none,
}

data World {
  courses: List<Sketch>,
  away: List<(Int, Int)> = [],
  other_places: List<Run> = [],
  is_one_at_a_time: Bool = false,
}

fn Sketch.run(self, first: Int) -> Run {
  Run { first, last: first + @days - 1, is_full_time: @is_full_time }
}

// ## The planner

fn pace(is_full_time: Bool) -> Pace {
  if is_full_time { :full_time } else { :part_time }
}

fn Run.sitting(self, course_id: Str) -> Sitting {
  session = Session { start: day(@first), end: day(@last) }
  Sitting { course_id, name: course_id, pace: pace(@is_full_time), session }
}

fn World.route(self) -> Route {
  var catalogue = Map<Text, Qualification>()
  var learner = Learner {
    free_from: day(0),
    diary: Diary {
      away: @away.map(((first, last)) => Session { start: day(first), end: day(last) }),
      places: @other_places.map(run => run.sitting("other")),
      is_one_at_a_time: @is_one_at_a_time,
    },
  }

  for course in @courses {
    catalogue[course.name] = Qualification {
      name: course.name,
      fee: 0,
      length: Length { count: course.days, unit: :days },
      pace: pace(course.is_full_time),
      start_dates: course.starts.map(day),
      prerequisites: course.needs.map(i => @courses[i].name),
    }

    run = course.place else continue
    terms = Terms { fee: 0, length: Length { count: run.last - run.first + 1, unit: :days } }
    learner.booked[course.name] = Place {
      start: day(run.first),
      terms,
      pace: pace(run.is_full_time),
    }

    learner.diary.places.push(run.sitting(course.name))
  }

  planner.plan(Syllabus.of(catalogue) else never, catalogue.keys(), learner)
}

fn World.planned(self) -> List<Dating> {
  route = @route()
  @courses.map(course => {
    step = route.steps.first_where(it => it.course.id == course.name) else never
    run = step.session.map(it => Run {
      first: number_of(it.start),
      last: number_of(it.end),
      is_full_time: step.pace is :full_time,
    })

    Dating { run, is_booked: step.is_booked }
  })
}

// Each course's first day, or -1 if it has none.
fn World.starts(self) -> List<Int> { @planned().map(it => it.run?.first else -1) }

// ## The model

data Dating { run: Run?, is_booked: Bool = false }

fn World.clash(self, a: Run, b: Run) -> Bool {
  (@is_one_at_a_time or (a.is_full_time and b.is_full_time))
    and max(a.first, b.first) <= min(a.last, b.last)
}

fn World.is_ready(self, at: Int, first: Int, way: [Dating]) -> Bool {
  @courses[at].needs.all(needed => way[needed].run is some(run) and run.last < first)
}

fn World.can_plan(self, at: Int, run: Run, way: [Dating]) -> Bool {
  days = List.filled_by(run.last - run.first + 1, i => run.first + i)
  missed = days.filter(it => @away.any(((first, last)) => first <= it <= last))
  if missed.has(run.first) or missed.has(run.last) or missed.size * 10 > days.size { return false }
  for i, course in @courses {
    if i != at and course.place is some(place) and @clash(run, place) { return false }
    if i != at and way.get(i)?.run is some(other) and @clash(run, other) { return false }
  }

  run.first >= 0 and @is_ready(at, run.first, way) and not @other_places.any(it => @clash(run, it))
}

fn World.all_ways(self) -> List<List<Dating>> {
  var ways: List<List<Dating>> = [[]]
  for at, course in @courses {
    ways = ways.flat_map(way => {
      var choices: List<Dating> = [Dating { run: none }]
      for run in course.starts.map(first => course.run(first)) {
        if @can_plan(at, run, way) { choices.push(Dating { run }) }
      }

      if course.place is some(place) and @is_ready(at, place.first, way) {
        choices = [Dating { run: place, is_booked: true }]
      }

      choices.map(choice => way + [choice])
    })
  }

  ways
}

fn World.keeps_someone_waiting(self, way: [Dating]) -> Bool {
  for at, course in @courses {
    sooner = course.starts.filter(first => first < (way[at].run?.first else 999))
    if not way[at].is_booked and sooner.any(it => @can_plan(at, course.run(it), way)) {
      return true
    }
  }

  false
}

fn World.rank(self, way: [Dating]) -> (Int, Int, Int, List<(Int, Text)>) {
  var ignored = 0, listed = List<(Int, Text)>()
  for at, course in @courses {
    if course.place is not none and not way[at].is_booked { ignored += 1 }
    if way[at].run is some(run) { listed.push((run.first, course.name.lower_ascii())) }
  }

  (
    ignored,
    way.size - listed.size,
    way.filter_map(it => it.run?.last).max() else 0,
    listed.sorted(),
  )
}

fn World.best(self) -> List<Dating> {
  var ways = @all_ways()

  // Only then could it pay to put a course off for no reason, which NOTES.md rules out.
  if @courses.any(it => it.place is some(run) and run.last - run.first + 1 > it.days) {
    ways.retain(way => not @keeps_someone_waiting(way))
  }

  ways.min_by(way => @rank(way)) else never
}

// Generated values are too sparse to clash often, so these come from a seed.
fn crowded_world(seed: u32, size: Int, max_dates: Int) -> World {
  var rng = random.new(seed)
  var names: List<Text> = ["a", "B", "c", "D", "e", "F", "g", "H", "i", "J", "k", "L"]
  rng.shuffle(edit names)
  (horizon, grid) = (6 * size, 1 + rng.below(4))
  var world = World { courses: [], is_one_at_a_time: rng.below(4) == 0 }
  for at in 0..size {
    var course = Sketch { name: names[at], days: 1 + rng.below(11), starts: [] }
    course.is_full_time = rng.below(4) > 0
    for _ in 0..=rng.below(max_dates) { course.starts.push(rng.below(horizon) / grid * grid - 1) }
    for earlier in 0..at {
      if rng.below(size) == 0 { course.needs.push(earlier) }
    }

    if rng.below(if course.needs.is_empty() { 8 } else { 2 }) == 0 {
      first = rng.below(horizon)
      course.place = Run { first, last: first + rng.below(8), is_full_time: rng.below(2) == 0 }
    }

    world.courses.push(course)
  }

  for _ in 0..rng.below(3) {
    first = rng.below(horizon)
    world.away.push((first, first + rng.below(2)))
  }

  if rng.below(4) == 0 {
    world.other_places.push(world.courses[0].run(rng.below(horizon)))
  }

  world
}

test "a route is the best of all the ways to date it" (seed: u32) {
  set_time_limit(5m)
  for size in 2..=7 {
    world = crowded_world(seed, size, if size < 6 { 6 } else { 4 })
    expect world.planned() == world.best()
    expect not world.route().may_not_be_quickest
  }
}

// Only the unbooked courses that can clash with each other count toward the seven.
fn World.expect_best_or_in_doubt(self) {
  (way, best) = (@planned(), @best())
  expect @all_ways().has(way) and not @keeps_someone_waiting(way)
  if @route().may_not_be_quickest {
    var counted = 0
    for at, course in @courses {
      if not best[at].is_booked and (course.is_full_time or @is_one_at_a_time) { counted += 1 }
    }

    expect counted > 7
  } else {
    expect way == best
  }
}

test "a longer route is the best too, or else says that it may not be" (seed: u32) {
  set_time_limit(5m)
  crowded_world(seed, 9, 3).expect_best_or_in_doubt()
}

// Seven courses are unbooked and full-time, and each of the others has a place that waits for one.
// So whether there are more than seven depends on which of those places are ignored.
fn world_at_the_limit(seed: u32) -> World {
  var rng = random.new(seed), courses = List<Sketch>()
  for at in 0..7 {
    starts: List<Int> = [rng.below(12), 12 + rng.below(30)]
    courses.push(Sketch { name: "Unbooked {at}", days: 1 + rng.below(5), starts })
  }

  for at in 0..3 {
    (first, is_full_time) = (8 + rng.below(12), rng.below(2) == 0)
    courses.push(Sketch {
      name: "Booked {at}",
      days: 1,
      starts: [30 + rng.below(30)],
      is_full_time,
      needs: [rng.below(7)],
      place: Run { first, last: first, is_full_time },
    })
  }

  World { courses }
}

test "so is one that could keep either a full-time place or a part-time one" (seed: u32) {
  set_time_limit(5m)
  world_at_the_limit(seed).expect_best_or_in_doubt()
}

test "part-time courses that need nothing change no other date, however many there are" (
  seed: u32,
) {
  for size in 2..=12 {
    world = World { ..crowded_world(seed, size, 6), is_one_at_a_time: false }
    extras = List.filled_by(20, n => Sketch {
      name: "Extra {n}",
      days: 1,
      starts: [0],
      is_full_time: false,
    })

    longer = World { ..world, courses: world.courses + extras }
    expect longer.planned()[..size] == world.planned()
    expect longer.route().may_not_be_quickest == world.route().may_not_be_quickest
  }
}

// ## By hand

test "in a tie, the name that's first goes first, whatever its case" {
  courses = ["Zinc", "apple", "Mango"].map(name => Sketch { name, days: 5, starts: [0, 5, 10] })
  expect World { courses }.starts() == [10, 0, 5]
}

test "a course isn't put off just so that a long place is ignored" {
  world = World {
    courses: [
      Sketch { name: "First", days: 1, starts: [0, 5] },
      Sketch {
        name: "Second",
        days: 1,
        starts: [6],
        needs: [0],
        place: Run { first: 1, last: 50, is_full_time: false },
      },
    ],
  }

  expect world.starts() == [0, 1]
}

test "two orders that end on one day aren't alike if a part-time course ends sooner in one" {
  world = World {
    courses: [
      Sketch { name: "A", days: 1, starts: [0, 1] },
      Sketch { name: "B", days: 1, starts: [0, 1] },
      Sketch { name: "C", days: 1, starts: [5] },
      Sketch { name: "Practice", days: 20, starts: [1, 2], is_full_time: false, needs: [1] },
      Sketch { name: "Exam", days: 1, starts: [21, 40], needs: [2, 3] },
      Sketch { name: "English", days: 26, starts: [0], is_full_time: false },
    ],
  }

  expect world.starts() == [1, 0, 5, 1, 21, 0]
}

// Taking Safety first would make the exam miss day 30. The others are there to be counted.
fn trade_with(other_count: Int, exam_place: Run? = none) -> World {
  var courses: List<Sketch> = [
    Sketch { name: "Safety", days: 5, starts: [7, 31] },
    Sketch { name: "Wiring", days: 20, starts: [10, 60] },
    Sketch { name: "Exam", days: 1, starts: [30, 85], needs: [1], place: exam_place },
  ]

  for n in 0..other_count {
    courses.push(Sketch { name: "Other {n}", days: 1, starts: [40 + n] })
  }

  World { courses }
}

test "every order is tried for seven unbooked full-time courses, but not for eight" {
  (seven, eight) = (trade_with(4), trade_with(5))
  expect seven.starts()[..3] == [31, 10, 30] and not seven.route().may_not_be_quickest
  expect eight.starts()[..3] == [7, 60, 85] and eight.route().may_not_be_quickest

  var one_booked = copy eight
  one_booked.courses[3].place = eight.courses[3].run(40)
  expect one_booked.starts()[..3] == [31, 10, 30] and not one_booked.route().may_not_be_quickest
}

test "a part-time course only counts toward the seven for someone who takes one at a time" {
  var world = trade_with(5)
  world.courses[3].is_full_time = false
  expect world.starts()[..3] == [31, 10, 30] and not world.route().may_not_be_quickest

  world.is_one_at_a_time = true
  expect world.starts()[..3] == [7, 60, 85] and world.route().may_not_be_quickest
}

// First and Second want the same day. Full-time places wait for one, and part-time for the other.
fn with_places_at_stake(full_time_count: Int, part_time_count: Int) -> World {
  var courses = ["First", "Second"].map(name => Sketch { name, days: 1, starts: [0, 50] })
  starts = List.filled_by(40, n => 51 + n)
  for n in 0..5 { courses.push(Sketch { name: "Other {n}", days: 1, starts }) }

  for n in 0..full_time_count + part_time_count {
    is_full_time = n < full_time_count
    courses.push(Sketch {
      name: "Place {n}",
      days: 1,
      starts,
      is_full_time,
      needs: [if is_full_time { 0 } else { 1 }],
      place: Run { first: 1 + n, last: 1 + n, is_full_time },
    })
  }

  World { courses }
}

test "two part-time places are kept over a full-time one, though that leaves eight to book" {
  world = with_places_at_stake(1, 2)
  expect world.starts()[..2] == [50, 0] and not world.route().may_not_be_quickest
}

test "if that would leave too many orders to try, the route says so" {
  world = with_places_at_stake(15, 16)
  expect world.starts()[..2] == [50, 0] and world.route().may_not_be_quickest
}

test "the simpler rule puts a course first if a place is waiting for it" {
  world = trade_with(9, exam_place: Run { first: 30, last: 30, is_full_time: true })
  expect world.starts()[..3] == [31, 10, 30]
}

test "a long route isn't in doubt if no two of its courses want the same days" {
  var world = trade_with(9)
  world.courses[0].starts = [0]
  expect world.starts()[..3] == [0, 10, 30] and not world.route().may_not_be_quickest
}
