// Works out a route: the courses that someone is missing, and when they could take each.
import time { Date }
import unicode
import ./catalogue { Day, Money, Pace, Session, Terms }
import ./clashes { Diary, Obstacle }
import ./search
import ./syllabus { Course, Syllabus, is_in_order }
import ./ways { Candidate, Span }

// A booked session.
pub data Place { start: Day, terms: Terms, pace: Pace }

// Whatever needs this course can't start until after `last_day`.
pub data Wait { course_id: Text, last_day: Date }

// All that the planner needs to know about a person.
pub data Learner {
  held: List<Text> = [],  // the ids of local qualifications and foreign credentials
  free_from: Date,
  booked: Map<Text, Place> = Map(),  // by the course's id
  waits: List<Wait> = [],
  taken: List<(Text, Day)> = [],  // the course and start of each session that has its result
  diary: Diary = Diary {},
}

fn Learner.holds(self, course: Course) -> Bool {
  @held.has(course.id) or course.details.equivalents.any(id => @held.has(id))
}

// `terms` and `pace` are the booking's if it's booked, and otherwise the catalogue's. `session` is
// none if no listed date is late enough and free of clashes, or if a prerequisite has no date.
pub data Step {
  course: Course,
  terms: Terms,
  pace: Pace,
  session: Session?,
  is_booked: Bool = false,
}

// `may_not_be_quickest` says that too many of its courses could clash for every order to be tried.
pub data Route { steps: List<Step>, fees: Money, may_not_be_quickest: Bool }

// The route's last day. It's none if there's nothing to take, or if some course has no date.
pub fn Route.end(self) -> Date? {
  claim (result is none) == (@steps.size == 0 or any step in @steps { step.session is none })
  claim if result is some(last) {
    (every step in @steps { step.session is some(session) and session.end <= last })
      and any step in @steps { step.session?.end == last }
  }

  if @steps.any(step => step.session is none) { return none }
  @steps.filter_map(step => step.session?.end).max()
}

pub fn plan(syllabus: Syllabus, required: [Text], learner: Learner) -> Route {
  // Nobody is sent on a course for something that they hold, or hold an equivalent of.
  claim every step in result.steps { lacks(learner, step.course) }

  // No course starts until each of its prerequisites has ended.
  claim every step in result.steps {
    every other in result.steps {
      if step.course.details.prerequisites.has(other.course.id) and step.session is some(later) {
        other.session is some(earlier) and earlier.end < later.start
      }
    }
  }

  claim every step in result.steps {
    every wait in learner.waits {
      if step.course.details.prerequisites.has(wait.course_id) and step.session is some(later) {
        wait.last_day < later.start
      }
    }
  }

  // Each course is scheduled once and charged once.
  claim every i in 0..result.steps.size {
    every j in 0..i { result.steps[i].course.id != result.steps[j].course.id }
  }

  claim result.fees == result.steps.sum(step => step.terms.fee)
  claim every step in result.steps { syllabus.courses.has(step.course) }

  // The route has just what the job or one of its own courses needs, and the learner lacks.
  claim every course in syllabus.courses {
    result.steps.any(step => step.course == course)
      == (lacks(learner, course)
        and (required.has(course.id)
          or result.steps.any(step => step.course.details.prerequisites.has(course.id))))
  }

  // A booking that still works is kept, on its own terms. Any other course is on the catalogue's,
  // clashes with nothing, and is as early as it could be without a clash.
  claim every step in result.steps { is_well_timed(step, result.steps, learner) }

  courses = missing_courses(syllabus, required, learner)
  (starts, may_not_be_quickest) = suggest_starts(courses, learner)
  spec missing = courses
  steps = schedule(in_order_of(starts, courses), learner)
  prove every course: Course {
    steps.any(step => step.course == course) == missing.has(course)
  }

  prove every course: Course {
    steps.any(step => step.course.details.prerequisites.has(course.id))
      == missing.any(other => other.needs(course))
  }

  Route { fees: steps.sum(step => step.terms.fee), steps, may_not_be_quickest }
}

// Going backward meets a course after all of those that need it. So the prerequisites of something
// that's already held are left out, unless another course needs them.
fn missing_courses(syllabus: Syllabus, required: [Text], learner: Learner) -> List<Course> {
  claim is_in_order(result)
  claim every course in result { syllabus.courses.has(course) }
  claim every course in syllabus.courses {
    result.has(course) == is_missing(course, result, required, learner)
  }

  var missing = List<Course>()
  for course in reverse syllabus.courses {
    if is_missing(course, missing, required, learner) { missing.insert(0, course) }
  }

  missing
}

fn is_missing(course: Course, later: [Course], required: [Text], learner: Learner) -> Bool {
  not learner.holds(course) and (required.has(course.id) or later.any(other => other.needs(course)))
}

// The day number on which the search would start each course, by its id, and whether some other
// order might be quicker. There's no order to choose unless two of the courses could clash.
fn suggest_starts(courses: [Course], learner: Learner) -> (Map<Text, Int>, Bool) {
  var starts = Map<Text, Int>()
  if courses.count(it => learner.diary.is_exclusive(it.details.pace)) < 2 { return (starts, false) }

  choice = search.choose(courses.map(course => as_candidate(course, courses, learner)))
  for i, course in courses { starts[course.id] = choice.starts[i] }

  (starts, choice.may_not_be_quickest)
}

fn as_candidate(course: Course, courses: [Course], learner: Learner) -> Candidate {
  details = course.details
  sessions = free_dates(course, [], learner).map(day => details.session(day))
  Candidate {
    name_key: unicode.name_key(details.name),
    needs: details.prerequisites.filter_map(id => courses.find_where(it => it.id == id)),
    place: booked_step(course, [], learner)?.session.map(as_span),
    sessions: sessions.filter(it => has_room(course, it, [], learner.diary)).map(as_span),
    is_exclusive: learner.diary.is_exclusive(details.pace),
  }
}

fn as_span(session: Session) -> Span {
  Span { first: session.start.day_number(), last: session.end.day_number() }
}

// Sorts the courses by those starts, but never puts one ahead of its prerequisites.
fn in_order_of(starts: Map<Text, Int>, take courses: List<Course>) -> List<Course> {
  proved require is_in_order(courses)
  claim is_in_order(result)
  claim every course: Course { result.has(course) == (old courses).has(course) }

  var sorted = List<Course>()
  for done, course in take courses {
    invariant is_in_order(sorted)
    invariant every it: Course { sorted.has(it) == (old courses)[..done].has(it) }

    prove every it in sorted { not it.needs(course) and it.id != course.id }
    start = starts.get(course.id) else 0
    last = sorted.find_last_where(it => (starts.get(it.id) else 0) <= start or course.needs(it))
    sorted.insert(if last is some(at) { at + 1 } else { 0 }, course)
  }

  sorted
}

fn schedule(courses: [Course], learner: Learner) -> List<Step> {
  proved require is_in_order(courses)
  claim result.size == courses.size
  claim every i in 0..courses.size { result[i].course == courses[i] }
  claim every step in result { is_well_timed(step, result, learner) }

  var steps = List<Step>()
  for course in courses { steps.push(next_step(course, steps, learner)) }

  steps
}

fn next_step(course: Course, steps: [Step], learner: Learner) -> Step {
  claim result.course == course and is_well_timed(result, steps, learner)

  if booked_step(course, steps, learner) is some(step) { return step }

  details = course.details
  start = free_dates(course, steps, learner)
    .first_where(day => has_room(course, details.session(day), steps, learner.diary))
  Step {
    course,
    terms: details.terms(),
    pace: details.pace,
    session: start.map(day => details.session(day)),
  }
}

// Returns none unless the course has a place that can be followed.
fn booked_step(course: Course, steps: [Step], learner: Learner) -> Step? {
  claim (result is not none)
    == (learner.booked.get(course.id) is some(it) and is_ready_on(course, it.start, steps, learner))
  claim if result is some(step) {
    step.course == course and is_well_timed(step, steps, learner)
  }

  Place { start, terms, pace } = try learner.booked.get(course.id)
  if not can_start(course, start, steps, learner) { return none }
  Step { course, terms, pace, session: terms.session(start), is_booked: true }
}

// The dates that the course could have if nothing clashed, in order.
fn free_dates(course: Course, steps: [Step], learner: Learner) -> List<Day> {
  claim every day: Day {
    result.has(day) == (learner.free_from <= day and is_possible(course, day, steps, learner))
  }

  claim every i in 0..result.size {
    every j in 0..i { result[j] <= result[i] }
  }

  possible_dates(course, steps, learner).filter(day => learner.free_from <= day).sorted()
}

fn has_room(course: Course, session: Session, steps: [Step], diary: Diary) -> Bool {
  claim result == is_clear(course, session, steps, diary)

  diary.has_room_for(course.id, course.details.pace, session)
    and not steps.any(step => step.blocks(course, session, diary))
}

// A booked step's days are in the diary, along with those of the places that the route ignores.
fn Step.blocks(self, course: Course, session: Session, diary: Diary) -> Bool {
  diary.is_exclusive(course.details.pace)
    and diary.is_exclusive(@pace)
    and not @is_booked
    and @session is some(own)
    and own.overlaps(session)
    and @course.id != course.id
}

// `from` is the first date that a course could have had, given its prerequisites' dates, and
// `obstacles` are all that it would then have clashed with.
pub data Delay { from: Date, obstacles: List<Obstacle> }

// Returns none unless a clash has put this course off, or left it without a date. `dates` are its
// possible dates.
pub fn delay_of(step: Step, dates: [Day], steps: [Step], learner: Learner) -> Delay? {
  course = step.course
  first = course.details.session(try dates.filter(day => learner.free_from <= day).min())
  if step.session == first { return none }
  in_the_way = steps.filter(other => other.blocks(course, first, learner.diary))
  Delay {
    from: first.start,
    obstacles: learner.diary.obstacles(course.id, step.pace, first)
      + in_the_way.map(other => Obstacle.course(other.course.details.name)),
  }
}

// The listed dates on which the course can start, including any that have passed.
pub fn possible_dates(course: Course, steps: [Step], learner: Learner) -> List<Day> {
  claim every day: Day { result.has(day) == is_possible(course, day, steps, learner) }

  awaited = steps.filter(step => course.needs(step.course))  // so that each date looks at fewer
  course.details.start_dates.filter(day => can_start(course, day, awaited, learner))
}

// A course starts after all of its prerequisites, and nobody can take the same session twice.
fn can_start(course: Course, day: Day, steps: [Step], learner: Learner) -> Bool {
  steps.all(step => step.ends_before(day) or not course.needs(step.course))
    and not learner.taken.any(((id, start)) => start == day and id == course.id)
    and not learner.waits.any(
      it => day <= it.last_day and course.details.prerequisites.has(it.course_id)
    )
}

fn Step.ends_before(self, day: Date) -> Bool { @session is some(session) and session.end < day }

// ## What the claims mean
// These are written apart from the code above, so that one slip can't change both.

pub spec fn lacks(learner: Learner, course: Course) -> Bool {
  every id in learner.held { id != course.id and not course.details.equivalents.has(id) }
}

pub spec fn is_possible(course: Course, day: Day, steps: [Step], learner: Learner) -> Bool {
  course.details.start_dates.has(day) and is_ready_on(course, day, steps, learner)
}

spec fn is_ready_on(course: Course, day: Day, steps: [Step], learner: Learner) -> Bool {
  not learner.taken.has((course.id, day))
    and every other in steps {
      if course.details.prerequisites.has(other.course.id) {
        other.session is some(earlier) and earlier.end < day
      }
    }
    and every wait in learner.waits {
      if course.details.prerequisites.has(wait.course_id) { wait.last_day < day }
    }
}

// It clashes with no time away, no place and no other unbooked course.
pub spec fn is_clear(course: Course, session: Session, steps: [Step], diary: Diary) -> Bool {
  diary.is_clear(course.id, course.details.pace, session) and every other in steps {
    if other.course.id != course.id and not other.is_booked and other.session is some(planned) {
      not clashes.clash(session, course.details.pace, planned, other.pace, diary.is_one_at_a_time)
    }
  }
}

spec fn is_available(course: Course, day: Day, steps: [Step], learner: Learner) -> Bool {
  learner.free_from <= day
    and is_possible(course, day, steps, learner)
    and is_clear(course, course.details.session(day), steps, learner.diary)
}

pub spec fn is_well_timed(step: Step, steps: [Step], learner: Learner) -> Bool {
  details = step.course.details
  if learner.booked.get(step.course.id) is some(place)
      and is_ready_on(step.course, place.start, steps, learner) {
    step.is_booked
      and step.terms == place.terms
      and step.pace == place.pace
      and step.session == step.terms.session(place.start)
  } else {
    not step.is_booked
      and step.terms == Terms { fee: details.fee, length: details.length }
      and step.pace == details.pace
      and (step.session is none or any day in details.start_dates {
        step.session == details.session(day) and is_available(step.course, day, steps, learner)
      })
      and every day in details.start_dates {
        if is_available(step.course, day, steps, learner) {
          step.session is some(chosen) and chosen.start <= day
        }
      }
  }
}
