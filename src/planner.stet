// Works out a route: the courses that someone is missing, and when they could take each.
import time { Date }
import ./catalogue { Day, Money, Session }
import ./syllabus { Course, Syllabus, is_in_order }

// All that the planner needs to know about a person. `held` has the ids of their local
// qualifications and their foreign credentials.
pub data Learner { held: List<Text> = [], free_from: Date }

pub fn Learner.holds(self, course: Course) -> Bool {
  @held.has(course.id) or course.details.equivalents.any(id => @held.has(id))
}

// `session` is none if no listed date is late enough, or if a prerequisite has no date.
pub data Step { course: Course, session: Session? }

pub data Route { steps: List<Step>, fees: Money }

pub fn plan(syllabus: Syllabus, required: [Text], learner: Learner) -> Route {
  // Nobody is sent on a course for something that they hold, or hold an equivalent of.
  claim every step in result.steps {
    every id in learner.held {
      id != step.course.id and not step.course.details.equivalents.has(id)
    }
  }

  // No course starts until each of its prerequisites has ended.
  claim every step in result.steps {
    every other in result.steps {
      if step.course.details.prerequisites.has(other.course.id) and step.session is some(later) {
        other.session is some(earlier) and earlier.end < later.start
      }
    }
  }

  // Each course is scheduled once and charged once, at the catalogue's fee.
  claim every i in 0..result.steps.size {
    every j in 0..i { result.steps[i].course.id != result.steps[j].course.id }
  }

  claim result.fees == result.steps.sum(step => step.course.details.fee)
  claim every step in result.steps { syllabus.courses.has(step.course) }

  // The route has just what the job or one of its own courses needs, and the learner lacks.
  claim every course in syllabus.courses {
    result.steps.any(step => step.course == course)
      == (not learner.holds(course)
        and (required.has(course.id) or result.steps.any(step => step.course.needs(course))))
  }

  claim every step in result.steps { is_earliest(step, result.steps, learner) }

  steps = schedule(missing_courses(syllabus, required, learner), learner)
  Route { fees: steps.sum(step => step.course.details.fee), steps }
}

// Going backward meets a course after all of those that need it. So the prerequisites of something
// that's already held are left out, unless another course needs them.
fn missing_courses(syllabus: Syllabus, required: [Text], learner: Learner) -> List<Course> {
  claim is_in_order(result)
  claim every course in result { syllabus.courses.has(course) }
  claim every course in syllabus.courses {
    result.has(course) == is_missing(course, result, required, learner)
  }

  var missing = List<Course>()
  for course in reverse syllabus.courses {
    if is_missing(course, missing, required, learner) { missing.insert(0, course) }
  }

  missing
}

fn is_missing(course: Course, later: [Course], required: [Text], learner: Learner) -> Bool {
  not learner.holds(course) and (required.has(course.id) or later.any(other => other.needs(course)))
}

fn schedule(courses: [Course], learner: Learner) -> List<Step> {
  proved require is_in_order(courses)
  claim result.size == courses.size
  claim every i in 0..courses.size { result[i].course == courses[i] }
  claim every step in result { is_earliest(step, result, learner) }

  var steps = List<Step>()
  for course in courses { steps.push(next_step(course, steps, learner)) }

  steps
}

fn next_step(course: Course, steps: [Step], learner: Learner) -> Step {
  claim result.course == course and is_earliest(result, steps, learner)

  start = course.details.start_dates.filter(day => can_start(course, day, steps, learner)).min()
  Step { course, session: start.map(day => course.details.session(day)) }
}

fn can_start(course: Course, day: Date, steps: [Step], learner: Learner) -> Bool {
  learner.free_from <= day
    and steps.all(step => not course.needs(step.course) or step.ends_before(day))
}

fn Step.ends_before(self, day: Date) -> Bool { @session is some(session) and session.end < day }

// The step is on the first listed date that the learner could make, if there's any.
spec fn is_earliest(step: Step, steps: [Step], learner: Learner) -> Bool {
  dates = step.course.details.start_dates
  if step.session is some(session) {
    dates.has(session.start)
      and can_start(step.course, session.start, steps, learner)
      and every day in dates {
        if can_start(step.course, day, steps, learner) { session.start <= day }
      }
  } else {
    every day in dates { not can_start(step.course, day, steps, learner) }
  }
}

// The route's last day. It's none if there's nothing to take, or if some course has no date.
pub fn Route.end(self) -> Date? {
  if @steps.any(step => step.session is none) { return none }
  @steps.filter_map(step => step.session?.end).max()
}
