// How long a course has to wait for a prerequisite that the client has sat, or holds an equivalent
// of. The planner itself waits for those that are on the route. The rule is:
//
// - A course waits for each session of its prerequisite that has had its result, pass or fail,
//   unless they already held that qualification by then.
// - But if they hold an equivalent of the prerequisite, it only waits until they first had either.
import time { Date }
import ./client { Client, Holding }
import ./lookup
import ./places
import ./planner { Wait }
import ./promises
import ./state { State }
import ./syllabus { Course, Syllabus }

pub fn of(db: State, listed: Syllabus, saved: Client) -> List<Wait> {
  proved require lookup.is_syllabus_of(listed, db)
  claim every id: Text {
    every day: Date {
      are_over_before(day, id, result) == promises.has_waited_for(id, day, db, saved)
    }
  }

  sat = sessions_sat(saved)
  without_equivalent = sat.filter(wait => {
    not listed.courses.any(
      course => course.id == wait.course_id and holds_equivalent(saved, course)
    )
  })

  with_equivalent = listed.courses.filter_map(course => {
    if holds_equivalent(saved, course) { until_first_met(course, sat, db, saved) } else { none }
  })

  without_equivalent + with_equivalent
}

// A pass from before sessions kept their last days is only known by its holding.
fn sessions_sat(saved: Client) -> List<Wait> {
  claim every id: Text {
    every day: Date {
      are_over_before(day, id, result) == promises.was_over_before(day, id, saved)
    }
  }

  saved.taken.filter_map(it => if it.was_held { none } else { wait_for(it.course_id, it.ended_on) })
    + saved.holdings.filter_map(it => wait_for(it.id, it.passed_on))
}

fn wait_for(course_id: Str, last_day: Date?) -> Wait? { Wait { course_id, last_day: try last_day } }

fn holds_equivalent(saved: Client, course: Course) -> Bool {
  saved.holdings.any(holding => course.details.equivalents.has(holding.id))
}

// Returns none if they sat no course for one of the holdings that meet this one.
fn until_first_met(course: Course, sat: [Wait], db: State, saved: Client) -> Wait? {
  var ends = List<Date>()
  for holding in saved.holdings {
    if meets(holding, course) { ends.push(try last_day_of(holding.id, sat)) }
  }

  // Results can be recorded in any order, so the course's own may still be due.
  due = saved.bookings.filter(it => it.course_id == course.id).map(it => places.session(db, it).end)
  wait_for(course.id, (ends + due).min())
}

fn meets(holding: Holding, course: Course) -> Bool {
  holding.id == course.id or course.details.equivalents.has(holding.id)
}

fn last_day_of(course_id: Str, sat: [Wait]) -> Date? {
  sat.filter_map(it => if it.course_id == course_id { some(it.last_day) } else { none }).max()
}

// ## What the claims mean

pub spec fn are_over_before(day: Date, course_id: Text, waits: [Wait]) -> Bool {
  every wait in waits {
    if wait.course_id == course_id { wait.last_day < day }
  }
}
