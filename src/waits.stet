// How long a course has to wait for a prerequisite that the client has sat, or holds an equivalent
// of. The planner itself waits for those that are on the route. The rule is:
//
// - A course waits for each session of its prerequisite that has had its result, pass or fail,
//   unless they already held that qualification by then.
// - But if they hold an equivalent of the prerequisite, it only waits until they first had either.
import time { Date }
import ./client { Client, Holding }
import ./lookup
import ./places
import ./planner { Wait }
import ./promises
import ./state { State }
import ./syllabus { Course, Syllabus }

pub fn of(db: State, listed: Syllabus, saved: Client) -> List<Wait> {
  proved require lookup.is_syllabus_of(listed, db)
  claim every id: Text {
    every day: Date {
      are_over_before(day, id, result) == promises.has_waited_for(id, day, db, saved)
    }
  }

  sat = sessions_sat(saved)
  without_equivalents(sat, listed, saved) + with_equivalents(sat, db, listed, saved)
}

// A pass from before sessions kept their last days is only known by its holding.
fn sessions_sat(saved: Client) -> List<Wait> {
  claim are_sessions_of(saved, result)

  saved.taken.filter_map(it => if it.was_held { none } else { wait_for(it.course_id, it.ended_on) })
    + saved.holdings.filter_map(it => wait_for(it.id, it.passed_on))
}

fn wait_for(course_id: Str, last_day: Date?) -> Wait? { Wait { course_id, last_day: try last_day } }

// The waits for the courses that they hold no equivalent of.
fn without_equivalents(sat: [Wait], listed: Syllabus, saved: Client) -> List<Wait> {
  claim every id: Text {
    every day: Date {
      are_over_before(day, id, result)
        == (are_over_before(day, id, sat)
          or listed.courses.any(it => it.id == id and holds_equivalent(saved, it)))
    }
  }

  sat.filter(
    wait => not listed.courses.any(it => it.id == wait.course_id and holds_equivalent(saved, it))
  )
}

// The waits for the others, whether or not they ever sat those.
fn with_equivalents(sat: [Wait], db: State, listed: Syllabus, saved: Client) -> List<Wait> {
  proved require lookup.is_syllabus_of(listed, db) and are_sessions_of(saved, sat)
  claim every wait in result { promises.has_equivalent(saved, wait.course_id, db) }
  claim every wait in result {
    every day: Date {
      if promises.has_waited_for(wait.course_id, day, db, saved) { wait.last_day < day }
    }
  }

  claim every course in listed.courses {
    every day: Date {
      if holds_equivalent(saved, course) and are_over_before(day, course.id, result) {
        promises.has_waited_for(course.id, day, db, saved)
      }
    }
  }

  listed.courses.filter_map(course => {
    if holds_equivalent(saved, course) { until_first_met(course, sat, db, saved) } else { none }
  })
}

fn holds_equivalent(saved: Client, course: Course) -> Bool {
  saved.holdings.any(holding => course.details.equivalents.has(holding.id))
}

// Returns none if they sat no course for one of the holdings that meet this one.
fn until_first_met(course: Course, sat: [Wait], db: State, saved: Client) -> Wait? {
  proved require db.qualifications.row(course.id) == course.details
  proved require holds_equivalent(saved, course) and are_sessions_of(saved, sat)
  claim if result is some(wait) { wait.course_id == course.id }
  claim every day: Date {
    (result is some(wait) and day <= wait.last_day)
      == not promises.has_waited_for(course.id, day, db, saved)
  }

  var ends = List<Date>()
  for done, holding in saved.holdings {
    invariant ends.is_empty() == not saved.holdings[..done].any(it => meets(it, course))
    invariant every day: Date {
      ends.any(end => end < day)
        == saved.holdings[..done].any(it => meets(it, course) and are_over_before(day, it.id, sat))
    }

    if meets(holding, course) { ends.push(try last_day_of(holding.id, sat)) }
  }

  // Results can be recorded in any order, so the course's own may still be due.
  due = saved.bookings.filter(it => it.course_id == course.id).map(it => places.session(db, it).end)
  wait_for(course.id, (ends + due).min())
}

fn meets(holding: Holding, course: Course) -> Bool {
  holding.id == course.id or course.details.equivalents.has(holding.id)
}

fn last_day_of(course_id: Text, sat: [Wait]) -> Date? {
  claim every day: Date {
    (result is some(last) and day <= last) == not are_over_before(day, course_id, sat)
  }

  sat.filter_map(it => if it.course_id == course_id { some(it.last_day) } else { none }).max()
}

// ## What the claims mean

pub spec fn are_over_before(day: Date, course_id: Text, waits: [Wait]) -> Bool {
  every wait in waits {
    if wait.course_id == course_id { wait.last_day < day }
  }
}

spec fn are_sessions_of(saved: Client, sat: [Wait]) -> Bool {
  every id: Text {
    every day: Date {
      are_over_before(day, id, sat) == promises.was_over_before(day, id, saved)
    }
  }
}
