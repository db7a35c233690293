// Turns a saved client into what the planner is told about them.
import time { Date }
import ./client { Booking, Client }
import ./lookup
import ./places
import ./planner { Learner, Place }
import ./promises { has_place }
import ./state { State }
import ./syllabus { Syllabus }
import ./waits

pub fn of(db: State, listed: Syllabus, saved: Client, today: Date) -> Learner {
  proved require lookup.is_syllabus_of(listed, db)

  // The planner is told of all that they hold, and of nothing else.
  claim every holding in saved.holdings { result.held.has(holding.id) }
  claim every id in result.held { saved.holdings.any(holding => holding.id == id) }

  // They're free from today, or from their own date if that's later.
  claim today <= result.free_from
  claim if saved.profile.free_from is some(day) { day <= result.free_from }
  claim result.free_from == today
    or (saved.profile.free_from is some(day) and result.free_from == day)

  // No booking that a route could follow, or session that they've taken, is lost or made up.
  claim every it in saved.bookings {
    if promises.agreed_terms(it, db) is not none { result.booked.has(it.course_id) }
  }

  claim every id, place in result.booked {
    any it in saved.bookings {
      it.course_id == id
        and it.start == place.start
        and promises.agreed_terms(it, db) == place.terms
        and promises.agreed_pace(it, db) == place.pace
    }
  }

  claim every place in saved.taken { result.taken.has((place.course_id, place.start)) }
  claim every (id, start) in result.taken { has_place(saved.taken, id, start) }

  // Courses wait for just as long as the promises say.
  claim every id: Text {
    every day: Date {
      waits.are_over_before(day, id, result.waits) == promises.has_waited_for(id, day, db, saved)
    }
  }

  // All of their places take up days, including those that have their results.
  claim promises.is_diary_of(result.diary, saved.bookings + saved.taken, db, saved)

  Learner {
    held: saved.holdings.map(holding => holding.id),
    free_from: if saved.profile.free_from is some(later) and later > today { later } else { today },
    booked: booked_places(db, saved.bookings),
    waits: waits.of(db, listed, saved),
    taken: saved.taken.map(place => (place.course_id, place.start)),
    diary: places.diary(db, saved, saved.bookings + saved.taken),
  }
}

// A place with no terms is on a course that has been removed, so no route could follow it.
fn booked_places(db: State, bookings: [Booking]) -> Map<Text, Place> {
  var booked = Map<Text, Place>()
  for it in bookings {
    terms = places.terms(db, it) else continue
    booked[it.course_id] = Place { start: it.start, terms, pace: places.pace(db, it) }
  }

  booked
}
