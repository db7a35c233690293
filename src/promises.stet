// NOTES.md's rules for a route, as they relate what's saved to what a coach is sent. They're what
// `client_plan.plan_for` claims. They call none of the code in between, so a slip there can't
// change them.
part proofs/promises

import time { Date }
import ./catalogue { Money, Pace, Session, Terms }
import ./clashes { Clash, Diary, Sitting, clash, clashes_with_time_away }
import ./client { Booking, Client }
import ./itinerary { Itinerary, Leg }
import ./learners
import ./lookup
import ./planner { Learner, Route, Step }
import ./state { State }
import ./syllabus { Course, Syllabus }

pub spec fn are_kept(
  route: Itinerary,
  db: State,
  saved: Client,
  required: [Text],
  today: Date,
) -> Bool {
  route.legs.all(leg => has_right_terms(leg, db, saved) and can_be_attended(leg, saved, today))
    and skips_what_is_held(route.legs, db, saved)
    and has_only_what_is_needed(route.legs, db, required)
    and has_all_that_is_missing(route.legs, db, saved, required)
    and waits_for_prerequisites(route.legs, db)
    and route.legs.all(leg => waits_for_courses_taken(leg, db, saved))
    and route.legs.all(leg => is_not_planned_to_clash(leg, route.legs, db, saved))
    and route.legs.all(leg => marks_dates_that_clash(leg, db, saved))
    and route.legs.all(leg => misses_no_earlier_date(leg, route.legs, db, saved, today))
    and route.legs.all(leg => ignores_no_good_booking(leg, route.legs, db, saved))
    and charges_each_course_once(route)
    and ends_with_last_course(route)
}

// An open course follows the catalogue, and a booked one follows its booking.
spec fn has_right_terms(leg: Leg, db: State, saved: Client) -> Bool {
  db.qualifications.row(leg.id) is some(details)
    and leg.name == details.name
    and if leg.stage is :open {
      is_on_terms(leg, Terms { fee: details.fee, length: details.length })
        and leg.pace == details.pace
        and if leg.session is some(session) { details.start_dates.any(day => day == session.start) }
    } else {
      any booking in saved.bookings {
        booking.course_id == leg.id
          and leg.session?.start == booking.start
          and agreed_terms(booking, db) is some(terms)
          and is_on_terms(leg, terms)
          and leg.pace == agreed_pace(booking, db)
      }
    }
}

spec fn is_on_terms(leg: Leg, terms: Terms) -> Bool {
  leg.fee == terms.fee
    and leg.length == terms.length
    and if leg.session is some(session) { session.lasts(terms.length) }
}

// The catalogue only has a say if the booking was saved before bookings kept their terms.
pub spec fn agreed_terms(booking: Booking, db: State) -> Terms? {
  if booking.terms is not none { return booking.terms }
  details = try db.qualifications.row(booking.course_id)
  Terms { fee: details.fee, length: details.length }
}

pub spec fn agreed_pace(booking: Booking, db: State) -> Pace {
  booking.pace else db.qualifications.row(booking.course_id)?.pace else :part_time
}

// A booked course is only planned afresh if its place is too early or has had its result. Whether
// its date is listed makes no difference.
spec fn ignores_no_good_booking(leg: Leg, legs: [Leg], db: State, saved: Client) -> Bool {
  if leg.stage is :open
      and db.qualifications.row(leg.id) is some(details)
      and saved.bookings.any(booking => booking.course_id == leg.id) {
    any booking in saved.bookings {
      booking.course_id == leg.id
        and (has_place(saved.taken, leg.id, booking.start)
          or not details.prerequisites.all(id => is_met_before(booking.start, id, legs, db, saved)))
    }
  }
}

spec fn skips_what_is_held(legs: [Leg], db: State, saved: Client) -> Bool {
  every leg in legs { lacks(saved, leg.id, db) }
}

spec fn has_only_what_is_needed(legs: [Leg], db: State, required: [Text]) -> Bool {
  every leg in legs { is_needed(leg.id, legs, db, required) }
}

spec fn has_all_that_is_missing(legs: [Leg], db: State, saved: Client, required: [Text]) -> Bool {
  every id: Text {
    if is_needed(id, legs, db, required) and lacks(saved, id, db) { legs.any(leg => leg.id == id) }
  }
}

spec fn waits_for_prerequisites(legs: [Leg], db: State) -> Bool {
  every leg in legs {
    every other in legs {
      if needs(leg.id, other.id, db) and leg.session is some(later) {
        other.session is some(earlier) and earlier.end < later.start
      }
    }
  }
}

// That goes for a prerequisite that they've already taken too, whether or not they passed.
spec fn waits_for_courses_taken(leg: Leg, db: State, saved: Client) -> Bool {
  if leg.session is some(session) and db.qualifications.row(leg.id) is some(details) {
    every id in details.prerequisites { has_waited_for(id, session.start, db, saved) }
  }
}

spec fn is_not_planned_to_clash(leg: Leg, legs: [Leg], db: State, saved: Client) -> Bool {
  if leg.stage is :open and leg.session is some(session) {
    clashes_with_nothing(leg, session, legs, db, saved)
  }
}

// They could take this session of the leg's course without moving anything else. A booked leg is
// one of their places.
spec fn clashes_with_nothing(
  leg: Leg,
  session: Session,
  legs: [Leg],
  db: State,
  saved: Client,
) -> Bool {
  fits_around(saved.bookings + saved.taken, leg.id, leg.pace, session, db, saved)
    and every other in legs {
      if other.id != leg.id and other.stage is :open and other.session is some(its) {
        not clash(session, leg.pace, its, other.pace, saved.profile.takes_one_at_a_time)
      }
    }
}

spec fn marks_dates_that_clash(leg: Leg, db: State, saved: Client) -> Bool {
  every offer in leg.bookable {
    offer.obstacles.is_empty()
      == fits_around(saved.bookings + saved.taken, leg.id, leg.pace, offer.session, db, saved)
  }
}

// Only the places that have no result yet count here, on either side of a clash.
pub spec fn warns_of_each_clash(warnings: [Clash], db: State, saved: Client) -> Bool {
  every id: Text {
    warnings.any(it => it.course_id == id) == saved.bookings.any(place => {
      place.course_id == id
        and days_of(place, db) is some(days)
        and not fits_around(saved.bookings, id, agreed_pace(place, db), days, db, saved)
    })
  }
}

// It clashes with neither their time away nor any of these places that's on another course.
pub spec fn fits_around(
  places: [Booking],
  course_id: Text,
  pace: Pace,
  session: Session,
  db: State,
  saved: Client,
) -> Bool {
  away = saved.times_away.map(it => Session { start: it.first, end: it.last })
  not clashes_with_time_away(session, away) and every place in places {
    if place.course_id != course_id and days_of(place, db) is some(days) {
      not clash(session, pace, days, agreed_pace(place, db), saved.profile.takes_one_at_a_time)
    }
  }
}

// A place runs to the last day that was recorded with its result, or else for its length. If that
// isn't known, it still has its first day.
pub spec fn days_of(place: Booking, db: State) -> Session? {
  end = place.ended_on else agreed_terms(place, db)?.session(place.start).end else place.start
  if place.start <= end { Session { start: place.start, end } } else { none }
}

// It has their time away, and the days of each of these places.
pub spec fn is_diary_of(diary: Diary, places: [Booking], db: State, saved: Client) -> Bool {
  diary.away == saved.times_away.map(it => Session { start: it.first, end: it.last })
    and diary.is_one_at_a_time == saved.profile.takes_one_at_a_time
    and diary.places.size == places.size
    and every i in 0..places.size { is_sitting_of(diary.places[i], places[i], db) }
}

spec fn is_sitting_of(sitting: Sitting, place: Booking, db: State) -> Bool {
  sitting.course_id == place.course_id
    and sitting.pace == agreed_pace(place, db)
    and days_of(place, db) == sitting.session
}

// Unless they've booked it, nobody is kept waiting for a course that they could start sooner
// without a clash.
spec fn misses_no_earlier_date(
  leg: Leg,
  legs: [Leg],
  db: State,
  saved: Client,
  today: Date,
) -> Bool {
  if leg.stage is :open and db.qualifications.row(leg.id) is some(details) {
    every day in details.start_dates {
      if is_free_on(day, saved, today)
          and not has_place(saved.taken, leg.id, day)
          and details.prerequisites.all(id => is_met_before(day, id, legs, db, saved))
          and clashes_with_nothing(leg, details.session(day), legs, db, saved) {
        leg.session is some(session) and session.start <= day
      }
    }
  }
}

spec fn is_free_on(day: Date, saved: Client, today: Date) -> Bool {
  today <= day and if saved.profile.free_from is some(first) { first <= day }
}

// No course that they rely on for this prerequisite is still running by then.
spec fn is_met_before(day: Date, id: Text, legs: [Leg], db: State, saved: Client) -> Bool {
  has_waited_for(id, day, db, saved) and every leg in legs {
    if leg.id == id { leg.session is some(it) and it.end < day }
  }
}

// If they hold an equivalent of this prerequisite, then it's enough that one of those or the
// prerequisite itself was over. So one that they took no course for holds nothing up.
pub spec fn has_waited_for(id: Text, day: Date, db: State, saved: Client) -> Bool {
  if has_equivalent(saved, id, db) and db.qualifications.row(id) is some(details) {
    saved.holdings.any(it => {
      (it.id == id or details.equivalents.has(it.id)) and was_over_before(day, it.id, saved)
    })
      or saved.bookings.any(it => {
        it.course_id == id and days_of(it, db) is some(days) and days.end < day
      })
  } else {
    was_over_before(day, id, saved)
  }
}

// Each session of this course that they've taken was over by then, apart from any whose result came
// when they held it already.
pub spec fn was_over_before(day: Date, id: Text, saved: Client) -> Bool {
  (every place in saved.taken {
    if place.course_id == id and not place.was_held and place.ended_on is some(end) { end < day }
  })
    and every holding in saved.holdings {
      if holding.id == id and holding.passed_on is some(end) { end < day }
    }
}

pub spec fn has_equivalent(saved: Client, id: Text, db: State) -> Bool {
  db.qualifications.row(id) is some(details)
    and any holding in saved.holdings { details.equivalents.has(holding.id) }
}

// A course whose fee is among a route's own.
pub spec data Charge { course_id: Text, is_booked: Bool }

pub spec fn charges_of_steps(steps: [Step]) -> [Charge] {
  steps.map(step => Charge { course_id: step.course.id, is_booked: step.is_booked })
}

pub spec fn charges_of_legs(legs: [Leg]) -> [Charge] {
  legs.map(leg => Charge { course_id: leg.id, is_booked: leg.stage is not :open })
}

// What their places cost, apart from those that the route's own fees cover.
pub spec fn other_fees(charges: [Charge], saved: Client, db: State, today: Date) -> Money {
  saved.bookings.filter(it => not covers(charges, it, today)).sum(it => agreed_fee(it, db))
}

// The route follows this place, or else plans its course afresh before the place has begun.
pub spec fn covers(charges: [Charge], place: Booking, today: Date) -> Bool {
  charges.any(it => it.course_id == place.course_id and (it.is_booked or today < place.start))
}

// A fee that nobody knows can't be counted.
pub spec fn agreed_fee(booking: Booking, db: State) -> Money {
  agreed_terms(booking, db)?.fee else 0
}

spec fn charges_each_course_once(route: Itinerary) -> Bool {
  route.legs.all_distinct(leg => leg.id) and route.fees == route.legs.sum(leg => leg.fee)
}

// Nobody is told of a place that they don't have, or sent to an unbooked session before they're
// free.
spec fn can_be_attended(leg: Leg, saved: Client, today: Date) -> Bool {
  if leg.session is some(session) {
    not has_place(saved.taken, leg.id, session.start)
      and if leg.stage is :open {
        is_free_on(session.start, saved, today)
      } else {
        has_place(saved.bookings, leg.id, session.start)
      }
  }
}

// There's a finishing date just when there are courses, and they all have dates.
spec fn ends_with_last_course(route: Itinerary) -> Bool {
  if route.end is some(last) {
    route.legs.all(leg => leg.session is some(session) and session.end <= last)
      and route.legs.any(leg => leg.session?.end == last)
  } else {
    route.legs.size == 0 or route.legs.any(leg => leg.session is none)
  }
}

pub spec fn has_place(places: [Booking], course_id: Str, start: Date) -> Bool {
  any place in places { place.course_id == course_id and place.start == start }
}

pub spec fn lacks(saved: Client, id: Text, db: State) -> Bool {
  db.qualifications.row(id) is some(details) and every holding in saved.holdings {
    holding.id != id and not details.equivalents.has(holding.id)
  }
}

spec fn needs(id: Text, prerequisite: Text, db: State) -> Bool {
  db.qualifications.row(id) is some(details) and details.prerequisites.has(prerequisite)
}

spec fn is_needed(id: Text, legs: [Leg], db: State, required: [Text]) -> Bool {
  required.has(id) or legs.any(leg => needs(leg.id, id, db))
}
