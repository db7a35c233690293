// A client's places on the courses of their route. The coach arranges a place with its provider,
// and records it here so that the route keeps that date.
import calls { Seen }
import time { Date }
import server/backend { Now, ServerZone, User }
import server/private_rows { Private }
import ./access
import ./calendar
import ./catalogue { Amount }
import ./client { Booking, Client, Holding }
import ./itinerary { Leg }
import ./lookup
import ./plans
import ./state { State }

export mutation book(
  user: User,
  edit db: State,
  now: Now,
  zone: ServerZone,
  id: Text,
  course_id: Text,
  start: Date,
) {
  var saved = access.own_client(db, user, id)
  leg = find_leg(db, saved, course_id, calendar.today(now, zone))
  if leg.stage is not :open { fail calls.invalid("{leg.name} is already booked.") }
  if not leg.bookable.any(session => session.start == start) {
    fail calls.invalid("That date for {leg.name} is no longer possible.")
  }

  // This replaces any earlier booking, which must have stopped working.
  saved.bookings.retain(booking => booking.course_id != course_id)
  saved.bookings.push(Booking { course_id, name: leg.name, start })
  db.clients.put(id, Private(user.id, saved))
}

// `start` keeps a screen that's out of date from cancelling a newer booking.
export mutation cancel(user: User, edit db: State, id: Text, course_id: Text, start: Date) {
  var saved = access.own_client(db, user, id)
  position = saved.bookings.find_where(it => it.course_id == course_id and it.start == start)
    else fail calls.invalid("That booking has already been changed.")

  _ = saved.bookings.remove(position)
  db.clients.put(id, Private(user.id, saved))
}

// The fee is spent either way, and a course that wasn't passed goes back to its next date.
export mutation record_result(
  user: User,
  edit db: State,
  now: Now,
  zone: ServerZone,
  id: Text,
  seen: Seen<Leg>,
  has_passed: Bool,
) {
  var saved = access.own_client(db, user, id)
  leg = find_leg(db, saved, seen.value.id, calendar.today(now, zone))
  seen.check_unchanged(leg)
  if leg.stage is not :ended {
    fail calls.invalid("A result can only be recorded for a booked course, from its last day on.")
  }

  saved.profile.spent = Amount.of(saved.profile.spent + leg.fee)
    else fail calls.invalid("That would take what they've spent over 1,000,000.")

  saved.taken += saved.bookings.filter(booking => booking.course_id == leg.id)
  saved.bookings.retain(booking => booking.course_id != leg.id)
  if has_passed {
    saved.hold(Holding { id: leg.id, name: leg.name, passed_on: leg.session?.end })
  }

  db.clients.put(id, Private(user.id, saved))
}

fn find_leg(db: State, saved: Client, course_id: Str, today: Date) -> Leg {
  plan = plans.plan_for(db, lookup.courses(db), saved, today)
  plan?.route.legs.first_where(leg => leg.id == course_id)
    else fail calls.invalid("That course is no longer on their route.")
}
