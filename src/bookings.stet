// A client's places on the courses of their route. The coach arranges a place with its provider,
// and records it here so that the route keeps that date.
import calls { Seen }
import time { Date }
import server/backend { Now, ServerZone, User }
import server/private_rows { Private }
import ./access
import ./calendar
import ./catalogue { Amount }
import ./client { Booking, Client, Holding, has_place }
import ./itinerary { Leg }
import ./lookup
import ./plans
import ./promises
import ./state { State }

export mutation book(
  user: User,
  edit db: State,
  now: Now,
  zone: ServerZone,
  id: Text,
  course_id: Text,
  start: Date,
) {
  claim if succeeds {
    (old db).client(id) is some(before)
      and db.client(id) is some(after)
      and after == Client { ..before, bookings: after.bookings }
      and after.bookings.last() is some(added)
      and added.course_id == course_id
      and added.start == start
      and after.bookings == before.bookings.filter(it => it.course_id != course_id) + [added]
  }

  var saved = access.own_client(db, user, id)
  leg = find_leg(db, saved, course_id, calendar.today(now, zone))
  if leg.stage is not :open { fail calls.invalid("{leg.name} is already booked.") }
  if not leg.bookable.any(session => session.start == start) {
    fail calls.invalid("That date for {leg.name} is no longer possible.")
  }

  // This replaces any earlier booking, which must have stopped working.
  saved.bookings.retain(booking => booking.course_id != course_id)
  saved.bookings.push(Booking { course_id, name: leg.name, start })
  db.clients.put(id, Private(user.id, saved))
}

// `start` keeps a screen that's out of date from cancelling a newer booking.
export mutation cancel(user: User, edit db: State, id: Text, course_id: Text, start: Date) {
  claim if succeeds {
    (old db).client(id) is some(before)
      and db.client(id) is some(after)
      and after == Client { ..before, bookings: after.bookings }
      and any at, booking in before.bookings {
        booking.course_id == course_id
          and booking.start == start
          and after.bookings == before.bookings[..at] + before.bookings[at + 1..]
      }
  }

  var saved = access.own_client(db, user, id)
  position = saved.bookings.find_where(it => it.course_id == course_id and it.start == start)
    else fail calls.invalid("That booking has already been changed.")

  _ = saved.bookings.remove(position)
  db.clients.put(id, Private(user.id, saved))
}

// The fee is spent either way, and a course that wasn't passed goes back to its next date.
export mutation record_result(
  user: User,
  edit db: State,
  now: Now,
  zone: ServerZone,
  id: Text,
  seen: Seen<Leg>,
  has_passed: Bool,
) {
  // The fee and the dates that the coach saw are the catalogue's, and the last day has come.
  claim if succeeds {
    promises.follows_catalogue(seen.value, db)
      and seen.value.session is some(session)
      and session.end <= calendar.today(now, zone)
  }

  claim if succeeds {
    (old db).client(id) is some(before)
      and db.client(id) is some(after)
      and is_charged_once(seen.value, before, after)
      and is_held_if_passed(seen.value, has_passed, before, after)
  }

  var saved = access.own_client(db, user, id)
  leg = find_leg(db, saved, seen.value.id, calendar.today(now, zone))
  seen.check_unchanged(leg)
  if leg.stage is not :ended {
    fail calls.invalid("A result can only be recorded for a booked course, from its last day on.")
  }

  add_result(edit saved, leg, has_passed)
  db.clients.put(id, Private(user.id, saved))
}

fn add_result(edit saved: Client, leg: Leg, has_passed: Bool) {
  proved require awaits_result(leg, saved) and saved.holdings.all(holding => holding.id != leg.id)
  claim if succeeds { is_charged_once(leg, old saved, saved) }
  claim if succeeds { is_held_if_passed(leg, has_passed, old saved, saved) }

  saved.profile.spent = Amount.of(saved.profile.spent + leg.fee)
    else fail calls.invalid("That would take what they've spent over 1,000,000.")

  places = saved.bookings.filter(booking => booking.course_id == leg.id)
  saved.taken += places.map(place => Booking { ..place, ended_on: leg.session?.end })
  saved.bookings.retain(booking => booking.course_id != leg.id)
  if has_passed {
    saved.hold(Holding { id: leg.id, name: leg.name, passed_on: leg.session?.end })
  }
}

fn find_leg(db: State, saved: Client, course_id: Str, today: Date) -> Leg {
  claim if succeeds {
    result.id == course_id
      and promises.follows_catalogue(result, db)
      and promises.can_be_attended(result, saved, today)
      and promises.lacks(saved, result.id, db)
      and if result.stage is :ended { result.session is some(session) and session.end <= today }
  }

  plan = plans.plan_for(db, lookup.courses(db), saved, today)
  plan?.route.legs.first_where(leg => leg.id == course_id)
    else fail calls.invalid("That course is no longer on their route.")
}

// ## What the claims mean

spec fn awaits_result(leg: Leg, saved: Client) -> Bool {
  leg.session is some(session)
    and has_place(saved.bookings, leg.id, session.start)
    and not has_place(saved.taken, leg.id, session.start)
}

// The session hadn't been charged before, and is now marked so that it can't be again.
spec fn is_charged_once(leg: Leg, before: Client, after: Client) -> Bool {
  awaits_result(leg, before)
    and after.profile.spent == before.profile.spent + leg.fee
    and after.profile.budget == before.profile.budget
    and leg.session is some(session)
    and after.taken.any(
      it => it.course_id == leg.id and it.start == session.start and it.ended_on == session.end
    )
    and before.taken.all(place => after.taken.has(place))
    and after.bookings == before.bookings.filter(booking => booking.course_id != leg.id)
}

spec fn is_held_if_passed(leg: Leg, has_passed: Bool, before: Client, after: Client) -> Bool {
  earned = Holding { id: leg.id, name: leg.name, passed_on: leg.session?.end }
  if has_passed {
    after.holdings == before.holdings + [earned]
  } else {
    after.holdings == before.holdings
  }
}
