// A client's places on the courses of their route. The coach arranges a place with its provider,
// and records it here so that the route keeps that date, and the fee, length and pace that it had.
import calls { Seen }
import time { Date }
import server/backend { Now, ServerZone, User }
import server/private_rows { Private }
import ./access
import ./calendar
import ./catalogue { Amount, Terms }
import ./client { Booking, Client, Holding, Profile }
import ./client_plan
import ./itinerary { Leg }
import ./lookup
import ./promises { has_place }
import ./qualifications
import ./results { DueResult }
import ./state { State }

export mutation book(
  user: User,
  edit db: State,
  now: Now,
  zone: ServerZone,
  id: Text,
  course_id: Text,
  start: Date,
) {
  claim if succeeds { db.clients.differs_only_at((old db).clients, id) }
  claim if succeeds { db.coach_of(id) == user.id }
  claim if succeeds {
    (old db).client(id) is some(before)
      and db.client(id) is some(after)
      and after == Client { ..before, bookings: after.bookings }
      and after.bookings.last() is some(added)
      and added.course_id == course_id
      and added.start == start
      and (old db).qualifications.row(course_id) is some(details)
      and added.terms == Terms { fee: details.fee, length: details.length }
      and added.pace == details.pace
      and after.bookings == before.bookings.filter(it => it.course_id != course_id) + [added]
  }

  // A place that has begun is never dropped, along with its fee, to make way.
  claim if succeeds and (old db).client(id) is some(before) and db.client(id) is some(after) {
    every place in before.bookings {
      if place.start <= calendar.today(now, zone) { after.bookings.has(place) }
    }
  }

  var saved = access.own_client(db, user, id)
  today = calendar.today(now, zone)
  leg = find_leg(db, saved, course_id, today)
  if leg.stage is not :open { fail calls.invalid("{leg.name} is already booked.") }
  if not leg.bookable.any(offer => offer.session.start == start) {
    fail calls.invalid("That date for {leg.name} is no longer possible.")
  }

  if saved.bookings.any(it => it.course_id == course_id and it.start <= today) {
    fail calls.invalid(
      "First record the result of their earlier place on {leg.name}, or remove that booking."
    )
  }

  // This replaces any earlier booking, which must have stopped working and is still to come.
  saved.bookings.retain(booking => booking.course_id != course_id)
  details = qualifications.find(db, course_id)
  (terms, pace) = (details.terms(), details.pace)
  saved.bookings.push(Booking { course_id, name: leg.name, start, terms, pace })
  db.clients.put(id, Private(user.id, saved))
}

// `start` keeps a screen that's out of date from cancelling a newer booking.
export mutation cancel(user: User, edit db: State, id: Text, course_id: Text, start: Date) {
  claim if succeeds { db.clients.differs_only_at((old db).clients, id) }
  claim if succeeds { db.coach_of(id) == user.id }
  claim if succeeds {
    (old db).client(id) is some(before)
      and db.client(id) is some(after)
      and after == Client { ..before, bookings: after.bookings }
      and any at, booking in before.bookings {
        booking.course_id == course_id
          and booking.start == start
          and after.bookings == before.bookings[..at] + before.bookings[at + 1..]
      }
  }

  var saved = access.own_client(db, user, id)
  position = saved.bookings.find_where(it => it.course_id == course_id and it.start == start)
    else fail calls.invalid("That booking has already been changed.")

  _ = saved.bookings.remove(position)
  db.clients.put(id, Private(user.id, saved))
}

// The fee is spent either way, and a course that wasn't passed goes back to its next date.
export mutation record_result(
  user: User,
  edit db: State,
  now: Now,
  zone: ServerZone,
  id: Text,
  seen: Seen<DueResult>,
  has_passed: Bool,
) {
  // Their coach can record just the results that are due, whatever the route has become.
  claim succeeds
    == (access.own_client(old db, user, id) returns before
      and results.is_due(seen.value, old db, before, calendar.today(now, zone))
      and (seen.check_unchanged(seen.value) returns _)
      and before.profile.spent + seen.value.fee <= 1_000_000)

  claim if succeeds { db.clients.differs_only_at((old db).clients, id) }
  claim if succeeds { db.coach_of(id) == user.id }
  claim if succeeds {
    (old db).client(id) is some(before)
      and db.client(id) is some(after)
      and is_charged_once(seen.value, before, after)
      and is_held_if_passed(seen.value, has_passed, before, after)
      and only_holds_up_if_unheld(seen.value, before, after)
  }

  var saved = access.own_client(db, user, id)
  (course_id, start) = (seen.value.course_id, seen.value.session.start)
  all_due = results.due(db, saved, calendar.today(now, zone))

  // If it isn't due just as it was shown, `check_unchanged` tells the coach that it has changed.
  due = all_due.first_where(it => it == seen.value)
    else all_due.first_where(it => it.course_id == course_id and it.session.start == start)
    else fail calls.invalid("A booked course's result can be recorded once, from its last day on.")

  seen.check_unchanged(due)
  add_result(edit saved, due, has_passed)
  db.clients.put(id, Private(user.id, saved))
}

fn add_result(edit saved: Client, due: DueResult, has_passed: Bool) {
  proved require has_place(saved.bookings, due.course_id, due.session.start)
  claim if succeeds { is_charged_once(due, old saved, saved) }
  claim if succeeds { is_held_if_passed(due, has_passed, old saved, saved) }
  claim if succeeds { only_holds_up_if_unheld(due, old saved, saved) }

  saved.profile.spent = Amount.of(saved.profile.spent + due.fee)
    else fail calls.invalid("That would take what they've spent over 1,000,000.")

  places = saved.bookings.filter(booking => booking.course_id == due.course_id)
  was_held = saved.holdings.any(holding => holding.id == due.course_id)
  saved.taken += places.map(place => Booking { ..place, ended_on: due.session.end, was_held })
  saved.bookings.retain(booking => booking.course_id != due.course_id)
  if has_passed {
    saved.hold(Holding { id: due.course_id, name: due.name, passed_on: due.session.end })
  }
}

fn find_leg(db: State, saved: Client, course_id: Str, today: Date) -> Leg {
  plan = client_plan.plan_for(db, lookup.courses(db), saved, today)
  plan?.route.legs.first_where(leg => leg.id == course_id)
    else fail calls.invalid("That course is no longer on their route.")
}

// ## What the claims mean

// The session's fee is spent, and the session is marked so that it's never due again. Their other
// details, their times away and their occupation stay as they were.
spec fn is_charged_once(due: DueResult, before: Client, after: Client) -> Bool {
  after.profile.spent == before.profile.spent + due.fee
    and after.profile == Profile { ..before.profile, spent: after.profile.spent }
    and after.goal == before.goal
    and after.times_away == before.times_away
    and after.taken.any(it => {
      it.course_id == due.course_id
        and it.start == due.session.start
        and it.ended_on == due.session.end
    })
    and before.taken.all(place => after.taken.has(place))
    and after.taken.all(place => before.taken.has(place) or place.course_id == due.course_id)
    and after.bookings == before.bookings.filter(booking => booking.course_id != due.course_id)
}

spec fn is_held_if_passed(due: DueResult, has_passed: Bool, before: Client, after: Client) -> Bool {
  earned = Holding { id: due.course_id, name: due.name, passed_on: due.session.end }
  if has_passed and before.holdings.all(holding => holding.id != due.course_id) {
    after.holdings == before.holdings + [earned]
  } else {
    after.holdings == before.holdings
  }
}

// If they held it already, nothing has to wait any longer than it did. Otherwise whatever relies on
// it waits until after its last day.
spec fn only_holds_up_if_unheld(due: DueResult, before: Client, after: Client) -> Bool {
  was_held = before.holdings.any(holding => holding.id == due.course_id)
  every id: Text {
    every day: Date {
      promises.was_over_before(day, id, after)
        == (promises.was_over_before(day, id, before)
          and (was_held or id != due.course_id or due.session.end < day))
    }
  }
}
