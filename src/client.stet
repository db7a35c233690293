// What a coach records about a client.
import json { Json }
import time { Date }
import ./catalogue { Amount, Day, Label, Name, Notes, Pace, Terms }

// The part that the coach types into a form. No course is planned before `free_from`. `spent` is
// how much of the budget has gone, and rises whenever a course's result is recorded.
pub data Profile {
  name: Name,
  background: Label = "",
  contact: Label = "",
  budget: Amount,
  spent: Amount = 0,
  free_from: Day? = none,
  takes_one_at_a_time: Bool = false,
  notes: Notes = "",
}

pub Profile is Json

// A local qualification or a foreign credential. Its name is kept in case the researcher removes it
// from the catalogue. `passed_on` is the last day of the course, if a pass was recorded for it.
pub data Holding { id: Text, name: Text, passed_on: Date? = none }

// A place on a course. A client has at most one on each. `terms` and `pace` are the catalogue's
// when it was booked, and each is none if it was saved before bookings kept that. `ended_on` is its
// last day, once its result has been recorded. `was_held` says that they already held the
// qualification by then, so nothing waits for this session.
pub data Booking {
  course_id: Text,
  name: Text,
  start: Day,
  ended_on: Date? = none,
  terms: Terms? = none,
  pace: Pace? = none,
  was_held: Bool = false,
}

// Days on which a client can't attend, including the first and the last.
pub data TimeAway { first: Day, last: Day, reason: Notes = "" } where first <= last

pub data Client {
  profile: Profile,
  holdings: List<Holding> = [],
  goal: Text? = none,  // the id of an occupation, which may have been removed since
  bookings: List<Booking> = [],
  taken: List<Booking> = [],  // the places whose results have been recorded, and so paid for
  times_away: List<TimeAway> = [],
}

pub fn Client.hold(edit self, holding: Holding) {
  if not @holdings.any(other => other.id == holding.id) { @holdings.push(holding) }
}
