// The booked courses whose results are due. These don't depend on the route, since a course that a
// client has taken has to be paid for even if the route no longer uses it.
import time { Date }
import ./catalogue { Money, Session }
import ./client { Booking, Client, has_place }
import ./state { State }

// All that a coach relies on when they record a result.
pub data DueResult { key course_id: Text, name: Text, session: Session, fee: Money }

pub fn due(db: State, saved: Client, today: Date) -> List<DueResult> {
  claim every it: DueResult { result.has(it) == is_due(it, db, saved, today) }

  saved.bookings.filter_map(booking => as_due(booking, db, saved, today))
}

fn as_due(booking: Booking, db: State, saved: Client, today: Date) -> DueResult? {
  details = try db.qualifications.get(booking.course_id)
  session = details.session(booking.start)
  is_recorded =
    saved.taken.any(it => it.course_id == booking.course_id and it.start == booking.start)
  if is_recorded or today < session.end { return none }
  DueResult { course_id: booking.course_id, name: details.name, session, fee: details.fee }
}

// ## What the claims mean

// It's booked, it has no result yet, and its last day has come. The rest is the catalogue's.
pub spec fn is_due(it: DueResult, db: State, saved: Client, today: Date) -> Bool {
  has_place(saved.bookings, it.course_id, it.session.start)
    and not has_place(saved.taken, it.course_id, it.session.start)
    and it.session.end <= today
    and db.qualifications.row(it.course_id) is some(details)
    and it.name == details.name
    and it.fee == details.fee
    and it.session.end.day_number() - it.session.start.day_number() + 1
      == details.length.count * (if details.length.unit is :weeks { 7 } else { 1 })
}
