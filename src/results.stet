// The booked courses whose results are due. These don't depend on the route, since a course that a
// client has taken has to be paid for even if the route no longer uses it.
import time { Date }
import ./catalogue { Money, Session }
import ./client { Booking, Client }
import ./places
import ./promises { has_place }
import ./state { State }

// All that a coach relies on when they record a result.
pub data DueResult { key course_id: Text, name: Text, session: Session, fee: Money }

pub fn due(db: State, saved: Client, today: Date) -> List<DueResult> {
  claim every it: DueResult { result.has(it) == is_due(it, db, saved, today) }

  saved.bookings.filter_map(booking => as_due(booking, db, saved, today))
}

fn as_due(booking: Booking, db: State, saved: Client, today: Date) -> DueResult? {
  terms = try places.terms(db, booking)
  session = terms.session(booking.start)
  is_recorded =
    saved.taken.any(it => it.course_id == booking.course_id and it.start == booking.start)
  if is_recorded or today < session.end { return none }
  name = places.name(db, booking)
  DueResult { course_id: booking.course_id, name, session, fee: terms.fee }
}

// ## What the claims mean

// It's booked, it has no result yet, and its last day has come. Its fee and its length are the
// booking's, and so is its name if the catalogue no longer has it.
pub spec fn is_due(it: DueResult, db: State, saved: Client, today: Date) -> Bool {
  not has_place(saved.taken, it.course_id, it.session.start)
    and it.session.end <= today
    and any booking in saved.bookings {
      booking.course_id == it.course_id
        and booking.start == it.session.start
        and it.name == (db.qualifications.row(it.course_id)?.name else booking.name)
        and promises.agreed_terms(booking, db) is some(terms)
        and it.fee == terms.fee
        and it.session.lasts(terms.length)
    }
}
