// What a booked place costs, and which days it takes up. A booking that an earlier version saved
// may lack its terms or its pace, and this is the only code that falls back on the catalogue's.
import ./catalogue { Pace, Session, Terms }
import ./clashes { Diary, Sitting }
import ./client { Booking, Client }
import ./promises
import ./state { State }

// Returns none if the booking didn't keep its terms, and its qualification has been removed.
pub fn terms(db: State, booking: Booking) -> Terms? {
  claim result == promises.agreed_terms(booking, db)

  if booking.terms is not none { return booking.terms }
  db.qualifications.read(booking.course_id, listed => listed.terms())
}

pub fn pace(db: State, booking: Booking) -> Pace {
  claim result == promises.agreed_pace(booking, db)

  booking.pace else db.qualifications.read(booking.course_id, listed => listed.pace) else :part_time
}

// If nothing says how long a place lasts, its first day is all that's known.
pub fn session(db: State, booking: Booking) -> Session {
  claim promises.days_of(booking, db) == result

  start = booking.start
  Session { start, end: booking.ended_on else terms(db, booking)?.session(start).end else start }
}

// The catalogue's name for its course, for as long as there is one.
pub fn name(db: State, booking: Booking) -> Text {
  db.qualifications.read(booking.course_id, listed => listed.name) else booking.name
}

// The days that are taken up by the client's time away, and by these of their places.
pub fn diary(db: State, saved: Client, bookings: [Booking]) -> Diary {
  claim promises.is_diary_of(result, bookings, db, saved)

  Diary {
    away: saved.times_away.map(it => Session { start: it.first, end: it.last }),
    places: bookings.map(booking => Sitting {
      course_id: booking.course_id,
      name: name(db, booking),
      pace: pace(db, booking),
      session: session(db, booking),
    }),
    is_one_at_a_time: saved.profile.takes_one_at_a_time,
  }
}
