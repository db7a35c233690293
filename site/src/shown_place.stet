// A booked place as the controls know it, and the question that comes before removing it.
import locale
import time { Date }
import widgets/dialog
import ../../src/bookings
import ../../src/client_plan { UnusedBooking }
import ../../src/itinerary { Leg }
import ../../src/results { DueResult }

// A place, however the server sent it.
pub data ShownPlace { course_id: Text, name: Text, start: Date, has_begun: Bool }

// Returns none if the course isn't booked.
pub fn ShownPlace.of_leg(leg: Leg) -> ShownPlace? {
  if leg.stage is :open { return none }
  has_begun = leg.stage is :under_way | :ended
  ShownPlace { course_id: leg.id, name: leg.name, start: (try leg.session).start, has_begun }
}

pub fn ShownPlace.of_unused(it: UnusedBooking) -> ShownPlace {
  ShownPlace { course_id: it.course_id, name: it.name, start: it.start, has_begun: it.has_begun }
}

// A result is only due from the place's last day.
pub fn ShownPlace.of_due(it: DueResult) -> ShownPlace {
  ShownPlace { course_id: it.course_id, name: it.name, start: it.session.start, has_begun: true }
}

pub fn remove_if_sure(id: Str, place: ShownPlace) {
  question = "Remove the booking for {place.name} from {locale.date(place.start)}?"
  detail = if place.has_begun {
    "Its fee will stop counting, and it may not be possible to book it again."
  } else {
    ""
  }

  if await dialog.confirm(
    question,
    detail,
    accept: "Remove it",
    decline: "Keep it",
    is_destructive: true,
  ) {
    await Server.bookings.cancel(id, place.course_id, place.start)
  }
}
