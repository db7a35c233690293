// What a coach can do about each course on a client's route.
import icons { Icon }
import locale
import widgets/menus
import ../../src/bookings
import ../../src/catalogue { Session }
import ../../src/itinerary { Leg }
import ../../src/plans { UnusedBooking }
import ./wording

pub view BookingControls(id: Str, leg: Leg) {
  match leg.stage {
    :open(sessions) => if not sessions.is_empty() {
      <DateMenu id={id} leg={leg} sessions={sessions}/>
    }
    :booked => <PlaceMenu id={id} leg={leg}><span class="status primary">"Booked"</span></PlaceMenu>
    :under_way => <PlaceMenu id={id} leg={leg}>
      <span class="status success">"Under way"</span>
    </PlaceMenu>
    :ended => <PlaceMenu id={id} leg={leg}>
      <span class="status warning">"Result due"</span>
    </PlaceMenu>
  }
}

view DateMenu(id: Str, leg: Leg, sessions: [Session]) {
  <menus.Menu aria-label="Mark {leg.name} as booked" class="small unprinted">
    view label() { "Mark as booked" <Icon name={icons.chevron_down}/> }
    for session in sessions key "{session.start}" {
      <menus.MenuItem on.click={await Server.bookings.book(id, leg.id, session.start)}>
        {wording.dates(session)}
      </menus.MenuItem>
    }
  </menus.Menu>
}

view PlaceMenu(id: Str, leg: Leg, children: view()) {
  session = leg.session else return

  <menus.Menu aria-label="Booking for {leg.name}" class="ghost small">
    view label() {
      children() <Icon name={icons.chevron_down} class="unprinted"/>
    }
    <menus.MenuItem on.click={await Server.bookings.cancel(id, leg.id, session.start)}>
      "Remove the booking"
    </menus.MenuItem>
  </menus.Menu>
}

pub view UnusedBookingAlert(id: Str, booking: UnusedBooking) {
  <div class="alert warning row">
    <p>"The place on {booking.name} from {locale.date(booking.start)} {problem(booking)}."</p>
    <button
      class="small end unprinted"
      aria-label="Remove the booking for {booking.name}"
      on.click={await Server.bookings.cancel(id, booking.course_id, booking.start)}
    >
      "Remove the booking"
    </button>
  </div>
}

fn problem(booking: UnusedBooking) -> Text {
  match booking.reason {
    :not_needed => "isn't needed for this route, so its fee isn't counted"
    :not_listed => "is on a date that's no longer listed"
    :too_early => "would start before its prerequisites end"
  }
}
