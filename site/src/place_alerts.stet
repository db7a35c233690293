// The warnings about a client's places.
import locale
import ../../src/clashes { Clash }
import ../../src/client_plan { UnusedBooking }
import ../../src/itinerary { Leg }
import ../../src/results { DueResult }
import ./booking_controls { RemoveButton, ResultMenu }
import ./shown_place { ShownPlace }
import ./wording

pub view UnusedBookingAlert(
  id: Str,
  booking: UnusedBooking,
  due_results: [DueResult],
  may_not_be_quickest: Bool = false,
) {
  <div class="alert warning row">
    <p>
      "The place on {booking.name} from {locale.date(booking.start)} {problem(booking, may_not_be_quickest)}."
    </p>
    if due_results.first_where(it => it.course_id == booking.course_id) is some(due) {
      <div class="end"><ResultMenu id={id} due={due}/></div>
    } else {
      <RemoveButton id={id} place={ShownPlace.of_unused(booking)}/>
    }
  </div>
}

fn problem(booking: UnusedBooking, may_not_be_quickest: Bool) -> Text {
  too_early = wording.with_caveat("would start before its prerequisites end", may_not_be_quickest)
  match booking.reason {
    :not_needed => "isn't needed for this route. {cost(booking)}"
    :too_early if booking.has_begun => "{too_early}. {cost(booking)}, and another date can't be booked until it has its result or is removed"
    :too_early => too_early
    :no_route => "is still booked. {cost(booking)}"
  }
}

fn cost(booking: UnusedBooking) -> Text {
  fee = booking.fee else return "Its fee isn't known, so add it to what's been spent yourself"
  "Its fee of {wording.money(fee)} still counts against the budget"
}

pub view DoubtfulPlaceAlert(id: Str, leg: Leg) {
  place = ShownPlace.of_leg(leg) else return

  <div class="alert warning row">
    <p>
      "The place on {place.name} from {locale.date(place.start)} is on a date that's no longer listed. Check with the provider."
    </p>
    <RemoveButton id={id} place={place}/>
  </div>
}

pub view ClashAlert(clash: Clash) {
  <div class="alert warning">
    <p>
      "The place on {clash.name} ({wording.dates(clash.session)}) clashes with {wording.obstacles(clash.obstacles)}."
    </p>
  </div>
}
