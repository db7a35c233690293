// What a coach can do about a course: book it, record its result or remove its place.
import calls
import icons { Icon }
import widgets/dialog
import widgets/menus
import ../../src/bookings
import ../../src/itinerary { Leg, Stage }
import ../../src/results { DueResult }
import ./parts { StageStatus }
import ./shown_place { ShownPlace, remove_if_sure }
import ./wording

pub view BookingControls(id: Str, leg: Leg, due_results: [DueResult]) {
  if leg.stage is :ended and due_results.first_where(it => it.course_id == leg.id) is some(due) {
    <ResultMenu id={id} due={due}/>
  } else if ShownPlace.of_leg(leg) is some(place) {
    <BookingMenu id={id} place={place} stage={leg.stage}/>
  } else if not leg.bookable.is_empty() {
    <DateMenu id={id} leg={leg}/>
  }
}

view DateMenu(id: Str, leg: Leg) {
  <menus.Menu aria-label="Mark {leg.name} as booked" class="small unprinted">
    view label() { "Mark as booked" <Icon name={icons.chevron_down}/> }
    for offer in leg.bookable key "{offer.session.start}" {
      <menus.MenuItem on.click={await Server.bookings.book(id, leg.id, offer.session.start)}>
        <div class="offer">
          {wording.dates(offer.session)}
          if not offer.obstacles.is_empty() {
            <div class="warning">"Clashes with {wording.obstacles(offer.obstacles)}"</div>
          }
        </div>
      </menus.MenuItem>
    }
  </menus.Menu>
}

pub view ResultMenu(id: Str, due: DueResult) {
  live decision = calls.deciding_on(due)

  action record_result(has_passed: Bool) {
    skip if running

    verb = if has_passed { "passed" } else { "didn't pass" }
    detail = "Its fee of {wording.money(due.fee)} will count as spent."
    if await dialog.confirm("Record that they {verb} {due.name}?", detail, accept: "Record it") {
      await Server.bookings.record_result(id, @decision.seen, has_passed)
    }
  }

  <BookingMenu id={id} place={ShownPlace.of_due(due)} stage={:ended}>
    <menus.MenuItem on.click={record_result(true)}>"They passed"</menus.MenuItem>
    <menus.MenuItem on.click={record_result(false)}>"They didn't pass"</menus.MenuItem>
  </BookingMenu>
}

// Its label shows the `stage`, and `children` go before the item that removes the booking.
view BookingMenu(id: Str, place: ShownPlace, stage: Stage, children: view()) {
  action remove() {
    skip if running

    await remove_if_sure(id, place)
  }

  <menus.Menu aria-label="Booking for {place.name}" class="ghost small">
    view label() {
      <StageStatus stage={stage}/> <Icon name={icons.chevron_down} class="unprinted"/>
    }
    children()
    <menus.MenuItem on.click={remove()}>"Remove the booking"</menus.MenuItem>
  </menus.Menu>
}

pub view RemoveButton(id: Str, place: ShownPlace) {
  <button
    class="small end unprinted"
    aria-label="Remove the booking for {place.name}"
    on.click={await remove_if_sure(id, place)}
  >
    "Remove the booking"
  </button>
}
