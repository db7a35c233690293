// What a coach can do about each course on a client's route.
import calls
import icons { Icon }
import locale
import time { Date }
import widgets/dialog
import widgets/menus
import ../../src/bookings
import ../../src/clashes { Clash }
import ../../src/client_plan { UnusedBooking }
import ../../src/itinerary { Leg, Stage }
import ../../src/results { DueResult }
import ./parts { StageStatus }
import ./wording

pub view BookingControls(id: Str, leg: Leg, due_results: [DueResult]) {
  if leg.stage is :ended and due_results.first_where(it => it.course_id == leg.id) is some(due) {
    <ResultMenu id={id} due={due}/>
  } else if leg.stage is not :open {
    <PlaceMenu id={id} leg={leg}/>
  } else if not leg.bookable.is_empty() {
    <DateMenu id={id} leg={leg}/>
  }
}

view DateMenu(id: Str, leg: Leg) {
  <menus.Menu aria-label="Mark {leg.name} as booked" class="small unprinted">
    view label() { "Mark as booked" <Icon name={icons.chevron_down}/> }
    for offer in leg.bookable key "{offer.session.start}" {
      <menus.MenuItem on.click={await Server.bookings.book(id, leg.id, offer.session.start)}>
        <div class="offer">
          {wording.dates(offer.session)}
          if not offer.obstacles.is_empty() {
            <div class="warning">"Clashes with {wording.obstacles(offer.obstacles)}"</div>
          }
        </div>
      </menus.MenuItem>
    }
  </menus.Menu>
}

view PlaceMenu(id: Str, leg: Leg) {
  session = leg.session else return

  <BookingMenu id={id} course_id={leg.id} name={leg.name} start={session.start} stage={leg.stage}/>
}

view ResultMenu(id: Str, due: DueResult) {
  live decision = calls.deciding_on(due)

  action record_result(has_passed: Bool) {
    skip if running

    verb = if has_passed { "passed" } else { "didn't pass" }
    detail = "Its fee of {wording.money(due.fee)} will count as spent."
    if await dialog.confirm("Record that they {verb} {due.name}?", detail, accept: "Record it") {
      await Server.bookings.record_result(id, @decision.seen, has_passed)
    }
  }

  <BookingMenu
    id={id}
    course_id={due.course_id}
    name={due.name}
    start={due.session.start}
    stage={:ended}
  >
    <menus.MenuItem on.click={record_result(true)}>"They passed"</menus.MenuItem>
    <menus.MenuItem on.click={record_result(false)}>"They didn't pass"</menus.MenuItem>
  </BookingMenu>
}

// `children` are the items that go before the one that removes the booking.
view BookingMenu(id: Str, course_id: Str, name: Str, start: Date, stage: Stage, children: view()) {
  action remove() {
    skip if running

    await remove_if_sure(id, course_id, name, start, stage is :under_way | :ended)
  }

  <menus.Menu aria-label="Booking for {name}" class="ghost small">
    view label() {
      <StageStatus stage={stage}/> <Icon name={icons.chevron_down} class="unprinted"/>
    }
    children()
    <menus.MenuItem on.click={remove()}>"Remove the booking"</menus.MenuItem>
  </menus.Menu>
}

pub view UnusedBookingAlert(
  id: Str,
  booking: UnusedBooking,
  due_results: [DueResult],
  may_not_be_quickest: Bool = false,
) {
  <div class="alert warning row">
    <p>
      "The place on {booking.name} from {locale.date(booking.start)} {problem(booking, may_not_be_quickest)}."
    </p>
    if due_results.first_where(it => it.course_id == booking.course_id) is some(due) {
      <div class="end"><ResultMenu id={id} due={due}/></div>
    } else {
      <RemoveButton
        id={id}
        course_id={booking.course_id}
        name={booking.name}
        start={booking.start}
        has_begun={booking.has_begun}
      />
    }
  </div>
}

// A place is only in doubt before its first day.
pub view DoubtfulPlaceAlert(id: Str, leg: Leg) {
  session = leg.session else return

  <div class="alert warning row">
    <p>
      "The place on {leg.name} from {locale.date(session.start)} is on a date that's no longer listed. Check with the provider."
    </p>
    <RemoveButton
      id={id}
      course_id={leg.id}
      name={leg.name}
      start={session.start}
      has_begun={false}
    />
  </div>
}

pub view ClashAlert(clash: Clash) {
  <div class="alert warning">
    <p>
      "The place on {clash.name} ({wording.dates(clash.session)}) clashes with {wording.obstacles(clash.obstacles)}."
    </p>
  </div>
}

view RemoveButton(id: Str, course_id: Str, name: Str, start: Date, has_begun: Bool) {
  <button
    class="small end unprinted"
    aria-label="Remove the booking for {name}"
    on.click={await remove_if_sure(id, course_id, name, start, has_begun)}
  >
    "Remove the booking"
  </button>
}

fn remove_if_sure(id: Str, course_id: Str, name: Str, start: Date, has_begun: Bool) {
  question = "Remove the booking for {name} from {locale.date(start)}?"
  detail = if has_begun {
    "Its fee will stop counting, and it may not be possible to book it again."
  } else {
    ""
  }

  if await dialog.confirm(
    question,
    detail,
    accept: "Remove it",
    decline: "Keep it",
    is_destructive: true,
  ) {
    await Server.bookings.cancel(id, course_id, start)
  }
}

fn problem(booking: UnusedBooking, may_not_be_quickest: Bool) -> Text {
  too_early = wording.with_caveat("would start before its prerequisites end", may_not_be_quickest)
  match booking.reason {
    :not_needed => "isn't needed for this route. {cost(booking)}"
    :too_early if booking.has_begun => "{too_early}. {cost(booking)}, and another date can't be booked until it has its result or is removed"
    :too_early => too_early
    :no_route => "is still booked. {cost(booking)}"
  }
}

fn cost(booking: UnusedBooking) -> Text {
  fee = booking.fee else return "Its fee isn't known, so add it to what's been spent yourself"
  "Its fee of {wording.money(fee)} still counts against the budget"
}
