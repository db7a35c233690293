// How a client's budget stands if they follow a route.
import time { Date }
import ./catalogue { Money }
import ./client { Booking, Client }
import ./places
import ./planner { Route }
import ./promises
import ./state { State }

// `other_fees` are those of the places that the route's own fees don't cover. `left` is negative if
// the fees don't fit.
pub data Balance { other_fees: Money, left: Money }

pub fn after(route: Route, db: State, saved: Client, today: Date) -> Balance {
  spec charges = promises.charges_of_steps(route.steps)
  claim result.other_fees == promises.other_fees(charges, saved, db, today)
  claim result.left == saved.profile.budget - saved.profile.spent - route.fees - result.other_fees
  claim every booking in saved.bookings {
    is_covered_by(route, booking, today) or promises.agreed_fee(booking, db) <= result.other_fees
  }

  prove every it in saved.bookings {
    is_covered_by(route, it, today) == promises.covers(charges, it, today)
  }

  // An old booking's fee is lost if its qualification is removed. It counts as nothing here, and
  // the warning about that place tells the coach to add it to what's been spent.
  other_fees = saved.bookings
    .filter(booking => not is_covered_by(route, booking, today))
    .sum(booking => places.terms(db, booking)?.fee else 0)

  Balance {
    other_fees,
    left: saved.profile.budget - saved.profile.spent - (route.fees + other_fees),
  }
}

// The route's fees count this place, or else the session that it can still be swapped for.
fn is_covered_by(route: Route, booking: Booking, today: Date) -> Bool {
  route.steps.any(step => {
    step.course.id == booking.course_id and (step.is_booked or today < booking.start)
  })
}
