// A route as the page shows it.
import time { Date }
import ./calendar
import ./catalogue { Kind, Length, Money, Session }
import ./planner { Route, Step }

// One course. `after` has the positions of the legs that are its prerequisites.
pub data Leg {
  key id: Text,
  name: Text,
  kind: Kind,
  provider: Text,
  length: Length,
  fee: Money,
  session: Session?,
  after: List<Int>,
}

pub data Itinerary { today: Date, legs: List<Leg>, fees: Money, end: Date? }

// The legs are in the order that they start, and those with no date come last. The sort is stable,
// so each still follows its prerequisites.
pub fn Itinerary.new(route: Route, today: Date) -> Itinerary {
  steps = route.steps.sorted_by(step => calendar.sort_key(step.session?.start))
  Itinerary { today, legs: steps.map(step => Leg(step, steps)), fees: route.fees, end: route.end() }
}

fn Leg.new(step: Step, steps: [Step]) -> Leg {
  details = step.course.details
  Leg {
    id: step.course.id,
    name: details.name,
    kind: details.kind,
    provider: details.provider,
    length: details.length,
    fee: details.fee,
    session: step.session,
    after: details.prerequisites.filter_map(id => steps.find_where(it => it.course.id == id)),
  }
}
