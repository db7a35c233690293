// A route as the page shows it.
import time { Date }
import ./calendar
import ./catalogue { Kind, Length, Money, Session }
import ./planner { Learner, Route, Step }

// A course is open until one of its sessions is booked. It counts as ended from its last day.
pub type Stage = open | booked | under_way | ended

// One course. `after` has the positions of the legs that are its prerequisites.
pub data Leg {
  key id: Text,
  name: Text,
  kind: Kind,
  provider: Text,
  length: Length,
  fee: Money,
  session: Session?,
  after: List<Int>,
  stage: Stage,
  bookable: List<Session>,
}

pub data Itinerary { today: Date, legs: List<Leg>, fees: Money, end: Date? }

// The legs are in the order that they start, and those with no date come last. The sort is stable,
// so each still follows its prerequisites.
pub fn Itinerary.new(route: Route, learner: Learner, today: Date) -> Itinerary {
  steps = route.steps.sorted_by(step => calendar.sort_key(step.session?.start))
  Itinerary {
    today,
    legs: steps.map(step => Leg(step, steps, learner, today)),
    fees: route.fees,
    end: route.end(),
  }
}

fn Leg.new(step: Step, steps: [Step], learner: Learner, today: Date) -> Leg {
  details = step.course.details
  Leg {
    id: step.course.id,
    name: details.name,
    kind: details.kind,
    provider: details.provider,
    length: details.length,
    fee: details.fee,
    session: step.session,
    after: details.prerequisites.filter_map(id => steps.find_where(it => it.course.id == id)),
    stage: stage_of(step, today),
    bookable: if step.is_booked { [] } else { bookable_sessions(step, steps, learner, today) },
  }
}

fn stage_of(step: Step, today: Date) -> Stage {
  session = step.session else return :open
  if not step.is_booked { return :open }
  if today < session.start { :booked } else if today < session.end { :under_way } else { :ended }
}

// A session that's running is offered too, since the client may be on it already.
fn bookable_sessions(step: Step, steps: [Step], learner: Learner, today: Date) -> List<Session> {
  dates = planner.possible_dates(step.course, steps, learner)
  sessions = dates.map(day => step.course.details.session(day))
  sessions.filter(it => learner.free_from <= it.start or it.start <= today <= it.end)
}
