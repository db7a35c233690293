// A route as the page shows it.
import time { Date }
import ./calendar
import ./catalogue { Kind, Length, Money, Session }
import ./planner { Learner, Route, Step }

// A course is open until one of its sessions is booked. It counts as ended from its last day.
pub type Stage = open(List<Session>) | booked | under_way | ended

// One course. `after` has the positions of the legs that are its prerequisites.
pub data Leg {
  key id: Text,
  name: Text,
  kind: Kind,
  provider: Text,
  length: Length,
  fee: Money,
  session: Session?,
  after: List<Int>,
  stage: Stage,
}

pub data Itinerary { today: Date, legs: List<Leg>, fees: Money, end: Date? }

// The legs are in the order that they start, and those with no date come last. The sort is stable,
// so each still follows its prerequisites.
pub fn Itinerary.new(route: Route, learner: Learner, today: Date) -> Itinerary {
  steps = route.steps.sorted_by(step => calendar.sort_key(step.session?.start))
  Itinerary {
    today,
    legs: steps.map(step => Leg(step, steps, stage_of(step, steps, learner, today))),
    fees: route.fees,
    end: route.end(),
  }
}

fn Leg.new(step: Step, steps: [Step], stage: Stage) -> Leg {
  details = step.course.details
  Leg {
    id: step.course.id,
    name: details.name,
    kind: details.kind,
    provider: details.provider,
    length: details.length,
    fee: details.fee,
    session: step.session,
    after: details.prerequisites.filter_map(id => steps.find_where(it => it.course.id == id)),
    stage,
  }
}

fn stage_of(step: Step, steps: [Step], learner: Learner, today: Date) -> Stage {
  if step.is_booked and step.session is some(session) {
    if today < session.start { return :booked }
    return if today < session.end { :under_way } else { :ended }
  }

  // A session that's running is offered too, since the client may be on it already.
  sessions =
    planner.possible_dates(step.course, steps, learner).map(day => step.course.details.session(day))
  :open(sessions.filter(it => learner.free_from <= it.start or it.start <= today <= it.end))
}
