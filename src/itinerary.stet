// A route as the page shows it.
import time { Date }
import ./calendar
import ./catalogue { Day, Kind, Length, Money, Pace, Session }
import ./clashes { Diary, Obstacle }
import ./planner { Delay, Learner, Route, Step }

// A course is open until one of its sessions is booked. It counts as ended from its last day.
pub type Stage = open | booked | under_way | ended

// A session that can be booked, and the time away and other places that it would clash with.
pub data Offer { session: Session, obstacles: List<Obstacle> }

// One course. `after` has the positions of the legs that are its prerequisites. `is_in_doubt`
// says that it's booked for a date that's still to come, but is no longer listed.
pub data Leg {
  key id: Text,
  name: Text,
  kind: Kind,
  provider: Text,
  length: Length,
  pace: Pace,
  fee: Money,
  session: Session?,
  after: List<Int>,
  delay: Delay?,
  stage: Stage,
  is_in_doubt: Bool,
  bookable: List<Offer>,
}

pub data Itinerary {
  today: Date,
  legs: List<Leg>,
  fees: Money,
  end: Date?,
  may_not_be_quickest: Bool,
  away: List<Session>,
}

// The sort is stable, so each leg still follows its prerequisites.
pub fn Itinerary.new(route: Route, learner: Learner, today: Date) -> Itinerary {
  claim result.shows(route, today)

  // The legs are in the order that they start, and those with no date come last.
  claim every i in 1..result.legs.size {
    if result.legs[i].session is some(later) {
      result.legs[i - 1].session is some(earlier) and earlier.start <= later.start
    }
  }

  // A coach is never offered a date that's before the course's prerequisites end.
  claim every leg in result.legs {
    any step in route.steps {
      leg.id == step.course.id and leg.offers_possible_dates(step, route.steps, learner)
    }
  }

  claim result.legs.all(leg => leg.marks_clashes(learner.diary))
  claim result.away == learner.diary.away

  steps = route.steps.sorted_by(step => calendar.sort_key(step.session?.start))
  legs = steps.map(step => Leg(step, steps, learner, today))

  // Each fact passes from the legs to the sorted steps, and from those to the route's.
  prove legs.map(leg => leg.id) == steps.map(step => step.course.id)
  proof permutation_map(steps, route.steps, step => step.course.id)
  prove legs.sum(leg => leg.fee) == steps.sum(step => step.terms.fee)
  prove steps.sum(step => step.terms.fee) == route.steps.sum(step => step.terms.fee)
  prove every i in 0..legs.size {
    legs[i].offers_possible_dates(steps[i], route.steps, learner)
  } by {
    prove legs[i].offers_possible_dates(steps[i], steps, learner)
  }

  Itinerary {
    today,
    legs,
    fees: route.fees,
    end: route.end(),
    may_not_be_quickest: route.may_not_be_quickest,
    away: learner.diary.away,
  }
}

fn Leg.new(step: Step, steps: [Step], learner: Learner, today: Date) -> Leg {
  claim result.shows(step, today)
  claim result.offers_possible_dates(step, steps, learner)
  claim result.marks_clashes(learner.diary)

  details = step.course.details
  dates = if step.is_booked {
    List<Day>()
  } else {
    planner.possible_dates(step.course, steps, learner)
  }

  Leg {
    id: step.course.id,
    name: details.name,
    kind: details.kind,
    provider: details.provider,
    length: step.terms.length,
    pace: step.pace,
    fee: step.terms.fee,
    session: step.session,
    after: details.prerequisites.filter_map(id => steps.find_where(it => it.course.id == id)),
    delay: planner.delay_of(step, dates, steps, learner),
    stage: stage_of(step, today),
    is_in_doubt: is_in_doubt(step, today),
    bookable: offers(step, dates, learner, today),
  }
}

fn stage_of(step: Step, today: Date) -> Stage {
  session = step.session else return :open
  if not step.is_booked { return :open }
  if today < session.start { :booked } else if today < session.end { :under_way } else { :ended }
}

fn is_in_doubt(step: Step, today: Date) -> Bool {
  session = step.session else return false
  step.is_booked
    and today < session.start
    and step.course.details.start_dates.all(day => day != session.start)
}

// A session that's running is offered too, since the client may be on it already.
fn offers(step: Step, dates: [Day], learner: Learner, today: Date) -> List<Offer> {
  sessions = dates.map(day => step.course.details.session(day))
  sessions
    .filter(it => learner.free_from <= it.start or it.start <= today <= it.end)
    .map(it => Offer {
      session: it,
      obstacles: learner.diary.obstacles(step.course.id, step.pace, it),
    })
}

// ## What the claims mean

// No course is dropped, added or repeated, and each keeps its dates and its fee.
pub spec fn Itinerary.shows(self, route: Route, today: Date) -> Bool {
  is_permutation(@legs.map(leg => leg.id), route.steps.map(step => step.course.id))
    and @legs.all(leg => route.steps.any(step => leg.shows(step, today)))
    and route.steps.all(step => @legs.any(leg => leg.shows(step, today)))
    and @legs.sum(leg => leg.fee) == route.steps.sum(step => step.terms.fee)
    and @fees == route.fees
    and @end == route.end()
    and @may_not_be_quickest == route.may_not_be_quickest
    and @today == today
}

pub spec fn Leg.shows(self, step: Step, today: Date) -> Bool {
  @id == step.course.id
    and @name == step.course.details.name
    and @fee == step.terms.fee
    and @length == step.terms.length
    and @pace == step.pace
    and @session == step.session
    and (@stage is :open) == (not step.is_booked or step.session is none)
    and (@stage is :ended) == (step.is_booked and step.session is some(it) and it.end <= today)
    and @is_in_doubt
      == (step.is_booked
        and step.session is some(ahead)
        and today < ahead.start
        and not step.course.details.start_dates.any(day => day == ahead.start))
}

spec fn Leg.offers_possible_dates(self, step: Step, steps: [Step], learner: Learner) -> Bool {
  every offer in @bookable {
    any day in step.course.details.start_dates {
      offer.session.start == day and planner.is_possible(step.course, day, steps, learner)
    }
  }
}

pub spec fn Leg.marks_clashes(self, diary: Diary) -> Bool {
  every offer in @bookable {
    offer.obstacles.is_empty() == diary.is_clear(@id, @pace, offer.session)
  }
}
