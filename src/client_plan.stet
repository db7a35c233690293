// What a client's screen shows: their route to the occupation that they chose, and their places.
import time { Date }
import ./budget
import ./catalogue { Entry, Money, Occupation }
import ./clashes { Clash }
import ./client { Booking, Client }
import ./itinerary { Itinerary }
import ./learners
import ./lookup
import ./places
import ./planner { Route }
import ./promises
import ./results { DueResult }
import ./state { State }
import ./syllabus { Syllabus }

// How a client meets a requirement. An equivalent has the name of what they hold in its place.
pub type Cover = held | equivalent(name: Text) | missing

pub data Requirement { key id: Text, name: Text, cover: Cover }

pub type Reason = not_needed | too_early | no_route

// A booking that the route doesn't follow, which the coach has to take up with its provider. `fee`
// is none if it isn't known.
pub data UnusedBooking {
  key course_id: Text,
  name: Text,
  start: Date,
  has_begun: Bool,
  fee: Money?,
  reason: Reason,
}

pub data Plan {
  occupation: Entry,
  requirements: List<Requirement>,
  route: Itinerary,
  unused_bookings: List<UnusedBooking>,
  due_results: List<DueResult>,
  clashes: List<Clash>,
  budget: Money,
  spent: Money,
  other_fees: Money,  // of their places that the route's fees don't cover
  budget_left: Money,
}

// A client keeps their places when their occupation is removed.
pub type Goal =
  | undecided
  | removed(places: List<UnusedBooking>, due_results: List<DueResult>, clashes: List<Clash>)
  | planned(Plan)

pub fn goal_of(db: State, saved: Client, today: Date) -> Goal {
  if saved.goal is none { return :undecided }
  if plan_for(db, lookup.courses(db), saved, today) is some(plan) { return :planned(plan) }
  unused = saved.bookings.map(booking => UnusedBooking(db, booking, :no_route, today))
  :removed(unused, results.due(db, saved, today), clashes_of(db, saved))
}

// Returns none unless the client is aiming for an occupation that's in the catalogue.
pub fn plan_for(db: State, courses: Syllabus, saved: Client, today: Date) -> Plan? {
  proved require lookup.is_syllabus_of(courses, db)
  claim (result is none) == (aim_of(saved, db) is none)

  // It shows the planner's route, for this client and the occupation that they chose.
  claim if result is some(plan) and aim_of(saved, db) is some(aim) {
    saved.goal == plan.occupation.id
      and plan.route.shows(
        planner.plan(courses, aim.requirements, learners.of(db, courses, saved, today)),
        today,
      )
      and promises.are_kept(plan.route, db, saved, aim.requirements, today)
  }

  // A requirement is marked as missing just when they hold neither it nor an equivalent.
  claim if result is some(plan) {
    every it in plan.requirements { (it.cover is :missing) == promises.lacks(saved, it.id, db) }
  }

  // Each of their places is on the route, or else is listed as one that it doesn't use.
  claim if result is some(plan) { saved.bookings.all(it => plan.has_place_on(it.course_id)) }

  // The coach is offered each result that's due, whether or not the route uses its booking.
  claim if result is some(plan) { plan.due_results == results.due(db, saved, today) }

  // They're warned of each place that clashes, whether or not the route uses it.
  claim if result is some(plan) { promises.warns_of_each_clash(plan.clashes, db, saved) }

  // What's left is the budget, less what's been spent, the fees of the courses that are shown and
  // those of their other places.
  claim if result is some(plan) {
    plan.budget == saved.profile.budget
      and plan.spent == saved.profile.spent
      and plan.other_fees
        == promises.other_fees(promises.charges_of_legs(plan.route.legs), saved, db, today)
      and plan.budget_left
        == plan.budget - plan.spent - plan.route.legs.sum(leg => leg.fee) - plan.other_fees
  }

  // Nobody is told that the fees fit if they couldn't then pay for a place that they've booked.
  // Only one that's still to come can be swapped for the session that the route has instead.
  claim if result is some(plan) and plan.budget_left >= 0 {
    every booking in saved.bookings {
      plan.route.legs.any(leg => {
        leg.id == booking.course_id and (leg.stage is not :open or today < booking.start)
      }) or plan.spent + plan.route.fees + promises.agreed_fee(booking, db) <= plan.budget
    }
  }

  id = try saved.goal
  occupation = try db.occupations.get(id)
  learner = learners.of(db, courses, saved, today)
  route = planner.plan(courses, occupation.requirements, learner)
  shown = Itinerary(route, learner, today)
  proof promises.follow_from_planner(shown, db, courses, saved, occupation.requirements, today)
  prove every step in route.steps {
    if step.is_booked {
      shown.legs.any(leg => leg.id == step.course.id and leg.stage is not :open)
    }
  }

  proof promises.same_cover(shown, route, today)
  balance = budget.after(route, db, saved, today)
  Plan {
    occupation: Entry { id, name: occupation.name },
    requirements: occupation.requirements.filter_map(it => requirement(db, it, learner.held)),
    route: shown,
    unused_bookings: saved.bookings.filter_map(booking => as_unused(db, booking, route, today)),
    due_results: results.due(db, saved, today),
    clashes: clashes_of(db, saved),
    budget: saved.profile.budget,
    spent: saved.profile.spent,
    other_fees: balance.other_fees,
    budget_left: balance.left,
  }
}

// There's nothing to be done about a place that has its result, so those are left out.
pub fn clashes_of(db: State, saved: Client) -> List<Clash> {
  claim promises.warns_of_each_clash(result, db, saved)

  diary = places.diary(db, saved, saved.bookings)
  proof promises.follow_from_diary(diary, saved.bookings, db, saved)
  diary.clashes()
}

fn requirement(db: State, id: Text, held: [Text]) -> Requirement? {
  claim if result is some(it) {
    it.id == id
      and db.qualifications.row(id) is some(details)
      and (it.cover is :missing)
        == held.all(other => other != id and not details.equivalents.has(other))
  }

  details = try db.qualifications.get(id)
  cover: Cover = if held.has(id) {
    :held
  } else if details.equivalents.first_where(it => held.has(it)) is some(other_id) {
    :equivalent((try lookup.qualification_or_credential(db, other_id)).name)
  } else {
    :missing
  }

  Requirement { id, name: details.name, cover }
}

fn as_unused(db: State, booking: Booking, route: Route, today: Date) -> UnusedBooking? {
  reason: Reason = match route.steps.first_where(step => step.course.id == booking.course_id) {
    none => :not_needed
    some(step) if step.is_booked => return none
    some(_) => :too_early
  }

  UnusedBooking(db, booking, reason, today)
}

fn UnusedBooking.new(db: State, booking: Booking, reason: Reason, today: Date) -> UnusedBooking {
  UnusedBooking {
    course_id: booking.course_id,
    name: booking.name,
    start: booking.start,
    has_begun: booking.start <= today,
    fee: places.terms(db, booking)?.fee,
    reason,
  }
}

// ## What the claims mean

pub spec fn Goal.has_place_on(self, course_id: Str) -> Bool {
  match self {
    :undecided => false
    :removed(unused, _, _) => unused.any(it => it.course_id == course_id)
    :planned(plan) => plan.has_place_on(course_id)
  }
}

pub spec fn Goal.due_results(self) -> List<DueResult> {
  match self {
    :undecided => []
    :removed(_, due, _) => due
    :planned(plan) => plan.due_results
  }
}

pub spec fn Goal.clashes(self) -> List<Clash> {
  match self {
    :undecided => []
    :removed(_, _, clashes) => clashes
    :planned(plan) => plan.clashes
  }
}

spec fn Plan.has_place_on(self, course_id: Str) -> Bool {
  @route.legs.any(leg => leg.id == course_id and leg.stage is not :open)
    or @unused_bookings.any(it => it.course_id == course_id)
}

pub spec fn aim_of(saved: Client, db: State) -> Occupation? { db.occupations.row(try saved.goal) }
