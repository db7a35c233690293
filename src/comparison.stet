// Compares all of the occupations for one client.
import fields
import time { Date }
import ./budget
import ./calendar
import ./catalogue { Money }
import ./client { Client }
import ./learners
import ./lookup
import ./planner { Route }
import ./promises
import ./state { State }

// What it would take for a client to reach one occupation.
pub data Prospect {
  key id: Text,
  occupation: Text,
  course_count: Int,
  end: Date?,
  may_not_be_quickest: Bool,
  fees: Money,
  other_fees: Money,
  budget_left: Money,
  is_chosen: Bool,
}

pub Prospect is fields.Fields

// Those that the client could reach soonest come first.
pub fn of(db: State, saved: Client, today: Date) -> List<Prospect> {
  courses = lookup.courses(db)
  learner = learners.of(db, courses, saved, today)
  found = db.occupations.all().to_list().map(((occupation_id, occupation)) => {
    route = planner.plan(courses, occupation.requirements, learner)
    balance = budget.after(route, db, saved, today)
    Prospect {
      id: occupation_id,
      occupation: occupation.name,
      course_count: route.steps.size,
      end: route.end(),
      may_not_be_quickest: route.may_not_be_quickest,
      fees: route.fees,
      other_fees: balance.other_fees,
      budget_left: balance.left,
      is_chosen: saved.goal == occupation_id,
    }
  })

  found.sorted_by(it => (it.course_count > 0, calendar.sort_key(it.end), it.fees.units))
}

// ## What the claims mean

pub spec fn Prospect.sums_up(self, route: Route, saved: Client, db: State, today: Date) -> Bool {
  @course_count == route.steps.size
    and @end == route.end()
    and @may_not_be_quickest == route.may_not_be_quickest
    and @fees == route.fees
    and @other_fees == promises.other_fees(promises.charges_of_steps(route.steps), saved, db, today)
    and saved.profile.spent + @fees + @other_fees + @budget_left == saved.profile.budget
}
