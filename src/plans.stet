// A client's route to each occupation. Routes aren't saved, but are worked out whenever they're
// asked for, so they always follow today's date and today's catalogue.
import fields
import time { Date }
import server/backend { Now, ServerZone, User }
import server/private_rows { Private }
import ./access
import ./calendar
import ./catalogue { Money }
import ./lookup
import ./occupations
import ./planner
import ./state { State }

// What it would take for a client to reach one occupation.
pub data Prospect {
  key id: Text,
  occupation: Text,
  course_count: Int,
  end: Date?,
  fees: Money,
  budget_left: Money,
  is_chosen: Bool,
}

pub Prospect is fields.Fields

// Those that the client could reach soonest come first.
export query prospects(
  user: User,
  db: State,
  now: Now,
  zone: ServerZone,
  id: Text,
) -> List<Prospect> {
  saved = access.own_client(db, user, id)
  (courses, learner) = (lookup.courses(db), saved.as_learner(calendar.today(now, zone)))
  found = db.occupations.all().to_list().map(((occupation_id, occupation)) => {
    route = planner.plan(courses, occupation.requirements, learner)
    Prospect {
      id: occupation_id,
      occupation: occupation.name,
      course_count: route.steps.size,
      end: route.end(),
      fees: route.fees,
      budget_left: saved.budget_left_after(route.fees),
      is_chosen: saved.goal == occupation_id,
    }
  })

  found.sorted_by(it => (it.course_count > 0, calendar.sort_key(it.end), it.fees.units))
}

export mutation choose(user: User, edit db: State, id: Text, occupation_id: Text) {
  var saved = access.own_client(db, user, id)
  _ = occupations.find(db, occupation_id)
  saved.goal = occupation_id
  db.clients.put(id, Private(user.id, saved))
}
