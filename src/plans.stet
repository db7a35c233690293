// What a coach can ask about a client's routes, and their choice of an occupation. Routes aren't
// saved, so they always follow today's date and today's catalogue.
import server/backend { Now, ServerZone, User }
import server/private_rows { Private }
import ./access
import ./calendar
import ./client { Client }
import ./client_plan { Goal }
import ./comparison { Prospect }
import ./learners
import ./lookup
import ./occupations
import ./planner
import ./promises
import ./results
import ./state { State }

export query goal(user: User, db: State, now: Now, zone: ServerZone, id: Text) -> Goal {
  claim succeeds == (access.own_client(db, user, id) returns _)
  claim if succeeds and access.own_client(db, user, id) returns client {
    match result {
      :undecided => client.goal is none
      :removed(_, _, _) => client.goal is not none and client_plan.aim_of(client, db) is none
      :planned(plan) =>
        client_plan.plan_for(db, lookup.courses(db), client, calendar.today(now, zone)) == plan
    }
  }

  // Whatever has become of the catalogue, the coach is sent each place, each result that's due and
  // each clash. A client who has never had an occupation has had no route to book from.
  claim if succeeds and access.own_client(db, user, id) returns client and client.goal is not none {
    client.bookings.all(booking => result.has_place_on(booking.course_id))
      and result.due_results() == results.due(db, client, calendar.today(now, zone))
      and promises.warns_of_each_clash(result.clashes(), db, client)
  }

  client_plan.goal_of(db, access.own_client(db, user, id), calendar.today(now, zone))
}

export query prospects(
  user: User,
  db: State,
  now: Now,
  zone: ServerZone,
  id: Text,
) -> List<Prospect> {
  // Each occupation has one row, which sums up the route that choosing it would give.
  claim if succeeds {
    is_permutation(result.map(row => row.id), db.occupations.entries().map(entry => entry.0))
  }

  claim if succeeds and access.own_client(db, user, id) returns client {
    every row in result {
      db.occupations.row(row.id) is some(aim)
        and row.sums_up(
          planner.plan(
            lookup.courses(db),
            aim.requirements,
            learners.of(db, lookup.courses(db), client, calendar.today(now, zone)),
          ),
          client,
          db,
          calendar.today(now, zone),
        )
    }
  }

  comparison.of(db, access.own_client(db, user, id), calendar.today(now, zone))
}

export mutation choose(user: User, edit db: State, id: Text, occupation_id: Text) {
  claim if succeeds { db.clients.differs_only_at((old db).clients, id) }
  claim if succeeds { db.coach_of(id) == user.id }
  claim if succeeds {
    (old db).client(id) is some(before)
      and db.client(id) == Client { ..before, goal: occupation_id }
  }

  var saved = access.own_client(db, user, id)
  _ = occupations.find(db, occupation_id)
  saved.goal = occupation_id
  db.clients.put(id, Private(user.id, saved))
}
