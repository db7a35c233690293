// A line about each of a coach's clients.
import fields
import time { Date }
import server/backend { Now, ServerZone, User }
import ./access
import ./calendar
import ./catalogue { Money }
import ./client { Client }
import ./client_plan { Plan }
import ./itinerary { Stage }
import ./lookup
import ./state { State }

// The fields from `occupation` on are blank if the client has no route.
pub data Case {
  key id: Text,
  name: Text,
  background: Text,
  is_occupation_removed: Bool,
  has_unused_booking: Bool,
  has_clash: Bool,
  occupation: Text = "",
  course_count: Int = 0,
  next_course: Text = "",
  next_start: Date? = none,
  next_stage: Stage = :open,
  has_place_in_doubt: Bool = false,
  end: Date? = none,
  may_not_be_quickest: Bool = false,
  budget_left: Money? = none,
}

pub Case is fields.Fields

spec fn Case.sums_up(self, plan: Plan?) -> Bool {
  @course_count == (plan?.route.legs.size else 0)
    and @end == plan?.route.end
    and @may_not_be_quickest == (plan is some(found) and found.route.may_not_be_quickest)
    and @budget_left == plan?.budget_left
    and @has_place_in_doubt == (plan is some(it) and it.route.legs.any(leg => leg.is_in_doubt))
}

export query list(user: User, db: State, now: Now, zone: ServerZone) -> List<Case> {
  // Each line is about one of the user's own clients, and agrees with that client's own screen.
  claim if succeeds {
    every case in result {
      access.own_client(db, user, case.id) returns saved
        and case.sums_up(
          client_plan.plan_for(db, lookup.courses(db), saved, calendar.today(now, zone))
        )
        and case.has_clash == not client_plan.clashes_of(db, saved).is_empty()
        and case.is_occupation_removed
          == (saved.goal is not none and client_plan.aim_of(saved, db) is none)
    }
  }

  // No client is left out.
  claim succeeds and every id: Text {
    if db.clients.row(id)?.owner == user.id { result.any(case => case.id == id) }
  }

  (courses, today) = (lookup.courses(db), calendar.today(now, zone))
  access.own_client_ids(db, user).map(id => {
    saved = access.own_client(db, user, id)
    has_clash = not client_plan.clashes_of(db, saved).is_empty()
    chosen = client_plan.plan_for(db, courses, saved, today)
    prove (chosen is none) == (client_plan.aim_of(saved, db) is none)
    Case(id, saved, chosen, has_clash)
  })
}

fn Case.new(id: Str, saved: Client, chosen: Plan?, has_clash: Bool) -> Case {
  claim result.id == id and result.sums_up(chosen) and result.has_clash == has_clash
  claim result.is_occupation_removed == (saved.goal is not none and chosen is none)

  unplanned = Case {
    id,
    name: saved.profile.name,
    background: saved.profile.background,
    is_occupation_removed: saved.goal is not none and chosen is none,
    has_unused_booking: not saved.bookings.is_empty(),
    has_clash,
  }

  plan = chosen else return unplanned

  // A short course may end while an earlier one is still under way.
  next = plan.route.legs.first_where(leg => leg.stage is :ended) else plan.route.legs.first()
  Case {
    ..unplanned,
    occupation: plan.occupation.name,
    course_count: plan.route.legs.size,
    next_course: next?.name else "",
    next_start: next?.session?.start,
    next_stage: next?.stage else :open,
    has_unused_booking: not plan.unused_bookings.is_empty(),
    has_place_in_doubt: plan.route.legs.any(leg => leg.is_in_doubt),
    end: plan.route.end,
    may_not_be_quickest: plan.route.may_not_be_quickest,
    budget_left: plan.budget_left,
  }
}
