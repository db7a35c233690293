// What has to hold whatever a coach and a researcher do, in any order. Each history comes from a
// seed, since generated steps would seldom book a course and then reach its result.
import calls { Seen }
import random { Rng }
import server/scenarios { wait }
import ../bookings
import ../holdings
import ../main { play }
import ../plans { Plan }
import ../sample { change_course }
import ./attending { add_job, day, plan_of }
import ./office { Office }
import ./places { add_course }
import ../catalogue

with scenarios

// A course only ever needs those that come before it.
type History { office: Office, rng: Rng, courses: List<Text>, jobs: List<Text> }

type Event = book | remove_place | hold | drop | need | accept | choose | next_day

fn History.new(seed: u32) -> History {
  office = Office()
  var rng = random.new(seed), courses = List<Text>()
  for n in 0..4 {
    starts = List.filled_by(30, i => day(i - 5)).filter(_ => rng.below(3) > 0)
    needs = courses.filter(_ => rng.below(2) == 0)
    pace: catalogue.Pace = if rng.below(3) == 0 { :full_time } else { :part_time }
    fee = catalogue.Money.units(100 + 1000 * n)
    courses.push(add_course(office.rita, "Course {n}", fee, 1 + rng.below(5), starts, needs, pace))
  }

  jobs: List<Text> = [add_job(office.rita, "Last", [courses[3]]), office.aim_for("All", courses)]
  History { office, rng, courses, jobs }
}

fn History.plan(self) -> Plan { plan_of(@office.ann, @office.amal) }

// Some of these are refused, as they would be from a screen that's out of date.
fn History.advance(edit self) {
  (ann, rita, amal) = (@office.ann, @office.rita, @office.amal)
  (at, other) = (@rng.below(4), @rng.below(4))
  (course, plan) = (@courses[at], @plan())
  leg = plan.route.legs.first_where(it => it.id == course)
  match if @rng.below(3) == 0 { Event.book } else { Event.all[@rng.below(Event.all.size)] } {
    :book => if leg?.bookable.get(other % 2) is some(offer) {
      _ = ann.post_call(Server.bookings.book(amal, course, offer.session.start))
    }
    :remove_place => if leg?.session is some(session) {
      _ = ann.post_call(Server.bookings.cancel(amal, course, session.start))
    }
    :hold => @office.hold(course)
    :drop => ann.send(Server.holdings.remove(amal, course))
    :need => change_course(rita, course, it => it.prerequisites = @courses[..min(at, other)])
    :accept => if other != at {
      change_course(rita, course, it => it.equivalents = [@courses[other]])
    }
    :choose => ann.send(Server.plans.choose(amal, @jobs[other % 2]))
    :next_day => wait(24h)
  }
}

test "a result for something that the client already holds moves no course and loses no place" (
  seed: u32,
) {
  set_time_limit(5m)
  play(() => {
    var history = History(seed)
    (ann, amal) = (copy history.office.ann, copy history.office.amal)
    for _ in 0..40 {
      history.advance()
      due = history.plan().due_results.first() else continue
      if history.rng.below(2) == 0 { continue }
      is_held = ann.send(Server.holdings.list(amal)).any(it => it.id == due.course_id)
      before = history.plan().route.legs.map(leg => (leg.id, leg.session, leg.stage))
      ann.send(Server.bookings.record_result(amal, Seen.of(due), history.rng.below(2) == 0))
      if is_held {
        expect history.plan().route.legs.map(leg => (leg.id, leg.session, leg.stage)) == before
      }
    }
  })
}
