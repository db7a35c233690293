// What has to hold whatever a coach and a researcher do, in any order. Each history comes from a
// seed, since generated steps would seldom book a course and then reach its result.
import calls { Seen }
import random { Rng }
import time { Date }
import server/scenarios { wait }
import ../../bookings
import ../../caseload
import ../../catalogue { Money, Pace }
import ../../holdings
import ../../itinerary { Leg }
import ../../main { play }
import ../../plans
import ../../results { DueResult }
import ../../support/office { Office }

with scenarios

// The coach's own note of a place that they've booked, which stays once it has its result.
data Receipt { course_id: Text, start: Date, fee: Money }

// A course only ever needs those that come before it.
const courses: List<Text> = ["Course 0", "Course 1", "Course 2", "Course 3"]

type History { office: Office, rng: Rng, receipts: List<Receipt> = [] }

type Event = book | remove_place | hold | drop | need | accept | reprice | choose | next_day

fn History.new(seed: u32) -> History {
  office = Office()
  var rng = random.new(seed)
  for n, name in courses {
    starts = List.filled_by(30, i => i - 5).filter(_ => rng.below(3) > 0)
    needs = courses[..n].filter(_ => rng.below(2) == 0)
    pace: Pace = if rng.below(3) == 0 { :full_time } else { :part_time }
    fee = Money.units(100 + 1000 * n)
    office.add_course(name, fee, 1 + rng.below(5), starts, needs, pace)
  }

  office.add_job("Last", [courses[3]])
  office.aim_for("All", courses)
  History { office, rng }
}

fn History.advance(edit self) {
  (ann, amal) = (copy @office.ann, copy @office.amal)
  (at, other) = (@rng.below(4), @rng.below(4))
  (course, id, plan) = (courses[at], @office.id(courses[at]), @office.plan())
  match if @rng.below(3) == 0 { Event.book } else { Event.all[@rng.below(Event.all.size)] } {
    :book => if plan.route.legs.first_where(it => it.id == id) is some(leg) {
      @try_to_book(leg, other % 2, plan.route.today)
    }
    :remove_place => if @receipts.find_last_where(it => it.course_id == id) is some(last) {
      removing = Server.bookings.cancel(amal, id, @receipts[last].start)
      if ann.post_call(removing).status() == 200 { _ = @receipts.remove(last) }
    }
    :hold => @office.hold(course)
    :drop => ann.send(Server.holdings.remove(amal, id))
    :need => @office.set_needs(course, courses[..min(at, other)])
    :accept => if other != at { @office.set_equivalents(course, [courses[other]]) }
    :reprice => @office.change(course, it => it.fee += 1)
    :choose => @office.choose(["Last", "All"][other % 2])
    :next_day => wait(24h)
  }
}

// The new place takes over from one that's still to come.
fn History.try_to_book(edit self, leg: Leg, choice: Int, today: Date) {
  start = (leg.bookable.get(choice) else return).session.start
  if @office.ann.post_call(Server.bookings.book(@office.amal, leg.id, start)).status() == 200 {
    @receipts.retain(it => it.course_id != leg.id or it.start <= today)
    @receipts.push(Receipt { course_id: leg.id, start, fee: leg.fee })
  }
}

// Half of the time, a result is left until later.
fn History.next_result(edit self) -> DueResult? {
  if @rng.below(2) == 0 { @office.plan().due_results.first() } else { none }
}

fn History.record(edit self, due: DueResult) {
  @office.ann.send(Server.bookings.record_result(@office.amal, Seen.of(due), @rng.below(2) == 0))
}

test "a result for something that the client already holds moves no course and loses no place" (
  seed: u32,
) {
  set_time_limit(5m)
  play(() => {
    var history = History(seed)
    (ann, amal) = (copy history.office.ann, copy history.office.amal)
    for _ in 0..40 {
      history.advance()
      due = history.next_result() else continue
      is_held = ann.send(Server.holdings.list(amal)).any(it => it.id == due.course_id)
      before = history.office.plan().route.legs.map(leg => (leg.id, leg.session, leg.stage))
      history.record(due)
      if is_held {
        expect history.office.plan().route.legs.map(leg => (leg.id, leg.session, leg.stage))
          == before
      }
    }
  })
}

test "from a place's first day, every screen counts its fee just once, until it's removed" (
  seed: u32,
) {
  set_time_limit(5m)
  play(() => {
    var history = History(seed)
    (ann, amal) = (copy history.office.ann, copy history.office.amal)
    for _ in 0..40 {
      history.advance()
      if history.next_result() is some(due) { history.record(due) }

      plan = history.office.plan()
      unbooked = plan.route.legs.filter(leg => leg.stage is :open)
      owed = history.receipts.filter(it => {
        it.start <= plan.route.today or unbooked.all(leg => leg.id != it.course_id)
      })

      left = 700 - owed.sum(it => it.fee) - unbooked.sum(leg => leg.fee)
      expect plan.budget_left == left
      expect ann.send(Server.caseload.list())[0].budget_left == left
      expect ann.send(Server.plans.prospects(amal)).first_where(it => it.is_chosen)?.budget_left
        == left
    }
  })
}
