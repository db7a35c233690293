// Chooses which course goes first where two can't be taken at once. It only suggests an order:
// planner.stet dates the courses, and keeps its promises whatever the order is.
import ./ways { Candidate, Outlook, Score, Way, no_day }

// `starts` has each course's first day, or a later day than any if it has no date.
pub data Choice { starts: List<Int>, may_not_be_quickest: Bool }

// The search gives the answer unless it's cut short, and then the simpler rule gets a try too.
pub fn choose(courses: [Candidate]) -> Choice {
  match search(courses) {
    :best(way) => Choice { starts: way.starts(), may_not_be_quickest: false }
    :cut_short(best_so_far) => {
      (simple, had_choice) = follow_simpler_rule(courses)
      way = if best_so_far is some(found) and found.beats(simple, courses) { found } else { simple }

      // If the rule never had to choose, there was no other order to try.
      Choice { starts: way.starts(), may_not_be_quickest: had_choice }
    }
  }
}

// ## Trying every order

// Up to this many rivals have every order tried, which is 5,040 of them at most.
const max_rivals = 7

// How much work may go into showing that no way with more rivals is better.
const max_extra_steps = 5_040

// A search is cut short if it leaves out a way that has too many rivals, and might have been
// better.
type Finding = best(Way) | cut_short(best_so_far: Way?)

// An ignored place adds a rival, so one route can have ways on both sides of the limit. Those
// within it are tried first, since the best of them rules out most of the others.
fn search(courses: [Candidate]) -> Finding {
  match take try_orders(courses, to_beat: none, extra_steps: 0) {
    :cut_short(some(way)) => try_orders(courses, to_beat: way, extra_steps: max_extra_steps)
    finding => finding
  }
}

// `extra_steps` is how many steps it may take along ways that have too many rivals.
fn try_orders(courses: [Candidate], take to_beat: Way?, extra_steps: Int) -> Finding {
  var pass = Pass { best: to_beat, extra_steps }
  pass.extend(courses, Way(courses))
  match take pass.best {
    some(way) if not pass.is_cut_short => :best(way)
    best_so_far => :cut_short(best_so_far)
  }
}

type Pass {
  best: Way?,
  extra_steps: Int,
  scores: Map<Outlook, Score> = Map(),  // the best with which each outlook has been tried
  is_cut_short: Bool = false,
}

// allow(may-not-terminate): Each call dates one of seven rivals, or else uses up an extra step.
fn Pass.extend(edit self, courses: [Candidate], take way: Way) {
  picks = way.settle(courses)

  // A score only gets worse as more courses are settled.
  if @best is some(leader) and leader.score() < way.score() { return }
  if way.rival_count > max_rivals {
    if @extra_steps == 0 {
      @is_cut_short = true
      return
    }

    @extra_steps -= 1
  }

  if picks.is_empty() {
    if @best is not some(leader) or way.beats(leader, courses) { @best = way }
    return
  }

  // Picks are tried by start and then by name, so an earlier way also wins a tie with this one.
  outlook = way.outlook(courses)
  if @scores.get(outlook) is some(earlier) and earlier <= way.score() { return }
  @scores[outlook] = way.score()
  for pick in picks.sorted_by(it => (it.span.first, courses[it.course].name_key[..])) {
    var next = copy way
    next.add(pick)
    @extend(courses, next)
  }
}

// ## The simpler rule

// It's run with and without regard for the booked places, and the better way is kept. It also says
// whether it ever had to choose between courses.
fn follow_simpler_rule(courses: [Candidate]) -> (Way, Bool) {
  (plain, had_choice) = take_soonest(courses, List.filled(courses.size, no_day))
  (careful, _) = take_soonest(courses, deadlines(courses))
  if careful.beats(plain, courses) { (careful, had_choice) } else { (plain, had_choice) }
}

// Always picks the course that's due first, and then the one that would end soonest.
fn take_soonest(courses: [Candidate], due_by: [Int]) -> (Way, Bool) {
  var way = Way(courses), had_choice = false
  loop {
    picks = way.settle(courses)
    if picks.size > 1 { had_choice = true }
    pick = picks.min_by(it => (due_by[it.course], it.span.last, courses[it.course].name_key[..]))
      else return (way, had_choice)

    way.add(pick)
  }
}

// For each course, the first day of the earliest place that waits for it, however indirectly.
fn deadlines(courses: [Candidate]) -> List<Int> {
  var days = List.filled(courses.size, no_day)
  for i, course in reverse courses {
    day = min(days[i], course.place?.first else no_day)
    for needed in course.needs { days[needed] = min(days[needed], day) }
  }

  days
}
