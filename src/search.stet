// Chooses which course goes first where two can't be taken at once. It only suggests an order:
// planner.stet dates the courses, and keeps its promises whatever the order is.
//
// A day here is a day number, and a course is known by its position. A rival is an exclusive course
// that's unbooked, or whose place is ignored.

// Up to this many rivals have every order tried, which is 5,040 of them at most.
const max_rivals = 7

// How much more work may go into showing that no way with more rivals is better.
const max_spare_turns = 5_040

// Later than any date.
const no_day = 1 << 40

pub data Span { first: Int, last: Int }

pub data Candidate {
  name_key: Text,
  needs: List<Int>,      // These all come before it in the list.
  place: Span?,          // It's followed if the prerequisites end in time.
  sessions: List<Span>,  // in order, without those that clash with time away or a place
  is_exclusive: Bool,    // Two of these can't share a day, unless they're booked.
}

// `starts` has each course's first day, or a later day than any if it has no date.
pub data Choice { starts: List<Int>, may_not_be_quickest: Bool }

pub fn choose(courses: [Candidate]) -> Choice {
  var search = Search {}
  search.try_every_order(courses, Way(courses))

  // A way that was passed over may still be better, if it keeps places that the best one ignores.
  if search.best is not none and search.has_passed_over {
    search = Search { best: search.best, spare_turns: max_spare_turns }
    search.try_every_order(courses, Way(courses))
  }

  if search.best is some(way) and not search.has_passed_over {
    return Choice { starts: way.starts(), may_not_be_quickest: false }
  }

  (plain, had_choice) = take_soonest(courses, List.filled(courses.size, no_day))
  (careful, _) = take_soonest(courses, deadlines(courses))
  var way = if careful.beats(plain, courses) { careful } else { plain }
  if search.best is some(found) and found.beats(way, courses) { way = found }
  Choice { starts: way.starts(), may_not_be_quickest: had_choice }
}

// A way with too many rivals is passed over, once there are no spare turns to give it.
type Search {
  best: Way? = none,
  scores: Map<Outlook, Score> = Map(),  // the best with which each outlook has been tried
  spare_turns: Int = 0,
  has_passed_over: Bool = false,
}

// allow(may-not-terminate): Each call dates one of seven rivals, or else uses up a spare turn.
fn Search.try_every_order(edit self, courses: [Candidate], take way: Way) {
  turns = way.next_turns(courses)

  // A score only gets worse as more courses are settled.
  if @best is some(leader) and leader.score() < way.score() { return }
  if way.rival_count > max_rivals {
    if @spare_turns == 0 {
      @has_passed_over = true
      return
    }

    @spare_turns -= 1
  }

  if turns.is_empty() {
    if @best is not some(leader) or way.beats(leader, courses) { @best = way }
    return
  }

  // Turns are tried by start and then by name, so an earlier way also wins a tie with this one.
  outlook = way.outlook(courses)
  if @scores.get(outlook) is some(earlier) and earlier <= way.score() { return }
  @scores[outlook] = way.score()
  for turn in turns.sorted_by(it => (it.span.first, courses[it.course].name_key[..])) {
    var next = copy way
    next.give(turn)
    @try_every_order(courses, next)
  }
}

// The simpler rule, for long routes. It also says whether it ever had to choose.
fn take_soonest(courses: [Candidate], due_by: [Int]) -> (Way, Bool) {
  var way = Way(courses), had_choice = false
  loop {
    turns = way.next_turns(courses)
    if turns.size > 1 { had_choice = true }
    turn = turns.min_by(it => (due_by[it.course], it.span.last, courses[it.course].name_key[..]))
      else return (way, had_choice)

    way.give(turn)
  }
}

// For each course, the first day of the earliest place that waits for it, however indirectly.
fn deadlines(courses: [Candidate]) -> List<Int> {
  var days = List.filled(courses.size, no_day)
  for i, course in reverse courses {
    day = min(days[i], course.place?.first else no_day)
    for needed in course.needs { days[needed] = min(days[needed], day) }
  }

  days
}

// A course is ready once its prerequisites are settled, if it then has no place to follow.
type Slot = waiting | ready(from: Int) | dated(Span) | undated

// A way to date the route, which is built from its first exclusive course to its last.
type Way {
  slots: List<Slot>,
  rival_count: Int,
  ignored_count: Int = 0,
  undated_count: Int = 0,
  last_day: Int = -no_day,
  free_from: Int = -no_day,  // the day after the last exclusive course that has had its turn
}

// An exclusive course that could come next.
type Turn { course: Int, span: Span }

fn Way.new(courses: [Candidate]) -> Way {
  Way {
    slots: List.filled(courses.size, Slot.waiting),
    rival_count: courses.count(course => course.is_exclusive and course.place is none),
  }
}

// Settles each course about which there's no choice, and returns the choices.
fn Way.next_turns(edit self, courses: [Candidate]) -> List<Turn> {
  var turns = List<Turn>()
  for i, course in courses {
    if @slots[i] is :waiting and @day_after(course.needs) is some(day) {
      if course.place is some(place) and day <= place.first {
        @date(i, place)
      } else {
        if course.place is not none {
          @ignored_count += 1
          if course.is_exclusive { @rival_count += 1 }
        }

        @slots[i] = :ready(day)
      }
    }

    :ready(ready_from) = @slots[i] else continue
    from = if course.is_exclusive { max(ready_from, @free_from) } else { ready_from }
    match course.sessions.get(course.sessions.partition_point(span => span.first < from)) {
      some(span) if course.is_exclusive => turns.push(Turn { course: i, span })
      some(span) => @date(i, span)
      none => {
        @slots[i] = :undated
        @undated_count += 1
      }
    }
  }

  // A course can't come next if another could be over before it starts.
  if turns.min_by(turn => turn.span.last)?.span.last is some(soonest_end) {
    turns.retain(turn => turn.span.first <= soonest_end)
  }

  turns
}

// The day after all of these courses have ended. Returns none if one of them isn't settled yet.
fn Way.day_after(self, needs: [Int]) -> Int? {
  var day = -no_day
  for needed in needs { day = max(day, try @slots[needed].day_after()) }

  day
}

// Returns none if it isn't settled yet.
table Slot.day_after(self) -> Int? {
  :dated(span) => span.last + 1
  :undated     => no_day
  else         => none
}

// Each course that isn't settled, and a day before which it can't start. That's all that the rest
// of a way depends on, so two ways with the same outlook can be finished in just the same ways.
type Outlook = List<(Int, Int)>

fn Way.outlook(self, courses: [Candidate]) -> Outlook {
  var outlook = Outlook()
  for i, course in courses {
    if @slots[i].day_after() is not none { continue }

    // It's a rival or waits for one, so it follows the last to have had its turn.
    var from = @free_from
    for needed in course.needs { from = max(from, @slots[needed].day_after() else from) }

    outlook.push((i, from))
  }

  outlook
}

fn Way.give(edit self, turn: Turn) {
  @date(turn.course, turn.span)
  @free_from = turn.span.last + 1
}

fn Way.date(edit self, course: Int, span: Span) {
  @slots[course] = :dated(span)
  @last_day = max(@last_day, span.last)
}

fn Slot.start(self) -> Int {
  if self is :dated(span) { span.first } else { no_day }
}

fn Way.starts(self) -> List<Int> { @slots.map(slot => slot.start()) }

type Score = (Int, Int, Int)

fn Way.score(self) -> Score { (@ignored_count, @undated_count, @last_day) }

fn Way.beats(self, other: Way, courses: [Candidate]) -> Bool {
  if @score() != other.score() { return @score() < other.score() }

  // Their lists by start and name first differ at the earliest entry that's in only one of them.
  var earliest = (no_day, ""[..]), is_ours = false
  for i, course in courses {
    (ours, theirs) = (@slots[i].start(), other.slots[i].start())
    entry = (min(ours, theirs), course.name_key[..])
    if ours != theirs and entry < earliest { (earliest, is_ours) = (entry, ours < theirs) }
  }

  is_ours
}
