// A way to date a route, which search.stet builds by picking one course after another.
//
// A day here is a day number, and a course is known by its position. A rival is an exclusive course
// that's unbooked, or whose place is ignored. Only rivals have to be put in an order.

// Later than any date.
pub const no_day = 1 << 40

pub data Span { first: Int, last: Int }

pub data Candidate {
  name_key: Text,
  needs: List<Int>,      // These all come before it in the list.
  place: Span?,          // It's followed if the prerequisites end in time.
  sessions: List<Span>,  // in order, without those that clash with time away or a place
  is_exclusive: Bool,    // Two of these can't share a day, unless they're booked.
}

// A course is ready once its prerequisites are settled, if it then has no place to follow.
type Slot = waiting | ready(from: Int) | dated(Span) | undated

// A way to date the route, which is built from its first exclusive course to its last.
pub type Way {
  slots: List<Slot>,
  pub readonly rival_count: Int,
  ignored_count: Int = 0,
  undated_count: Int = 0,
  last_day: Int = -no_day,
  free_from: Int = -no_day,  // the day after the last exclusive course that was picked
}

// An exclusive course that could come next, and the session that it would have.
pub data Pick { course: Int, span: Span }

pub fn Way.new(courses: [Candidate]) -> Way {
  Way {
    slots: List.filled(courses.size, Slot.waiting),
    rival_count: courses.count(course => course.is_exclusive and course.place is none),
  }
}

// Settles each course about which there's no choice, and returns those that could come next.
pub fn Way.settle(edit self, courses: [Candidate]) -> List<Pick> {
  var picks = List<Pick>()
  for i, course in courses {
    if @slots[i] is :waiting and @day_after(course.needs) is some(day) {
      if course.place is some(place) and day <= place.first {
        @date(i, place)
      } else {
        if course.place is not none {
          @ignored_count += 1
          if course.is_exclusive { @rival_count += 1 }
        }

        @slots[i] = :ready(day)
      }
    }

    :ready(ready_from) = @slots[i] else continue
    from = if course.is_exclusive { max(ready_from, @free_from) } else { ready_from }
    match course.sessions.get(course.sessions.partition_point(span => span.first < from)) {
      some(span) if course.is_exclusive => picks.push(Pick { course: i, span })
      some(span) => @date(i, span)
      none => {
        @slots[i] = :undated
        @undated_count += 1
      }
    }
  }

  // A course can't come next if another could be over before it starts.
  if picks.min_by(pick => pick.span.last)?.span.last is some(soonest_end) {
    picks.retain(pick => pick.span.first <= soonest_end)
  }

  picks
}

// The day after all of these courses have ended. Returns none if one of them isn't settled yet.
fn Way.day_after(self, needs: [Int]) -> Int? {
  var day = -no_day
  for needed in needs { day = max(day, try @slots[needed].day_after()) }

  day
}

// Returns none if it isn't settled yet.
table Slot.day_after(self) -> Int? {
  :dated(span) => span.last + 1
  :undated     => no_day
  else         => none
}

// Each course that isn't settled, and a day before which it can't start. That's all that the rest
// of a way depends on, so two ways with the same outlook can be finished in just the same ways.
pub type Outlook = List<(Int, Int)>

pub fn Way.outlook(self, courses: [Candidate]) -> Outlook {
  var outlook = Outlook()
  for i, course in courses {
    if @slots[i].day_after() is not none { continue }

    // It's a rival or waits for one, so it follows the last that was picked.
    var from = @free_from
    for needed in course.needs { from = max(from, @slots[needed].day_after() else from) }

    outlook.push((i, from))
  }

  outlook
}

pub fn Way.add(edit self, pick: Pick) {
  @date(pick.course, pick.span)
  @free_from = pick.span.last + 1
}

fn Way.date(edit self, course: Int, span: Span) {
  @slots[course] = :dated(span)
  @last_day = max(@last_day, span.last)
}

fn Slot.start(self) -> Int {
  if self is :dated(span) { span.first } else { no_day }
}

// Each course's first day, or `no_day` if it has none.
pub fn Way.starts(self) -> List<Int> { @slots.map(slot => slot.start()) }

// Lower is better.
pub type Score = (Int, Int, Int)

pub fn Way.score(self) -> Score { (@ignored_count, @undated_count, @last_day) }

pub fn Way.beats(self, other: Way, courses: [Candidate]) -> Bool {
  if @score() != other.score() { return @score() < other.score() }

  // Their lists by start and name first differ at the earliest entry that's in only one of them.
  var earliest = (no_day, ""[..]), is_ours = false
  for i, course in courses {
    (ours, theirs) = (@slots[i].start(), other.slots[i].start())
    entry = (min(ours, theirs), course.name_key[..])
    if ours != theirs and entry < earliest { (earliest, is_ours) = (entry, ours < theirs) }
  }

  is_ours
}
