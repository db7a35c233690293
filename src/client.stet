// What a coach records about a client.
import json { Json }
import time { Date }
import ./catalogue { Amount, Day, Label, Money, Name, Notes, Pace, Session, Terms }
import ./clashes { Diary, Sitting }
import ./planner { Learner, Place }
import ./syllabus { Course, Syllabus }

// The part that the coach types into a form. No course is planned before `free_from`. `spent` is
// how much of the budget has gone, and rises whenever a course's result is recorded.
pub data Profile {
  name: Name,
  background: Label = "",
  contact: Label = "",
  budget: Amount,
  spent: Amount = 0,
  free_from: Day? = none,
  takes_one_at_a_time: Bool = false,
  notes: Notes = "",
}

pub Profile is Json

// A local qualification or a foreign credential. Its name is kept in case the researcher removes it
// from the catalogue. `passed_on` is the last day of the course, if a pass was recorded for it.
pub data Holding { id: Text, name: Text, passed_on: Date? = none }

fn Holding.meets(self, course: Course) -> Bool {
  @id == course.id or course.details.equivalents.has(@id)
}

// A place on a course. A client has at most one on each. `terms` and `pace` are the catalogue's
// when it was booked, and each is none if it was saved before bookings kept that. `ended_on` is its
// last day, once its result has been recorded. `was_held` says that they already held the
// qualification by then, so nothing waits for this session.
pub data Booking {
  course_id: Text,
  name: Text,
  start: Day,
  ended_on: Date? = none,
  terms: Terms? = none,
  pace: Pace? = none,
  was_held: Bool = false,
}

// The day that other courses have to wait for, once this place has its result.
fn Booking.awaited_day(self) -> Date? {
  if @was_held { none } else { @ended_on }
}

// If nothing says how long a place lasts, its first day is all that's known.
fn Booking.as_sitting(self, listed: Syllabus) -> Sitting {
  claim @takes_up(result, listed)

  details = listed.courses.first_where(it => it.id == @course_id)?.details
  terms = if @terms is none { details?.terms() } else { @terms }
  Sitting {
    course_id: @course_id,
    name: details?.name else @name,
    pace: @pace else details?.pace else :part_time,
    session: Session { start: @start, end: @ended_on else terms?.session(@start).end else @start },
  }
}

pub spec fn Booking.takes_up(self, sitting: Sitting, listed: Syllabus) -> Bool {
  details = listed.courses.first_where(it => it.id == @course_id)?.details
  terms = if @terms is none { details?.terms() } else { @terms }
  sitting.course_id == @course_id
    and sitting.pace == (@pace else details?.pace else :part_time)
    and sitting.session.start == @start
    and sitting.session.end == (@ended_on else terms?.session(@start).end else @start)
}

pub spec fn Booking.ends_before(self, day: Date, listed: Syllabus) -> Bool {
  any sitting: Sitting { @takes_up(sitting, listed) and sitting.session.end < day }
}

pub spec fn has_place(places: [Booking], course_id: Str, start: Date) -> Bool {
  any place in places { place.course_id == course_id and place.start == start }
}

// Days on which a client can't attend, including the first and the last.
pub data TimeAway { first: Day, last: Day, reason: Notes = "" } where first <= last

pub data Client {
  profile: Profile,
  holdings: List<Holding> = [],
  goal: Text? = none,  // the id of an occupation, which may have been removed since
  bookings: List<Booking> = [],
  taken: List<Booking> = [],  // the places whose results have been recorded, and so paid for
  times_away: List<TimeAway> = [],
}

pub fn Client.hold(edit self, holding: Holding) {
  if not @holdings.any(other => other.id == holding.id) { @holdings.push(holding) }
}

pub spec fn Client.finished_on(self, id: Text, end: Date) -> Bool {
  @taken.any(place => place.course_id == id and place.ended_on == end and not place.was_held)
    or @holdings.any(holding => holding.id == id and holding.passed_on == end)
}

pub fn Client.holds_equivalent_of(self, id: Str, listed: Syllabus) -> Bool {
  listed.courses.any(course => {
    course.id == id and @holdings.any(holding => course.details.equivalents.has(holding.id))
  })
}

// The last day of the latest session of this course that they took without holding it already.
fn Client.last_day_of(self, id: Text) -> Date? {
  claim if result is some(last) { @finished_on(id, last) }
  claim every end: Date {
    if @finished_on(id, end) { result is some(last) and end <= last }
  }

  sat = @taken.filter_map(place => if place.course_id == id { place.awaited_day() } else { none })
  passed = @holdings.filter_map(holding => if holding.id == id { holding.passed_on } else { none })
  (sat + passed).max()
}

// For someone who holds an equivalent of this course, the day on which they first had that, or had
// sat the course itself. Returns none if they took no course for one of those that they hold.
fn Client.first_met_on(self, course: Course, listed: Syllabus) -> Date? {
  proved require @holdings.any(it => course.details.equivalents.has(it.id))
  claim every day: Date {
    (result is some(end) and day <= end) == not @had_met_before(day, course, listed)
  }

  var ends = List<Date>()
  for done, holding in @holdings {
    invariant every day: Date {
      ends.any(end => end < day) == @holdings[..done].any(it => @meets_before(day, it, course))
    }

    invariant ends.is_empty() == not @holdings[..done].any(it => it.meets(course))

    if holding.meets(course) { ends.push(try @last_day_of(holding.id)) }
  }

  // Results can be recorded in any order, so the course's own may still be due.
  for done, place in @bookings {
    invariant every day: Date {
      ends.any(end => end < day)
        == (@holdings.any(it => @meets_before(day, it, course))
          or @bookings[..done].any(it => it.course_id == course.id and it.ends_before(day, listed)))
    }

    if place.course_id == course.id { ends.push(place.as_sitting(listed).session.end) }
  }

  ends.min()
}

pub spec fn Client.had_met_before(self, day: Date, course: Course, listed: Syllabus) -> Bool {
  @holdings.any(it => @meets_before(day, it, course))
    or @bookings.any(it => it.course_id == course.id and it.ends_before(day, listed))
}

pub spec fn Client.meets_before(self, day: Date, holding: Holding, course: Course) -> Bool {
  holding.meets(course) and every end: Date {
    if @finished_on(holding.id, end) { end < day }
  }
}

// The day on which they first met each course that they hold an equivalent of, if there was one.
fn Client.met_by_equivalents(self, listed: Syllabus) -> List<(Text, Date)> {
  claim every (id, _) in result { @holds_equivalent_of(id, listed) }
  claim every course in listed.courses {
    every day: Date {
      if @holds_equivalent_of(course.id, listed) {
        @had_met_before(day, course, listed)
          == result.all(((id, end)) => id != course.id or end < day)
      }
    }
  }

  var found = List<(Text, Date)>()
  for done, course in listed.courses {
    invariant every (id, _) in found {
      @holds_equivalent_of(id, listed) and listed.courses[..done].any(it => it.id == id)
    }

    invariant every other in listed.courses[..done] {
      every day: Date {
        if @holdings.any(it => other.details.equivalents.has(it.id)) {
          @had_met_before(day, other, listed)
            == found.all(((id, end)) => id != other.id or end < day)
        }
      }
    }

    if @holdings.any(it => course.details.equivalents.has(it.id))
        and @first_met_on(course, listed) is some(end) {
      found.push((course.id, end))
    }
  }

  found
}

pub fn Client.diary_with(self, places: [Booking], listed: Syllabus) -> Diary {
  claim @has_diary(result, places, listed)

  Diary {
    away: @times_away.map(it => Session { start: it.first, end: it.last }),
    places: places.map(place => place.as_sitting(listed)),
    is_one_at_a_time: @profile.takes_one_at_a_time,
  }
}

pub spec fn Client.has_diary(self, diary: Diary, places: [Booking], listed: Syllabus) -> Bool {
  diary.away == @times_away.map(it => Session { start: it.first, end: it.last })
    and diary.is_one_at_a_time == @profile.takes_one_at_a_time
    and diary.places.size == places.size
    and every i in 0..places.size { places[i].takes_up(diary.places[i], listed) }
}

pub fn Client.as_learner(self, listed: Syllabus, today: Date) -> Learner {
  // The planner is told of all that they hold, and of nothing else.
  claim every holding in @holdings { result.held.has(holding.id) }
  claim every id in result.held { @holdings.any(holding => holding.id == id) }

  // They're free from today, or from their own date if that's later.
  claim today <= result.free_from
  claim if @profile.free_from is some(day) { day <= result.free_from }
  claim result.free_from == today or (@profile.free_from is some(day) and result.free_from == day)

  // No booking, or session that they've taken, is lost or made up.
  claim every booking in @bookings { result.booked.has(booking.course_id) }
  claim every id, place in result.booked {
    any it in @bookings {
      it.course_id == id and place == Place { start: it.start, terms: it.terms, pace: it.pace }
    }
  }

  claim every place in @taken { result.taken.has((place.course_id, place.start)) }
  claim every (id, start) in result.taken { has_place(@taken, id, start) }

  // Nor is the last day of a course, unless they hold an equivalent.
  claim every id: Text {
    every end: Date {
      @holds_equivalent_of(id, listed) or result.finished.has((id, end)) == @finished_on(id, end)
    }
  }

  // Then others only wait until they first had one or the other.
  claim every course in listed.courses {
    every day: Date {
      if @holds_equivalent_of(course.id, listed) {
        @had_met_before(day, course, listed)
          == result.finished.all(((id, end)) => id != course.id or end < day)
      }
    }
  }

  // All of their places take up days, including those that have their results.
  claim @has_diary(result.diary, @bookings + @taken, listed)

  // A pass from before sessions kept their last days is only known by its holding.
  last_days = @taken.filter_map(place => place.awaited_day().map(end => (place.course_id, end)))
    + @holdings.filter_map(holding => holding.passed_on.map(end => (holding.id, end)))

  free_from = if @profile.free_from is some(later) and later > today { later } else { today }
  Learner {
    held: @holdings.map(holding => holding.id),
    free_from,
    booked: Map.of(
      @bookings,
      it => (it.course_id, Place { start: it.start, terms: it.terms, pace: it.pace }),
    ),
    finished: last_days.filter(((id, _)) => not @holds_equivalent_of(id, listed))
      + @met_by_equivalents(listed),
    taken: @taken.map(place => (place.course_id, place.start)),
    diary: @diary_with(@bookings + @taken, listed),
  }
}

// This is negative if the fees don't fit.
pub fn Client.budget_left_after(self, fees: Money) -> Money {
  @profile.budget - @profile.spent - fees
}
