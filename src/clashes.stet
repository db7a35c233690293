// What keeps someone from attending a session: their time away, or another session.
import ./catalogue { Pace, Session }

// The days that one course takes up.
pub data Sitting { course_id: Text, name: Text, pace: Pace, session: Session }

// Something that a session clashes with. A course is one that's planned but isn't booked.
pub type Obstacle = time_away(days: Session) | place(name: Text, days: Session) | course(name: Text)

// What a route has to be planned around. It has no reasons for time away, so nor can a route.
pub data Diary {
  away: List<Session> = [],
  places: List<Sitting> = [],
  is_one_at_a_time: Bool = false,
}

// Two sessions can share a day unless this is true of both.
pub fn Diary.is_exclusive(self, pace: Pace) -> Bool { @is_one_at_a_time or pace is :full_time }

pub fn Diary.has_room_for(self, course_id: Str, pace: Pace, session: Session) -> Bool {
  claim result == @is_clear(course_id, pace, session)

  not @is_away_for(session) and not @places.any(it => @is_blocked_by(it, course_id, pace, session))
}

// All that leaves no room for this session.
pub fn Diary.obstacles(self, course_id: Str, pace: Pace, session: Session) -> List<Obstacle> {
  claim result.is_empty() == @is_clear(course_id, pace, session)

  // A day or two in the middle is only in the way if too many are missed in all.
  misses_too_many = @misses_over_a_tenth_of(session)
  away =
    @away.filter(it => has_an_end_of(it, session) or (misses_too_many and it.overlaps(session)))
  places = @places.filter(it => @is_blocked_by(it, course_id, pace, session))
  away.map(it => Obstacle.time_away(it)) + places.map(it => Obstacle.place(it.name, it.session))
}

// A place that clashes with time away or with other places.
pub data Clash { key course_id: Text, name: Text, session: Session, obstacles: List<Obstacle> }

pub fn Diary.clashes(self) -> List<Clash> {
  claim every id: Text {
    result.any(it => it.course_id == id)
      == @places.any(it => it.course_id == id and not @is_clear(id, it.pace, it.session))
  }

  all = @places.map(it => Clash {
    course_id: it.course_id,
    name: it.name,
    session: it.session,
    obstacles: @obstacles(it.course_id, it.pace, it.session),
  })

  all.filter(it => not it.obstacles.is_empty())
}

fn Diary.is_blocked_by(self, place: Sitting, course_id: Str, pace: Pace, session: Session) -> Bool {
  @is_exclusive(pace)
    and @is_exclusive(place.pace)
    and session.overlaps(place.session)
    and place.course_id != course_id
}

fn Diary.is_away_for(self, session: Session) -> Bool {
  claim result == clashes_with_time_away(session, @away)

  @away.any(it => has_an_end_of(it, session)) or @misses_over_a_tenth_of(session)
}

fn has_an_end_of(away: Session, session: Session) -> Bool {
  away.start <= session.start <= away.end or away.start <= session.end <= away.end
}

fn Diary.misses_over_a_tenth_of(self, session: Session) -> Bool {
  claim result == misses_too_many_days(session, @away)
  claim if result { @away.any(it => it.overlaps(session)) }

  (first, after) = (session.start.day_number(), session.end.day_number() + 1)
  times = @away.filter(it => it.overlaps(session)).sorted_by(it => it.start.day_number())
  prove every day in first..after { is_away_on(day, @away) == is_away_on(day, times) }

  // The days before `next` have been counted, so one that's in two times away only counts once.
  var missed = 0, next: Int = first
  for done, away in times {
    invariant first <= next <= after and missed == days_away(first, next, @away)
    invariant every i in 0..done { next == after or times[i].end.day_number() < next }

    (from, until) = (max(next, away.start.day_number()), min(after, away.end.day_number() + 1))
    if from < until {
      prove every day in next..from { not is_away_on(day, times) }
      proof count_run(first, next, from, @away, false)
      proof count_run(first, from, until, @away, true)
      missed += until - from
      next = until
    }
  }

  proof count_run(first, next, after, @away, false)
  missed * 10 > after - first
}

// ## What the claims mean
// These are written apart from the code above, so that one slip can't change both.

// A place never counts against its own course.
pub spec fn Diary.is_clear(self, course_id: Str, pace: Pace, session: Session) -> Bool {
  not clashes_with_time_away(session, @away) and every place in @places {
    place.course_id == course_id
      or not clash(session, pace, place.session, place.pace, @is_one_at_a_time)
  }
}

pub spec fn clash(
  first: Session,
  first_pace: Pace,
  second: Session,
  second_pace: Pace,
  is_one_at_a_time: Bool,
) -> Bool {
  not (first.end < second.start or second.end < first.start)
    and (is_one_at_a_time or (first_pace is :full_time and second_pace is :full_time))
}

pub spec fn clashes_with_time_away(session: Session, away: [Session]) -> Bool {
  is_away_on(session.start.day_number(), away)
    or is_away_on(session.end.day_number(), away)
    or misses_too_many_days(session, away)
}

spec fn misses_too_many_days(session: Session, away: [Session]) -> Bool {
  (first, last) = (session.start.day_number(), session.end.day_number())
  days_away(first, last + 1, away) * 10 > last + 1 - first
}

spec fn days_away(from: Int, until: Int, away: [Session]) -> Int {
  range_list(from, until).count(day => is_away_on(day, away))
}

spec fn is_away_on(day: Int, away: [Session]) -> Bool {
  any it in away { it.start.day_number() <= day <= it.end.day_number() }
}

// A run of days that are all alike adds its whole length to the count, or else nothing.
proof fn count_run(first: Int, from: Int, until: Int, away: [Session], is_away: Bool) {
  require first <= from <= until, every day in from..until { is_away_on(day, away) == is_away }
  claim days_away(first, until, away)
    == days_away(first, from, away) + (if is_away { until - from } else { 0 })
  decreases until - from

  if from < until {
    count_run(first, from, until - 1, away, is_away)
    range_list_join(first, until - 1, until)
  }
}
