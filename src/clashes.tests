import time { Date }

fn days(first: Int, last: Int) -> Session {
  day_0 = Date.of(2027, 3, 1) else never
  Session { start: day_0.plus_days(first) else never, end: day_0.plus_days(last) else never }
}

// Whether someone who is away on these days could take a course on days 10 to 39.
fn can_attend(away: [(Int, Int)]) -> Bool {
  diary = Diary { away: away.map(((first, last)) => days(first, last)) }
  diary.has_room_for("english", :part_time, days(10, 39))
}

test can_attend {
  [(0, 9), (40, 50)]             => true
  [(0, 10)]                      => false
  [(39, 50)]                     => false
  [(0, 50)]                      => false
  [(11, 13)]                     => true
  [(11, 14)]                     => false
  [(14, 15), (13, 14), (14, 14)] => true
  [(38, 38), (13, 14), (14, 15)] => false
}

type Offset = Int where 0 <= it <= 45
type Extra = Int where 0 <= it <= 3

test "time away is counted as it would be on a calendar" (away: List<(Offset, Extra)>) {
  missed = (List.filled_by(30, i => 10 + i)).filter(
    day => away.any(((first, extra)) => first <= day <= first + extra)
  )
  expect can_attend(away.map(((first, extra)) => (Int(first), Int(first) + extra)))
    == not (missed.has(10) or missed.has(39) or missed.size > 3)
}

test "a place is in the way of another course if both are full-time, or they take one at a time" {
  (booked, wanted, is_one_at_a_time) = (each(Pace.all), each(Pace.all), each(false, true))
  place = Sitting { course_id: "wiring", name: "Wiring", pace: booked, session: days(10, 29) }
  diary = Diary { places: [place], is_one_at_a_time }
  can_share = not is_one_at_a_time and (booked is :part_time or wanted is :part_time)
  expect diary.has_room_for("safety", wanted, days(6, 10)) == can_share
  expect diary.has_room_for("safety", wanted, days(29, 33)) == can_share
  expect diary.has_room_for("safety", wanted, days(5, 9))
  expect diary.has_room_for("safety", wanted, days(30, 34))
  expect diary.has_room_for("wiring", wanted, days(10, 29))
}
