import time { Date }
import server/backend { ServerZone }

// The date at the charity, whose time zone is the server's.
pub fn today(now: Moment, zone: ServerZone) -> Date { zone.to_local(now).date }

// Sorts dates in order, with those that aren't known last.
pub fn sort_key(day: Date?) -> Int {
  if day is some(known) { known.day_number() } else { Int.max_value() }
}
