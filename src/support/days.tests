// How tests write dates. Today is Monday 1 March 2027, which is when every scene starts.
import time { Date }
import ../catalogue { Day }

// A day of 2027.
pub fn date(month: Int, number: Int) -> Day { Date.of(2027, month, number) else never }

// Today is day 0.
pub fn day(number: Int) -> Day { date(3, 1).plus_days(number) else never }

pub fn number_of(it: Date) -> Int { time.days_between(day(0), it) }
