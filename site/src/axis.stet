// A timeline's horizontal scale, which covers whole months.
import time { Date }

const max_ticks = 8

// `end` is the first day that isn't on it.
pub type Axis { start: Date, end: Date }

pub fn Axis.covering(first: Date, last: Date) -> Axis {
  end = last.with_day(1).plus_months(1) else panic("no course ends near the year 9999")
  Axis { start: first.with_day(1), end }
}

// How far along the axis this day begins, as a percentage.
pub fn Axis.before(self, day: Date) -> F64 { @percent(time.days_between(@start, day)) }

// The same for where it ends.
pub fn Axis.after(self, day: Date) -> F64 { @percent(time.days_between(@start, day) + 1) }

// Whether any of these days is on the axis.
pub fn Axis.meets(self, first: Date, last: Date) -> Bool { first < @end and @start <= last }

fn Axis.percent(self, days: Int) -> F64 { 100.0 * F64(days) / F64(time.days_between(@start, @end)) }

// The first days of the months to label. A long axis skips some, so that the labels fit.
pub fn Axis.ticks(self) -> List<Date> {
  months = @start.months_until(@end)
  step = months.ceil_div(max_ticks)
  List
    .filled_by(months.ceil_div(step), i => i * step)
    .filter_map(month => @start.plus_months(month))
}
