// How amounts, lengths and dates are written.
import locale
import ../../src/catalogue { Length, Money, Session }
import ../../src/clashes { Obstacle }

pub const currency = "GBP"

// Pence are left off a round amount.
pub fn money(amount: Money) -> Text {
  locale.money(amount, currency, decimals: if amount.units % 100 == 0 { 0 } else { 2 })
}

// How far a route is within its budget, or beyond it.
pub fn margin(budget_left: Money) -> Text {
  if budget_left < 0 { return "{money(-budget_left)} over" }
  if budget_left == 0 { "Fits exactly" } else { "{money(budget_left)} to spare" }
}

pub fn length(span: Length) -> Text {
  match span.unit {
    :days => span.count.with_noun("day", "days")
    :weeks => span.count.with_noun("week", "weeks")
  }
}

pub fn dates(session: Session) -> Text {
  if session.start == session.end { return locale.date(session.start) }
  is_same_year = session.start.year == session.end.year
  start = locale.date(session.start, if is_same_year { :month_and_day } else { :medium })
  "{start} – {locale.date(session.end)}"
}

// This goes with any bad news that another order of the courses might have avoided.
pub const caveat = "Not every order was tried"

pub fn with_caveat(news: Str, may_not_be_quickest: Bool) -> Text {
  if may_not_be_quickest { "{news}, but {caveat.lower_ascii()}" } else { news }
}

pub fn obstacles(all: [Obstacle]) -> Text {
  locale.list(all.map(it => match it {
    :time_away(days) => "time away ({dates(days)})"
    :place(name, days) => "the place on {name} ({dates(days)})"
    :course(name) => name
  }))
}
