fn date(text: Str) -> Date { Date.parse(text) else never }

test "an axis for one day is that day's month" {
  axis = Axis.covering(date("2027-04-16"), date("2027-04-16"))
  expect axis.before(date("2027-04-16")) == 50.0 and axis.after(date("2027-04-30")) == 100.0
  expect axis.ticks() == [date("2027-04-01")]
}

test "a long axis labels only some of its months" {
  ticks = Axis.covering(date("2027-10-31"), date("2028-06-01")).ticks()
  expect ticks.map(tick => "{tick.month}").join(" ") == "10 12 2 4 6"
}
