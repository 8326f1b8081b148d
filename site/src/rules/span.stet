// A stretch of time laid out from left to right, for a chart.
import time { Date, days_between }

pub data Span { first: Date, last: Date }

// The shortest span that has all of the days in it.
pub fn Span.covering(days: [Date]) -> Span? { Span { first: try days.min(), last: try days.max() } }

// How far along a day is, from 0 to 100.
pub fn Span.percent(self, day: Date) -> F64 {
  100.0 * F64(days_between(@first, day)) / F64(max(1, days_between(@first, @last)))
}

// The New Year's Days to mark. A long span skips some years, so that the labels don't collide.
pub fn Span.new_years(self) -> List<Date> {
  stride = (Int(@last.year) - @first.year) / 7 + 1
  var marks = List<Date>()
  for year in @first.year + 1..=@last.year by stride { marks.push(Date { year, month: 1, day: 1 }) }
  marks
}

pub fn months_after(day: Date, months: Int) -> Date { day.plus_months(months) else day }

test "a span of any length has only a few marks" (a: Date, b: Date) {
  span = Span.covering([a, b]) else panic("it has two days")
  expect span.new_years().size <= 7
  expect span.new_years().all(mark => 0.0 < span.percent(mark) <= 100.0)
}
