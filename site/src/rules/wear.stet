// How a thing loses value.
import time { Date }
import ./money { Price }

// The percentage of its price that a thing loses each year.
pub type Rate = Int where 0 <= it <= 100, "Choose a rate from 0 to 100."

// Value falls in a straight line, one step for each full month, until none is left. Whole months
// keep a buyout the same from the day that it's discussed to the day that it's paid.
pub fn worth_after(price: Price, rate: Rate, months: Size) -> Price {
  claim result <= price
  claim if months == 0 or rate == 0 { result == price }
  claim if rate * months >= 1200 { result == 0 }

  // It's right to the nearest cent.
  claim if rate * months <= 1200 {
    (result * 1200 - price * (1200 - rate * months)).abs() <= 600
  }

  twelfths_of_percent_left = max(0, 1200 - rate * min(months, 1200))
  (price * twelfths_of_percent_left + 600) / 1200
}

pub proof fn waiting_never_raises_a_value(price: Price, rate: Rate, sooner: Size, later: Size) {
  claim if sooner <= later {
    worth_after(price, rate, later) <= worth_after(price, rate, sooner)
  }
}

// A month is full when the same day of the month comes round. If a month is too short to have that
// day, it's full on the 1st of the next, so a month from 31 January is full on 1 March.
pub spec fn have_passed(months: Int, from: Date, to: Date) -> Bool {
  pages_turned = (Int(to.year) - from.year) * 12 + to.month - from.month
  pages_turned > months or (pages_turned == months and to.day >= from.day)
}

pub fn full_months(from: Date, to: Date) -> Size {
  claim result == 0 or have_passed(result, from, to)
  claim not have_passed(result + 1, from, to)

  max(0, from.months_until(to))
}

pub proof fn months_never_run_backward(from: Date, sooner: Date, later: Date) {
  claim if sooner <= later { full_months(from, sooner) <= full_months(from, later) }
}

// The first day on which that many months are full. It's none past the end of the calendar.
pub fn day_when_full(from: Date, months: Size) -> Date? {
  claim if result is some(day) { full_months(from, day) == months }

  same_day = try from.plus_months(months)
  if same_day.day == from.day { same_day } else { same_day.with_day(1).plus_months(1) }
}

// It's none for a thing that keeps its value.
pub fn months_until_worthless(rate: Rate) -> Size? {
  claim if result is some(months) { rate * (months - 1) < 1200 <= rate * months }

  if rate == 0 { none } else { 1200.ceil_div(rate) }
}

expect worth_after(900_00, 20, 24) == 540_00
expect worth_after(100_00, 10, 1) == 99_17
expect worth_after(900_00, 20, 61) == 0
expect months_until_worthless(35) == 35

test "only full months count, and none before the purchase" {
  bought = Date { year: 2024, month: 3, day: 15 }
  expect full_months(bought, Date { year: 2025, month: 3, day: 14 }) == 11
  expect full_months(bought, Date { year: 2025, month: 3, day: 15 }) == 12
  expect full_months(bought, Date { year: 2020, month: 1, day: 1 }) == 0
}

fn months_between(from: Str, to: Str) -> Size? {
  full_months(try Date.parse(from), try Date.parse(to))
}

// A month that's too short is full on the 1st of the next, and the months after it aren't put off.
test months_between {
  "2025-01-29", "2025-02-28" => 0
  "2025-01-29", "2025-03-01" => 1
  "2024-01-29", "2024-02-29" => 1
  "2024-01-30", "2024-02-29" => 0
  "2024-01-30", "2024-03-01" => 1
  "2024-01-30", "2024-03-30" => 2
  "2025-01-31", "2025-03-30" => 1
  "2025-01-31", "2025-03-31" => 2
  "2025-03-31", "2025-04-30" => 0
  "2025-03-31", "2025-05-01" => 1
  "2024-12-31", "2025-01-31" => 1
  "2024-02-29", "2025-02-28" => 11
  "2024-02-29", "2025-03-01" => 12
  "2024-02-29", "2028-02-29" => 48
  "0001-01-31", "9999-12-31" => 119_987
}
