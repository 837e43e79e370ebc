import ./case { Estimate }
import ./helpers { between, earning, monthly }

fn a_year_of(cents: Natural, period: Period) -> i128 {
  yearly(Entry { label: "pay", amount: Estimate.exactly(cents), period }).low
}

test "a year has 52 weeks, and not 48" {
  expect a_year_of(100, :regular(:week)) == 5200
  expect a_year_of(100, :regular(:two_weeks)) == 2600
  expect a_year_of(100, :regular(:half_month)) == 2400
  expect a_year_of(100, :regular(:month)) == 1200
  expect a_year_of(100, :regular(:year)) == 100
  expect a_year_of(Int.max_value(), :regular(:week)) == i128(Int.max_value()) * 52
}

test "an irregular payment is spread over the weeks that were looked at" {
  expect a_year_of(100, :once_in(13)) == 400
  expect a_year_of(100, :once_in(3)) == 1733
}

test "ranges add up, and a missing amount leaves the total with no top" {
  expect total([]) == Range { low: 0, high: 0 }
  expect total(earning(10) + [monthly(between(1, 2))]) == Range { low: 132, high: 144 }
  expect total(earning(10) + [monthly(Estimate.unknown())]) == Range { low: 120, high: none }
}

test "the lowest income goes with the highest deductions" {
  pay = Range { low: 100, high: 200 }
  expect pay.less(Range { low: 10, high: 30 }) == Range { low: 70, high: 190 }
  expect pay.less(Range { low: 10, high: none }) == Range { low: 0, high: 190 }
  expect pay.less(Range { low: 500, high: 500 }) == Range { low: 0, high: 0 }
  expect Range { low: 100, high: none }.less(pay) == Range { low: 0, high: none }
}

test "either of two ranges lies between their outer ends" {
  pay = Range { low: 100, high: 200 }
  expect pay.or_else(Range { low: 150, high: 300 }) == Range { low: 100, high: 300 }
  expect pay.or_else(Range { low: 50, high: none }) == Range { low: 50, high: none }
}

test "only the part of a range that's within the ceiling gets deductions" {
  pay = Range { low: 120, high: 240 }
  costs = Range { low: 10, high: 30 }
  expect pay.countable(costs, each(none, 20)) == Range { low: 90, high: 230 }
  expect pay.countable(costs, each(10, 19)) == Range { low: 90, high: 240 }
  expect pay.countable(costs, 9) == pay
}
