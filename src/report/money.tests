test "dollars have commas and two places" {
  expect dollars(5) == "$0.05"
  expect dollars(123_456_700) == "$1,234,567.00"
}

test "a missing amount isn't shown as zero" {
  expect monthly_range(Range { low: 0, high: none }) == "unknown"
  expect monthly_range(Range { low: 1200, high: none }) == "$1.00 or more"
  expect monthly_range(Range { low: 0, high: 0 }) == "$0.00"
}

test "a yearly cent over the limit shows as over it" {
  expect monthly_range(Range { low: 1200, high: 1201 }) == "$1.00 to $1.01"
}

test "a difference has a sign, unless it's zero" {
  expect signed_dollars(1) == "+$0.01"
  expect signed_dollars(-125_005) == "-$1,250.05"
  expect signed_dollars(0) == "$0.00"
}
