test "a difference is taken from the rounded figure, and never from a range" {
  expect old_income_cell(100) == "$1.00"
  expect difference_cell(Range { low: 1201, high: 1201 }, 100) == "+$0.01"

  // This is printed as "$1.01 to $1.01".
  expect difference_cell(Range { low: 1201, high: 1202 }, 100) == "-"
}
