// These call the real Python module, and pin down its faults as well as its lookup.
import ./helpers { ann_with }
import ./python { OldResult, OldScreener }

const limits = "household_size,monthly_limit\n1,1600\n2,2200.50\nadditional,500.25\n"

fn old_result(file: Str) -> OldResult { OldScreener.screen_all(limits, file)[0] }

fn old_income(entry: Str) -> i128 { old_result(ann_with(income: "[{entry}]")).income }

fn refusal(limits_csv: Str) -> Text {
  _ = OldScreener.monthly_limits(limits_csv, 2) catch e { return e.message }
  "accepted"
}

test "sizes past the table add the additional amount for each person" {
  expect OldScreener.monthly_limits(limits, 4) == [160_000, 220_050, 270_075, 320_100]
}

test "a table saved by a spreadsheet is read" {
  saved = "\u{feff}household_size,monthly_limit\r\n1, 10.5\r\n\"additional\",1\r\n,\r\n"
  expect OldScreener.monthly_limits(saved, 2) == [1050, 1150]
}

test "a table that would give a wrong limit is refused" {
  header = "household_size,monthly_limit\n"
  expect refusal("") == "the first line must be household_size,monthly_limit"
  expect refusal("household_size,yearly_limit\n1,9\nadditional,1")
    == "the first line must be household_size,monthly_limit"
  expect refusal(header + each("", "1,9\n2,10", "additional,1"))
    == "there must be a row for each size from 1, and a last row for additional"
  expect refusal(header + "1,9\n3,10\nadditional,1")
    == "line 3: expected the row for household size 2"
  expect refusal(header + "1,92233720368547758.07\nadditional,0.01") == "a limit is too large"
}

test "a limit has to be dollars and cents" {
  limit = each("", "-5", "1.005", "1,650", "NaN")
  expect refusal("household_size,monthly_limit\n1,{limit}\nadditional,1")
    == "line 2: the limit must be dollars and cents, such as 1650.00"
}

test "the old screener treats every month as four weeks" {
  expect old_income(`{"amount": 100.01, "per": "week"}`) == 40_004
  expect old_income(`{"amount": 100, "per": "two_weeks"}`) == 20_000
  expect old_income(`{"amount": 100, "per": "half_month"}`) == 20_000
  expect old_income(`{"amount": 100, "per": "month"}`) == 10_000
  expect old_income(`{"amount": 1200, "per": "year"}`) == 10_000
  expect old_income(`{"payments": [100, 200], "weeks": 6}`) == 20_000
}

test "the old screener takes a blank as zero, and a range as its middle" {
  expect old_income(`{"per": "week"}`) == 0
  expect old_income(`{"payments": [100, null], "weeks": 4}`) == 10_000
  expect old_income(`{"amount": {"low": 100, "high": 200}, "per": "month"}`) == 15_000
  expect old_income(`{"amount": {"low": 100}, "per": "month"}`) == 10_000
  expect old_result(ann_with(income: none, deductions: none)) == OldResult {
    is_eligible: true,
    household_size: 1,
    counts_opposing_party: false,
    income: 0,
    limit: 160_000,
  }
}

test "the old screener counts everyone who stays in the home, and deducts nothing" {
  people = `
    [{"nights": 0, "income": [{"amount": 7, "per": "month"}]},
     {"nights": 1, "opposing_party": true, "income": [{"amount": 2200.51, "per": "month"}]}]
    `
  file = ann_with(people, income: none, deductions: `[{"amount": 900, "per": "month"}]`)
  expect old_result(file) == OldResult {
    is_eligible: false,
    household_size: 2,
    counts_opposing_party: true,
    income: 220_051,
    limit: 220_050,
  }

  expect old_result(file.replace("2200.51", "2200.50")).is_eligible
}

test "the old screener leaves out an opposing party only if their nights are the plain number 0" {
  (nights, is_counted) = each(("0", false), ("1", true), ("null", true), (`{"high": 0}`, true))
  theirs = `"opposing_party": true, "income": [{"amount": 7, "per": "month"}]`
  found = old_result(ann_with(people: `[{"nights": ` + nights + ", " + theirs + "}]", income: none))
  expect found.counts_opposing_party == is_counted
  expect found.income == if is_counted { 700 } else { 0 }
}

test "an income too large for 64 bits comes back whole" {
  expect old_income(`{"amount": 92233720368547758.07, "per": "week"}`) == i128(Int.max_value()) * 4
}
