// What --compare adds: how far each income is from the old screener's, and which is the furthest.
import ../income { Range }
import ../results { Screened }
import ./money { dollars, monthly_cents, monthly_range, signed_dollars }
import ./printable { paragraph }

// How far a row's monthly income is above the old screener's, if each is one amount.
fn difference(countable: Range, old_income: i128?) -> i128? {
  claim (result is not none) == (old_income is not none and countable.high == countable.low)

  if countable.high != countable.low { return none }

  monthly_cents(countable.low) - try old_income
}

pub fn old_income_cell(old_income: i128?) -> Text {
  claim result == if old_income is some(old_cents) { dollars(old_cents) } else { "-" }

  old_income.map(cents => dollars(cents)) else "-"
}

pub fn difference_cell(countable: Range, old_income: i128?) -> Text {
  // The old income and the difference add up to just what's printed as the monthly income.
  claim if old_income is some(old_cents) and difference(countable, old_income) is some(moved) {
    result == signed_dollars(moved) and monthly_range(countable) == dollars(old_cents + moved)
  }

  claim if difference(countable, old_income) is none { result == "-" }

  difference(countable, old_income).map(cents => signed_dollars(cents)) else "-"
}

// A difference in the table, and the position of the applicant whose row it's on.
data Moved { applicant: Size, cents: i128 }

// Whether none of an applicant's differences is more than `cents` from zero.
spec fn moved_at_most(screened: Screened, cents: Int) -> Bool {
  every row in screened.rows {
    if difference(row.countable, screened.old_income()) is some(moved) { -cents <= moved <= cents }
  }
}

// In a tie it's the first. It's none if no income moved.
fn largest_difference(results: [Screened]) -> Moved? {
  claim every screened in results { moved_at_most(screened, (result?.cents else 0).abs()) }
  claim if result is some(largest) {
    largest.cents != 0
      and results.get(largest.applicant) is some(named)
      and (any row in named.rows {
        difference(row.countable, named.old_income()) == largest.cents
      })
      and every earlier in results[..largest.applicant] {
        moved_at_most(earlier, largest.cents.abs() - 1)
      }
  }

  var largest: Moved? = none
  for applicant, screened in results {
    for row in screened.rows {
      cents = difference(row.countable, screened.old_income()) else continue
      if cents.abs() > (largest?.cents else 0).abs() { largest = Moved { applicant, cents } }
    }
  }

  largest
}

pub fn largest_difference_line(results: [Screened]) -> Text {
  largest = largest_difference(results) else return "Largest difference: none.\n"
  case = results[largest.applicant].case
  paragraph(["Largest difference: {case.id} {case.name}, {signed_dollars(largest.cents)}."])
}
