// Compares a case with the office's limits.
//
// An uncertain member raises the limit and the income together, so each size that the household
// could be is compared with its own limit.
import ./case { Case, Natural }
import ./income { Range }

pub type Verdict = eligible | ineligible | undecided

// `incomes[k]` covers the household's yearly income if it has `smallest + k` people.
data Households { smallest: Size, incomes: List<Range> }

// One size that the household could be, with its yearly countable income and its monthly limit.
pub data Comparison { size: Size, countable: Range, monthly_limit: Natural }

// Each size is reached with the uncertain person, from the size below, or else without them.
fn with_uncertain_member(incomes: [Range], theirs: Range) -> List<Range> {
  List.filled_by(incomes.size + 1, k => {
    if k == 0 {
      incomes[0]
    } else if k == incomes.size {
      incomes[k - 1].plus(theirs)
    } else {
      incomes[k].or_else(incomes[k - 1].plus(theirs))
    }
  })
}

fn households(case: Case) -> Households {
  var smallest: Size = 1, incomes: List<Range> = [income.total(case.income)]
  for person in case.people {
    match person.membership() {
      :member => {
        theirs = income.total(person.income)
        smallest += 1
        incomes = incomes.map(range => range.plus(theirs))
      }
      :uncertain => incomes = with_uncertain_member(incomes, income.total(person.income))
      :opposing_party | :not_family | :lives_elsewhere => {}
    }
  }

  Households { smallest, incomes }
}

// `limits[n]` is the monthly limit for the applicant and n other people.
pub fn compare(case: Case, limits: [Natural]) -> List<Comparison> {
  require limits.size > case.people.size

  possible = households(case)
  deductions = income.total(case.deductions)
  List.filled_by(possible.incomes.size, k => {
    size = possible.smallest + k
    Comparison {
      size,
      countable: possible.incomes[k].less(deductions),
      monthly_limit: limits[size - 1],
    }
  })
}

fn Comparison.yearly_limit(self) -> i128 { i128(@monthly_limit) * 12 }
fn Comparison.is_over(self) -> Bool { @countable.low > @yearly_limit() }

fn Comparison.is_within(self) -> Bool {
  @countable.high is some(highest) and highest <= @yearly_limit()
}

pub fn verdict(case: Case, limits: [Natural]) -> Verdict {
  require limits.size > case.people.size

  comparisons = compare(case, limits)
  if comparisons.all(comparison => comparison.is_within()) { return :eligible }
  if comparisons.all(comparison => comparison.is_over()) { :ineligible } else { :undecided }
}
