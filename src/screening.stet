// Compares a case with the office's limits.
//
// An uncertain member raises the limit and the income together, so each size that the household
// could be is compared with its own limit.
import ./case { Case, Natural, Person }
import ./income { Range }
import ./truth { could_be, member_count, members_income, qualifies, true_total }

pub type Verdict = eligible | ineligible | undecided

// `incomes[k]` covers the household's yearly income if it has `smallest + k` people.
data Households { smallest: Size, incomes: List<Range> }

// One size that the household could be, with its yearly countable income and its monthly limit.
pub data Comparison { size: Size, countable: Range, monthly_limit: Natural }

// Each size is reached with the uncertain person, from the size below, or else without them.
fn with_uncertain_member(incomes: [Range], theirs: Range) -> List<Range> {
  List.filled_by(incomes.size + 1, k => {
    if k == 0 {
      incomes[0]
    } else if k == incomes.size {
      incomes[k - 1].plus(theirs)
    } else {
      incomes[k].or_else(incomes[k - 1].plus(theirs))
    }
  })
}

spec fn accounts_for(smallest: Int, incomes: [Range], own: Int, others: [Person]) -> Bool {
  k = 1 + member_count(others) - smallest
  0 <= k < incomes.size and incomes[k].covers(own + members_income(others))
}

fn households(case: Case) -> Households {
  claim result.smallest >= 1 and result.incomes.size >= 1
  claim result.smallest + result.incomes.size <= case.people.size + 2
  claim every real: Case {
    if could_be(case, real) {
      accounts_for(result.smallest, result.incomes, true_total(real.income), real.people)
    }
  }

  var smallest: Size = 1, incomes: List<Range> = [income.total(case.income)]
  for at, person in case.people {
    invariant smallest >= 1 and incomes.size >= 1 and smallest + incomes.size <= at + 2
    invariant every real: Case {
      if could_be(case, real) {
        accounts_for(smallest, incomes, true_total(real.income), real.people[..at])
      }
    }

    match person.membership() {
      :member => {
        theirs = income.total(person.income)
        smallest += 1
        incomes = incomes.map(range => range.plus(theirs))
      }
      :uncertain => incomes = with_uncertain_member(incomes, income.total(person.income))
      :opposing_party | :not_family | :lives_elsewhere => {}
    }
  }

  Households { smallest, incomes }
}

// `limits[n]` is the monthly limit for the applicant and n other people.
pub fn compare(case: Case, limits: [Natural]) -> List<Comparison> {
  require limits.size > case.people.size

  possible = households(case)
  deductions = income.total(case.deductions)
  List.filled_by(possible.incomes.size, k => {
    size = possible.smallest + k
    Comparison {
      size,
      countable: possible.incomes[k].less(deductions),
      monthly_limit: limits[size - 1],
    }
  })
}

fn Comparison.yearly_limit(self) -> i128 { i128(@monthly_limit) * 12 }
fn Comparison.is_over(self) -> Bool { @countable.low > @yearly_limit() }

fn Comparison.is_within(self) -> Bool {
  @countable.high is some(highest) and highest <= @yearly_limit()
}

pub fn verdict(case: Case, limits: [Natural]) -> Verdict {
  require limits.size > case.people.size

  // Nobody is turned away who could be within the limit, and nobody is accepted who could be over.
  claim every real: Case {
    if could_be(case, real) {
      if qualifies(real, limits) { result != :ineligible } else { result != :eligible }
    }
  }

  comparisons = compare(case, limits)
  if comparisons.all(comparison => comparison.is_within()) { return :eligible }
  if comparisons.all(comparison => comparison.is_over()) { :ineligible } else { :undecided }
}
