// Compares a case with the office's limits.
//
// An uncertain member raises the limit and the income together, so each size that the household
// could be is compared with its own limit.
import ./case { Case, Natural }
import ./deductions
import ./extremes { Aim, can_happen, case_reaches_its_end, is_share_of }
import ./household
import ./income { Range }
import ./policy { Policy }
import ./truth {
  Truth, are_exact_or_capped, ceiling_for, could_be, gross_income, could_be_over, could_qualify,
  countable_income, is_fully_known, lacks_income, member_count, qualifies,
}

pub type Verdict = eligible | ineligible | undecided

// One size that the household could be, with its yearly income and what that's held to. The report
// has a row for each.
pub data SizeRow {
  size: Size,
  gross: Range,
  countable: Range,
  monthly_limit: Natural,
  monthly_ceiling: Natural?,
}

pub fn size_rows(case: Case, policy: Policy) -> List<SizeRow> {
  require policy.limits.size > case.people.size

  // The true size has a row, with that size's limit, and ranges that hold the true incomes.
  claim every real: Truth {
    if could_be(case, real) {
      any row in result {
        row.size == 1 + member_count(real.people)
          and row.monthly_limit == policy.limits[member_count(real.people)]
          and row.gross.covers(gross_income(real))
          and row.countable.covers(countable_income(real, policy))
      }
    }
  }

  // Each row has its own size's limit and ceiling, and both ends of its ranges could really happen.
  claim every row in result {
    row.size >= 1
      and policy.limits.get(row.size - 1) == row.monthly_limit
      and ceiling_for(policy, row.size - 1) == row.monthly_ceiling
  }

  claim every aim: Aim {
    every row in result { can_happen(case, policy, row, aim) }
  }

  own = income.total(case.income)
  shares = case.people.map(person => household.share_of(person))
  possible = household.possibilities(own, shares)
  allowed = deductions.allowed(case.deductions, policy.caps)
  rows = List.filled_by(possible.incomes.size, k => {
    size = possible.smallest + k
    gross = possible.incomes[k]
    monthly_ceiling = policy.ceiling(size - 1)
    SizeRow {
      size,
      gross,
      countable: gross.countable(allowed, monthly_ceiling),
      monthly_limit: policy.limits[size - 1],
      monthly_ceiling,
    }
  })

  prove every i in 0..shares.size { is_share_of(shares[i], case.people[i]) }
  prove every aim: Aim {
    every row in rows { can_happen(case, policy, row, aim) }
  } by {
    case_reaches_its_end(case, policy, own, shares, allowed, row, aim)
  }

  rows
}

fn SizeRow.yearly_limit(self) -> i128 { i128(@monthly_limit) * 12 }
fn SizeRow.is_over(self) -> Bool { @countable.low > @yearly_limit() }

fn SizeRow.is_within(self) -> Bool {
  @countable.high is some(highest) and highest <= @yearly_limit()
}

pub fn verdict(case: Case, policy: Policy) -> Verdict {
  require policy.limits.size > case.people.size

  // Nobody is turned away who could be within the limit, and nobody is accepted who could be over.
  claim every real: Truth {
    if could_be(case, real) {
      if qualifies(real, policy) { result != :ineligible } else { result != :eligible }
    }
  }

  // Nobody is left waiting whose open facts can't change the answer.
  claim (result == :undecided) == (could_qualify(case, policy) and could_be_over(case, policy))

  // Missing income is never taken as zero, or as any other amount that would pass.
  claim if lacks_income(case.income, case.people) { result != :eligible }

  // Someone who has answered everything gets a decision.
  claim if is_fully_known(case.income, case.people)
      and are_exact_or_capped(case.deductions, policy.caps) {
    result != :undecided
  }

  rows = size_rows(case, policy)
  prove every row in rows {
    if not row.is_over() { could_qualify(case, policy) }
  } by {
    prove can_happen(case, policy, row, Aim { is_up: false, plenty: 0 })
  }

  prove every row in rows {
    if not row.is_within() { could_be_over(case, policy) }
  } by {
    prove can_happen(case, policy, row, Aim { is_up: true, plenty: row.monthly_limit * 12 + 1 })
  }

  if rows.all(row => row.is_within()) { return :eligible }
  if rows.all(row => row.is_over()) { :ineligible } else { :undecided }
}
