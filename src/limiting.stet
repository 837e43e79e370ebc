// What a ceiling or a cap must never do. None of this is compiled.
import ./case { Case, DeductionKind, Entry, Natural }
import ./old_screener { OldResult }
import ./policy { Caps, Policy }
import ./results { Screened }
import ./truth {
  TrueEntry, Truth, could_be, deductible, entries_allow, gross_income, in_a_year, member_count,
  qualifies, true_paid, true_total,
}

proof fn kinds_fit_in_the_total(known: [Entry], costs: [TrueEntry]) {
  require entries_allow(known, costs)

  claim every kind: DeductionKind { true_paid(costs, kind) >= 0 }
  claim true_paid(costs, :child_support)
      + true_paid(costs, :dependent_care)
      + true_paid(costs, :medical)
      + true_paid(costs, :work_expenses)
    <= true_total(costs)

  if known.size > 0 {
    last = known.size - 1
    kinds_fit_in_the_total(known[..last], costs[..last])
    prove in_a_year(costs[last].cents, costs[last].period) >= 0
  }
}

spec fn paid_past_cap(real: Truth, policy: Policy, kind: DeductionKind) -> Int {
  caps = policy.caps else return 0
  cap = caps.get(kind) else return 0
  max(true_paid(real.deductions, kind) - cap * 12, 0)
}

// Whether the household is within the limit when all that it pays past a cap is added back.
spec fn needs_no_more_than_the_caps(real: Truth, policy: Policy) -> Bool {
  added_back = paid_past_cap(real, policy, :child_support)
    + paid_past_cap(real, policy, :dependent_care)
    + paid_past_cap(real, policy, :medical)
    + paid_past_cap(real, policy, :work_expenses)
  policy.limits.get(member_count(real.people)) is some(limit)
    and gross_income(real) - true_total(real.deductions) + added_back <= limit * 12
}

spec fn is_within_any_ceiling(real: Truth, policy: Policy) -> Bool {
  ceilings = policy.ceilings else return true
  ceilings.get(member_count(real.people)) is some(ceiling) and gross_income(real) <= ceiling * 12
}

// I'm never called eligible if my household's gross income could be over its ceiling, or if I might
// be within the limit only by deducting more than a cap allows.
pub proof fn nobody_gets_past_a_ceiling_or_a_cap(
  known: Case,
  before: OldResult,
  policy: Policy,
  real: Truth,
) {
  require policy.limits.size > known.people.size

  spec whole = results.itemized(known, policy)

  require could_be(whole, real)

  claim if Screened(known, before, policy) returns screened and screened.verdict == :eligible {
    is_within_any_ceiling(real, policy) and needs_no_more_than_the_caps(real, policy)
  }

  kinds_fit_in_the_total(whole.deductions, real.deductions)
  prove if qualifies(real, policy) {
    is_within_any_ceiling(real, policy) and needs_no_more_than_the_caps(real, policy)
  }
}
