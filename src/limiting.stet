// What a ceiling or a cap must never do. None of this is compiled.
import ./case { Case, DeductionKind, Entry }
import ./extremes { Aim, entries_at_end, entries_reach_their_end }
import ./income { Range }
import ./policy { Policy }
import ./python { OldResult }
import ./results { Screened }
import ./truth {
  TrueEntry, Truth, could_be, could_be_over, could_qualify, is_unknown_by_kind, is_unknown_total,
  deductible, entries_allow, gross_income, in_a_year, member_count, qualifies, true_paid,
  true_total,
}

proof fn kinds_fit_in_the_total(known: [Entry], costs: [TrueEntry]) {
  require entries_allow(known, costs)

  claim every kind: DeductionKind { true_paid(costs, kind) >= 0 }
  claim true_paid(costs, :child_support)
      + true_paid(costs, :dependent_care)
      + true_paid(costs, :medical)
      + true_paid(costs, :work_expenses)
    <= true_total(costs)

  if known.size > 0 {
    last = known.size - 1
    kinds_fit_in_the_total(known[..last], costs[..last])
    prove in_a_year(costs[last].cents, costs[last].period) >= 0
  }
}

spec fn paid_past_cap(real: Truth, policy: Policy, kind: DeductionKind) -> Int {
  caps = policy.caps else return 0
  cap = caps.get(kind) else return 0
  max(true_paid(real.deductions, kind) - cap * 12, 0)
}

// Whether the household is within the limit when all that it pays past a cap is added back.
spec fn needs_no_more_than_the_caps(real: Truth, policy: Policy) -> Bool {
  added_back = paid_past_cap(real, policy, :child_support)
    + paid_past_cap(real, policy, :dependent_care)
    + paid_past_cap(real, policy, :medical)
    + paid_past_cap(real, policy, :work_expenses)
  policy.limits.get(member_count(real.people)) is some(limit)
    and gross_income(real) - true_total(real.deductions) + added_back <= limit * 12
}

spec fn is_within_any_ceiling(real: Truth, policy: Policy) -> Bool {
  ceilings = policy.ceilings else return true
  ceilings.get(member_count(real.people)) is some(ceiling) and gross_income(real) <= ceiling * 12
}

// I'm never called eligible if my household's gross income could be over its ceiling, or if I might
// be within the limit only by deducting more than a cap allows.
pub proof fn nobody_gets_past_a_ceiling_or_a_cap(
  known: Case,
  old_result: OldResult,
  policy: Policy,
  real: Truth,
) {
  require policy.limits.size > known.people.size

  spec whole = results.itemized(known, policy)

  require could_be(whole, real)

  claim if Screened(known, old_result, policy) returns screened and screened.verdict == :eligible {
    is_within_any_ceiling(real, policy) and needs_no_more_than_the_caps(real, policy)
  }

  kinds_fit_in_the_total(whole.deductions, real.deductions)
  prove if qualifies(real, policy) {
    is_within_any_ceiling(real, policy) and needs_no_more_than_the_caps(real, policy)
  }
}

spec fn keeps_ceilings(strict: Policy, loose: Policy) -> Bool {
  higher = loose.ceilings else return true
  strict.ceilings is some(lower)
    and lower.size == higher.size
    and every n in 0..lower.size { lower[n] <= higher[n] }
}

spec fn keeps_caps(strict: Policy, loose: Policy) -> Bool {
  higher = loose.caps else return true
  strict.caps is some(lower) and every kind: DeductionKind {
    if higher.get(kind) is some(cap) { lower.get(kind) is some(less) and less <= cap }
  }
}

// Whether `strict` is `loose` with any ceilings or caps added, or made lower.
spec fn is_stricter(strict: Policy, loose: Policy) -> Bool {
  strict.limits == loose.limits and keeps_ceilings(strict, loose) and keeps_caps(strict, loose)
}

proof fn same_facts_do_no_better(case: Case, strict: Policy, loose: Policy) {
  require is_stricter(strict, loose)

  claim if could_qualify(case, strict) { could_qualify(case, loose) }
  claim if could_be_over(case, loose) { could_be_over(case, strict) }

  prove every real: Truth {
    if could_be(case, real) and qualifies(real, strict) { qualifies(real, loose) }
  } by {
    kinds_fit_in_the_total(case.deductions, real.deductions)
  }
}

// An unknown total can be nothing, or enough to leave no income, just as its four kinds can.
proof fn itemizing_does_no_better(whole: Case, known: Case, loose: Policy, real: Truth) {
  require whole == Case { ..known, deductions: whole.deductions } and loose.caps is none
  require is_unknown_total(known.deductions) and is_unknown_by_kind(whole.deductions)

  claim if could_be(whole, real) and qualifies(real, loose) { could_qualify(known, loose) }
  claim if could_be(known, real) and not qualifies(real, loose) { could_be_over(whole, loose) }

  plenty = Aim { is_up: true, plenty: max(gross_income(real), 0) }
  entries_reach_their_end(known.deductions, Range { low: 0, high: none }, plenty, only: none)
  best = Truth { ..real, deductions: entries_at_end(known.deductions, plenty) }
  prove if could_be(whole, real) and qualifies(real, loose) {
    could_be(known, best) and qualifies(best, loose)
  }

  nothing = Aim { is_up: false, plenty: 0 }
  worst = Truth { ..real, deductions: entries_at_end(whole.deductions, nothing) }
  prove true_total(worst.deductions) == 0
  prove if could_be(known, real) and not qualifies(real, loose) {
    could_be(whole, worst) and not qualifies(worst, loose)
  } by {
    kinds_fit_in_the_total(known.deductions, real.deductions)
  }
}

// Adding a ceiling or a cap never improves my verdict.
pub proof fn limiting_never_helps(
  known: Case,
  old_result: OldResult,
  strict: Policy,
  loose: Policy,
) {
  require is_stricter(strict, loose) and loose.limits.size > known.people.size

  claim if Screened(known, old_result, strict) returns now
      and Screened(known, old_result, loose) returns was {
    (now.verdict != :eligible or was.verdict == :eligible)
      and (was.verdict != :ineligible or now.verdict == :ineligible)
  }

  strict_case = results.itemized(known, strict)
  same_facts_do_no_better(strict_case, strict, loose)

  // Only here are two different cases screened, and each direction needs the bridge between them.
  if loose.caps is none and strict.caps is not none and is_unknown_total(known.deductions) {
    prove every real: Truth {
      if could_be(strict_case, real) and qualifies(real, loose) { could_qualify(known, loose) }
    } by {
      itemizing_does_no_better(strict_case, known, loose, real)
    }

    prove every real: Truth {
      if could_be(known, real) and not qualifies(real, loose) { could_be_over(strict_case, loose) }
    } by {
      itemizing_does_no_better(strict_case, known, loose, real)
    }
  }
}
