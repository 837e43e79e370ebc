// Shows that an answer which decides a case is part of a run of such answers, from one end of the
// fact's range. That's why questions.stet can search from the ends. None of this is compiled.
import ./case { Case, DeductionKind, Entry, Estimate, Natural }
import ./policy { Caps, Policy }
import ./questions {
  Fact, Question, answer_is_in, could_give, is_decisive, names, never_decides, is_open,
  is_past_its_cap, known_of, would_decide,
}
import ./screening { Verdict }
import ./truth {
  TrueEntry, TruePerson, Truth, allows, could_be, could_be_over, could_qualify, deductible,
  least_paid, true_paid, up_to_cap, entries_allow, in_a_year, is_member, member_count,
  members_income, person_allows, qualifies, is_included, true_sum,
}

spec fn with_cents(entries: [TrueEntry], at: Int, cents: Int) -> List<TrueEntry> {
  entry = entries.get(at) else return entries
  entries.with_item_at(at, TrueEntry { ..entry, cents })
}

// The same truth, but for one fact.
spec fn with_answer(real: Truth, fact: Fact, answer: Int) -> Truth {
  match fact {
    :own_income(at) => Truth { ..real, income: with_cents(real.income, at, answer) }
    :nights(person) => {
      other = real.people.get(person) else return real
      Truth {
        ..real,
        people: real.people.with_item_at(person, TruePerson { ..other, nights: answer }),
      }
    }
    :their_income(person, at) => {
      other = real.people.get(person) else return real
      changed = TruePerson { ..other, income: with_cents(other.income, at, answer) }
      Truth { ..real, people: real.people.with_item_at(person, changed) }
    }
    :deduction(at) => Truth { ..real, deductions: with_cents(real.deductions, at, answer) }
  }
}

// Whether each of `answers` is at least as good for the applicant as `answer`, or else at least as
// bad.
spec fn all_lean(fact: Fact, answers: Estimate, answer: Int, is_better: Bool) -> Bool {
  are_lower = answers.high is some(high) and high <= answer
  are_higher = answers.low >= answer
  match fact {
    :own_income(_) | :their_income(_, _) => if is_better { are_lower } else { are_higher }
    :deduction(_) => if is_better { are_higher } else { are_lower }
    :nights(_) => if answer < 182 { are_lower } else { are_higher }
  }
}

proof fn total_follows_an_amount(entries: [TrueEntry], at: Int, cents: Int, only: DeductionKind?) {
  require 0 <= at < entries.size and cents >= 0 and entries[at].cents >= 0

  spec before = true_sum(entries, only)
  spec after = true_sum(with_cents(entries, at, cents), only)
  claim if cents >= entries[at].cents or not is_included(entries[at].kind, only) { after >= before }
  claim if cents <= entries[at].cents or not is_included(entries[at].kind, only) { after <= before }

  // Rounding keeps the order, both ways.
  entry = entries[at]
  prove if cents >= entry.cents {
    in_a_year(cents, entry.period) >= in_a_year(entry.cents, entry.period)
  }

  prove if cents <= entry.cents {
    in_a_year(cents, entry.period) <= in_a_year(entry.cents, entry.period)
  }
}

proof fn deductible_follows_an_amount(costs: [TrueEntry], at: Int, cents: Int, caps: Caps?) {
  require 0 <= at < costs.size and cents >= 0 and costs[at].cents >= 0

  spec after = deductible(with_cents(costs, at, cents), caps)
  claim if cents >= costs[at].cents { after >= deductible(costs, caps) }
  claim if cents <= costs[at].cents { after <= deductible(costs, caps) }

  // Without caps it's the whole total, and with them it's made of each kind's.
  total_follows_an_amount(costs, at, cents, only: none)
  total_follows_an_amount(costs, at, cents, only: :child_support)
  total_follows_an_amount(costs, at, cents, only: :dependent_care)
  total_follows_an_amount(costs, at, cents, only: :medical)
  total_follows_an_amount(costs, at, cents, only: :work_expenses)
}

proof fn any_answer_can_happen(case: Case, real: Truth, fact: Fact, answer: Natural) {
  require is_open(case, fact) and could_be(case, real) and allows(known_of(case, fact), answer)

  claim could_be(case, with_answer(real, fact, answer))
  claim answer_is_in(with_answer(real, fact, answer), fact, Estimate.exactly(answer))
}

// If the applicant fails with a better answer they fail with this one, and the other way around.
proof fn verdict_carries_over(
  case: Case,
  policy: Policy,
  real: Truth,
  fact: Fact,
  answers: Estimate,
  answer: Natural,
) {
  require is_open(case, fact) and could_be(case, real) and answer_is_in(real, fact, answers)
  require all_lean(fact, answers, answer, not qualifies(real, policy))

  claim qualifies(with_answer(real, fact, answer), policy) == qualifies(real, policy)

  match fact {
    :own_income(at) => total_follows_an_amount(real.income, at, answer, only: none)
    :nights(_) => {}
    :their_income(person, at) =>
      total_follows_an_amount(real.people[person].income, at, answer, only: none)
    :deduction(at) => deductible_follows_an_amount(real.deductions, at, answer, policy.caps)
  }
}

proof fn run_rules_out(
  case: Case,
  policy: Policy,
  fact: Fact,
  answers: Estimate,
  answer: Natural,
  passes: Bool,
) {
  require is_open(case, fact) and allows(known_of(case, fact), answer)

  claim if all_lean(fact, answers, answer, not passes)
      and could_give(case, policy, fact, answers, passes) {
    could_give(case, policy, fact, Estimate.exactly(answer), passes)
  }

  prove every real: Truth {
    if all_lean(fact, answers, answer, not passes)
        and could_be(case, real)
        and answer_is_in(real, fact, answers)
        and qualifies(real, policy) == passes {
      could_give(case, policy, fact, Estimate.exactly(answer), passes)
    }
  } by {
    any_answer_can_happen(case, real, fact, answer)
    verdict_carries_over(case, policy, real, fact, answers, answer)
  }
}

pub proof fn deciding_answer_is_in_a_run(case: Case, policy: Policy, fact: Fact, answer: Natural) {
  require is_open(case, fact) and allows(known_of(case, fact), answer)
  require would_decide(case, policy, fact, Estimate.exactly(answer))

  spec lower = Estimate { low: known_of(case, fact).low, high: answer }
  spec higher = Estimate { low: answer, high: known_of(case, fact).high }
  claim would_decide(case, policy, fact, lower) or would_decide(case, policy, fact, higher)

  run_rules_out(case, policy, fact, lower, answer, true)
  run_rules_out(case, policy, fact, lower, answer, false)
  run_rules_out(case, policy, fact, higher, answer, true)
  run_rules_out(case, policy, fact, higher, answer, false)
}

// The two runs have different verdicts, so they can't overlap, and they leave no answer between
// them.
pub proof fn decisive_fact_settles(case: Case, policy: Policy, question: Question) {
  require is_open(case, question.fact)
  require question.is_complete(case, policy) and question.runs_from_the_ends(case)
  require every real: Truth {
    if could_be(case, real) { question.is_right_for(real, policy) }
  }

  claim if is_decisive(case, policy, question.fact) { question.power() == :settles }

  fact = question.fact
  if is_decisive(case, policy, fact) {
    prove every answer: Natural {
      every passes: Bool {
        if could_give(case, policy, fact, Estimate.exactly(answer), passes) {
          verdict: Verdict = if passes { :eligible } else { :ineligible }
          question.if_low?.verdict == verdict or question.if_high?.verdict == verdict
        }
      }
    }

    prove question.if_low is some(low)
      and question.if_high is some(high)
      and low.verdict != high.verdict
    if question.if_low is some(low)
        and question.if_high is some(high)
        and low.answers.high is some(last) {
      first = high.answers.low
      prove every real: Truth {
        if could_be(case, real) { last < first }
      } by {
        any_answer_can_happen(case, real, fact, first)
        prove question.is_right_for(with_answer(real, fact, first), policy)
      }

      prove would_decide(case, policy, fact, Estimate.exactly(last + 1))
    }
  }
}

proof fn pays_at_least(known: [Entry], costs: [TrueEntry], kind: DeductionKind) {
  require entries_allow(known, costs)

  claim true_paid(costs, kind) >= least_paid(known, kind)

  if known.size > 0 {
    last = known.size - 1
    pays_at_least(known[..last], costs[..last], kind)
    prove in_a_year(costs[last].cents, costs[last].period)
      >= in_a_year(known[last].amount.low, known[last].period)
  }
}

proof fn capped_answer_changes_nothing(
  case: Case,
  policy: Policy,
  real: Truth,
  fact: Fact,
  answer: Natural,
) {
  require is_open(case, fact) and is_past_its_cap(case, policy, fact)
  require could_be(case, real) and allows(known_of(case, fact), answer)

  claim could_give(case, policy, fact, Estimate.exactly(answer), qualifies(real, policy))

  any_answer_can_happen(case, real, fact, answer)
  changed = with_answer(real, fact, answer)
  if fact is :deduction(at) and policy.caps is some(caps) {
    prove every kind: DeductionKind {
      up_to_cap(changed.deductions, kind, caps) == up_to_cap(real.deductions, kind, caps)
    } by {
      // The other kinds don't move, and this one is at its cap both before and after.
      total_follows_an_amount(real.deductions, at, answer, only: kind)
      pays_at_least(case.deductions, real.deductions, kind)
      pays_at_least(case.deductions, changed.deductions, kind)
    }
  }
}

// So leaving out its question hides nothing.
pub proof fn capped_cost_never_decides(case: Case, policy: Policy, fact: Fact) {
  require is_open(case, fact) and is_past_its_cap(case, policy, fact)
  require could_qualify(case, policy) and could_be_over(case, policy)

  claim never_decides(case, policy, fact) and not is_decisive(case, policy, fact)

  prove every answer: Natural {
    every real: Truth {
      if could_be(case, real) and allows(known_of(case, fact), answer) {
        could_give(case, policy, fact, Estimate.exactly(answer), qualifies(real, policy))
      }
    }
  } by {
    capped_answer_changes_nothing(case, policy, real, fact, answer)
  }
}
