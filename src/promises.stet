// The terms that the claims about questions use. None of this is compiled.
part of questions

spec fn amount_is_in(entries: [TrueEntry], at: Int, answers: Estimate) -> Bool {
  entries.get(at) is some(entry) and allows(answers, entry.cents)
}

// Whether a case that turns out as `real` has one of these answers for the fact.
pub spec fn answer_is_in(real: Truth, fact: Fact, answers: Estimate) -> Bool {
  match fact {
    :own_income(at) => amount_is_in(real.income, at, answers)
    :nights(person) => real.people.get(person) is some(other) and allows(answers, other.nights)
    :their_income(person, at) =>
      real.people.get(person) is some(other) and amount_is_in(other.income, at, answers)
    :deduction(at) => amount_is_in(real.deductions, at, answers)
  }
}

spec fn is_open_at(entries: [Entry], at: Int) -> Bool {
  entries.get(at) is some(entry) and entry.amount.high != entry.amount.low
}

// Whether a fact isn't known yet, and isn't about someone who can't count.
pub spec fn is_open(case: Case, fact: Fact) -> Bool {
  match fact {
    :own_income(at) => is_open_at(case.income, at)
    :nights(person) =>
      case.people.get(person) is some(other) and might_be_member(other) and other.nights.low < 182
    :their_income(person, at) => case.people.get(person) is some(other)
      and might_be_member(other)
      and is_open_at(other.income, at)
    :deduction(at) => is_open_at(case.deductions, at)
  }
}

pub spec fn is_past_its_cap(case: Case, policy: Policy, fact: Fact) -> Bool {
  fact is :deduction(at)
    and case.deductions.get(at) is some(cost)
    and reaches_cap(case.deductions, cost.kind, policy.caps)
}

pub spec fn is_worth_asking(case: Case, policy: Policy, fact: Fact) -> Bool {
  is_open(case, fact) and not is_past_its_cap(case, policy, fact)
}

// If the true answer is one that's named, the verdict that's named is the true one.
pub spec fn is_borne_out(promise: Outcome?, fact: Fact, real: Truth, policy: Policy) -> Bool {
  if promise is some(outcome) and answer_is_in(real, fact, outcome.answers) {
    outcome.verdict == if qualifies(real, policy) { :eligible } else { :ineligible }
  } else {
    true
  }
}

pub spec fn is_named(promise: Outcome?, fact: Fact, real: Truth) -> Bool {
  promise is some(outcome) and answer_is_in(real, fact, outcome.answers)
}

pub spec fn Question.is_right_for(self, real: Truth, policy: Policy) -> Bool {
  is_borne_out(@if_low, @fact, real, policy)
    and is_borne_out(@if_high, @fact, real, policy)
    and if @power() == :settles {
      is_named(@if_low, @fact, real) or is_named(@if_high, @fact, real)
    } else {
      true
    }
}

// What's on file for a fact.
pub spec fn known_of(case: Case, fact: Fact) -> Estimate {
  known = match fact {
    :own_income(at) => case.income.get(at)?.amount
    :nights(person) => case.people.get(person)?.nights
    :their_income(person, at) => if case.people.get(person) is some(other) {
      other.income.get(at)?.amount
    } else {
      none
    }
    :deduction(at) => case.deductions.get(at)?.amount
  }

  known else Estimate { low: 0, high: none }
}

// Whether, with one of these answers, the applicant could still pass, or else could still fail.
pub spec fn could_give(
  case: Case,
  policy: Policy,
  fact: Fact,
  answers: Estimate,
  passes: Bool,
) -> Bool {
  any real: Truth {
    could_be(case, real) and answer_is_in(real, fact, answers) and qualifies(real, policy) == passes
  }
}

pub spec fn would_decide(case: Case, policy: Policy, fact: Fact, answers: Estimate) -> Bool {
  not (could_give(case, policy, fact, answers, true)
    and could_give(case, policy, fact, answers, false))
}

pub spec fn never_decides(case: Case, policy: Policy, fact: Fact) -> Bool {
  every answer: Natural {
    if allows(known_of(case, fact), answer) {
      not would_decide(case, policy, fact, Estimate.exactly(answer))
    }
  }
}

pub spec fn names(promise: Outcome?, answer: Int) -> Bool {
  promise is some(outcome) and allows(outcome.answers, answer)
}

// No answer that would decide the case is left out.
pub spec fn Question.is_complete(self, case: Case, policy: Policy) -> Bool {
  every answer: Natural {
    if allows(known_of(case, @fact), answer)
        and would_decide(case, policy, @fact, Estimate.exactly(answer)) {
      names(@if_low, answer) or names(@if_high, answer)
    }
  }
}

// The report says "at most" of `if_low` and "at least" of `if_high`, and gives no other end.
pub spec fn Question.runs_from_the_ends(self, case: Case) -> Bool {
  open = known_of(case, @fact)
  (if @if_low is some(low) {
    low.answers.low == open.low and low.answers.high is not none and is_within(low.answers, open)
  } else {
    true
  })
    and if @if_high is some(high) {
      high.answers.high == open.high and is_within(high.answers, open)
    } else {
      true
    }
}

// Every answer that a file can hold would decide the case, some one way and some the other.
pub spec fn is_decisive(case: Case, policy: Policy, fact: Fact) -> Bool {
  (every answer: Natural { would_decide(case, policy, fact, Estimate.exactly(answer)) })
    and (any answer: Natural {
      could_give(case, policy, fact, Estimate.exactly(answer), true)
    })
    and any answer: Natural {
      could_give(case, policy, fact, Estimate.exactly(answer), false)
    }
}

spec fn is_within(answers: Estimate, open: Estimate) -> Bool {
  open.low <= answers.low
    and if open.high is some(top) { answers.high is some(high) and high <= top } else { true }
}
