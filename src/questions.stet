// Finds which open facts would settle an undecided case, and with which answers.
//
// An answer is tried by screening the case again with that fact narrowed, so there's no second copy
// of the rules here.
part promises

import ./answers { capped_cost_never_decides, deciding_answer_is_in_a_run, decisive_fact_settles }
import ./case { Case, DeductionKind, Entry, Estimate, Natural }
import ./deductions
import ./policy { Caps, Policy }
import ./screening { Verdict }
import ./truth {
  TrueEntry, Truth, allows, are_exact, are_exact_or_capped, could_be, could_be_over, could_qualify,
  is_fully_known, might_be_member, qualifies, reaches_cap,
}

// Where an estimate is in a Case. `person` is a position in its people, and `at` in a list of
// entries.
pub type Fact =
  | own_income(at: Size)
  | nights(person: Size)
  | their_income(person: Size, at: Size)
  | deduction(at: Size)

// Any answer within `answers` gives this verdict, however the other facts turn out.
pub data Outcome { answers: Estimate, verdict: Verdict }

// `if_low` is for the lowest answers, and `if_high` for the highest.
pub data Question { fact: Fact, if_low: Outcome?, if_high: Outcome? }

// In the order that they're worth asking.
pub type Power = settles | may_settle | not_alone

pub fn Question.power(self) -> Power {
  claim (result == :not_alone) == (@if_low is none and @if_high is none)

  if @if_low is some(low) and @if_high is some(high) and low.answers.high == high.answers.low - 1 {
    return :settles
  }

  if @if_low is none and @if_high is none { :not_alone } else { :may_settle }
}

fn estimate_of(case: Case, fact: Fact) -> Estimate {
  claim result == known_of(case, fact)

  match fact {
    :own_income(at) => case.income[at].amount
    :nights(person) => case.people[person].nights
    :their_income(person, at) => case.people[person].income[at].amount
    :deduction(at) => case.deductions[at].amount
  }
}

pub fn answered(take case: Case, fact: Fact, answer: Estimate) -> Case {
  claim every real: Truth {
    if could_be(old case, real) and answer_is_in(real, fact, answer) { could_be(result, real) }
  }

  claim every real: Truth {
    if is_open(old case, fact)
        and is_within(answer, known_of(old case, fact))
        and could_be(result, real) {
      could_be(old case, real) and answer_is_in(real, fact, answer)
    }
  }

  match fact {
    :own_income(at) => case.income[at].amount = answer
    :nights(person) => case.people[person].nights = answer
    :their_income(person, at) => case.people[person].income[at].amount = answer
    :deduction(at) => case.deductions[at].amount = answer
  }

  case
}

fn open_positions(entries: [Entry]) -> List<Size> {
  claim every at in result { is_open_at(entries, at) }
  claim every at in 0..entries.size {
    if is_open_at(entries, at) { result.has(at) }
  }

  claim if result.is_empty() { are_exact(entries) }

  var positions = List<Size>()
  for at, entry in entries {
    if not entry.amount.is_exact() { positions.push(at) }
  }

  positions
}

fn costs_to_ask(costs: [Entry], caps: Caps?) -> List<Size> {
  claim every at in result {
    is_open_at(costs, at) and not reaches_cap(costs, costs[at].kind, caps)
  }

  claim every at in 0..costs.size {
    if is_open_at(costs, at) and not reaches_cap(costs, costs[at].kind, caps) { result.has(at) }
  }

  claim if result.is_empty() { are_exact_or_capped(costs, caps) }

  used_up = DeductionKind.all.filter(kind => deductions.is_used_up(costs, kind, caps))
  open_positions(costs).filter(at => not (costs[at].kind is some(kind) and used_up.has(kind)))
}

spec fn comes_before(fact: Fact, position: Int) -> Bool {
  match fact {
    :own_income(_) => true
    :nights(person) | :their_income(person, _) => person < position
    :deduction(_) => false
  }
}

// Nothing is asked about someone who can't be in the household, such as the opposing party, or
// about a cost whose cap is used up.
fn open_facts(case: Case, policy: Policy) -> List<Fact> {
  claim every fact in result { is_worth_asking(case, policy, fact) }
  claim every fact: Fact {
    if is_worth_asking(case, policy, fact) { result.has(fact) }
  }

  claim if result.is_empty() {
    is_fully_known(case.income, case.people) and are_exact_or_capped(case.deductions, policy.caps)
  }

  var facts = open_positions(case.income).map(at => Fact.own_income(at))
  for position, person in case.people {
    invariant every fact in facts { is_worth_asking(case, policy, fact) }
    invariant every fact: Fact {
      if is_open(case, fact) and comes_before(fact, position) { facts.has(fact) }
    }

    invariant if facts.is_empty() { is_fully_known(case.income, case.people[..position]) }

    match person.membership() {
      :member => {}
      :uncertain => facts.push(:nights(position))
      :opposing_party | :not_family | :lives_elsewhere => continue
    }

    facts.append(open_positions(person.income).map(at => Fact.their_income(position, at)))
  }

  facts + costs_to_ask(case.deductions, policy.caps).map(at => Fact.deduction(at))
}

fn outcome_of(case: Case, policy: Policy, fact: Fact, answers: Estimate) -> Outcome? {
  claim if result is some(outcome) { outcome.answers == answers }
  claim every real: Truth {
    if could_be(case, real) { is_borne_out(result, fact, real, policy) }
  }

  claim if result is none and is_open(case, fact) and is_within(answers, known_of(case, fact)) {
    not would_decide(case, policy, fact, answers)
  }

  verdict = screening.verdict(answered(case, fact, answers), policy)
  if verdict == :undecided { none } else { Outcome { answers, verdict } }
}

type End = lowest | highest

// The answers from one end of `open` as far as `cut`.
fn part_of(open: Estimate, end: End, cut: Natural) -> Estimate {
  match end {
    :lowest => Estimate { low: open.low, high: cut }
    :highest => Estimate { low: cut, high: open.high }
  }
}

spec fn reaches(answers: Estimate, open: Estimate, end: End) -> Bool {
  is_within(answers, open)
    and if end == :lowest {
      answers.low == open.low and answers.high is not none
    } else {
      answers.high == open.high
    }
}

// The same answers as `part_of`, for a cut that's in the fact's range.
spec fn run_decides(case: Case, policy: Policy, fact: Fact, end: End, cut: Natural) -> Bool {
  open = known_of(case, fact)
  allows(open, cut)
    and would_decide(
      case,
      policy,
      fact,
      if end == :lowest {
        Estimate { low: open.low, high: cut }
      } else {
        Estimate { low: cut, high: open.high }
      },
    )
}

// Finds the longest run of answers, from one end of the fact's range, that settles the case. A
// shorter run always settles it too, so this is a binary search.
fn widest_outcome(case: Case, policy: Policy, fact: Fact, end: End) -> Outcome? {
  proved require is_open(case, fact)

  claim if result is some(outcome) { reaches(outcome.answers, known_of(case, fact), end) }
  claim every real: Truth {
    if could_be(case, real) { is_borne_out(result, fact, real, policy) }
  }

  claim every cut: Natural {
    if run_decides(case, policy, fact, end, cut) { names(result, cut) }
  }

  open = estimate_of(case, fact)
  top: Natural = open.high else Int.max_value()
  var settled: Natural = if end == :lowest { open.low } else { top }

  // Past the far end.
  var unsettled: i128 = if end == :lowest { i128(top) + 1 } else { open.low - 1 }
  var widest = try outcome_of(case, policy, fact, part_of(open, end, settled))
  while (unsettled - settled).abs() > 1 {
    invariant open.low <= settled <= top and open.low - 1 <= unsettled <= top + 1
    invariant if end == :lowest {
      widest.answers.high == settled and settled < unsettled
    } else {
      widest.answers.low == settled and unsettled < settled
    }

    invariant every further: Natural {
      if run_decides(case, policy, fact, end, further) {
        if end == :lowest { further < unsettled } else { further > unsettled }
      }
    }

    cut: Natural = Int(settled + (unsettled - settled) / 2)
    if outcome_of(case, policy, fact, part_of(open, end, cut)) is some(outcome) {
      settled = cut
      widest = outcome
    } else {
      unsettled = cut
    }
  }

  widest
}

fn question_about(case: Case, policy: Policy, fact: Fact) -> Question {
  proved require is_open(case, fact)

  claim result.fact == fact and result.is_complete(case, policy) and result.runs_from_the_ends(case)
  claim if is_decisive(case, policy, fact) { result.power() == :settles }
  claim every real: Truth {
    if could_be(case, real) { result.is_right_for(real, policy) }
  }

  prove every answer: Natural {
    if allows(known_of(case, fact), answer)
        and would_decide(case, policy, fact, Estimate.exactly(answer)) {
      run_decides(case, policy, fact, :lowest, answer)
        or run_decides(case, policy, fact, :highest, answer)
    }
  } by {
    deciding_answer_is_in_a_run(case, policy, fact, answer)
  }

  question = Question {
    fact,
    if_low: widest_outcome(case, policy, fact, :lowest),
    if_high: widest_outcome(case, policy, fact, :highest),
  }

  proof decisive_fact_settles(case, policy, question)
  question
}

// Returns a question for each open fact, the most useful first, or none for a case that's decided.
pub fn to_settle(case: Case, policy: Policy) -> List<Question> {
  // Each answer gives the verdict that's promised, and a question that settles leaves no answer
  // out.
  claim every question in result {
    every real: Truth {
      if could_be(case, real) { question.is_right_for(real, policy) }
    }
  }

  // Nothing is asked that's already known, or about the opposing party or anyone else who can't
  // count, or about a cost whose kind has reached its cap.
  claim every question in result { is_worth_asking(case, policy, question.fact) }

  claim every question in result {
    question.is_complete(case, policy) and question.runs_from_the_ends(case)
  }

  // A fact that settles the case is said to, and the first question is about such a fact.
  claim every fact: Fact {
    if is_open(case, fact) and is_decisive(case, policy, fact) {
      (any question in result { question.fact == fact and question.power() == :settles })
        and result[0].power() == :settles
    }
  }

  // A case that could go either way always has something to ask, and no other fact is left out.
  claim result.is_empty() == not (could_qualify(case, policy) and could_be_over(case, policy))
  claim every fact: Fact {
    if not result.is_empty() and is_worth_asking(case, policy, fact) {
      any question in result { question.fact == fact }
    }
  }

  // No answer about a cost that's left out would decide the case.
  claim every fact: Fact {
    if not result.is_empty() and is_open(case, fact) and is_past_its_cap(case, policy, fact) {
      never_decides(case, policy, fact)
    }
  }

  if screening.verdict(case, policy) != :undecided { return [] }

  prove every fact: Fact {
    if is_open(case, fact) and is_past_its_cap(case, policy, fact) {
      never_decides(case, policy, fact) and not is_decisive(case, policy, fact)
    }
  } by {
    capped_cost_never_decides(case, policy, fact)
  }

  questions = open_facts(case, policy).map(fact => question_about(case, policy, fact))
  questions.sorted_by(question => Int(question.power()))
}
