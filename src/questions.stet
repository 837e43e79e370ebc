// Finds which open facts would settle an undecided case, and with which answers.
//
// An answer is tried by screening the case again with that fact narrowed, so there's no second copy
// of the rules here.
import ./case { Case, Entry, Estimate, Natural }
import ./screening { Verdict }

// Where an estimate is in a Case. `person` is a position in its people, and `at` in a list of
// entries.
pub type Fact =
  | own_income(at: Size)
  | nights(person: Size)
  | their_income(person: Size, at: Size)
  | deduction(at: Size)

// Any answer within `answers` gives this verdict, however the other facts turn out.
pub data Outcome { answers: Estimate, verdict: Verdict }

// `if_low` is for the lowest answers, and `if_high` for the highest.
pub data Question { fact: Fact, if_low: Outcome?, if_high: Outcome? }

// In the order that they're worth asking.
pub type Power = settles | may_settle | not_alone

pub fn Question.power(self) -> Power {
  if @if_low is some(low) and @if_high is some(high) and low.answers.high == high.answers.low - 1 {
    return :settles
  }

  if @if_low is none and @if_high is none { :not_alone } else { :may_settle }
}

fn estimate_of(case: Case, fact: Fact) -> Estimate {
  match fact {
    :own_income(at) => case.income[at].amount
    :nights(person) => case.people[person].nights
    :their_income(person, at) => case.people[person].income[at].amount
    :deduction(at) => case.deductions[at].amount
  }
}

pub fn answered(take case: Case, fact: Fact, answer: Estimate) -> Case {
  match fact {
    :own_income(at) => case.income[at].amount = answer
    :nights(person) => case.people[person].nights = answer
    :their_income(person, at) => case.people[person].income[at].amount = answer
    :deduction(at) => case.deductions[at].amount = answer
  }

  case
}

fn open_positions(entries: [Entry]) -> List<Size> {
  var positions = List<Size>()
  for at, entry in entries {
    if not entry.amount.is_exact() { positions.push(at) }
  }

  positions
}

// Nothing is asked about someone who can't be in the household, such as the opposing party.
fn open_facts(case: Case) -> List<Fact> {
  var facts = List<Fact>()
  for at in open_positions(case.income) { facts.push(:own_income(at)) }
  for position, person in case.people {
    match person.membership() {
      :member => {}
      :uncertain => facts.push(:nights(position))
      :opposing_party | :not_family | :lives_elsewhere => continue
    }

    for at in open_positions(person.income) { facts.push(:their_income(position, at)) }
  }

  for at in open_positions(case.deductions) { facts.push(:deduction(at)) }
  facts
}

fn outcome_of(case: Case, limits: [Natural], fact: Fact, answers: Estimate) -> Outcome? {
  verdict = screening.verdict(answered(case, fact, answers), limits)
  if verdict == :undecided { none } else { Outcome { answers, verdict } }
}

type End = lowest | highest

// The answers from one end of `open` as far as `cut`.
fn part_of(open: Estimate, end: End, cut: Natural) -> Estimate {
  match end {
    :lowest => Estimate { low: open.low, high: cut }
    :highest => Estimate { low: cut, high: open.high }
  }
}

// Finds the longest run of answers, from one end of the fact's range, that settles the case. A
// shorter run always settles it too, and the whole range doesn't, so this is a binary search.
fn widest_outcome(case: Case, limits: [Natural], fact: Fact, end: End) -> Outcome? {
  open = estimate_of(case, fact)
  top: Natural = open.high else Int.max_value()
  var settled: Natural = if end == :lowest { open.low } else { top }
  var unsettled: Natural = if end == :lowest { top } else { open.low }
  var widest = try outcome_of(case, limits, fact, part_of(open, end, settled))
  while (unsettled - settled).abs() > 1 {
    cut: Natural = settled + (unsettled - settled) / 2
    if outcome_of(case, limits, fact, part_of(open, end, cut)) is some(outcome) {
      settled = cut
      widest = outcome
    } else {
      unsettled = cut
    }
  }

  widest
}

fn question_about(case: Case, limits: [Natural], fact: Fact) -> Question {
  Question {
    fact,
    if_low: widest_outcome(case, limits, fact, :lowest),
    if_high: widest_outcome(case, limits, fact, :highest),
  }
}

// Returns a question for each open fact, the most useful first, or none for a case that's decided.
pub fn to_settle(case: Case, limits: [Natural]) -> List<Question> {
  if screening.verdict(case, limits) != :undecided { return [] }

  questions = open_facts(case).map(fact => question_about(case, limits, fact))
  questions.sorted_by(question => Int(question.power()))
}
