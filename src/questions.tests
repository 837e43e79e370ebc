import ./case { Person }
import ./helpers { applicant, between, child, earning, monthly, partner }
import ./model

const office = Policy([1000, 1500, 2000])

fn missing() -> List<Entry> { [monthly(Estimate.unknown())] }
fn from(low: Natural) -> Estimate { Estimate { low, high: none } }
fn eligible(answers: Estimate) -> Outcome? { Outcome { answers, verdict: :eligible } }
fn ineligible(answers: Estimate) -> Outcome? { Outcome { answers, verdict: :ineligible } }

test "the only missing income settles the case, at the cent that reaches the limit" {
  questions = to_settle(applicant(earning(900), [partner(missing())]), office)
  expect questions == [
    Question {
      fact: :their_income(0, 0),
      if_low: eligible(between(0, 600)),
      if_high: ineligible(from(601)),
    },
  ]
  expect questions[0].power() == :settles
}

test "custody settles a case that's between two sizes' limits" {
  expect to_settle(applicant(earning(1200), [child(between(100, 200))]), office) == [
    Question {
      fact: :nights(0),
      if_low: ineligible(between(100, 181)),
      if_high: eligible(between(182, 200)),
    },
  ]
}

test "of two missing incomes, either can only rule the applicant out" {
  questions = to_settle(applicant(missing(), [partner(missing())]), office)
  expect questions.size == 2
  for question in questions {
    expect question.if_low is none and question.if_high == ineligible(from(1501))
    expect question.power() == :may_settle
  }
}

test "the most useful question comes first" {
  questions = to_settle(applicant([monthly(between(1200, 1201))], [child(between(0, 366))]), office)
  expect questions.map(question => (question.fact, question.power()))
    == [(:nights(0), :settles), (:own_income(0), :not_alone)]
}

test "nothing is asked about the opposing party, or of a decided case" {
  opponent = Person { ..child(between(0, 366), missing()), is_opposing_party: true }
  expect to_settle(applicant(missing(), [opponent]), office).map(question => question.fact)
    == [:own_income(0)]
  expect to_settle(applicant([monthly(between(1, 2))]), office).is_empty()
}

test "the largest amount that a file can hold is named too, if it would decide" {
  payment = Entry { ..missing()[0], period: :once_in(Int.max_value()) }
  expect to_settle(applicant([payment]), office) == [
    Question { fact: :own_income(0), if_low: eligible(between(0, Int.max_value())), if_high: none },
  ]
}

fn promised(question: Question, answer: Natural) -> Verdict {
  for side in [question.if_low, question.if_high] {
    outcome = side else continue
    if outcome.answers.low <= answer <= (outcome.answers.high else answer) {
      return outcome.verdict
    }
  }

  :undecided
}

// The model's thresholds are all below `plenty`.
test "each answer does just what its question says" (drawn: model.Drawn, picked: u16) {
  case = drawn.case()
  policy = drawn.policy()
  questions = to_settle(case, policy)
  expect questions.is_empty() == (model.verdict(case, policy) != :undecided)

  for question in questions {
    open = estimate_of(case, question.fact)
    top = open.high else model.plenty
    last_low = question.if_low?.answers.high else open.low
    first_high = question.if_high?.answers.low else top
    edges = [open.low, last_low, last_low + 1, first_high - 1, first_high, top, picked % 400]
    for answer in edges.filter(edge => open.low <= edge <= top) {
      verdict = model.verdict(answered(case, question.fact, Estimate.exactly(answer)), policy)
      expect verdict == promised(question, answer)
      expect verdict != :undecided or question.power() != :settles
    }
  }
}

test "a cost is asked about until the lowest amounts of its kind, together, reach the cap" {
  costs =
    [between(40, 90), between(60, 60)].map(amount => Entry { ..monthly(amount), kind: :medical })
  case = applicant(missing(), [], costs)
  (cap, count) = each((101, 2), (100, 1), (0, 1))
  policy = office.with_caps(Map.of_pairs([(DeductionKind.medical, Natural(cap))]))
  expect to_settle(case, policy).size == count
}
