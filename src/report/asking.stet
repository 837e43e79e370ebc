// Words the questions, which the report and --explain both end with.
import ../case { Case, Entry, Natural }
import ../questions { Fact, Question }
import ../results { Screened }
import ./money { dollars }
import ./printable { paragraph }

// What a fact is called, and the entry whose amount it is. Only nights have no entry.
fn subject(case: Case, fact: Fact) -> (Text, Entry?) {
  match fact {
    :own_income(at) => ("{case.name}'s {case.income[at].label}", case.income[at])
    :nights(person) => ("{case.people[person].name}'s nights in the home", none)
    :their_income(person, at) => {
      entry = case.people[person].income[at]
      ("{case.people[person].name}'s {entry.label}", entry)
    }
    :deduction(at) => (case.deductions[at].label, case.deductions[at])
  }
}

fn answer_words(answer: Natural, entry: Entry?) -> Text {
  match entry?.period {
    none => "{answer} a year"
    some(:once_in(_)) => dollars(answer)
    some(:regular(frequency)) => "{dollars(answer)} {frequency.words}"
  }
}

pub fn question_lines(case: Case, question: Question) -> List<Text> {
  (name, entry) = subject(case, question.fact)
  heading = match question.power() {
    :settles => "Settles it"
    :may_settle => "May settle it"
    :not_alone => "Not enough alone"
  }

  var lines: List<Text> = ["  {heading}: {name}"]
  if question.if_low is some(outcome) {
    most = outcome.answers.high else panic("the lowest answers end at a cut")
    lines.push("    {outcome.verdict.name} if at most {answer_words(most, entry)}")
  }

  if question.if_high is some(outcome) {
    lines.push("    {outcome.verdict.name} if at least {answer_words(outcome.answers.low, entry)}")
  }

  lines
}

pub fn what_to_ask(screened: Screened) -> Text {
  case = screened.case
  var lines: List<Text> = ["{case.id} {case.name} is undecided."]
  for question in screened.to_ask { lines.append(question_lines(case, question)) }
  paragraph(lines)
}
