// Words --explain.
import ../case { DeductionKind, Entry, Membership }
import ../deductions
import ../income
import ../policy { Caps, Policy }
import ../results { Screened }
import ../screening { SizeRow }
import ./asking { question_lines }
import ./money { dollars, monthly_range }
import ./printable { paragraph }

table standing(membership: Membership) -> Str {
  :member          => "in the household"
  :uncertain       => "may be in the household"
  :opposing_party  => "not counted, as the opposing party"
  :not_family      => "not counted, as neither family nor a dependent"
  :lives_elsewhere => "not counted, as living elsewhere for most of the year"
}

fn entry_lines(entries: [Entry]) -> List<Text> {
  entries.map(entry => "    {entry.label}: {monthly_range(income.yearly(entry))}")
}

fn cap_lines(costs: [Entry], caps: Caps) -> List<Text> {
  var lines = List<Text>()
  for kind in DeductionKind.all {
    if caps.get(kind) is some(cap) and costs.any(cost => cost.kind == kind) {
      allowed = monthly_range(deductions.after_cap(costs, kind, caps))
      lines.push("    {kind.label} after its cap of {dollars(cap)}: {allowed}")
    }
  }

  lines
}

fn new_working(row: SizeRow) -> Text {
  against = "{monthly_range(row.countable)} against {dollars(row.monthly_limit)}"
  line = "household of {row.size}, {against}"
  ceiling = row.monthly_ceiling else return line
  "{line}; gross {monthly_range(row.gross)} against a ceiling of {dollars(ceiling)}"
}

fn old_working(screened: Screened) -> Text {
  figures = screened.old_figures
    else return "figures withheld, since it doesn't leave out the opposing party"
  "household of {figures.household_size}, {dollars(figures.income)} against {dollars(figures.limit)}"
}

// How one applicant's verdict was reached.
pub fn working(screened: Screened, policy: Policy) -> Text {
  case = screened.case
  var lines: List<Text> = [
    "{case.id} {case.name}, in dollars a month",
    "  {case.name}: the applicant",
  ]
  lines.append(entry_lines(case.income))
  for person in case.people {
    lines.push("  {person.name}: {standing(person.membership())}")
    if person.membership() is :member | :uncertain { lines.append(entry_lines(person.income)) }
  }

  if not case.deductions.is_empty() { lines.push("  Deductions") }
  lines.append(entry_lines(case.deductions))
  if policy.caps is some(caps) { lines.append(cap_lines(case.deductions, caps)) }

  lines.push("  New: {screened.verdict.name}")
  for row in screened.rows { lines.push("    {new_working(row)}") }

  lines.push("  Old: {screened.old_verdict.name}")
  lines.push("    {old_working(screened)}")
  for question in screened.to_ask { lines.append(question_lines(case, question)) }
  paragraph(lines)
}
