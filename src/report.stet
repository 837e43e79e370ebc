// Words the results for a caseworker.
import printf
import unicode
import ./case { Case, DeductionKind, Entry, Membership, Natural }
import ./deductions
import ./income { Range }
import ./policy { Caps, Policy }
import ./python { OldResult }
import ./questions { Fact, Question }
import ./results { Screened, differ_only_in_old_figures, opponent_may_stay }
import ./screening { SizeRow, Verdict }
import ./truth { differ_only_in_opposing_income }

fn dollars(cents: i128) -> Text {
  whole = "{cents / 100}".with_commas()
  "${whole}.{Int(cents % 100).zero_pad(2)}"
}

fn signed_dollars(cents: i128) -> Text {
  if cents > 0 {
    "+{dollars(cents)}"
  } else if cents < 0 {
    "-{dollars(-cents)}"
  } else {
    dollars(0)
  }
}

fn monthly_cents(yearly_cents: i128) -> i128 {
  // Rounding up makes the figure exceed a monthly limit just when the exact amount does.
  claim every limit: Natural { (result > limit) == (yearly_cents > limit * 12) }

  (yearly_cents + 11) / 12
}

fn monthly_dollars(yearly_cents: i128) -> Text { dollars(monthly_cents(yearly_cents)) }

fn monthly_range(yearly: Range) -> Text {
  low = monthly_dollars(yearly.low)
  match yearly.high {
    some(high) if high == yearly.low => low
    some(high) => "{low} to {monthly_dollars(high)}"
    none => if yearly.low == 0 { "unknown" } else { "{low} or more" }
  }
}

fn size_cells(row: SizeRow) -> List<Text> {
  var cells: List<Text> = ["{row.size}", monthly_range(row.countable), dollars(row.monthly_limit)]
  if row.monthly_ceiling is some(ceiling) {
    cells.append([monthly_range(row.gross), dollars(ceiling)])
  }

  cells
}

// How far a row's monthly income is above the old screener's, if each is one amount.
fn difference(countable: Range, old_income: i128?) -> i128? {
  claim (result is not none) == (old_income is not none and countable.high == countable.low)

  if countable.high != countable.low { return none }

  monthly_cents(countable.low) - try old_income
}

fn difference_cells(countable: Range, old_income: i128?) -> List<Text> {
  claim result.size == 2

  // The old income and the difference add up to just what's printed as the monthly income.
  claim if old_income is some(old_cents) and difference(countable, old_income) is some(moved) {
    result[0] == dollars(old_cents)
      and result[1] == signed_dollars(moved)
      and monthly_range(countable) == dollars(old_cents + moved)
  }

  claim if difference(countable, old_income) is none { result[1] == "-" }
  claim result[0] == if old_income is some(old_cents) { dollars(old_cents) } else { "-" }

  [
    old_income.map(cents => dollars(cents)) else "-",
    difference(countable, old_income).map(cents => signed_dollars(cents)) else "-",
  ]
}

// A household whose size is uncertain has a row for each size.
fn results_table(results: [Screened], policy: Policy, compare: Bool) -> Text {
  var rows: List<List<Text>> = [["ID", "Name", "Old", "New", "Size", "Monthly income", "Limit"]]
  var alignments: List<unicode.Align> = [:left, :left, :left, :left, :right, :right, :right]
  if policy.ceilings is not none {
    rows[0].append(["Gross income", "Ceiling"])
    alignments.append([:right, :right])
  }

  if compare {
    rows[0].append(["Old income", "Difference"])
    alignments.append([:right, :right])
  }

  for screened in results {
    mark = if screened.has_changed() { " *" } else { "" }
    who: List<Text> = [
      screened.case.id,
      screened.case.name,
      screened.old_verdict.name,
      "{screened.verdict.name}{mark}",
    ]

    for at, row in screened.rows {
      start: List<Text> = if at == 0 { who } else { ["", "", "", ""] }
      var cells = start + size_cells(row)
      if compare {
        cells.append(difference_cells(row.countable, screened.old_income()))
      }

      rows.push(cells)
    }
  }

  unicode.format_table(rows, alignments)
}

fn tally(results: [Screened]) -> Text {
  changed = results.filter(screened => screened.has_changed())
  counts = Verdict.all.map(now => "{changed.count(each => each.verdict == now)} to {now.name}")
  "* Changed for {changed.size} of {results.size}: {counts.join(", ")}.\n"
}

// A difference in the table, and the position of the applicant whose row it's on.
data Moved { applicant: Size, cents: i128 }

// Whether none of an applicant's differences is more than `cents` from zero.
spec fn moved_at_most(screened: Screened, cents: Int) -> Bool {
  every row in screened.rows {
    if difference(row.countable, screened.old_income()) is some(moved) { -cents <= moved <= cents }
  }
}

// In a tie it's the first. It's none if no income moved.
fn largest_difference(results: [Screened]) -> Moved? {
  claim every screened in results { moved_at_most(screened, (result?.cents else 0).abs()) }
  claim if result is some(largest) {
    largest.cents != 0
      and results.get(largest.applicant) is some(named)
      and (any row in named.rows {
        difference(row.countable, named.old_income()) == largest.cents
      })
      and every earlier in results[..largest.applicant] {
        moved_at_most(earlier, largest.cents.abs() - 1)
      }
  }

  var largest: Moved? = none
  for applicant, screened in results {
    for row in screened.rows {
      cents = difference(row.countable, screened.old_income()) else continue
      if cents.abs() > (largest?.cents else 0).abs() { largest = Moved { applicant, cents } }
    }
  }

  largest
}

fn largest_difference_line(results: [Screened]) -> Text {
  largest = largest_difference(results) else return "Largest difference: none.\n"
  case = results[largest.applicant].case
  paragraph(["Largest difference: {case.id} {case.name}, {signed_dollars(largest.cents)}."])
}

// What a fact is called, and the entry whose amount it is. Only nights have no entry.
fn subject(case: Case, fact: Fact) -> (Text, Entry?) {
  match fact {
    :own_income(at) => ("{case.name}'s {case.income[at].label}", case.income[at])
    :nights(person) => ("{case.people[person].name}'s nights in the home", none)
    :their_income(person, at) => {
      entry = case.people[person].income[at]
      ("{case.people[person].name}'s {entry.label}", entry)
    }
    :deduction(at) => (case.deductions[at].label, case.deductions[at])
  }
}

fn answer_words(answer: Natural, entry: Entry?) -> Text {
  match entry?.period {
    none => "{answer} a year"
    some(:once_in(_)) => dollars(answer)
    some(:regular(frequency)) => "{dollars(answer)} {frequency.words}"
  }
}

fn question_lines(case: Case, question: Question) -> List<Text> {
  (name, entry) = subject(case, question.fact)
  heading = match question.power() {
    :settles => "Settles it"
    :may_settle => "May settle it"
    :not_alone => "Not enough alone"
  }

  var lines: List<Text> = ["  {heading}: {name}"]
  if question.if_low is some(outcome) {
    most = outcome.answers.high else panic("the lowest answers end at a cut")
    lines.push("    {outcome.verdict.name} if at most {answer_words(most, entry)}")
  }

  if question.if_high is some(outcome) {
    lines.push("    {outcome.verdict.name} if at least {answer_words(outcome.answers.low, entry)}")
  }

  lines
}

// The table leaves these three out, and a name has to read the same there and below it.
fn without_direction_marks(line: Str) -> Text {
  line.replace("\u{200e}", "").replace("\u{200f}", "").replace("\u{61c}", "")
}

// Names and labels come from a file, so they mustn't reach the terminal with control characters.
fn paragraph(lines: [Text]) -> Text {
  lines.map(line => "{printf.replace_control_chars(without_direction_marks(line))}\n").join("")
}

fn what_to_ask(screened: Screened) -> Text {
  case = screened.case
  var lines: List<Text> = ["{case.id} {case.name} is undecided."]
  for question in screened.to_ask { lines.append(question_lines(case, question)) }
  paragraph(lines)
}

pub fn summary(results: [Screened], policy: Policy, compare: Bool = false) -> Text {
  var totals = tally(results)
  if compare { totals.add(largest_difference_line(results)) }

  var sections: List<Text> = [results_table(results, policy, compare), totals]
  for screened in results {
    if screened.verdict == :undecided { sections.push(what_to_ask(screened)) }
  }

  sections.join("\n")
}

table standing(membership: Membership) -> Str {
  :member          => "in the household"
  :uncertain       => "may be in the household"
  :opposing_party  => "not counted, as the opposing party"
  :not_family      => "not counted, as neither family nor a dependent"
  :lives_elsewhere => "not counted, as living elsewhere for most of the year"
}

fn entry_lines(entries: [Entry]) -> List<Text> {
  entries.map(entry => "    {entry.label}: {monthly_range(income.yearly(entry))}")
}

fn cap_lines(costs: [Entry], caps: Caps) -> List<Text> {
  var lines = List<Text>()
  for kind in DeductionKind.all {
    if caps.get(kind) is some(cap) and costs.any(cost => cost.kind == kind) {
      allowed = monthly_range(deductions.after_cap(costs, kind, caps))
      lines.push("    {kind.label} after its cap of {dollars(cap)}: {allowed}")
    }
  }

  lines
}

fn new_working(row: SizeRow) -> Text {
  against = "{monthly_range(row.countable)} against {dollars(row.monthly_limit)}"
  line = "household of {row.size}, {against}"
  ceiling = row.monthly_ceiling else return line
  "{line}; gross {monthly_range(row.gross)} against a ceiling of {dollars(ceiling)}"
}

fn old_working(screened: Screened) -> Text {
  figures = screened.old_figures
    else return "figures withheld, since it doesn't leave out the opposing party"
  "household of {figures.household_size}, {dollars(figures.income)} against {dollars(figures.limit)}"
}

// How one applicant's verdict was reached.
pub fn working(screened: Screened, policy: Policy) -> Text {
  case = screened.case
  var lines: List<Text> = [
    "{case.id} {case.name}, in dollars a month",
    "  {case.name}: the applicant",
  ]
  lines.append(entry_lines(case.income))
  for person in case.people {
    lines.push("  {person.name}: {standing(person.membership())}")
    if person.membership() is :member | :uncertain { lines.append(entry_lines(person.income)) }
  }

  if not case.deductions.is_empty() { lines.push("  Deductions") }
  lines.append(entry_lines(case.deductions))
  if policy.caps is some(caps) { lines.append(cap_lines(case.deductions, caps)) }

  lines.push("  New: {screened.verdict.name}")
  for row in screened.rows { lines.push("    {new_working(row)}") }

  lines.push("  Old: {screened.old_verdict.name}")
  lines.push("    {old_working(screened)}")
  for question in screened.to_ask { lines.append(question_lines(case, question)) }
  paragraph(lines)
}

// The opposing party's income changes nothing in the report, unless it changes the old verdict.
// `old_a` and `old_b` are what the old screener makes of each case, so their figures may differ.
pub proof fn opposing_income_is_never_shown(
  a: Case,
  b: Case,
  old_a: OldResult,
  old_b: OldResult,
  policy: Policy,
) {
  require differ_only_in_opposing_income(a, b) and policy.limits.size > a.people.size
  require any person in a.people { person.is_opposing_party }
  require old_a.is_eligible == old_b.is_eligible

  claim if Screened(a, old_a, policy) returns from_a and Screened(b, old_b, policy) returns from_b {
    differ_only_in_old_figures(from_a, from_b)
  }

  claim if Screened(a, old_a, policy) returns from_a
      and Screened(b, old_b, policy) returns from_b
      and summary([from_a], policy) returns x
      and summary([from_b], policy) returns y {
    x == y
  }

  if Screened(a, old_a, policy) returns from_a and Screened(b, old_b, policy) returns from_b {
    summary_ignores_old_figures(from_a, from_b, policy)
  }
}

// Without --compare, the report has none of the old figures, whether or not they're withheld.
proof fn summary_ignores_old_figures(a: Screened, b: Screened, policy: Policy) {
  require differ_only_in_old_figures(a, b)

  claim if summary([a], policy) returns x and summary([b], policy) returns y { x == y }

  prove if tally([a]) returns x and tally([b]) returns y { x == y }
  prove if what_to_ask(a) returns x and what_to_ask(b) returns y { x == y }
  prove if results_table([a], policy, false) returns x
      and results_table([b], policy, false) returns y {
    x == y
  }
}

// Nor does it change what --compare or --explain prints. If no opposing party stays a night, that
// takes the old screener's word: where it says that it left them out, its figures don't depend on
// their income.
pub proof fn opposing_income_is_never_compared(
  a: Case,
  b: Case,
  old_a: OldResult,
  old_b: OldResult,
  policy: Policy,
) {
  require differ_only_in_opposing_income(a, b) and policy.limits.size > a.people.size
  require any person in a.people { person.is_opposing_party }
  require old_a.is_eligible == old_b.is_eligible
  require opponent_may_stay(a)
    or (old_a.counts_opposing_party and old_b.counts_opposing_party)
    or old_a == old_b

  claim if Screened(a, old_a, policy) returns from_a and Screened(b, old_b, policy) returns from_b {
    from_a == from_b
      and working(from_a, policy) == working(from_b, policy)
      and summary([from_a], policy, true) == summary([from_b], policy, true)
  }
}
