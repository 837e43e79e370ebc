// Works out the whole report for an invented office the slow way, from README.md and NOTES.md. It
// shares no code with the program, or with the old screener. Amounts are in cents.
import unicode
import ./invented { Applicant, BySize, Line, Office, Other, Typed }

type Kind = income | deduction | nights

// One number on the form. `person` is none for the applicant's own, and for a deduction.
data Blank {
  kind: Kind,
  person: Int?,
  label: Text,
  low: Int,
  high: Int?,
  per: Text,  // A frequency, or "payment".
  weeks: Int = 1,
}

// `endless` stands for no top, and `far` for an answer past every threshold.
const endless = 1_000_000_000_000_000
const far = 1_000_000_000

// The times a year, the old screener's times in twelve four-week months, and the report's words.
table frequency(per: Str) -> (Int, Int, Str) {
  "week"       => (52, 48, " a week")
  "two_weeks"  => (26, 24, " every two weeks")
  "half_month" => (24, 24, " twice a month")
  "month"      => (12, 12, " a month")
  "year"       => (1, 1, " a year")
  else         => (52, 48, "")
}

table deduction_label(kind: Str) -> Str {
  "child_support"  => "child support paid"
  "dependent_care" => "dependent care"
  "medical"        => "medical costs"
  else             => "work expenses"
}

fn ends(given: Typed) -> (Int?, Int?) {
  match given {
    :left_out | :null => (none, none)
    :exactly(number) => (number, number)
    :range(low, high) => (low, high)
  }
}

fn name_of(line: Line) -> Text {
  match line {
    :regular(source, _, _) | :irregular(source, _, _) => source
  }
}

fn label_at(lines: [Line], at: Int, kind: Kind) -> Text {
  name = name_of(lines[at])
  label: Text = if kind == :income { name } else { deduction_label(name) }
  alike = lines.map(line => name_of(line).equals_no_case_ascii(name))
  total = alike.count(is_alike => is_alike)
  if total == 1 { return label }

  "{label} (entry {alike[..at + 1].count(is_alike => is_alike)} of {total})"
}

// Each amount in a list, with its label, its frequency and its weeks.
fn amounts(lines: [Line], kind: Kind) -> List<(Text, Typed, Text, Int)> {
  var found = List<(Text, Typed, Text, Int)>()
  for position, line in lines {
    label = label_at(lines, position, kind)
    match line {
      :regular(_, given, per) => found.push((label, given, per, 1))
      :irregular(_, payments, weeks) => for at, given in payments {
        found.push(("{label}, payment {at + 1}", given, "payment", weeks))
      }
    }
  }

  found
}

fn blanks_in(listed: List<Line>?, kind: Kind, person: Int?) -> List<Blank> {
  total = if kind == :income { "total income" } else { "total deductions" }
  lines =
    listed else return [Blank { kind, person, label: total, low: 0, high: none, per: "month" }]
  amounts(lines, kind).map(((label, given, per, weeks)) => {
    Blank { kind, person, label, low: ends(given).0 else 0, high: ends(given).1, per, weeks }
  })
}

fn standing(person: Other) -> Str {
  (fewest, most) = ends(person.nights)
  if person.opposing_party == true { return "not counted, as the opposing party" }
  if person.relationship == "other" { return "not counted, as neither family nor a dependent" }
  if (most else 366) < 182 {
    return "not counted, as living elsewhere for most of the year"
  }

  if (fewest else 0) < 182 { "may be in the household" } else { "in the household" }
}

// All the numbers that could count, in the form's order.
fn blanks_of(office: Office, applicant: Applicant) -> List<Blank> {
  var blanks = blanks_in(applicant.income, :income, none)
  for at, person in applicant.people {
    if standing(person).starts_with("not counted") { continue }

    (low, high) = ends(person.nights)
    label = "nights in the home"
    blanks.push(Blank {
      kind: :nights,
      person: at,
      label,
      low: low else 0,
      high: high else 366,
      per: "",
    })

    blanks.append(blanks_in(person.income, :income, at))
  }

  var costs = copy applicant.deductions
  if costs is none and office.caps is not none {
    costs = invented.kinds.map(kind => Line.regular(kind, :null, "month"))
  }

  blanks + blanks_in(costs, :deduction, none)
}

fn Blank.yearly(self) -> (Int, Int) {
  times = frequency(@per).0
  (@low * times / @weeks, @high.map(high => high * times / @weeks) else endless)
}

fn BySize.amount(self, size: Int) -> Int {
  var amount = 0
  for at in 0..size { amount = @rows.get(at) else (amount + @additional) }
  amount
}

fn Office.limit(self, size: Int) -> Int { @limits.amount(size) }

// The smallest size whose amount is below that of any smaller size, in the table or past it.
fn BySize.fall(self) -> Text? {
  for size in 2..@rows.size + 3 {
    for smaller in 1..size {
      if @amount(size) < @amount(smaller) {
        return "household size {size} is below the one for size {size - 1}"
      }
    }
  }

  none
}

// Why the office's tables can't be used, if they can't.
pub fn refusal(office: Office) -> Text? {
  for size in 1..=1 + (office.applicants.map(each => each.people.size).max() else 0) {
    if office.ceiling is some(ceiling) and ceiling.amount(size) < office.limit(size) {
      return "ceiling: the ceiling for household size {size} is below the limit"
    }
  }

  if office.limits.fall() is some(fall) { return "limits: the limit for {fall}" }
  "ceiling: the ceiling for {try office.ceiling?.fall()}"
}

fn Office.countable(self, size: Int, gross: Int, deductions: Int) -> Int {
  if @ceiling is some(ceiling) and gross > ceiling.amount(size) * 12 { return gross }
  max(gross - deductions, 0)
}

// The least and most that some amounts come to in a year.
fn added_up(blanks: [Blank]) -> (Int, Int) {
  (blanks.sum(blank => blank.yearly().0), blanks.sum(blank => blank.yearly().1))
}

fn costs_of(blanks: [Blank], kind: Str) -> List<Blank> {
  blanks.filter(
    blank => blank.kind == :deduction and blank.label.starts_with(deduction_label(kind))
  )
}

// The least and most that may be deducted in a year. What a kind pays past its cap is taken back.
fn Office.deductible(self, blanks: [Blank]) -> (Int, Int) {
  var total = added_up(blanks.filter(blank => blank.kind == :deduction))
  for kind, cap in @caps else Map() {
    (least, most) = added_up(costs_of(blanks, kind))
    total = (total.0 - max(least - cap * 12, 0), total.1 - max(most - cap * 12, 0))
  }

  total
}

// The least and most countable yearly income of one household, and the same of its gross income.
data Row { size: Int, least: Int, most: Int, gross: (Int, Int) }

// Tries every household that the nights allow.
fn rows_of(office: Office, blanks: [Blank]) -> List<Row> {
  var households: List<List<Int>> = [[]]
  for blank in blanks {
    if blank.kind != :nights { continue }

    joined = households.map(members => members + [blank.person else panic("nights are someone's")])
    if blank.low >= 182 { households.clear() }
    if (blank.high else 366) >= 182 { households.append(joined) }
  }

  deductions = office.deductible(blanks)
  var rows = List<Row>()
  for members in households {
    size = 1 + members.size
    gross = added_up(blanks.filter(blank => {
      blank.kind == :income and if blank.person is some(at) { members.has(at) } else { true }
    }))

    least = office.countable(size, gross.0, deductions.1)
    most = office.countable(size, gross.1, deductions.0)
    rows.push(Row { size, least, most, gross })
  }

  rows.sorted_by(row => row.size)
}

fn verdict(office: Office, blanks: [Blank]) -> Text {
  rows = rows_of(office, blanks)
  if rows.all(row => row.most <= office.limit(row.size) * 12) { return "eligible" }
  if rows.all(row => row.least > office.limit(row.size) * 12) { "ineligible" } else { "undecided" }
}

// The old screener's size and monthly income. A range is its middle, so sums are kept doubled, and
// in parts that each of the invented `weeks` divides.
fn old_figures(applicant: Applicant) -> (Int, Int) {
  staying = applicant.people.filter(person => person.nights != :exactly(0))
  lines = (applicant.income else []) + staying.flat_map(person => person.income else [])
  parts = amounts(lines, :income).sum(((_, given, per, weeks)) => {
    (low, high) = ends(given)
    ((low else high else 0) + (high else low else 0)) * frequency(per).1 * (156 / weeks)
  })

  (1 + staying.size, parts / (2 * 12 * 156))
}

fn old_counts_an_opponent(applicant: Applicant) -> Bool {
  applicant.people.any(person => person.opposing_party == true and person.nights != :exactly(0))
}

fn old_verdict(office: Office, applicant: Applicant) -> Text {
  (size, income) = old_figures(applicant)
  if income <= office.limit(size) { "eligible" } else { "ineligible" }
}

fn dollars(cents: Int) -> Text { "${(cents / 100).with_commas()}.{(cents % 100).zero_pad(2)}" }

fn monthly(least: Int, most: Int) -> Text {
  low = dollars(least.ceil_div(12))
  if most > endless / 2 {
    return if least == 0 { "unknown" } else { "{low} or more" }
  }

  if most == least { low } else { "{low} to {dollars(most.ceil_div(12))}" }
}

fn widest(ranges: [(Int, Int)]) -> Text {
  least = ranges.map(range => range.0).sorted()[0]
  most = ranges.map(range => range.1).sorted()[ranges.size - 1]
  monthly(least, most)
}

// Each size, with its income and its limit as they're printed, and then any gross and ceiling.
fn printed_rows(office: Office, blanks: [Blank]) -> List<List<Text>> {
  rows = rows_of(office, blanks)
  var printed = List<List<Text>>()
  for size in rows[0].size..=rows[rows.size - 1].size {
    alike = rows.filter(row => row.size == size)
    countable = widest(alike.map(row => (row.least, row.most)))
    var cells: List<Text> = ["{size}", countable, dollars(office.limit(size))]
    if office.ceiling is some(ceiling) {
      cells.append([widest(alike.map(row => row.gross)), dollars(ceiling.amount(size))])
    }

    printed.push(cells)
  }

  printed
}

fn verdict_if(office: Office, take blanks: List<Blank>, at: Int, answer: Int) -> Text {
  blanks[at].low = answer
  blanks[at].high = answer
  verdict(office, blanks)
}

// The verdict that the answer `from` gives, and the last answer on the way to `to` that gives it.
fn threshold(office: Office, blanks: List<Blank>, at: Int, from: Int, to: Int) -> (Text, Int)? {
  given = verdict_if(office, blanks, at, from)
  if given == "undecided" { return none }

  step = (to - from).sign()
  var last = from
  for bit in reverse 0..31 {
    further = last + step * (1 << bit)
    if (to - further) * step >= 0 and verdict_if(office, blanks, at, further) == given {
      last = further
    }
  }

  (given, last)
}

fn Blank.answer(self, number: Int) -> Text {
  if @kind == :nights { "{number} a year" } else { dollars(number) + frequency(@per).2 }
}

fn Office.is_used_up(self, blanks: [Blank], blank: Blank) -> Bool {
  (@caps else Map()).any((kind, cap) => {
    costs_of(blanks, kind).has(blank) and added_up(costs_of(blanks, kind)).0 >= cap * 12
  })
}

fn questions(office: Office, applicant: Applicant) -> Text {
  blanks = blanks_of(office, applicant)
  if verdict(office, blanks) != "undecided" { return "" }

  var settling = "", helping = "", others = ""
  for at, blank in blanks {
    if blank.high == blank.low or (blank.kind == :nights and blank.low >= 182) { continue }
    if office.is_used_up(blanks, blank) { continue }

    owner = if blank.person is some(person) {
      applicant.people[person].name
    } else {
      applicant.name
    }

    var text = if blank.kind == :deduction {
      "{blank.label}\n"
    } else {
      "{owner}'s {blank.label}\n"
    }

    lower = threshold(office, blanks, at, blank.low, blank.high else far)
    upper = threshold(office, blanks, at, blank.high else far, blank.low)
    if lower is some((given, last)) { text.add("    {given} if at most {blank.answer(last)}\n") }
    if upper is some((given, first)) { text.add("    {given} if at least {blank.answer(first)}\n") }
    match (lower, upper) {
      (some((_, last)), some((_, first))) if first == last + 1 =>
        settling.add("  Settles it: {text}")
      (none, none) => others.add("  Not enough alone: {text}")
      else => helping.add("  May settle it: {text}")
    }
  }

  settling + helping + others
}

// Reads a printed figure back. A range, "or more", "unknown" and "-" aren't one.
fn cents_in(cell: Str) -> Int? {
  cell.replace("$", "").replace(",", "").replace(".", "").to_int()
}

// The old income, and what's left when it's taken from the monthly income, as both are printed.
fn compared(applicant: Applicant, monthly_income: Str) -> List<Text> {
  if old_counts_an_opponent(applicant) { return ["-", "-"] }

  old_income = old_figures(applicant).1
  now = cents_in(monthly_income) else return [dollars(old_income), "-"]
  sign = ["-", "", "+"][(now - old_income).sign() + 1]
  [dollars(old_income), "{sign}{dollars((now - old_income).abs())}"]
}

// Reads the last column of the table's rows. An extra row belongs to the applicant above it.
fn largest_line(rows: [List<Text>]) -> Text {
  var who = "", moves = List<(Int, Text)>()
  for row in rows {
    if row[0] != "" { who = "{row[0]} {row[1]}" }
    cell = row[row.size - 1]
    if cents_in(cell) is some(cents) and cents != 0 { moves.push((cents, "{who}, {cell}")) }
  }

  named = moves.sorted_by(move => -move.0.abs()).first()?.1 else "none"
  "Largest difference: {named}.\n"
}

pub fn summary(office: Office, compare: Bool = false) -> Text {
  var cells: List<List<Text>> = [["ID", "Name", "Old", "New", "Size", "Monthly income", "Limit"]]
  if office.ceiling is not none { cells[0].append(["Gross income", "Ceiling"]) }
  if compare { cells[0].append(["Old income", "Difference"]) }
  var changes = List<Text>(), to_ask = ""
  for applicant in office.applicants {
    old_outcome = old_verdict(office, applicant)
    now = verdict(office, blanks_of(office, applicant))
    var who: List<Text> = [
      applicant.id,
      applicant.name,
      old_outcome,
      if now == old_outcome { now } else { "{now} *" },
    ]
    for row in printed_rows(office, blanks_of(office, applicant)) {
      cells.push(if compare { who + row + compared(applicant, row[1]) } else { who + row })
      who = ["", "", "", ""]
    }

    if now != old_outcome { changes.push(now) }
    if now == "undecided" {
      to_ask.add("\n{applicant.id} {applicant.name} is undecided.\n{questions(office, applicant)}")
    }
  }

  counts = ["eligible", "ineligible", "undecided"].map(
    now => "{changes.count(each => each == now)} to {now}"
  )
  sides = List.filled_by(cells[0].size, at => if at < 4 { unicode.Align.left } else { :right })
  largest = if compare { largest_line(cells[1..]) } else { "" }
  unicode.format_table(cells, sides)
    + "\n* Changed for {changes.size} of {office.applicants.size}: {counts.join(", ")}.\n"
    + largest
    + to_ask
}

fn amount_lines(blanks: [Blank], kind: Kind, person: Int?) -> Text {
  theirs = blanks.filter(blank => blank.kind == kind and blank.person == person)
  theirs.map(blank => "    {blank.label}: {monthly(blank.yearly().0, blank.yearly().1)}\n").join("")
}

pub fn working(office: Office, applicant: Applicant) -> Text {
  blanks = blanks_of(office, applicant)
  var text = "{applicant.id} {applicant.name}, in dollars a month\n"
  text.add("  {applicant.name}: the applicant\n{amount_lines(blanks, :income, none)}")
  for at, person in applicant.people {
    text.add("  {person.name}: {standing(person)}\n{amount_lines(blanks, :income, at)}")
  }

  deducted = amount_lines(blanks, :deduction, none)
  if deducted != "" { text.add("  Deductions\n{deducted}") }
  for kind in invented.kinds {
    cap = office.caps?.get(kind) else continue
    if costs_of(blanks, kind).is_empty() { continue }

    (least, most) = added_up(costs_of(blanks, kind))
    allowed = monthly(min(least, cap * 12), min(most, cap * 12))
    text.add("    {deduction_label(kind)} after its cap of {dollars(cap)}: {allowed}\n")
  }

  text.add("  New: {verdict(office, blanks)}\n")
  for row in printed_rows(office, blanks) {
    gross = if row.size > 3 { "; gross {row[3]} against a ceiling of {row[4]}" } else { "" }
    text.add("    household of {row[0]}, {row[1]} against {row[2]}{gross}\n")
  }

  text.add("  Old: {old_verdict(office, applicant)}\n")
  (size, income) = old_figures(applicant)
  if old_counts_an_opponent(applicant) {
    text.add("    figures withheld, since it doesn't leave out the opposing party\n")
  } else {
    text.add("    household of {size}, {dollars(income)} against {dollars(office.limit(size))}\n")
  }

  text + questions(office, applicant)
}
