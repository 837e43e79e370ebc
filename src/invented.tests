// Invents an office's limits and its applicants, and writes them as files. They use every
// part of README.md's format, and none of the program's types. Amounts are in cents.
import json
import random { Rng }

// A number as a caseworker gave it.
pub type Typed = left_out | null | exactly(Int) | range(Int?, Int?)

pub type Line =
  | regular(source: Text, amount: Typed, per: Text)
  | irregular(source: Text, payments: List<Typed>, weeks: Int)

pub data Other {
  name: Text,
  relationship: Text,
  opposing_party: Bool?,
  nights: Typed,
  income: List<Line>?,
}

// A deduction's `source` is its kind.
pub data Applicant {
  id: Text,
  name: Text,
  income: List<Line>?,
  people: List<Other>,
  deductions: List<Line>?,
}

pub data BySize { rows: List<Int>, additional: Int }

pub data Office {
  limits: BySize,
  applicants: List<Applicant>,
  ceiling: BySize? = none,
  caps: Map<Text, Int>? = none,
}

// Which of the options that limit deductions an office uses.
pub type Uses = neither | ceiling | caps | both

// Its options on the command line, where each file is named after its option.
pub fn Office.flags(self) -> Text {
  ceiling = if @ceiling is none { "" } else { " --ceiling ceiling" }
  if @caps is none { ceiling } else { "{ceiling} --caps caps" }
}

pub const kinds: List<Text> = ["child_support", "dependent_care", "medical", "work_expenses"]

fn pick<T: Copy>(edit rng: Rng, choices: [T]) -> T { choices[rng.below(choices.size)] }

// Most are round, or a cent more, so that totals often land right on a limit or just over it.
fn cents(edit rng: Rng, most: Int) -> Int {
  if rng.chance(0.3) {
    rng.below(most)
  } else {
    rng.below(6) * most / 5 + pick(edit rng, [0, 0, 1])
  }
}

fn typed(edit rng: Rng, a: Int, b: Int) -> Typed {
  match rng.below(16) {
    0 => :left_out
    1 => :null
    2 => :range(a, none)
    3 => :range(none, a)
    4 => :range(none, none)
    5..=7 => :range(min(a, b), max(a, b))
    else => :exactly(a)
  }
}

fn amount(edit rng: Rng, most: Int) -> Typed {
  a = cents(edit rng, most)
  b = cents(edit rng, most)
  typed(edit rng, a, b)
}

fn regular(edit rng: Rng, source: Str, most_a_month: Int) -> Line {
  per = pick(edit rng, ["week", "two_weeks", "half_month", "month", "month", "year"])
  most = match per {
    "week" => most_a_month / 4
    "month" => most_a_month
    "year" => most_a_month * 12
    else => most_a_month / 2
  }

  :regular(source, amount(edit rng, most), per)
}

fn income(edit rng: Rng) -> List<Line>? {
  if rng.chance(0.08) { return none }

  List.filled_by(pick(edit rng, [0, 1, 1, 2, 3]), _ => {
    source = pick(edit rng, ["wages", "Wages", "tips", "pension"])
    if rng.chance(0.8) { return regular(edit rng, source, 100_000) }

    payments = List.filled_by(1 + rng.below(3), _ => amount(edit rng, 50_000))
    Line.irregular(source, payments, pick(edit rng, [1, 3, 4, 13]))
  })
}

fn deductions(edit rng: Rng) -> List<Line>? {
  if rng.chance(0.08) { return none }

  List.filled_by(rng.below(4), _ => {
    kind = pick(edit rng, kinds)
    regular(edit rng, kind, 50_000)
  })
}

fn other(edit rng: Rng, name: Str) -> Other {
  nights = [0, 1, 181, 182, 183, 365, 366]
  a = pick(edit rng, nights)
  b = pick(edit rng, nights)
  Other {
    name,
    relationship: pick(edit rng, ["partner", "child", "dependent", "other"]),
    opposing_party: if rng.chance(0.4) { rng.chance(0.5) } else { none },
    nights: typed(edit rng, a, b),
    income: income(edit rng),
  }
}

// Some ceilings equal their limits, and the table may be a row longer than theirs.
fn ceiling_above(edit rng: Rng, limits: BySize) -> BySize {
  var rows = limits.rows.map(limit => limit + cents(edit rng, 50_000)).sorted()
  if rng.chance(0.5) {
    rows.push(rows[rows.size - 1] + limits.additional + cents(edit rng, 50_000))
  }

  BySize { rows, additional: limits.additional + cents(edit rng, 20_000) }
}

// From none of the kinds to all of them, in any order.
fn caps(edit rng: Rng) -> Map<Text, Int> {
  var shuffled = copy kinds
  rng.shuffle(edit shuffled)
  capped = shuffled[..pick(edit rng, [0, 1, 2, 3, 4, 4])]
  Map.of(capped, kind => (kind, cents(edit rng, 50_000)))
}

// No table falls, and one may be shorter than a household. A seed gives the same limits and
// applicants whatever the office uses.
pub fn office(seed: Int, applicants: Size, options: Uses = :neither) -> Office {
  var rng = random.new(seed)
  rows = List.filled_by(1 + rng.below(4), at => 60_000 + at * 40_000 + cents(edit rng, 100_000))
  var made = Office {
    limits: BySize { rows: rows.sorted(), additional: cents(edit rng, 100_000) },
    applicants: List.filled_by(applicants, number => Applicant {
      id: "A{number}",
      name: "Ann {number}",
      income: income(edit rng),
      people: List.filled_by(rng.below(5), at => other(edit rng, "Kim {at}")),
      deductions: deductions(edit rng),
    }),
  }

  ceiling = ceiling_above(edit rng, made.limits)
  if options is :ceiling | :both { made.ceiling = ceiling }
  if options is :caps | :both { made.caps = caps(edit rng) }
  made
}

fn plain_dollars(in_cents: Int) -> Text {
  if in_cents % 100 == 0 {
    "{in_cents / 100}"
  } else {
    "{in_cents / 100}.{(in_cents % 100).zero_pad(2)}"
  }
}

pub fn BySize.csv(self) -> Text {
  var csv = "household_size,monthly_limit\n"
  for at, limit in @rows { csv.add("{at + 1},{plain_dollars(limit)}\n") }
  "{csv}additional,{plain_dollars(@additional)}\n"
}

pub fn caps_csv(by_kind: Map<Text, Int>) -> Text {
  "kind,monthly_cap\n" + by_kind.map((kind, cap) => "{kind},{plain_dollars(cap)}\n").join("")
}

// A field with no value is left out.
fn object(fields: [(Str, Text?)]) -> Text {
  var written = json.object()
  for (name, value) in fields {
    if value is some(text) { written = written.raw(name, text) }
  }

  written.finish()
}

fn Typed.json(self, write: fn(Int) -> Text) -> Text? {
  match self {
    :left_out => none
    :null => "null"
    :exactly(number) => write(number)
    :range(low, high) =>
      object([("low", low.map(n => write(n))), ("high", high.map(n => write(n)))])
  }
}

fn lines_json(lines: List<Line>?, label: Str) -> Text? {
  json.raw_list((try lines).map(line => match line {
    :regular(source, given, per) => object([
      (label, json.quote(source)),
      ("amount", given.json(plain_dollars)),
      ("per", json.quote(per)),
    ])
    :irregular(source, payments, weeks) => object([
      (label, json.quote(source)),
      ("payments", json.raw_list(payments.map(paid => paid.json(plain_dollars) else "null"))),
      ("weeks", "{weeks}"),
    ])
  }))
}

fn Other.json(self) -> Text {
  object([
    ("name", json.quote(@name)),
    ("relationship", json.quote(@relationship)),
    ("opposing_party", @opposing_party.map(flag => "{flag}")),
    ("nights", @nights.json(count => "{count}")),
    ("income", lines_json(@income, "source")),
  ])
}

pub fn Office.applicants_json(self) -> Text {
  json.raw_list(@applicants.map(applicant => object([
    ("id", json.quote(applicant.id)),
    ("name", json.quote(applicant.name)),
    ("income", lines_json(applicant.income, "source")),
    ("people", json.raw_list(applicant.people.map(person => person.json()))),
    ("deductions", lines_json(applicant.deductions, "kind") else "null"),
  ])))
}
