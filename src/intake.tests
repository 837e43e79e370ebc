import ./helpers { ann_with, between, exceptions }

fn with_income(entry: Str) -> Text { ann_with(income: "[{entry}]") }

fn with_child(fields: Str) -> Text {
  ann_with(people: `[{"name": "Kim", "relationship": "child"` + fields + "}]")
}

fn with_amount(amount: Str) -> Text {
  with_income(`{"source": "pay", "per": "week", "amount": ` + amount + "}")
}

fn with_names(opponent: Str, other: Str) -> Text {
  first = json.object().text("name", opponent).text("relationship", "partner")
  second = json.object().text("name", other).text("relationship", "partner")
  ann_with(people: "[{first.bool("opposing_party", true).finish()}, {second.finish()}]")
}

fn amount_of(amount: Str) -> Estimate { read_cases(with_amount(amount))[0].income[0].amount }
fn read_child(fields: Str) -> Person { read_cases(with_child(fields))[0].people[0] }

fn refusal(source: Str) -> Text {
  _ = read_cases(source) catch e { return "{e.path}: {e.reason}" }
  "accepted"
}

test "an amount is a number or a range" {
  expect amount_of("412.5") == Estimate.exactly(41_250)
  expect amount_of("0") == Estimate.exactly(0)
  expect amount_of(`{"low": 1, "high": 2.01}`) == between(100, 201)
  expect amount_of(`{"high": 2}`) == between(0, 200)
  expect amount_of(`{"low": 1}`) == Estimate { low: 100, high: none }
}

test "no way of leaving out an amount reads as zero" {
  expect amount_of(each("null", `{}`, `{"low": null, "high": null}`)) == Estimate.unknown()
  expect read_cases(with_income(`{"source": "pay", "per": "week"}`))[0].income
    == [Entry { label: "pay", amount: Estimate.unknown(), period: :regular(:week) }]
}

test "a list that's left out is unknown, and only an empty one means none" {
  left_out: Str? = each(none, "null")
  unknown = read_cases(ann_with(income: left_out, deductions: left_out))
  expect unknown[0].income.map(entry => entry.amount) == [Estimate.unknown()]
  expect unknown[0].deductions.map(entry => entry.amount) == [Estimate.unknown()]
  expect read_child(each("", `, "income": null`)).income.map(entry => entry.amount)
    == [Estimate.unknown()]

  nothing = read_cases(ann_with(income: "[]", deductions: "[]"))
  expect nothing[0].income.is_empty() and nothing[0].deductions.is_empty()
}

test "irregular pay is an entry for each payment" {
  expect read_cases(with_income(`{"source": "tips", "weeks": 6, "payments": [3, null]}`))[0].income
    == [
      Entry { label: "tips, payment 1", amount: Estimate.exactly(300), period: :once_in(6) },
      Entry { label: "tips, payment 2", amount: Estimate.unknown(), period: :once_in(6) },
    ]
}

test "a deduction has a kind" {
  source = ann_with(deductions: `[{"kind": "medical", "amount": 5, "per": "year"}]`)
  expect read_cases(source)[0].deductions == [
    Entry {
      label: "medical costs",
      amount: Estimate.exactly(500),
      period: :regular(:year),
      kind: :medical,
    },
  ]
  expect refusal(source.replace("medical", "rent"))
    == "[0].deductions[0].kind: must be child_support, dependent_care, medical or work_expenses"
}

test "nights are at most a year" {
  expect read_child(`, "nights": 182`).nights == Estimate.exactly(182)
  expect read_child(`, "nights": {"low": 90}`).nights == between(90, 366)
  expect read_child("").nights == between(0, 366)
  expect read_cases(with_child(`, "nights": 367`)) fails json.Error {
    path: "[0].people[0].nights",
    ..,
  }
}

test "the opposing party can't be lost by a slip" {
  expect read_child(`, "opposing_party": true`).is_opposing_party
  expect not read_child(each("", `, "opposing_party": false`)).is_opposing_party

  slip = each(
    `, "oposing_party": true`,
    `, "opposing_party": "yes"`,
    `, "opposing_party": null`,
    `, "opposing_party": true, "opposing_party": false`,
  )
  expect read_cases(with_child(slip)) fails json.Error { .. }
}

test "nobody is listed twice" {
  again = `}, {"name": " KIM", "relationship": "other", "opposing_party": true`
  expect refusal(with_child(again)) == "[0].people[1].name: is already listed in this case"
  expect refusal(with_child("").replace("Kim", "ann reed"))
    == "[0].people[0].name: is already listed in this case"

  one = `{"id": "1", "name": "Ann", "people": []}`
  expect refusal("[{one}, {one}]") == "[1].id: is another applicant's too"
}

test "the opposing party can't be listed again under a name that reads the same" {
  (opponent, again) = each(
    ("Rex Vale", "Rex  Vale"),
    ("Rex Vale", "Rex\u{a0}Vale"),
    ("Rex Vale", "rex\t\u{3000}VALE\u{202f}"),
    ("Rex Vale", "\u{feff} Rex \u{200b} Va\u{ad}le\u{200e}"),
    ("Rex Vale", "\u{ff32}ex Vale"),
    ("Ren\u{e9} Vale", "Rene\u{200d}\u{301} Vale"),
    ("Rex O'Vale", "Rex O\u{2019}Vale"),
    ("Rex Vale-Lee", "Rex Vale\u{2011}Lee"),
    ("Ali Y\u{131}lmaz", "AL\u{130} YILMAZ"),
    ("Νίκος", "ΝΙΚΟΣ"),
    ("Rex O'Vale", "Rex O\u{b4}Vale"),
    ("Rex O'Vale", "Rex O`Vale"),
    ("Ka'eo Vale", "Ka\u{2bb}eo Vale"),
    ("Rex Vale-Lee", "Rex Vale - Lee"),
    ("Rex Vale", "Rex Vale\u{7f}"),
  )
  expect refusal(with_names(opponent, again))
    == "[0].people[1].name: is already listed in this case"
  expect refusal(with_names(again, opponent))
    == "[0].people[1].name: is already listed in this case"
}

test "names that read differently are different people" {
  (one, other) = each(("Rex Vale", "Rex Vale Jr"), ("Li Na", "Lina"), ("Rene", "Ren\u{e9}"))
  expect refusal(with_names(one, other)) == "accepted"
}

test "an amount that can't be money is refused" {
  amount = each("-1", "1.005", `"12"`, `""`, "false", "1e30", `{"low": 2, "high": 1}`, `{"min": 1}`)
  expect read_cases(with_amount(amount)) fails json.Error { .. }
}

test "an entry that doesn't say what time it covers is refused" {
  entry = each(
    `{"source": "pay", "amount": 1}`,
    `{"source": "pay", "amount": 1, "per": "day"}`,
    `{"source": "pay", "payments": [1]}`,
    `{"source": "pay", "payments": [1], "weeks": 0}`,
    `{"source": "pay", "payments": [], "weeks": 4}`,
    `{"source": "pay", "payments": null, "weeks": 4}`,
    `{"source": "pay", "payments": [1], "weeks": 4, "per": "week"}`,
  )
  expect read_cases(with_income(entry)) fails json.Error { .. }
}

test "every entry's field names and label are checked, in order, before any entry's amount" {
  incomes = `[{"source": "a", "amount": -1, "per": "week"}, {"source": " "}, {"x": 1}]`
  expect refusal(ann_with(income: incomes)) == "[0].income[1].source: can't be blank"

  costs = `[{"kind": "medical", "amount": -1, "per": "week"}, {"kind": "rent"}, {"x": 1}]`
  expect refusal(ann_with(deductions: costs)).starts_with("[0].deductions[1].kind: must be")
}

test "a case needs a name and a list of people" {
  expect read_cases(ann_with(people: none)) fails json.Error { path: "[0].people", .. }
  expect refusal(ann_with().replace("Ann Reed", " ")) == "[0].name: can't be blank"
}

test "an id that doesn't show is blank" {
  expect refusal(ann_with().replace("A1", `\u200b`)) == "[0].id: can't be blank"
}

test "no id, name or source can be made of what doesn't show" {
  field = each(`"A1"`, `"Ann Reed"`, `"Kim"`, `"pay"`)
  property = each("White_Space", "Control", "Default_Ignorable_Code_Point")
  file = with_child(`, "income": [{"source": "pay", "per": "week"}]`)
  expect exceptions(property, c => {
    refusal(file.replace(field, json.quote("{c} {c}"))).ends_with("can't be blank")
      and refusal(file.replace(field, json.quote("{c}x"))) == "accepted"
  }) == []
}

test "a number that the old screener would crash on is refused" {
  expect refusal(with_amount("0e99999999999999999999999"))
    == "[0].income[0].amount: must be a number, with no quotes or exponent"
  expect refusal(with_income(`{"source": "pay", "payments": [1], "weeks": "9223372036854775807"}`))
    == "[0].income[0].weeks: must be a number, with no quotes or exponent"
}

test "a number that the old screener would hang on is refused" {
  expect refusal(with_amount("1." + "0".repeat(1_000_000)))
    == "[0].income[0].amount: must be at most 100 characters long"
}

test "zeros after an amount change nothing, until it's too long, wherever it is" {
  file = each(
    with_amount("AMOUNT"),
    with_amount(`{"low": AMOUNT}`),
    with_amount(`{"high": AMOUNT}`),
    with_income(`{"source": "tips", "weeks": 2, "payments": [1, AMOUNT]}`),
    with_child(
      `, "opposing_party": true, "income": [{"source": "pay", "per": "week", "amount": AMOUNT}]`
    ),
    ann_with(deductions: `[{"kind": "medical", "per": "year", "amount": AMOUNT}]`),
  )
  short = each("0.0", "412.5", "92233720368547758.07")
  size = each(24, 100, 101, 5000)
  padded = file.replace("AMOUNT", short.pad_end(size, '0'))
  if size <= 100 {
    expect read_cases(padded) == read_cases(file.replace("AMOUNT", short))
  } else {
    expect refusal(padded).ends_with("must be at most 100 characters long")
  }
}
