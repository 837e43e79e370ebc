// Reads the file of applicants, whose format is in README.md.
//
// Whatever is left out or null is unknown. A field with a name that isn't known is refused, so that
// a misspelled `opposing_party` can't put that person's income in.
import json { Node }
import ./case {
  Case, DeductionKind, Entry, Estimate, Frequency, Natural, Person, Relationship, Weeks,
}
import ./form {
  has_no_top, is_case_in, is_person_in, item_count, keeps_kinds, leaves_out_a_payment,
  leaves_out_an_amount, leaves_out_a_deduction, leaves_out_income,
}
import ./names { is_invisible, name_key }
import ./truth { has_missing }

const most_nights = 366

// The largest amount needs 20 characters. The rest is room for the zeros that an export may add.
const longest_number = 100

pub fn read_cases(source: [u8]) -> List<Case> {
  // Just what the file leaves out is missing, and just those whom it marks are opposing parties.
  claim if succeeds and json.parse(source) returns file and file.is_fully_parsed() {
    result.size == item_count(file.root())
      and every k, case in result { is_case_in(file.root().item(k), case) }
  }

  claim if succeeds {
    every case in result { are_apart(case.name, case.people) }
  }

  document = json.parse(source)
  var cases = List<Case>(), ids = Set<Text>()
  for at, node in items_of(document.root()) {
    invariant cases.size == at and every case in cases { are_apart(case.name, case.people) }

    case = read_case(node)
    if not ids.add(case.id) { fail node.at("id").error("is another applicant's too") }
    cases.push(case)
  }

  cases
}

spec fn are_apart(applicant: Str, people: [Person]) -> Bool {
  every i, person in people {
    name_key(person.name) != name_key(applicant)
      and every earlier in people[..i] { name_key(earlier.name) != name_key(person.name) }
  }
}

fn read_case(node: Node) -> Case {
  claim if succeeds and node.is_in_fully_parsed_doc() { is_case_in(node, result) }
  claim if succeeds { are_apart(result.name, result.people) }

  node.deny_unknown_names(["id", "name", "income", "people", "deductions"])
  id = read_words(node.at("id"))
  name = read_words(node.at("name"))

  // Someone who's listed twice could be the opposing party once, and still be counted.
  var people = List<Person>(), names = Set.of([name_key(name)])
  for listed in items_of(node.at("people")) {
    invariant names.has(name_key(name)) and every each in people { names.has(name_key(each.name)) }

    person = read_person(listed)
    if not names.add(name_key(person.name)) {
      fail listed.at("name").error("is already listed in this case")
    }

    people.push(person)
  }

  income = read_income(node.at("income"))
  Case { id, name, income, people, deductions: read_deductions(node.at("deductions")) }
}

fn read_person(node: Node) -> Person {
  claim if succeeds and node.is_in_fully_parsed_doc() { is_person_in(node, result) }

  node.deny_unknown_names(["name", "relationship", "opposing_party", "nights", "income"])
  opposing = node.at("opposing_party")
  nights = read_estimate(node.at("nights"), count => count.int(0, most_nights))
  Person {
    name: read_words(node.at("name")),
    relationship: Relationship.from_name(node.at("relationship").text())
      else fail node.at("relationship").error("must be partner, child, dependent or other"),
    is_opposing_party: opposing.value() is not :missing
      and (opposing.as_bool() else fail opposing.error("must be true or false")),
    nights: Estimate { low: nights.low, high: nights.high else most_nights },
    income: read_income(node.at("income")),
  }
}

// Numbers the labels that read alike, so that a question about one entry can't be taken for
// another, or for their total.
fn told_apart(take labels: List<Text>) -> List<Text> {
  if labels.size < 2 { return labels }

  var positions = Map<Text, List<Size>>()
  for at, label in labels { positions.get_or_insert(name_key(label), []).push(at) }
  for _, alike in positions {
    if alike.size == 1 { continue }
    for k, at in alike { labels[at].add(" (entry {k + 1} of {alike.size})") }
  }

  labels
}

fn read_income(node: Node) -> List<Entry> {
  claim if succeeds and node.is_in_fully_parsed_doc() {
    has_missing(result) == leaves_out_income(node)
  }

  if not node.has_value() { return [Entry.unasked("total income")] }

  sources = items_of(node)
  labels = told_apart(sources.map(source => {
    check_income_fields(source)
    read_words(source.at("source"))
  }))

  var entries = List<Entry>()
  for at, source in sources {
    invariant if node.is_in_fully_parsed_doc() {
      has_missing(entries) == any k in 0..at { leaves_out_an_amount(node.item(k)) }
    }

    if is_regular(source) {
      entries.push(read_amount_and_per(source, labels[at]))
    } else {
      entries.append(read_payments(source, labels[at]))
    }
  }

  entries
}

fn is_regular(source: Node) -> Bool {
  source.get("payments") is none and source.get("weeks") is none
}

fn check_income_fields(node: Node) {
  if is_regular(node) {
    node.deny_unknown_names(["source", "amount", "per"])
  } else if node.get("amount") is not none or node.get("per") is not none {
    fail node.error("mixes regular and irregular pay")
  } else {
    node.deny_unknown_names(["source", "payments", "weeks"])
  }
}

fn read_deductions(node: Node) -> List<Entry> {
  claim if succeeds and node.is_in_fully_parsed_doc() {
    has_missing(result) == leaves_out_a_deduction(node) and keeps_kinds(node, result)
  }

  if not node.has_value() { return [Entry.unasked("total deductions")] }

  costs = items_of(node)
  kinds = costs.map(cost => {
    cost.deny_unknown_names(["kind", "amount", "per"])
    read_kind(cost.at("kind"))
  })

  labels = told_apart(kinds.map(kind => "{kind.label}"))
  List.filled_by(costs.size, at => Entry {
    ..read_amount_and_per(costs[at], labels[at]),
    kind: kinds[at],
  })
}

fn read_kind(node: Node) -> DeductionKind {
  DeductionKind.from_name(node.text())
    else fail node.error("must be child_support, dependent_care, medical or work_expenses")
}

// Reads those two fields of an income or a deduction. The caller has refused any unknown field.
fn read_amount_and_per(node: Node, label: Str) -> Entry {
  claim if succeeds {
    (result.amount.high is none) == has_no_top(node.at("amount"))
  }

  frequency = Frequency.from_name(node.at("per").text())
    else fail node.at("per").error("must be week, two_weeks, half_month, month or year")
  Entry { label, amount: read_dollars(node.at("amount")), period: :regular(frequency) }
}

// An empty list of payments is refused, since it may be a form that was never filled in.
fn read_payments(node: Node, label: Str) -> List<Entry> {
  claim if succeeds and node.is_in_fully_parsed_doc() {
    has_missing(result) == leaves_out_a_payment(node) and node.get("payments") is not none
  }

  weeks: Weeks = plain_number(node.at("weeks")).int(min: 1)
  payments = node.at("payments").list(min_items: 1, f: payment => read_dollars(payment))
  List.filled_by(payments.size, at => {
    Entry { label: "{label}, payment {at + 1}", amount: payments[at], period: :once_in(weeks) }
  })
}

fn read_dollars(node: Node) -> Estimate {
  claim if succeeds { (result.high is none) == has_no_top(node) }

  read_estimate(node, dollars => plain_number(dollars).decimal(0, Int.max_value(), places: 2))
}

// json also takes a long number in quotes, and any exponent, but the old screener can't read those.
// It takes any run of zeros after the cents too, and that screener needs time for their square.
fn plain_number(node: Node) -> Node {
  if node.value() is :number(digits) and not digits.lower_ascii().has('e') {
    if digits.size <= longest_number { return node }
    fail node.error("must be at most {longest_number} characters long")
  }

  fail node.error("must be a number, with no quotes or exponent")
}

// Reads a number, nothing at all, or a range with either end or both.
fn read_estimate(node: Node, read_number: fn(Node) -> Natural fails json.Error) -> Estimate {
  if not node.has_value() { return Estimate.unknown() }
  if node.value() is not :object(_) { return Estimate.exactly(read_number(node)) }

  node.deny_unknown_names(["low", "high"])
  low: Natural = if node.at("low").has_value() { read_number(node.at("low")) } else { 0 }
  if not node.at("high").has_value() { return Estimate { low, high: none } }

  high = read_number(node.at("high"))
  if high < low { fail node.at("high").error("is less than low") }
  Estimate { low, high }
}

fn items_of(list: Node) -> List<Node> {
  claim if succeeds and list.is_in_fully_parsed_doc() {
    result.size == item_count(list) and every k, item in result { identical(item, list.item(k)) }
  }

  list.items().list()
}

fn read_words(node: Node) -> Text {
  words = node.text()
  if is_invisible(words) { fail node.error("can't be blank") }
  words
}
