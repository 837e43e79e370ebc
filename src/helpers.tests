// The helpers that tests share, in four groups: cases, files, running the command and Unicode.
import json
import unicode
import server/scenarios { CommandResult, run_command, write_file }
import ./case { Case, Entry, Estimate, Natural, Person }
import ./invented { Office }
import ./main

// Cases, as the program holds them. Amounts are in cents.

pub fn between(low: Natural, high: Natural) -> Estimate { Estimate { low, high } }

pub fn monthly(amount: Estimate) -> Entry {
  Entry { label: "pay", amount, period: :regular(:month) }
}

pub fn earning(cents: Natural) -> List<Entry> { [monthly(Estimate.exactly(cents))] }

pub fn child(nights: Estimate, take income: List<Entry> = []) -> Person {
  Person { name: "Kim", relationship: :child, is_opposing_party: false, nights, income }
}

pub fn partner(take income: List<Entry>) -> Person {
  Person { ..child(Estimate.exactly(365), income), name: "Pat", relationship: :partner }
}

pub fn applicant(
  take income: List<Entry>,
  take people: List<Person> = [],
  take deductions: List<Entry> = [],
) -> Case {
  Case { id: "1", name: "Ann", income, people, deductions }
}

// Files, as an office writes them. Amounts are in dollars.

pub const sample_limits: Str = embed "../samples/limits.csv"
pub const sample_applicants: Str = embed "../samples/applicants.json"
pub const sample_report: Str = embed "../samples/report.txt"

pub const by_size = "household_size,monthly_limit\n"

pub const office_ceiling =
  by_size + "1,2640.00\n2,3568.00\n3,4496.00\n4,5424.00\nadditional,928.00\n"

pub const office_caps = "kind,monthly_cap\ndependent_care,400.00\nwork_expenses,0.00\n"

pub const ada = `
  {"id": "A1", "name": "Ada Quill", "people": [], "deductions": [],
   "income": [{"source": "pension", "amount": 1200, "per": "month"}]}
  `

pub const ben = `
  {"id": "A2", "name": "Ben Marsh", "people": [], "deductions": [],
   "income": [{"source": "wages", "amount": 400, "per": "week"}]}
  `

pub const kit = `{"name": "Kit Reed", "relationship": "child", "nights": 365, "income": []}`

// A file whose only applicant is Ann. Each list is given as JSON, and is left out if it's none.
pub fn ann_with(
  people: Str? = "[]",
  income: Str? = `[{"source": "wages", "amount": 1000, "per": "month"}]`,
  deductions: Str? = "[]",
) -> Text {
  var fields = `"id": "A1", "name": "Ann Reed"`
  for (name, list) in [("people", people), ("income", income), ("deductions", deductions)] {
    if list is some(text) { fields.add(", {json.quote(name)}: {text}") }
  }

  "[\{{fields}}]"
}

// Running the real main, with the real Python module, on a simulated machine.

pub fn with_samples(scene: fn()) {
  files = [("limits", sample_limits), ("applicants", sample_applicants)]
  scenarios.run(main.main, autostart: false, files: files.map(x => (x.0, x.1.bytes)), scene)
}

pub fn with_office(office: Office, scene: fn()) {
  with_samples(() => {
    write_file("limits", office.limits.csv())
    if office.ceiling is some(ceiling) { write_file("ceiling", ceiling.csv()) }
    if office.caps is some(caps) { write_file("caps", invented.caps_csv(caps)) }
    write_file("applicants", office.applicants_json())
    scene()
  })
}

pub fn expect_report(applicants: Str, options: Str, printed: Str, caps: Str = office_caps) {
  with_samples(() => {
    write_file("applicants", applicants)
    write_file("ceiling", office_ceiling)
    write_file("caps", caps)
    expect run_command("limits applicants {options}") == CommandResult { stdout: "{printed}\n" }
  })
}

pub fn refused(message: Str) -> CommandResult {
  CommandResult { exit_code: 1, stderr: "screen: {message}\n" }
}

// Trying every character of a kind.

// The characters that have a Unicode property, and don't keep the rule.
pub fn exceptions(property: Str, rule: fn(Char) -> Bool) -> List<Char> {
  ranges = unicode.property_ranges(property) else panic("the property exists")
  var found = List<Char>()
  for range in ranges.chunks(2) {
    for code in range[0]..=range[1] {
      c = Char.of(u32(code)) else panic("the property has no surrogates")
      if not rule(c) { found.push(c) }
    }
  }

  found
}
