// Short ways for tests to write a case. Amounts are in cents.
import ./case { Case, Entry, Estimate, Natural, Person }

pub fn between(low: Natural, high: Natural) -> Estimate { Estimate { low, high } }

pub fn monthly(amount: Estimate) -> Entry {
  Entry { label: "pay", amount, period: :regular(:month) }
}

pub fn earning(cents: Natural) -> List<Entry> { [monthly(Estimate.exactly(cents))] }

pub fn child(nights: Estimate, take income: List<Entry> = []) -> Person {
  Person { name: "Kim", relationship: :child, is_opposing_party: false, nights, income }
}

pub fn partner(take income: List<Entry>) -> Person {
  Person { ..child(Estimate.exactly(365), income), name: "Pat", relationship: :partner }
}

pub fn applicant(
  take income: List<Entry>,
  take people: List<Person> = [],
  take deductions: List<Entry> = [],
) -> Case {
  Case { id: "1", name: "Ann", income, people, deductions }
}
