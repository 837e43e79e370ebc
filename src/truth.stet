// The terms that the claims use. They restate the rules for a case in which everything is known,
// and call none of the code that they judge.
import ./case { Case, DeductionKind, Entry, Estimate, Natural, Period, Person, Relationship }
import ./policy { Caps, Policy }

// One way that a case could turn out. Its numbers have no limit, since a missing amount has none.
pub spec data Truth {
  income: List<TrueEntry>,
  people: List<TruePerson>,
  deductions: List<TrueEntry>,
}

pub spec data TrueEntry { cents: Int, period: Period, kind: DeductionKind? }

pub spec data TruePerson {
  relationship: Relationship,
  is_opposing_party: Bool,
  nights: Int,
  income: List<TrueEntry>,
}

pub spec fn allows(known: Estimate, value: Int) -> Bool {
  known.low <= value and if known.high is some(high) { value <= high } else { true }
}

pub spec fn entries_allow(known: [Entry], truth: [TrueEntry]) -> Bool {
  known.size == truth.size and every i in 0..known.size {
    known[i].period == truth[i].period
      and known[i].kind == truth[i].kind
      and allows(known[i].amount, truth[i].cents)
  }
}

// The opposing party's true income may be anything, whatever is on file.
pub spec fn person_allows(known: Person, truth: TruePerson) -> Bool {
  known.relationship == truth.relationship
    and known.is_opposing_party == truth.is_opposing_party
    and allows(known.nights, truth.nights)
    and (known.is_opposing_party or entries_allow(known.income, truth.income))
}

pub spec fn people_allow(known: [Person], truth: [TruePerson]) -> Bool {
  known.size == truth.size and every i in 0..known.size { person_allows(known[i], truth[i]) }
}

pub spec fn could_be(known: Case, truth: Truth) -> Bool {
  entries_allow(known.income, truth.income)
    and people_allow(known.people, truth.people)
    and entries_allow(known.deductions, truth.deductions)
}

pub spec fn in_a_year(cents: Int, period: Period) -> Int {
  match period {
    :regular(:week) => cents * 52
    :regular(:two_weeks) => cents * 26
    :regular(:half_month) => cents * 24
    :regular(:month) => cents * 12
    :regular(:year) => cents
    :once_in(weeks) => cents * 52 / weeks
  }
}

pub spec fn true_total(truth: [TrueEntry]) -> Int {
  truth.sum(entry => in_a_year(entry.cents, entry.period))
}

pub spec fn is_member(truth: TruePerson) -> Bool {
  not truth.is_opposing_party and truth.relationship != :other and truth.nights >= 182
}

pub spec fn member_count(truth: [TruePerson]) -> Int { truth.count(person => is_member(person)) }

pub spec fn members_income(truth: [TruePerson]) -> Int {
  truth.sum(person => if is_member(person) { true_total(person.income) } else { 0 })
}

pub spec fn true_paid(truth: [TrueEntry], kind: DeductionKind) -> Int {
  truth.sum(entry => if entry.kind == kind { in_a_year(entry.cents, entry.period) } else { 0 })
}

// A total is `only` of one kind of deduction, or else of all the entries.
pub spec fn is_included(kind: DeductionKind?, only: DeductionKind?) -> Bool {
  only is none or kind == only
}

// This lets one proof cover both totals. They keep their own definitions, since the rules below are
// written in them, and should read without a filter that they don't use.
pub spec fn true_sum(truth: [TrueEntry], only: DeductionKind?) -> Int {
  if only is some(kind) { true_paid(truth, kind) } else { true_total(truth) }
}

pub spec fn up_to_cap(truth: [TrueEntry], kind: DeductionKind, caps: Caps) -> Int {
  paid = true_paid(truth, kind)
  if caps.get(kind) is some(cap) { min(paid, cap * 12) } else { paid }
}

pub spec fn deductible(truth: [TrueEntry], caps: Caps?) -> Int {
  by_kind = caps else return true_total(truth)
  up_to_cap(truth, :child_support, by_kind)
    + up_to_cap(truth, :dependent_care, by_kind)
    + up_to_cap(truth, :medical, by_kind)
    + up_to_cap(truth, :work_expenses, by_kind)
}

pub spec fn gross_income(truth: Truth) -> Int {
  true_total(truth.income) + members_income(truth.people)
}

pub spec fn ceiling_for(policy: Policy, others: Int) -> Natural? {
  if policy.ceilings is some(ceilings) { ceilings.get(others) } else { none }
}

pub spec fn is_over_ceiling(truth: Truth, policy: Policy) -> Bool {
  ceiling_for(policy, member_count(truth.people)) is some(ceiling)
    and gross_income(truth) > ceiling * 12
}

pub spec fn countable_income(truth: Truth, policy: Policy) -> Int {
  if is_over_ceiling(truth, policy) { return gross_income(truth) }
  max(gross_income(truth) - deductible(truth.deductions, policy.caps), 0)
}

pub spec fn qualifies(truth: Truth, policy: Policy) -> Bool {
  policy.limits.get(member_count(truth.people)) is some(limit)
    and countable_income(truth, policy) <= limit * 12
}

pub spec fn has_missing(known: [Entry]) -> Bool {
  any entry in known { entry.amount.high is none }
}

pub spec fn might_be_member(known: Person) -> Bool {
  not known.is_opposing_party
    and known.relationship != :other
    and allows_at_least(known.nights, 182)
}

spec fn allows_at_least(known: Estimate, value: Int) -> Bool {
  if known.high is some(high) { high >= value } else { true }
}

pub spec fn lacks_income(own: [Entry], others: [Person]) -> Bool {
  has_missing(own)
    or any person in others { might_be_member(person) and has_missing(person.income) }
}

pub spec fn are_exact(known: [Entry]) -> Bool {
  every entry in known { entry.amount.high == entry.amount.low }
}

pub spec fn least_paid(known: [Entry], kind: DeductionKind) -> Int {
  known.sum(entry => if entry.kind == kind { in_a_year(entry.amount.low, entry.period) } else { 0 })
}

// Whether the lowest amounts of a kind already reach its cap.
pub spec fn reaches_cap(known: [Entry], kind: DeductionKind?, caps: Caps?) -> Bool {
  kind is some(capped)
    and caps is some(by_kind)
    and by_kind.get(capped) is some(cap)
    and least_paid(known, capped) >= cap * 12
}

pub spec fn are_exact_or_capped(known: [Entry], caps: Caps?) -> Bool {
  every entry in known {
    entry.amount.high == entry.amount.low or reaches_cap(known, entry.kind, caps)
  }
}

pub spec fn is_unknown_total(known: [Entry]) -> Bool {
  known.size == 1 and known[0].kind is none and known[0].amount.low == 0 and has_missing(known)
}

pub spec fn is_unknown_by_kind(known: [Entry]) -> Bool {
  known.size == 4
    and known[0].kind == :child_support
    and known[1].kind == :dependent_care
    and known[2].kind == :medical
    and known[3].kind == :work_expenses
    and every entry in known {
      entry.amount.low == 0 and entry.amount.high is none and entry.period == :regular(:month)
    }
}

// Whether `whole` is the case that's screened under this policy.
pub spec fn is_itemized_from(whole: Case, known: Case, policy: Policy) -> Bool {
  whole == Case { ..known, deductions: whole.deductions }
    and if policy.caps is not none and is_unknown_total(known.deductions) {
      is_unknown_by_kind(whole.deductions)
    } else {
      whole.deductions == known.deductions
    }
}

// Nothing has to be known about someone who can't be a member.
pub spec fn is_fully_known(own: [Entry], others: [Person]) -> Bool {
  are_exact(own) and every person in others {
    if might_be_member(person) { person.nights.low >= 182 and are_exact(person.income) }
  }
}

pub spec fn could_qualify(known: Case, policy: Policy) -> Bool {
  any truth: Truth { could_be(known, truth) and qualifies(truth, policy) }
}

pub spec fn could_be_over(known: Case, policy: Policy) -> Bool {
  any truth: Truth { could_be(known, truth) and not qualifies(truth, policy) }
}

pub spec fn differ_only_in_opposing_income(a: Case, b: Case) -> Bool {
  a.id == b.id
    and a.name == b.name
    and a.income == b.income
    and a.deductions == b.deductions
    and a.people.size == b.people.size
    and every i, person in a.people {
      other = b.people[i]
      person.name == other.name
        and person.relationship == other.relationship
        and person.is_opposing_party == other.is_opposing_party
        and person.nights == other.nights
        and (person.is_opposing_party or person.income == other.income)
    }
}
