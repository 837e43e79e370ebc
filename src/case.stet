// What a caseworker knows about one applicant, and the office's rules for a single entry or person.

pub type Natural = Int where it >= 0

// A number of cents or nights that's somewhere from `low` to `high`. With no `high` it could be any
// size, which is how a missing amount differs from zero.
pub data Estimate { low: Natural, high: Natural? } where (high else low) >= low

pub fn Estimate.exactly(value: Natural) -> Estimate { Estimate { low: value, high: value } }
pub fn Estimate.unknown() -> Estimate { Estimate { low: 0, high: none } }
pub fn Estimate.is_exact(self) -> Bool { @high == @low }

pub table Frequency | times_a_year: u8 | words: Str {
  week              | 52               | "a week"
  two_weeks         | 26               | "every two weeks"
  half_month        | 24               | "twice a month"
  month             | 12               | "a month"
  year              | 1                | "a year"
}

pub type Weeks = Int where it >= 1

// Irregular pay is an entry for each payment, which is spread over all the weeks that were looked
// at.
pub type Period = regular(Frequency) | once_in(Weeks)

pub table DeductionKind | label: Str {
  child_support         | "child support paid"
  dependent_care        | "dependent care"
  medical               | "medical costs"
  work_expenses         | "work expenses"
}

// An income or a deduction, in cents. Each deduction has a kind, unless it stands for them all.
pub data Entry { label: Text, amount: Estimate, period: Period, kind: DeductionKind? = none }

// Stands for amounts that nobody has asked about.
pub fn Entry.unasked(label: Str, kind: DeductionKind? = none) -> Entry {
  Entry { label, amount: Estimate.unknown(), period: :regular(:month), kind }
}

pub type Relationship = partner | child | dependent | other

pub data Person {
  name: Text,
  relationship: Relationship,
  is_opposing_party: Bool,
  nights: Estimate,  // How many nights a year they stay in the applicant's home.
  income: List<Entry>,
}

pub data Case {
  id: Text,
  name: Text,
  income: List<Entry>,   // The applicant's own.
  people: List<Person>,  // Everyone but the applicant.
  deductions: List<Entry>,
}

// Half of a year, rounded down so that a child in an even custody split counts in both homes.
pub const nights_to_count = 182

pub type Membership = member | uncertain | opposing_party | not_family | lives_elsewhere

pub fn Person.membership(self) -> Membership {
  if @is_opposing_party { return :opposing_party }
  if @relationship == :other { return :not_family }
  if @nights.low >= nights_to_count { return :member }
  if @nights.high is some(most) and most < nights_to_count { :lives_elsewhere } else { :uncertain }
}
