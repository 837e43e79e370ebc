// Shows that the ends of each range can really happen, by building a truth that reaches them. None
// of this is compiled. It's why a case is never left undecided needlessly.
import ./case { Case, DeductionKind, Entry, Person }
import ./household { Share }
import ./income { Range }
import ./policy { Policy }
import ./screening { SizeRow }
import ./truth {
  TrueEntry, TruePerson, Truth, ceiling_for, could_be, countable_income, deductible, gross_income,
  is_included, true_sum, entries_allow, in_a_year, is_member, member_count, members_income,
  might_be_member, people_allow, person_allows,
}

// Which end of a range to reach. Where there's no top, `plenty` of cents a year stands for it.
pub spec data Aim { is_up: Bool, plenty: Int } where plenty >= 0

// A score says how far an amount goes in the aim's direction, so higher is always further.
pub spec fn Aim.score(self, cents: Int) -> Int {
  if @is_up { cents } else { -cents }
}

pub spec fn Aim.end_score(self, range: Range) -> Int {
  if not @is_up { return -range.low }
  if range.high is some(high) { max(high, 0) } else { @plenty }
}

// Whether a deduction of `cents` is at the aim's end of `range`. More than `plenty` is never
// needed.
pub spec fn Aim.is_met_by(self, cents: Int, range: Range) -> Bool {
  cents >= 0 and if @is_up { cents >= min(@end_score(range), @plenty) } else { cents <= range.low }
}

pub spec fn is_total_of(range: Range, entries: [Entry], only: DeductionKind?) -> Bool {
  is_missing = any entry in entries { is_included(entry.kind, only) and entry.amount.high is none }
  least = entries.sum(entry => {
    if is_included(entry.kind, only) { in_a_year(entry.amount.low, entry.period) } else { 0 }
  })

  most = entries.sum(entry => {
    if is_included(entry.kind, only) {
      in_a_year(entry.amount.high else 0, entry.period)
    } else {
      0
    }
  })

  range.low == least
    and if range.high is some(high) { not is_missing and high == most } else { is_missing }
}

pub spec fn is_share_of(share: Share, person: Person) -> Bool {
  match share {
    :certain(range) => might_be_member(person) and is_total_of(range, person.income, only: none)
    :possible(range) => might_be_member(person)
      and person.nights.low < 182
      and is_total_of(range, person.income, only: none)
    :nothing => not might_be_member(person)
  }
}

spec fn with_member(before: Int?, score: Int) -> Int? {
  if before is some(sum) { sum + score } else { none }
}

spec fn better(a: Int?, b: Int?) -> Int? {
  if a is some(x) and b is some(y) { max(x, y) } else if a is none { b } else { a }
}

// The highest score that exactly this many members can add, or none if there can't be that many.
spec fn best_score(shares: [Share], members: Int, aim: Aim) -> Int? {
  if shares.size == 0 {
    return if members == 0 { 0 } else { none }
  }

  rest = shares[..shares.size - 1]
  match shares[shares.size - 1] {
    :certain(range) => with_member(best_score(rest, members - 1, aim), aim.end_score(range))
    :possible(range) => better(
      best_score(rest, members, aim),
      with_member(best_score(rest, members - 1, aim), aim.end_score(range)),
    )
    :nothing => best_score(rest, members, aim)
  }
}

// Whether some choice of members brings the household as far as the aim's end of `range`.
pub spec fn can_reach(range: Range, own: Range, shares: [Share], members: Int, aim: Aim) -> Bool {
  best_score(shares, members, aim) is some(best)
    and aim.end_score(range) <= aim.end_score(own) + best
}

spec fn entry_at_end(entry: Entry, aim: Aim) -> TrueEntry {
  weeks = if entry.period is :once_in(count) { count } else { 1 }
  top = if entry.amount.high is some(high) { high } else { entry.amount.low + aim.plenty * weeks }
  TrueEntry {
    cents: if aim.is_up { top } else { entry.amount.low },
    period: entry.period,
    kind: entry.kind,
  }
}

pub spec fn entries_at_end(entries: [Entry], aim: Aim) -> List<TrueEntry> {
  entries.map(entry => entry_at_end(entry, aim))
}

proof fn every_entry_reaches_its_end(entries: [Entry], aim: Aim) {
  claim every entry in entries {
    cents = in_a_year(entry_at_end(entry, aim).cents, entry.period)
    cents >= 0 and if aim.is_up and entry.amount.high is none { cents >= aim.plenty } else { true }
  }
}

pub proof fn entries_reach_their_end(
  entries: [Entry],
  range: Range,
  aim: Aim,
  only: DeductionKind?,
) {
  require is_total_of(range, entries, only)

  claim entries_allow(entries, entries_at_end(entries, aim))
  claim true_sum(entries_at_end(entries, aim), only) >= 0
  claim aim.score(true_sum(entries_at_end(entries, aim), only)) >= aim.end_score(range)

  every_entry_reaches_its_end(entries, aim)
}

spec fn person_at_end(person: Person, is_in: Bool, aim: Aim) -> TruePerson {
  TruePerson {
    relationship: person.relationship,
    is_opposing_party: person.is_opposing_party,
    nights: if is_in { max(person.nights.low, 182) } else { person.nights.low },
    income: entries_at_end(person.income, aim),
  }
}

// The people who give `best_score`.
spec fn people_at_end(
  people: [Person],
  shares: [Share],
  members: Int,
  aim: Aim,
) -> List<TruePerson> {
  if people.size == 0 or shares.size != people.size { return [] }

  last = people.size - 1
  is_in = shares[last] is not :nothing
    and (shares[last] is :certain(_)
      or best_score(shares, members, aim) != best_score(shares[..last], members, aim))
  people_at_end(people[..last], shares[..last], if is_in { members - 1 } else { members }, aim)
    + [person_at_end(people[last], is_in, aim)]
}

proof fn people_reach_their_end(people: [Person], shares: [Share], members: Int, aim: Aim) {
  require shares.size == people.size
  require every i in 0..people.size { is_share_of(shares[i], people[i]) }
  require best_score(shares, members, aim) is not none

  spec real = people_at_end(people, shares, members, aim)
  claim people_allow(people, real)
  claim member_count(real) == members
  claim best_score(shares, members, aim) is some(best) and aim.score(members_income(real)) >= best

  if people.size > 0 {
    last = people.size - 1
    is_in = shares[last] is not :nothing
      and (shares[last] is :certain(_)
        or best_score(shares, members, aim) != best_score(shares[..last], members, aim))
    people_reach_their_end(
      people[..last],
      shares[..last],
      if is_in { members - 1 } else { members },
      aim,
    )
    if shares[last] is :certain(range) | :possible(range) {
      entries_reach_their_end(people[last].income, range, aim, only: none)
    }
  }
}

// Whether the case could turn out at the row's size, and at the aim's end of both of its incomes.
pub spec fn can_happen(case: Case, policy: Policy, row: SizeRow, aim: Aim) -> Bool {
  any real: Truth {
    could_be(case, real)
      and member_count(real.people) == row.size - 1
      and aim.score(gross_income(real)) >= aim.end_score(row.gross)
      and aim.score(countable_income(real, policy)) >= aim.end_score(row.countable)
  }
}

spec fn is_left_after(row: SizeRow, allowed: Range) -> Bool {
  (row.countable.low
      == if row.monthly_ceiling is some(ceiling) and row.gross.low > ceiling * 12 {
        row.gross.low
      } else if allowed.high is some(most) {
        max(row.gross.low - most, 0)
      } else {
        0
      })
    and if row.gross.high is some(most) {
      is_over = row.monthly_ceiling is some(ceiling) and most > ceiling * 12
      row.countable.high == if is_over { most } else { max(most - allowed.low, 0) }
    } else {
      row.countable.high is none
    }
}

// The deductions go the other way from the income, and whichever has no top outweighs the other.
pub proof fn case_reaches_its_end(
  case: Case,
  policy: Policy,
  own: Range,
  shares: [Share],
  allowed: Range,
  row: SizeRow,
  aim: Aim,
) {
  require is_total_of(own, case.income, only: none)
  require every any_aim: Aim {
    any_aim.is_met_by(deductible(entries_at_end(case.deductions, any_aim), policy.caps), allowed)
  }

  require shares.size == case.people.size
  require every i in 0..shares.size { is_share_of(shares[i], case.people[i]) }
  require every any_aim: Aim { can_reach(row.gross, own, shares, row.size - 1, any_aim) }
  require row.monthly_ceiling == ceiling_for(policy, row.size - 1) and is_left_after(row, allowed)

  claim can_happen(case, policy, row, aim)

  income_aim = Aim { is_up: aim.is_up, plenty: aim.plenty + max(allowed.low, 0) }
  deductions_aim = Aim { is_up: not aim.is_up, plenty: max(row.gross.low, 0) }
  prove can_reach(row.gross, own, shares, row.size - 1, income_aim)
  entries_reach_their_end(case.income, own, income_aim, only: none)
  people_reach_their_end(case.people, shares, row.size - 1, income_aim)
  real = Truth {
    income: entries_at_end(case.income, income_aim),
    people: people_at_end(case.people, shares, row.size - 1, income_aim),
    deductions: entries_at_end(case.deductions, deductions_aim),
  }

  prove entries_allow(case.deductions, real.deductions)
  prove could_be(case, real) and member_count(real.people) == row.size - 1
  prove deductions_aim.is_met_by(deductible(real.deductions, policy.caps), allowed)
  prove income_aim.score(gross_income(real)) >= income_aim.end_score(row.gross)
  prove aim.score(countable_income(real, policy)) >= aim.end_score(row.countable)
}
