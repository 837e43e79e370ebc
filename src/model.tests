// Small generated cases, and a slow model that tries every way that their facts could turn out.
import ./case { Case, DeductionKind, Entry, Estimate, Natural, Period, Person, Relationship }
import ./helpers { applicant, between }
import ./policy { Caps, Policy }
import ./screening { Verdict }

type Small = Int where 0 <= it <= 6

type Amount = exact(Small) | range(Small, Small) | at_least(Small) | missing
type Pay = weekly | monthly | irregular
type Stay = away | half | near_half | unasked
data DrawnEntry { amount: Amount, pay: Pay }
data DrawnPerson { relationship: Relationship, is_opposing: Bool, stay: Stay, entry: DrawnEntry? }
data DrawnCost { kind: DeductionKind, entry: DrawnEntry }
type FewCosts = List<DrawnCost> where it.size <= 3
type FewPeople = List<DrawnPerson> where it.size <= 3

// The limits are in no order, since the verdicts don't rely on main's refusing a table that falls.
pub data Drawn {
  own: DrawnEntry,
  people: FewPeople,
  costs: FewCosts,
  limits: [Small; 4],
  headroom: [Small; 4]?,  // How far each ceiling is above its limit.
  caps: [Small?; 4]?,
}

// More cents than all the other amounts and a limit put together, however they're paid.
pub const plenty = 2000

fn entries(drawn: DrawnEntry?) -> List<Entry> {
  entry = drawn else return []
  amount = match entry.amount {
    :exact(cents) => Estimate.exactly(cents)
    :range(a, b) => between(min(a, b), max(a, b))
    :at_least(low) => Estimate { low, high: none }
    :missing => Estimate.unknown()
  }

  period: Period = match entry.pay {
    :weekly => :regular(:week)
    :monthly => :regular(:month)
    :irregular => :once_in(3)
  }

  [Entry { label: "pay", amount, period }]
}

fn person(drawn: DrawnPerson) -> Person {
  Person {
    name: "Kim",
    relationship: drawn.relationship,
    is_opposing_party: drawn.is_opposing,
    nights: match drawn.stay {
      :away => between(0, 181)
      :half => between(182, 182)
      :near_half => between(180, 183)
      :unasked => between(0, 366)
    },
    income: entries(drawn.entry),
  }
}

pub fn Drawn.case(self) -> Case {
  costs = @costs.map(cost => Entry { ..entries(cost.entry)[0], kind: cost.kind })
  applicant(entries(@own), @people.map(drawn => person(drawn)), costs)
}

fn Drawn.uncapped_policy(self) -> Policy {
  var limits = List<Natural>()
  for limit in @limits { limits.push(limit * 3) }
  headroom = @headroom else return Policy(limits)

  var ceilings = List<Natural>()
  for at, limit in limits { ceilings.push(limit + headroom[at] * 2) }
  Policy(limits).with_ceilings(ceilings) catch _ { panic("no ceiling is below its limit") }
}

pub fn Drawn.policy(self) -> Policy {
  amounts = @caps else return @uncapped_policy()

  var caps: Caps = Map()
  for at, kind in DeductionKind.all {
    if amounts[at] is some(cap) { caps[kind] = cap * 2 }
  }

  @uncapped_policy().with_caps(caps)
}

// A verdict only moves one way as an amount grows, so its ends stand for all that's between them.
fn ends(estimate: Estimate, top: Int) -> List<Int> { [estimate.low, estimate.high else top] }

fn yearly_totals(listed: [Entry], top: Int) -> List<Int> {
  var totals: List<Int> = [0]
  for entry in listed {
    yearly = ends(entry.amount, top).map(cents => match entry.period {
      :regular(:week) => cents * 52
      :regular(:month) => cents * 12
      :regular(_) => panic("not drawn")
      :once_in(weeks) => cents * 52 / weeks
    })

    totals = totals.flat_map(total => yearly.map(cents => total + cents))
  }

  totals
}

// Every pair of a size and a gross yearly income that the household could have.
fn outcomes(case: Case) -> List<(Int, Int)> {
  var found: List<(Int, Int)> = yearly_totals(case.income, plenty * plenty).map(own => (1, own))
  for other in case.people {
    var next = List<(Int, Int)>()
    for (size, gross) in found {
      for nights in ends(other.nights, 366) {
        if other.is_opposing_party or other.relationship == :other or nights < 182 {
          next.push((size, gross))
        } else {
          for theirs in yearly_totals(other.income, plenty * plenty) {
            next.push((size + 1, gross + theirs))
          }
        }
      }
    }

    found = next
  }

  found
}

// An open deduction is tried at its low end, and at more than any income that is tried.
fn deductible_totals(costs: [Entry], caps: Caps?) -> List<Int> {
  var totals: List<Int> = [0]
  for kind in DeductionKind.all {
    var of_kind = yearly_totals(costs.filter(cost => cost.kind == kind), plenty * plenty * plenty)
    if caps?.get(kind) is some(cap) { of_kind = of_kind.map(paid => min(paid, cap * 12)) }
    totals = totals.flat_map(total => of_kind.map(cents => total + cents))
  }

  totals
}

pub fn verdict(case: Case, policy: Policy) -> Verdict {
  var can_pass = false, can_fail = false
  deductible = deductible_totals(case.deductions, policy.caps)
  for (size, gross) in outcomes(case) {
    is_over_ceiling = policy.ceilings is some(ceilings) and gross > ceilings[size - 1] * 12
    for allowed in deductible {
      deducted = if is_over_ceiling { 0 } else { allowed }
      if gross - deducted <= policy.limits[size - 1] * 12 {
        can_pass = true
      } else {
        can_fail = true
      }
    }
  }

  if can_pass and can_fail { :undecided } else if can_pass { :eligible } else { :ineligible }
}
