// Turns the office's tables into a policy, or names the first mistake in them.
import ./case { Case, DeductionKind, Natural }
import ./policy { Caps, CeilingBelowLimit, Policy }
import ./python { BadTable, OldScreener, TableRules }

// The text of each CSV file.
pub data Tables { limits: Text, ceiling: Text?, caps: Text? }

// Its message starts with the table's name.
pub data Mistake { message: Text }

// The steps are in the order in which mistakes are named.
pub fn policy_for(cases: [Case], tables: Tables) -> Policy {
  largest = 1 + (cases.map(case => case.people.size).max() else 0)
  var policy = Policy(in_table("limits", () => look_up(tables.limits, largest)))
  if tables.ceiling is some(csv) {
    policy = in_table("ceiling", () => with_ceiling(policy, csv))
  }

  if tables.caps is some(csv) {
    policy = policy.with_caps(in_table("caps", () => read_caps(csv)))
  }

  // These come last, so that a ceiling below its limit is named even if a table falls too.
  in_table("limits", () => refuse_a_fall("limit", tables.limits))
  if tables.ceiling is some(csv) { in_table("ceiling", () => refuse_a_fall("ceiling", csv)) }
  policy
}

// Runs a step that reads the table called `name`, and adds that name to any mistake that it finds.
pub fn in_table<T>(name: Str, step: fn() -> T fails BadTable) -> T {
  step() catch e { fail Mistake { message: "{name}: {e.message}" } }
}

// The amount for each household size from 1 to `largest`. A ceiling is looked up as a limit is.
fn look_up(csv: Str, largest: Size) -> List<Natural> {
  amounts = OldScreener.monthly_limits(csv, largest)
  if amounts.size != largest { panic("the old screener gives a limit for each size") }
  amounts
}

fn with_ceiling(take policy: Policy, csv: Str) -> Policy {
  ceilings = look_up(csv, policy.limits.size)
  policy.with_ceilings(ceilings) catch CeilingBelowLimit(low) {
    fail BadTable {
      message: "the ceiling for household size {low.household_size} is below the limit",
    }
  }
}

fn read_caps(csv: Str) -> Caps {
  kinds = DeductionKind.all
  amounts = TableRules.monthly_caps(csv, kinds.map(kind => "{kind.name}"))
  if amounts.size != kinds.size { panic("the caps' reader answers for each kind") }

  var caps: Caps = Map()
  for at, kind in kinds {
    if amounts[at] is some(cap) { caps[kind] = cap }
  }

  caps
}

// A fall is a typing mistake. The message calls each of the table's amounts a `noun`.
fn refuse_a_fall(noun: Str, csv: Str) {
  if TableRules.first_fall(csv) is some(size) {
    fail BadTable {
      message: "the {noun} for household size {size} is below the one for size {size - 1}",
    }
  }
}
