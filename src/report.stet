// Puts the report together: the table, the tally and the questions. Its pieces are in report/.
import ./case { Case }
import ./policy { Policy }
import ./python { OldResult }
import ./report/asking { what_to_ask }
import ./report/columns { results_table }
import ./report/differences { largest_difference_line }
import ./report/explain { working }
import ./results { Screened, differ_only_in_old_figures, opponent_may_stay }
import ./screening { Verdict }
import ./truth { differ_only_in_opposing_income }

fn tally(results: [Screened]) -> Text {
  changed = results.filter(screened => screened.has_changed())
  counts = Verdict.all.map(now => "{changed.count(each => each.verdict == now)} to {now.name}")
  "* Changed for {changed.size} of {results.size}: {counts.join(", ")}.\n"
}

pub fn summary(results: [Screened], policy: Policy, compare: Bool = false) -> Text {
  var totals = tally(results)
  if compare { totals.add(largest_difference_line(results)) }

  var sections: List<Text> = [results_table(results, policy, compare), totals]
  for screened in results {
    if screened.verdict == :undecided { sections.push(what_to_ask(screened)) }
  }

  sections.join("\n")
}

// The opposing party's income changes nothing in the report, unless it changes the old verdict.
// `old_a` and `old_b` are what the old screener makes of each case, so their figures may differ.
pub proof fn opposing_income_is_never_shown(
  a: Case,
  b: Case,
  old_a: OldResult,
  old_b: OldResult,
  policy: Policy,
) {
  require differ_only_in_opposing_income(a, b) and policy.limits.size > a.people.size
  require any person in a.people { person.is_opposing_party }
  require old_a.is_eligible == old_b.is_eligible

  claim if Screened(a, old_a, policy) returns from_a and Screened(b, old_b, policy) returns from_b {
    differ_only_in_old_figures(from_a, from_b)
  }

  claim if Screened(a, old_a, policy) returns from_a
      and Screened(b, old_b, policy) returns from_b
      and summary([from_a], policy) returns x
      and summary([from_b], policy) returns y {
    x == y
  }

  if Screened(a, old_a, policy) returns from_a and Screened(b, old_b, policy) returns from_b {
    summary_ignores_old_figures(from_a, from_b, policy)
  }
}

// Without --compare, the report has none of the old figures, whether or not they're withheld.
proof fn summary_ignores_old_figures(a: Screened, b: Screened, policy: Policy) {
  require differ_only_in_old_figures(a, b)

  claim if summary([a], policy) returns x and summary([b], policy) returns y { x == y }

  prove if tally([a]) returns x and tally([b]) returns y { x == y }
  prove if what_to_ask(a) returns x and what_to_ask(b) returns y { x == y }

  columns.table_ignores_old_figures(a, b, policy)
}

// Nor does it change what --compare or --explain prints. If no opposing party stays a night, that
// takes the old screener's word: where it says that it left them out, its figures don't depend on
// their income.
pub proof fn opposing_income_is_never_compared(
  a: Case,
  b: Case,
  old_a: OldResult,
  old_b: OldResult,
  policy: Policy,
) {
  require differ_only_in_opposing_income(a, b) and policy.limits.size > a.people.size
  require any person in a.people { person.is_opposing_party }
  require old_a.is_eligible == old_b.is_eligible
  require opponent_may_stay(a)
    or (old_a.counts_opposing_party and old_b.counts_opposing_party)
    or old_a == old_b

  claim if Screened(a, old_a, policy) returns from_a and Screened(b, old_b, policy) returns from_b {
    from_a == from_b
      and working(from_a, policy) == working(from_b, policy)
      and summary([from_a], policy, true) == summary([from_b], policy, true)
  }
}
