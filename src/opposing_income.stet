// What the opposing party's income must never change. None of this is compiled.
//
// Each of the three proofs takes two cases that differ in that income. They go from the inside out:
// the calculation, then the plain report, and then the two views that show the old figures. Each
// has to assume more than the one before.
import ./case { Case }
import ./policy { Policy }
import ./python { OldResult }
import ./report { summary, tally }
import ./report/asking { what_to_ask }
import ./report/columns { table_ignores_old_figures }
import ./report/explain { working }
import ./results { Screened, differ_only_in_old_figures, opponent_may_stay }
import ./screening { size_rows, verdict }
import ./truth { differ_only_in_opposing_income }

// The new figures and verdict are the same, whatever is on file about the opposing party. This
// assumes nothing of the old screener, and holds even if results.stet hadn't dropped their income.
pub proof fn calculation_ignores_opposing_income(a: Case, b: Case, policy: Policy) {
  require policy.limits.size > a.people.size and a.people.size == b.people.size
  require a.income == b.income and a.deductions == b.deductions
  require every i in 0..a.people.size {
    a.people[i] == b.people[i] or (a.people[i].is_opposing_party and b.people[i].is_opposing_party)
  }

  claim size_rows(a, policy) == size_rows(b, policy)
  claim verdict(a, policy) == verdict(b, policy)
}

// This adds the questions and the printed words of the report without --compare. It assumes that
// the old verdict is the same, since their income can change that. `old_a` and `old_b` are what the
// old screener makes of each case, and their figures may differ.
pub proof fn plain_report_ignores_opposing_income(
  a: Case,
  b: Case,
  old_a: OldResult,
  old_b: OldResult,
  policy: Policy,
) {
  require differ_only_in_opposing_income(a, b) and policy.limits.size > a.people.size
  require any person in a.people { person.is_opposing_party }
  require old_a.is_eligible == old_b.is_eligible

  claim if Screened(a, old_a, policy) returns from_a and Screened(b, old_b, policy) returns from_b {
    differ_only_in_old_figures(from_a, from_b)
  }

  claim if Screened(a, old_a, policy) returns from_a
      and Screened(b, old_b, policy) returns from_b
      and summary([from_a], policy) returns x
      and summary([from_b], policy) returns y {
    x == y
  }

  if Screened(a, old_a, policy) returns from_a and Screened(b, old_b, policy) returns from_b {
    summary_ignores_old_figures(from_a, from_b, policy)
  }
}

// Without --compare, the report has none of the old figures, whether or not they're withheld.
proof fn summary_ignores_old_figures(a: Screened, b: Screened, policy: Policy) {
  require differ_only_in_old_figures(a, b)

  claim if summary([a], policy) returns x and summary([b], policy) returns y { x == y }

  prove if tally([a]) returns x and tally([b]) returns y { x == y }
  prove if what_to_ask(a) returns x and what_to_ask(b) returns y { x == y }

  table_ignores_old_figures(a, b, policy)
}

// This adds all that --compare and --explain print. It also assumes that the old figures are either
// withheld or the same. So if no opposing party stays a night, it takes the old screener's word:
// where it says that it left them out, its figures don't depend on their income.
pub proof fn compare_and_explain_ignore_opposing_income(
  a: Case,
  b: Case,
  old_a: OldResult,
  old_b: OldResult,
  policy: Policy,
) {
  require differ_only_in_opposing_income(a, b) and policy.limits.size > a.people.size
  require any person in a.people { person.is_opposing_party }
  require old_a.is_eligible == old_b.is_eligible
  require opponent_may_stay(a)
    or (old_a.counts_opposing_party and old_b.counts_opposing_party)
    or old_a == old_b

  claim if Screened(a, old_a, policy) returns from_a and Screened(b, old_b, policy) returns from_b {
    from_a == from_b
      and working(from_a, policy) == working(from_b, policy)
      and summary([from_a], policy, true) == summary([from_b], policy, true)
  }
}
