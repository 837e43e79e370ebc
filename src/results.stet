// All that the report may know about one applicant.
//
// The opposing party's income is dropped here, before anything is worked out, so no figure,
// question or line of the report can depend on it. opposing_income.stet proves that.
import ./case { Case, DeductionKind, Entry, Estimate, Person }
import ./policy { Policy }
import ./python { OldResult }
import ./questions { Question }
import ./screening { SizeRow, Verdict }
import ./truth {
  Truth, could_be, could_be_over, could_qualify, differ_only_in_opposing_income, is_itemized_from,
  lacks_income,
}

pub type Screened {
  pub readonly case: Case,
  pub readonly old_verdict: Verdict,
  // The old screener's size, income and limit, or none if it may have counted an opposing party.
  pub readonly old_figures: OldResult?,
  pub readonly verdict: Verdict,
  pub readonly rows: List<SizeRow>,
  pub readonly to_ask: List<Question>,
}
  claim every person in @case.people {
    if person.is_opposing_party { person.income.is_empty() }
  }
  claim if opponent_may_stay(@case) { @old_figures is none }

pub spec fn opponent_may_stay(case: Case) -> Bool {
  any person in case.people { person.is_opposing_party and person.nights.high != 0 }
}

pub spec fn differ_only_in_old_figures(a: Screened, b: Screened) -> Bool {
  a.case == b.case
    and a.old_verdict == b.old_verdict
    and a.verdict == b.verdict
    and a.rows == b.rows
    and a.to_ask == b.to_ask
}

fn without_opposing_income(take case: Case) -> Case {
  claim differ_only_in_opposing_income(old case, result)
  claim every person in result.people {
    if person.is_opposing_party { person.income.is_empty() }
  }

  claim every real: Truth { could_be(result, real) == could_be(old case, real) }

  for edit person in case.people {
    if person.is_opposing_party { person.income = [] }
  }

  case
}

// Caps go by kind, so under them an unknown total of deductions becomes an unknown amount of each.
pub fn itemized(take case: Case, policy: Policy) -> Case {
  claim is_itemized_from(result, old case, policy)

  if policy.caps is none { return case }

  if case.deductions is [total] and total.kind is none and total.amount == Estimate.unknown() {
    case.deductions = DeductionKind.all.map(kind => Entry.unasked(kind.label, kind))
  }

  case
}

pub fn Screened.new(take known: Case, old_result: OldResult, policy: Policy) -> Screened {
  require policy.limits.size > known.people.size

  spec whole = itemized(old known, policy)

  // The user's rules come first. These are for the verdict, given the case as it was read: it's
  // decided just when the open facts can't change it, and missing income never passes.
  claim (result.verdict == :eligible) == not could_be_over(whole, policy)
  claim (result.verdict == :ineligible) == not could_qualify(whole, policy)
  claim if lacks_income((old known).income, (old known).people) { result.verdict != :eligible }

  // Just the undecided have questions, and each answer gives the verdict that's promised.
  claim result.to_ask.is_empty() == (result.verdict != :undecided)
  claim every question in result.to_ask {
    every real: Truth {
      if could_be(whole, real) { question.is_right_for(real, policy) }
    }
  }

  // The old verdict is the old screener's. So are the old figures, which are withheld just when it
  // may have counted an opposing party.
  claim result.old_verdict == if old_result.is_eligible { :eligible } else { :ineligible }
  claim (result.old_figures is none)
    == (old_result.counts_opposing_party or opponent_may_stay(old known))
  claim if result.old_figures is some(figures) { figures == old_result }

  // The rest are only here for other proofs. They carry the claims of screening.stet and
  // questions.stet over to what's kept, and say that none of it comes from the old screener.
  claim result.case == without_opposing_income(whole)
  claim result.verdict == screening.verdict(result.case, policy)
  claim result.rows == screening.size_rows(result.case, policy)
  claim result.to_ask == questions.to_settle(result.case, policy)

  case = without_opposing_income(itemized(known, policy))
  verdict = screening.verdict(case, policy)
  rows = screening.size_rows(case, policy)
  to_ask = questions.to_settle(case, policy)

  // This goes by their nights and never by their income, or a figure's being there would say that
  // they have none.
  may_stay = case.people.any(person => person.is_opposing_party and person.nights.high != 0)
  Screened {
    case,
    old_verdict: if old_result.is_eligible { :eligible } else { :ineligible },
    old_figures: if may_stay or old_result.counts_opposing_party { none } else { old_result },
    verdict,
    rows,
    to_ask,
  }
}

pub fn Screened.old_income(self) -> i128? { @old_figures?.income }

pub fn Screened.has_changed(self) -> Bool { @verdict != @old_verdict }
