// Works out how much of what a household pays may be deducted. Amounts are in cents a year.
import ./case { DeductionKind, Entry }
import ./extremes { Aim, entries_at_end, entries_reach_their_end }
import ./income { Range }
import ./policy { Caps }
import ./truth {
  TrueEntry, are_exact_or_capped, deductible, entries_allow, reaches_cap, true_paid, up_to_cap,
}

// All the entries of one kind are added up first, and share its cap.
pub fn after_cap(entries: [Entry], kind: DeductionKind, caps: Caps) -> Range {
  claim every real: List<TrueEntry> {
    if entries_allow(entries, real) { result.covers(up_to_cap(real, kind, caps)) }
  }

  claim every aim: Aim {
    aim.is_met_by(up_to_cap(entries_at_end(entries, aim), kind, caps), result)
  }

  claim if are_exact_or_capped(entries, caps) { result.high == result.low }

  sum = income.total(entries, only: kind)
  prove every aim: Aim {
    aim.is_met_by(true_paid(entries_at_end(entries, aim), kind), sum)
  } by {
    entries_reach_their_end(entries, sum, aim, only: kind)
  }

  cap = i128(caps.get(kind) else return sum) * 12
  Range { low: min(sum.low, cap), high: min(sum.high else cap, cap) }
}

// Under caps, only an entry that has a kind is deducted, so the case has to be itemized.
pub fn allowed(entries: [Entry], caps: Caps?) -> Range {
  claim every real: List<TrueEntry> {
    if entries_allow(entries, real) { result.covers(deductible(real, caps)) }
  }

  claim every aim: Aim {
    aim.is_met_by(deductible(entries_at_end(entries, aim), caps), result)
  }

  claim if are_exact_or_capped(entries, caps) { result.high == result.low }

  by_kind = caps else {
    sum = income.total(entries)
    prove every aim: Aim {
      aim.is_met_by(deductible(entries_at_end(entries, aim), none), sum)
    } by {
      entries_reach_their_end(entries, sum, aim, only: none)
    }

    return sum
  }

  var sum = Range { low: 0, high: 0 }
  for kind in DeductionKind.all { sum = sum.plus(after_cap(entries, kind, by_kind)) }
  sum
}

// Whether the lowest amounts of this kind already reach its cap, so that more would change nothing.
pub fn is_used_up(entries: [Entry], kind: DeductionKind, caps: Caps?) -> Bool {
  claim result == reaches_cap(entries, kind, caps)

  caps?.get(kind) is some(cap) and income.total(entries, only: kind).low >= i128(cap) * 12
}
