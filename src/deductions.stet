// Works out how much of what a household pays may be deducted. Amounts are in cents a year.
import ./case { DeductionKind, Entry }
import ./income { Range }
import ./policy { Caps }

fn paid(entries: [Entry], kind: DeductionKind) -> Range {
  var sum = Range { low: 0, high: 0 }
  for entry in entries {
    if entry.kind == kind { sum = sum.plus(income.yearly(entry)) }
  }

  sum
}

// All the entries of one kind are added up first, and share its cap.
pub fn after_cap(entries: [Entry], kind: DeductionKind, caps: Caps) -> Range {
  sum = paid(entries, kind)
  cap = i128(caps.get(kind) else return sum) * 12
  Range { low: min(sum.low, cap), high: min(sum.high else cap, cap) }
}

// Under caps, only an entry that has a kind is deducted, so the case has to be itemized.
pub fn allowed(entries: [Entry], caps: Caps?) -> Range {
  by_kind = caps else return income.total(entries)
  var sum = Range { low: 0, high: 0 }
  for kind in DeductionKind.all { sum = sum.plus(after_cap(entries, kind, by_kind)) }
  sum
}

// Whether the lowest amounts of this kind already reach its cap, so that more would change nothing.
pub fn is_used_up(entries: [Entry], kind: DeductionKind, caps: Caps?) -> Bool {
  caps?.get(kind) is some(cap) and paid(entries, kind).low >= i128(cap) * 12
}
