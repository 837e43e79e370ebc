// Adds up entries as ranges. Everything is in cents a year, so regular pay is never rounded.
import ./case { DeductionKind, Entry, Natural, Period }
import ./extremes { is_total_of }
import ./truth { TrueEntry, entries_allow, has_missing, in_a_year, is_included, true_sum }

// With no `high`, there's no telling how large it is. An i128 has room for any amounts' total.
pub data Range { low: i128, high: i128? }

pub spec fn Range.covers(self, cents: Int) -> Bool {
  @low <= cents and if @high is some(high) { cents <= high } else { true }
}

pub fn Range.plus(self, other: Range) -> Range {
  high: i128? = if @high is some(a) and other.high is some(b) { a + b } else { none }
  Range { low: @low + other.low, high }
}

// The smallest range that holds both.
pub fn Range.or_else(self, other: Range) -> Range {
  high: i128? = if @high is some(a) and other.high is some(b) { max(a, b) } else { none }
  Range { low: min(@low, other.low), high }
}

// What's left after `deductions`, which can't take it below zero.
pub fn Range.less(self, deductions: Range) -> Range {
  low: i128 = if deductions.high is some(most) { max(@low - most, 0) } else { 0 }
  high: i128? = if @high is some(most) { max(most - deductions.low, 0) } else { none }
  Range { low, high }
}

// What's left if only an income within the ceiling gets `deductions`. More income never leaves
// less, so the ends of the range still give the ends of what's left.
pub fn Range.countable(self, deductions: Range, monthly_ceiling: Natural?) -> Range {
  left = @less(deductions)
  ceiling = i128(monthly_ceiling else return left) * 12
  Range {
    low: if @low > ceiling { @low } else { left.low },
    high: if @high is some(most) and most > ceiling { most } else { left.high },
  }
}

// An irregular payment is rounded down, in the applicant's favor, by less than a cent a year.
fn yearly_cents(cents: Natural, period: Period) -> i128 {
  claim result == in_a_year(cents, period)

  match period {
    :regular(frequency) => i128(cents) * frequency.times_a_year
    :once_in(weeks) => i128(cents) * 52 / weeks
  }
}

pub fn yearly(entry: Entry) -> Range {
  Range {
    low: yearly_cents(entry.amount.low, entry.period),
    high: entry.amount.high.map(most => yearly_cents(most, entry.period)),
  }
}

// Adds up all the entries, or `only` the deductions of one kind. It's inline so that a total of
// them all, which the search for thresholds repeats many times, doesn't pay for the filter.
pub inline fn total(entries: [Entry], only: DeductionKind? = none) -> Range {
  claim every real: List<TrueEntry> {
    if entries_allow(entries, real) { result.covers(true_sum(real, only)) }
  }

  claim is_total_of(result, entries, only)
  claim if only is none { (result.high is none) == has_missing(entries) }
  claim if every entry in entries {
    not is_included(entry.kind, only) or entry.amount.high == entry.amount.low
  } {
    result.high == result.low
  }

  var sum = Range { low: 0, high: 0 }
  for at, entry in entries {
    invariant every real: List<TrueEntry> {
      if entries_allow(entries, real) { sum.covers(true_sum(real[..at], only)) }
    }

    if only is not none and entry.kind != only { continue }

    amount = yearly(entry)

    // Rounding keeps the order. The prover can find this alone, but only by a long search.
    prove every real: List<TrueEntry> {
      if entries_allow(entries, real) { amount.covers(in_a_year(real[at].cents, real[at].period)) }
    }

    sum = sum.plus(amount)
  }

  sum
}
