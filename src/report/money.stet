// Writes cents as dollars, and a year's amount as a month's.
import ../case { Natural }
import ../income { Range }

pub fn dollars(cents: i128) -> Text {
  whole = "{cents / 100}".with_commas()
  "${whole}.{Int(cents % 100).zero_pad(2)}"
}

pub fn signed_dollars(cents: i128) -> Text {
  if cents > 0 {
    "+{dollars(cents)}"
  } else if cents < 0 {
    "-{dollars(-cents)}"
  } else {
    dollars(0)
  }
}

pub fn monthly_cents(yearly_cents: i128) -> i128 {
  // Rounding up makes the figure exceed a monthly limit just when the exact amount does.
  claim every limit: Natural { (result > limit) == (yearly_cents > limit * 12) }

  (yearly_cents + 11) / 12
}

fn monthly_dollars(yearly_cents: i128) -> Text { dollars(monthly_cents(yearly_cents)) }

pub fn monthly_range(yearly: Range) -> Text {
  low = monthly_dollars(yearly.low)
  match yearly.high {
    some(high) if high == yearly.low => low
    some(high) => "{low} to {monthly_dollars(high)}"
    none => if yearly.low == 0 { "unknown" } else { "{low} or more" }
  }
}
