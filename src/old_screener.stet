// The office's older screener, legacy/screener.py. old_screener.py answers this port.

import ./case { Natural }

// What the old screener made of one applicant. Its amounts are cents for a month of four weeks.
pub data OldResult {
  is_eligible: Bool,
  household_size: Size,
  counts_opposing_party: Bool,  // Whether one is in its household, with any income or none.
  income: i128,
  limit: Natural,
}

// One of the office's tables can't be used.
pub data BadLimits { message: Text }

pub port OldScreener {
  // Returns the monthly limits, in cents, for households of 1 to `largest` people, in that order.
  monthly_limits(limits_csv: Str, largest: Size) readonly -> List<Natural> fails BadLimits

  // Returns the first household size whose row is below the row before, however long the table is.
  first_fall(limits_csv: Str) readonly -> Size? fails BadLimits

  // Returns the monthly cap, in cents, of each of `kinds`, in order. The old screener knows nothing
  // of caps, but their rows and dollars are read as it reads the limits'.
  monthly_caps(caps_csv: Str, kinds: [Text]) readonly -> List<Natural?> fails BadLimits

  // Returns a result for each applicant, in order. The caller has checked the applicants' format.
  screen_all(limits_csv: Str, applicants_json: Str) readonly -> List<OldResult> fails BadLimits
}
