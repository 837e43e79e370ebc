// The two ports that Python answers. They share this module because each foreign module starts a
// Python process of its own.

import ./case { Natural }

// What the old screener made of one applicant. Its amounts are cents for a month of four weeks.
pub data OldResult {
  is_eligible: Bool,
  household_size: Size,
  counts_opposing_party: Bool,  // Whether one is in its household, with any income or none.
  income: i128,
  limit: Natural,
}

// The limits, the ceiling or the caps can't be used. The message doesn't say which.
pub data BadTable { message: Text }

// What the office's older screener, legacy/screener.py, can do. old_screener.py passes it on.
pub port OldScreener {
  // Returns the monthly limits, in cents, for households of 1 to `largest` people, in that order.
  monthly_limits(limits_csv: Str, largest: Size) readonly -> List<Natural> fails BadTable

  // Returns a result for each applicant, in order. The caller has checked the applicants' format.
  screen_all(limits_csv: Str, applicants_json: Str) readonly -> List<OldResult> fails BadTable
}

// Our own rules for the tables, which the old screener never had. They're in Python, in
// table_rules.py, so that they read rows and dollars just as it does.
pub port TableRules {
  // Returns the first household size whose row is below the row before, however long the table is.
  first_fall(limits_csv: Str) readonly -> Size? fails BadTable

  // Returns the monthly cap, in cents, of each of `kinds`, in order.
  monthly_caps(caps_csv: Str, kinds: [Text]) readonly -> List<Natural?> fails BadTable
}
