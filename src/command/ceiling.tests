// What --ceiling changes. The ceilings that are refused are in refused_tables.tests.
import server/scenarios
import ../helpers { expect_report }

test "nothing is deducted from a gross income that's over the ceiling" with scenarios {
  applicants = `
    [
      {"id": "B1", "name": "Ada Quill", "people": [],
       "income": [{"source": "wages", "amount": 2640, "per": "month"}],
       "deductions": [{"kind": "medical", "amount": 1000, "per": "month"}]},
      {"id": "B2", "name": "Ben Marsh", "people": [],
       "income": [{"source": "wages", "amount": 2640.01, "per": "month"}],
       "deductions": [{"kind": "medical", "amount": 1000, "per": "month"}]},
      {"id": "B3", "name": "Cal Reed", "people": [],
       "income": [{"source": "salary", "amount": 250000, "per": "year"}]},
      {"id": "B4", "name": "Cora Vale",
       "people": [
         {"name": "Rex Vale", "relationship": "partner", "nights": 365,
          "income": [{"source": "salary", "amount": 64000, "per": "year"}],
          "opposing_party": true},
         {"name": "Ivy Vale", "relationship": "child", "nights": 365, "income": []}],
       "income": [{"source": "wages", "amount": 3000, "per": "month"}],
       "deductions": [{"kind": "dependent_care", "amount": 800, "per": "month"}]}
    ]
    `
  printed = """
    ID  Name       Old         New         Size  Monthly income      Limit  Gross income    Ceiling
    B1  Ada Quill  ineligible  eligible *     1       $1,640.00  $1,650.00     $2,640.00  $2,640.00
    B2  Ben Marsh  ineligible  ineligible     1       $2,640.01  $1,650.00     $2,640.01  $2,640.00
    B3  Cal Reed   ineligible  ineligible     1      $20,833.34  $1,650.00    $20,833.34  $2,640.00
    B4  Cora Vale  ineligible  eligible *     2       $2,200.00  $2,230.00     $3,000.00  $3,568.00

    * Changed for 2 of 4: 2 to eligible, 0 to ineligible, 0 to undecided.
    """
  expect_report(applicants, "--ceiling ceiling", printed)
}

test "thresholds allow for the ceiling, and each size has its own" with scenarios {
  applicants = `
    [
      {"id": "C1", "name": "Dev Rowan", "people": [],
       "income": [{"source": "wages", "amount": {"low": 550, "high": 650}, "per": "week"}],
       "deductions": [{"kind": "medical", "amount": 1200, "per": "month"}]},
      {"id": "C2", "name": "Eli Thorn",
       "people": [
         {"name": "Mia Thorn", "relationship": "child", "nights": {"low": 150, "high": 200},
          "income": []}],
       "income": [{"source": "wages", "amount": 3000, "per": "month"}],
       "deductions": [{"kind": "child_support", "amount": 1400, "per": "month"}]},
      {"id": "C3", "name": "Fay Orchard",
       "people": [
         {"name": "Sam Orchard", "relationship": "partner", "nights": 365, "income": null}],
       "income": [{"source": "wages", "amount": 2000, "per": "month"}]}
    ]
    `
  printed = """
    ID  Name         Old         New          Size          Monthly income      Limit            Gross income    Ceiling
    C1  Dev Rowan    ineligible  undecided *     1  $1,183.34 to $2,816.67  $1,650.00  $2,383.34 to $2,816.67  $2,640.00
    C2  Eli Thorn    ineligible  undecided *     1               $3,000.00  $1,650.00               $3,000.00  $2,640.00
                                                 2               $1,600.00  $2,230.00               $3,000.00  $3,568.00
    C3  Fay Orchard  eligible    undecided *     2                 unknown  $2,230.00       $2,000.00 or more  $3,568.00

    * Changed for 3 of 3: 0 to eligible, 0 to ineligible, 3 to undecided.

    C1 Dev Rowan is undecided.
      Settles it: Dev Rowan's wages
        eligible if at most $609.23 a week
        ineligible if at least $609.24 a week

    C2 Eli Thorn is undecided.
      Settles it: Mia Thorn's nights in the home
        ineligible if at most 181 a year
        eligible if at least 182 a year

    C3 Fay Orchard is undecided.
      May settle it: Sam Orchard's total income
        eligible if at most $230.00 a month
        ineligible if at least $1,568.01 a month
      Not enough alone: total deductions
    """
  expect_report(applicants, "--ceiling ceiling", printed)
}

test "the ceiling's columns are there with no applicants too" with scenarios {
  printed = """
    ID  Name  Old  New  Size  Monthly income  Limit  Gross income  Ceiling

    * Changed for 0 of 0: 0 to eligible, 0 to ineligible, 0 to undecided.
    """
  expect_report("[]", "--ceiling ceiling", printed)
}
