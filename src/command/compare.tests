// What --compare adds. When it withholds the old income is in opposing_party.tests.
import server/scenarios
import ../helpers { ada, ben, expect_report }

test "--compare shows the old income and the difference, and names the largest" with scenarios {
  hana = `
    {"id": "A3", "name": "Hana Frost", "people": [], "deductions": [],
     "income": [{"source": "salary", "amount": 41000, "per": "year"}]}
    `
  applicants = "[{ada}, {ben}, {hana}]"
  printed = """
    ID  Name        Old         New           Size  Monthly income      Limit  Old income  Difference
    A1  Ada Quill   eligible    eligible         1       $1,200.00  $1,650.00   $1,200.00       $0.00
    A2  Ben Marsh   eligible    ineligible *     1       $1,733.34  $1,650.00   $1,600.00    +$133.34
    A3  Hana Frost  ineligible  ineligible       1       $3,416.67  $1,650.00   $3,416.66      +$0.01

    * Changed for 1 of 3: 0 to eligible, 1 to ineligible, 0 to undecided.
    Largest difference: A2 Ben Marsh, +$133.34.
    """
  expect_report(applicants, "--compare", printed)
}

test "only one amount has a difference, and the largest may be a fall that changes no outcome"
    with scenarios {
  ines = `
    {"id": "B1", "name": "Ines Lark", "deductions": [],
     "people": [
       {"name": "Tom Reed", "relationship": "other", "nights": 365,
        "income": [{"source": "wages", "amount": 1250, "per": "month"}]}],
     "income": [{"source": "disability", "amount": 300, "per": "month"}]}
    `
  jon = `
    {"id": "B2", "name": "Jon Birch", "people": [], "deductions": [],
     "income": [{"source": "deliveries", "amount": {"low": 350, "high": 450}, "per": "week"}]}
    `
  dev = `
    {"id": "B3", "name": "Dev Rowan", "deductions": [],
     "people": [
       {"name": "Sam Rowan", "relationship": "partner", "nights": 365,
        "income": null}],
     "income": [{"source": "wages", "amount": 750, "per": "half_month"}]}
    `
  applicants = "[{ben}, {ines}, {jon}, {dev}]"
  printed = """
    ID  Name       Old       New           Size          Monthly income      Limit  Old income  Difference
    A2  Ben Marsh  eligible  ineligible *     1               $1,733.34  $1,650.00   $1,600.00    +$133.34
    B1  Ines Lark  eligible  eligible         1                 $300.00  $1,650.00   $1,550.00  -$1,250.00
    B2  Jon Birch  eligible  undecided *      1  $1,516.67 to $1,950.00  $1,650.00   $1,600.00           -
    B3  Dev Rowan  eligible  undecided *      2       $1,500.00 or more  $2,230.00   $1,500.00           -

    * Changed for 3 of 4: 0 to eligible, 1 to ineligible, 2 to undecided.
    Largest difference: B1 Ines Lark, -$1,250.00.

    B2 Jon Birch is undecided.
      Settles it: Jon Birch's deliveries
        eligible if at most $380.76 a week
        ineligible if at least $380.77 a week

    B3 Dev Rowan is undecided.
      Settles it: Sam Rowan's total income
        eligible if at most $730.00 a month
        ineligible if at least $730.01 a month
    """
  expect_report(applicants, "--compare", printed)
}

test "each size of an uncertain household has its own difference" with scenarios {
  eli = `
    {"id": "C1", "name": "Eli Thorn", "deductions": [],
     "people": [
       {"name": "Mia Thorn", "relationship": "child", "nights": {"low": 150, "high": 200},
        "income": [{"source": "benefit", "amount": 60, "per": "month"}]}],
     "income": [{"source": "wages", "amount": 500, "per": "week"}]}
    `
  applicants = "[{eli}, {ben}]"
  printed = """
    ID  Name       Old       New           Size  Monthly income      Limit  Old income  Difference
    C1  Eli Thorn  eligible  undecided *      1       $2,166.67  $1,650.00   $2,060.00    +$106.67
                                              2       $2,226.67  $2,230.00   $2,060.00    +$166.67
    A2  Ben Marsh  eligible  ineligible *     1       $1,733.34  $1,650.00   $1,600.00    +$133.34

    * Changed for 2 of 2: 0 to eligible, 1 to ineligible, 1 to undecided.
    Largest difference: C1 Eli Thorn, +$166.67.

    C1 Eli Thorn is undecided.
      Settles it: Mia Thorn's nights in the home
        ineligible if at most 181 a year
        eligible if at least 182 a year
    """
  expect_report(applicants, "--compare", printed)
}

test "the differences come after the ceiling's columns, and allow for the caps" with scenarios {
  applicants = `
    [
      {"id": "D1", "name": "Gus Pike",
       "people": [
         {"name": "Leo Pike", "relationship": "child", "nights": 182,
          "income": []}],
       "income": [{"source": "wages", "amount": 2500, "per": "month"}],
       "deductions": [
         {"kind": "dependent_care", "amount": {"low": 500, "high": 700}, "per": "month"}]},
      {"id": "D2", "name": "Kay Moss", "people": [],
       "income": [{"source": "wages", "amount": 650, "per": "week"}],
       "deductions": [{"kind": "medical", "amount": 1500, "per": "month"}]}
    ]
    `
  printed = """
    ID  Name      Old         New         Size  Monthly income      Limit  Gross income    Ceiling  Old income  Difference
    D1  Gus Pike  ineligible  eligible *     2       $2,100.00  $2,230.00     $2,500.00  $3,568.00   $2,500.00    -$400.00
    D2  Kay Moss  ineligible  ineligible     1       $2,816.67  $1,650.00     $2,816.67  $2,640.00   $2,600.00    +$216.67

    * Changed for 1 of 2: 1 to eligible, 0 to ineligible, 0 to undecided.
    Largest difference: D1 Gus Pike, -$400.00.
    """
  expect_report(
    applicants,
    "--ceiling ceiling --caps caps --compare",
    printed,
    "kind,monthly_cap\ndependent_care,400.00\n",
  )
}

test "of two differences that are as large, the first is named" with scenarios {
  applicants = `
    [
      {"id": "E1", "name": "Lou Penn", "people": [],
       "income": [{"source": "pension", "amount": 1700, "per": "month"}],
       "deductions": [{"kind": "medical", "amount": 100, "per": "month"}]},
      {"id": "E2", "name": "Max Dale", "people": [], "deductions": [],
       "income": [{"source": "wages", "amount": 300, "per": "week"}]}
    ]
    `
  printed = """
    ID  Name      Old         New         Size  Monthly income      Limit  Old income  Difference
    E1  Lou Penn  ineligible  eligible *     1       $1,600.00  $1,650.00   $1,700.00    -$100.00
    E2  Max Dale  eligible    eligible       1       $1,300.00  $1,650.00   $1,200.00    +$100.00

    * Changed for 1 of 2: 1 to eligible, 0 to ineligible, 0 to undecided.
    Largest difference: E1 Lou Penn, -$100.00.
    """
  expect_report(applicants, "--compare", printed)
}

test "no difference is named if none is more than zero" with scenarios {
  nia = `
    {"id": "F1", "name": "Nia Holt", "people": [], "deductions": [],
     "income": null}
    `
  applicants = "[{ada}, {nia}]"
  printed = """
    ID  Name       Old       New          Size  Monthly income      Limit  Old income  Difference
    A1  Ada Quill  eligible  eligible        1       $1,200.00  $1,650.00   $1,200.00       $0.00
    F1  Nia Holt   eligible  undecided *     1         unknown  $1,650.00       $0.00           -

    * Changed for 1 of 2: 0 to eligible, 0 to ineligible, 1 to undecided.
    Largest difference: none.

    F1 Nia Holt is undecided.
      Settles it: Nia Holt's total income
        eligible if at most $1,650.00 a month
        ineligible if at least $1,650.01 a month
    """
  expect_report(applicants, "--compare", printed)
}

test "the columns and the line of --compare are there with no applicants too" with scenarios {
  printed = """
    ID  Name  Old  New  Size  Monthly income  Limit  Old income  Difference

    * Changed for 0 of 0: 0 to eligible, 0 to ineligible, 0 to undecided.
    Largest difference: none.
    """
  expect_report("[]", "--compare", printed)
}
