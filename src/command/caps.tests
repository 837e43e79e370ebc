// What --caps changes. The caps that are refused are in refused_tables.tests.
import server/scenarios
import ../helpers { expect_report, office_caps }

test "a threshold is what's paid, and nothing is asked of a kind that's at its cap" with scenarios {
  applicants = `
    [
      {"id": "D1", "name": "Gus Pike", "people": [],
       "income": [{"source": "wages", "amount": 2100, "per": "month"}],
       "deductions": [
         {"kind": "dependent_care", "amount": 300, "per": "month"},
         {"kind": "dependent_care", "amount": 60, "per": "week"}]},
      {"id": "D2", "name": "Hana Frost", "people": [],
       "income": [{"source": "wages", "amount": 2100, "per": "month"}],
       "deductions": [
         {"kind": "dependent_care", "amount": {"low": 400, "high": 900}, "per": "month"},
         {"kind": "work_expenses", "amount": null, "per": "month"},
         {"kind": "medical", "amount": null, "per": "month"}]},
      {"id": "D3", "name": "Ines Lark", "people": [],
       "income": [{"source": "wages", "amount": 2000, "per": "month"}],
       "deductions": [
         {"kind": "dependent_care", "amount": 100, "per": "month"},
         {"kind": "dependent_care", "amount": null, "per": "week"}]}
    ]
    `
  printed = """
    ID  Name        Old         New          Size          Monthly income      Limit
    D1  Gus Pike    ineligible  ineligible      1               $1,700.00  $1,650.00
    D2  Hana Frost  ineligible  undecided *     1      $0.00 to $1,700.00  $1,650.00
    D3  Ines Lark   ineligible  undecided *     1  $1,600.00 to $1,900.00  $1,650.00

    * Changed for 2 of 3: 0 to eligible, 0 to ineligible, 2 to undecided.

    D2 Hana Frost is undecided.
      Settles it: medical costs
        ineligible if at most $49.99 a month
        eligible if at least $50.00 a month

    D3 Ines Lark is undecided.
      Settles it: dependent care (entry 2 of 2)
        ineligible if at most $57.69 a week
        eligible if at least $57.70 a week
    """
  expect_report(applicants, "--caps caps", printed)
}

test "unknown deductions are asked about by kind, unless no amount could help" with scenarios {
  applicants = `
    [
      {"id": "E1", "name": "Jon Birch", "people": [],
       "income": [{"source": "wages", "amount": 2550.01, "per": "month"}]},
      {"id": "E2", "name": "Kim Alder", "people": [],
       "income": [{"source": "wages", "amount": 1900, "per": "month"}]}
    ]
    `
  printed = """
    ID  Name       Old         New          Size          Monthly income      Limit
    E1  Jon Birch  ineligible  ineligible      1  $1,650.01 to $2,550.01  $1,650.00
    E2  Kim Alder  ineligible  undecided *     1  $1,000.00 to $1,900.00  $1,650.00

    * Changed for 1 of 2: 0 to eligible, 0 to ineligible, 1 to undecided.

    E2 Kim Alder is undecided.
      May settle it: child support paid
        eligible if at least $250.00 a month
      May settle it: dependent care
        eligible if at least $250.00 a month
      Not enough alone: medical costs
    """
  every_cap = office_caps + "child_support,300.00\nmedical,200.00\n"
  expect_report(applicants, "--caps caps", printed, every_cap)
}
