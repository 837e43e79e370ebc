// How ids, names and the entries' labels read in what's printed.
import server/scenarios { run_command, write_file }
import ../helpers { expect_report, refused, sample_applicants, with_office, with_samples }
import ../invented { Uses }

const pasted_names = `
  [
    {"id": "A1\u200e", "name": "Dana Levi\u200f", "people": [], "deductions": [],
     "income": [{"source": "wages", "amount": 400, "per": "week"}]},
    {"id": "A2", "name": "Noor\u200f Aziz", "deductions": [],
     "people": [
       {"name": "\u061cOmar Aziz", "relationship": "partner", "nights": 365,
        "income": [{"source": "shop\u200f", "amount": null, "per": "month"}]}],
     "income": [{"source": "wages", "amount": 1500, "per": "month"}]}
  ]
  `

// Gus needs $270 a month of deductions in all, and $200 of them are known.
test "a question about one of two medical costs can't be taken for their total" with scenarios {
  care = `{"kind": "dependent_care", "amount": {"low": 80, "high": 110}, "per": "week"}`
  costs = `{"kind": "medical", "amount": 200, "per": "month"}, {"kind": "medical", "per": "month"}`
  question = """
    A7 Gus Pike is undecided.
      Settles it: medical costs (entry 2 of 2)
        ineligible if at most $69.99 a month
        eligible if at least $70.00 a month
    """
  with_samples(() => {
    write_file("two", sample_applicants.replace(care, costs))
    expect run_command("limits two").stdout.contains(question)
  })
}

test "no two questions about a case read alike" (seed: u32) with scenarios {
  office = invented.office(seed, 20, each(Uses.all))
  with_office(office, () => {
    printed = run_command("limits applicants{office.flags()}")
    expect printed.exit_code == 0
    for paragraph in printed.stdout.split_text("\n\n") {
      subjects = paragraph.lines().filter_map(line => line.cut(':').1?.lower_ascii())
      expect Set.of(subjects).size == subjects.size
    }
  })
}

test "a direction mark is left out of the questions and the largest difference" with scenarios {
  printed = """
    ID  Name       Old       New           Size     Monthly income      Limit  Old income  Difference
    A1  Dana Levi  eligible  ineligible *     1          $1,733.34  $1,650.00   $1,600.00    +$133.34
    A2  Noor Aziz  eligible  undecided *      2  $1,500.00 or more  $2,230.00   $1,500.00           -

    * Changed for 2 of 2: 0 to eligible, 1 to ineligible, 1 to undecided.
    Largest difference: A1 Dana Levi, +$133.34.

    A2 Noor Aziz is undecided.
      Settles it: Omar Aziz's shop
        eligible if at most $730.00 a month
        ineligible if at least $730.01 a month
    """
  expect_report(pasted_names, "--compare", printed)
}

test "--explain leaves a direction mark out, but needs the id just as it was typed" with scenarios {
  with_samples(() => {
    write_file("applicants", pasted_names)
    expect run_command("limits applicants --explain A1") == refused("no applicant has the id A1")
    expect run_command("limits applicants --explain A1\u{200e}").stdout
      .starts_with("A1 Dana Levi, in dollars a month\n  Dana Levi: the applicant\n")
    expect run_command("limits applicants --explain A2").stdout
      .contains("  Omar Aziz: in the household\n    shop: unknown\n")
  })
}
