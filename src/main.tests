// These tests run the real main, and the real Python module, on a simulated machine.
import server/scenarios { CommandResult, run_command, write_file }
import ./by_hand
import ./helpers {
  ada, ben, expect_report, refused, sample_applicants, sample_report, with_office, with_samples,
}
import ./invented { Uses }

test "the invented applicants are reported" with scenarios {
  with_samples(() => {
    expect run_command("limits applicants") == CommandResult { stdout: sample_report }
  })
}

test "a file with no applicants has no changes" with scenarios {
  with_samples(() => {
    write_file("nobody", "[]")
    expect run_command("limits nobody").stdout.contains("Changed for 0 of 0")
  })
}

// Gus needs $270 a month of deductions in all, and $200 of them are known.
test "a question about one of two medical costs can't be taken for their total" with scenarios {
  care = `{"kind": "dependent_care", "amount": {"low": 80, "high": 110}, "per": "week"}`
  costs = `{"kind": "medical", "amount": 200, "per": "month"}, {"kind": "medical", "per": "month"}`
  question = """
    A7 Gus Pike is undecided.
      Settles it: medical costs (entry 2 of 2)
        ineligible if at most $69.99 a month
        eligible if at least $70.00 a month
    """
  with_samples(() => {
    write_file("two", sample_applicants.replace(care, costs))
    expect run_command("limits two").stdout.contains(question)
  })
}

test "every printed line is the one that's worked out by hand" (seed: u32) with scenarios {
  office = invented.office(seed, 6, each(Uses.all))
  with_office(office, () => {
    expect run_command("limits applicants{office.flags()}")
      == CommandResult { stdout: by_hand.summary(office) }
    expect run_command("limits applicants{office.flags()} --compare")
      == CommandResult { stdout: by_hand.summary(office, compares: true) }
    for applicant in office.applicants {
      explain = "limits applicants{office.flags()} --explain {applicant.id}"
      working = CommandResult { stdout: by_hand.working(office, applicant) }
      expect run_command(explain) == working
      expect run_command("{explain} --compare") == working
    }
  })
}

// If the invented cases stopped reaching some kind of line, the test above would still pass.
test "a large invented caseload has every kind of line, and each is right" with scenarios {
  office = invented.office(1, 600)
  expected = by_hand.summary(office)
  for words in [
    " eligible *",
    "ineligible *",
    "undecided *",
    " or more",
    " to $",
    "unknown",
    "Settles it",
    "May settle it",
    "Not enough alone",
    " eligible if at most $",
    " eligible if at least $",
    "ineligible if at most $",
    "ineligible if at least $",
    "at most 181 a year",
    "at least 182 a year",
    ", payment 2",
    "wages (entry 1 of 2)\n",
    "(entry 2 of 2), payment 1",
    "medical costs (entry 2 of 2)",
    "total income",
    "total deductions",
    " a week",
    " every two weeks",
    " twice a month",
    " a month",
  ] {
    expect expected.contains(words)
  }

  with_office(office, () => {
    expect run_command("limits applicants") == CommandResult { stdout: expected }
  })
}

test "the same caseload is right with each option, which changes some of its verdicts"
    with scenarios {
  office = invented.office(1, 600, each(Uses.all[1..]))
  expected = by_hand.summary(office)
  tally =
    expected.lines().first_where(line => line.starts_with("* Changed")) else panic("it's there")
  expect not by_hand.summary(invented.office(1, 600)).contains(tally)
  with_office(office, () => {
    expect run_command("limits applicants{office.flags()}") == CommandResult { stdout: expected }
  })
}

test "no two questions about a case read alike" (seed: u32) with scenarios {
  office = invented.office(seed, 20, each(Uses.all))
  with_office(office, () => {
    printed = run_command("limits applicants{office.flags()}")
    expect printed.exit_code == 0
    for paragraph in printed.stdout.split_text("\n\n") {
      subjects = paragraph.lines().filter_map(line => line.cut(':').1?.lower_ascii())
      expect Set.of(subjects).size == subjects.size
    }
  })
}

// From worst to best, 0 to 2, as the first row of each applicant has it.
fn printed_ranks(flags: Str) -> List<Int> {
  rows = run_command("limits applicants{flags}").stdout.cut_text("\n\n").0.lines()
  rows.filter(row => row.starts_with("A")).map(row => {
    verdict = row.words().get(4) else panic("it follows the id, two names and the old verdict")
    ["ineligible", "undecided", "eligible"].find(verdict) else panic("it's a verdict")
  })
}

test "adding a ceiling or caps never improves a printed verdict" (seed: u32) with scenarios {
  with_office(invented.office(seed, 20, :both), () => {
    plain = printed_ranks("")
    both = printed_ranks(" --ceiling ceiling --caps caps")
    expect plain.size == 20
    for one in [printed_ranks(" --ceiling ceiling"), printed_ranks(" --caps caps")] {
      for at, best in plain { expect both[at] <= one[at] <= best }
    }
  })
}

test "a large invented caseload has every kind of difference, and each is right" with scenarios {
  office = invented.office(1, 600, each(Uses.all))
  expected = by_hand.summary(office, compares: true)
  for words in [" +$", " -$", " $0.00\n", "0           -\n", "-           -\n"] {
    expect expected.contains(words)
  }

  with_office(office, () => {
    expect run_command("limits applicants{office.flags()} --compare")
      == CommandResult { stdout: expected }
  })
}

test "--compare shows the old income and the difference, and names the largest" with scenarios {
  hana = `
    {"id": "A3", "name": "Hana Frost", "people": [], "deductions": [],
     "income": [{"source": "salary", "amount": 41000, "per": "year"}]}
    `
  applicants = "[{ada}, {ben}, {hana}]"
  printed = """
    ID  Name        Old         New           Size  Monthly income      Limit  Old income  Difference
    A1  Ada Quill   eligible    eligible         1       $1,200.00  $1,650.00   $1,200.00       $0.00
    A2  Ben Marsh   eligible    ineligible *     1       $1,733.34  $1,650.00   $1,600.00    +$133.34
    A3  Hana Frost  ineligible  ineligible       1       $3,416.67  $1,650.00   $3,416.66      +$0.01

    * Changed for 1 of 3: 0 to eligible, 1 to ineligible, 0 to undecided.
    Largest difference: A2 Ben Marsh, +$133.34.
    """
  expect_report(applicants, "--compare", printed)
}

test "only one amount has a difference, and the largest may be a fall that changes no outcome"
    with scenarios {
  ines = `
    {"id": "B1", "name": "Ines Lark", "deductions": [],
     "people": [
       {"name": "Tom Reed", "relationship": "other", "nights": 365,
        "income": [{"source": "wages", "amount": 1250, "per": "month"}]}],
     "income": [{"source": "disability", "amount": 300, "per": "month"}]}
    `
  jon = `
    {"id": "B2", "name": "Jon Birch", "people": [], "deductions": [],
     "income": [{"source": "deliveries", "amount": {"low": 350, "high": 450}, "per": "week"}]}
    `
  dev = `
    {"id": "B3", "name": "Dev Rowan", "deductions": [],
     "people": [
       {"name": "Sam Rowan", "relationship": "partner", "nights": 365,
        "income": null}],
     "income": [{"source": "wages", "amount": 750, "per": "half_month"}]}
    `
  applicants = "[{ben}, {ines}, {jon}, {dev}]"
  printed = """
    ID  Name       Old       New           Size          Monthly income      Limit  Old income  Difference
    A2  Ben Marsh  eligible  ineligible *     1               $1,733.34  $1,650.00   $1,600.00    +$133.34
    B1  Ines Lark  eligible  eligible         1                 $300.00  $1,650.00   $1,550.00  -$1,250.00
    B2  Jon Birch  eligible  undecided *      1  $1,516.67 to $1,950.00  $1,650.00   $1,600.00           -
    B3  Dev Rowan  eligible  undecided *      2       $1,500.00 or more  $2,230.00   $1,500.00           -

    * Changed for 3 of 4: 0 to eligible, 1 to ineligible, 2 to undecided.
    Largest difference: B1 Ines Lark, -$1,250.00.

    B2 Jon Birch is undecided.
      Settles it: Jon Birch's deliveries
        eligible if at most $380.76 a week
        ineligible if at least $380.77 a week

    B3 Dev Rowan is undecided.
      Settles it: Sam Rowan's total income
        eligible if at most $730.00 a month
        ineligible if at least $730.01 a month
    """
  expect_report(applicants, "--compare", printed)
}

test "each size of an uncertain household has its own difference" with scenarios {
  eli = `
    {"id": "C1", "name": "Eli Thorn", "deductions": [],
     "people": [
       {"name": "Mia Thorn", "relationship": "child", "nights": {"low": 150, "high": 200},
        "income": [{"source": "benefit", "amount": 60, "per": "month"}]}],
     "income": [{"source": "wages", "amount": 500, "per": "week"}]}
    `
  applicants = "[{eli}, {ben}]"
  printed = """
    ID  Name       Old       New           Size  Monthly income      Limit  Old income  Difference
    C1  Eli Thorn  eligible  undecided *      1       $2,166.67  $1,650.00   $2,060.00    +$106.67
                                              2       $2,226.67  $2,230.00   $2,060.00    +$166.67
    A2  Ben Marsh  eligible  ineligible *     1       $1,733.34  $1,650.00   $1,600.00    +$133.34

    * Changed for 2 of 2: 0 to eligible, 1 to ineligible, 1 to undecided.
    Largest difference: C1 Eli Thorn, +$166.67.

    C1 Eli Thorn is undecided.
      Settles it: Mia Thorn's nights in the home
        ineligible if at most 181 a year
        eligible if at least 182 a year
    """
  expect_report(applicants, "--compare", printed)
}

test "the differences come after the ceiling's columns, and allow for the caps" with scenarios {
  applicants = `
    [
      {"id": "D1", "name": "Gus Pike",
       "people": [
         {"name": "Leo Pike", "relationship": "child", "nights": 182,
          "income": []}],
       "income": [{"source": "wages", "amount": 2500, "per": "month"}],
       "deductions": [
         {"kind": "dependent_care", "amount": {"low": 500, "high": 700}, "per": "month"}]},
      {"id": "D2", "name": "Kay Moss", "people": [],
       "income": [{"source": "wages", "amount": 650, "per": "week"}],
       "deductions": [{"kind": "medical", "amount": 1500, "per": "month"}]}
    ]
    `
  printed = """
    ID  Name      Old         New         Size  Monthly income      Limit  Gross income    Ceiling  Old income  Difference
    D1  Gus Pike  ineligible  eligible *     2       $2,100.00  $2,230.00     $2,500.00  $3,568.00   $2,500.00    -$400.00
    D2  Kay Moss  ineligible  ineligible     1       $2,816.67  $1,650.00     $2,816.67  $2,640.00   $2,600.00    +$216.67

    * Changed for 1 of 2: 1 to eligible, 0 to ineligible, 0 to undecided.
    Largest difference: D1 Gus Pike, -$400.00.
    """
  expect_report(
    applicants,
    "--ceiling ceiling --caps caps --compare",
    printed,
    "kind,monthly_cap\ndependent_care,400.00\n",
  )
}

test "of two differences that are as large, the first is named" with scenarios {
  applicants = `
    [
      {"id": "E1", "name": "Lou Penn", "people": [],
       "income": [{"source": "pension", "amount": 1700, "per": "month"}],
       "deductions": [{"kind": "medical", "amount": 100, "per": "month"}]},
      {"id": "E2", "name": "Max Dale", "people": [], "deductions": [],
       "income": [{"source": "wages", "amount": 300, "per": "week"}]}
    ]
    `
  printed = """
    ID  Name      Old         New         Size  Monthly income      Limit  Old income  Difference
    E1  Lou Penn  ineligible  eligible *     1       $1,600.00  $1,650.00   $1,700.00    -$100.00
    E2  Max Dale  eligible    eligible       1       $1,300.00  $1,650.00   $1,200.00    +$100.00

    * Changed for 1 of 2: 1 to eligible, 0 to ineligible, 0 to undecided.
    Largest difference: E1 Lou Penn, -$100.00.
    """
  expect_report(applicants, "--compare", printed)
}

test "no difference is named if none is more than zero" with scenarios {
  nia = `
    {"id": "F1", "name": "Nia Holt", "people": [], "deductions": [],
     "income": null}
    `
  applicants = "[{ada}, {nia}]"
  printed = """
    ID  Name       Old       New          Size  Monthly income      Limit  Old income  Difference
    A1  Ada Quill  eligible  eligible        1       $1,200.00  $1,650.00   $1,200.00       $0.00
    F1  Nia Holt   eligible  undecided *     1         unknown  $1,650.00       $0.00           -

    * Changed for 1 of 2: 0 to eligible, 0 to ineligible, 1 to undecided.
    Largest difference: none.

    F1 Nia Holt is undecided.
      Settles it: Nia Holt's total income
        eligible if at most $1,650.00 a month
        ineligible if at least $1,650.01 a month
    """
  expect_report(applicants, "--compare", printed)
}

test "the columns and the line of --compare are there with no applicants too" with scenarios {
  printed = """
    ID  Name  Old  New  Size  Monthly income  Limit  Old income  Difference

    * Changed for 0 of 0: 0 to eligible, 0 to ineligible, 0 to undecided.
    Largest difference: none.
    """
  expect_report("[]", "--compare", printed)
}

const pasted_names = `
  [
    {"id": "A1\u200e", "name": "Dana Levi\u200f", "people": [], "deductions": [],
     "income": [{"source": "wages", "amount": 400, "per": "week"}]},
    {"id": "A2", "name": "Noor\u200f Aziz", "deductions": [],
     "people": [
       {"name": "\u061cOmar Aziz", "relationship": "partner", "nights": 365,
        "income": [{"source": "shop\u200f", "amount": null, "per": "month"}]}],
     "income": [{"source": "wages", "amount": 1500, "per": "month"}]}
  ]
  `

test "a direction mark is left out of the questions and the largest difference" with scenarios {
  printed = """
    ID  Name       Old       New           Size     Monthly income      Limit  Old income  Difference
    A1  Dana Levi  eligible  ineligible *     1          $1,733.34  $1,650.00   $1,600.00    +$133.34
    A2  Noor Aziz  eligible  undecided *      2  $1,500.00 or more  $2,230.00   $1,500.00           -

    * Changed for 2 of 2: 0 to eligible, 1 to ineligible, 1 to undecided.
    Largest difference: A1 Dana Levi, +$133.34.

    A2 Noor Aziz is undecided.
      Settles it: Omar Aziz's shop
        eligible if at most $730.00 a month
        ineligible if at least $730.01 a month
    """
  expect_report(pasted_names, "--compare", printed)
}

test "--explain leaves a direction mark out, but needs the id just as it was typed" with scenarios {
  with_samples(() => {
    write_file("applicants", pasted_names)
    expect run_command("limits applicants --explain A1") == refused("no applicant has the id A1")
    expect run_command("limits applicants --explain A1\u{200e}").stdout
      .starts_with("A1 Dana Levi, in dollars a month\n  Dana Levi: the applicant\n")
    expect run_command("limits applicants --explain A2").stdout
      .contains("  Omar Aziz: in the household\n    shop: unknown\n")
  })
}
