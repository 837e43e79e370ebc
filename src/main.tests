// These tests run the real main, and the real Python module, on a simulated machine.
import sim
import server/scenarios { CommandResult, run_command, write_file }
import ./by_hand
import ./helpers {
  ada, ann_with, ben, by_size, expect_report, kit, office_caps, refused, sample_applicants,
  sample_report, with_office, with_samples,
}
import ./invented { Office, Uses }

test "the invented applicants are reported" with scenarios {
  with_samples(() => {
    expect run_command("limits applicants") == CommandResult { stdout: sample_report }
  })
}

test "a file with no applicants has no changes" with scenarios {
  with_samples(() => {
    write_file("nobody", "[]")
    expect run_command("limits nobody").stdout.contains("Changed for 0 of 0")
  })
}

test "the working shows each step, and the old screener's figures" with scenarios {
  working = """
    A7 Gus Pike, in dollars a month
      Gus Pike: the applicant
        wages: $2,500.00
      Leo Pike: in the household
      Deductions
        dependent care: $346.67 to $476.67
      New: eligible
        household of 2, $2,023.34 to $2,153.34 against $2,230.00
      Old: ineligible
        household of 2, $2,500.00 against $2,230.00
    """
  with_samples(() => {
    expect run_command("limits applicants --explain A7") == CommandResult { stdout: "{working}\n" }
    expect run_command("limits applicants --explain A4").stdout.contains("total income: unknown")
    expect run_command("limits applicants --explain A4").stdout.contains("Settles it")
    expect run_command("limits applicants --explain B1") == refused("no applicant has the id B1")
  })
}

// Gus needs $270 a month of deductions in all, and $200 of them are known.
test "a question about one of two medical costs can't be taken for their total" with scenarios {
  care = `{"kind": "dependent_care", "amount": {"low": 80, "high": 110}, "per": "week"}`
  costs = `{"kind": "medical", "amount": 200, "per": "month"}, {"kind": "medical", "per": "month"}`
  question = """
    A7 Gus Pike is undecided.
      Settles it: medical costs (entry 2 of 2)
        ineligible if at most $69.99 a month
        eligible if at least $70.00 a month
    """
  with_samples(() => {
    write_file("two", sample_applicants.replace(care, costs))
    expect run_command("limits two").stdout.contains(question)
  })
}

// The applicant's own wages are open, so there are thresholds to leak through. Each of these
// incomes is too much for the old screener.
test "no question or threshold depends on the opposing party's income" with scenarios {
  options = each("", " --compare", " --explain A3")
  theirs = each(
    `"amount": 99000, "per": "year"`,
    `"amount": {"low": 5000}, "per": "month"`,
    `"payments": [9000, null], "weeks": 2`,
  )
  undecided = sample_applicants.replace(`"amount": 900,`, `"amount": {"low": 900},`)
  with_samples(() => {
    write_file("first", undecided)
    write_file("second", undecided.replace(`"amount": 64000, "per": "year"`, theirs))
    printed = run_command("limits first{options}")
    expect printed.stdout.contains("wages\n    eligible if at most $1,029.23 every two weeks\n")
    expect run_command("limits second{options}") == printed
  })
}

// Both salaries are too much for the old screener, whose verdict is all that they can change.
test "no figure that's printed depends on the opposing party's income" with scenarios {
  options = each("", " --compare", " --explain A3")
  with_samples(() => {
    write_file("richer", sample_applicants.replace("64000", "99000"))
    printed = run_command("limits applicants{options}")
    expect printed.exit_code == 0 and run_command("limits richer{options}") == printed
  })
}

test "every printed line is the one that's worked out by hand" (seed: u32) with scenarios {
  office = invented.office(seed, 6, each(Uses.all))
  with_office(office, () => {
    expect run_command("limits applicants{office.flags()}")
      == CommandResult { stdout: by_hand.summary(office) }
    expect run_command("limits applicants{office.flags()} --compare")
      == CommandResult { stdout: by_hand.summary(office, compares: true) }
    for applicant in office.applicants {
      explain = "limits applicants{office.flags()} --explain {applicant.id}"
      working = CommandResult { stdout: by_hand.working(office, applicant) }
      expect run_command(explain) == working
      expect run_command("{explain} --compare") == working
    }
  })
}

// If the invented cases stopped reaching some kind of line, the test above would still pass.
test "a large invented caseload has every kind of line, and each is right" with scenarios {
  office = invented.office(1, 600)
  expected = by_hand.summary(office)
  for words in [
    " eligible *",
    "ineligible *",
    "undecided *",
    " or more",
    " to $",
    "unknown",
    "Settles it",
    "May settle it",
    "Not enough alone",
    " eligible if at most $",
    " eligible if at least $",
    "ineligible if at most $",
    "ineligible if at least $",
    "at most 181 a year",
    "at least 182 a year",
    ", payment 2",
    "wages (entry 1 of 2)\n",
    "(entry 2 of 2), payment 1",
    "medical costs (entry 2 of 2)",
    "total income",
    "total deductions",
    " a week",
    " every two weeks",
    " twice a month",
    " a month",
  ] {
    expect expected.contains(words)
  }

  with_office(office, () => {
    expect run_command("limits applicants") == CommandResult { stdout: expected }
  })
}

test "the same caseload is right with each option, which changes some of its verdicts"
    with scenarios {
  office = invented.office(1, 600, each(Uses.all[1..]))
  expected = by_hand.summary(office)
  tally =
    expected.lines().first_where(line => line.starts_with("* Changed")) else panic("it's there")
  expect not by_hand.summary(invented.office(1, 600)).contains(tally)
  with_office(office, () => {
    expect run_command("limits applicants{office.flags()}") == CommandResult { stdout: expected }
  })
}

test "no two questions about a case read alike" (seed: u32) with scenarios {
  office = invented.office(seed, 20, each(Uses.all))
  with_office(office, () => {
    printed = run_command("limits applicants{office.flags()}")
    expect printed.exit_code == 0
    for paragraph in printed.stdout.split_text("\n\n") {
      subjects = paragraph.lines().filter_map(line => line.cut(':').1?.lower_ascii())
      expect Set.of(subjects).size == subjects.size
    }
  })
}

// The old screener counts any opposing party who stays a night, so both worlds are too rich for it.
fn with_opposing_income(take office: Office, theirs: Office) -> Office {
  for at, edit applicant in office.applicants {
    for edit person in applicant.people {
      if person.opposing_party != true { continue }

      salary = invented.Line.regular("salary", :exactly(90_000_000 + at), "year")
      person.income = (theirs.applicants[at].income else []) + [salary]
    }
  }

  office
}

test "whatever the case, nothing that's printed depends on the opposing party's income" (
  seeds: [u32; 3],
) with scenarios {
  office = invented.office(seeds[0], 8, each(Uses.all))
  first = with_opposing_income(office, invented.office(seeds[1], 8))
  second = with_opposing_income(office, invented.office(seeds[2], 8))
  with_office(first, () => {
    write_file("second", second.applicants_json())
    for view in ["", " --compare"] + office.applicants.map(each => " --explain {each.id}") {
      options = office.flags() + view
      printed = run_command("limits applicants{options}")
      expect printed.exit_code == 0 and run_command("limits second{options}") == printed
    }
  })
}

test "nothing is deducted from a gross income that's over the ceiling" with scenarios {
  applicants = `
    [
      {"id": "B1", "name": "Ada Quill", "people": [],
       "income": [{"source": "wages", "amount": 2640, "per": "month"}],
       "deductions": [{"kind": "medical", "amount": 1000, "per": "month"}]},
      {"id": "B2", "name": "Ben Marsh", "people": [],
       "income": [{"source": "wages", "amount": 2640.01, "per": "month"}],
       "deductions": [{"kind": "medical", "amount": 1000, "per": "month"}]},
      {"id": "B3", "name": "Cal Reed", "people": [],
       "income": [{"source": "salary", "amount": 250000, "per": "year"}]},
      {"id": "B4", "name": "Cora Vale",
       "people": [
         {"name": "Rex Vale", "relationship": "partner", "nights": 365,
          "income": [{"source": "salary", "amount": 64000, "per": "year"}],
          "opposing_party": true},
         {"name": "Ivy Vale", "relationship": "child", "nights": 365, "income": []}],
       "income": [{"source": "wages", "amount": 3000, "per": "month"}],
       "deductions": [{"kind": "dependent_care", "amount": 800, "per": "month"}]}
    ]
    `
  printed = """
    ID  Name       Old         New         Size  Monthly income      Limit  Gross income    Ceiling
    B1  Ada Quill  ineligible  eligible *     1       $1,640.00  $1,650.00     $2,640.00  $2,640.00
    B2  Ben Marsh  ineligible  ineligible     1       $2,640.01  $1,650.00     $2,640.01  $2,640.00
    B3  Cal Reed   ineligible  ineligible     1      $20,833.34  $1,650.00    $20,833.34  $2,640.00
    B4  Cora Vale  ineligible  eligible *     2       $2,200.00  $2,230.00     $3,000.00  $3,568.00

    * Changed for 2 of 4: 2 to eligible, 0 to ineligible, 0 to undecided.
    """
  expect_report(applicants, "--ceiling ceiling", printed)
}

test "thresholds allow for the ceiling, and each size has its own" with scenarios {
  applicants = `
    [
      {"id": "C1", "name": "Dev Rowan", "people": [],
       "income": [{"source": "wages", "amount": {"low": 550, "high": 650}, "per": "week"}],
       "deductions": [{"kind": "medical", "amount": 1200, "per": "month"}]},
      {"id": "C2", "name": "Eli Thorn",
       "people": [
         {"name": "Mia Thorn", "relationship": "child", "nights": {"low": 150, "high": 200},
          "income": []}],
       "income": [{"source": "wages", "amount": 3000, "per": "month"}],
       "deductions": [{"kind": "child_support", "amount": 1400, "per": "month"}]},
      {"id": "C3", "name": "Fay Orchard",
       "people": [
         {"name": "Sam Orchard", "relationship": "partner", "nights": 365, "income": null}],
       "income": [{"source": "wages", "amount": 2000, "per": "month"}]}
    ]
    `
  printed = """
    ID  Name         Old         New          Size          Monthly income      Limit            Gross income    Ceiling
    C1  Dev Rowan    ineligible  undecided *     1  $1,183.34 to $2,816.67  $1,650.00  $2,383.34 to $2,816.67  $2,640.00
    C2  Eli Thorn    ineligible  undecided *     1               $3,000.00  $1,650.00               $3,000.00  $2,640.00
                                                 2               $1,600.00  $2,230.00               $3,000.00  $3,568.00
    C3  Fay Orchard  eligible    undecided *     2                 unknown  $2,230.00       $2,000.00 or more  $3,568.00

    * Changed for 3 of 3: 0 to eligible, 0 to ineligible, 3 to undecided.

    C1 Dev Rowan is undecided.
      Settles it: Dev Rowan's wages
        eligible if at most $609.23 a week
        ineligible if at least $609.24 a week

    C2 Eli Thorn is undecided.
      Settles it: Mia Thorn's nights in the home
        ineligible if at most 181 a year
        eligible if at least 182 a year

    C3 Fay Orchard is undecided.
      May settle it: Sam Orchard's total income
        eligible if at most $230.00 a month
        ineligible if at least $1,568.01 a month
      Not enough alone: total deductions
    """
  expect_report(applicants, "--ceiling ceiling", printed)
}

test "the ceiling's columns are there with no applicants too" with scenarios {
  printed = """
    ID  Name  Old  New  Size  Monthly income  Limit  Gross income  Ceiling

    * Changed for 0 of 0: 0 to eligible, 0 to ineligible, 0 to undecided.
    """
  expect_report("[]", "--ceiling ceiling", printed)
}

test "the working shows what's paid, what's left after a cap, and each ceiling" with scenarios {
  applicants = `
    [
      {"id": "F1", "name": "Gus Pike",
       "people": [
         {"name": "Leo Pike", "relationship": "child", "nights": {"low": 150, "high": 200},
          "income": []}],
       "income": [{"source": "wages", "amount": 2500, "per": "month"}],
       "deductions": [
         {"kind": "medical", "amount": 50, "per": "month"},
         {"kind": "dependent_care", "amount": {"low": 80, "high": 110}, "per": "week"}]}
    ]
    `
  printed = """
    F1 Gus Pike, in dollars a month
      Gus Pike: the applicant
        wages: $2,500.00
      Leo Pike: may be in the household
      Deductions
        medical costs: $50.00
        dependent care: $346.67 to $476.67
        dependent care after its cap of $400.00: $346.67 to $400.00
      New: undecided
        household of 1, $2,050.00 to $2,103.34 against $1,650.00; gross $2,500.00 against a ceiling of $2,640.00
        household of 2, $2,050.00 to $2,103.34 against $2,230.00; gross $2,500.00 against a ceiling of $3,568.00
      Old: ineligible
        household of 2, $2,500.00 against $2,230.00
      Settles it: Leo Pike's nights in the home
        ineligible if at most 181 a year
        eligible if at least 182 a year
      Not enough alone: dependent care
    """
  expect_report(applicants, "--ceiling ceiling --caps caps --explain F1", printed)
}

test "the working has a line for each capped kind of an unknown list, in order" with scenarios {
  lines = """
      Deductions
        child support paid: unknown
        dependent care: unknown
        medical costs: unknown
        work expenses: unknown
        dependent care after its cap of $400.00: $0.00 to $400.00
        work expenses after its cap of $0.00: $0.00
      New: eligible
    """
  with_samples(() => {
    write_file("unasked", sample_applicants.replace(`"deductions": []`, `"deductions": null`))
    write_file("caps", "kind,monthly_cap\nwork_expenses,0\ndependent_care,400\n")
    expect run_command("limits unasked --caps caps --explain A1").stdout.contains(lines)
  })
}

test "a threshold is what's paid, and nothing is asked of a kind that's at its cap" with scenarios {
  applicants = `
    [
      {"id": "D1", "name": "Gus Pike", "people": [],
       "income": [{"source": "wages", "amount": 2100, "per": "month"}],
       "deductions": [
         {"kind": "dependent_care", "amount": 300, "per": "month"},
         {"kind": "dependent_care", "amount": 60, "per": "week"}]},
      {"id": "D2", "name": "Hana Frost", "people": [],
       "income": [{"source": "wages", "amount": 2100, "per": "month"}],
       "deductions": [
         {"kind": "dependent_care", "amount": {"low": 400, "high": 900}, "per": "month"},
         {"kind": "work_expenses", "amount": null, "per": "month"},
         {"kind": "medical", "amount": null, "per": "month"}]},
      {"id": "D3", "name": "Ines Lark", "people": [],
       "income": [{"source": "wages", "amount": 2000, "per": "month"}],
       "deductions": [
         {"kind": "dependent_care", "amount": 100, "per": "month"},
         {"kind": "dependent_care", "amount": null, "per": "week"}]}
    ]
    `
  printed = """
    ID  Name        Old         New          Size          Monthly income      Limit
    D1  Gus Pike    ineligible  ineligible      1               $1,700.00  $1,650.00
    D2  Hana Frost  ineligible  undecided *     1      $0.00 to $1,700.00  $1,650.00
    D3  Ines Lark   ineligible  undecided *     1  $1,600.00 to $1,900.00  $1,650.00

    * Changed for 2 of 3: 0 to eligible, 0 to ineligible, 2 to undecided.

    D2 Hana Frost is undecided.
      Settles it: medical costs
        ineligible if at most $49.99 a month
        eligible if at least $50.00 a month

    D3 Ines Lark is undecided.
      Settles it: dependent care (entry 2 of 2)
        ineligible if at most $57.69 a week
        eligible if at least $57.70 a week
    """
  expect_report(applicants, "--caps caps", printed)
}

test "unknown deductions are asked about by kind, unless no amount could help" with scenarios {
  applicants = `
    [
      {"id": "E1", "name": "Jon Birch", "people": [],
       "income": [{"source": "wages", "amount": 2550.01, "per": "month"}]},
      {"id": "E2", "name": "Kim Alder", "people": [],
       "income": [{"source": "wages", "amount": 1900, "per": "month"}]}
    ]
    `
  printed = """
    ID  Name       Old         New          Size          Monthly income      Limit
    E1  Jon Birch  ineligible  ineligible      1  $1,650.01 to $2,550.01  $1,650.00
    E2  Kim Alder  ineligible  undecided *     1  $1,000.00 to $1,900.00  $1,650.00

    * Changed for 1 of 2: 0 to eligible, 0 to ineligible, 1 to undecided.

    E2 Kim Alder is undecided.
      May settle it: child support paid
        eligible if at least $250.00 a month
      May settle it: dependent care
        eligible if at least $250.00 a month
      Not enough alone: medical costs
    """
  every_cap = office_caps + "child_support,300.00\nmedical,200.00\n"
  expect_report(applicants, "--caps caps", printed, every_cap)
}

// From worst to best, 0 to 2, as the first row of each applicant has it.
fn printed_ranks(flags: Str) -> List<Int> {
  rows = run_command("limits applicants{flags}").stdout.cut_text("\n\n").0.lines()
  rows.filter(row => row.starts_with("A")).map(row => {
    verdict = row.words().get(4) else panic("it follows the id, two names and the old verdict")
    ["ineligible", "undecided", "eligible"].find(verdict) else panic("it's a verdict")
  })
}

test "adding a ceiling or caps never improves a printed verdict" (seed: u32) with scenarios {
  with_office(invented.office(seed, 20, :both), () => {
    plain = printed_ranks("")
    both = printed_ranks(" --ceiling ceiling --caps caps")
    expect plain.size == 20
    for one in [printed_ranks(" --ceiling ceiling"), printed_ranks(" --caps caps")] {
      for at, best in plain { expect both[at] <= one[at] <= best }
    }
  })
}

test "a large invented caseload has every kind of difference, and each is right" with scenarios {
  office = invented.office(1, 600, each(Uses.all))
  expected = by_hand.summary(office, compares: true)
  for words in [" +$", " -$", " $0.00\n", "0           -\n", "-           -\n"] {
    expect expected.contains(words)
  }

  with_office(office, () => {
    expect run_command("limits applicants{office.flags()} --compare")
      == CommandResult { stdout: expected }
  })
}

test "--compare shows the old income and the difference, and names the largest" with scenarios {
  hana = `
    {"id": "A3", "name": "Hana Frost", "people": [], "deductions": [],
     "income": [{"source": "salary", "amount": 41000, "per": "year"}]}
    `
  applicants = "[{ada}, {ben}, {hana}]"
  printed = """
    ID  Name        Old         New           Size  Monthly income      Limit  Old income  Difference
    A1  Ada Quill   eligible    eligible         1       $1,200.00  $1,650.00   $1,200.00       $0.00
    A2  Ben Marsh   eligible    ineligible *     1       $1,733.34  $1,650.00   $1,600.00    +$133.34
    A3  Hana Frost  ineligible  ineligible       1       $3,416.67  $1,650.00   $3,416.66      +$0.01

    * Changed for 1 of 3: 0 to eligible, 1 to ineligible, 0 to undecided.
    Largest difference: A2 Ben Marsh, +$133.34.
    """
  expect_report(applicants, "--compare", printed)
}

test "only one amount has a difference, and the largest may be a fall that changes no outcome"
    with scenarios {
  ines = `
    {"id": "B1", "name": "Ines Lark", "deductions": [],
     "people": [
       {"name": "Tom Reed", "relationship": "other", "nights": 365,
        "income": [{"source": "wages", "amount": 1250, "per": "month"}]}],
     "income": [{"source": "disability", "amount": 300, "per": "month"}]}
    `
  jon = `
    {"id": "B2", "name": "Jon Birch", "people": [], "deductions": [],
     "income": [{"source": "deliveries", "amount": {"low": 350, "high": 450}, "per": "week"}]}
    `
  dev = `
    {"id": "B3", "name": "Dev Rowan", "deductions": [],
     "people": [
       {"name": "Sam Rowan", "relationship": "partner", "nights": 365,
        "income": null}],
     "income": [{"source": "wages", "amount": 750, "per": "half_month"}]}
    `
  applicants = "[{ben}, {ines}, {jon}, {dev}]"
  printed = """
    ID  Name       Old       New           Size          Monthly income      Limit  Old income  Difference
    A2  Ben Marsh  eligible  ineligible *     1               $1,733.34  $1,650.00   $1,600.00    +$133.34
    B1  Ines Lark  eligible  eligible         1                 $300.00  $1,650.00   $1,550.00  -$1,250.00
    B2  Jon Birch  eligible  undecided *      1  $1,516.67 to $1,950.00  $1,650.00   $1,600.00           -
    B3  Dev Rowan  eligible  undecided *      2       $1,500.00 or more  $2,230.00   $1,500.00           -

    * Changed for 3 of 4: 0 to eligible, 1 to ineligible, 2 to undecided.
    Largest difference: B1 Ines Lark, -$1,250.00.

    B2 Jon Birch is undecided.
      Settles it: Jon Birch's deliveries
        eligible if at most $380.76 a week
        ineligible if at least $380.77 a week

    B3 Dev Rowan is undecided.
      Settles it: Sam Rowan's total income
        eligible if at most $730.00 a month
        ineligible if at least $730.01 a month
    """
  expect_report(applicants, "--compare", printed)
}

test "each size of an uncertain household has its own difference" with scenarios {
  eli = `
    {"id": "C1", "name": "Eli Thorn", "deductions": [],
     "people": [
       {"name": "Mia Thorn", "relationship": "child", "nights": {"low": 150, "high": 200},
        "income": [{"source": "benefit", "amount": 60, "per": "month"}]}],
     "income": [{"source": "wages", "amount": 500, "per": "week"}]}
    `
  applicants = "[{eli}, {ben}]"
  printed = """
    ID  Name       Old       New           Size  Monthly income      Limit  Old income  Difference
    C1  Eli Thorn  eligible  undecided *      1       $2,166.67  $1,650.00   $2,060.00    +$106.67
                                              2       $2,226.67  $2,230.00   $2,060.00    +$166.67
    A2  Ben Marsh  eligible  ineligible *     1       $1,733.34  $1,650.00   $1,600.00    +$133.34

    * Changed for 2 of 2: 0 to eligible, 1 to ineligible, 1 to undecided.
    Largest difference: C1 Eli Thorn, +$166.67.

    C1 Eli Thorn is undecided.
      Settles it: Mia Thorn's nights in the home
        ineligible if at most 181 a year
        eligible if at least 182 a year
    """
  expect_report(applicants, "--compare", printed)
}

test "the differences come after the ceiling's columns, and allow for the caps" with scenarios {
  applicants = `
    [
      {"id": "D1", "name": "Gus Pike",
       "people": [
         {"name": "Leo Pike", "relationship": "child", "nights": 182,
          "income": []}],
       "income": [{"source": "wages", "amount": 2500, "per": "month"}],
       "deductions": [
         {"kind": "dependent_care", "amount": {"low": 500, "high": 700}, "per": "month"}]},
      {"id": "D2", "name": "Kay Moss", "people": [],
       "income": [{"source": "wages", "amount": 650, "per": "week"}],
       "deductions": [{"kind": "medical", "amount": 1500, "per": "month"}]}
    ]
    `
  printed = """
    ID  Name      Old         New         Size  Monthly income      Limit  Gross income    Ceiling  Old income  Difference
    D1  Gus Pike  ineligible  eligible *     2       $2,100.00  $2,230.00     $2,500.00  $3,568.00   $2,500.00    -$400.00
    D2  Kay Moss  ineligible  ineligible     1       $2,816.67  $1,650.00     $2,816.67  $2,640.00   $2,600.00    +$216.67

    * Changed for 1 of 2: 1 to eligible, 0 to ineligible, 0 to undecided.
    Largest difference: D1 Gus Pike, -$400.00.
    """
  expect_report(
    applicants,
    "--ceiling ceiling --caps caps --compare",
    printed,
    "kind,monthly_cap\ndependent_care,400.00\n",
  )
}

test "of two differences that are as large, the first is named" with scenarios {
  applicants = `
    [
      {"id": "E1", "name": "Lou Penn", "people": [],
       "income": [{"source": "pension", "amount": 1700, "per": "month"}],
       "deductions": [{"kind": "medical", "amount": 100, "per": "month"}]},
      {"id": "E2", "name": "Max Dale", "people": [], "deductions": [],
       "income": [{"source": "wages", "amount": 300, "per": "week"}]}
    ]
    `
  printed = """
    ID  Name      Old         New         Size  Monthly income      Limit  Old income  Difference
    E1  Lou Penn  ineligible  eligible *     1       $1,600.00  $1,650.00   $1,700.00    -$100.00
    E2  Max Dale  eligible    eligible       1       $1,300.00  $1,650.00   $1,200.00    +$100.00

    * Changed for 1 of 2: 1 to eligible, 0 to ineligible, 0 to undecided.
    Largest difference: E1 Lou Penn, -$100.00.
    """
  expect_report(applicants, "--compare", printed)
}

test "no difference is named if none is more than zero" with scenarios {
  nia = `
    {"id": "F1", "name": "Nia Holt", "people": [], "deductions": [],
     "income": null}
    `
  applicants = "[{ada}, {nia}]"
  printed = """
    ID  Name       Old       New          Size  Monthly income      Limit  Old income  Difference
    A1  Ada Quill  eligible  eligible        1       $1,200.00  $1,650.00   $1,200.00       $0.00
    F1  Nia Holt   eligible  undecided *     1         unknown  $1,650.00       $0.00           -

    * Changed for 1 of 2: 0 to eligible, 0 to ineligible, 1 to undecided.
    Largest difference: none.

    F1 Nia Holt is undecided.
      Settles it: Nia Holt's total income
        eligible if at most $1,650.00 a month
        ineligible if at least $1,650.01 a month
    """
  expect_report(applicants, "--compare", printed)
}

test "the columns and the line of --compare are there with no applicants too" with scenarios {
  printed = """
    ID  Name  Old  New  Size  Monthly income  Limit  Old income  Difference

    * Changed for 0 of 0: 0 to eligible, 0 to ineligible, 0 to undecided.
    Largest difference: none.
    """
  expect_report("[]", "--compare", printed)
}

test "--compare changes nothing of --explain" with scenarios {
  applicants = "[{ada}, {ben}]"
  printed = """
    A2 Ben Marsh, in dollars a month
      Ben Marsh: the applicant
        wages: $1,733.34
      New: ineligible
        household of 1, $1,733.34 against $1,650.00
      Old: eligible
        household of 1, $1,600.00 against $1,650.00
    """
  expect_report(applicants, "--compare --explain A2", printed)
}

// The old screener counts Rex, though he may have no income, and Vic, whose nights are a range. It
// leaves out Sid. Each applicant's own pay is too much for it, so its verdicts stay the same.
test "the old income is withheld just when the old screener counts an opposing party"
    with scenarios {
  theirs = each(`[]`, `null`, `[{"source": "salary", "amount": 64000, "per": "year"}]`)
  applicants = `
    [
      {"id": "G1", "name": "Cora Vale", "deductions": [],
       "people": [
         {"name": "Rex Vale", "relationship": "partner", "nights": 365, "opposing_party": true,
          "income": THEIRS}],
       "income": [{"source": "wages", "amount": 900, "per": "week"}]},
      {"id": "G2", "name": "Kay Moss", "deductions": [],
       "people": [
         {"name": "Sid Moss", "relationship": "partner", "nights": 0, "opposing_party": true,
          "income": THEIRS}],
       "income": [{"source": "wages", "amount": 600, "per": "week"}]},
      {"id": "G3", "name": "Nia Holt", "deductions": [],
       "people": [
         {"name": "Al Reed", "relationship": "other", "nights": 0, "opposing_party": true,
          "income": THEIRS},
         {"name": "Vic Holt", "relationship": "partner", "nights": {"low": 0, "high": 0},
          "opposing_party": true, "income": THEIRS}],
       "income": [{"source": "wages", "amount": 900, "per": "week"}]}
    ]
    `
  printed = """
    ID  Name       Old         New         Size  Monthly income      Limit  Old income  Difference
    G1  Cora Vale  ineligible  ineligible     1       $3,900.00  $1,650.00           -           -
    G2  Kay Moss   ineligible  ineligible     1       $2,600.00  $1,650.00   $2,400.00    +$200.00
    G3  Nia Holt   ineligible  ineligible     1       $3,900.00  $1,650.00           -           -

    * Changed for 0 of 3: 0 to eligible, 0 to ineligible, 0 to undecided.
    Largest difference: G2 Kay Moss, +$200.00.
    """
  expect_report(applicants.replace("THEIRS", theirs), "--compare", printed)
}

test "--explain shows the old figures if the old screener left the opposing party out"
    with scenarios {
  rex = `
    {"name": "Rex Reed", "relationship": "partner", "nights": 0, "opposing_party": true,
     "income": [{"source": "salary", "amount": 5000, "per": "month"}]}
    `
  printed = """
    A1 Ann Reed, in dollars a month
      Ann Reed: the applicant
        wages: $1,733.34
      Rex Reed: not counted, as the opposing party
      Kit Reed: in the household
      New: ineligible
        household of 2, $1,733.34 against $1,650.00
      Old: eligible
        household of 2, $1,600.00 against $1,650.00
    """
  with_samples(() => {
    write_file("applicants", ann_with(people: "[{rex}]"))
    expect run_command("limits applicants --explain A1").stdout
      .ends_with("  Old: eligible\n    household of 1, $1,000.00 against $1,650.00\n")

    weekly = `[{"source": "wages", "amount": 400, "per": "week"}]`
    write_file("applicants", ann_with(people: "[{rex}, {kit}]", income: weekly))
    write_file("limits", by_size + "1,1650.00\n2,1650.00\n3,2810.00\nadditional,0.00\n")
    expect run_command("limits applicants --explain A1") == CommandResult { stdout: "{printed}\n" }
  })
}

// This reads one output against the other, so it holds whatever the rule for withholding is.
test "--explain shows the old income just when --compare does, and the same one" (seed: u32)
    with scenarios {
  var office = invented.office(seed, 1, each(Uses.all))
  for at, edit person in office.applicants[0].people {
    if at == 0 { person.opposing_party = true }
    person.nights = sim.one_of([:exactly(0), :exactly(0), :range(0, 0), person.nights])
  }

  with_office(office, () => {
    options = "limits applicants{office.flags()}"
    row = run_command("{options} --compare").stdout.lines()[1].words().list()
    old_income = row[row.size - 2]
    working = run_command("{options} --explain A0").stdout.lines()
    at = working.find_where(line => line.starts_with("  Old: ")) else panic("it's there")
    old_line = working[at + 1]
    if old_income == "-" {
      expect old_line == "    figures withheld, since it doesn't leave out the opposing party"
    } else {
      expect old_line.contains(", {old_income} against ")
    }
  })
}

const pasted_names = `
  [
    {"id": "A1\u200e", "name": "Dana Levi\u200f", "people": [], "deductions": [],
     "income": [{"source": "wages", "amount": 400, "per": "week"}]},
    {"id": "A2", "name": "Noor\u200f Aziz", "deductions": [],
     "people": [
       {"name": "\u061cOmar Aziz", "relationship": "partner", "nights": 365,
        "income": [{"source": "shop\u200f", "amount": null, "per": "month"}]}],
     "income": [{"source": "wages", "amount": 1500, "per": "month"}]}
  ]
  `

test "a direction mark is left out of the questions and the largest difference" with scenarios {
  printed = """
    ID  Name       Old       New           Size     Monthly income      Limit  Old income  Difference
    A1  Dana Levi  eligible  ineligible *     1          $1,733.34  $1,650.00   $1,600.00    +$133.34
    A2  Noor Aziz  eligible  undecided *      2  $1,500.00 or more  $2,230.00   $1,500.00           -

    * Changed for 2 of 2: 0 to eligible, 1 to ineligible, 1 to undecided.
    Largest difference: A1 Dana Levi, +$133.34.

    A2 Noor Aziz is undecided.
      Settles it: Omar Aziz's shop
        eligible if at most $730.00 a month
        ineligible if at least $730.01 a month
    """
  expect_report(pasted_names, "--compare", printed)
}

test "--explain leaves a direction mark out, but needs the id just as it was typed" with scenarios {
  with_samples(() => {
    write_file("applicants", pasted_names)
    expect run_command("limits applicants --explain A1") == refused("no applicant has the id A1")
    expect run_command("limits applicants --explain A1\u{200e}").stdout
      .starts_with("A1 Dana Levi, in dollars a month\n  Dana Levi: the applicant\n")
    expect run_command("limits applicants --explain A2").stdout
      .contains("  Omar Aziz: in the household\n    shop: unknown\n")
  })
}
