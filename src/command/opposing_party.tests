// Nothing that's printed gives away the opposing party's income.
import sim
import server/scenarios { CommandResult, run_command, write_file }
import ../helpers {
  ann_with, by_size, expect_report, kit, sample_applicants, with_office, with_samples,
}
import ../invented { Office, Uses }

// The old screener counts any opposing party who stays a night, so both worlds are too rich for it.
fn with_opposing_income(take office: Office, theirs: Office) -> Office {
  for at, edit applicant in office.applicants {
    for edit person in applicant.people {
      if person.opposing_party != true { continue }

      salary = invented.Line.regular("salary", :exactly(90_000_000 + at), "year")
      person.income = (theirs.applicants[at].income else []) + [salary]
    }
  }

  office
}

// Both salaries are too much for the old screener, whose verdict is all that they can change.
test "no figure that's printed depends on the opposing party's income" with scenarios {
  options = each("", " --compare", " --explain A3")
  with_samples(() => {
    write_file("richer", sample_applicants.replace("64000", "99000"))
    printed = run_command("limits applicants{options}")
    expect printed.exit_code == 0 and run_command("limits richer{options}") == printed
  })
}

// The applicant's own wages are open, so there are thresholds to leak through. Each of these
// incomes is too much for the old screener.
test "no question or threshold depends on the opposing party's income" with scenarios {
  options = each("", " --compare", " --explain A3")
  theirs = each(
    `"amount": 99000, "per": "year"`,
    `"amount": {"low": 5000}, "per": "month"`,
    `"payments": [9000, null], "weeks": 2`,
  )
  undecided = sample_applicants.replace(`"amount": 900,`, `"amount": {"low": 900},`)
  with_samples(() => {
    write_file("first", undecided)
    write_file("second", undecided.replace(`"amount": 64000, "per": "year"`, theirs))
    printed = run_command("limits first{options}")
    expect printed.stdout.contains("wages\n    eligible if at most $1,029.23 every two weeks\n")
    expect run_command("limits second{options}") == printed
  })
}

test "whatever the case, nothing that's printed depends on the opposing party's income" (
  seeds: [u32; 3],
) with scenarios {
  office = invented.office(seeds[0], 8, each(Uses.all))
  first = with_opposing_income(office, invented.office(seeds[1], 8))
  second = with_opposing_income(office, invented.office(seeds[2], 8))
  with_office(first, () => {
    write_file("second", second.applicants_json())
    for view in ["", " --compare"] + office.applicants.map(each => " --explain {each.id}") {
      options = office.flags() + view
      printed = run_command("limits applicants{options}")
      expect printed.exit_code == 0 and run_command("limits second{options}") == printed
    }
  })
}

// The old screener counts Rex, though he may have no income, and Vic, whose nights are a range. It
// leaves out Sid. Each applicant's own pay is too much for it, so its verdicts stay the same.
test "the old income is withheld just when the old screener counts an opposing party"
    with scenarios {
  theirs = each(`[]`, `null`, `[{"source": "salary", "amount": 64000, "per": "year"}]`)
  applicants = `
    [
      {"id": "G1", "name": "Cora Vale", "deductions": [],
       "people": [
         {"name": "Rex Vale", "relationship": "partner", "nights": 365, "opposing_party": true,
          "income": THEIRS}],
       "income": [{"source": "wages", "amount": 900, "per": "week"}]},
      {"id": "G2", "name": "Kay Moss", "deductions": [],
       "people": [
         {"name": "Sid Moss", "relationship": "partner", "nights": 0, "opposing_party": true,
          "income": THEIRS}],
       "income": [{"source": "wages", "amount": 600, "per": "week"}]},
      {"id": "G3", "name": "Nia Holt", "deductions": [],
       "people": [
         {"name": "Al Reed", "relationship": "other", "nights": 0, "opposing_party": true,
          "income": THEIRS},
         {"name": "Vic Holt", "relationship": "partner", "nights": {"low": 0, "high": 0},
          "opposing_party": true, "income": THEIRS}],
       "income": [{"source": "wages", "amount": 900, "per": "week"}]}
    ]
    `
  printed = """
    ID  Name       Old         New         Size  Monthly income      Limit  Old income  Difference
    G1  Cora Vale  ineligible  ineligible     1       $3,900.00  $1,650.00           -           -
    G2  Kay Moss   ineligible  ineligible     1       $2,600.00  $1,650.00   $2,400.00    +$200.00
    G3  Nia Holt   ineligible  ineligible     1       $3,900.00  $1,650.00           -           -

    * Changed for 0 of 3: 0 to eligible, 0 to ineligible, 0 to undecided.
    Largest difference: G2 Kay Moss, +$200.00.
    """
  expect_report(applicants.replace("THEIRS", theirs), "--compare", printed)
}

test "a withheld row is never the largest difference, even if its verdict changed" with scenarios {
  applicants = `
    [
      {"id": "W1", "name": "Cora Vale", "deductions": [],
       "people": [
         {"name": "Rex Vale", "relationship": "partner", "nights": 365, "opposing_party": true,
          "income": [{"source": "salary", "amount": 64000, "per": "year"}]}],
       "income": [{"source": "wages", "amount": 300, "per": "week"}]},
      {"id": "W2", "name": "Kay Moss", "deductions": [],
       "people": [
         {"name": "Sid Moss", "relationship": "partner", "nights": 0, "opposing_party": true,
          "income": [{"source": "salary", "amount": 64000, "per": "year"}]}],
       "income": [{"source": "wages", "amount": 150, "per": "week"}]},
      {"id": "W3", "name": "Nia Holt", "deductions": [],
       "people": [
         {"name": "Vic Holt", "relationship": "partner", "nights": {"low": 0, "high": 0}, "opposing_party": true,
          "income": [{"source": "salary", "amount": 64000, "per": "year"}]}],
       "income": [{"source": "wages", "amount": 300, "per": "week"}]}
    ]
    `
  printed = """
    ID  Name       Old         New         Size  Monthly income      Limit  Old income  Difference
    W1  Cora Vale  ineligible  eligible *     1       $1,300.00  $1,650.00           -           -
    W2  Kay Moss   eligible    eligible       1         $650.00  $1,650.00     $600.00     +$50.00
    W3  Nia Holt   ineligible  eligible *     1       $1,300.00  $1,650.00           -           -

    * Changed for 2 of 3: 2 to eligible, 0 to ineligible, 0 to undecided.
    Largest difference: W2 Kay Moss, +$50.00.
    """
  expect_report(applicants, "--compare", printed)
}

test "--explain shows the old figures if the old screener left the opposing party out"
    with scenarios {
  rex = `
    {"name": "Rex Reed", "relationship": "partner", "nights": 0, "opposing_party": true,
     "income": [{"source": "salary", "amount": 5000, "per": "month"}]}
    `
  printed = """
    A1 Ann Reed, in dollars a month
      Ann Reed: the applicant
        wages: $1,733.34
      Rex Reed: not counted, as the opposing party
      Kit Reed: in the household
      New: ineligible
        household of 2, $1,733.34 against $1,650.00
      Old: eligible
        household of 2, $1,600.00 against $1,650.00
    """
  with_samples(() => {
    write_file("applicants", ann_with(people: "[{rex}]"))
    expect run_command("limits applicants --explain A1").stdout
      .ends_with("  Old: eligible\n    household of 1, $1,000.00 against $1,650.00\n")

    weekly = `[{"source": "wages", "amount": 400, "per": "week"}]`
    write_file("applicants", ann_with(people: "[{rex}, {kit}]", income: weekly))
    write_file("limits", by_size + "1,1650.00\n2,1650.00\n3,2810.00\nadditional,0.00\n")
    expect run_command("limits applicants --explain A1") == CommandResult { stdout: "{printed}\n" }
  })
}

// This reads one output against the other, so it holds whatever the rule for withholding is.
test "--explain shows the old income just when --compare does, and the same one" (seed: u32)
    with scenarios {
  var office = invented.office(seed, 1, each(Uses.all))
  for at, edit person in office.applicants[0].people {
    if at == 0 { person.opposing_party = true }
    person.nights = sim.one_of([:exactly(0), :exactly(0), :range(0, 0), person.nights])
  }

  with_office(office, () => {
    options = "limits applicants{office.flags()}"
    row = run_command("{options} --compare").stdout.lines()[1].words().list()
    old_income = row[row.size - 2]
    working = run_command("{options} --explain A0").stdout.lines()
    at = working.find_where(line => line.starts_with("  Old: ")) else panic("it's there")
    old_line = working[at + 1]
    if old_income == "-" {
      expect old_line == "    figures withheld, since it doesn't leave out the opposing party"
    } else {
      expect old_line.contains(", {old_income} against ")
    }
  })
}
