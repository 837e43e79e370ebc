// These tests run the real main, and the real Python module, on a simulated machine.
import server/scenarios { CommandResult, run_command, write_file }
import ./by_hand
import ./invented { Office }

const sample_limits: Str = embed "../samples/limits.csv"
const sample_applicants: Str = embed "../samples/applicants.json"
const sample_report: Str = embed "../samples/report.txt"

fn with_samples(scene: fn()) {
  files = [("limits", sample_limits), ("applicants", sample_applicants)]
  scenarios.run(main, autostart: false, files: files.map(x => (x.0, x.1.bytes)), scene)
}

fn refused(message: Str) -> CommandResult {
  CommandResult { exit_code: 1, stderr: "screen: {message}\n" }
}

test "the invented applicants are reported" with scenarios {
  with_samples(() => {
    expect run_command("limits applicants") == CommandResult { stdout: sample_report }
  })
}

test "a mistake in either file is named, and nobody is screened" with scenarios {
  with_samples(() => {
    write_file("bad", sample_applicants.replace(`"nights": 182`, `"nights": 400`))
    expect run_command("limits bad")
      == refused(`applicants: "[6].people[0].nights": must be a whole number from 0 to 366`)

    write_file("bad", sample_limits.replace("3,2810\n", ""))
    expect run_command("bad applicants")
      == refused("limits: line 4: expected the row for household size 3")

    expect run_command("limits x")
      == CommandResult { exit_code: 2, stderr: "screen: \"x\": no such file or folder\n" }
  })
}

test "a file with no applicants has no changes" with scenarios {
  with_samples(() => {
    write_file("nobody", "[]")
    expect run_command("limits nobody").stdout.contains("Changed for 0 of 0")
  })
}

test "the working shows each step, and the old screener's figures" with scenarios {
  working = """
    A7 Gus Pike, in dollars a month
      Gus Pike: the applicant
        wages: $2,500.00
      Leo Pike: in the household
      Deductions
        dependent care: $346.67 to $476.67
      New: eligible
        household of 2, $2,023.34 to $2,153.34 against $2,230.00
      Old: ineligible
        household of 2, $2,500.00 against $2,230.00
    """
  with_samples(() => {
    expect run_command("limits applicants --explain A7") == CommandResult { stdout: "{working}\n" }
    expect run_command("limits applicants --explain A4").stdout.contains("total income: unknown")
    expect run_command("limits applicants --explain A4").stdout.contains("Settles it")
    expect run_command("limits applicants --explain B1") == refused("no applicant has the id B1")
  })
}

// Gus needs $270 a month of deductions in all, and $200 of them are known.
test "a question about one of two medical costs can't be taken for their total" with scenarios {
  care = `{"kind": "dependent_care", "amount": {"low": 80, "high": 110}, "per": "week"}`
  costs = `{"kind": "medical", "amount": 200, "per": "month"}, {"kind": "medical", "per": "month"}`
  question = """
    A7 Gus Pike is undecided.
      Settles it: medical costs (entry 2 of 2)
        ineligible if at most $69.99 a month
        eligible if at least $70.00 a month
    """
  with_samples(() => {
    write_file("two", sample_applicants.replace(care, costs))
    expect run_command("limits two").stdout.contains(question)
  })
}

// The applicant's own wages are open, so there are thresholds to leak through. Each of these
// incomes is too much for the old screener.
test "no question or threshold depends on the opposing party's income" with scenarios {
  options = each("", " --explain A3")
  theirs = each(
    `"amount": 99000, "per": "year"`,
    `"amount": {"low": 5000}, "per": "month"`,
    `"payments": [9000, null], "weeks": 2`,
  )
  undecided = sample_applicants.replace(`"amount": 900,`, `"amount": {"low": 900},`)
  with_samples(() => {
    write_file("first", undecided)
    write_file("second", undecided.replace(`"amount": 64000, "per": "year"`, theirs))
    printed = run_command("limits first{options}")
    expect printed.stdout.contains("wages\n    eligible if at most $1,029.23 every two weeks\n")
    expect run_command("limits second{options}") == printed
  })
}

// Both salaries are too much for the old screener, whose verdict is all that they can change.
test "no figure that's printed depends on the opposing party's income" with scenarios {
  options = each("", " --explain A3")
  with_samples(() => {
    write_file("richer", sample_applicants.replace("64000", "99000"))
    printed = run_command("limits applicants{options}")
    expect printed.exit_code == 0 and run_command("limits richer{options}") == printed
  })
}

fn with_office(office: Office, scene: fn()) {
  with_samples(() => {
    write_file("limits", office.limits_csv())
    write_file("applicants", office.applicants_json())
    scene()
  })
}

test "every printed line is the one that's worked out by hand" (seed: u32) with scenarios {
  office = invented.office(seed, 6)
  with_office(office, () => {
    expect run_command("limits applicants") == CommandResult { stdout: by_hand.summary(office) }
    for applicant in office.applicants {
      expect run_command("limits applicants --explain {applicant.id}")
        == CommandResult { stdout: by_hand.working(office, applicant) }
    }
  })
}

// If the invented cases stopped reaching some kind of line, the test above would still pass.
test "a large invented caseload has every kind of line, and each is right" with scenarios {
  office = invented.office(1, 600)
  expected = by_hand.summary(office)
  for words in [
    " eligible *",
    "ineligible *",
    "undecided *",
    " or more",
    " to $",
    "unknown",
    "Settles it",
    "May settle it",
    "Not enough alone",
    " eligible if at most $",
    " eligible if at least $",
    "ineligible if at most $",
    "ineligible if at least $",
    "at most 181 a year",
    "at least 182 a year",
    ", payment 2",
    "wages (entry 1 of 2)\n",
    "(entry 2 of 2), payment 1",
    "medical costs (entry 2 of 2)",
    "total income",
    "total deductions",
    " a week",
    " every two weeks",
    " twice a month",
    " a month",
  ] {
    expect expected.contains(words)
  }

  with_office(office, () => {
    expect run_command("limits applicants") == CommandResult { stdout: expected }
  })
}

test "no two questions about a case read alike" (seed: u32) with scenarios {
  with_office(invented.office(seed, 20), () => {
    printed = run_command("limits applicants")
    expect printed.exit_code == 0
    for paragraph in printed.stdout.split_text("\n\n") {
      subjects = paragraph.lines().filter_map(line => line.cut(':').1?.lower_ascii())
      expect Set.of(subjects).size == subjects.size
    }
  })
}

// The old screener counts any opposing party who stays a night, so both worlds are too rich for it.
fn with_opposing_income(take office: Office, theirs: Office) -> Office {
  for at, edit applicant in office.applicants {
    for edit person in applicant.people {
      if person.opposing_party != true { continue }

      salary = invented.Line.regular("salary", :exactly(90_000_000 + at), "year")
      person.income = (theirs.applicants[at].income else []) + [salary]
    }
  }

  office
}

test "whatever the case, nothing that's printed depends on the opposing party's income" (
  seeds: [u32; 3],
) with scenarios {
  office = invented.office(seeds[0], 8)
  first = with_opposing_income(office, invented.office(seeds[1], 8))
  second = with_opposing_income(office, invented.office(seeds[2], 8))
  with_office(first, () => {
    write_file("second", second.applicants_json())
    for options in [""] + office.applicants.map(applicant => " --explain {applicant.id}") {
      printed = run_command("limits applicants{options}")
      expect printed.exit_code == 0 and run_command("limits second{options}") == printed
    }
  })
}
