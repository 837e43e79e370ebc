// Invented offices, with every mix of options. Most are checked against src/by_hand.tests.
import server/scenarios { CommandResult, run_command }
import ../by_hand
import ../helpers { with_office }
import ../invented { Uses }

// From worst to best, 0 to 2, as the first row of each applicant has it.
fn printed_ranks(flags: Str) -> List<Int> {
  rows = run_command("limits applicants{flags}").stdout.cut_text("\n\n").0.lines()
  rows.filter(row => row.starts_with("A")).map(row => {
    verdict = row.words().get(4) else panic("it follows the id, two names and the old verdict")
    ["ineligible", "undecided", "eligible"].find(verdict) else panic("it's a verdict")
  })
}

test "every printed line is the one that's worked out by hand" (seed: u32) with scenarios {
  office = invented.office(seed, 6, each(Uses.all))
  with_office(office, () => {
    expect run_command("limits applicants{office.flags()}")
      == CommandResult { stdout: by_hand.summary(office) }
    expect run_command("limits applicants{office.flags()} --compare")
      == CommandResult { stdout: by_hand.summary(office, compare: true) }
    for applicant in office.applicants {
      explain = "limits applicants{office.flags()} --explain {applicant.id}"
      working = CommandResult { stdout: by_hand.working(office, applicant) }
      expect run_command(explain) == working
      expect run_command("{explain} --compare") == working
    }
  })
}

// If the invented cases stopped reaching some kind of line, the test above would still pass.
test "a large invented caseload has every kind of line, and each is right" with scenarios {
  office = invented.office(1, 600)
  expected = by_hand.summary(office)
  for words in [
    " eligible *",
    "ineligible *",
    "undecided *",
    " or more",
    " to $",
    "unknown",
    "Settles it",
    "May settle it",
    "Not enough alone",
    " eligible if at most $",
    " eligible if at least $",
    "ineligible if at most $",
    "ineligible if at least $",
    "at most 181 a year",
    "at least 182 a year",
    ", payment 2",
    "wages (entry 1 of 2)\n",
    "(entry 2 of 2), payment 1",
    "medical costs (entry 2 of 2)",
    "total income",
    "total deductions",
    " a week",
    " every two weeks",
    " twice a month",
    " a month",
  ] {
    expect expected.contains(words)
  }

  with_office(office, () => {
    expect run_command("limits applicants") == CommandResult { stdout: expected }
  })
}

test "the same caseload is right with each option, which changes some of its verdicts"
    with scenarios {
  office = invented.office(1, 600, each(Uses.all[1..]))
  expected = by_hand.summary(office)
  tally =
    expected.lines().first_where(line => line.starts_with("* Changed")) else panic("it's there")
  expect not by_hand.summary(invented.office(1, 600)).contains(tally)
  with_office(office, () => {
    expect run_command("limits applicants{office.flags()}") == CommandResult { stdout: expected }
  })
}

test "a large invented caseload has every kind of difference, and each is right" with scenarios {
  office = invented.office(1, 600, each(Uses.all))
  expected = by_hand.summary(office, compare: true)
  for words in [" +$", " -$", " $0.00\n", "0           -\n", "-           -\n"] {
    expect expected.contains(words)
  }

  with_office(office, () => {
    expect run_command("limits applicants{office.flags()} --compare")
      == CommandResult { stdout: expected }
  })
}

test "adding a ceiling or caps never improves a printed verdict" (seed: u32) with scenarios {
  with_office(invented.office(seed, 20, :both), () => {
    plain = printed_ranks("")
    both = printed_ranks(" --ceiling ceiling --caps caps")
    expect plain.size == 20
    for one in [printed_ranks(" --ceiling ceiling"), printed_ranks(" --caps caps")] {
      for at, best in plain { expect both[at] <= one[at] <= best }
    }
  })
}
