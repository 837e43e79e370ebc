// What --explain prints. When it withholds the old figures is in opposing_party.tests.
import server/scenarios { CommandResult, run_command, write_file }
import ../helpers { ada, ben, expect_report, refused, sample_applicants, with_samples }

test "the working shows each step, and the old screener's figures" with scenarios {
  working = """
    A7 Gus Pike, in dollars a month
      Gus Pike: the applicant
        wages: $2,500.00
      Leo Pike: in the household
      Deductions
        dependent care: $346.67 to $476.67
      New: eligible
        household of 2, $2,023.34 to $2,153.34 against $2,230.00
      Old: ineligible
        household of 2, $2,500.00 against $2,230.00
    """
  with_samples(() => {
    expect run_command("limits applicants --explain A7") == CommandResult { stdout: "{working}\n" }
    expect run_command("limits applicants --explain A4").stdout.contains("total income: unknown")
    expect run_command("limits applicants --explain A4").stdout.contains("Settles it")
    expect run_command("limits applicants --explain B1") == refused("no applicant has the id B1")
  })
}

test "the working says why each person counts or doesn't" with scenarios {
  applicants = `
    [
      {"id": "V1", "name": "Cora Vale", "deductions": [],
       "people": [
         {"name": "Rex Vale", "relationship": "partner", "nights": 365, "opposing_party": true,
          "income": [{"source": "salary", "amount": 64000, "per": "year"}]},
         {"name": "Ivy Vale", "relationship": "child", "nights": 365, "income": []},
         {"name": "Ned Vale", "relationship": "child", "nights": 104,
          "income": [{"source": "benefit", "amount": 80, "per": "month"}]},
         {"name": "Tom Reed", "relationship": "other", "nights": 365,
          "income": [{"source": "wages", "amount": 2000, "per": "month"}]},
         {"name": "Ona Vale", "relationship": "dependent", "nights": null,
          "income": [{"source": "pension", "amount": 700, "per": "month"}]}],
       "income": [{"source": "wages", "amount": 900, "per": "two_weeks"}]}
    ]
    `
  printed = """
    V1 Cora Vale, in dollars a month
      Cora Vale: the applicant
        wages: $1,950.00
      Rex Vale: not counted, as the opposing party
      Ivy Vale: in the household
      Ned Vale: not counted, as living elsewhere for most of the year
      Tom Reed: not counted, as neither family nor a dependent
      Ona Vale: may be in the household
        pension: $700.00
      New: eligible
        household of 2, $1,950.00 against $2,230.00
        household of 3, $2,650.00 against $2,810.00
      Old: ineligible
        figures withheld, since it doesn't leave out the opposing party
    """
  expect_report(applicants, "--explain V1", printed)
}

test "the working shows what's paid, what's left after a cap, and each ceiling" with scenarios {
  applicants = `
    [
      {"id": "F1", "name": "Gus Pike",
       "people": [
         {"name": "Leo Pike", "relationship": "child", "nights": {"low": 150, "high": 200},
          "income": []}],
       "income": [{"source": "wages", "amount": 2500, "per": "month"}],
       "deductions": [
         {"kind": "medical", "amount": 50, "per": "month"},
         {"kind": "dependent_care", "amount": {"low": 80, "high": 110}, "per": "week"}]}
    ]
    `
  printed = """
    F1 Gus Pike, in dollars a month
      Gus Pike: the applicant
        wages: $2,500.00
      Leo Pike: may be in the household
      Deductions
        medical costs: $50.00
        dependent care: $346.67 to $476.67
        dependent care after its cap of $400.00: $346.67 to $400.00
      New: undecided
        household of 1, $2,050.00 to $2,103.34 against $1,650.00; gross $2,500.00 against a ceiling of $2,640.00
        household of 2, $2,050.00 to $2,103.34 against $2,230.00; gross $2,500.00 against a ceiling of $3,568.00
      Old: ineligible
        household of 2, $2,500.00 against $2,230.00
      Settles it: Leo Pike's nights in the home
        ineligible if at most 181 a year
        eligible if at least 182 a year
      Not enough alone: dependent care
    """
  expect_report(applicants, "--ceiling ceiling --caps caps --explain F1", printed)
}

test "the working has a line for each capped kind of an unknown list, in order" with scenarios {
  lines = """
      Deductions
        child support paid: unknown
        dependent care: unknown
        medical costs: unknown
        work expenses: unknown
        dependent care after its cap of $400.00: $0.00 to $400.00
        work expenses after its cap of $0.00: $0.00
      New: eligible
    """
  with_samples(() => {
    write_file("unasked", sample_applicants.replace(`"deductions": []`, `"deductions": null`))
    write_file("caps", "kind,monthly_cap\nwork_expenses,0\ndependent_care,400\n")
    expect run_command("limits unasked --caps caps --explain A1").stdout.contains(lines)
  })
}

test "--compare changes nothing of --explain" with scenarios {
  applicants = "[{ada}, {ben}]"
  printed = """
    A2 Ben Marsh, in dollars a month
      Ben Marsh: the applicant
        wages: $1,733.34
      New: ineligible
        household of 1, $1,733.34 against $1,650.00
      Old: eligible
        household of 1, $1,600.00 against $1,650.00
    """
  expect_report(applicants, "--compare --explain A2", printed)
}

test "the id's capitals have to match" with scenarios {
  with_samples(() => {
    expect run_command("limits applicants --explain a1") == refused("no applicant has the id a1")
  })
}
