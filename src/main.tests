// The plain report. These tests run the real main, and the real Python module, on a simulated
// machine. So do those in command/, which has a file for each other subject.
import server/scenarios { CommandResult, run_command, write_file }
import ./helpers { expect_report, office_ceiling, sample_limits, sample_report, with_samples }

const readme: Str = embed "../README.md"
const example: Str = embed "../samples/example.json"

// Whether `text` is shown in README.md, indented and with no line left out.
fn is_in_readme(text: Str) -> Bool {
  block = text.lines().map(line => if line == "" { "\n" } else { "    {line}\n" }).join("")
  readme.contains("\n\n{block}\n")
}

// With a byte-order mark, CR LF and a last row of empty cells.
fn as_exported(csv: Str) -> Text { "\u{feff}{csv},\n".replace("\n", "\r\n") }

test "README.md's example runs as it's shown" with scenarios {
  with_samples(() => {
    write_file("example", example)
    printed = run_command("limits example")
    expect printed.exit_code == 0 and is_in_readme(printed.stdout)
    expect is_in_readme(sample_limits) and is_in_readme(example)
  })
}

test "the invented applicants are reported" with scenarios {
  with_samples(() => {
    expect run_command("limits applicants") == CommandResult { stdout: sample_report }
  })
}

test "a file with no applicants has no changes" with scenarios {
  with_samples(() => {
    write_file("nobody", "[]")
    expect run_command("limits nobody").stdout.contains("Changed for 0 of 0")
  })
}

test "a cent or a night decides a case, and sizes past the table have a limit" with scenarios {
  applicants = `
    [
      {"id": "T1", "name": "Ada Quill", "people": [], "deductions": [],
       "income": [{"source": "wages", "amount": 761.53, "per": "two_weeks"}]},
      {"id": "T2", "name": "Ben Marsh", "people": [], "deductions": [],
       "income": [{"source": "wages", "amount": 761.54, "per": "two_weeks"}]},
      {"id": "T3", "name": "Cal Reed", "people": [], "deductions": [],
       "income": [{"source": "harvest", "weeks": 13, "payments": [3000, 1950]}]},
      {"id": "T4", "name": "Dev Rowan", "deductions": [],
       "people": [
         {"name": "Mia Rowan", "relationship": "child", "nights": 181, "income": []}],
       "income": [{"source": "wages", "amount": 1000, "per": "half_month"}]},
      {"id": "T5", "name": "Eli Thorn", "deductions": [],
       "people": [
         {"name": "Leo Thorn", "relationship": "child", "nights": 182, "income": []}],
       "income": [{"source": "wages", "amount": 1000, "per": "half_month"}]},
      {"id": "T6", "name": "Fay Orchard", "deductions": [],
       "people": [
         {"name": "Ona Orchard", "relationship": "dependent", "nights": 365,
          "income": [{"source": "pension", "amount": 500, "per": "month"}]},
         {"name": "Al Orchard", "relationship": "child", "nights": 365, "income": []},
         {"name": "Bo Orchard", "relationship": "child", "nights": 365, "income": []},
         {"name": "Cy Orchard", "relationship": "child", "nights": 365, "income": []},
         {"name": "Di Orchard", "relationship": "child", "nights": 365, "income": []}],
       "income": [{"source": "salary", "amount": 48600, "per": "year"}]}
    ]
    `
  printed = """
    ID  Name         Old       New           Size  Monthly income      Limit
    T1  Ada Quill    eligible  eligible         1       $1,649.99  $1,650.00
    T2  Ben Marsh    eligible  ineligible *     1       $1,650.01  $1,650.00
    T3  Cal Reed     eligible  eligible         1       $1,650.00  $1,650.00
    T4  Dev Rowan    eligible  ineligible *     1       $2,000.00  $1,650.00
    T5  Eli Thorn    eligible  eligible         2       $2,000.00  $2,230.00
    T6  Fay Orchard  eligible  eligible         6       $4,550.00  $4,550.00

    * Changed for 2 of 6: 0 to eligible, 2 to ineligible, 0 to undecided.
    """
  expect_report(applicants, "", printed)
}

test "a missing payment and missing deductions are each asked about" with scenarios {
  applicants = `
    [
      {"id": "U1", "name": "Gus Pike", "people": [], "deductions": [],
       "income": [
         {"source": "tips", "amount": 1000, "per": "month"},
         {"source": "Tips", "weeks": 4, "payments": [300, null]}]},
      {"id": "U2", "name": "Hana Frost", "people": [], "deductions": null,
       "income": [{"source": "wages", "amount": 1900, "per": "month"}]}
    ]
    `
  printed = """
    ID  Name        Old         New          Size      Monthly income      Limit
    U1  Gus Pike    eligible    undecided *     1   $1,325.00 or more  $1,650.00
    U2  Hana Frost  ineligible  undecided *     1  $0.00 to $1,900.00  $1,650.00

    * Changed for 2 of 2: 0 to eligible, 0 to ineligible, 2 to undecided.

    U1 Gus Pike is undecided.
      Settles it: Gus Pike's Tips (entry 2 of 2), payment 2
        eligible if at most $300.00
        ineligible if at least $300.01

    U2 Hana Frost is undecided.
      Settles it: total deductions
        ineligible if at most $249.99 a month
        eligible if at least $250.00 a month
    """
  expect_report(applicants, "", printed)
}

test "each table may be saved by a spreadsheet" with scenarios {
  applicants = `
    [
      {"id": "X1", "name": "Ines Lark", "people": [],
       "income": [{"source": "wages", "amount": 1850, "per": "month"}],
       "deductions": [{"kind": "medical", "amount": 6000, "per": "year"}]}
    ]
    `
  printed = """
    ID  Name       Old         New         Size  Monthly income      Limit  Gross income    Ceiling
    X1  Ines Lark  ineligible  eligible *     1       $1,650.00  $1,650.00     $1,850.00  $2,640.00

    * Changed for 1 of 1: 1 to eligible, 0 to ineligible, 0 to undecided.
    """
  with_samples(() => {
    write_file("applicants", applicants)
    write_file("limits", as_exported(sample_limits))
    write_file("ceiling", as_exported(office_ceiling))
    write_file("caps", as_exported("kind,monthly_cap\nmedical,200.00\n"))
    expect run_command("limits applicants --ceiling ceiling --caps caps")
      == CommandResult { stdout: "{printed}\n" }
  })
}
