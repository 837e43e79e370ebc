// screen LIMITS APPLICANTS [--ceiling FILE] [--caps FILE] [--compare] [--explain ID]
//
// Screens each applicant with the old Python module and with the new rules, and prints both.
import cli
import io
import system
import ./case { Case }
import ./intake
import ./policy { Policy }
import ./python { OldScreener, TableRules }
import ./report
import ./report/explain { working }
import ./results { Screened }
import ./tables { Tables }

// Screens legal aid applicants by income, and shows each result beside the old screener's.
data Options {
  limits: cli.File,      // the office's monthly limits, as CSV
  applicants: cli.File,  // the applicants, as JSON
  ceiling: cli.File?,    // monthly gross incomes above which nothing is deducted, as CSV
  caps: cli.File?,       // the most that's deducted a month for each kind of cost, as CSV
  compare: Bool,         // show how far each income is from the old screener's
  explain: Text?,        // show the working for one applicant
}

Options is cli.Cli {
  limits as "LIMITS",
  applicants as "APPLICANTS",
  ceiling as "--ceiling FILE",
  caps as "--caps FILE",
  explain as "--explain ID"
}

// The ways that a run can fail, besides a mistake in a table. Each one holds the message for the
// user.
type Failure = bad_input(Text) | read_failed(Text) | write_failed(Text)

fn read(file: cli.File) -> Text {
  io.read_text(file.path()) catch e { fail Failure.read_failed("{e}") }
}

// What's in the files that the options name.
data Files { applicants: Text, tables: Tables }

fn read_files(options: Options) -> Files {
  limits = read(options.limits)
  applicants = read(options.applicants)
  ceiling = options.ceiling.map(file => read(file))
  caps = options.caps.map(file => read(file))
  Files { applicants, tables: Tables { limits, ceiling, caps } }
}

fn screen(take cases: List<Case>, policy: Policy, files: Files) -> List<Screened> {
  old_results =
    tables.in_table("limits", () => OldScreener.screen_all(files.tables.limits, files.applicants))
  if old_results.size != cases.size { panic("the old screener answers for each applicant") }

  var results = List<Screened>()
  for at, case in take cases { results.push(Screened(case, old_results[at], policy)) }

  results
}

fn explain(results: [Screened], policy: Policy, id: Str) -> Text {
  screened = results.first_where(each => each.case.id == id)
    else fail Failure.bad_input("no applicant has the id {id}")
  working(screened, policy)
}

fn run(options: Options) {
  // Nobody is screened until the limits, and any ceiling, have been found not to fall.
  claim before screen(files: used) {
    TableRules.first_fall(used.tables.limits) returned none
      and if used.tables.ceiling is some(csv) {
        TableRules.first_fall(csv) returned none
      } else {
        true
      }
  }

  // The report is of just what `screen` returned, so --compare changes no verdict or figure.
  claim before report.summary(printed) {
    any screen returned found { found == printed }
  }

  files = read_files(options)
  cases = intake.read_cases(files.applicants) catch e {
    // "{e}" hides an unknown field's name.
    fail Failure.bad_input("applicants: {e.public_message()}")
  }

  policy = tables.policy_for(cases, files.tables)
  results = screen(cases, policy, files)
  output = if options.explain is some(id) {
    explain(results, policy, id)
  } else {
    report.summary(results, policy, options.compare)
  }

  io.with_stdout(printer => printer(output)) catch e {
    fail Failure.write_failed("the output is incomplete: {e.text()}")
  }
}

fn report_error(exit_code: u8, message: Str) -> u8 {
  io.report(exit_code, "screen: {system.unquoted_line(message)}")
}

pub fn main() -> u8 {
  options = cli.read<Options>("screen", reject_repeats: true) catch e { return cli.report(e) }
  run(options) catch failure {
    return match failure {
      tables.Mistake(mistake) => report_error(1, mistake.message)
      Failure(:bad_input(message)) => report_error(1, message)
      Failure(:read_failed(message)) => report_error(2, message)
      Failure(:write_failed(message)) => report_error(3, message)
    }
  }

  0
}
