// screen LIMITS APPLICANTS [--explain ID]
//
// Screens each applicant with the old Python module and with the new rules, and prints both.
import cli
import io
import system
import ./intake
import ./old_screener { OldScreener }
import ./policy { Policy }
import ./report
import ./results { Screened }

// Screens legal aid applicants by income, and shows each result beside the old screener's.
data Options {
  limits: cli.File,      // the office's monthly limits, as CSV
  applicants: cli.File,  // the applicants, as JSON
  explain: Text?,        // show the working for one applicant
}

Options is cli.Cli {
  limits as "LIMITS", applicants as "APPLICANTS", explain as "--explain ID"
}

// The ways that a run can fail. Each one holds the message for the user.
type Failure = bad_input(Text) | read_failed(Text) | write_failed(Text)

fn read(file: cli.File) -> Text {
  io.read_text(file.path()) catch e { fail Failure.read_failed("{e}") }
}

fn screen(limits_csv: Str, applicants_json: Str) -> List<Screened> {
  cases = intake.read_cases(applicants_json) catch e { fail Failure.bad_input("applicants: {e}") }
  most_people = cases.map(case => case.people.size).max() else 0
  (limits, old_results) = (
    OldScreener.monthly_limits(limits_csv, most_people + 1),
    OldScreener.screen_all(limits_csv, applicants_json),
  ) catch e {
    fail Failure.bad_input("limits: {e.message}")
  }

  if limits.size != most_people + 1 { panic("the old screener gives a limit for each size") }
  if old_results.size != cases.size { panic("the old screener answers for each applicant") }

  policy = Policy(limits)
  var results = List<Screened>()
  for at, case in take cases { results.push(Screened(case, old_results[at], policy)) }
  results
}

fn explain(results: [Screened], id: Str) -> Text {
  screened = results.first_where(each => each.case.id == id)
    else fail Failure.bad_input("no applicant has the id {id}")
  report.working(screened)
}

fn run(options: Options) {
  results = screen(read(options.limits), read(options.applicants))
  output = if options.explain is some(id) { explain(results, id) } else { report.summary(results) }
  io.with_stdout(printer => printer(output)) catch e {
    fail Failure.write_failed("the output is incomplete: {e.text()}")
  }
}

fn report_error(exit_code: u8, message: Str) -> u8 {
  io.report(exit_code, "screen: {system.unquoted_line(message)}")
}

fn main() -> u8 {
  options = cli.read<Options>("screen") catch e { return cli.report(e) }
  run(options) catch failure {
    return match failure {
      :bad_input(message) => report_error(1, message)
      :read_failed(message) => report_error(2, message)
      :write_failed(message) => report_error(3, message)
    }
  }

  0
}
