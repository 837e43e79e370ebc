// screen LIMITS APPLICANTS [--ceiling FILE] [--caps FILE] [--compare] [--explain ID]
//
// Screens each applicant with the old Python module and with the new rules, and prints both.
import cli
import io
import system
import ./case { Case, DeductionKind, Natural }
import ./intake
import ./policy { Caps, CeilingBelowLimit, Policy }
import ./python { OldScreener, TableRules }
import ./report
import ./results { Screened }

// Screens legal aid applicants by income, and shows each result beside the old screener's.
data Options {
  limits: cli.File,      // the office's monthly limits, as CSV
  applicants: cli.File,  // the applicants, as JSON
  ceiling: cli.File?,    // monthly gross incomes above which nothing is deducted, as CSV
  caps: cli.File?,       // the most that's deducted a month for each kind of cost, as CSV
  compare: Bool,         // show how far each income is from the old screener's
  explain: Text?,        // show the working for one applicant
}

Options is cli.Cli {
  limits as "LIMITS",
  applicants as "APPLICANTS",
  ceiling as "--ceiling FILE",
  caps as "--caps FILE",
  explain as "--explain ID"
}

// The ways that a run can fail. Each one holds the message for the user.
type Failure = bad_input(Text) | read_failed(Text) | write_failed(Text)

fn read(file: cli.File) -> Text {
  io.read_text(file.path()) catch e { fail Failure.read_failed("{e}") }
}

// What's in the files that the options name.
data Files { limits: Text, applicants: Text, ceiling: Text?, caps: Text? }

fn read_files(options: Options) -> Files {
  Files {
    limits: read(options.limits),
    applicants: read(options.applicants),
    ceiling: options.ceiling.map(file => read(file)),
    caps: options.caps.map(file => read(file)),
  }
}

// Looks up each size from 1 to `largest`, in the table that messages call `name`.
fn look_up(name: Str, csv: Str, largest: Size) -> List<Natural> {
  amounts = OldScreener.monthly_limits(csv, largest) catch e {
    fail Failure.bad_input("{name}: {e.message}")
  }

  if amounts.size != largest { panic("the old screener gives a limit for each size") }
  amounts
}

// A fall is a typing mistake. Messages call the table `name`, and each of its amounts a `noun`.
fn refuse_a_fall(name: Str, noun: Str, csv: Str) {
  fall = TableRules.first_fall(csv) catch e { fail Failure.bad_input("{name}: {e.message}") }
  if fall is some(size) {
    fail Failure.bad_input(
      "{name}: the {noun} for household size {size} is below the one for size {size - 1}"
    )
  }
}

fn read_caps(csv: Str) -> Caps {
  kinds = DeductionKind.all
  amounts = TableRules.monthly_caps(csv, kinds.map(kind => "{kind.name}")) catch e {
    fail Failure.bad_input("caps: {e.message}")
  }

  if amounts.size != kinds.size { panic("the caps' reader answers for each kind") }

  var caps: Caps = Map()
  for at, kind in kinds {
    if amounts[at] is some(cap) { caps[kind] = cap }
  }

  caps
}

fn policy_for(cases: [Case], files: Files) -> Policy {
  largest = 1 + (cases.map(case => case.people.size).max() else 0)
  var policy = Policy(look_up("limits", files.limits, largest))
  if files.ceiling is some(csv) {
    policy = policy.with_ceilings(look_up("ceiling", csv, largest)) catch CeilingBelowLimit(low) {
      fail Failure.bad_input(
        "ceiling: the ceiling for household size {low.household_size} is below the limit"
      )
    }
  }

  if files.caps is some(csv) { policy = policy.with_caps(read_caps(csv)) }

  // These come last, so that a ceiling below its limit is named even if a table falls too.
  refuse_a_fall("limits", "limit", files.limits)
  if files.ceiling is some(csv) { refuse_a_fall("ceiling", "ceiling", csv) }
  policy
}

fn screen(take cases: List<Case>, policy: Policy, files: Files) -> List<Screened> {
  old_results = OldScreener.screen_all(files.limits, files.applicants) catch e {
    fail Failure.bad_input("limits: {e.message}")
  }

  if old_results.size != cases.size { panic("the old screener answers for each applicant") }

  var results = List<Screened>()
  for at, case in take cases { results.push(Screened(case, old_results[at], policy)) }

  results
}

fn explain(results: [Screened], policy: Policy, id: Str) -> Text {
  screened = results.first_where(each => each.case.id == id)
    else fail Failure.bad_input("no applicant has the id {id}")
  report.working(screened, policy)
}

fn run(options: Options) {
  // Nobody is screened until the limits, and any ceiling, have been found not to fall.
  claim before screen(files: used) {
    TableRules.first_fall(used.limits) returned none
      and if used.ceiling is some(csv) { TableRules.first_fall(csv) returned none } else { true }
  }

  // The report is of just what `screen` returned, so --compare changes no verdict or figure.
  claim before report.summary(printed) {
    any screen returned found { found == printed }
  }

  files = read_files(options)
  cases = intake.read_cases(files.applicants) catch e {
    // "{e}" hides an unknown field's name.
    fail Failure.bad_input("applicants: {e.public_message()}")
  }

  policy = policy_for(cases, files)
  results = screen(cases, policy, files)
  output = if options.explain is some(id) {
    explain(results, policy, id)
  } else {
    report.summary(results, policy, options.compare)
  }

  io.with_stdout(printer => printer(output)) catch e {
    fail Failure.write_failed("the output is incomplete: {e.text()}")
  }
}

fn report_error(exit_code: u8, message: Str) -> u8 {
  io.report(exit_code, "screen: {system.unquoted_line(message)}")
}

pub fn main() -> u8 {
  options = cli.read<Options>("screen", reject_repeats: true) catch e { return cli.report(e) }
  run(options) catch failure {
    return match failure {
      :bad_input(message) => report_error(1, message)
      :read_failed(message) => report_error(2, message)
      :write_failed(message) => report_error(3, message)
    }
  }

  0
}
