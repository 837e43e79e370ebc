// Command lines that are refused.
import server/scenarios { CommandResult, run_command, write_file }
import ../helpers { ann_with, office_caps, office_ceiling, with_samples }

fn given_twice(option: Str) -> CommandResult {
  CommandResult { exit_code: 2, stderr: "screen: {option} was given twice (see --help)\n" }
}

test "no option that takes a value may be given twice, with any value or spelling" with scenarios {
  (option, value) = each(("--caps", "caps"), ("--ceiling", "ceiling"), ("--explain", "A1"))
  first = option + each(" ", "=") + value
  second = option + each(" ", "=") + each(value, "other")
  with_samples(() => {
    write_file("ceiling", office_ceiling)
    write_file("caps", office_caps)
    expect run_command("limits applicants {first}").exit_code == 0
    expect run_command("limits applicants {first} {second}") == given_twice(option)
    expect run_command("{first} limits --compare applicants {second}") == given_twice(option)
  })
}

test "a second file of caps doesn't replace the first" with scenarios {
  income = `[{"source": "wages", "amount": 2400, "per": "month"}]`
  costs = `[{"kind": "medical", "amount": 900, "per": "month"}]`
  with_samples(() => {
    write_file("applicants", ann_with(income: income, deductions: costs))
    write_file("caps", "kind,monthly_cap\nmedical,200.00\n")
    write_file("more", "kind,monthly_cap\nwork_expenses,0.00\n")
    expect run_command("limits applicants --caps caps").stdout.contains("ineligible  ineligible")
    expect run_command("limits applicants --caps caps --caps=more") == given_twice("--caps")
  })
}

test "a second --compare replaces nothing, and changes nothing" with scenarios {
  with_samples(() => {
    expect run_command("limits applicants --compare --compare")
      == run_command("limits applicants --compare")
  })
}
