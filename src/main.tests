// The plain report. These tests run the real main, and the real Python module, on a simulated
// machine. So do those in command/, which has a file for each other subject.
import server/scenarios { CommandResult, run_command, write_file }
import ./helpers { sample_report, with_samples }

test "the invented applicants are reported" with scenarios {
  with_samples(() => {
    expect run_command("limits applicants") == CommandResult { stdout: sample_report }
  })
}

test "a file with no applicants has no changes" with scenarios {
  with_samples(() => {
    write_file("nobody", "[]")
    expect run_command("limits nobody").stdout.contains("Changed for 0 of 0")
  })
}
