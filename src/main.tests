// These tests run the real main on a simulated machine, and try its input and output. Those of what
// it says are in end_to_end/, with a file for each subject.
import server/scenarios { CommandResult, run_command, start_command }
import ./end_to_end/plans { small_counts, small_plan, small_range }

pub fn with_tool(scene: fn()) {
  scenarios.run(main, autostart: false, files: [("small.plan", small_plan)], scene)
}

pub fn expect_report(plan: Str, exit_code: u8, report: Str) {
  with_tool(() => {
    expect run_command("-", input: plan) == CommandResult { exit_code, stdout: "{report}\n" }
  })
}

test "a plan is read from a file or from standard input" with scenarios {
  expected = "{small_counts}\n{small_range}"
  with_tool(() => {
    expect run_command("small.plan") == CommandResult { stdout: expected }
    expect run_command("-", input: small_plan) == CommandResult { stdout: expected }
  })
}

test "a comment that ends in a carriage return doesn't hide the next test" with scenarios {
  plan = small_plan.replace("max 112", "max 112  # From the dossier.").replace("\n", "\r")
  with_tool(() => {
    expect run_command("-", input: plan)
      == CommandResult { stdout: "{small_counts}\n{small_range}" }
  })
}

test "a reader that goes away is reported" with scenarios {
  with_tool(() => {
    process = start_command("small.plan")
    process.close_output()
    expect process.wait_for_exit(1m) == 3
  })
}
