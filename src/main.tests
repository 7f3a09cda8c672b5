// These tests run the real main on a simulated machine, and try its input and output. Those of what
// it says are in end_to_end/, with a file for each subject.
import server/scenarios { CommandResult, run_command, start_command }
import ./end_to_end/plans { small_counts, small_plan, small_range }

pub fn with_tool(scene: fn()) {
  scenarios.run(main, autostart: false, files: [("small.plan", small_plan)], scene)
}

pub fn expect_report(plan: Str, exit_code: u8, report: Str) {
  with_tool(() => {
    expect run_command("-", input: plan) == CommandResult { exit_code, stdout: "{report}\n" }
  })
}

test "a plan is read from a file or from standard input" with scenarios {
  expected = "{small_counts}\n{small_range}"
  with_tool(() => {
    expect run_command("small.plan") == CommandResult { stdout: expected }
    expect run_command("-", input: small_plan) == CommandResult { stdout: expected }
  })
}

test "a comment that ends in a carriage return doesn't hide the next test" with scenarios {
  plan = small_plan.replace("max 112", "max 112  # From the dossier.").replace("\n", "\r")
  with_tool(() => {
    expect run_command("-", input: plan)
      == CommandResult { stdout: "{small_counts}\n{small_range}" }
  })
}

test "a plan that was saved on Windows is read, without its comments" with scenarios {
  plan = """
    # Saved on Windows.
    setting force "kN" from 10 to 20 step 0.5 prefer 15 places 1.0 # drift 9
    setting speed "rpm" from 40 to 40 step 1 prefer 40
    setting moisture "%" from 2.5 to 2.5 step 0.1 prefer 2.5
    setting lubricant "%" from 0.9 to 0.9 step 0.1 prefer 0.9
    test hardness "N"
      formula 90 + 30*((force - 15) / 5) # coded units
      uncertainty 2
      min 80 # max 85
    """

  report = """
    Grid: 21 x 1 x 1 x 1 = 21 points
      passing                13  61.9%
      failing                 8  38.1%
        hardness under 80 N   8  38.1%

    Operating range: 13 points, all passing
      setting    from  preferred    to  unit
      force      14.0       15.0  20.0  kN
      speed        40         40    40  rpm
      moisture    2.5        2.5   2.5  %
      lubricant   0.9        0.9   0.9  %

    What blocks each side:
      force below 14.0 kN: hardness under 80 N
        hardness fails at 1 of the next 1 point
          such as force 13.5, speed 40, moisture 2.5, lubricant 0.9: 81.00 +/- 2 N
      force above 20.0 kN: the grid ends
      speed below 40 rpm: the grid ends
      speed above 40 rpm: the grid ends
      moisture below 2.5 %: the grid ends
      moisture above 2.5 %: the grid ends
      lubricant below 0.9 %: the grid ends
      lubricant above 0.9 %: the grid ends

    Operator's card:
      setting    from    to  unit
      force      14.0  20.0  kN
      speed        40    40  rpm
      moisture    2.5   2.5  %
      lubricant   0.9   0.9  %

    Warning: the card allows unchecked values between grid points: force
    """

  expect_report("\u{feff}{plan}\n".replace("\n", "\r\n"), 0, report)
}

test "a reader that goes away is reported" with scenarios {
  with_tool(() => {
    process = start_command("small.plan")
    process.close_output()
    expect process.wait_for_exit(1m) == 3
  })
}
