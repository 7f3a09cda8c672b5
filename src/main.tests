// These tests run the real main on a simulated machine.
import server/scenarios { CommandResult, run_command, start_command }

// Small enough to work out by hand. Hardness passes from 9 kN to 11 kN, where it ties with each
// limit, and dissolving passes if speed plus 10 times lubricant is at most 40.
const small_plan = """
  setting force "kN" from 8 to 12 step 0.5 prefer 10
  setting speed "rpm" from 10 to 50 step 10 prefer 20
  setting moisture "%" from 2 to 2 step 1 prefer 2
  setting lubricant from 0.5 to 1.5 step 0.5 prefer 1
  test hardness "N" formula 5 * force * moisture uncertainty 2 min 88 max 112
  test dissolving "min" formula 0.1 * speed + lubricant uncertainty 0.1 max 4.1
  """

const small_counts = """
  Grid: 9 x 5 x 1 x 3 = 135 points
    passing                    40  29.6%
    failing                    95  70.4%
      hardness under 88 N      30  22.2%
      hardness over 112 N      30  22.2%
      dissolving over 4.1 min  63  46.7%

  """

fn with_tool(scene: fn()) {
  scenarios.run(main, autostart: false, files: [("small.plan", small_plan)], scene)
}

test "a plan is read from a file or from standard input" with scenarios {
  with_tool(() => {
    expect run_command("small.plan") == CommandResult { stdout: small_counts }
    expect run_command("-", input: small_plan) == CommandResult { stdout: small_counts }
  })
}

fn refusal(message: Str) -> CommandResult {
  CommandResult { exit_code: 2, stderr: "tablet-press: {message}\n" }
}

test "a plan that can't be read is refused" with scenarios {
  with_tool(() => {
    expect run_command("x") == refusal(`"x": no such file or folder`)
    expect run_command("-", input: small_plan.replace("* speed", "* sped"))
      == refusal(`line 6, column 37: no setting is named "sped"`)

    scenarios.write_file("latin.plan", [u8(0xb5)])
    expect run_command("latin.plan") == refusal("the plan isn't UTF-8 text")
    expect run_command("").exit_code == 2
    expect run_command("--help").stdout.contains("usage")
  })
}

test "a reader that goes away is reported" with scenarios {
  with_tool(() => {
    process = start_command("small.plan")
    process.close_output()
    expect process.wait_for_exit(1m) == 3
  })
}
