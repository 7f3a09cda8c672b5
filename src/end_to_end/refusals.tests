// Plans that are refused. plan_file.tests and formula.tests try many more mistakes.
import server/scenarios { CommandResult, run_command }
import /src/main { with_tool }
import ./plans { coarse_plan, panel_plan, small_plan }

fn refusal(message: Str) -> CommandResult {
  CommandResult { exit_code: 2, stderr: "tablet-press: {message}\n" }
}

fn expect_refusal(plan: Str, message: Str) {
  with_tool(() => { expect run_command("-", input: plan) == refusal(message) })
}

test "a plan that can't be read is refused" with scenarios {
  with_tool(() => {
    expect run_command("x") == refusal(`"x": no such file or folder`)
    expect run_command("-", input: small_plan.replace("* speed", "* sped"))
      == refusal(`line 6, column 37: no setting is named "sped"`)

    scenarios.write_file("latin.plan", [u8(0xb5)])
    expect run_command("latin.plan") == refusal("line 1, column 1: the plan isn't UTF-8 text")
    expect run_command("").exit_code == 2
    expect run_command("--help").stdout.contains("usage")
  })
}

test "a byte that isn't UTF-8 is refused with its place" with scenarios {
  // This is how an editor on Windows may save "±".
  plan = small_plan.replace("\n", each("\n", "\r\n", "\r"))
  with_tool(() => {
    scenarios.write_file("latin.plan", concat([plan, "  # ", [u8(0xb1)], " 0.1"]))
    expect run_command("latin.plan") == refusal("line 6, column 82: the plan isn't UTF-8 text")
  })
}

test "a negative drift is refused at the number" with scenarios {
  var plan = coarse_plan
  plan.force.drift = "1"
  plan.speed.drift = "-5"
  expect_refusal(plan.text(), "line 2, column 58: a drift can't be negative")
}

test "places that aren't a whole number from 0 to 6 are refused at the number" with scenarios {
  var plan = panel_plan
  plan.speed.places = each("1.5", "7")
  expect_refusal(plan.text(), "line 2, column 59: expected a whole number of places from 0 to 6")
}

test "a setting that doesn't end on a step is refused at its end" with scenarios {
  plan = """
    setting force "kN" from 10 to 20 step 0.3 prefer 13
    setting speed "rpm" from 40 to 40 step 1 prefer 40
    setting moisture "%" from 2.5 to 2.5 step 0.1 prefer 2.5
    setting lubricant "%" from 0.9 to 0.9 step 0.1 prefer 0.9
    test hardness "N" formula 6*force uncertainty 2 min 80
    """

  expect_refusal(plan, "line 1, column 31: 20 isn't 10 plus a whole number of steps of 0.3")
}

test "a formula that divides by a setting is refused at the divisor" with scenarios {
  plan = """
    setting force "kN" from 10 to 20 step 0.5 prefer 15
    setting speed "rpm" from 20 to 60 step 5 prefer 40
    setting moisture "%" from 2.5 to 2.5 step 0.1 prefer 2.5
    setting lubricant "%" from 0.9 to 0.9 step 0.1 prefer 0.9
    test hardness "N" formula 240*force / speed uncertainty 2 min 80
    """

  expect_refusal(plan, "line 5, column 39: a polynomial can't divide by a setting")
}
