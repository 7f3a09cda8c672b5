// Reports for a preferred point that fails.
import server/scenarios { CommandResult, run_command }
import /src/main { expect_report, with_tool }
import ./plans { coarse_plan, small_counts, small_plan }

test "a preferred point that fails gets its reasons, and no range" with scenarios {
  plan = small_plan.replace("prefer 10", "prefer 8").replace("prefer 20", "prefer 50")
  verdict = """
    No operating range: the preferred point fails
      force 8.0, speed 50, moisture 2, lubricant 1.0
      hardness under 88 N: 80.00 +/- 2 N
      dissolving over 4.1 min: 6.000 +/- 0.1 min

    Nearest safe set point: force 9.0, speed 30, moisture 2, lubricant 1.0

    """

  with_tool(() => {
    expect run_command("-", input: plan)
      == CommandResult { exit_code: 1, stdout: "{small_counts}\n{verdict}" }
  })
}

test "a narrow miss isn't printed as a pass" with scenarios {
  with_tool(() => {
    low = run_command("-", input: small_plan.replace("5 * force", "-1e-30 + 4.5 * force"))
    expect low.stdout.contains("hardness under 88 N: 89.99 +/- 2 N")
    high = run_command("-", input: small_plan.replace("5 * force", "1e-30 + 5.5 * force"))
    expect high.stdout.contains("hardness over 112 N: 110.01 +/- 2 N")
  })
}

test "each limit that's missed by a hair is named and counted" with scenarios {
  plan = """
    setting force "kN" from 10 to 20 step 0.5 prefer 15
    setting speed "rpm" from 40 to 40 step 1 prefer 40
    setting moisture "%" from 2.5 to 2.5 step 0.1 prefer 2.5
    setting lubricant "%" from 0.9 to 0.9 step 0.1 prefer 0.9
    test hardness "N" formula 6*force - 1e-30 uncertainty 2 min 88
    test crumbling "%" formula 2.2 - 0.1*force + 1e-30 uncertainty 0.1 max 0.8
    """

  report = """
    Grid: 21 x 1 x 1 x 1 = 21 points
      passing                 10  47.6%
      failing                 11  52.4%
        hardness under 88 N   11  52.4%
        crumbling over 0.8 %  11  52.4%

    No operating range: the preferred point fails
      force 15.0, speed 40, moisture 2.5, lubricant 0.9
      hardness under 88 N: 89.99 +/- 2 N
      crumbling over 0.8 %: 0.701 +/- 0.1 %

    Nearest safe set point: force 15.5, speed 40, moisture 2.5, lubricant 0.9
    """

  expect_report(plan, 1, report)
}

test "the nearest point goes by shares of the spans, even with no drift" with scenarios {
  var plan = coarse_plan
  (plan.force.step, plan.force.prefer) = ("1", "12")
  (plan.speed.step, plan.speed.prefer) = ("4", "44")
  plan.test = `hardness "N" formula 70 + 4*force - speed uncertainty 2`
  plan.limits = "min 80"
  report = """
    Grid: 11 x 11 x 1 x 1 = 121 points
      passing                85  70.2%
      failing                36  29.8%
        hardness under 80 N  36  29.8%

    No operating range: the preferred point fails
      force 12, speed 44, moisture 2.5, lubricant 1.00
      hardness under 80 N: 74.00 +/- 2 N

    Nearest safe set point: force 12, speed 36, moisture 2.5, lubricant 1.00
    """

  expect_report(plan.text(), 1, report)
}

test "no set point is safe if the limits fall between the grid's points" with scenarios {
  settings = ["a", "b", "c", "d"].map(name => "setting {name} from 0 to 99 step 1 prefer 0\n")
  plan = "{settings.join("")}test sum formula a + b + c + d uncertainty 0 min 200.2 max 200.7"
  with_tool(() => {
    outcome = run_command("-", input: plan)
    expect outcome.exit_code == 1 and outcome.stdout.ends_with("+/- 0\n\nNo set point is safe\n")
  })
}
