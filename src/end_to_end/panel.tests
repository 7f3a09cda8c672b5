// The line about the nearest set point that the panel takes.
import server/scenarios { run_command }
import /src/main { expect_report, with_tool }
import ./plans { panel_plan }

test "a report without a range has no card" with scenarios {
  var plan = panel_plan
  (plan.force.prefer, plan.force.drift) = ("13", none)
  plan.speed.places = "0"
  plan.limits = "min 79"
  report = """
    Grid: 501 x 5 x 1 x 1 = 2,505 points
      passing                1,630  65.1%
      failing                  875  34.9%
        hardness under 79 N    875  34.9%

    No operating range: the preferred point fails
      force 13.00, speed 40, moisture 2.5, lubricant 0.90
      hardness under 79 N: 78.00 +/- 2 N

    Nearest safe set point: force 13.50, speed 40, moisture 2.5, lubricant 0.90
    Nearest that the panel takes: force 13.5, speed 40, moisture 2.5, lubricant 0.90
    """

  expect_report(plan.text(), 1, report)
}

test "the nearest safe set point is followed by one that can be keyed in" with scenarios {
  plan = """
    setting force "kN" from 10 to 20 step 0.25 prefer 14 drift 0.5 places 1
    setting speed "rpm" from 45 to 45 step 1 prefer 45
    setting moisture "%" from 1 to 4 step 0.05 prefer 1.5 drift 0.1 places 1
    setting lubricant "%" from 0.9 to 0.9 step 0.05 prefer 0.9
    test hardness "N" formula 4*force + 15*moisture uncertainty 2 min 100
    test dissolving "min" formula 0.4*force + 2*moisture uncertainty 0.5 max 13
    """

  report = """
    Grid: 41 x 1 x 61 x 1 = 2,501 points
      passing                     384  15.4%
      failing                   2,117  84.6%
        hardness under 100 N    1,487  59.5%
        dissolving over 13 min    630  25.2%

    No operating range: the preferred point fails
      force 14.00, speed 45, moisture 1.50, lubricant 0.90
      hardness under 100 N: 78.50 +/- 2 N

    Nearest safe set point: force 14.75, speed 45, moisture 3.10, lubricant 0.90
    Nearest that the panel takes: force 15.5, speed 45, moisture 2.9, lubricant 0.90
    """

  expect_report(plan, 1, report)
}

test "the panel's point breaks ties as usual, and has the card's places" with scenarios {
  plan = """
    setting force "kN" from 10 to 20 step 0.25 prefer 15 places 0
    setting speed "rpm" from 44 to 47 step 0.5 prefer 45.5 places 0
    setting moisture "%" from 2 to 3 step 0.5 prefer 2.5 places 2
    setting lubricant "%" from 0.8 to 0.9 step 0.05 prefer 0.85
    test margin formula (force - 15)^2 uncertainty 0 min 1.5
    """

  report = """
    Grid: 41 x 7 x 3 x 3 = 2,583 points
      passing             2,016  78.0%
      failing               567  22.0%
        margin under 1.5    567  22.0%

    No operating range: the preferred point fails
      force 15.00, speed 45.5, moisture 2.5, lubricant 0.85
      margin under 1.5: 0.000 +/- 0

    Nearest safe set point: force 13.75, speed 45.5, moisture 2.5, lubricant 0.85
    Nearest that the panel takes: force 13, speed 45, moisture 2.50, lubricant 0.85
    """

  expect_report(plan, 1, report)
}

test "the panel may take none of the safe set points" with scenarios {
  plan = """
    setting force "kN" from 10 to 20 step 0.02 prefer 15 places 1
    setting speed "rpm" from 30 to 50 step 5 prefer 40
    setting moisture "%" from 2.5 to 2.5 step 0.1 prefer 2.5
    setting lubricant "%" from 0.9 to 0.9 step 0.1 prefer 0.9
    test hardness "N" formula 6*force uncertainty 2 min 85.12 max 89.48
    """

  report = """
    Grid: 501 x 5 x 1 x 1 = 2,505 points
      passing                      20   0.8%
      failing                   2,485  99.2%
        hardness under 85.12 N  1,130  45.1%
        hardness over 89.48 N   1,355  54.1%

    No operating range: the preferred point fails
      force 15.00, speed 40, moisture 2.5, lubricant 0.9
      hardness over 89.48 N: 90.0000 +/- 2 N

    Nearest safe set point: force 14.58, speed 40, moisture 2.5, lubricant 0.9
    The panel takes no safe set point
    """

  expect_report(plan, 1, report)
}

test "nothing is said of the panel if no set point is safe" with scenarios {
  var plan = panel_plan
  plan.force.drift = each("1", "6")
  plan.limits = "min 85 max 95"
  with_tool(() => {
    expect run_command("-", input: plan.text()).stdout.ends_with("\n\nNo set point is safe\n")
  })
}
