// Reports for a press that drifts.
import server/scenarios { run_command }
import /src/main { expect_report, with_tool }
import ./plans { coarse_plan, small_plan }

const coarse_counts = """
  Grid: 21 x 9 x 1 x 1 = 189 points
    passing                109  57.7%
    failing                 80  42.3%
      hardness under 80 N   40  21.2%
      hardness over 120 N   40  21.2%
  """

test "a drift of 0 changes nothing" with scenarios {
  with_tool(() => {
    expect run_command("-", input: small_plan.replace("prefer 10", "prefer 10 drift 0"))
      == run_command("small.plan")
  })
}

test "a range holds the drift, and grows from its edge" with scenarios {
  var plan = coarse_plan
  (plan.force.prefer, plan.force.drift) = ("15.5", "1.7")
  plan.speed.drift = "5"
  plan.moisture.drift = "0"
  report = """
    {coarse_counts}

    Operating range: 33 points, all passing
      setting    from  preferred    to  unit
      force      12.5       15.5  17.5  kN
      speed        35         40    45  rpm
      moisture    2.5        2.5   2.5  %
      lubricant  1.00       1.00  1.00  %

    Safe set points:
      setting    from    to  drift  unit
      force      14.5  15.5    2.0  kN
      speed        40    40      5  rpm
      moisture    2.5   2.5    0.0  %
      lubricant  1.00  1.00   0.00  %

    What blocks each side:
      force below 12.5 kN: hardness under 80 N
        hardness fails at 1 of the next 3 points
          such as force 12.0, speed 45, moisture 2.5, lubricant 1.00: 79.50 +/- 2 N
      force above 17.5 kN: hardness over 120 N
        hardness fails at 1 of the next 3 points
          such as force 18.0, speed 35, moisture 2.5, lubricant 1.00: 120.50 +/- 2 N
      speed below 35 rpm: hardness over 120 N
        hardness fails at 1 of the next 11 points
          such as force 17.5, speed 30, moisture 2.5, lubricant 1.00: 120.00 +/- 2 N
      speed above 45 rpm: hardness under 80 N
        hardness fails at 1 of the next 11 points
          such as force 12.5, speed 50, moisture 2.5, lubricant 1.00: 80.00 +/- 2 N
      moisture below 2.5 %: the grid ends
      moisture above 2.5 %: the grid ends
      lubricant below 1.00 %: the grid ends
      lubricant above 1.00 %: the grid ends
    """

  expect_report(plan.text(), 0, report)
}

test "a point that passes gets no range if its drift reaches one that fails" with scenarios {
  var plan = coarse_plan
  (plan.force.prefer, plan.force.drift) = ("13", "1")
  plan.speed.drift = "5"
  report = """
    {coarse_counts}

    No operating range: the preferred point isn't safe from drift
      force 13.0, speed 40, moisture 2.5, lubricant 1.00
      hardness under 80 N: 1 of 15 points within drift
        such as force 12.0, speed 45, moisture 2.5, lubricant 1.00: 79.50 +/- 2 N

    Nearest safe set point: force 13.5, speed 40, moisture 2.5, lubricant 1.00
    """

  expect_report(plan.text(), 1, report)
}

test "drift that leaves the grid is named first, and only grid points are counted" with scenarios {
  var plan = coarse_plan
  (plan.force.prefer, plan.force.drift) = ("19.5", "1")
  (plan.speed.prefer, plan.speed.drift) = ("20", "5")
  plan.limits = "min 80 max 140"
  report = """
    Grid: 21 x 9 x 1 x 1 = 189 points
      passing                148  78.3%
      failing                 41  21.7%
        hardness under 80 N   40  21.2%
        hardness over 140 N    1   0.5%

    No operating range: the preferred point isn't safe from drift
      force 19.5, speed 20, moisture 2.5, lubricant 1.00
      force above 20.0 kN: the grid ends
      speed below 20 rpm: the grid ends
      hardness over 140 N: 1 of 8 points within drift
        such as force 20.0, speed 20, moisture 2.5, lubricant 1.00: 140.00 +/- 2 N

    Nearest safe set point: force 18.5, speed 25, moisture 2.5, lubricant 1.00
    """

  expect_report(plan.text(), 1, report)
}

test "a failure within drift is found though all the corners pass" with scenarios {
  var plan = coarse_plan
  (plan.force.drift, plan.speed.drift) = ("1", "5")
  plan.test = `capping "%" formula 3 - 8*(force - 15.5)^2 - 0.1*(speed - 40)^2 uncertainty 0.5`
  plan.limits = "max 2"
  report = """
    Grid: 21 x 9 x 1 x 1 = 189 points
      passing             188  99.5%
      failing               1   0.5%
        capping over 2 %    1   0.5%

    No operating range: the preferred point isn't safe from drift
      force 15.0, speed 40, moisture 2.5, lubricant 1.00
      capping over 2 %: 1 of 15 points within drift
        such as force 15.5, speed 40, moisture 2.5, lubricant 1.00: 3.000 +/- 0.5 %

    Nearest safe set point: force 14.0, speed 40, moisture 2.5, lubricant 1.00
    """

  expect_report(plan.text(), 1, report)
}

test "drift may be too wide for both of a test's limits" with scenarios {
  var plan = coarse_plan
  (plan.force.drift, plan.speed.drift) = ("2.5", "10")
  report = """
    {coarse_counts}

    No operating range: the preferred point isn't safe from drift
      force 15.0, speed 40, moisture 2.5, lubricant 1.00
      hardness under 80 N: 1 of 55 points within drift
        such as force 12.5, speed 50, moisture 2.5, lubricant 1.00: 80.00 +/- 2 N
      hardness over 120 N: 1 of 55 points within drift
        such as force 17.5, speed 30, moisture 2.5, lubricant 1.00: 120.00 +/- 2 N

    No set point is safe
    """

  expect_report(plan.text(), 1, report)
}

test "a drift that's larger than the span reaches the whole axis and both its ends" with scenarios {
  plan = """
    setting force "kN" from 10 to 20 step 0.5 prefer 15 drift 50 places 1
    setting speed "rpm" from 40 to 40 step 1 prefer 40
    setting moisture "%" from 2.5 to 2.5 step 0.1 prefer 2.5
    setting lubricant "%" from 0.9 to 0.9 step 0.1 prefer 0.9
    test hardness "N" formula 6*force uncertainty 2 min 60
    """

  report = """
    Grid: 21 x 1 x 1 x 1 = 21 points
      passing                20  95.2%
      failing                 1   4.8%
        hardness under 60 N   1   4.8%

    No operating range: the preferred point isn't safe from drift
      force 15.0, speed 40, moisture 2.5, lubricant 0.9
      force below 10.0 kN: the grid ends
      force above 20.0 kN: the grid ends
      hardness under 60 N: 1 of 21 points within drift
        such as force 10.0, speed 40, moisture 2.5, lubricant 0.9: 60.00 +/- 2 N

    No set point is safe
    """

  expect_report(plan, 1, report)
}

test "any drift in a setting that's held fixed leaves the grid on both sides" with scenarios {
  var plan = coarse_plan
  plan.moisture.drift = each("1e-9", "1e400")
  report = """
    {coarse_counts}

    No operating range: the preferred point isn't safe from drift
      force 15.0, speed 40, moisture 2.5, lubricant 1.00
      moisture below 2.5 %: the grid ends
      moisture above 2.5 %: the grid ends

    No set point is safe
    """

  expect_report(plan.text(), 1, report)
}
