// These tests run the real main on a simulated machine.
import server/scenarios { CommandResult, run_command, start_command }

// Small enough to work out by hand. Hardness passes from 9 kN to 11 kN, where it ties with each
// limit, and dissolving passes if speed plus 10 times lubricant is at most 40.
const small_plan = """
  setting force "kN" from 8 to 12 step 0.5 prefer 10
  setting speed "rpm" from 10 to 50 step 10 prefer 20
  setting moisture "%" from 2 to 2 step 1 prefer 2
  setting lubricant from 0.5 to 1.5 step 0.5 prefer 1
  test hardness "N" formula 5 * force * moisture uncertainty 2 min 88 max 112
  test dissolving "min" formula 0.1 * speed + lubricant uncertainty 0.1 max 4.1
  """

const small_counts = """
  Grid: 9 x 5 x 1 x 3 = 135 points
    passing                    40  29.6%
    failing                    95  70.4%
      hardness under 88 N      30  22.2%
      hardness over 112 N      30  22.2%
      dissolving over 4.1 min  63  46.7%

  """

const small_range = """
  Operating range: 30 points, all passing
    setting    from  preferred    to  unit
    force       9.0       10.0  11.0  kN
    speed        10         20    30  rpm
    moisture      2          2     2  %
    lubricant   0.5        1.0   1.0

  What blocks each side:
    force below 9.0 kN: hardness under 88 N
      hardness fails at 6 of the next 6 points
        such as force 8.5, speed 10, moisture 2, lubricant 0.5: 85.00 +/- 2 N
    force above 11.0 kN: hardness over 112 N
      hardness fails at 6 of the next 6 points
        such as force 11.5, speed 10, moisture 2, lubricant 0.5: 115.00 +/- 2 N
    speed below 10 rpm: the grid ends
    speed above 30 rpm: dissolving over 4.1 min
      dissolving fails at 10 of the next 10 points
        such as force 9.0, speed 40, moisture 2, lubricant 0.5: 4.500 +/- 0.1 min
    moisture below 2 %: the grid ends
    moisture above 2 %: the grid ends
    lubricant below 0.5: the grid ends
    lubricant above 1.0: dissolving over 4.1 min
      dissolving fails at 5 of the next 15 points
        such as force 9.0, speed 30, moisture 2, lubricant 1.5: 4.500 +/- 0.1 min

  """

fn with_tool(scene: fn()) {
  scenarios.run(main, autostart: false, files: [("small.plan", small_plan)], scene)
}

test "a plan is read from a file or from standard input" with scenarios {
  expected = "{small_counts}\n{small_range}"
  with_tool(() => {
    expect run_command("small.plan") == CommandResult { stdout: expected }
    expect run_command("-", input: small_plan) == CommandResult { stdout: expected }
  })
}

test "a drift of 0 changes nothing" with scenarios {
  with_tool(() => {
    expect run_command("-", input: small_plan.replace("prefer 10", "prefer 10 drift 0"))
      == run_command("small.plan")
  })
}

test "a comment that ends in a carriage return doesn't hide the next test" with scenarios {
  plan = small_plan.replace("max 112", "max 112  # From the dossier.").replace("\n", "\r")
  with_tool(() => {
    expect run_command("-", input: plan)
      == CommandResult { stdout: "{small_counts}\n{small_range}" }
  })
}

test "a preferred point that fails gets its reasons, and no range" with scenarios {
  plan = small_plan.replace("prefer 10", "prefer 8").replace("prefer 20", "prefer 50")
  verdict = """
    No operating range: the preferred point fails
      force 8.0, speed 50, moisture 2, lubricant 1.0
      hardness under 88 N: 80.00 +/- 2 N
      dissolving over 4.1 min: 6.000 +/- 0.1 min

    Nearest safe set point: force 9.0, speed 30, moisture 2, lubricant 1.0

    """

  with_tool(() => {
    expect run_command("-", input: plan)
      == CommandResult { exit_code: 1, stdout: "{small_counts}\n{verdict}" }
  })
}

test "a narrow miss isn't printed as a pass" with scenarios {
  with_tool(() => {
    low = run_command("-", input: small_plan.replace("5 * force", "-1e-30 + 4.5 * force"))
    expect low.stdout.contains("hardness under 88 N: 89.99 +/- 2 N")
    high = run_command("-", input: small_plan.replace("5 * force", "1e-30 + 5.5 * force"))
    expect high.stdout.contains("hardness over 112 N: 110.01 +/- 2 N")
  })
}

fn refusal(message: Str) -> CommandResult {
  CommandResult { exit_code: 2, stderr: "tablet-press: {message}\n" }
}

test "a plan that can't be read is refused" with scenarios {
  with_tool(() => {
    expect run_command("x") == refusal(`"x": no such file or folder`)
    expect run_command("-", input: small_plan.replace("* speed", "* sped"))
      == refusal(`line 6, column 37: no setting is named "sped"`)

    scenarios.write_file("latin.plan", [u8(0xb5)])
    expect run_command("latin.plan") == refusal("line 1, column 1: the plan isn't UTF-8 text")
    expect run_command("").exit_code == 2
    expect run_command("--help").stdout.contains("usage")
  })
}

test "a byte that isn't UTF-8 is refused with its place" with scenarios {
  // This is how an editor on Windows may save "±".
  plan = small_plan.replace("\n", each("\n", "\r\n", "\r"))
  with_tool(() => {
    scenarios.write_file("latin.plan", concat([plan, "  # ", [u8(0xb1)], " 0.1"]))
    expect run_command("latin.plan") == refusal("line 6, column 82: the plan isn't UTF-8 text")
  })
}

test "a reader that goes away is reported" with scenarios {
  with_tool(() => {
    process = start_command("small.plan")
    process.close_output()
    expect process.wait_for_exit(1m) == 3
  })
}

// `force` and `speed` are each a preferred value, which a drift may follow.
fn press_plan(force: Str, speed: Str, test: Str) -> Text {
  """
    setting force "kN" from 10 to 20 step 0.5 prefer {force}
    setting speed "rpm" from 20 to 60 step 5 prefer {speed}
    setting moisture "%" from 2.5 to 2.5 step 0.5 prefer 2.5
    setting lubricant "%" from 1 to 1 step 0.25 prefer 1
    test {test}
    """
}

const hardness = `hardness "N" formula 30 + 6*force - 0.5*speed uncertainty 2 min 80 max 120`

const hardness_counts = """
  Grid: 21 x 9 x 1 x 1 = 189 points
    passing                109  57.7%
    failing                 80  42.3%
      hardness under 80 N   40  21.2%
      hardness over 120 N   40  21.2%
  """

fn expect_report(plan: Str, exit_code: u8, report: Str) {
  with_tool(() => {
    expect run_command("-", input: plan) == CommandResult { exit_code, stdout: "{report}\n" }
  })
}

test "a range holds the drift, and grows from its edge" with scenarios {
  plan =
    press_plan("15.5 drift 1.7", "40 drift 5", hardness).replace("prefer 2.5", "prefer 2.5 drift 0")
  report = """
    {hardness_counts}

    Operating range: 33 points, all passing
      setting    from  preferred    to  unit
      force      12.5       15.5  17.5  kN
      speed        35         40    45  rpm
      moisture    2.5        2.5   2.5  %
      lubricant  1.00       1.00  1.00  %

    Safe set points:
      setting    from    to  drift  unit
      force      14.5  15.5    2.0  kN
      speed        40    40      5  rpm
      moisture    2.5   2.5    0.0  %
      lubricant  1.00  1.00   0.00  %

    What blocks each side:
      force below 12.5 kN: hardness under 80 N
        hardness fails at 1 of the next 3 points
          such as force 12.0, speed 45, moisture 2.5, lubricant 1.00: 79.50 +/- 2 N
      force above 17.5 kN: hardness over 120 N
        hardness fails at 1 of the next 3 points
          such as force 18.0, speed 35, moisture 2.5, lubricant 1.00: 120.50 +/- 2 N
      speed below 35 rpm: hardness over 120 N
        hardness fails at 1 of the next 11 points
          such as force 17.5, speed 30, moisture 2.5, lubricant 1.00: 120.00 +/- 2 N
      speed above 45 rpm: hardness under 80 N
        hardness fails at 1 of the next 11 points
          such as force 12.5, speed 50, moisture 2.5, lubricant 1.00: 80.00 +/- 2 N
      moisture below 2.5 %: the grid ends
      moisture above 2.5 %: the grid ends
      lubricant below 1.00 %: the grid ends
      lubricant above 1.00 %: the grid ends
    """

  expect_report(plan, 0, report)
}

test "a point that passes gets no range if its drift reaches one that fails" with scenarios {
  report = """
    {hardness_counts}

    No operating range: the preferred point isn't safe from drift
      force 13.0, speed 40, moisture 2.5, lubricant 1.00
      hardness under 80 N: 1 of 15 points within drift
        such as force 12.0, speed 45, moisture 2.5, lubricant 1.00: 79.50 +/- 2 N

    Nearest safe set point: force 13.5, speed 40, moisture 2.5, lubricant 1.00
    """

  expect_report(press_plan("13 drift 1", "40 drift 5", hardness), 1, report)
}

test "drift that leaves the grid is named first, and only grid points are counted" with scenarios {
  plan = press_plan("19.5 drift 1", "20 drift 5", hardness.replace("120", "140"))
  report = """
    Grid: 21 x 9 x 1 x 1 = 189 points
      passing                148  78.3%
      failing                 41  21.7%
        hardness under 80 N   40  21.2%
        hardness over 140 N    1   0.5%

    No operating range: the preferred point isn't safe from drift
      force 19.5, speed 20, moisture 2.5, lubricant 1.00
      force above 20.0 kN: the grid ends
      speed below 20 rpm: the grid ends
      hardness over 140 N: 1 of 8 points within drift
        such as force 20.0, speed 20, moisture 2.5, lubricant 1.00: 140.00 +/- 2 N

    Nearest safe set point: force 18.5, speed 25, moisture 2.5, lubricant 1.00
    """

  expect_report(plan, 1, report)
}

test "a failure within drift is found though all the corners pass" with scenarios {
  capping = `capping "%" formula 3 - 8*(force - 15.5)^2 - 0.1*(speed - 40)^2 uncertainty 0.5 max 2`
  report = """
    Grid: 21 x 9 x 1 x 1 = 189 points
      passing             188  99.5%
      failing               1   0.5%
        capping over 2 %    1   0.5%

    No operating range: the preferred point isn't safe from drift
      force 15.0, speed 40, moisture 2.5, lubricant 1.00
      capping over 2 %: 1 of 15 points within drift
        such as force 15.5, speed 40, moisture 2.5, lubricant 1.00: 3.000 +/- 0.5 %

    Nearest safe set point: force 14.0, speed 40, moisture 2.5, lubricant 1.00
    """

  expect_report(press_plan("15 drift 1", "40 drift 5", capping), 1, report)
}

test "drift may be too wide for both of a test's limits" with scenarios {
  report = """
    {hardness_counts}

    No operating range: the preferred point isn't safe from drift
      force 15.0, speed 40, moisture 2.5, lubricant 1.00
      hardness under 80 N: 1 of 55 points within drift
        such as force 12.5, speed 50, moisture 2.5, lubricant 1.00: 80.00 +/- 2 N
      hardness over 120 N: 1 of 55 points within drift
        such as force 17.5, speed 30, moisture 2.5, lubricant 1.00: 120.00 +/- 2 N

    No set point is safe
    """

  expect_report(press_plan("15 drift 2.5", "40 drift 10", hardness), 1, report)
}

test "any drift in a setting that's held fixed leaves the grid on both sides" with scenarios {
  plan = press_plan("15", "40", hardness)
    .replace("prefer 2.5", "prefer 2.5 drift {each("1e-9", "1e400")}")
  report = """
    {hardness_counts}

    No operating range: the preferred point isn't safe from drift
      force 15.0, speed 40, moisture 2.5, lubricant 1.00
      moisture below 2.5 %: the grid ends
      moisture above 2.5 %: the grid ends

    No set point is safe
    """

  expect_report(plan, 1, report)
}

test "the nearest point goes by shares of the spans, even with no drift" with scenarios {
  plan = press_plan("12", "44", `hardness "N" formula 70 + 4*force - speed uncertainty 2 min 80`)
    .replace("20 step 0.5", "20 step 1")
    .replace("step 5", "step 4")
  report = """
    Grid: 11 x 11 x 1 x 1 = 121 points
      passing                85  70.2%
      failing                36  29.8%
        hardness under 80 N  36  29.8%

    No operating range: the preferred point fails
      force 12, speed 44, moisture 2.5, lubricant 1.00
      hardness under 80 N: 74.00 +/- 2 N

    Nearest safe set point: force 12, speed 36, moisture 2.5, lubricant 1.00
    """

  expect_report(plan, 1, report)
}

test "no set point is safe if the limits fall between the grid's points" with scenarios {
  settings = ["a", "b", "c", "d"].map(name => "setting {name} from 0 to 99 step 1 prefer 0\n")
  plan = "{settings.join("")}test sum formula a + b + c + d uncertainty 0 min 200.2 max 200.7"
  with_tool(() => {
    outcome = run_command("-", input: plan)
    expect outcome.exit_code == 1 and outcome.stdout.ends_with("+/- 0\n\nNo set point is safe\n")
  })
}

test "a negative drift is refused at the number" with scenarios {
  with_tool(() => {
    expect run_command("-", input: press_plan("15 drift 1", "40 drift -5", hardness))
      == refusal("line 2, column 58: a drift can't be negative")
  })
}

// `force` and `speed` are each a preferred value, which a drift and places may follow.
fn fine_plan(force: Str, speed: Str, limits: Str) -> Text {
  """
    setting force "kN" from 10 to 20 step 0.02 prefer {force}
    setting speed "rpm" from 30 to 50 step 5 prefer {speed}
    setting moisture "%" from 2.5 to 2.5 step 0.1 prefer 2.5
    setting lubricant "%" from 0.9 to 0.9 step 0.05 prefer 0.9
    test hardness "N" formula 6*force uncertainty 2 {limits}
    """
}

test "places that aren't a whole number from 0 to 6 are refused at the number" with scenarios {
  plan = fine_plan("15 drift 1 places 1", "40 places {each("1.5", "7")}", "min 78.88 max 107.12")
  with_tool(() => {
    expect run_command("-", input: plan)
      == refusal("line 2, column 59: expected a whole number of places from 0 to 6")
  })
}

test "a report with a range ends with the operator's card" with scenarios {
  report = """
    Grid: 501 x 5 x 1 x 1 = 2,505 points
      passing                   1,015  40.5%
      failing                   1,490  59.5%
        hardness under 78.88 N    870  34.7%
        hardness over 107.12 N    620  24.8%

    Operating range: 1,015 points, all passing
      setting     from  preferred     to  unit
      force      13.48      15.00  17.52  kN
      speed         30         40     50  rpm
      moisture     2.5        2.5    2.5  %
      lubricant   0.90       0.90   0.90  %

    Safe set points:
      setting     from     to  drift  unit
      force      14.48  16.52   1.00  kN
      speed         30     50      0  rpm
      moisture     2.5    2.5    0.0  %
      lubricant   0.90   0.90   0.00  %

    What blocks each side:
      force below 13.48 kN: hardness under 78.88 N
        hardness fails at 5 of the next 5 points
          such as force 13.46, speed 30, moisture 2.5, lubricant 0.90: 80.7600 +/- 2 N
      force above 17.52 kN: hardness over 107.12 N
        hardness fails at 5 of the next 5 points
          such as force 17.54, speed 30, moisture 2.5, lubricant 0.90: 105.2400 +/- 2 N
      speed below 30 rpm: the grid ends
      speed above 50 rpm: the grid ends
      moisture below 2.5 %: the grid ends
      moisture above 2.5 %: the grid ends
      lubricant below 0.90 %: the grid ends
      lubricant above 0.90 %: the grid ends

    Operator's card:
      setting    from    to  unit
      force      14.5  16.5  kN
      speed        30    50  rpm
      moisture    2.5   2.5  %
      lubricant  0.90  0.90  %

    Warning: the card allows unchecked values between grid points: speed
    """

  expect_report(fine_plan("15 drift 1 places 1", "40", "min 78.88 max 107.12"), 0, report)
}

fn without_places(plan: Str) -> Text {
  var text = copy plan
  for places in 0..=6 { text = text.replace(" places {places}", "") }
  text
}

// Also checks that the card and its warning are all that `places` adds to the report.
fn expect_card(plan: Str, card: Str) {
  with_tool(() => {
    rest = run_command("-", input: without_places(plan)).stdout
    expect not rest.contains("card")
    expect run_command("-", input: plan) == CommandResult { stdout: "{rest}\n{card}\n" }
  })
}

test "with no drift, the card gives the range itself" with scenarios {
  plan = """
    setting force "kN" from 15 to 15 step 1 prefer 15
    setting speed "rpm" from 20 to 80 step 0.25 prefer 45 places 0
    setting moisture "%" from 2.5 to 2.5 step 0.1 prefer 2.5
    setting lubricant "%" from 0.9 to 0.9 step 0.05 prefer 0.9 places 1
    test weight "mg" formula 520 - 0.4*speed uncertainty 1 min 496.1 max 507.1
    """

  card = """
    Operator's card:
      setting    from   to  unit
      force        15   15  kN
      speed        35   57  rpm
      moisture    2.5  2.5  %
      lubricant   0.9  0.9  %
    """

  expect_card(plan, card)
}

test "the card has all of the panel's places, though the grid has fewer" with scenarios {
  plan = """
    setting force "kN" from 14 to 16 step 0.5 prefer 15 drift 0.5 places 6
    setting speed "rpm" from 45 to 60 step 5 prefer 50 places 2
    setting moisture "%" from 2 to 3 step 0.25 prefer 2.5
    setting lubricant from 1 to 2 step 1 prefer 1 places 0
    test hardness "N" formula 6*force uncertainty 2 min 80
    """

  card = """
    Operator's card:
      setting         from         to  unit
      force      14.500000  15.500000  kN
      speed          45.00      60.00  rpm
      moisture        2.00       3.00  %
      lubricant          1          2

    Warning: the card allows unchecked values between grid points: force, speed, moisture
    """

  expect_card(plan, card)
}

test "the card rounds negative values, and its zero has no sign" with scenarios {
  plan = """
    setting a from -3 to 3 step 0.02 prefer -2 places 1
    setting b from -0.04 to 1.02 step 0.02 prefer 0.5 places 1
    setting c from -1.25 to 0.25 step 0.25 prefer 0 places 0
    setting d from 0 to 0 step 1 prefer 0
    test t formula a uncertainty 0 min -2.54 max -0.96
    """

  card = """
    Operator's card:
      setting  from    to  unit
      a        -2.5  -1.0
      b         0.0   1.0
      c          -1     0
      d           0     0
    """

  expect_card(plan, card)
}

test "the card for three fits, on 39 million points" with scenarios {
  plan = """
    setting force "kN" from 10 to 20 step 0.02 prefer 14.5 drift 0.5 places 1
    setting speed "rpm" from 30 to 60 step 0.25 prefer 45 drift 3 places 0
    setting moisture "%" from 2 to 3.5 step 0.05 prefer 2.5 drift 0.1
    setting lubricant "%" from 0.5 to 1.5 step 0.05 prefer 0.9 places 2
    test hardness "N"
      formula -22.4 + 11.3*force - 0.21*force^2 - 0.18*speed + 19.6*moisture - 3.7*moisture^2
        - 9.5*lubricant - 0.42*force*lubricant - 0.006*force*speed
      uncertainty 4 min 80 max 130
    test crumbling "%"
      formula 2.31 - 0.152*force + 0.0034*force^2 + 0.0021*speed + 3.1e-5*speed^2
        - 0.44*moisture + 0.081*moisture^2 + 0.17*lubricant
      uncertainty 0.06 max 0.8
    test dissolving "min"
      formula 11.2 + 2.9*((force - 16) / 8) + 0.8*((force - 16) / 8)^2 - 0.012*speed
        + 0.55*(moisture - 2.5) + 2.4*(lubricant - 1) + 0.11*force*(lubricant - 1)^2
      uncertainty 0.9 max 13
    """

  card = """
    Operator's card:
      setting    from    to  unit
      force      13.2  17.9  kN
      speed        35    49  rpm
      moisture   2.30  3.00  %
      lubricant  0.50  1.00  %

    Warning: the card allows unchecked values between grid points: moisture, lubricant
    """

  expect_card(plan, card)
}

test "the card doesn't round out to a set point whose drift would fail" with scenarios {
  // The safe set points are 14.42 to 16.58, so the nearest tenths are both unsafe.
  card = """
    Operator's card:
      setting    from    to  unit
      force      14.5  16.5  kN
      speed        30    50  rpm
      moisture    2.5   2.5  %
      lubricant  0.90  0.90  %

    Warning: the card allows unchecked values between grid points: speed
    """

  expect_card(fine_plan("15 drift 1 places 1", "40", "min 78.52 max 107.48"), card)
}

test "the card says none for a setting whose safe values can't be keyed in" with scenarios {
  // Force's safe set points are 14.52 to 14.58, and lubricant is held at 0.90.
  plan = fine_plan("14.54 drift 1 places 1", "40", "min 79.12 max 95.48")
    .replace("prefer 0.9", "prefer 0.9 places 0")
  card = """
    Operator's card:
      setting    from    to  unit
      force      none  none  kN
      speed        30    50  rpm
      moisture    2.5   2.5  %
      lubricant  none  none  %

    Warning: the card allows unchecked values between grid points: speed
    """

  expect_card(plan, card)
}

test "a report without a range has no card" with scenarios {
  report = """
    Grid: 501 x 5 x 1 x 1 = 2,505 points
      passing                1,630  65.1%
      failing                  875  34.9%
        hardness under 79 N    875  34.9%

    No operating range: the preferred point fails
      force 13.00, speed 40, moisture 2.5, lubricant 0.90
      hardness under 79 N: 78.00 +/- 2 N

    Nearest safe set point: force 13.50, speed 40, moisture 2.5, lubricant 0.90
    Nearest that the panel takes: force 13.5, speed 40, moisture 2.5, lubricant 0.90
    """

  expect_report(fine_plan("13 places 1", "40 places 0", "min 79"), 1, report)
}

test "the card warns of values between grid points, which may fail" with scenarios {
  plan = """
    setting force "kN" from 10 to 20 step 2.5 prefer 15 places 0
    setting speed "rpm" from 40 to 40 step 1 prefer 40
    setting moisture "%" from 2.5 to 2.5 step 0.1 prefer 2.5
    setting lubricant "%" from 0.9 to 0.9 step 0.1 prefer 0.9
    test dissolving "min" formula 14 - 0.8*(force - 13.75)^2 uncertainty 0 max 13
    """

  report = """
    Grid: 5 x 1 x 1 x 1 = 5 points
      passing                   5  100.0%
      failing                   0    0.0%
        dissolving over 13 min  0    0.0%

    Operating range: 5 points, all passing
      setting    from  preferred    to  unit
      force      10.0       15.0  20.0  kN
      speed        40         40    40  rpm
      moisture    2.5        2.5   2.5  %
      lubricant   0.9        0.9   0.9  %

    What blocks each side:
      force below 10.0 kN: the grid ends
      force above 20.0 kN: the grid ends
      speed below 40 rpm: the grid ends
      speed above 40 rpm: the grid ends
      moisture below 2.5 %: the grid ends
      moisture above 2.5 %: the grid ends
      lubricant below 0.9 %: the grid ends
      lubricant above 0.9 %: the grid ends

    Operator's card:
      setting    from   to  unit
      force        10   20  kN
      speed        40   40  rpm
      moisture    2.5  2.5  %
      lubricant   0.9  0.9  %

    Warning: the card allows unchecked values between grid points: force
    """

  expect_report(plan, 0, report)
}

test "the warning names just the rows that allow a value that's off the grid" with scenarios {
  plan = """
    setting force "kN" from 14.75 to 15.25 step 0.5 prefer 14.75 places 0
    setting speed "rpm" from 44.4 to 45.6 step 0.3 prefer 45 places 0
    setting moisture "%" from 2 to 3 step 0.5 prefer 2.5
    setting lubricant "%" from 0.82 to 0.88 step 0.03 prefer 0.85 places 1
    test hardness "N" formula 6*force uncertainty 2 min 80
    """

  report = """
    Grid: 2 x 5 x 3 x 3 = 90 points
      passing                90  100.0%
      failing                 0    0.0%
        hardness under 80 N   0    0.0%

    Operating range: 90 points, all passing
      setting     from  preferred     to  unit
      force      14.75      14.75  15.25  kN
      speed       44.4       45.0   45.6  rpm
      moisture     2.0        2.5    3.0  %
      lubricant   0.82       0.85   0.88  %

    What blocks each side:
      force below 14.75 kN: the grid ends
      force above 15.25 kN: the grid ends
      speed below 44.4 rpm: the grid ends
      speed above 45.6 rpm: the grid ends
      moisture below 2.0 %: the grid ends
      moisture above 3.0 %: the grid ends
      lubricant below 0.82 %: the grid ends
      lubricant above 0.88 %: the grid ends

    Operator's card:
      setting    from    to  unit
      force        15    15  kN
      speed        45    45  rpm
      moisture    2.0   3.0  %
      lubricant  none  none  %

    Warning: the card allows unchecked values between grid points: force, moisture
    """

  expect_report(plan, 0, report)
}

test "the warning is exact for values that are too long for a machine word" with scenarios {
  plan = """
    setting a from 1e30 to 1000000000000000000000000000002 step 1 prefer 1e30 places 0
    setting b from 1e30 to 1000000000000000000000000000002 step 1 prefer 1e30 places 1
    setting c from -1e-30 to 1e-30 step 1e-30 prefer 0
    setting d from -2e-30 to 2e-30 step 2e-30 prefer 0
    test t formula a uncertainty 0 min 0
    """

  with_tool(() => {
    expect run_command("-", input: plan).stdout.ends_with(" between grid points: b, d\n")
  })
}

test "the nearest safe set point is followed by one that can be keyed in" with scenarios {
  plan = """
    setting force "kN" from 10 to 20 step 0.25 prefer 14 drift 0.5 places 1
    setting speed "rpm" from 45 to 45 step 1 prefer 45
    setting moisture "%" from 1 to 4 step 0.05 prefer 1.5 drift 0.1 places 1
    setting lubricant "%" from 0.9 to 0.9 step 0.05 prefer 0.9
    test hardness "N" formula 4*force + 15*moisture uncertainty 2 min 100
    test dissolving "min" formula 0.4*force + 2*moisture uncertainty 0.5 max 13
    """

  report = """
    Grid: 41 x 1 x 61 x 1 = 2,501 points
      passing                     384  15.4%
      failing                   2,117  84.6%
        hardness under 100 N    1,487  59.5%
        dissolving over 13 min    630  25.2%

    No operating range: the preferred point fails
      force 14.00, speed 45, moisture 1.50, lubricant 0.90
      hardness under 100 N: 78.50 +/- 2 N

    Nearest safe set point: force 14.75, speed 45, moisture 3.10, lubricant 0.90
    Nearest that the panel takes: force 15.5, speed 45, moisture 2.9, lubricant 0.90
    """

  expect_report(plan, 1, report)
}

test "the panel's point breaks ties as usual, and has the card's places" with scenarios {
  plan = """
    setting force "kN" from 10 to 20 step 0.25 prefer 15 places 0
    setting speed "rpm" from 44 to 47 step 0.5 prefer 45.5 places 0
    setting moisture "%" from 2 to 3 step 0.5 prefer 2.5 places 2
    setting lubricant "%" from 0.8 to 0.9 step 0.05 prefer 0.85
    test margin formula (force - 15)^2 uncertainty 0 min 1.5
    """

  report = """
    Grid: 41 x 7 x 3 x 3 = 2,583 points
      passing             2,016  78.0%
      failing               567  22.0%
        margin under 1.5    567  22.0%

    No operating range: the preferred point fails
      force 15.00, speed 45.5, moisture 2.5, lubricant 0.85
      margin under 1.5: 0.000 +/- 0

    Nearest safe set point: force 13.75, speed 45.5, moisture 2.5, lubricant 0.85
    Nearest that the panel takes: force 13, speed 45, moisture 2.50, lubricant 0.85
    """

  expect_report(plan, 1, report)
}

test "the panel may take none of the safe set points" with scenarios {
  plan = """
    setting force "kN" from 10 to 20 step 0.02 prefer 15 places 1
    setting speed "rpm" from 30 to 50 step 5 prefer 40
    setting moisture "%" from 2.5 to 2.5 step 0.1 prefer 2.5
    setting lubricant "%" from 0.9 to 0.9 step 0.1 prefer 0.9
    test hardness "N" formula 6*force uncertainty 2 min 85.12 max 89.48
    """

  report = """
    Grid: 501 x 5 x 1 x 1 = 2,505 points
      passing                      20   0.8%
      failing                   2,485  99.2%
        hardness under 85.12 N  1,130  45.1%
        hardness over 89.48 N   1,355  54.1%

    No operating range: the preferred point fails
      force 15.00, speed 40, moisture 2.5, lubricant 0.9
      hardness over 89.48 N: 90.0000 +/- 2 N

    Nearest safe set point: force 14.58, speed 40, moisture 2.5, lubricant 0.9
    The panel takes no safe set point
    """

  expect_report(plan, 1, report)
}

test "nothing is said of the panel if no set point is safe" with scenarios {
  plan = fine_plan("15 drift {each("1", "6")} places 1", "40", "min 85 max 95")
  with_tool(() => {
    expect run_command("-", input: plan).stdout.ends_with("\n\nNo set point is safe\n")
  })
}
