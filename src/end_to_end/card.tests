// The operator's card, and its warning.
import server/scenarios { CommandResult, run_command }
import /src/main { expect_report, with_tool }
import ./plans { panel_plan }

fn without_places(plan: Str) -> Text {
  var text = copy plan
  for places in 0..=6 { text = text.replace(" places {places}", "") }
  text
}

// Also checks that the card and its warning are all that `places` adds to the report.
fn expect_card(plan: Str, card: Str) {
  with_tool(() => {
    rest = run_command("-", input: without_places(plan)).stdout
    expect not rest.contains("card")
    expect run_command("-", input: plan) == CommandResult { stdout: "{rest}\n{card}\n" }
  })
}

test "a report with a range ends with the operator's card" with scenarios {
  report = """
    Grid: 501 x 5 x 1 x 1 = 2,505 points
      passing                   1,015  40.5%
      failing                   1,490  59.5%
        hardness under 78.88 N    870  34.7%
        hardness over 107.12 N    620  24.8%

    Operating range: 1,015 points, all passing
      setting     from  preferred     to  unit
      force      13.48      15.00  17.52  kN
      speed         30         40     50  rpm
      moisture     2.5        2.5    2.5  %
      lubricant   0.90       0.90   0.90  %

    Safe set points:
      setting     from     to  drift  unit
      force      14.48  16.52   1.00  kN
      speed         30     50      0  rpm
      moisture     2.5    2.5    0.0  %
      lubricant   0.90   0.90   0.00  %

    What blocks each side:
      force below 13.48 kN: hardness under 78.88 N
        hardness fails at 5 of the next 5 points
          such as force 13.46, speed 30, moisture 2.5, lubricant 0.90: 80.7600 +/- 2 N
      force above 17.52 kN: hardness over 107.12 N
        hardness fails at 5 of the next 5 points
          such as force 17.54, speed 30, moisture 2.5, lubricant 0.90: 105.2400 +/- 2 N
      speed below 30 rpm: the grid ends
      speed above 50 rpm: the grid ends
      moisture below 2.5 %: the grid ends
      moisture above 2.5 %: the grid ends
      lubricant below 0.90 %: the grid ends
      lubricant above 0.90 %: the grid ends

    Operator's card:
      setting    from    to  unit
      force      14.5  16.5  kN
      speed        30    50  rpm
      moisture    2.5   2.5  %
      lubricant  0.90  0.90  %

    Warning: the card allows unchecked values between grid points: speed
    """

  expect_report(panel_plan.text(), 0, report)
}

test "with no drift, the card gives the range itself" with scenarios {
  plan = """
    setting force "kN" from 15 to 15 step 1 prefer 15
    setting speed "rpm" from 20 to 80 step 0.25 prefer 45 places 0
    setting moisture "%" from 2.5 to 2.5 step 0.1 prefer 2.5
    setting lubricant "%" from 0.9 to 0.9 step 0.05 prefer 0.9 places 1
    test weight "mg" formula 520 - 0.4*speed uncertainty 1 min 496.1 max 507.1
    """

  card = """
    Operator's card:
      setting    from   to  unit
      force        15   15  kN
      speed        35   57  rpm
      moisture    2.5  2.5  %
      lubricant   0.9  0.9  %
    """

  expect_card(plan, card)
}

test "the card has all of the panel's places, though the grid has fewer" with scenarios {
  plan = """
    setting force "kN" from 14 to 16 step 0.5 prefer 15 drift 0.5 places 6
    setting speed "rpm" from 45 to 60 step 5 prefer 50 places 2
    setting moisture "%" from 2 to 3 step 0.25 prefer 2.5
    setting lubricant from 1 to 2 step 1 prefer 1 places 0
    test hardness "N" formula 6*force uncertainty 2 min 80
    """

  card = """
    Operator's card:
      setting         from         to  unit
      force      14.500000  15.500000  kN
      speed          45.00      60.00  rpm
      moisture        2.00       3.00  %
      lubricant          1          2

    Warning: the card allows unchecked values between grid points: force, speed, moisture
    """

  expect_card(plan, card)
}

test "the card rounds negative values, and its zero has no sign" with scenarios {
  plan = """
    setting a from -3 to 3 step 0.02 prefer -2 places 1
    setting b from -0.04 to 1.02 step 0.02 prefer 0.5 places 1
    setting c from -1.25 to 0.25 step 0.25 prefer 0 places 0
    setting d from 0 to 0 step 1 prefer 0
    test t formula a uncertainty 0 min -2.54 max -0.96
    """

  card = """
    Operator's card:
      setting  from    to  unit
      a        -2.5  -1.0
      b         0.0   1.0
      c          -1     0
      d           0     0
    """

  expect_card(plan, card)
}

test "the card for three fits, on 39 million points" with scenarios {
  plan = """
    setting force "kN" from 10 to 20 step 0.02 prefer 14.5 drift 0.5 places 1
    setting speed "rpm" from 30 to 60 step 0.25 prefer 45 drift 3 places 0
    setting moisture "%" from 2 to 3.5 step 0.05 prefer 2.5 drift 0.1
    setting lubricant "%" from 0.5 to 1.5 step 0.05 prefer 0.9 places 2
    test hardness "N"
      formula -22.4 + 11.3*force - 0.21*force^2 - 0.18*speed + 19.6*moisture - 3.7*moisture^2
        - 9.5*lubricant - 0.42*force*lubricant - 0.006*force*speed
      uncertainty 4 min 80 max 130
    test crumbling "%"
      formula 2.31 - 0.152*force + 0.0034*force^2 + 0.0021*speed + 3.1e-5*speed^2
        - 0.44*moisture + 0.081*moisture^2 + 0.17*lubricant
      uncertainty 0.06 max 0.8
    test dissolving "min"
      formula 11.2 + 2.9*((force - 16) / 8) + 0.8*((force - 16) / 8)^2 - 0.012*speed
        + 0.55*(moisture - 2.5) + 2.4*(lubricant - 1) + 0.11*force*(lubricant - 1)^2
      uncertainty 0.9 max 13
    """

  card = """
    Operator's card:
      setting    from    to  unit
      force      13.2  17.9  kN
      speed        35    49  rpm
      moisture   2.30  3.00  %
      lubricant  0.50  1.00  %

    Warning: the card allows unchecked values between grid points: moisture, lubricant
    """

  expect_card(plan, card)
}

test "the card doesn't round out to a set point whose drift would fail" with scenarios {
  // The safe set points are 14.42 to 16.58, so the nearest tenths are both unsafe.
  var plan = panel_plan
  plan.limits = "min 78.52 max 107.48"
  card = """
    Operator's card:
      setting    from    to  unit
      force      14.5  16.5  kN
      speed        30    50  rpm
      moisture    2.5   2.5  %
      lubricant  0.90  0.90  %

    Warning: the card allows unchecked values between grid points: speed
    """

  expect_card(plan.text(), card)
}

test "the card says none for a setting whose safe values can't be keyed in" with scenarios {
  // Force's safe set points are 14.52 to 14.58, and lubricant is held at 0.90.
  var plan = panel_plan
  plan.force.prefer = "14.54"
  plan.lubricant.places = "0"
  plan.limits = "min 79.12 max 95.48"
  card = """
    Operator's card:
      setting    from    to  unit
      force      none  none  kN
      speed        30    50  rpm
      moisture    2.5   2.5  %
      lubricant  none  none  %

    Warning: the card allows unchecked values between grid points: speed
    """

  expect_card(plan.text(), card)
}

test "a card that allows only grid values has no warning" with scenarios {
  plan = """
    setting force "kN" from 10 to 20 step 0.02 prefer 15 drift 1 places 1
    setting speed "rpm" from 40 to 40 step 1 prefer 40
    setting moisture "%" from 2.5 to 2.5 step 0.1 prefer 2.5
    setting lubricant "%" from 0.9 to 0.9 step 0.1 prefer 0.9
    test hardness "N" formula 6*force uncertainty 2 min 78.52 max 107.48
    """

  report = """
    Grid: 501 x 1 x 1 x 1 = 501 points
      passing                   209  41.7%
      failing                   292  58.3%
        hardness under 78.52 N  171  34.1%
        hardness over 107.48 N  121  24.2%

    Operating range: 209 points, all passing
      setting     from  preferred     to  unit
      force      13.42      15.00  17.58  kN
      speed         40         40     40  rpm
      moisture     2.5        2.5    2.5  %
      lubricant    0.9        0.9    0.9  %

    Safe set points:
      setting     from     to  drift  unit
      force      14.42  16.58   1.00  kN
      speed         40     40      0  rpm
      moisture     2.5    2.5    0.0  %
      lubricant    0.9    0.9    0.0  %

    What blocks each side:
      force below 13.42 kN: hardness under 78.52 N
        hardness fails at 1 of the next 1 point
          such as force 13.40, speed 40, moisture 2.5, lubricant 0.9: 80.4000 +/- 2 N
      force above 17.58 kN: hardness over 107.48 N
        hardness fails at 1 of the next 1 point
          such as force 17.60, speed 40, moisture 2.5, lubricant 0.9: 105.6000 +/- 2 N
      speed below 40 rpm: the grid ends
      speed above 40 rpm: the grid ends
      moisture below 2.5 %: the grid ends
      moisture above 2.5 %: the grid ends
      lubricant below 0.9 %: the grid ends
      lubricant above 0.9 %: the grid ends

    Operator's card:
      setting    from    to  unit
      force      14.5  16.5  kN
      speed        40    40  rpm
      moisture    2.5   2.5  %
      lubricant   0.9   0.9  %
    """

  expect_report(plan, 0, report)
}

test "the card warns of values between grid points, which may fail" with scenarios {
  plan = """
    setting force "kN" from 10 to 20 step 2.5 prefer 15 places 0
    setting speed "rpm" from 40 to 40 step 1 prefer 40
    setting moisture "%" from 2.5 to 2.5 step 0.1 prefer 2.5
    setting lubricant "%" from 0.9 to 0.9 step 0.1 prefer 0.9
    test dissolving "min" formula 14 - 0.8*(force - 13.75)^2 uncertainty 0 max 13
    """

  report = """
    Grid: 5 x 1 x 1 x 1 = 5 points
      passing                   5  100.0%
      failing                   0    0.0%
        dissolving over 13 min  0    0.0%

    Operating range: 5 points, all passing
      setting    from  preferred    to  unit
      force      10.0       15.0  20.0  kN
      speed        40         40    40  rpm
      moisture    2.5        2.5   2.5  %
      lubricant   0.9        0.9   0.9  %

    What blocks each side:
      force below 10.0 kN: the grid ends
      force above 20.0 kN: the grid ends
      speed below 40 rpm: the grid ends
      speed above 40 rpm: the grid ends
      moisture below 2.5 %: the grid ends
      moisture above 2.5 %: the grid ends
      lubricant below 0.9 %: the grid ends
      lubricant above 0.9 %: the grid ends

    Operator's card:
      setting    from   to  unit
      force        10   20  kN
      speed        40   40  rpm
      moisture    2.5  2.5  %
      lubricant   0.9  0.9  %

    Warning: the card allows unchecked values between grid points: force
    """

  expect_report(plan, 0, report)
}

test "the warning names just the rows that allow a value that's off the grid" with scenarios {
  plan = """
    setting force "kN" from 14.75 to 15.25 step 0.5 prefer 14.75 places 0
    setting speed "rpm" from 44.4 to 45.6 step 0.3 prefer 45 places 0
    setting moisture "%" from 2 to 3 step 0.5 prefer 2.5
    setting lubricant "%" from 0.82 to 0.88 step 0.03 prefer 0.85 places 1
    test hardness "N" formula 6*force uncertainty 2 min 80
    """

  report = """
    Grid: 2 x 5 x 3 x 3 = 90 points
      passing                90  100.0%
      failing                 0    0.0%
        hardness under 80 N   0    0.0%

    Operating range: 90 points, all passing
      setting     from  preferred     to  unit
      force      14.75      14.75  15.25  kN
      speed       44.4       45.0   45.6  rpm
      moisture     2.0        2.5    3.0  %
      lubricant   0.82       0.85   0.88  %

    What blocks each side:
      force below 14.75 kN: the grid ends
      force above 15.25 kN: the grid ends
      speed below 44.4 rpm: the grid ends
      speed above 45.6 rpm: the grid ends
      moisture below 2.0 %: the grid ends
      moisture above 3.0 %: the grid ends
      lubricant below 0.82 %: the grid ends
      lubricant above 0.88 %: the grid ends

    Operator's card:
      setting    from    to  unit
      force        15    15  kN
      speed        45    45  rpm
      moisture    2.0   3.0  %
      lubricant  none  none  %

    Warning: the card allows unchecked values between grid points: force, moisture
    """

  expect_report(plan, 0, report)
}

test "the warning is exact for values that are too long for a machine word" with scenarios {
  plan = """
    setting a from 1e30 to 1000000000000000000000000000002 step 1 prefer 1e30 places 0
    setting b from 1e30 to 1000000000000000000000000000002 step 1 prefer 1e30 places 1
    setting c from -1e-30 to 1e-30 step 1e-30 prefer 0
    setting d from -2e-30 to 2e-30 step 2e-30 prefer 0
    test t formula a uncertainty 0 min 0
    """

  with_tool(() => {
    expect run_command("-", input: plan).stdout.ends_with(" between grid points: b, d\n")
  })
}
