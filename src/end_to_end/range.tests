// Reports with a range, for a press that doesn't drift.
import server/scenarios
import /src/main { expect_report }

test "a point that ties with two limits passes, and both block its side" with scenarios {
  plan = """
    setting force "kN" from 10 to 20 step 1 prefer 14
    setting speed "rpm" from 40 to 40 step 1 prefer 40
    setting moisture "%" from 2.5 to 2.5 step 0.1 prefer 2.5
    setting lubricant "%" from 0.9 to 0.9 step 0.1 prefer 0.9
    test crumbling "%" formula 0.1*force - 1.3 uncertainty 0.2 max 0.3
    test dissolving "min" formula 9 + 1.5625e-2*(force - 10)^4 uncertainty 0 max 13
    """

  report = """
    Grid: 11 x 1 x 1 x 1 = 11 points
      passing                   5  45.5%
      failing                   6  54.5%
        crumbling over 0.3 %    6  54.5%
        dissolving over 13 min  6  54.5%

    Operating range: 5 points, all passing
      setting    from  preferred   to  unit
      force        10         14   14  kN
      speed        40         40   40  rpm
      moisture    2.5        2.5  2.5  %
      lubricant   0.9        0.9  0.9  %

    What blocks each side:
      force below 10 kN: the grid ends
      force above 14 kN: crumbling over 0.3 %, dissolving over 13 min
        crumbling fails at 1 of the next 1 point
          such as force 15, speed 40, moisture 2.5, lubricant 0.9: 0.200 +/- 0.2 %
        dissolving fails at 1 of the next 1 point
          such as force 15, speed 40, moisture 2.5, lubricant 0.9: 18.77 +/- 0 min
      speed below 40 rpm: the grid ends
      speed above 40 rpm: the grid ends
      moisture below 2.5 %: the grid ends
      moisture above 2.5 %: the grid ends
      lubricant below 0.9 %: the grid ends
      lubricant above 0.9 %: the grid ends
    """

  expect_report(plan, 0, report)
}

test "one failing point blocks a side, though the passing share rounds to 100%" with scenarios {
  plan = """
    setting force "kN" from 10 to 20 step 0.2 prefer 15
    setting speed "rpm" from 20 to 70 step 1 prefer 45
    setting moisture "%" from 2.5 to 2.5 step 0.1 prefer 2.5
    setting lubricant "%" from 0.9 to 0.9 step 0.1 prefer 0.9
    test capping "%" formula 3 - 50*(force - 16)^2 - 2*(speed - 50)^2 uncertainty 0.5 max 2
    """

  report = """
    Grid: 51 x 51 x 1 x 1 = 2,601 points
      passing             2,600  100.0%
      failing                 1    0.0%
        capping over 2 %      1    0.0%

    Operating range: 1,530 points, all passing
      setting    from  preferred    to  unit
      force      10.0       15.0  20.0  kN
      speed        20         45    49  rpm
      moisture    2.5        2.5   2.5  %
      lubricant   0.9        0.9   0.9  %

    What blocks each side:
      force below 10.0 kN: the grid ends
      force above 20.0 kN: the grid ends
      speed below 20 rpm: the grid ends
      speed above 49 rpm: capping over 2 %
        capping fails at 1 of the next 51 points
          such as force 16.0, speed 50, moisture 2.5, lubricant 0.9: 3.000 +/- 0.5 %
      moisture below 2.5 %: the grid ends
      moisture above 2.5 %: the grid ends
      lubricant below 0.9 %: the grid ends
      lubricant above 0.9 %: the grid ends
    """

  expect_report(plan, 0, report)
}
