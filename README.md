# tablet-press
Finds a roomy range of press settings in which every tablet test passes. It works out from your
fitted formulas whether each point of a grid passes, grows a box of passing points around your
preferred one, and prints the operator's ranges and the test that blocks each side.

    stet build
    tmp/main examples/paracetamol.plan

```
Grid: 161 x 61 x 61 x 36 = 21,566,916 points
  passing                    6,077,591  28.2%
  failing                   15,489,325  71.8%
    hardness under 80 N      7,630,242  35.4%
    hardness over 130 N        612,835   2.8%
    crumbling over 0.8 %     7,830,792  36.3%
    dissolving over 13 min   8,852,070  41.0%

Operating range: 324,900 points, all passing
  setting    from  preferred    to  unit
  force      13.0       15.0  17.9  kN
  speed        34         45    52  rpm
  moisture   2.15       2.50  3.05  %
  lubricant  0.25       0.90  1.10  %

What blocks each side:
  force below 13.0 kN: hardness under 80 N
    hardness fails at 5 of the next 6,498 points
      such as force 12.9, speed 51, moisture 2.15, lubricant 1.10: 83.92 +/- 4 N
  ...
```

The range speaks for grid points only, and says nothing of the values between them. The exit code
is 0 if there's a range, 1 if the preferred point fails, 2 for a plan that can't be read, and 3 if
output was lost. Give `-` to read the plan from standard input.

## Writing a plan
A plan has four settings, with names of your choice, and then any number of tests.

```
setting force     "kN"   from 8     to 24  step 0.1   prefer 15
setting speed     "rpm"  from 20    to 80  step 1     prefer 45
setting moisture  "%"    from 1     to 4   step 0.05  prefer 2.5
setting lubricant "%"    from 0.9   to 0.9 step 0.1   prefer 0.9   # Held fixed.

test hardness "N"
  formula 96 + 30*((force - 16) / 8) - 1.8e-1*speed
    + 19.6*moisture - 3.7*moisture^2 - 9.5*lubricant
  uncertainty 4
  min 80
  max 130
```

- A point passes if, for every test, the formula minus the uncertainty is at least `min`, and the
  formula plus the uncertainty is at most `max`. A test needs one of the two, or both in that order.
- A formula has numbers, settings, `+ - * ^`, parentheses, and `/` by a constant.
- `to` and `prefer` have to be a whole number of steps from `from`.
- Units are optional labels. Line breaks count as spaces, and `#` starts a comment.

## How it works
The sweep counts the grid in blocks, on all cores, and stores nothing for each point. Where bounds
on a formula show that a whole block meets a limit or misses it, that block is done. Vector code
evaluates the rest:

- **Quadratics and cubics** cross a limit at most three times on a line of the grid. The sweep
  evaluates 64 lines at a time beside those crossings, which settles all the points between them.
- **Any other plan,** or one with over 256 limits, is evaluated at every point of such a block.

A result that's too near a limit for floats to be sure of is worked out again in exact integers. The
box grows meanwhile, in leaps of many steps. Each leap is checked with the same bounds, and a point
at a time where those can't tell. The bounds and that check use whole numbers and no floats.

On four cores with AVX-512, the example takes 2 ms. examples/study.plan, with four full fits on 8.4
billion points, takes 16 ms and 3 MB, and others like it take about 10 to 35 ms. With only AVX2 they
take half as long again.

Three kinds of plan are much slower. These times are for about ten billion points, and then for 24
million.

- **A formula of high degree.** A full fit of degree 4 takes half a second, or 10 ms. One of degree
  10 takes 7 s, or 0.2 s, and one of degree 14 takes 23 s, or 1 s.
- **A formula with very long numbers that ties with its limit** at much of the grid, since each tie
  goes to exact arithmetic. With 17 digits and a third of the points tied, the larger grid takes 15
  s.
- **A valley that just touches its limit** right across the grid, such as `(a + b - c - d)^4` with
  `min 0`. Up to degree 4 that takes as much as 10 s, or 0.1 s. It takes minutes or more at degree
  6 on the larger grid, and at degree 20 on the smaller. Nothing is printed meanwhile.

## What's proved, checked and tested
The proofs start from the plan as it's been read, with each formula multiplied out, and stop at the
values that the report is given. They cover every run that finishes, and don't show that it does.

**Proved,** with nothing assumed about rounding. Here a point passes if it's on the grid and, in
exact fractions, each formula less its uncertainty is at least its minimum, and plus its uncertainty
is at most its maximum.
- The box holds the preferred point, and every point in it passes.
- One step beyond each side, there's a point that fails or is off the grid.
- There's no box just when the preferred point fails.
- The limits that are named as blocking a side are just those that some point one step beyond it
  misses, and each example is such a point. A side is put down to the grid's end just when that step
  leaves the grid. The limits that are named for a failing preferred point are just those it misses.
- Adding, negating, multiplying and raising formulas to a power keep their exact values, and a
  prediction is the formula's exact value until it's rounded for printing.

**Proved on one condition,** which is that the vector code counts each block rightly: the passing
count, the failing count and the count beside each limit are those that you'd get a point at a time.
So the proof covers the blocks that bounds settle, cutting up the grid and adding up its parts. The
vector code is tested, and partly checked as below. Handing the sweep the plan's limits and grid,
and its counts to the report, is only tested.

**Limits on floats.** Claims keep the vector code's constants in step with each other, such as the
longest line with what a 32-bit float can add up, and each tolerance with the number of roundings
that it has to cover. Those numbers of roundings were counted by hand.

**Checked on every run.** If one of these fails, the program stops with code 101 and no report.
- In each tile or block that vector code counts, and in the whole grid, the passing and the failing
  points are added up separately and come to its size. No limit is missed by more points than fail,
  and the limits' counts together cover all that do. That pins a limit's count where it's the only
  one missed, and otherwise only bounds it. A crossing that's put in the wrong place can move all
  the counts alike, and pass.
- No sum of points is too large for its 32-bit float.
- A limit that blocks a side is counted as missed at least once there.
- Two things that the proofs use: the steps that move a formula's origin are in a valid order, and
  a greatest common divisor leaves nothing over.

**Only tested:** reading the plan's text, with its refusals; the vector code, with its bounds on
rounding; the counts of failing points beyond a side; the report's words and digits; the order in
which the box grows; and that the box allows every drift smaller than the one to the nearest
failure. The crossings and the counts are compared with whole-number arithmetic at every point, and
the box with one that grows a step at a time. The built program is compared with Python's exact
fractions, on plans whose limits tie with grid points, and its two ways of counting with each other,
on grids of up to 22 million points and axes of up to 1.6 million. On axes of up to ten billion, the
counts for quadratics and cubics are compared with known answers.
