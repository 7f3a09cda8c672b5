# tablet-press
Finds a roomy range of press settings in which every tablet test passes. It works out from your
fitted formulas whether each point of a grid passes, grows a box of passing points around your
preferred one, and prints the operator's ranges and the test that blocks each side. It allows for a
press that drifts, and if your point isn't safe, it names the nearest one that is. It can also
print a card for the operator, with values that the press's panel takes.

    stet build
    tmp/main examples/paracetamol.plan

```
Grid: 161 x 61 x 61 x 36 = 21,566,916 points
  passing                    6,077,591  28.2%
  failing                   15,489,325  71.8%
    hardness under 80 N      7,630,242  35.4%
    hardness over 130 N        612,835   2.8%
    crumbling over 0.8 %     7,830,792  36.3%
    dissolving over 13 min   8,852,070  41.0%

Operating range: 324,900 points, all passing
  setting    from  preferred    to  unit
  force      13.0       15.0  17.9  kN
  speed        34         45    52  rpm
  moisture   2.15       2.50  3.05  %
  lubricant  0.25       0.90  1.10  %

What blocks each side:
  force below 13.0 kN: hardness under 80 N
    hardness fails at 5 of the next 6,498 points
      such as force 12.9, speed 51, moisture 2.15, lubricant 1.10: 83.92 +/- 4 N
  ...
```

The range speaks for grid points only, and says nothing of the values between them. The exit code
is 0 if there's a range, 1 if the preferred point isn't safe, 2 for a plan that can't be read, and 3
if output was lost. Give `-` to read the plan from standard input.

## Writing a plan
A plan has four settings, with names of your choice, and then any number of tests.

```
setting force     "kN"   from 8     to 24  step 0.1   prefer 15
setting speed     "rpm"  from 20    to 80  step 1     prefer 45
setting moisture  "%"    from 1     to 4   step 0.05  prefer 2.5
setting lubricant "%"    from 0.9   to 0.9 step 0.1   prefer 0.9   # Held fixed.

test hardness "N"
  formula 96 + 30*((force - 16) / 8) - 1.8e-1*speed
    + 19.6*moisture - 3.7*moisture^2 - 9.5*lubricant
  uncertainty 4
  min 80
  max 130
```

- A point passes if, for every test, the formula minus the uncertainty is at least `min`, and the
  formula plus the uncertainty is at most `max`. A test needs one of the two, or both in that order.
- A formula has numbers, settings, `+ - * ^`, parentheses, and `/` by a constant.
- `to` and `prefer` have to be a whole number of steps from `from`.
- Units are optional labels. Line breaks count as spaces, and `#` starts a comment.

## Drift
A setting may end with `drift NUMBER`, which is how far it wanders either way, in its own unit. It's
rounded up to whole steps, and is 0 if it's left out. A set point is *safe* if every point within
drift of it, on all four settings at once, is on the grid and passes.

If your preferred point is safe, the range holds all of its drift. With `prefer 15 drift 2.5` for
the example's force, that runs from 12.0 to 19.4 kN, and a second table gives it less the drift:

```
Safe set points:
  setting    from    to  drift  unit
  force      14.5  16.9    2.5  kN
  ...
```

If it isn't safe, there's no range. The report gives the limits that the point misses, or if it
passes, where its drift leaves the grid and which limits that misses. Then comes one of these:

```
Nearest safe set point: force 17.8, speed 69, moisture 1.85, lubricant 1.15
No set point is safe
```

Nearest means the smallest sum of the four moves, each as a share of its setting's span. Ties go to
the lowest first setting, then the lowest second, and so on. To get a range there, prefer that
point.

## The operator's card
A setting may end with `places NUMBER`, after its drift if it has one. That's how many decimal
places the press's panel takes for it, from 0 to 6.

```
setting force "kN" from 10 to 20 step 0.02 prefer 15 drift 1 places 1
```

If any setting has it, a report with a range ends with a card, and is otherwise the same. The card
gives the safe set points, or the range itself if there's no drift. Here force's are 14.48 to 16.52:

```
Operator's card:
  setting    from    to  unit
  force      14.5  16.5  kN
  speed        30    50  rpm
  moisture    2.5   2.5  %
  lubricant  0.90  0.90  %

Warning: the card allows unchecked values between grid points: speed
```

- Both ends are rounded inward, so 14.42 to 16.58 also gives 14.5 to 16.5. The card's values may
  fall between grid points, but never outside the safe set points.
- A row allows every value between its ends, at the places that it's printed with. Only grid points
  are evaluated, so the warning names each setting whose row allows any other value. Here speed has
  a step of 5, and 31 rpm was never tried. If there's no warning, every choice of values from the
  card is a safe set point.
- If the panel takes no value between the ends, as with 14.52 to 14.58, that row says `none` in both
  columns. The exit code is still 0, but there's nothing in this range to key in for that setting.
- A setting without `places` keeps its usual places.

The nearest safe set point may have more places than the panel takes. So if any setting has
`places`, that line is followed by one of these, even if it's the same point:

```
Nearest that the panel takes: force 15.5, speed 45, moisture 2.9, lubricant 0.90
The panel takes no safe set point
```

That's the safe grid point nearest to your preferred one, of those that can be keyed in. Its drift
still reaches the grid points that can't. Prefer it to get a card without `none`.

## How it works
The sweep counts the grid in blocks, on all cores, and stores nothing for each point. Where bounds
on a formula show that a whole block meets a limit or misses it, that block is done. Vector code
evaluates the rest:

- **Quadratics and cubics** cross a limit at most three times on a line of the grid. The sweep
  evaluates 64 lines at a time beside those crossings, which settles all the points between them.
- **Any other plan,** or one with over 256 limits, is evaluated at every point of such a block.

A result that's too near a limit for floats to be sure of is worked out again in exact integers. The
box grows meanwhile, in leaps of many steps. Each leap is checked with the same bounds, and a point
at a time where those can't tell. The bounds and that check use whole numbers and no floats.

The search for a safe set point halves the grid, nearest part first, and drops a part once those
bounds show that none of it is safe. It runs on one core, and is skipped if no point passes. If the
panel doesn't take its answer, it runs again on just the points that the panel does take.

On four cores with AVX-512, the example takes 2 ms. examples/study.plan, with four full fits on 8.4
billion points, takes 16 ms and 3 MB, and others like it take about 10 to 35 ms. With only AVX2 they
take half as long again. If two of the settings have only a few levels, they take up to 0.6 s.

Four kinds of plan are much slower to count, and nothing is printed meanwhile. These times are for
about ten billion points, and then for 24 million. Each is for one plan of its kind, so yours may
take longer, and a slower machine can nearly double them.

- **A formula of high degree.** A full fit of degree 4 takes 1.3 s, or 15 ms. One of degree 10 takes
  11 s, or 0.1 s, and one of degree 14 takes 37 s, or 0.5 s.
- **Over 256 limits.** The tests of examples/study.plan take 0.4 s if they're given 36 times, which
  is 252 limits. Given 37 times, they take 24 to 41 s, depending on the machine.
- **A formula with very long numbers that ties with its limit** at much of the grid, since each tie
  goes to exact arithmetic. With 17 digits and a third of the points tied, it takes 38 s, or 0.1 s.
- **A valley that just touches its limit** right across the grid, such as `(a + b - c - d)^4` with
  `min 0`. That takes 9 s, or 0.1 s. At degree 6 on the larger grid, and at degree 20 on the
  smaller, it was still running after 200 s.

On ten billion points, the search for a safe set point usually adds under a quarter of a second for
quadratic and cubic fits, and up to about 3 s where the limits are only just too tight for the
drift. Fits of degree 4 and 6 add up to about a second to their slower counts. It takes longer
where millions of set points are all within a step or so of being the answer. Here each setting runs
from 0 to 315 in steps of 1, unless others are given:

- **A valley or a ridge right across the grid** that decides what's safe. With `prefer 100 drift 2`
  for each setting, `(a + b - c - d)^2` takes 13 s with `max 30`. With `max 63`, where the drift
  only just fails to fit, it takes about three minutes, and earlier timings were up to five. A
  peak that's some 60 times as long as it's wide is nearly a ridge, and can take 5 to 10 s.
- **Two curved limits that run side by side,** a few steps apart. That takes 6 s if they're a tenth
  of a step too close for the drift, and 75 s if it's a thousandth.
- **A band with no room to spare, which hardly any set point lands in.** A cubic whose `min` and
  `max` are equal, which one point passes, takes 75 s. If only one value of `a + b + c + d` is safe,
  and a panel that takes every second step never lands on it, it takes 16 s to say so.
- **A flat limit that's equally far off all along,** because each setting's whole span moves the
  formula by the same amount. With equal numbers of steps that takes under a second, and with 320,
  310, 330 and 290, a few seconds. With 317, 313, 311 and 307, it takes 28 s and 1.1 GB.

## What's proved, checked and tested
Three gaps apply to all the proofs:
- **They speak of grid points only.** A value between two passing grid points may fail a test, even
  if it's in the range or on the card, which then has a warning. A finer step makes that less
  likely.
- **Reading your plan and writing the report are only tested.** The proofs start from the plan as
  it's been read, with each formula multiplied out and each drift in whole steps. They end with the
  results, before those are put into words and digits.
- **They don't show that a run finishes,** or how soon.

**Proved,** in exact fractions. A point passes if it's on the grid and meets every limit with the
whole uncertainty counted against it.
- You get a range just when your preferred point is safe.
- The range holds the preferred point and every point within drift of it, and every point in the
  range passes.
- One step beyond each side, there's a point that fails or is off the grid.
- The table of safe set points has just the points whose drift stays in the range, and each is safe.
- Each row of the card has just the values that the panel takes from the first safe set point to the
  last. It says `none` just when there are no such values.
- From any values on the card, drift never leaves the grid or reaches a grid point that fails.
- A row is picked for the warning just when it allows a value that's off its setting's grid. Any
  choice of the card's values that are all on the grid is a safe set point.
- The nearest safe set point is safe, no safe one is nearer, and a tie goes to the lowest.
- You're told that no set point is safe only when that's so. If the passing count is 0, this relies
  on that count, which is only partly proved, as below.
- The same goes for the point that's named for the panel, among the safe ones that can be keyed in.
  You're told that the panel takes none just when that's so.
- If your preferred point is safe and can be keyed in, the card allows it, so no row says `none`.
- The limits that are said to block a side are just those that are missed one step beyond it. The
  grid's end is blamed just when that step leaves the grid.
- The limits that are named for a failing preferred point are just those that it misses. For one
  that passes but isn't safe, they're just those that some grid point within its drift misses.
- Each "such as" point misses its limit, and each prediction is the formula's exact value until it's
  rounded for printing.
- Adding, negating, multiplying and raising formulas to a power keep their exact values.

**Partly proved: the counts.** The passing count, the failing count and the count beside each limit
are proved exact if the vector code counts each of its blocks rightly. That code is tested, and
partly checked on every run. Its allowances for rounding are proved to cover a certain number of
roundings, but that number was counted by hand. Giving the sweep your plan's limits and grid is only
tested too.

**Checked on every run.** If one of these fails, the program stops with code 101 and no report.
- The passing and the failing points are counted separately, and add up to the size of each block
  and of the whole grid.
- No limit is missed by more points than fail, and the limits' counts add up to at least that many.
- A limit that blocks a side, or is missed within drift, is counted as missed at least once there.
- No sum of points is too large for its 32-bit float.
- Three things that the proofs use: the steps that move a formula's origin are in a valid order, a
  greatest common divisor leaves nothing over, and a formula has one constant term at most.

These checks can't catch every wrong count. A point that's counted on the wrong side of a limit can
leave all the totals in agreement.

**Only tested:**
- Reading the plan, with its refusals and the rounding of drift to steps, and that a setting without
  `places` gets enough of them to show all its grid.
- The report's words and digits, including how many places the card shows, and that `places` adds
  only the card, its warning and the line about the panel.
- The counts of failing points beyond a side or within drift, and which sides are named where drift
  leaves the grid.
- The order in which the range grows, and that without drift it allows every move smaller than the
  one to the nearest failure.
- The speed of the search.

The tests compare the crossings and the counts with whole-number arithmetic at every point, the
range with one that grows a step at a time, and the nearest safe point with a look at every point.
They compare the built program with Python's exact fractions, on plans whose limits tie with grid
points, with drift and without. Its two ways of counting are compared with each other, on grids of
up to 22 million points and axes of up to 1.6 million. On axes of up to ten billion, the counts for
quadratics and cubics are compared with known answers.
