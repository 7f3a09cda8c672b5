# tablet-press
This command helps a process engineer find a roomy range of tablet press settings in which every
quality test passes. You give it a plan, which has a grid of four settings, a preferred point, and
a fitted formula with limits for each test. It works out which grid points pass, grows an operating
range around your preferred point, and says which test blocks each side of that range. It allows for
a press that drifts, and can print a card of the values that the operator may key in.

## Running it
Save this plan as small.plan:

```plan
setting force     "kN"   from 10   to 20   step 0.02  prefer 15   drift 1  places 1
setting speed     "rpm"  from 30   to 50   step 5     prefer 40   places 0
setting moisture  "%"    from 2.5  to 2.5  step 0.1   prefer 2.5  # These two are held fixed.
setting lubricant "%"    from 0.9  to 0.9  step 0.1   prefer 0.9

test hardness "N"
  formula 6*force
  uncertainty 2
  min 78.5
  max 107.5

test weight "mg"
  formula 520 - 0.4*speed
  uncertainty 1
  min 500
```

Then build the program and run it:

    stet build
    tmp/main small.plan

It prints this report:

```report
Grid: 501 x 5 x 1 x 1 = 2,505 points
  passing                    836  33.4%
  failing                  1,669  66.6%
    hardness under 78.5 N    855  34.1%
    hardness over 107.5 N    605  24.2%
    weight under 500 mg      501  20.0%

Operating range: 836 points, all passing
  setting     from  preferred     to  unit
  force      13.42      15.00  17.58  kN
  speed         30         40     45  rpm
  moisture     2.5        2.5    2.5  %
  lubricant    0.9        0.9    0.9  %

Safe set points:
  setting     from     to  drift  unit
  force      14.42  16.58   1.00  kN
  speed         30     45      0  rpm
  moisture     2.5    2.5    0.0  %
  lubricant    0.9    0.9    0.0  %

What blocks each side:
  force below 13.42 kN: hardness under 78.5 N
    hardness fails at 4 of the next 4 points
      such as force 13.40, speed 30, moisture 2.5, lubricant 0.9: 80.400 +/- 2 N
  force above 17.58 kN: hardness over 107.5 N
    hardness fails at 4 of the next 4 points
      such as force 17.60, speed 30, moisture 2.5, lubricant 0.9: 105.600 +/- 2 N
  speed below 30 rpm: the grid ends
  speed above 45 rpm: weight under 500 mg
    weight fails at 209 of the next 209 points
      such as force 13.42, speed 50, moisture 2.5, lubricant 0.9: 500.00 +/- 1 mg
  moisture below 2.5 %: the grid ends
  moisture above 2.5 %: the grid ends
  lubricant below 0.9 %: the grid ends
  lubricant above 0.9 %: the grid ends

Operator's card:
  setting    from    to  unit
  force      14.5  16.5  kN
  speed        30    45  rpm
  moisture    2.5   2.5  %
  lubricant   0.9   0.9  %

Warning: the card allows unchecked values between grid points: speed
```

Every grid point from 13.42 to 17.58 kN and from 30 to 45 rpm passes both tests. Force drifts by
1 kN, so it's safe to set it from 14.42 to 16.58. The panel takes one decimal place for force, so
the operator's card says 14.5 to 16.5. The warning is there because speed was tried in steps of 5,
and the card also allows 31 rpm. The program says nothing of the values between grid points.

The exit code is 0 if there's a range, 1 if the preferred point isn't safe, 2 if the plan can't be
read, and 3 if output was lost. Give `-` to read the plan from standard input. There are two larger
plans in examples/.

## Writing a plan
A plan has four settings, with names of your choice, and then one or more tests. Units are optional
labels. Line breaks count as spaces, and `#` starts a comment.

A setting's `to` and `prefer` have to be a whole number of steps from its `from`. A formula may have
numbers such as `1.8e-1`, settings, `+ - * ^`, parentheses, and `/` by a constant. A test needs a
`min` or a `max`, or both in that order. A point passes if, for every test, the formula minus the
uncertainty is at least `min`, and the formula plus the uncertainty is at most `max`. The
uncertainty is one fixed amount, in the test's own unit.

### Drift
A setting's `drift` is how far it wanders either way, in its own unit. It's rounded up to whole
steps, is 0 if it's left out, and doesn't affect the counts. A set point is *safe* if every point
within drift of it, on all four settings at once, is on the grid and passes.

If your preferred point is safe, the range holds all of its drift. If any setting drifts, the table
of safe set points gives the range less the drift.

If your point isn't safe, there's no range. The report gives the limits that the point misses, or if
it passes, where its drift leaves the grid and which limits that misses. It then names the nearest
safe set point, or says `No set point is safe`. With `prefer 14` for force, the counts above are
followed by this:

```report
No operating range: the preferred point isn't safe from drift
  force 14.00, speed 40, moisture 2.5, lubricant 0.9
  hardness under 78.5 N: 21 of 101 points within drift
    such as force 13.00, speed 40, moisture 2.5, lubricant 0.9: 78.000 +/- 2 N

Nearest safe set point: force 14.42, speed 40, moisture 2.5, lubricant 0.9
Nearest that the panel takes: force 14.5, speed 40, moisture 2.5, lubricant 0.9
```

Nearest means the smallest sum of the four moves, each as an exact share of its setting's span. Ties
go to the lowest first setting, then the lowest second, and so on. To get a range there, prefer that
point.

### Places and the operator's card
A setting's `places` is how many decimal places the press's panel takes for it, from 0 to 6. It's
optional, and comes after any drift. If any setting has it, a report with a range ends with a card,
and is otherwise the same. The card gives the safe set points, which are the range itself if there's
no drift.

- Both ends of a row are rounded inward, so its values may fall between grid points, but never
  outside the safe set points. A setting without `places` keeps its usual places.
- A row allows every value between its ends, at the places that it's printed with. The warning names
  each setting whose row allows a value that's off the grid. If there's no warning, every choice of
  values from the card is a safe set point.
- If the panel takes no value between the ends, as with 14.52 to 14.58, that row says `none` in both
  columns. The exit code is still 0, but there's nothing in this range to key in for that setting.

With `places`, the nearest safe set point is followed by the nearest safe grid point that can be
keyed in, even if they're the same, or else by `The panel takes no safe set point`. That point's
drift still reaches the grid points that can't be keyed in. Prefer it to get a card without `none`.

## What's proved, checked and tested
Three gaps apply to all the proofs:
- **They speak of grid points only.** A value between two passing grid points may fail a test, even
  if it's in the range or on the card, which then has a warning. A finer step makes that less
  likely.
- **Reading your plan and writing the report are only tested.** The proofs start from the plan as
  it's been read, with each formula multiplied out and each drift in whole steps. They end with the
  results, before those are put into words and digits.
- **They don't show that a run finishes,** or how soon.

**These rules are proved,** in exact fractions. A point passes if it's on the grid and meets every
limit with the whole uncertainty counted against it.
- You get a range just when your preferred point is safe.
- The range holds the preferred point and every point within drift of it, and every point in the
  range passes.
- One step beyond each side, there's a point that fails or is off the grid.
- The table of safe set points has just the points whose drift stays in the range, and each is safe.
- Each row of the card has just the values that the panel takes from the first safe set point to the
  last. It says `none` just when there are no such values.
- From any values on the card, drift never leaves the grid or reaches a grid point that fails.
- A row is picked for the warning just when it allows a value that's off its setting's grid. Any
  choice of the card's values that are all on the grid is a safe set point.
- The nearest safe set point is safe, no safe one is nearer, and a tie goes to the lowest.
- You're told that no set point is safe only when that's so. If the passing count is 0, this relies
  on that count, which is only partly proved, as below.
- The same goes for the point that's named for the panel, among the safe ones that can be keyed in.
  You're told that the panel takes none just when that's so.
- If your preferred point is safe and can be keyed in, the card allows it, so no row says `none`.
- The limits that are said to block a side are just those that are missed one step beyond it. The
  grid's end is blamed just when that step leaves the grid.
- The limits that are named for a failing preferred point are just those that it misses. For one
  that passes but isn't safe, they're just those that some grid point within its drift misses.
- Each "such as" point misses its limit, and each prediction is the formula's exact value until it's
  rounded for printing.
- Adding, negating, multiplying and raising formulas to a power keep their exact values.

**The counts are partly proved.** The passing count, the failing count and the count beside each
limit are proved exact if the vector code counts each of its blocks rightly. That code is tested and
partly checked on every run. Its allowances for rounding are proved to cover a certain number of
roundings, but that number was counted by hand. Giving the sweep your plan's limits and grid is only
tested too.

**These are checked on every run.** If one fails, the program stops with code 101 and no report.
- The passing and the failing points are counted separately, and add up to the size of each block
  and of the whole grid.
- No limit is missed by more points than fail, and the limits' counts add up to at least that many.
- A limit that blocks a side, or is missed within drift, is counted as missed at least once there.
- No sum of points is too large for its 32-bit float.
- Three things that the proofs use: the steps that move a formula's origin are in a valid order, a
  greatest common divisor leaves nothing over, and a formula has one constant term at most.

These checks can't catch every wrong count. A point that's counted on the wrong side of a limit can
leave all the totals in agreement.

**The rest is only tested.**
- Reading the plan is tested, with its refusals and the rounding of drift to steps. So is the rule
  that a setting without `places` gets enough of them to show all its grid.
- The report's words and digits are tested, including how many places the card shows, and that
  `places` adds only the card, its warning and the line about the panel.
- The counts of failing points beyond a side or within drift are tested, and so are the sides that
  are named where drift leaves the grid.
- The order in which the range grows is tested, and so is the rule that without drift it allows
  every move smaller than the one to the nearest failure.
- The search for a safe set point is timed, on billions of points.

The tests compare the counts with whole-number arithmetic at every point, the range with one that
grows a step at a time, and the nearest safe point with a look at every point. The scripts in test/
compare the built program with Python's exact fractions, its two ways of counting with each other,
and its counts on axes of up to ten billion values with known answers. To run all of these checks,
use `stet prove --thorough` and then `stet test --thorough --scripts`.

## How it works
src/plan_file.stet reads the plan, src/answer.stet works out the answer, and src/report.stet puts it
into words. The answer has three main parts.

- **The sweep** (src/sweep.stet) counts the grid in blocks, on all cores. Bounds on the formulas
  settle whole blocks, and vector code evaluates the rest. Quadratics and cubics are evaluated only
  beside the places where they cross a limit. A result that's too near a limit for floats to be sure
  of is worked out again in exact integers.
- **The range** (src/range.stet) grows meanwhile, in leaps that are each checked in whole numbers.
- **The search** for a safe set point (src/nearest.stet) runs on one core. It halves the grid,
  nearest part first, and drops a part once bounds show that none of it is safe.

## How long it takes
On four cores with AVX-512, examples/paracetamol.plan takes 2 ms. examples/study.plan, with four
full fits on 8.4 billion points, takes 16 ms and 3 MB, or half as long again with only AVX2. A study
in which two settings have only a few levels takes up to 0.6 s.

Some kinds of plan are much slower, and nothing is printed meanwhile. Each time below is for one
plan of about ten billion points. Yours may take longer, and a slower machine can nearly double it.

| Slow to count | Time |
|-|-|
| A full fit of high degree | 1.3 s at degree 4, 11 s at degree 10, and 37 s at degree 14 |
| Over 256 limits | 24 to 41 s for the study's tests given 37 times, against 0.4 s for 36 times |
| Very long numbers that tie with a limit at much of the grid | 38 s with 17 digits and a third of the points tied |
| A valley that just touches its limit, such as `(a + b - c - d)^4` with `min 0` | 9 s. At degree 6, and at degree 20 on only 24 million points, it was stopped after 200 s |

The search usually adds under a quarter of a second for quadratics and cubics, and about a second at
most for fits of degree 4 and 6. It adds up to about 3 s where the limits are only just too tight
for the drift. It takes longer where millions of set points are all within a step or so of being the
answer. Here each setting runs from 0 to 315 in steps of 1, unless other steps are given.

| Slow to search | Time |
|-|-|
| A valley or a ridge right across the grid, such as `(a + b - c - d)^2` with `prefer 100 drift 2` for each setting | 13 s with `max 30`, and three to five minutes with `max 63` |
| A peak that's some 60 times as long as it's wide | 5 to 10 s |
| Two curved limits that run side by side | 6 s if they're a tenth of a step too close for the drift, and 75 s if it's a thousandth |
| A band with no room to spare | 75 s for a cubic whose `min` and `max` are equal, and 16 s to say that a panel never lands on the one safe value of `a + b + c + d` |
| A flat limit that each setting's whole span moves by the same amount | Under a second with equal numbers of steps, a few seconds with 320, 310, 330 and 290, and 28 s and 1.1 GB with 317, 313, 311 and 307 |
