# Reviews
Both of the bugs below have since been fixed, as have both gaps of the second review. Of the first
review's gaps, the card now has a warning, `none` is settled, and README.md has new times.

## 2027-01-07, a second look
I found one more slow search, and no wrong answer or panic. The search runs on one core.

### What I tried
- About 104,000 plans, mostly of under half a million points, built to be hard for floats: double
  and triple roots, ties, ties broken by a term as small as 1e-400, and degrees up to 6. The counts,
  the range and the counts beyond each side matched a separate program in whole numbers. So did 880
  more under valgrind, which hides AVX-512.
- About 2,500 such plans of billions of points, each against its mirror image. The counts and the
  nearest point's distance agreed. I stopped 380 more after 2 s, and didn't explain them all. Nine
  that I timed in full had long numbers that tie, which README.md lists. Another led to gap 2.
- For time: 9,500 fits with their limits bisected to where the last safe set point goes, many with a
  setting at only a few levels. None took over 8 s. Then 25,000 fits with a peak just over their
  `max`, which led to the bug.
- Fits in units of a 15-digit mean and deviation, degrees up to 20, and 20,000 tests in one plan.
  The same study 600 times, with `STET_CORES` from 1 to 64, gave the same report.
- Units in other scripts and with hidden characters, slips in numbers and powers, the limit on
  digits from both sides, odd arguments and file names, a pipe, and a closed input.

### Bug: one quadratic with a peak over its `max` takes 7 minutes to get its nearest safe set point
```
setting force from 8 to 24 step 0.01 prefer 16 drift 5.82
setting speed from 20 to 80 step 0.1 prefer 50
setting moisture from 1 to 4 step 0.5 prefer 2.5 drift 0.5
setting lubricant from 0.2 to 2 step 0.002 prefer 1.1 drift 0.642
test hardness formula 100 + 3*(lubricant-1.1)/0.9 - 8*((force-16)/8)^2
  - 16*((moisture-2.5)/1.5)^2 - 7*((lubricant-1.1)/0.9)^2 - (force-16)/8*(moisture-2.5)/1.5
  - 9*(force-16)/8*(lubricant-1.1)/0.9 - 6*(moisture-2.5)/1.5*(lubricant-1.1)/0.9
  uncertainty 0.5 max 100.96
```
**Right:** the report within seconds, as the drift ticket asks of "ordinary quadratic and cubic fits
on billions of points". The formula doesn't use speed, so the nearest point is the same as with
speed held at 50, and that run takes 0.01 s.

**What it did:** it printed nothing for 437 s. The report then ended with the right point,
`force 16.00, speed 50.0, moisture 1.5, lubricant 1.100`. With a step of 1 for speed it takes 39 s,
and with `drift 0.1` for speed, 30 s.

It also happens when the formula uses all four settings. This took 124 s to give force 16.00, speed
24.25, moisture 2.5, lubricant 1.100. Holding speed at each of its 241 values in turn gives the same
point, in 0.3 s for all of those runs.
```
setting force from 8 to 24 step 0.02 prefer 16 drift 4.28
setting speed from 20 to 80 step 0.25 prefer 50
setting moisture from 1 to 4 step 0.5 prefer 2.5 drift 1
setting lubricant from 0.2 to 2 step 0.001 prefer 1.1 drift 0.569
test hardness formula 100 - (force-16)/8 + 0.79*(speed-50)/30 - 5*(moisture-2.5)/1.5
  - 8*((force-16)/8)^2 - 19*((moisture-2.5)/1.5)^2 - 17*((lubricant-1.1)/0.9)^2
  + 7*(force-16)/8*(lubricant-1.1)/0.9 - 0.29*(speed-50)/30*(moisture-2.5)/1.5
  - 0.76*(speed-50)/30*(lubricant-1.1)/0.9
  uncertainty 0.5 max 99.86
```
Of 15,000 single quadratics with such a peak, and a drift of up to 38% of the span on two or more
settings, 49 took over 10 s. One of those took 33 s on only 218 million points, to say that no set
point is safe. One cubic was still running when I stopped it after 280 s.

The peak could be called a ridge along speed, but README.md gives a ridge "a minute or two" at
worst, and these are ordinary fits. Unlike the last review's bug, they take little memory, so try
any cure on both.

### Gaps for the owner to decide
1. **The nearest safe set point ignores `places`, and preferring it can give a card with `none`.**
   In examples/study.plan, give the settings drifts of 1, 2, 0.1 and 0.05, places of 1, 0, 1 and 2,
   and prefer 15, 68, 1.2 and 1.9. The nearest is force 15.02, speed 65.25, moisture 2.1750,
   lubricant 1.59, which the panel can't take. Prefer it, as README.md says, and moisture's row on
   the card is `none`. Of 379 nearest points from that study, 310 couldn't be keyed in, and 30 led
   to `none`. The ticket says that only the card is new. Should the report also name the nearest
   safe point that the panel takes?
2. **On a very fine axis, the search can go from instant to over 9 minutes.** Take force `from 8 to
   24 step 1e-7 prefer 15 drift 5`, speed `from 40 to 50 step 10 prefer 40`, two held settings, and
   `formula (force-11)^2 uncertainty 0 min 1e-14`. I stopped it after 560 s. With `step 1e-6` and
   `min 1e-12`, it takes under 0.01 s. The limits allow it, but no press needs such a step, so I
   don't count it as a bug.

## 2027-01-07, after the operator's card
I found one bug, which is a slow search, and no wrong answer or panic. Times are on four cores.

### What I tried
- About 7,400 small plans, with drift, `places`, ties and degrees up to 7. Every line of each report
  matched a separate program in exact fractions, including the card and the box that grows.
- About 20,000 plans of up to ten billion points, for panics and time. For 1,900 of them I bisected
  the drift to where the last safe set point goes. Some 2,000 nearest points each got a range once
  they were preferred. test/kernels.py passed on 800 plans.
- Odd values of `places` and `drift`, negative, huge and tiny values on the card, keywords as names,
  and formulas in other programs' notation. Each was read rightly, or refused with its place.
- The example cut at every byte, given twice, in UTF-16 and through a link. A folder, a full disk, a
  closed output, and the report piped back in.

### Bug: a plain quadratic takes 85 s and 1.2 GB to get its nearest safe set point
```
setting moisture from 1 to 3 step 1 prefer 3
setting speed from 20 to 80 step 0.002 prefer 59.5 drift 18.7
setting force from 8 to 24 step 0.0002 prefer 10.3 drift 5
setting lubricant from 0.9 to 0.9 step 0.1 prefer 0.9
test crumbling formula 0.0532*(moisture-2) + 0.34*(speed-50)/30 - 0.394*(force-16)/8
  + 0.144*(moisture-2)^2 + 0.548*(moisture-2)*(force-16)/8 + 0.458*(speed-50)/30*(force-16)/8
  uncertainty 0 max 0.52
test hardness formula 0.356*(speed-50)/30 + 1.15*(force-16)/8 uncertainty 0 min -0.77 max 1.23
```
**Right:** the report within seconds. The drift ticket says that "ordinary quadratic and cubic fits
on billions of points must get this answer within seconds", and README.md says up to about 3 s. This
is none of the slow kinds that README.md lists. With moisture held at 1, 2 or 3, which between them
cover the same 7.2 billion points, each run takes 0.02 s.

**What it did:** it printed nothing for 85 s, and used 1.2 GB. The report then ended with
`Nearest safe set point: moisture 3, speed 38.758, force 18.1154, lubricant 0.9`, which agrees with
those three runs.

With steps of 0.01 for speed and 0.001 for force, it takes 3 s on only 288 million points. Letting
lubricant, which no formula uses, also run from 0.2 to 2 makes that 16 s. With a step of 0.1 for
moisture in place of that, it takes 0.03 s. It's rare: one of the 1,900 bisected plans led to it.

### Gaps for the owner to decide
1. **The card can allow a value that fails a test,** since formulas are only evaluated on the grid.
   Take `setting force "kN" from 10 to 20 step 2.5 prefer 15 places 0`, three held settings, and
   `test dissolving "min" formula 14 - 0.8*(force - 13.75)^2 uncertainty 0 max 13`. The card says 10
   to 20, but 13 and 14 give 13.55 and 13.95 min. A card's own ends can fail in the same way. It
   takes a curved formula, and a panel value that isn't a grid point. Should the card warn of that?
2. **A card with `none` on it has exit code 0,** and no word on what to do. Lubricant held at 0.9
   with `places 0` gives one. This is open question 2 in NOTES.md.
3. **A file that's cut inside a limit's digits gets a range, with no warning.** The example cut
   after `min 8`, of `min 80`, recommends the whole grid, of which 72% fails the full plan. You
   settled that a plan has no closing word, but NOTES.md now speaks only of a cut after a limit.
4. **Some slow plans take longer than README.md says.** You settled that a slow plan runs on.
   - With four settings from 0 to 315 in steps of 1, each with `prefer 100 drift 2`, the ridge
     `(a+b-c-d)^2` with `max 63` took 283 s, against "a minute or two". Written as `a+b-c-d` with
     `min -7 max 7`, the same rule takes 0.06 s.
   - A flat limit with 320, 310, 330 and 290 steps took 5 s, against "under a second" for round
     numbers of steps.
   - The tests of examples/study.plan take 0.5 s when they're given 36 times, and 37 s when they're
     given 37 times, which is over 256 limits. That isn't among README.md's slow kinds.
