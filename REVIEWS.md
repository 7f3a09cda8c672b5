# Reviews

## 2027-01-07, after the operator's card
I found one bug, which is a slow search, and no wrong answer or panic. Times are on four cores.

### What I tried
- About 7,400 small plans, with drift, `places`, ties and degrees up to 7. Every line of each report
  matched a separate program in exact fractions, including the card and the box that grows.
- About 20,000 plans of up to ten billion points, for panics and time. For 1,900 of them I bisected
  the drift to where the last safe set point goes. Some 2,000 nearest points each got a range once
  they were preferred. test/kernels.py passed on 800 plans.
- Odd values of `places` and `drift`, negative, huge and tiny values on the card, keywords as names,
  and formulas in other programs' notation. Each was read rightly, or refused with its place.
- The example cut at every byte, given twice, in UTF-16 and through a link. A folder, a full disk, a
  closed output, and the report piped back in.

### Bug: a plain quadratic takes 85 s and 1.2 GB to get its nearest safe set point
```
setting moisture from 1 to 3 step 1 prefer 3
setting speed from 20 to 80 step 0.002 prefer 59.5 drift 18.7
setting force from 8 to 24 step 0.0002 prefer 10.3 drift 5
setting lubricant from 0.9 to 0.9 step 0.1 prefer 0.9
test crumbling formula 0.0532*(moisture-2) + 0.34*(speed-50)/30 - 0.394*(force-16)/8
  + 0.144*(moisture-2)^2 + 0.548*(moisture-2)*(force-16)/8 + 0.458*(speed-50)/30*(force-16)/8
  uncertainty 0 max 0.52
test hardness formula 0.356*(speed-50)/30 + 1.15*(force-16)/8 uncertainty 0 min -0.77 max 1.23
```
**Right:** the report within seconds. The drift ticket says that "ordinary quadratic and cubic fits
on billions of points must get this answer within seconds", and README.md says up to about 3 s. This
is none of the slow kinds that README.md lists. With moisture held at 1, 2 or 3, which between them
cover the same 7.2 billion points, each run takes 0.02 s.

**What it did:** it printed nothing for 85 s, and used 1.2 GB. The report then ended with
`Nearest safe set point: moisture 3, speed 38.758, force 18.1154, lubricant 0.9`, which agrees with
those three runs.

With steps of 0.01 for speed and 0.001 for force, it takes 3 s on only 288 million points. Letting
lubricant, which no formula uses, also run from 0.2 to 2 makes that 16 s. With a step of 0.1 for
moisture in place of that, it takes 0.03 s. It's rare: one of the 1,900 bisected plans led to it.

### Gaps for the owner to decide
1. **The card can allow a value that fails a test,** since formulas are only evaluated on the grid.
   Take `setting force "kN" from 10 to 20 step 2.5 prefer 15 places 0`, three held settings, and
   `test dissolving "min" formula 14 - 0.8*(force - 13.75)^2 uncertainty 0 max 13`. The card says 10
   to 20, but 13 and 14 give 13.55 and 13.95 min. A card's own ends can fail in the same way. It
   takes a curved formula, and a panel value that isn't a grid point. Should the card warn of that?
2. **A card with `none` on it has exit code 0,** and no word on what to do. Lubricant held at 0.9
   with `places 0` gives one. This is open question 2 in NOTES.md.
3. **A file that's cut inside a limit's digits gets a range, with no warning.** The example cut
   after `min 8`, of `min 80`, recommends the whole grid, of which 72% fails the full plan. You
   settled that a plan has no closing word, but NOTES.md now speaks only of a cut after a limit.
4. **Some slow plans take longer than README.md says.** You settled that a slow plan runs on.
   - With four settings from 0 to 315 in steps of 1, each with `prefer 100 drift 2`, the ridge
     `(a+b-c-d)^2` with `max 63` took 283 s, against "a minute or two". Written as `a+b-c-d` with
     `min -7 max 7`, the same rule takes 0.06 s.
   - A flat limit with 320, 310, 330 and 290 steps took 5 s, against "under a second" for round
     numbers of steps.
   - The tests of examples/study.plan take 0.5 s when they're given 36 times, and 37 s when they're
     given 37 times, which is over 256 limits. That isn't among README.md's slow kinds.
