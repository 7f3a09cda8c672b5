# Notes

## Open questions
None.

## Rules that must always hold
1. Every grid point inside the recommended box passes every test, with its uncertainty included.
2. No side of the box can move outward another step without failing or leaving the grid.
3. The passing and failing counts add up exactly to the grid's size.
4. Rounding never decides a test. A point passes or fails as it would by hand, in exact arithmetic.
5. The box holds my preferred point. If that point fails, I'm told so, and get no box.
6. The tests that are said to block a side are just those that fail one step beyond it.
7. A mistake in my file is refused with its place, and is never guessed at.
8. From any set point that's called safe, in the table, on the card or as the nearest, my stated
   drifts never reach a grid point that fails, and never leave the grid.
9. I get a range just when my preferred point is safe, and it holds every point within drift of it.
10. No safe set point is nearer than the one I'm given, and I'm told that none is safe only when
    that's so.
11. The card never shows more decimal places for a setting than its panel takes.
12. With or without `places`, my report is the same, apart from the card, its warning and the line
    about the set point that the panel takes.
13. If the card has no warning, every choice of values that it allows is a safe set point.
14. The point that's named for the panel is safe and can be keyed in, and no such point is nearer.
    I'm told that there's none only when that's so.
15. Preferring that point gives a card without `none`.

## Other rules
- An uncertainty is one fixed amount for each test, plus or minus, in the test's own unit. A result
  that lands exactly on its limit passes.
- A drift is rounded up to whole steps. It may be larger than its setting's span, or be given for a
  setting that's held fixed, and then no set point is safe.
- The box starts as the points within drift of the preferred one. It grows a step at a time, on the
  side that the step would leave nearest to the drift's edge, as a share of the setting's span on
  the grid. Of sides that tie, the earlier setting goes first, and down before up. So it favors the
  tightest side, and needn't have the largest volume.
- If the preferred point fails, the counts and the limits that it misses are printed, and nothing
  about its drift. If it passes but isn't safe, they're followed by each side where the drift leaves
  the grid, and then each limit that's missed within drift, counting only points on the grid.
- Every report without a range goes on to the nearest safe set point, or says that none is safe.
  Nearest means the smallest sum of the four moves, each as an exact share of its setting's span.
  Ties go to the lowest first setting, then the lowest second, and so on. No range is grown from it.
- The card's `from` is rounded up and its `to` is rounded down, so it has just the values that the
  panel takes from the first safe set point to the last. They needn't be grid points. If there are
  none, both columns say `none`, and the exit code is still 0.
- `places` goes by its number's value, so `places 2.0` is `places 2`.
- The counts don't depend on drift. Their shares are rounded to the nearest tenth, so one may print
  as 100.0% when some points fail.
- A point that misses several limits counts once as failing, and once beside each of those limits.
- If the counts fail the program's own checks, it stops, and prints no part of the report.
- A prediction is printed with two more places than its limit or uncertainty has, and is rounded
  toward failing.
- A step has to be above 0, a drift or an uncertainty can't be negative, and a minimum can't be
  above its maximum. Names are ASCII letters, digits and underscores, don't start with a digit, and
  all differ.
- A plan has no closing word, so a file that's cut short after a limit is read as a smaller plan.
- A slow plan isn't refused. The program works on until it has the exact answer.
- A line, and so a comment, ends at LF, CR LF or CR. A character that only some editors show as a
  new line, such as a form feed or U+2028, is refused, even in a comment.
- The spec gives no limits. These keep a slip of the keyboard from exhausting the machine, and a
  plan that's beyond one is refused: 10,000,000,000 grid points, a degree or a power of 20, 200
  levels of nesting, 5,000 digits in a number, an exponent of 400 either way, and 16,384 bits in a
  product.
