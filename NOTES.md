# Notes

## Open questions
None.

## Rules that must always hold
1. Every grid point inside the operating range passes every test, with its uncertainty included.
2. No side of the range can move outward another step without failing or leaving the grid. The
   limits that are said to block a side are just those that are missed one step beyond it.
3. The passing and failing counts add up exactly to the grid's size.
4. Rounding never decides a test. A point passes or fails as it would by hand, in exact arithmetic.
5. I get a range just when my preferred point is safe, and it holds that point and every point
   within drift of it. Otherwise I'm told why there's none.
6. From any set point that's called safe, in the table, on the card or as the nearest, my stated
   drifts never reach a grid point that fails, and never leave the grid. If the card has no warning,
   every choice of values that it allows is a safe set point.
7. The card never shows more decimal places for a setting than its panel takes.
8. No safe set point is nearer than the one I'm given, and I'm told that there's none only when
   that's so. The same goes for the point that's named for the panel, among the safe ones that can
   be keyed in, and preferring that point gives a card without `none`.
9. A mistake in my file is refused with its place, and is never guessed at.

## Other rules
- A drift may be larger than its setting's span, or be given for a setting that's held fixed, and
  then no set point is safe.
- The range starts as the points within drift of the preferred one. It grows a step at a time, on
  the side that the step would leave nearest to the drift's edge, as a share of the setting's span
  on the grid. Of sides that tie, the earlier setting goes first, and down before up. So it favors
  the tightest side, and needn't have the largest volume.
- If the preferred point fails, nothing is printed about its drift. If it passes but isn't safe, the
  sides where the drift leaves the grid come first, and then the limits that are missed within
  drift, counting only points on the grid.
- The counts' shares are rounded to the nearest tenth, so one may print as 100.0% when some points
  fail.
- A point that misses several limits counts once as failing, and once beside each of those limits.
- A prediction is printed with two more places than its limit or uncertainty has, and is rounded
  toward failing.
- A step has to be above 0, a drift or an uncertainty can't be negative, and a minimum can't be
  above its maximum. Names are ASCII letters, digits and underscores, don't start with a digit, and
  all differ.
- `places` goes by its number's value, so `places 2.0` is `places 2`.
- A plan has no closing word, so a file that's cut short after a limit is read as a smaller plan.
  One that's cut inside a limit's digits, as `min 8` for `min 80`, is read with that shorter number.
- A line, and so a comment, ends at LF, CR LF or CR. A character that only some editors show as a
  new line, such as a form feed or U+2028, is refused, even in a comment.
- A slow plan isn't refused. The program works on until it has the exact answer.
- The spec gives no limits. These keep a slip of the keyboard from exhausting the machine, and a
  plan that's beyond one is refused: 10,000,000,000 grid points, a degree or a power of 20, 200
  levels of nesting, 5,000 digits in a number, an exponent of 400 either way, and 16,384 bits in a
  product.
