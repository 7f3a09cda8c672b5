# Notes

## Open questions
- **What is an uncertainty?** It's taken to be one fixed amount for each test, plus or minus, in the
  test's own unit. A percentage, or one that grows toward the grid's edges, can't be written.
- **What is "roomy"?** It's taken to be room to drift from the preferred point, with the tightest
  side mattering most. Room is measured as a share of each setting's span on the grid. The box
  needn't have the largest volume.
- **Is a result that lands exactly on its limit a pass?** It's taken to be one.
- **Does the formula have to be evaluated at each point?** The spec says that it's evaluated with
  SIMD over a dense grid. That's taken to mean that every point is decided exactly, and none is
  sampled or estimated. Vector code evaluates the points that are near a limit, and the rest follow
  from those or from bounds.
- **Should a plan say where it ends?** It doesn't have to. So a file that's cut short after a limit,
  or inside one's digits, is read as a smaller plan and may get a wider range. The only sign is the
  report's list of limits. A closing word would catch that, but every plan would need it.
- **Should a plan that takes minutes be refused?** It isn't: the program works on until it has the
  exact answer. README.md says which plans are that slow.
- **May a share be printed as 100.0% when some points fail?** It is, since shares are rounded to the
  nearest tenth. The counts beside them are exact.

## Rules that must always hold
1. Every grid point inside the recommended box passes every test, with its uncertainty included.
2. No side of the box can move outward another step without failing or leaving the grid.
3. The passing and failing counts add up exactly to the grid's size.
4. Rounding never decides a test. A point passes or fails as it would by hand, in exact arithmetic.
5. The box holds my preferred point. If that point fails, I'm told so, and get no box.
6. The tests that are said to block a side are just those that fail one step beyond it.
7. A mistake in my file is refused with its place, and is never guessed at.

## Other rules
- The box grows a step at a time, on the side that the step would leave nearest to the preferred
  point. Of sides that tie, the earlier setting goes first, and down before up.
- If the preferred point fails, the counts and the limits that it misses are printed. No other point
  is tried in its place.
- A point that misses several limits counts once as failing, and once beside each of those limits.
- If the counts fail the program's own checks, it stops, and prints no part of the report.
- A prediction is printed with two more places than its limit or uncertainty has, and is rounded
  toward failing.
- A step has to be above 0, an uncertainty can't be negative, and a minimum can't be above its
  maximum. Names are ASCII letters, digits and underscores, don't start with a digit, and all
  differ.
- A line, and so a comment, ends at LF, CR LF or CR. A character that only some editors show as a
  new line, such as a form feed or U+2028, is refused, even in a comment.
- The spec gives no limits. These keep a slip of the keyboard from exhausting the machine, and a
  plan that's beyond one is refused: 10,000,000,000 grid points, a degree or a power of 20, 200
  levels of nesting, 5,000 digits in a number, an exponent of 400 either way, and 16,384 bits in a
  product.
