#!/bin/sh
# Runs the built program, $PROGRAM, on the largest grid that it takes: ten billion points. It starts
# in an empty folder.
set -eu

# 5,050 pairs of a and b add up to 9.9 or less, and 500,500 pairs of c and d to 9.99 or less. The
# long coefficient makes floats round, so the 10 million points where the second test ties are
# settled exactly.
cat > largest.plan <<'END'
setting a from 0 to 9.9 step 0.1 prefer 2
setting b from 0 to 9.9 step 0.1 prefer 2
setting c from 0 to 9.99 step 0.01 prefer 2
setting d from 0 to 9.99 step 0.01 prefer 2
test first formula a + b uncertainty 0.1 max 10
test second formula (1.00000000000000001 + c) * (c + d - 9.99) uncertainty 1 max 1
END

cat > expected <<'END'
Grid: 100 x 100 x 1,000 x 1,000 = 10,000,000,000 points
  passing          2,527,525,000  25.3%
  failing          7,472,475,000  74.7%
    first over 10  4,950,000,000  49.5%
    second over 1  4,995,000,000  50.0%

Operating range: 638,775,000 points, all passing
  setting  from  preferred    to  unit
  a         0.0        2.0   5.0
  b         0.0        2.0   4.9
  c        0.00       2.00  5.00
  d        0.00       2.00  4.99
END

"$PROGRAM" largest.plan > report
head -n 12 report | diff expected -
