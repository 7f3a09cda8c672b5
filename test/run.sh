#!/bin/sh
# Runs the built program, $PROGRAM, on a grid of a hundred million points. It starts in an empty
# folder.
set -eu

# Of the 100 x 100 pairs of a and b, 5,050 add up to 9.9 or less, and so do as many pairs of c and d.
cat > large.plan <<'END'
setting a from 0 to 9.9 step 0.1 prefer 2
setting b from 0 to 9.9 step 0.1 prefer 2
setting c from 0 to 9.9 step 0.1 prefer 2
setting d from 0 to 9.9 step 0.1 prefer 2
test first formula a + b uncertainty 0.1 max 10
test second formula (c + d)^2 uncertainty 1.99 max 100
END

"$PROGRAM" large.plan > out
grep -q '^  passing  *25,502,500 ' out
grep -q '^  failing  *74,497,500 ' out
