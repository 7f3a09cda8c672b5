#!/bin/sh
# Runs the built program, $PROGRAM, on a final study of 8.4 billion points. The expected report came
# from an earlier version, which evaluated every point and grew the range a step at a time.
set -eu

examples=$(dirname "$0")/../examples
"$PROGRAM" "$examples/study.plan" | diff "$examples/study.report" -
