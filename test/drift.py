#!/usr/bin/env python3
"""Runs the built program, $PROGRAM, on the examples with drift, and on fits that are hard.

A run is stopped after 20 seconds. A search that looked at each point along a limit would take
minutes on these grids.
"""
import os
import re
import subprocess
from pathlib import Path

EXAMPLES = Path(__file__).parent.parent / "examples"

FAR_OFF = """\
Grid: 161 x 61 x 61 x 36 = 21,566,916 points
  passing                    6,077,591  28.2%
  failing                   15,489,325  71.8%
    hardness under 80 N      7,630,242  35.4%
    hardness over 130 N        612,835   2.8%
    crumbling over 0.8 %     7,830,792  36.3%
    dissolving over 13 min   8,852,070  41.0%

No operating range: the preferred point fails
  force 12.0, speed 70, moisture 1.50, lubricant 1.60
  hardness under 80 N: 63.13 +/- 4 N
  crumbling over 0.8 %: 1.0688 +/- 0.06 %

Nearest safe set point: force 17.8, speed 69, moisture 1.85, lubricant 1.15
"""


def report(plan, preferred, drift):
    """Returns the report for the plan with these preferred values and drifts put in."""
    endings = (f"prefer {value} drift {amount}" for value, amount in zip(preferred, drift))
    plan = re.sub(r"prefer \S+", lambda _: next(endings), plan)
    command = [os.environ["PROGRAM"], "-"]
    run = subprocess.run(command, input=plan, capture_output=True, text=True, timeout=20)
    assert run.returncode == int("Operating range" not in run.stdout), run.stderr
    return run.stdout


def has_safe_point(plan, preferred, drift):
    """Also checks that the nearest safe set point gets a range, once it's preferred."""
    text = report(plan, preferred, drift)
    assert "Operating range" not in text
    if text.endswith("\n\nNo set point is safe\n"):
        return False

    nearest = re.findall(r" (-?[\d.]+)", text.splitlines()[-1])
    assert "Operating range" in report(plan, nearest, drift)
    return True


def close_in(is_safe, safe, unsafe):
    """Bisects for where the last safe point goes, which is where the search works hardest."""
    assert is_safe(safe) and not is_safe(unsafe)
    for _ in range(12):
        middle = (safe + unsafe) / 2
        safe, unsafe = (middle, unsafe) if is_safe(middle) else (safe, middle)


example = (EXAMPLES / "paracetamol.plan").read_text()
assert report(example, [12, 70, 1.5, 1.6], [1.5, 2, 0.2, 0.05]) == FAR_OFF
wide = report(example, [15, 45, 2.5, 0.9], [2.5, 0, 0, 0])
force = re.search(r"^  force +(\S+) +15.0 +(\S+)", wide, re.M)
assert float(force[1]) <= 12.5 and float(force[2]) >= 17.5

# Four full fits on 8.4 billion points, with a drift of some share of each span.
study = (EXAMPLES / "study.plan").read_text()
spans = [16, 60, 3, 1.8]
for corner in [[8, 20, 1, 0.2], [24, 80, 1, 2]]:
    close_in(lambda share: has_safe_point(study, corner, [share * s for s in spans]), 0.01, 0.45)

# A cubic that's nearly flat, so that its band is nearly as narrow right across ten billion points.
settings = "".join(f"setting {name} from 0 to 315 step 1 prefer 0\n" for name in "abcd")
cubic = "1.007*a + 0.913*b + 1.212*c + 0.831*d + 3.1e-5*a*b - 4.2e-5*c^2 + 3e-5*a*d + 1e-8*a*b*c"
band = f"{settings}test t formula {cubic} uncertainty 0 min 600 max "
close_in(lambda high: has_safe_point(f"{band}{high}", [0] * 4, [2] * 4), 630, 601)
