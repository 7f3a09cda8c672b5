#!/usr/bin/env python3
"""Runs the built program on examples/paracetamol.plan, with drift."""
import re

from program import ROOT, report_for, with_drift, with_preferred

FAR_OFF = """\
Grid: 161 x 61 x 61 x 36 = 21,566,916 points
  passing                    6,077,591  28.2%
  failing                   15,489,325  71.8%
    hardness under 80 N      7,630,242  35.4%
    hardness over 130 N        612,835   2.8%
    crumbling over 0.8 %     7,830,792  36.3%
    dissolving over 13 min   8,852,070  41.0%

No operating range: the preferred point fails
  force 12.0, speed 70, moisture 1.50, lubricant 1.60
  hardness under 80 N: 63.13 +/- 4 N
  crumbling over 0.8 %: 1.0688 +/- 0.06 %

Nearest safe set point: force 17.8, speed 69, moisture 1.85, lubricant 1.15
"""

plan = (ROOT / "examples/paracetamol.plan").read_text()

far_off = with_drift(with_preferred(plan, [12, 70, 1.5, 1.6]), [1.5, 2, 0.2, 0.05])
assert report_for(far_off, timeout=20) == FAR_OFF

wide = report_for(with_drift(plan, [2.5, 0, 0, 0]), timeout=20)
force = re.search(r"^  force +(\S+) +15.0 +(\S+)", wide, re.M)
assert float(force[1]) <= 12.5 and float(force[2]) >= 17.5
