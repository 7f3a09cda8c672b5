#!/usr/bin/env python3
"""Checks that the plan in README.md gives the reports that are shown there."""
import re

from program import ROOT, report_for

readme = (ROOT / "README.md").read_text()
plan, report, unsafe_ending = re.findall(r"^```\w+\n(.*?)^```$", readme, re.M | re.S)
assert report_for(plan) == report

counts = report.partition("\n\n")[0]
assert report_for(plan.replace("prefer 15", "prefer 14")) == f"{counts}\n\n{unsafe_ending}"
