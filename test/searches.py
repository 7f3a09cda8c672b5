#!/usr/bin/env python3
"""Runs the built program, $PROGRAM, on billions of points that are easy to search badly.

Each run should take well under a second. It's stopped after 20, since a bad search takes minutes.
"""
import os
import subprocess
from pathlib import Path


def report(plan):
    command = [os.environ["PROGRAM"], "-"]
    run = subprocess.run(command, input=plan, capture_output=True, text=True, timeout=20)
    assert run.returncode == int("Operating range" not in run.stdout), run.stderr
    return run.stdout


for path in sorted((Path(__file__).parent / "searches").glob("*.plan")):
    assert report(path.read_text()) == path.with_suffix(".report").read_text(), path.name
