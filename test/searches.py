#!/usr/bin/env python3
"""Runs the built program, $PROGRAM, on billions of points that are easy to search badly.

A run is stopped after 60 seconds, since a bad search takes minutes. An argument says how many plans
of each kind to draw. Try a few thousand, with the faster program from `stet build`.
"""
import itertools
import os
import random
import re
import subprocess
import sys
from pathlib import Path

SHAPES = [[300, 300, 300, 300], [1600, 600, 900, 6], [3200, 240, 180, 30], [8000, 1200, 36, 6]]


def report(plan):
    command = [os.environ["PROGRAM"], "-"]
    run = subprocess.run(command, input=plan, capture_output=True, text=True, timeout=60)
    assert run.returncode == int("Operating range" not in run.stdout), run.stderr
    return run.stdout


def any_settings(rng, spans):
    """Returns their text, and those that vary in units from -1 to 1. Most have a large drift."""
    text = ""
    for name, span in zip("abcd", spans):
        preferred = rng.choice([span // 2, rng.randint(0, span)])
        drift = int(span * rng.uniform(0.1, 0.4)) * (rng.random() < 0.75)
        text += f"setting {name} from 0 to {span / 5} step 0.2 prefer {preferred / 5}"
        text += f" drift {drift / 5} places {rng.choice([0, 1])}\n"
    return text, [f"({name} / {span / 10} - 1)" for name, span in zip("abcd", spans) if span]


def any_terms(rng, units, degree, size):
    products = itertools.combinations_with_replacement(units, degree)
    return " + ".join(f"{rng.gauss(0, size):.3f} * {' * '.join(product)}" for product in products)


def any_peak(rng):
    """A quadratic or a cubic whose peak, which may be long and thin, is just over its limit."""
    settings, units = any_settings(rng, rng.sample(rng.choice(SHAPES), 4))
    offsets = [f"({unit} + {rng.uniform(-0.4, 0.4):.2f})" for unit in units]
    formula = rng.choice(["100", f"100 + {any_terms(rng, offsets, 3, 0.05)}"])
    for flatness in [0, 2, 3, 3]:
        curvature = 8 / 10 ** rng.uniform(0, flatness)
        formula += f" - {curvature:.3f} * ({any_terms(rng, offsets, 1, 1)})^2"
    limit = 100 - 10 ** rng.uniform(-2.5, 0)
    return f"{settings}test t formula {formula} uncertainty 0 max {limit:.3f}\n"


def any_levels(rng):
    """Two fits, and a setting at a few levels, each of which tilts one fit a different way."""
    spans = [rng.choice([1, 2, 4])] + rng.choice([[1600, 1200, 900], [60000, 30000, 0]])
    settings, (level, *others) = any_settings(rng, spans)
    tilted = f"{any_terms(rng, others, 1, 0.4)} + {level} * ({any_terms(rng, others, 1, 0.6)})"
    curved = f"{tilted} + {any_terms(rng, others, 2, 0.1)}"
    return (
        f"{settings}test t formula {curved} uncertainty 0 max {rng.uniform(0, 1):.2f}\n"
        f"test u formula {any_terms(rng, others, 1, 0.6)} uncertainty 0 min -1 max 1\n"
    )


def check_drawn(any_plan, count):
    """Also checks that each set point that's named gets a range, once it's preferred."""
    for seed in range(count):
        plan = any_plan(random.Random(seed))
        try:
            for point in re.findall(r"^Nearest .*: (.*)", report(plan), re.M):
                values = iter(re.findall(r"[\d.]+", point))
                moved = re.sub(r"prefer \S+", lambda _: f"prefer {next(values)}", plan)
                assert "Operating range" in report(moved)
        except Exception:
            print(f"{any_plan.__name__} failed at seed {seed}, with this plan:\n{plan}")
            raise


for path in sorted((Path(__file__).parent / "searches").glob("*.plan")):
    assert report(path.read_text()) == path.with_suffix(".report").read_text(), path.name

count = int(sys.argv[1]) if sys.argv[1:] else 25
check_drawn(any_peak, count)
check_drawn(any_levels, count)
