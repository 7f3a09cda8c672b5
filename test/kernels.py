#!/usr/bin/env python3
"""Checks the built program against itself, on grids that are too large for Python.

Quadratics and cubics are counted by where they cross their limits. One more test, of degree 4,
makes the program evaluate every point of each block that a limit may cut through. Every point
passes that test, so the rest of the report has to stay the same.
"""
import itertools
import random

from program import report_for, seeds, shown_on_failure

NAMES = ["force", "speed", "moisture", "lubricant"]
SHAPES = [[800, 24, 20, 18], [150, 50, 40, 33], [2500, 70, 9, 5], [40000, 37, 3, 2]]
# On these, a sum along a whole line is too large for a 32-bit float.
LONG_SHAPES = [[1_600_000, 3, 2, 2], [200_000, 9, 4, 3]]
ALWAYS_MET = "test quartic formula (force + speed + moisture + lubricant)^4 uncertainty 0 min -1e30\n"


def any_test(rng, name, counts):
    """Returns a full fit in centred units, whose limits cut off some of the grid."""
    degree, curvature = rng.choice([2, 3, 3]), rng.choice([0.2, 0.6, 1, 3])
    strengths = [rng.choice([1, 1, 1, 1, 1e-2, 1e-5, 0]) for _ in NAMES]
    digits = rng.choice([1, 6, 6, 17])
    terms = []
    for size in range(1, degree + 1):
        for axes in itertools.combinations_with_replacement(range(4), size):
            coefficient = rng.gauss(0, curvature**size) * min(strengths[axis] for axis in axes)
            terms.append((f"{coefficient:.{digits}g}", axes))

    def value(point):
        total = 0
        for coefficient, axes in terms:
            product = float(coefficient)
            for axis in axes:
                product *= point[axis]
            total += product
        return total

    halves = [count // 2 for count in counts]
    units = [f"(({setting} - {half}) / {half})" for setting, half in zip(NAMES, halves)]
    formula = " + ".join("*".join([text] + [units[axis] for axis in axes]) for text, axes in terms)
    values = sorted(value([rng.uniform(-1, 1) for _ in NAMES]) for _ in range(100))
    low, high = values[rng.randint(0, 25)], values[-1 - rng.randint(0, 25)]
    return f"test {name} formula {formula} uncertainty 0 min {low:.{digits}g} max {high:.{digits}g}\n"


def any_plan(rng, shapes):
    counts = rng.sample(rng.choice(shapes), 4)
    text = ""
    for name, count in zip(NAMES, counts):
        text += f"setting {name} from 0 to {count - 1} step 1 prefer {count // 2}\n"
    return text + "".join(any_test(rng, f"t{index}", counts) for index in range(rng.randint(1, 4)))


def words_of_report(plan):
    return [line.split() for line in report_for(plan).splitlines() if "quartic" not in line]


for seed in seeds(24):
    for shapes in [SHAPES, LONG_SHAPES]:
        plan = any_plan(random.Random(seed), shapes)
        with shown_on_failure(seed, plan):
            assert words_of_report(plan) == words_of_report(plan + ALWAYS_MET)
