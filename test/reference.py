#!/usr/bin/env python3
"""Checks the built program, $PROGRAM, against Python's exact fractions, on generated plans.

Python evaluates each formula's own text at each grid point, so this shares nothing with the
program: not its parser, its algebra or its way of growing a box.
"""
import itertools
import math
import os
import random
import re
import subprocess
from decimal import Decimal, getcontext
from fractions import Fraction

NAMES = ["force", "speed", "moisture", "lubricant"]
getcontext().prec = 200


def any_values(rng, count):
    start = Decimal(rng.randint(-50, 200)).scaleb(-1)
    step = Decimal(rng.choice(["0.1", "0.05", "0.25", "1", "3"]))
    return [start + index * step for index in range(count)], step


def any_formula(rng):
    digits = rng.choice([2, 17])
    terms = []
    for _ in range(rng.randint(1, 6)):
        factors = [str(Decimal(rng.randint(-10**digits, 10**digits)).scaleb(-digits))]
        for name in rng.choices(NAMES, k=rng.randint(0, 3)):
            factors.append(rng.choice([name, name, f"{name}^2", f"(({name} - 2.5) / 8)^3"]))
        terms.append(" * ".join(factors))
    return "\n  + ".join(terms)


def predict(formula, grid):
    source = re.sub(r"[\d.]+(E[-+]?\d+)?", r"number('\g<0>')", formula).replace("^", "**")
    function = eval(f"lambda {', '.join(NAMES)}: ({source})", {"number": Fraction})
    return {point: function(*map(Fraction, point)) for point in grid}


def as_decimal(fraction):
    return Decimal(fraction.numerator) / fraction.denominator


def any_plan(rng):
    """Returns a plan's text, its axes, its preferred point and the points that miss each limit."""
    counts = rng.choice([[5, 6, 7, 4], [1, 2, 17, 66], [1, 1, 1, 200], [3, 3, 9, 20]])
    rng.shuffle(counts)
    text, axes, preferred, misses = "", [], (), {}
    for name, count in zip(NAMES, counts):
        values, step = any_values(rng, count)
        axes.append(values)
        preferred += (rng.choice(values),)
        text += f"setting {name} from {values[0]} to {values[-1]} step {step} prefer {preferred[-1]}\n"

    for test in ["hardness", "crumbling", "dissolving"]:
        formula, uncertainty = any_formula(rng), Fraction(rng.randint(0, 30), 10)
        predicted = predict(formula, itertools.product(*axes))

        # Each limit ties with some point, or misses it by far less than a float can show.
        ranked = sorted(predicted.values())
        tail = len(ranked) // 6
        low = ranked[rng.randint(0, tail)] - uncertainty
        high = ranked[-1 - rng.randint(0, tail)] + uncertainty
        if high > low:
            low += rng.choice([0, 0, Fraction(1, 10**60)])
        text += f"test {test} formula {formula} uncertainty {as_decimal(uncertainty)}\n"
        text += f"  min {as_decimal(low)} max {as_decimal(high)}\n"
        misses[test, "under"] = {p for p, value in predicted.items() if value - uncertainty < low}
        misses[test, "over"] = {p for p, value in predicted.items() if value + uncertainty > high}

    return text, axes, preferred, misses


def count_after(label, report):
    return int(re.search(rf"^ +{label} +([\d,]+) ", report, re.M)[1].replace(",", ""))


def check_box(report, axes, preferred, misses):
    box = []
    for name, values, wanted in zip(NAMES, axes, preferred):
        row = re.search(rf"^  {name} +(\S+) +(\S+) +(\S+)$", report, re.M)
        low, middle, high = map(Decimal, row.groups())
        assert low in values and high in values and low <= middle == wanted <= high
        box.append([value for value in values if low <= value <= high])

    for points in misses.values():
        assert points.isdisjoint(itertools.product(*box))

    for axis, name in enumerate(NAMES):
        for word, edge, step in [("below", box[axis][0], -1), ("above", box[axis][-1], 1)]:
            side = re.search(rf"^  {name} {word} (\S+): (.*)\n((?:    .*\n)*)", report, re.M)
            assert Decimal(side[1]) == edge
            beyond = axes[axis].index(edge) + step
            if not 0 <= beyond < len(axes[axis]):
                assert side[2] == "the grid ends"
                continue

            layer = set(itertools.product(*box[:axis], [axes[axis][beyond]], *box[axis + 1:]))
            blocking = {limit: layer & points for limit, points in misses.items() if layer & points}
            assert blocking, f"{name} could go further {word}"
            assert re.findall(r"(\w+) (under|over)", side[2]) == list(blocking)
            details = re.findall(r"fails at (\S+) of .*\n +such as (.*):", side[3])
            assert len(details) == len(blocking)
            for (count, example), points in zip(details, blocking.values()):
                assert int(count.replace(",", "")) == len(points)
                assert tuple(Decimal(part.split()[1]) for part in example.split(", ")) in points


def check(text, axes, preferred, misses):
    """Returns whether the plan has a box."""
    run = subprocess.run([os.environ["PROGRAM"], "-"], input=text, capture_output=True, text=True)
    failing = set().union(*misses.values())
    assert run.returncode == int(preferred in failing), run.stderr
    assert count_after("failing", run.stdout) == len(failing)
    assert count_after("passing", run.stdout) == math.prod(map(len, axes)) - len(failing)
    for (test, word), points in misses.items():
        assert count_after(rf"{test} {word} \S+", run.stdout) == len(points)

    if preferred in failing:
        reasons = re.findall(r"^  (\w+) (under|over) \S+:", run.stdout, re.M)
        assert reasons == [limit for limit, points in misses.items() if preferred in points]
        assert "Operating range" not in run.stdout
        return False

    check_box(run.stdout, axes, preferred, misses)
    return True


def main():
    outcomes = []
    for seed in range(60):
        plan = any_plan(random.Random(seed))
        try:
            outcomes.append(check(*plan))
        except Exception:
            print(f"seed {seed} failed, with this plan:\n{plan[0]}")
            raise

    assert outcomes.count(True) >= 20 and outcomes.count(False) >= 5, "the plans lack variety"


main()
