#!/usr/bin/env python3
"""Checks the built program, $PROGRAM, against Python's exact fractions, on generated plans.

Python evaluates each formula's own text at each grid point, so this shares nothing with the
program: not its parser, its algebra, its way of growing a box or its search for a safe point.
"""
import itertools
import math
import os
import random
import re
import subprocess
from collections import Counter
from decimal import Decimal, getcontext
from fractions import Fraction
from functools import cache

NAMES = ["force", "speed", "moisture", "lubricant"]
WARNING = "Warning: the card allows unchecked values between grid points"
getcontext().prec = 200


def any_values(rng, count):
    start = Decimal(rng.randint(-50, 200)).scaleb(-1)
    step = Decimal(rng.choice(["0.1", "0.05", "0.25", "1", "3"]))
    return [start + index * step for index in range(count)], step


def any_drift(rng, count):
    """Returns a number of steps, which needn't be whole."""
    return Decimal(rng.choice([0, rng.randint(0, min(2 * count - 1, 60))])) / 10


def any_formula(rng):
    digits = rng.choice([2, 17])
    terms = []
    for _ in range(rng.randint(1, 6)):
        factors = [str(Decimal(rng.randint(-10**digits, 10**digits)).scaleb(-digits))]
        for name in rng.choices(NAMES, k=rng.randint(0, 3)):
            factors.append(rng.choice([name, name, f"{name}^2", f"(({name} - 2.5) / 8)^3"]))
        terms.append(" * ".join(factors))
    return "\n  + ".join(terms)


def predict(formula, grid):
    source = re.sub(r"[\d.]+(E[-+]?\d+)?", r"number('\g<0>')", formula).replace("^", "**")
    function = eval(f"lambda {', '.join(NAMES)}: ({source})", {"number": cache(Fraction)})
    return {point: function(*map(Fraction, point)) for point in grid}


def as_decimal(fraction):
    return Decimal(fraction.numerator) / fraction.denominator


def any_plan(rng, has_drift):
    """Returns a plan's text, axes, preferred point, drift in steps and the misses of each limit."""
    counts = rng.choice([[5, 6, 7, 4], [1, 2, 17, 66], [1, 1, 1, 200], [3, 3, 9, 20]])
    rng.shuffle(counts)
    text, axes, preferred, drift, misses = "", [], (), [], {}
    for name, count in zip(NAMES, counts):
        values, step = any_values(rng, count)
        axes.append(values)
        preferred += (rng.choice(values),)
        text += f"setting {name} from {values[0]} to {values[-1]} step {step} prefer {preferred[-1]}\n"
        steps = any_drift(rng, count) if has_drift else 0
        drift.append(math.ceil(steps))
        text += f"  drift {steps * step}\n" if has_drift else ""

    for test in ["hardness", "crumbling", "dissolving"]:
        formula, uncertainty = any_formula(rng), Fraction(rng.randint(0, 30), 10)
        predicted = predict(formula, itertools.product(*axes))

        # Each limit ties with some point, or misses it by far less than a float can show.
        ranked = sorted(predicted.values())
        tail = len(ranked) // 6
        low = ranked[rng.randint(0, tail)] - uncertainty
        high = ranked[-1 - rng.randint(0, tail)] + uncertainty
        if high > low:
            low += rng.choice([0, 0, Fraction(1, 10**60)])
        text += f"test {test} formula {formula} uncertainty {as_decimal(uncertainty)}\n"
        text += f"  min {as_decimal(low)} max {as_decimal(high)}\n"
        misses[test, "under"] = {p for p, value in predicted.items() if value - uncertainty < low}
        misses[test, "over"] = {p for p, value in predicted.items() if value + uncertainty > high}

    return text, axes, preferred, drift, misses


def count_after(label, report):
    return int(re.search(rf"^ +{label} +([\d,]+) ", report, re.M)[1].replace(",", ""))


def point_of(text):
    return tuple(Decimal(part.split()[1]) for part in text.split(", "))


def reach_of(point, axes, drift):
    """Returns the grid points within drift, and each side and edge where it leaves the grid."""
    ranges, overruns = [], []
    for name, values, value, steps in zip(NAMES, axes, point, drift):
        at = values.index(value)
        ranges.append(values[max(at - steps, 0):at + steps + 1])
        overruns += [(name, "below", values[0])] * (at - steps < 0)
        overruns += [(name, "above", values[-1])] * (at + steps >= len(values))
    return set(itertools.product(*ranges)), overruns


def check_set_points(report, axes, drift, safe):
    assert ("Safe set points:" in report) == any(drift)
    if not any(drift):
        return

    rows = re.findall(r"^  \w+ +(-?[\d.]+) +(\S+) +(\S+)$", report, re.M)
    rows = [list(map(Decimal, row)) for row in rows]
    assert len(rows) == 8
    ranges = []
    for values, steps, (first, _, last), (low, high, amount) in zip(axes, drift, rows, rows[4:]):
        assert amount == values[steps] - values[0]
        assert (low, high) == (first + amount, last - amount)
        ranges.append([value for value in values if low <= value <= high])
    assert all(ranges) and safe.issuperset(itertools.product(*ranges))


def check_unsafe(report, axes, preferred, drift, misses):
    reach, overruns = reach_of(preferred, axes, drift)
    sides = re.findall(r"^  (\w+) (below|above) (\S+): the grid ends$", report, re.M)
    assert [(name, word, Decimal(edge)) for name, word, edge in sides] == overruns

    missed = {limit: reach & points for limit, points in misses.items() if reach & points}
    pattern = r"^  (\w+) (under|over) \S+: (\S+) of (\S+) points within drift\n +such as (.*):"
    details = re.findall(pattern, report, re.M)
    assert [detail[:2] for detail in details] == list(missed)
    for (_, _, count, total, example), points in zip(details, missed.values()):
        assert (count, total) == (f"{len(points):,}", f"{len(reach):,}")
        assert point_of(example) in points


def nearest_of(points, axes, preferred):
    def distance(point):
        moves = zip(point, preferred, axes)
        return sum(Fraction(abs(a - b)) / Fraction(v[-1] - v[0]) for a, b, v in moves if a != b)

    return min(points, key=lambda point: (distance(point), point))


def check_nearest(report, axes, preferred, safe):
    blank, last = report.splitlines()[-2:]
    assert blank == ""
    if safe:
        label, point = last.split(": ")
        assert label == "Nearest safe set point"
        assert point_of(point) == nearest_of(safe, axes, preferred)
    else:
        assert last == "No set point is safe"


def check_box(report, axes, preferred, misses):
    box = []
    for name, values, wanted in zip(NAMES, axes, preferred):
        row = re.search(rf"^  {name} +(\S+) +(\S+) +(\S+)$", report, re.M)
        low, middle, high = map(Decimal, row.groups())
        assert low in values and high in values and low <= middle == wanted <= high
        box.append([value for value in values if low <= value <= high])

    for points in misses.values():
        assert points.isdisjoint(itertools.product(*box))

    for axis, name in enumerate(NAMES):
        for word, edge, step in [("below", box[axis][0], -1), ("above", box[axis][-1], 1)]:
            side = re.search(rf"^  {name} {word} (\S+): (.*)\n((?:    .*\n)*)", report, re.M)
            assert Decimal(side[1]) == edge
            beyond = axes[axis].index(edge) + step
            if not 0 <= beyond < len(axes[axis]):
                assert side[2] == "the grid ends"
                continue

            layer = set(itertools.product(*box[:axis], [axes[axis][beyond]], *box[axis + 1:]))
            blocking = {limit: layer & points for limit, points in misses.items() if layer & points}
            assert blocking, f"{name} could go further {word}"
            assert re.findall(r"(\w+) (under|over)", side[2]) == list(blocking)
            details = re.findall(r"fails at (\S+) of .*\n +such as (.*):", side[3])
            assert len(details) == len(blocking)
            for (count, example), points in zip(details, blocking.values()):
                assert int(count.replace(",", "")) == len(points)
                assert point_of(example) in points


def run_plan(text):
    return subprocess.run([os.environ["PROGRAM"], "-"], input=text, capture_output=True, text=True)


def card_row(name, low, high, places):
    """`low` and `high` are the setting's first and last safe values, as the report prints them."""
    if places is None:
        return [name, low, high]

    first, last = math.ceil(Fraction(low) * 10**places), math.floor(Fraction(high) * 10**places)
    if first > last:
        return [name, "none", "none"]
    return [name] + [f"{Decimal(digits).scaleb(-places):f}" for digits in (first, last)]


def allowed_by(first, last):
    """Yields each value from a row's first to its last, at the places that it's printed with."""
    if first != "none":
        values = itertools.count(Decimal(first), Decimal(10) ** Decimal(first).as_tuple().exponent)
        yield from itertools.takewhile(lambda value: value <= Decimal(last), values)


def check_warning(warning, rows, axes, safe):
    unchecked = [
        name for (name, *ends), values in zip(rows, axes)
        if any(value not in values for value in allowed_by(*ends))
    ]
    assert warning == (f"{WARNING}: {', '.join(unchecked)}\n" if unchecked else "")
    if not warning:
        assert safe.issuperset(itertools.product(*(allowed_by(*ends) for _, *ends in rows)))


def check_card(added, rest, panel, axes, safe):
    before, _, card = added.partition("\nOperator's card:\n")
    assert before == ""
    rows = re.findall(r"^  \w+ +(-?[\d.]+) +(\S+) +(\S+)$", rest, re.M)
    ends = [row[:2] for row in rows[4:]] or [row[::2] for row in rows]
    expected = [card_row(name, *pair, places) for name, pair, places in zip(NAMES, ends, panel)]
    table, _, warning = card.partition("\n\n")
    assert [line.split() for line in table.splitlines()[1:]] == expected
    check_warning(warning, expected, axes, safe)


def check_panel_point(added, text, panel, axes, preferred, safe):
    def is_taken(point):
        pairs = zip(point, panel)
        return all(places is None or value == round(value, places) for value, places in pairs)

    taken = list(filter(is_taken, safe))
    if not taken:
        assert added == "The panel takes no safe set point\n"
        return

    named = re.fullmatch(r"Nearest that the panel takes: (.*)\n", added)
    assert named and point_of(named[1]) == nearest_of(taken, axes, preferred)

    # Once it's preferred, each of its values is on the card, and has that row's places.
    values = iter(point_of(named[1]))
    report = run_plan(re.sub(r"prefer \S+", lambda _: f"prefer {next(values)}", text)).stdout
    rows = report.partition("\nOperator's card:\n")[2].splitlines()[1:5]
    for value, (_, *ends) in zip(point_of(named[1]), map(str.split, rows), strict=True):
        assert "none" not in ends
        assert Decimal(ends[0]) <= value <= Decimal(ends[1])
        assert value.same_quantum(Decimal(ends[0]))


def check_places(text, plain, axes, preferred, safe):
    """Gives some settings `places`. `plain` is the run without them, which has been checked."""
    rng = random.Random(text)
    panel = [rng.choice([None, 0, 0, 1, 1, rng.randint(2, 6)]) for _ in NAMES]
    endings = ("" if places is None else f"  places {places}\n" for places in panel)
    text = re.sub(r"prefer .*\n(  drift .*\n)?", lambda end: end[0] + next(endings), text)
    run = run_plan(text)
    assert run.returncode == plain.returncode and run.stdout.startswith(plain.stdout)

    added = run.stdout.removeprefix(plain.stdout)
    if panel == [None] * 4 or not safe:
        assert added == ""
    elif preferred in safe:
        check_card(added, plain.stdout, panel, axes, safe)
    else:
        check_panel_point(added, text, panel, axes, preferred, safe)


def check(text, axes, preferred, drift, misses):
    """Returns which kind of report the plan gets."""
    run = run_plan(text)
    failing = set().union(*misses.values())
    reaches = {point: reach_of(point, axes, drift) for point in itertools.product(*axes)}
    safe = {p for p, (reach, ends) in reaches.items() if not ends and failing.isdisjoint(reach)}
    assert run.returncode == int(preferred not in safe), run.stderr
    assert count_after("failing", run.stdout) == len(failing)
    assert count_after("passing", run.stdout) == math.prod(map(len, axes)) - len(failing)
    for (test, word), points in misses.items():
        assert count_after(rf"{test} {word} \S+", run.stdout) == len(points)

    check_places(text, run, axes, preferred, safe)
    if preferred in safe:
        check_box(run.stdout, axes, preferred, misses)
        check_set_points(run.stdout, axes, drift, safe)
        assert "Nearest" not in run.stdout
        return "range"

    assert "Operating range" not in run.stdout
    check_nearest(run.stdout, axes, preferred, safe)
    if preferred in failing:
        reasons = re.findall(r"^  (\w+) (under|over) \S+:", run.stdout, re.M)
        assert reasons == [limit for limit, points in misses.items() if preferred in points]
        assert "drift" not in run.stdout
        return "fails"

    check_unsafe(run.stdout, axes, preferred, drift, misses)
    return "unsafe" if safe else "none safe"


def outcomes_of(seeds, has_drift):
    outcomes = []
    for seed in seeds:
        plan = any_plan(random.Random(seed), has_drift)
        try:
            outcomes.append(check(*plan))
        except Exception:
            print(f"seed {seed} failed, with this plan:\n{plan[0]}")
            raise
    return Counter(outcomes)


def main():
    still = outcomes_of(range(60), has_drift=False)
    assert still["range"] >= 20 and still["fails"] >= 5, "the plans lack variety"
    drifting = outcomes_of(range(60, 140), has_drift=True)
    assert len(drifting) == 4 and min(drifting.values()) >= 3, f"the plans lack variety: {drifting}"


main()
