#!/usr/bin/env python3
"""Checks the built program against Python's exact fractions, on generated plans.

Python evaluates each formula's own text at each grid point, so this shares nothing with the
program: not its parser, its algebra, its way of growing a range or its search for a safe point.
"""
import itertools
import math
import random
import re
from collections import Counter
from dataclasses import dataclass
from decimal import Decimal, getcontext
from fractions import Fraction
from functools import cache, cached_property

from program import check_gets_range, has_range, report_for, shown_on_failure, values_of

NAMES = ["force", "speed", "moisture", "lubricant"]
WARNING = "Warning: the card allows unchecked values between grid points"
getcontext().prec = 200


@dataclass
class Plan:
    """A drawn plan, and what's true of it. A point is a tuple of the settings' values."""

    text: str
    axes: list  # Each setting's values.
    preferred: tuple
    drift: list  # In whole steps.
    misses: dict  # The points that miss each limit, whose key is such as ("hardness", "under").
    panel: list  # Each setting's `places`, or None. `text` leaves these out.

    def text_with_places(self):
        endings = ("" if places is None else f"  places {places}\n" for places in self.panel)
        return re.sub(r"prefer .*\n(  drift .*\n)?", lambda end: end[0] + next(endings), self.text)

    @cached_property
    def failing(self):
        return set().union(*self.misses.values())

    @cached_property
    def safe(self):
        def is_safe(point):
            reach, overruns = self.reach_of(point)
            return not overruns and self.failing.isdisjoint(reach)

        return set(filter(is_safe, itertools.product(*self.axes)))

    def reach_of(self, point):
        """Returns the grid points within drift, and each side and edge where it leaves the grid."""
        ranges, overruns = [], []
        for name, values, value, steps in zip(NAMES, self.axes, point, self.drift):
            at = values.index(value)
            ranges.append(values[max(at - steps, 0):at + steps + 1])
            overruns += [(name, "below", values[0])] * (at - steps < 0)
            overruns += [(name, "above", values[-1])] * (at + steps >= len(values))
        return set(itertools.product(*ranges)), overruns

    def misses_in(self, region):
        """Returns the region's points that miss each limit, for the limits that have any."""
        return {limit: region & points for limit, points in self.misses.items() if region & points}

    def can_key_in(self, point):
        pairs = zip(point, self.panel)
        return all(places is None or value == round(value, places) for value, places in pairs)

    def nearest_of(self, points):
        def distance(point):
            moves = zip(point, self.preferred, self.axes)
            return sum(Fraction(abs(a - b)) / Fraction(v[-1] - v[0]) for a, b, v in moves if a != b)

        return min(points, key=lambda point: (distance(point), point))


def any_values(rng, count):
    start = Decimal(rng.randint(-50, 200)).scaleb(-1)
    step = Decimal(rng.choice(["0.1", "0.05", "0.25", "1", "3"]))
    return [start + index * step for index in range(count)], step


def any_drift(rng, count):
    """Returns a number of steps, which needn't be whole."""
    return Decimal(rng.choice([0, rng.randint(0, min(2 * count - 1, 60))])) / 10


def any_panel(rng):
    return [rng.choice([None, 0, 0, 1, 1, rng.randint(2, 6)]) for _ in NAMES]


def any_formula(rng):
    digits = rng.choice([2, 17])
    terms = []
    for _ in range(rng.randint(1, 6)):
        factors = [str(Decimal(rng.randint(-10**digits, 10**digits)).scaleb(-digits))]
        for name in rng.choices(NAMES, k=rng.randint(0, 3)):
            factors.append(rng.choice([name, name, f"{name}^2", f"(({name} - 2.5) / 8)^3"]))
        terms.append(" * ".join(factors))
    return "\n  + ".join(terms)


def predict(formula, grid):
    source = re.sub(r"[\d.]+(E[-+]?\d+)?", r"number('\g<0>')", formula).replace("^", "**")
    function = eval(f"lambda {', '.join(NAMES)}: ({source})", {"number": cache(Fraction)})
    return {point: function(*map(Fraction, point)) for point in grid}


def as_decimal(fraction):
    return Decimal(fraction.numerator) / fraction.denominator


def any_plan(rng, has_drift):
    counts = rng.choice([[5, 6, 7, 4], [1, 2, 17, 66], [1, 1, 1, 200], [3, 3, 9, 20]])
    rng.shuffle(counts)
    text, axes, preferred, drift, misses = "", [], (), [], {}
    for name, count in zip(NAMES, counts):
        values, step = any_values(rng, count)
        axes.append(values)
        preferred += (rng.choice(values),)
        text += f"setting {name} from {values[0]} to {values[-1]} step {step} prefer {preferred[-1]}\n"
        steps = any_drift(rng, count) if has_drift else 0
        drift.append(math.ceil(steps))
        text += f"  drift {steps * step}\n" if has_drift else ""

    for test in ["hardness", "crumbling", "dissolving"]:
        formula, uncertainty = any_formula(rng), Fraction(rng.randint(0, 30), 10)
        predicted = predict(formula, itertools.product(*axes))

        # Each limit ties with some point, or misses it by far less than a float can show.
        ranked = sorted(predicted.values())
        tail = len(ranked) // 6
        low = ranked[rng.randint(0, tail)] - uncertainty
        high = ranked[-1 - rng.randint(0, tail)] + uncertainty
        if high > low:
            low += rng.choice([0, 0, Fraction(1, 10**60)])
        text += f"test {test} formula {formula} uncertainty {as_decimal(uncertainty)}\n"
        text += f"  min {as_decimal(low)} max {as_decimal(high)}\n"
        misses[test, "under"] = {p for p, value in predicted.items() if value - uncertainty < low}
        misses[test, "over"] = {p for p, value in predicted.items() if value + uncertainty > high}

    return Plan(text, axes, preferred, drift, misses, any_panel(random.Random(text)))


def count_after(label, report):
    return int(re.search(rf"^ +{label} +([\d,]+) ", report, re.M)[1].replace(",", ""))


def point_of(text):
    return tuple(map(Decimal, values_of(text)))


def check_set_points(plan, report):
    assert ("Safe set points:" in report) == any(plan.drift)
    if not any(plan.drift):
        return

    rows = re.findall(r"^  \w+ +(-?[\d.]+) +(\S+) +(\S+)$", report, re.M)
    rows = [list(map(Decimal, row)) for row in rows]
    assert len(rows) == 8
    ranges = []
    for values, steps, range_row, safe_row in zip(plan.axes, plan.drift, rows, rows[4:]):
        (first, _, last), (low, high, amount) = range_row, safe_row
        assert amount == values[steps] - values[0]
        assert (low, high) == (first + amount, last - amount)
        ranges.append([value for value in values if low <= value <= high])
    assert all(ranges) and plan.safe.issuperset(itertools.product(*ranges))


def check_unsafe(plan, report):
    reach, overruns = plan.reach_of(plan.preferred)
    sides = re.findall(r"^  (\w+) (below|above) (\S+): the grid ends$", report, re.M)
    assert [(name, word, Decimal(edge)) for name, word, edge in sides] == overruns

    missed = plan.misses_in(reach)
    pattern = r"^  (\w+) (under|over) \S+: (\S+) of (\S+) points within drift\n +such as (.*):"
    details = re.findall(pattern, report, re.M)
    assert [detail[:2] for detail in details] == list(missed)
    for (_, _, count, total, example), points in zip(details, missed.values()):
        assert (count, total) == (f"{len(points):,}", f"{len(reach):,}")
        assert point_of(example) in points


def check_nearest(plan, report):
    blank, last = report.splitlines()[-2:]
    assert blank == ""
    if plan.safe:
        label, point = last.split(": ")
        assert label == "Nearest safe set point"
        assert point_of(point) == plan.nearest_of(plan.safe)
    else:
        assert last == "No set point is safe"


def check_range(plan, report):
    inside = []
    for name, values, wanted in zip(NAMES, plan.axes, plan.preferred):
        row = re.search(rf"^  {name} +(\S+) +(\S+) +(\S+)$", report, re.M)
        low, middle, high = map(Decimal, row.groups())
        assert low in values and high in values and low <= middle == wanted <= high
        inside.append([value for value in values if low <= value <= high])

    for points in plan.misses.values():
        assert points.isdisjoint(itertools.product(*inside))

    for axis, name in enumerate(NAMES):
        for word, edge, step in [("below", inside[axis][0], -1), ("above", inside[axis][-1], 1)]:
            side = re.search(rf"^  {name} {word} (\S+): (.*)\n((?:    .*\n)*)", report, re.M)
            assert Decimal(side[1]) == edge
            beyond = plan.axes[axis].index(edge) + step
            if not 0 <= beyond < len(plan.axes[axis]):
                assert side[2] == "the grid ends"
                continue

            next_value = plan.axes[axis][beyond]
            layer = set(itertools.product(*inside[:axis], [next_value], *inside[axis + 1:]))
            blocking = plan.misses_in(layer)
            assert blocking, f"{name} could go further {word}"
            assert re.findall(r"(\w+) (under|over)", side[2]) == list(blocking)
            details = re.findall(r"fails at (\S+) of .*\n +such as (.*):", side[3])
            assert len(details) == len(blocking)
            for (count, example), points in zip(details, blocking.values()):
                assert int(count.replace(",", "")) == len(points)
                assert point_of(example) in points


def card_row(name, ends, places):
    """`ends` are the setting's first and last safe values, as the report prints them."""
    low, high = ends
    if places is None:
        return [name, low, high]

    first, last = math.ceil(Fraction(low) * 10**places), math.floor(Fraction(high) * 10**places)
    if first > last:
        return [name, "none", "none"]
    return [name] + [f"{Decimal(digits).scaleb(-places):f}" for digits in (first, last)]


def allowed_by(first, last):
    """Yields each value from a row's first to its last, at the places that it's printed with."""
    if first != "none":
        values = itertools.count(Decimal(first), Decimal(10) ** Decimal(first).as_tuple().exponent)
        yield from itertools.takewhile(lambda value: value <= Decimal(last), values)


def check_warning(plan, warning, rows):
    unchecked = [
        name for (name, *ends), values in zip(rows, plan.axes)
        if any(value not in values for value in allowed_by(*ends))
    ]
    assert warning == (f"{WARNING}: {', '.join(unchecked)}\n" if unchecked else "")
    if not warning:
        assert plan.safe.issuperset(itertools.product(*(allowed_by(*ends) for _, *ends in rows)))


def check_card(plan, added, rest):
    before, _, card = added.partition("\nOperator's card:\n")
    assert before == ""
    rows = re.findall(r"^  \w+ +(-?[\d.]+) +(\S+) +(\S+)$", rest, re.M)
    ends = [row[:2] for row in rows[4:]] or [row[::2] for row in rows]
    expected = list(map(card_row, NAMES, ends, plan.panel))
    table, _, warning = card.partition("\n\n")
    assert [line.split() for line in table.splitlines()[1:]] == expected
    check_warning(plan, warning, expected)


def check_panel_point(plan, added):
    taken = list(filter(plan.can_key_in, plan.safe))
    if not taken:
        assert added == "The panel takes no safe set point\n"
        return

    named = re.fullmatch(r"Nearest that the panel takes: (.*)\n", added)
    assert named and point_of(named[1]) == plan.nearest_of(taken)

    # Once it's preferred, each of its values is on the card, and has that row's places.
    report = check_gets_range(plan.text_with_places(), values_of(named[1]))
    rows = report.partition("\nOperator's card:\n")[2].splitlines()[1:5]
    for value, (_, *ends) in zip(point_of(named[1]), map(str.split, rows), strict=True):
        assert "none" not in ends
        assert Decimal(ends[0]) <= value <= Decimal(ends[1])
        assert value.same_quantum(Decimal(ends[0]))


def check_places(plan, plain):
    """Checks what `places` adds to `plain`, which is the report without them."""
    report = report_for(plan.text_with_places())
    assert has_range(report) == has_range(plain) and report.startswith(plain)

    added = report.removeprefix(plain)
    if plan.panel == [None] * 4 or not plan.safe:
        assert added == ""
    elif plan.preferred in plan.safe:
        check_card(plan, added, plain)
    else:
        check_panel_point(plan, added)


def check(plan):
    """Returns which kind of report the plan gets."""
    report = report_for(plan.text)
    assert has_range(report) == (plan.preferred in plan.safe)
    assert count_after("failing", report) == len(plan.failing)
    assert count_after("passing", report) == math.prod(map(len, plan.axes)) - len(plan.failing)
    for (test, word), points in plan.misses.items():
        assert count_after(rf"{test} {word} \S+", report) == len(points)

    check_places(plan, report)
    if plan.preferred in plan.safe:
        check_range(plan, report)
        check_set_points(plan, report)
        assert "Nearest" not in report
        return "range"

    check_nearest(plan, report)
    if plan.preferred in plan.failing:
        reasons = re.findall(r"^  (\w+) (under|over) \S+:", report, re.M)
        assert reasons == list(plan.misses_in({plan.preferred}))
        assert "drift" not in report
        return "fails"

    check_unsafe(plan, report)
    return "unsafe" if plan.safe else "none safe"


def outcomes_of(seeds, has_drift):
    outcomes = []
    for seed in seeds:
        plan = any_plan(random.Random(seed), has_drift)
        with shown_on_failure(seed, plan.text):
            outcomes.append(check(plan))
    return Counter(outcomes)


def main():
    still = outcomes_of(range(60), has_drift=False)
    assert still["range"] >= 20 and still["fails"] >= 5, "the plans lack variety"
    drifting = outcomes_of(range(60, 140), has_drift=True)
    assert len(drifting) == 4 and min(drifting.values()) >= 3, f"the plans lack variety: {drifting}"


main()
