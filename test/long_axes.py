#!/usr/bin/env python3
"""Checks the built program on axes of up to ten billion values, against known answers.

Each formula is a product of factors such as (3*a - 2*b + d - 7), so it changes sign only where one
of them does. Python cuts each line along a at those places, and tries one point of each stretch.
"""
import itertools
import math
import random
import re

from program import report_for, seeds, shown_on_failure

SHAPES = [[10**10, 1, 1, 1], [10**9, 5, 2, 1], [10**8, 9, 3, 3], [5 * 10**7, 17, 9, 1]]


def any_factors(rng, length):
    """Returns each factor's coefficients of a, b, c, d and 1. Their roots are often close."""
    factors, root = [], rng.choice([0, length - 1, rng.randrange(length), rng.randrange(length)])
    for _ in range(rng.choice([1, 2, 2, 3, 3, 3])):
        root = rng.choice([root, root + 1, root - 2, root + 40, rng.randrange(length)])
        slope, tilt = rng.choice([1, -1, 3, -7]), rng.choice([0, 1, 50, 10**6])
        factors.append([slope, *(rng.randint(-tilt, tilt) for _ in "bcd"), -slope * root])
    return factors


def formula_text(factors):
    return " * ".join("({}*a + {}*b + {}*c + {}*d + {})".format(*factor) for factor in factors)


def known_counts(shape, tests):
    """Returns the number of failing points, and then the number that miss each test."""
    counts = [0] * (1 + len(tests))
    for b, c, d in itertools.product(*map(range, shape[1:])):
        lines = [[(f[0], f[1] * b + f[2] * c + f[3] * d + f[4]) for f in test] for test in tests]
        roots = [-rest // slope for line in lines for slope, rest in line]
        cuts = {at for root in roots for at in (root, root + 1) if 0 < at < shape[0]}
        for start, end in itertools.pairwise(sorted(cuts | {0, shape[0]})):
            missed = [math.prod(slope * start + rest for slope, rest in line) < 0 for line in lines]
            for index, is_missed in enumerate([any(missed), *missed]):
                counts[index] += (end - start) * is_missed
    return counts


def check(seed):
    rng = random.Random(seed)
    shape = rng.choice(SHAPES)
    tests = [any_factors(rng, shape[0]) for _ in range(rng.randint(1, 3))]
    plan = ""
    for name, count in rng.sample(list(zip("abcd", shape)), 4):
        plan += f"setting {name} from 0 to {count - 1} step 1 prefer {rng.randrange(count)}\n"
    for index, factors in enumerate(tests):
        plan += f"test t{index} formula {formula_text(factors)} uncertainty 0 min 0\n"

    with shown_on_failure(seed, plan):
        printed = re.findall(r" ([\d,]+) +\S+%", report_for(plan))
        counts = [int(text.replace(",", "")) for text in printed]
        expected = known_counts(shape, tests)
        assert counts == [math.prod(shape) - expected[0], *expected]


for seed in seeds(40):
    check(seed)
