#!/usr/bin/env python3
"""Times the search for a safe set point, on billions of points that are easy to search badly.

Each run has a time limit, since a bad search takes minutes. An argument says how many plans of each
kind to draw. Try a few thousand, with the faster program from `stet build`.
"""
import itertools
import random

from program import (
    ROOT, check_gets_range, has_range, named_points, report_for, seeds, shown_on_failure,
    with_drift, with_preferred,
)

SHAPES = [[300, 300, 300, 300], [1600, 600, 900, 6], [3200, 240, 180, 30], [8000, 1200, 36, 6]]


def any_settings(rng, spans):
    """Returns their text, and those that vary in units from -1 to 1. Most have a large drift."""
    text = ""
    for name, span in zip("abcd", spans):
        preferred = rng.choice([span // 2, rng.randint(0, span)])
        drift = int(span * rng.uniform(0.1, 0.4)) * (rng.random() < 0.75)
        text += f"setting {name} from 0 to {span / 5} step 0.2 prefer {preferred / 5}"
        text += f" drift {drift / 5} places {rng.choice([0, 1])}\n"
    return text, [f"({name} / {span / 10} - 1)" for name, span in zip("abcd", spans) if span]


def any_terms(rng, units, degree, size):
    products = itertools.combinations_with_replacement(units, degree)
    return " + ".join(f"{rng.gauss(0, size):.3f} * {' * '.join(product)}" for product in products)


def any_peak(rng):
    """A quadratic or a cubic whose peak, which may be long and thin, is just over its limit."""
    settings, units = any_settings(rng, rng.sample(rng.choice(SHAPES), 4))
    offsets = [f"({unit} + {rng.uniform(-0.4, 0.4):.2f})" for unit in units]
    formula = rng.choice(["100", f"100 + {any_terms(rng, offsets, 3, 0.05)}"])
    for flatness in [0, 2, 3, 3]:
        curvature = 8 / 10 ** rng.uniform(0, flatness)
        formula += f" - {curvature:.3f} * ({any_terms(rng, offsets, 1, 1)})^2"
    limit = 100 - 10 ** rng.uniform(-2.5, 0)
    return f"{settings}test t formula {formula} uncertainty 0 max {limit:.3f}\n"


def any_levels(rng):
    """Two fits, and a setting at a few levels, each of which tilts one fit a different way."""
    spans = [rng.choice([1, 2, 4])] + rng.choice([[1600, 1200, 900], [60000, 30000, 0]])
    settings, (level, *others) = any_settings(rng, spans)
    tilted = f"{any_terms(rng, others, 1, 0.4)} + {level} * ({any_terms(rng, others, 1, 0.6)})"
    curved = f"{tilted} + {any_terms(rng, others, 2, 0.1)}"
    return (
        f"{settings}test t formula {curved} uncertainty 0 max {rng.uniform(0, 1):.2f}\n"
        f"test u formula {any_terms(rng, others, 1, 0.6)} uncertainty 0 min -1 max 1\n"
    )


def search(plan, timeout):
    """Returns the report, and checks that each set point that it names gets a range."""
    report = report_for(plan, timeout)
    for values in named_points(report):
        check_gets_range(plan, values, timeout)
    return report


def has_safe_point(plan):
    """The plan's preferred point mustn't be safe."""
    report = search(plan, timeout=20)
    assert not has_range(report)
    if report.endswith("\n\nNo set point is safe\n"):
        return False

    assert report.splitlines()[-1].startswith("Nearest safe set point: ")
    return True


def close_in(is_safe, safe, unsafe):
    """Bisects for where the last safe point goes, which is where the search works hardest."""
    assert is_safe(safe) and not is_safe(unsafe)
    for _ in range(12):
        middle = (safe + unsafe) / 2
        safe, unsafe = (middle, unsafe) if is_safe(middle) else (safe, middle)


def check_study():
    """Four full fits on 8.4 billion points, with a drift of some share of each span."""
    study = (ROOT / "examples/study.plan").read_text()
    spans = [16, 60, 3, 1.8]
    for corner in [[8, 20, 1, 0.2], [24, 80, 1, 2]]:
        def is_safe(share):
            drift = [share * span for span in spans]
            return has_safe_point(with_drift(with_preferred(study, corner), drift))

        close_in(is_safe, 0.01, 0.45)


def check_band():
    """A cubic that's nearly flat, so that its band is nearly as narrow right across the grid."""
    settings = "".join(f"setting {name} from 0 to 315 step 1 prefer 0 drift 2\n" for name in "abcd")
    flat = "1.007*a + 0.913*b + 1.212*c + 0.831*d"
    cubic = f"{flat} + 3.1e-5*a*b - 4.2e-5*c^2 + 3e-5*a*d + 1e-8*a*b*c"
    plan = f"{settings}test t formula {cubic} uncertainty 0 min 600"
    close_in(lambda high: has_safe_point(f"{plan} max {high}"), 630, 601)


def check_saved():
    """Each plan in searches/ was once slow."""
    for path in sorted((ROOT / "test/searches").glob("*.plan")):
        expected = path.with_suffix(".report").read_text()
        assert report_for(path.read_text(), timeout=60) == expected, path.name


def check_drawn(any_plan):
    for seed in seeds(25):
        plan = any_plan(random.Random(seed))
        with shown_on_failure(seed, plan):
            search(plan, timeout=60)


check_study()
check_band()
check_saved()
check_drawn(any_peak)
check_drawn(any_levels)
