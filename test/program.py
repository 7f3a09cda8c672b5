"""What the scripts here share: running the built program, $PROGRAM, and drawing plans for it."""
import os
import re
import subprocess
import sys
from contextlib import contextmanager
from pathlib import Path

ROOT = Path(__file__).resolve().parent.parent


def report_for(plan, timeout=None):
    """Returns the plan's report, and checks that the exit code says whether it has a range."""
    command = [os.environ["PROGRAM"], "-"]
    run = subprocess.run(command, input=plan, capture_output=True, text=True, timeout=timeout)
    assert run.returncode == (0 if has_range(run.stdout) else 1), run.stderr
    return run.stdout


def has_range(report):
    return "Operating range" in report


def values_of(point):
    """Returns the numbers, as text, of a point that's written as "force 15.5, speed 45"."""
    return [part.split()[1] for part in point.split(", ")]


def named_points(report):
    """Returns the values of each set point that the report calls the nearest."""
    return [values_of(point) for point in re.findall(r"^Nearest .*: (.*)", report, re.M)]


def with_preferred(plan, values):
    values = iter(values)
    return re.sub(r"prefer \S+", lambda _: f"prefer {next(values)}", plan)


def with_drift(plan, amounts):
    """Gives each setting a drift, in a plan that has none."""
    amounts = iter(amounts)
    return re.sub(r"prefer \S+", lambda preferred: f"{preferred[0]} drift {next(amounts)}", plan)


def check_gets_range(plan, values, timeout=None):
    """Checks that a named point gets a range once it's preferred, and returns that report."""
    report = report_for(with_preferred(plan, values), timeout)
    assert has_range(report)
    return report


def seeds(usual_count):
    """The script's argument, if it has one, says how many plans to draw."""
    return range(int(sys.argv[1]) if sys.argv[1:] else usual_count)


@contextmanager
def shown_on_failure(seed, plan):
    try:
        yield
    except Exception:
        print(f"seed {seed} failed, with this plan:\n{plan}")
        raise
