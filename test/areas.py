#!/usr/bin/env python3
"""Checks that thousands of closed areas, each for its own few species, take seconds.

It mustn't matter which dimension the treaty has so many of.
"""
import functools
import random
import re
import resource

import duties
from duties import DIMENSIONS, names

TIME_LIMIT = 15  # seconds, which is over ten times what a treaty here needs
run = functools.partial(duties.run, time_limit=TIME_LIMIT)
rng = random.Random(1)
PROTECTED = [rng.sample(range(40), 3) for _ in range(5000)]


def opening(sizes):
    lines = duties.declarations(sizes)
    return lines + ["action: keep, land", "action land implies keep", "article 1", "must land"]


def areas(count, many="zone", few="species"):
    return [f"{many} v{n} and {few} {names(PROTECTED[n])}" for n in range(count)]


def overrides(conditions, proposals=2):
    """The first few bans clash with the duty, and each of those has a proposal that mends it."""
    lines = []
    for n, condition in enumerate(conditions):
        ban = ["must not keep", f"when {condition}"]
        proposal = [f"proposal p{n}", f"amend 2.{n}", *ban] if n < proposals else []
        lines += [f"article 2.{n}", *ban, *proposal, "overrides 1"]
    return lines


def or_whens(conditions):
    return ["article 2", "must not keep", "when " + "\nor when ".join(conditions)]


def unlesses(conditions):
    return ["article 2", "must not keep", *(f"unless {condition}" for condition in conditions)]


def exceptions(conditions):
    """Each names just its area, and then takes the species out."""
    lines = ["article 2", "must not keep"]
    for n, condition in enumerate(conditions):
        area, species = condition.split(" and ")
        lines += [f"article 3.{n}", "exception to 1", f"when {area}", f"unless {species}"]
    return lines


code, report = run(opening({"zone": 1500, "species": 40}) + overrides(areas(1500), 20), "check")
assert code == 1 and report.endswith("20 unresolved clashes among 1,501 articles.\n")
assert re.findall(r"Extent: (.*)\n  Removed by: (.*)", report) == [
    (f"3 situations, within species {names(sorted(PROTECTED[n]))} and zone v{n}", f"p{n}")
    for n in range(20)
]

situation = "--party v0 --species v1 --zone v1 --season v0 --gear v0".split()
lines = opening({"zone": 5000, "species": 40}) + or_whens(areas(5000))
code, report = run(lines, "explain", *situation)
assert code == 0 and report.endswith("\n\nArticle 1: must land\n  In force\n")


def work(shape, count, many, few):
    """The counts that the three commands print, and how long a processor spent on them."""
    # The dimension that's hardly used has the most values, so the declarations give no hint.
    lines = opening({many: count, few: count + 1}) + shape(areas(count, many, few))
    situation = [word for name in DIMENSIONS for word in (f"--{name}", "v0")]
    start = resource.getrusage(resource.RUSAGE_CHILDREN).ru_utime
    runs = [run(lines, "check"), run(lines, "settle"), run(lines, "explain", *situation)]
    seconds = resource.getrusage(resource.RUSAGE_CHILDREN).ru_utime - start
    counts = r"\d+ (?:situation|unresolved|best)"
    return [(code, re.findall(counts, report)) for code, report in runs], seconds


for shape, count in [(overrides, 1500), (exceptions, 1500), (or_whens, 5000), (unlesses, 5000)]:
    expected, usual = work(shape, count, "species", "zone")
    assert [code for code, _ in expected[:2]] == [1, 0 if shape is overrides else 1], expected
    for many, few in [("zone", "species"), ("party", "zone"), ("season", "gear"), ("gear", "party")]:
        print(shape.__name__, many, few, flush=True)
        found, seconds = work(shape, count, many, few)
        assert found == expected, found
        assert seconds < 3 * usual + 0.5, f"{seconds:.1f} s, against {usual:.1f} s for species"

# With thousands of both, no order of the dimensions keeps every tree narrow.
conditions = areas(1500) + areas(1500, "species", "zone")
code, report = run(opening({"zone": 1500, "species": 1500}) + overrides(conditions), "check")
assert code == 1 and report.endswith("2 unresolved clashes among 3,001 articles.\n"), report
