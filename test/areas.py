#!/usr/bin/env python3
"""Checks that thousands of closed areas, each for its own few species, take seconds."""
import os
import random
import re
import subprocess

TIME_LIMIT = 15  # seconds, which is over ten times what a treaty here needs
PROPOSALS = 20
rng = random.Random(1)
PROTECTED = [rng.sample(range(40), 3) for _ in range(5000)]


def names(values):
    return ", ".join(f"v{value}" for value in values)


def opening(sizes):
    dimensions = ["party", "species", "zone", "season", "gear"]
    lines = [f"{name}: {names(range(sizes.get(name, 1)))}" for name in dimensions]
    return lines + ["action: keep, land", "action land implies keep", "article 1", "must land"]


def areas(count):
    return [f"zone v{n} and species {names(PROTECTED[n])}" for n in range(count)]


def overrides(conditions):
    """The first few bans clash with the duty, and each of those has a proposal that mends it."""
    lines = []
    for n, condition in enumerate(conditions):
        ban = ["must not keep", f"when {condition}"]
        proposal = [f"proposal p{n}", f"amend 2.{n}", *ban] if n < PROPOSALS else []
        lines += [f"article 2.{n}", *ban, *proposal, "overrides 1"]
    return lines


def or_whens(conditions):
    return ["article 2", "must not keep", "when " + "\nor when ".join(conditions)]


def run(lines, command, *options):
    with open("areas.treaty", "w") as file:
        file.write("\n".join(lines))

    arguments = [os.environ["PROGRAM"], command, "areas.treaty", *options]
    done = subprocess.run(arguments, capture_output=True, text=True, timeout=TIME_LIMIT)
    return done.returncode, done.stdout


code, report = run(opening({"zone": 1500, "species": 40}) + overrides(areas(1500)), "check")
assert code == 1 and report.endswith("20 unresolved clashes among 1,501 articles.\n")
assert re.findall(r"Extent: (.*)\n  Removed by: (.*)", report) == [
    (f"3 situations, within species {names(sorted(PROTECTED[n]))} and zone v{n}", f"p{n}")
    for n in range(PROPOSALS)
]

situation = "--party v0 --species v1 --zone v1 --season v0 --gear v0".split()
lines = opening({"zone": 5000, "species": 40}) + or_whens(areas(5000))
code, report = run(lines, "explain", *situation)
assert code == 0 and report.endswith("\n\nArticle 1: must land\n  In force\n")
