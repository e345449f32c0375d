#!/usr/bin/env python3
"""Checks that `settle` is quick where clashes are unrelated, and exact where proposals interlock."""
import os
import subprocess

TIME_LIMIT = 30  # seconds, which is over ten times what a treaty here needs


def treaty(count, has_one_duty):
    """Each species has a clash, two rival wordings that remove it, and four harmless articles."""
    species = range(1, count + 1)
    lines = ["party: Norland", "zone: bank", "season: spring", "gear: trawl, line"]
    lines += ["species: " + ", ".join(f"s{n}" for n in species), "action: keep, land, log"]
    lines += ["action land implies keep"]
    if has_one_duty:
        lines += ["article 0", "must land"]

    for n in species:
        when = f"when species s{n}"
        duty = "0" if has_one_duty else f"{n}.1"
        if not has_one_duty:
            lines += [f"article {duty}", "must land", when]
        lines += [f"article {n}.2", "must not keep", when]
        for paragraph in range(3, 7):
            lines += [f"article {n}.{paragraph}", "must log", when]
        for name, limit in [("a", ""), ("b", " and gear trawl")]:
            lines += [f"proposal {name}{n}", f"amend {n}.2", "must not keep", when + limit]
            lines += [f"overrides {duty}"]
    return lines


def expect_every_choice(count, lines):
    with open("settle.treaty", "w") as file:
        file.write("\n".join(lines))

    command = [os.environ["PROGRAM"], "settle", "settle.treaty"]
    run = subprocess.run(command, capture_output=True, text=True, timeout=TIME_LIMIT)
    assert run.returncode == 0, run.stderr

    report = run.stdout.splitlines()
    assert report[-1] == f"{2 ** count:,} best packages, 5 shown.", report[-1]
    for place, heading in enumerate(line for line in report if line.startswith("Package")):
        names = [f"{'ab'[place >> (count - n) & 1]}{n}" for n in range(1, count + 1)]
        assert heading == f"Package {place + 1}: {', '.join(names)}", heading


for count in [10, 100]:
    for has_one_duty in [False, True]:
        expect_every_choice(count, treaty(count, has_one_duty))

# The last proposal would clash with every ban, so all seventeen are searched together.
expect_every_choice(8, treaty(8, False) + ["proposal market", "add 99", "may keep"])
