#!/usr/bin/env python3
"""Checks that `settle` is quick where clashes are unrelated, and exact where proposals interlock."""
import duties

TIME_LIMIT = 30  # seconds, which is over ten times what a treaty here needs


def treaty(count, has_one_duty):
    """Each species has a clash, two rival wordings that remove it, and four harmless articles."""
    species = range(1, count + 1)
    lines = duties.declarations({"species": count, "gear": 2})
    lines += ["action: keep, land, log", "action land implies keep"]
    if has_one_duty:
        lines += ["article 0", "must land"]

    for n in species:
        when = duties.when({"species": [n - 1]})
        duty = "0" if has_one_duty else f"{n}.1"
        if not has_one_duty:
            lines += [f"article {duty}", "must land", when]
        lines += [f"article {n}.2", "must not keep", when]
        for paragraph in range(3, 7):
            lines += [f"article {n}.{paragraph}", "must log", when]
        for name, limit in [("a", ""), ("b", " and gear v0")]:
            lines += [f"proposal {name}{n}", f"amend {n}.2", "must not keep", when + limit]
            lines += [f"overrides {duty}"]
    return lines


def settle(lines, exit_code):
    code, report = duties.run(lines, "settle", time_limit=TIME_LIMIT)
    assert code == exit_code, code
    return report.splitlines()


def expect_every_choice(count, lines):
    report = settle(lines, 0)
    assert report[-1] == f"{2 ** count:,} best packages, 5 shown.", report[-1]
    for place, heading in enumerate(line for line in report if line.startswith("Package")):
        names = [f"{'ab'[place >> (count - n) & 1]}{n}" for n in range(1, count + 1)]
        assert heading == f"Package {place + 1}: {', '.join(names)}", heading


for count in [10, 100]:
    for has_one_duty in [False, True]:
        expect_every_choice(count, treaty(count, has_one_duty))

# The last proposal would clash with every ban, so all seventeen are searched together.
expect_every_choice(8, treaty(8, False) + ["proposal market", "add 99", "may keep"])


def expect_thirty_mended(general, duty, also_overridden="", left=()):
    """Each species has a ban, and a proposal that has it override its duty, which is `duty(n)`."""
    species = range(1, 31)
    lines = duties.declarations({"species": 30, "gear": 2})
    lines += ["action: keep, land, release, report"]
    lines += ["action land implies keep", "action release excludes keep", *general]
    for n in species:
        when = duties.when({"species": [n - 1]})
        if f"article {duty(n)}" not in general:
            lines += [f"article {duty(n)}", "must land", when]
        lines += [f"article 3.{n}", "must not keep", when, f"proposal p{n}", f"amend 3.{n}"]
        lines += ["must not keep", when, f"overrides {duty(n)}{also_overridden}"]

    assert settle(lines, 1 if left else 0) == [
        "Package 1: " + ", ".join(f"p{n}" for n in species),
        *(f"  Removes the clash between {duty(n)} and 3.{n}" for n in species),
        *(f"  Leaves the clash between {pair}" for pair in left),
        "  Would leave " + ("1 unresolved clash" if left else "0 unresolved clashes"),
        "",
        "1 best package.",
    ]


# An exemption from the duty can clash with nothing, so it ties no proposals together.
for link in ["overrides 1", "exception to 1"]:
    exempted = ["article 1", "must land", "article 2", "may release", "when gear v1", link]
    expect_thirty_mended(exempted, lambda n: "1")

# Nor does an article that they all override, if none of them conflicts with it.
reporting = ["article 90", "must report", "article 91", "must not report"]
expect_thirty_mended(reporting, lambda n: f"1.{n}", ", 90", left=["90 and 91"])
