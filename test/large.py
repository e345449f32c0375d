#!/usr/bin/env python3
"""Checks a treaty with 86 million situations, where 150 exceptions riddle one general rule.

The expected counts come from integers that have a bit for each situation.
"""
import random
import re

import duties
from duties import LARGE_SIZES as SIZES, when

TIME_LIMIT = 60  # seconds
rng = random.Random(1)


def random_condition(term_count):
    dimensions = rng.sample(list(SIZES), term_count)
    return {name: rng.sample(range(SIZES[name]), SIZES[name] // 4) for name in dimensions}


def bits(condition):
    gears = condition.get("gear", range(SIZES["gear"]))
    part = sum(1 << gear for gear in gears).to_bytes(3, "little")
    for name in ["season", "zone", "species", "party"]:
        values = range(SIZES[name])
        chosen, blank = condition.get(name, values), bytes(len(part))
        part = b"".join(part if value in chosen else blank for value in values)
    return int.from_bytes(part, "little")


exceptions = [random_condition(rng.randint(3, 4)) for _ in range(150)]
opponents = [random_condition(2) for _ in range(20)]
left = bits({})
for condition in exceptions:
    left &= ~bits(condition)


def counts_within(limit):
    area = left & bits(limit)
    return [bin(area & bits(condition)).count("1") for condition in opponents]


counts = counts_within({})
party_counts = [count for count in counts_within({"party": [7]}) if count > 0]
assert 0 < len(party_counts) < len(counts)


def treaty(general_rule, exception_rule, opposing_rule):
    lines = duties.declarations(SIZES)
    lines += ["action: keep, land", "action land implies keep", "article 1", general_rule]
    for number, condition in enumerate(exceptions, 2):
        lines += [f"article {number}", exception_rule, "exception to 1", when(condition)]
    for number, condition in enumerate(opponents, 152):
        lines += [f"article {number}", opposing_rule, when(condition)]

    return lines + ["proposal repeal", "delete 1", "proposal trim", "delete 152"]


def report(lines, *options):
    code, text = duties.run(lines, "check", *options, time_limit=TIME_LIMIT)
    assert code == 1, code
    return text


def check(lines):
    whole = report(lines)
    assert [int(count) for count in re.findall(r"Extent: (\d+)", whole)] == counts
    assert re.findall(r"Removed by: (.*)", whole) == ["repeal, trim"] + ["repeal"] * 19


def check_party(lines):
    own = report(lines, "--party", "v7")
    assert [int(count) for count in re.findall(r"Extent: (\d+)", own)] == party_counts
    assert re.findall(r"Example: party (\w+)", own) == ["v7"] * len(party_counts)


displaced = treaty("must land", "", "must not keep")  # The duty is displaced.
check(displaced)
check_party(displaced)
check(treaty("must not keep", "may land", "must land"))  # The ban gives way over landing.
