#!/usr/bin/env python3
"""Checks that treaties with many overrides, in several shapes, take seconds and not minutes.

The findings are compared with a model that works out one situation at a time.
"""
import collections
import random
import re
import subprocess

import duties
from duties import LARGE_SIZES as SIZES

TIME_LIMIT = 20  # seconds, which is over ten times what a treaty here needs
rng = random.Random(1)

# An article only overrides those with lower numbers, and its number is its place in the draft.
Article = collections.namedtuple("Article", "rule scope overrides")


def random_article(overrides):
    dimensions = rng.sample(list(SIZES), rng.randint(1, 3))
    scope = {name: rng.sample(range(SIZES[name]), rng.randint(1, 3)) for name in dimensions}
    return Article(rng.choice(["must keep", "must not keep", "may report"]), scope, set(overrides))


def treaty(draft):
    lines = duties.declarations(SIZES)
    lines.append("action: keep, report")
    for number, article in enumerate(draft):
        lines += [f"article {number}", article.rule, duties.when(article.scope)]
        if article.overrides:
            lines.append("overrides " + ", ".join(map(str, sorted(article.overrides))))
    return lines


def clashes_in(draft, situation):
    def conflict(a, b):
        return {draft[a].rule, draft[b].rule} == {"must keep", "must not keep"}

    below = {}  # for each article that applies, those that it prevails over
    for number, article in enumerate(draft):
        if all(situation[name] in values for name, values in article.scope.items()):
            links = [other for other in below if other in article.overrides]
            below[number] = set(links).union(*(below[other] for other in links))

    in_force = []
    for number in reversed(below):
        if not any(number in below[other] and conflict(other, number) for other in in_force):
            in_force.append(number)
    return {(a, b) for a in in_force for b in in_force if a < b and conflict(a, b)}


def check(draft):
    code, report = duties.run(treaty(draft), "check", time_limit=TIME_LIMIT)
    found = re.findall(r"Clash between (\d+) and (\d+).*?Example: (.*?)\n", report, re.DOTALL)
    assert code == (1 if found else 0), code

    pairs = {(int(a), int(b)) for a, b, _ in found}
    for a, b, example in rng.sample(found, min(len(found), 200)):
        situation = {name: int(value) for name, value in re.findall(r"(\w+) v(\d+)", example)}
        assert (int(a), int(b)) in clashes_in(draft, situation), f"{a} and {b} in {example}"

    for _ in range(200):
        situation = {name: rng.randrange(size) for name, size in SIZES.items()}
        assert clashes_in(draft, situation) <= pairs, f"a clash is missed in {situation}"


def part_before(number, part_size):
    start = number - number % part_size
    return range(max(start - part_size, 0), start)


def some_of(numbers, share):
    return [number for number in numbers if rng.random() < share]


# Each has its count of articles, and a function that gives those that an article overrides.
SHAPES = {
    "three parts": (390, lambda number: part_before(number, 130)),
    "ten parts": (250, lambda number: part_before(number, 25)),
    "parts with gaps": (450, lambda number: some_of(part_before(number, 150), 0.6)),
    "each over all before it": (600, range),
    "each over most before it": (500, lambda number: some_of(range(number), 0.95)),
    "each over a few": (600, lambda number: rng.sample(range(number), min(number, 3))),
    "one chain": (1000, lambda number: part_before(number, 1)),
}

too_slow = []
for shape, (size, overrides) in SHAPES.items():
    print(shape, flush=True)
    try:
        check([random_article(overrides(number)) for number in range(size)])
    except subprocess.TimeoutExpired:
        too_slow.append(shape)

assert not too_slow, f"too slow: {too_slow}"
