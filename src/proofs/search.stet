// The terms and the lemma for the proof that the search finds just the best packages.
part of search

spec fn are_same(one: BitSet, other: BitSet) -> Bool {
  is_within(one, other) and is_within(other, one)
}

spec fn beats(one: Package, other: Package) -> Bool {
  is_better(one.score, other.score)
    or (one.score == other.score and is_within(one.chosen, other.chosen))
}

spec fn is_beaten(package: Package, best: [Package]) -> Bool {
  any other in best { beats(other, package) }
}

spec fn none_beats_another(best: [Package]) -> Bool {
  every second in 0..best.size {
    every first in 0..second {
      not beats(best[first], best[second]) and not beats(best[second], best[first])
    }
  }
}

spec fn are_packages(actions: Actions, talks: Talks, best: [Package]) -> Bool {
  every package in best { is_package(actions, talks, package.chosen, package.score) }
}

// Whether `larger` has all of `chosen`, and adds nothing before position `from`.
spec fn adds_from(chosen: BitSet, from: Int, larger: BitSet) -> Bool {
  is_within(chosen, larger) and every at in 0..from {
    if larger.has(at) { chosen.has(at) }
  }
}

// One set of positions can be stored in more than one way.
proof fn same_sets_score_alike(actions: Actions, talks: Talks, one: BitSet, other: BitSet) {
  require are_same(one, other) and talks.is_well_numbered()
  require is_complete(talks.proposals, one) and is_complete(talks.proposals, other)
  claim if score_of(actions, talks, one) returns first
      and score_of(actions, talks, other) returns second {
    first == second
  }

  if packages.combined(talks.proposals, one) returns first
      and packages.combined(talks.proposals, other) returns second {
    same_members_sorted(one.list(), other.list(), (a, b) => a < b)
    prove identical(first, second)
  }
}
