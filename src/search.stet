// Finds a draft's best packages, by trying every one that could be among them.
import bitset { BitSet }
import ./actions { Actions }
import ./articles { rank }
import ./clashes { Clash, are_the_clashes }
import ./packages { has_rivals, is_complete, is_with_needs, is_within }
import ./talks { Talks }

part proofs/search

// How many clashes are left, by their heading. The lower score is the better one.
data Score { hard: Size, soft: Size }

Score is Ordered

data Package { chosen: BitSet, score: Score }

spec fn is_better(one: Score, other: Score) -> Bool {
  one.hard < other.hard or (one.hard == other.hard and one.soft < other.soft)
}

// Whether the set could be adopted, and would have this score.
spec fn is_package(actions: Actions, talks: Talks, chosen: BitSet, score: Score) -> Bool {
  talks.is_well_numbered()
    and is_complete(talks.proposals, chosen)
    and not has_rivals(talks.proposals, chosen)
    and score_of(actions, talks, chosen) returns _
    and score_of(actions, talks, chosen) == score
}

// A package is best if none is better, and no smaller one within it is as good.
spec fn is_best(actions: Actions, talks: Talks, chosen: BitSet, score: Score) -> Bool {
  is_package(actions, talks, chosen, score) and every other: Package {
    if is_package(actions, talks, other.chosen, other.score) {
      not is_better(other.score, score)
        and not (other.score == score
          and is_within(other.chosen, chosen)
          and not is_within(chosen, other.chosen))
    }
  }
}

// Whether this package keeps the other from being best, by being better, or as good and within it.
fn Package.beats(self, other: Package) -> Bool {
  claim result
    == (is_better(@score, other.score)
      or (@score == other.score and is_within(@chosen, other.chosen)))

  @score < other.score or (@score == other.score and other.chosen.has_all(@chosen))
}

// Each package holds positions in `talks.proposals`.
pub fn best_packages(actions: Actions, talks: Talks) -> List<BitSet> {
  proved require talks.is_well_numbered()

  // Each is best.
  claim every chosen in result {
    any score: Score { is_best(actions, talks, chosen, score) }
  }

  // Every best package is listed, and only once.
  claim every package: Package {
    if is_best(actions, talks, package.chosen, package.score) {
      any chosen in result { are_same(chosen, package.chosen) }
    }
  }

  claim every second in 0..result.size {
    every first in 0..second { not are_same(result[first], result[second]) }
  }

  var best = List<Package>()
  try_from(actions, talks, packages.with_needs(talks.proposals), edit best, BitSet.new(), 0)
  prove every package in best { is_best(actions, talks, package.chosen, package.score) }
  best.map(package => package.chosen)
}

// Tries `chosen`, and each set that adds proposals from position `from` on. `best` has the packages
// that none has beaten so far.
fn try_from(
  actions: Actions,
  talks: Talks,
  with_needs: [BitSet],
  edit best: List<Package>,
  chosen: BitSet,
  from: Size,
) {
  proved require talks.is_well_numbered() and is_complete(talks.proposals, chosen)
  proved require with_needs.size == talks.proposals.size
  proved require every at, together in with_needs { is_with_needs(talks.proposals, at, together) }
  proved require are_packages(actions, talks, best) and none_beats_another(best)
  claim are_packages(actions, talks, best) and none_beats_another(best)
  claim every package: Package {
    if is_beaten(package, old best) { is_beaten(package, best) }
  }

  claim every package: Package {
    if is_package(actions, talks, package.chosen, package.score)
        and adds_from(chosen, from, package.chosen) {
      is_beaten(package, best)
    }
  }

  if packages.rivalry(talks.proposals, chosen) is not none { return }

  found = score_of(actions, talks, chosen)
  prove every other: BitSet {
    every score: Score {
      if are_same(chosen, other) and is_package(actions, talks, other, score) { found == score }
    }
  } by {
    same_sets_score_alike(actions, talks, chosen, other)
  }

  // A circle doesn't end the search, since another proposal may undo it.
  if found is some(score) {
    consider(edit best, Package { chosen, score })
    if score.hard == 0 and score.soft == 0 { return }
  }

  for at in from..with_needs.size {
    invariant are_packages(actions, talks, best) and none_beats_another(best)
    invariant every package: Package {
      if is_beaten(package, old best) { is_beaten(package, best) }
    }

    invariant every package: Package {
      if is_package(actions, talks, package.chosen, package.score)
          and adds_from(chosen, from, package.chosen) {
        is_beaten(package, best)
          or (adds_from(chosen, at, package.chosen) and not is_within(package.chosen, chosen))
      }
    }

    var larger = copy with_needs[at]
    larger.remove_all(chosen)

    // A set is only reached by way of the earliest proposal that it adds, so it's tried once.
    if larger.first_from(0) != at { continue }
    larger.add_all(chosen)
    try_from(actions, talks, with_needs, edit best, larger, at + 1)
  }
}

// It's none if the amended draft is circular.
fn score_of(actions: Actions, talks: Talks, chosen: BitSet) -> Score? {
  proved require talks.is_well_numbered() and is_complete(talks.proposals, chosen)
  claim if packages.combined(talks.proposals, chosen) returns whole
      and whole.applied_to(talks.draft) returns amended {
    if result is some(score) {
      rank(amended) returns ranking and any left: List<Clash> {
        are_the_clashes(actions, ranking.articles, left)
          and score.hard == left.count(clash => clash.severity() == :hard)
          and score.hard + score.soft == left.size
      }
    } else {
      rank(amended) fails _
    }
  }

  draft = packages.combined(talks.proposals, chosen).applied_to(talks.draft)
  left = clashes.find(actions, draft) catch _ { return none }
  hard = left.count(clash => clash.severity() == :hard)
  Score { hard, soft: left.size - hard }
}

fn consider(edit best: List<Package>, take package: Package) {
  proved require none_beats_another(best)
  claim none_beats_another(best)
  claim every kept in best {
    identical(kept, old package) or any other in old best { identical(kept, other) }
  }

  claim every other: Package {
    if is_beaten(other, old best) or beats(old package, other) { is_beaten(other, best) }
  }

  if best.any(other => other.beats(package)) { return }
  best.retain(other => not package.beats(other))
  best.push(package)
}
