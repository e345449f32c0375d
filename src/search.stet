// Finds a draft's best packages, by trying every one that could be among them.
import bitset { BitSet }
import ./actions { Actions }
import ./articles { Article, have_own_numbers }
import ./clashes
import ./packages { is_complete, is_with_needs }
import ./proposals { Proposal }

// A draft, and the proposals that may be added to it. All that they need is in one or the other.
pub data Talks { draft: List<Article>, proposals: List<Proposal> }

pub spec fn Talks.is_well_numbered(self) -> Bool {
  have_own_numbers(@draft) and every proposal in @proposals { have_own_numbers(proposal.wordings) }
}

// How many clashes are left, by their heading. The lower score is the better one.
data Score { hard: Size, soft: Size }

Score is Ordered

data Package { chosen: BitSet, score: Score }

// Whether this package keeps the other from being best, by being better, or as good and within it.
fn Package.beats(self, other: Package) -> Bool {
  @score < other.score or (@score == other.score and other.chosen.has_all(@chosen))
}

// Each package holds positions in `talks.proposals`.
pub fn best_packages(actions: Actions, talks: Talks) -> List<BitSet> {
  proved require talks.is_well_numbered()

  var best = List<Package>()
  try_from(actions, talks, packages.with_needs(talks.proposals), edit best, BitSet.new(), 0)
  best.map(package => package.chosen)
}

// Tries `chosen`, and each set that adds proposals from position `from` on. `best` has the packages
// that none has beaten so far.
fn try_from(
  actions: Actions,
  talks: Talks,
  with_needs: [BitSet],
  edit best: List<Package>,
  chosen: BitSet,
  from: Size,
) {
  proved require talks.is_well_numbered() and is_complete(talks.proposals, chosen)
  proved require with_needs.size == talks.proposals.size
  proved require every at, together in with_needs { is_with_needs(talks.proposals, at, together) }

  if packages.rivalry(talks.proposals, chosen) is not none { return }

  // A circle doesn't end the search, since another proposal may undo it.
  if score_of(actions, talks, chosen) is some(score) {
    consider(edit best, Package { chosen, score })
    if score.hard == 0 and score.soft == 0 { return }
  }

  for at in from..with_needs.size {
    var larger = copy with_needs[at]
    larger.remove_all(chosen)

    // A set is only reached by way of the earliest proposal that it adds, so it's tried once.
    if larger.first_from(0) != at { continue }
    larger.add_all(chosen)
    try_from(actions, talks, with_needs, edit best, larger, at + 1)
  }
}

// It's none if the amended draft is circular.
fn score_of(actions: Actions, talks: Talks, chosen: BitSet) -> Score? {
  proved require talks.is_well_numbered() and is_complete(talks.proposals, chosen)

  draft = packages.combined(talks.proposals, chosen).applied_to(talks.draft)
  left = clashes.find(actions, draft) catch _ { return none }
  hard = left.count(clash => clash.severity() == :hard)
  Score { hard, soft: left.size - hard }
}

fn consider(edit best: List<Package>, take package: Package) {
  if best.any(other => other.beats(package)) { return }
  best.retain(other => not package.beats(other))
  best.push(package)
}
