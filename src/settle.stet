// The report that `duties settle` prints.
import bitset { BitSet }
import ./actions { Actions }
import ./articles { have_own_numbers, rank }
import ./audience { Audience }
import ./clashes { Clash, are_the_clashes }
import ./outcomes { comparison_is_true, is_true }
import ./packages
import ./phrases
import ./proposals { Comparison, Proposal }
import ./reports { Report }
import ./search
import ./shortlist { Shortlist }
import ./talks { Talks }
import ./topics
import ./treaty { BadRequest, Treaty }

// Fails if a proposal can't be rejected, or the draft's own precedence is circular.
pub fn report(treaty: Treaty, rejected: [Text]) -> Report {
  talks = Talks { draft: treaty.draft, proposals: candidates(treaty, rejected) }
  before = clashes.find(treaty.actions, treaty.draft)
  best = find_best(treaty.actions, talks, before)

  var text = phrases.adoptions(treaty), has_clashes = false
  for at, package in best.shown {
    names = packages.names(talks.proposals, package)
    comparison = try_package(treaty, before, names)
    if Audience.everyone.count_left(before, comparison) > 0 { has_clashes = true }
    text += "Package {at + 1}: {if names.is_empty() { "no proposals" } else { names.join(", ") }}\n"
    text += describe_package(treaty, before, comparison)
    text += "\n"
  }

  Report { text: text + describe_total(talks.proposals, best), has_clashes, errors: [] }
}

// The open proposals, less each that's rejected, has an adopted rival or needs one of those.
fn candidates(treaty: Treaty, rejected: [Text]) -> List<Proposal> {
  claim if succeeds {
    every proposal in result { have_own_numbers(proposal.wordings) }
  }

  var barred = BitSet.new()
  for name in rejected {
    if treaty.adopted.any(proposal => proposal.name == name) {
      fail BadRequest { message: "can't reject {name}: it's adopted" }
    }

    at = treaty.proposals.find_where(proposal => proposal.name == name)
      else fail BadRequest { message: "there is no proposal {name}" }
    barred.add(at)
  }

  for at, proposal in treaty.proposals {
    if treaty.obstacle(proposal) is not none { barred.add(at) }
  }

  var left = List<Proposal>()
  for at, together in packages.with_needs(treaty.proposals) {
    if not together.has_any(barred) { left.push(treaty.proposals[at]) }
  }

  left
}

fn find_best(actions: Actions, talks: Talks, before: [Clash]) -> Shortlist {
  proved require talks.is_well_numbered()

  var best = Shortlist.of([BitSet.new()])
  for topic in topics.split(actions, talks, before) {
    found = search.best_packages(actions, topic.talks)
      .map(package => BitSet.of(package.list().map(at => topic.positions[at])))
    best = best.joined(Shortlist.of(found))
  }

  best
}

// It adopts the package just as `--adopt` would, so that `check` can't disagree.
fn try_package(treaty: Treaty, before: [Clash], package: [Text]) -> Comparison {
  proved require rank(treaty.draft) returns ranking
    and are_the_clashes(treaty.actions, ranking.articles, before)
  claim rank(treaty.draft) returns ranking
    and treaty.adopting(package) returns settled
    and rank(settled.draft) returns reranked
    and is_true(result, treaty.actions, ranking.articles, before, reranked.articles)

  settled = treaty.adopting(package) catch _ { panic("a package can be adopted") }
  after = clashes.find(treaty.actions, settled.draft) catch _ { panic("a package makes no circle") }
  proof comparison_is_true(
    treaty.actions,
    rank(treaty.draft).articles,
    before,
    rank(settled.draft).articles,
    after,
  )
  proposals.compare(before, after)
}

// Every clash of the draft gets a line, even one that the package doesn't change.
fn describe_package(treaty: Treaty, before: [Clash], comparison: Comparison) -> Text {
  var text = ""
  for at, effect in comparison.effects {
    remarks = Audience.everyone.remarks(before[at].situations, effect)
    text += if remarks.is_empty() {
      "  Leaves the clash {reports.between(before[at])}\n"
    } else {
      reports.describe_remarks(treaty, before[at], remarks)
    }
  }

  for clash in comparison.new_clashes { text += reports.describe_new_clash(treaty, clash) }
  text + reports.describe_left(Audience.everyone.count_left(before, comparison))
}

fn describe_total(proposals: [Proposal], best: Shortlist) -> Text {
  if best.shown.size == 1 { return "1 best package.\n" }
  shared = packages.names(proposals, best.in_every)
  var text = if shared.is_empty() { "" } else { "In every best package: {shared.join(", ")}\n" }
  text += "{best.count.decimal().with_commas()} best packages"
  text + if best.shows_all() { ".\n" } else { ", {best.shown.size} shown.\n" }
}
