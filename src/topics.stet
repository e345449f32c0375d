// Splits proposals into topics that can be settled apart.
//
// Whether two articles clash in a situation depends only on those two, and on the articles above
// them that cover it. No two topics have a say in the same clash or the same circle, so what they
// do to the counts of clashes adds up. A package is then best just when each topic's part of it is.
//
// In the example at the top of prospects.stet, ban-first and repeal both have a say in whether 1
// and 2 clash, so they're one topic. Neither reaches the east, so open-east is another.
import bitset { BitSet }
import graph
import ./actions { Actions }
import ./articles { Article }
import ./clashes { Clash }
import ./packages
import ./precedence { conflict }
import ./prospects { Prospects }
import ./talks { Talks }

// Its draft has just the articles that bear on it. `positions` says where each of its proposals
// stands in the talks that were split.
pub data Topic { talks: Talks, positions: List<Size> }

// `before` has the clashes of the draft as it is.
pub fn split(actions: Actions, talks: Talks, before: [Clash]) -> List<Topic> {
  claim if talks.is_well_numbered() {
    every topic in result { topic.talks.is_well_numbered() }
  }

  prospects = Prospects(talks)
  precedence = prospects.precedence()

  // Proposals that are tied, directly or through others, are one topic.
  var ties = graph.UnionFind.new()
  for (needer, needed) in packages.needs_among(talks.proposals) { tie(edit ties, [needer, needed]) }

  // Any circle lies within one component. An article that's in none is a component by itself, so
  // this ties rivals too, which `any_changer` relies on.
  for component in precedence.strongly_connected_components().to_lists() {
    tie(edit ties, component.flat_map(node => prospects.changers[node]))
  }

  // A proposal's stakes are nodes that its topic's draft has to keep. They start as those that it
  // changes. In the example, open-east starts with 4, and gains 1 from the contest of 1 and 4.
  var stakes = talks.proposals.map(
    proposal => BitSet.of(proposal.numbers().map(number => prospects.nodes[number]))
  )
  each_contest(actions, prospects, before, contest => {
    tie(edit ties, contest.changers)

    // They're all in one topic now, and a topic pools its proposals' stakes, so any one will do.
    for node in contest.nodes { stakes[contest.changers[0]].add(node) }
  })

  var topics = Map<Size, List<Size>>()
  for at, label in ties.labels(talks.proposals.size) { topics.get_or_insert(label, []).push(at) }
  superiors = precedence.reversed()
  var found = List<Topic>()
  for _, positions in topics {
    // It keeps the articles at stake, and all that any version puts above them.
    // allow(slow-guard): it only looks at the starting nodes, as the search does anyway.
    is_kept = superiors.reached(positions.flat_map(at => stakes[at].list()))
    draft = talks.draft.filter(article => is_kept[prospects.nodes[article.number]])
    proposals = positions.map(at => talks.proposals[at])
    found.push(Topic { talks: Talks { draft, proposals }, positions })
  }

  found
}

fn tie(edit ties: graph.UnionFind, proposals: [Size]) {
  for at in proposals { _ = ties.union(proposals[0], at) }
}

// Two articles that could clash, and a changer of each article that has a say in whether they do.
// The example has two: that of 1 and 2 has ban-first and repeal, and that of 1 and 4 has open-east.
data Contest { nodes: [Size; 2], changers: List<Size> }

// It leaves out those that no proposal has a say in.
fn each_contest(actions: Actions, prospects: Prospects, before: [Clash], visit: fn(Contest)) {
  says = prospects.says(actions)
  in_draft = Map.of(before, clash => {
    (
      in_order(prospects.nodes[clash.first.number], prospects.nodes[clash.second.number]),
      clash.situations,
    )
  })

  for at, one in prospects.versions {
    for earlier, other in prospects.versions[..at] {
      if says[at].is_empty() and says[earlier].is_empty() { continue }
      if one.node == other.node or not could_clash(actions, one.article, other.article) { continue }
      var area = one.article.scope.intersection(other.article.scope)
      if area.is_empty() { continue }
      nodes = in_order(one.node, other.node)
      bearing = says[at].filter(say => say.bears_on(actions, other.article))
        + says[earlier].filter(say => say.bears_on(actions, one.article))

      // If nothing can cause their clash, it can only be where the draft already has it.
      if not bearing.any(say => say.can_cause_clash and prospects.meets(say.source, area)) {
        area = in_draft.get(nodes) else continue
      }

      changers = BitSet.of(bearing.map(say => say.source))
        .list()
        .filter(source => prospects.meets(source, area))
        .map(source => any_changer(prospects, source))
      if not changers.is_empty() { visit(Contest { nodes, changers }) }
    }
  }
}

// One of the proposals that change this version's article. They're rivals, so `split` has tied them
// already, and whatever is tied to one is tied to all. A version that has a say always has one.
fn any_changer(prospects: Prospects, version: Size) -> Size {
  prospects.changers[prospects.versions[version].node][0]
}

fn in_order(a: Size, b: Size) -> [Size; 2] { [min(a, b), max(a, b)] }

// This follows `clashes.is_clash` and `clashes.no_false_alarm`.
fn could_clash(actions: Actions, a: Article, b: Article) -> Bool {
  conflict(actions, a, b) and not a.has_precedence_over(b) and not b.has_precedence_over(a)
}
