// Splits proposals into topics that can be settled apart.
//
// Whether two articles clash in a situation depends only on those two, and on the articles above
// them that cover it. No two topics have a say in the same clash or the same circle, so what they
// do to the counts of clashes adds up. A package is then best just when each topic's part of it is.
import bitset { BitSet }
import graph
import ./actions { Actions }
import ./articles { Article }
import ./packages
import ./precedence { conflict }
import ./search { Talks }

// Its draft has just the articles that bear on it. `positions` says where each of its proposals
// stands in the talks that were split.
pub data Topic { talks: Talks, positions: List<Size> }

// One wording of an article, from the draft or a proposal. `node` stands for the article's number.
data Version { article: Article, node: Size }

// All that the draft could become.
data Prospects {
  nodes: Map<Text, Size>,
  versions: List<Version>,
  changers: List<List<Size>>,  // for each node, the proposals that change it
}

pub fn split(actions: Actions, talks: Talks) -> List<Topic> {
  claim if talks.is_well_numbered() {
    every topic in result { topic.talks.is_well_numbered() }
  }

  prospects = Prospects(talks)
  precedence = prospects.precedence()
  var ties = graph.UnionFind.new()
  for (needer, needed) in packages.needs_among(talks.proposals) { tie(edit ties, [needer, needed]) }

  // Any circle lies within one component. An article that's in none is a component by itself, so
  // this ties rivals too.
  for component in precedence.strongly_connected_components().to_lists() {
    tie(edit ties, component.flat_map(node => prospects.changers[node]))
  }

  // For each proposal, the nodes that it changes, and those of some clashes that it has a say in.
  // Between them, a topic's proposals have the nodes of all its clashes.
  var stakes = talks.proposals.map(
    proposal => BitSet.of(proposal.numbers().map(number => prospects.nodes[number]))
  )
  prospects.each_contest(actions, precedence, contest => {
    tie(edit ties, contest.changers)
    for node in contest.nodes { stakes[contest.changers[0]].add(node) }
  })

  var topics = Map<Size, List<Size>>()
  for at, label in ties.labels(talks.proposals.size) { topics.get_or_insert(label, []).push(at) }
  superiors = precedence.reversed()
  var found = List<Topic>()
  for _, positions in topics {
    // allow(slow-guard): it only looks at the starting nodes, as the search does anyway.
    is_kept = superiors.reached(positions.flat_map(at => stakes[at].list()))
    draft = talks.draft.filter(article => is_kept[prospects.nodes[article.number]])
    proposals = positions.map(at => talks.proposals[at])
    found.push(Topic { talks: Talks { draft, proposals }, positions })
  }

  found
}

fn tie(edit ties: graph.UnionFind, proposals: [Size]) {
  for at in proposals { _ = ties.union(proposals[0], at) }
}

fn Prospects.new(talks: Talks) -> Prospects {
  var nodes = Map<Text, Size>(), versions = List<Version>()
  for article in talks.draft + talks.proposals.flat_map(proposal => proposal.wordings) {
    versions.push(Version { article, node: nodes.get_or_insert(article.number, nodes.size) })
  }

  var changers = List.filled(nodes.size, List<Size>())
  for at, proposal in talks.proposals {
    for number in proposal.numbers() { changers[nodes[number]].push(at) }
  }

  Prospects { nodes, versions, changers }
}

// The nodes that the article overrides or is an exception to. A link to a deleted one has lapsed.
fn Prospects.below(self, article: Article) -> List<Int> {
  article.overrides.union(article.exception_to).filter_map(number => @nodes.get(number))
}

// It has every link that any version has.
fn Prospects.precedence(self) -> graph.Graph {
  var links = List.filled(@nodes.size, List<Int>())
  for version in @versions { links[version.node] += @below(version.article) }
  graph.Graph.of_lists(links)
}

// For each node, the versions of it and above it that a proposal could bring in or take out.
fn Prospects.swaying(self, precedence: graph.Graph) -> List<BitSet> {
  var swaying = List.filled(@nodes.size, BitSet.new())
  for at, version in @versions {
    if @changers[version.node].is_empty() { continue }
    swaying[version.node].add(at)

    // allow(slow-guard): it only looks at the starting nodes, as the search does anyway.
    for node in precedence.reachable(@below(version.article)) { swaying[node].add(at) }
  }

  swaying
}

// Two articles that could clash, and a changer of each article that has a say in whether they do.
data Contest { nodes: [Size; 2], changers: List<Size> }

// It leaves out those that no proposal has a say in.
fn Prospects.each_contest(self, actions: Actions, precedence: graph.Graph, visit: fn(Contest)) {
  swaying = @swaying(precedence)
  for at, one in @versions {
    for other in @versions[..at] {
      if one.node == other.node or not conflict(actions, one.article, other.article) { continue }
      var above = copy swaying[one.node]
      above.add_all(swaying[other.node])
      if above.is_empty() { continue }
      shared = one.article.scope.intersection(other.article.scope)
      changers = above.list()
        .filter(version => not @versions[version].article.scope.intersection(shared).is_empty())
        .map(version => @changers[@versions[version].node][0])
      if not changers.is_empty() { visit(Contest { nodes: [one.node, other.node], changers }) }
    }
  }
}
