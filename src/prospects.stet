// All that a draft could become, and which of its articles' versions have a say in which others.
//
// Adopting a proposal brings some versions in and takes others out. This follows each such change
// down through the rules of precedence.stet, to all that it could alter within its own scope. It
// may find a say that never comes to anything, but misses none.
import graph
import ./actions { Actions, Rule }
import ./articles { Article }
import ./precedence { displaces }
import ./regions { Region }
import ./search { Talks }

// One wording of an article, from the draft or a proposal. `node` stands for the article's number.
pub data Version { article: Article, node: Size, is_proposed: Bool }

pub data Prospects {
  nodes: Map<Text, Size>,
  versions: List<Version>,
  wordings: List<List<Int>>,   // for each node, its versions
  changers: List<List<Size>>,  // for each node, the proposals that change it
}

pub fn Prospects.new(talks: Talks) -> Prospects {
  var nodes = Map<Text, Size>(), versions = List<Version>()
  for at, article in talks.draft + talks.proposals.flat_map(proposal => proposal.wordings) {
    node = nodes.get_or_insert(article.number, nodes.size)
    versions.push(Version { article, node, is_proposed: at >= talks.draft.size })
  }

  var wordings = List.filled(nodes.size, List<Int>())
  for at, version in versions { wordings[version.node].push(at) }
  var changers = List.filled(nodes.size, List<Size>())
  for at, proposal in talks.proposals {
    for number in proposal.numbers() { changers[nodes[number]].push(at) }
  }

  Prospects { nodes, versions, wordings, changers }
}

// A link to a deleted article has lapsed.
fn Prospects.nodes_of(self, numbers: Set<Text>) -> List<Int> {
  numbers.filter_map(number => @nodes.get(number))
}

// It joins nodes, and has every override and exception that any version has.
pub fn Prospects.precedence(self) -> graph.Graph {
  var links = List.filled(@nodes.size, List<Int>())
  for version in @versions {
    links[version.node] += @nodes_of(version.article.overrides.union(version.article.exception_to))
  }

  graph.Graph.of_lists(links)
}

pub fn Prospects.meets(self, version: Size, area: Region) -> Bool {
  not @versions[version].article.scope.intersection(area).is_empty()
}

// The links between versions. `rules_above` has the rules of those that could prevail over each.
data Links { overrides: graph.Graph, exceptions: graph.Graph, rules_above: List<List<Rule>> }

fn Prospects.links(self) -> Links {
  overrides = graph.Graph.of(@versions, (edges, version) => {
    for node in @nodes_of(version.article.overrides) { edges.add_all(@wordings[node]) }
  })

  exceptions = graph.Graph.of(@versions, (edges, version) => {
    for node in @nodes_of(version.article.exception_to) { edges.add_all(@wordings[node]) }
  })

  var overridden = Map<Rule, List<Int>>()
  for at, version in @versions {
    rule = version.article.rule else continue
    for lower in overrides.successors(at) { overridden.get_or_insert(rule, []).push(lower) }
  }

  var rules_above = List.filled(@versions.size, List<Rule>())
  for rule, starts in overridden {
    // allow(slow-guard): it only looks at the starting nodes, as the search does anyway.
    for lower in overrides.reachable(starts) { rules_above[lower].push(rule) }
  }

  Links { overrides, exceptions, rules_above }
}

// What may be true of a version in a situation. A rule is that of another, which is in force there.
type Fact = applies | in_force | outranked(by: Rule) | gives_way(to: Rule)

// A fact that a package could make true where the draft has it false, or else the reverse.
data Shift { version: Size, fact: Fact, is_gained: Bool }

// The shifts that this one could lead to directly.
fn Prospects.consequences(self, actions: Actions, links: Links, shift: Shift) -> List<Shift> {
  article = @versions[shift.version].article
  var next = List<Shift>(), carried = List<Rule>()
  match shift.fact {
    :applies => {
      next.push(Shift { ..shift, fact: :in_force })
      carried += links.rules_above[shift.version]
    }
    :in_force => {
      for lower in links.exceptions.successors(shift.version) {
        if displaces(actions, article, @versions[lower].article) {
          next.push(Shift { version: lower, fact: :applies, is_gained: not shift.is_gained })
        } else if article.rule is some(rule) {
          next.push(Shift { ..shift, version: lower, fact: :gives_way(rule) })
        }
      }

      if article.rule is some(rule) { carried.push(rule) }
    }
    :outranked(winner) => {
      if article.rule is some(rule) and actions.conflict(winner, rule) {
        next.push(
          if actions.only_gives_way(rule, winner) {
            Shift { ..shift, fact: :gives_way(winner) }
          } else {
            Shift { ..shift, fact: :in_force, is_gained: not shift.is_gained }
          }
        )
      }

      carried.push(winner)
    }
    :gives_way(_) => {}
  }

  for rule in carried {
    for lower in links.overrides.successors(shift.version) {
      next.push(Shift { ..shift, version: lower, fact: :outranked(rule) })
    }
  }

  next
}

// The articles that the version links to just as every other version of its node does. There are
// none unless one of those is always in the draft, and they only differ in their links.
fn Prospects.repeated_links(self, version: Version) -> Set<Text> {
  own = version.article
  others = @wordings[version.node].map(at => @versions[at].article)
  is_always_there = others.size > @changers[version.node].size
  is_alike = others.all(other => {
    other.rule == own.rule
      and other.scope.without(own.scope).is_empty()
      and own.scope.without(other.scope).is_empty()
  })

  if not (is_always_there and is_alike) { return Set() }
  own.overrides.union(own.exception_to).filter(number => {
    others.all(other => {
      other.overrides.has(number) == own.overrides.has(number)
        and other.exception_to.has(number) == own.exception_to.has(number)
    })
  })
}

// The version at `source`, by coming or going, could alter another's clashes.
pub type Say {
  pub readonly source: Size,
  pub readonly can_cause_clash: Bool,  // otherwise it can only settle one
  conceded: Rule?,                     // it's only about the clashes over this rule's action
}

// Whether it's about the clash with this article.
pub fn Say.bears_on(self, actions: Actions, opponent: Article) -> Bool {
  won = @conceded else return true
  opponent.rule is some(asked) and actions.are_synonyms(asked.action, won.action)
}

// For each version, the says that others have in its clashes. If it can come or go, it has one too.
pub fn Prospects.says(self, actions: Actions) -> List<List<Say>> {
  links = @links()
  var says = List.filled(@versions.size, List<Say>())
  for source, version in @versions {
    if @changers[version.node].is_empty() { continue }
    start = Shift { version: source, fact: :applies, is_gained: version.is_proposed }
    repeated = @repeated_links(version)
    var is_near = Map<Size, Bool>()
    shifts = graph.reachable([start], shift => {
      @consequences(actions, links, shift).filter(next => {
        if shift.version == source and repeated.has(@versions[next.version].article.number) {
          return false
        }

        is_near.get_or_insert_by(next.version, () => @meets(next.version, version.article.scope))
      })
    })

    for shift in shifts {
      says[shift.version].push(match shift.fact {
        :in_force => Say { source, can_cause_clash: shift.is_gained, conceded: none }
        :gives_way(winner) => Say { source, can_cause_clash: not shift.is_gained, conceded: winner }
        :applies | :outranked(_) => continue
      })
    }
  }

  says
}
