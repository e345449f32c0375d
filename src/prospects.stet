// All that a draft could become, and which of its articles' versions have a say in which others.
//
// Adopting a proposal brings some versions in and takes others out. This follows each such change
// down through the rules of precedence.stet, to all that it could alter within its own scope. It
// may find a say that never comes to anything, but misses none. That's only tested, so if you
// change a rule of precedence, change the part of `consequences` that names it too.
//
// The comments here and in topics.stet use this treaty, which their tests work through:
//
//   article 1   must land
//   article 2   must not keep, in the north
//   article 3   exception to 1, in the north
//   article 4   must not keep, in the east
//   ban-first   amends 2, so that it overrides 1 as well
//   repeal      deletes 3
//   open-east   deletes 4
import graph
import ./actions { Actions, Rule }
import ./articles { Article }
import ./precedence { displaces }
import ./regions { Region }
import ./talks { Talks }

// One wording of an article, from the draft or a proposal. `node` stands for the article's number.
// The example has four nodes and five versions, since ban-first gives article 2 a second one.
pub data Version { article: Article, node: Size, is_proposed: Bool }

pub data Prospects {
  nodes: Map<Text, Size>,      // by article number
  versions: List<Version>,     // the draft's, and then the proposed ones
  wordings: List<List<Int>>,   // for each node, its versions
  changers: List<List<Size>>,  // for each node, the proposals that change it
}

pub fn Prospects.new(talks: Talks) -> Prospects {
  var nodes = Map<Text, Size>(), versions = List<Version>()
  for at, article in talks.draft + talks.proposals.flat_map(proposal => proposal.wordings) {
    node = nodes.get_or_insert(article.number, nodes.size)
    versions.push(Version { article, node, is_proposed: at >= talks.draft.size })
  }

  var wordings = List.filled(nodes.size, List<Int>())
  for at, version in versions { wordings[version.node].push(at) }
  var changers = List.filled(nodes.size, List<Size>())
  for at, proposal in talks.proposals {
    for number in proposal.numbers() { changers[nodes[number]].push(at) }
  }

  Prospects { nodes, versions, wordings, changers }
}

// A link to a deleted article has lapsed.
fn Prospects.nodes_of(self, numbers: Set<Text>) -> List<Int> {
  numbers.filter_map(number => @nodes.get(number))
}

// It joins nodes, and has every override and exception that any version has.
pub fn Prospects.precedence(self) -> graph.Graph {
  var links = List.filled(@nodes.size, List<Int>())
  for version in @versions {
    links[version.node] += @nodes_of(version.article.overrides.union(version.article.exception_to))
  }

  graph.Graph.of_lists(links)
}

pub fn Prospects.meets(self, version: Size, area: Region) -> Bool {
  not @versions[version].article.scope.intersection(area).is_empty()
}

// The links between versions. `rules_above` has the rules of those that could prevail over each.
data Links { overrides: graph.Graph, exceptions: graph.Graph, rules_above: List<List<Rule>> }

fn Prospects.links(self) -> Links {
  overrides = graph.Graph.of(@versions, (edges, version) => {
    for node in @nodes_of(version.article.overrides) { edges.add_all(@wordings[node]) }
  })

  exceptions = graph.Graph.of(@versions, (edges, version) => {
    for node in @nodes_of(version.article.exception_to) { edges.add_all(@wordings[node]) }
  })

  var overridden = Map<Rule, List<Int>>()
  for at, version in @versions {
    rule = version.article.rule else continue
    for lower in overrides.successors(at) { overridden.get_or_insert(rule, []).push(lower) }
  }

  var rules_above = List.filled(@versions.size, List<Rule>())
  for rule, starts in overridden {
    // allow(slow-guard): it only looks at the starting nodes, as the search does anyway.
    for lower in overrides.reachable(starts) { rules_above[lower].push(rule) }
  }

  Links { overrides, exceptions, rules_above }
}

// What may be true of a version in a situation. A rule is that of another, which is in force there.
type Fact =
  | applies              // as in `precedence.applies`
  | in_force             // as in `precedence.is_in_force`
  | outranked(by: Rule)  // the other `prevails` over it, whether or not they conflict
  | gives_way(to: Rule)  // the other `wins` against it, but it `only_gives_way`

// A fact that a package could make true where the draft has it false, or else the reverse.
//
// With repeal, 3 loses `applies` and then `in_force`, so 1 gains `applies` and then `in_force`.
// With ban-first, the new 2 gains both, so 1 gains `outranked` and then loses `in_force`.
data Shift { version: Size, fact: Fact, is_gained: Bool }

// The shift of a fact that this one helps to make true, so both are gained or both are lost.
fn Shift.supporting(self, version: Size, fact: Fact) -> Shift {
  Shift { version, fact, is_gained: @is_gained }
}

// The shift of a fact that this one rules out, so one is gained where the other is lost.
fn Shift.preventing(self, version: Size, fact: Fact) -> Shift {
  Shift { version, fact, is_gained: not @is_gained }
}

// The shifts that this one could lead to directly. Each spec function in precedence.stet says what
// a fact depends on, and this says what depends on a fact. So wherever one of those functions uses
// a fact, that fact's arm needs a step. The comment on each step names its function.
fn Prospects.consequences(self, actions: Actions, links: Links, shift: Shift) -> List<Shift> {
  own = shift.version
  article = @versions[own].article
  var next = List<Shift>()
  match shift.fact {
    :applies => {
      // `is_in_force`: only an article that applies is in force.
      next.push(shift.supporting(own, :in_force))

      // `prevails`: a chain of overrides only passes through an article that applies.
      for rule in links.rules_above[own] { outrank_overridden(edit next, links, shift, rule) }
    }
    :in_force => {
      for lower in links.exceptions.successors(own) {
        if displaces(actions, article, @versions[lower].article) {
          // `applies`: an exception in force stops the article that it displaces from applying.
          next.push(shift.preventing(lower, :applies))
        } else if article.rule is some(rule) {
          // `is_above`: an exception in force that doesn't displace an article still wins.
          next.push(shift.supporting(lower, :gives_way(rule)))
        }
      }

      // `is_in_force` and `is_above`: an override only counts while its article is in force.
      if article.rule is some(rule) { outrank_overridden(edit next, links, shift, rule) }
    }
    :outranked(winner) => {
      if article.rule is some(rule) and actions.conflict(winner, rule) {
        if actions.only_gives_way(rule, winner) {
          // `wins`: a loser that stays in force gives way.
          next.push(shift.supporting(own, :gives_way(winner)))
        } else {
          // `is_in_force`: any other loser is set aside.
          next.push(shift.preventing(own, :in_force))
        }
      }

      // `prevails`: the chain goes on to all that this article overrides.
      outrank_overridden(edit next, links, shift, winner)
    }
    // No rule of precedence depends on this. It only matters to clashes, which `says` sees to.
    :gives_way(_) => {}
  }

  next
}

// Carries a rule down to each version that the shifted one overrides.
fn outrank_overridden(edit next: List<Shift>, links: Links, shift: Shift, rule: Rule) {
  for lower in links.overrides.successors(shift.version) {
    next.push(shift.supporting(lower, :outranked(rule)))
  }
}

// The articles that the version links to just as every other version of its node does. There are
// none unless one of those is always in the draft, and they only differ in their links.
fn Prospects.repeated_links(self, version: Version) -> Set<Text> {
  own = version.article
  others = @wordings[version.node].map(at => @versions[at].article)
  is_always_there = others.size > @changers[version.node].size
  is_alike = others.all(other => {
    other.rule == own.rule
      and other.scope.without(own.scope).is_empty()
      and own.scope.without(other.scope).is_empty()
  })

  if not (is_always_there and is_alike) { return Set() }
  own.overrides.union(own.exception_to).filter(number => {
    others.all(other => {
      other.overrides.has(number) == own.overrides.has(number)
        and other.exception_to.has(number) == own.exception_to.has(number)
    })
  })
}

// The version at `source`, by coming or going, could alter another's clashes. In the example, two
// have a say in those of 1: article 3 can cause one by going, and the new 2 can settle one by
// coming.
pub type Say {
  pub readonly source: Size,
  pub readonly can_cause_clash: Bool,  // otherwise it can only settle one
  conceded: Rule?,                     // it's only about the clashes over this rule's action
}

// Whether it's about the clash with this article. This follows `concessions.echoes`.
pub fn Say.bears_on(self, actions: Actions, opponent: Article) -> Bool {
  won = @conceded else return true
  opponent.rule is some(asked) and actions.are_synonyms(asked.action, won.action)
}

// For each version, the says that others have in its clashes. If it can come or go, it has one too.
pub fn Prospects.says(self, actions: Actions) -> List<List<Say>> {
  links = @links()
  var says = List.filled(@versions.size, List<Say>())
  for source, version in @versions {
    if @changers[version.node].is_empty() { continue }

    // A proposed version can only come, and one in the draft can only go.
    start = Shift { version: source, fact: :applies, is_gained: version.is_proposed }
    repeated = @repeated_links(version)
    var is_near = Map<Size, Bool>()
    shifts = graph.reachable([start], shift => {
      @consequences(actions, links, shift).filter(next => {
        // What one version takes away by such a link, the next puts back.
        if shift.version == source and repeated.has(@versions[next.version].article.number) {
          return false
        }

        // Nothing changes outside the source's own scope.
        is_near.get_or_insert_by(next.version, () => @meets(next.version, version.article.scope))
      })
    })

    // This follows `clashes.is_clash`: each article has to be in force, and not concede the other's
    // action.
    for shift in shifts {
      says[shift.version].push(match shift.fact {
        :in_force => Say { source, can_cause_clash: shift.is_gained, conceded: none }
        :gives_way(winner) => Say { source, can_cause_clash: not shift.is_gained, conceded: winner }
        :applies | :outranked(_) => continue
      })
    }
  }

  says
}
