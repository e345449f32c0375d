// Sets of proposals that are taken together. A set holds positions in a list of proposals.
import bitset { BitSet }
import graph
import ./articles { have_own_numbers }
import ./proposals { Proposal }

pub spec fn is_within(chosen: BitSet, other: BitSet) -> Bool {
  every at: Int {
    if chosen.has(at) { other.has(at) }
  }
}

// Whether the proposal at `at` names the one at `other` in a `needs`.
pub spec fn is_need(proposals: [Proposal], at: Int, other: Int) -> Bool {
  0 <= at < proposals.size
    and 0 <= other < proposals.size
    and proposals[at].needs.has(proposals[other].name)
}

// Whether the set has only positions in the list, and all that those proposals need.
pub spec fn is_complete(proposals: [Proposal], chosen: BitSet) -> Bool {
  (every at: Int {
    if chosen.has(at) { 0 <= at < proposals.size }
  })
    and every at in 0..proposals.size {
      every other in 0..proposals.size {
        if chosen.has(at) and is_need(proposals, at, other) { chosen.has(other) }
      }
    }
}

// Whether `together` has the proposal at `at` and all that it needs, and no more.
pub spec fn is_with_needs(proposals: [Proposal], at: Int, together: BitSet) -> Bool {
  together.has(at) and is_complete(proposals, together) and every other: BitSet {
    if other.has(at) and is_complete(proposals, other) { is_within(together, other) }
  }
}

// For each proposal, the set of it and all that it needs, directly or through others. A needed one
// that isn't in the list is taken to be adopted already.
pub fn with_needs(proposals: [Proposal]) -> List<BitSet> {
  claim result.size == proposals.size
  claim every at, together in result { is_with_needs(proposals, at, together) }

  links = needs_among(proposals)
  needs = graph.Graph.from_edges(proposals.size, links) else panic("a link joins two proposals")
  List.filled_by(proposals.size, at => reached_from(at, needs, proposals))
}

fn reached_from(start: Size, needs: graph.Graph, proposals: [Proposal]) -> BitSet {
  proved require start < needs.node_count == proposals.size
  proved require every at in 0..proposals.size {
    every other in 0..proposals.size {
      if is_need(proposals, at, other) { needs.has_edge(at, u32.wrap(other)) }
    }
  }

  proved require every at: Size {
    every other: u32 {
      if needs.has_edge(at, other) { is_need(proposals, at, Int(other)) }
    }
  }

  claim is_with_needs(proposals, start, result)

  // allow(slow-guard): it only looks at the starting nodes, as the search does anyway.
  reached = needs.reachable([start])
  prove every other: BitSet {
    if other.has(start) and is_complete(proposals, other) {
      every found in reached { other.has(Int(found)) }
    }
  }

  BitSet.of(reached.map(found => Size(found)))
}

// Each proposal's position, with that of each one that it names in a `needs`.
pub fn needs_among(proposals: [Proposal]) -> List<(Int, Int)> {
  claim every link: (Int, Int) { result.has(link) == is_need(proposals, link.0, link.1) }

  var links = List<(Int, Int)>()
  for at, proposal in proposals {
    invariant every link: (Int, Int) {
      links.has(link) == (link.0 < at and is_need(proposals, link.0, link.1))
    }

    if proposal.needs.is_empty() { continue }
    for other, needed in proposals {
      invariant every link: (Int, Int) {
        links.has(link) == (link < (at, other) and is_need(proposals, link.0, link.1))
      }

      if proposal.needs.has(needed.name) { links.push((at, other)) }
    }
  }

  links
}

pub spec fn has_rivals(proposals: [Proposal], chosen: BitSet) -> Bool {
  any second in 0..proposals.size {
    any first in 0..second {
      chosen.has(first) and chosen.has(second) and proposals[first].is_rival_of(proposals[second])
    }
  }
}

// Two proposals, and an article that they both change.
pub data Rivalry { first: Size, second: Size, number: Text }

pub fn rivalry(proposals: [Proposal], chosen: BitSet) -> Rivalry? {
  claim (result is not none) == has_rivals(proposals, chosen)

  var changers = Map<Text, Size>()
  members = chosen.list()
  for done, second in members {
    invariant every number, first in changers {
      members[..done].has(first) and first < proposals.size and proposals[first].changes(number)
    }

    invariant every first in members[..done] {
      first < proposals.size and every number: Text {
        if proposals[first].changes(number) { changers.get(number) == first }
      }
    }

    numbers = proposals[second].numbers()
    for seen, number in numbers {
      invariant every earlier in numbers[..seen] { changers.get(earlier) == second }

      first = changers.get_or_insert(number, second)
      if first != second { return Rivalry { first, second, number } }
    }
  }

  none
}

// In file order.
pub fn names(proposals: [Proposal], chosen: BitSet) -> List<Text> {
  chosen.list().map(at => proposals[at].name)
}

// One proposal that makes all of the chosen ones' changes. Every trial of a proposal or a package
// is made with this, so none goes without what it needs.
pub fn combined(proposals: [Proposal], chosen: BitSet) -> Proposal {
  proved require is_complete(proposals, chosen)
  proved require every proposal in proposals { have_own_numbers(proposal.wordings) }
  require rivalry(proposals, chosen) is none
  claim have_own_numbers(result.wordings)

  // It has all of their changes, and no others.
  claim every number: Text {
    result.deletions.has(number)
      == any at, proposal in proposals { chosen.has(at) and proposal.deletions.has(number) }
  }

  claim every wording in result.wordings {
    any at, proposal in proposals {
      chosen.has(at) and any own in proposal.wordings { identical(own, wording) }
    }
  }

  claim every at, proposal in proposals {
    if chosen.has(at) {
      every own in proposal.wordings {
        any wording in result.wordings { identical(own, wording) }
      }
    }
  }

  // It depends only on which are chosen.
  claim chosen.list() returns _
  claim result.name == "" and result.title == "" and identical(result.needs, Set<Text>())
  claim identical(result.wordings, chosen.list().flat_map(at => proposals[at].wordings))
  claim result.deletions == chosen.list().flat_map(at => proposals[at].deletions)

  var whole = Proposal { name: "" }
  members = chosen.list()
  for done, at in members {
    invariant have_own_numbers(whole.wordings)
    invariant every number: Text {
      whole.deletions.has(number)
        == any earlier in 0..done { proposals[members[earlier]].deletions.has(number) }
    }

    invariant every wording in whole.wordings {
      any earlier in 0..done {
        any own in proposals[members[earlier]].wordings { identical(own, wording) }
      }
    }

    invariant every earlier in 0..done {
      every own in proposals[members[earlier]].wordings {
        any wording in whole.wordings { identical(own, wording) }
      }
    }

    prove every earlier in 0..done { not proposals[members[earlier]].is_rival_of(proposals[at]) }
    prove every wording in whole.wordings { not proposals[at].changes(wording.number) }
    whole.wordings += proposals[at].wordings
    whole.deletions += proposals[at].deletions
  }

  whole
}
