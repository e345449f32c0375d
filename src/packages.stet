// Sets of proposals that are taken together. A set holds positions in a list of proposals.
import bitset { BitSet }
import graph
import ./proposals { Proposal }

// For each proposal, the set of it and all that it needs, directly or through others. A needed one
// that isn't in the list is taken to be adopted already.
pub fn with_needs(proposals: [Proposal]) -> List<BitSet> {
  links = needs_among(proposals)
  needs = graph.Graph.from_edges(proposals.size, links) else panic("a link joins two proposals")
  List.filled_by(proposals.size, at => BitSet.of(needs.reachable([at]).map(found => Size(found))))
}

// Each proposal's position, with that of each one that it names in a `needs`.
pub fn needs_among(proposals: [Proposal]) -> List<(Int, Int)> {
  var links = List<(Int, Int)>()
  for at, proposal in proposals {
    if proposal.needs.is_empty() { continue }
    for other, needed in proposals {
      if proposal.needs.has(needed.name) { links.push((at, other)) }
    }
  }

  links
}

// Two proposals, and an article that they both change.
pub data Rivalry { first: Size, second: Size, number: Text }

pub fn rivalry(proposals: [Proposal], chosen: BitSet) -> Rivalry? {
  var changers = Map<Text, Size>()
  for second in chosen.list() {
    for number in proposals[second].numbers() {
      first = changers.get_or_insert(number, second)
      if first != second { return Rivalry { first, second, number } }
    }
  }

  none
}

// In file order.
pub fn names(proposals: [Proposal], chosen: BitSet) -> List<Text> {
  chosen.list().map(at => proposals[at].name)
}

// One proposal that makes all of the chosen ones' changes.
pub fn combined(proposals: [Proposal], chosen: BitSet) -> Proposal {
  require rivalry(proposals, chosen) is none

  var whole = Proposal { name: "" }
  for at in chosen.list() {
    whole.wordings += proposals[at].wordings
    whole.deletions += proposals[at].deletions
  }

  whole
}
