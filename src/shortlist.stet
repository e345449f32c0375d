// What `settle` tells of the best packages, of which there can be too many to list.
import big
import bitset { BitSet }

const max_shown = 5

pub type Shortlist {
  pub readonly count: big.Nat,
  pub readonly shown: List<BitSet>,  // the first few, in order
  pub readonly in_every: BitSet,
}

pub fn Shortlist.of(take packages: List<BitSet>) -> Shortlist {
  var in_every = copy (packages.first() else panic("some package is always best"))
  for package in packages { in_every.retain_all(package) }
  Shortlist { count: big.Nat.from_u64(u64(packages.size)), shown: first_few(packages), in_every }
}

// For two topics: each best package of one goes with each of the other. Adding the same proposals
// to two packages keeps their order, so the first few are made from the first few of each.
pub fn Shortlist.joined(take self, other: Shortlist) -> Shortlist {
  pairs = @shown.flat_map(mine => other.shown.map(theirs => union(mine, theirs)))
  Shortlist {
    count: @count.mul(other.count),
    shown: first_few(pairs),
    in_every: union(@in_every, other.in_every),
  }
}

fn union(take one: BitSet, other: BitSet) -> BitSet {
  one.add_all(other)
  one
}

// Of two lists of one size, the lower has the earliest position that only one of them has.
fn first_few(take packages: List<BitSet>) -> List<BitSet> {
  packages.sort_by(package => (package.count(), package.list()))
  packages.truncate(max_shown)
  packages
}

pub fn Shortlist.shows_all(self) -> Bool { @count.to_u64() == u64(@shown.size) }
