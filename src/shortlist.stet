// What `settle` tells of the best packages, of which there can be too many to list.
import big
import bitset { BitSet }

const max_shown = 5

pub type Shortlist {
  pub readonly count: big.Nat,
  pub readonly shown: List<BitSet>,  // the first few, in order
  pub readonly in_every: BitSet,
}

pub fn Shortlist.of(take packages: List<BitSet>) -> Shortlist {
  var in_every = copy (packages.first() else panic("some package is always best"))
  for package in packages { in_every.retain_all(package) }
  Shortlist { count: big.Nat.from_u64(u64(packages.size)), shown: first_few(packages), in_every }
}

// Of two lists of one size, the lower has the earliest position that only one of them has.
fn first_few(take packages: List<BitSet>) -> List<BitSet> {
  packages.sort_by(package => (package.count(), package.list()))
  packages.truncate(max_shown)
  packages
}

pub fn Shortlist.shows_all(self) -> Bool { @count.to_u64() == u64(@shown.size) }
