fn shortlist(packages: [List<Size>]) -> Shortlist {
  Shortlist.of(packages.map(package => BitSet.of(package)))
}

test "the fewest proposals come first, and then the earliest that only one package has" {
  shown = shortlist([[1, 2], [0, 1, 70], [0, 70], [90], [0, 3]]).shown
  expect "{shown.map(package => package.list())}" == "[[90], [0, 3], [0, 70], [1, 2], [0, 1, 70]]"
}

test "a proposal is only in every package if it's in those that aren't shown too" {
  six = shortlist([[0, 1, 2], [0, 1, 3], [0, 1, 4], [0, 1, 5], [0, 1, 6], [0, 7, 8]])
  expect six.in_every.list() == [0] and not six.shows_all()
}

type Few = List<u8> where 1 <= it.size <= 7

// Each byte's bits give a package, out of the even positions or the odd ones.
fn packages_of(bytes: Few, offset: Size) -> List<BitSet> {
  Set.of(bytes).map(byte => {
    bits = List.filled_by(8, bit => bit).filter(bit => ((Int(byte) >> bit) & 1) == 1)
    BitSet.of(bits.map(bit => Size(2 * bit + offset)))
  })
}

fn Shortlist.summary(self) -> Text {
  "{@count}: {@shown.map(package => package.list())}, all with {@in_every.list()}"
}

test "joining two shortlists is the same as listing every combination" (evens: Few, odds: Few) {
  (left, right) = (packages_of(evens, 0), packages_of(odds, 1))
  all = left.flat_map(one => right.map(other => BitSet.of(one.list() + other.list())))
  expect Shortlist.of(left).joined(Shortlist.of(right)).summary() == Shortlist.of(all).summary()
}
