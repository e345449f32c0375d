fn shortlist(packages: [List<Size>]) -> Shortlist {
  Shortlist.of(packages.map(package => BitSet.of(package)))
}

test "the fewest proposals come first, and then the earliest that only one package has" {
  shown = shortlist([[1, 2], [0, 1, 70], [0, 70], [90], [0, 3]]).shown
  expect "{shown.map(package => package.list())}" == "[[90], [0, 3], [0, 70], [1, 2], [0, 1, 70]]"
}

test "a proposal is only in every package if it's in those that aren't shown too" {
  six = shortlist([[0, 1, 2], [0, 1, 3], [0, 1, 4], [0, 1, 5], [0, 1, 6], [0, 7, 8]])
  expect six.in_every.list() == [0] and not six.shows_all()
}
