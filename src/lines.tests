test "comments and blank lines are left out, and the rest keep their numbers" {
  lines = split("\u{feff}one\r\n\r\n  # a remark\n\ttwo # another")
  expect lines.map(line => "{line.number} {line.peek()}").join(", ") == "1 one, 4 two"
}

test "words may have any letters, and any kind of space between them" {
  var line = copy split("zone:Færøerne ,\u{a0}27.4(a)")[0]
  expect line.eat("zone") and not line.eat("zone") and line.eat(":")
  expect line.words("a zone").join("|") == "Færøerne|27.4(a)"
  line.finish()
}

test "a title is the rest of the line" {
  var line = copy split(": Cod, haddock: limits  # draft")[0]
  expect line.title() == "Cod, haddock: limits"
}

test "a list can't end with a comma" {
  var line = copy split("cod,")[0]
  expect line.words("a species") fails Mistake {
    message: "expected a species, but the line ends",
    ..,
  }
}

test "a stray line break can't hide a line in a comment" {
  expect split("# note" + each("\r", "\u{2028}", "\u{1b}") + "must land") fails Mistake {
    line: 1,
    ..,
  }
}
