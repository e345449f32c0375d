import ./articles { rank }
import ./samples { article, one_action, zones_of }

fn zones_in_force(number: Str, draft: [Article]) -> List<Size> {
  ranking = rank(draft)
  at = ranking.articles.find_where(other => other.number == number) else panic("it's in the draft")
  zones_of(find_standings(one_action(), ranking)[at].in_force)
}

test "an exception displaces an article only within its own scope" {
  draft = [
    article("1", :must),
    article("2", each(none, :must, :must_not), [1], exception_to: ["1"]),
  ]
  expect zones_in_force("1", draft) == [0, 2, 3]
}

test "an exception to an exception brings the article back" {
  draft = [
    article("1", :must),
    article("2", none, [1, 2], exception_to: ["1"]),
    article("3", none, [2, 3], exception_to: ["2"]),
  ]

  expect zones_in_force("1", draft) == [0, 2, 3]
}

test "an override only sets aside an article that it conflicts with" {
  expect zones_in_force("1", [article("1", :must), article("2", :must_not, [1], ["1"])])
    == [0, 2, 3]
  expect zones_in_force("1", [article("1", :must), article("2", :may, [1], ["1"])]) == [0, 1, 2, 3]
}

test "an article that has been set aside sets nothing aside" {
  draft = [
    article("1", :must),
    article("2", :must_not, overrides: ["1"]),
    article("3", :may, [0], ["2"]),
  ]

  expect zones_in_force("1", draft) == [0]
  expect zones_in_force("2", draft) == [1, 2, 3]
}

test "precedence carries through an article only where that one applies" {
  draft = [
    article("1", :must, overrides: ["2"]),
    article("2", :may, [0, 1], ["3"]),
    article("3", :must_not),
    article("4", none, [1], exception_to: ["2"]),
  ]

  expect zones_in_force("3", draft) == [1, 2, 3]
}

test "precedence carries through an article that has lost" {
  draft = [
    article("1", :must, overrides: ["2"]),
    article("2", :must_not, [0, 1], ["3"]),
    article("3", :must_not, [1, 2], ["4"]),
    article("4", :must_not),
  ]

  expect zones_in_force("4", draft) == [0, 2, 3]
}
