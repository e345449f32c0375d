import ./articles { CircularPrecedence }
import ./samples { article, one_action, zones_of }

fn summary(draft: [Article]) -> Text {
  find(one_action(), draft)
    .map(clash => "{clash.first.number}/{clash.second.number} in {zones_of(clash.situations)}")
    .join("; ")
}

test "a clash is only where both articles apply" {
  expect summary([article("1", :must, [0, 1, 2]), article("2", :must_not, [1, 2, 3])])
    == "1/2 in [1, 2]"
  expect summary([article("1", :must, [0, 1]), article("2", :must_not, [2, 3])]) == ""
  expect summary([]) == ""
}

test "an override settles a clash, whichever side declares it" {
  expect summary([article("1", :must, overrides: ["2"]), article("2", :must_not)]) == ""
  expect summary([article("1", :must), article("2", :must_not, overrides: ["1"])]) == ""
}

test "a clash remains outside an exception's scope, and the exception can have its own" {
  draft = [
    article("10", :must_not, [0, 1]),
    article("1", :must),
    article("2", :may, [0], exception_to: ["1"]),
  ]

  expect summary(draft) == "1/10 in [1]; 2/10 in [0]"
}

test "a circle picks no winner" {
  draft = [article("1", :must, overrides: ["2"]), article("2", :must_not, overrides: ["1"])]
  expect summary(draft) fails CircularPrecedence { .. }
}
