import ./samples { article, one_action, zones_of }

fn draft() -> List<Article> {
  [article("1", :must, [0, 1, 2]), article("2", :must_not, [1, 2, 3])]
}

fn describe(reach: Reach) -> Text {
  match reach {
    :same => "same situations"
    :narrowed(remaining) => "narrowed to {zones_of(remaining)}"
    :spread(added, _) => "spread to {zones_of(added)}"
  }
}

fn outcome(wordings: [Article], deletions: [Text] = []) -> Text {
  amended = Proposal { name: "p", wordings, deletions }.applied_to(draft())
  comparison = compare(clashes.find(one_action(), draft()), clashes.find(one_action(), amended))
  effect = match comparison.effects[0] {
    :removed => "removed"
    :remains(none, reach) => describe(reach)
    :remains(some(severity), reach) => "now {severity.name}, {describe(reach)}"
  }

  effect
    + comparison.new_clashes
      .map(clash => ", new {clash.first.number}/{clash.second.number}")
      .join("")
}

test "a clash is removed by a narrower scope, an override, an exception or a deletion" {
  expect outcome([article("1", :must, [0])]) == "removed"
  expect outcome([article("1", :must, overrides: ["2"])]) == "removed"
  expect outcome([article("3", none, exception_to: ["2"])]) == "removed"
  expect outcome([], ["2"]) == "removed"
}

test "a clash that's left anywhere isn't removed, even if its example is gone" {
  expect outcome([article("1", :must, [0, 2])]) == "narrowed to [2]"
  expect outcome([article("1", :must, [3])]) == "spread to [3]"
  expect outcome([article("1", :must, [1, 2])]) == "same situations"
  expect outcome([article("1", :may, [1, 2])]) == "now soft, same situations"
}

test "renumbering an article doesn't hide its clash" {
  expect outcome([article("3", :must)], ["1"]) == "removed, new 2/3"
}

test "an amended article keeps its title, unless it's given one" {
  titled = [Article { ..article("1", :must), title: "Old" }]
  for (given, kept) in [("", "Old"), ("New", "New")] {
    proposal = Proposal { name: "p", wordings: [Article { ..article("1", :may), title: given }] }
    expect proposal.applied_to(titled)[0].title == kept
  }
}
