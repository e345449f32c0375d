import random
import ./model
import ./model_report { expected_statuses, statuses }
import ./regions
import ./worlds { Kind }

test "each article's status agrees with the model" (seed: u64) {
  var rng = random.new(seed)
  world = each(Kind.all).world(edit rng)
  draft = model.random_draft(edit rng, world)
  parsed = treaty.parse(model.file_text(edit rng, world, draft))
  point = world.points()[rng.below(48)]
  explained = report(parsed, regions.Situation { values: point })

  expected = expected_statuses(world, draft, point)
  expect statuses(explained.text) == expected
  expect explained.has_clashes == expected.any(status => status.contains("clashes"))
}
