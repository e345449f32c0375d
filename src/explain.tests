import random
import ./draws
import ./model { Clause }
import ./model_report { expected_statuses, statuses }
import ./reader
import ./regions
import ./worlds { Kind }

test "each article's status agrees with the model" (seed: u64) {
  var rng = random.new(seed)
  world = each(Kind.all).world(edit rng)
  draft = draws.random_draft(edit rng, world)
  parsed = reader.parse(draws.file_text(edit rng, world, draft))
  point = draws.random_point(edit rng, world)
  explained = report(parsed, regions.Situation { values: point })

  expected = expected_statuses(world, draft, point)
  expect statuses(explained.text) == expected
  expect explained.has_clashes == expected.any(status => status.contains("clashes"))
}

test "outside its own scope, an exception changes no article's status" (seed: u64) {
  var rng = random.new(seed)
  world = each(Kind.all).world(edit rng)
  draft = draws.random_draft(edit rng, world)
  point = draws.random_point(edit rng, world)
  without_them = draft.map(clause => {
    if clause.covers(point) { return clause }
    Clause { ..clause, mode: "may", exception_to: [] }
  })

  with_more = draft.map(clause => {
    if clause.covers(point) { return clause }
    Clause { ..clause, exception_to: clause.exception_to + clause.overrides }
  })

  reports = [draft, without_them, with_more].map(version => {
    parsed = reader.parse(draws.file_text(edit rng, world, version))
    report(parsed, regions.Situation { values: point }).text
  })

  expect reports[1] == reports[0] and reports[2] == reports[0]
}
