import random
import ./model { Clause }
import ./regions
import ./worlds { Kind, Point, World }

fn listed(clauses: [Clause]) -> Text { model.listed(clauses.map(clause => clause.number).sorted()) }

fn expected_status(world: World, draft: [Clause], clause: Clause, point: Point) -> Text {
  displacers = model.displacers(world, draft, clause, point)
  if not displacers.is_empty() { return "Displaced by the exception in {listed(displacers)}" }
  overriders = model.overriders(world, draft, clause, point)
  if not model.binds(world, draft, clause, point) { return "Overridden by {listed(overriders)}" }
  opponents = draft.filter(other => {
    model.is_unsettled(world, draft, clause, other, point)
      and model.binds(world, draft, other, point)
  })

  var status = "In force"
  if not overriders.is_empty() { status += ", but gives way to {listed(overriders)}" }
  if not opponents.is_empty() { status += ", and clashes with {listed(opponents)}" }
  status
}

test "each article's status agrees with the model" (seed: u64) {
  var rng = random.new(seed)
  world = each(Kind.all).world(edit rng)
  draft = model.random_draft(edit rng, world).sorted_by(clause => clause.number)
  parsed = treaty.parse(model.file_text(edit rng, world, draft))
  point = world.points()[rng.below(48)]
  explained = report(parsed, regions.Situation { values: point })

  expected = draft
    .filter(clause => clause.covers(point))
    .map(clause => expected_status(world, draft, clause, point))
  expect explained.text.lines().filter_map(line => line.strip_prefix("  ")).join("\n")
    == expected.join("\n")
  expect explained.has_clashes == expected.any(status => status.contains("clashes"))
}
