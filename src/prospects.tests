import random
import ./draws
import ./model { Clause, Motion }
import ./reader
import ./samples { worked_example }
import ./worlds

test "the says in the worked example are as the comments give them" {
  parsed = reader.parse(worked_example)
  prospects = Prospects(samples.talks_of(parsed))
  names = prospects.versions.map(version => {
    "{if version.is_proposed { "new " } else { "" }}{version.article.number}"
  })

  expect prospects.nodes.size == 4 and names == ["1", "2", "3", "4", "new 2"]
  says = prospects.says(parsed.actions)[0].map(say => (names[say.source], say.can_cause_clash))
  expect says == [("3", true), ("new 2", false)]
}

// It has few situations and actions, so that most articles meet, and long chains of effects form.
fn small_world() -> worlds.World {
  worlds.world_of([1, 1, 2, 1, 1], 4, [(1, 0), (2, 1), (1, 2)], [(3, 0)])
}

// Either any change at all, or one that only adds and drops links.
fn drawn_motion(edit rng: random.Rng, name: Str, draft: [Clause]) -> Motion {
  if rng.below(2) == 0 {
    return draws.random_motion(edit rng, small_world(), name, draft)
  }

  at = rng.below(draft.size)
  below = draft[..at].map(clause => clause.number)
  var clause = copy draft[at]
  clause.overrides = below.filter(number => clause.overrides.has(number) != (rng.below(3) == 0))
  if clause.mode != "" { clause.exception_to.retain(_ => rng.below(2) == 0) }
  Motion { name, amendments: [clause] }
}

test "a proposal has a say in each clash that it changes, and can cause each that it does" (
  seed: u64,
) {
  var rng = random.new(seed)
  world = small_world()
  for _ in 0..10 {
    draft = draws.random_draft(edit rng, world)
    motion = drawn_motion(edit rng, "p", draft)
    amended = model.amended(draft, [motion])
    if model.is_circular(amended) { continue }
    parsed = reader.parse(draws.file_text(edit rng, world, draft, [motion]))
    prospects = Prospects(samples.talks_of(parsed))
    says = prospects.says(parsed.actions)

    (before, after) = (model.clashes_in(world, draft), model.clashes_in(world, amended))
    for (a, b) in before.keys() + after.keys() {
      // The draft's versions come first, so their positions are their nodes.
      (one, other) = (prospects.nodes["{a}"], prospects.nodes["{b}"])
      if not (prospects.changers[one] + prospects.changers[other]).is_empty() { continue }
      bearing = says[one].filter(say => say.bears_on(parsed.actions, parsed.draft[other]))
        + says[other].filter(say => say.bears_on(parsed.actions, parsed.draft[one]))
      for point in world.points() {
        here = regions.Situation { values: point }
        near = bearing.filter(
          say => not prospects.versions[say.source].article.scope.at(here).is_empty()
        )
        had = before.get((a, b)) is some(points) and points.has(point)
        has = after.get((a, b)) is some(points) and points.has(point)
        if had and not has { expect near.any(say => not say.can_cause_clash) }
        if has and not had { expect near.any(say => say.can_cause_clash) }
      }
    }
  }
}
