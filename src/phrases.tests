import random
import ./actions { Mode }
import ./model { Clause }
import ./reader
import ./worlds { Kind, action_names }

// The reasons that have this verb, as links between actions.
fn links(given: [Text], verb: Str) -> List<(Int, Int)> {
  given.filter_map(reason => {
    (first, second) = reason.cut_text(" {verb} ")
    (
      Int(try action_names.find_where(name => name == first)),
      Int(try action_names.find_where(name => name == second)),
    )
  })
}

fn clause_of(given: Rule) -> Clause {
  Clause { number: 1, mode: given.mode.words, action: given.action }
}

test "the reasons for a conflict were all declared, and are enough to cause it" (seed: u64) {
  var rng = random.new(seed)
  world = each(Kind.all).world(edit rng)
  parsed = reader.parse(world.declarations())
  rules =
    Mode.all.flat_map(mode => List.filled_by(world.action_count, action => Rule { mode, action }))
  a = rules[rng.below(rules.size)]
  for b in rules {
    if not model.contradict(world, clause_of(a), clause_of(b)) { continue }
    given = reasons(parsed, a, b)
    implies = links(given, "implies")
    excludes = links(given, "excludes")
    expect implies.size + excludes.size == given.size
    expect implies.all(link => world.implies.has(link))
    expect excludes.all(
      ((one, other)) => world.excludes.has((one, other)) or world.excludes.has((other, one))
    )

    reduced = worlds.world_of(world.sizes, world.action_count, implies, excludes)
    expect model.contradict(reduced, clause_of(a), clause_of(b))
  }
}
