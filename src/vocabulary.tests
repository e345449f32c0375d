import random
import ./worlds

const declarations = """
  party: Norland
  species: cod, haddock
  species: herring, sprat
  species group white: cod, haddock
  species group food: white, herring
  zone: north, south
  season: april, may
  gear: trawl
  action: keep, land, discard
  action land implies keep
  """

fn read(more: Str = "") -> Vocabulary { Vocabulary(lines.split("{declarations}\n{more}")) }

fn chosen(dimension: Dimension, condition: Str) -> Text {
  vocabulary = read()
  var line = copy lines.split(condition)[0]
  values = vocabulary.read_condition(edit line)
  values[Int(dimension)].list().map(value => vocabulary.values(dimension)[value]).join(" ")
}

fn refusal(more: Str) -> Text {
  _ = read(more).actions() catch mistake { return "{mistake.line}: {mistake.message}" }
  "accepted"
}

test "a condition picks values and groups, and leaves other dimensions open" {
  expect chosen(:species, "species food") == "cod haddock herring"
  expect chosen(:species, "species not cod, sprat") == "haddock herring"
  expect chosen(:species, "species food and season may and species not white") == "herring"
  expect chosen(:zone, "species cod") == "north south"
}

test "a condition that's unknown or can't be met is a mistake" {
  expect chosen(:zone, "zone cod") fails Mistake { message: "unknown zone `cod`", .. }
  expect chosen(:zone, "zone north and zone south") fails Mistake {
    message: "no zone meets this condition",
    ..,
  }
}

test "a bad declaration is refused with its line" {
  expect refusal("action discard excludes keep, land") == "accepted"
  expect refusal("species: white") == "11: `white` is declared twice"
  expect refusal("action: keep") == "11: `keep` is declared twice"
  expect refusal(each("gear: not", "action: not")) == "11: `not` can't be a name"
  expect refusal("zone group all: all") == "11: unknown zone `all`"
  expect refusal("species: blue whiting") == "11: expected the end of the line, but found `whiting`"
  expect refusal("action land implies sell") == "11: unknown action `sell`"
  expect refusal("action land keep") == "11: expected `implies` or `excludes`, but found `keep`"
  expect refusal("vessel: big")
    == "11: expected a declaration, `article` or `proposal`, but found `vessel`"
  expect refusal("action discard excludes keep\naction land implies discard")
    == "11: nobody could `land`, as it involves both `discard` and `keep`"
}

test "drawn actions are refused just when one can't be done, and else involve what the model says" (
  seed: u64,
) {
  var rng = random.new(seed)
  world = worlds.random_world(edit rng)
  vocabulary = Vocabulary(lines.split(world.declarations()))
  if world.impossible_action() is not none {
    expect vocabulary.actions() fails Mistake(mistake)
      and mistake.message.starts_with("nobody could")
    return
  }

  actions = vocabulary.actions()
  for action in 0..world.action_count {
    for other in 0..world.action_count {
      expect actions.involves(action, other) == world.involves(action, other)
    }
  }
}
