import random
import ./draws
import ./model_packages
import ./reader
import ./samples { declarations }
import ./worlds { Kind }

fn best_names(text: Str) -> List<Text> {
  parsed = reader.parse(text)
  best_packages(parsed.actions, samples.talks_of(parsed))
    .map(package => packages.names(parsed.proposals, package).join(" "))
    .sorted()
}

test "the best packages are those that the model finds" (seed: u64) {
  var rng = random.new(seed)
  world = each(Kind.all).world(edit rng)
  draft = draws.random_draft(edit rng, world)
  motions = draws.random_motions(edit rng, world, ["p", "q", "r", "s"], draft)
  text = draws.file_text(edit rng, world, draft, motions)
  expect best_names(text)
    == model_packages.best(world, draft, motions)
      .map(package => package.map(motion => motion.name).join(" "))
      .sorted()
}

const clashing = "{declarations}\narticle 1\nmust keep\narticle 2\nmust not keep\n"

// Article 3 keeps a clash with the ban, so that the search doesn't stop early.
test "a package isn't best if one within it is as good, even if none is just one smaller" {
  text = clashing + """
    article 3
      may keep
    proposal p
      needs q
      add 4
        must not discard
    proposal q
      needs p
      add 5
        must not discard
    proposal repeal
      delete 1
    """

  expect best_names(text) == ["repeal"]
}

test "proposals that all need each other are tried as one, and not in every combination" {
  proposals = List.filled_by(
    80,
    at => "proposal p{at}\nneeds p{(at + 1) % 80}\nadd {at + 3}\nmust not discard\n",
  )

  expect best_names(clashing + proposals.join("")) == [""]
}

test "nothing is added to a package that leaves no clash" {
  proposals = List.filled_by(80, at => "proposal p{at}\nadd {at + 3}\nexception to 1\n")
  expect best_names(clashing + proposals.join("")) == List.filled_by(80, at => "p{at}").sorted()
}
