// Compares the report with the model's findings, on random treaties.
import random
import ./draws
import ./model { Clause, Motion, Term }
import ./model_report { expected_findings }
import ./reader
import ./worlds { Kind, World }

fn findings(text: Str) -> List<Text> { model_report.findings(report(reader.parse(text)).text) }

test "the report agrees with the model" (seed: u64) {
  var rng = random.new(seed)
  world = each(Kind.all).world(edit rng)
  draft = draws.random_draft(edit rng, world)
  names = ["p", "q", "r"][..=rng.below(3)]
  motions = draws.random_motions(edit rng, world, names, draft)
  text = draws.file_text(edit rng, world, draft, motions)
  expect findings(text) == expected_findings(world, draft, motions)
}

// The deletion removes clashes, so that the warning under "Removed by" is put to the test.
test "the report agrees with the model when duties and permissions change places" (seed: u64) {
  var rng = random.new(seed)
  world = each(Kind.all).world(edit rng)
  draft = draws.random_draft(edit rng, world).map(clause => Clause { ..clause, when: [] })
  deleted = draft[rng.below(draft.size)].number
  var motion = Motion { name: "p", deletions: [deleted] }
  for clause in draft {
    if clause.number == deleted or clause.mode is not "may" | "must" or rng.below(2) == 0 {
      continue
    }

    motion.amendments.push(Clause {
      ..clause,
      mode: if clause.mode == "may" { "must" } else { "may" },
      overrides: clause.overrides.filter(number => number != deleted),
      exception_to: clause.exception_to.filter(number => number != deleted),
    })
  }

  text = draws.file_text(edit rng, world, draft, [motion])
  expect findings(text) == expected_findings(world, draft, [motion])
}

// Few drawn treaties have an article about a winner's own action, so this one has one for every
// action. They're unranked, and the file is shuffled, so they come on either side of the loser.
test "the report agrees with the model when every action is also required or permitted" (
  seed: u64,
) {
  var rng = random.new(seed)
  world = each(Kind.all).world(edit rng)
  var draft = draws.random_draft(edit rng, world)
  for action in 0..world.action_count {
    clause = draws.random_clause(edit rng, world, 20 + action, [])
    draft.push(Clause { ..clause, mode: ["must", "may"][rng.below(2)], action })
  }

  expect findings(draws.file_text(edit rng, world, draft)) == expected_findings(world, draft, [])
}

// It covers one party or all but one, and may be confined to one species too.
fn for_some_parties(edit rng: random.Rng, world: World, clause: Clause) -> Clause {
  var condition = List<Term>()
  for axis in 0..=rng.below(2) {
    name = world.names[axis][rng.below(world.sizes[axis])]
    condition.push(Term { axis, names: [name], is_negated: rng.below(3) > 0 })
  }

  Clause { ..clause, when: [condition], unless: [] }
}

// Few drawn proposals move a clash from one party to another, so these are made to.
test "each party's report agrees with the model when articles change parties" (seed: u64) {
  var rng = random.new(seed)
  world = worlds.world_of([3, 2, 1, 1, 1], 3, [(1, 0), (2, 1)], [])
  var draft = List<Clause>(), motions = List<Motion>()
  for number in 1..=5 {
    clause = draws.random_clause(edit rng, world, number, draft.map(lower => lower.number))
    draft.push(for_some_parties(edit rng, world, Clause { ..clause, overrides: [] }))
  }

  for clause in draft {
    var moved = for_some_parties(edit rng, world, clause)
    if moved.mode is "must" | "may" { moved.mode = ["must", "may"][rng.below(2)] }
    motions.push(Motion { name: "p{clause.number}", amendments: [moved] })
  }

  text = draws.file_text(edit rng, world, draft, motions)
  for party in 0..3 {
    expect model_report.findings(report(reader.parse(text), :party(party)).text)
      == expected_findings(world, draft, motions, party: party)
  }
}

// Tagging is one more way to do some action, and no other article or `excludes` names it.
test "leave for one particular action changes no clash, by override or by exception" (seed: u64) {
  var rng = random.new(seed)
  world = each(Kind.all).world(edit rng)
  draft = draws.random_draft(edit rng, world)
  implied = rng.below(world.action_count)
  var text = world.declarations()
    + "action: tag\naction tag implies {worlds.action_names[implied]}\n"
    + draft.map(clause => clause.text("article")).join("")
    + "proposal p\nadd 1\nmay tag\n"

  // An exception to an article that doesn't stand in the way of tagging would displace it.
  link = each("overrides", "exception to")
  for clause in draft {
    is_in_the_way =
      model.contradict(world, clause, Clause { ..clause, mode: "may", action: implied })
    text += "{if is_in_the_way { link } else { "overrides" }} {clause.number}\n"
  }

  expect findings(text).has("Changes no clash")
}

// The program only looks at pairs, so this asks whether three articles could ever trap a party.
test "where no two articles contradict each other, a party can obey them all" (seed: u64) {
  var rng = random.new(seed)
  world = each(Kind.all).world(edit rng)
  clauses = draws.random_draft(edit rng, world)
    .map(clause => Clause { ..clause, when: [], unless: [], overrides: [], exception_to: [] })
    .filter(clause => clause.mode != "")

  duties = clauses.filter(clause => clause.mode != "may")
  can_comply = model.can_follow(world, duties)
    and clauses.all(clause => model.can_follow(world, duties + [clause]))
  expect report(reader.parse(draws.file_text(edit rng, world, clauses))).has_clashes
    == not can_comply
}

const example_treaty: [u8] = embed "../examples/northern-banks.treaty"

test "a damaged treaty is reported on or refused, and never causes a panic" (
  position: u16,
  new_byte: u8?,
) {
  var damaged = copy example_treaty
  at = Int(position) % damaged.size
  if new_byte is some(byte) { damaged[at] = byte } else { damaged.truncate(at) }
  _ = report(reader.parse(damaged.utf8_lossy())) catch _ {}
}
