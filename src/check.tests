// Compares the report with the model's findings, on random treaties.
import random
import ./model { Clause }
import ./worlds { Kind, Point, World }

// Leaves out the quoted articles and the explanations, which main.tests covers.
fn findings(text: Str) -> List<Text> {
  report(treaty.parse(text)).text
    .lines()
    .map(line => line.trim().cut_text(", within").0)
    .filter(
      line => not (line.is_empty() or line.starts_with("Article") or line.starts_with("Because"))
    )
    .map(line => copy line)
}

fn example(points: [Point]) -> Text { "Example: {worlds.describe(points[0])}" }

fn size(points: [Point]) -> Text { points.size.with_noun("situation") }

fn total(count: Int) -> Text {
  "{count} unresolved clash{if count == 1 { "" } else { "es" }}"
}

// Whether a party that uses no permission can obey both of these articles.
fn can_obey(world: World, draft: [Clause], pair: (Int, Int)) -> Bool {
  model.can_follow(
    world,
    draft.filter(clause => [pair.0, pair.1].has(clause.number) and clause.mode != "may"),
  )
}

fn heading(world: World, draft: [Clause], pair: (Int, Int)) -> Str {
  if can_obey(world, draft, pair) {
    "one rules out what the other permits"
  } else {
    "a party can't obey both"
  }
}

fn expected_findings(world: World, draft: [Clause], amended: [Clause]) -> List<Text> {
  before = model.clashes_in(world, draft)
  after = model.clashes_in(world, amended)
  causes_another = after.any((pair, points) => {
    old_points = before.get(pair) else return true
    is_hardened = can_obey(world, draft, pair) and not can_obey(world, amended, pair)
    is_hardened or points.any(point => not old_points.has(point))
  })

  var lines = List<Text>(), effects = List<Text>()
  for (a, b) in before.keys().sorted() {
    points = before[(a, b)]
    remover = if after.has((a, b)) {
      "no proposal"
    } else if causes_another {
      "p (but it causes another)"
    } else {
      "p"
    }

    lines.append([
      "Clash between {a} and {b}: {heading(world, draft, (a, b))}",
      example(points),
      "Extent: {size(points)}",
      "Removed by: {remover}",
    ])

    left = after.get((a, b)) else {
      effects.push("Removes the clash between {a} and {b}")
      continue
    }

    if heading(world, draft, (a, b)) != heading(world, amended, (a, b)) {
      verb = if can_obey(world, amended, (a, b)) { "Softens" } else { "Hardens" }
      effects.push("{verb} the clash between {a} and {b}: {heading(world, amended, (a, b))}")
    }

    added = left.filter(point => not points.has(point))
    if not added.is_empty() {
      effects.append([
        "Spreads the clash between {a} and {b}",
        "Newly in: {size(added)}",
        example(added),
      ])
    } else if left.size < points.size {
      effects.append([
        "Narrows the clash between {a} and {b}",
        "Still in: {size(left)}",
        example(left),
      ])
    }
  }

  for (a, b) in after.keys().sorted() {
    if before.has((a, b)) { continue }
    points = after[(a, b)]
    effects.append([
      "Causes a new clash between {a} and {b}: {heading(world, amended, (a, b))}",
      example(points),
      "Extent: {size(points)}",
    ])
  }

  if effects.is_empty() { effects.push("Changes no clash") }
  lines
    + ["Proposal p"]
    + effects
    + ["Would leave {total(after.size)}", "{total(before.size)} among {draft.size} articles."]
}

test "the report agrees with the model" (seed: u64) {
  var rng = random.new(seed)
  world = each(Kind.all).world(edit rng)
  draft = model.random_draft(edit rng, world)
  var amended = copy draft, text = model.file_text(edit rng, world, draft) + "proposal p\n"
  at = rng.below(draft.size)
  below = draft[..at].map(clause => clause.number)
  match rng.below(4) {
    0 => text += "delete {amended.remove(at).number}\n"
    1 => {
      added = model.random_clause(edit rng, world, 1, below)
      text += added.text("add")
      amended.push(added)
    }
    else => {
      amended[at] = model.random_clause(edit rng, world, draft[at].number, below)
      text += amended[at].text("amend")
    }
  }

  expect findings(text) == expected_findings(world, draft, amended)
}

// The deletion removes clashes, so that the warning under "Removed by" is put to the test.
test "the report agrees with the model when duties and permissions change places" (seed: u64) {
  var rng = random.new(seed)
  world = each(Kind.all).world(edit rng)
  draft = model.random_draft(edit rng, world).map(clause => Clause { ..clause, when: [] })
  var amended = copy draft, text = model.file_text(edit rng, world, draft) + "proposal p\n"
  deleted = amended.remove(rng.below(draft.size)).number
  text += "delete {deleted}\n"
  for edit clause in amended {
    if (clause.mode != "may" and clause.mode != "must") or rng.below(2) == 0 { continue }
    clause.mode = if clause.mode == "may" { "must" } else { "may" }
    clause.overrides.retain(number => number != deleted)
    clause.exception_to.retain(number => number != deleted)
    text += clause.text("amend")
  }

  expect findings(text) == expected_findings(world, draft, amended)
}

// Tagging is one more way to do some action, and no other article or `excludes` names it.
test "leave for one particular action changes no clash, whatever it overrides" (seed: u64) {
  var rng = random.new(seed)
  world = each(Kind.all).world(edit rng)
  draft = model.random_draft(edit rng, world)
  implied = worlds.action_names[rng.below(world.action_count)]
  text = world.declarations()
    + "action: tag\naction tag implies {implied}\n"
    + draft.map(clause => clause.text("article")).join("")
    + "proposal p\nadd 1\nmay tag\n"
    + draft.map(clause => "overrides {clause.number}\n").join("")

  expect findings(text).has("Changes no clash")
}

// The program only looks at pairs, so this asks whether three articles could ever trap a party.
test "where no two articles contradict each other, a party can obey them all" (seed: u64) {
  var rng = random.new(seed)
  world = each(Kind.all).world(edit rng)
  clauses = model.random_draft(edit rng, world)
    .map(clause => Clause { ..clause, when: [], unless: [], overrides: [], exception_to: [] })
    .filter(clause => clause.mode != "")

  duties = clauses.filter(clause => clause.mode != "may")
  can_comply = model.can_follow(world, duties)
    and clauses.all(clause => model.can_follow(world, duties + [clause]))
  expect report(treaty.parse(model.file_text(edit rng, world, clauses))).has_clashes
    == not can_comply
}

const example_treaty: [u8] = embed "../examples/northern-banks.treaty"

test "a damaged treaty is reported on or refused, and never causes a panic" (
  position: u16,
  new_byte: u8?,
) {
  var damaged = copy example_treaty
  at = Int(position) % damaged.size
  if new_byte is some(byte) { damaged[at] = byte } else { damaged.truncate(at) }
  _ = report(treaty.parse(damaged.utf8_lossy())) catch _ {}
}
