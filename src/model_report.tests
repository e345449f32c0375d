// What the model expects each command to print. It calls none of the program's code.
import ./model { Clause, Motion }
import ./model_packages
import ./worlds { Point, World, dimensions }

// A report's lines, less the parts that could be worded in more than one right way: which
// declarations it gives as the reason, and which circle or rival it names.
pub fn findings(report: Str) -> List<Text> {
  report.lines()
    .map(line => line.trim().cut_text(" precedence: ").0.cut_text(": proposal ").0)
    .filter(line => not (line.is_empty() or line.starts_with("Because")))
    .map(line => copy line)
}

// The numbers of two articles, the lower one first.
type Pair = (Int, Int)

data Checked { draft: List<Clause>, clashes: Map<Pair, List<Point>> }

fn checked(world: World, draft: [Clause]) -> Checked {
  Checked { draft, clashes: model.clashes_in(world, draft) }
}

// Those that are the party's. If there's no party, that's all of them.
fn own(points: [Point], party: Size?) -> List<Point> {
  points.filter(point => party is none or party == point[0])
}

fn own_or_all(points: [Point], party: Size?) -> List<Point> {
  if own(points, party).is_empty() { copy points } else { own(points, party) }
}

fn Checked.own_pairs(self, party: Size?) -> List<Pair> {
  @clashes.keys().sorted().filter(pair => not own(@clashes[pair], party).is_empty())
}

// `draft` already has the changes that `adopted` make, and `open` has the other proposals.
pub fn expected_findings(
  world: World,
  draft: [Clause],
  open: [Motion],
  adopted: [Motion] = [],
  party: Size? = none,
) -> List<Text> {
  before = checked(world, draft)
  var trials = List<Text>(), tried = List<(Text, Checked)>()
  for motion in open {
    trials.push("Proposal {motion.name}")
    together = model.with_needs(open, motion)
    partners = together.map(other => other.name).filter(name => name != motion.name)
    if not partners.is_empty() { trials.push("Together with: {partners.join(", ")}") }
    amended = model.amended(draft, together)
    if model.has_rivals(together + adopted) {
      trials.push("Not tried")
    } else if model.is_circular(amended) {
      trials.push("Error: circular")
    } else {
      after = checked(world, amended)
      trials += effects(world, before, after, party)
      tried.push((motion.name, after))
    }
  }

  var lines = adoptions(adopted)
  if party is some(value) { lines.insert(0, "For party {worlds.value_word(value)}") }
  pairs = before.own_pairs(party)
  for pair in pairs {
    lines += describe_clash(world, before, pair, "Clash", party)
    if not open.is_empty() {
      lines.push("Removed by: {removers(world, before, pair, tried)}")
    }
  }

  lines + trials + ["{total(pairs.size)} among {draft.size.with_noun("article")}."]
}

fn named(motions: [Motion]) -> Text { motions.map(motion => motion.name).join(", ") }

fn adoptions(adopted: [Motion]) -> List<Text> {
  if adopted.is_empty() { [] } else { ["As if adopted: {named(adopted)}"] }
}

// What `settle` prints. `open` leaves out the proposals that are rejected.
pub fn expected_settlement(
  world: World,
  draft: [Clause],
  open: [Motion],
  adopted: [Motion] = [],
) -> List<Text> {
  before = checked(world, draft)
  best = model_packages.best(world, draft, open, adopted)
  var lines = adoptions(adopted)
  for at, package in best.first_items(5) {
    lines.push(
      "Package {at + 1}: {if package.is_empty() { "no proposals" } else { named(package) }}"
    )
    after = checked(world, model.amended(draft, package))
    for pair in before.clashes.keys().sorted() {
      changes = effect(world, before, after, pair, none)
      if changes.is_empty() { lines.push("Leaves the clash between {pair.0} and {pair.1}") }
      lines += changes
    }

    lines += new_clashes(world, before, after, none) + ["Would leave {total(after.clashes.size)}"]
  }

  in_all = open.filter(motion => best.all(package => package.has(motion)))
  if best.size > 1 and not in_all.is_empty() {
    lines.push("In every best package: {named(in_all)}")
  }

  lines + ["{best.size.with_noun("best package")}{if best.size > 5 { ", 5 shown" } else { "" }}."]
}

fn removers(world: World, before: Checked, pair: Pair, tried: [(Text, Checked)]) -> Text {
  var names = List<Text>()
  for (name, after) in tried {
    if after.clashes.has(pair) { continue }
    names.push(
      if causes_another(world, before, after) { "{name} (but it causes another)" } else { name }
    )
  }

  if names.is_empty() { "no proposal" } else { names.join(", ") }
}

fn causes_another(world: World, before: Checked, after: Checked) -> Bool {
  after.clashes.any((pair, points) => {
    old_points = before.clashes.get(pair) else return true
    is_hardened = can_obey(world, before, pair) and not can_obey(world, after, pair)
    is_hardened or points.any(point => not old_points.has(point))
  })
}

fn effects(world: World, before: Checked, after: Checked, party: Size?) -> List<Text> {
  var lines = List<Text>()
  for pair in before.clashes.keys().sorted() { lines += effect(world, before, after, pair, party) }
  lines += new_clashes(world, before, after, party)
  if lines.is_empty() { lines.push("Changes no clash") }
  lines + ["Would leave {total(after.own_pairs(party).size)}"]
}

fn new_clashes(world: World, before: Checked, after: Checked, party: Size?) -> List<Text> {
  after.clashes.keys()
    .sorted()
    .filter(pair => not before.clashes.has(pair))
    .flat_map(pair => describe_clash(world, after, pair, "Causes a new clash", party))
}

fn effect(world: World, before: Checked, after: Checked, pair: Pair, party: Size?) -> List<Text> {
  clash = "the clash between {pair.0} and {pair.1}"
  points = before.clashes[pair]
  had = own(points, party)
  left = after.clashes.get(pair) else return if had.is_empty() { [] } else { ["Removes {clash}"] }
  has = own(left, party)

  var lines = List<Text>()
  match (can_obey(world, before, pair), can_obey(world, after, pair)) {
    (true, false) => {
      lines.push("Hardens {clash}: {heading(world, after, pair)}")
      if has.is_empty() { lines.append(["Only for other parties", example(left)]) }
    }
    (false, true) if not has.is_empty() =>
      lines.push("Softens {clash}: {heading(world, after, pair)}")
    else => {}
  }

  if has.size < had.size and has.all(point => had.has(point)) {
    lines.push("Narrows {clash}")
    if has.is_empty() {
      lines.push("Still in: 0 situations for this party, but some for others")
    } else {
      lines.append(["Still in: {extent(world, has)}", example(has)])
    }
  }

  added = own_or_all(left.filter(point => not points.has(point)), party)
  if not added.is_empty() {
    lines.append(["Spreads {clash}", "Newly in: {extent(world, added)}", example(added)])
  }

  lines
}

fn describe_clash(
  world: World,
  state: Checked,
  pair: Pair,
  opening: Str,
  party: Size?,
) -> List<Text> {
  var lines: List<Text> = ["{opening} between {pair.0} and {pair.1}: {heading(world, state, pair)}"]
  for clause in sides(state, pair) {
    title = if clause.title == "" { "" } else { " ({clause.title})" }
    lines.push("Article {clause.number}{title}: {clause.mode} {worlds.action_names[clause.action]}")
  }

  points = own_or_all(state.clashes[pair], party)
  lines + [example(points), "Extent: {extent(world, points)}"]
}

fn sides(state: Checked, pair: Pair) -> List<Clause> {
  state.draft
    .filter(clause => [pair.0, pair.1].has(clause.number))
    .sorted_by(clause => clause.number)
}

// Whether a party that uses no permission can obey both of these articles.
fn can_obey(world: World, state: Checked, pair: Pair) -> Bool {
  model.can_follow(world, sides(state, pair).filter(clause => clause.mode != "may"))
}

fn heading(world: World, state: Checked, pair: Pair) -> Str {
  if can_obey(world, state, pair) {
    "one rules out what the other permits"
  } else {
    "a party can't obey both"
  }
}

fn example(points: [Point]) -> Text { "Example: {worlds.describe(points[0])}" }

fn extent(world: World, points: [Point]) -> Text {
  var limits = List<Text>()
  for axis, size in world.sizes {
    values = List.filled_by(size, value => value)
    inside = values.filter(value => points.any(point => point[axis] == value))
    outside = values.filter(value => not inside.has(value))
    if outside.is_empty() { continue }
    (word, listed) = if outside.size < inside.size { (" not", outside) } else { ("", inside) }
    limits.push(
      "{dimensions[axis]}{word} {listed.map(value => worlds.value_word(value)).join(", ")}"
    )
  }

  count = points.size.with_noun("situation")
  if limits.is_empty() { count } else { "{count}, within {limits.join(" and ")}" }
}

fn total(count: Int) -> Text {
  "{count} unresolved clash{if count == 1 { "" } else { "es" }}"
}

// The line that `explain` puts under each article.
pub fn statuses(report: Str) -> List<Text> {
  report.lines().filter_map(line => line.strip_prefix("  ")).map(line => copy line)
}

pub fn expected_statuses(world: World, draft: [Clause], point: Point) -> List<Text> {
  draft
    .filter(clause => clause.covers(point))
    .sorted_by(clause => clause.number)
    .map(clause => expected_status(world, draft, clause, point))
}

fn listed(clauses: [Clause]) -> Text { model.listed(clauses.map(clause => clause.number).sorted()) }

fn expected_status(world: World, draft: [Clause], clause: Clause, point: Point) -> Text {
  displacers = model.displacers(world, draft, clause, point)
  if not displacers.is_empty() { return "Displaced by the exception in {listed(displacers)}" }
  winners = model.winners(world, draft, clause, point)
  if not model.binds(world, draft, clause, point) { return "Overridden by {listed(winners)}" }
  opponents = draft.filter(other => {
    model.is_unsettled(world, draft, clause, other, point)
      and model.binds(world, draft, other, point)
  })

  var status = "In force"
  if not winners.is_empty() { status += ", but gives way to {listed(winners)}" }
  if not opponents.is_empty() { status += ", and clashes with {listed(opponents)}" }
  status
}
