// A slow, plain checker to compare the program with. It calls none of the program's code: it visits
// each situation, and finds conflicts by trying every way in which a party could act.
import ./worlds { Name, Point, World, action_names, dimensions }

pub data Term { axis: Int, names: List<Name>, is_negated: Bool }

pub data Clause {
  number: Int,
  title: Text = "",
  mode: Text = "",  // empty if it has no rule
  action: Int = 0,
  when: List<List<Term>> = [],
  unless: List<List<Term>> = [],
  overrides: List<Int> = [],
  exception_to: List<Int> = [],
}

pub fn meets(point: Point, condition: [Term]) -> Bool {
  condition.all(
    term => term.names.any(name => name.values.has(point[term.axis])) != term.is_negated
  )
}

pub fn Clause.covers(self, point: Point) -> Bool {
  (@when.is_empty() or @when.any(condition => meets(point, condition)))
    and not @unless.any(condition => meets(point, condition))
}

// Whether a party can obey all of these while it uses every permission among them.
pub fn can_follow(world: World, clauses: [Clause]) -> Bool {
  world.conducts.any(done => {
    clauses.all(
      clause => clause.mode == "" or done.has(clause.action) == (clause.mode != "must not")
    )
  })
}

pub fn contradict(world: World, a: Clause, b: Clause) -> Bool {
  not (a.mode == "may" and b.mode == "may") and not can_follow(world, [a, b])
}

pub fn displacers(world: World, draft: [Clause], clause: Clause, point: Point) -> List<Clause> {
  draft.filter(other => {
    other.exception_to.has(clause.number)
      and not (contradict(world, other, clause) and only_gives_way(world, clause, other))
      and binds(world, draft, other, point)
  })
}

fn outranks(world: World, draft: [Clause], high: Clause, low: Clause, point: Point) -> Bool {
  high.overrides.has(low.number) or draft.any(middle => {
    middle.overrides.has(low.number)
      and middle.covers(point)
      and displacers(world, draft, middle, point).is_empty()
      and outranks(world, draft, high, middle, point)
  })
}

// An exception counts here, though it's no link in a chain.
fn has_last_word(world: World, draft: [Clause], high: Clause, low: Clause, point: Point) -> Bool {
  high.exception_to.has(low.number) or outranks(world, draft, high, low, point)
}

pub fn winners(world: World, draft: [Clause], clause: Clause, point: Point) -> List<Clause> {
  draft.filter(other => {
    contradict(world, other, clause)
      and has_last_word(world, draft, other, clause, point)
      and binds(world, draft, other, point)
  })
}

fn only_gives_way(world: World, loser: Clause, winner: Clause) -> Bool {
  if loser.mode == "must not" { return not world.are_synonyms(winner.action, loser.action) }
  exclusions = world.excludes + world.excludes.map(((a, b)) => (b, a))
  loser.mode == "must" and winner.mode == "may" and not exclusions.any(((one, other)) => {
    world.are_synonyms(one, winner.action) and world.involves(loser.action, other)
  })
}

pub fn binds(world: World, draft: [Clause], clause: Clause, point: Point) -> Bool {
  clause.covers(point)
    and displacers(world, draft, clause, point).is_empty()
    and winners(world, draft, clause, point).all(winner => only_gives_way(world, clause, winner))
}

// Whether `other` requires or permits the very action over which `clause` has lost.
fn concedes(world: World, draft: [Clause], clause: Clause, other: Clause, point: Point) -> Bool {
  other.mode is "must" | "may"
    and winners(world, draft, clause, point)
      .any(winner => world.are_synonyms(winner.action, other.action))
}

pub fn is_unsettled(world: World, draft: [Clause], a: Clause, b: Clause, point: Point) -> Bool {
  contradict(world, a, b)
    and not has_last_word(world, draft, a, b, point)
    and not has_last_word(world, draft, b, a, point)
    and not concedes(world, draft, a, b, point)
    and not concedes(world, draft, b, a, point)
}

// The situations in which each pair of articles clashes.
pub fn clashes_in(world: World, draft: [Clause]) -> Map<(Int, Int), List<Point>> {
  var found = Map<(Int, Int), List<Point>>()
  for point in world.points() {
    binding = draft.filter(clause => binds(world, draft, clause, point))
    for a in binding {
      for b in binding {
        if a.number < b.number and is_unsettled(world, draft, a, b, point) {
          found.get_or_insert((a.number, b.number), []).push(point)
        }
      }
    }
  }

  found
}

// Whether some articles each claim precedence over another of them.
pub fn is_circular(draft: [Clause]) -> Bool {
  above_another = draft.filter(clause => {
    draft.any(other => (clause.overrides + clause.exception_to).has(other.number))
  })

  not above_another.is_empty() and (above_another.size == draft.size or is_circular(above_another))
}

// A proposal.
pub data Motion {
  name: Text,
  needs: List<Text> = [],
  amendments: List<Clause> = [],
  additions: List<Clause> = [],
  deletions: List<Int> = [],
}

pub fn Motion.numbers(self) -> List<Int> {
  (@amendments + @additions).map(clause => clause.number) + @deletions
}

pub fn are_rivals(a: Motion, b: Motion) -> Bool {
  a.numbers().any(number => b.numbers().has(number))
}

pub fn subsets(motions: [Motion]) -> List<List<Motion>> {
  var found: List<List<Motion>> = [[]]
  for motion in motions { found += found.map(subset => subset + [motion]) }
  found
}

pub fn has_rivals(motions: [Motion]) -> Bool {
  motions.any(a => motions.any(b => a.name != b.name and are_rivals(a, b)))
}

pub fn lacks_a_need(motions: [Motion]) -> Bool {
  motions.any(motion => motion.needs.any(name => not motions.any(other => other.name == name)))
}

// The motion and those of `motions` that it needs, in the order of `motions`.
pub fn with_needs(motions: [Motion], motion: Motion) -> List<Motion> {
  var names: List<Text> = [motion.name]
  for _ in motions {
    names += motions.filter(other => names.has(other.name)).flat_map(other => other.needs)
  }

  motions.filter(other => names.has(other.name))
}

// Makes all of the changes at once, so the order of the motions can't matter.
pub fn amended(draft: [Clause], motions: [Motion]) -> List<Clause> {
  var clauses = motions.flat_map(motion => motion.additions)
  for clause in draft {
    if motions.any(motion => motion.deletions.has(clause.number)) { continue }
    amendments = motions.flat_map(motion => motion.amendments)
    wording = amendments.first_where(other => other.number == clause.number) else clause
    clauses.push(Clause {
      ..wording,
      title: if wording.title == "" { clause.title } else { wording.title },
    })
  }

  clauses
}

pub fn Motion.text(self) -> Text {
  "proposal {@name}\n"
    + @needs.chunks(2).map(line => "needs {line.join(", ")}\n").join("")
    + @amendments.map(clause => clause.text("amend")).join("")
    + @deletions.map(number => "delete {number}\n").join("")
    + @additions.map(clause => clause.text("add")).join("")
}

fn condition_text(condition: [Term]) -> Text {
  condition
    .map(term => {
      words = term.names.map(name => name.word).join(", ")
      "{dimensions[term.axis]} {if term.is_negated { "not " } else { "" }}{words}"
    })
    .join(" and ")
}

pub fn listed(numbers: [Int]) -> Text { numbers.map(number => "{number}").join(", ") }

pub fn Clause.text(self, heading: Str) -> Text {
  var text = "{heading} {@number}{if @title == "" { "" } else { ": {@title}" }}\n"
  if @mode != "" { text += "{@mode} {action_names[@action]}\n" }
  for at, condition in @when {
    text += "{if at > 0 { "or " } else { "" }}when {condition_text(condition)}\n"
  }

  for condition in @unless { text += "unless {condition_text(condition)}\n" }
  for line in @overrides.chunks(2) { text += "overrides {listed(line)}\n" }
  for line in @exception_to.chunks(2) { text += "exception to {listed(line)}\n" }
  text
}
