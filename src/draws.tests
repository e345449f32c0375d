// Draws random articles and proposals in the model's terms, for a world from worlds.tests.
import random
import ./model { Clause, Motion, Term }
import ./worlds { Point, World }

pub fn random_point(edit rng: random.Rng, world: World) -> Point {
  points = world.points()
  points[rng.below(points.size)]
}

// A condition may name a dimension twice, but some situation meets it, as the program insists.
fn random_conditions(edit rng: random.Rng, world: World) -> List<List<Term>> {
  var conditions = List<List<Term>>()
  while conditions.size < 2 and rng.below(5) < 2 {
    var condition = List<Term>()
    for _ in 0..=rng.below(3) {
      axis = rng.below(5)
      names = worlds.pick(edit rng, world.names[axis])
      condition.push(Term { axis, names, is_negated: rng.below(3) == 0 })
    }

    if world.points().any(point => model.meets(point, condition)) { conditions.push(condition) }
  }

  conditions
}

// It only claims precedence over the articles in `below`, so that no circle forms.
pub fn random_clause(edit rng: random.Rng, world: World, number: Int, below: [Int]) -> Clause {
  loop {
    var clause = Clause {
      number,
      title: ["", "", "Quotas", "Nets, and lines"][rng.below(4)],
      mode: ["must", "must", "may", "must not", "must not", ""][rng.below(6)],
      action: [0, 0, 1, 1, 2, 2, 3, 3, 4, 5, 6][rng.below(11)] % world.action_count,
      when: random_conditions(edit rng, world),
      unless: random_conditions(edit rng, world),
      overrides: [],
      exception_to: [],
    }

    for other in below {
      if rng.below(3) == 0 { clause.overrides.push(other) }
      if rng.below(9) == 0 { clause.exception_to.push(other) }
    }

    has_effect = clause.mode != "" or not clause.exception_to.is_empty()
    if has_effect and world.points().any(point => clause.covers(point)) { return clause }
  }
}

// The articles are listed from the lowest precedence to the highest, whatever their numbers.
pub fn random_draft(edit rng: random.Rng, world: World) -> List<Clause> {
  var numbers = List.filled_by(2 + rng.below(6), at => 7 + at), draft = List<Clause>()
  rng.shuffle(edit numbers)
  for at, number in numbers {
    draft.push(random_clause(edit rng, world, number, numbers[..at]))
  }

  draft
}

// It makes up to three changes. Now and then one claims precedence upward, which may form a circle.
pub fn random_motion(edit rng: random.Rng, world: World, name: Str, draft: [Clause]) -> Motion {
  // Articles 1 to 3 and 20 are new, and are taken to be the highest.
  numbers = draft.map(clause => clause.number) + [[1, 2, 3, 20][rng.below(4)]]
  var places = List.filled_by(numbers.size, at => at), motion = Motion { name }
  rng.shuffle(edit places)
  changed = places.first_items([1, 1, 2, 3][rng.below(4)])
  for at in changed {
    if at < draft.size and rng.below(3) == 0 { motion.deletions.push(numbers[at]) }
  }

  for at in changed {
    if motion.deletions.has(numbers[at]) { continue }
    reach = if rng.below(4) == 0 { draft.size } else { at }
    others =
      numbers[..reach].filter(number => number != numbers[at] and not motion.deletions.has(number))
    var clause = random_clause(edit rng, world, numbers[at], others)

    // An amendment has to have a rule if its article does, as the program insists.
    if clause.mode == "" and at < draft.size { clause.mode = draft[at].mode }
    if at < draft.size { motion.amendments.push(clause) } else { motion.additions.push(clause) }
  }

  motion
}

// A motion for each name. Some of them may need others.
pub fn random_motions(
  edit rng: random.Rng,
  world: World,
  names: [Str],
  draft: [Clause],
) -> List<Motion> {
  var motions = List<Motion>()
  for name in names { motions.push(random_motion(edit rng, world, name, draft)) }
  add_random_needs(edit rng, edit motions)
  motions
}

// Has some of the motions need others, but never so that one needs two rivals. Their clauses may
// then claim precedence over what those add.
fn add_random_needs(edit rng: random.Rng, edit motions: List<Motion>) {
  for _ in 0..rng.below(2) * rng.below(2 * motions.size) {
    (needer, needed) = (rng.below(motions.size), rng.below(motions.size))
    var linked = copy motions
    linked[needer].needs.push(motions[needed].name)
    if needer != needed
        and not linked.any(motion => model.has_rivals(model.with_needs(linked, motion))) {
      motions = linked
    }
  }

  link_to_needed(edit rng, edit motions)
}

pub fn link_to_needed(edit rng: random.Rng, edit motions: List<Motion>) {
  for at in 0..motions.size {
    needed = model.with_needs(motions, motions[at]).filter(other => other.name != motions[at].name)
    for added in needed.flat_map(other => other.additions) {
      for edit clause in motions[at].amendments { maybe_link(edit rng, edit clause, added.number) }
      for edit clause in motions[at].additions { maybe_link(edit rng, edit clause, added.number) }
    }
  }
}

fn maybe_link(edit rng: random.Rng, edit clause: Clause, number: Int) {
  if rng.below(2) == 0 { clause.overrides.push(number) }
  if rng.below(4) == 0 { clause.exception_to.push(number) }
}

// It keeps few of the clause's links, and mostly confines it to one value of one dimension.
fn loosened(edit rng: random.Rng, world: World, take clause: Clause) -> Clause {
  clause.overrides.retain(_ => rng.below(2) == 0)
  if clause.mode != "" { clause.exception_to.retain(_ => rng.below(2) == 0) }
  if rng.below(5) == 0 { return clause }
  axis = world.sizes.find_max_by(size => size) else panic("there are five dimensions")
  value = world.names[axis][rng.below(world.sizes[axis])]
  Clause { ..clause, when: [[Term { axis, names: [value], is_negated: false }]], unless: [] }
}

// A draft and proposals that are loosely knit, so that some of them have no bearing on others.
pub fn loose_talks(
  edit rng: random.Rng,
  world: World,
  count: Size,
) -> (List<Clause>, List<Motion>) {
  var draft = List<Clause>(), motions = List<Motion>()
  for number in 7..13 + rng.below(5) {
    clause = random_clause(edit rng, world, number, draft.map(lower => lower.number))
    draft.push(loosened(edit rng, world, clause))
  }

  while motions.size < count {
    var motion = random_motion(edit rng, world, "p{9 - motions.size}", draft)
    if motion.numbers().size > 1 and rng.below(4) > 0 { continue }
    for edit clause in motion.amendments { clause = loosened(edit rng, world, clause) }
    for edit clause in motion.additions { clause = loosened(edit rng, world, clause) }
    motions.push(motion)
  }

  if rng.below(2) == 0 { add_random_needs(edit rng, edit motions) }
  (draft, motions)
}

// A treaty file, with the articles in a random order, and then the proposals.
pub fn file_text(
  edit rng: random.Rng,
  world: World,
  take draft: List<Clause>,
  motions: [Motion] = [],
) -> Text {
  rng.shuffle(edit draft)
  world.declarations()
    + draft.map(clause => clause.text("article")).join("")
    + motions.map(motion => motion.text()).join("")
}
