// A slow, plain checker to compare the program with. It calls none of the program's code: it visits
// each situation, and finds conflicts by trying every way in which a party could act.
import random

pub const dimensions = ["party", "species", "zone", "season", "gear"]
const sizes = [2, 2, 3, 2, 2]
pub const action_names = ["keep", "land", "sell", "discard", "report", "retain", "dump"]

pub const declarations = """
  party: v0, v1
  species: v0, v1
  zone: v0, v1, v2
  season: v0, v1
  gear: v0, v1
  action: keep, land, sell, discard, report, retain, dump
  action sell implies land
  action land implies keep
  action keep implies retain
  action retain implies keep
  action dump implies discard
  action discard excludes keep
  action sell excludes dump

  """

// The two `excludes` lines above, each both ways round.
const exclusions = [(3, 0), (0, 3), (2, 6), (6, 2)]

// A value for each dimension.
pub type Point = [Size; 5]

pub fn points() -> List<Point> {
  List.filled_by(48, n => [n / 24, n / 12 % 2, n / 4 % 3, n / 2 % 2, n % 2])
}

pub fn describe(point: Point) -> Text {
  List.filled_by(5, axis => "{dimensions[axis]} v{point[axis]}").join(", ")
}

pub data Term { axis: Int, value: Int, is_negated: Bool }

pub data Clause {
  number: Int,
  mode: Text,  // empty if it has no rule
  action: Int,
  when: List<List<Term>>,
  unless: List<List<Term>>,
  overrides: List<Int>,
  exception_to: List<Int>,
}

fn meets(point: Point, condition: [Term]) -> Bool {
  condition.all(term => (point[term.axis] == term.value) != term.is_negated)
}

pub fn Clause.covers(self, point: Point) -> Bool {
  (@when.is_empty() or @when.any(condition => meets(point, condition)))
    and not @unless.any(condition => meets(point, condition))
}

// Each way to act is the list of the actions that are done.
const conducts: List<List<Int>> = [
  [],
  [0, 5],
  [0, 1, 5],
  [0, 1, 2, 5],
  [3],
  [3, 6],
  [4],
  [0, 4, 5],
  [0, 1, 4, 5],
  [0, 1, 2, 4, 5],
  [3, 4],
  [3, 4, 6],
]

fn involves(action: Int, other: Int) -> Bool {
  conducts.all(done => done.has(other) or not done.has(action))
}

fn are_synonyms(a: Int, b: Int) -> Bool { conducts.all(done => done.has(a) == done.has(b)) }

// Whether a party can obey all of these while it uses every permission among them.
pub fn can_follow(clauses: [Clause]) -> Bool {
  conducts.any(done => {
    clauses.all(
      clause => clause.mode == "" or done.has(clause.action) == (clause.mode != "must not")
    )
  })
}

pub fn contradict(a: Clause, b: Clause) -> Bool {
  not (a.mode == "may" and b.mode == "may") and not can_follow([a, b])
}

pub fn displacers(draft: [Clause], clause: Clause, point: Point) -> List<Clause> {
  draft.filter(other => other.exception_to.has(clause.number) and binds(draft, other, point))
}

fn outranks(draft: [Clause], high: Clause, low: Clause, point: Point) -> Bool {
  high.overrides.has(low.number) or draft.any(middle => {
    middle.overrides.has(low.number)
      and middle.covers(point)
      and displacers(draft, middle, point).is_empty()
      and outranks(draft, high, middle, point)
  })
}

pub fn overriders(draft: [Clause], clause: Clause, point: Point) -> List<Clause> {
  draft.filter(other => {
    contradict(other, clause)
      and outranks(draft, other, clause, point)
      and binds(draft, other, point)
  })
}

fn only_gives_way(loser: Clause, winner: Clause) -> Bool {
  if loser.mode == "must not" { return not are_synonyms(winner.action, loser.action) }
  loser.mode == "must" and winner.mode == "may" and not exclusions.any(((one, other)) => {
    are_synonyms(one, winner.action) and involves(loser.action, other)
  })
}

pub fn binds(draft: [Clause], clause: Clause, point: Point) -> Bool {
  clause.covers(point)
    and displacers(draft, clause, point).is_empty()
    and overriders(draft, clause, point).all(winner => only_gives_way(clause, winner))
}

pub fn is_unsettled(draft: [Clause], a: Clause, b: Clause, point: Point) -> Bool {
  contradict(a, b) and not outranks(draft, a, b, point) and not outranks(draft, b, a, point)
}

// The situations in which each pair of articles clashes.
pub fn clashes_in(draft: [Clause]) -> Map<(Int, Int), List<Point>> {
  var found = Map<(Int, Int), List<Point>>()
  for point in points() {
    binding = draft.filter(clause => binds(draft, clause, point))
    for a in binding {
      for b in binding {
        if a.number < b.number and is_unsettled(draft, a, b, point) {
          found.get_or_insert((a.number, b.number), []).push(point)
        }
      }
    }
  }

  found
}

fn condition_text(condition: [Term]) -> Text {
  condition
    .map(term => "{dimensions[term.axis]} {if term.is_negated { "not " } else { "" }}v{term.value}")
    .join(" and ")
}

pub fn Clause.text(self, heading: Str) -> Text {
  var text = "{heading} {@number}\n"
  if @mode != "" { text += "{@mode} {action_names[@action]}\n" }
  for at, condition in @when {
    text += "{if at > 0 { "or " } else { "" }}when {condition_text(condition)}\n"
  }

  for condition in @unless { text += "unless {condition_text(condition)}\n" }
  for number in @overrides { text += "overrides {number}\n" }
  for number in @exception_to { text += "exception to {number}\n" }
  text
}

fn random_conditions(edit rng: random.Rng) -> List<List<Term>> {
  var conditions = List<List<Term>>()
  while conditions.size < 2 and rng.below(5) < 2 {
    var condition = List<Term>()
    start = rng.below(5)
    for offset in 0..=rng.below(3) {
      axis = (start + offset) % 5
      condition.push(Term { axis, value: rng.below(sizes[axis]), is_negated: rng.below(3) == 0 })
    }

    conditions.push(condition)
  }

  conditions
}

// It only claims precedence over the articles in `below`, so that no circle forms.
pub fn random_clause(edit rng: random.Rng, number: Int, below: [Int]) -> Clause {
  loop {
    var clause = Clause {
      number,
      mode: ["must", "must", "may", "must not", "must not", ""][rng.below(6)],
      action: [0, 0, 1, 1, 2, 2, 3, 3, 4, 5, 6][rng.below(11)],
      when: random_conditions(edit rng),
      unless: random_conditions(edit rng),
      overrides: [],
      exception_to: [],
    }

    for other in below {
      if rng.below(3) == 0 { clause.overrides.push(other) }
      if rng.below(9) == 0 { clause.exception_to.push(other) }
    }

    has_effect = clause.mode != "" or not clause.exception_to.is_empty()
    if has_effect and points().any(point => clause.covers(point)) { return clause }
  }
}

// The articles are listed from the lowest precedence to the highest, whatever their numbers.
pub fn random_draft(edit rng: random.Rng) -> List<Clause> {
  var numbers = List.filled_by(2 + rng.below(6), at => 7 + at), draft = List<Clause>()
  rng.shuffle(edit numbers)
  for at, number in numbers { draft.push(random_clause(edit rng, number, numbers[..at])) }
  draft
}

// A treaty file, with the articles in a random order.
pub fn file_text(edit rng: random.Rng, take draft: List<Clause>) -> Text {
  rng.shuffle(edit draft)
  declarations + draft.map(clause => clause.text("article")).join("")
}
