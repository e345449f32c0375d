// The model's view of a treaty's declarations: its situations, and every way for a party to act.
// Like the rest of the model, it calls none of the program's code.
import random

pub const dimensions = ["party", "species", "zone", "season", "gear"]
pub const action_names = ["keep", "land", "sell", "discard", "report", "retain", "dump"]

// A value for each dimension.
pub type Point = [Size; 5]

// A single value, or a group. `members` is what a group's line lists.
pub data Name { word: Text, values: List<Int>, members: List<Text> = [] }

pub data World {
  sizes: [Size; 5],
  names: List<List<Name>>,  // by dimension, the values and then the groups
  action_count: Size,
  implies: List<(Int, Int)>,
  excludes: List<(Int, Int)>,
  conducts: List<List<Int>>,  // each way to act, as the list of the actions that are done
}

// The words count down, so that alphabetical order isn't the declared one.
pub fn value_word(value: Int) -> Text { "v{9 - value}" }

fn single_values(count: Size) -> List<Name> {
  List.filled_by(count, value => Name { word: value_word(value), values: [value] })
}

pub fn world_of(
  sizes: [Size; 5],
  action_count: Size,
  implies: [(Int, Int)],
  excludes: [(Int, Int)],
) -> World {
  actions = List.filled_by(action_count, action => action)
  conducts = List
    .filled_by(1 << action_count, bits => actions.filter(action => ((bits >> action) & 1) == 1))
    .filter(done => {
      implies.all(((a, b)) => done.has(b) or not done.has(a))
        and excludes.all(((a, b)) => not (done.has(a) and done.has(b)))
    })

  World {
    sizes,
    names: sizes.map(size => single_values(size)),
    action_count,
    implies,
    excludes,
    conducts,
  }
}

// It has a chain of implications, two synonyms, and two exclusions that overlap.
fn fishing() -> World {
  world_of([2, 2, 3, 2, 2], 7, [(2, 1), (1, 0), (0, 5), (5, 0), (6, 3)], [(3, 0), (2, 6)])
}

pub type Kind = fixed | drawn

pub fn Kind.world(self, edit rng: random.Rng) -> World {
  if self == :fixed { return fishing() }
  loop {
    world = random_world(edit rng)
    if world.impossible_action() is none { return world }
  }
}

// It may have an action that nobody could do.
pub fn random_world(edit rng: random.Rng) -> World {
  var sizes: [Size; 5] = [1, 2, 2, 3, 4]
  rng.shuffle(edit sizes)
  count = 2 + rng.below(5)
  implies = random_links(edit rng, count, rng.below(count + 2))
  excludes = random_links(edit rng, count, rng.below(4))
  var world = world_of(sizes, count, implies, excludes)
  for edit names in world.names {
    for group in 0..rng.below(3) {
      members = pick(edit rng, names)
      names.push(Name {
        word: "g{group}",
        values: members.flat_map(member => member.values),
        members: members.map(member => member.word),
      })
    }
  }

  world
}

fn random_links(edit rng: random.Rng, action_count: Size, count: Size) -> List<(Int, Int)> {
  var links = List<(Int, Int)>()
  for _ in 0..count {
    links.push((rng.below(action_count), rng.below(action_count)))
  }

  links
}

// One, two or three of the names, which may repeat.
pub fn pick(edit rng: random.Rng, names: [Name]) -> List<Name> {
  var picked = List<Name>()
  for _ in 0..[1, 1, 1, 2, 2, 3][rng.below(6)] { picked.push(names[rng.below(names.size)]) }
  picked
}

pub fn World.impossible_action(self) -> Int? {
  List
    .filled_by(@action_count, action => action)
    .first_where(action => not @conducts.any(done => done.has(action)))
}

pub fn World.involves(self, action: Int, other: Int) -> Bool {
  @conducts.all(done => done.has(other) or not done.has(action))
}

pub fn World.are_synonyms(self, a: Int, b: Int) -> Bool {
  @conducts.all(done => done.has(a) == done.has(b))
}

// In ascending order.
pub fn World.points(self) -> List<Point> {
  var points: List<Point> = [[0; 5]]
  for axis, size in @sizes {
    points = points.flat_map(point => List.filled_by(size, value => {
      var next = point
      next[axis] = value
      next
    }))
  }

  points
}

pub fn describe(point: Point) -> Text {
  List.filled_by(5, axis => "{dimensions[axis]} {value_word(point[axis])}").join(", ")
}

pub fn World.declarations(self) -> Text {
  var text = ""
  for axis, names in @names {
    // A dimension's third value starts a second line, which adds to the first.
    for line in names[..@sizes[axis]].chunks(2) {
      text += "{dimensions[axis]}: {line.map(name => name.word).join(", ")}\n"
    }

    for group in names[@sizes[axis]..] {
      text += "{dimensions[axis]} group {group.word}: {group.members.join(", ")}\n"
    }
  }

  text += "action: {action_names[..@action_count].join(", ")}\n"
  text + link_lines("implies", @implies) + link_lines("excludes", @excludes)
}

// Neighboring links from one action share a line.
fn link_lines(verb: Str, links: [(Int, Int)]) -> Text {
  links
    .chunks_by(link => link.0)
    .map(
      run => "action {action_names[run[0].0]} {verb} {run.map(link => action_names[link.1]).join(", ")}\n"
    )
    .join("")
}
