// The names that a treaty declares before its articles, and the conditions that use them.
import bitset { BitSet }
import ./actions { Action, Actions }
import ./lines { Line, Mistake }
import ./regions { Condition, Dimension, dimension_count }

// One dimension's names. Each stands for a single value, or for a group of them.
type Names { values: List<Text> = [], meanings: Map<Text, BitSet> = Map() }

data Link { from: Action, to: Action, line: Int }

pub type Vocabulary {
  names: [Names; dimension_count] = [Names {}; dimension_count],
  action_names: List<Text> = [],
  implications: List<Link> = [],
  exclusions: List<Link> = [],
}

pub fn Vocabulary.new(declarations: [Line]) -> Vocabulary {
  var vocabulary = Vocabulary {}
  for line in declarations { vocabulary.declare(line) }
  vocabulary
}

// A dimension that has no values, which would leave the treaty with no situations.
pub fn Vocabulary.missing_dimension(self) -> Dimension? {
  Dimension.all.first_where(dimension => @values(dimension).is_empty())
}

pub fn Vocabulary.values(self, dimension: Dimension) -> [Text] { @names[Int(dimension)].values }

// How many values each dimension has.
pub fn Vocabulary.sizes(self) -> [Size; dimension_count] {
  var sizes: [Size; dimension_count] = [0; dimension_count]
  for axis, names in @names { sizes[axis] = names.values.size }
  sizes
}

pub spec fn Vocabulary.action_count(self) -> Int { @action_names.size }

pub fn Vocabulary.action_name(self, action: Action) -> Str { @action_names[action] }

fn Vocabulary.declare(edit self, take line: Line) {
  if line.eat("action") {
    @declare_actions(edit line)
  } else {
    dimension =
      read_dimension(edit line) else fail line.expected("a declaration, `article` or `proposal`")
    @declare_values(dimension, edit line)
  }

  line.finish()
}

fn read_dimension(edit line: Line) -> Dimension? {
  dimension = try Dimension.from_name(line.peek())
  _ = line.eat(dimension.name)
  dimension
}

// Reads what follows `species` in `species: cod, hake` or `species group white: cod, hake`.
fn Vocabulary.declare_values(edit self, dimension: Dimension, edit line: Line) {
  edit names = @names[Int(dimension)]
  if line.eat("group") {
    group = line.word("the group's name")
    line.skip(":")
    names.define(group, names.read_choice(dimension, edit line), line)
    return
  }

  line.skip(":")
  for name in line.words("a {dimension.name}") {
    names.define(name, BitSet.of([names.values.size]), line)
    names.values.push(name)
  }
}

fn Names.define(edit self, name: Str, take meaning: BitSet, line: Line) {
  if name == "not" { fail line.mistake("`not` can't be a name") }
  if @meanings.has(name) { fail line.mistake("`{name}` is declared twice") }
  @meanings[name] = meaning
}

fn Names.read_choice(self, dimension: Dimension, edit line: Line) -> BitSet {
  var chosen = BitSet.new()
  for name in line.words("a {dimension.name}") {
    meaning = @meanings.get(name) else fail line.mistake("unknown {dimension.name} `{name}`")
    chosen.add_all(meaning)
  }

  chosen
}

// Reads what follows `action` in `action: land, keep` or `action land implies keep`.
fn Vocabulary.declare_actions(edit self, edit line: Line) {
  if line.eat(":") {
    for name in line.words("an action") {
      if name == "not" { fail line.mistake("`not` can't be a name") }
      if @action_names.has(name) { fail line.mistake("`{name}` is declared twice") }
      @action_names.push(name)
    }

    return
  }

  from = @read_action(edit line)
  is_implication = line.eat("implies")
  if not (is_implication or line.eat("excludes")) { fail line.expected("`implies` or `excludes`") }
  loop {
    link = Link { from, to: @read_action(edit line), line: line.number }
    if is_implication { @implications.push(link) } else { @exclusions.push(link) }
    if not line.eat(",") { return }
  }
}

pub fn Vocabulary.read_action(self, edit line: Line) -> Action {
  claim if succeeds { result < @action_count() }

  name = line.word("an action")
  @action_names.find(name) else fail line.mistake("unknown action `{name}`")
}

// Fails if some action could never be done. A duty to do it would clash with no other article, and
// yet nobody could comply.
pub fn Vocabulary.actions(self) -> Actions {
  claim if succeeds {
    result.count == @action_count()
      and every action in 0..result.count { result.can_be_done(action) }
  }

  actions = Actions(
    @action_names.size,
    @implications.map(link => (link.from, link.to)),
    @exclusions.map(link => (link.from, link.to)),
  )

  for at, link in @exclusions {
    invariant every done in 0..at {
      every action in 0..actions.count {
        not (actions.involves(action, @exclusions[done].from)
          and actions.involves(action, @exclusions[done].to))
      }
    }

    for action, name in @action_names {
      if actions.involves(action, link.from) and actions.involves(action, link.to) {
        both = "`{@action_name(link.from)}` and `{@action_name(link.to)}`"
        fail Mistake {
          line: link.line,
          message: "nobody could `{name}`, as it involves both {both}",
        }
      }
    }
  }

  actions
}

pub fn Vocabulary.everywhere(self) -> Condition {
  var values = [BitSet.new(); dimension_count]
  for axis, names in @names { values[axis] = BitSet.new().complement(names.values.size) }
  values
}

// Reads a condition, such as `species cod, hake and gear not trawl`.
pub fn Vocabulary.read_condition(self, edit line: Line) -> Condition {
  var values = @everywhere()
  loop {
    dimension = read_dimension(edit line)
      else fail line.expected("`party`, `species`, `zone`, `season` or `gear`")

    is_negated = line.eat("not")
    chosen = @names[Int(dimension)].read_choice(dimension, edit line)
    edit allowed = values[Int(dimension)]
    if is_negated { allowed.remove_all(chosen) } else { allowed.retain_all(chosen) }
    if allowed.is_empty() {
      fail line.mistake("no {dimension.name} meets this condition")
    }

    if not line.eat("and") { return values }
  }
}
