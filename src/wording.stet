// Reads the lines below an article's heading.
import ./actions { Mode, Rule }
import ./articles { Article }
import ./levels { Order }
import ./lines { Line, Mistake }
import ./regions { Condition, Region }
import ./vocabulary { Vocabulary }

// What the lines say. The article numbers in them may not exist.
pub type Wording {
  pub readonly rule: Rule? = none,
  when: List<Condition> = [],
  unless: List<Condition> = [],
  overrides: Set<Text> = Set(),
  exception_to: Set<Text> = Set(),
  mentions: List<Mention> = [],
}

data Mention { number: Text, line: Int }

pub fn Wording.new(vocabulary: Vocabulary, body: [Line]) -> Wording {
  claim if succeeds { result.fits(vocabulary) }

  var wording = Wording {}
  for line in body { wording.read_line(vocabulary, line) }
  if wording.when.is_empty() { wording.when.push(vocabulary.everywhere()) }
  wording
}

// For a heading that has no article below it.
pub fn Wording.empty() -> Wording { Wording {} }

pub spec fn Wording.fits(self, vocabulary: Vocabulary) -> Bool {
  if @rule is some(rule) { rule.action < vocabulary.action_count() }
}

pub fn Wording.conditions(self) -> List<Condition> { @when + @unless }

// `known` has the article numbers that may be named, and `order` is the whole treaty's.
pub fn Wording.article(
  self,
  order: Order,
  known: Set<Text>,
  number: Str,
  heading: Line,
) -> Article {
  claim if succeeds { result.number == number and result.rule == @rule }

  if @mentions.first_where(mention => not known.has(mention.number)) is some(unknown) {
    fail Mistake { line: unknown.line, message: "there is no article {unknown.number}" }
  }

  if @rule is none and @exception_to.is_empty() {
    fail heading.mistake(
      "article {number} needs a `must`, `may`, `must not` or `exception to` line"
    )
  }

  scope = any_of(@when, order).without(any_of(@unless, order))
  if scope.is_empty() {
    fail heading.mistake("article {number}'s `unless` leaves it no situation")
  }

  Article { number, rule: @rule, scope, overrides: @overrides, exception_to: @exception_to }
}

fn any_of(conditions: [Condition], order: Order) -> Region {
  var region = Region.empty()
  for condition in conditions { region = region.union(Region.of(condition, order)) }
  region
}

fn Wording.read_line(edit self, vocabulary: Vocabulary, take line: Line) {
  if read_mode(edit line) is some(mode) {
    if @rule is not none {
      fail line.mistake("an article has one rule, so give this one its own number, such as 4.2")
    }

    @rule = Rule { mode, action: vocabulary.read_action(edit line) }
  } else if line.eat("when") {
    @refuse_after_unless(line)

    // A second one could be meant as "and" or as "or", so the drafter has to say which.
    if not @when.is_empty() {
      fail line.mistake("join this to the first `when` with `and`, or begin it with `or when`")
    }

    @when.push(vocabulary.read_condition(edit line))
  } else if line.eat("or") {
    line.skip("when")
    @refuse_after_unless(line)
    if @when.is_empty() { fail line.mistake("`or when` has to follow a `when`") }
    @when.push(vocabulary.read_condition(edit line))
  } else if line.eat("unless") {
    @unless.push(vocabulary.read_condition(edit line))
  } else if line.eat("overrides") {
    @overrides.extend(read_numbers(edit @mentions, edit line))
  } else if line.eat("exception") {
    line.skip("to")
    @exception_to.extend(read_numbers(edit @mentions, edit line))
  } else {
    fail line.expected("`must`, `may`, `when`, `or when`, `unless`, `overrides` or `exception to`")
  }

  line.finish()
}

// A `when` there reads like more of the `unless`, or like a part that it doesn't reach.
fn Wording.refuse_after_unless(self, line: Line) {
  if not @unless.is_empty() {
    fail line.mistake("put every `when` before the first `unless`")
  }
}

fn read_mode(edit line: Line) -> Mode? {
  if line.eat("must") {
    return if line.eat("not") { :must_not } else { :must }
  }

  if not line.eat("may") { return none }
  if line.eat("not") {
    fail line.mistake("`may not` is ambiguous, so write `must not` for a ban")
  }

  :may
}

fn read_numbers(edit mentions: List<Mention>, edit line: Line) -> List<Text> {
  numbers = line.words("an article number")
  for number in numbers { mentions.push(Mention { number, line: line.number }) }
  numbers
}
