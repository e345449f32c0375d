// Reads the lines below an article's heading.
import ./actions { Mode, Rule }
import ./articles { Article }
import ./lines { Line }
import ./regions { Region }
import ./vocabulary { Vocabulary }

// What the lines have said so far.
type Wording {
  rule: Rule? = none,
  when: Region? = none,
  unless: Region = Region.empty(),
  overrides: Set<Text> = Set(),
  exception_to: Set<Text> = Set(),
}

// `known` has the article numbers that may be named.
pub fn read_article(
  vocabulary: Vocabulary,
  known: Set<Text>,
  number: Str,
  heading: Line,
  body: [Line],
) -> Article {
  claim if succeeds { result.number == number }
  claim if succeeds and result.rule is some(rule) { rule.action < vocabulary.action_count() }

  var wording = Wording {}
  for line in body { wording.read_line(vocabulary, known, line) }

  Wording { rule, when, unless, overrides, exception_to } = take wording
  if rule is none and exception_to.is_empty() {
    fail heading.mistake(
      "article {number} needs a `must`, `may`, `must not` or `exception to` line"
    )
  }

  scope = (when else vocabulary.everywhere()).without(unless)
  if scope.is_empty() {
    fail heading.mistake("article {number}'s `unless` leaves it no situation")
  }

  Article { number, rule, scope, overrides, exception_to }
}

fn Wording.read_line(edit self, vocabulary: Vocabulary, known: Set<Text>, take line: Line) {
  if read_mode(edit line) is some(mode) {
    if @rule is not none {
      fail line.mistake("an article has one rule, so give this one its own number, such as 4.2")
    }

    @rule = Rule { mode, action: vocabulary.read_action(edit line) }
  } else if line.eat("when") {
    // A second one could be meant as "and" or as "or", so the drafter has to say which.
    if @when is not none {
      fail line.mistake("join this to the first `when` with `and`, or begin it with `or when`")
    }

    @when = vocabulary.read_condition(edit line)
  } else if line.eat("or") {
    line.skip("when")
    earlier = @when.take() else fail line.mistake("`or when` has to follow a `when`")
    @when = earlier.union(vocabulary.read_condition(edit line))
  } else if line.eat("unless") {
    @unless = @unless.union(vocabulary.read_condition(edit line))
  } else if line.eat("overrides") {
    @overrides.extend(read_numbers(known, edit line))
  } else if line.eat("exception") {
    line.skip("to")
    @exception_to.extend(read_numbers(known, edit line))
  } else {
    fail line.expected("`must`, `may`, `when`, `or when`, `unless`, `overrides` or `exception to`")
  }

  line.finish()
}

fn read_mode(edit line: Line) -> Mode? {
  if line.eat("must") {
    return if line.eat("not") { :must_not } else { :must }
  }

  if not line.eat("may") { return none }
  if line.eat("not") {
    fail line.mistake("`may not` is ambiguous, so write `must not` for a ban")
  }

  :may
}

fn read_numbers(known: Set<Text>, edit line: Line) -> List<Text> {
  numbers = line.words("an article number")
  for number in numbers {
    if not known.has(number) { fail line.mistake("there is no article {number}") }
  }

  numbers
}
