// Splits a treaty file into lines, and reads a line a word at a time.
import scan

pub data Mistake { line: Int, message: Text }

// A line with a stray `#` is only refused as it's read, so that an earlier mistake comes first.
pub type Line {
  pub readonly number: Int,
  pub readonly indent: Size,  // how many spaces and tabs it begins with
  scanner: scan.Scanner,
  has_stray_hash: Bool,
}

const blanks = ascii_set(" \t")

// Leaves out comments and blank lines.
pub fn split(text: Str) -> List<Line> {
  var lines = List<Line>()
  for index, whole in text.trim_prefix("\u{feff}").lines() {
    // Such a character could make a comment hide text that an editor shows on its own line.
    if whole.chars.any(c => c != '\t' and c.is_unsafe_to_print()) {
      fail Mistake { line: index + 1, message: "this line has a hidden control character" }
    }

    (before, comment) = whole.cut('#')
    has_stray_hash = comment is not none and before.bytes.last() is not none | some(' ' | '\t')
    indent = before.skip(0, blanks)
    var line = Line { number: index + 1, indent, scanner: scan.new(before), has_stray_hash }
    line.skip_spaces()
    if has_stray_hash or not line.scanner.is_at_end() { lines.push(line) }
  }

  lines
}

fn Line.skip_spaces(edit self) { _ = @scanner.eat_chars_while(c => c.is_space()) }

// Takes a word, a comma or a colon. It's empty at the end of the line.
fn Line.next_token(edit self) -> Text {
  start = @scanner.offset()
  if not (@scanner.eat(",") or @scanner.eat(":")) {
    _ = @scanner.eat_chars_while(c => not (c.is_space() or c is ',' | ':'))
  }

  token: Text = @scanner.text_since(start)
  @skip_spaces()
  token
}

pub fn Line.peek(self) -> Text {
  var ahead = copy self
  ahead.next_token()
}

// Takes this token if it comes next.
pub fn Line.eat(edit self, token: Str) -> Bool {
  if @peek() != token { return false }
  _ = @next_token()
  true
}

pub fn Line.skip(edit self, token: Str) {
  if not @eat(token) { fail @expected("`{token}`") }
}

// `what` says what the word should be, for the error.
pub fn Line.word(edit self, what: Str) -> Text {
  if @peek() is "" | "," | ":" { fail @expected(what) }
  @next_token()
}

// One or more words, with commas between them.
pub fn Line.words(edit self, what: Str) -> List<Text> {
  var words: List<Text> = [@word(what)]
  while @eat(",") { words.push(@word(what)) }
  words
}

// Takes a colon and the rest of the line, if the line has them.
pub fn Line.title(edit self) -> Text {
  if not @scanner.is_at_end() { @skip(":") }
  title: Text = @scanner.eat_chars_while(_ => true).trim()
  @finish()
  title
}

pub fn Line.finish(self) {
  if @has_stray_hash or not @scanner.is_at_end() { fail @expected("the end of the line") }
}

// A stray `#` takes the blame for whatever else looks wrong, since it has cut the line short.
pub fn Line.mistake(self, message: Str) -> Mistake {
  about_hash = "a comment needs a space before it, and `#` can't be part of a word"
  Mistake { line: @number, message: if @has_stray_hash { about_hash } else { message } }
}

pub fn Line.expected(self, what: Str) -> Mistake {
  found = if @scanner.is_at_end() { "the line ends" } else { "found `{@peek()}`" }
  @mistake("expected {what}, but {found}")
}
