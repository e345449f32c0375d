import random
import ./actions { Rule }
import ./check
import ./draws
import ./samples { declarations, zones_of }
import ./worlds

fn refusal(articles: Str) -> Text {
  _ = parse("{declarations}\n{articles}") catch mistake {
    return "{mistake.line - declarations.lines().size}: {mistake.message}"
  }

  "accepted"
}

test "an article has a rule, a scope and links to others, which may come later" {
  treaty = parse(
    declarations + """

      article 4.1: Closed areas
        must not keep
        when zone north, east
        or when zone west
        unless zone north
        overrides 5
        overrides 6
        exception to 5, 6
      article 5
        may land
      article 6
        exception to 5
      """
  )

  [closed, general, exemption] = treaty.draft else panic("there are three articles")
  expect closed.number == "4.1" and closed.title == "Closed areas"
  expect closed.rule == Rule { mode: :must_not, action: 0 }
  expect zones_of(closed.scope) == [1, 3]
  expect closed.overrides.keys().join(" ") == "5 6"
    and closed.exception_to.keys().join(" ") == "5 6"
  expect general.rule == Rule { mode: :may, action: 1 } and zones_of(general.scope) == [0, 1, 2, 3]
  expect exemption.rule is none
}

test "every dimension has to be declared" {
  expect parse("") fails Mistake {
    line: 1,
    message: "a `party:` line has to come before the articles",
  }

  expect parse("party: a\narticle 1") fails Mistake { line: 2, .. }
}

table Faulty | text: Str                          | refusal: Str {
  no_number  | "article: Title"                   | "1: expected an article number, but found `:`"
  no_colon   | "article 1 Title"                  | "1: expected `:`, but found `Title`"
  twice      | "article 1\nmay land\narticle 1"   | "3: there is already an article 1"
  no_rule    | "article 1"                        | "1: article 1 needs a `must`, `may`, `must not` or `exception to` line"
  no_action  | "article 1\nmust sell"             | "2: unknown action `sell`"
  no_target  | "article 1\nmay land\noverrides 2" | "3: there is no article 2"
  no_comma   | "article 1\noverrides 1 1"         | "2: expected the end of the line, but found `1`"
  lone_or    | "article 1\nor when zone east"     | "2: `or when` has to follow a `when`"
}

test "a faulty article is refused with its line" {
  for faulty in Faulty.all { expect refusal(faulty.text) == faulty.refusal }
}

test "wording that could be misread is refused" {
  expect refusal("article 1\nmay not land")
    == "2: `may not` is ambiguous, so write `must not` for a ban"
  expect refusal("article 1\nwhen zone east\nwhen gear trawl")
    .starts_with("3: join this to the first")
  expect refusal("article 1\nmay land\nmust keep").starts_with("3: an article has one rule")
  expect refusal("article 1\nmay land\nzone: east").starts_with("3: expected `must`")
  expect refusal("article 1\nmay land\nwhen zone east\nunless zone not west")
    == "1: article 1's `unless` leaves it no situation"

  // This comes ahead of the advice to write `or when`, or `when`, which would be refused too.
  opening = each("may land", "when zone east")
  expect refusal("article 1\n{opening}\nunless zone west\n{each("when", "or when")} zone north")
    == "4: put every `when` before the first `unless`"
}

test "a proposal amends, adds and deletes, and can stand between articles" {
  treaty = parse(
    declarations + """

      article 1
        must land
      proposal north-1: A fresh start
        amend 1
          may land
          overrides 3
        add 3: Closure
          must not keep
        delete 2
      article 2
        may keep
      """
  )

  expect treaty.draft.map(article => article.number).join(" ") == "1 2"
  [proposal] = treaty.proposals else panic("there is one proposal")
  expect proposal.name == "north-1" and proposal.title == "A fresh start"
  expect proposal.wordings.map(article => "{article.number} {article.title}").join(",")
    == "1 ,3 Closure"
  expect proposal.deletions.join(" ") == "2"
}

test "a faulty proposal is refused with its line" {
  for (text, expected) in [
    ("delete 1", "3: `delete` has to be part of a proposal"),
    ("proposal p", "3: proposal p changes nothing"),
    ("proposal p\ndelete 1\nproposal p\ndelete 1", "5: there is already a proposal p"),
    ("proposal p\namend 2\nmay land", "4: there is no article 2"),
    ("proposal p\nadd 1\nmay land", "4: there is already an article 1"),
    ("proposal p\ndelete 1, 2", "4: expected the end of the line, but found `,`"),
    ("proposal p\ndelete 1\namend 1\nmay land", "5: this proposal already changes article 1"),
    ("proposal p\nadd 2\nexception to 1\ndelete 1", "5: there is no article 1"),
    ("proposal p\nadd 2\nmay land\nproposal q\nadd 3\nexception to 2", "8: there is no article 2"),
  ] {
    expect refusal("article 1\nmay land\n{text}") == expected
  }

  expect refusal("article 1\nmay land\nproposal p\n" + each("", "delete 1\n") + "must land")
    .ends_with("expected `amend`, `add`, `delete`, `article` or `proposal`, but found `must`")
}

// Proposals, each given by its name, its `needs` lines and the article that it adds.
fn linked(links: [(Str, Str, Int)]) -> Text {
  links
    .map(((name, needs, number)) => "proposal {name}\n{needs}\nadd {number}\nmay land\n")
    .join("")
}

test "a proposal may need earlier and later ones, on several lines, and two may need each other" {
  treaty = parse(
    "{declarations}\n" + linked([
      ("p", "", 1),
      ("q", "needs r, p\nneeds s, r", 2),
      ("r", "needs q", 3),
      ("s", "", 4),
    ])
  )

  expect treaty.proposals.map(proposal => proposal.needs.keys().join(" ")).join(",") == ",r p s,q,"
}

test "a proposal may name an article that's added by one it needs, but by no other" {
  link = each("overrides", "exception to")
  others = linked([("q", "needs r", 2), ("r", "", 3), ("s", "needs p", 4), ("t", "", 5)])
  for (number, expected) in [
    (2, "accepted"),
    (3, "accepted"),
    (4, "5: there is no article 4"),
    (5, "5: there is no article 5"),
  ] {
    expect refusal("proposal p\nneeds q\nadd 1\nmay land\n{link} {number}\n{others}") == expected
  }
}

test "an article that a needed proposal adds can't be changed, or named by the draft" {
  needed = linked([("q", "", 2)])
  change = each("amend 2\nmay land", "delete 2")
  expect refusal("proposal p\nneeds q\n{change}\n{needed}") == "3: there is no article 2"
  expect refusal("article 1\nmay land\noverrides 2\n{needed}") == "3: there is no article 2"
}

test "a faulty `needs` is refused with its line" {
  for (needs, expected) in [
    ("needs x", "2: there is no proposal x"),
    ("needs q\nneeds q, p", "3: proposal p can't need itself"),
    ("needs", "2: expected a proposal's name, but the line ends"),
    ("needs q,", "2: expected a proposal's name, but the line ends"),
    ("needs q r", "2: expected the end of the line, but found `r`"),
    ("needs q#1", "2: {stray_hash}"),
    (
      "needs x\nProposal x",
      "3: expected `amend`, `add`, `delete`, `article` or `proposal`, but found `Proposal`",
    ),
  ] {
    expect refusal(linked([("p", needs, 1), ("q", "", 2)])) == expected
  }

  expect refusal(linked([("q", "", 2)]) + "proposal p\nneeds q") == "5: proposal p changes nothing"
}

test "`needs` is refused anywhere but between a proposal's heading and its first change" {
  above = each(
    "",
    "article 2\nmay land\n",
    "proposal p\nadd 2\n",
    "proposal p\namend 1\nmay land\n",
    "proposal p\ndelete 1\n",
  )

  found = refusal("{above}needs q\narticle 1\nmay land\n" + linked([("q", "", 3)]))
  expect found.starts_with("{above.lines().size + 1}: expected ")
  expect found.ends_with("but found `needs`")
}

test "no two among a proposal and all that it needs may change the same article" {
  expect refusal(linked([("p", "needs q", 1), ("q", "", 1)]))
    == "1: p can't have all that it needs, as p and q both change article 1"
  expect refusal(linked([("p", "", 1), ("q", "", 1), ("r", "needs q, p", 2)]))
    == "9: r can't have all that it needs, as p and q both change article 1"
  expect refusal(linked([("p", "needs q", 1), ("q", "needs r", 2), ("r", "", 1)]))
    == "1: p can't have all that it needs, as p and r both change article 1"
  expect refusal(
    "article 1\nmay land\nproposal p\nneeds q\ndelete 1\nproposal q\namend 1\nmay keep"
  ) == "3: p can't have all that it needs, as p and q both change article 1"

  // Rivals may need the same proposal, and one that's needed by two routes isn't its own rival.
  expect refusal(linked([("p", "needs r", 1), ("q", "needs r", 1), ("r", "", 2)])) == "accepted"
  expect refusal(linked([("p", "needs q, r", 1), ("q", "needs r", 2), ("r", "", 3)])) == "accepted"
}

test "a mistyped heading is blamed, and not a line that it makes look wrong" {
  for (text, line, word) in [
    ("overrides 2\nArticle 2\nmay keep", 4, "Article"),
    ("proposal p\namend 1\nmay keep\nProposal q\namend 1\nmust keep", 6, "Proposal"),
  ] {
    found = refusal("article 1\nmay land\n{text}")
    expect found.starts_with("{line}: expected ") and found.ends_with("but found `{word}`")
  }
}

test "of two lines that can't be understood, the first is reported" {
  expect refusal("article 1\nmust fly\narticle 2 Title") == "2: unknown action `fly`"
}

fn random_lines(edit rng: random.Rng) -> List<Text> {
  world = worlds.Kind.drawn.world(edit rng)
  draft = draws.random_draft(edit rng, world)
  var text = draws.file_text(edit rng, world, draft)
  for name in ["p", "q"] {
    text += draws.random_motion(edit rng, world, name, draft).text()
  }

  text.lines().map(line => copy line)
}

fn faulty_line(file: [Text]) -> Int? {
  _ = parse(file.join("\n")) catch mistake { return mistake.line }
  none
}

test "a line that can't be understood is refused, wherever it stands" (seed: u64) {
  var rng = random.new(seed)
  file = random_lines(edit rng)
  expect faulty_line(file) is none

  faults: List<Text> = [
    "whenever", ",", ": trawl", "must", "may not keep", "must not fly", "when", "or", "unless gear",
    "overrides 99", "exception 7", "gear:", "action keep", "gear group nets", "Article 30",
    "article", "needs", "needs nothing",
  ]

  for at in 0..=file.size {
    var damaged = copy file
    damaged.insert(at, faults[rng.below(faults.size)])
    expect faulty_line(damaged) == at + 1
  }
}

test "so is anything that's left over at the end of a line" (seed: u64) {
  var rng = random.new(seed)
  file = random_lines(edit rng)
  for at, line in file {
    is_titled = line.contains(":") and line.cut(' ').0 is "article" | "amend" | "add"
    if is_titled { continue }
    var damaged = copy file
    damaged[at] += [" too", ",", " and", " or v9", " not"][rng.below(5)]
    expect faulty_line(damaged) == at + 1
  }
}

test "the first mistyped line is the one that's reported, whatever relies on it" (seed: u64) {
  var rng = random.new(seed)
  file = random_lines(edit rng)
  for at in 0..file.size {
    var damaged = copy file
    damaged[at] = "x{file[at]}"
    expect faulty_line(damaged) == at + 1

    later = at + rng.below(file.size - at)
    damaged[later] = damaged[later].replace(" ", " , ")
    expect faulty_line(damaged) == at + 1
  }
}

// What comes of a file: its report, or else its mistake.
fn outcome(file: [Text]) -> Text {
  treaty = parse(file.join("\n")) catch mistake { return "{mistake.line}: {mistake.message}" }
  check.report(treaty).text
}

const stray_hash = "a comment needs a space before it, and `#` can't be part of a word"

test "a `#` starts a comment after a blank, and anywhere else its line is refused" (seed: u64) {
  var rng = random.new(seed)
  file = random_lines(edit rng)
  for at, line in file {
    place = rng.below(line.size + 1)
    before = line[..place] + ["", "", "", " ", "\t", "\u{a0}"][rng.below(6)]
    var marked = copy file
    marked[at] = "{before}#{line[place..]} # and#more"
    if before.is_empty() or before.ends_with(" ") or before.ends_with("\t") {
      var cut = copy file
      cut[at] = before
      expect outcome(marked) == outcome(cut)
    } else {
      expect outcome(marked) == "{at + 1}: {stray_hash}"
    }
  }
}

test "a stray `#` is reported in its turn among the mistyped lines" (seed: u64) {
  var rng = random.new(seed)
  file = random_lines(edit rng)
  for at in 0..file.size {
    other = rng.below(file.size)
    var damaged = copy file
    damaged[at] += "#1"
    damaged[other] = "x{damaged[other]}"
    expect faulty_line(damaged) == min(at, other) + 1
  }
}

test "an article's lines may come in any order, but for a `when` after an `unless`" (seed: u64) {
  var rng = random.new(seed)
  heading = each("article 2", "proposal p\nadd 2", "proposal p\namend 3")
  top = "{declarations}\narticle 1\nmust land\nunless zone west\narticle 3\nmay discard\nunless zone east\n{heading}"
  in_order: List<Text> = [
    "must not keep",
    "when zone north",
    "or when zone east",
    "or when zone south, west",
    "unless zone east",
    "unless zone south",
    "overrides 1",
  ]

  // `when` always comes before `or when`, which is a rule of its own.
  var body = copy in_order
  rng.shuffle(edit body)
  first = body.find_where(line => line.contains("when")) else panic("it has a `when`")
  body.swap(first, body.find("when zone north") else panic("it has that line"))

  unless = body.find_where(line => line.starts_with("unless")) else panic("it has an `unless`")
  expected = if body[unless..].find_where(line => line.contains("when")) is some(late) {
    "{top.lines().size + unless + late + 1}: put every `when` before the first `unless`"
  } else {
    outcome([top] + in_order)
  }

  expect outcome([top] + body) == expected
}

// Each line of the file with up to three spaces and tabs before it, and how many that is.
fn indented(edit rng: random.Rng, file: [Text]) -> List<(Size, Text)> {
  file.map(line => {
    margin = ["", "", " ", "\t", "  ", " \t", "\t\t "][rng.below(7)]
    (margin.size, margin + line)
  })
}

test "indentation only matters where an `article` ends a proposal, and is deeper than it" (
  seed: u64,
) {
  var rng = random.new(seed)
  world = worlds.Kind.drawn.world(edit rng)
  draft = draws.random_draft(edit rng, world)
  var passages = draft.map(clause => clause.text("article"))
  for name in ["p", "q"] {
    passages.push(draws.random_motion(edit rng, world, name, draft).text())
  }

  rng.shuffle(edit passages)
  plain = (world.declarations() + passages.join("")).lines().map(line => copy line)
  file = indented(edit rng, plain)

  headings = List
    .filled_by(plain.size, at => at)
    .filter(at => plain[at].cut(' ').0 is "article" | "proposal")
  slips = headings.filter(at => {
    plain[at].starts_with("article")
      and headings.last_where(earlier => earlier < at) is some(above)
      and plain[above].starts_with("proposal")
      and file[at].0 > file[above].0
  })

  found = outcome(file.map(line => line.1))
  if slips.first() is some(slip) {
    expect found.starts_with("{slip + 1}: this `article` is indented")
  } else {
    expect found == outcome(plain)
  }
}

test "an indented `article` is reported in its turn, and not what it makes look wrong" {
  for (text, expected) in [
    ("proposal p\n article 1\nmay keep", "4: this `article` is indented"),
    ("proposal p\n article 2\nmay keep\ndelete 1", "4: this `article` is indented"),
    ("proposal p\n article 2\nmay fly", "4: this `article` is indented"),
    ("proposal p\nadd 3\nmay fly\n article 2\nmay keep", "5: unknown action"),
  ] {
    expect refusal("article 1\nmay land\n{text}").starts_with(expected)
  }
}

test "an amendment is refused just if it has no rule, and its article has one" (seed: u64) {
  var rng = random.new(seed)
  world = worlds.Kind.drawn.world(edit rng)
  draft = draws.random_draft(edit rng, world)
  top = draws.file_text(edit rng, world, draft) + "proposal p\n"
  for clause in draft {
    amendment = draws.random_clause(edit rng, world, clause.number, [draft[0].number])
    file = (top + amendment.text("amend")).lines().map(line => copy line)
    drops_rule = clause.mode != "" and amendment.mode == ""
    expect faulty_line(file) == if drops_rule { top.lines().size + 1 } else { none }
  }
}
