// The first pass over a treaty file, which understands each line by itself, and sorts the headings
// into articles and proposals. The numbers and proposals that they name may not exist.
import ./actions { Actions }
import ./lines { Line, Mistake }
import ./regions { Condition }
import ./vocabulary { Vocabulary }
import ./wording { Wording }

// The words that begin a heading.
pub type Kind = article | proposal | amend | add | delete

// A heading, and the lines up to the next one.
data Passage { kind: Kind, heading: Line, body: List<Line> = [] }

// What a passage says.
pub data Section {
  kind: Kind,
  name: Text,
  title: Text,
  heading: Line,
  wording: Wording,
  needs: List<Need> = [],
}

// A name on a proposal's `needs` line.
pub data Need { name: Text, line: Int }

// A proposal's heading, and the `amend`, `add` and `delete` sections that follow it.
pub data Bundle { top: Section, changes: List<Section> = [] }

pub data Outline {
  vocabulary: Vocabulary,
  actions: Actions,
  articles: List<Section> = [],
  bundles: List<Bundle> = [],
  strays: List<Section> = [],        // changes that are in no proposal
  conditions: List<Condition> = [],  // those of every section
}

// Fails with the first line that can't be understood.
pub fn Outline.new(text: Str) -> Outline {
  claim if succeeds {
    (every action in 0..result.actions.count { result.actions.can_be_done(action) })
      and all_fit(result.articles, result.actions.count)
      and every bundle in result.bundles { all_fit(bundle.changes, result.actions.count) }
  }

  (declarations, passages) = split_at_headings(text)
  vocabulary = Vocabulary(declarations)
  if vocabulary.missing_dimension() is some(dimension) {
    fail Mistake {
      line: passages.first()?.heading.number else 1,
      message: "a `{dimension.name}:` line has to come before the articles",
    }
  }

  actions = vocabulary.actions()
  var outline = Outline { vocabulary, actions }
  var open: Size? = none  // the bundle of the proposal that the passage comes in, or ends
  for passage in take passages {
    if open is some(at) {
      passage.refuse_indented_article(outline.bundles[at].top.heading)
    }

    section = read_section(outline.vocabulary, passage)
    outline.conditions += section.wording.conditions()
    match section.kind {
      // It ends a proposal, so that a proposal can stand beside the article that it amends.
      :article => {
        open = none
        outline.articles.push(section)
      }
      :proposal => {
        open = outline.bundles.size
        outline.bundles.push(Bundle { top: section })
      }
      :amend | :add | :delete => if open is some(at) {
        outline.bundles[at].changes.push(section)
      } else {
        outline.strays.push(section)
      }
    }
  }

  outline
}

// Whether each rule is about one of the first `action_count` actions.
pub spec fn all_fit(sections: [Section], action_count: Int) -> Bool {
  every section in sections {
    if section.wording.rule is some(rule) { rule.action < action_count }
  }
}

// The lines before the first heading, and the passages from there on.
fn split_at_headings(text: Str) -> (List<Line>, List<Passage>) {
  var declarations = List<Line>(), passages = List<Passage>()
  for line in lines.split(text) {
    if Kind.from_name(line.peek()) is some(kind) {
      passages.push(Passage { kind, heading: line })
    } else if edit passages.last() is some(passage) {
      passage.body.push(line)
    } else {
      declarations.push(line)
    }
  }

  (declarations, passages)
}

fn Passage.refuse_indented_article(self, proposal_heading: Line) {
  if @kind == :article and @heading.indent > proposal_heading.indent {
    fail @heading.mistake(
      "this `article` is indented inside a proposal, but would change the draft itself: "
        + "write `add` to propose it, or else indent it no further than `proposal`"
    )
  }
}

fn read_section(vocabulary: Vocabulary, take passage: Passage) -> Section {
  from passage

  claim if succeeds { result.wording.fits(vocabulary) }

  kind = passage.kind
  edit heading = passage.heading
  heading.skip(kind.name)
  name = heading.word(if kind == :proposal { "the proposal's name" } else { "an article number" })
  if kind == :delete { heading.finish() }
  title = heading.title()
  if kind is not :proposal | :delete {
    return Section { kind, name, title, heading, wording: Wording(vocabulary, passage.body) }
  }

  var needs = List<Need>()
  for edit line in passage.body {
    if not (kind == :proposal and line.eat("needs")) {
      fail line.expected("`amend`, `add`, `delete`, `article` or `proposal`")
    }

    needs += line.words("a proposal's name").map(needed => Need { name: needed, line: line.number })
    line.finish()
  }

  Section { kind, name, title, heading, wording: Wording.empty(), needs }
}
