// Reads a treaty file: its declarations, and then its articles and proposals.
import bitset { BitSet }
import ./articles { Article, have_own_numbers, use_actions }
import ./lines { Line, Mistake }
import ./packages
import ./proposals { Proposal }
import ./regions { Dimension }
import ./treaty { Treaty }
import ./vocabulary { Vocabulary }
import ./wording { Wording }

// The words that begin a heading.
type Kind = article | proposal | amend | add | delete

// A heading, and the lines up to the next one. `proposal_indent` is that of the proposal that it
// comes in or ends, if there is one.
data Passage { kind: Kind, heading: Line, proposal_indent: Size?, body: List<Line> = [] }

// What a passage says.
data Section {
  kind: Kind,
  name: Text,
  title: Text,
  heading: Line,
  wording: Wording,
  needs: List<Need> = [],
}

// A name on a proposal's `needs` line.
data Need { name: Text, line: Int }

// A proposal's heading, and the `amend`, `add` and `delete` sections that follow it.
data Bundle { top: Section, changes: List<Section> = [] }

// Fails with the first line that can't be understood. Only if there's none does it match up numbers
// and proposals, since a mistyped heading would make right lines look wrong.
pub fn parse(text: Str) -> Treaty {
  claim if succeeds {
    result.adopted.is_empty() and identical(result.as_written, result.draft)
  }

  var declarations = List<Line>(), passages = List<Passage>(), proposal_indent: Size? = none
  for line in lines.split(text) {
    if Kind.from_name(line.peek()) is some(kind) {
      passages.push(Passage { kind, heading: line, proposal_indent })
      if kind == :proposal { proposal_indent = line.indent }
      if kind == :article { proposal_indent = none }
    } else if edit passages.last() is some(passage) {
      passage.body.push(line)
    } else {
      declarations.push(line)
    }
  }

  vocabulary = Vocabulary(declarations)
  if vocabulary.missing_dimension() is some(dimension) {
    fail Mistake {
      line: passages.first()?.heading.number else 1,
      message: "a `{dimension.name}:` line has to come before the articles",
    }
  }

  actions = vocabulary.actions()
  sections = passages.map(passage => read_section(vocabulary, passage))
  busiest = vocabulary.busiest(sections.flat_map(section => section.wording.conditions()))

  articles = sections.filter(section => section.kind == :article)
  numbers = unique_names(articles, "there is already an article")
  draft = articles.map(section => section.article(vocabulary, busiest, numbers))
  proposals = read_proposals(vocabulary, busiest, draft, numbers, sections)
  Treaty(vocabulary, actions, draft, proposals)
}

fn read_section(vocabulary: Vocabulary, take passage: Passage) -> Section {
  claim if succeeds { result.wording.fits(vocabulary) }

  kind = passage.kind
  edit heading = passage.heading
  if kind == :article and passage.proposal_indent is some(indent) and heading.indent > indent {
    fail heading.mistake(
      "this `article` is indented inside a proposal, but would change the draft itself: "
        + "write `add` to propose it, or else indent it no further than `proposal`"
    )
  }

  heading.skip(kind.name)
  name = heading.word(if kind == :proposal { "the proposal's name" } else { "an article number" })
  if kind == :delete { heading.finish() }
  title = heading.title()
  if kind is not :proposal | :delete {
    return Section { kind, name, title, heading, wording: Wording(vocabulary, passage.body) }
  }

  var needs = List<Need>()
  for edit line in passage.body {
    if not (kind == :proposal and line.eat("needs")) {
      fail line.expected("`amend`, `add`, `delete`, `article` or `proposal`")
    }

    needs += line.words("a proposal's name").map(needed => Need { name: needed, line: line.number })
    line.finish()
  }

  Section { kind, name, title, heading, wording: Wording(vocabulary, []), needs }
}

fn Section.article(self, vocabulary: Vocabulary, busiest: Dimension, known: Set<Text>) -> Article {
  claim if succeeds { result.number == @name and result.rule == @wording.rule }

  Article { ..@wording.article(vocabulary, busiest, known, @name, @heading), title: @title }
}

fn unique_names(sections: [Section], complaint: Str) -> Set<Text> {
  claim if succeeds { sections.all_distinct(section => section.name) }

  var names = Set<Text>()
  for section in sections {
    if not names.add(section.name) { fail section.heading.mistake("{complaint} {section.name}") }
  }

  names
}

// `numbers` has those of the draft's articles.
fn read_proposals(
  vocabulary: Vocabulary,
  busiest: Dimension,
  draft: [Article],
  numbers: Set<Text>,
  sections: [Section],
) -> List<Proposal> {
  proved require every section in sections { section.wording.fits(vocabulary) }
  claim if succeeds {
    every proposal in result {
      have_own_numbers(proposal.wordings)
        and use_actions(proposal.wordings, vocabulary.action_count())
        and proposal.keeps_rules_of(draft)
    }
  }

  tops = sections.filter(section => section.kind == :proposal)
  names = unique_names(tops, "there is already a proposal")
  bundles = bundle_proposals(sections)
  with_needs = packages.with_needs(bundles.map(bundle => bundle.outline()))
  proposals = List.filled_by(bundles.size, at => {
    added = with_needs[at].list().flat_map(other => bundles[other].additions())
    read_proposal(vocabulary, busiest, draft, numbers, added, names, bundles[at])
  })

  refuse_needed_rivals(proposals, with_needs, tops)
  proposals
}

// An `article` heading ends a proposal, so a proposal can stand beside the article that it amends.
fn bundle_proposals(sections: [Section]) -> List<Bundle> {
  claim if succeeds {
    every bundle in result {
      every change in bundle.changes {
        any section in sections { section.wording.rule == change.wording.rule }
      }
    }
  }

  var bundles = List<Bundle>(), is_in_proposal = false
  for section in sections {
    match section.kind {
      :article => is_in_proposal = false
      :proposal => {
        bundles.push(Bundle { top: section })
        is_in_proposal = true
      }
      :amend | :add | :delete => {
        if not is_in_proposal {
          fail section.heading.mistake("`{section.kind.name}` has to be part of a proposal")
        }

        bundles[bundles.size - 1].changes.push(section)
      }
    }
  }

  bundles
}

// Just its name and its needs, which have to be followed before its changes can be read.
fn Bundle.outline(self) -> Proposal {
  Proposal { name: @top.name, needs: Set.of(@top.needs.map(need => need.name)) }
}

fn Bundle.additions(self) -> List<Text> {
  @changes.filter_map(change => if change.kind == :add { copy change.name } else { none })
}

// `added` has the articles that are added by this proposal and all that it needs.
fn read_proposal(
  vocabulary: Vocabulary,
  busiest: Dimension,
  draft: [Article],
  in_draft: Set<Text>,
  added: [Text],
  names: Set<Text>,
  bundle: Bundle,
) -> Proposal {
  proved require every change in bundle.changes { change.wording.fits(vocabulary) }
  claim if succeeds {
    have_own_numbers(result.wordings) and use_actions(result.wordings, vocabulary.action_count())
  }

  claim if succeeds { result.keeps_rules_of(draft) }

  if bundle.changes.is_empty() {
    fail bundle.top.heading.mistake("proposal {bundle.top.name} changes nothing")
  }

  bundle.top.refuse_faulty_needs(names)
  var known = in_draft.union(unique_names(bundle.changes, "this proposal already changes article"))
  known.extend(added)
  var proposal = Proposal { ..bundle.outline(), title: bundle.top.title }
  for change in bundle.changes {
    if change.kind == :add and in_draft.has(change.name) {
      fail change.heading.mistake("there is already an article {change.name}")
    }

    if change.kind != :add and not in_draft.has(change.name) {
      fail change.heading.mistake("there is no article {change.name}")
    }

    if change.kind == :delete {
      proposal.deletions.push(change.name)
      _ = known.swap_remove(change.name)
    }
  }

  for at, change in bundle.changes {
    invariant every wording in proposal.wordings {
      any done in 0..at { bundle.changes[done].name == wording.number }
    }

    if change.kind == :delete { continue }
    change.refuse_lost_rule(draft)
    proposal.wordings.push(change.article(vocabulary, busiest, known))
  }

  proposal
}

// Such an amendment was most likely meant to add a line, and would throw away the rest unnoticed.
fn Section.refuse_lost_rule(self, draft: [Article]) {
  if @wording.rule is none
      and draft.any(article => article.number == @name and article.rule is not none) {
    fail @heading.mistake(
      "an amendment replaces all of article {@name}'s lines, "
        + "so repeat its `must`, `may` or `must not` line"
    )
  }
}

// `known` has the name of every proposal.
fn Section.refuse_faulty_needs(self, known: Set<Text>) {
  for need in @needs {
    if need.name == @name {
      fail Mistake { line: need.line, message: "proposal {@name} can't need itself" }
    }

    if not known.has(need.name) {
      fail Mistake { line: need.line, message: "there is no proposal {need.name}" }
    }
  }
}

// `tops` has the section at the top of each proposal.
fn refuse_needed_rivals(proposals: [Proposal], with_needs: [BitSet], tops: [Section]) {
  for at, together in with_needs {
    if packages.rivalry(proposals, together) is some(rivals) {
      both = "{proposals[rivals.first].name} and {proposals[rivals.second].name}"
      fail tops[at].heading.mistake(
        "{tops[at].name} can't have all that it needs, as {both} both change article {rivals.number}"
      )
    }
  }
}
