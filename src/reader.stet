// Reads a treaty file. Once outline.stet has understood each line, this matches up the article
// numbers and the proposals that they name.
import bitset { BitSet }
import ./articles { Article, have_own_numbers, use_actions }
import ./lines { Mistake }
import ./outline { Bundle, Outline, Section, all_fit }
import ./packages
import ./proposals { Proposal }
import ./regions { Dimension }
import ./treaty { Treaty }
import ./vocabulary { Vocabulary }
import ./wording { Wording }

// Fails with the first line that can't be understood. Only if there's none does it match up numbers
// and proposals, since a mistyped heading would make right lines look wrong.
pub fn parse(text: Str) -> Treaty {
  claim if succeeds {
    result.adopted.is_empty() and identical(result.as_written, result.draft)
  }

  outline = Outline(text)
  busiest = outline.vocabulary.busiest(outline.conditions)
  numbers = unique_names(outline.articles, "there is already an article")
  draft =
    outline.articles.map(section => read_article(section, outline.vocabulary, busiest, numbers))
  proposals = read_proposals(outline, busiest, draft, numbers)
  Treaty(outline.vocabulary, outline.actions, draft, proposals)
}

fn read_article(
  section: Section,
  vocabulary: Vocabulary,
  busiest: Dimension,
  known: Set<Text>,
) -> Article {
  claim if succeeds {
    result.number == section.name and result.rule == section.wording.rule
  }

  article = section.wording.article(vocabulary, busiest, known, section.name, section.heading)
  Article { ..article, title: section.title }
}

fn unique_names(sections: [Section], complaint: Str) -> Set<Text> {
  claim if succeeds { sections.all_distinct(section => section.name) }

  var names = Set<Text>()
  for section in sections {
    if not names.add(section.name) { fail section.heading.mistake("{complaint} {section.name}") }
  }

  names
}

// `numbers` has those of the draft's articles.
fn read_proposals(
  outline: Outline,
  busiest: Dimension,
  draft: [Article],
  numbers: Set<Text>,
) -> List<Proposal> {
  proved require every bundle in outline.bundles { all_fit(bundle.changes, outline.actions.count) }
  claim if succeeds {
    every proposal in result {
      have_own_numbers(proposal.wordings)
        and use_actions(proposal.wordings, outline.actions.count)
        and proposal.keeps_rules_of(draft)
    }
  }

  bundles = outline.bundles
  tops = bundles.map(bundle => bundle.top)
  names = unique_names(tops, "there is already a proposal")
  if outline.strays.first() is some(stray) {
    fail stray.heading.mistake("`{stray.kind.name}` has to be part of a proposal")
  }

  with_needs = packages.with_needs(bundles.map(bundle => name_and_needs(bundle)))
  proposals = List.filled_by(bundles.size, at => {
    added = with_needs[at].list().flat_map(other => additions(bundles[other]))
    read_proposal(outline.vocabulary, busiest, draft, numbers, added, names, bundles[at])
  })

  refuse_needed_rivals(proposals, with_needs, tops)
  proposals
}

// Just its name and its needs, which have to be followed before its changes can be read.
fn name_and_needs(bundle: Bundle) -> Proposal {
  Proposal { name: bundle.top.name, needs: Set.of(bundle.top.needs.map(need => need.name)) }
}

fn additions(bundle: Bundle) -> List<Text> {
  bundle.changes.filter_map(change => if change.kind == :add { copy change.name } else { none })
}

// `added` has the articles that are added by this proposal and all that it needs.
fn read_proposal(
  vocabulary: Vocabulary,
  busiest: Dimension,
  draft: [Article],
  in_draft: Set<Text>,
  added: [Text],
  names: Set<Text>,
  bundle: Bundle,
) -> Proposal {
  claim if succeeds {
    have_own_numbers(result.wordings) and result.keeps_rules_of(draft)
  }

  // It makes up no rule.
  claim if succeeds {
    every wording in result.wordings {
      any change in bundle.changes { change.wording.rule == wording.rule }
    }
  }

  if bundle.changes.is_empty() {
    fail bundle.top.heading.mistake("proposal {bundle.top.name} changes nothing")
  }

  refuse_faulty_needs(bundle.top, names)
  var known = in_draft.union(unique_names(bundle.changes, "this proposal already changes article"))
  known.extend(added)
  var proposal = Proposal { ..name_and_needs(bundle), title: bundle.top.title }
  for change in bundle.changes {
    if change.kind == :add and in_draft.has(change.name) {
      fail change.heading.mistake("there is already an article {change.name}")
    }

    if change.kind != :add and not in_draft.has(change.name) {
      fail change.heading.mistake("there is no article {change.name}")
    }

    if change.kind == :delete {
      proposal.deletions.push(change.name)
      _ = known.swap_remove(change.name)
    }
  }

  for at, change in bundle.changes {
    invariant every wording in proposal.wordings {
      any done in 0..at { bundle.changes[done].name == wording.number }
    }

    if change.kind == :delete { continue }
    refuse_lost_rule(change, draft)
    proposal.wordings.push(read_article(change, vocabulary, busiest, known))
  }

  proposal
}

// Such an amendment was most likely meant to add a line, and would throw away the rest unnoticed.
fn refuse_lost_rule(change: Section, draft: [Article]) {
  if change.wording.rule is none
      and draft.any(article => article.number == change.name and article.rule is not none) {
    fail change.heading.mistake(
      "an amendment replaces all of article {change.name}'s lines, "
        + "so repeat its `must`, `may` or `must not` line"
    )
  }
}

// `known` has the name of every proposal.
fn refuse_faulty_needs(top: Section, known: Set<Text>) {
  for need in top.needs {
    if need.name == top.name {
      fail Mistake { line: need.line, message: "proposal {top.name} can't need itself" }
    }

    if not known.has(need.name) {
      fail Mistake { line: need.line, message: "there is no proposal {need.name}" }
    }
  }
}

// `tops` has the section at the top of each proposal.
fn refuse_needed_rivals(proposals: [Proposal], with_needs: [BitSet], tops: [Section]) {
  for at, together in with_needs {
    if packages.rivalry(proposals, together) is some(rivals) {
      both = "{proposals[rivals.first].name} and {proposals[rivals.second].name}"
      fail tops[at].heading.mistake(
        "{tops[at].name} can't have all that it needs, as {both} both change article {rivals.number}"
      )
    }
  }
}
