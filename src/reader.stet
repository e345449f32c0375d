// Reads a treaty file. Once outline.stet has understood each line, this matches up the article
// numbers and the proposals that they name.
import graph
import ./articles { Article, have_own_numbers, use_actions }
import ./levels { Order }
import ./lines { Mistake }
import ./outline { Bundle, Outline, Section, all_fit }
import ./packages
import ./proposals { Proposal }
import ./treaty { Treaty }

// Fails with the first line that can't be understood. Only if there's none does it match up numbers
// and proposals, since a mistyped heading would make right lines look wrong.
pub fn parse(text: Str) -> Treaty {
  claim if succeeds {
    result.adopted.is_empty() and identical(result.as_written, result.draft)
  }

  outline = Outline(text)
  draft = read_draft(outline)
  proposals = read_proposals(outline, draft)
  Treaty(outline.vocabulary, outline.actions, draft.articles, proposals)
}

// What a proposal is matched up with. Its scopes need the same `order` as the draft's.
type Draft { articles: List<Article>, numbers: Set<Text>, order: Order }

fn read_draft(outline: Outline) -> Draft {
  proved require all_fit(outline.articles, outline.actions.count)
  claim if succeeds {
    have_own_numbers(result.articles) and use_actions(result.articles, outline.actions.count)
  }

  order = Order.best_for(outline.conditions, outline.vocabulary.sizes())
  numbers = unique_names(outline.articles, "there is already an article")
  articles = outline.articles.map(section => read_article(section, numbers, order))
  Draft { articles, numbers, order }
}

// `known` has the article numbers that it may name.
fn read_article(section: Section, known: Set<Text>, order: Order) -> Article {
  claim if succeeds {
    result.number == section.name and result.rule == section.wording.rule
  }

  article = section.wording.article(order, known, section.name, section.heading)
  Article { ..article, title: section.title }
}

fn unique_names(sections: [Section], complaint: Str) -> Set<Text> {
  claim if succeeds { sections.all_distinct(section => section.name) }

  var names = Set<Text>()
  for section in sections {
    if not names.add(section.name) { fail section.heading.mistake("{complaint} {section.name}") }
  }

  names
}

fn read_proposals(outline: Outline, draft: Draft) -> List<Proposal> {
  proved require every bundle in outline.bundles { all_fit(bundle.changes, outline.actions.count) }
  claim if succeeds {
    every proposal in result {
      have_own_numbers(proposal.wordings)
        and use_actions(proposal.wordings, outline.actions.count)
        and proposal.keeps_rules_of(draft.articles)
    }
  }

  bundles = outline.bundles
  names = unique_names(bundles.map(bundle => bundle.top), "there is already a proposal")
  if outline.strays.first() is some(stray) {
    fail stray.heading.mistake("`{stray.kind.name}` has to be part of a proposal")
  }

  needs = needs_among(bundles)
  proposals = List.filled_by(bundles.size, at => {
    refuse_faulty_bundle(bundles[at], names)

    // allow(slow-guard): it only looks at the starting nodes, as the search does anyway.
    added = needs.reachable([at]).flat_map(needed => additions(bundles[needed]))
    read_proposal(bundles[at], draft, added)
  })

  refuse_needed_rivals(proposals, bundles)
  proposals
}

// It has an edge from each bundle to those that it needs. An unknown name is refused in its turn.
fn needs_among(bundles: [Bundle]) -> graph.Graph {
  var positions = Map<Text, Size>()
  for at, bundle in bundles { positions[bundle.top.name] = at }
  graph.Graph.of(bundles, (edges, bundle) => {
    for need in bundle.top.needs { edges.add(positions.get(need.name) else continue) }
  })
}

fn additions(bundle: Bundle) -> List<Text> {
  bundle.changes.filter_map(change => if change.kind == :add { copy change.name } else { none })
}

// `added` has the articles that are added by this proposal and all that it needs.
fn read_proposal(bundle: Bundle, draft: Draft, added: [Text]) -> Proposal {
  claim if succeeds {
    have_own_numbers(result.wordings) and result.keeps_rules_of(draft.articles)
  }

  // It makes up no rule.
  claim if succeeds {
    every wording in result.wordings {
      any change in bundle.changes { change.wording.rule == wording.rule }
    }
  }

  var known =
    draft.numbers.union(unique_names(bundle.changes, "this proposal already changes article"))
  known.extend(added)
  needs = Set.of(bundle.top.needs.map(need => need.name))
  var proposal = Proposal { name: bundle.top.name, title: bundle.top.title, needs }
  for change in bundle.changes {
    if change.kind == :add and draft.numbers.has(change.name) {
      fail change.heading.mistake("there is already an article {change.name}")
    }

    if change.kind != :add and not draft.numbers.has(change.name) {
      fail change.heading.mistake("there is no article {change.name}")
    }

    if change.kind == :delete {
      proposal.deletions.push(change.name)
      _ = known.swap_remove(change.name)
    }
  }

  for at, change in bundle.changes {
    invariant every wording in proposal.wordings {
      any done in 0..at { bundle.changes[done].name == wording.number }
    }

    if change.kind == :delete { continue }
    refuse_lost_rule(change, draft.articles)
    proposal.wordings.push(read_article(change, known, draft.order))
  }

  proposal
}

// Such an amendment was most likely meant to add a line, and would throw away the rest unnoticed.
fn refuse_lost_rule(change: Section, draft: [Article]) {
  if change.wording.rule is none
      and draft.any(article => article.number == change.name and article.rule is not none) {
    fail change.heading.mistake(
      "an amendment replaces all of article {change.name}'s lines, "
        + "so repeat its `must`, `may` or `must not` line"
    )
  }
}

// `known` has the name of every proposal.
fn refuse_faulty_bundle(bundle: Bundle, known: Set<Text>) {
  top = bundle.top
  if bundle.changes.is_empty() {
    fail top.heading.mistake("proposal {top.name} changes nothing")
  }

  for need in top.needs {
    if need.name == top.name {
      fail Mistake { line: need.line, message: "proposal {top.name} can't need itself" }
    }

    if not known.has(need.name) {
      fail Mistake { line: need.line, message: "there is no proposal {need.name}" }
    }
  }
}

// `bundles` has what each proposal was read from.
fn refuse_needed_rivals(proposals: [Proposal], bundles: [Bundle]) {
  for at, together in packages.with_needs(proposals) {
    if packages.rivalry(proposals, together) is some(rivals) {
      both = "{proposals[rivals.first].name} and {proposals[rivals.second].name}"
      fail bundles[at].top.heading.mistake(
        "{proposals[at].name} can't have all that it needs, "
          + "as {both} both change article {rivals.number}"
      )
    }
  }
}
