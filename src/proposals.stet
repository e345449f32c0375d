// Alternative wordings, and what they do to a draft's clashes.
import ./articles { Article, have_own_numbers, numbered }
import ./clashes { Clash, Severity }
import ./regions { Region, Situation }

pub data Proposal {
  name: Text,
  title: Text = "",
  needs: Set<Text> = Set(),      // the names of other proposals, as its own lines give them
  wordings: List<Article> = [],  // each replaces the article with its number, or else is added
  deletions: List<Text> = [],
}

pub spec fn Proposal.changes(self, number: Text) -> Bool {
  @deletions.has(number) or any wording in @wordings { wording.number == number }
}

pub spec fn Proposal.is_rival_of(self, other: Proposal) -> Bool {
  any number: Text { @changes(number) and other.changes(number) }
}

// Whether each article that has a rule in the draft has one in this proposal's wording of it too.
pub spec fn Proposal.keeps_rules_of(self, draft: [Article]) -> Bool {
  every wording in @wordings {
    every article in draft {
      if article.number == wording.number and article.rule is not none { wording.rule is not none }
    }
  }
}

// What the proposal leaves under a number, given what the draft had there.
pub spec fn Proposal.outcome(self, number: Text, before: Article?) -> Article? {
  kept: Article? = if @deletions.has(number) { none } else { before }
  wording = numbered(@wordings, number) else return kept
  reworded(kept, wording)
}

// An amended article keeps its title, unless it's given one.
spec fn reworded(before: Article?, wording: Article) -> Article {
  if before is some(article) and wording.title.is_empty() {
    Article { ..wording, title: article.title }
  } else {
    wording
  }
}

pub fn Proposal.applied_to(self, take draft: List<Article>) -> List<Article> {
  proved require have_own_numbers(draft) and have_own_numbers(@wordings)
  claim have_own_numbers(result)
  claim every number: Text {
    identical(numbered(result, number), @outcome(number, numbered(old draft, number)))
  }

  // It makes up no rule.
  claim every article in result {
    any source in old draft + @wordings { source.rule == article.rule }
  }

  // It leaves alone every article that it doesn't name.
  claim every number: Text {
    @changes(number) or identical(numbered(result, number), numbered(old draft, number))
  }

  draft.retain(article => not @deletions.has(article.number))
  spec kept = draft
  prove every number: Text {
    if @deletions.has(number) {
      numbered(kept, number) is none
    } else {
      identical(numbered(kept, number), numbered(old draft, number))
    }
  }

  for at, wording in @wordings {
    invariant every number: Text {
      if numbered(@wordings[..at], number) is some(done) {
        numbered(draft, number) is some(article)
          and identical(article, reworded(numbered(kept, number), done))
      } else {
        identical(numbered(draft, number), numbered(kept, number))
      }
    }

    reword(edit draft, wording)
  }

  draft
}

fn reword(edit draft: List<Article>, wording: Article) {
  proved require have_own_numbers(draft)
  claim have_own_numbers(draft)
  claim numbered(draft, wording.number) is some(article)
    and identical(article, reworded(numbered(old draft, wording.number), wording))
  claim every number: Text {
    number == wording.number or identical(numbered(draft, number), numbered(old draft, number))
  }

  if edit draft.first_where(article => article.number == wording.number) is some(article) {
    title: Text = if wording.title.is_empty() { article.title } else { wording.title }
    article = Article { ..wording, title }
  } else {
    draft.push(wording)
  }
}

pub fn Proposal.numbers(self) -> List<Text> {
  claim every number: Text { result.has(number) == @changes(number) }

  @wordings.map(wording => wording.number) + @deletions
}

// An article that both proposals change, which makes them rivals.
pub fn Proposal.shared_article(self, other: Proposal) -> Text? {
  claim if result is some(number) { @changes(number) and other.changes(number) }
  claim every number: Text {
    if @changes(number) and other.changes(number) { result is not none }
  }

  theirs = other.numbers()
  @numbers().first_where(number => theirs.has(number))
}

// What becomes of one clash. `new_severity` is none if it keeps the one that it had.
pub type Effect = removed | remains(new_severity: Severity?, reach: Reach)

// What becomes of a clash's situations.
pub type Reach =
  | same
  | narrowed(remaining: Region)
  | spread(added: Region, now: Region)  // it may have left some of its old situations too

// Where the clash is afterward.
pub fn Reach.situations(self, before: Region) -> Region {
  match self {
    :same => before
    :narrowed(now) | :spread(_, now) => now
  }
}

// `effects` has an item for each clash that there was before.
pub data Comparison { effects: List<Effect>, new_clashes: List<Clash> }

// Whether these are the same two articles, and no party is worse off under them in any situation.
spec fn is_no_worse(clash: Clash, than: Clash) -> Bool {
  clash.numbers() == than.numbers()
    and (clash.severity() == :soft or than.severity() == :hard)
    and every situation: Situation {
      if clash.situations.has(situation) { than.situations.has(situation) }
    }
}

// Whether `reach` is the truth about a clash that was in one region, and is now in another.
pub spec fn is_reach(reach: Reach, before: Region, after: Region) -> Bool {
  match reach {
    :same => every situation: Situation { after.has(situation) == before.has(situation) }
    :narrowed(remaining) => (every situation: Situation {
      remaining.has(situation) == after.has(situation)
    })
      and (every situation: Situation {
        if after.has(situation) { before.has(situation) }
      })
      and any situation: Situation { before.has(situation) and not after.has(situation) }
    :spread(added, now) => (every situation: Situation {
      added.has(situation) == (after.has(situation) and not before.has(situation))
        and now.has(situation) == after.has(situation)
    }) and any situation: Situation { added.has(situation) }
  }
}

pub fn compare(before: [Clash], after: [Clash]) -> Comparison {
  // A clash is called removed just when its two articles no longer clash anywhere.
  claim result.effects.size == before.size
  claim every at, clash in before {
    (result.effects[at] is :removed) == not after.any(other => other.numbers() == clash.numbers())
  }

  // Every clash afterward is between an old pair of articles, or is listed as new.
  claim every clash in after {
    before.any(other => other.numbers() == clash.numbers())
      or any other in result.new_clashes { identical(other, clash) }
  }

  // A clash that's listed as new is one of those afterward, and its articles didn't clash before.
  claim every clash in result.new_clashes {
    (any other in after { identical(other, clash) })
      and not before.any(other => other.numbers() == clash.numbers())
  }

  // None is listed twice.
  claim if after.all_distinct(clash => clash.numbers()) {
    result.new_clashes.all_distinct(clash => clash.numbers())
  }

  // What's said of a clash's situations is true of the same two articles' clash afterward.
  claim every at, clash in before {
    if result.effects[at] is :remains(_, reach) {
      any other in after {
        other.numbers() == clash.numbers() and is_reach(reach, clash.situations, other.situations)
      }
    }
  }

  // A clash is said to harden or soften just when it does.
  claim every at, clash in before {
    if result.effects[at] is :remains(new_severity, _) {
      new_severity != clash.severity() and any other in after {
        other.numbers() == clash.numbers()
          and other.severity() == (new_severity else clash.severity())
      }
    }
  }

  // A clash is only passed over in silence if it's just as bad as it was, in the same situations.
  claim every at, clash in before {
    if result.effects[at] is :remains(none, :same) {
      any other in after {
        is_no_worse(other, than: clash) and is_no_worse(clash, than: other)
      }
    }
  }

  // A proposal only goes without a warning if it makes no clash worse.
  claim if not result.has_side_effects() {
    every at, clash in before {
      result.effects[at] is :removed or any other in after { is_no_worse(other, than: clash) }
    }
  }

  old_positions = positions(before)
  new_positions = positions(after)
  effects = before.map(clash => {
    at = new_positions.get(clash.numbers()) else return Effect.removed
    severity = after[at].severity()
    new_severity: Severity? = if severity == clash.severity() { none } else { severity }
    :remains(new_severity, effect_on_situations(clash.situations, after[at].situations))
  })

  Comparison { effects, new_clashes: after.filter(clash => not old_positions.has(clash.numbers())) }
}

fn positions(list: [Clash]) -> Map<(Text, Text), Size> {
  claim every clash in list { result.has(clash.numbers()) }
  claim every numbers, at in result { at < list.size and list[at].numbers() == numbers }

  var found = Map<(Text, Text), Size>()
  for at, clash in list { found[clash.numbers()] = at }
  found
}

// For two articles that still clash.
fn effect_on_situations(before: Region, after: Region) -> Reach {
  claim is_reach(result, before, after)

  // No new situation goes unreported.
  claim every situation: Situation {
    (after.has(situation) and not before.has(situation))
      == (result is :spread(added, _) and added.has(situation))
  }

  added = after.without(before)
  if not added.is_empty() { return :spread(added, after) }
  if before.without(after).is_empty() { :same } else { :narrowed(after) }
}

// Whether a clash has hardened, or there's one in some situation where those two articles had none.
pub fn Comparison.has_side_effects(self) -> Bool {
  not @new_clashes.is_empty()
    or @effects.any(effect => effect is :remains(some(:hard), _) | :remains(_, :spread(_, _)))
}
