// A draft with its proposals, and the rules for adopting them.
import ./actions { Actions }
import ./articles { Article, have_own_numbers, numbered, use_actions }
import ./proposals { Proposal }
import ./regions { Dimension, Situation, dimension_count }
import ./vocabulary { Vocabulary }

pub type Treaty {
  pub readonly vocabulary: Vocabulary,
  pub readonly actions: Actions,
  pub readonly draft: List<Article>,
  pub readonly proposals: List<Proposal>,             // those that are still open
  pub readonly adopted: List<Proposal> = [],          // those that `draft` includes
  pub readonly as_written: ProofOnly<List<Article>>,  // the draft before any adoption
}
  // Reports and links name articles by number, so no two have the same one.
  claim have_own_numbers(@draft)
  claim every proposal in @proposals { have_own_numbers(proposal.wordings) }

  // Every rule is about an action that can be done, so none of its conflicts is missed.
  claim every action in 0..@actions.count { @actions.can_be_done(action) }
  claim use_actions(@draft, @actions.count)
  claim every proposal in @proposals { use_actions(proposal.wordings, @actions.count) }

  // No amendment leaves an article without a rule if it had one, whether it's open or adopted.
  claim every proposal in @proposals { proposal.keeps_rules_of(@as_written) }
  claim every proposal in @adopted { proposal.keeps_rules_of(@as_written) }

  // Rivals are never both adopted.
  claim every at, proposal in @adopted {
    every earlier in 0..at { not proposal.is_rival_of(@adopted[earlier]) }
  }

  // An article is as an adopted proposal has it, or else as it was written. So no adoption undoes
  // another.
  claim every proposal in @adopted {
    every number: Text {
      if proposal.changes(number) {
        identical(numbered(@draft, number), proposal.outcome(number, numbered(@as_written, number)))
      }
    }
  }

  claim every number: Text {
    (any proposal in @adopted { proposal.changes(number) })
      or identical(numbered(@draft, number), numbered(@as_written, number))
  }

// The treaty as it's written, with nothing adopted.
pub fn Treaty.new(
  take vocabulary: Vocabulary,
  take actions: Actions,
  take draft: List<Article>,
  take proposals: List<Proposal>,
) -> Treaty {
  proved require every action in 0..actions.count { actions.can_be_done(action) }
  proved require have_own_numbers(draft) and use_actions(draft, actions.count)
  proved require every proposal in proposals {
    have_own_numbers(proposal.wordings)
      and use_actions(proposal.wordings, actions.count)
      and proposal.keeps_rules_of(draft)
  }

  claim result.adopted.is_empty() and identical(result.as_written, result.draft)

  Treaty { vocabulary, actions, draft, proposals, as_written: proof_only(draft) }
}

// Whatever is adopted, a rule can only leave the draft with its article, by a `delete`.
pub proof fn no_rule_is_lost(treaty: Treaty, number: Text) {
  claim if numbered(treaty.as_written, number) is some(written)
      and written.rule is not none
      and numbered(treaty.draft, number) is some(amended) {
    amended.rule is not none
  }
}

// The command line asks for something that this treaty doesn't allow.
pub data BadRequest { message: Text }

// The treaty with these proposals in its draft. They come together, since two may need each other.
pub fn Treaty.adopting(take self, names: [Text]) -> Treaty {
  // No adopted proposal needs one that's still open.
  claim if succeeds {
    every proposal in result.adopted {
      every open in result.proposals { not proposal.needs.has(open.name) }
    }
  }

  // It adopts the named proposals, and no others.
  claim if succeeds {
    every name: Text {
      result.adopted.any(proposal => proposal.name == name)
        == (names.has(name) or (old @adopted).any(proposal => proposal.name == name))
    }
  }

  claim if succeeds {
    identical(result.actions, old @actions) and identical(result.as_written, old @as_written)
  }

  var treaty = self
  for name in names { treaty.adopt(name) }
  treaty.refuse_missing_needs()
  treaty
}

fn Treaty.refuse_missing_needs(self) {
  claim fails == any proposal in @adopted {
    any open in @proposals { proposal.needs.has(open.name) }
  }

  for missing in @proposals {
    // By name, so that the order of adoption doesn't change the message.
    needers = @adopted.filter(proposal => proposal.needs.has(missing.name))
    if needers.min_by(proposal => proposal.name[..]) is some(needer) {
      fail BadRequest { message: "can't adopt {needer.name}: it needs {missing.name} too" }
    }
  }
}

// Makes a proposal part of the draft.
fn Treaty.adopt(edit self, name: Str) {
  claim identical(self, Treaty {
    ..old self,
    draft: @draft,
    proposals: @proposals,
    adopted: @adopted,
  })

  // The named proposal moves from the open ones to the adopted ones, and no other does.
  claim if fails or (old @adopted).any(proposal => proposal.name == name) {
    identical(self, old self)
  } else {
    any at, proposal in old @proposals {
      proposal.name == name
        and identical(@adopted, old @adopted + [proposal])
        and identical(@proposals, (old @proposals).without(at))
    }
  }

  // It's only refused if it's unknown, or has an adopted rival.
  claim if fails {
    (every proposal in @proposals { proposal.name != name })
      or any proposal in @proposals { proposal.name == name and @has_adopted_rival(proposal) }
  }

  if @adopted.any(proposal => proposal.name == name) { return }
  at = @proposals.find_where(proposal => proposal.name == name)
    else fail BadRequest { message: "there is no proposal {name}" }

  if @obstacle(@proposals[at]) is some(reason) {
    fail BadRequest { message: "can't adopt {name}: {reason}" }
  }

  proposal = @proposals.remove(at)
  @draft = proposal.applied_to(@draft)
  @adopted.push(proposal)
}

pub spec fn Treaty.has_adopted_rival(self, proposal: Proposal) -> Bool {
  any rival in @adopted { proposal.is_rival_of(rival) }
}

// Why a proposal can't be applied. If a rival could, the order of adoption would pick the wording.
pub fn Treaty.obstacle(self, proposal: Proposal) -> Text? {
  claim (result is not none) == @has_adopted_rival(proposal)

  for rival in @adopted {
    if proposal.shared_article(rival) is some(number) {
      return "proposal {rival.name} already changes article {number}"
    }
  }

  none
}

// `names` has a value's name for each dimension, in order.
pub fn Treaty.situation(self, names: [Text; dimension_count]) -> Situation {
  var values: [Size; dimension_count] = [0; dimension_count]
  for axis, dimension in Dimension.all { values[axis] = @value(dimension, names[axis]) }
  Situation { values }
}

// Fails if the name is a group's, or unknown.
pub fn Treaty.value(self, dimension: Dimension, name: Str) -> Size {
  @vocabulary.values(dimension).find(name)
    else fail BadRequest { message: "`{name}` isn't a single declared {dimension.name}" }
}
