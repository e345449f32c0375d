// Proves that what's said of a proposal is true of the two drafts, and not just of their lists of
// clashes, which are all that `compare` sees.
import ./actions { Actions }
import ./articles { Article }
import ./clashes { Clash, are_the_clashes, is_clash_between }
import ./proposals { Comparison, Effect, compare, is_reach }
import ./regions { Situation }

// Whether the comparison tells the truth about two ranked drafts. `before` has the first's clashes.
pub spec fn is_true(
  comparison: Comparison,
  actions: Actions,
  draft: [Article],
  before: [Clash],
  amended: [Article],
) -> Bool {
  comparison.effects.size == before.size
    and (every at, clash in before {
      is_true_effect(comparison.effects[at], actions, clash, amended)
    })
    and (every clash in comparison.new_clashes {
      clash.is_right(actions, amended) and every situation: Situation {
        not is_clash_between(actions, draft, clash.first.number, clash.second.number, situation)
      }
    })
    and every one: Text {
      every other: Text {
        every situation: Situation {
          if is_clash_between(actions, amended, one, other, situation)
              and not is_clash_between(actions, draft, one, other, situation) {
            comparison.has_side_effects()
              and shows_as_new(comparison, before, one, other, situation)
          }
        }
      }
    }
}

// Whether the clash's articles clash in the amended draft just where the effect says that they do.
spec fn is_true_effect(effect: Effect, actions: Actions, clash: Clash, amended: [Article]) -> Bool {
  match effect {
    :removed => every situation: Situation {
      not is_clash_between(actions, amended, clash.first.number, clash.second.number, situation)
    }
    :remains(new_severity, reach) => any now: Clash {
      now.is_right(actions, amended)
        and now.numbers() == clash.numbers()
        and now.severity() == (new_severity else clash.severity())
        and is_reach(reach, clash.situations, now.situations)
    }
  }
}

// Whether this situation is under "Causes a new clash" or "Spreads", for these two articles.
spec fn shows_as_new(
  comparison: Comparison,
  before: [Clash],
  one: Text,
  other: Text,
  situation: Situation,
) -> Bool {
  (any clash in comparison.new_clashes {
    clash.is_between(one, other) and clash.situations.has(situation)
  })
    or any at, clash in before {
      clash.is_between(one, other)
        and comparison.effects.get(at) is some(:remains(_, :spread(added, _)))
        and added.has(situation)
    }
}

pub proof fn comparison_is_true(
  actions: Actions,
  draft: [Article],
  before: List<Clash>,
  amended: [Article],
  after: List<Clash>,
) {
  require are_the_clashes(actions, draft, before) and are_the_clashes(actions, amended, after)
  require before.size <= Size.max_items() and after.size <= Size.max_items()
  claim if compare(before, after) returns comparison {
    is_true(comparison, actions, draft, before, amended)
  }

  if compare(before, after) returns comparison {
    prove every at, clash in before {
      is_true_effect(comparison.effects[at], actions, clash, amended)
    } by {
      is_found_again(actions, draft, clash, amended, after)
    }

    prove every clash in comparison.new_clashes {
      clash.is_right(actions, amended) and every situation: Situation {
        not is_clash_between(actions, draft, clash.first.number, clash.second.number, situation)
      }
    } by {
      is_found_again(actions, amended, clash, draft, before)
    }

    prove every one: Text {
      every other: Text {
        every situation: Situation {
          if is_clash_between(actions, amended, one, other, situation)
              and not is_clash_between(actions, draft, one, other, situation) {
            comparison.has_side_effects()
              and shows_as_new(comparison, before, one, other, situation)
          }
        }
      }
    } by {
      is_found(actions, amended, after, one, other, situation)
    }
  }
}

proof fn is_found(
  actions: Actions,
  articles: [Article],
  found: [Clash],
  one: Text,
  other: Text,
  situation: Situation,
) {
  require are_the_clashes(actions, articles, found)
  claim if is_clash_between(actions, articles, one, other, situation) {
    any clash in found {
      clash.is_between(one, other) and clash.situations.has(situation)
    }
  }
}

// Two drafts name the same clash in the same way.
proof fn is_found_again(
  actions: Actions,
  draft: [Article],
  clash: Clash,
  other_draft: [Article],
  found: [Clash],
) {
  require clash.is_right(actions, draft) and are_the_clashes(actions, other_draft, found)
  claim every situation: Situation {
    if is_clash_between(actions, other_draft, clash.first.number, clash.second.number, situation) {
      any other in found {
        other.first.number == clash.first.number and other.second.number == clash.second.number
      }
    }
  } by {
    is_found(actions, other_draft, found, clash.first.number, clash.second.number, situation)
  }
}
