// Works out where each article is in force, once exceptions and overrides have had their say.
//
// The three spec functions define that for one situation. The code finds it for all situations at
// once. Both only look at earlier articles, since in a Ranking no later one has precedence.
//
// `Prospects.consequences` follows these rules too, and no proof will say if it falls behind them.
import ./actions { Actions, Rule }
import ./articles { Article, Ranking }
import ./regions { Region, Situation }

// An article applies within its scope, except where an exception that displaces it is in force.
pub spec fn applies(actions: Actions, articles: [Article], at: Int, situation: Situation) -> Bool {
  decreases (at, 0, 0)

  0 <= at < articles.size and articles[at].scope.has(situation) and not any higher in 0..at {
    displaces(actions, articles[higher], articles[at])
      and is_in_force(actions, articles, higher, situation)
  }
}

// An article prevails over those that it overrides, and through any of them that apply.
pub spec fn prevails(
  actions: Actions,
  articles: [Article],
  higher: Int,
  lower: Int,
  situation: Situation,
) -> Bool {
  decreases (lower, 1, lower - higher)

  if not 0 <= higher < lower < articles.size { return false }
  articles[higher].does_override(articles[lower]) or any middle in higher + 1..lower {
    articles[higher].does_override(articles[middle])
      and applies(actions, articles, middle, situation)
      and prevails(actions, articles, middle, lower, situation)
  }
}

// An article that applies is in force, unless it loses a conflict to one that's in force, and does
// more than give way to it.
pub spec fn is_in_force(
  actions: Actions,
  articles: [Article],
  at: Int,
  situation: Situation,
) -> Bool {
  decreases (at, 2, 0)

  0 <= at < articles.size
    and applies(actions, articles, at, situation)
    and not any higher in 0..at {
      conflict(actions, articles[higher], articles[at])
        and not only_gives_way(actions, articles[at], articles[higher])
        and is_in_force(actions, articles, higher, situation)
        and prevails(actions, articles, higher, at, situation)
    }
}

// Nobody is let off an article by one that doesn't cover their situation, or is itself set aside.
pub proof fn only_set_aside_within_scope(
  actions: Actions,
  articles: [Article],
  at: Int,
  situation: Situation,
) {
  require 0 <= at < articles.size and articles[at].scope.has(situation)
  claim is_in_force(actions, articles, at, situation) or any other in 0..at {
    articles[other].scope.has(situation) and is_in_force(actions, articles, other, situation)
  }
}

// An exception displaces an article wherever it's in force itself, and nowhere outside its scope.
// One that the article only gives way to displaces it nowhere.
pub proof fn only_displaced_within_scope(
  actions: Actions,
  ranking: Ranking,
  at: Int,
  situation: Situation,
) {
  require 0 <= at < ranking.articles.size and ranking.articles[at].scope.has(situation)
  claim applies(actions, ranking.articles, at, situation)
    == not any other in 0..ranking.articles.size {
      ranking.articles[other].is_exception_to(ranking.articles[at])
        and not (conflict(actions, ranking.articles[other], ranking.articles[at])
          and only_gives_way(actions, ranking.articles[at], ranking.articles[other]))
        and ranking.articles[other].scope.has(situation)
        and is_in_force(actions, ranking.articles, other, situation)
    }
}

// An article that nothing claims precedence over is in force throughout its scope.
pub proof fn only_set_aside_as_declared(
  actions: Actions,
  articles: [Article],
  at: Int,
  situation: Situation,
) {
  require 0 <= at < articles.size
  require every other in articles { not other.has_precedence_over(articles[at]) }
  claim is_in_force(actions, articles, at, situation) == articles[at].scope.has(situation)

  prove every higher in 0..at { not prevails(actions, articles, higher, at, situation) }
}

// Whether the article at `higher` is in force, and prevails over the one at `lower` or is an
// exception to it.
pub spec fn is_above(
  actions: Actions,
  articles: [Article],
  higher: Int,
  lower: Int,
  situation: Situation,
) -> Bool {
  0 <= higher < lower < articles.size
    and is_in_force(actions, articles, higher, situation)
    and (prevails(actions, articles, higher, lower, situation)
      or articles[higher].is_exception_to(articles[lower]))
}

// A loser that's still in force gives way to the winner.
pub spec fn wins(
  actions: Actions,
  articles: [Article],
  winner: Int,
  loser: Int,
  situation: Situation,
) -> Bool {
  is_above(actions, articles, winner, loser, situation)
    and conflict(actions, articles[winner], articles[loser])
}

// Whether an exception in force takes out the article at `at` without going against it.
spec fn is_exempted(actions: Actions, articles: [Article], at: Int, situation: Situation) -> Bool {
  0 <= at < articles.size and any higher in 0..at {
    articles[higher].is_exception_to(articles[at])
      and is_in_force(actions, articles, higher, situation)
      and not conflict(actions, articles[higher], articles[at])
  }
}

// Leave for one particular way of doing a banned action never lifts the whole ban, by override or
// by exception. That would hide its other clashes. Only leave for every way of doing it can.
pub proof fn ban_only_lifted_as_a_whole(
  actions: Actions,
  articles: [Article],
  at: Int,
  ban: Rule,
  situation: Situation,
) {
  require 0 <= at < articles.size and articles[at].scope.has(situation)
  require not is_exempted(actions, articles, at, situation)
  require articles[at].rule == ban and ban.mode == :must_not
  claim is_in_force(actions, articles, at, situation) or any winner in 0..at {
    is_above(actions, articles, winner, at, situation)
      and articles[winner].rule is some(rule)
      and rule.mode != :must_not
      and actions.involves(ban.action, rule.action)
      and actions.involves(rule.action, ban.action)
  }
}

// Nor does a permission lift a duty, unless it covers every way of doing what the duty excludes.
pub proof fn duty_only_lifted_as_a_whole(
  actions: Actions,
  articles: [Article],
  at: Int,
  duty: Rule,
  situation: Situation,
) {
  require 0 <= at < articles.size and articles[at].scope.has(situation)
  require not is_exempted(actions, articles, at, situation)
  require articles[at].rule == duty and duty.mode == :must
  claim is_in_force(actions, articles, at, situation) or any winner in 0..at {
    is_above(actions, articles, winner, at, situation)
      and articles[winner].rule is some(rule)
      and actions.conflict(rule, duty)
      and (rule.mode != :may or any pair in actions.exclusions {
        actions.involves(duty.action, pair.1)
          and actions.involves(pair.0, rule.action)
          and actions.involves(rule.action, pair.0)
      })
  }
}

// Whether the article at `winner` is above the one at `loser`, and has this rule.
spec fn wins_with(
  actions: Actions,
  articles: [Article],
  winner: Int,
  rule: Rule,
  loser: Int,
  situation: Situation,
) -> Bool {
  is_above(actions, articles, winner, loser, situation) and articles[winner].rule == rule
}

// The other way round, a winner that requires or permits the banned action itself, or a synonym
// of it, always lifts the ban. If it didn't, negotiators would be sent after clashes that are gone.
pub proof fn ban_is_lifted(
  actions: Actions,
  articles: [Article],
  at: Int,
  ban: Rule,
  winner: Int,
  rule: Rule,
  situation: Situation,
) {
  require wins_with(actions, articles, winner, rule, at, situation) and rule.mode != :must_not
  require articles[at].rule == ban and ban.mode == :must_not
  require actions.involves(rule.action, ban.action) and actions.involves(ban.action, rule.action)
  claim not is_in_force(actions, articles, at, situation)
}

// A duty is always lifted by a ban or a duty that goes against it, and by leave for an action that
// it excludes, or for a synonym of one.
pub proof fn duty_is_lifted(
  actions: Actions,
  articles: [Article],
  at: Int,
  duty: Rule,
  winner: Int,
  rule: Rule,
  situation: Situation,
) {
  require wins_with(actions, articles, winner, rule, at, situation)
  require articles[at].rule == duty and duty.mode == :must
  require if rule.mode == :may {
    any pair in actions.exclusions {
      actions.involves(duty.action, pair.1)
        and actions.involves(pair.0, rule.action)
        and actions.involves(rule.action, pair.0)
    }
  } else {
    actions.conflict(rule, duty)
  }

  claim not is_in_force(actions, articles, at, situation)
}

// A permission never just gives way, so nobody is told that they may do what a higher article
// stops.
pub proof fn permission_is_withdrawn(
  actions: Actions,
  articles: [Article],
  at: Int,
  permission: Rule,
  winner: Int,
  rule: Rule,
  situation: Situation,
) {
  require wins_with(actions, articles, winner, rule, at, situation)
  require articles[at].rule == permission and permission.mode == :may
  require actions.conflict(rule, permission)
  claim not is_in_force(actions, articles, at, situation)
}

pub fn conflict(actions: Actions, a: Article, b: Article) -> Bool {
  a.rule is some(first) and b.rule is some(second) and actions.conflict(first, second)
}

// So it doesn't matter which of two articles is ranked first.
pub proof fn conflict_is_mutual(actions: Actions, a: Article, b: Article) {
  claim conflict(actions, a, b) == conflict(actions, b, a)
}

pub fn only_gives_way(actions: Actions, loser: Article, winner: Article) -> Bool {
  loser.rule is some(lost) and winner.rule is some(won) and actions.only_gives_way(lost, won)
}

// Whether `higher` is an exception to `lower` that `lower` does more than give way to.
pub fn displaces(actions: Actions, higher: Article, lower: Article) -> Bool {
  higher.is_exception_to(lower)
    and not (conflict(actions, higher, lower) and only_gives_way(actions, lower, higher))
}

pub data Standing {
  applies: Region,
  in_force: Region,
  giving_way: Map<Size, Region>,  // by the winner's position
}

// Where the article gives way to the one at `winner`, provided that both are in force.
pub fn Standing.where_giving_way(self, winner: Size) -> Region {
  @giving_way.get(winner) else Region.empty()
}

// Whether these are the standings of the first articles.
pub spec fn are_right(actions: Actions, articles: [Article], standings: [Standing]) -> Bool {
  every at in 0..standings.size {
    has_winners(actions, articles, at, standings[at].giving_way, at)
      and every situation: Situation {
        standings[at].applies.has(situation) == applies(actions, articles, at, situation)
          and standings[at].in_force.has(situation) == is_in_force(actions, articles, at, situation)
      }
  }
}

// Whether `giving_way` is right for the article at `at`, as to the first `count` articles.
pub spec fn has_winners(
  actions: Actions,
  articles: [Article],
  at: Int,
  giving_way: Map<Size, Region>,
  count: Int,
) -> Bool {
  0 <= count <= at < articles.size and every winner: Size {
    every situation: Situation {
      (giving_way.get(winner) is some(region) and region.has(situation))
        == (winner < count
          and conflict(actions, articles[winner], articles[at])
          and only_gives_way(actions, articles[at], articles[winner])
          and applies(actions, articles, at, situation)
          and applies(actions, articles, winner, situation)
          and (prevails(actions, articles, winner, at, situation)
            or articles[winner].is_exception_to(articles[at])))
    }
  }
}

pub fn find_standings(actions: Actions, ranking: Ranking) -> List<Standing> {
  claim result.size == ranking.articles.size and are_right(actions, ranking.articles, result)

  var standings = List<Standing>()
  for at in 0..ranking.articles.size {
    invariant standings.size == at and are_right(actions, ranking.articles, standings)

    standings.push(next_standing(actions, ranking.articles, standings))
  }

  standings
}

fn next_standing(actions: Actions, articles: [Article], above: [Standing]) -> Standing {
  proved require above.size < articles.size and are_right(actions, articles, above)
  claim every situation: Situation {
    result.applies.has(situation) == applies(actions, articles, above.size, situation)
      and result.in_force.has(situation) == is_in_force(actions, articles, above.size, situation)
  }

  claim has_winners(actions, articles, above.size, result.giving_way, above.size)

  article = articles[above.size]
  applying = scope_after_exceptions(actions, articles, above)
  var in_force = copy applying, giving_way = Map<Size, Region>()
  for higher, prevailing in where_prevailing(actions, articles, above, applying) {
    invariant every situation: Situation {
      in_force.has(situation)
        == (applying.has(situation) and not any done in 0..higher {
          conflict(actions, articles[done], article)
            and not only_gives_way(actions, article, articles[done])
            and is_in_force(actions, articles, done, situation)
            and prevails(actions, articles, done, above.size, situation)
        })
    }

    invariant has_winners(actions, articles, above.size, giving_way, higher)

    is_exception = articles[higher].is_exception_to(article)
    if prevailing.is_empty() and not is_exception { continue }
    if not conflict(actions, articles[higher], article) { continue }
    if only_gives_way(actions, article, articles[higher]) {
      giving_way[higher] = if is_exception {
        applying.intersection(above[higher].applies)
      } else {
        prevailing
      }
    } else {
      in_force = in_force.without(prevailing.intersection(above[higher].in_force))
    }
  }

  Standing { applies: applying, in_force, giving_way }
}

fn scope_after_exceptions(actions: Actions, articles: [Article], above: [Standing]) -> Region {
  proved require above.size < articles.size and are_right(actions, articles, above)
  claim every situation: Situation {
    result.has(situation) == applies(actions, articles, above.size, situation)
  }

  article = articles[above.size]
  var scope = copy article.scope
  for higher, standing in above {
    invariant every situation: Situation {
      scope.has(situation)
        == (article.scope.has(situation) and not any done in 0..higher {
          displaces(actions, articles[done], article)
            and is_in_force(actions, articles, done, situation)
        })
    }

    if displaces(actions, articles[higher], article) { scope = scope.without(standing.in_force) }
  }

  scope
}

// For each article above the next one, the part of `area` where it applies, and prevails over that
// one.
pub fn where_prevailing(
  actions: Actions,
  articles: [Article],
  above: [Standing],
  area: Region,
) -> List<Region> {
  proved require above.size < articles.size and are_right(actions, articles, above)
  claim result.size == above.size
  claim every higher in 0..above.size {
    every situation: Situation {
      result[higher].has(situation)
        == (area.has(situation)
          and applies(actions, articles, higher, situation)
          and prevails(actions, articles, higher, above.size, situation))
    }
  }

  lower = above.size
  var prevailing = List.filled(lower, Region.empty())
  var winners = List<Size>()  // those found so far that prevail somewhere

  // Going upward, every article that a chain could pass through is already done.
  for higher in reverse 0..lower {
    invariant every done in 0..lower {
      every situation: Situation {
        prevailing[done].has(situation)
          == (done >= higher
            and area.has(situation)
            and applies(actions, articles, done, situation)
            and prevails(actions, articles, done, lower, situation))
      }
    }

    invariant every done in 0..lower {
      every situation: Situation {
        if prevailing[done].has(situation) { winners.has(done) }
      }
    }

    if articles[higher].does_override(articles[lower]) {
      prevailing[higher] = area.intersection(above[higher].applies)
    } else {
      links = winners.filter(middle => articles[higher].does_override(articles[middle]))
      if links.is_empty() { continue }
      prevailing[higher] = covered_part(area.intersection(above[higher].applies), prevailing, links)
    }

    if not prevailing[higher].is_empty() { winners.push(higher) }
  }

  prevailing
}

// The part of `area` that's in any of the chosen regions. It's worked out from what they leave,
// since their union can be a far larger tree.
fn covered_part(area: Region, regions: [Region], chosen: [Size]) -> Region {
  proved require every at in chosen { at < regions.size }
  claim every situation: Situation {
    result.has(situation)
      == (area.has(situation) and any at in chosen { regions[at].has(situation) })
  }

  var left = copy area
  for done, at in chosen {
    invariant every situation: Situation {
      left.has(situation)
        == (area.has(situation)
          and not any taken in chosen[..done] { regions[taken].has(situation) })
    }

    left = left.without(regions[at])
  }

  area.without(left)
}
