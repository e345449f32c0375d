// The lemmas behind explain.stet's claims.
part of explain

proof fn clashes_as_in_whole(
  treaty: Treaty,
  cut_down: [Article],
  ranking: Ranking,
  situation: Situation,
) {
  require have_own_numbers(cut_down) and is_permutation(ranking.articles, cut_down)
  require are_alike(cut_down, treaty.draft, situation)
  claim if rank(treaty.draft) returns whole {
    have_same_clashes(treaty.actions, ranking.articles, whole.articles, situation)
  }

  if rank(treaty.draft) returns whole {
    prove every one: Text {
      every other: Text {
        is_clash_between(treaty.actions, ranking.articles, one, other, situation)
          == is_clash_between(treaty.actions, whole.articles, one, other, situation)
      }
    } by {
      alike_drafts_clash_alike(
        treaty.actions, cut_down, ranking, treaty.draft, whole, one, other, situation,
      )
    }
  }
}

proof fn any_clash_as_in_whole(treaty: Treaty, ranking: Ranking, situation: Situation) {
  require if rank(treaty.draft) returns whole {
    have_same_clashes(treaty.actions, ranking.articles, whole.articles, situation)
  }

  claim if rank(treaty.draft) returns whole {
    has_clash(treaty.actions, ranking.articles, situation)
      == has_clash(treaty.actions, whole.articles, situation)
  }

  if rank(treaty.draft) returns whole {
    // A clash in either ranking is one in the other.
    any_clash_carries_over(treaty.actions, ranking.articles, whole.articles, situation)
    any_clash_carries_over(treaty.actions, whole.articles, ranking.articles, situation)
  }
}

proof fn any_clash_carries_over(
  actions: Actions,
  one: [Article],
  other: [Article],
  situation: Situation,
) {
  require have_same_clashes(actions, one, other, situation)
  claim if has_clash(actions, one, situation) { has_clash(actions, other, situation) }

  prove every b in 0..one.size {
    every a in 0..b {
      if is_clash(actions, one, a, b, situation) {
        is_clash_between(actions, other, one[a].number, one[b].number, situation)
      }
    }
  }
}

// Of two conflicting articles that are both in force, one gives way just if the other is above it.
proof fn giving_way_is_being_below(
  actions: Actions,
  articles: [Article],
  standings: [Standing],
  loser: Size,
  winner: Size,
  situation: Situation,
) {
  require standings.size == articles.size
    and are_right(actions, articles, standings)
    and are_within(articles, situation)
  require is_in_force(actions, articles, loser, situation)
    and is_in_force(actions, articles, winner, situation)
  require conflict(actions, articles[winner], articles[loser])
  claim is_giving_way(standings[loser], winner)
    == is_above(actions, articles, winner, loser, situation)
}
