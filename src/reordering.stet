// Proves that neither the order of the articles nor the order of adoption picks a winner.
//
// Most drafts can be ranked in many ways, and the order of the file chooses among them. The rules
// in precedence.stet are stated for one ranking, so this shows that any other gives the same
// answers.
import ./actions { Actions, Rule }
import ./articles { Article, Ranking, have_own_numbers, numbered, rank }
import ./clashes { is_clash, is_clash_between }
import ./concessions { concedes }
import ./precedence { applies, is_in_force, prevails, wins }
import ./regions { Situation }
import ./treaty { Treaty }

// Whether two articles say the same about this situation.
pub spec fn is_alike(a: Article, b: Article, situation: Situation) -> Bool {
  a.number == b.number
    and a.rule == b.rule
    and a.overrides == b.overrides
    and a.exception_to == b.exception_to
    and a.scope.has(situation) == b.scope.has(situation)
}

// Whether two drafts have the same articles in any order, as far as this situation goes.
pub spec fn are_alike(one: [Article], other: [Article], situation: Situation) -> Bool {
  (every a in one {
    any b in other { is_alike(a, b, situation) }
  })
    and every b in other {
      any a in one { is_alike(a, b, situation) }
    }
}

// Shuffling a draft changes no clash.
pub proof fn order_picks_no_winner(
  actions: Actions,
  draft: List<Article>,
  shuffled: List<Article>,
  first: Text,
  second: Text,
  situation: Situation,
) {
  require have_own_numbers(draft) and is_permutation(shuffled, draft)
  claim if rank(draft) returns one and rank(shuffled) returns other {
    is_clash_between(actions, one.articles, first, second, situation)
      == is_clash_between(actions, other.articles, first, second, situation)
  }

  if rank(draft) returns one and rank(shuffled) returns other {
    alike_drafts_clash_alike(actions, draft, one, shuffled, other, first, second, situation)
  }
}

// Adopting the same proposals in any order gives the same articles, and the same clashes.
pub proof fn order_of_adoption_is_ignored(
  one: Treaty,
  other: Treaty,
  first: Text,
  second: Text,
  situation: Situation,
) {
  require identical(one.actions, other.actions) and identical(one.as_written, other.as_written)
  require is_permutation(one.adopted, other.adopted)
  claim every number: Text {
    identical(numbered(one.draft, number), numbered(other.draft, number))
  }

  claim if rank(one.draft) returns ranking and rank(other.draft) returns other_ranking {
    is_clash_between(one.actions, ranking.articles, first, second, situation)
      == is_clash_between(other.actions, other_ranking.articles, first, second, situation)
  }

  // Both adopted the same proposals, and those alone decide each article.
  permutation_has_same_items(one.adopted, other.adopted)
  prove every number: Text {
    identical(numbered(one.draft, number), numbered(other.draft, number))
  }

  prove every article in one.draft {
    numbered(one.draft, article.number) is some(found) and identical(found, article)
  }

  prove every article in other.draft {
    numbered(other.draft, article.number) is some(found) and identical(found, article)
  }

  prove are_alike(one.draft, other.draft, situation)
  if rank(one.draft) returns ranking and rank(other.draft) returns other_ranking {
    alike_drafts_clash_alike(
      one.actions, one.draft, ranking, other.draft, other_ranking, first, second, situation,
    )
  }
}

// If two drafts say the same about a situation, the same articles clash there, however each is
// ranked.
pub proof fn alike_drafts_clash_alike(
  actions: Actions,
  draft: [Article],
  one: Ranking,
  other_draft: [Article],
  other: Ranking,
  first: Text,
  second: Text,
  situation: Situation,
) {
  require have_own_numbers(draft) and have_own_numbers(other_draft)
  require is_permutation(one.articles, draft) and is_permutation(other.articles, other_draft)
  require are_alike(draft, other_draft, situation)
  claim is_clash_between(actions, one.articles, first, second, situation)
    == is_clash_between(actions, other.articles, first, second, situation)

  clashes_carry_over(actions, one, other, first, second, situation)
  clashes_carry_over(actions, other, one, first, second, situation)
}

proof fn standings_agree(
  actions: Actions,
  one: Ranking,
  other: Ranking,
  count: Int,
  situation: Situation,
) {
  require are_alike(one.articles, other.articles, situation) and 0 <= count <= one.articles.size
  claim agree(actions, one.articles, other.articles, count, situation)
  decreases count

  if count > 0 {
    standings_agree(actions, one, other, count - 1, situation)
    prove every twin in 0..other.articles.size {
      if are_twins(one.articles, other.articles, count - 1, twin, situation) {
        applies(actions, one.articles, count - 1, situation)
            == applies(actions, other.articles, twin, situation)
          and is_in_force(actions, one.articles, count - 1, situation)
            == is_in_force(actions, other.articles, twin, situation)
      }
    } by {
      next_standing_agrees(actions, one, other, count - 1, twin, situation)
    }
  }
}

spec fn are_twins(
  one: [Article],
  other: [Article],
  at: Int,
  twin: Int,
  situation: Situation,
) -> Bool {
  0 <= at < one.size and 0 <= twin < other.size and is_alike(one[at], other[twin], situation)
}

// Whether the first `count` articles of one ranking stand as their twins do in the other.
spec fn agree(
  actions: Actions,
  one: [Article],
  other: [Article],
  count: Int,
  situation: Situation,
) -> Bool {
  every at in 0..count {
    every twin in 0..other.size {
      if are_twins(one, other, at, twin, situation) {
        applies(actions, one, at, situation) == applies(actions, other, twin, situation)
          and is_in_force(actions, one, at, situation)
            == is_in_force(actions, other, twin, situation)
      }
    }
  }
}

// The position of an article that's like this one.
spec fn twin_in(articles: [Article], article: Article, situation: Situation) -> Int {
  articles.find_where(other => is_alike(article, other, situation)) else -1
}

proof fn next_standing_agrees(
  actions: Actions,
  one: Ranking,
  other: Ranking,
  at: Int,
  twin: Int,
  situation: Situation,
) {
  require are_alike(one.articles, other.articles, situation)
  require are_twins(one.articles, other.articles, at, twin, situation)
  require agree(actions, one.articles, other.articles, at, situation)
  claim applies(actions, one.articles, at, situation)
    == applies(actions, other.articles, twin, situation)
  claim is_in_force(actions, one.articles, at, situation)
    == is_in_force(actions, other.articles, twin, situation)

  prove every higher in 0..one.articles.size {
    every higher_twin in 0..other.articles.size {
      if are_twins(one.articles, other.articles, higher, higher_twin, situation) {
        prevails(actions, one.articles, higher, at, situation)
          == prevails(actions, other.articles, higher_twin, twin, situation)
      }
    }
  } by {
    prevailing_agrees(actions, one, other, higher, higher_twin, at, twin, situation)
  }
}

proof fn prevailing_agrees(
  actions: Actions,
  one: Ranking,
  other: Ranking,
  higher: Int,
  higher_twin: Int,
  lower: Int,
  lower_twin: Int,
  situation: Situation,
) {
  require are_alike(one.articles, other.articles, situation)
  require are_twins(one.articles, other.articles, higher, higher_twin, situation)
  require are_twins(one.articles, other.articles, lower, lower_twin, situation)
  require agree(actions, one.articles, other.articles, lower, situation)
  claim prevails(actions, one.articles, higher, lower, situation)
    == prevails(actions, other.articles, higher_twin, lower_twin, situation)
  decreases one.articles.size - higher

  prove every middle in higher + 1..one.articles.size {
    every middle_twin in 0..other.articles.size {
      if are_twins(one.articles, other.articles, middle, middle_twin, situation) {
        prevails(actions, one.articles, middle, lower, situation)
          == prevails(actions, other.articles, middle_twin, lower_twin, situation)
      }
    }
  } by {
    prevailing_agrees(actions, one, other, middle, middle_twin, lower, lower_twin, situation)
  }
}

proof fn conceding_agrees(
  actions: Actions,
  one: Ranking,
  other: Ranking,
  loser: Int,
  loser_twin: Int,
  rule: Rule?,
  situation: Situation,
) {
  require are_alike(one.articles, other.articles, situation)
  require are_twins(one.articles, other.articles, loser, loser_twin, situation)
  require agree(actions, one.articles, other.articles, one.articles.size, situation)
  claim concedes(actions, one.articles, loser, rule, situation)
    == concedes(actions, other.articles, loser_twin, rule, situation)

  prove every winner in 0..one.articles.size {
    every winner_twin in 0..other.articles.size {
      if are_twins(one.articles, other.articles, winner, winner_twin, situation) {
        wins(actions, one.articles, winner, loser, situation)
          == wins(actions, other.articles, winner_twin, loser_twin, situation)
      }
    }
  } by {
    prevailing_agrees(actions, one, other, winner, winner_twin, loser, loser_twin, situation)
  }
}

proof fn clashes_carry_over(
  actions: Actions,
  one: Ranking,
  other: Ranking,
  first: Text,
  second: Text,
  situation: Situation,
) {
  require have_own_numbers(one.articles)
  require are_alike(one.articles, other.articles, situation)
  claim if is_clash_between(actions, one.articles, first, second, situation) {
    is_clash_between(actions, other.articles, first, second, situation)
  }

  prove every b in 0..one.articles.size {
    every a in 0..b {
      if is_clash(actions, one.articles, a, b, situation) {
        is_clash_between(
          actions,
          other.articles,
          one.articles[a].number,
          one.articles[b].number,
          situation,
        )
      }
    }
  } by {
    clash_carries_over(actions, one, other, a, b, situation)
  }
}

proof fn clash_carries_over(
  actions: Actions,
  one: Ranking,
  other: Ranking,
  a: Int,
  b: Int,
  situation: Situation,
) {
  require have_own_numbers(one.articles)
  require are_alike(one.articles, other.articles, situation)
    and is_clash(actions, one.articles, a, b, situation)
  claim is_clash_between(
    actions,
    other.articles,
    one.articles[a].number,
    one.articles[b].number,
    situation,
  )

  twin_a = twin_in(other.articles, one.articles[a], situation)
  twin_b = twin_in(other.articles, one.articles[b], situation)
  standings_agree(actions, one, other, one.articles.size, situation)
  prevailing_agrees(actions, one, other, a, twin_a, b, twin_b, situation)
  prevailing_agrees(actions, one, other, b, twin_b, a, twin_a, situation)
  conceding_agrees(actions, one, other, a, twin_a, one.articles[b].rule, situation)
  conceding_agrees(actions, one, other, b, twin_b, one.articles[a].rule, situation)
  prove is_clash(actions, other.articles, twin_a, twin_b, situation)
    or is_clash(actions, other.articles, twin_b, twin_a, situation)
}
