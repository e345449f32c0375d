// The report that `duties explain` prints: how each article stands in one situation.
import ./actions { Actions }
import ./articles { Article, Ranking, have_own_numbers, number_order, rank }
import ./clashes { is_clash, is_clash_between }
import ./concessions { Concessions, concedes }
import ./phrases
import ./precedence {
  Standing, applies, are_right, conflict, displaces, is_above, is_in_force, wins,
}
import ./regions { Situation }
import ./reordering { alike_drafts_clash_alike, are_alike }
import ./reports { Report }
import ./treaty { Treaty }

part proofs/explain

// Each case holds the positions of the other articles that are involved.
type Status =
  | displaced(by: List<Int>)
  | overridden(by: List<Int>)
  | in_force(gives_way_to: List<Int>, clashes: List<Int>)

// Fails if the draft's precedence is circular, even among articles that don't apply here.
pub fn report(treaty: Treaty, situation: Situation) -> Report {
  // It says that there's a clash just when `check` finds one in this situation.
  claim if succeeds and rank(treaty.draft) returns whole {
    result.has_clashes == has_clash(treaty.actions, whole.articles, situation)
  }

  ranking = rank_in(treaty, situation)
  standings = precedence.find_standings(treaty.actions, ranking)

  var entries = List<(Text, Text)>(), has_clashes = false, concessions = Concessions()
  for at, article in ranking.articles {
    invariant has_clashes == any done in 0..at {
      any other: Int {
        clash(treaty.actions, ranking.articles, done, other, situation)
      }
    }

    if article.scope.is_empty() { continue }
    status = status_of(
      treaty.actions,
      ranking.articles,
      standings,
      edit concessions,
      at,
      proof_only(situation),
    )
    if status is :in_force(_, others) and not others.is_empty() { has_clashes = true }
    entries.push((article.number, "{heading(treaty, article)}\n  {describe(ranking, status)}\n"))
  }

  entries.sort_by(((number, _)) => number_order(number))
  var text = "{phrases.adoptions(treaty)}Situation: {phrases.situation(treaty, situation)}\n\n"
  for (_, entry) in entries { text += entry }
  if entries.is_empty() { text += "No article covers it.\n" }
  proof any_clash_as_in_whole(treaty, ranking, situation)
  Report { text, has_clashes, errors: [] }
}

// Ranks the draft with every scope cut down to the one situation, which is far less work to follow.
fn rank_in(treaty: Treaty, situation: Situation) -> Ranking {
  claim if succeeds {
    are_within(result.articles, situation) and are_alike(result.articles, treaty.draft, situation)
  }

  // The same articles clash there as in the whole draft, which is what `check` looks at.
  claim if succeeds and rank(treaty.draft) returns whole {
    have_same_clashes(treaty.actions, result.articles, whole.articles, situation)
  }

  cut_down = treaty.draft.map(article => Article { ..article, scope: article.scope.at(situation) })
  ranking = rank(cut_down)
  proof clashes_as_in_whole(treaty, cut_down, ranking, situation)
  ranking
}

spec fn has_clash(actions: Actions, articles: [Article], situation: Situation) -> Bool {
  any b in 0..articles.size {
    any a in 0..b { is_clash(actions, articles, a, b, situation) }
  }
}

spec fn have_same_clashes(
  actions: Actions,
  articles: [Article],
  whole: [Article],
  situation: Situation,
) -> Bool {
  every one: Text {
    every other: Text {
      is_clash_between(actions, articles, one, other, situation)
        == is_clash_between(actions, whole, one, other, situation)
    }
  }
}

// Whether no article covers any other situation.
spec fn are_within(articles: [Article], situation: Situation) -> Bool {
  every article in articles {
    every other: Situation {
      if article.scope.has(other) { other == situation }
    }
  }
}

spec fn clash(actions: Actions, articles: [Article], a: Int, b: Int, situation: Situation) -> Bool {
  is_clash(actions, articles, a, b, situation) or is_clash(actions, articles, b, a, situation)
}

// Whether the article at `at` has this status, with just those other articles.
spec fn is_status(
  actions: Actions,
  articles: [Article],
  at: Int,
  status: Status,
  situation: Situation,
) -> Bool {
  0 <= at < articles.size and match status {
    :displaced(by) => not applies(actions, articles, at, situation) and every other: Int {
      by.has(other)
        == (is_in_force(actions, articles, other, situation)
          and displaces(actions, articles[other], articles[at]))
    }
    :overridden(by) => applies(actions, articles, at, situation)
      and not is_in_force(actions, articles, at, situation)
      and every other: Int {
        by.has(other) == wins(actions, articles, other, at, situation)
      }
    :in_force(winners, others) => is_in_force(actions, articles, at, situation)
      and every other: Int {
        winners.has(other) == wins(actions, articles, other, at, situation)
          and others.has(other) == clash(actions, articles, at, other, situation)
      }
  }
}

// Every scope has been cut down to the one situation, so a region holds either that or nothing.
fn status_of(
  actions: Actions,
  articles: [Article],
  standings: [Standing],
  edit concessions: Concessions,
  at: Size,
  situation: ProofOnly<Situation>,
) -> Status {
  proved require at < standings.size == articles.size and are_right(actions, articles, standings)
  proved require are_within(articles, situation) and concessions.are_right(actions, articles)
  claim concessions.are_right(actions, articles)
  claim is_status(actions, articles, at, result, situation)

  article = articles[at]
  in_force = List
    .filled_by(articles.size, other => other)
    .filter(other => not standings[other].in_force.is_empty())
  if standings[at].applies.is_empty() {
    return :displaced(in_force.filter(other => displaces(actions, articles[other], article)))
  }

  opponents = in_force.filter(other => other != at and conflict(actions, articles[other], article))
  prove every other: Int {
    opponents.has(other)
      == (other != at
        and is_in_force(actions, articles, other, situation)
        and conflict(actions, articles[other], article))
  }

  if not standings[at].in_force.is_empty() {
    prove every other in opponents { conflict(actions, article, articles[other]) }

    // The standings only record giving way, and among these that's the same as being below.
    prove every other in opponents {
      is_giving_way(standings[at], other) == is_above(actions, articles, other, at, situation)
    } by {
      giving_way_is_being_below(actions, articles, standings, at, other, situation)
    }

    prove every other in opponents {
      is_giving_way(standings[other], at) == is_above(actions, articles, at, other, situation)
    } by {
      giving_way_is_being_below(actions, articles, standings, other, at, situation)
    }

    winners = opponents.filter(other => gives_way(standings, at, other))
    unranked = opponents.filter(other => {
      not gives_way(standings, at, other) and not gives_way(standings, other, at)
    })

    others = unconceded(actions, articles, standings, edit concessions, at, unranked, situation)
    return :in_force(winners, others)
  }

  prevailing = precedence.where_prevailing(actions, articles, standings[..at], article.scope)
  :overridden(opponents.filter(other => {
    other < at and (articles[other].is_exception_to(article) or not prevailing[other].is_empty())
  }))
}

// Leaves out the opponents whose action the article at `at` concedes, and those that concede its.
fn unconceded(
  actions: Actions,
  articles: [Article],
  standings: [Standing],
  edit concessions: Concessions,
  at: Size,
  opponents: [Int],
  situation: ProofOnly<Situation>,
) -> List<Int> {
  proved require at < standings.size == articles.size and are_right(actions, articles, standings)
  proved require are_within(articles, situation) and concessions.are_right(actions, articles)
  proved require every other in opponents { 0 <= other < articles.size }
  claim concessions.are_right(actions, articles)
  claim every other: Int {
    result.has(other)
      == (opponents.has(other)
        and not concedes(actions, articles, at, articles[other].rule, situation)
        and not concedes(actions, articles, other, articles[at].rule, situation))
  }

  var left = List<Int>()
  for count, other in opponents {
    invariant every done: Int {
      left.has(done)
        == (opponents[..count].has(done)
          and not concedes(actions, articles, at, articles[done].rule, situation)
          and not concedes(actions, articles, done, articles[at].rule, situation))
    }

    mine = concessions.where_conceding(actions, articles, standings, at, articles[other].rule)
    theirs = concessions.where_conceding(actions, articles, standings, other, articles[at].rule)
    if mine.is_empty() and theirs.is_empty() { left.push(other) }
  }

  left
}

fn gives_way(standings: [Standing], loser: Size, winner: Size) -> Bool {
  claim result == is_giving_way(standings[loser], winner)

  not standings[loser].where_giving_way(winner).is_empty()
}

spec fn is_giving_way(standing: Standing, winner: Size) -> Bool {
  standing.giving_way.get(winner) is some(region)
    and any situation: Situation { region.has(situation) }
}

fn heading(treaty: Treaty, article: Article) -> Text {
  label = phrases.titled("Article", article.number, article.title)
  if article.rule is some(rule) { "{label}: {phrases.rule(treaty, rule)}" } else { label }
}

fn describe(ranking: Ranking, status: Status) -> Text {
  match status {
    :displaced(by) => "Displaced by the exception in {numbers(ranking, by)}"
    :overridden(by) => "Overridden by {numbers(ranking, by)}"
    :in_force(winners, others) => {
      var text = "In force"
      if not winners.is_empty() { text += ", but gives way to {numbers(ranking, winners)}" }
      if not others.is_empty() { text += ", and clashes with {numbers(ranking, others)}" }
      text
    }
  }
}

fn numbers(ranking: Ranking, positions: [Int]) -> Text {
  positions
    .map(at => ranking.articles[at].number)
    .sorted_by(number => number_order(number))
    .join(", ")
}
