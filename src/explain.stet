// The report that `duties explain` prints: how each article stands in one situation.
import ./actions { Actions }
import ./articles { Article, Ranking, number_order }
import ./check { Report }
import ./phrases
import ./precedence { Standing, are_right, conflict }
import ./regions { Region, Situation }
import ./treaty { Treaty }

// Each case holds the positions of the other articles that are involved.
type Status =
  | displaced(by: List<Int>)
  | overridden(by: List<Int>)
  | in_force(gives_way_to: List<Int>, clashes: List<Int>)

// Fails if the draft's precedence is circular, even among articles that don't apply here.
pub fn report(treaty: Treaty, situation: Situation) -> Report {
  here = Region.only(situation)
  ranking = articles.rank(treaty.draft.map(article => Article {
    ..article,
    scope: article.scope.intersection(here),
  }))

  standings = precedence.find_standings(treaty.actions, ranking)

  var entries = List<(Text, Text)>(), has_clashes = false
  for at, article in ranking.articles {
    if article.scope.is_empty() { continue }
    status = status_of(treaty.actions, ranking.articles, standings, at)
    if status is :in_force(_, others) and not others.is_empty() { has_clashes = true }
    entries.push((article.number, "{heading(treaty, article)}\n  {describe(ranking, status)}\n"))
  }

  entries.sort_by(((number, _)) => number_order(number))
  var text = "{phrases.adoptions(treaty)}Situation: {phrases.situation(treaty, situation)}\n\n"
  for (_, entry) in entries { text += entry }
  if entries.is_empty() { text += "No article covers it.\n" }
  Report { text, has_clashes, errors: [] }
}

// Every scope has been cut down to the one situation, so a region holds either that or nothing.
fn status_of(actions: Actions, articles: [Article], standings: [Standing], at: Size) -> Status {
  proved require at < standings.size == articles.size and are_right(actions, articles, standings)

  article = articles[at]
  in_force = List
    .filled_by(articles.size, other => other)
    .filter(other => not standings[other].in_force.is_empty())
  if standings[at].applies.is_empty() {
    return :displaced(in_force.filter(other => articles[other].is_exception_to(article)))
  }

  opponents = in_force.filter(other => conflict(actions, articles[other], article))
  if not standings[at].in_force.is_empty() {
    winners = opponents.filter(other => gives_way(standings, at, other))
    unranked = opponents.filter(other => {
      not gives_way(standings, at, other) and not gives_way(standings, other, at)
    })

    return :in_force(winners, unranked)
  }

  prevailing = precedence.where_prevailing(actions, articles, standings[..at], article.scope)
  :overridden(opponents.filter(other => other < at and not prevailing[other].is_empty()))
}

fn gives_way(standings: [Standing], loser: Size, winner: Size) -> Bool {
  not standings[loser].where_giving_way(winner).is_empty()
}

fn heading(treaty: Treaty, article: Article) -> Text {
  label = phrases.titled("Article", article.number, article.title)
  if article.rule is some(rule) { "{label}: {phrases.rule(treaty, rule)}" } else { label }
}

fn describe(ranking: Ranking, status: Status) -> Text {
  match status {
    :displaced(by) => "Displaced by the exception in {numbers(ranking, by)}"
    :overridden(by) => "Overridden by {numbers(ranking, by)}"
    :in_force(winners, others) => {
      var text = "In force"
      if not winners.is_empty() { text += ", but gives way to {numbers(ranking, winners)}" }
      if not others.is_empty() { text += ", and clashes with {numbers(ranking, others)}" }
      text
    }
  }
}

fn numbers(ranking: Ranking, positions: [Int]) -> Text {
  positions
    .map(at => ranking.articles[at].number)
    .sorted_by(number => number_order(number))
    .join(", ")
}
