// Finds the clashes that a draft leaves unresolved.
import ./actions { Actions, Rule }
import ./articles { Article, Ranking, number_order }
import ./precedence { Standing, are_right, conflict, is_in_force, prevails }
import ./regions { Region, Situation }

// Two articles clash where both are in force and neither prevails, if their rules conflict. Only
// the earlier one could prevail.
pub spec fn is_clash(
  actions: Actions,
  articles: [Article],
  a: Int,
  b: Int,
  situation: Situation,
) -> Bool {
  0 <= a < b < articles.size
    and conflict(actions, articles[a], articles[b])
    and is_in_force(actions, articles, a, situation)
    and is_in_force(actions, articles, b, situation)
    and not prevails(actions, articles, a, b, situation)
}

// Negotiators are never sent after a clash that's outside an article's scope, or that they settled.
pub proof fn no_false_alarm(
  actions: Actions,
  ranking: Ranking,
  a: Int,
  b: Int,
  situation: Situation,
) {
  require is_clash(actions, ranking.articles, a, b, situation)
  claim ranking.articles[a].scope.has(situation) and ranking.articles[b].scope.has(situation)
  claim not ranking.articles[a].has_precedence_over(ranking.articles[b])
  claim not ranking.articles[b].has_precedence_over(ranking.articles[a])
  claim not prevails(actions, ranking.articles, a, b, situation)
}

// `a` and `b` are positions in a Ranking.
pub data Pair { a: Size, b: Size, situations: Region, example: Situation }

spec fn is_exact(actions: Actions, articles: [Article], pair: Pair) -> Bool {
  is_clash(actions, articles, pair.a, pair.b, pair.example) and every situation: Situation {
    pair.situations.has(situation) == is_clash(actions, articles, pair.a, pair.b, situation)
  }
}

// Whether `pairs` has these two articles, if they clash anywhere.
spec fn is_listed(actions: Actions, articles: [Article], pairs: [Pair], a: Int, b: Int) -> Bool {
  (every situation: Situation { not is_clash(actions, articles, a, b, situation) })
    or any pair in pairs { pair.a == a and pair.b == b }
}

pub fn clashing_pairs(actions: Actions, ranking: Ranking) -> List<Pair> {
  // Each pair clashes in its example, and in just the situations that are listed for it.
  claim every pair in result { is_exact(actions, ranking.articles, pair) }

  // No clash is missed.
  claim every b in 0..ranking.articles.size {
    every a in 0..b { is_listed(actions, ranking.articles, result, a, b) }
  }

  standings = precedence.find_standings(actions, ranking)
  var pairs = List<Pair>()
  for b in 0..standings.size {
    for a in 0..b {
      invariant every done in 0..b {
        every other in 0..done { is_listed(actions, ranking.articles, pairs, other, done) }
      }

      situations = where_clashing(actions, ranking.articles, standings, a, b)
      if situations.first() is some(example) { pairs.push(Pair { a, b, situations, example }) }
    }
  }

  pairs
}

fn where_clashing(
  actions: Actions,
  articles: [Article],
  standings: [Standing],
  a: Size,
  b: Size,
) -> Region {
  proved require a < b < standings.size == articles.size and are_right(actions, articles, standings)
  claim every situation: Situation {
    result.has(situation) == is_clash(actions, articles, a, b, situation)
  }

  if not conflict(actions, articles[a], articles[b]) { return Region.empty() }
  both_in_force = standings[a].in_force.intersection(standings[b].in_force)
  both_in_force.without(standings[b].where_giving_way(a))
}

// What a report quotes of an article.
pub data Side { number: Text, title: Text, rule: Rule }

// `first` has the lower number, so two drafts name the same clash in the same way.
pub data Clash { first: Side, second: Side, situations: Region, example: Situation }

pub fn Clash.numbers(self) -> (Text, Text) { (@first.number, @second.number) }

pub table Severity | heading: Str {
  soft             | "one rules out what the other permits"
  hard             | "a party can't obey both"
}

// A party can always get round a clash with a permission, by not using it.
pub fn Clash.severity(self) -> Severity {
  if @first.rule.mode == :may or @second.rule.mode == :may { :soft } else { :hard }
}

// Lists a draft's clashes by their articles' numbers. Fails if its precedence is circular.
pub fn find(actions: Actions, draft: [Article]) -> List<Clash> {
  ranking = articles.rank(draft)
  var clashes = List<Clash>()
  for pair in take clashing_pairs(actions, ranking) {
    Pair { a, b, situations, example } = take pair
    var first = side_of(ranking.articles[a]), second = side_of(ranking.articles[b])
    if number_order(second.number) < number_order(first.number) { swap(edit first, edit second) }
    clashes.push(Clash { first, second, situations, example })
  }

  clashes.sort_by(clash => (number_order(clash.first.number), number_order(clash.second.number)))
  clashes
}

fn side_of(article: Article) -> Side {
  rule = article.rule else panic("only an article with a rule can clash")
  Side { number: article.number, title: article.title, rule }
}
