// Finds the clashes that a draft leaves unresolved.
import ./actions { Actions, Conduct, Rule, no_conflict_is_missed }
import ./articles { Article, Ranking, have_own_numbers, number_order, rank }
import ./concessions { Concessions, concedes }
import ./precedence { Standing, are_right, conflict, is_above, is_in_force, prevails, wins }
import ./regions { Region, Situation }

// Two articles whose rules conflict clash where both are in force, neither is above the other, and
// neither concedes the other's action. Only the earlier one could be above.
// `Prospects.says` and `topics.could_clash` have to agree with this, which is only tested.
pub spec fn is_clash(
  actions: Actions,
  articles: [Article],
  a: Int,
  b: Int,
  situation: Situation,
) -> Bool {
  0 <= a < b < articles.size
    and conflict(actions, articles[a], articles[b])
    and is_in_force(actions, articles, a, situation)
    and is_in_force(actions, articles, b, situation)
    and not is_above(actions, articles, a, b, situation)
    and not concedes(actions, articles, a, articles[b].rule, situation)
    and not concedes(actions, articles, b, articles[a].rule, situation)
}

// Negotiators are never sent after a clash that's outside an article's scope, or that they settled.
pub proof fn no_false_alarm(
  actions: Actions,
  ranking: Ranking,
  a: Int,
  b: Int,
  situation: Situation,
) {
  require is_clash(actions, ranking.articles, a, b, situation)
  claim ranking.articles[a].scope.has(situation) and ranking.articles[b].scope.has(situation)
  claim not ranking.articles[a].has_precedence_over(ranking.articles[b])
  claim not ranking.articles[b].has_precedence_over(ranking.articles[a])
  claim not prevails(actions, ranking.articles, a, b, situation)
}

// Nor after one over an action that the article has already given way on.
pub proof fn no_clash_over_what_is_conceded(
  actions: Actions,
  articles: [Article],
  loser: Int,
  winner: Int,
  leave: Rule,
  other: Int,
  rule: Rule,
  situation: Situation,
) {
  require wins(actions, articles, winner, loser, situation) and articles[winner].rule == leave
  require 0 <= other < articles.size and articles[other].rule == rule and rule.mode != :must_not
  require actions.involves(rule.action, leave.action)
    and actions.involves(leave.action, rule.action)
  claim not is_clash(actions, articles, loser, other, situation)
  claim not is_clash(actions, articles, other, loser, situation)
}

// Giving way over one action hides no clash about another, even one that involves it.
pub proof fn other_clashes_stay(
  actions: Actions,
  articles: [Article],
  a: Int,
  first: Rule,
  b: Int,
  second: Rule,
  situation: Situation,
) {
  require 0 <= a < b < articles.size and articles[a].rule == first and articles[b].rule == second
  require is_in_force(actions, articles, a, situation)
    and is_in_force(actions, articles, b, situation)
  require actions.conflict(first, second) and not is_above(actions, articles, a, b, situation)
  claim is_clash(actions, articles, a, b, situation) or any winner in 0..b {
    articles[winner].rule is some(leave)
      and leave.mode != :must_not
      and ((wins(actions, articles, winner, a, situation)
          and actions.involves(leave.action, second.action)
          and actions.involves(second.action, leave.action))
        or (wins(actions, articles, winner, b, situation)
          and actions.involves(leave.action, first.action)
          and actions.involves(first.action, leave.action)))
  }
}

// `a` and `b` are positions in a Ranking.
pub data Pair { a: Size, b: Size, situations: Region, example: Situation }

spec fn is_exact(actions: Actions, articles: [Article], pair: Pair) -> Bool {
  is_clash(actions, articles, pair.a, pair.b, pair.example) and every situation: Situation {
    pair.situations.has(situation) == is_clash(actions, articles, pair.a, pair.b, situation)
  }
}

// Whether `pairs` has these two articles, if they clash anywhere.
spec fn is_listed(actions: Actions, articles: [Article], pairs: [Pair], a: Int, b: Int) -> Bool {
  (every situation: Situation { not is_clash(actions, articles, a, b, situation) })
    or any pair in pairs { pair.a == a and pair.b == b }
}

pub fn clashing_pairs(actions: Actions, ranking: Ranking) -> List<Pair> {
  // Each pair clashes in its example, and in just the situations that are listed for it.
  claim every pair in result { is_exact(actions, ranking.articles, pair) }

  // No clash is missed.
  claim every b in 0..ranking.articles.size {
    every a in 0..b { is_listed(actions, ranking.articles, result, a, b) }
  }

  // None is listed twice.
  claim result.all_distinct(pair => (pair.a, pair.b))

  standings = precedence.find_standings(actions, ranking)
  var pairs = List<Pair>(), concessions = Concessions()
  for b in 0..standings.size {
    for a in 0..b {
      invariant every pair in pairs { pair.b < b or (pair.b == b and pair.a < a) }
      invariant every done in 0..b {
        every other in 0..done { is_listed(actions, ranking.articles, pairs, other, done) }
      }

      // So far, no clash with the article at `b` is missed either.
      invariant every other in 0..a { is_listed(actions, ranking.articles, pairs, other, b) }

      situations = where_clashing(actions, ranking.articles, standings, edit concessions, a, b)
      if situations.first() is some(example) { pairs.push(Pair { a, b, situations, example }) }
    }
  }

  pairs
}

fn where_clashing(
  actions: Actions,
  articles: [Article],
  standings: [Standing],
  edit concessions: Concessions,
  a: Size,
  b: Size,
) -> Region {
  proved require a < b < standings.size == articles.size and are_right(actions, articles, standings)
  proved require concessions.are_right(actions, articles)
  claim concessions.are_right(actions, articles)
  claim every situation: Situation {
    result.has(situation) == is_clash(actions, articles, a, b, situation)
  }

  if not conflict(actions, articles[a], articles[b]) { return Region.empty() }
  both_in_force = standings[a].in_force.intersection(standings[b].in_force)
  unranked = both_in_force.without(standings[b].where_giving_way(a))
  if unranked.is_empty() { return unranked }
  conceded_by_a = concessions.where_conceding(actions, articles, standings, a, articles[b].rule)
  conceded_by_b = concessions.where_conceding(actions, articles, standings, b, articles[a].rule)
  unranked.without(conceded_by_a).without(conceded_by_b)
}

// What a report quotes of an article.
pub data Side { number: Text, title: Text, rule: Rule }

// `first` has the lower number, so two drafts name the same clash in the same way.
pub data Clash { first: Side, second: Side, situations: Region, example: Situation }

pub fn Clash.numbers(self) -> (Text, Text) { (@first.number, @second.number) }

pub table Severity | heading: Str {
  soft             | "one rules out what the other permits"
  hard             | "a party can't obey both"
}

// A party can always get round a clash with a permission, by not using it.
pub fn Clash.severity(self) -> Severity {
  if @first.rule.mode == :may or @second.rule.mode == :may { :soft } else { :hard }
}

// A clash is headed "a party can't obey both" just when no way to act would obey both.
pub proof fn heading_is_true(actions: Actions, clash: Clash) {
  require actions.conflict(clash.first.rule, clash.second.rule)
  require actions.can_be_done(clash.first.rule.action)
    and actions.can_be_done(clash.second.rule.action)
  claim (clash.severity() == :hard) == not any conduct: Conduct {
    actions.is_possible(conduct)
      and clash.first.rule.allows(conduct)
      and clash.second.rule.allows(conduct)
  }

  // A rule never conflicts with itself, so the one that isn't a permission can be obeyed.
  binding = if clash.first.rule.mode == :may { clash.second.rule } else { clash.first.rule }
  no_conflict_is_missed(actions, binding, binding)
}

// Whether the articles with these numbers clash, whichever of them is ranked first.
pub spec fn is_clash_between(
  actions: Actions,
  articles: [Article],
  one: Text,
  other: Text,
  situation: Situation,
) -> Bool {
  any a in 0..articles.size {
    any b in 0..articles.size {
      articles[a].number == one
        and articles[b].number == other
        and (is_clash(actions, articles, a, b, situation)
          or is_clash(actions, articles, b, a, situation))
    }
  }
}

pub spec fn Side.quotes(self, article: Article) -> Bool {
  @number == article.number and @title == article.title and article.rule == @rule
}

pub spec fn Clash.is_between(self, one: Text, other: Text) -> Bool {
  (@first.number == one and @second.number == other)
    or (@first.number == other and @second.number == one)
}

// Whether it quotes two of the articles, and has just the situations in which those two clash.
pub spec fn Clash.is_right(self, actions: Actions, articles: [Article]) -> Bool {
  (any article in articles { @first.quotes(article) })
    and (any article in articles { @second.quotes(article) })
    and number_order(@first.number) < number_order(@second.number)
    and @situations.has(@example)
    and every situation: Situation {
      @situations.has(situation)
        == is_clash_between(actions, articles, @first.number, @second.number, situation)
    }
}

// Whether the list has every clash among these ranked articles, once, and nothing else.
pub spec fn are_the_clashes(actions: Actions, articles: [Article], clashes: [Clash]) -> Bool {
  (every clash in clashes { clash.is_right(actions, articles) })
    and clashes.all_distinct(clash => (clash.first.number, clash.second.number))
    and every b in 0..articles.size {
      every a in 0..b {
        every situation: Situation {
          if is_clash(actions, articles, a, b, situation) {
            any clash in clashes { clash.is_between(articles[a].number, articles[b].number) }
          }
        }
      }
    }
}

// Lists a draft's clashes by their articles' numbers. Fails if its precedence is circular.
pub fn find(actions: Actions, draft: [Article]) -> List<Clash> {
  proved require have_own_numbers(draft)
  claim if fails { rank(draft) fails _ }
  claim if succeeds {
    rank(draft) returns ranked and are_the_clashes(actions, ranked.articles, result)
  }

  ranking = rank(draft)
  var clashes = unsorted_clashes(actions, ranking)
  spec unsorted = clashes
  clashes.sort_by(clash => (number_order(clash.first.number), number_order(clash.second.number)))
  proof permutation_has_same_items(clashes, unsorted)
  proof permutation_distinct(clashes, unsorted, clash => (clash.first.number, clash.second.number))
  clashes
}

fn unsorted_clashes(actions: Actions, ranking: Ranking) -> List<Clash> {
  proved require have_own_numbers(ranking.articles)
  claim are_the_clashes(actions, ranking.articles, result)

  pairs = clashing_pairs(actions, ranking)
  spec all = pairs
  var clashes = List<Clash>()
  for at, pair in take pairs {
    invariant clashes.size == at
    invariant every done in 0..at {
      clashes[done].is_between(
        ranking.articles[all[done].a].number,
        ranking.articles[all[done].b].number,
      )
    }

    invariant every clash in clashes { clash.is_right(actions, ranking.articles) }

    clashes.push(clash_of(ranking.articles, pair))
  }

  clashes
}

fn clash_of(articles: [Article], take pair: Pair) -> Clash {
  claim identical(result.situations, old pair.situations) and result.example == old pair.example
  claim result.first.number == result.second.number
    or number_order(result.first.number) < number_order(result.second.number)
  claim (result.first.quotes(articles[old pair.a]) and result.second.quotes(articles[old pair.b]))
    or (result.first.quotes(articles[old pair.b]) and result.second.quotes(articles[old pair.a]))

  Pair { a, b, situations, example } = take pair
  var first = side_of(articles[a]), second = side_of(articles[b])
  if number_order(second.number) < number_order(first.number) { swap(edit first, edit second) }
  Clash { first, second, situations, example }
}

fn side_of(article: Article) -> Side {
  rule = article.rule else panic("only an article with a rule can clash")
  Side { number: article.number, title: article.title, rule }
}
