// Articles, and the order of precedence among them.
import graph
import ./actions { Rule }
import ./regions { Region }

pub data Article {
  number: Text,
  title: Text = "",
  rule: Rule? = none,  // none if it does nothing but make an exception
  scope: Region,
  // These hold article numbers. One that a proposal has deleted matches nothing.
  overrides: Set<Text> = Set(),
  exception_to: Set<Text> = Set(),
}

pub fn Article.does_override(self, other: Article) -> Bool { @overrides.has(other.number) }

pub fn Article.is_exception_to(self, other: Article) -> Bool { @exception_to.has(other.number) }

pub fn Article.has_precedence_over(self, other: Article) -> Bool {
  @does_override(other) or @is_exception_to(other)
}

// Whether each rule is about one of the first `count` actions.
pub spec fn use_actions(articles: [Article], count: Int) -> Bool {
  every article in articles {
    if article.rule is some(rule) { rule.action < count }
  }
}

pub spec fn have_own_numbers(articles: [Article]) -> Bool {
  articles.all_distinct(article => article.number)
}

pub spec fn numbered(articles: [Article], number: Text) -> Article? {
  articles.first_where(article => article.number == number)
}

// Each article has precedence over the next, and the last over the first.
pub data CircularPrecedence { steps: List<Step> }
pub data Step { number: Text, is_exception: Bool }

// Articles in an order where precedence only points forward. No circle fits in such an order, and
// clashes are only ever looked for in a Ranking, so a circle can't pick a winner.
pub type Ranking { pub readonly articles: List<Article> }
  where every later in 0..articles.size {
    every earlier in 0..=later { not articles[later].has_precedence_over(articles[earlier]) }
  }

// Fails if precedence is circular.
pub fn rank(articles: [Article]) -> Ranking {
  // No article is lost, repeated or changed.
  claim if succeeds { is_permutation(result.articles, articles) }

  superiors = graph.Graph.of(articles, (edges, article) => {
    for at, other in articles {
      if other.has_precedence_over(article) { edges.add(at) }
    }
  })

  order = superiors.reverse_toposort() catch cycle {
    fail describe_circle(cycle.nodes.reversed().map(at => articles[at]))
  }

  proof is_reordering(articles, order)
  Ranking { articles: order.map(at => articles[at]) }
}

// A list of every position has none twice, since it has no room to.
proof fn is_reordering(articles: [Article], order: [u32]) {
  require order.size == articles.size and every at in order { Int(at) < articles.size }
  require every at in 0..articles.size {
    any found in order { Int(found) == at }
  }

  claim is_permutation(order.map(at => articles[at]), articles)

  positions = range_list(0, articles.size)
  ranked = order.map(at => Int(at))
  pigeonhole(positions, at => at, ranked)
  prove ranked.all_distinct(at => at)
  prove every at: Int { ranked.count_of(at) == positions.count_of(at) }
  prove is_permutation(ranked, positions)
  permutation_map(ranked, positions, at => articles[at])
  prove identical(positions.map(at => articles[at]), articles)
  prove identical(ranked.map(at => articles[at]), order.map(at => articles[at]))
}

// A draft that has a circle is never ranked. `circle` has articles that each have precedence over
// the next, and ends where it began.
pub proof fn circle_is_never_ranked(draft: [Article], circle: [Article], ranking: Ranking) {
  require circle.size > 1 and identical(circle[0], circle[circle.size - 1])
  require every article in circle {
    any other in draft { identical(article, other) }
  }

  require every at in 1..circle.size { circle[at - 1].has_precedence_over(circle[at]) }
  claim not is_permutation(ranking.articles, draft)

  if is_permutation(ranking.articles, draft) {
    chain_points_forward(ranking, circle, circle.size - 1)
  }
}

spec fn Ranking.position(self, article: Article) -> Int {
  @articles.find_where(other => identical(other, article)) else -1
}

proof fn chain_points_forward(ranking: Ranking, chain: [Article], last: Int) {
  require 0 <= last < chain.size
  require every article in chain {
    any other in ranking.articles { identical(article, other) }
  }

  require every at in 1..chain.size { chain[at - 1].has_precedence_over(chain[at]) }
  claim ranking.position(chain[0]) + last <= ranking.position(chain[last])
  decreases last

  if last > 0 { chain_points_forward(ranking, chain, last - 1) }
}

fn describe_circle(circle: [Article]) -> CircularPrecedence {
  start = circle.find_min_by(article => number_order(article.number))
    else panic("a circle has an article")

  steps = List.filled_by(circle.size, offset => {
    article = circle[(start + offset) % circle.size]
    next = circle[(start + offset + 1) % circle.size]
    Step { number: article.number, is_exception: article.is_exception_to(next) }
  })

  CircularPrecedence { steps }
}

// A sort key that puts 2 before 10, and 4.9 before 4.10.
pub fn number_order(number: Str) -> List<(Int, List<u8>)> {
  // The key spells the number out, so different numbers get different keys.
  claim result.flat_map(part => part.1) == number.bytes

  runs = number.bytes.chunks_by(byte => byte.is_digit())
  key = runs.map(run => (if run[0].is_digit() { run.size } else { Int.max_value() }, copy run))
  proof runs_join_up(number.bytes)
  proof flat_map_same(key, part => part.1, runs, run => run)
  key
}

proof fn runs_join_up(bytes: [u8]) {
  claim bytes.chunks_by(byte => byte.is_digit()).flat_map(run => run) == bytes
  decreases bytes.size

  if bytes.size > 0 {
    runs_join_up(bytes[bytes.chunks_by(byte => byte.is_digit())[0].size..])
  }
}
