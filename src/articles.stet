// Articles, and the order of precedence among them.
import graph
import ./actions { Rule }
import ./regions { Region }

pub data Article {
  number: Text,
  title: Text = "",
  rule: Rule? = none,  // none if it does nothing but make an exception
  scope: Region,
  // These hold article numbers. One that a proposal has deleted matches nothing.
  overrides: List<Text> = [],
  exception_to: List<Text> = [],
}

pub fn Article.does_override(self, other: Article) -> Bool { @overrides.has(other.number) }

pub fn Article.is_exception_to(self, other: Article) -> Bool { @exception_to.has(other.number) }

pub fn Article.has_precedence_over(self, other: Article) -> Bool {
  @does_override(other) or @is_exception_to(other)
}

// Each article has precedence over the next, and the last over the first.
pub data CircularPrecedence { steps: List<Step> }
pub data Step { number: Text, is_exception: Bool }

// Articles in an order where precedence only points forward. No circle fits in such an order, and
// clashes are only ever looked for in a Ranking, so a circle can't pick a winner.
pub type Ranking { pub readonly articles: List<Article> }
  where every later in 0..articles.size {
    every earlier in 0..=later { not articles[later].has_precedence_over(articles[earlier]) }
  }

pub fn rank(articles: [Article]) -> Ranking {
  superiors = graph.Graph.of(articles, (edges, article) => {
    for at, other in articles {
      if other.has_precedence_over(article) { edges.add(at) }
    }
  })

  order = superiors.reverse_toposort() catch cycle {
    fail describe_circle(cycle.nodes.reversed().map(at => articles[at]))
  }

  Ranking { articles: order.map(at => articles[at]) }
}

fn describe_circle(circle: [Article]) -> CircularPrecedence {
  start = circle.find_min_by(article => number_order(article.number))
    else panic("a circle has an article")

  steps = List.filled_by(circle.size, offset => {
    article = circle[(start + offset) % circle.size]
    next = circle[(start + offset + 1) % circle.size]
    Step { number: article.number, is_exception: article.is_exception_to(next) }
  })

  CircularPrecedence { steps }
}

// A sort key that puts 2 before 10, and 4.9 before 4.10. Different numbers get different keys.
pub fn number_order(number: Str) -> List<(Int, List<u8>)> {
  number.bytes.chunks_by(byte => byte.is_digit()).map(run => {
    (if run[0].is_digit() { run.size } else { Int.max_value() }, copy run)
  })
}
