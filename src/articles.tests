import ./model { Clause }
import ./samples { article }

fn step(number: Str, is_exception: Bool = false) -> Step { Step { number, is_exception } }

test "an article is ranked after those that have precedence over it" {
  ranking = rank([article("1"), article("2", overrides: ["1"]), article("3", exception_to: ["2"])])
  expect ranking.articles.map(each_one => each_one.number) == ["3", "2", "1"]
}

test "a circle of overrides and exceptions is refused, and named from its lowest number" {
  draft = [
    article("10", overrides: ["2"]),
    article("7", overrides: ["2"]),
    article("3", exception_to: ["10"]),
    article("2", overrides: ["3"]),
  ]

  steps = [step("2"), step("3", is_exception: true), step("10")]
  expect rank(draft) fails CircularPrecedence(circle) and circle.steps == steps
}

test "an article can't override itself" {
  expect rank([article("1", overrides: ["1"])]) fails CircularPrecedence { .. }
}

test "of all the ways to link three articles, just those with a circle are refused" {
  for links in 0..512 {
    var draft = List<Article>()
    for from in 0..3 {
      targets = [0, 1, 2].filter(to => ((links >> (3 * from + to)) & 1) == 1)
      draft.push(Article { ..article("{from}"), overrides: Set.of(targets.map(to => "{to}")) })
    }

    orders = [[0, 1, 2], [0, 2, 1], [1, 0, 2], [1, 2, 0], [2, 0, 1], [2, 1, 0]]
    has_order = orders.any(place => {
      every link in 0..9 {
        ((links >> link) & 1) == 0 or place[link / 3] < place[link % 3]
      }
    })

    if has_order {
      expect rank(draft).articles.map(each_one => each_one.number).sorted() == ["0", "1", "2"]
    } else {
      expect rank(draft) fails CircularPrecedence { .. }
    }
  }
}

// From 7 to 12, so that the lowest isn't the first in alphabetical order.
type Number = Int where 7 <= it <= 12
data Link { from: Number, to: Number, is_exception: Bool }

fn targets(links: [Link], from: Int, is_exception: Bool) -> List<Int> {
  links
    .filter(link => link.from == from and link.is_exception == is_exception)
    .map(link => Int(link.to))
}

test "a draft is refused just when it has a circle, and the one that's named is real" (
  links: List<Link>,
) {
  clauses = [9, 12, 7, 10, 8, 11].map(number => Clause {
    number,
    overrides: targets(links, number, false),
    exception_to: targets(links, number, true),
  })

  draft = clauses.map(clause => Article {
    ..article("{clause.number}"),
    overrides: Set.of(clause.overrides.map(number => "{number}")),
    exception_to: Set.of(clause.exception_to.map(number => "{number}")),
  })

  _ = rank(draft) catch circle {
    numbers = circle.steps.map(each_one => each_one.number.to_int() else panic("it's a number"))
    expect numbers.min() == numbers[0] and Set.of(numbers).size == numbers.size
    for at, each_one in circle.steps {
      expect targets(links, numbers[at], each_one.is_exception)
        .has(numbers[(at + 1) % numbers.size])
    }

    return
  }

  expect not model.is_circular(clauses)
}

test "numbers are sorted as people count" {
  numbers = ["10", "annex", "4bis", "4.10", "2", "4.9", "4"]
  expect numbers.sorted_by(number => number_order(number)).join(" ") == "2 4 4.9 4.10 4bis 10 annex"
}
