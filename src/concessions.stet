// An article that gives way to a winner concedes the winner's own action, and so has no clash there
// with any article that requires or permits it. `Say.bears_on` in prospects.stet has to agree.
import ./actions { Actions, Rule }
import ./articles { Article }
import ./precedence { Standing, are_right, is_in_force, wins }
import ./regions { Region, Situation }

// Whether the article at `loser` gives way over the action that `rule` requires or permits.
pub spec fn concedes(
  actions: Actions,
  articles: [Article],
  loser: Int,
  rule: Rule?,
  situation: Situation,
) -> Bool {
  is_in_force(actions, articles, loser, situation) and any winner in 0..loser {
    wins(actions, articles, winner, loser, situation) and echoes(actions, rule, articles[winner])
  }
}

// Whether `rule` requires or permits the winner's own action, or a synonym of it.
pub fn echoes(actions: Actions, rule: Rule?, winner: Article) -> Bool {
  rule is some(asked)
    and asked.mode != :must_not
    and winner.rule is some(won)
    and actions.are_synonyms(asked.action, won.action)
}

// Where an article concedes a rule, by the article's position. Each is worked out when it's first
// needed, since most never are, and one may be needed for hundreds of articles with that rule.
pub type Concessions { known: Map<(Size, Rule?), Region> }

pub fn Concessions.new() -> Concessions { Concessions { known: Map() } }

pub spec fn Concessions.are_right(self, actions: Actions, articles: [Article]) -> Bool {
  every key, region in @known {
    every situation: Situation {
      region.has(situation) == concedes(actions, articles, key.0, key.1, situation)
    }
  }
}

pub fn Concessions.where_conceding(
  edit self,
  actions: Actions,
  articles: [Article],
  standings: [Standing],
  loser: Size,
  rule: Rule?,
) -> Region {
  proved require loser < standings.size == articles.size and are_right(actions, articles, standings)
  proved require @are_right(actions, articles)
  claim @are_right(actions, articles)
  claim every situation: Situation {
    result.has(situation) == concedes(actions, articles, loser, rule, situation)
  }

  if @known.get((loser, rule)) is some(region) { return region }
  region = find(actions, articles, standings, loser, rule)
  @known[(loser, rule)] = region
  region
}

fn find(
  actions: Actions,
  articles: [Article],
  standings: [Standing],
  loser: Size,
  rule: Rule?,
) -> Region {
  proved require loser < standings.size == articles.size and are_right(actions, articles, standings)
  claim every situation: Situation {
    result.has(situation) == concedes(actions, articles, loser, rule, situation)
  }

  standing = standings[loser]
  var upheld = copy standing.in_force
  for winner in 0..loser {
    invariant every situation: Situation {
      upheld.has(situation)
        == (standing.in_force.has(situation) and not any done in 0..winner {
          wins(actions, articles, done, loser, situation) and echoes(actions, rule, articles[done])
        })
    }

    if standing.giving_way.get(winner) is some(losing) and echoes(actions, rule, articles[winner]) {
      upheld = upheld.without(losing.intersection(standings[winner].in_force))
    }
  }

  standing.in_force.without(upheld)
}
