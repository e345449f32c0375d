// Actions, how they bear on each other, when two rules about them conflict, and what the loser
// keeps.
import graph

// A position in the treaty's list of actions.
pub type Action = Size

pub table Mode | words: Str {
  must         | "must"
  may          | "may"
  must_not     | "must not"
}

pub data Rule { mode: Mode, action: Action }

pub type Actions {
  pub readonly count: Size,
  pub readonly implies: List<(Action, Action)>,     // as declared
  pub readonly exclusions: List<(Action, Action)>,  // each one both ways round
  implications: graph.Graph,
  involvements: Set<(Action, Action)>,  // where the implications lead, in any number of steps
}
  claim every pair in @exclusions { @exclusions.has((pair.1, pair.0)) }
  claim every pair in @implies { pair.0 < @count and pair.1 < @count }
  claim are_involvements(@involvements, @implies, @count)

// One way for a party to act: all the actions that it does.
pub spec data Conduct { done: List<Int> }

pub spec fn Conduct.has(self, action: Int) -> Bool { @done.has(action) }

// Whether it has all that its actions imply.
pub spec fn Conduct.is_closed(self, implies: [(Action, Action)]) -> Bool {
  every pair in implies {
    if @has(pair.0) { @has(pair.1) }
  }
}

// Whether `found` is right for the first `count` actions. It follows every implication, and only
// pairs two actions if no conduct has the first without the second.
spec fn are_involvements(
  found: Set<(Action, Action)>,
  implies: [(Action, Action)],
  count: Size,
) -> Bool {
  (every action in 0..count { found.has((action, action)) })
    and (every known in found {
      every pair in implies {
        if known.1 == pair.0 { found.has((known.0, pair.1)) }
      }
    })
    and every conduct: Conduct {
      if conduct.is_closed(implies) {
        every known in found {
          if conduct.has(known.0) { conduct.has(known.1) }
        }
      }
    }
}

// Actions may imply each other in a circle, which makes them synonyms.
pub fn Actions.new(
  count: Size,
  implies: [(Action, Action)],
  excludes: [(Action, Action)],
) -> Actions {
  claim result.count == count and result.implies == implies
  claim every a: Action {
    every b: Action {
      result.exclusions.has((a, b)) == (excludes.has((a, b)) or excludes.has((b, a)))
    }
  }

  implications = graph.Graph.from_edges(count, implies.map(((a, b)) => (Int(a), Int(b))))
    else panic("an implication links declared actions")

  var involvements = Set<(Action, Action)>()
  for action in 0..count {
    invariant are_involvements(involvements, implies, action)

    add_involvements(edit involvements, action, implied_by(action, implications, implies))
  }

  exclusions = excludes + excludes.map(((a, b)) => (b, a))
  Actions { count, implies, exclusions, implications, involvements }
}

// The action itself, and all that a chain of implications leads to.
fn implied_by(action: Action, implications: graph.Graph, implies: [(Action, Action)]) -> List<u32> {
  require action < implications.node_count
  proved require every pair in implies {
    pair.1 < implications.node_count and implications.has_edge(pair.0, u32.wrap(pair.1))
  }

  proved require every from: Action {
    every to: u32 {
      if implications.has_edge(from, to) { implies.has((from, Action(to))) }
    }
  }

  claim any found in result { Int(found) == action }
  claim every found in result {
    every pair in implies {
      if Int(found) == pair.0 {
        any next in result { Int(next) == pair.1 }
      }
    }
  }

  claim every conduct: Conduct {
    if conduct.is_closed(implies) and conduct.has(action) {
      every found in result { conduct.has(Int(found)) }
    }
  }

  implications.reachable([action])
}

fn add_involvements(edit involvements: Set<(Action, Action)>, action: Action, implied: [u32]) {
  claim every pair: (Action, Action) {
    involvements.has(pair)
      == ((old involvements).has(pair)
        or (pair.0 == action and any other in implied { Int(other) == pair.1 }))
  }

  for other in implied { involvements.add((action, other)) }
}

// Whether doing `action` means doing `other`. Every action involves itself.
pub fn Actions.involves(self, action: Action, other: Action) -> Bool {
  @involvements.has((action, other))
}

pub fn Actions.are_synonyms(self, a: Action, b: Action) -> Bool {
  @involves(a, b) and @involves(b, a)
}

// Two actions that exclude each other, of which `a` involves the first and `b` the second.
pub fn Actions.exclusion(self, a: Action, b: Action) -> (Action, Action)? {
  @exclusions.first_where(((left, right)) => @involves(a, left) and @involves(b, right))
}

// The shortest chain of implications from `action` to one that it involves, with both ends.
pub fn Actions.chain(self, action: Action, involved: Action) -> List<Int> {
  if action == involved { return [action] }
  @implications.shortest_path(action, step => step == involved)
    else panic("the first action involves the second")
}

// Whether a party that's bound by both rules has to break one, or can't use a permission.
pub fn Actions.conflict(self, a: Rule, b: Rule) -> Bool {
  match (a.mode, b.mode) {
    (:must_not, :must_not) | (:may, :may) => false
    (_, :must_not) => @involves(a.action, b.action)
    (:must_not, _) => @involves(b.action, a.action)
    else => @exclusion(a.action, b.action) is not none
  }
}

// Whether a party could do just these actions.
pub spec fn Actions.is_possible(self, conduct: Conduct) -> Bool {
  conduct.is_closed(@implies)
    and every pair in @exclusions { not (conduct.has(pair.0) and conduct.has(pair.1)) }
}

// Whether the conduct obeys the rule, or uses it if it's a permission.
pub spec fn Rule.suits(self, conduct: Conduct) -> Bool {
  conduct.has(@action) == (@mode != :must_not)
}

// Nobody breaks a permission by not using it.
pub spec fn Rule.allows(self, conduct: Conduct) -> Bool { @mode == :may or @suits(conduct) }

// Whether the action is declared, and doesn't involve two that exclude each other.
pub spec fn Actions.can_be_done(self, action: Action) -> Bool {
  action < @count and every pair in @exclusions {
    not (@involves(action, pair.0) and @involves(action, pair.1))
  }
}

// The conduct of a party that does `a` and `b`, and no more than those involve.
spec fn Actions.least_conduct(self, a: Action, b: Action) -> Conduct {
  opaque

  claim every other: Action {
    result.has(other) == (other < @count and (@involves(a, other) or @involves(b, other)))
  }

  done = range_list(0, @count)
    .filter(other => @involvements.has((a, other)) or @involvements.has((b, other)))
  Conduct { done }
}

// One action involves another just when nobody can do the first without the second.
pub proof fn involvement_is_exact(actions: Actions, action: Action, other: Action) {
  require action < actions.count
  claim actions.involves(action, other) == every conduct: Conduct {
    if conduct.is_closed(actions.implies) and conduct.has(action) { conduct.has(other) }
  }

  spec least = actions.least_conduct(action, action)
  prove least.is_closed(actions.implies) and least.has(action)
  prove if least.has(other) { actions.involves(action, other) }
}

// Whatever a party does, it can't follow two rules that are said to conflict.
pub proof fn conflict_is_real(actions: Actions, a: Rule, b: Rule, conduct: Conduct) {
  require actions.conflict(a, b) and actions.is_possible(conduct)
  claim not (a.suits(conduct) and b.suits(conduct))
  claim a.mode != :may or b.mode != :may
}

// It can follow any other two, unless both are permissions, which it may choose between.
pub proof fn no_conflict_is_missed(actions: Actions, a: Rule, b: Rule) {
  require actions.can_be_done(a.action) and actions.can_be_done(b.action)
  require not actions.conflict(a, b) and (a.mode != :may or b.mode != :may)
  claim any conduct: Conduct {
    actions.is_possible(conduct) and a.suits(conduct) and b.suits(conduct)
  }

  // Doing nothing suits two bans. Otherwise the party does the least that the rules ask for.
  if a.mode != :must_not or b.mode != :must_not {
    first = if a.mode == :must_not { b.action } else { a.action }
    second = if b.mode == :must_not { a.action } else { b.action }
    least = actions.least_conduct(first, second)
    prove least.is_closed(actions.implies)
  }
}

// Of two rules that conflict, whether the winner is only about one particular way of going against
// the loser. If so, the loser gives way to it, and isn't set aside.
pub fn Actions.only_gives_way(self, loser: Rule, winner: Rule) -> Bool {
  match (loser.mode, winner.mode) {
    (:must_not, _) => not @are_synonyms(winner.action, loser.action)
    (:must, :may) => not @exclusions.any(((left, right)) => {
      @are_synonyms(winner.action, left) and @involves(loser.action, right)
    })
    else => false
  }
}
