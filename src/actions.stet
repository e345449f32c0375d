// Actions, how they bear on each other, when two rules about them conflict, and what the loser
// keeps.
import graph

// A position in the treaty's list of actions.
pub type Action = Size

pub table Mode | words: Str {
  must         | "must"
  may          | "may"
  must_not     | "must not"
}

pub data Rule { mode: Mode, action: Action }

pub type Actions {
  implications: graph.Graph,
  involvements: Set<(Action, Action)>,  // where the implications lead, in any number of steps
  pub readonly exclusions: List<(Action, Action)>,  // each one both ways round
}

// Actions may imply each other in a circle, which makes them synonyms.
pub fn Actions.new(
  count: Size,
  implies: [(Action, Action)],
  excludes: [(Action, Action)],
) -> Actions {
  implications = graph.Graph.from_edges(count, implies.map(((a, b)) => (Int(a), Int(b))))
    else panic("an implication links declared actions")

  var involvements = Set<(Action, Action)>()
  for action in 0..count {
    for implied in implications.reachable([action]) { involvements.add((action, implied)) }
  }

  Actions { implications, involvements, exclusions: excludes + excludes.map(((a, b)) => (b, a)) }
}

// Whether doing `action` means doing `other`. Every action involves itself.
pub fn Actions.involves(self, action: Action, other: Action) -> Bool {
  @involvements.has((action, other))
}

fn Actions.are_synonyms(self, a: Action, b: Action) -> Bool { @involves(a, b) and @involves(b, a) }

// Two actions that exclude each other, of which `a` involves the first and `b` the second.
pub fn Actions.exclusion(self, a: Action, b: Action) -> (Action, Action)? {
  @exclusions.first_where(((left, right)) => @involves(a, left) and @involves(b, right))
}

// The shortest chain of implications from `action` to one that it involves, with both ends.
pub fn Actions.chain(self, action: Action, involved: Action) -> List<Int> {
  if action == involved { return [action] }
  @implications.shortest_path(action, step => step == involved)
    else panic("the first action involves the second")
}

// Whether a party that's bound by both rules has to break one, or can't use a permission.
pub fn Actions.conflict(self, a: Rule, b: Rule) -> Bool {
  match (a.mode, b.mode) {
    (:must_not, :must_not) | (:may, :may) => false
    (_, :must_not) => @involves(a.action, b.action)
    (:must_not, _) => @involves(b.action, a.action)
    else => @exclusion(a.action, b.action) is not none
  }
}

// Of two rules that conflict, whether the winner is only about one particular way of going against
// the loser. If so, the loser gives way to it, and isn't set aside.
pub fn Actions.only_gives_way(self, loser: Rule, winner: Rule) -> Bool {
  match (loser.mode, winner.mode) {
    (:must_not, _) => not @are_synonyms(winner.action, loser.action)
    (:must, :may) => not @exclusions.any(((left, right)) => {
      @are_synonyms(winner.action, left) and @involves(loser.action, right)
    })
    else => false
  }
}
