const keep = 0
const land = 1
const sell = 2
const discard = 3

fn fishing() -> Actions { Actions(4, [(land, keep), (sell, land)], [(discard, keep)]) }

fn conflict(a: (Mode, Action), b: (Mode, Action)) -> Bool {
  fishing().conflict(Rule { mode: a.0, action: a.1 }, Rule { mode: b.0, action: b.1 })
}

test "a ban on keeping is a ban on landing and selling, but not the other way round" {
  expect conflict((each(:must, :may), each(keep, land, sell)), (:must_not, keep))
  expect not conflict((:must, keep), (:must_not, land))
  expect fishing().chain(sell, keep) == [sell, land, keep]
  expect fishing().chain(keep, keep) == [keep]
}

test "actions that exclude each other can both be allowed, unless one is required" {
  expect conflict((:must, discard), (each(:must, :may), sell))
  expect not conflict((:may, discard), (:may, sell))
  expect fishing().exclusion(sell, discard) == (keep, discard)
}

test "a duty gives way to a permission, unless any exclusion names the permitted action" {
  dump = 4
  actions =
    Actions(5, [(land, keep), (sell, land), (dump, discard)], [(discard, keep), (sell, dump)])

  leave = Rule { mode: :may, action: dump }
  expect actions.only_gives_way(Rule { mode: :must, action: land }, leave)
  expect not actions.only_gives_way(Rule { mode: :must, action: sell }, leave)
}

type Few = Size where it < 4

// A conduct is a set of actions, with one bit for each.
fn does(conduct: Int, action: Action) -> Bool { ((conduct >> action) & 1) == 1 }

test "two rules conflict just when no possible conduct suits both" (
  implies: List<(Few, Few)>,
  excludes: (Few, Few)?,
) {
  exclusions: List<(Action, Action)> = if excludes is some((a, b)) { [(a, b)] } else { [] }
  actions = Actions(4, implies.map(((a, b)) => (Action(a), Action(b))), exclusions)
  possible = List.filled_by(16, conduct => conduct).filter(conduct => {
    implies.all(((a, b)) => does(conduct, b) or not does(conduct, a))
      and exclusions.all(((a, b)) => not (does(conduct, a) and does(conduct, b)))
  })

  var rules = List<Rule>()
  for action in 0..4 {
    can_be_done = possible.any(conduct => does(conduct, action))
    expect (actions.exclusion(action, action) is none) == can_be_done
    if can_be_done { rules.append(Mode.all.map(mode => Rule { mode, action })) }
  }

  for a in rules {
    for b in rules {
      is_a_choice = a.mode == :may and b.mode == :may
      suits_both = possible.any(conduct => {
        [a, b].all(rule => does(conduct, rule.action) == (rule.mode != :must_not))
      })

      expect actions.conflict(a, b) == not (suits_both or is_a_choice)
    }
  }
}
