// Whom a report is for, and what it tells them.
import ./actions { Actions }
import ./articles { Article }
import ./clashes { Clash, Severity, are_the_clashes, is_clash, is_clash_between }
import ./proposals { Comparison, Effect, is_reach }
import ./regions { Dimension, Region, Situation }

// A party is given by its position among the declared ones.
pub type Audience = everyone | party(Size)

pub spec fn Audience.has(self, situation: Situation) -> Bool {
  if self is :party(party) { situation.values[Int(Dimension.party)] == party } else { true }
}

spec fn Audience.has_any(self, region: Region) -> Bool {
  any situation: Situation { @has(situation) and region.has(situation) }
}

fn Audience.part_of(self, region: Region) -> Region {
  claim every situation: Situation {
    result.has(situation) == (@has(situation) and region.has(situation))
  }

  match self {
    :everyone => region
    :party(party) => region.confined(Dimension.party, party)
  }
}

// For everyone it doesn't look, since a clash always has a situation.
fn Audience.is_affected(self, situations: Region) -> Bool {
  claim result == (self == :everyone or @has_any(situations))

  self == :everyone or not @part_of(situations).is_empty()
}

// The positions of the clashes that the audience has.
pub fn Audience.listed(self, found: [Clash]) -> List<Size> {
  claim every at in result { at < found.size }
  claim every at, clash in found {
    result.has(at) == (self == :everyone or @has_any(clash.situations))
  }

  // They keep their order, and none is listed twice.
  claim every later in 0..result.size {
    every earlier in 0..later { result[earlier] < result[later] }
  }

  var positions = List<Size>()
  for at, clash in found {
    if @is_affected(clash.situations) { positions.push(at) }
  }

  positions
}

// The audience's part of a clash, or all of it if only others have it.
pub fn Audience.shown(self, clash: Clash) -> Clash {
  claim result.first == clash.first and result.second == clash.second
  claim if clash.situations.has(clash.example) { result.situations.has(result.example) }
  claim every situation: Situation {
    result.situations.has(situation)
      == (clash.situations.has(situation) and (@has(situation) or not @has_any(clash.situations)))
  }

  if self == :everyone { return clash }
  situations = @part_of(clash.situations)
  example = situations.first() else return clash
  Clash { ..clash, situations, example }
}

// Two articles are listed just if they clash in one of the audience's situations.
pub proof fn lists_just_its_own(
  audience: Audience,
  actions: Actions,
  articles: [Article],
  found: List<Clash>,
  one: Text,
  other: Text,
) {
  require are_the_clashes(actions, articles, found) and found.size <= Size.max_items()
  claim if audience.listed(found) returns listed {
    (any at in listed { found[at].is_between(one, other) }) == any situation: Situation {
      audience.has(situation) and is_clash_between(actions, articles, one, other, situation)
    }
  }
}

// So the list is empty just if the audience has no clash.
pub proof fn lists_any_of_its_own(
  audience: Audience,
  actions: Actions,
  articles: [Article],
  found: List<Clash>,
) {
  require are_the_clashes(actions, articles, found) and found.size <= Size.max_items()
  claim if audience.listed(found) returns listed {
    (listed.size > 0) == any a: Int {
      any b: Int {
        any situation: Situation {
          audience.has(situation) and is_clash(actions, articles, a, b, situation)
        }
      }
    }
  }

  if audience.listed(found) returns listed and listed.size > 0 {
    clash = found[listed[0]]
    prove listed.has(listed[0]) and audience.has_any(clash.situations)
  }
}

// A listed clash is shown with just the audience's situations in which its articles clash, and its
// example is one of those.
pub proof fn shows_just_its_own(
  audience: Audience,
  actions: Actions,
  articles: [Article],
  found: List<Clash>,
  at: Size,
) {
  require are_the_clashes(actions, articles, found) and found.size <= Size.max_items()
  claim if audience.listed(found) returns listed
      and listed.has(at)
      and audience.shown(found[at]) returns clash {
    clash.situations.has(clash.example) and every situation: Situation {
      clash.situations.has(situation)
        == (audience.has(situation)
          and is_clash_between(
            actions, articles, clash.first.number, clash.second.number, situation,
          ))
    }
  }
}

// What a report says that a proposal does to one clash.
pub data Remarks {
  is_removed: Bool = false,
  new_severity: Severity? = none,
  // an example, if it hardens and the audience wouldn't have it
  only_for_others: Situation? = none,
  still_in: Region? = none,  // it's empty if the clash is only left to others
  newly_in: Region? = none,
}

pub fn Remarks.is_empty(self) -> Bool {
  not @is_removed and @new_severity is none and @still_in is none and @newly_in is none
}

// A new heading is only left unmentioned if it's softer, and the audience wouldn't have the clash.
spec fn is_true_severity(
  told: Severity?,
  audience: Audience,
  actual: Severity?,
  after: Region,
) -> Bool {
  told
    == if actual == :soft and audience != :everyone and not audience.has_any(after) {
      none
    } else {
      actual
    }
}

// A hardened clash is put down to others just if the party wouldn't have it, and they really would.
spec fn is_true_of_others(
  example: Situation?,
  audience: Audience,
  actual: Severity?,
  after: Region,
) -> Bool {
  (example is not none)
      == (actual == :hard and Audience.everyone.has_any(after) and not audience.has_any(after))
    and if example is some(situation) { after.has(situation) }
}

// Whether the audience has a situation in one region that isn't in the other.
spec fn Audience.has_more_in(self, one: Region, than: Region) -> Bool {
  any situation: Situation {
    @has(situation) and one.has(situation) and not than.has(situation)
  }
}

// A clash narrows just if the audience loses a situation and gains none. It's told all that's left.
spec fn is_true_narrowing(
  still_in: Region?,
  audience: Audience,
  before: Region,
  after: Region,
) -> Bool {
  (still_in is not none)
      == (audience.has_more_in(before, than: after)
        and not audience.has_more_in(after, than: before))
    and every situation: Situation {
      if still_in is some(left) {
        left.has(situation) == (audience.has(situation) and after.has(situation))
      }
    }
}

// No spread is hidden. The audience is told its own new situations, or else those of the others.
spec fn is_true_spread(
  newly_in: Region?,
  audience: Audience,
  before: Region,
  after: Region,
) -> Bool {
  (newly_in is not none) == Audience.everyone.has_more_in(after, than: before)
    and every situation: Situation {
      if newly_in is some(added) {
        added.has(situation)
          == (after.has(situation)
            and not before.has(situation)
            and (audience.has(situation) or not audience.has_more_in(after, than: before)))
      }
    }
}

// A party hears of what gets better for itself, and of what gets worse for anyone. A clash is only
// called removed if it's gone for everyone.
pub fn Audience.remarks(self, before: Region, effect: Effect) -> Remarks {
  claim result.is_removed == (effect is :removed and (self == :everyone or @has_any(before)))
  claim if effect is :removed {
    result.new_severity is none
      and result.only_for_others is none
      and result.still_in is none
      and result.newly_in is none
  }

  // Whoever reads it, no hardening is hidden.
  claim if effect is :remains(some(:hard), _) { result.new_severity == :hard }

  claim every after: Region {
    if effect is :remains(new_severity, reach) and is_reach(reach, before, after) {
      is_true_severity(result.new_severity, self, new_severity, after)
        and is_true_of_others(result.only_for_others, self, new_severity, after)
        and is_true_narrowing(result.still_in, self, before, after)
        and is_true_spread(result.newly_in, self, before, after)
    }
  }

  :remains(new_severity, reach) = effect else return Remarks { is_removed: @is_affected(before) }
  after = reach.situations(before)
  var remarks = Remarks {}
  if new_severity is some(severity) and (severity == :hard or @is_affected(after)) {
    remarks.new_severity = severity
  }

  if new_severity == :hard and not @is_affected(after) { remarks.only_for_others = after.first() }
  if reach is :same { return remarks }
  if reach is :spread(added, _) {
    if @is_affected(added) { return Remarks { ..remarks, newly_in: @part_of(added) } }
    remarks.newly_in = added
  }

  if self == :everyone or @is_affected(before.without(after)) { remarks.still_in = @part_of(after) }
  remarks
}

// How many clashes the audience would have. `before` has everyone's, as they were compared.
pub fn Audience.count_left(self, before: [Clash], comparison: Comparison) -> Int {
  var count = @listed(comparison.new_clashes).size
  for at, effect in comparison.effects {
    if effect is :remains(_, reach) and @is_affected(reach.situations(before[at].situations)) {
      count += 1
    }
  }

  count
}
