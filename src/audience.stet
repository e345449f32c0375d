// Whom a report is for, and what it tells them.
import ./clashes { Clash, Severity }
import ./proposals { Comparison, Effect }
import ./regions { Dimension, Region, Situation }

// A party is given by its position among the declared ones.
pub type Audience = everyone | party(Size)

pub spec fn Audience.has(self, situation: Situation) -> Bool {
  if self is :party(party) { situation.values[Int(Dimension.party)] == party } else { true }
}

fn Audience.part_of(self, region: Region) -> Region {
  match self {
    :everyone => region
    :party(party) => region.confined(Dimension.party, party)
  }
}

fn Audience.is_affected(self, situations: Region) -> Bool {
  self == :everyone or not @part_of(situations).is_empty()
}

// The positions of the clashes that the audience has.
pub fn Audience.listed(self, found: [Clash]) -> List<Size> {
  var positions = List<Size>()
  for at, clash in found {
    if @is_affected(clash.situations) { positions.push(at) }
  }

  positions
}

// The audience's part of a clash, or all of it if only others have it.
pub fn Audience.shown(self, clash: Clash) -> Clash {
  if self == :everyone { return clash }
  situations = @part_of(clash.situations)
  example = situations.first() else return clash
  Clash { ..clash, situations, example }
}

// What a report says that a proposal does to one clash.
pub data Remarks {
  is_removed: Bool = false,
  new_severity: Severity? = none,
  still_in: Region? = none,  // it's empty if the clash is only left to others
  newly_in: Region? = none,
}

pub fn Remarks.is_empty(self) -> Bool {
  not @is_removed and @new_severity is none and @still_in is none and @newly_in is none
}

// A party hears of what gets better for itself, and of what gets worse for anyone. A clash is only
// called removed if it's gone for everyone.
pub fn Audience.remarks(self, before: Region, effect: Effect) -> Remarks {
  :remains(new_severity, reach) = effect else return Remarks { is_removed: @is_affected(before) }
  after = reach.situations(before)
  var remarks = Remarks {}
  if new_severity is some(severity) and (severity == :hard or @is_affected(after)) {
    remarks.new_severity = severity
  }

  if reach is :same { return remarks }
  if reach is :spread(added, _) {
    if @is_affected(added) { return Remarks { ..remarks, newly_in: @part_of(added) } }
    remarks.newly_in = added
  }

  if self == :everyone or @is_affected(before.without(after)) { remarks.still_in = @part_of(after) }
  remarks
}

// How many clashes the audience would have. `before` has everyone's, as they were compared.
pub fn Audience.count_left(self, before: [Clash], comparison: Comparison) -> Int {
  var count = @listed(comparison.new_clashes).size
  for at, effect in comparison.effects {
    if effect is :remains(_, reach) and @is_affected(reach.situations(before[at].situations)) {
      count += 1
    }
  }

  count
}
