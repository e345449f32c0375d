// Whom a report is for, and what it tells them.
import ./clashes { Clash }
import ./regions { Dimension, Region, Situation }

// A party is given by its position among the declared ones.
pub type Audience = everyone | party(Size)

pub spec fn Audience.has(self, situation: Situation) -> Bool {
  if self is :party(party) { situation.values[Int(Dimension.party)] == party } else { true }
}

fn Audience.part_of(self, region: Region) -> Region {
  match self {
    :everyone => region
    :party(party) => region.confined(Dimension.party, party)
  }
}

fn Audience.is_affected(self, situations: Region) -> Bool {
  self == :everyone or not @part_of(situations).is_empty()
}

// The positions of the clashes that the audience has.
pub fn Audience.listed(self, found: [Clash]) -> List<Size> {
  var positions = List<Size>()
  for at, clash in found {
    if @is_affected(clash.situations) { positions.push(at) }
  }

  positions
}

// The audience's part of a clash, or all of it if only others have it.
pub fn Audience.shown(self, clash: Clash) -> Clash {
  if self == :everyone { return clash }
  situations = @part_of(clash.situations)
  example = situations.first() else return clash
  Clash { ..clash, situations, example }
}
