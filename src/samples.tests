// Small drafts for tests. Most have four zones, and one value of each other dimension.
import bitset { BitSet }
import ./actions { Actions, Mode, Rule }
import ./articles { Article }
import ./regions { Dimension, Region }
import ./talks { Talks }
import ./treaty { Treaty }

pub fn one_action() -> Actions { Actions(1, [], []) }

pub fn in_zones(zones: [Size]) -> Region {
  var values = [BitSet.of([0]); regions.dimension_count]
  values[Int(Dimension.zone)] = BitSet.of(zones)
  Region.of(values, :species_last)
}

pub fn zones_of(region: Region) -> List<Size> { region.values_of(:zone).list() }

pub fn article(
  number: Str,
  mode: Mode? = none,
  zones: [Size] = [0, 1, 2, 3],
  overrides: [Str] = [],
  exception_to: [Str] = [],
) -> Article {
  Article {
    number,
    rule: mode.map(given => Rule { mode: given, action: 0 }),
    scope: in_zones(zones),
    overrides: Set.of(overrides.map(target => copy target)),
    exception_to: Set.of(exception_to.map(target => copy target)),
  }
}

pub fn talks_of(treaty: Treaty) -> Talks {
  Talks { draft: treaty.draft, proposals: treaty.proposals }
}

// The top of a treaty file with the same zones.
pub const declarations = """
  party: Norland
  species: cod
  zone: north, east, south, west
  season: spring
  gear: trawl
  action: keep, land, discard
  action land implies keep
  action discard excludes keep
  """

// The top of a treaty file in which landing and sampling are two ways of keeping a catch.
pub fn fishery(parties: Str = "Norland", species: Str = "cod, shark", zones: Str = "bank") -> Text {
  """
    party: {parties}
    species: {species}
    zone: {zones}
    season: spring
    gear: trawl, line
    action: keep, land, sell, sample, release
    action sell implies land
    action land implies keep
    action sample implies keep
    action release excludes keep
    """
}

// The treaty that the comments in prospects.stet and topics.stet use.
pub const worked_example = """
  {declarations}
  article 1
    must land
  article 2
    must not keep
    when zone north
  article 3
    exception to 1
    when zone north
  article 4
    must not keep
    when zone east
  proposal ban-first
    amend 2
      must not keep
      when zone north
      overrides 1
  proposal repeal
    delete 3
  proposal open-east
    delete 4
  """

// Articles for `fishery`, with a chain of needs from ban-first through markets to quota.
pub const linked = """
  article 4
    must land
  article 8
    must not keep
    when species shark
  article 9
    may sell
    when species cod
  proposal quota
  add 13
    may sample
    when species cod
  proposal ban-first
    needs markets
  amend 8
    must not keep
    when species shark
    overrides 4
  proposal markets
    needs quota
  amend 9
    may sell
  """

// Two articles for `fishery`, which clash over sharks.
pub const duty_and_ban = """
  article 4
    must land
  article 8
    must not keep
    when species shark

  """
