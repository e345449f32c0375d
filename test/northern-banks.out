Clash between 4 and 7: a party can't obey both
  Article 4 (Landing obligation): must land
  Article 7 (Spawning closure): must not keep
  Because: land implies keep
  Example: party Norland, species cod, zone north-bank, season spring, gear trawl
  Extent: 6 situations, within species cod and zone north-bank and season spring and gear not handline
  Removed by: norland-1

Clash between 8 and 9: one rules out what the other permits
  Article 8 (Protected sharks): must release
  Article 9 (Traditional markets): may sell
  Because: sell implies land, land implies keep, release excludes keep
  Example: party Estria, species porbeagle, zone coastal, season winter, gear trawl
  Extent: 12 situations, within party Estria and species porbeagle and zone coastal
  Removed by: estria-1 (but it causes another)

Proposal norland-1 (The closure comes first)
  Removes the clash between 4 and 7
  Would leave 1 unresolved clash

Proposal sudmark-1 (Exempt trawlers in spring)
  Narrows the clash between 4 and 7
    Still in: 3 situations, within species cod and zone north-bank and season spring and gear longline
    Example: party Norland, species cod, zone north-bank, season spring, gear longline
  Would leave 2 unresolved clashes

Proposal estria-1 (Markets for demersal fish, in any zone)
  Removes the clash between 8 and 9
  Causes a new clash between 7 and 9: one rules out what the other permits
    Article 7 (Spawning closure): must not keep
    Article 9 (Traditional markets): may sell
    Because: sell implies land, land implies keep
    Example: party Estria, species cod, zone north-bank, season spring, gear trawl
    Extent: 3 situations, within party Estria and species cod and zone north-bank and season spring
  Would leave 2 unresolved clashes

2 unresolved clashes among 5 articles.
