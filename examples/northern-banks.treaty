# A draft fisheries treaty for the Northern Banks.

party: Norland, Estria, Sudmark
species: cod, haddock, herring, porbeagle
species group demersal: cod, haddock
zone: coastal, north-bank, deep
season: winter, spring, summer, autumn
gear: trawl, longline, handline

action: keep, land, sell, release
action sell implies land
action land implies keep
action release excludes keep

article 4: Landing obligation
  must land
  when species not herring

article 5: Small boats
  exception to 4
  when gear handline

article 7: Spawning closure
  must not keep
  when species cod and zone north-bank and season spring

article 8: Protected sharks
  must release
  when species porbeagle
  overrides 4

article 9: Traditional markets
  may sell
  when party Estria and zone coastal

proposal norland-1: The closure comes first
  amend 7
    must not keep
    when species cod and zone north-bank and season spring
    overrides 4

proposal sudmark-1: Exempt trawlers in spring
  amend 4
    must land
    when species not herring
    unless gear trawl and season spring

proposal estria-1: Markets for demersal fish, in any zone
  amend 9
    may sell
    when party Estria and species demersal
