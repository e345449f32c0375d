party: Norland, Estria
species: cod, shark
zone: bank
season: spring
gear: trawl, line

action: keep, land
action land implies keep

article 4: Landing obligation
  must land

article 8: Protected sharks
  must not keep
  when species shark

proposal ban-first
  amend 8
    must not keep
    when species shark
    overrides 4

proposal small-boats
  add 5
    exception to 4
    when gear line
