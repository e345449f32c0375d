// Examples of `check --party`.
import server/scenarios { CommandResult, run_command }
import /src/main { expect_run, refused, with_draft }
import /src/samples { fishery }

const three_parties = fishery("Norland, Estria, Sudmark") + "\nparty group coastal: Norland, Estria"

// Everyone has the clash between 4 and 8, Estria the one between 8 and 9, and Sudmark 4 and 11.
const fleets = """
  article 4: Landing obligation
    must land
  article 8: Sharks
    must not keep
    when species shark
  article 9: Markets
    may sell
    when party Estria and gear trawl
  article 11
    must release
    when party Sudmark and species cod and gear line

  """

const estria_4_and_8 = """
  Clash between 4 and 8: a party can't obey both
    Article 4 (Landing obligation): must land
    Article 8 (Sharks): must not keep
    Because: land implies keep
    Example: party Estria, species shark, zone bank, season spring, gear trawl
    Extent: 2 situations, within party Estria and species shark
  """

const estria_8_and_9 = """
  Clash between 8 and 9: one rules out what the other permits
    Article 8 (Sharks): must not keep
    Article 9 (Markets): may sell
    Because: sell implies land, land implies keep
    Example: party Estria, species shark, zone bank, season spring, gear trawl
    Extent: 1 situation, within party Estria and species shark and gear trawl
  """

test "a party is shown just its own clashes, in its own situations" with scenarios {
  stdout = """
    For party Estria

    {estria_4_and_8}

    {estria_8_and_9}

    2 unresolved clashes among 4 articles.

    """

  expected = CommandResult { exit_code: 1, stdout }
  expect_run("check draft --party Estria", fleets, expected, three_parties)
}

test "a party with no clash passes, though another has one" with scenarios {
  articles = """
    article 4: Landing obligation
      must land
    article 11
      must release
      when party Sudmark and species cod and gear line
    """

  stdout = "For party Norland\n\n0 unresolved clashes among 2 articles.\n"
  expect_run("check draft --party Norland", articles, CommandResult { stdout }, three_parties)
}

test "each proposal is shown with what it does to the party's clashes" with scenarios {
  proposals = """
    proposal ban-first
    amend 8
      must not keep
      when species shark
      overrides 4
    proposal lines
    add 5
      when gear line and species shark
      exception to 4
    proposal drop-11
    delete 11
    """

  stdout = """
    For party Estria

    {estria_4_and_8}
      Removed by: ban-first

    {estria_8_and_9}
      Removed by: no proposal

    Proposal ban-first
      Removes the clash between 4 and 8
      Would leave 1 unresolved clash

    Proposal lines
      Narrows the clash between 4 and 8
        Still in: 1 situation, within party Estria and species shark and gear trawl
        Example: party Estria, species shark, zone bank, season spring, gear trawl
      Would leave 2 unresolved clashes

    Proposal drop-11
      Changes no clash
      Would leave 2 unresolved clashes

    2 unresolved clashes among 4 articles.

    """

  expected = CommandResult { exit_code: 1, stdout }
  expect_run("check draft --party Estria", fleets + proposals, expected, three_parties)
}

test "a party's extent is the narrowest single condition that all of it meets" with scenarios {
  top = fishery("Norland, Estria", "cod, hake, shark", "z1, z2, z3, z4, z5, z6")
  articles = """
    article 4
      must land
    article 8
      must not keep
      when zone z1 and species shark
      or when zone z2 and species hake
      or when zone z3 and species shark
      or when zone z4 and species cod
      or when zone z5 and species hake
    proposal open-z4
    add 9
      when zone z4
      exception to 8
    """

  stdout = """
    For party Estria

    Clash between 4 and 8: a party can't obey both
      Article 4: must land
      Article 8: must not keep
      Because: land implies keep
      Example: party Estria, species cod, zone z4, season spring, gear trawl
      Extent: 10 situations, within party Estria and zone not z6
      Removed by: no proposal

    Proposal open-z4
      Narrows the clash between 4 and 8
        Still in: 8 situations, within party Estria and species not cod and zone not z4, z6
        Example: party Estria, species hake, zone z2, season spring, gear trawl
      Would leave 1 unresolved clash

    1 unresolved clash among 2 articles.

    """

  expect_run("check draft --party Estria", articles, CommandResult { exit_code: 1, stdout }, top)
}

test "a party is shown the clashes that a proposal hardens or causes for it" with scenarios {
  proposals = """
    proposal auction
    amend 9
      must sell
      when party Estria and gear trawl
    proposal swap
    amend 9
      must release
      when party Estria and species cod and gear trawl
    """

  stdout = """
    For party Estria

    {estria_4_and_8}
      Removed by: no proposal

    {estria_8_and_9}
      Removed by: swap (but it causes another)

    Proposal auction
      Hardens the clash between 8 and 9: a party can't obey both
      Would leave 2 unresolved clashes

    Proposal swap
      Removes the clash between 8 and 9
      Causes a new clash between 4 and 9: a party can't obey both
        Article 4 (Landing obligation): must land
        Article 9 (Markets): must release
        Because: land implies keep, keep excludes release
        Example: party Estria, species cod, zone bank, season spring, gear trawl
        Extent: 1 situation, within party Estria and species cod and gear trawl
      Would leave 2 unresolved clashes

    2 unresolved clashes among 4 articles.

    """

  expected = CommandResult { exit_code: 1, stdout }
  expect_run("check draft --party Estria", fleets + proposals, expected, three_parties)
}

test "a party's report builds on what's adopted" with scenarios {
  proposals = """
    proposal ban-first
    amend 8
      must not keep
      when species shark
      overrides 4
    proposal drop-11
    delete 11
    """

  stdout = """
    For party Sudmark

    As if adopted: ban-first

    Clash between 4 and 11: a party can't obey both
      Article 4 (Landing obligation): must land
      Article 11: must release
      Because: land implies keep, keep excludes release
      Example: party Sudmark, species cod, zone bank, season spring, gear line
      Extent: 1 situation, within party Sudmark and species cod and gear line
      Removed by: drop-11

    Proposal drop-11
      Removes the clash between 4 and 11
      Would leave 0 unresolved clashes

    1 unresolved clash among 4 articles.

    """

  command = "check draft --adopt ban-first --party Sudmark"
  expect_run(command, fleets + proposals, CommandResult { exit_code: 1, stdout }, three_parties)
}

test "a clash that's left to other parties is narrowed, and not removed" with scenarios {
  proposal = "proposal opt-out\nadd 5\nwhen party Estria\nexception to 4"
  stdout = """
    For party Estria

    {estria_4_and_8}
      Removed by: no proposal

    {estria_8_and_9}
      Removed by: no proposal

    Proposal opt-out
      Narrows the clash between 4 and 8
        Still in: 0 situations for this party, but some for others
      Would leave 1 unresolved clash

    2 unresolved clashes among 4 articles.

    """

  expected = CommandResult { exit_code: 1, stdout }
  expect_run("check draft --party Estria", fleets + proposal, expected, three_parties)
}

test "a party is shown what gets worse for others, but it isn't counted" with scenarios {
  proposals = """
    proposal shift
    amend 9
      may release
      when party Norland and species cod
    proposal auction
    delete 4
    amend 9
      must sell
      when party Estria and gear trawl
    proposal swap-fleets
    amend 9
      may sell
      when party Norland and gear trawl
    proposal optional
    amend 11
      may release
      when party Sudmark and species cod and gear line
    """

  stdout = """
    For party Sudmark

    {estria_4_and_8.replace("Estria", "Sudmark")}
      Removed by: auction (but it causes another)

    Clash between 4 and 11: a party can't obey both
      Article 4 (Landing obligation): must land
      Article 11: must release
      Because: land implies keep, keep excludes release
      Example: party Sudmark, species cod, zone bank, season spring, gear line
      Extent: 1 situation, within party Sudmark and species cod and gear line
      Removed by: auction (but it causes another)

    Proposal shift
      Causes a new clash between 4 and 9: one rules out what the other permits
        Article 4 (Landing obligation): must land
        Article 9 (Markets): may release
        Because: land implies keep, keep excludes release
        Example: party Norland, species cod, zone bank, season spring, gear trawl
        Extent: 2 situations, within party Norland and species cod
      Would leave 2 unresolved clashes

    Proposal auction
      Removes the clash between 4 and 8
      Removes the clash between 4 and 11
      Hardens the clash between 8 and 9: a party can't obey both
        Only for other parties
        Example: party Estria, species shark, zone bank, season spring, gear trawl
      Would leave 0 unresolved clashes

    Proposal swap-fleets
      Spreads the clash between 8 and 9
        Newly in: 1 situation, within party Norland and species shark and gear trawl
        Example: party Norland, species shark, zone bank, season spring, gear trawl
      Would leave 2 unresolved clashes

    Proposal optional
      Softens the clash between 4 and 11: one rules out what the other permits
      Would leave 2 unresolved clashes

    2 unresolved clashes among 4 articles.

    """

  expected = CommandResult { exit_code: 1, stdout }
  expect_run("check draft --party Sudmark", fleets + proposals, expected, three_parties)
}

test "a clash that moves from one party to another is shown to both" with scenarios {
  proposal = "proposal swap-fleets\namend 9\nmay sell\nwhen party Norland and gear trawl"
  spreads = """
      Spreads the clash between 8 and 9
        Newly in: 1 situation, within party Norland and species shark and gear trawl
        Example: party Norland, species shark, zone bank, season spring, gear trawl
    """

  narrows = """
      Narrows the clash between 8 and 9
        Still in: 0 situations for this party, but some for others
    """

  (party, expected) = each(
    ("Estria", "{narrows}\n{spreads}\n  Would leave 1 unresolved clash"),
    ("Norland", "{spreads}\n  Would leave 2 unresolved clashes"),
  )

  text = "{three_parties}\n{fleets}{proposal}"
  with_draft(text, () => {
    report = run_command("check draft --party {party}").stdout
    expect report.split_text("\n\n").has("Proposal swap-fleets\n{expected}")
  })
}

test "a clash that's hardened only for other parties is marked so, with an example" with scenarios {
  top = fishery("Norland, Estria")
  articles = """
    article 8
      must not keep
      when species shark
    article 9
      may sell
      when party Estria
    article 10
      may land
      when gear line
    proposal auction
    amend 9
      must sell
      when party Estria and gear line
    proposal land-all
    amend 10
      must land
      when gear line
    proposal estria-lands
    amend 10
      must land
      when party Estria and gear line
    """

  stdout = """
    For party Norland

    Clash between 8 and 10: one rules out what the other permits
      Article 8: must not keep
      Article 10: may land
      Because: land implies keep
      Example: party Norland, species shark, zone bank, season spring, gear line
      Extent: 1 situation, within party Norland and species shark and gear line
      Removed by: no proposal

    Proposal auction
      Hardens the clash between 8 and 9: a party can't obey both
        Only for other parties
        Example: party Estria, species shark, zone bank, season spring, gear line
      Would leave 1 unresolved clash

    Proposal land-all
      Hardens the clash between 8 and 10: a party can't obey both
      Would leave 1 unresolved clash

    Proposal estria-lands
      Hardens the clash between 8 and 10: a party can't obey both
        Only for other parties
        Example: party Estria, species shark, zone bank, season spring, gear line
      Narrows the clash between 8 and 10
        Still in: 0 situations for this party, but some for others
      Would leave 0 unresolved clashes

    1 unresolved clash among 3 articles.

    """

  expect_run("check draft --party Norland", articles, CommandResult { exit_code: 1, stdout }, top)
}

test "a group or an unknown name isn't a party" with scenarios {
  name = each("coastal", "Westria", "estria", "cod")
  expected = refused("draft: `{name}` isn't a single declared party")
  expect_run("check draft --party {name}", fleets, expected, three_parties)
}

test "check takes only one party, and settle takes none" with scenarios {
  command = each("check draft --party Estria", "check draft --party Norland", "settle draft")
  with_draft("{three_parties}\n{fleets}", () => {
    run = run_command("{command} --party Estria")
    expect run.exit_code == 2 and run.stdout == "" and run.stderr.contains("--party")
  })
}

test "a circle is an error for a party that its articles don't cover" with scenarios {
  when = "when party Sudmark"
  expect_run(
    "check draft --party Estria",
    "article 1\nmust land\n{when}\noverrides 2\narticle 2\nmust not keep\n{when}\noverrides 1",
    refused("draft: circular precedence: 1 overrides 2, 2 overrides 1"),
    three_parties,
  )
}
