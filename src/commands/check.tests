// Examples of `check` on a draft with no proposals.
import server/scenarios { CommandResult }
import /src/main { expect_run, refused }
import /src/samples { fishery }

const clashing = """
  article 1: Landing obligation
    must land
  article 2: Closed areas
    must not keep
    when zone not north
  article 3
    may discard
    when zone west
  """

test "each clash is shown with its reason and a situation" with scenarios {
  stdout = """
    Clash between 1 and 2: a party can't obey both
      Article 1 (Landing obligation): must land
      Article 2 (Closed areas): must not keep
      Because: land implies keep
      Example: party Norland, species cod, zone east, season spring, gear trawl
      Extent: 3 situations, within zone not north

    Clash between 1 and 3: one rules out what the other permits
      Article 1 (Landing obligation): must land
      Article 3: may discard
      Because: land implies keep, keep excludes discard
      Example: party Norland, species cod, zone west, season spring, gear trawl
      Extent: 1 situation, within zone west

    2 unresolved clashes among 3 articles.

    """

  expect_run("check draft", clashing, CommandResult { exit_code: 1, stdout })
}

test "clashes are listed by number, and a scope may have groups and several conditions"
    with scenarios {
  top = fishery(species: "cod, hake, herring, shark", zones: "coast, bank, deep")
    + "\nspecies group demersal: cod, hake"

  articles = """
    article 10
      must release
      when species shark
    article 4bis
      may release
      when species hake
    article 4.10
      must land
      when species demersal
      or when species shark and zone not deep
      unless species hake and gear line
      unless zone coast and gear line
    article 4.9
      must not keep
      when zone bank
    """

  stdout = """
    Clash between 4.9 and 4.10: a party can't obey both
      Article 4.9: must not keep
      Article 4.10: must land
      Because: land implies keep
      Example: party Norland, species cod, zone bank, season spring, gear trawl
      Extent: 5 situations, within species not herring and zone bank

    Clash between 4.10 and 4bis: one rules out what the other permits
      Article 4.10: must land
      Article 4bis: may release
      Because: land implies keep, keep excludes release
      Example: party Norland, species hake, zone coast, season spring, gear trawl
      Extent: 3 situations, within species hake and gear trawl

    Clash between 4.10 and 10: a party can't obey both
      Article 4.10: must land
      Article 10: must release
      Because: land implies keep, keep excludes release
      Example: party Norland, species shark, zone coast, season spring, gear trawl
      Extent: 3 situations, within species shark and zone not deep

    3 unresolved clashes among 4 articles.

    """

  expect_run("check draft", articles, CommandResult { exit_code: 1, stdout }, top)
}

test "a draft whose clashes are settled passes" with scenarios {
  settled = "article 1\nmust land\narticle 2\nmust not keep\noverrides 1"
  expect_run("check draft", settled, CommandResult {
    stdout: "0 unresolved clashes among 2 articles.\n",
  })
}

test "a chain of overrides is broken just where its middle article is displaced" with scenarios {
  articles = """
    article 1
      must keep
      overrides 2
    article 2
      may sample
      overrides 3
    article 3
      must not keep
    article 4
      when gear line
      exception to 2
    article 5
      when species shark
      exception to 4
    """

  stdout = """
    Clash between 1 and 3: a party can't obey both
      Article 1: must keep
      Article 3: must not keep
      Example: party Norland, species cod, zone bank, season spring, gear line
      Extent: 1 situation, within species cod and gear line

    1 unresolved clash among 5 articles.

    """

  expect_run("check draft", articles, CommandResult { exit_code: 1, stdout }, fishery())
}

test "leave to take samples doesn't hide a clash between two duties" with scenarios {
  articles = """
    article 4
      must land
    article 8
      must release
      when species shark
    article 12
      may sample
      overrides 8
    """

  stdout = """
    Clash between 4 and 8: a party can't obey both
      Article 4: must land
      Article 8: must release
      Because: land implies keep, keep excludes release
      Example: party Norland, species shark, zone bank, season spring, gear trawl
      Extent: 2 situations, within species shark

    1 unresolved clash among 3 articles.

    """

  expect_run("check draft", articles, CommandResult { exit_code: 1, stdout }, fishery())
}

test "leave for a synonym, or for the excluded action itself, sets an article aside"
    with scenarios {
  articles = """
    action: retain
    action retain implies keep
    action keep implies retain
    article 1
      must land
      when species shark
    article 2
      must not keep
      when species shark
    article 3
      may retain
      when species shark
      overrides 2
    article 4
      must land
      when species cod
    article 5
      must not keep
      when species cod
    article 6
      may release
      when species cod
      overrides 4
    """

  stdout = "0 unresolved clashes among 6 articles.\n"
  expect_run("check draft", articles, CommandResult { stdout }, fishery())
}

test "leave that has itself been withdrawn settles no duty" with scenarios {
  articles = """
    article 4
      must land
    article 8
      must not keep
    article 12
      may land
      overrides 8
    article 13
      must not land
      when gear trawl
      overrides 12
    article 14
      exception to 13
      when species cod
    """

  stdout = """
    Clash between 4 and 8: a party can't obey both
      Article 4: must land
      Article 8: must not keep
      Because: land implies keep
      Example: party Norland, species shark, zone bank, season spring, gear trawl
      Extent: 1 situation, within species shark and gear trawl

    Clash between 4 and 13: a party can't obey both
      Article 4: must land
      Article 13: must not land
      Example: party Norland, species shark, zone bank, season spring, gear trawl
      Extent: 1 situation, within species shark and gear trawl

    2 unresolved clashes among 5 articles.

    """

  expect_run("check draft", articles, CommandResult { exit_code: 1, stdout }, fishery())
}

test "a duty that loses to a duty is set aside whole" with scenarios {
  articles = "article 4\nmust land\narticle 8\nmust release\narticle 12\nmust sample\n"
    + each("overrides 8", "exception to 8")

  stdout = "0 unresolved clashes among 3 articles.\n"
  expect_run("check draft", articles, CommandResult { stdout }, fishery())
}

test "circular precedence is an error, with no report" with scenarios {
  expect_run(
    "check draft",
    "article 1\nmust land\noverrides 2\narticle 2\nmust not keep\nexception to 1",
    refused("draft: circular precedence: 1 overrides 2, 2 is an exception to 1"),
  )
}
