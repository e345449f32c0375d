// Examples of `explain`.
import server/scenarios { CommandResult }
import /src/main { expect_run, explain_command, refused }
import /src/samples { fishery }

const layered = """
  article 1: Landing obligation
    must land
    unless zone west
  article 2
    must not keep
    when zone north
  article 3: Exemption
    exception to 1
    when zone east
  article 10
    must discard
    when zone north
    overrides 11
  article 11
    may keep
    when zone north
  """

test "explain shows who is overridden, and who clashes" with scenarios {
  stdout = """
    Situation: party Norland, species cod, zone north, season spring, gear trawl

    Article 1 (Landing obligation): must land
      In force, and clashes with 2, 10
    Article 2: must not keep
      In force, and clashes with 1
    Article 10: must discard
      In force, and clashes with 1
    Article 11: may keep
      Overridden by 10

    """

  expect_run(explain_command("cod", "north"), layered, CommandResult { exit_code: 1, stdout })
}

test "explain shows which exception displaces an article" with scenarios {
  stdout = """
    Situation: party Norland, species cod, zone east, season spring, gear trawl

    Article 1 (Landing obligation): must land
      Displaced by the exception in 3
    Article 3 (Exemption)
      In force

    """

  expect_run(explain_command("cod", "east"), layered, CommandResult { stdout })
}

test "explain says so if no article covers the situation" with scenarios {
  stdout = "Situation: party Norland, species cod, zone west, season spring, gear trawl\n\n"
    + "No article covers it.\n"

  expect_run(explain_command("cod", "west"), layered, CommandResult { stdout })
}

test "explain leaves out an article that an adopted proposal deletes" with scenarios {
  articles = """
    article 4
      must land
    article 8
      must not keep
      when species shark
      overrides 4
    proposal repeal
    delete 4
    """

  stdout = """
    As if adopted: repeal

    Situation: party Norland, species cod, zone bank, season spring, gear line

    No article covers it.

    """

  command = explain_command("cod", gear: "line") + " --adopt repeal"
  expect_run(command, articles, CommandResult { stdout }, fishery())
}

test "explain shows whom an article gives way to, and whom it still clashes with" with scenarios {
  articles = """
    article 4
      must land
      overrides 8
    article 8
      must not keep
      when species shark
    article 9
      may sell
    article 12
      may sample
      overrides 8
    """

  stdout = """
    Situation: party Norland, species shark, zone bank, season spring, gear trawl

    Article 4: must land
      In force
    Article 8: must not keep
      In force, but gives way to 4, 12, and clashes with 9
    Article 9: may sell
      In force, and clashes with 8
    Article 12: may sample
      In force

    """

  expect_run(explain_command("shark"), articles, CommandResult { exit_code: 1, stdout }, fishery())
}

test "an article that gives way still overrides others" with scenarios {
  articles = """
    article 4
      must land
    article 8
      must not keep
      when species shark
      overrides 4
    article 12
      may sample
      overrides 8
    """

  stdout = """
    Situation: party Norland, species shark, zone bank, season spring, gear trawl

    Article 4: must land
      Overridden by 8
    Article 8: must not keep
      In force, but gives way to 12
    Article 12: may sample
      In force

    """

  expect_run(explain_command("shark"), articles, CommandResult { stdout }, fishery())
}

test "an article that gives way still displaces others" with scenarios {
  articles = """
    article 4
      must land
    article 8
      must not keep
      exception to 4
    article 12
      may sample
      overrides 8
    """

  stdout = """
    Situation: party Norland, species shark, zone bank, season spring, gear trawl

    Article 4: must land
      Displaced by the exception in 8
    Article 8: must not keep
      In force, but gives way to 12
    Article 12: may sample
      In force

    """

  expect_run(explain_command("shark"), articles, CommandResult { stdout }, fishery())
}

test "an article that's set aside is overridden by all that win against it" with scenarios {
  articles = """
    article 8
      must not keep
    article 9
      may keep
      overrides 8
    article 12
      may sample
      overrides 8
    """

  stdout = """
    Situation: party Norland, species shark, zone bank, season spring, gear trawl

    Article 8: must not keep
      Overridden by 9, 12
    Article 9: may keep
      In force
    Article 12: may sample
      In force

    """

  expect_run(explain_command("shark"), articles, CommandResult { stdout }, fishery())
}

test "an article gives way to an exception for samples, and keeps its other clashes"
    with scenarios {
  articles = """
    article 4
      must land
    article 6
      must not sample
    article 8
      must release
      when species shark
      overrides 4
    article 9
      may sell
    article 12
      may sample
      exception to 8
    """

  stdout = """
    Situation: party Norland, species shark, zone bank, season spring, gear trawl

    Article 4: must land
      Overridden by 8
    Article 6: must not sample
      In force, and clashes with 12
    Article 8: must release
      In force, but gives way to 12, and clashes with 9
    Article 9: may sell
      In force, and clashes with 8
    Article 12: may sample
      In force, and clashes with 6

    """

  expect_run(explain_command("shark"), articles, CommandResult { exit_code: 1, stdout }, fishery())
}

test "every other exception displaces, and only those are listed as doing so" with scenarios {
  articles = """
    action: log
    article 1
      must land
    article 2
      must log
      exception to 1
    article 3
      must sell
    article 4
      may release
      exception to 3
    article 5
      must not keep
    article 6
      exception to 5
    article 7
      may sample
      exception to 5
    """

  stdout = """
    Situation: party Norland, species cod, zone bank, season spring, gear line

    Article 1: must land
      Displaced by the exception in 2
    Article 2: must log
      In force
    Article 3: must sell
      Displaced by the exception in 4
    Article 4: may release
      In force
    Article 5: must not keep
      Displaced by the exception in 6
    Article 6
      In force
    Article 7: may sample
      In force

    """

  expect_run(explain_command("cod", gear: "line"), articles, CommandResult { stdout }, fishery())
}

test "an exception is among the winners against an article that's set aside" with scenarios {
  articles = """
    article 8
      must not keep
    article 9
      may keep
      overrides 8
    article 12
      may sample
      exception to 8
    """

  stdout = """
    Situation: party Norland, species shark, zone bank, season spring, gear trawl

    Article 8: must not keep
      Overridden by 9, 12
    Article 9: may keep
      In force
    Article 12: may sample
      In force

    """

  expect_run(explain_command("shark"), articles, CommandResult { stdout }, fishery())
}

// Precedence passes neither from 13 through 12 to 8, nor from 12 through 8 to 7.
test "an exception that wins is no link in a chain of precedence" with scenarios {
  articles = """
    article 7
      must release
    article 8
      must not keep
      overrides 7
    article 12
      may sample
      exception to 8
    article 13
      may sell
      overrides 12
    """

  stdout = """
    Situation: party Norland, species shark, zone bank, season spring, gear trawl

    Article 7: must release
      In force, and clashes with 12, 13
    Article 8: must not keep
      In force, but gives way to 12, and clashes with 13
    Article 12: may sample
      In force, and clashes with 7
    Article 13: may sell
      In force, and clashes with 7, 8

    """

  expect_run(explain_command("shark"), articles, CommandResult { exit_code: 1, stdout }, fishery())
}

test "a duty that gives way over sampling has no clash with a duty to sample" with scenarios {
  articles = """
    article 3
      must sample
    article 4
      must land
    article 8
      must release
      when species shark
    article 12
      may sample
      overrides 8
    """

  stdout = """
    Situation: party Norland, species shark, zone bank, season spring, gear trawl

    Article 3: must sample
      In force
    Article 4: must land
      In force, and clashes with 8
    Article 8: must release
      In force, but gives way to 12, and clashes with 4
    Article 12: may sample
      In force

    """

  expect_run(explain_command("shark"), articles, CommandResult { exit_code: 1, stdout }, fishery())
}

test "an override doesn't set aside an article that has no rule, but an exception does"
    with scenarios {
  articles = "article 4\nmust land\narticle 5\nexception to 4\narticle 8\nmust not keep\n"
  situation = "Situation: party Norland, species shark, zone bank, season spring, gear trawl\n\n"
  expect_run(
    explain_command("shark"),
    articles + "overrides 5",
    CommandResult {
      stdout: situation
        + "Article 4: must land\n  Displaced by the exception in 5\n"
        + "Article 5\n  In force\nArticle 8: must not keep\n  In force\n",
    },
    fishery(),
  )

  expect_run(
    explain_command("shark"),
    articles + "exception to 5",
    CommandResult {
      exit_code: 1,
      stdout: situation
        + "Article 4: must land\n  In force, and clashes with 8\n"
        + "Article 5\n  Displaced by the exception in 8\n"
        + "Article 8: must not keep\n  In force, and clashes with 4\n",
    },
    fishery(),
  )
}

test "explain refuses an unknown value" with scenarios {
  expect_run(
    explain_command("cod", "sea"),
    layered,
    refused("draft: `sea` isn't a single declared zone"),
  )
}

test "explain refuses a circle, even one that's elsewhere" with scenarios {
  expect_run(
    explain_command("cod", "west"),
    "article 1\nmay keep\nwhen zone east\noverrides 1",
    refused("draft: circular precedence: 1 overrides 1"),
  )
}

test "explain refuses a circle of two articles about another species" with scenarios {
  articles = """
    article 4
      must land
    article 7
      must not keep
      when species shark
      overrides 8
    article 8
      may keep
      when species shark
      overrides 7
    """

  expected = refused("draft: circular precedence: 7 overrides 8, 8 overrides 7")
  expect_run(explain_command("cod"), articles, expected, fishery())
}
