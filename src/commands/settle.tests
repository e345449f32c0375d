// Examples of `settle`.
import server/scenarios { CommandResult }
import /src/main { expect_run, refused }
import /src/samples { fishery, linked }

const five_proposals = """
  article 4
    must land
  article 8
    must not keep
    when species shark
  article 9
    may sell
    when gear line
  proposal trawl-only
  amend 4
    must land
    when gear trawl
  proposal ban-lines
  amend 8
    must not keep
    when species shark and gear line
  proposal markets
  amend 9
    may sell
    when species cod
  proposal science
  add 12
    may sample
    overrides 8
  proposal ban-first
  amend 8
    must not keep
    when species shark
    overrides 4
  """

test "settle shows the best packages, smallest first, and what they share" with scenarios {
  stdout = """
    Package 1: markets, ban-first
      Removes the clash between 4 and 8
      Removes the clash between 8 and 9
      Would leave 0 unresolved clashes

    Package 2: trawl-only, ban-lines, markets
      Removes the clash between 4 and 8
      Removes the clash between 8 and 9
      Would leave 0 unresolved clashes

    In every best package: markets
    2 best packages.

    """

  expect_run("settle draft", five_proposals, CommandResult { stdout }, fishery())
}

test "settle builds on what's adopted, and leaves out what's rejected" with scenarios {
  stdout = """
    As if adopted: trawl-only

    Package 1: ban-lines
      Removes the clash between 4 and 8
      Leaves the clash between 8 and 9
      Would leave 1 unresolved clash

    Package 2: ban-first
      Removes the clash between 4 and 8
      Leaves the clash between 8 and 9
      Would leave 1 unresolved clash

    2 best packages.

    """

  expect_run(
    "settle draft --adopt trawl-only --reject markets",
    five_proposals,
    CommandResult { exit_code: 1, stdout },
    fishery(),
  )
}

test "any number of clashes with permissions is better than one that nobody can obey"
    with scenarios {
  articles = """
    article 4
      must land
      when species shark
    article 8
      must not keep
      when species shark
    proposal optional
    amend 4
      may land
      when species shark
    add 5
      may sell
      when species shark
    proposal narrow
    amend 8
      must not keep
      when species shark and gear trawl
    """

  stdout = """
    Package 1: optional
      Softens the clash between 4 and 8: one rules out what the other permits
      Causes a new clash between 5 and 8: one rules out what the other permits
        Article 5: may sell
        Article 8: must not keep
        Because: sell implies land, land implies keep
        Example: party Norland, species shark, zone bank, season spring, gear trawl
        Extent: 2 situations, within species shark
      Would leave 2 unresolved clashes

    1 best package.

    """

  expect_run("settle draft", articles, CommandResult { exit_code: 1, stdout }, fishery())
}

test "one proposal in a package may undo another's circle" with scenarios {
  articles = """
    article 4
      must land
      overrides 7
    article 7
      must not keep
      when species cod
    article 8
      must not keep
      when species shark
    article 9
      may sell
      when species cod
    proposal closure
    amend 7
      must not keep
      when species cod
      overrides 4, 9
    proposal plain-duty
    amend 4
      must land
      overrides 8
    proposal sharks
    amend 8
      must not keep
      when species shark
      overrides 4
    """

  stdout = """
    Package 1: closure, plain-duty
      Removes the clash between 4 and 8
      Removes the clash between 7 and 9
      Would leave 0 unresolved clashes

    1 best package.

    """

  expect_run("settle draft", articles, CommandResult { stdout }, fishery())
}

test "rejecting a proposal rules out all that need it" with scenarios {
  stdout = """
    Package 1: no proposals
      Leaves the clash between 4 and 8
      Would leave 1 unresolved clash

    1 best package.

    """

  expect_run(
    "settle draft --reject quota",
    linked,
    CommandResult { exit_code: 1, stdout },
    fishery(),
  )
}

test "a draft with no clash needs no proposals" with scenarios {
  stdout = "Package 1: no proposals\n  Would leave 0 unresolved clashes\n\n1 best package.\n"
  articles = "article 4\nmust land\n" + each("", "proposal p\ndelete 4")
  expect_run("settle draft", articles, CommandResult { stdout })
}

// Ten clashes over ten species, with two rival wordings for each, and forty articles besides.
fn ten_clashes() -> Text {
  var draft = "", proposals = ""
  for species in 1..=10 {
    (duty, ban, when) = (2 * species - 1, 2 * species, "when species s{species}")
    draft += "article {duty}\nmust land\n{when}\narticle {ban}\nmust not keep\n{when}\n"
    for (name, limit) in [("a", ""), ("b", " and gear trawl")] {
      proposals += "proposal {name}{species}\namend {ban}\nmust not keep\n{when}{limit}\n"
      proposals += "overrides {duty}\n"
    }
  }

  for at in 0..40 {
    gear = ["trawl", "line"][at / 10 % 2]
    draft += "article {21 + at}\nmust log\nwhen species s{at % 10 + 1} and gear {gear}\n"
  }

  draft + proposals
}

test "unrelated clashes multiply the best packages, of which the first five are shown"
    with scenarios {
  var stdout = "", removals = ""
  for species in 1..=10 {
    removals += "  Removes the clash between {2 * species - 1} and {2 * species}\n"
  }

  for at, last in ["a8, a9, a10", "a8, a9, b10", "a8, b9, a10", "a8, b9, b10", "b8, a9, a10"] {
    stdout += "Package {at + 1}: a1, a2, a3, a4, a5, a6, a7, {last}\n{removals}"
    stdout += "  Would leave 0 unresolved clashes\n\n"
  }

  stdout += "1,024 best packages, 5 shown.\n"
  top = fishery(species: "s1, s2, s3, s4, s5, s6, s7, s8, s9, s10") + "\naction: log"
  expect_run("settle draft", ten_clashes(), CommandResult { stdout }, top)
}

test "settle refuses what can't be rejected or adopted" with scenarios {
  (options, message) = each(
    ("--reject quota --reject x", "there is no proposal x"),
    ("--reject quota --adopt quota", "can't reject quota: it's adopted"),
    ("--adopt markets", "can't adopt markets: it needs quota too"),
  )

  expect_run("settle draft {options}", linked, refused("draft: {message}"), fishery())
}

test "settle refuses a circle in the draft, even if a proposal would undo it" with scenarios {
  expect_run(
    "settle draft",
    "article 1\nmust keep\noverrides 2\narticle 2\nmust not keep\noverrides 1\nproposal p\ndelete 2",
    refused("draft: circular precedence: 1 overrides 2, 2 overrides 1"),
  )
}
