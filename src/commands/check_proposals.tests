// Examples of how `check` tries proposals, and takes them as adopted.
import server/scenarios { CommandResult }
import /src/main { expect_run, refused }
import /src/samples { duty_and_ban, fishery, linked }

const negotiation = """
  article 1
    must keep
    when zone north, east
  article 2
    must not keep
  proposal settle: Closure comes first
    amend 2
      must not keep
      overrides 1
  proposal trim
    amend 1
      must keep
      when zone east
  proposal move
    amend 1
      must keep
      when zone west
  proposal swap
    delete 1
    add 3
      may land
  proposal idle
    add 3
      may discard
      when zone south

  """

test "each proposal is shown with what it removes, leaves and causes" with scenarios {
  stdout = """
    Clash between 1 and 2: a party can't obey both
      Article 1: must keep
      Article 2: must not keep
      Example: party Norland, species cod, zone north, season spring, gear trawl
      Extent: 2 situations, within zone north, east
      Removed by: settle, swap (but it causes another)

    Proposal settle (Closure comes first)
      Removes the clash between 1 and 2
      Would leave 0 unresolved clashes

    Proposal trim
      Narrows the clash between 1 and 2
        Still in: 1 situation, within zone east
        Example: party Norland, species cod, zone east, season spring, gear trawl
      Would leave 1 unresolved clash

    Proposal move
      Spreads the clash between 1 and 2
        Newly in: 1 situation, within zone west
        Example: party Norland, species cod, zone west, season spring, gear trawl
      Would leave 1 unresolved clash

    Proposal swap
      Removes the clash between 1 and 2
      Causes a new clash between 2 and 3: one rules out what the other permits
        Article 2: must not keep
        Article 3: may land
        Because: land implies keep
        Example: party Norland, species cod, zone north, season spring, gear trawl
        Extent: 4 situations
      Would leave 1 unresolved clash

    Proposal idle
      Changes no clash
      Would leave 1 unresolved clash

    1 unresolved clash among 2 articles.

    """

  expect_run("check draft", negotiation, CommandResult { exit_code: 1, stdout })
}

test "leave to take samples doesn't remove a ban's clash with a duty to land" with scenarios {
  articles = """
    article 4
      must land
    article 8
      must not keep
      when species shark
    proposal science
    add 12
      may sample
      overrides 8
    """

  stdout = """
    Clash between 4 and 8: a party can't obey both
      Article 4: must land
      Article 8: must not keep
      Because: land implies keep
      Example: party Norland, species shark, zone bank, season spring, gear trawl
      Extent: 2 situations, within species shark
      Removed by: no proposal

    Proposal science
      Changes no clash
      Would leave 1 unresolved clash

    1 unresolved clash among 2 articles.

    """

  expect_run("check draft", articles, CommandResult { exit_code: 1, stdout }, fishery())
}

test "an exception for samples doesn't lift a whole ban, but one for keeping does" with scenarios {
  articles = """
    article 4
      must land
    article 8
      must not keep
      when species shark
    proposal science
    add 12
      may sample
      exception to 8
    proposal lift
    add 13
      may keep
      exception to 8
    """

  stdout = """
    Clash between 4 and 8: a party can't obey both
      Article 4: must land
      Article 8: must not keep
      Because: land implies keep
      Example: party Norland, species shark, zone bank, season spring, gear trawl
      Extent: 2 situations, within species shark
      Removed by: lift

    Proposal science
      Changes no clash
      Would leave 1 unresolved clash

    Proposal lift
      Removes the clash between 4 and 8
      Would leave 0 unresolved clashes

    1 unresolved clash among 2 articles.

    """

  expect_run("check draft", articles, CommandResult { exit_code: 1, stdout }, fishery())
}

test "leave to land, or for a synonym, settles the duty to land but not leave to sell"
    with scenarios {
  articles = """
    action: unload
    action land implies unload
    action unload implies land
    article 4
      must land
    article 8
      must not keep
      when species shark
    article 9
      may sell
    proposal ports
    add 12
      may land
      overrides 8
    proposal trawlers
    add 13
      may unload
      when gear trawl
      exception to 8
    """

  stdout = """
    Clash between 4 and 8: a party can't obey both
      Article 4: must land
      Article 8: must not keep
      Because: land implies keep
      Example: party Norland, species shark, zone bank, season spring, gear trawl
      Extent: 2 situations, within species shark
      Removed by: ports

    Clash between 8 and 9: one rules out what the other permits
      Article 8: must not keep
      Article 9: may sell
      Because: sell implies land, land implies keep
      Example: party Norland, species shark, zone bank, season spring, gear trawl
      Extent: 2 situations, within species shark
      Removed by: no proposal

    Proposal ports
      Removes the clash between 4 and 8
      Would leave 1 unresolved clash

    Proposal trawlers
      Narrows the clash between 4 and 8
        Still in: 1 situation, within species shark and gear line
        Example: party Norland, species shark, zone bank, season spring, gear line
      Would leave 2 unresolved clashes

    2 unresolved clashes among 3 articles.

    """

  expect_run("check draft", articles, CommandResult { exit_code: 1, stdout }, fishery())
}

// Article 5 is indented, but no further than the proposal that it ends.
test "a bare exception may be amended, or added in place of a deleted rule" with scenarios {
  proposals = """
      proposal p
        amend 5
          exception to 4
          when species shark
      article 5
        exception to 4
        when gear line
    proposal q
      delete 8
      add 9
        exception to 4
        when species shark
    """

  stdout = """
    Clash between 4 and 8: a party can't obey both
      Article 4: must land
      Article 8: must not keep
      Because: land implies keep
      Example: party Norland, species shark, zone bank, season spring, gear trawl
      Extent: 1 situation, within species shark and gear trawl
      Removed by: p, q

    Proposal p
      Removes the clash between 4 and 8
      Would leave 0 unresolved clashes

    Proposal q
      Removes the clash between 4 and 8
      Would leave 0 unresolved clashes

    1 unresolved clash among 3 articles.

    """

  expect_run(
    "check draft",
    duty_and_ban + proposals,
    CommandResult { exit_code: 1, stdout },
    fishery(),
  )
}

test "turning a permission into a duty hardens its clash" with scenarios {
  articles = """
    article 8
      must not keep
      when species shark
    article 9
      may sell
    proposal shall
    amend 9
      must sell
    proposal ports
    amend 9
      may land
    """

  stdout = """
    Clash between 8 and 9: one rules out what the other permits
      Article 8: must not keep
      Article 9: may sell
      Because: sell implies land, land implies keep
      Example: party Norland, species shark, zone bank, season spring, gear trawl
      Extent: 2 situations, within species shark
      Removed by: no proposal

    Proposal shall
      Hardens the clash between 8 and 9: a party can't obey both
      Would leave 1 unresolved clash

    Proposal ports
      Changes no clash
      Would leave 1 unresolved clash

    1 unresolved clash among 2 articles.

    """

  expect_run("check draft", articles, CommandResult { exit_code: 1, stdout }, fishery())
}

test "hardening a clash earns a warning, even if it's narrowed too" with scenarios {
  articles = """
    article 4
      must land
    article 8
      must not keep
      when species shark
    article 9
      may sell
    proposal swap
    delete 4
    amend 9
      must sell
      when gear trawl
    """

  stdout = """
    Clash between 4 and 8: a party can't obey both
      Article 4: must land
      Article 8: must not keep
      Because: land implies keep
      Example: party Norland, species shark, zone bank, season spring, gear trawl
      Extent: 2 situations, within species shark
      Removed by: swap (but it causes another)

    Clash between 8 and 9: one rules out what the other permits
      Article 8: must not keep
      Article 9: may sell
      Because: sell implies land, land implies keep
      Example: party Norland, species shark, zone bank, season spring, gear trawl
      Extent: 2 situations, within species shark
      Removed by: no proposal

    Proposal swap
      Removes the clash between 4 and 8
      Hardens the clash between 8 and 9: a party can't obey both
      Narrows the clash between 8 and 9
        Still in: 1 situation, within species shark and gear trawl
        Example: party Norland, species shark, zone bank, season spring, gear trawl
      Would leave 1 unresolved clash

    2 unresolved clashes among 3 articles.

    """

  expect_run("check draft", articles, CommandResult { exit_code: 1, stdout }, fishery())
}

test "turning a duty into a permission softens its clash, which may spread too" with scenarios {
  articles = """
    article 4
      must land
      when gear trawl
    article 8
      must not keep
      when species shark
    proposal optional
    amend 4
      may land
    """

  stdout = """
    Clash between 4 and 8: a party can't obey both
      Article 4: must land
      Article 8: must not keep
      Because: land implies keep
      Example: party Norland, species shark, zone bank, season spring, gear trawl
      Extent: 1 situation, within species shark and gear trawl
      Removed by: no proposal

    Proposal optional
      Softens the clash between 4 and 8: one rules out what the other permits
      Spreads the clash between 4 and 8
        Newly in: 1 situation, within species shark and gear line
        Example: party Norland, species shark, zone bank, season spring, gear line
      Would leave 1 unresolved clash

    1 unresolved clash among 2 articles.

    """

  expect_run("check draft", articles, CommandResult { exit_code: 1, stdout }, fishery())
}

test "a proposal that makes a circle is an error, and removes nothing" with scenarios {
  articles = "article 1\nmust keep\narticle 2\nmust not keep\n"
    + "proposal both\namend 1\nmust keep\noverrides 2\namend 2\nmust not keep\noverrides 1"

  circle = "circular precedence: 1 overrides 2, 2 overrides 1"
  stdout = """
    Clash between 1 and 2: a party can't obey both
      Article 1: must keep
      Article 2: must not keep
      Example: party Norland, species cod, zone north, season spring, gear trawl
      Extent: 4 situations
      Removed by: no proposal

    Proposal both
      Error: {circle}

    1 unresolved clash among 2 articles.

    """

  expect_run("check draft", articles, CommandResult {
    ..refused("draft: proposal both: {circle}"),
    stdout,
  })
}

test "each proposal that makes a circle gets its own error" with scenarios {
  articles = "article 1\nmust keep\n"
    + "proposal p\namend 1\nmust keep\noverrides 1\nproposal q\nadd 2\nexception to 2"

  first = "circular precedence: 1 overrides 1"
  second = "circular precedence: 2 is an exception to 2"
  expect_run("check draft", articles, CommandResult {
    exit_code: 2,
    stdout: "Proposal p\n  Error: {first}\n\nProposal q\n  Error: {second}\n\n0 unresolved clashes among 1 article.\n",
    stderr: "duties: draft: proposal p: {first}\nduties: draft: proposal q: {second}\n",
  })
}

test "the other proposals are still tried when one makes a circle" with scenarios {
  articles = """
    article 4
      must land
      overrides 7
    article 7
      must not keep
      when species cod
    article 8
      must not keep
      when species shark
    proposal closure
    amend 7
      must not keep
      when species cod
      exception to 4
    proposal sharks
    amend 8
      must not keep
      when species shark
      overrides 4
    """

  stdout = """
    Clash between 4 and 8: a party can't obey both
      Article 4: must land
      Article 8: must not keep
      Because: land implies keep
      Example: party Norland, species shark, zone bank, season spring, gear trawl
      Extent: 2 situations, within species shark
      Removed by: sharks

    Proposal closure
      Error: circular precedence: 4 overrides 7, 7 is an exception to 4

    Proposal sharks
      Removes the clash between 4 and 8
      Would leave 0 unresolved clashes

    1 unresolved clash among 3 articles.

    """

  circle = "circular precedence: 4 overrides 7, 7 is an exception to 4"
  expected = CommandResult { ..refused("draft: proposal closure: {circle}"), stdout }
  expect_run("check draft", articles, expected, fishery())
}

const harmless_alone = """
  article 1
    must keep
    when zone north
  article 2
    must not keep
    when zone south
  proposal wider-duty
    amend 1
      must keep
      when zone north, east
  proposal wider-ban
    amend 2
      must not keep
      when zone south, east
  proposal no-duty
    delete 1
  """

test "open proposals are tried on top of adopted ones, unless they're rivals" with scenarios {
  stdout = """
    As if adopted: wider-duty

    Proposal wider-ban
      Causes a new clash between 1 and 2: a party can't obey both
        Article 1: must keep
        Article 2: must not keep
        Example: party Norland, species cod, zone east, season spring, gear trawl
        Extent: 1 situation, within zone east
      Would leave 1 unresolved clash

    Proposal no-duty
      Not tried: proposal wider-duty already changes article 1

    0 unresolved clashes among 2 articles.

    """

  arguments = "check draft --adopt wider-duty" + each("", " --adopt wider-duty")
  expect_run(arguments, harmless_alone, CommandResult { stdout })
}

test "rivals can't both be adopted" with scenarios {
  expect_run(
    "check draft --adopt wider-duty --adopt no-duty",
    harmless_alone,
    refused("draft: can't adopt no-duty: proposal wider-duty already changes article 1"),
  )
}

test "an unknown proposal can't be adopted" with scenarios {
  expect_run("check draft --adopt x", harmless_alone, refused("draft: there is no proposal x"))
}

test "adopting a proposal can break a circle" with scenarios {
  expect_run(
    "check draft --adopt p",
    "article 1\nmust keep\noverrides 2\narticle 2\nmust not keep\noverrides 1\nproposal p\ndelete 2",
    CommandResult { stdout: "As if adopted: p\n\n0 unresolved clashes among 1 article.\n" },
  )
}

test "a link to a deleted article lapses without mention" with scenarios {
  articles = "article 4\nmust land\nproposal p\ndelete 4\nproposal q\nadd 8\nmust not keep\n"
    + each("overrides 4", "exception to 4")

  stdout = "As if adopted: p, q\n\n0 unresolved clashes among 1 article.\n"
  expect_run("check draft --adopt p --adopt q", articles, CommandResult { stdout }, fishery())
}

test "proposals that need each other are adopted together, in either order" with scenarios {
  articles =
    "article 4\nmust land\nproposal p\nneeds q\ndelete 4\nproposal q\nneeds p\nadd 8\nmay keep"
  (first, second) = each(("p", "q"), ("q", "p"))
  stdout = "As if adopted: {first}, {second}\n\n0 unresolved clashes among 1 article.\n"
  expect_run("check draft --adopt {first} --adopt {second}", articles, CommandResult { stdout })
  expect_run(
    "check draft --adopt {first}",
    articles,
    refused("draft: can't adopt {first}: it needs {second} too"),
  )
}

test "a proposal is tried together with all that it needs" with scenarios {
  stdout = """
    Clash between 4 and 8: a party can't obey both
      Article 4: must land
      Article 8: must not keep
      Because: land implies keep
      Example: party Norland, species shark, zone bank, season spring, gear trawl
      Extent: 2 situations, within species shark
      Removed by: ban-first (but it causes another)

    Proposal quota
      Changes no clash
      Would leave 1 unresolved clash

    Proposal ban-first
      Together with: quota, markets
      Removes the clash between 4 and 8
      Causes a new clash between 8 and 9: one rules out what the other permits
        Article 8: must not keep
        Article 9: may sell
        Because: sell implies land, land implies keep
        Example: party Norland, species shark, zone bank, season spring, gear trawl
        Extent: 2 situations, within species shark
      Would leave 1 unresolved clash

    Proposal markets
      Together with: quota
      Causes a new clash between 8 and 9: one rules out what the other permits
        Article 8: must not keep
        Article 9: may sell
        Because: sell implies land, land implies keep
        Example: party Norland, species shark, zone bank, season spring, gear trawl
        Extent: 2 situations, within species shark
      Would leave 2 unresolved clashes

    1 unresolved clash among 3 articles.

    """

  expect_run("check draft", linked, CommandResult { exit_code: 1, stdout }, fishery())
}

test "an adopted amendment keeps its title, and stops whatever needs its rival" with scenarios {
  articles = """
    article 4: Landing obligation
      must land
    article 8: Sharks
      must not keep
      when species shark
    proposal trawl-only
    amend 4
      must land
      when gear trawl
    proposal repeal
    delete 4
    proposal markets
      needs repeal
    add 9
      may sell
      when species cod
    """

  stdout = """
    As if adopted: trawl-only

    Clash between 4 and 8: a party can't obey both
      Article 4 (Landing obligation): must land
      Article 8 (Sharks): must not keep
      Because: land implies keep
      Example: party Norland, species shark, zone bank, season spring, gear trawl
      Extent: 1 situation, within species shark and gear trawl
      Removed by: no proposal

    Proposal repeal
      Not tried: proposal trawl-only already changes article 4

    Proposal markets
      Together with: repeal
      Not tried: proposal trawl-only already changes article 4

    1 unresolved clash among 2 articles.

    """

  expect_run(
    "check draft --adopt trawl-only",
    articles,
    CommandResult { exit_code: 1, stdout },
    fishery(),
  )
}

test "a trial leaves out adopted needs, and stops at a needed one's rival or circle"
    with scenarios {
  articles = """
    article 4
      must land
    article 8
      may keep
      overrides 4
    proposal first
      amend 8
        may keep
        overrides 4
    proposal second
      delete 8
    proposal upside-down
      amend 4
        must land
        overrides 8
    proposal blocked
      needs second
      add 1
        may sell
    proposal circular
      needs first, upside-down
      add 2
        may sell
    """

  circle = "circular precedence: 4 overrides 8, 8 overrides 4"
  stdout = """
    As if adopted: first

    Proposal second
      Not tried: proposal first already changes article 8

    Proposal upside-down
      Error: {circle}

    Proposal blocked
      Together with: second
      Not tried: proposal first already changes article 8

    Proposal circular
      Together with: upside-down
      Error: {circle}

    0 unresolved clashes among 2 articles.

    """

  stderr =
    ["upside-down", "circular"].map(name => "duties: draft: proposal {name}: {circle}\n").join("")
  expected = CommandResult { exit_code: 2, stdout, stderr }
  expect_run("check draft --adopt first", articles, expected, fishery())
}

test "a proposal overrides an article that's added by one it needs" with scenarios {
  articles = """
    article 4
      must land
      when species cod
    proposal markets
      needs sharks
    add 14
      may keep
      when species shark and gear line
      overrides 13
    proposal sharks
    add 13
      must not keep
      when species shark
    """

  stdout = """
    Proposal markets
      Together with: sharks
      Changes no clash
      Would leave 0 unresolved clashes

    Proposal sharks
      Changes no clash
      Would leave 0 unresolved clashes

    0 unresolved clashes among 1 article.

    """

  expect_run("check draft", articles, CommandResult { stdout }, fishery())

  // The override holds even if it's adopted before the article that it names.
  adopted = "As if adopted: markets, sharks\n\n0 unresolved clashes among 3 articles.\n"
  command = "check draft --adopt markets --adopt sharks"
  expect_run(command, articles, CommandResult { stdout: adopted }, fishery())
}
