// These tests run the real main on a simulated machine.
import server/scenarios { CommandResult, run_command, write_file }
import ./samples { declarations }

// Runs a command on the file `draft`, which has the sample declarations and then `articles`.
fn expect_run(arguments: Str, articles: Str, expected: CommandResult) {
  scenarios.run(main, autostart: false, files: [("draft", "{declarations}\n{articles}")], () => {
    expect run_command(arguments) == expected
  })
}

fn refused(message: Str) -> CommandResult {
  CommandResult { exit_code: 2, stderr: "duties: {message}\n" }
}

const clashing = """
  article 1: Landing obligation
    must land
  article 2: Closed areas
    must not keep
    when zone not north
  article 3
    may discard
    when zone west
  """

test "each clash is shown with its reason and a situation" with scenarios {
  stdout = """
    Clash between 1 and 2: a party can't obey both
      Article 1 (Landing obligation): must land
      Article 2 (Closed areas): must not keep
      Because: land implies keep
      Example: party Norland, species cod, zone east, season spring, gear trawl
      Extent: 3 situations, within zone not north

    Clash between 1 and 3: one rules out what the other permits
      Article 1 (Landing obligation): must land
      Article 3: may discard
      Because: land implies keep, keep excludes discard
      Example: party Norland, species cod, zone west, season spring, gear trawl
      Extent: 1 situation, within zone west

    2 unresolved clashes among 3 articles.

    """

  expect_run("check draft", clashing, CommandResult { exit_code: 1, stdout })
}

test "a draft whose clashes are settled passes" with scenarios {
  settled = "article 1\nmust land\narticle 2\nmust not keep\noverrides 1"
  expect_run("check draft", settled, CommandResult {
    stdout: "0 unresolved clashes among 2 articles.\n",
  })
}

test "circular precedence is an error, with no report" with scenarios {
  expect_run(
    "check draft",
    "article 1\nmust land\noverrides 2\narticle 2\nmust not keep\nexception to 1",
    refused("draft: circular precedence: 1 overrides 2, 2 is an exception to 1"),
  )
}

test "a mistake is reported with its file and line" with scenarios {
  expect_run("check draft", "article 1\nmust sell", refused("draft:10: unknown action `sell`"))
}

test "a missing file is an error" with scenarios {
  expect_run("check other", "", refused("other: no such file or folder"))
}

const negotiation = """
  article 1
    must keep
    when zone north, east
  article 2
    must not keep
  proposal settle: Closure comes first
    amend 2
      must not keep
      overrides 1
  proposal trim
    amend 1
      must keep
      when zone east
  proposal move
    amend 1
      must keep
      when zone west
  proposal swap
    delete 1
    add 3
      may land
  proposal idle
    add 3
      may discard
      when zone south

  """

test "each proposal is shown with what it removes, leaves and causes" with scenarios {
  stdout = """
    Clash between 1 and 2: a party can't obey both
      Article 1: must keep
      Article 2: must not keep
      Example: party Norland, species cod, zone north, season spring, gear trawl
      Extent: 2 situations, within zone north, east
      Removed by: settle, swap (but it causes another)

    Proposal settle (Closure comes first)
      Removes the clash between 1 and 2
      Would leave 0 unresolved clashes

    Proposal trim
      Narrows the clash between 1 and 2
        Still in: 1 situation, within zone east
        Example: party Norland, species cod, zone east, season spring, gear trawl
      Would leave 1 unresolved clash

    Proposal move
      Spreads the clash between 1 and 2
        Newly in: 1 situation, within zone west
        Example: party Norland, species cod, zone west, season spring, gear trawl
      Would leave 1 unresolved clash

    Proposal swap
      Removes the clash between 1 and 2
      Causes a new clash between 2 and 3: one rules out what the other permits
        Article 2: must not keep
        Article 3: may land
        Because: land implies keep
        Example: party Norland, species cod, zone north, season spring, gear trawl
        Extent: 4 situations
      Would leave 1 unresolved clash

    Proposal idle
      Changes no clash
      Would leave 1 unresolved clash

    1 unresolved clash among 2 articles.

    """

  expect_run("check draft", negotiation, CommandResult { exit_code: 1, stdout })
}

test "a proposal that makes a circle is an error, and removes nothing" with scenarios {
  articles = "article 1\nmust keep\narticle 2\nmust not keep\n"
    + "proposal both\namend 1\nmust keep\noverrides 2\namend 2\nmust not keep\noverrides 1"

  circle = "circular precedence: 1 overrides 2, 2 overrides 1"
  stdout = """
    Clash between 1 and 2: a party can't obey both
      Article 1: must keep
      Article 2: must not keep
      Example: party Norland, species cod, zone north, season spring, gear trawl
      Extent: 4 situations
      Removed by: no proposal

    Proposal both
      Error: {circle}

    1 unresolved clash among 2 articles.

    """

  expect_run("check draft", articles, CommandResult {
    ..refused("draft: proposal both: {circle}"),
    stdout,
  })
}

const harmless_alone = """
  article 1
    must keep
    when zone north
  article 2
    must not keep
    when zone south
  proposal wider-duty
    amend 1
      must keep
      when zone north, east
  proposal wider-ban
    amend 2
      must not keep
      when zone south, east
  proposal no-duty
    delete 1
  """

test "open proposals are tried on top of adopted ones, unless they're rivals" with scenarios {
  stdout = """
    As if adopted: wider-duty

    Proposal wider-ban
      Causes a new clash between 1 and 2: a party can't obey both
        Article 1: must keep
        Article 2: must not keep
        Example: party Norland, species cod, zone east, season spring, gear trawl
        Extent: 1 situation, within zone east
      Would leave 1 unresolved clash

    Proposal no-duty
      Not tried: proposal wider-duty already changes article 1

    0 unresolved clashes among 2 articles.

    """

  arguments = "check draft --adopt wider-duty" + each("", " --adopt wider-duty")
  expect_run(arguments, harmless_alone, CommandResult { stdout })
}

test "rivals can't both be adopted" with scenarios {
  expect_run(
    "check draft --adopt wider-duty --adopt no-duty",
    harmless_alone,
    refused("draft: can't adopt no-duty: proposal wider-duty already changes article 1"),
  )
}

test "an unknown proposal can't be adopted" with scenarios {
  expect_run("check draft --adopt x", harmless_alone, refused("draft: there is no proposal x"))
}

test "adopting a proposal can break a circle" with scenarios {
  expect_run(
    "check draft --adopt p",
    "article 1\nmust keep\noverrides 2\narticle 2\nmust not keep\noverrides 1\nproposal p\ndelete 2",
    CommandResult { stdout: "As if adopted: p\n\n0 unresolved clashes among 1 article.\n" },
  )
}

fn explain_in(zone: Str) -> Text {
  "explain draft --party Norland --species cod --zone {zone} --season spring --gear trawl"
}

const layered = """
  article 1: Landing obligation
    must land
    unless zone west
  article 2
    must not keep
    when zone north
  article 3: Exemption
    exception to 1
    when zone east
  article 10
    must discard
    when zone north
    overrides 11
  article 11
    may keep
    when zone north
  """

test "explain shows who is overridden, and who clashes" with scenarios {
  stdout = """
    Situation: party Norland, species cod, zone north, season spring, gear trawl

    Article 1 (Landing obligation): must land
      In force, and clashes with 2, 10
    Article 2: must not keep
      In force, and clashes with 1
    Article 10: must discard
      In force, and clashes with 1
    Article 11: may keep
      Overridden by 10

    """

  expect_run(explain_in("north"), layered, CommandResult { exit_code: 1, stdout })
}

test "explain shows which exception displaces an article" with scenarios {
  stdout = """
    Situation: party Norland, species cod, zone east, season spring, gear trawl

    Article 1 (Landing obligation): must land
      Displaced by the exception in 3
    Article 3 (Exemption)
      In force

    """

  expect_run(explain_in("east"), layered, CommandResult { stdout })
}

test "explain says so if no article covers the situation" with scenarios {
  stdout = "Situation: party Norland, species cod, zone west, season spring, gear trawl\n\n"
    + "No article covers it.\n"

  expect_run(explain_in("west"), layered, CommandResult { stdout })
}

test "explain refuses an unknown value" with scenarios {
  expect_run(explain_in("sea"), layered, refused("draft: `sea` isn't a single declared zone"))
}

test "explain refuses a circle, even one that's elsewhere" with scenarios {
  expect_run(
    explain_in("west"),
    "article 1\nmay keep\nwhen zone east\noverrides 1",
    refused("draft: circular precedence: 1 overrides 1"),
  )
}
