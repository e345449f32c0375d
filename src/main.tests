// These tests run the real main on a simulated machine.
import server/scenarios { CommandResult, run_command, write_file }
import ./samples { declarations }

// Runs a command on the file `draft`, which has the sample declarations and then `articles`.
fn expect_run(arguments: Str, articles: Str, expected: CommandResult) {
  scenarios.run(main, autostart: false, files: [("draft", "{declarations}\n{articles}")], () => {
    expect run_command(arguments) == expected
  })
}

fn refused(message: Str) -> CommandResult {
  CommandResult { exit_code: 2, stderr: "duties: {message}\n" }
}

const clashing = """
  article 1: Landing obligation
    must land
  article 2: Closed areas
    must not keep
    when zone not north
  article 3
    may discard
    when zone west
  """

test "each clash is shown with its reason and a situation" with scenarios {
  stdout = """
    Clash between 1 and 2: a party can't obey both
      Article 1 (Landing obligation): must land
      Article 2 (Closed areas): must not keep
      Because: land implies keep
      Example: party Norland, species cod, zone east, season spring, gear trawl
      Extent:  3 situations, within zone not north

    Clash between 1 and 3: one rules out what the other permits
      Article 1 (Landing obligation): must land
      Article 3: may discard
      Because: land implies keep, keep excludes discard
      Example: party Norland, species cod, zone west, season spring, gear trawl
      Extent:  1 situation, within zone west

    2 unresolved clashes among 3 articles.

    """

  expect_run("check draft", clashing, CommandResult { exit_code: 1, stdout })
}

test "a draft whose clashes are settled passes" with scenarios {
  settled = "article 1\nmust land\narticle 2\nmust not keep\noverrides 1"
  expect_run("check draft", settled, CommandResult {
    stdout: "0 unresolved clashes among 2 articles.\n",
  })
}

test "circular precedence is an error, with no report" with scenarios {
  expect_run(
    "check draft",
    "article 1\nmust land\noverrides 2\narticle 2\nmust not keep\nexception to 1",
    refused("draft: circular precedence: 1 overrides 2, 2 is an exception to 1"),
  )
}

test "a mistake is reported with its file and line" with scenarios {
  expect_run("check draft", "article 1\nmust sell", refused("draft:10: unknown action `sell`"))
}

test "a missing file is an error" with scenarios {
  expect_run("check other", "", refused("other: no such file or folder"))
}
