// What every command refuses, before it makes its report.
import server/scenarios
import /src/main { expect_run, explain_command, refused }
import /src/samples { duty_and_ban, fishery, linked }

test "a missing file is an error" with scenarios {
  expect_run("check other", "", refused("other: no such file or folder"))
}

test "a mistake is reported with its file and line" with scenarios {
  expect_run("check draft", "article 1\nmust sell", refused("draft:10: unknown action `sell`"))
}

test "a `#` in a name is refused, and doesn't make up a zone" with scenarios {
  top = """
    # Zones as in annex#2
    party: Norland
    species: cod, shark   # see annex#1
    zone: area#1, area#2
    season: spring
    gear: trawl
    action: keep
    """

  articles =
    "article 1\n  must keep\n  when zone area#1\narticle 2\n  must not keep\n  when zone area#2"
  message = "draft:4: a comment needs a space before it, and `#` can't be part of a word"
  expect_run("check draft", articles, refused(message), top)
}

test "a `when` after an `unless` is refused, in the draft or in a proposal" with scenarios {
  articles = "article 4\n  must land\n" + each(
    "article 8\n  must not keep\n  when species shark\n  unless gear line\n  or when species cod",
    "proposal boats\namend 4\n  unless gear line\n  must land\n  when species cod",
  )

  message = "draft:17: put every `when` before the first `unless`"
  expect_run("check draft", articles, refused(message), fishery())
}

test "a change is refused once an `article` has ended its proposal" with scenarios {
  articles = """
    article 4
      must land
    proposal repeal
    delete 4
    article 8
      must not keep
    add 9
      may sell
    """

  expected = refused("draft:17: `add` has to be part of a proposal")
  expect_run("settle draft", articles, expected, fishery())
}

// The proposal is refused by every command, whether or not it's adopted.
fn expect_proposal_refused(proposal: Str, message: Str) {
  command = each("check draft", "settle draft", explain_command("shark")) + each("", " --adopt p")
  expect_run(command, duty_and_ban + proposal, refused(message), fishery())
}

test "an `article` that's indented inside a proposal is refused" with scenarios {
  (changes, line) = each(("  amend 4\n    must land\n    unless gear line\n", 20), ("", 17))
  expect_proposal_refused(
    "proposal p\n{changes}  article 9\n    exception to 8",
    "draft:{line}: this `article` is indented inside a proposal, but would change the draft itself: "
      + "write `add` to propose it, or else indent it no further than `proposal`",
  )
}

test "an amendment that drops its article's rule is refused" with scenarios {
  expect_proposal_refused(
    "proposal p\n  amend 8\n    {each("exception to 4", "overrides 4")}",
    "draft:17: an amendment replaces all of article 8's lines, "
      + "so repeat its `must`, `may` or `must not` line",
  )
}

test "a proposal can't be adopted without all that it needs" with scenarios {
  command = each("check draft", explain_command("shark"))
  adoptions = each("--adopt markets --adopt ban-first", "--adopt ban-first --adopt markets")
  expected = refused("draft: can't adopt markets: it needs quota too")
  expect_run("{command} {adoptions}", linked, expected, fishery())
}
