import random
import ./draws
import ./model { Clause, Motion, Term }
import ./reader
import ./samples { declarations, worked_example }
import ./worlds { Kind }

fn topics_for(actions: Actions, talks: Talks) -> List<Topic> {
  split(actions, talks, clashes.find(actions, talks.draft))
}

fn topics_in(articles: Str) -> Text { topics_of("{declarations}\n{articles}") }

fn topics_of(text: Str) -> Text {
  parsed = reader.parse(text)
  topics_for(parsed.actions, samples.talks_of(parsed))
    .map(topic => topic.talks.proposals.map(proposal => proposal.name).join(" "))
    .join(", ")
}

test "the contests and topics in the worked example are as the comments give them" {
  parsed = reader.parse(worked_example)
  prospects = Prospects(samples.talks_of(parsed))
  var contests = List<Text>()
  each_contest(parsed.actions, prospects, clashes.find(parsed.actions, parsed.draft), contest => {
    numbers = contest.nodes.map(node => parsed.draft[node].number)
    changers = packages.names(parsed.proposals, BitSet.of(contest.changers))
    contests.push("{numbers.join(" and ")}: {changers.join(" ")}")
  })

  expect contests == ["1 and 2: ban-first repeal", "1 and 4: open-east"]
  expect topics_of(worked_example) == "ban-first repeal, open-east"
}

const two_bans = """
  article 1
    must keep
  article 2
    must not keep
    when zone north
  article 3
    must not keep
    when zone east
  proposal north
    amend 2
      must not keep
      when zone north
      overrides 1
  proposal other

  """

test "proposals that override the same article are only tied where their scopes meet" {
  expect topics_in(two_bans + "amend 3\nmust not keep\nwhen zone east\noverrides 1")
    == "north, other"
  expect topics_in(two_bans + "amend 3\nmust not keep\noverrides 1") == "north other"
}

test "a wider wording ties nothing if it can't clash there, and has no precedence" {
  expect topics_in(two_bans + "amend 3\nmust not discard") == "north, other"
}

test "rivals are tied, and so are a proposal and one that it needs" {
  expect topics_in(two_bans + "amend 2\nmay keep") == "north other"
  expect topics_in(two_bans + "needs north\ndelete 3") == "north other"
}

test "proposals that could make a circle are tied, even if its articles never meet" {
  articles = """
    article 1
      may keep
      when zone north
    article 2
      may keep
      when zone east
    proposal p
      amend 1
        may keep
        when zone north
        overrides 2
    proposal q
      amend 2
        may keep
        when zone east
    """

  expect topics_in(articles) == "p, q"
  expect topics_in(articles + "\nexception to 1") == "p q"
}

test "a topic keeps the articles that its proposals could make clash, and all above them" {
  // An exception that covers the north leaves article 2 no clash, whatever is adopted.
  (scope, expected) = each(("when zone east", "1 2 5"), ("", "2 5"))
  parsed = reader.parse(
    "{declarations}\n{two_bans}delete 3\narticle 4\nmust not discard\narticle 5\nexception to 2\n{scope}"
  )

  drafts = topics_for(parsed.actions, Talks {
    draft: parsed.draft,
    proposals: parsed.proposals[..1],
  }).map(topic => topic.talks.draft.map(article => article.number).join(" "))

  expect drafts == [expected]
}

// What these proposals add to the counts of hard and soft clashes. It's none if they make a circle.
fn difference(actions: Actions, talks: Talks, names: [Text]) -> (Int, Int)? {
  var draft = copy talks.draft
  for proposal in talks.proposals {
    if names.has(proposal.name) { draft = proposal.applied_to(draft) }
  }

  after = clashes.find(actions, draft) catch _ { return none }
  before = clashes.find(actions, talks.draft) catch _ { panic("a drawn draft has no circle") }
  hard = after.count(clash => clash.severity() == :hard)
    - before.count(clash => clash.severity() == :hard)
  (hard, after.size - before.size - hard)
}

test "what any set of proposals does is the sum of what it does in each topic" (seed: u64) {
  var rng = random.new(seed)
  world = each(Kind.all).world(edit rng)
  (draft, motions) = draws.loose_talks(edit rng, world, 5)
  parsed = reader.parse(draws.file_text(edit rng, world, draft, motions))

  talks = samples.talks_of(parsed)
  topics = topics_for(parsed.actions, talks)
  for chosen in model.subsets(motions).filter(chosen => not model.has_rivals(chosen)) {
    names = chosen.map(motion => motion.name)
    parts = topics.filter_map(topic => difference(parsed.actions, topic.talks, names))
    if difference(parsed.actions, talks, names) is some(whole) {
      expect parts.size == topics.size
      expect (parts.sum(counts => counts.0), parts.sum(counts => counts.1)) == whole
    } else {
      expect parts.size < topics.size
    }
  }
}

// The general articles are any at all. Each proposal is for one species, and has its article
// override some that have none below them, but not one that it conflicts with and that has a clash.
// So it can only change its own article's clashes.
test "proposals that only have a say in their own articles' clashes are never tied" (seed: u64) {
  var rng = random.new(seed)
  world = each(Kind.all).world(edit rng)
  general = draws.random_draft(edit rng, world)
  clashing = model.clashes_in(world, general).keys()
  var draft = copy general, motions = List<Motion>()
  for at, name in world.names[1][..world.sizes[1]] {
    when: List<List<Term>> = [[Term { axis: 1, names: [name], is_negated: false }]]
    own = Clause { ..draws.random_clause(edit rng, world, 20 + at, []), when, unless: [] }
    overridden = general.filter(clause => {
      has_clash = clashing.any(((a, b)) => [a, b].has(clause.number))
      is_lowest = (clause.overrides + clause.exception_to).is_empty()
      is_lowest and not (has_clash and model.contradict(world, own, clause))
    })

    draft.push(own)
    amendment = Clause { ..own, overrides: overridden.map(clause => clause.number) }
    motions.push(Motion { name: "p{at}", amendments: [amendment] })
  }

  text = draws.file_text(edit rng, world, draft, motions)
  expect topics_of(text) == motions.map(motion => motion.name).join(", ")
}

// Articles 3 and 4 have this rule, for the north and the east. Each has a proposal that has it
// override article 1.
fn overriding_in_two_zones(rule: Str) -> Text {
  [(3, "north"), (4, "east")]
    .map(((number, zone)) => {
      wording = "{rule}\nwhen zone {zone}\n"
      "article {number}\n{wording}proposal {zone}\namend {number}\n{wording}overrides 1\n"
    })
    .join("")
}

test "two articles whose conflict is settled in any way tie nothing, unless it could be undone" {
  settling = each(
    "overrides 5\narticle 5\nmay keep\noverrides 1\n",
    "article 5\nexception to 1\n",
    "article 5\nmust not keep\noverrides 1\n",
  )

  articles = "article 1\nmust land\narticle 2\nmay discard\n{settling}"
    + overriding_in_two_zones("must not keep")
  expect topics_in(articles) == "north, east"
  expect topics_in(articles + "proposal undo\ndelete 5") == "north east undo"
}

test "proposals that an article only gives way to are tied by its clashes over their action alone" {
  articles = overriding_in_two_zones("may land") + "article 1\nmust not keep\narticle 2\n"
  expect topics_in(articles + "may keep") == "north, east"
  expect topics_in(articles + "must land") == "north east"
}

test "proposals are tied by an article that they override, if precedence carries through it" {
  articles = overriding_in_two_zones("must not keep")
    + "article 5\nmust land\narticle 6\nmust not land\narticle 1\nmust not discard\n"
  expect topics_in(articles) == "north, east"
  expect topics_in(articles + "overrides 5") == "north east"
  expect topics_in(articles + "overrides 5\nwhen zone west") == "north, east"
}

test "a link that an amendment only repeats ties nothing" {
  articles = "article 1\nmust not discard\narticle 5\nmust land\narticle 6\nmay discard\n"
    + overriding_in_two_zones("must not keep\n{each("overrides", "exception to")} 5")
  expect topics_in(articles) == "north, east"
  expect topics_in(articles + "proposal a\ndelete 3\nproposal b\ndelete 4") == "north east a b"
}
