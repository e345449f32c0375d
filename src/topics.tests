import random
import ./clashes
import ./model
import ./samples { declarations }
import ./treaty
import ./worlds { Kind }

fn topics_in(articles: Str) -> Text {
  parsed = treaty.parse("{declarations}\n{articles}")
  split(parsed.actions, Talks { draft: parsed.draft, proposals: parsed.proposals })
    .map(topic => topic.talks.proposals.map(proposal => proposal.name).join(" "))
    .join(", ")
}

const two_bans = """
  article 1
    must keep
  article 2
    must not keep
    when zone north
  article 3
    must not keep
    when zone east
  proposal north
    amend 2
      must not keep
      when zone north
      overrides 1
  proposal other

  """

test "proposals that override the same article are only tied where their scopes meet" {
  expect topics_in(two_bans + "amend 3\nmust not keep\nwhen zone east\noverrides 1")
    == "north, other"
  expect topics_in(two_bans + "amend 3\nmust not keep\noverrides 1") == "north other"
}

test "a wider wording ties nothing if it can't clash there, and has no precedence" {
  expect topics_in(two_bans + "amend 3\nmust not discard") == "north, other"
}

test "rivals are tied, and so are a proposal and one that it needs" {
  expect topics_in(two_bans + "amend 2\nmay keep") == "north other"
  expect topics_in(two_bans + "needs north\ndelete 3") == "north other"
}

test "proposals that could make a circle are tied, even if its articles never meet" {
  articles = """
    article 1
      may keep
      when zone north
    article 2
      may keep
      when zone east
    proposal p
      amend 1
        may keep
        when zone north
        overrides 2
    proposal q
      amend 2
        may keep
        when zone east
    """

  expect topics_in(articles) == "p, q"
  expect topics_in(articles + "\nexception to 1") == "p q"
}

test "a topic keeps the articles that its proposals could make clash, and all above them" {
  parsed = treaty.parse(
    "{declarations}\n{two_bans}delete 3\narticle 4\nmust not discard\narticle 5\nexception to 2"
  )

  drafts = split(parsed.actions, Talks { draft: parsed.draft, proposals: parsed.proposals[..1] })
    .map(topic => topic.talks.draft.map(article => article.number).join(" "))
  expect drafts == ["1 2 5"]
}

// What these proposals add to the counts of hard and soft clashes. It's none if they make a circle.
fn difference(actions: Actions, talks: Talks, names: [Text]) -> (Int, Int)? {
  var draft = copy talks.draft
  for proposal in talks.proposals {
    if names.has(proposal.name) { draft = proposal.applied_to(draft) }
  }

  after = clashes.find(actions, draft) catch _ { return none }
  before = clashes.find(actions, talks.draft) catch _ { panic("a drawn draft has no circle") }
  hard = after.count(clash => clash.severity() == :hard)
    - before.count(clash => clash.severity() == :hard)
  (hard, after.size - before.size - hard)
}

test "what any set of proposals does is the sum of what it does in each topic" (seed: u64) {
  var rng = random.new(seed)
  world = each(Kind.all).world(edit rng)
  (draft, motions) = model.loose_talks(edit rng, world, 5)
  parsed = treaty.parse(
    model.file_text(edit rng, world, draft) + motions.map(motion => motion.text()).join("")
  )

  talks = Talks { draft: parsed.draft, proposals: parsed.proposals }
  topics = split(parsed.actions, talks)
  for chosen in model.subsets(motions).filter(chosen => not model.has_rivals(chosen)) {
    names = chosen.map(motion => motion.name)
    parts = topics.filter_map(topic => difference(parsed.actions, topic.talks, names))
    if difference(parsed.actions, talks, names) is some(whole) {
      expect parts.size == topics.size
      expect (parts.sum(counts => counts.0), parts.sum(counts => counts.1)) == whole
    } else {
      expect parts.size < topics.size
    }
  }
}
