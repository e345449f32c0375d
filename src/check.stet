// The report that `duties check` prints.
import ./articles { CircularPrecedence, have_own_numbers, rank }
import ./audience { Audience, Remarks, lists_any_of_its_own }
import ./clashes { Clash, are_the_clashes, is_clash }
import ./outcomes { comparison_is_true, is_true }
import ./packages
import ./phrases
import ./proposals { Comparison, Proposal }
import ./regions { Situation }
import ./reports { Report }
import ./treaty { Treaty }

// What came of trying one proposal on the draft. `partners` names the open ones that it needs.
data Trial { proposal: read Proposal, partners: List<Text>, outcome: Outcome }
type Outcome = compared(Comparison) | circular(CircularPrecedence) | not_tried(reason: Text)

// Fails if the draft's own precedence is circular.
pub fn report(treaty: Treaty, audience: Audience = :everyone) -> Report {
  claim if fails { rank(treaty.draft) fails _ }

  // It says that there's a clash just when the audience has one.
  claim if succeeds {
    rank(treaty.draft) returns ranking
      and result.has_clashes == any a: Int {
        any b: Int {
          any situation: Situation {
            audience.has(situation) and is_clash(treaty.actions, ranking.articles, a, b, situation)
          }
        }
      }
  }

  found = clashes.find(treaty.actions, treaty.draft)
  var trials = List<Trial>(), errors = List<Text>()
  for at, together in packages.with_needs(treaty.proposals) {
    proposal = treaty.proposals[at]
    outcome = try_proposal(treaty, found, packages.combined(treaty.proposals, together))
    if outcome is :circular(circle) {
      errors.push("proposal {proposal.name}: {phrases.circle(circle)}")
    }

    partners = packages.names(treaty.proposals, together).filter(name => name != proposal.name)
    trials.push(Trial { proposal, partners, outcome })
  }

  listed = audience.listed(found)
  proof lists_any_of_its_own(audience, treaty.actions, rank(treaty.draft).articles, found)
  var text = phrases.addressee(treaty, audience) + phrases.adoptions(treaty)
  for at in listed {
    text += "Clash {reports.describe_clash(treaty, audience.shown(found[at]), "  ")}"
    if not trials.is_empty() { text += "  Removed by: {removers(trials, at)}\n" }
    text += "\n"
  }

  for trial in trials {
    text += describe_trial(treaty, audience, found, trial) + "\n"
  }

  text += "{reports.count_clashes(listed.size)} among {treaty.draft.size.with_noun("article")}.\n"
  Report { text, has_clashes: not listed.is_empty(), errors }
}

fn try_proposal(treaty: Treaty, before: [Clash], proposal: Proposal) -> Outcome {
  proved require have_own_numbers(proposal.wordings)
  proved require rank(treaty.draft) returns ranking
    and are_the_clashes(treaty.actions, ranking.articles, before)
  claim (result is :not_tried(_)) == treaty.has_adopted_rival(proposal)
  claim if proposal.applied_to(treaty.draft) returns amended {
    match result {
      :not_tried(_) => true
      :circular(_) => rank(amended) fails _
      :compared(comparison) => rank(treaty.draft) returns ranking
        and rank(amended) returns reranked
        and is_true(comparison, treaty.actions, ranking.articles, before, reranked.articles)
    }
  }

  if treaty.obstacle(proposal) is some(reason) { return :not_tried(reason) }
  draft = proposal.applied_to(treaty.draft)
  after = clashes.find(treaty.actions, draft) catch circle { return :circular(circle) }
  proof comparison_is_true(
    treaty.actions,
    rank(treaty.draft).articles,
    before,
    rank(draft).articles,
    after,
  )
  :compared(proposals.compare(before, after))
}

// The proposals that remove the clash at this position.
fn removers(trials: [Trial], at: Size) -> Text {
  var names = List<Text>()
  for trial in trials {
    if trial.outcome is :compared(comparison) and comparison.effects[at] is :removed {
      warning = if comparison.has_side_effects() { " (but it causes another)" } else { "" }
      names.push("{trial.proposal.name}{warning}")
    }
  }

  if names.is_empty() { "no proposal" } else { names.join(", ") }
}

fn describe_trial(treaty: Treaty, audience: Audience, before: [Clash], trial: Trial) -> Text {
  details = match trial.outcome {
    :compared(comparison) => describe_comparison(treaty, audience, before, comparison)
    :circular(circle) => "  Error: {phrases.circle(circle)}\n"
    :not_tried(reason) => "  Not tried: {reason}\n"
  }

  var text = "{phrases.titled("Proposal", trial.proposal.name, trial.proposal.title)}\n"
  if not trial.partners.is_empty() { text += "  Together with: {trial.partners.join(", ")}\n" }
  text + details
}

fn describe_comparison(
  treaty: Treaty,
  audience: Audience,
  before: [Clash],
  comparison: Comparison,
) -> Text {
  var text = ""
  for at, effect in comparison.effects {
    text += reports.describe_remarks(
      treaty,
      before[at],
      audience.remarks(before[at].situations, effect),
    )
  }

  for clash in comparison.new_clashes {
    text += reports.describe_new_clash(treaty, audience.shown(clash))
  }

  if text.is_empty() { text = "  Changes no clash\n" }
  text + reports.describe_left(audience.count_left(before, comparison))
}
