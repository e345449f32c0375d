// The report that `duties check` prints.
import ./articles { CircularPrecedence, have_own_numbers }
import ./clashes { Clash, Severity }
import ./phrases
import ./proposals { Comparison, Effect, Proposal, Reach }
import ./regions { Region }
import ./treaty { Treaty }

// `errors` has a message for each proposal that couldn't be tried.
pub data Report { text: Text, has_clashes: Bool, errors: List<Text> }

// What came of trying one proposal, alone, on the draft.
data Trial { proposal: read Proposal, outcome: Outcome }
type Outcome = compared(Comparison) | circular(CircularPrecedence) | not_tried(reason: Text)

// Fails if the draft's own precedence is circular.
pub fn report(treaty: Treaty) -> Report {
  found = clashes.find(treaty.actions, treaty.draft)
  var trials = List<Trial>(), errors = List<Text>()
  for proposal in treaty.proposals {
    outcome = try_proposal(treaty, found, proposal)
    if outcome is :circular(circle) {
      errors.push("proposal {proposal.name}: {phrases.circle(circle)}")
    }

    trials.push(Trial { proposal, outcome })
  }

  var text = phrases.adoptions(treaty)
  for at, clash in found {
    text += "Clash {describe_clash(treaty, clash, "  ")}"
    if not trials.is_empty() { text += "  Removed by: {removers(trials, at)}\n" }
    text += "\n"
  }

  for trial in trials { text += describe_trial(treaty, found, trial) + "\n" }

  text += "{count_clashes(found.size)} among {treaty.draft.size.with_noun("article")}.\n"
  Report { text, has_clashes: not found.is_empty(), errors }
}

fn try_proposal(treaty: Treaty, before: [Clash], proposal: Proposal) -> Outcome {
  proved require have_own_numbers(proposal.wordings)

  if treaty.obstacle(proposal) is some(reason) { return :not_tried(reason) }
  after = clashes.find(treaty.actions, proposal.applied_to(treaty.draft)) catch circle {
    return :circular(circle)
  }

  :compared(proposals.compare(before, after))
}

fn between(clash: Clash) -> Text { "between {clash.first.number} and {clash.second.number}" }

fn count_clashes(count: Int) -> Text { count.with_noun("unresolved clash", "unresolved clashes") }

// The rest of a line that ends with "clash", and then the details.
fn describe_clash(treaty: Treaty, clash: Clash, indent: Str) -> Text {
  var text = "{between(clash)}: {clash.severity().heading}\n"
  for side in [clash.first, clash.second] {
    label = phrases.titled("Article", side.number, side.title)
    text += "{indent}{label}: {phrases.rule(treaty, side.rule)}\n"
  }

  reasons = phrases.reasons(treaty, clash.first.rule, clash.second.rule)
  if not reasons.is_empty() { text += "{indent}Because: {reasons.join(", ")}\n" }
  text += "{indent}Example: {phrases.situation(treaty, clash.example)}\n"
  text + "{indent}Extent: {phrases.extent(treaty, clash.situations)}\n"
}

// The proposals that remove the clash at this position.
fn removers(trials: [Trial], at: Size) -> Text {
  var names = List<Text>()
  for trial in trials {
    if trial.outcome is :compared(comparison) and comparison.effects[at] is :removed {
      warning = if comparison.has_side_effects() { " (but it causes another)" } else { "" }
      names.push("{trial.proposal.name}{warning}")
    }
  }

  if names.is_empty() { "no proposal" } else { names.join(", ") }
}

fn describe_trial(treaty: Treaty, before: [Clash], trial: Trial) -> Text {
  details = match trial.outcome {
    :compared(comparison) => describe_comparison(treaty, before, comparison)
    :circular(circle) => "  Error: {phrases.circle(circle)}\n"
    :not_tried(reason) => "  Not tried: {reason}\n"
  }

  "{phrases.titled("Proposal", trial.proposal.name, trial.proposal.title)}\n{details}"
}

fn describe_comparison(treaty: Treaty, before: [Clash], comparison: Comparison) -> Text {
  var text = ""
  for at, effect in comparison.effects { text += describe_effect(treaty, before[at], effect) }
  for clash in comparison.new_clashes {
    text += "  Causes a new clash {describe_clash(treaty, clash, "    ")}"
  }

  if text.is_empty() { text = "  Changes no clash\n" }
  left = comparison.effects.count(effect => effect is not :removed) + comparison.new_clashes.size
  text + "  Would leave {count_clashes(left)}\n"
}

fn describe_effect(treaty: Treaty, clash: Clash, effect: Effect) -> Text {
  match effect {
    :removed => "  Removes the clash {between(clash)}\n"
    :remains(none, reach) => describe_reach(treaty, clash, reach)
    :remains(some(severity), reach) =>
      describe_new_severity(clash, severity) + describe_reach(treaty, clash, reach)
  }
}

fn describe_new_severity(clash: Clash, severity: Severity) -> Text {
  verb = if severity == :hard { "Hardens" } else { "Softens" }
  "  {verb} the clash {between(clash)}: {severity.heading}\n"
}

fn describe_reach(treaty: Treaty, clash: Clash, reach: Reach) -> Text {
  match reach {
    :same => ""
    :narrowed(remaining) =>
      "  Narrows the clash {between(clash)}\n" + describe_part(treaty, "Still in", remaining)
    :spread(added) =>
      "  Spreads the clash {between(clash)}\n" + describe_part(treaty, "Newly in", added)
  }
}

fn describe_part(treaty: Treaty, label: Str, part: Region) -> Text {
  example = part.first() else panic("a clash has a situation")
  "    {label}: {phrases.extent(treaty, part)}\n    Example: {phrases.situation(treaty, example)}\n"
}
