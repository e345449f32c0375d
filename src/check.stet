// The report that `duties check` prints.
import ./clashes { Clash }
import ./phrases
import ./treaty { Treaty }

pub table Verdict | exit_code: u8 {
  consistent      | 0
  clashing        | 1
}

pub data Report { text: Text, verdict: Verdict }

// Fails if the draft's precedence is circular.
pub fn report(treaty: Treaty) -> Report {
  found = clashes.find(treaty.actions, treaty.draft)
  var paragraphs = found.map(clash => describe_clash(treaty, clash))
  paragraphs.push(summary(found.size, treaty.draft.size))

  Report {
    text: paragraphs.join("\n"),
    verdict: if found.is_empty() { :consistent } else { :clashing },
  }
}

fn describe_clash(treaty: Treaty, clash: Clash) -> Text {
  is_permission = clash.first.rule.mode == :may or clash.second.rule.mode == :may
  problem = if is_permission {
    "one rules out what the other permits"
  } else {
    "a party can't obey both"
  }

  var text = "Clash between {clash.first.number} and {clash.second.number}: {problem}\n"
  for side in [clash.first, clash.second] {
    text += "  {phrases.titled("Article", side.number, side.title)}: {phrases.rule(treaty, side.rule)}\n"
  }

  reasons = phrases.reasons(treaty, clash.first.rule, clash.second.rule)
  if not reasons.is_empty() { text += "  Because: {reasons.join(", ")}\n" }
  text += "  Example: {phrases.situation(treaty, clash.example)}\n"
  text + "  Extent:  {phrases.extent(treaty, clash.situations)}\n"
}

fn summary(clash_count: Int, article_count: Int) -> Text {
  "{clash_count.with_noun("unresolved clash", "unresolved clashes")} among {article_count.with_noun("article")}.\n"
}
