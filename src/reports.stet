// What the commands' reports share: their type, and the lines about a clash and what becomes of it.
import ./audience { Remarks }
import ./clashes { Clash }
import ./phrases
import ./regions { Region }
import ./treaty { Treaty }

// `errors` has a message for each proposal that couldn't be tried.
pub data Report { text: Text, has_clashes: Bool, errors: List<Text> }

pub fn between(clash: Clash) -> Text { "between {clash.first.number} and {clash.second.number}" }

pub fn count_clashes(count: Int) -> Text {
  count.with_noun("unresolved clash", "unresolved clashes")
}

// The rest of a line that ends with "clash", and then the details.
pub fn describe_clash(treaty: Treaty, clash: Clash, indent: Str) -> Text {
  var text = "{between(clash)}: {clash.severity().heading}\n"
  for side in [clash.first, clash.second] {
    label = phrases.titled("Article", side.number, side.title)
    text += "{indent}{label}: {phrases.rule(treaty, side.rule)}\n"
  }

  reasons = phrases.reasons(treaty, clash.first.rule, clash.second.rule)
  if not reasons.is_empty() { text += "{indent}Because: {reasons.join(", ")}\n" }
  text += "{indent}Example: {phrases.situation(treaty, clash.example)}\n"
  text + "{indent}Extent: {phrases.extent(treaty, clash.situations)}\n"
}

pub fn describe_new_clash(treaty: Treaty, clash: Clash) -> Text {
  "  Causes a new clash {describe_clash(treaty, clash, "    ")}"
}

// The last line about a proposal or a package.
pub fn describe_left(count: Int) -> Text { "  Would leave {count_clashes(count)}\n" }

pub fn describe_remarks(treaty: Treaty, clash: Clash, remarks: Remarks) -> Text {
  if remarks.is_removed { return "  Removes the clash {between(clash)}\n" }
  var text = ""
  if remarks.new_severity is some(severity) {
    verb = if severity == :hard { "Hardens" } else { "Softens" }
    text += "  {verb} the clash {between(clash)}: {severity.heading}\n"
  }

  if remarks.only_for_others is some(example) {
    text += "    Only for other parties\n    Example: {phrases.situation(treaty, example)}\n"
  }

  if remarks.still_in is some(remaining) {
    text += "  Narrows the clash {between(clash)}\n"
    text += if remaining.is_empty() {
      "    Still in: 0 situations for this party, but some for others\n"
    } else {
      describe_part(treaty, "Still in", remaining)
    }
  }

  if remarks.newly_in is some(added) {
    text += "  Spreads the clash {between(clash)}\n" + describe_part(treaty, "Newly in", added)
  }

  text
}

fn describe_part(treaty: Treaty, label: Str, part: Region) -> Text {
  example = part.first() else panic("a clash has a situation")
  "    {label}: {phrases.extent(treaty, part)}\n    Example: {phrases.situation(treaty, example)}\n"
}
