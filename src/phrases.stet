// Puts rules, situations and conflicts into the treaty's own words.
import big
import ./actions { Action, Rule }
import ./articles { CircularPrecedence }
import ./audience { Audience }
import ./regions { Dimension, Region, Situation }
import ./treaty { Treaty }

// As in "Article 4 (Landing obligation)".
pub fn titled(label: Str, name: Str, title: Str) -> Text {
  if title.is_empty() { "{label} {name}" } else { "{label} {name} ({title})" }
}

// A paragraph to open a report with, if it isn't for everyone.
pub fn addressee(treaty: Treaty, audience: Audience) -> Text {
  :party(party) = audience else return ""
  "For party {treaty.vocabulary.values(:party)[party]}\n\n"
}

// A paragraph to open a report with, if it isn't about the draft as written.
pub fn adoptions(treaty: Treaty) -> Text {
  names = treaty.adopted.map(proposal => proposal.name)
  if names.is_empty() { "" } else { "As if adopted: {names.join(", ")}\n\n" }
}

pub fn rule(treaty: Treaty, given: Rule) -> Text {
  "{given.mode.words} {treaty.vocabulary.action_name(given.action)}"
}

pub fn situation(treaty: Treaty, given: Situation) -> Text {
  Dimension.all
    .map(dimension => {
      "{dimension.name} {treaty.vocabulary.values(dimension)[given.values[Int(dimension)]]}"
    })
    .join(", ")
}

pub fn size(region: Region) -> Text {
  count = region.count()
  if count == big.Nat.from_u64(1) { "1 situation" } else { "{count.decimal()} situations" }
}

// The region's size, and the narrowest single condition that all of it meets.
pub fn extent(treaty: Treaty, region: Region) -> Text {
  limits = Dimension.all.filter_map(dimension => limit(treaty, region, dimension))
  if limits.is_empty() { size(region) } else { "{size(region)}, within {limits.join(" and ")}" }
}

// Names the region's values, or those that it lacks if they're fewer. It's none if it has them all.
fn limit(treaty: Treaty, region: Region, dimension: Dimension) -> Text? {
  names = treaty.vocabulary.values(dimension)
  inside = region.values_of(dimension)
  outside = inside.complement(names.size)
  if outside.is_empty() { return none }

  (word, listed) = if outside.count() < inside.count() { (" not", outside) } else { ("", inside) }
  "{dimension.name}{word} {listed.list().map(value => names[value]).join(", ")}"
}

// The declarations that make two conflicting rules conflict. There are none if they plainly do.
pub fn reasons(treaty: Treaty, a: Rule, b: Rule) -> List<Text> {
  if a.mode == :must_not { return implications(treaty, b.action, a.action) }
  if b.mode == :must_not { return implications(treaty, a.action, b.action) }

  (left, right) = treaty.actions.exclusion(a.action, b.action) else panic("the rules conflict")
  var steps = implications(treaty, a.action, left) + implications(treaty, b.action, right)
  steps.push(
    "{treaty.vocabulary.action_name(left)} excludes {treaty.vocabulary.action_name(right)}"
  )
  steps
}

fn implications(treaty: Treaty, action: Action, involved: Action) -> List<Text> {
  names = treaty.actions.chain(action, involved).map(step => treaty.vocabulary.action_name(step))
  List.filled_by(names.size - 1, at => "{names[at]} implies {names[at + 1]}")
}

pub fn circle(found: CircularPrecedence) -> Text {
  links = List.filled_by(found.steps.size, at => {
    step = found.steps[at]
    verb = if step.is_exception { "is an exception to" } else { "overrides" }
    "{step.number} {verb} {found.steps[(at + 1) % found.steps.size].number}"
  })

  "circular precedence: {links.join(", ")}"
}
