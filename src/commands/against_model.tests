// Compares all three commands with the model, on drawn treaties and command lines.
import random
import server/scenarios { CommandResult, run_command }
import /src/draws
import /src/main { with_draft }
import /src/model { Clause, Motion }
import /src/model_report
import /src/worlds { Kind, World }

// A drawn treaty with four proposals, some of which are to be adopted.
data Negotiation {
  world: World,
  draft: List<Clause>,
  open: List<Motion>,
  adopted: List<Motion>,
  text: Text,
}

fn random_negotiation(edit rng: random.Rng, kind: Kind, adoptions_in_ten: Int = 7) -> Negotiation {
  world = kind.world(edit rng)
  draft = draws.random_draft(edit rng, world)
  motions = draws.random_motions(edit rng, world, ["p", "q", "r", "s"], draft)
  text = draws.file_text(edit rng, world, draft, motions)
  var adopted = List<Motion>()
  for motion in motions {
    // Rivals and missing needs are refused at once, so most adoptions have neither.
    together = if rng.below(5) == 0 { [motion] } else { model.with_needs(motions, motion) }
    added = together.filter(other => not adopted.has(other))
    if rng.below(10) < (if model.has_rivals(adopted + added) { 1 } else { adoptions_in_ten }) {
      adopted += added
    }
  }

  open = motions.filter(motion => not adopted.has(motion))
  Negotiation { world, draft: model.amended(draft, adopted), open, adopted, text }
}

fn Negotiation.options(self) -> Text { @adopted.map(motion => " --adopt {motion.name}").join("") }

// How the message begins, if every command should stop without a report.
fn Negotiation.refusal(self) -> Str? {
  if model.has_rivals(@adopted) or model.lacks_a_need(@adopted) {
    return "duties: draft: can't adopt "
  }

  if model.is_circular(@draft) { "duties: draft: circular precedence: " } else { none }
}

fn expect_refusal(run: CommandResult, opening: Str) {
  expect run.exit_code == 2 and run.stdout == "" and run.stderr.starts_with(opening)
}

fn expect_model_check(negotiation: Negotiation, party: Size? = none) {
  option = if party is some(value) { " --party {worlds.value_word(value)}" } else { "" }
  run = run_command("check draft{negotiation.options()}{option}")
  if negotiation.refusal() is some(opening) { return expect_refusal(run, opening) }

  expected = model_report.expected_findings(
    negotiation.world, negotiation.draft, negotiation.open, negotiation.adopted, party,
  )
  expect model_report.findings(run.stdout) == expected
  circles = expected.count(line => line == "Error: circular")
  has_clashes = expected.any(line => line.starts_with("Clash between"))
  expect run.stderr.lines().size == circles
  expect run.exit_code == if circles > 0 { 2 } else if has_clashes { 1 } else { 0 }
}

fn expect_model_explain(negotiation: Negotiation, point: worlds.Point) {
  situation =
    List.filled_by(5, axis => " --{worlds.dimensions[axis]} {worlds.value_word(point[axis])}")
  run = run_command("explain draft{situation.join("")}{negotiation.options()}")
  if negotiation.refusal() is some(opening) { return expect_refusal(run, opening) }

  expect model_report.statuses(run.stdout)
    == model_report.expected_statuses(negotiation.world, negotiation.draft, point)
  has_clashes =
    model.clashes_in(negotiation.world, negotiation.draft).any((_, points) => points.has(point))
  expect run.stderr == "" and run.exit_code == if has_clashes { 1 } else { 0 }
}

test "check and explain agree with the model, whatever is adopted and in whatever order" (seed: u64)
    with scenarios {
  var rng = random.new(seed)
  negotiation = random_negotiation(edit rng, each(Kind.all))
  point = draws.random_point(edit rng, negotiation.world)
  var reordered = copy negotiation
  reordered.adopted.reverse()
  if reordered.adopted.size > 2 { rng.shuffle(edit reordered.adopted) }
  with_draft(negotiation.text, () => {
    for version in [negotiation, reordered] {
      expect_model_check(version)
      expect_model_explain(version, point)
    }
  })
}

test "each party's report agrees with the model, whatever is adopted" (seed: u64) with scenarios {
  var rng = random.new(seed)
  negotiation = random_negotiation(edit rng, each(Kind.all), adoptions_in_ten: 2)
  with_draft(negotiation.text, () => {
    for party in 0..negotiation.world.sizes[0] { expect_model_check(negotiation, party) }
  })
}

// The two articles of each clash that these lines say is there, as in "4 and 8".
fn clashes_named(lines: [Text]) -> Set<Text> {
  Set.of(
    lines
      .filter(line => not line.starts_with("Removes"))
      .filter_map(line => line.cut_text("lash between ").1.map(rest => copy rest.cut(':').0))
  )
}

// `shown` has a package's lines. Both its list of clashes and its count have to come true.
fn expect_as_promised(negotiation: Negotiation, shown: [Text]) {
  names = shown[0].cut_text(": ").1 else panic("a package has a heading")
  options = if names == "no proposals" { "" } else { " --adopt " + names.replace(",", " --adopt") }
  report = model_report.findings(run_command("check draft{negotiation.options()}{options}").stdout)
  found = clashes_named(report.filter(line => line.starts_with("Clash")))
  expect found == clashes_named(shown)
  expect shown[shown.size - 1].starts_with("Would leave {found.size} ")
}

test "settle agrees with the model, and each package leaves what it says" (seed: u64)
    with scenarios {
  var rng = random.new(seed)
  negotiation = random_negotiation(edit rng, each(Kind.all), adoptions_in_ten: 1)
  var left = List<Motion>(), command = "settle draft{negotiation.options()}"
  for motion in negotiation.open {
    if rng.below(8) == 0 { command += " --reject {motion.name}" } else { left.push(motion) }
  }

  with_draft(negotiation.text, () => {
    run = run_command(command)
    if negotiation.refusal() is some(opening) { return expect_refusal(run, opening) }

    expected = model_report.expected_settlement(
      negotiation.world, negotiation.draft, left, negotiation.adopted,
    )
    expect model_report.findings(run.stdout) == expected and run.stderr == ""
    expect run.exit_code == if expected.has("Would leave 0 unresolved clashes") { 0 } else { 1 }
    for paragraph in run.stdout.split_text("\n\n") {
      if paragraph.starts_with("Package") {
        expect_as_promised(negotiation, model_report.findings(paragraph))
      }
    }
  })
}
