import random
import ./draws
import ./model { Motion }
import ./model_report
import ./reader
import ./samples { declarations }
import ./worlds { Kind }

// The last lines of the report, when `count` rivals each settle one clash, and one proposal
// another.
fn ending(count: Size) -> Text {
  rivals = List.filled_by(count, at => "proposal p{at}\ndelete 1\n").join("")
  articles = "article 1\nmust keep\narticle 2\nmust not keep\narticle 3\nmay land\n"
  text = report(reader.parse("{declarations}\n{articles}{rivals}proposal q\ndelete 3"), []).text
  copy (text.split_text("\n\n").last() else panic("a text has a last part"))
}

test ending {
  1 => "1 best package.\n"
  2 => "In every best package: q\n2 best packages.\n"
  5 => "In every best package: q\n5 best packages.\n"
  6 => "In every best package: q\n6 best packages, 5 shown.\n"
}

test "the report agrees with the model when the proposals fall into several topics" (seed: u64) {
  var rng = random.new(seed)
  world = each(Kind.all).world(edit rng)
  (draft, motions) = draws.loose_talks(edit rng, world, 5)
  text = draws.file_text(edit rng, world, draft, motions)
  expect model_report.findings(report(reader.parse(text), []).text)
    == model_report.expected_settlement(world, draft, motions)
}

// Few drawn proposals need one that adds an article, so here some are made to.
test "the report agrees with the model when proposals name what their needs add" (seed: u64) {
  var rng = random.new(seed)
  world = each(Kind.all).world(edit rng)
  (draft, drawn) = draws.loose_talks(edit rng, world, 3)
  var motions = drawn
  for edit motion in motions {
    if rng.below(3) > 0 { motion.needs.push(["a", "b"][rng.below(2)]) }
  }

  for (name, number) in [("a", 30), ("b", 31)] {
    clause = draws.random_clause(edit rng, world, number, [draft[rng.below(draft.size)].number])
    motions.push(Motion { name, additions: [clause] })
  }

  motions[3].needs.push("b")
  draws.link_to_needed(edit rng, edit motions)
  text = draws.file_text(edit rng, world, draft, motions)
  expect model_report.findings(report(reader.parse(text), []).text)
    == model_report.expected_settlement(world, draft, motions)
}
