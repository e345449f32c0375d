import random
import ./model
import ./model_report
import ./samples { declarations }
import ./worlds { Kind }

// The last lines of the report, when `count` rivals each settle one clash, and one proposal
// another.
fn ending(count: Size) -> Text {
  rivals = List.filled_by(count, at => "proposal p{at}\ndelete 1\n").join("")
  articles = "article 1\nmust keep\narticle 2\nmust not keep\narticle 3\nmay land\n"
  text = report(treaty.parse("{declarations}\n{articles}{rivals}proposal q\ndelete 3"), []).text
  copy (text.split_text("\n\n").last() else panic("a text has a last part"))
}

test ending {
  1 => "1 best package.\n"
  2 => "In every best package: q\n2 best packages.\n"
  5 => "In every best package: q\n5 best packages.\n"
  6 => "In every best package: q\n6 best packages, 5 shown.\n"
}

test "the report agrees with the model when the proposals fall into several topics" (seed: u64) {
  var rng = random.new(seed)
  world = each(Kind.all).world(edit rng)
  (draft, motions) = model.loose_talks(edit rng, world, 5)
  text = model.file_text(edit rng, world, draft) + motions.map(motion => motion.text()).join("")
  expect model_report.findings(report(treaty.parse(text), []).text)
    == model_report.expected_settlement(world, draft, motions)
}
