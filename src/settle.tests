import ./samples { declarations }

// The last lines of the report, when `count` rivals each settle one clash, and one proposal
// another.
fn ending(count: Size) -> Text {
  rivals = List.filled_by(count, at => "proposal p{at}\ndelete 1\n").join("")
  articles = "article 1\nmust keep\narticle 2\nmust not keep\narticle 3\nmay land\n"
  text = report(treaty.parse("{declarations}\n{articles}{rivals}proposal q\ndelete 3"), []).text
  copy (text.split_text("\n\n").last() else panic("a text has a last part"))
}

test ending {
  1 => "1 best package.\n"
  2 => "In every best package: q\n2 best packages.\n"
  5 => "In every best package: q\n5 best packages.\n"
  6 => "In every best package: q\n6 best packages, 5 shown.\n"
}
