// Reads a treaty file: its declarations, and then its articles.
import ./actions { Actions }
import ./articles { Article }
import ./lines { Line, Mistake }
import ./vocabulary { Vocabulary }
import ./wording { read_article }

pub data Treaty { vocabulary: Vocabulary, actions: Actions, draft: List<Article> }

// A heading, whose first word has been taken, and the lines up to the next one.
data Section { heading: Line, body: List<Line> = [] }

// Fails with the first Mistake that it meets.
pub fn parse(text: Str) -> Treaty {
  var declarations = List<Line>(), sections = List<Section>()
  for line in lines.split(text) {
    var heading = copy line
    if heading.eat("article") {
      sections.push(Section { heading })
    } else if edit sections.last() is some(section) {
      section.body.push(line)
    } else {
      declarations.push(line)
    }
  }

  vocabulary = Vocabulary(declarations)
  if vocabulary.missing_dimension() is some(dimension) {
    fail Mistake {
      line: sections.first()?.heading.number else 1,
      message: "a `{dimension.name}:` line has to come before the articles",
    }
  }

  actions = vocabulary.actions()
  known = article_numbers(sections)
  draft = sections.map(section => read_article(vocabulary, known, section.heading, section.body))
  Treaty { vocabulary, actions, draft }
}

fn Section.number(self) -> Text {
  var heading = copy @heading
  heading.word("an article number")
}

// These are gathered first, since an article may name a later one.
fn article_numbers(sections: [Section]) -> Set<Text> {
  var numbers = Set<Text>()
  for section in sections {
    number = section.number()
    if not numbers.add(number) {
      fail section.heading.mistake("there is already an article {number}")
    }
  }

  numbers
}
