// Shared by the tests of several modules.
import ./article { Article, Exchange }
import ./compare
import ./friends
import ./game { Game }
import ./page { Page }
import ./speech
import ./stories { Paper, Remark, Story }
import ./taste { Taste }
import ./week { Day }

// Answers to questions about the pain, a score to settle and the bus.
pub fn interview(first: Str, second: Str, third: Str) -> List<Exchange> {
  [exchange(:courage, first), exchange(:challenge, second), exchange(:ride, third)]
}

fn exchange(asked: Story, line: Str) -> Exchange {
  Exchange { asked, question: "Well?", answer: speech.words(line) }
}

pub fn coverage(exchanges: [Exchange]) -> List<Article> {
  Paper.all.map(paper => article.write(exchanges, Taste { paper }))
}

// Given as the answer about the bus, the line tells just these stories. /compare would call them
// fair and no others, and they're all that a friend in the room comes to believe.
pub fn expect_told(line: Str, told: [Story]) {
  exchanges = interview("", "", line)
  expected = Story.all.filter(story => told.has(story))
  fair = Story.all.filter(
    story => compare.verdict(Remark { story, stance: :stated }, exchanges[2]) == :fair
  )
  expect (line, fair) == (line, expected)

  day = Day { interview: exchanges, articles: coverage(exchanges) }
  expect (line, friends.revise([], friends.evidence(:priya, day, :priya))) == (line, expected)
}

// The words on a page, without its line breaks.
pub fn flattened(page: Page) -> Text { page.lines.join(" ").words().list().join(" ") }

// All that a new game prints for these lines, without its line breaks.
pub fn played(lines: [Text]) -> Text {
  var game = Game(), shown = List<Text>()
  for line in lines { shown.push(flattened(game.respond(line))) }
  shown.join(" ")
}

pub table Scrap | text: Str {
  me            | "I "
  gerald        | "Gerald "
  he            | "he "
  hill          | "the hill "
  did           | "did "
  was           | "was "
  denial        | "not "
  never         | "never "
  hedge         | "maybe "
  said          | "said that "
  cheated       | "cheated "
  bus           | "took the bus "
  home          | "home "
  slow          | "slow "
  rhinos        | "love rhinos "
  yes           | "yes, "
  but           | "but "
  condition     | "if "
  stop          | "now. "
  question      | "right? "
  quoted        | "\"so\" "
  short         | "that's "
  bare          | "theyre "
  fake_cut      | "oh [...] "
}

// Stands in for the reader: each run between cut marks must be found whole in the answer, after the
// run before it, with at least one word left out between them.
pub fn was_said(quotation: Str, answer: Str) -> Bool {
  var rest = " {answer}", is_after_cut = false
  for run in quotation.split_text(" [...] ") {
    if is_after_cut {
      (_, some(skipped)) = rest.cut(' ') else return false
      (_, some(after_word)) = skipped.cut(' ') else return false
      rest = " {after_word}"
    }

    (_, some(after_run)) = rest.cut_text(" {run}") else return false
    rest = after_run
    is_after_cut = true
  }

  true
}
