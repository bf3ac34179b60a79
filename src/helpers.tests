// Shared by the tests of several modules.
import ./article { Article, Exchange }
import ./page { Page }
import ./speech
import ./stories { Paper, Story }
import ./taste { Taste }

// Answers to questions about the pain, a score to settle and the bus.
pub fn interview(first: Str, second: Str, third: Str) -> List<Exchange> {
  [exchange(:courage, first), exchange(:challenge, second), exchange(:ride, third)]
}

fn exchange(asked: Story, line: Str) -> Exchange {
  Exchange { asked, question: "Well?", answer: speech.words(line) }
}

pub fn coverage(exchanges: [Exchange]) -> List<Article> {
  Paper.all.map(paper => article.write(exchanges, Taste { paper }))
}

// The words on a page, without its line breaks.
pub fn flattened(page: Page) -> Text { page.lines.join(" ").words().list().join(" ") }
