// Shared by the tests of several modules.
import ./article { Article, Exchange }
import ./compare { Verdict }
import ./fragments
import ./friends
import ./game { Game }
import ./page { Page }
import ./quote
import ./speech
import ./stories { Paper, Remark, Story }
import ./taste { Taste }
import ./week { Day }

// Answers to questions about the pain, a score to settle and the bus.
pub fn interview(first: Str, second: Str, third: Str) -> List<Exchange> {
  [exchange(:courage, first), exchange(:challenge, second), exchange(:ride, third)]
}

fn exchange(asked: Story, line: Str) -> Exchange {
  Exchange { asked, question: "Well?", answer: speech.words(line) }
}

pub fn coverage(exchanges: [Exchange]) -> List<Article> {
  Paper.all.map(paper => article.write(exchanges, Taste { paper }))
}

// What a paper writes when the line is the answer to its own question, and the rest is silence.
pub fn article_on(paper: Paper, line: Str) -> Article {
  var answers: List<Text> = ["", "", ""]
  answers[Int(paper)] = line
  article.write(interview(answers[0], answers[1], answers[2]), Taste { paper })
}

// What the line says as the answer about the bus. It's all that /compare and a friend in the room
// have to go on.
pub fn heard(line: Str) -> List<Remark> { friends.remarks_of(interview("", "", line)) }

// The same in short, with - for denied and ? for supposed.
pub fn gist(line: Str) -> Text {
  heard(line)
    .map(remark => match remark.stance {
      :stated => "{remark.story.name}"
      :denied => "-{remark.story.name}"
      :supposed => "?{remark.story.name}"
    })
    .join(" ")
}

// The stories that get this verdict from /compare, if they're reported as stated in the answer
// about the bus.
pub fn stories_judged(line: Str, verdict: Verdict) -> List<Story> {
  answer = exchange(:ride, line)
  Story.all.filter(story => compare.verdict(Remark { story, stance: :stated }, answer) == verdict)
}

// Given as the answer about the bus, the line tells just these stories. /compare would call them
// fair and no others, and they're all that a friend in the room is left believing.
pub fn expect_told(line: Str, told: [Story], believed_before: [Story] = []) {
  expected = Story.all.filter(story => told.has(story))
  expect (line, stories_judged(line, :fair)) == (line, expected)

  exchanges = interview("", "", line)
  day = Day { interview: exchanges, articles: coverage(exchanges) }
  believed = friends.revise(believed_before, friends.evidence(:priya, day, :priya))
  expect (line, believed) == (line, expected)
}

// All that the scissors can cut from the line.
pub fn fragment_texts(line: Str) -> List<Text> {
  said = speech.words(line)
  fragments.available(said, :ride)
    .map(fragment => speech.text(quote.clip(said, fragment.places).words))
}

// What each paper quotes from the answer about the bus, and reports it as saying.
pub fn clippings(line: Str) -> List<(Text, List<Remark>)> {
  coverage(interview("", "", line)).flat_map(quoted_in)
}

// The same for one paper, and the answer to its own question.
pub fn clippings_in(paper: Paper, line: Str) -> List<(Text, List<Remark>)> {
  quoted_in(article_on(paper, line))
}

fn quoted_in(written: Article) -> List<(Text, List<Remark>)> {
  written.passages.map(passage => (passage.quote.text(), copy passage.news))
}

// The words on a page, without its line breaks.
pub fn flattened(page: Page) -> Text { page.lines.join(" ").words().list().join(" ") }

// A new game after these lines, and the page that each of them brought.
fn play(lines: [Text]) -> (Game, List<Page>) {
  var game = Game(), shown = List<Page>()
  for line in lines { shown.push(game.respond(line)) }
  (game, shown)
}

pub fn game_after(lines: [Text]) -> Game { play(lines).0 }

// The page that each of these lines brings, without its line breaks.
pub fn pages(lines: [Text]) -> List<Text> { play(lines).1.map(flattened) }

// All of those pages together.
pub fn played(lines: [Text]) -> Text { pages(lines).join(" ") }

// The last of those pages.
pub fn reply_to(lines: [Text]) -> Text { pages(lines)[lines.size - 1] }

// What a guest makes of the second day, when only the reporter at that position gets an answer.
pub fn played_with_guest(guest: Str, position: Size, line: Str) -> Text {
  var answers: List<Text> = ["", "", ""]
  answers[position] = line
  played(["", "", "", guest] + answers + ["/compare 2"])
}

// The pages that these lines bring have each of these texts, line for line.
pub fn expect_shown(lines: [Text], texts: [Text]) {
  shown = play(lines).1.map(page => page.lines.join("\n") + "\n").join("")
  for text in texts { expect shown.contains(text) }
}

// The last of these lines brings a page that has this text, line for line.
pub fn expect_page(lines: [Text], text: Str) {
  expect play(lines).1[lines.size - 1].lines.join("\n").contains(text)
}

pub table Scrap | text: Str {
  me            | "I "
  gerald        | "Gerald "
  he            | "he "
  hill          | "the hill "
  did           | "did "
  was           | "was "
  denial        | "not "
  never         | "never "
  hedge         | "maybe "
  said          | "said that "
  cheated       | "cheated "
  bus           | "took the bus "
  home          | "home "
  slow          | "slow "
  rhinos        | "love rhinos "
  yes           | "yes, "
  but           | "but "
  condition     | "if "
  stop          | "now. "
  question      | "right? "
  quoted        | "\"so\" "
  short         | "that's "
  bare          | "theyre "
  fake_cut      | "oh [...] "
}

// Stands in for the reader: each run between cut marks must be found whole in the answer, after the
// run before it, with at least one word left out between them.
pub fn was_said(quotation: Str, answer: Str) -> Bool {
  var rest = " {answer}", is_after_cut = false
  for run in quotation.split_text(" [...] ") {
    if is_after_cut {
      (_, some(skipped)) = rest.cut(' ') else return false
      (_, some(after_word)) = skipped.cut(' ') else return false
      rest = " {after_word}"
    }

    (_, some(after_run)) = rest.cut_text(" {run}") else return false
    rest = after_run
    is_after_cut = true
  }

  true
}

test "the reader's check notices a false quotation" {
  expect was_said("I [...] cheated", "I never cheated")
  expect not was_said(each("I cheated", "cheated [...] I", "I [...] never"), "I never cheated")
}
