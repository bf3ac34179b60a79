// For students of the news: the transcript, and each article set beside it.
import ./article { Article, Exchange, Passage }
import ./meaning
import ./newsprint
import ./page { Page }
import ./speech
import ./stories { Remark, Stance }

fn answer_text(exchange: Exchange) -> Text {
  if exchange.answer.is_empty() { "(silence)" } else { speech.text(exchange.answer) }
}

pub fn print_transcript(edit page: Page, interview: [Exchange]) {
  for exchange in interview {
    page.paragraph(exchange.question, "{exchange.asked.paper.reporter}: ".pad_end(13))
    page.add(answer_text(exchange), "You: ".pad_end(13))
  }
}

// What the whole answer did with the story that a paper reported, if it did something else.
pub type Verdict = fair | changed_from(Stance) | invented

pub fn verdict(news: Remark, exchange: Exchange) -> Verdict {
  in_full = meaning.understand(exchange.answer, exchange.asked)
  if in_full.has(news) { return :fair }

  said = in_full.last_where(remark => remark.story == news.story) else return :invented
  :changed_from(said.stance)
}

table past_tense(stance: Stance) -> Str {
  :stated   => "said"
  :denied   => "denied"
  :supposed => "only supposed"
}

fn explanation(news: Remark, exchange: Exchange) -> Text {
  gist = stories.to_your_face(news.story)
  match verdict(news, exchange) {
    :fair => "Fair. You {past_tense(news.stance)} that {gist}."
    :changed_from(stance) => "Twisted. In full, you {past_tense(stance)} that {gist}."
    :invented => "Twisted. In full, you never {past_tense(news.stance)} that {gist}."
  }
}

fn print_passage(edit page: Page, passage: Passage, exchange: Exchange) {
  page.add(passage.quote.in_context(exchange.answer), "  You said: ")
  page.add(passage.quote.text(), "  Printed:  ")
  for news in passage.news { page.add(explanation(news, exchange), "  Verdict:  ") }
}

// Every answer is shown, including those that the paper passed over.
pub fn print_comparison(edit page: Page, written: Article, interview: [Exchange]) {
  page.heading(written.paper.title.upper_ascii(), "-")
  page.add(newsprint.headline(written), "  ")
  for source, exchange in interview {
    page.paragraph(exchange.question, "  Asked:    ")
    if written.passages.first_where(passage => passage.source == source) is some(passage) {
      print_passage(edit page, passage, exchange)
    } else {
      page.add(answer_text(exchange), "  You said: ")
      page.add("(nothing)", "  Printed:  ")
    }
  }
}
