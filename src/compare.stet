// For students of the news: the transcript, and each article set beside it.
import ./article { Article, Exchange, Passage }
import ./friends { Friend }
import ./meaning
import ./newsprint
import ./page { Page }
import ./speech
import ./stories { Remark, Stance, Story }
import ./week { Day }

fn answer_text(exchange: Exchange) -> Text {
  claim exchange.answer.is_empty() or result == speech.text(exchange.answer)

  if exchange.answer.is_empty() { "(silence)" } else { speech.text(exchange.answer) }
}

pub fn print_transcript(edit page: Page, interview: [Exchange]) {
  // Each question is followed by all of its answer.
  spec start = (old page).blocks.size
  claim page.blocks.size == start + 2 * interview.size
  claim every at, exchange in interview {
    page.blocks[start + 2 * at].text == exchange.question
      and page.blocks[start + 2 * at + 1].text == answer_text(exchange)
  }

  for exchange in interview {
    page.paragraph(exchange.question, "{exchange.asked.paper.reporter}: ".pad_end(13))
    page.add(answer_text(exchange), "You: ".pad_end(13))
  }
}

// What the whole answer did with the story that a paper reported, if it did something else.
pub type Verdict = fair | changed_from(Stance) | invented

// `in_full` is all that the answer says, in order. If it didn't say the news, what counts is its
// last word on that story.
pub spec fn is_right(given: Verdict, news: Remark, in_full: [Remark]) -> Bool {
  match given {
    :fair => in_full.has(news)
    :invented => every remark in in_full { remark.story != news.story }
    :changed_from(stance) => not in_full.has(news) and any at, remark in in_full {
      remark.story == news.story
        and remark.stance == stance
        and every later in at + 1..in_full.size { in_full[later].story != news.story }
    }
  }
}

fn verdict_against(news: Remark, in_full: [Remark]) -> Verdict {
  claim is_right(result, news, in_full)

  if in_full.has(news) { return :fair }

  said = in_full.last_where(remark => remark.story == news.story) else return :invented
  :changed_from(said.stance)
}

pub fn verdict(news: Remark, exchange: Exchange) -> Verdict {
  claim is_right(result, news, meaning.understand(exchange.answer, exchange.asked))

  verdict_against(news, meaning.understand(exchange.answer, exchange.asked))
}

// A story that a quotation has me stating, though neither the paper nor the whole answer says so.
data Insinuation { story: Story, verdict: Verdict }

// A reader believes all that a quotation states, whichever paper's story it is.
fn insinuations(passage: Passage, exchange: Exchange) -> List<Insinuation> {
  spec said = meaning.understand(exchange.answer, exchange.asked)
  claim result.map(found => found.story) == Story.all.filter(story => {
    stories.states(passage.remarks(), story)
      and not stories.states(passage.news, story)
      and not stories.states(said, story)
  })

  claim every story: Story {
    if stories.states(passage.remarks(), story) and not stories.states(said, story) {
      stories.states(passage.news, story) or any found in result { found.story == story }
    }
  }

  claim every found in result {
    is_right(found.verdict, Remark { story: found.story, stance: :stated }, said)
  }

  // Most quotations state only what was reported, and a long answer is slow to read.
  printed = passage.remarks()
  if printed.all(remark => remark.stance != :stated or passage.news.has(remark)) { return [] }

  in_full = meaning.understand(exchange.answer, exchange.asked)
  Story.all
    .filter(story => {
      stories.states(printed, story)
        and not stories.states(passage.news, story)
        and not stories.states(in_full, story)
    })
    .map(story => Insinuation {
      story,
      verdict: verdict_against(Remark { story, stance: :stated }, in_full),
    })
}

pub fn is_twisted(passage: Passage, exchange: Exchange) -> Bool {
  in_full = meaning.understand(exchange.answer, exchange.asked)
  passage.news.any(news => not in_full.has(news)) or not insinuations(passage, exchange).is_empty()
}

// /compare and a friend who was in the room agree. The friend believes whatever it finds that you
// really said, and comes away with no idea that it would call twisted in every answer.
pub proof fn a_guest_agrees(story: Story, day: Day, guest: Friend, before: [Story]) {
  claim if friends.revise(before, friends.evidence(guest, day, guest)) returns after {
    every exchange in day.interview {
      if verdict(Remark { story, stance: :stated }, exchange) returns :fair { after.has(story) }
    }
  }

  claim if friends.revise(before, friends.evidence(guest, day, guest)) returns after {
    if after.has(story) and not before.has(story) {
      any exchange in day.interview {
        if verdict(Remark { story, stance: :stated }, exchange) returns given { given == :fair }
      }
    }
  }
}

// Whoever was in the room, a friend who comes to believe what I didn't say that day has read it in
// a quotation in their own paper. So `explanation` or `objection` calls it twisted.
pub proof fn a_false_belief_was_printed(
  story: Story,
  day: Day,
  friend: Friend,
  guest: Friend?,
  before: [Story],
) {
  spec news = Remark { story, stance: :stated }
  claim if friends.evidence(friend, day, guest) returns seen {
    if friends.revise(before, seen).has(story)
        and not before.has(story)
        and not friends.remarks_of(day.interview).has(news) {
      any passage in seen.paper.passages {
        if passage.remarks() returns printed { printed.has(news) }
      }
    }
  }
}

table past_tense(stance: Stance) -> Str {
  :stated   => "said"
  :denied   => "denied"
  :supposed => "only supposed"
}

fn explanation(news: Remark, exchange: Exchange) -> Text {
  // The student reads "Fair" just when the whole answer says what the paper reported.
  spec is_fair = meaning.understand(exchange.answer, exchange.asked).has(news)
  claim result.starts_with(if is_fair { "Fair. " } else { "Twisted. " })
  claim result.starts_with("Twisted. ") != is_fair

  gist = stories.to_your_face(news.story)
  match verdict(news, exchange) {
    :fair => "Fair. You {past_tense(news.stance)} that {gist}."
    :changed_from(stance) => "Twisted. In full, you {past_tense(stance)} that {gist}."
    :invented => "Twisted. In full, you never {past_tense(news.stance)} that {gist}."
  }
}

fn objection(found: Insinuation) -> Text {
  claim result.starts_with("Twisted. ")

  really = if found.verdict is :changed_from(stance) { past_tense(stance) } else { "never said" }
  "Twisted. It has you saying that {stories.to_your_face(found.story)}, which you {really}."
}

fn print_passage(edit page: Page, passage: Passage, exchange: Exchange) {
  // The whole answer comes first, then the quotation, then a verdict on each story that the paper
  // reported, and then one on each that it only insinuated.
  spec start = (old page).blocks.size
  claim page.blocks.size == start + 2 + passage.news.size + insinuations(passage, exchange).size
  claim page.blocks[start].text == passage.quote.in_context(exchange.answer)
  claim page.blocks[start + 1].text == passage.quote.text()
  claim every at, news in passage.news {
    page.blocks[start + 2 + at].text == explanation(news, exchange)
  }

  claim every at, found in insinuations(passage, exchange) {
    page.blocks[start + 2 + passage.news.size + at].text == objection(found)
  }

  // The ending counts the quotation as twisted just when one of these verdicts says so.
  claim is_twisted(passage, exchange)
    == any at in start + 2..page.blocks.size { page.blocks[at].text.starts_with("Twisted. ") }

  page.add(passage.quote.in_context(exchange.answer), "  You said: ")
  page.add(passage.quote.text(), "  Printed:  ")
  for news in passage.news { page.add(explanation(news, exchange), "  Verdict:  ") }
  for found in insinuations(passage, exchange) { page.add(objection(found), "  Verdict:  ") }

  // If the quotation insinuates anything, the last verdict is a Twisted one.
  prove if page.blocks.size > start + 2 + passage.news.size {
    page.blocks[page.blocks.size - 1].text.starts_with("Twisted. ")
  }

  prove every at, news in passage.news {
    page.blocks[start + 2 + at].text.starts_with("Twisted. ")
      != meaning.understand(exchange.answer, exchange.asked).has(news)
  }
}

// `passage` is what the paper quoted from the answer, if anything.
fn print_exchange(edit page: Page, exchange: Exchange, passage: Passage?) {
  spec start = (old page).blocks.size
  claim page.blocks.size > start + 2 and page.blocks[start].text == exchange.question
  claim before print_passage(_, quoted, judged) { passage == quoted and judged == exchange }
  claim if passage is none {
    page.blocks[start + 1].text == answer_text(exchange)
  } else {
    print_passage.calls.size == 1
  }

  page.paragraph(exchange.question, "  Asked:    ")
  if passage is some(quoted) {
    print_passage(edit page, quoted, exchange)
  } else {
    page.add(answer_text(exchange), "  You said: ")
    page.add("(nothing)", "  Printed:  ")
  }
}

pub fn print_comparison(edit page: Page, written: Article, interview: [Exchange]) {
  // Every answer is shown in turn, including those that the paper passed over, and a quotation is
  // set beside the answer that it came from.
  claim print_exchange.calls.size == interview.size
  claim before print_exchange(_, exchange, passage) {
    source = print_exchange.calls.size
    source < interview.size
      and exchange == interview[source]
      and if passage is some(quoted) {
        quoted.source == source and written.passages.has(quoted)
      } else {
        every other in written.passages { other.source != source }
      }
  }

  page.heading(written.paper.title.upper_ascii(), "-")
  page.add(newsprint.headline(written), "  ")
  for source, exchange in interview {
    print_exchange(
      edit page,
      exchange,
      written.passages.first_where(passage => passage.source == source),
    )
  }
}
