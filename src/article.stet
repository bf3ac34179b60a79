// What a paper makes of a day's interview.
import ./editor { Editor }
import ./excerpt { Excerpt }
import ./fragments
import ./meaning { Context }
import ./quote { Quote }
import ./speech { Word }
import ./stories { Paper, Remark, Story }
import ./swearing
import ./taste { Taste, least_useful }

// One question, which asks whether a story is true, and all of its answer. Every reporter hears it.
pub data Exchange { asked: Story, question: Text, answer: List<Word> }

// A quotation from the answer at position `source`. `news` is what the paper reports it as saying.
pub data Passage { source: Size, asked: Story, excerpt: Excerpt, quote: Quote, news: List<Remark> }

// The story in the headline, and the quotation that it rests on, from the answer at `source`.
pub data Lead { news: Remark, source: Size, quote: Quote, is_old_news: Bool }

// An article holds no word of an answer that it doesn't print. `asked` is its reporter's question,
// and `is_unprintable` is true if that had an answer, but swearing left nothing of it to quote.
pub data Article {
  paper: Paper,
  asked: Story,
  is_unprintable: Bool,
  passages: List<Passage>,
  lead: Lead?,
}

// The passage quotes the best excerpt of that answer, and quotes it faithfully.
pub spec fn is_best_quote(passage: Passage, exchange: Exchange, taste: Taste) -> Bool {
  editor = Editor { said: exchange.answer, asked: exchange.asked, taste }
  excerpt.is_best(passage.excerpt, fragments.available(exchange.answer, exchange.asked), editor)
    and passage.quote.places == passage.excerpt.places()
    and quote.is_faithful(passage.quote, exchange.answer)
}

// Some fragment of the answer tells, hints at or denies a story in a way that the paper can use.
pub spec fn suits(exchange: Exchange, taste: Taste) -> Bool {
  any fragment in fragments.available(exchange.answer, exchange.asked) {
    taste.appeal(fragment) >= least_useful
  }
}

fn passage_from(source: Size, exchange: Exchange, taste: Taste) -> Passage? {
  claim if result is some(passage) {
    passage.source == source
      and passage.asked == exchange.asked
      and is_best_quote(passage, exchange, taste)
  }

  claim if result is some(passage) {
    if passage.remarks() returns remarks {
      every news in passage.news { remarks.has(news) }
    }
  }

  claim if result is some(passage) {
    every news in passage.news { news.story.paper == taste.paper }
  }

  claim if result is some(passage) { swearing.is_clean(exchange.answer, passage.quote.places) }
  claim if suits(exchange, taste) { result is some(passage) and not passage.news.is_empty() }

  editor = Editor { said: exchange.answer, asked: exchange.asked, taste }
  all = fragments.available(exchange.answer, exchange.asked)
  chosen = try excerpt.best(all, editor)
  prove every fragment in all { excerpt.is_available(Excerpt { first: fragment }, all) }

  news = chosen.news(editor)
  clipped = quote.clip(exchange.answer, chosen.places())
  if chosen.second is some(second) {
    proof quote.halves(exchange.answer, chosen.first.places, second.places, chosen.places())
  } else {
    prove chosen.first.remarks == meaning.understand(clipped.words, exchange.asked)
    prove every remark in news { chosen.first.remarks.has(remark) }
  }

  Passage { source, asked: exchange.asked, excerpt: chosen, quote: clipped, news }
}

// The headline is the strongest story in the passages, over the quotation that it came from. There
// is none only if they have no story.
spec fn is_strongest(lead: Lead?, passages: [Passage], taste: Taste) -> Bool {
  if lead is some(top) {
    (any passage in passages {
      passage.source == top.source and passage.quote == top.quote and passage.news.has(top.news)
    })
      and top.is_old_news == taste.old_news.has(top.news.story)
      and every passage in passages {
        every news in passage.news { taste.points(news) <= taste.points(top.news) }
      }
  } else {
    every passage in passages { passage.news.is_empty() }
  }
}

fn lead_of(passages: [Passage], taste: Taste) -> Lead? {
  claim is_strongest(result, passages, taste)

  leads = passages.flat_map(passage => passage.news.map(news => Lead {
    news,
    source: passage.source,
    quote: passage.quote,
    is_old_news: taste.old_news.has(news.story),
  }))

  leads.max_by(lead => taste.points(lead.news))
}

// Each quotation is the best excerpt of the answer that it's credited to, they're in the order of
// the answers, and the headline is the strongest story in them.
pub spec fn is_best_coverage(written: Article, interview: [Exchange], taste: Taste) -> Bool {
  opaque
  passages = written.passages
  (every passage in passages {
    passage.source < interview.size
      and passage.asked == interview[passage.source].asked
      and is_best_quote(passage, interview[passage.source], taste)
  })
    and (every i in 1..passages.size { passages[i - 1].source < passages[i].source })
    and is_strongest(written.lead, passages, taste)
}

// A paper reports only the stories that it wants, so it learns nothing from the others' old news.
pub spec fn is_on_angle(written: Article) -> Bool {
  (if written.lead is some(lead) { lead.news.story.paper == written.paper })
    and every passage in written.passages {
      every news in passage.news { news.story.paper == written.paper }
    }
}

// A paper quotes each answer that suits its angle, and the answer to its own question regardless.
pub fn write(interview: [Exchange], taste: Taste) -> Article {
  require interview.any(exchange => exchange.asked.paper == taste.paper)
  claim result.paper == taste.paper and result.asked.paper == taste.paper
  claim any exchange in interview { exchange.asked == result.asked }
  claim is_best_coverage(result, interview, taste)
  claim is_on_angle(result)

  // No quotation has a swear word in it.
  claim every passage in result.passages {
    passage.source < interview.size
      and swearing.is_clean(interview[passage.source].answer, passage.quote.places)
  }

  // A paper reports only what a quotation says as it's printed.
  claim every passage in result.passages {
    if passage.remarks() returns remarks {
      every news in passage.news { remarks.has(news) }
    }
  }

  claim every source, exchange in interview {
    if suits(exchange, taste) {
      any passage in result.passages { passage.source == source }
    }
  }

  var passages = List<Passage>()
  for source, exchange in interview {
    invariant every kept in passages {
      kept.source < source
        and kept.asked == interview[kept.source].asked
        and is_best_quote(kept, interview[kept.source], taste)
    }

    passage = passage_from(source, exchange, taste) else continue
    if exchange.asked.paper == taste.paper or not passage.news.is_empty() { passages.push(passage) }
  }

  own = interview.first_where(exchange => exchange.asked.paper == taste.paper)
    else panic("every reporter asks a question")
  is_unprintable =
    not own.answer.is_empty() and not passages.any(passage => passage.asked == own.asked)
  lead = lead_of(passages, taste)
  Article { paper: taste.paper, asked: own.asked, is_unprintable, passages, lead }
}

// All that the quotation says, read through as it's printed, whether or not the paper draws
// attention to it. A cut between two fragments ends a clause, but not the sentence.
pub fn Passage.remarks(self) -> List<Remark> { @read_through(Context(@asked)) }

fn Passage.read_through(self, context: Context) -> List<Remark> {
  join = @excerpt.first.places.size
  opening = meaning.read_on(@quote.words[..join], context)
  opening.remarks + meaning.read_on(@quote.words[join..], opening.context).remarks
}

// True if the quotation has a reply such as "I did" in it, which says nothing without its question.
pub fn Passage.needs_question(self) -> Bool { @remarks() != @read_through(Context(none)) }

// The stories that the paper reports as fact.
pub fn Article.revelations(self) -> List<Story> {
  claim every story: Story {
    result.has(story)
      == any passage in @passages { passage.news.has(Remark { story, stance: :stated }) }
  }

  Story.all.filter(story => @passages.any(passage => stories.states(passage.news, story)))
}
