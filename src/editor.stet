// What a paper can report two fragments as saying, once they're printed as one quotation. The
// second is read on from the first, so "He was brave" is about the boy after "I helped a boy".
import ./fragments { Fragment }
import ./meaning { Context }
import ./quote
import ./speech { Word }
import ./stories { Remark, Story }
import ./taste { Appeal, Taste }

// One paper, at work on one answer.
pub data Editor { said: [Word], asked: Story, taste: Taste }

// The first fragment of two, as it's printed. This is all about it that matters to the second.
pub data Opening { news: Remark?, appeal: Appeal, context: Context }

// With no cut after it, a fragment keeps its punctuation, which may be a question mark.
pub fn Editor.opening(self, first: Fragment, is_cut: Bool) -> Opening {
  claim result.appeal == @taste.appeal_as(first, result.news)
  claim if result.news is some(news) { news.story.paper == @taste.paper }

  reading = meaning.read_on(quote.words_before(@said, first.places, is_cut), Context(@asked))
  news = @taste.news_in(reading.remarks)
  Opening { news, appeal: @taste.appeal_as(first, news), context: reading.context }
}

// A second fragment adds nothing if it undoes the opening, or if the opening turns it into an echo
// of itself, as "Gerald is lovely" does to "helped a boy".
pub fn Editor.news_after(self, opening: Opening, second: Fragment) -> Remark? {
  claim if result is some(news) { news.story.paper == @taste.paper }

  reading = meaning.read_on(quote.clip(@said, second.places).words, opening.context)
  if reading.undoes_earlier { return none }

  @taste.news_in(
    reading.remarks.filter(remark => second.remarks.has(remark) or opening.news != remark)
  )
}
