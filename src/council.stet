// What the Press Council makes a paper print, on a complaint about an article.
import ./article { Article, Exchange }
import ./compare
import ./friends
import ./meaning
import ./speech { Word }
import ./stories { Paper, Remark, Story }

// All of the answer at position `source`, and what was asked.
pub data Reprint { source: Size, asked: Story, answer: List<Word> }

// A correction holds nothing of the interview that it doesn't print.
pub data Correction { paper: Paper, reprints: List<Reprint>, withdrawn: List<Story> }

pub fn Correction.remarks(self) -> List<Remark> {
  // A reader has all that each reprinted answer says, and nothing else.
  claim every reprint in @reprints {
    every remark in meaning.understand(reprint.answer, reprint.asked) { result.has(remark) }
  }

  claim every remark in result {
    any reprint in @reprints {
      meaning.understand(reprint.answer, reprint.asked).has(remark)
    }
  }

  @reprints.flat_map(reprint => meaning.understand(reprint.answer, reprint.asked))
}

fn remarks_in(written: Article) -> List<Remark> {
  claim every passage in written.passages {
    every remark in passage.remarks() { result.has(remark) }
  }

  claim every remark in result {
    any passage in written.passages { passage.remarks().has(remark) }
  }

  written.passages.flat_map(passage => passage.remarks())
}

pub type Ruling = thrown_out | upheld(Correction)

// This is none if the complaint is thrown out.
pub fn correction_of(written: Article, interview: [Exchange]) -> Correction? {
  // `compare.print_passage` is proved to print a Twisted verdict just when this test passes.
  spec twisted =
    written.passages.filter(passage => compare.is_twisted(passage, interview[passage.source]))
  claim (result is none) == twisted.is_empty()

  // The answer behind each twisted quotation is given whole, in order, with its own question.
  claim if result is some(correction) {
    correction.paper == written.paper
      and correction.reprints.size == twisted.size
      and every at, reprint in correction.reprints {
        reprint.source == twisted[at].source
          and reprint.asked == interview[reprint.source].asked
          and reprint.answer == interview[reprint.source].answer
      }
  }

  // Nothing that I really said is withdrawn, whichever answer it was in.
  claim if result is some(correction) {
    every story in correction.withdrawn {
      every exchange in interview {
        not stories.states(meaning.understand(exchange.answer, exchange.asked), story)
      }
    }
  }

  // Every other story that a quotation states is withdrawn, in order, and no more.
  claim if result is some(correction) {
    correction.withdrawn == Story.all.filter(story => {
      stories.states(remarks_in(written), story)
        and not stories.states(friends.remarks_of(interview), story)
    })
  }

  reprints = written.passages
    .filter(passage => compare.is_twisted(passage, interview[passage.source]))
    .map(passage => Reprint {
      source: passage.source,
      asked: interview[passage.source].asked,
      answer: interview[passage.source].answer,
    })

  if reprints.is_empty() { return none }

  printed = remarks_in(written)
  said = friends.remarks_of(interview)
  withdrawn =
    Story.all.filter(story => stories.states(printed, story) and not stories.states(said, story))
  Correction { paper: written.paper, reprints, withdrawn }
}
