// What the Press Council makes a paper print, on a complaint about an article.
import ./article { Article, Exchange }
import ./compare
import ./friends
import ./speech { Word }
import ./stories { Paper, Story }

// All of the answer at position `source`, and what was asked.
pub data Reprint { source: Size, asked: Story, answer: List<Word> }

// A correction holds nothing of the interview that it doesn't print.
pub data Correction { paper: Paper, reprints: List<Reprint>, withdrawn: List<Story> }

pub type Ruling = thrown_out | upheld(Correction)

// This is none if the complaint is thrown out.
pub fn correction_of(written: Article, interview: [Exchange]) -> Correction? {
  reprints = written.passages
    .filter(passage => compare.is_twisted(passage, interview[passage.source]))
    .map(passage => Reprint {
      source: passage.source,
      asked: interview[passage.source].asked,
      answer: interview[passage.source].answer,
    })

  if reprints.is_empty() { return none }

  printed = written.passages.flat_map(passage => passage.remarks())
  said = friends.remarks_of(interview)
  withdrawn =
    Story.all.filter(story => stories.states(printed, story) and not stories.states(said, story))
  Correction { paper: written.paper, reprints, withdrawn }
}
