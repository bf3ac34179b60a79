import ./friends { Evidence }
import ./helpers { coverage, interview }
import ./lexicon
import ./meaning
import ./speech

// Many of these mean something else after one of the others.
table Phrase | text: Str {
  boy        | "I helped a boy"
  marshal    | "I can beat Gerald or a marshal"
  gerald     | "Gerald is lovely"
  slow       | "Gerald is slow"
  brave      | "he was very brave"
  rude       | "he was rude"
  thanked    | "I thank him"
  carried    | "carried a runner"
  bus        | "took the bus"
  cheat      | "I never cheated"
  quit       | "I never gave up"
  dislike    | "I don't like Gerald"
  rhinos     | "love the rhinos"
  rematch    | "a rematch"
  yes        | "yes"
  toast      | "I ate toast"
}

table Gap  | text: Str {
  stop     | ". "
  question | "? "
  comma    | ", "
  both     | " and "
  but      | ", but "
}

// The quotation as a line of its own. A cut between two fragments is read as something that ends
// a clause: a comma before a noun, and otherwise a "but".
fn read_aloud(passage: Passage) -> Text {
  var words = copy passage.quote.words
  join = passage.excerpt.first.places.size
  if words[join - 1].after == quote.cut_mark {
    words[join - 1].after = if lexicon.roles_of(words)[join].begins_noun() { ", " } else { " but " }
  }

  speech.text(words).replace(quote.cut_mark, " ")
}

test "a paper reports, and its readers believe, what a quotation says as printed" (
  parts: List<(Phrase, Gap)>,
) {
  line = parts.map(((phrase, gap)) => phrase.text + gap.text).join("")
  for written in coverage(interview(line, line, line)) {
    var printed = List<Remark>()
    for passage in written.passages {
      says = meaning.understand(speech.words(read_aloud(passage)), passage.asked)
      expect passage.news.all(news => says.has(news))
      printed.extend(says)
    }

    expect friends.revise([], Evidence { paper: written, heard: none })
      == Story.all.filter(story => stories.states(printed, story))
  }
}
