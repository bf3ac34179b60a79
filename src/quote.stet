// The only way to make a quotation, and the only place where quotation marks are printed.
import ./speech { Word }

pub const cut_mark = " [...] "

// Positions of words in an answer, in the order that they were said.
pub type Places = List<Size> where it.size > 0 and every i in 1..it.size { it[i - 1] < it[i] }

pub type Quote { pub readonly places: Places, pub readonly words: List<Word> }

// Each word is the one that was said at its place. Neighbors keep the punctuation that was between
// them, and any other two words have a cut mark between them.
pub spec fn is_faithful(quote: Quote, said: [Word]) -> Bool {
  places = quote.places
  quote.words.size == places.size
    and every i in 0..places.size {
      places[i] < said.size and quote.words[i].text == said[places[i]].text
    }
    and every i in 1..places.size {
      places[i - 1] < places[i]
        and if places[i] == places[i - 1] + 1 {
          quote.words[i - 1].after == said[places[i - 1]].after
        } else {
          quote.words[i - 1].after == " [...] "
        }
    }
    and quote.words[places.size - 1].after == ""
}

pub fn clip(said: [Word], places: Places) -> Quote {
  require every place in places { place < said.size }
  claim result.places == places
  claim is_faithful(result, said)

  words = List.filled_by(places.size, i => Word {
    text: said[places[i]].text,
    after: gap_after(said, places[i], places.get(i + 1)),
  })

  Quote { places, words }
}

// The words at these places, as they're printed when the quotation goes on after them.
pub fn words_before(said: [Word], places: Places, is_cut: Bool) -> List<Word> {
  require every place in places { place < said.size }

  var words = clip(said, places).words
  last = places.size - 1
  words[last].after = if is_cut { cut_mark } else { said[places[last]].after }
  words
}

// Two fragments are printed together just as `words_before` has the first, and `clip` the second.
pub proof fn halves(said: [Word], first: Places, second: Places, both: Places) {
  require both == first + second
  require every place in both { place < said.size }
  claim clip(said, both).words[..first.size]
    == words_before(said, first, first[first.size - 1] + 1 < second[0])
  claim clip(said, both).words[first.size..] == clip(said, second).words
}

fn gap_after(said: [Word], place: Size, next_place: Size?) -> Text {
  next = next_place else return ""
  if next == place + 1 { said[place].after } else { cut_mark }
}

pub fn Quote.cuts(self) -> Int { @words.count(word => word.after == cut_mark) }

pub fn Quote.text(self) -> Text {
  claim result == ['"'] + @words.flat_map(word => word.text.bytes + word.after.bytes) + ['"']

  "\"{speech.text(@words)}\""
}

// A whole answer as a quotation, down to the punctuation at its end.
pub fn in_full(said: [Word]) -> Text {
  claim result == ['"'] + said.flat_map(word => word.text.bytes + word.after.bytes) + ['"']

  "\"{speech.text(said)}\""
}

// A word of an answer, with a bracket on any side where a run of quoted words begins or ends.
spec fn bracketed(said: [Word], at: Int, places: [Size]) -> [u8] {
  word = said.get(at) else return []
  opens = (any place in places { place == at }) and not any place in places { place == at - 1 }
  closes = (any place in places { place == at }) and not any place in places { place == at + 1 }
  (if opens { "[".bytes } else { [] })
    + word.text.bytes
    + (if closes { "]".bytes } else { [] })
    + word.after.bytes
}

// The whole answer, with square brackets around each run of words that was quoted.
pub fn Quote.in_context(self, said: [Word]) -> Text {
  claim result == range_list(0, said.size).flat_map(at => bracketed(said, at, @places))

  kept = Set.of(@places)
  var marked = ""
  for at, word in said {
    invariant marked == range_list(0, at).flat_map(done => bracketed(said, done, @places))

    if kept.has(at) and (at == 0 or not kept.has(at - 1)) { marked.push('[') }
    marked.add(word.text)
    if kept.has(at) and not kept.has(at + 1) { marked.push(']') }
    marked.add(word.after)
  }

  marked
}
