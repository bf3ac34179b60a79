// These are family papers. Only their scissors know these words, and a listener hears them all.
import ./lexicon { spelling }
import ./speech { Word }

pub fn is_swear_word(word: Word) -> Bool {
  spelling(word) is "bloody" | "damn" | "damned" | "bugger" | "bollocks" | "crap" | "shit" | "fuck"
    | "fucking"
}

// True at the last star of "*Damn!*", which the "!" has made a word of its own.
fn is_mark_on_swear_word(said: [Word], at: Size) -> Bool {
  is_after =
    said.get(at - 1) is some(before) and not before.after.has(' ') and is_swear_word(before)
  is_before = not said[at].after.has(' ') and said.get(at + 1) is some(next) and is_swear_word(next)
  (is_after or is_before) and spelling(said[at]).is_empty()
}

// For each word, says whether a paper may print it.
pub fn printable(said: [Word]) -> List<Bool> {
  claim result.size == said.size
  claim every at, word in said {
    if is_swear_word(word) { not result[at] }
  }

  // Nothing is held back from an answer with no swearing.
  claim if not said.any(is_swear_word) { not result.has(false) }

  List.filled_by(
    said.size,
    at => not is_swear_word(said[at]) and not is_mark_on_swear_word(said, at),
  )
}

// None of the words at these places is a swear word.
pub spec fn is_clean(said: [Word], places: [Size]) -> Bool {
  every at in places { at < said.size and not is_swear_word(said[at]) }
}
