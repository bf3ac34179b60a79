// What the gap between two words has in it.
import ./quote
import ./speech { Word }

const sentence_enders = ascii_set(".!?;")
const full_stops = ascii_set(".!?")

// The marks in the gap between two words. A cut isn't one.
pub fn marks_in(gap: Str) -> Text {
  if gap is "" | " " or gap == quote.cut_mark { "" } else { gap.replace("[...]", "").trim() }
}

pub fn is_punctuated(word: Word) -> Bool { not marks_in(word.after).is_empty() }

pub fn ends_sentence(gap: Str) -> Bool { marks_in(gap).bytes.find_in(sentence_enders) is not none }

// A semicolon ends an "if" or a list, but the clause after it can still share a subject.
pub fn is_full_stop(gap: Str) -> Bool { marks_in(gap).bytes.find_in(full_stops) is not none }
