// Where some words broke off, as the first of two fragments does. The words that come next are read
// on from there, as if there had been no break.
import ./clauses { Clause }
import ./guesses
import ./hearing { Words }
import ./punctuation { ends_sentence }
import ./replies
import ./reports { Awaited }
import ./strangers

pub data BreakOff {
  is_mid_sentence: Bool = false,
  awaited: Awaited = :nothing,
  // A "who" would describe somebody else, as after "I helped someone".
  awaits_who: Bool = false,
  // The end of a comparison is still to come, as after "I did what".
  awaits_comparison: Bool = false,
}

// `parts` are the clauses of the words.
pub fn after(words: Words, parts: [Clause]) -> BreakOff {
  is_mid_sentence = words.said.last() is some(word) and not ends_sentence(word.after)
  BreakOff {
    is_mid_sentence,
    awaited: parts.last().map(last => last.awaited(words.said, words.roles)) else :nothing,
    awaits_who: is_mid_sentence
      and parts.last() is some(last)
      and last.has_stranger
      and last.to == words.said.size,
    awaits_comparison: replies.ends_in_comparison(words.said),
  }
}

// True if the next words are what was guessed, as "Gerald cheated" is after "I bet".
pub fn BreakOff.leads_to_guess(self, next: Words) -> Bool {
  @awaited is :guess and guesses.begins_clause(next.said, next.roles, 0)
}

// True if the next words begin with a clause that completes the one that broke off.
pub fn BreakOff.reports(self, next: Words) -> Bool {
  first = next.said.first() else return false
  @awaited.reports(first)
    or @leads_to_guess(next)
    or (@awaits_who and strangers.is_relative(next.said, next.roles, 0))
}
