// Finds the words that only say how sure I am of what comes next, as "I bet" and "I'm sure" do.
// Unlike "say", most can also take a person, as in "I bet Gerald a pint", so a verb has to follow.
import ./bystanders
import ./lexicon { Role, spelling }
import ./punctuation { is_punctuated }
import ./speech { Word }
import ./verbs

// This is asked of nearly every word, so most are ruled out without spelling them.
fn is_guessing(word: Word) -> Bool {
  initial = word.text.bytes.first_where(byte => byte.is_letter()) else return false
  initial.lower_ascii() is 'k' | 'b' | 's' | 't'
    and spelling(word) is "know" | "knew" | "bet" | "suspect" | "suspected" | "sure" | "think"
      | "thought"
}

// Where the "I" is, if a clause's words end with such a phrase.
fn find_speaker(said: [Word], roles: [Role]) -> Size? {
  if not is_guessing(try said.last()) { return none }

  for at in reverse 0..said.size - 1 {
    if roles[at] is :speaker { return at }
    if not lexicon.is_modifier_or_helper(said[at], roles[at]) or is_guessing(said[at]) { break }
  }

  none
}

pub fn ends_in_guess(said: [Word], roles: [Role]) -> Bool { find_speaker(said, roles) is not none }

// True if they end with "I'm sure" or "I am quite sure", which would pass for a Yes.
pub fn ends_in_assurance(said: [Word], roles: [Role]) -> Bool {
  roles.last() is some(:yes)
    and find_speaker(said, roles) is some(at)
    and not roles[at..].any(role => role.is_denial() or role is :hedge)
}

// True at "that giraffe" and a verb. Its "that" has the role of one that joins two clauses.
pub fn begins_with_that_giraffe(said: [Word], roles: [Role], at: Size) -> Bool {
  roles.get(at) == :that
    and roles.get(at + 1) == :rival
    and not is_punctuated(said[at])
    and spelling(said[at + 1]).starts_with("giraffe")
    and verbs.follows_name(said, roles, at + 1)
}

// True at Gerald, by any of his names, or at one of the game's other people, and a verb.
pub fn begins_clause(said: [Word], roles: [Role], at: Size) -> Bool {
  name = if roles.get(at) == :determiner and not is_punctuated(said[at]) { at + 1 } else { at }
  (roles.get(name) == :rival and verbs.follows_name(said, roles, name))
    or begins_with_that_giraffe(said, roles, at)
    or bystanders.has_likely_verb(said, roles, at)
}
