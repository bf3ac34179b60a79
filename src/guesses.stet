// Finds the words that only say how sure I am of what comes next, as "I bet" and "I'm sure" do.
// Unlike "say", most can also take a person, as in "I bet Gerald a pint", so a verb has to follow.
import ./bystanders
import ./clauses
import ./exclamations
import ./lexicon { Role, form, spelling }
import ./punctuation { is_punctuated }
import ./speech { Word }

// This is asked of nearly every word, so most are ruled out without spelling them.
fn is_guessing(word: Word) -> Bool {
  initial = word.text.bytes.first_where(byte => byte.is_letter()) else return false
  initial.lower_ascii() is 'k' | 'b' | 's' | 't'
    and spelling(word) is "know" | "knew" | "bet" | "suspect" | "suspected" | "sure" | "think"
      | "thought"
}

// Where the "I" is, if a clause's words end with such a phrase.
fn find_speaker(said: [Word], roles: [Role]) -> Size? {
  if not is_guessing(try said.last()) { return none }

  for at in reverse 0..said.size - 1 {
    if roles[at] is :speaker { return at }
    if not lexicon.is_modifier_or_helper(said[at], roles[at]) or is_guessing(said[at]) { break }
  }

  none
}

pub fn ends_in_guess(said: [Word], roles: [Role]) -> Bool { find_speaker(said, roles) is not none }

// True if they end with "I'm sure" or "I am quite sure", which would pass for a Yes.
pub fn ends_in_assurance(said: [Word], roles: [Role]) -> Bool {
  roles.last() is some(:yes)
    and find_speaker(said, roles) is some(at)
    and not roles[at..].any(role => role.is_denial() or role is :hedge)
}

// True at the word after "Gerald's" if that's short for "Gerald is", as it isn't before "mum".
fn is_complement(said: [Word], roles: [Role], at: Size) -> Bool {
  roles[at] is :determiner
    or spelling(said[at]) == "been"
    or spelling(said[at]).ends_with("ing")
    or lexicon.cues_of(said[at..at + 1])[0] is some(:abuse | :cheat | :booze | :taking | :stealing)
}

// A verb that the game doesn't know shows by what follows it, as in "broke the" and "snuck on".
fn is_unknown_verb(said: [Word], roles: [Role], at: Size) -> Bool {
  next = said.get(at + 1) else return false
  roles[at] is :plain
    and form(said[at]) is none
    and said[at].after == " "
    and (roles[at + 1] is :determiner or form(next) == :preposition)
}

// True if the name at `at` goes on to a verb, as in "Gerald never cheated" and "Ivy's a cheat".
fn has_verb(said: [Word], roles: [Role], at: Size) -> Bool {
  is_short = spelling(said[at]).ends_with("'s")
  for next in at + 1..said.size {
    (word, role) = (said[next], roles[next])
    if is_punctuated(said[next - 1]) { break }
    if is_short and is_complement(said, roles, next) { return true }
    if role is :hedge or lexicon.is_verb_after_name(word, role) { return true }
    if not lexicon.is_modifier_or_helper(word, role) {
      return not is_short and is_unknown_verb(said, roles, next)
    }
  }

  false
}

// True at Gran, Priya, Hope, Rex or Ivy and a verb.
pub fn begins_with_bystander(said: [Word], roles: [Role], at: Size) -> Bool {
  word = said.get(at) else return false
  roles[at] is :plain
    and lexicon.is_bystander(Word { text: spelling(word).trim_suffix("'s"), after: "" })
    and has_verb(said, roles, at)
}

// True at "that giraffe" and a verb. Its "that" has the role of one that joins two clauses.
pub fn begins_with_that_giraffe(said: [Word], roles: [Role], at: Size) -> Bool {
  roles.get(at) == :that
    and roles.get(at + 1) == :rival
    and not is_punctuated(said[at])
    and spelling(said[at + 1]).starts_with("giraffe")
    and has_verb(said, roles, at + 1)
}

// True at Gerald, by any of his names, or at one of those others, and a verb.
pub fn begins_clause(said: [Word], roles: [Role], at: Size) -> Bool {
  name = if roles.get(at) == :determiner and not is_punctuated(said[at]) { at + 1 } else { at }
  (roles.get(name) == :rival and has_verb(said, roles, name))
    or begins_with_that_giraffe(said, roles, at)
    or begins_with_bystander(said, roles, at)
}
