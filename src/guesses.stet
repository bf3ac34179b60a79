// Finds the words that only say how sure I am of what comes next, as "I'm sure" does.
import ./exclamations
import ./lexicon { Role, spelling }
import ./speech { Word }

fn is_guessing(word: Word) -> Bool { spelling(word) == "sure" }

// True of what can come between a subject and its verb, as in "I really don't know".
fn is_modifier(word: Word, role: Role) -> Bool {
  role.is_helper()
    or role.is_yes_or_no()
    or exclamations.is_adverb(word)
    or spelling(word) is "so" | "very" | "pretty" | "still"
}

// Where the "I" is, if a clause's words end with such a phrase.
fn find_speaker(said: [Word], roles: [Role]) -> Size? {
  if not is_guessing(try said.last()) { return none }

  for at in reverse 0..said.size - 1 {
    if roles[at] is :speaker { return at }
    if not is_modifier(said[at], roles[at]) or is_guessing(said[at]) { break }
  }

  none
}

// True if they end with "I'm sure" or "I am quite sure", which would pass for a Yes.
pub fn ends_in_assurance(said: [Word], roles: [Role]) -> Bool {
  roles.last() is some(:yes)
    and find_speaker(said, roles) is some(at)
    and not roles[at..].any(role => role.is_denial() or role is :hedge)
}
