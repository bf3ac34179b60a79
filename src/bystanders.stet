// Finds the clauses that are about one of the game's other people, as in "I ran, Priya took the
// bus". Their names have no role, since anywhere else they're as likely to be who I'm talking to.
import ./exclamations
import ./lexicon { Role, form, spelling }
import ./short_forms
import ./speech { Word }

pub fn is_name(word: Word) -> Bool { spelling(word) is "gran" | "priya" | "hope" | "rex" | "ivy" }

// Straight after a name, even a verb that the game doesn't know can show by its ending.
pub fn is_verb(word: Word, role: Role) -> Bool {
  if role.is_verb() or role is :report or form(word) is some(:verb) { return true }
  if exclamations.is_other_past_verb(word) or short_forms.could_have(word) is not none {
    return true
  }

  spelled = spelling(word)
  spelled is "might" | "may" | "thought" | "fought" | "denies" | "cant" | "couldnt"
    or spelled.ends_with("ed")
    or spelled.ends_with("n't")
    or (role is :plain and spelled.ends_with("s") and not exclamations.is_adverb(word))
}

// True at one of those names, if a verb follows it at once.
pub fn begins_clause(said: [Word], roles: [Role], at: Size) -> Bool {
  at + 1 < said.size
    and roles[at] is :plain
    and is_name(said[at])
    and said[at].after == " "
    and is_verb(said[at + 1], roles[at + 1])
}
