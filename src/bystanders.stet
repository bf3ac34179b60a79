// Finds the clauses that are about one of the game's other people, as in "I ran, Priya took the
// bus". Their names have no role, since anywhere else they're as likely to be who I'm talking to.
import ./exclamations
import ./lexicon { Role }
import ./speech { Word }

// True at one of those names, if a verb follows it at once.
pub fn begins_clause(said: [Word], roles: [Role], at: Size) -> Bool {
  at + 1 < said.size
    and roles[at] is :plain
    and lexicon.is_bystander(said[at])
    and said[at].after == " "
    and lexicon.is_verb_after_name(said[at + 1], roles[at + 1])
}
