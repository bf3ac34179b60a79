// Finds Gran, Priya, Hope, Rex or Ivy and a verb, which begin a clause about that person. How sure
// the verb has to be depends on what came before the name.
import ./lexicon { Role, spelling }
import ./speech { Word }
import ./verbs

// The strict test, as in "I ran, Priya took the bus". After a comma or an "and", the name may only
// be who I'm talking to or one of a list, so the very next word has to be a verb.
pub fn has_verb_at_once(said: [Word], roles: [Role], at: Size) -> Bool {
  at + 1 < said.size
    and roles[at] is :plain
    and lexicon.is_bystander(said[at])
    and said[at].after == " "
    and lexicon.is_verb_after_name(said[at + 1], roles[at + 1])
}

// The loose test, for where a subject is expected, as after "I bet" or "then". It also takes "Priya
// secretly drank", "Ivy's a cheat" and "Priya snuck on the bus".
pub fn has_likely_verb(said: [Word], roles: [Role], at: Size) -> Bool {
  word = said.get(at) else return false
  roles[at] is :plain
    and lexicon.is_bystander(Word { text: spelling(word).trim_suffix("'s"), after: "" })
    and verbs.follows_name(said, roles, at)
}
