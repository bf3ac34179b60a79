// Tells caring about the rhinos from contempt for them, where both use a harsh word.
import ./lexicon { Cue, Role, spelling }
import ./punctuation { ends_sentence, is_punctuated }
import ./speech { Word }

// True of a clause with "mean nothing", "means next to nothing" or "don't mean". `denied` says
// where a denial is in force. The "means" of "no means" isn't a verb.
pub fn means_nothing(said: [Word], roles: [Role], denied: [Bool]) -> Bool {
  for at, word in said {
    if spelling(word) is not "mean" | "means" or roles.get(at - 1) == :no { continue }

    object = said[at..].first_items(4)
    size = object.find_where(is_punctuated).map(last => last + 1) else object.size
    if denied[at] or roles[at..at + size].any(role => role is :nobody | :denial) { return true }
  }

  false
}

// How far a sentence has got with the rhinos. `plight` is after what they're in or have.
pub type Concern = nothing | rhinos | plight

// True at the "in" of "in danger", but not of "in fact".
fn begins_plight(said: [Word], at: Size) -> Bool {
  is_aside = said[at + 1..].first_items(2)
    .any(word => spelling(word) is "fact" | "truth" | "general" | "opinion" | "view")
  lexicon.is_have(said[at]) or (spelling(said[at]) == "in" and not is_aside)
}

// True of a harsh word that says what they do, and so describes nothing that they're in or have.
fn is_harsh_verb(word: Word, role: Role) -> Bool {
  role is :past_verb or lexicon.is_other_past_verb(word) or spelling(word) is "smells" | "stinks"
}

// Marks each harsh word of a clause that describes what the rhinos are in or have. After a comma or
// an "and", it needs a noun, since "in danger and ugly" has gone back to describing them.
pub fn plights(
  said: [Word],
  roles: [Role],
  cues: [Cue?],
  before: Concern,
) -> (List<Bool>, Concern) {
  var found = List.filled(said.size, false), needs_noun = true
  var concern: Concern = match roles.first_where(role => role is :animals | :charity) {
    none => before
    some(:animals) => :rhinos
    else => :nothing
  }

  if concern is :nothing { return (found, concern) }

  for at, word in said {
    is_harsh = cues[at] is some(:ordeal | :abuse | :cheat)
    if lexicon.is_be_or_seem(word) or (is_harsh and is_harsh_verb(word, roles[at])) {
      concern = :rhinos
    } else if begins_plight(said, at) {
      (concern, needs_noun) = (Concern.plight, false)
    } else if concern is :plight and is_harsh {
      is_in_run = cues.get(at + 1) is some(some(:ordeal | :abuse))  // The last of them decides.
      found[at] = not needs_noun or is_in_run or (word.after == " " and roles.get(at + 1) == :plain)
    }

    if is_punctuated(word) { needs_noun = true }
  }

  (found, if ends_sentence(said[said.size - 1].after) { :rhinos } else { concern })
}

// Marks each word of hating or liking that's about what is done to the rhinos, as in "I hate what
// poachers do to rhinos". Not to care about that is still contempt.
pub fn pities(said: [Word], roles: [Role], cues: [Cue?]) -> List<Bool> {
  var found = List.filled(said.size, false), is_before_rhinos = false, is_screened = false
  for at in reverse 0..said.size {
    if roles[at] is :animals | :charity {
      (is_before_rhinos, is_screened) = (roles[at] is :animals, false)
    } else if is_before_rhinos and spelling(said[at]) is "what" | "seeing" | "poachers" {
      is_screened = true
    } else if is_screened and cues[at] is some(:hate | :love) {
      found[at] = spelling(said[at]) is not "care" | "cared" | "sorry"
    }
  }

  found
}
