// "Someone" and its like can be a subject, as in "I bet | someone took the bus", or belong with the
// words before them, as in "It was someone else". What follows them shows which.
import ./lexicon { Role, form, spelling }
import ./punctuation { ends_sentence, is_punctuated }
import ./speech { Word }

// Unlike "she" and "they", these can be objects.
pub fn may_be_object(word: Word, role: Role) -> Bool {
  role is :stranger and spelling(word) is "everyone" | "everybody" | "someone" | "anyone" | "people"
}

// True at the "who" of "someone who gave up", and at the "that" of "someone that gave up".
pub fn is_relative(said: [Word], roles: [Role], at: Size) -> Bool {
  if roles[at] is not :that {
    return spelling(said[at]).cut('\'').0 is "who" | "whos" | "whom" | "whose"
  }

  said[at].after == " "
    and at + 1 < said.size
    and lexicon.is_verb_after_name(said[at + 1], roles[at + 1])
}

// After these and a person comes a thing, as in "I bought everyone drinks".
const giving_verbs: Set<Text> =
  lexicon.set_of("give gave given buy bought owe wish send sent got brought do does did")

// The lexicon has these only as cues, if at all.
const other_verbs: Set<Text> = lexicon.set_of("cheat lie catch ride use trip push know see seem")

// True if the next word begins a noun, with not even a comma between them.
fn runs_into_noun(said: [Word], roles: [Role], at: Size) -> Bool {
  said[at].after == " " and roles.get(at + 1) is some(next) and next.begins_noun()
}

// True if a person's description, such as "else" or "in the street", can't take in the word at
// `at`.
fn ends_description(said: [Word], roles: [Role], at: Size) -> Bool {
  gap = said[at - 1].after[..]
  is_aside = (roles[at - 1] is :filler or roles[at] is :filler) and not ends_sentence(gap)
  if is_punctuated(said[at - 1]) and not is_aside { return true }
  if roles[at] is :that {
    is_pointing = form(said[at - 1]) is some(:preposition | :of)  // As in "on that hill".
    return is_relative(said, roles, at) or (not is_pointing and runs_into_noun(said, roles, at))
  }

  is_or_other = spelling(said[at]) == "or" and said.get(at + 1).map(spelling) == "other"
  (roles[at].is_joint() and not is_or_other)
    or roles[at].is_subject_pronoun()
    or roles[at] is :nor
    or is_relative(said, roles, at)
    or (spelling(said[at - 1]) == "to" and form(said[at]) is some(:verb))
}

// True at a word that has to be a verb, unlike the "chilled" of "a chilled beer".
fn is_sure_verb(said: [Word], roles: [Role], at: Size) -> Bool {
  (roles[at].is_verb() or roles[at] is :report)
    and not (roles[at - 1] is :determiner and form(said[at - 1]) is some(:article | :indefinite))
    and (roles[at] is :report or spelling(said[at - 1]) != "to")
    and spelling(said[at]) is not "involved" | "concerned"
}

// True at the "everyone" of "thanks everyone you were great" and "I told everyone the hill hurt",
// where the next verb has another subject.
fn is_before_subject(said: [Word], roles: [Role], at: Size) -> Bool {
  if not runs_into_noun(said, roles, at) { return false }

  (said.get(at - 1) is some(previous) and lexicon.is_telling(previous))
    or (spelling(said[at + 1]) != "there" and roles.get(at + 2) is some(next) and next.is_verb())
}

// True at "someone" or the like, if a verb of its own follows.
pub fn is_subject(said: [Word], roles: [Role], at: Size) -> Bool {
  if not may_be_object(said[at], roles[at]) or is_before_subject(said, roles, at) { return false }

  var is_near = not (said.get(at - 1) is some(previous) and giving_verbs.has(spelling(previous)))
  for next in at + 1..said.size {
    if ends_description(said, roles, next) { return false }
    if is_sure_verb(said, roles, next) { return true }

    // A word such as "help" may be a noun, as in "everyone for their kind help". It's a verb if
    // it's next to the person or a name, or has an object.
    (word, role) = (said[next], roles[next])
    if is_near and role is not :past_verb {
      if lexicon.is_verb_after_name(word, role) or other_verbs.has(spelling(word)) { return true }
    } else if form(word) is some(:verb) {
      if roles[next - 1].is_name() or runs_into_noun(said, roles, next) { return true }
    }

    is_near = is_near
      and (role.is_yes_or_no() or spelling(word) == "else" or lexicon.looks_like_adverb(word))
  }

  false
}

// The place of the subject in "it was someone called Bob" or "not everyone cheated". These are kept
// as one clause, since their first words alone would pass for a Yes or a No.
pub fn find_subject(said: [Word], roles: [Role]) -> Size? {
  at = try roles.find_where(role => not role.fits_reply())
  if at > 0 and is_subject(said, roles, at) { at } else { none }
}
