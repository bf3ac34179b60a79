// Tells an exclamation, such as "What a lie!", from a clause that has only left out its subject,
// such as "Took the bus". Each function takes the words of one clause.
import ./lexicon { Cue, Role, form, spelling }
import ./speech { Word }

// As objects, these would need an article. So what comes before one without it is no verb.
fn is_label(word: Word) -> Bool {
  spelling(word) is "lie" | "lies" | "liar" | "cheat" | "crook" | "fraud" | "scam" | "thief"
    | "fool" | "idiot" | "clown" | "loser" | "hero" | "question"
}

// True at the "twisted" of "twisted little lie", and at the "mean" of "how mean".
fn is_adjective(said: [Word], roles: [Role], at: Size) -> Bool {
  for next in at + 1..min(at + 4, said.size) {
    if is_label(said[next]) { return true }
    if roles[next] is not :plain | :past_verb { break }
  }

  spelling(said[at]) == "mean"
}

// The lexicon leaves these out, since in a list it tells them by their place.
fn is_other_past_verb(word: Word) -> Bool {
  spelling(word) is "lied" | "used" | "ate" | "drove" | "sank" | "slept" | "sold" | "swam" | "threw"
}

// Many of these are nouns too, so they only count before a clause's first noun. A verb that the
// game knows only as a cue shows by its object, as in "catch the bus".
fn may_be_verb(said: [Word], roles: [Role], cues: [Cue?], at: Size) -> Bool {
  if roles[at] is :report or is_other_past_verb(said[at]) { return true }
  if form(said[at]) is some(kind) { return kind is :verb }
  cues[at] is not none and said[at].after == " " and roles.get(at + 1) is some(:determiner)
}

// "I" and "he" count too, since they may be "I'm" and "he's", and are subjects if they aren't.
pub fn has_verb(said: [Word], roles: [Role], cues: [Cue?]) -> Bool {
  if roles.any(role => role.is_helper() or role is :speaker | :he) { return true }

  var is_leading = true
  for at, role in roles {
    if (role is :past_verb or (is_leading and may_be_verb(said, roles, cues, at)))
        and not is_adjective(said, roles, at) {
      return true
    }

    if role.begins_noun() or cues[at] is not none { is_leading = false }
  }

  false
}

// True of "what a lie about me" and "you liar", which answer back. It isn't of "Gerald, what a
// lie", "lying giraffe" or "a liar", which may describe one of us.
pub fn cries_lie(said: [Word], roles: [Role], cues: [Cue?]) -> Bool {
  at = said.find_where(word => spelling(word) is "lie" | "liar" | "lying") else return false
  if has_verb(said, roles, cues) { return false }

  if spelling(said[at]) == "lie" { return not roles[..at].has(:rival) }
  not roles.any(role => role.names_a_party()) and not roles[..at].has(:determiner)
}
