// Finds verbs by their place among other words, since the lexicon can't list them all. `has_any`
// looks through a whole clause. `follows_name` only looks just after a name, where even a word that
// the game has never met can be taken for one. `is_verb_mean` tells that verb from the insult.
import ./lexicon { Cue, Role, form, spelling }
import ./punctuation { is_punctuated }
import ./speech { Word }

// As objects, these would need an article. So what comes before one without it is no verb.
fn is_label(word: Word) -> Bool {
  spelling(word) is "lie" | "lies" | "liar" | "cheat" | "crook" | "fraud" | "scam" | "thief"
    | "fool" | "idiot" | "clown" | "loser" | "hero" | "question"
}

// True at the "twisted" of "twisted little lie", and at the "mean" of "how mean".
fn is_adjective(said: [Word], roles: [Role], at: Size) -> Bool {
  for next in at + 1..min(at + 4, said.size) {
    if is_label(said[next]) { return true }
    if roles[next] is not :plain | :past_verb { break }
  }

  spelling(said[at]) == "mean"
}

// Many of these are nouns too, so they only count before a clause's first noun. A verb that the
// game knows only as a cue shows by its object, as in "catch the bus".
fn may_be_verb(said: [Word], roles: [Role], cues: [Cue?], at: Size) -> Bool {
  if roles[at] is :report or lexicon.is_other_past_verb(said[at]) { return true }
  if form(said[at]) is some(kind) { return kind is :verb }
  cues[at] is not none and said[at].after == " " and roles.get(at + 1) is some(:determiner)
}

// True if a clause has a verb anywhere in it. "I" and "he" count too, since they may be "I'm" and
// "he's", and are subjects if they aren't.
pub fn has_any(said: [Word], roles: [Role], cues: [Cue?]) -> Bool {
  if roles.any(role => role.is_helper() or role is :speaker | :he) { return true }

  var is_leading = true
  for at, role in roles {
    if (role is :past_verb or (is_leading and may_be_verb(said, roles, cues, at)))
        and not is_adjective(said, roles, at) {
      return true
    }

    if role.begins_noun() or cues[at] is not none { is_leading = false }
  }

  false
}

// True at the word after "Gerald's" if that's short for "Gerald is", as it isn't before "mum".
fn is_complement(said: [Word], roles: [Role], at: Size) -> Bool {
  roles[at] is :determiner
    or spelling(said[at]) == "been"
    or spelling(said[at]).ends_with("ing")
    or lexicon.cues_of(said[at..at + 1])[0] is some(:abuse | :cheat | :booze | :taking | :stealing)
}

// A verb that the game doesn't know shows by what follows it, as in "broke the" and "snuck on".
fn is_unknown_verb(said: [Word], roles: [Role], at: Size) -> Bool {
  next = said.get(at + 1) else return false
  roles[at] is :plain
    and form(said[at]) is none
    and said[at].after == " "
    and (roles[at + 1] is :determiner or form(next) == :preposition)
}

// True if the name at `at` goes on to a verb, as in "Gerald never cheated" and "Ivy's a cheat".
pub fn follows_name(said: [Word], roles: [Role], at: Size) -> Bool {
  is_short = spelling(said[at]).ends_with("'s")
  for next in at + 1..said.size {
    (word, role) = (said[next], roles[next])
    if is_punctuated(said[next - 1]) { break }
    if is_short and is_complement(said, roles, next) { return true }
    if role is :hedge or lexicon.is_verb_after_name(word, role) { return true }
    if not lexicon.is_modifier_or_helper(word, role) {
      return not is_short and is_unknown_verb(said, roles, next)
    }
  }

  false
}

// True if something such as "everything" or "a lot" runs on from the word at `at`.
fn has_object(said: [Word], roles: [Role], at: Size) -> Bool {
  for next in at + 1..said.size {
    if is_punctuated(said[next - 1]) { break }
    if roles[next] is :determiner | :nobody | :no
        or spelling(said[next]) is "everything" | "something" | "anything" | "much" | "more"
          | "less" | "lots" | "it" | "well" {
      return true
    }

    if not lexicon.is_modifier_or_quantity(said[next], roles[next]) { break }
  }

  false
}

// True at the "mean" of "rhinos mean" and "Gerald and Gran mean a lot", but not of "he is mean".
pub fn is_verb_mean(said: [Word], roles: [Role], at: Size) -> Bool {
  if spelling(said[at]) != "mean" { return false }

  for earlier in reverse 0..at {
    (word, role) = (said[earlier], roles[earlier])
    if is_punctuated(word) { break }
    if lexicon.is_modifier_or_quantity(word, role) { continue }
    if lexicon.is_be_or_seem(word) or lexicon.is_have(word) or role is :determiner { return false }
    if spelling(word) == "how" or spelling(word).ends_with("'s") { return false }

    is_inverted =
      role is :rival | :he and said.get(earlier - 1) is some(verb) and lexicon.is_do(verb)
    if is_inverted or role.is_helper() or role is :speaker | :animals { return true }
    break
  }

  has_object(said, roles, at)
}
