// Tells an exclamation, such as "What a lie!", from a clause that has only left out its subject,
// such as "Took the bus".
//
// A cry of lie is found in two ways. `spared_by_cries` goes word by word, since a cry can be tacked
// on to a clause that's otherwise mine. `is_verbless_cry` is asked only of the opening of a
// sentence, and takes the whole clause away from us, even words that are denied or come after the
// cry.
import ./bystanders
import ./clauses { Clause }
import ./hearing { Words }
import ./lexicon { Cue, Role, form, spelling }
import ./punctuation { ends_sentence, is_full_stop, is_punctuated }
import ./speech { Word }
import ./stories { Remark, Story }
import ./subjects { Cast, Party }
import ./verbs

// True of "what a lie about me" and "you liar", which answer back. It isn't of "Gerald, what a
// lie", "lying giraffe" or "a liar", which may describe one of us.
fn is_verbless_cry(said: [Word], roles: [Role], cues: [Cue?]) -> Bool {
  at = said.find_where(word => spelling(word) is "lie" | "liar" | "lying") else return false
  if verbs.has_any(said, roles, cues) { return false }

  if spelling(said[at]) == "lie" { return not roles[..at].has(:rival) }
  not roles.any(role => role.names_a_party()) and not roles[..at].has(:determiner)
}

// True at the "lie" of "what a big lie", which no denial before it can cancel.
pub fn ends_what_a_lie(said: [Word], at: Size) -> Bool {
  spelling(said[at]) == "lie" and said[..at].last_items(5).any(word => spelling(word) == "what")
}

// Whom some words aren't about, whatever the subject of their clause. "What a liar" may still be
// said of Gerald, but "what a lie" isn't said of either of us.
pub type Spared = nobody | me | both

// Whom such a word is about, in a clause that's about `subject`.
pub fn Spared.subject_left(self, subject: Party) -> Party {
  if self == :both or (self == :me and subject == :me) { :other } else { subject }
}

fn is_preposition(word: Word) -> Bool { form(word) is some(:preposition) }

// True at the start of "what a lie", "you liar" and "it is a lie", which need no comma before them,
// but not at the "you" of "I told you a lie".
fn opens_cry(said: [Word], roles: [Role], at: Size) -> Bool {
  next = roles.get(at + 1) else return false
  if is_punctuated(said[at]) { return false }
  if roles[at] is :plain { return spelling(said[at]) == "what" }
  if roles[at] is :determiner { return next.is_helper() and spelling(said[at]) == "this" }

  roles[at] is :thing
    and (next.is_helper() or (spelling(said[at]) == "you" and next is not :determiner))
}

// True if what comes next says what someone is, as it does after "am", "I'm" and "call myself".
fn is_equating(word: Word, role: Role) -> Bool {
  role.is_helper()
    or role.is_denial()
    or role.names_a_party()
    or role is :addition | :weak_joint | :filler
    or spelling(word) is "be" | "been" | "being" | "became" | "become" | "like" | "such"
}

// True at the "liar" of "I ran every step liar" and "I ran a marathon liar", but not of "I am a big
// liar". The words from..at lead up to it with no punctuation.
fn is_tacked_on(said: [Word], roles: [Role], from: Size, at: Size) -> Bool {
  if spelling(said[at]) != "liar" or roles[from] is :thing | :stranger | :plain { return false }
  if roles[at - 1] is :determiner | :speaker or roles[at - 1].is_helper() { return false }

  for earlier in reverse max(from, at - 5)..at {
    if spelling(said[earlier]) is "a" | "an" | "the" {
      return earlier > from and not is_equating(said[earlier - 1], roles[earlier - 1])
    }

    if roles[earlier] is not :plain | :past_verb { break }
  }

  true
}

// True of "Ivy is a liar" and "the paper lied", which have a subject of their own. The words end
// with the "liar" or "lied".
fn blames_another(said: [Word], roles: [Role]) -> Bool {
  last = said.size - 1
  label = spelling(said[last])
  if label is not "lie" | "lied" | "lying" | "liar" { return false }
  if roles.any(role => role.names_a_party()) { return false }

  verb = roles.find_where(role => role.is_verb()) else if label == "lied" { last } else { 0 }
  any at in 0..verb {
    roles[at] is :determiner | :that
      or (roles[at] is :plain and not lexicon.looks_like_adverb(said[at]))
  }
}

// True at the "I am" that ends "what a liar I am".
fn owns_up(said: [Word], roles: [Role], at: Size) -> Bool {
  roles.get(at) is some(:speaker)
    and not is_punctuated(said[at - 1])
    and said.get(at + 1) is some(verb)
    and spelling(verb) is "am" | "was"
    and (is_punctuated(verb) or at + 2 == said.size)
}

// True where a part goes on from a bare "and" or "or", as in "I told a joke and a lie".
fn is_next_item(said: [Word], at: Size) -> Bool {
  said.get(at - 1) is some(joint)
    and form(joint) is some(:and_joint | :or_joint)
    and said.get(at - 2) is some(before)
    and not is_punctuated(before)
}

// True at the "you liar" of "Gerald, you liar".
fn is_said_to_rival(said: [Word], roles: [Role], at: Size) -> Bool {
  if roles.get(at - 1) is not some(:rival) or is_full_stop(said[at - 1].after) { return false }

  for earlier in reverse 0..at - 1 {
    if is_punctuated(said[earlier]) { break }
    if roles[earlier] is not :plain | :determiner | :filler { return false }
  }

  true
}

// Whom the words from..to spare, if they're a cry of lie. They have no punctuation between them.
fn spared_by(said: [Word], roles: [Role], cues: [Cue?], from: Size, to: Size) -> Spared {
  at = from + (cues[from..to].find(some(:cheat)) else return :nobody)
  (first, label) = (spelling(said[from]), spelling(said[at]))

  // What follows an "about" is only the topic, as in "a lie about me".
  topic = from + (said[from..to].find_where(is_preposition) else to - from)
  named = roles[from..topic].filter(role => role.names_a_party())
  is_at_rival = is_said_to_rival(said, roles, from) or named.any(role => role is :rival | :him)
  spared: Spared = if is_at_rival { :me } else { :both }
  if roles[from] is :thing | :stranger {
    return if at < topic or roles[from + 1].is_helper() { spared } else { :nobody }
  }

  if blames_another(said[from..at + 1], roles[from..at + 1]) { return spared }
  if named.has(:me) or verbs.has_any(said[from..at + 1], roles[from..at + 1], cues[from..at + 1]) {
    return :nobody
  }

  if first is "what" | "such" {
    return if label == "lie" { spared } else if owns_up(said, roles, to) { :nobody } else { :me }
  }

  if is_next_item(said, from) or at >= topic { return :nobody }
  match label {
    "lie" => spared
    "lying" if at == from and at + 1 == topic => :nobody  // As in "I won, lying to them all".
    "liar" | "lying" | "fake" if not roles[from..at].has(:determiner) => spared
    "liar" | "lying" if first == "the" => :me
    else => :nobody
  }
}

// For each word of a clause, whom it spares by being in a cry of lie, which can come anywhere in a
// sentence. A cry lasts until there's a verb or a name, as in "you liar and thief", so `before` is
// what the sentence's last word spared.
pub fn spared_by_cries(clause: Clause, all: Words, before: Spared) -> List<Spared> {
  (said, roles, cues) = (all.said, all.roles, all.cues)
  if before == :nobody and not cues[clause.from..clause.to].has(some(:cheat)) {
    return List.filled(clause.to - clause.from, Spared.nobody)
  }

  var found = List<Spared>(), from = clause.from, spared = before
  for to in clause.from + 1..=clause.to {
    ends_part = to == clause.to
      or is_punctuated(said[to - 1])
      or roles[to].is_subject_pronoun()
      or opens_cry(said, roles, to)
      or (cues[to] == :cheat and is_tacked_on(said, roles, from, to))
    if not ends_part { continue }

    own = spared_by(said, roles, cues, from, to)
    goes_on = spared != :nobody
      and own == :nobody
      and not roles[from..to].any(role => role.names_a_party())
      and not verbs.has_any(said[from..to], roles[from..to], cues[from..to])
    if not goes_on { spared = own }
    found.grow_by(to - from, spared)
    from = to
  }

  found
}

pub fn has_cry(spared: [Spared]) -> Bool { spared.any(whom => whom != :nobody) }

// The sentence that's being heard. Each full stop begins a new one.
pub data Sentence {
  // So far it has no verb and names nobody. What it would say of the subject that it borrows is
  // held back, until it turns out to be more than an exclamation.
  is_exclaiming: Bool = true,
  held: List<Remark> = [],
  // Whom its last word spared, by being in a cry of lie.
  spared: Spared = :nobody,
}

// These are only ever told of me or Gerald. The rest need no subject, as in "Thanks to the crowd".
fn is_personal(story: Story) -> Bool {
  story is not :courage | :devotion | :gratitude | :challenge | :contempt
}

pub fn Sentence.holds_back(self, remark: Remark) -> Bool {
  @is_exclaiming and is_personal(remark.story)
}

// Returns what was held back, if this clause shows that it's said after all. It does if it has a
// verb, as in "Drunk, | I fell", or names the subject that was borrowed, as in "What a cheat, |
// Gerald". It doesn't in "What a cheat, | Priya took the bus".
pub fn Sentence.settle(edit self, clause: Clause, all: Words, cast: Cast) -> List<Remark> {
  if not @is_exclaiming { return [] }
  if bystanders.has_verb_at_once(all.said, all.roles, clause.from) {
    @held.clear()
    @is_exclaiming = false
    return []
  }

  words = all.within(clause)
  has_verb = verbs.has_any(words.said, words.roles, words.cues)
  named = words.roles.filter_map(role => cast.party(role))
  if not has_verb and named.is_empty() { return [] }

  @is_exclaiming = false
  held = replace(edit @held, [])
  if has_verb or named.any(party => party == cast.subject) { held } else { [] }
}

// A sentence that opens by crying lie isn't calling us liars, however it goes on. With
// `is_mid_sentence`, the first of all the words doesn't begin one.
pub fn Sentence.opens_with_cry(self, clause: Clause, all: Words, is_mid_sentence: Bool) -> Bool {
  words = all.within(clause)
  if not words.cues.has(some(:cheat)) { return false }

  is_first = if clause.from > 0 {
    ends_sentence(all.said[clause.from - 1].after)
  } else {
    not is_mid_sentence
  }

  (@is_exclaiming or is_first) and is_verbless_cry(words.said, words.roles, words.cues)
}
