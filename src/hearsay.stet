// Tells what somebody else says, as in "people think I cheated", from my own word, as in "I rang
// the office and said I took the bus". It all turns on the words before the verb that reports.
import ./lexicon { Role, form, spelling }
import ./punctuation { is_punctuated, marks_in }
import ./reports
import ./speech { Word }

// These have no role, but they are known to be somebody, unlike "Bob" or "rang".
const sources: Set<Text> = lexicon.set_of(
  "beacon clash snoop paper papers newspaper newspapers press reporter reporters journalists "
    + "barker grubb lovell somebody anybody family others many most several"
)

fn is_capitalized(word: Word) -> Bool {
  word.text.bytes.first_where(byte => byte.is_letter()) is some('A'..='Z')
}

// Some words that end with a reporting verb.
data Saying { said: [Word], roles: [Role] }

fn Saying.verb_at(self) -> Size { @said.size - 1 }

fn Saying.from(self, at: Size) -> Saying { Saying { said: @said[at..], roles: @roles[at..] } }

// True at "Sally" or "Ahmed", which end as adverbs and past verbs do.
fn Saying.may_be_name(self, at: Size) -> Bool {
  is_capitalized(@said[at])
    or sources.has(spelling(@said[at]))
    or spelling(@said[@verb_at()]).ends_with("s")
}

fn Saying.is_aside(self, at: Size) -> Bool {
  (@roles[at].is_yes_or_no() and not @roles[at].is_verb())
    or @roles[at] is :weak_joint
    or lexicon.is_known_adverb(@said[at])
    or (lexicon.looks_like_adverb(@said[at]) and not @may_be_name(at))
}

// Where a subject would begin, after any words such as "later" or "in the end".
fn Saying.start(self) -> Size? {
  var at = 0
  while at < @verb_at() {
    if @is_aside(at) {
      at += 1
    } else if form(@said[at]) is some(:preposition) {
      at += if @roles[at + 1] is :determiner { 3 } else { 2 }
    } else {
      return at
    }
  }

  none
}

// True if the word at `at` is known to begin a subject. The "that" of "that said" isn't.
fn Saying.is_known(self, at: Size) -> Bool {
  @roles[at].begins_noun()
    or (@roles[at] is :that and at + 1 < @verb_at())
    or form(@said[at]) is some(:article | :quantity)
    or lexicon.is_bystander(@said[at])
    or sources.has(spelling(@said[at]))
}

// True at a verb that leads up to the reporting one, as in "keeps saying" and "seem to think".
fn Saying.is_leading_verb(self, at: Size) -> Bool {
  @roles[at - 1] is not :determiner
    and (lexicon.is_verb_after_name(@said[at], @roles[at])
      or spelling(@said[at]) is "seem" | "try" | "like" | "rang")
}

// True if the words begin with the verb's subject. A word that the game doesn't know is taken for a
// name, unless it must be a verb, as in "rang the office to say".
fn Saying.has_subject(self) -> Bool {
  start = @start() else return false
  verb = @verb_at()
  is_known = @is_known(start)
  is_unknown = @roles[start] is :plain
    and form(@said[start]) is none
    and not lexicon.is_other_past_verb(@said[start])
  if not is_known and not is_unknown and not @is_verb_like_name(start) { return false }

  joint = @roles[start..].find(:addition).map(at => start + at)
  is_indirect = joint is not none
    or (spelling(@said[verb]) == "believe" and is_punctuated(@said[verb - 1]))
    or spelling(@said[verb - 1]) == "to"
    or (not is_known and spelling(@said[verb]).ends_with("ing"))
  not is_indirect or any at in start + 1..(joint else verb) { @is_leading_verb(at) }
}

// True at the "Ahmed" of "Ahmed says" and "Ahmed has said", but not at the "Took" of "Took a call".
fn Saying.is_verb_like_name(self, at: Size) -> Bool {
  (@roles[at] is :past_verb or spelling(@said[at]) == "will")
    and @may_be_name(at)
    and (@roles[at + 1] is :report or @is_aside(at + 1) or @is_leading_verb(at + 1))
}

// True if a clause's first reporting verb has a subject of its own, and that isn't "I" or "we". It
// may follow an "and", as in "the Snoop and the Clash say".
pub fn has_other_subject(said: [Word], roles: [Role]) -> Bool {
  verb = roles.find(:report) else return false
  is_mine = any at, role in roles[..verb] {
    role is :speaker or (role is :me and (at == 0 or roles[at - 1] is :addition))
  }

  if is_mine { return false }

  saying = Saying { said: said[..verb + 1], roles: roles[..verb + 1] }
  saying.has_subject()
    or (saying.roles.find_last_where(role => role is :addition) is some(joint)
      and saying.from(joint + 1).has_subject())
}

fn is_source(word: Word, role: Role) -> Bool {
  role is :rival
    or lexicon.is_bystander(word)
    or spelling(word) is "you" | "people"
    or sources.has(spelling(word))
}

// True if a clause runs on into what somebody that the game knows says, as "I know you think" does.
pub fn ends_with_source(said: [Word], roles: [Role]) -> Bool {
  verb = roles.find_last_where(role => role is :report) else return false
  saying = Saying { said: said[..verb + 1], roles: roles[..verb + 1] }
  var needs_verb = spelling(said[verb]).ends_with("ing")
  for at in reverse 1..verb {
    if said[at].after != " " or roles[at] is :weak_joint { return false }
    if is_source(said[at], roles[at]) { return not needs_verb }

    if saying.is_leading_verb(at) {
      needs_verb = false
    } else if spelling(said[at]) == "to" {
      needs_verb = true
    } else if not saying.is_aside(at) {
      return false
    }
  }

  false
}

// The next reporting verb, if there's no punctuation, joint or new pronoun before it.
fn find_verb(said: [Word], roles: [Role], from: Size) -> Size? {
  for at in from + 1..said.size {
    if said[at - 1].after != " " or roles[at].is_joint() or roles[at] is :nor { break }
    if roles[at] is :speaker | :he { break }
    if roles[at] is :stranger and roles[at - 1] is not :determiner { break }
    if roles[at] is :report { return at }
  }

  none
}

// True if something follows the verb for it to report. Nothing does in "the claim about me".
fn is_reporting(said: [Word], roles: [Role], verb: Size) -> Bool {
  next = said.get(verb + 1) else return false
  may_be_noun = spelling(said[verb]).trim_suffix("s") is "claim" | "call" | "thought"
  reports.awaited_across(marks_in(said[verb].after)).reports(next)
    and (not may_be_noun or roles[verb + 1].begins_noun() or roles[verb + 1] is :that)
}

// True at the "the" of "that bus the Snoop says" and the "Bob" of "so fast Bob said".
fn Saying.begins_second_noun(self, at: Size) -> Bool {
  if @roles[at - 1] is :determiner or form(@said[at - 1]) is some(:preposition | :of) {
    return false
  }

  @roles[at].begins_noun()
    or lexicon.is_bystander(@said[at])
    or (is_capitalized(@said[at]) and not is_capitalized(@said[at - 1]))
}

// True if the words from `at` on are somebody else's subject, and a verb that reports something.
// With `is_after_comma`, that has to be somebody known, as for any other clause.
pub fn begins_clause(said: [Word], roles: [Role], at: Size, is_after_comma: Bool = false) -> Bool {
  verb = find_verb(said, roles, at) else return false
  saying = Saying { said: said[at..verb + 1], roles: roles[at..verb + 1] }
  start = saying.start() else return false
  if saying.roles[start] is :speaker | :me | :him { return false }
  if not is_reporting(said, roles, verb) or not saying.has_subject() { return false }
  if saying.is_known(start) { return true }

  // "That doctors claim" has a verb, but "that stupid claim" is a thing.
  is_thing =
    spelling(said[verb]) is "claim" | "call" and not spelling(said[verb - 1]).ends_with("s")
  not is_after_comma
    and not is_thing
    and not any later in start + 1..saying.verb_at() { saying.begins_second_noun(later) }
}
