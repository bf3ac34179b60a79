// A listener hears "that's" as "that is". The scissors still take it as one word, so only the
// reading of an answer uses these words, and they're never printed.
import ./lexicon { Role, form, spelling }
import ./speech { Word }

const pronouns: Set<Text> = Set.of(["that", "it", "there", "you", "they", "she"])

// An 's can also be "has", which would be read no differently. A 'd can also be "had", which
// differs only in a short reply to a supposition.
const verbs: Map<Text, Text> =
  Map.of_pairs([("s", "is"), ("re", "are"), ("ve", "have"), ("d", "would"), ("ll", "will")])

table with_apostrophe(word: Str) -> Str {
  "thats"  => "that's"
  "its"    => "it's"
  "theres" => "there's"
  "youre"  => "you're"
  "theyre" => "they're"
  "shes"   => "she's"
  else     => word
}

// Every fragment of an answer is read afresh, so most words are ruled out without spelling them.
fn may_be_short(word: Word) -> Bool {
  word.text.has('\'')
    or (word.text.bytes.first_where(byte => byte.is_letter()) is some(initial)
      and initial.lower_ascii() is 't' | 'i' | 'y' | 's'
      and word.text.bytes.last_where(byte => byte.is_letter()) is some(last)
      and last.lower_ascii() is 's' | 'e')
}

// The words that a short form stands for, or none if this isn't one.
fn long_form(word: Word) -> List<Text>? {
  if lexicon.could_have(word) is some(words) { return words }
  if not may_be_short(word) { return none }

  spelled = spelling(word)
  (pronoun, some(endings)) = with_apostrophe(spelled).cut('\'') else return none
  if not pronouns.has(pronoun) { return none }

  var words: List<Text> = [pronoun]
  for ending in endings.split('\'') { words.push(try verbs.get(ending)) }
  words
}

fn runs_on(said: [Word], at: Int) -> Bool { said.get(at) is some(word) and word.after == " " }

// True after a word that needs no clause to follow it, unlike a "but" or a "said".
fn is_inside_clause(said: [Word], at: Size) -> Bool {
  if not runs_on(said, at - 1) { return false }

  previous = lexicon.roles_of(said[at - 1..at])[0]
  previous.is_verb() or previous is :plain or form(said[at - 1]) is some(:or_joint | :and_joint)
}

// True at the "its" of "I took its last penny", "with its horn" and "Its rhinos are lovely".
fn is_possessive(said: [Word], at: Size) -> Bool {
  if spelling(said[at]) != "its" or not runs_on(said, at) { return false }

  is_inside = is_inside_clause(said, at)
  owned = said[at + 1..].first_items(if is_inside { 3 } else { 1 })
  (roles, cues) = (lexicon.roles_of(owned), lexicon.cues_of(owned))
  for index, word in owned {
    if roles[index] is :animals | :charity or cues[index] is some(:money) { return true }
    if is_inside and cues[index] is some(:ride | :booze) { return true }
    if roles[index] is not :plain | :past_verb { return false }
    if form(word) is some(:preposition) or spelling(word).ends_with("ing") { return false }
    if is_inside and form(said[at - 1]) is some(:preposition | :of | :or_joint) { return true }
    if not runs_on(owned, index) { return false }
  }

  false
}

// Unlike "It is", an "It's" that's been cut from "It's nonsense" isn't a reply. "I could've" is.
fn is_left_hanging(said: [Word], at: Size) -> Bool {
  rest = said[at + 1..]
  rest.size <= 2
    and lexicon.could_have(said[at]) is none
    and said[said.size - 1].after == ""
    and lexicon.roles_of(rest).all(role => role is :filler)
}

// This is none if there's no short form, which saves copying the words.
pub fn written_out(said: [Word]) -> List<Word>? {
  if said.all(word => long_form(word) is none) { return none }

  var words = List<Word>()
  for at, word in said {
    if long_form(word) is some(long)
        and not is_possessive(said, at)
        and not is_left_hanging(said, at) {
      for text in long { words.push(Word { text, after: " " }) }
      words[words.size - 1].after = word.after
    } else {
      words.push(word)
    }
  }

  words
}

// True if the words from `at` on soon come to a "lie" or a "lying", with no punctuation before it.
fn runs_into_lie(words: [Word], at: Size) -> Bool {
  for word in words[at..].first_items(6) {
    if spelling(word) is "lie" | "lying" { return true }
    if word.after != " " { return false }
  }

  false
}

// True where "that is" begins a clause, as "that's" does. Straight after a noun, as in "a man that
// is a cheat", it only describes it, unless it calls something a lie.
pub fn is_that_a_subject(words: [Word], roles: [Role], at: Size) -> Bool {
  if roles[at] is not :that or not runs_on(words, at) { return false }

  verb = words.get(at + 1) else return false
  if spelling(verb) is not "is" | "has" | "are" | "have" | "would" | "had" | "will" { return false }
  not runs_on(words, at - 1)
    or not (roles[at - 1].begins_noun() or roles[at - 1] is :plain | :nobody)
    or runs_into_lie(words, at + 1)
}
