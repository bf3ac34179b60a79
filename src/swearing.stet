// These are family papers. Their scissors leave these words out, but a listener hears nearly all.
import ./lexicon { Role, is_swear_word, spelling }
import ./speech { Word }

// True at the last star of "*Damn!*", which the "!" has made a word of its own.
fn is_mark_on_swear_word(said: [Word], at: Size) -> Bool {
  is_after =
    said.get(at - 1) is some(before) and not before.after.has(' ') and is_swear_word(before)
  is_before = not said[at].after.has(' ') and said.get(at + 1) is some(next) and is_swear_word(next)
  (is_after or is_before) and spelling(said[at]).is_empty()
}

// For each word, says whether a paper may print it.
pub fn printable(said: [Word]) -> List<Bool> {
  claim result.size == said.size
  claim every at, word in said {
    if is_swear_word(word) { not result[at] }
  }

  // Nothing is held back from an answer with no swearing.
  claim if not said.any(is_swear_word) { not result.has(false) }

  List.filled_by(
    said.size,
    at => not is_swear_word(said[at]) and not is_mark_on_swear_word(said, at),
  )
}

// None of the words at these places is a swear word.
pub spec fn is_clean(said: [Word], places: [Size]) -> Bool {
  every at in places { at < said.size and not is_swear_word(said[at]) }
}

// True at the "shit" of "I was shit Gerald was slow". Without it, "I was" would pass for a Yes.
fn ends_clause(said: [Word], roles: [Role], at: Size, name: Size) -> Bool {
  roles.get(name + 1) is some(next)
    and next.is_helper()
    and roles[..at].find_last_where(role => role is not :filler | :denial | :weak_joint)
      is some(verb)
    and roles[verb].is_helper()
    and said[verb..at].all(word => word.after == " ")
}

// Some words without the swearing before Gerald's name, and where each of them was.
pub data Unsworn { words: List<Word>, places: List<Size> }

// Such swearing changes nothing in who is meant, so the clauses are found and heard without it.
// This is none if there isn't any, which saves copying the words.
pub fn unsworn(said: [Word], roles: [Role]) -> Unsworn? {
  var name_after = Map<Size, Size>()  // By the place where the swearing begins.
  for name, role in roles {
    if role is not :rival { continue }

    var from = name
    while from > 0 and said[from - 1].after == " " and is_swear_word(said[from - 1]) { from -= 1 }
    if from < name and not ends_clause(said, roles, from, name) { name_after[from] = name }
  }

  if name_after.is_empty() { return none }

  var kept = Unsworn { words: [], places: [] }, at = 0
  while at < said.size {
    place = name_after.get(at) else at
    opening = if place > at and said[at].text.starts_with("'") { "'" } else { "" }
    kept.words.push(Word { text: opening + said[place].text, after: said[place].after })
    kept.places.push(place)
    at = place + 1
  }

  kept
}
