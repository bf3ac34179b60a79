// How a listener takes in some words: `prepare` rewords them and looks them up, and `split` divides
// them into clauses. None of this is ever printed. scissors.stet has the papers' way.
import ./clauses { Clause }
import ./lexicon { Cue, Role, form, spelling }
import ./punctuation { ends_sentence, is_punctuated, marks_in }
import ./short_forms
import ./speech { Word }
import ./swearing
import ./verbs

// Some words as they're heard, with the role and the cue of each.
pub data Words { said: [Word], roles: [Role], cues: [Cue?] }

pub fn Words.within(self, clause: Clause) -> Words {
  (from, to) = (clause.from, clause.to)
  Words { said: @said[from..to], roles: @roles[from..to], cues: @cues[from..to] }
}

// `reworded` is none if the words are heard just as they were typed, which saves copying them.
pub type Prepared { typed: [Word], reworded: List<Word>?, roles: List<Role>, cues: List<Cue?> }

pub fn Prepared.words(self) -> Words {
  Words { said: as_heard(@typed, @reworded), roles: @roles, cues: @cues }
}

fn as_heard(typed: [Word], reworded: List<Word>?) -> [Word] {
  if reworded is some(words) { words[..] } else { typed }
}

// Short forms are written out, and swearing before Gerald's name is dropped. Then a few words lose
// the role or the cue that the lexicon gives them, because of the words around them.
pub fn prepare(typed: [Word]) -> Prepared {
  var reworded = short_forms.written_out(typed)
  var (roles, cues) = lexicon.roles_and_cues_of(as_heard(typed, reworded))
  if swearing.unsworn(as_heard(typed, reworded), roles) is some(unsworn) {
    (roles, cues) = lexicon.roles_and_cues_of(unsworn.words)
    reworded = unsworn.words
  }

  said = as_heard(typed, reworded)
  roles = with_asides(said, with_that_as_subject(said, roles))
  cues = without_verb_mean(said, roles, cues)
  Prepared { typed, reworded, roles, cues }
}

// The "that" of "that is a lie" is a subject, as "that's" was before it was written out.
fn with_that_as_subject(said: [Word], take roles: List<Role>) -> List<Role> {
  for at in 0..roles.size {
    if short_forms.is_that_a_subject(said, roles, at) { roles[at] = :thing }
  }

  roles
}

// A "however" or a "though" that interrupts a denial is an aside, like "frankly".
fn with_asides(said: [Word], roles: [Role]) -> List<Role> {
  List.filled_by(roles.size, at => match roles[at] {
    :contrast if interrupts_denial(said, roles, at) => :filler
    else => roles[at]
  })
}

// True at the "however" of "I did not, however, take the bus", which joins no two clauses.
fn interrupts_denial(said: [Word], roles: [Role], at: Size) -> Bool {
  next = said.get(at + 1) else return false
  (word, has_pause) = (spelling(said[at]), is_punctuated(said[at]))
  if word != "however" and not (word == "though" and has_pause) { return false }

  may_be_object = roles[at + 1] is :determiner and (has_pause or form(next) is some(:indefinite))
  if roles[at + 1].begins_noun() and not may_be_object { return false }

  before = roles[..at].find_last_where(role => role is not :filler) else return false
  roles[before] is :denial | :denying_verb
    and not said[before..at + 1].any(earlier => ends_sentence(earlier.after))
}

// The verb "mean" insults nobody, be it the rhinos or Gerald.
fn without_verb_mean(said: [Word], roles: [Role], take cues: List<Cue?>) -> List<Cue?> {
  for at in 0..cues.size {
    if cues[at] == :abuse and verbs.is_verb_mean(said, roles, at) { cues[at] = none }
  }

  cues
}

// A listener finds two clauses in "I'm sure | it hurt", and keeps "nor I cheated" as one. With
// `is_reported`, the words complete a clause that came before them.
pub fn split(words: Words, is_reported: Bool) -> List<Clause> {
  parts = clauses.split(words.said, words.roles, is_reported, splits_assurances: true)
  with_alternatives_whole(parts, words.said, words.roles)
}

// The splitter parts "neither" and "nor" from a pronoun after them, so that a paper can print
// "I cheated". This puts them back together.
fn with_alternatives_whole(parts: [Clause], said: [Word], roles: [Role]) -> List<Clause> {
  var whole = List<Clause>()
  for index, clause in parts {
    is_before_nor = parts.get(index + 1) is some(next) and clause.is_before_nor(next, said, roles)
    if whole.last() is some(last)
        and last.to == clause.from
        and (roles[last.to - 1] is :nor or (roles[last.to - 1] is :neither and is_before_nor))
        and marks_in(said[last.to - 1].after) == "" {
      whole[whole.size - 1].to = clause.to
    } else {
      whole.push(clause)
    }
  }

  whole
}
