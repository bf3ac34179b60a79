// Works out whom a clause is about.
import ./bystanders
import ./hearing { Words }
import ./hearsay
import ./lexicon { Role }
import ./speech { Word }
import ./strangers

pub type Party = me | rival | cause | bystander | other

// Who has been named so far.
pub data Cast {
  // The last clause's subject.
  subject: Party? = none,
  he: Party = :rival,
  // Those named by a "neither" that's still waiting for the verb after its "nor".
  alternatives: List<Party> = [],
}

pub fn Cast.party(self, role: Role) -> Party? {
  match role {
    :speaker | :me => :me
    :he | :him => @he
    :rival => :rival
    :charity | :animals => :cause
    else => none
  }
}

// A clause with no subject, as in "and took the bus", borrows that of the clause before.
pub fn Cast.subject_of(self, said: [Word], roles: [Role]) -> Party {
  if strangers.find_subject(said, roles) is some(at) { return @subject_of(said[at..], roles[at..]) }

  verb_at = roles.find_where(role => role.is_verb())
  is_bystander = bystanders.has_verb_at_once(said, roles, 0)
  if is_bystander and verb_at is none { return :bystander }  // As in "Priya left me".

  before_verb = roles[..verb_at else roles.size]
  named = before_verb.filter_map(role => @party(role)).first()
  if named is some(party) and (party != :me or before_verb.has(:speaker)) { return party }
  if named is none and is_bystander { return :bystander }
  if hearsay.has_other_subject(said, roles) { return :other }  // Even in "they said to me".
  if named is not none { return :me }

  if verb_at is none and bystanders.has_likely_verb(said, roles, 0) { return :bystander }

  at = verb_at else return @subject else :other
  if before_verb.any(role => role.begins_noun() or role is :plain | :that) { return :other }
  if roles[at].is_helper() and roles.get(at + 1) is some(next) and @party(next) is some(party) {
    return party
  }

  @subject else :me
}

// True of a "who" clause, unless it names its own subject, as "who Gerald tripped" does.
fn Cast.describes_stranger(self, words: Words) -> Bool {
  strangers.is_relative(words.said, words.roles, 0)
    and not (words.roles.get(1) is some(next) and @party(next) is not none)
}

pub data Subjects {
  // Whom the clause's words point to, before its place in the sentence is allowed for.
  own: Party,
  // Whom it's about in that place. The next clause may borrow this.
  main: Party,
  // All those whom its stories are told of, as in "Neither Gerald | nor I cheated".
  all: List<Party>,
}

// `shared` has the subjects of the list that the clause goes on with, if it does. With `is_cry`, it
// only cries lie, so its stories aren't told of its main subject.
pub fn Cast.subjects_of(
  self,
  words: Words,
  shared: [Party],
  is_reported: Bool,
  is_cry: Bool,
) -> Subjects {
  own = @subject_of(words.said, words.roles)
  var main = own, all = List<Party>()
  if shared.last() is some(last) {
    (main, all) = (last, copy shared)
  } else {
    if is_reported and @describes_stranger(words) { main = :other }
    if words.roles[0] is :nor { all = @alternatives }
  }

  all.push_unique(if is_cry { :other } else { main })
  Subjects { own, main, all }
}

// Who will be waiting for a verb once these words have been heard.
pub fn Cast.alternatives_after(self, roles: [Role]) -> List<Party> {
  at = roles.find_last_where(role => role is :neither | :nor) else return []
  if roles[at..].any(role => role.is_verb()) { return [] }

  var waiting = if roles[at] is :nor { copy @alternatives } else { [] }
  if @party(roles[roles.size - 1]) is some(party) { waiting.push_unique(party) }
  waiting
}

pub fn Cast.note_names(edit self, words: Words) {
  @alternatives = @alternatives_after(words.roles)
  if words.roles.has(:rival) { @he = :rival } else if words.cues.has(:other_man) { @he = :other }
}
