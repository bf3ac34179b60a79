// Finds the items of a list. A paper's scissors take "I am not a cheat or a liar" as two clauses,
// so that it can print either, but to a listener "a liar" is still part of the denial.
import ./bystanders
import ./clauses { Clause }
import ./hearsay
import ./lexicon { Cue, Role, form, spelling }
import ./punctuation { marks_in }
import ./speech { Word }
import ./strangers

const list_enders = ascii_set(".!?;:-")

fn is_ended_by(gap: Str) -> Bool {
  mark = marks_in(gap)
  mark.bytes.find_in(list_enders) is not none or not mark.is_ascii()
}

// True if only commas, "or" and "and" come between the word at `last` and the one at `next`.
pub fn is_joined(said: [Word], last: Size, next: Size) -> Bool {
  said[last + 1..next].all(word => form(word) is some(:or_joint | :and_joint))
    and not said[last..next].any(word => is_ended_by(word.after))
}

fn is_joint(said: [Word], roles: [Role], at: Size) -> Bool {
  roles[at] is :addition | :weak_joint
    and roles.get(at - 1) is not some(:determiner)
    and not clauses.is_likening(said, at)
}

// True at the start of "never took", "didn't take" and "did not take".
fn begins_denial(roles: [Role], at: Size) -> Bool {
  roles[at] is :denial | :denying_verb or (roles[at].is_helper() and roles.get(at + 1) == :denial)
}

// Where the part that begins at `from` meets punctuation, a joint or the end of its clause. After
// an "or", it also ends at a new denial, as in "or a gin never cheated".
fn end_of_part(said: [Word], roles: [Role], from: Size, limit: Size) -> Size {
  is_alternative = follows_or(said, from)
  for at in from + 1..limit {
    if is_alternative and begins_denial(roles, at) { return at }
    if is_joint(said, roles, at) or marks_in(said[at - 1].after) != "" { return at }
  }

  limit
}

pub fn follows_or(said: [Word], at: Size) -> Bool {
  said.get(at - 1) is some(word) and form(word) is some(:or_joint)
}

// True where even a word that can be a verb isn't one, as in "my borrowed bike", "a big can of
// beer", "a nice chilled beer" and "a long run".
fn is_inside_thing(said: [Word], roles: [Role], cues: [Cue?], at: Size) -> Bool {
  if form(said[at - 1]) is some(:indefinite | :article | :of | :preposition) { return true }
  if roles[at - 1].is_name() { return false }
  if said.get(at + 1) is some(next) and form(next) is some(:of) { return true }
  if form(said[0]) is not some(:indefinite) { return false }

  if roles[at] is :past_verb {
    cues.get(at + 1) is some(some(:cheat | :stealing | :booze | :ride))
  } else {
    roles[at] is :plain and not said[at].text.ends_with("s")
  }
}

// A verb that the game doesn't know shows by its place: before an object at the start of a part,
// as in "cherish the rhinos", or after a name, as in "Gerald cheats" and "Gerald's a cheat".
fn is_verb_at(said: [Word], roles: [Role], cues: [Cue?], at: Size, may_own: Bool) -> Bool {
  if at > 0 and is_inside_thing(said, roles, cues, at) { return false }
  if roles[at].is_verb() or roles[at] is :report | :speaker | :he { return true }
  if form(said[at]) is some(:verb) { return true }

  is_unknown = roles[at] is :plain and form(said[at]) is none
  if at == 0 {
    return is_unknown and roles.get(1) is some(next) and next.begins_noun()
  }

  // These only make a longer thing, as in "the charity money".
  if cues[at] is some(:money | :ride | :booze) { return false }
  roles[at - 1].is_name()
    and if said[at - 1].text.ends_with("'s") { not may_own } else { is_unknown }
}

// A word that can come before a thing, like the first four of "nor even half of the gin".
fn is_preamble(word: Word, role: Role) -> Bool {
  role is :filler | :nor or (role is :plain and form(word) is some(:quantity | :of))
}

// True if the words from..to name a thing, with no verb of their own.
fn is_thing(said: [Word], roles: [Role], cues: [Cue?], from: Size, to: Size) -> Bool {
  if roles[from..to].all(role => role is :filler) { return true }  // An aside doesn't end a list.
  if bystanders.has_verb_at_once(said, roles, from) or hearsay.begins_clause(said, roles, from) {
    return false
  }

  // The verb can come after the part has ended, as in "people, frankly, say".
  if to == from + 1 and strangers.is_subject(said, roles, from) { return false }

  var start = from
  while start < to and is_preamble(said[start], roles[start]) { start += 1 }

  if start == to or form(said[start]) is some(:preposition | :feeling) { return false }
  if not roles[start].begins_noun() and roles[start] is not :plain | :that { return false }

  may_own = follows_or(said, from)  // The 's in "or Gerald's friend" can't be short for "is".
  for at in start..to {
    // Any later verb only describes the thing, as in "a liar who took the bus".
    if at > start and (roles[at] is :that | :thing or form(said[at]) is some(:relative)) { break }
    if is_verb_at(said[start..to], roles[start..to], cues[start..to], at - start, may_own) {
      return false
    }
  }

  true
}

// True of "taking the bus" and "taken the bus", which can't say by themselves that I did it.
fn is_participle_phrase(said: [Word], roles: [Role], cues: [Cue?]) -> Bool {
  first = spelling(said[0])
  roles[0] is :plain
    and (first.ends_with("ing") or first is "taken" | "stolen" | "given" | "beaten" | "been")
    and not any at in 1..said.size { is_verb_at(said, roles, cues, at, true) }
}

// True if the item really belongs to the subject of the rest, as in "Gerald and I are friends" or
// "nor the marshal, honestly, cheated".
fn begins_subject(said: [Word], roles: [Role], item: Clause, rest: Size) -> Bool {
  if roles[item.from] is :nor and rest == item.to { return true }

  roles[item.to - 1].is_name()
    and not follows_or(said, item.from)
    and form(said[item.to]) is some(:and_joint)
    and roles[rest].begins_noun()
}

// The things that a clause begins with, and where the rest of it begins. A list that's only
// supposed can have deeds too, as in "I was accused of cheating and taking the bus".
pub fn items(
  said: [Word],
  roles: [Role],
  cues: [Cue?],
  clause: Clause,
  is_supposed: Bool,
) -> (List<Clause>, Size) {
  var found = List<Clause>(), from = clause.from
  while from < clause.to {
    if found.last() is some(last) and not is_joined(said, last.to - 1, from) { break }

    to = end_of_part(said, roles, from, clause.to)
    is_deed = is_supposed and is_participle_phrase(said[from..to], roles[from..to], cues[from..to])
    if not is_deed and not is_thing(said, roles, cues, from, to) { break }

    found.push(Clause { ..clause, from, to })
    from = if to < clause.to and is_joint(said, roles, to) { to + 1 } else { to }
  }

  if from < clause.to and found.last() is some(last) and begins_subject(said, roles, last, from) {
    return (found[..found.size - 1], last.from)
  }

  (found, from)
}
