// How a paper's scissors divide an answer. They work on the words just as they were typed, so
// "that's" is one word, and "however" always parts two clauses. They leave "I'm sure it hurt"
// whole, or a paper could print its start as a Yes. hearing.stet has a listener's way.
import ./clauses { Clause }
import ./lexicon { Role, spelling }
import ./punctuation { ends_sentence, is_punctuated }
import ./speech { Word }
import ./strangers
import ./suppositions
import ./swearing

// The clauses that fragments are cut from. `roles` are the lexicon's own.
pub fn split(said: [Word], roles: [Role], is_printable: [Bool]) -> List<Clause> {
  parts = split_past_swearing(said, roles)
  whole = with_replies_whole(parts, said, roles, is_printable)
  without_last_joints(whole, said, roles)
}

// The clauses that the words would have with no swearing before Gerald's name. It goes with him.
fn split_past_swearing(said: [Word], roles: [Role]) -> List<Clause> {
  unsworn = swearing.unsworn(said, roles) else return clauses.split(said, roles)
  places = unsworn.places
  clauses.split(unsworn.words, places.map(at => roles[at])).map(clause => Clause {
    ..clause,
    from: if clause.from == 0 { 0 } else { places[clause.from - 1] + 1 },
    to: places[clause.to - 1] + 1,
  })
}

// "It bloody was | someone called Bob" is one clause, as it is with no swearing.
// Otherwise a paper could print "It [...] was" as a Yes.
fn with_replies_whole(
  parts: [Clause],
  said: [Word],
  roles: [Role],
  is_printable: [Bool],
) -> List<Clause> {
  var joined = List<Clause>()
  for clause in parts {
    if joined.last() is some(last)
        and last.to == clause.from
        and is_printable[last.from..last.to].has(false)
        and not is_punctuated(said[last.to - 1])
        and strangers.may_be_object(said[clause.from], roles[clause.from])
        and is_left_unfinished(last, said, roles, is_printable) {
      joined[joined.size - 1].to = clause.to
    } else {
      joined.push(clause)
    }
  }

  joined
}

// True if the clause would be an unfinished reply without the words that a paper can't print.
fn is_left_unfinished(clause: Clause, said: [Word], roles: [Role], is_printable: [Bool]) -> Bool {
  var words = List<Word>(), kept = List<Role>()
  for at in clause.from..clause.to {
    if not is_printable[at] { continue }
    words.push(said[at])
    kept.push(roles[at])
  }

  clauses.is_unfinished_reply(words, kept)
}

// No quotation ends on a word that only joins it to the next clause.
fn without_last_joints(parts: [Clause], said: [Word], roles: [Role]) -> List<Clause> {
  var trimmed = List<Clause>()
  for index, clause in parts {
    has_joint = parts.get(index + 1) is some(next) and ends_in_joint(clause, next, said, roles)
    to = if has_joint { clause.to - 1 } else { clause.to }
    if clause.from < to { trimmed.push(Clause { ..clause, to }) }
  }

  trimmed
}

// True if the clause ends with the "that" of "it hurt so much that | I cried", or the "even" of "I
// ran even | though | it hurt".
fn ends_in_joint(clause: Clause, next: Clause, said: [Word], roles: [Role]) -> Bool {
  last = clause.to - 1
  if said[last].after != " " { return false }
  if roles[last] is :that {
    return next.from == clause.to and roles[clause.to] is not :nor | :jest
  }

  spelling(said[last]) == "even"
    and spelling(said[clause.to]) is "though" | "if" | "when"
    and not said[clause.to..next.from].any(word => ends_sentence(word.after))
}

// The scissors take the "could" of "could have" for a hedge, but never the "I'd" of "I'd have". Nor
// do they take "damned" for a verb, since it won't be there to follow a name.
pub fn roles_to_cut(said: [Word], roles: [Role]) -> List<Role> {
  List.filled_by(roles.size, at => match roles[at] {
    :helper if suppositions.begins_could_have(said, roles, at) => :hedge
    :past_verb if lexicon.is_swear_word(said[at]) => :plain
    else => roles[at]
  })
}
