// Works out which words of a clause are denied. reach.stet carries that on to later clauses.
import ./clauses { Clause }
import ./exclamations
import ./lexicon { Role }
import ./punctuation { ends_sentence, is_punctuated }
import ./speech { Word }

// True if the denial at `at` undoes an earlier one in its clause, as in "I can't not go", "I don't
// deny it" and "I never run without gin". Most only say it again, as in "never took no bus", "never
// not once" and "didn't cheat didn't steal".
fn cancels(said: [Word], roles: [Role], at: Size) -> Bool {
  if at == 0 or roles[at - 1] is :no or is_punctuated(said[at - 1]) { return false }

  match lexicon.spelling(said[at]) {
    "not" => roles[at - 1].is_denial()
      and not is_punctuated(said[at])
      and roles.get(at + 1) is some(next)
      and not next.is_yes_or_no()
      and not next.names_a_party()
      and (next is not :determiner or lexicon.spelling(said[at - 1]) == "not")
    "never" | "no" => false
    else => roles[at] is :denial | :refusal | :refutation
  }
}

// For each word, and for the clause's end, says whether a denial is in force there.
pub fn in_force(said: [Word], roles: [Role], is_inherited: Bool) -> List<Bool> {
  var is_denied = false, found: List<Bool> = [is_inherited]
  for at, role in roles {
    if role is :refutation and exclamations.ends_what_a_lie(said, at) {
      is_denied = not is_inherited
    } else if role.is_denial() {
      is_denied = not (is_denied and cancels(said, roles, at))
    }

    found.push(is_denied != is_inherited)
  }

  found
}

// For each word, and for the end, says whether a denial comes there or later in the sentence, with
// no joining word before it. Two that cancel, as in "without a doubt", are no denial, and nor is
// "no question".
pub fn ahead(said: [Word], roles: [Role], parts: [Clause]) -> List<Bool> {
  var found = List.filled(said.size + 1, false)
  for clause in parts {
    (from, to) = (clause.from, clause.to)
    if in_force(said[from..to], roles[from..to], false)[to - from] {
      for at in from..to {
        found[at] = roles[at].is_denial() and said.get(at + 1).map(lexicon.spelling) != "question"
      }
    }
  }

  for at in reverse 0..said.size {
    is_joining = roles[at].is_joint() and roles[at] is not :that
    if found[at + 1] and not is_joining and not ends_sentence(said[at].after) { found[at] = true }
  }

  found
}

// True at the verb of "I stole nothing", but not at the noun of "he is my friend, nothing less".
pub fn has_denied_object(said: [Word], roles: [Role], at: Size) -> Bool {
  roles.get(at + 1) is some(:nobody | :neither) and not is_punctuated(said[at])
}
