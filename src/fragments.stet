// Lists the fragments that a paper's scissors can cut from an answer. Each clause gives a few at
// most, so the work grows only in step with the answer's length.
import ./clauses { Clause }
import ./lexicon { Cue, Role }
import ./meaning
import ./quote { Places }
import ./scissors
import ./speech { Word }
import ./stories { Remark, Story }
import ./swearing

// The remarks are what the fragment says to someone who sees nothing else of the answer.
pub data Fragment { places: Places, remarks: List<Remark>, has_subject: Bool }

pub fn Fragment.start(self) -> Size { @places[0] }

pub fn Fragment.last(self) -> Size { @places[@places.size - 1] }

pub fn Fragment.is_uncut(self) -> Bool { @last() - @start() == @places.size - 1 }

// The latest mention of a name that can be put in front of a later verb.
type Name { role: Role, places: List<Size> }

fn span(from: Size, to: Size) -> List<Size> { List.filled_by(to - from, i => from + i) }

// The clause itself, and the clause cut short, as in "I took the bus" without its "home".
fn lengths(clause: Clause, cues: [Cue?]) -> List<List<Size>> {
  var found: List<List<Size>> = [span(clause.from, clause.to)]
  if cues[clause.from..clause.to].find_where(cue => cue is some(:ride | :money | :booze))
      is some(at) {
    found.push_unique(span(clause.from, clause.from + at + 1))
  }

  found
}

// The second word of a phrase such as "wanted to" is a filler, and goes with the first.
fn is_in_hedge(roles: [Role], at: Size) -> Bool {
  roles[at] is :hedge or (roles[at] is :filler and roles.get(at - 1) is some(:hedge))
}

// The same goes for the "to" of "refused to". This is where the denial that a word is in begins.
fn denial_at(roles: [Role], at: Size) -> Size? {
  if roles[at].is_denial() {
    at
  } else if roles.get(at - 1) is some(:refusal) {
    at - 1
  } else {
    none
  }
}

// The words as they are, without their hedges, and without the first or all of their denials too.
fn thinnings(places: [Size], roles: [Role]) -> List<List<Size>> {
  unhedged = places.filter(at => not is_in_hedge(roles, at))
  var found: List<List<Size>> = [copy places]
  found.push_unique(unhedged)
  found.push_unique(unhedged.filter(at => denial_at(roles, at) is none))
  if unhedged.first_where(at => roles[at].is_denial()) is some(first) {
    found.push_unique(unhedged.filter(at => denial_at(roles, at) != first))
  }

  found.filter(thinned => not thinned.is_empty())
}

fn agrees(name: Role, verb: Role) -> Bool {
  verb is :helper | :past_verb or (verb is :singular_helper and name is not :speaker)
}

// The words from their verb on, behind each earlier name that the verb agrees with.
fn splices(places: [Size], roles: [Role], names: [Name]) -> List<List<Size>> {
  verb = places.find_where(at => roles[at].is_verb()) else return []
  is_inverted = places.get(verb + 1) is some(next) and roles[next].is_subject_pronoun()
  if is_inverted { return [] }

  names
    .filter(name => agrees(name.role, roles[places[verb]]))
    .map(name => name.places + places[verb..])
}

fn note_names(edit names: List<Name>, said: [Word], roles: [Role], clause: Clause) {
  for at in clause.from..clause.to {
    role = roles[at]
    is_bare = not said[at].text.has('\'')
    is_i = role is :speaker and said[at].text.equals_no_case_ascii("i")
    if not (is_i or (role is :rival | :charity and is_bare)) { continue }

    has_determiner = not is_i and at > clause.from and roles[at - 1] is :determiner
    names.retain(name => name.role != role)
    names.push(Name { role, places: span(if has_determiner { at - 1 } else { at }, at + 1) })
  }
}

// Less altered fragments of a clause come before more altered ones.
fn cuttings(said: [Word], roles: [Role], is_printable: [Bool]) -> List<List<Size>> {
  cues = lexicon.cues_of(said)
  parts = scissors.split(said, roles, is_printable)
  if parts.is_empty() and not said.is_empty() { return [span(0, said.size)] }  // Only ifs and buts.

  to_cut = scissors.roles_to_cut(said, roles)
  var found = List<List<Size>>(), names = List<Name>()
  for index, clause in parts {
    own = lengths(clause, cues).flat_map(places => thinnings(places, to_cut))
    found.extend(own)

    // Some clauses only make their point with the one before, as in "I doubt | Gerald is honest"
    // and "I am someone | who loves rhinos".
    if index > 0 and clause.is_reported { found.push(span(parts[index - 1].from, clause.to)) }
    found.append(own.flat_map(places => splices(places, to_cut, names)))
    note_names(edit names, said, roles, clause)
  }

  found
}

// The swearing goes before a fragment is read or scored, so it's judged as it will be printed.
fn printable_cuttings(said: [Word], roles: [Role]) -> List<List<Size>> {
  claim every places in result { swearing.is_clean(said, places) }

  is_printable = swearing.printable(said)
  cuttings(said, roles, is_printable)
    .map(places => places.filter(at => is_printable[at]))
    .filter(places => not places.is_empty())
}

pub fn available(said: [Word], asked: Story) -> List<Fragment> {
  claim every fragment in result { swearing.is_clean(said, fragment.places) }
  claim every fragment in result {
    fragment.remarks == meaning.understand(quote.clip(said, fragment.places).words, asked)
  }

  roles = lexicon.roles_of(said)
  printable_cuttings(said, roles).map(places => Fragment {
    places: Places(places),
    remarks: meaning.understand(quote.clip(said, Places(places)).words, asked),
    has_subject: places.first_items(2).any(at => roles[at].begins_noun()),
  })
}
