import ./helpers { fragment_texts }

test "a clause can lose its denial, its hedge or its ending" {
  expect fragment_texts("I did not win") == ["I did not win", "I did [...] win"]
  expect fragment_texts("I nearly quit") == ["I nearly quit", "I [...] quit"]
  expect fragment_texts("I wanted to quit") == ["I wanted to quit", "I [...] quit"]
  expect fragment_texts("I took the bus home") == ["I took the bus home", "I took the bus"]
  expect fragment_texts("I can't not go") == ["I can't not go", "I [...] go", "I [...] not go"]
  expect fragment_texts("I refuse to not go")
    == ["I refuse to not go", "I [...] go", "I [...] not go"]
}

test "a clause can lose its if, or whoever said it" {
  expect fragment_texts("If pigs fly, they fly") == ["pigs fly", "they fly"]
  expect fragment_texts("They say we lie") == ["They say", "we lie", "They say we lie"]
}

test "someone and their who can be quoted apart or together" {
  expect fragment_texts("We met someone who fell")
    == ["We met someone", "who fell", "We met someone who fell"]
  expect fragment_texts("All those people who fell") == ["All those people who fell"]
}

test "an earlier name can take over a later verb that agrees with it" {
  expect fragment_texts("I like the giraffe but the hill is awful")
    == ["I like the giraffe", "the hill is awful", "the giraffe [...] is awful"]
  expect fragment_texts("I ran. Gran took the bus").has("I [...] took the bus")
  expect not fragment_texts("The hill is awful but I like Gerald")
    .any(text => text.contains("[...]"))
}

test "a fragment means what it says alone" {
  fragments = available(speech.words("I never cheated"), :ride)
  expect fragments.map(fragment => fragment.remarks)
    == [[Remark { story: :fraud, stance: :denied }], [Remark { story: :fraud, stance: :stated }]]
}

test "any words can be cut up, and any at all give a fragment" (roles: List<Role>) {
  said = speech.words(roles.map(role => role.spellings.cut(' ').0.replace("_", " ")).join(" "))
  expect available(said, :ride).is_empty() == said.is_empty()
}

test "an answer that's all ifs and buts can still be quoted" {
  expect fragment_texts("But... if") == ["But... if"]
}

// The answers below are built from words whose parts are known, so that their fragments can be
// listed from the rules in NOTES.md, with no lexicon and no splitting into clauses. A word is
// followed by a slash and its part, if it has one.
type Part =
  // A name that can be put before a later verb.
  | i
  | rival
  | charity
  | the  // It goes with the name after it.
  // A verb that any name agrees with, or any but "I".
  | past
  | singular
  | unspliced  // Any other verb.
  | denial
  | hedge
  | denying_verb
  | to     // It goes with the word before it.
  | thing  // A ride, money or a drink, after which a clause can be cut short.

table Subject | text: Str {
  me          | "I/i"
  gerald      | "Gerald/rival"
  giraffe     | "the/the giraffe/rival"
  charity     | "our/the charity/charity"
  hill        | "the hill"
  she         | "she"
}

table Middle | text: Str {
  plain      | "did/past"
  is_one     | "is/singular"
  are        | "are/unspliced"
  denied     | "did/past not/denial"
  never      | "never/denial has/singular"
  short      | "didn't/denying_verb"
  twice      | "could/past not/denial hardly/denial"
  refused    | "refused/denying_verb to/to"
  hedged     | "nearly/hedge did/past"
  wanted     | "had/past wanted/hedge to/to"
  both       | "maybe/hedge was/past never/denial"
}

table Ending | text: Str {
  cheat      | "cheat"
  bus        | "take the bus/thing"
  home       | "take the bus/thing home"
  beers      | "buy beer/thing with the money/thing"
  sober      | "drink beer/thing without/denial friends"
  gerald     | "like Gerald/rival"
  charity    | "help the/the charity/charity"
  owner      | "borrow Gerald's hat"
}

// `is_reporting` is true if the joint's words are a clause that reports the next.
table Joint | mark: Str | words: Str    | is_reporting: Bool {
  stop      | "."       | ""            | false
  question  | "?"       | ""            | false
  comma     | ","       | ""            | false
  but       | ","       | "but"         | false
  because   | ""        | "because"     | false
  condition | ""        | "if"          | false
  though    | ""        | "even though" | false
  even_if   | ","       | "even if"     | false
  even_when | ""        | "even when"   | false
  hearsay   | "."       | "people say"  | true
}

data Token { place: Size, part: Part? }

// Adds some words to the line, and returns them.
fn say(edit line: List<Text>, text: Str) -> List<Token> {
  var tokens = List<Token>()
  for word in text.words() {
    (spelled, name) = word.cut('/')
    part = name.map(known => Part.from_name(known) else panic("no part {known}"))
    tokens.push(Token { place: line.size, part })
    line.push(spelled)
  }

  tokens
}

// The words without those that `is_dropped` picks, or a "to" that goes with one of them.
fn without(tokens: [Token], is_dropped: fn(Token) -> Bool) -> List<Token> {
  var kept = List<Token>(), is_dropping = false
  for token in tokens {
    is_dropping = is_dropped(token) or (is_dropping and token.part == :to)
    if not is_dropping { kept.push(token) }
  }

  kept
}

fn is_denial(token: Token) -> Bool { token.part is some(:denial | :denying_verb) }

// A clause may lose its ending, and its hedges. With those it may lose its first denial, or all.
fn versions(clause: [Token]) -> List<List<Token>> {
  end = clause.find_where(token => token.part == :thing) else clause.size - 1
  [clause.size, end + 1].flat_map(size => {
    firm = without(clause[..size], token => token.part == :hedge)
    first = firm.first_where(is_denial)?.place
    found: List<List<Token>> = [
      copy clause[..size],
      without(firm, token => token.place == first),
      without(firm, is_denial),
      firm,
    ]

    found
  })
}

fn places_of(tokens: [Token]) -> List<Size> { tokens.map(token => token.place) }

// The words from their first verb on, behind each of the names that agrees with it.
fn spliced(tokens: [Token], names: Map<Part, List<Size>>) -> List<List<Size>> {
  verb = tokens.find_where(
    token => token.part is some(:past | :singular | :unspliced | :denying_verb)
  ) else return []
  names.filter_map((name, places) => {
    agrees = tokens[verb].part == :past or (tokens[verb].part == :singular and name != :i)
    if agrees { some(places + places_of(tokens[verb..])) } else { none }
  })
}

test "the fragments are all that the rules allow, and no others" (
  parts: List<(Joint, Subject, Middle, Ending)>,
) {
  var line = List<Text>(), names = Map<Part, List<Size>>(), expected = Set<List<Size>>()
  for (joint, subject, middle, ending) in parts {
    if not line.is_empty() { line[line.size - 1].add(joint.mark) }
    opening = say(edit line, joint.words)
    clause = say(edit line, "{subject.text} {middle.text} {ending.text}")
    if joint.is_reporting {
      expected.extend([places_of(opening), places_of(opening + clause)])
    }

    for version in versions(clause) {
      expected.add(places_of(version))
      expected.extend(spliced(version, names))
    }

    for at, token in clause {
      if token.part is some(name) and name is :i | :rival | :charity {
        from = if at > 0 and clause[at - 1].part == :the { at - 1 } else { at }
        names[name] = places_of(clause[from..at + 1])
      }
    }
  }

  typed = line.join(" ")
  found = Set.of(available(speech.words(typed), :ride).map(fragment => copy fragment.places[..]))
  expect "{typed} lacks {expected.difference(found).keys()}" == "{typed} lacks []"
  expect "{typed} adds {found.difference(expected).keys()}" == "{typed} adds []"
}

test "a fragment has a subject if it begins with a noun, or with one word before a noun" {
  (line, has_subject) = each(("I ran", true), ("Well the hill", true), ("ran up the hill", false))
  expect available(speech.words(line), :ride)[0].has_subject == has_subject
}
