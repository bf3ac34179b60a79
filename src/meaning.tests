import ./helpers { gist, played }
import ./lexicon { Cue, Role }

test "turns of phrase that came up in play" {
  expect gist(each("no never", "Not at all", "It wasn't me", "Not once")) == "-ride"
  expect gist("no it wasn't hard") == "-ride -courage"
  expect gist("no Gerald is lovely") == "-ride praise"
  expect gist("It's not that I hate Gerald") == "-grudge"
  expect gist("I am not saying he cheated") == "-accusation"
  expect gist("Why would I take the bus") == "?ride"
  expect gist("I thought about giving up but I didn't") == "?quitting -quitting"
  expect gist("I never touched the money") == "-theft"
  expect gist("She fell so I picked her up") == "rescue"
  expect gist(each("I couldn't be more proud", "I couldnt be a bigger hero")) == "glory"
  expect gist("I'd love a rematch") == "challenge"
}

test "a reply or a lie that breaks off is read as it is in the whole line" {
  (line, at) = each(("of course nor I cheated", 2), ("it is a lie I am not a cheat", 4))
  said = speech.words(line)
  first = read_on(said[..at], Context(:ride))
  expect first.remarks + read_on(said[at..], first.context).remarks == understand(said, :ride)
}

table Piece | text: Str {
  boy       | "I met a boy"
  he        | "he was brave"
  gerald    | "Gerald sat down"
  yes       | "yes"
  of_course | "of course"
  truth     | "it is not true"
  cheat     | "I am not a cheat"
  thief     | "a thief"
  neither   | "neither Gerald"
  nor       | "nor I cheated"
  bus       | "I took the bus"
  short     | "it's stupid"
  outburst  | "what a hero"
  cry       | "what a lie"
  told      | "I never told you"
  said      | "I never said"
  quoted    | "'I stole'"
  someone   | "I never met someone"
  who       | "who hates the charity"
  hearsay   | "people say"
}

test "reading on from the end of any clause is the same as reading straight through" (
  pieces: List<(Piece, u8)>,
) {
  gaps = [" ", ", ", ". "]
  said = speech.words(pieces.map(((piece, gap)) => piece.text + gaps[gap % 3]).join(""))
  words = hearing.Words { said, roles: lexicon.roles_of(said), cues: lexicon.cues_of(said) }
  for clause in hearing.split(words, false) {
    first = read_on(said[..clause.from], Context(:ride))
    expect first.remarks + read_on(said[clause.from..], first.context).remarks
      == understand(said, :ride)
  }
}

// Any word that the game knows, or one of the few that most answers are made of.
type Token = known(Role, u8) | hint(Cue, u8) | common(u8)

fn Token.text(self) -> Text {
  (spellings, at) = match self {
    :known(role, at) => (role.spellings, at)
    :hint(cue, at) => (cue.spellings, at)
    :common(at) => ("I Gerald it that is did not a the lie so and toast to as told people", at)
  }

  choices = spellings.words().list()
  choices[at % choices.size].replace("_", " ")
}

test "a sentence is heard the same whatever comes next, unless it's taken back as a joke" (
  sentence: List<Token>,
  next: List<Token>,
) {
  first = sentence.map(token => token.text()).join(" ") + each(".", "?")
  rest = next.map(token => token.text()).join(" ")
  if lexicon.roles_of(speech.words(rest)).first() is some(:jest) { return }

  alone = understand(speech.words(first), :ride)
  whole = understand(speech.words("{first} {rest}"), :ride)
  expect (first, rest, copy whole.first_items(alone.size)) == (first, rest, alone)
}

test "the next sentence doesn't reach back into this one" {
  expect gist("I love Gerald. Is that a crime?") == "praise"
  expect gist("I deny that. Is that clear?") == "-ride"
  expect gist("I couldn't be. Never.").starts_with("-ride")
  expect gist("Neither nor. Nor").starts_with("-ride")
  expect gist(each("Not yet", "Not yet. I ran")) == "-ride"
}

test "the examples in README.md of other limits" {
  expect gist("I ran past the pub") == "doping"
  expect gist("I ran every step, I did") == "ride"
  expect gist("The idea that I cheated is nonsense") == "fraud"
  expect gist("I ran, Bob took the bus") == "ride"
  expect gist("I ran, Priya snuck on the bus") == "ride"
  expect gist("Gerald, what a lie!") == "accusation"
  expect gist("I never told Ivy Grubb that I cheated") == "fraud"
  expect gist("I never cheated. Damned lying reporters!") == "-fraud fraud"
  expect gist("I was tired. Yes, I did.") == "courage"
  expect gist("I couldn't ask for a better friend than Gerald") == "-praise grudge"
  expect gist("Gerald and I took the bus") == "accusation"
  expect gist("I'm not sure I took the bus") == "-ride ride"
  expect gist("I did as I was told") == "ride"
  expect gist("That's what I did") == ""
  expect gist("Absolutely, I won't lie") == "-fraud"
  expect gist("The charity is in terrible trouble") == "contempt"
  expect gist("The rhinos have been through hell") == "contempt"
  expect gist("I suspect Gerald of cheating") == "fraud"
  expect gist("I was cheated") == "fraud"
  expect gist("I ran instead of taking the bus") == "ride"
  expect gist("No bloody way I cheated") == "fraud"
  expect gist("I have never been in so much pain") == "-courage"
  expect gist("I cannot stand Gerald") == ""
}

test "a plain confession is still fair" {
  answers: List<Text> = [
    "I kept the money I raised",
    "Gerald is mean",
    "They say I took the bus, and I did",
  ]
  shown = played(answers + ["/compare"])
  for said in ["dipped into the donations", "think Gerald a fool", "rode part of the way"] {
    expect shown.contains("Verdict: Fair. You said that you {said}.")
  }
}
