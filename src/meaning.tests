import ./helpers { played }

// What a line says in answer to "Did you take the bus?", with - for denied and ? for supposed.
fn gist(line: Str) -> Text {
  understand(speech.words(line), :ride)
    .map(remark => match remark.stance {
      :stated => "{remark.story.name}"
      :denied => "-{remark.story.name}"
      :supposed => "?{remark.story.name}"
    })
    .join(" ")
}

test "every story can be told in plain words" {
  expect gist("My feet hurt") == "courage"
  expect gist("I ran for the rhinos") == "devotion"
  expect gist("I carried a boy over the line") == "rescue"
  expect gist("I am a hero") == "glory"
  expect gist("Thanks to the volunteers") == "gratitude"
  expect gist("Gerald and I are friends") == "praise"
  expect gist("I will run next year") == "encore"
  expect gist("I can beat Gerald") == "challenge"
  expect gist("I passed that stupid giraffe") == "insult"
  expect gist("I hate him") == "grudge"
  expect gist("Gerald tripped me") == "scuffle"
  expect gist("I saw Gerald take the bus") == "accusation"
  expect gist("I took a taxi") == "ride"
  expect gist("I took money from the charity") == "theft"
  expect gist("I had a pint") == "doping"
  expect gist("I gave up") == "quitting"
  expect gist("I cheated") == "fraud"
  expect gist("The charity is a joke") == "contempt"
}

test "denials" {
  expect gist("I didn't cheat or take the bus") == "-fraud -ride"
  expect gist("I did not cheat but I took the bus") == "-fraud ride"
  expect gist("I neither cheated nor stole") == "-fraud -theft"
  expect gist("I stole nothing") == "-theft"
  expect gist("Gerald is my friend, nothing less") == "praise"
  expect gist("I never took no bus") == "-ride"
  expect gist(each("I did not not cheat", "I am not not a cheat")) == "fraud"
  expect gist("I never drank beer never not a pint") == "-doping"
  expect gist("I didn't{each(", ", ": ", " - ")}not me") == "-ride"
  expect gist("Not me, and I never took the bus") == "-ride -ride"
  expect gist("I am not a cheat or a thief, no, and I never took the bus").ends_with("-ride")
  expect gist("I refused to give up") == "-quitting courage"
  expect gist("I didn't refuse to help") == "rescue"
}

test "a denial reaches through what's reported" {
  expect gist("I never said that Gerald is slow") == "-insult"
  expect gist("It is not true that I cheated") == "-fraud"
  expect gist("I don't deny that I cheated") == "fraud"
  expect gist("I deny that I said I cheated") == "-fraud"
  expect gist("I would not call Gerald a cheat") == "-accusation"
}

test "a verb such as told only reports a clause that comes straight after it" {
  expect gist("I never told a lie I love the rhinos") == "-fraud devotion"
  expect gist("I never felt better I love the rhinos") == "devotion"
  expect gist("Gerald is not mean I love him") == "-insult praise"
  expect gist("I can't say, I love Gerald") == "praise"
  expect gist("I never said I cheated, and that giraffe is a fool") == "-fraud insult"
}

test "a lie only denies what it's said of" {
  expect gist("It's not a lie that I took the bus") == "ride"
  expect gist("It's a lie. I took the bus") == "ride"
  expect gist("I won't lie I took the bus") == "-fraud ride"
  expect gist("I told a lie that I regret") == "fraud"
}

test "true is a reply, unless it's said of something" {
  expect gist("It is true") == "ride"
  expect gist("Not true, I ran for the rhinos") == "-ride devotion"
  expect gist(each("It is true I cheated", "It is true that I cheated")) == "fraud"
}

test "a denial covers each thing in a list" {
  expect gist("I am not a cheat, a liar or a thief") == "-fraud -fraud -theft"
  expect gist("I'm not a cheat and not a liar or a thief") == "-fraud -fraud -theft"
  expect gist("I am not a cheat or a liar, believe me") == "-fraud -fraud"
  expect gist("I am not a cheat or a liar who took the bus") == "-fraud -fraud -ride"
  expect gist("I never called Gerald a cheat or a fool") == "-accusation -insult"
  expect gist("I never had a fight or a beer with Gerald") == "-doping"
  expect gist("I never had a nap or a gin or sank pints") == "-doping -doping"
  expect gist("Maybe I am not a cheat or a thief") == "?fraud ?theft"
}

test "the things in a denied list share its verb" {
  expect gist("I never took the train or the charity money") == "-ride -theft"
  expect gist("I don't hate the charity or Gerald") == "-contempt -grudge"
  expect gist("I don't hate the hill or Gerald's friend or the charity").ends_with("-contempt")
}

test "a list needs a denial before it, and ends with its sentence or its things" {
  expect gist("I am a cheat and a thief") == "fraud theft"
  expect gist("I don't deny that I am a cheat and a thief") == "fraud theft"
  expect gist("No, the rhinos") == "-ride devotion"
  expect gist(each("I am no cheat; a hero", "I am no cheat - a hero")) == "-fraud glory"
  expect gist("I am no cheat, and definitely a hero") == "-fraud glory"
  expect gist("I am no cheat, and all for the rhinos") == "-fraud devotion"
  expect gist("I am no cheat, I am a hero and a thief") == "-fraud glory theft"
}

test "neither and nor" {
  expect gist("Neither Gerald nor I cheated") == "-accusation -fraud"
  expect gist("Neither Priya nor Gerald nor I cheated") == "-accusation -fraud"
  expect gist("Neither I, nor Gerald, cheated") == "-fraud -accusation"
  expect gist("Neither I nor Gerald gave up") == "-quitting courage"
  expect gist(each("Neither I nor Gerald did", "Neither Gerald nor I did")) == "-ride"
  expect gist("I hate neither Gerald nor the charity") == "-grudge -contempt"
  expect gist("I am neither a cheat nor a thief, honest") == "-fraud -theft"
  expect gist("I did not, nor did I cheat") == "-ride -fraud"
  expect gist("I never said so, nor did I cheat") == "-fraud"
  expect gist("It is not true, nor did I cheat") == "-ride -fraud"
  expect gist("neither i love rhinos") == "-ride devotion"
}

test "after a list, a verb is still denied if it follows an or, but not an and" {
  expect gist("I never hailed a cab or a taxi or took the bus") == "-ride"
  expect gist("I never hailed a cab or a taxi and took the bus") == "ride"
  expect gist("Neither Gerald nor I had a nap or a rest or cheated") == "-accusation -fraud"
}

test "some denials are news" {
  expect gist("I never gave up") == "-quitting courage"
  expect gist("I don't like Gerald") == "-praise grudge"
  expect gist("I don't care about rhinos") == "-devotion contempt"
}

test "ifs, hedges and hearsay state nothing" {
  expect gist("If I had taken the bus, Gerald would hate me") == "?ride ?grudge"
  expect gist("I nearly gave up") == "?quitting"
  expect gist("People say I cheated") == "?fraud"
}

test "a short reply answers the question" {
  expect gist(each("Yes", "I did.", "Of course")) == "ride"
  expect gist(each("No", "Absolutely not!", "I didn't", "no way", "No, I did not")) == "-ride"
  expect gist("Maybe") == "?ride"
  expect gist("No, I ran for the rhinos") == "-ride devotion"
  expect gist("Did I cheat? No.") == "?fraud -fraud"
  expect gist("I love Gerald, I do") == "praise"
}

test "innocent words stay innocent when they're heard in full" {
  expect gist(each("", "No comment", "I don't know", "I passed a bus", "The driver was slow")) == ""
  expect gist("I took the bus home") == ""
  expect gist("I spent the money on the rhinos") == "devotion"
  expect gist("I met a marshal and he was rude") == ""
}

test "a clause without a subject borrows one" {
  expect gist("Gerald sat down and took the bus") == "accusation"
  expect gist("I sat down and took the bus") == "ride"
  expect gist("Gerald is tall and stupid") == "insult"
}

test "turns of phrase that came up in play" {
  expect gist(each("no never", "Not at all", "It wasn't me", "Not once")) == "-ride"
  expect gist("no it wasn't hard") == "-ride -courage"
  expect gist("no Gerald is lovely") == "-ride praise"
  expect gist("It's not that I hate Gerald") == "-grudge"
  expect gist("I am not saying he cheated") == "-accusation"
  expect gist("Why would I take the bus") == "?ride"
  expect gist("I thought about giving up but I didn't") == "?quitting -quitting"
  expect gist("I never touched the money") == "-theft"
  expect gist("She fell so I picked her up") == "rescue"
  expect gist(each("I couldn't be more proud", "I couldnt be a bigger hero")) == "glory"
  expect gist("I'd love a rematch") == "challenge"
}

test "a reply or a lie that breaks off is read as it is in the whole line" {
  (line, at) = each(("of course nor I cheated", 2), ("it is a lie I am not a cheat", 4))
  said = speech.words(line)
  first = read_on(said[..at], Context(:ride))
  expect first.remarks + read_on(said[at..], first.context).remarks == understand(said, :ride)
}

test "a sentence that opens by crying lie is read the same at the start of the words" {
  expect gist("What a lie Gerald sat down") == gist("I ran. What a lie Gerald sat down")
}

table Piece | text: Str {
  boy       | "I met a boy"
  he        | "he was brave"
  gerald    | "Gerald sat down"
  yes       | "yes"
  of_course | "of course"
  truth     | "it is not true"
  cheat     | "I am not a cheat"
  thief     | "a thief"
  neither   | "neither Gerald"
  nor       | "nor I cheated"
  bus       | "I took the bus"
  short     | "it's stupid"
  outburst  | "what a hero"
  cry       | "what a lie"
  told      | "I never told you"
  said      | "I never said"
  quoted    | "'I stole'"
  someone   | "I never met someone"
  who       | "who hates the charity"
  hearsay   | "people say"
}

test "reading on from the end of any clause is the same as reading straight through" (
  pieces: List<(Piece, u8)>,
) {
  gaps = [" ", ", ", ". "]
  said = speech.words(pieces.map(((piece, gap)) => piece.text + gaps[gap % 3]).join(""))
  roles = lexicon.roles_of(said)
  for clause in lists.with_alternatives_whole(clauses.split(said, roles), said, roles) {
    first = read_on(said[..clause.from], Context(:ride))
    expect first.remarks + read_on(said[clause.from..], first.context).remarks
      == understand(said, :ride)
  }
}

test "that's a lie needs no punctuation around it" {
  expect gist("I never took the bus. I know that's a lie") == "-ride"
  expect gist("I did not take the bus I ran every step thats a lie") == "-ride"
  expect gist("thats a lie I never took the bus") == "-ride"
  expect gist("It's a lie that I never took the bus") == "ride"
  expect gist("I told a story that was a lie") == "fraud"
}

// Any word that the game knows, or one of the few that most answers are made of.
type Token = known(Role, u8) | hint(Cue, u8) | common(u8)

fn Token.text(self) -> Text {
  (spellings, at) = match self {
    :known(role, at) => (role.spellings, at)
    :hint(cue, at) => (cue.spellings, at)
    :common(at) => ("I Gerald it that is did not a the lie so and toast to as told people", at)
  }

  choices = spellings.words().list()
  choices[at % choices.size].replace("_", " ")
}

test "a sentence is heard the same whatever comes next, unless it's taken back as a joke" (
  sentence: List<Token>,
  next: List<Token>,
) {
  first = sentence.map(token => token.text()).join(" ") + each(".", "?")
  rest = next.map(token => token.text()).join(" ")
  if lexicon.roles_of(speech.words(rest)).first() is some(:jest) { return }

  alone = understand(speech.words(first), :ride)
  whole = understand(speech.words("{first} {rest}"), :ride)
  expect (first, rest, copy whole.first_items(alone.size)) == (first, rest, alone)
}

test "the next sentence doesn't reach back into this one" {
  expect gist("I love Gerald. Is that a crime?") == "praise"
  expect gist("I deny that. Is that clear?") == "-ride"
  expect gist("I couldn't be. Never.").starts_with("-ride")
  expect gist("Neither nor. Nor").starts_with("-ride")
  expect gist(each("Not yet", "Not yet. I ran")) == "-ride"
}

test "the examples in README.md of denials that are still misread" {
  expect gist("It's a lie, that I cheated") == "fraud"
  expect gist("I never... took the bus") == "-ride ride"
}

test "the examples in README.md of other limits" {
  expect gist("I ran past the pub") == "doping"
  expect gist("I ran every step, I did") == "ride"
  expect gist("The idea that I cheated is nonsense") == "fraud"
  expect gist("I ran, Bob took the bus") == "ride"
  expect gist("I ran, Priya snuck on the bus") == "ride"
  expect gist("Gerald, what a lie!") == "accusation"
  expect gist("I never told Ivy Grubb that I cheated") == "fraud"
  expect gist("I never cheated. Damned lying reporters!") == "-fraud fraud"
  expect gist("I was tired. Yes, I did.") == "courage"
  expect gist("I couldn't ask for a better friend than Gerald") == "-praise grudge"
  expect gist("Gerald and I took the bus") == "accusation"
  expect gist("I'm not sure I took the bus") == "-ride ride"
  expect gist("I did as I was told") == "ride"
  expect gist("That's what I did") == ""
  expect gist("Absolutely, I won't lie") == "-fraud"
  expect gist("The charity is in terrible trouble") == "contempt"
  expect gist("The rhinos have been through hell") == "contempt"
  expect gist("I suspect Gerald of cheating") == "fraud"
}

test "lying down is no more news than sitting down" {
  (before, verb, other) = each(
    ("I was", "lying", "sitting"),
    ("Gerald was only", "lying", "sitting"),
    ("I never gave up, I had to", "lie", "sit"),
    ("Thanks to the crowd I could", "lie", "sit"),
  )

  place =
    each("down", "down for a bit", "in a hedge", "on the grass", "there", "flat", "under a tree")
  expect gist("{before} {verb} {place}") == gist("{before} {other} {place}")
}

test "a plain confession is still fair" {
  answers: List<Text> = [
    "I kept the money I raised",
    "Gerald is mean",
    "They say I took the bus, and I did",
  ]
  shown = played(answers + ["/compare"])
  for said in ["dipped into the donations", "think Gerald a fool", "rode part of the way"] {
    expect shown.contains("Verdict: Fair. You said that you {said}.")
  }
}
