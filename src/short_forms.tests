import ./helpers { heard, played, played_with_guest }
import ./speech
import ./stories { Remark }

table Ending | short: Str | long: Str {
  be         | "'s"       | "is"
  has        | "'s"       | "has"
  are        | "'re"      | "are"
  have       | "'ve"      | "have"
  had        | "'d"       | "had"
  would      | "’d"       | "would"
  will       | "'ll"      | "will"
  would_have | "'d've"    | "would have"
}

// Each short form, and how it's written out.
fn forms() -> List<(Text, Text)> {
  var found: List<(Text, Text)> = [
    ("thats", "that is"),
    ("Its", "It is"),
    ("theres", "there is"),
    ("youre", "you are"),
    ("THEYRE", "THEY ARE"),
    ("shes", "she is"),
    ("(that's", "(that is"),
  ]

  for pronoun in ["That", "it", "there", "You", "they", "she"] {
    for ending in Ending.all {
      found.push((pronoun + ending.short, "{pronoun} {ending.long}"))
    }
  }

  found
}

const openings: List<Text> = [
  "",
  "No",
  "I didn't",
  "I never took the bus",
  "I am not a cheat or a thief",
  "I ran every step",
  "Gerald is my friend",
  "Gerald never cheated",
  "The charity is lovely",
  "I think",
  "People say",
  "Neither Gerald nor I",
]

const gaps: List<Text> = [". ", ", ", " ", "! ", "; ", " - ", " and ", ", but ", " so ", " if "]

const predicates: List<Text> = [
  "a lie",
  "a lie that I cheated",
  "lying",
  "stealing",
  "stupid",
  "a stupid question and a joke",
  "a hero",
  "not true",
  "nonsense",
  "never cheated",
  "taken the bus",
  "had a beer",
  "me",
  "why Gerald is slow",
  "Gerald, the cheat",
]

fn pick<T>(choices: [T], at: u16) -> read T { choices[at % choices.size] }

test "short forms say the same as they do written out" (
  opening: u16,
  clauses: List<(u16, u16, u16)>,
) {
  known = forms()
  var short = copy pick(openings, opening), long = copy short
  for (gap, form, predicate) in clauses {
    (typed, written) = pick(known, form)
    short.add("{pick(gaps, gap)}{typed} {pick(predicates, predicate)}")
    long.add(pick(gaps, gap))

    // A reply to a supposition is the one place where "had" and "would" differ. A 'd is "would".
    may_settle = pick(predicates, predicate) == "me"
      and [" if ", "People say", "would have"].any(words => long.contains(words))
    long.add(if may_settle { written.replace(" had", " would") } else { written })
    long.add(" {pick(predicates, predicate)}")
    expect (short, heard(short)) == (short, heard(long))
  }
}

test "in a reply to a supposition, a 'd is heard as would and not as had" {
  expect heard("If thats a lie. That'd me") == []
  expect heard("If that is a lie. That would me") == []
  expect heard("If that is a lie. That had me") == [Remark { story: :ride, stance: :stated }]
}

test "what's said of someone else adds nothing about me or Gerald" {
  opening = each("I never took the bus", "I didn't", "Gerald is my friend")
  gap = each(". ", ", ", " and ")
  predicate = each("a lie", "not cheating", "a stupid question", "a hero", "stealing")
  for (short, _) in forms() {
    line = "{opening}{gap}{short} {predicate}."
    expect (line, heard(line)) == (line, heard(opening))
  }
}

fn longhand(line: Str) -> Text {
  speech.text(written_out(speech.words(line)) else speech.words(line))
}

test "other words with an apostrophe stay as they are" {
  line = each("I'm sure he's Gerald's friend", "We'll shed that shell", "it'x 'you' they'")
  expect longhand(line) == line
}

test "an its that owns something isn't short for anything" {
  line = each(
    "I took its last penny",
    "I never touched the bucket or its lid",
    "I ran with its heroic horn",
    "I hate the zoo and its stupid rhinos",
    "Its rhinos are a joke",
  )

  expect longhand(line) == line
}

test "an its that begins a clause is short for it is, even before a thing" {
  line = "I had a drink{each(". ", ", ", " but ", " because ", " I think ")}its only beer"
  expect heard(line) == heard(line.replace("its", "it is"))
}

test "a paper can't make a reply of a short form alone" {
  expect heard(each("It's", "That's just")) == []
  expect heard("It is") == [Remark { story: :ride, stance: :stated }]
}

test "a that after a noun still describes it" {
  verb = each("that's", "that has")
  expect heard("I am a man {verb} cheated") == [Remark { story: :fraud, stance: :stated }]
  expect heard("I am not a man {verb} cheated") == [Remark { story: :fraud, stance: :denied }]
}

test "a short form after a denial doesn't cost me Priya" {
  (line, printed) = each(
    ("I never took the bus. That's a lie.", "I [...] took the bus"),
    ("I never touched the money. That's stealing.", "I [...] touched the money"),
  )

  expect played_with_guest("Priya", 2, line)
    .contains("saying \"{printed}\", and I know you meant no such thing. Nothing we can't survive.")
}

test "a short form doesn't make a twisted quotation fair" {
  expect played(["", "", "I'm not a cheat. It's a lie.", "/compare 1 snoop"]).contains(
    `Printed: "I'm [...] a cheat" Verdict: Twisted. In full, you denied that you are a cheat.`
  )
}

test "calling others liars doesn't make me one" {
  expect played_with_guest("Priya", 2, "I ran every step. They're lying, and you're a liar.")
    .contains("Priya: I was there, and I heard it all. Nothing we can't survive.")
}

test "a short form doesn't accuse Gerald" {
  output = played_with_guest("Gerald", 1, "Gerald never cheated, thats a lie")
  expect output.contains("I know you meant no such thing. Nothing in that to fall out over.")
  expect output.contains("Twisted. In full, you denied that Gerald broke the rules.")
}

test "a stupid question is no insult to Gerald, and is quoted as it was typed" {
  output = played_with_guest("Gerald", 1, "Gerald is my friend. It's a stupid question.")
  expect output.contains("Something in my eye holes. Priya:")
  expect output.contains(`through gritted teeth: "It's a stupid question"`)
}

test "calling Gran a hero doesn't make me one" {
  (short, long) = ("I thank Gran. She's a hero.", "I thank Gran. She is a hero.")
  expect played_with_guest("Gran", 0, short).replace("She's", "She is")
    == played_with_guest("Gran", 0, long)
}

test "I'm is about me, and He's about Gerald" {
  output = played(["", "I met Gerald. He's a fool.", "I'm a cheat. I've had a beer.", "/compare 1"])
  expect output.contains(`"He's a fool" Verdict: Fair. You said that you think Gerald a fool.`)
  expect output.contains(
    `"I'm a cheat. I've had a beer" Verdict: Fair. You said that you are a cheat. `
      + "Verdict: Fair. You said that you ran on more than water."
  )
}
