// Draws sentences with neither a subject nor a verb, and the sentences that are nearest to them.
import ./helpers { gist, heard, played, played_with_guest }
import ./stories { Remark, Story }

fn stated(line: Str) -> List<Story> {
  heard(line).filter(remark => remark.stance == :stated).map(remark => remark.story)
}

table Opening | text: Str {
  denial      | "I never took the bus"
  reply       | "No, I didn't"
  me          | "I sat down"
  friend      | "Gerald is my friend"
  defence     | "Gerald never cheated"
}

table Preface | text: Str {
  bare        | ""
  what        | "what a "
  such        | "such a "
  you         | "you "
  adverb      | "clearly a "
  sworn       | "damned "
  twisted     | "twisted little "
  wicked      | "what a wicked, barefaced "
  denied      | "not a "
  mean        | "how mean, "
}

table Label | text: Str {
  lie       | "lie"
  liar      | "liar"
  cheat     | "cheat"
  thief     | "thief"
  fool      | "fool"
  hero      | "hero"
  rumour    | "fraud, and a stupid claim"
}

table Joint | text: Str {
  bang      | "! "
  stop      | ". "
  comma     | ", "
  both      | " and "
  but       | ", but "
}

test "exclamations that name nobody add nothing to what was said" (
  opening: Opening,
  outbursts: List<(Preface, Label, Joint)>,
) {
  line = "{opening.text}. "
    + outbursts.map(((preface, label, joint)) => preface.text + label.text + joint.text).join("")
  expect (line, heard(line)) == (line, heard(opening.text))
}

test "crying lie never undoes a denial, whatever comes next" {
  denial = each("I never took the bus", "Gerald never cheated", "The charity is not a joke")
  cry = each(
    "What a lie",
    "Liar",
    "You liar",
    "A wicked lie",
    "What a lie about me",
    "Dear me, what a lie",
    "Lying toad",
  )
  line = "{denial}{each(". ", "; ")}{cry}{each("!", ", I ran every step", " I ran", ", that is")}"
  expect (line, stated(line)) == (line, [])
}

test "an exclamation that names us is about us" {
  opening = each("", "I sat down. ", "Gerald sat down. ")
  expect stated(
    opening
      + each("Gerald, what a cheat!", "Lying giraffe!", "Gerald, what a lie!", "Gerald, you liar!")
  ) == [:accusation]
  expect stated(opening + each("Me, a hero!", "Brave little me!")) == [:glory]
}

test "a sentence with a subject or a verb still borrows" {
  (opening, scandal) = each(("I sat down", Story.doping), ("Gerald sat down", Story.accusation))
  sentence = each(
    "Had a beer",
    "Then downed some beer",
    "Usually drink beer",
    "Sank a pint",
    "Used steroids",
    "Taking the pills",
    "Drunk, but it was a long day",
    "Tall and drunk I think",
    "Took a rest, and a beer",
  )

  expect (sentence, stated("{opening}. {sentence}.")) == (sentence, [scandal])
}

test "a verb alone is no exclamation" {
  expect stated("I sat down. {each("Lied", "Cheated")}.") == [:fraud]
}

test "a short reply still answers the question" {
  before = each("", "I sat down. ", "Gerald sat down. ", "I sat down. What a lie! ")
  expect heard(before + each("Yes!", "Of course.")) == [Remark { story: :ride, stance: :stated }]
  expect heard(before + each("No!", "Nonsense!")) == [Remark { story: :ride, stance: :denied }]
}

test "what's held back is said if the sentence goes on to name its subject" {
  expect stated("Gerald sat down. What a cheat{each(", Gerald!", " he is!")}").has(:accusation)
  expect stated("I sat down. What a cheat, Gerald!") == []
}

test "an exclamation still tells a story that needs no subject" {
  expect stated("I sat down. Agony! Thanks to the crowd!") == [:courage, :gratitude]
}

test "the example in README.md of an exclamation that's misread" {
  expect stated("Gerald came first. What a cheat!") == []
}

test "a cry of lie that's tacked on to a denial is no confession" {
  line = each(
    "I never took the bus, and what a lie!",
    "I ran every step, what a lie!",
    "I ran every step, you liar!",
  )

  expect (line, stated(line)) == (line, [])
}

// None of these confesses anything, though only some have a word of denial in them.
const protests: List<Text> = [
  "I never took the bus",
  "I ran every step",
  "I didn't",
  "No",
  "Not me",
  "I am not a cheat or a thief",
  "I never took the bus, I ran",
  "It is not true that I cheated",
  "Neither Gerald nor I cheated",
  "I never cheated and I love the rhinos",
  "Gerald never cheated",
  "Gerald ran every step",
  "Gerald is my friend",
  "The charity is not a joke",
]

// These are understood even with no punctuation before them.
const clear_cries: List<Text> = [
  "what a lie",
  "what a stupid lie",
  "what a wicked, barefaced lie",
  "what a lie about me",
  "what a lie about the beer",
  "what a lie to say I took the bus",
  "what a lie Ivy printed",
  "you liar",
  "you lying toad",
  "you liar and thief",
  "you liar, you cheat",
  "you lied",
  "that's a lie",
  "its a lie",
  "you're a liar",
  "theyre lying",
]

const bare_cries: List<Text> = [
  "liar",
  "liar, liar",
  "a wicked lie",
  "such a lie",
  "lying toad",
  "stop lying",
  "fake news",
  "dear me, what a lie",
  "believe me it's a lie",
  "I call that a lie",
]

const pauses: List<Text> = [
  ". ", "! ", ", ", "; ", ": ", " - ", "... ", " — ", ", and ", ", but ", " but ", ", so ",
]

// What the line states against me or Gerald.
fn confessed(line: Str) -> List<Story> { stated(line).filter(story => story.paper != :beacon) }

test "no cry of lie turns a denial into a confession, wherever it's put" {
  protest = each(protests)
  for cry in clear_cries + bare_cries {
    for gap in if clear_cries.has(cry) { pauses + [" ", " and "] } else { pauses } {
      line = "{protest}{gap}{cry}!"
      expect (line, confessed(line)) == (line, [])
    }

    for gap in pauses {
      line = "I ran. {cry}{gap}{protest}."
      expect (line, confessed(line)) == (line, [])
    }
  }
}

test "no run of denials and cries of lie is a confession" (parts: List<(u8, u8)>) {
  sayings = protests + clear_cries + bare_cries + ["what a lie that I stole", "liar, you are"]
  var line = ""
  for (saying, gap) in parts {
    line.add(sayings[saying % sayings.size] + pauses[gap % pauses.size])
    expect "{line}{confessed(line)}" == "{line}[]"
  }
}

test "a cry of lie hides no confession beside it" {
  cry = each(clear_cries + bare_cries)
  line = each("I took the bus, {cry}!", "{cry}{each("! ", ", but ", " and ")}I took the bus")
  expect (line, stated(line)) == (line, [:ride])
}

test "what a liar may be Gerald, but is me only if I say so" {
  cry = each("what a liar", "what a fraud", "such a liar", "the liar")
  expect stated("I ran every step, {cry}!") == []
  expect stated("I ran every step. What a liar, I never stopped") == []
  expect stated("Gerald ran every step, {cry}!") == [:accusation]
  expect stated("I ran every step, dear Gerald, {each("what a lie", "you liar")}!") != [:fraud]
}

test "I can still own up to lying" {
  line = each(
    "I am a liar",
    "I am such a liar",
    "I told you a lie",
    "I told a joke and a lie",
    "I was tall and lying",
    "I ran, a liar to the end",
    "I finished, lying to them all",
    "I fooled you by lying",
    "I sat down, and lied",
    "I sat down, happily lied",
    "I sat down. Also lied",
    "I ran. Me, a liar!",
    "I ran, lying little me",
    "I ran. What a liar I am!",
  )

  expect (line, stated(line).has(:fraud)) == (line, true)
}

test "a denied list still covers a liar with no article" {
  expect heard("I am not a thief, liar or fool").has(Remark { story: :fraud, stance: :denied })
}

test "the examples in README.md of cries that are misread" {
  expect stated("I ran every step {each("Ivy lied", "that was a lie")}") == [:fraud]
  expect stated("I drink, lie and steal") == [:theft]
}

test "what a lie that denies what follows it, whatever came before" {
  cry = "{each("what a lie", "what a wicked lie")} that"
  (rumour, story) = each(("I took the bus", Story.ride), ("Gerald cheated", Story.accusation))
  for before in ["", "I never stopped", "I ran every step", "No"] {
    for gap in pauses + [" "] {
      line = "{before}{gap}{cry} {rumour}!"
      expect (line, stated(line)) == (line, [])
      expect (line, heard(line).has(Remark { story, stance: :denied })) == (line, true)
    }
  }
}

test "a tag after a cry of lie isn't a Yes" {
  protest = each(protests)
  for cry in clear_cries + bare_cries {
    for tag in [", that is", ", it really is", ". It is", ", you are", ", you know it is"] {
      line = "{protest}. {cry}{tag}!"
      expect (line, confessed(line)) == (line, [])
    }
  }
}

test "a denial around the cry doesn't make a Yes of its tag" {
  expect stated("I never rode - what a lie to say I took the bus, liar, you are") == []
  expect stated("What a lie - no, liar, you are") == []
  expect stated("Liar, you are so") == []
}

test "I can still say Yes after crying lie" {
  line = each("What a lie! Yes", "You liar. I did", "What a lie, but it's true", "No lie, I did")
  expect (line, stated(line)) == (line, [:ride])
}

test "the lie of that's a lie isn't the subject of a verb after it" {
  expect stated("That's a lie{each(", ", " ")}had a beer") == []
}

test "a verb after a cry of lie doesn't make a confession of it" {
  cry = each(clear_cries + bare_cries)
  for gap in pauses {
    for sequel in ["didn't take the bus", "had a nap", "is that clear", "do you hear"] {
      line = "{cry}{gap}{sequel}"
      expect (line, confessed(line)) == (line, [])
    }
  }
}

test "calling someone else a liar is no confession" {
  line = each(
    "I ran every step liar",
    "I ran every step. The paper lied.",
    "I ran every step, Ivy is a liar",
    "I ran every step, that was a lie",
  )

  expect (line, stated(line)) == (line, [])
}

test "whoever else is said to be lying, it isn't one of us" {
  protest = each(protests)
  for subject in ["Ivy", "the paper", "your editor", "that story", "that", "this", "which"] {
    for charge in ["lied", "is lying", "is a liar", "was a lie", "has lied about me"] {
      for gap in pauses {
        line = "{protest}{gap}{subject} {charge}"
        expect (line, confessed(line)) == (line, [])
      }
    }
  }
}

test "a liar at the end of any clause adds nothing to it, and takes nothing away" {
  clause = each(protests + ["I ran a marathon", "I ran the whole race", "I took the bus"])
  line = "{clause} {each("liar", "(liar)", "LIAR!")}"
  expect (line, confessed(line)) == (line, confessed(clause))
}

test "whatever kind of liar I say that I am, it's a confession" {
  opening =
    each("I am", "I'm", "I was just", "I have been", "I became", "I call myself", "I am such")
  line = "{opening} {each("a", "a big fat", "the worst", "a practised")} liar"
  expect (line, stated(line).has(:fraud)) == (line, true)
}

test "an exclamation after a denial doesn't cost me Priya" {
  expect played_with_guest("Priya", 2, "I never took the bus. {each("What a lie!", "Liar!")}")
    .contains(
      `saying "I [...] took the bus", and I know you meant no such thing. Nothing we can't survive.`
    )
}

test "a verb after a cry of lie doesn't make a Yes of it" {
  line = each("It's a lie. Did Gerald tell you that?", "That's a lie! Didn't take the bus.")
  expect not played_with_guest("Priya", 2, line).contains("I have an auditor in my office")
}

test "lying in a hedge doesn't make me a liar" {
  expect not played(["", "", "No, I was just lying in a hedge"]).contains("it is a cheat")
}

test "a sentence that opens by crying lie is read the same at the start of the words" {
  expect gist("What a lie Gerald sat down") == gist("I ran. What a lie Gerald sat down")
}

test "lying down is no more news than sitting down" {
  (before, verb, other) = each(
    ("I was", "lying", "sitting"),
    ("Gerald was only", "lying", "sitting"),
    ("I never gave up, I had to", "lie", "sit"),
    ("Thanks to the crowd I could", "lie", "sit"),
  )

  place =
    each("down", "down for a bit", "in a hedge", "on the grass", "there", "flat", "under a tree")
  expect gist("{before} {verb} {place}") == gist("{before} {other} {place}")
}
