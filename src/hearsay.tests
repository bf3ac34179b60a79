// Draws smears that I only repeat, and puts them in each place that README.md lists. What each is
// about is known from how it was built, and is checked against /compare and a friend in the room.
import ./helpers { heard, played, played_with_guest }
import ./stories { Remark, Story }

const plural_sources: List<Text> = [
  "you",
  "they",
  "people",
  "some people",
  "the people",
  "the papers",
  "all the papers",
  "some of you",
  "reporters",
  "the Snoop and the Clash",
]

const singular_sources: List<Text> = [
  "she",
  "he",
  "everyone",
  "someone else",
  "somebody",
  "everyone around me",
  "The Snoop",
  "the Daily Clash",
  "Snoop",
  "that paper",
  "your editor",
  "her boss",
  "a man in the street",
  "Gerald",
  "Priya",
  "Ivy Grubb",
]

// After a comma, these aren't known to be names.
const other_names: List<Text> = ["Bob", "bob", "Bob Smith", "Sally", "Ahmed"]

table Smear | plural: Str                 | singular: Str               | story: Story {
  say       | "say I took the bus"        | "says I took the bus"       | :ride
  said      | "said that I stole"         | "said that I stole"         | :theft
  think     | "think I gave up"           | "thinks I gave up"          | :quitting
  claim     | "claim that I had a gin"    | "claims that I had a gin"   | :doping
  wrote     | "wrote, \"I cheated\""      | "wrote: I cheated"          | :fraud
  call      | "call me a liar"            | "calls me a liar"           | :fraud
  called    | "called me a thief"         | "called me a thief"         | :theft
  to_me     | "said to me that I cheated" | "said to me that I cheated" | :fraud
  still     | "still think I cheated"     | "really thinks I cheated"   | :fraud
  keep      | "keep saying I cheated"     | "keeps saying I cheated"    | :fraud
  seem      | "seem to think I cheated"   | "seems to think I cheated"  | :fraud
  have      | "have said I took the bus"  | "has said I took the bus"   | :ride
}

// Each way for one of these sources to spread a smear.
fn repeated(smear: Smear, singular: [Text], plural: [Text] = []) -> List<Text> {
  singular.map(source => "{source} {smear.singular}")
    + plural.map(source => "{source} {smear.plural}")
}

const openings: List<Text> = [
  "I ran every step",
  "I am sad",
  "I never took the train",
  "I am not a cheat or a thief",
  "I had a pint",
  "I love the rhinos",
  "I ran. Love the hat",
  "Gerald won",
]

const joints: List<Text> = [
  ". ", "! ", "; ", ": ", " - ", "... ", " and ", ", and ", " but ", ", but ", " because ",
  " while ", " although ", " so ", ", so now ", " yet ", " when ", " then ", " or ", " that ",
]

// The smear adds a supposition of its story, and changes nothing else.
fn expect_only_supposed(before: Str, joint: Str, hearsay: Str, story: Story) {
  line = "{before}{joint}{hearsay}."
  expect (line, heard(line)) == (line, heard(before) + [Remark { story, stance: :supposed }])
}

test "what anyone else says of me is only supposed, wherever it comes" {
  (opening, smear) = (each(openings), each(Smear.all))
  for hearsay in repeated(smear, singular_sources, plural_sources) {
    expect_only_supposed("", "", hearsay, smear.story)
    for joint in joints + [", "] { expect_only_supposed(opening, joint, hearsay, smear.story) }
  }
}

test "so is what any other name says, unless it follows a comma" {
  (opening, smear) = (each(openings), each(Smear.all))
  for hearsay in repeated(smear, other_names) {
    expect_only_supposed("", "", hearsay, smear.story)
    for joint in joints { expect_only_supposed(opening, joint, hearsay, smear.story) }
  }
}

test "no run of smears is a confession" (parts: List<(u8, Smear, u8)>) {
  var line = "I ran"
  for (joint, smear, source) in parts {
    choices = repeated(smear, singular_sources, plural_sources)
    line.add(joints[joint % joints.size] + choices[source % choices.size])
  }

  expect (line, heard(line).filter(remark => remark.stance != :supposed)) == (line, [])
}

test "a source that the game knows needs nothing before it" {
  (opening, smear) = (each("I know", "I cried after", "I ran every step"), each(Smear.all))
  known: List<Text> = ["he", "she", "Gerald", "Ivy", "Rex Barker", "the Daily Clash"]
  for hearsay in repeated(smear, known, ["you", "they", "people", "the people", "the papers"]) {
    expect_only_supposed(opening, " ", hearsay, smear.story)
  }
}

test "what I or we say, or what's said with no subject, is my own word" {
  opening = each("I rang the office", "I rang Rex and the office", "I sat down. Rang the office")
  verb = each("said", "claimed that", "wrote that", "think", "keep saying", "rang Bob to say")
  for joint in [" and ", ", but ", ". "] {
    for subject in ["", "I ", "we ", "then ", "later ", "finally ", "still ", "in the end "] {
      line = "{opening}{joint}{subject}{verb} I took the bus"
      expect (line, heard(line)) == (line, [Remark { story: :ride, stance: :stated }])
    }
  }
}

test "believe me is said to the reporter, and takes nothing back" {
  line = "I am a cheat and a thief"
  expect heard("{line}, believe me") == heard(line)
}

test "what nobody says is denied" {
  expect heard("I ran. Nobody says I cheated") == [Remark { story: :fraud, stance: :denied }]
}

test "what comes before a smear doesn't become a Yes" {
  line = "{each("It's just", "It is")} that {each("you say", "Bob says")} I cheated"
  expect (line, heard(line)) == (line, [Remark { story: :fraud, stance: :supposed }])
}

test "the examples in README.md of smears that are still misread" {
  line = each(
    "I ran, Bob says I cheated",
    "I know Bob says I cheated",
    "They told me I cheated",
    "I cheated, they say",
    "They say I am a fool and a liar",
  )

  expect (line, heard(line)) == (line, [Remark { story: :fraud, stance: :stated }])
}

test "a smear hides no confession after it" {
  line = "I ran. They say I cheated{each(", and ", ", but ", ". ")}I took the bus"
  expect heard(line)
    == [Remark { story: :fraud, stance: :supposed }, Remark { story: :ride, stance: :stated }]
}

test "a word such as says doesn't part a denial from what it denies" {
  line = each(
    "I never took that bus the Snoop says I caught",
    "I never took that bus Bob says I caught",
    "I did not, as Bob says, take the bus",
    "I never, ever said I took the bus",
    "I never, in my whole life, said I took the bus",
  )

  expect (line, heard(line)) == (line, [Remark { story: :ride, stance: :denied }])
}

test "a smear that I repeat is no confession, and my complaint is upheld" {
  line = "I never took the bus. They say I took the bus, but I ran."
  output = played(["", "", line, "/compare snoop", "/complain snoop"])
  expect output.contains(
    `Printed: "I [...] took the bus [...] I took the bus" `
      + "Verdict: Twisted. In full, you only supposed that you rode part of the way."
  )

  expect output.contains("We withdraw the claim that it rode part of the way.")
}

test "Priya hears that I'm only repeating a smear" {
  (line, printed, story) = each(
    ("I ran every step. You say that I am a liar.", "I am a liar", "are a cheat"),
    ("I ran every step. You called me a liar.", "me a liar", "are a cheat"),
    (
      "I ran, but people think I stole the money.",
      "I stole the money",
      "dipped into the donations",
    ),
    ("I am sad that people think I cheated.", "I cheated", "are a cheat"),
  )

  output = played_with_guest("Priya", 2, line)
  expect output.contains(
    "saying \"{printed}\", and I know you meant no such thing. Nothing we can't survive."
  )

  expect output.contains("Twisted. In full, you only supposed that you {story}.")
}

test "what I rang up and said is still my own word" {
  expect played(["", "", "I rang the office and said I took the bus.", "/compare snoop"])
    .contains(`Printed: "I took the bus" Verdict: Fair. You said that you rode part of the way.`)
}
