// Draws answers that have a short reply's words in them. Whether each is a Yes, a No or neither is
// known from how it was built.
import ./helpers { coverage, expect_told, gist, heard, interview, played }
import ./meaning
import ./speech
import ./stories { Remark, Story }

const emphatic: List<Text> = ["Indeed", "certainly", "Definitely", "ABSOLUTELY"]

table Denial | text: Str                       | story: Story {
  reply      | "I did not"                     | :ride
  short      | "I didn't"                      | :ride
  bare       | "not"                           | :ride
  no         | "no"                            | :ride
  not_me     | "it wasn't me"                  | :ride
  bus        | "I never took the bus"          | :ride
  cheat      | "I am not a cheat or a liar"    | :fraud
  drink      | "I did not, however, drink gin" | :doping
  reported   | "I think that I never stole"    | :theft
  rival      | "Gerald didn't cheat"           | :accusation
}

fn expect_denied(line: Str, story: Story) {
  expect_told(line, [])
  expect (line, heard(line).has(Remark { story, stance: :denied })) == (line, true)
}

test "no run of emphatic words turns a denial into a Yes" (words: List<(u8, u8)>, denial: Denial) {
  gaps = [" ", ", ", " - ", ": "]
  opening = words.map(((word, gap)) => emphatic[word % 4] + gaps[gap % 4]).join("")
  expect_denied(opening + denial.text, denial.story)
}

test "nor does an adverb that they lead up to" {
  adverb = each("categorically", "positively", "totally, utterly")
  expect_denied("{each(emphatic)}{each(" ", ", ")}{adverb} not", :ride)
}

test "an emphatic word is still a Yes unless a denial runs on from it" {
  rest = each(
    "",
    " I did",
    ", no doubt",
    ", without a doubt",
    ", no question",
    ", I can't deny it",
    ", I did, no question",
    ". I never cheated",
    ", but I never cheated",
    ", and I never cheated",
    ", I sat down because I didn't sleep",
  )

  expect_told(each(emphatic) + rest, [:ride])
}

test "a plain Yes is a Yes whatever is denied next" {
  expect_told("{each("Yes", "Yes indeed", "I certainly did")}, I never cheated", [:ride])
}

test "I'm sure is heard as if a that followed" {
  opening = each("I'm sure", "I am sure", "Well, Im sure", "I'm quite sure", "I ran, and I AM SURE")
  for clause in Denial.all.map(denial => copy denial.text).filter(text => text.has(' ')) + [
    "I did",
    "I ran every step",
    "I took the bus",
    "it hurt",
    "the marshal took the bus",
    "someone else cheated",
    "you think I stole",
    "Bob says I stole",
    "that's a lie",
  ] {
    line = "{opening} {clause}"
    expect (line, heard(line)) == (line, heard("{opening} that {clause}"))
  }
}

test "it's still a Yes if it runs into no clause" {
  expect_told(each("I'm sure", "I am sure. I ran", "Sure I did", "I'm sure I did"), [:ride])
}

test "a however or a though straight after a denial is only an aside" {
  aside = each(", however,", " however", " - however -", ", though,")
  (start, rest, story) = each(
    ("I did not", "take the bus", Story.ride),
    ("I didn't", "cheat or lie", Story.fraud),
    ("I have never ever", "had a beer", Story.doping),
    ("I am not", "a thief", Story.theft),
  )

  line = "{start}{aside} {rest}"
  expect heard(line) == heard(line.replace("however", "frankly").replace("though", "frankly"))

  // A dash ends a list, so it parts "not" from a thing whatever the aside.
  if not line.ends_with("- a thief") { expect_denied(line, story) }
}

test "before a clause of its own, it still ends a denial or an if" {
  opening = each("I did not", "If asked I would not", "I never took the train")
  expect_told("{opening}, however, I had a beer", [:doping])
}

const comparisons: List<Text> = [
  "I ran as fast as",
  "I ran further than",
  "I did what",
  "I gave it all",
  "I did everything",
  "I did the best",
  "I did all that",
  "I did as well as",
  "I never took the train. I did as much as",
]

test "the end of a comparison is neither a Yes nor a No" {
  opening = each(comparisons)
  for ending in [
    "I could",
    "I can",
    "I ever have",
    "he did",
    "you would",
    "I possibly could",
    "he didn't",
    "I said I would",
  ] {
    line = "{opening} {ending}"
    expect (line, heard(line)) == (line, if opening.has('.') { heard(opening) } else { [] })
  }
}

test "a reply or a confession after a comparison is still heard" {
  opening = "{each(comparisons[..8])} I could"
  expect_told(opening + each(". Yes", ", but yes", ", I did", " and I took the bus"), [:ride])
  expect_denied("{opening}. No", :ride)
  expect_told(
    each("That is all, I did", "As I said I did", "I did as well", "As I took the bus I sang"),
    [:ride],
  )
}

test "a paper joins no two fragments into a Yes that isn't there when they're read through" {
  line = each(
    "Indeed, I don't care about rhinos",
    "Certainly I don't like Gerald",
    "Absolutely, I ran, I don't like Gerald",
    "I'm sure I had a beer",
    "I hate Gerald more than I should",
    "I gave the rhinos everything I could",
  )

  for passage in coverage(interview(line, line, line)).flat_map(written => written.passages) {
    printed = speech.words(speech.text(passage.quote.words))
    expect (line, passage.remarks()) == (line, meaning.understand(printed, passage.asked))
  }
}

test "a firm denial is a denial" {
  line = each(
    "I'm sure I never took the bus",
    "Indeed I did not",
    "Absolutely, categorically not",
    "I did not, however, take the bus",
  )

  shown = played(["", "", line, "/compare snoop"])
  expect shown.contains("Verdict: Twisted. In full, you denied that you rode part of the way.")
}

test "a complaint puts right a Yes that was cut from a denial" {
  shown = played(["", "", "I'm sure I didn't", "/compare snoop", "/complain snoop"])
  expect shown.contains(`Printed: "I'm sure" Verdict: Twisted. In full, you denied that you rode`)
  expect shown.contains("We withdraw the claim that it rode part of the way.")
  expect shown.contains("Priya: I've read the correction. So it isn't true that you rode")
}

test "the end of a comparison is printed as a Yes, and that is twisted" {
  shown = played(["", "", each("I ran as fast as I could", "I did what I could"), "/compare snoop"])
  expect shown.contains(
    `Printed: "I could" Verdict: Twisted. In full, you never said that you rode`
  )
}

test "true is a reply, unless it's said of something" {
  expect gist("It is true") == "ride"
  expect gist("Not true, I ran for the rhinos") == "-ride devotion"
  expect gist(each("It is true I cheated", "It is true that I cheated")) == "fraud"
}

test "a short reply answers the question" {
  expect gist(each("Yes", "I did.", "Of course")) == "ride"
  expect gist(each("No", "Absolutely not!", "I didn't", "no way", "No, I did not")) == "-ride"
  expect gist("Maybe") == "?ride"
  expect gist("No, I ran for the rhinos") == "-ride devotion"
  expect gist("Did I cheat? No.") == "?fraud -fraud"
  expect gist("I love Gerald, I do") == "praise"
}
