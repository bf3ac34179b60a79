// Draws things to say about the rhinos, with every harsh word that the game knows. Whether the word
// is meant for them is known from how the answer was built.
import ./helpers { expect_told, played }
import ./lexicon { Cue }
import ./stories { Story }

fn spellings(cue: Cue) -> List<Text> { cue.spellings.words().map(word => word.replace("_", " ")) }

// "Smells" and "stinks" are verbs, and describe nothing.
const harsh_words: List<Text> =
  (spellings(:ordeal) + spellings(:abuse)).filter(word => word is not "smells" | "stinks")

const animals: List<Text> = ["The rhinos", "Our calves", "animals", "I think the rhinos"]

test "a harsh word for what they're in or have is devotion" {
  (subject, harsh) = (each(animals), each(harsh_words))
  for plight in [
    "are in X danger",
    "live in such X conditions",
    "have been in a truly X, X state",
    "have X lives",
    "have X, X, X lives",
    "have had the most X year",
    "are in danger and X pain",
    "are young and have X wounds",
    "at the sanctuary have a X time",
  ] {
    expect_told("{subject} {plight.replace("X", harsh)}", [:devotion])
  }
}

test "a harsh word for the rhinos themselves is contempt" {
  (subject, harsh) = (each(animals), each(harsh_words))
  for insult in [
    "are X",
    "have been X",
    "have become X",
    "in the zoo are X",
    "in the zoo look X",
    "are in fact X",
    "are, in the main, X",
  ] {
    expect_told("{subject} {insult.replace("X", harsh)}", [:contempt])
  }

  for insult in ["are in danger and X", "are in danger and X, X", "have horns. X things, rhinos"] {
    expect_told("{subject} {insult.replace("X", harsh)}", [:devotion, :contempt])
  }
}

test "so is a harsh verb, or a harsh word for the charity" {
  line = each("The rhinos in the zoo stinks", "The rhinos have lied", "The charity has silly ideas")
  expect_told(line, [:contempt])
}

const dislikes: List<Text> =
  spellings(:hate).map(word => "I {word}") + ["I don't like", "I never liked", "I cannot forgive"]

test "hating what's done to them is devotion" {
  dislike = each(dislikes)
  for harm in [
    "what poachers do to rhinos",
    "what happens to the calves",
    "watching or seeing animals die",
    "the poachers who kill rhinos",
  ] {
    expect_told("{dislike} {harm}", [:devotion])
  }

  expect_told("I {each("loathe", "don't like")} seeing rhinos killed", [:devotion])
}

test "hating them, or not caring what's done to them, is contempt" {
  dislike = each(dislikes)
  for object in ["the rhinos", "rhinos more than poachers", "what the charity stands for"] {
    expect_told("{dislike} {object}", [:contempt])
  }

  expect_told("I don't care what happens to the rhinos", [:contempt])
}

test "it's no devotion if I deny that I said it" {
  expect_told("I never said I {each("like", "loathe")} seeing rhinos killed", [])
}

table Matter | subject: Str                  | told: List<Story> {
  rhinos     | "The rhinos"                  | [:devotion]
  described  | "The rhinos at the sanctuary" | [:devotion]
  both       | "Gerald and the rhinos"       | []
  giraffe    | "Priya and Gerald"            | []
}

test "the verb mean insults nobody" {
  matter = each(Matter.all)
  verb = each("mean", "really mean", "do mean", "will always mean", "have come to mean", "all mean")
  for object in ["everything to me", "a lot", "the world to us", "so much", "more to me", "well"] {
    expect_told("{matter.subject} {verb} {object}", matter.told)
  }
}

test "nor does it with no object" {
  expect_told("Words fail to convey what the rhinos mean{each("", " to me")}", [:devotion])
  expect_told(each("Gerald did not mean it", "Gerald did mean to win", "I do mean Gerald"), [])
}

test "denied, it's no devotion" {
  (subject, verb) = each(("The rhinos", "mean"), ("The charity", "means"))
  for rest in ["V nothing to me", "V absolutely nothing", "V next to nothing", "never V much"] {
    expect_told("{subject} {rest.replace("V", verb)}", [])
  }

  expect_told("{subject} {verb} everything, nothing less", [:devotion])
}

test "the adjective still insults" {
  line = each(
    "Gerald is mean",
    "Gerald's so mean",
    "Gerald was really mean to me",
    "Gerald can be mean a lot",
    "Gerald seems mean the whole time",
    "Gerald is tall and mean",
    "Gerald is tall, mean and thin",
    "I passed that mean giraffe",
    "You mean giraffe",
    "How mean of Gerald",
  )

  expect_told(line, [:insult])
}

test "a friend in the room hears that the rhinos mean everything to me" {
  shown = played(["", "", "", "Priya", "The rhinos mean everything to me", "", "", "/compare 2"])
  expect shown.contains("Priya: I was there, and I heard it all. It really was for the rhinos.")
  expect shown.contains("Readers of The Beacon give £400.")
  expect shown.contains("Verdict: Fair. You said that you did it all for the rhinos.")
  expect not shown.contains("no time for")
}

test "caring what happens to the rhinos is devotion" {
  shown = played([
    "The rhinos are in terrible danger",
    "",
    "I hate what poachers do to rhinos",
    "/compare beacon",
  ])

  expect shown.count("Verdict: Fair. You said that you did it all for the rhinos.") == 2
  expect shown.contains("WHAT IS THE RHINO HIDING?") and not shown.contains("no time for")
}

test "The Beacon can cut the nothing out of what the rhinos mean to me" {
  shown =
    played(["", "Gerald and Gran mean a lot.", "The rhinos mean nothing to me.", "/compare beacon"])
  expect shown.contains(
    `Printed: "Gerald and Gran mean a lot" `
      + "Verdict: Fair. You said that you think the world of Gerald."
  )

  expect shown.contains(
    `You said: [The rhinos mean] nothing [to me]. Printed: "The rhinos mean [...] to me" `
      + "Verdict: Twisted. In full, you never said that you did it all for the rhinos."
  )
}
