// The owner's examples of honest answers, played from Sunday's first question.
import ./helpers { played }

test "a firm denial is a denial" {
  line = each(
    "I'm sure I never took the bus",
    "Indeed I did not",
    "Absolutely, categorically not",
    "I did not, however, take the bus",
  )

  shown = played(["", "", line, "/compare snoop"])
  expect shown.contains("Verdict: Twisted. In full, you denied that you rode part of the way.")
}

test "a complaint puts right a Yes that was cut from a denial" {
  shown = played(["", "", "I'm sure I didn't", "/compare snoop", "/complain snoop"])
  expect shown.contains(`Printed: "I'm sure" Verdict: Twisted. In full, you denied that you rode`)
  expect shown.contains("We withdraw the claim that it rode part of the way.")
  expect shown.contains("Priya: I've read the correction. So it isn't true that you rode")
}

test "the end of a comparison is printed as a Yes, and that is twisted" {
  shown = played(["", "", each("I ran as fast as I could", "I did what I could"), "/compare snoop"])
  expect shown.contains(
    `Printed: "I could" Verdict: Twisted. In full, you never said that you rode`
  )
}

test "a friend in the room hears that the rhinos mean everything to me" {
  shown = played(["", "", "", "Priya", "The rhinos mean everything to me", "", "", "/compare 2"])
  expect shown.contains("Priya: I was there, and I heard it all. It really was for the rhinos.")
  expect shown.contains("Readers of The Beacon give £400.")
  expect shown.contains("Verdict: Fair. You said that you did it all for the rhinos.")
  expect not shown.contains("no time for")
}

test "caring what happens to the rhinos is devotion" {
  shown = played([
    "The rhinos are in terrible danger",
    "",
    "I hate what poachers do to rhinos",
    "/compare beacon",
  ])

  expect shown.count("Verdict: Fair. You said that you did it all for the rhinos.") == 2
  expect shown.contains("WHAT IS THE RHINO HIDING?") and not shown.contains("no time for")
}

test "raising money isn't stealing it" {
  shown = played(["I took part to raise money", "", "I raised money by running", "/compare snoop"])
  expect shown.contains(`that it did it all for the rhinos: "I raised money by running"`)
  expect shown.contains("WHAT IS THE RHINO HIDING?") and not shown.contains("dipped into")
}

test "nor is handing it over" {
  shown = played(["", "", "I gave the money to Priya on Monday", "/compare snoop"])
  expect not shown.contains("dipped into")
}

test "accusing Gerald only accuses him" {
  shown = played(["", "I know Gerald cheated", "I bet Gerald took the bus", "/compare"])
  for text in [
    `You said: I know [Gerald cheated] Printed: "Gerald cheated" Verdict: Fair. You said that Gerald`,
    `I bet [Gerald took the bus] Printed: "Gerald took the bus" Verdict: Fair. You said that Gerald`,
    `"I [...] cheated" Verdict: Twisted. In full, you never said that you are a cheat.`,
    `"I [...] took the bus" Verdict: Twisted. In full, you never said that you rode part of the way.`,
  ] {
    expect shown.contains(text)
  }
}

test "the ride is Gerald's, even if I swear at him" {
  shown = played(["", "", "I ran, bloody Gerald took the bus", "/compare"])
  expect shown.contains("Verdict: Fair. You said that Gerald broke the rules.")
  expect shown.contains("Verdict: Twisted. In full, you never said that you rode part of the way.")
}

test "what I didn't do stays supposed" {
  line =
    each("You say I took the bus. Well, you would.", "I could have taken the bus. I really could.")

  shown = played(["I nearly gave up, but I did it", "", line, "/compare snoop"])
  expect shown.contains("Verdict: Twisted. In full, you only supposed that you gave up along the")
  expect shown.contains("Verdict: Twisted. In full, you only supposed that you rode part of the")
}

test "a plain confession is still fair" {
  answers: List<Text> = [
    "I kept the money I raised",
    "Gerald is mean",
    "They say I took the bus, and I did",
  ]
  shown = played(answers + ["/compare"])
  for said in ["dipped into the donations", "think Gerald a fool", "rode part of the way"] {
    expect shown.contains("Verdict: Fair. You said that you {said}.")
  }
}
