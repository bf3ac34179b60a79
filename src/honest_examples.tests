// The owner's examples of honest answers, played from Sunday's first question.
import ./helpers { played }

test "a firm denial is a denial" {
  line = each(
    "I'm sure I never took the bus",
    "Indeed I did not",
    "Absolutely, categorically not",
    "I did not, however, take the bus",
  )

  shown = played(["", "", line, "/compare snoop"])
  expect shown.contains("Verdict: Twisted. In full, you denied that you rode part of the way.")
}

test "a complaint puts right a Yes that was cut from a denial" {
  shown = played(["", "", "I'm sure I didn't", "/compare snoop", "/complain snoop"])
  expect shown.contains(`Printed: "I'm sure" Verdict: Twisted. In full, you denied that you rode`)
  expect shown.contains("We withdraw the claim that it rode part of the way.")
  expect shown.contains("Priya: I've read the correction. So it isn't true that you rode")
}

test "the end of a comparison is printed as a Yes, and that is twisted" {
  shown = played(["", "", each("I ran as fast as I could", "I did what I could"), "/compare snoop"])
  expect shown.contains(
    `Printed: "I could" Verdict: Twisted. In full, you never said that you rode`
  )
}
