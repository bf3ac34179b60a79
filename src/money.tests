// Draws every word of taking with every word for money. Whether the money was taken is known from
// how the answer was built.
import ./helpers { expect_told, played }
import ./lexicon { Cue }

const takings: List<Text> = Cue.taking.spellings.words().map(word => copy word)
const moneys: List<Text> = Cue.money.spellings.words().map(word => copy word)

test "a word of taking takes the money after it" {
  (taking, money) = (each(takings), each(moneys))
  expect_told("I {taking} the {money}", [:theft])
  for line in [
    "I {taking} the {money} I raised",
    "I raised a fortune by {taking} {money}",
    "I raised {money} on Sunday, {taking} half the {money}",
    "I {taking} the fundraising {money}",
  ] {
    expect_told(line, [:theft, :devotion])
  }
}

test "it doesn't take the money before it" {
  (taking, money) = (each(takings), each(moneys))
  expect_told("I gave the {money} to Priya {taking} Monday", [])
  expect_told("I raised {money} {taking} foot", [:devotion])
}

test "nor money that was raised in between" {
  (taking, money) = (each(takings), each(moneys))
  for raising in ["to raise", "raising more", "having raised some"] {
    expect_told("I {taking} part {raising} {money}", [:devotion])
  }

  expect_told("I {taking} whatever raises {money}", [])
}

test "raising money isn't stealing it" {
  shown = played(["I took part to raise money", "", "I raised money by running", "/compare snoop"])
  expect shown.contains(`that it did it all for the rhinos: "I raised money by running"`)
  expect shown.contains("WHAT IS THE RHINO HIDING?") and not shown.contains("dipped into")
}

test "nor is handing it over" {
  shown = played(["", "", "I gave the money to Priya on Monday", "/compare snoop"])
  expect not shown.contains("dipped into")
}
