// Draws things that someone else did, behind each way of leading up to them. None is laid at my
// door, and each is quoted and heard as it is after the plainest way.
import ./helpers { clippings_in, expect_told, heard, played }
import ./stories { Remark, Story }

table Deed | text: Str                 | is_done: Bool {
  cheated  | " cheated"                | true
  cheats   | " cheats"                 | true
  bus      | " took the bus"           | true
  lied     | " lied"                   | true
  label    | " is a thief"             | true
  short    | "'s a cheat"              | true
  adverb   | " secretly drank gin"     | true
  two      | " sat down and had a gin" | true
  never    | " never took the bus"     | false
  did_not  | " didn't cheat"           | false
  hedged   | " might have cheated"     | false
  could    | " could've cheated"       | false
}

const guesses: List<Text> = [
  "I know",
  "I bet",
  "I suspect",
  "I'm sure",
  "I am sure",
  "I knew",
  "I ran, and I really do know",
]

const names: List<Text> = ["Gerald", "the giraffe", "that giraffe"]

test "a guess about Gerald only accuses him, as a thought does" {
  (opening, deed) = (each(guesses) + each("", " that"), each(Deed.all))
  for name in names {
    line = "{opening} {name}{deed.text}"
    thought = "I think{if opening.ends_with("that") { " that" } else { "" }} {name}{deed.text}"
    expect_told(line, if deed.is_done { [:accusation] } else { [] })
    expect (line, heard(line)) == (line, heard(thought))
    if deed.is_done {
      expect (line, clippings_in(:clash, line)) == (line, clippings_in(:clash, thought))
    }
  }
}

test "a denial or a supposition reaches over it, as it does over a thought" {
  (opening, plain) = each(
    ("I don't know", "I don't think"),
    ("I never suspected", "I never thought"),
    ("I'm not sure", "I don't think"),
    ("I wouldn't bet", "I wouldn't think"),
    ("They say I know", "They say I think"),
  )

  name = each("Gerald", "that Gerald")
  for deed in Deed.all {
    rest = name + deed.text
    expect (opening, rest, heard("{opening} {rest}")) == (opening, rest, heard("{plain} {rest}"))
  }
}

const joints: List<Text> = [
  "", "I ran, ", "I ran and ", "I ran, then ", "I ran so ", "I am not a thief, ", "I am glad that ",
  "I think ", "I know ", "I'm sure ", "I bet that ", "I never said ", "I never told you ",
]

test "swearing at him changes nothing in who is meant" {
  (joint, deed) = (each(joints), each(Deed.all))
  for (name, plain) in [
    ("bloody Gerald", "Gerald"),
    ("Damned Gerald", "Gerald"),
    ("*fucking* Gerald", "Gerald"),
    ("damn bloody Gerald", "Gerald"),
    ("shit Gerald", "Gerald"),
    ("the bloody giraffe", "the giraffe"),
    ("that damned giraffe", "that giraffe"),
  ] {
    line = "{joint}{name}{deed.text}"
    expect (line, heard(line)) == (line, heard("{joint}{plain}{deed.text}"))
  }
}

test "nor does calling him that giraffe" {
  (joint, deed) = (each(joints), each(Deed.all))
  line = "{joint}that giraffe{deed.text}"

  // After "told you", the "that" also shows where the report begins.
  expect (line, heard(line))
    == (line, heard("{joint.replace("told you", "told you that")}Gerald{deed.text}"))
}

test "nor does a swear word before his name anywhere else" {
  line = each(
    "Did X cheat? Yes",
    `I never said, "X cheated"`,
    "I passed stupid X",
    "Neither X nor I cheated",
    "I helped X cheat",
  )

  expect heard(line.replace("X", "damned Gerald")) == heard(line.replace("X", "Gerald"))
}

test "a swear word that ends a clause leaves no Yes behind" {
  expect_told("{each("I was", "It was really")} shit Gerald was slow", [:insult])
}

test "what I think or guess that someone else did is theirs" {
  opening = each(guesses + ["I think"]) + each(" ", " that ")
  for name in ["Priya", "hope", "REX", "Ivy"] {
    for deed in Deed.all { expect_told("{opening}{name}{deed.text}", []) }
  }

  expect_told("{opening}Gran took the bus", [:gratitude])
}

test "so is what they then did" {
  opening = each("I ran, then ", "I ran then ", "I ran and then ")
  name = each("Priya", "Rex")
  for deed in Deed.all { expect_told("{opening}{name}{deed.text}", []) }
}

test "my own part is still confessed" {
  (line, story) = each(
    ("I helped Gerald cheat", Story.fraud),
    ("I know I cheated", Story.fraud),
    ("I know Gerald and I cheated", Story.fraud),
    ("I know Gerald and took the bus", Story.ride),
    ("I bet Gerald a pint", Story.doping),
    ("I know Priya, and took the bus", Story.ride),
    ("I met Gerald then Priya and took the bus", Story.ride),
    ("I bet Gerald sat down, but I took the bus", Story.ride),
    ("I ran, that bus took me", Story.ride),
  )

  expect (line, heard(line).has(Remark { story, stance: :stated })) == (line, true)
}

test "accusing Gerald only accuses him" {
  shown = played(["", "I know Gerald cheated", "I bet Gerald took the bus", "/compare"])
  for text in [
    `You said: I know [Gerald cheated] Printed: "Gerald cheated" Verdict: Fair. You said that Gerald`,
    `I bet [Gerald took the bus] Printed: "Gerald took the bus" Verdict: Fair. You said that Gerald`,
    `"I [...] cheated" Verdict: Twisted. In full, you never said that you are a cheat.`,
    `"I [...] took the bus" Verdict: Twisted. In full, you never said that you rode part of the way.`,
  ] {
    expect shown.contains(text)
  }
}

test "the ride is Gerald's, even if I swear at him" {
  shown = played(["", "", "I ran, bloody Gerald took the bus", "/compare"])
  expect shown.contains("Verdict: Fair. You said that Gerald broke the rules.")
  expect shown.contains("Verdict: Twisted. In full, you never said that you rode part of the way.")
}

test "after a guess or a then, the name's verb can be one that the game doesn't know" {
  shown = played([
    "I ran, then Priya snuck on the bus.",
    "I know Gerald snuck on the bus.",
    "",
    "/compare clash",
  ])

  expect shown.contains("WHAT IS THE RHINO HIDING?")
  expect shown.contains(
    `You said: I know [Gerald snuck on the bus]. Printed: "Gerald snuck on the bus" `
      + "Verdict: Fair. You said that Gerald broke the rules."
  )
}
