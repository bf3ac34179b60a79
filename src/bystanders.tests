// Draws things that someone else did, and checks that none of them is laid at my door.
import ./helpers { heard, played_with_guest }
import ./stories { Remark, Story }

// What the line says for the Clash or the Snoop, whether it's stated, denied or supposed.
fn dirt(line: Str) -> List<Remark> { heard(line).filter(remark => remark.story.paper != :beacon) }

const names: List<Text> = ["Gran", "Priya", "hope", "REX", "Ivy"]

const openings: List<Text> = [
  "I ran",
  "I never took the train",
  "I am not a cheat or a thief",
  "I didn't",
  "Gerald won",
  "I could have cheated",
  "I had a gin",
]

const deeds: List<Text> = [
  "took the bus",
  "cheated",
  "cheats",
  "lied",
  "quit",
  "is a cheat",
  "didn't steal",
  "drinks beer",
  "used steroids",
  "bought a pint",
  "hates the charity",
  "might have cheated",
  "could've taken the bus",
  "wanted to cheat",
  "denied cheating",
  "sat down and had a beer",
  "left me and took the bus",
  "tripped Gerald",
  "fought Gerald",
  "doesn't like Gerald",
  "can't wait to beat Gerald",
  "wants a rematch",
  "stopped and shoved Gerald",
]

test "what someone else did adds nothing against me or Gerald" {
  (opening, name) = (each(openings), each(names))
  for deed in deeds {
    for joint in [", ", " and ", ". "] {
      line = "{opening}{joint}{name} {deed}."
      expect (line, dirt(line)) == (line, dirt(opening))
    }
  }
}

test "nor do I get the credit for it" {
  deed = each("crawled", "was exhausted", "raised a fortune", "loves Gerald", "helped a boy")
  expect heard("I ran, {each(names[1..])} {deed}") == []
}

test "a mention of Gran, the rhinos or my own trouble still counts" {
  (line, story) = each(
    ("I ran, Gran took the bus", Story.gratitude),
    ("I ran, Gran tripped Gerald", Story.gratitude),
    ("I ran, Priya loves the rhinos", Story.devotion),
    ("I ran, Priya bandaged my blisters", Story.courage),
  )

  expect heard(line) == [Remark { story, stance: :stated }]
}

test "a comma before them is heard as an and" (opening: u8, others: List<(u8, u8)>) {
  parts = [openings[opening % openings.size]]
    + others.map(((name, deed)) => "{names[name % names.size]} {deeds[deed % deeds.size]}")
  expect (parts, heard(parts.join(", "))) == (parts, heard(parts.join(" and ")))
}

// An "and" after these would join two subjects, since they have no verb that the splitter knows.
test "a comma is enough even after an exclamation or an unknown verb" {
  opening = each("I sat down. What a cheat", "I sat down. Drunk", "Gerald sat down")
  line = "{opening}, {each(names)} {each(deeds)}."
  expect (line, dirt(line)) == (line, [])
}

test "a name that isn't the subject of the deed leaves it with me" {
  line = each(
    "I ran, X, and took the bus",
    "I ran, X, took the bus",
    "I ran, X dear, and took the bus",
    "I met X and took the bus",
    "I ran, X sat down, I took the bus",
    "I ran, X left the park and I took the bus",
  ).replace("X", each(names))
  expect (line, dirt(line)) == (line, [Remark { story: :ride, stance: :stated }])
}

test "I can still own up, or insult Gerald, in a clause about someone else" {
  expect dirt("I ran, Priya made me shove Gerald") == [Remark { story: :scuffle, stance: :stated }]
  expect dirt("I ran, Ivy passed that stupid giraffe")
    == [Remark { story: :insult, stance: :stated }]
  expect dirt("Rex sat down. A rematch!") == [Remark { story: :challenge, stance: :stated }]
}

test "Priya's ride isn't mine" {
  output = played_with_guest("Priya", 2, "I ran, Priya took the bus.")
  expect output.contains(
    `saying "I [...] took the bus", and I know you meant no such thing. Nothing we can't survive.`
  )

  expect output.contains("Twisted. In full, you never said that you rode part of the way.")
}
