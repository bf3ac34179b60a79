// Puts "someone" and its like in the middle of a clause. "Somebody" has no part in the game's
// grammar, so it shows how the same words are heard and quoted when nothing is cut off.
import ./helpers { clippings, heard, played }
import ./stories { Remark, Stance }

// What the line states against me or Gerald.
fn confessed(line: Str) -> List<Remark> {
  heard(line).filter(remark => remark.stance == :stated and remark.story.paper != :beacon)
}

const people: List<Text> = ["everyone", "everybody", "someone", "anyone", "people"]

// Each of these would be a Yes or a No if it stood alone.
const unfinished_replies: List<Text> = [
  "It was",
  "It's",
  "It was just",
  "That was not",
  "It wasn't",
  "There is",
  "I am",
  "I'm not",
  "I had",
  "Not",
  "Hardly",
  "Absolutely",
  "Definitely",
]

const openings: List<Text> = [
  "I did",
  "Thank you to",
  "I hate",
  "I love",
  "I helped",
  "I saw",
  "I never told",
  "I could have tripped",
  "I took the bus with",
  "Gerald is rude to",
]

const endings: List<Text> = [
  "",
  " else",
  " involved",
  " at the sanctuary",
  " outside the charity",
  " like Gerald",
  " wearing grey",
  " for their kind help",
  " a chilled beer",
  " to the finish",
  ", honestly",
]

test "with no verb of their own, they're heard and quoted as somebody is" {
  (opening, person) = (each(unfinished_replies + openings), each(people))
  for ending in endings {
    line = "{opening} {person}{ending}."
    plain = line.replace(person, "somebody")
    expect (line, heard(line)) == (line, heard(plain))

    // A paper likes a fragment with a noun in its first two words, and "somebody" isn't known as
    // one.
    if not opening.has(' ') { continue }
    expect clippings(line).map(((text, news)) => (text.replace(person, "somebody"), copy news))
      == clippings(plain)
  }
}

const predicates: List<Text> = [
  "called Bob",
  "dressed as a rhino",
  "else took it",
  "in the street saw it",
  "who fell",
  "that fell",
  "I know",
  "knows",
]

test "nothing becomes a Yes or a No because they come next, even with a verb" {
  (opening, person) = (each(unfinished_replies + ["It's just that"]), each(people))
  for predicate in predicates {
    line = "{opening} {person} {predicate}."
    expect (line, heard(line)) == (line, [])
    expect (line, clippings(line).flat_map(((_, news)) => news)) == (line, [])
  }
}

test "nor does a paper make a Yes or a No of it by leaving out my swearing" {
  (opening, person) = (each(unfinished_replies), each(people))
  for sworn in [
    "{opening} bloody",
    "Damn {opening}",
    "Shit, {opening}",
    opening.replace(" ", " bloody "),
  ] {
    for predicate in predicates {
      line = "{sworn} {person} {predicate}."
      expect (line, clippings(line).flat_map(((_, news)) => news)) == (line, [])
    }
  }
}

test "with swearing, an unfinished reply is quoted with its someone, and a finished one without" {
  (line, printed) = each(
    ("It bloody was someone called Bob", `"It [...] was someone called Bob"`),
    ("Not bloody everyone took the bus", `"everyone took the bus"`),  // It cuts the denial.
    ("I bloody did someone saw it", `"I [...] did"`),
    ("It bloody was. Someone saw it", `"It [...] was"`),
  )

  expect clippings(line).map(((text, _)) => copy text) == [printed]
}

test "a finished reply is still a reply" {
  (reply, stance) =
    each(("Yes", Stance.stated), ("I did", :stated), ("No", :denied), ("I didn't", :denied))
  line = "{reply}{each(" ", ", ")}{each("everyone", "someone", "people")} saw it"
  expect (line, heard(line)) == (line, [Remark { story: :ride, stance }])
}

const deeds: List<Text> = [
  "took the bus", "gave up", "cheated", "had a beer", "is a cheat", "never stole", "said I stole",
]

test "a verb of their own makes the deed theirs" {
  (opening, person) = (each("I bet", "I think", "I ran", "I had", "I never stopped"), each(people))
  for more in [
    "", " else", " really", ", frankly,", " in the street", " on that hill", " my size",
    " or other",
  ] {
    for deed in deeds {
      line = "{opening} {person}{more} {deed}."
      expect (line, confessed(line)) == (line, [])
    }
  }
}

test "so does a who" {
  (opening, person) =
    (each("I helped", "I am", "It was", "I met the", "I met some", "I never met"), each(people))
  for link in [" who", ", who", " else who", " in the street who", " that"] {
    for deed in deeds + ["steals", "hates the charity", "fell and took the bus"] {
      line = "{opening} {person}{link} {deed}."
      expect (line, confessed(line)) == (line, [])
    }
  }

  expect confessed("{opening} {person} {each("who's a cheat", "whose son cheats")}") == []
}

test "a who is left out of a quotation that it adds nothing to" {
  person = each(people)
  expect clippings("I helped {person} who {each(deeds)}")[0]
    == ("\"I helped {person}\"", [Remark { story: :rescue, stance: :stated }])
}

test "a denial or a supposition reaches over a who" {
  opening = each("I never met", "I am not", "I could have met", "They say I met")
  line = "{opening} {each(people)} who {each("hates", "tripped")} Gerald"
  expect (line, confessed(line)) == (line, [])
}

test "a denial still covers a description that another's words follow" {
  line = "I did not meet {each(people)} at the pub that {each("Bob said I quit in", "Bob owned")}"
  expect (line, confessed(line)) == (line, [])
}

test "the not of not everyone doesn't make a No of the words before it" {
  expect heard("I did, not {each(people)} knows") == []
}

test "what I do next is mine" {
  line = "I thanked {each(people)}{each(" and", " and then", " but", ".")} took the bus"
  expect (line, confessed(line)) == (line, [Remark { story: :ride, stance: :stated }])
}

test "after punctuation or a joining word, they begin a clause" {
  line = "It hurt{each(", ", ". ", " and ", " so ", " but ")}{each(people)} at the line"
  expect clippings(line)[0].0 == `"It hurt"`
}

test "a denial of what someone does says nothing about me" {
  expect heard("I am not someone who cheats") == []
}

test "someone else at the bus stop isn't a Yes" {
  output = played(["Thank you to everyone.", "", "It was someone else.", "/compare"])
  expect output.contains(
    `You said: [Thank you to everyone]. Printed: "Thank you to everyone" `
      + "Verdict: Fair. You said that you owe everything to your supporters."
  )

  expect output.contains(`the rhino squirmed: "It was someone else"`)
  expect output.contains(
    `You said: [It was someone else]. Printed: "It was someone else" Misquoted?`
  )
}

test "hating everyone at the sanctuary isn't devotion" {
  expect played(["", "", "I hate everyone at the sanctuary.", "/compare snoop"]).contains(
    `Printed: "I hate everyone at the sanctuary" `
      + "Verdict: Fair. You said that you have no time for the charity."
  )
}

test "what someone else did still says nothing against me" {
  output =
    played(["I helped someone who gave up.", "", "I bet someone else took the bus.", "/compare"])
  expect output.contains(
    `You said: [I helped someone] who gave up. Printed: "I helped someone" Verdict: Fair.`
  )

  expect output.contains(
    `You said: [I] helped someone who [gave up]. Printed: "I [...] gave up" `
      + "Verdict: Twisted. In full, you never said that you gave up along the way."
  )

  expect output.contains(
    `You said: [I] bet someone else [took the bus]. Printed: "I [...] took the bus" `
      + "Verdict: Twisted. In full, you never said that you rode part of the way."
  )
}

test "a paper quotes someone and their who together, if that suits it better" {
  expect played(["I am just someone who loves rhinos.", "", "", "/compare beacon"]).contains(
    `Printed: "I am just someone who loves rhinos" `
      + "Verdict: Fair. You said that you did it all for the rhinos."
  )
}
