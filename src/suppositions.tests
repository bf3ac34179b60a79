// Draws things that only could have happened, or that one of us was accused of. What each is about
// is known from how it was built, and is checked against /compare and a friend who was in the room.
import ./helpers { clippings, expect_told, gist, heard, played, played_with_guest, stories_judged }
import ./stories { Remark, Stance, Story }

// The line states nothing, and its last word on the story is as given.
fn expect_unsaid(line: Str, story: Story, last_word: Stance) {
  expect_told(line, [])
  expect (line, stories_judged(line, :changed_from(last_word)).has(story)) == (line, true)
}

table Deed | done: Str          | doing: Str            | story: Story {
  ride     | "taken the bus"    | "taking the bus"      | :ride
  theft    | "stolen the money" | "stealing the money"  | :theft
  drink    | "had a beer"       | "having a beer"       | :doping
  quit     | "given up"         | "giving up"           | :quitting
  cheat    | "cheated"          | "being a cheat"       | :fraud
  blow     | "hit Gerald"       | "a fight with Gerald" | :scuffle
  rescue   | "helped a boy"     | "helping a boy"       | :rescue
}

const modals: List<Text> = ["could", "would", "should"]

const short_openings: List<Text> = [
  "I could've",
  "I would’ve",
  "I SHOULD'VE",
  "I might've",
  "I couldve",
  "I'd have",
  "we'd have",
  "I'd've",
]

test "what could have happened is only supposed, until I deny it" {
  opening = each(modals.map(modal => "I {modal} have") + short_openings)
  deed = each(Deed.all)
  for before in ["", "I sat down. ", "I sat down, and ", "Honestly, ", "I think "] {
    expect_unsaid("{before}{opening} {deed.done}.", deed.story, :supposed)
    expect_unsaid("{before}{opening} {deed.done}, but I didn't.", deed.story, :denied)
  }
}

test "the same goes for Gerald, and for a short reply" {
  opening = each("Gerald could have", "Gerald should've", "He'd have", "he'd've")
  expect_unsaid("{opening} {each("cheated", "taken the bus")}", :accusation, :supposed)
  expect_unsaid(each("I could have", "I could've", "I would have."), :ride, :supposed)
}

table Sentence | text: Str {
  rival        | "Gerald sat down"
  me           | "I love the rhinos"
  reply        | "I didn't"
  ride         | "I might have taken the bus home"
  blow         | "I might have tripped Gerald"
  cheat        | "he might have cheated"
  borrowed     | "might have had a beer"
  report       | "I might have said that I stole"
}

test "listeners and papers take it just as they take might have" (parts: List<(Sentence, u8)>) {
  gaps = [". ", ", but ", " and ", "? "]
  line = parts.first_items(5).map(((sentence, gap)) => sentence.text + gaps[gap % 4]).join("")
  for modal in modals {
    reworded = line.replace("might", modal)
    expect (reworded, heard(reworded)) == (reworded, heard(line))
    expect clippings(reworded).map(((text, news)) => (text.replace(modal, "might"), copy news))
      == clippings(line)
  }
}

test "a paper can only print a short form whole, as a hint" {
  line = "{each(short_openings)} taken the bus".replace("’", "'")
  expect clippings(line) == [("\"{line}\"", [Remark { story: :ride, stance: :supposed }])]
}

test "a denial in it or over it is still a denial" {
  deed = each(Deed.all.filter(deed => deed != :quit))  // To deny quitting is to claim courage.
  for opening in [
    "I would never have",
    "I would have never",
    "I couldn't have",
    "I'd have never",
    "I might've never",
    "No way could have",
    "I never said I could have",
    "It is not true that I should've",
    "I never said I sat down or that I would have",
    "I never had a nap or a rest or could have",
  ] {
    expect_unsaid("{opening} {deed.done}", deed.story, :denied)
  }
}

test "a paper that cuts the never out of it still has a confession" {
  expect clippings("I would never have cheated")
    == [(`"I would [...] have cheated"`, [Remark { story: :fraud, stance: :stated }])]
}

test "might have, in full, supposes even with a denial in it" {
  expect heard("I might have never cheated") == [Remark { story: :fraud, stance: :supposed }]
}

test "no clipping of could've is more than a hint" {
  remarks = clippings("I could've cheated").flat_map(((_, found)) => found)
  expect not remarks.is_empty() and remarks.all(remark => remark.stance == :supposed)
}

test "what I must have done, or would have to do, is still said" {
  line = each("I must have cheated", "I would have to cheat", "I'd have to cheat")
  expect heard(line) == [Remark { story: :fraud, stance: :stated }]
}

test "it hides no confession in another clause" {
  line = each(
    "I could have cheated, but I took the bus",
    "I took the bus and I should've cheated",
    "I took the bus the judges would have seen it",
  )

  expect heard(line).filter(remark => remark.stance == :stated)
    == [Remark { story: :ride, stance: :stated }]
}

test "the examples in README.md of suppositions that are misread" {
  expect heard("I could have taken the bus without paying")
    == [Remark { story: :ride, stance: :stated }]
  expect heard("I could have taken the bus and had a beer").last()
    == Remark { story: :doping, stance: :stated }
  expect heard("I could easily have cheated") == [Remark { story: :fraud, stance: :stated }]
}

test "what I was accused of is only supposed, until I deny it" {
  opening = each("I was", "I'm", "I have been falsely", "I sat down and got", "I stand")
  deed = each(Deed.all)
  expect_unsaid("{opening} accused of {deed.doing}.", deed.story, :supposed)
  expect_unsaid("{opening} ACCUSED OF {deed.doing}, but I didn't.", deed.story, :denied)
}

test "so is what Gerald was accused of" {
  line = "{each("Gerald was", "He is")} accused of {each("cheating", "taking the bus")}"
  expect_unsaid(line, :accusation, :supposed)
}

test "listeners and papers take accused of just as they take allegedly" {
  before = each("I was", "Gerald was", "I was never", "I won. The giraffe is", "People say I was")
  after = each("", ", but I love the rhinos", ". No", " and I had a gin")
  for deed in Deed.all {
    line = "{before} allegedly {deed.doing}{after}"
    reworded = line.replace("allegedly", "accused of")
    expect (reworded, heard(reworded)) == (reworded, heard(line))
    expect clippings(reworded)
      == clippings(line).map(((text, news)) => (text.replace("allegedly", "accused of"), copy news))
  }
}

test "the second thing in a list is no more a confession than the first" {
  (line, story) = each(
    ("I was accused of being a cheat and a liar", Story.fraud),
    ("I was accused of cheating and stealing", Story.theft),
    ("I could have had a beer or a gin", Story.doping),
  )

  expect_unsaid(line, story, :supposed)
}

table Thing | text: Str     | story: Story {
  gin       | "a gin"       | :doping
  pint      | "half a pint" | :doping
  pills     | "those pills" | :doping
  revenge   | "my revenge"  | :challenge
}

table Sequel | text: Str                  | stated: Story? {
  stop       | "."                        | none
  but        | ", but a hero"             | :glory
  sentence   | ". The rhinos!"            | :devotion
  pronoun    | " and I love the rhinos"   | :devotion
  gerund     | ", and running hurts"      | :courage
  name       | ", the giraffe is a cheat" | :accusation
}

const joints: List<Text> = [", ", " or ", " and ", ", or ", ", and "]

// The line supposes each of the stories, and says nothing else but its sequel.
fn expect_supposed(line: Str, supposed: [Story], sequel: Sequel) {
  expected = supposed.map(story => Remark { story, stance: :supposed })
    + [sequel].filter_map(said => said.stated).map(story => Remark { story, stance: :stated })
  expect (line, Set.of(heard(line + sequel.text))) == (line, Set.of(expected))
}

test "a supposition covers a list of things, and nothing after it" (
  first: Thing,
  more: List<(u8, Thing)>,
  sequel: Sequel,
) {
  list =
    first.text + more.map(((joint, thing)) => joints[joint % joints.size] + thing.text).join("")
  supposed = [first.story] + more.map(((_, thing)) => thing.story)
  for opening in [
    "I could have had",
    "I might have had",
    "I'd have had",
    "I was accused of having",
  ] {
    expect_supposed("{opening} {list}", supposed, sequel)
  }
}

test "it covers another deed too, if that is only a participle" {
  (joint, sequel) = (each(joints), each(Sequel.all))
  for (opening, deed, story) in [
    ("I was accused of cheating", "stealing", Story.theft),
    ("I was accused of cheating", "of stealing", Story.theft),
    ("I was accused of cheating", "taking the bus", Story.ride),
    ("I was accused of cheating", "giving up", Story.quitting),
    ("I could have cheated", "taken the bus", Story.ride),
    ("I should've cheated", "given up", Story.quitting),
  ] {
    expect_supposed("{opening}{joint}{deed}", [:fraud, story], sequel)
  }
}

test "a past verb is still supposed after an or, but not after an and" {
  expect_supposed("I could have had a nap or a rest or quit", [:quitting], :stop)
  expect heard("I was accused of cheating and had a beer").last()
    == Remark { story: :doping, stance: :stated }
}

test "a cry of lie isn't one of the things supposed" {
  opening = each("I could have taken the bus", "I was accused of taking the bus or a taxi")
  cry = each("you liar", "what a lie", "the liar")
  expect heard("{opening}, {cry}, you are") == heard(opening)
  expect_unsaid("{opening}, {cry}, but I didn't", :ride, :denied)
}

table Supposed | text: Str                     | story: Story? | is_mine: Bool {
  nearly       | "I nearly gave up"            | :quitting     | true
  could        | "I could have taken the bus"  | :ride         | true
  smear        | "You say I had a gin"         | :doping       | true
  rumour       | "Gerald says I stole"         | :theft        | true
  accused      | "I was accused of cheating"   | :fraud        | true
  list         | "I might have had tea or gin" | :doping       | true
  no_story     | "I nearly fell"               | none          | true
  charity      | "He says the charity is bad"  | :contempt     | true
  rival        | "They say Gerald cheated"     | :accusation   | false
}

// None of these says that it happened.
table Shrug | text: Str                     | is_about_another: Bool {
  did_it    | ", but I did it"              | false
  at_last   | ". But in the end, we did it" | false
  could     | ". I really could"            | false
  would     | ", and I would"               | false
  should    | ". Yes, I should"             | false
  indeed    | ". Indeed I could"            | false
  you_would | ". Well, you would"           | false
  you_do    | ". You do"                    | true
  he_does   | ". Of course he does"         | true
  yes_he    | ". Yes he did"                | true
  aside     | ". It rained"                 | false
}

test "no run of shrugs confirms what was supposed, or answers the question" (
  supposition: Supposed,
  shrugs: List<Shrug>,
) {
  fitting = shrugs.filter(shrug => supposition.is_mine or not shrug.is_about_another)
  line = supposition.text + fitting.map(shrug => copy shrug.text).join("")
  expect_told(line, [])
  expect (line, heard(line)) == (line, heard(supposition.text))

  // It's still there to be denied or owned up to.
  story = supposition.story else :ride
  expect heard("{line}. I wouldn't").last() == Remark { story, stance: :denied }
  expect_told("{line}. I did", [story])
}

test "any other reply still settles what was supposed" {
  supposition = each(Supposed.all)
  story = supposition.story else :ride
  for reply in [", and I did", ", but I did", ". I did it", ". Yes", ". I would not deny that"] {
    expect_told(supposition.text + reply, [story])
  }

  for reply in [", but I wouldn't", ". I could not", ". He didn't", ", but I never did it"] {
    expect heard(supposition.text + reply).last() == Remark { story, stance: :denied }
  }
}

test "a but only counts between the supposition and a did it, in the same sentence" {
  line =
    each("I ran, but they say I stole, and I did it", "They say I stole, but it rained. I did it")

  expect_told(line, [:theft])
}

test "a reply about he confirms what was supposed of Gerald" {
  expect_told("{each("They say", "Maybe")} Gerald cheated. {each("He", "Yes, he")} did", [
    :accusation,
  ])
}

test "with nothing supposed, the same words answer the question" {
  expect_told(each("I could", "Yes, I would", "It rained, but I did it", "Me? I would"), [:ride])
}

test "what I didn't do stays supposed" {
  line =
    each("You say I took the bus. Well, you would.", "I could have taken the bus. I really could.")

  shown = played(["I nearly gave up, but I did it", "", line, "/compare snoop"])
  expect shown.contains("Verdict: Twisted. In full, you only supposed that you gave up along the")
  expect shown.contains("Verdict: Twisted. In full, you only supposed that you rode part of the")
}

test "a bus that I could have taken isn't one that I took" {
  line = "I could have taken the bus, but I didn't."
  expect played(["", "", line, "/compare 1 snoop"]).contains(
    `You said: [I] could [have taken the bus], but I didn't. Printed: "I [...] have taken the bus" `
      + "Verdict: Twisted. In full, you denied that you rode part of the way."
  )
}

test "Priya hears that I only would have given up" {
  output = played_with_guest("Priya", 0, "I would have given up, but I kept going.")
  expect output.contains(
    `saying "I [...] have given up", and I know you meant no such thing. Nothing we can't survive.`
  )

  expect output.contains("Twisted. In full, you only supposed that you gave up along the way.")
}

test "a blow that I should have struck is only supposed" {
  expect played(["", "I should have hit Gerald.", "", "/compare 1 clash"]).contains(
    `Printed: "I [...] have hit Gerald" `
      + "Verdict: Twisted. In full, you only supposed that you came to blows with Gerald."
  )
}

test "being accused of cheating isn't cheating" {
  expect played(["", "", "I was accused of cheating.", "/compare 1 snoop"]).contains(
    `You said: [I was] accused of [cheating]. Printed: "I was [...] cheating" `
      + "Verdict: Twisted. In full, you only supposed that you are a cheat."
  )
}

test "ifs, hedges and hearsay state nothing" {
  expect gist("If I had taken the bus, Gerald would hate me") == "?ride ?grudge"
  expect gist("I nearly gave up") == "?quitting"
  expect gist("People say I cheated") == "?fraud"
}
