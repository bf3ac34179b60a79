// Draws denials of each kind that the game promises to understand. What each one denies is known
// from how it was built, and is checked against /compare and a friend who was in the room.
import ./helpers { clippings, expect_told, gist, heard, played, stories_judged }
import ./stories { Remark, Story }

// The line denies all of `denied`, and states `stated` and nothing else.
fn expect_heard(line: Str, denied: [Story], stated: [Story]) {
  expect_told(line, stated, believed_before: denied)
  expect (line, Set.of(stories_judged(line, :changed_from(:denied)))) == (line, Set.of(denied))
}

table Denial | text: Str {
  never      | "I never took"
  did_not    | "I did not take"
  contracted | "Honestly, I didn't take"
  reported   | "I never said that I took"
  refuted    | "It is not true that I took"
}

table Item  | text: Str              | story: Story? {
  train     | "the train"            | :ride
  taxi      | "a big black taxi"     | :ride
  bike      | "a borrowed bike"      | :ride
  lift      | "a lift from a friend" | :ride
  money     | "any of the money"     | :theft
  gin       | "gin"                  | :doping
  pint      | "half a pint of beer"  | :doping
  pills     | "those pills that day" | :doping
  challenge | "my revenge"           | :challenge
  drink     | "a quick drink of gin" | :doping
  chilled   | "a nice chilled beer"  | :doping
  run       | "a long run"           | none
  nap       | "a nap"                | none
}

table Joint | text: Str {
  comma     | ", "
  either    | " or "
  both      | " and "
  comma_or  | ", or "
  comma_and | ", and "
}

// Ways to go on after a list, each of which is outside the denial.
table Sequel | text: Str                    | stated: Story? {
  stop       | "."                          | none
  but        | ", but a hero"               | :glory
  sentence   | ". The rhinos!"              | :devotion
  pronoun    | " and I love the rhinos"     | :devotion
  because    | " because I am a hero"       | :glory
  verb       | " and love the rhinos"       | :devotion
  past_verb  | " and helped a boy"          | :rescue
  odd_verb   | " and cherish the rhinos"    | :devotion
  name       | ", the giraffe is a cheat"   | :accusation
  name_acts  | ", and Gerald cheats"        | :accusation
  shortened  | ", Gerald's a fool"          | :insult
  feeling    | " and very proud of it"      | :glory
  two_names  | ", Gerald and I are friends" | :praise
}

test "a denial covers all of a list, and nothing after it" (
  denial: Denial,
  first: Item,
  more: List<(Joint, Item)>,
  sequel: Sequel,
) {
  list = first.text + more.map(((joint, item)) => joint.text + item.text).join("")
  items = [first] + more.map(((_, item)) => item)
  expect_heard(
    "{denial.text} {list}{sequel.text}",
    items.filter_map(item => item.story),
    [sequel].filter_map(said => said.stated),
  )
}

table Subject | text: Str     | is_me: Bool | is_rival: Bool {
  speaker     | "I"           | true        | false
  me          | "me"          | true        | false
  gerald      | "Gerald"      | false       | true
  giraffe     | "the giraffe" | false       | true
  he          | "he"          | false       | true
  priya       | "Priya"       | false       | false
  crew        | "my crew"     | false       | false
}

test "neither and nor deny it of everyone named" {
  subjects = [each(Subject.all), each(Subject.all)]
  (deed, scandal) = each(("cheated", Story.fraud), ("had a beer or a gin", Story.doping))
  var denied = List<Story>()
  if subjects.any(subject => subject.is_me) { denied.push(scandal) }
  if subjects.any(subject => subject.is_rival) { denied.push(:accusation) }

  opening = each("Neither", "I think neither")
  expect_heard("{opening} {subjects[0].text} nor {subjects[1].text} {deed}.", denied, [])
}

test "neither and nor deny it of both things" {
  (first, second) = (each(Item.all), each(Item.all))
  denied = [first, second].filter_map(item => item.story)
  expect_heard("I took neither {first.text} nor {second.text}.", denied, [])
}

table Deed | text: Str             | story: Story {
  cheating | "cheat"               | :fraud
  riding   | "take the bus"        | :ride
  drinking | "have a nap or a gin" | :doping
  stealing | "steal"               | :theft
  hating   | "hate Gerald"         | :grudge
  being    | "be a cheat"          | :fraud
}

const contractions = "ain't amn't aren't can't couldn't daren't didn't doesn't don't hadn't hasn't "
  + "haven't isn't mayn't mightn't mustn't needn't oughtn't shan't shouldn't usedn't wasn't weren't "
  + "won't wouldn't"

test "every n't word denies, with or without its apostrophe" {
  word = each(contractions.words().list()).replace("'", each("'", ""))
  deed = each(Deed.all)
  expect_heard("I {word} {deed.text}.", [deed.story], [])
}

test "an apostrophe makes no difference to the papers" {
  word = each(contractions.words().list())
  rest = each("", "take the bus", "wait to beat Gerald", "thank Gran enough", "be more proud")
  expect clippings("I {word.replace("'", "")} {rest}")
    == clippings("I {word} {rest}").map(((text, news)) => (text.replace("'", ""), copy news))
}

test "refusing denies, in any tense" {
  refusal = each("refuse", "refused", "am refusing", "will refuse", "have refused", "had refused")
  deed = each(Deed.all)
  expect_heard("I {refusal} to {deed.text}.", [deed.story], [])
  expect_heard("Gerald refuses to cheat.", [:accusation], [])
}

table Rumour | text: Str               | story: Story {
  bus        | "I took the bus"        | :ride
  drink      | "I had a nap and a gin" | :doping
  cheat      | "I'm a cheat"           | :fraud
  rival      | "Gerald cheated"        | :accusation
  he         | "he is slow"            | :insult
  charity    | "the charity is a joke" | :contempt
}

test "what's called a lie or not true is denied, with or without a that" {
  before = each("", "I ran. ")
  dismissal =
    each("It's a lie", "It is a big fat lie", "It is not true", "It isnt true", "Not true")
  rumour = each(Rumour.all)
  expect_heard("{before}{dismissal}{each(" that ", " ")}{rumour.text}.", [rumour.story], [])
}

table Protest | text: Str                               | story: Story {
  bus         | "I never took the bus"                  | :ride
  reply       | "I didn't"                              | :ride
  alibi       | "I never took the bus I ran every step" | :ride
  list        | "I'm not a cheat or a liar"             | :fraud
  rival       | "Gerald never cheated"                  | :accusation
  charity     | "the charity is not a joke"             | :contempt
}

test "saying that it's a lie leaves a denial standing, before it or after it" {
  protest = each(Protest.all)
  retort = each(
    "that's a lie",
    "that is just a big lie",
    "its a lie",
    "I know thats a lie",
    "I think that's a lie",
    "that'd be lying",
    "they're lying",
    "you're a liar",
    "that's not true, it's a lie",
  )

  gap = each(". ", ", ", " ", "; ", " - ", " and ", " but ")
  line = each("{protest.text}{gap}{retort}", "{retort}{gap}{protest.text}")
  remarks = heard(line)
  expect (line, remarks.filter(remark => remark.stance == :stated)) == (line, [])

  // Without punctuation, nothing shows that this Gerald begins a clause, so nothing is heard of
  // him.
  if line.contains("lying Gerald") or line.contains("liar Gerald") { return }
  expect (line, remarks.has(Remark { story: protest.story, stance: :denied })) == (line, true)
}

test "a denial isn't lost partway through its clause" {
  (line, denied) = each(
    ("I never had a beer or a gin or took the bus", copy [Story.doping, :ride][..]),
    ("I did not, I repeat, take the bus", [:ride]),
    ("I do not see myself as a cheat", [:fraud]),
    ("I never asked anyone to help me take the bus", [:rescue, :ride]),
    ("I am not a cheat, a liar, or, frankly, a thief", [:fraud, :theft]),
  )

  expect_heard(line, denied, [])
}

table Aside | text: Str {
  nothing   | ""
  ever      | " ever"
  frankly   | ", frankly,"
  repeated  | ", I repeat,"
  sworn     | " - I swear -"
  promised  | ", I promise,"
}

// Things to deny doing. Each comes with its own verb, and some with a second thing or person.
table Act  | text: Str                                 | story: Story? {
  cheat    | "cheat"                                   | :fraud
  ride     | "take the bus or the train"               | :ride
  drink    | "have a nap, a beer, or, honestly, a gin" | :doping
  steal    | "steal the bucket"                        | :theft
  hate     | "hate Gerald"                             | :grudge
  hail     | "hail a cab or a taxi"                    | none
  pose     | "pose as a hero"                          | :glory
  regard   | "see myself as a thief"                   | :theft
  ask      | "ask anyone to take me by bus"            | :ride
  pay      | "pay someone to hand me steroids"         | :doping
  allow    | "let people buy me gin"                   | :doping
  drink_to | "drink to everyone in my pub with me"     | :doping
}

test "a denial covers each thing that I didn't do, and nothing after them" (
  aside: Aside,
  first: Act,
  more: List<Act>,
) {
  acts = [first] + more
  deeds = acts.map(act => act.text).join(each(" or ", ", or "))
  (sequel, stated) = each(
    (".", List<Story>()),
    (", but I love the rhinos", [:devotion]),
    (". Helped a boy", [:rescue]),
  )
  expect_heard("I did not{aside.text} {deeds}{sequel}", acts.filter_map(act => act.story), stated)
}

test "saying no twice isn't saying yes" {
  (line, denied) = each(
    ("No never not once", copy [Story.ride][..]),
    ("I never never took the bus", [:ride]),
    ("No way I didn't", [:ride]),
    ("Absolutely not I never took the bus", [:ride]),
    ("Rubbish I never took the bus", [:ride]),
    ("Thats not true I never took the bus", [:ride]),
    ("I didnt cheat didnt take the bus", [:fraud, :ride]),
    ("I never had a nap or a gin never cheated", [:doping, :fraud]),
    ("I do not hate him, am not jealous of him", [:grudge]),
  )

  expect_heard(line, denied, [])
}

table Refusal | text: Str {
  no          | "no"
  never       | "never"
  not_once    | "not once"
  not_ever    | "not ever"
  not_me      | "not me"
  not_at_all  | "not at all"
  no_way      | "no way"
  certainly   | "certainly not"
  did_not     | "I did not"
  contracted  | "I didn't"
  would_never | "I would never"
}

test "however many ways I say no, it's still no" (first: Refusal, more: List<(Bool, Refusal)>) {
  rest = more.map(((has_comma, next)) => (if has_comma { ", " } else { " " }) + next.text)
  expect_heard(first.text + rest.join(""), [:ride], [])
}

table Negative | text: Str {
  never        | "never"
  never_ever   | "never ever never"
  did_not      | "did not"
  contracted   | "didn't"
  would_never  | "would never"
  wont_ever    | "wont ever"
}

test "each deed with its own denial is denied, with or without punctuation" (
  first: (Negative, Deed),
  more: List<(Negative, Deed)>,
) {
  parts = [first] + more
  line =
    parts.map(((negative, deed)) => "{negative.text} {deed.text}").join(each(" ", ", ", " or "))
  remarks = heard("I {line}")
  expect (line, remarks.filter(remark => remark.stance != :denied)) == (line, [])

  // With no punctuation, "Gerald" or "the bus" may fairly be taken for the next verb's subject.
  if ["Gerald w", "Gerald d", "bus w", "bus d"].any(words => line.contains(words)) { return }
  expect remarks.has(Remark { story: first.1.story, stance: :denied })
}

test "denying that I said something isn't saying it" {
  (line, denied) = each(
    (`I never said, "I cheated"`, copy [Story.fraud][..]),
    ("I never claimed I was a hero", [:glory]),
    ("I never told you that I took the bus", [:ride]),
    ("I never said that Gerald is slow or that I hate him", [:insult, :grudge]),
  )

  expect_heard(line, denied, [])
}

const disavowals: List<Text> = [
  "I never said",
  "I never said to anyone",
  "I never claimed",
  "I am not claiming",
  "I never suggested",
  "I never believed",
  "I never pretended",
  "I have never written",
  "I never told you",
  "I didn't tell Rex",
  "I am not telling the press",
  "I never told anyone",
  "I never admitted",
  "I never confessed to Priya",
  "I never implied",
  "I never mentioned",
  "I don't accept",
  "I don't feel",
  "I never meant",
  "That doesn't mean",
]

const introductions: List<Text> = [" that ", " ", ": ", ", \"", " \""]

test "a denial covers each clause that it reports, and nothing after them" (
  opening: u8,
  first: Rumour,
  more: List<Rumour>,
  joint: u8,
) {
  rumours = [first] + more
  joints = [" or that ", ", or that ", " and that ", ", that "]
  reported = rumours.map(rumour => rumour.text).join(joints[joint % joints.size])
  (sequel, stated) = each((".", List<Story>()), (", and I love the rhinos", [:devotion]))
  for introduction in introductions {
    line = disavowals[opening % disavowals.size] + introduction + reported + sequel
    expect_heard(line, rumours.map(rumour => rumour.story), stated)
  }
}

test "a clause that's reported with no denial is said" {
  opening = each("I said", "I told you", "I admit", "I confess to Priya", "I claimed", "I feel")
  introduction = each(introductions)
  expect_heard("{opening}{introduction}I never cheated and that I took the bus", [:fraud], [:ride])
}

test "a mark next to a denial doesn't hide it" {
  line = each("I ran--never took the bus", "I didn´t take the bus", "I couldn't've taken the bus")
  expect_heard(line, [:ride], [])
}

test "no mark around a denial hides it" {
  mark = each("-*_~<>()[]\{}/\\|+=#@&^%$\"'`´‘’“”«»🙄❌".char_list())
  marks = "{mark}".repeat(each(1, 2))
  for (before, after) in [(marks, ""), ("", marks), (marks, marks)] {
    expect_heard("I did {before}not{after} take the bus", [:ride], [])
    expect_heard("I {before}didn't{after} cheat", [:fraud], [])
  }
}

test "a dash parts two words, however it's typed" {
  dash = each("--", "---", " -- ", " --", "-- ", " -", "—", " – ")
  expect_heard("I ran{dash}never took the bus", [:ride], [])
}

test "any apostrophe will do, and a have can follow" {
  word = each(contractions.words().list()) + each("", "'ve")
  for apostrophe in ["'", "’", "‘", "´", "`", "ʼ", "′"] {
    expect_heard("I {word.replace("'", apostrophe)} cheated", [:fraud], [])
  }
}

test "not having told anyone a thing is no confession of its opposite" {
  opening = each(
    "I never told anyone that",
    "I didn't tell Rex",
    "I never mentioned that",
    "I never told anyone that I said",
    "I can't say:",
    "I never said I cheated or",
    "That's a lie",
    "No way",
  )

  for rest in ["I love the rhinos", "Gerald is my friend", "I am not a cheat or a liar"] {
    // "No way Gerald is my friend" is one clause, and does mean that he isn't.
    if opening == "No way" and rest.starts_with("Gerald") { continue }

    remarks = heard("{opening} {rest}")
    confessed = remarks.filter(remark => remark.stance == :stated and remark.story.paper != :beacon)
    expect (opening, rest, confessed) == (opening, rest, [])
  }
}

test "a friend who heard a list denied sees through the paper" {
  expect played(["", "", "", "priya", "", "", "I am not a cheat or a liar."]).contains(
    `The Snoop has you saying "I am [...] a cheat", and I know you meant no such thing. `
      + "Nothing we can't survive."
  )
}

test "a denial before an even when is still a denial" {
  expect played(["", "", "I never took the bus, even when I was last.", "/compare snoop"]).contains(
    `Printed: "I [...] took the bus" Verdict: Twisted. In full, you denied that you rode part `
  )
}

test "denials" {
  expect gist("I didn't cheat or take the bus") == "-fraud -ride"
  expect gist("I did not cheat but I took the bus") == "-fraud ride"
  expect gist("I neither cheated nor stole") == "-fraud -theft"
  expect gist("I stole nothing") == "-theft"
  expect gist("Gerald is my friend, nothing less") == "praise"
  expect gist("I never took no bus") == "-ride"
  expect gist(each("I did not not cheat", "I am not not a cheat")) == "fraud"
  expect gist("I never drank beer never not a pint") == "-doping"
  expect gist("I didn't{each(", ", ": ", " - ")}not me") == "-ride"
  expect gist("Not me, and I never took the bus") == "-ride -ride"
  expect gist("I am not a cheat or a thief, no, and I never took the bus").ends_with("-ride")
  expect gist("I refused to give up") == "-quitting courage"
  expect gist("I didn't refuse to help") == "rescue"
}

test "a denial reaches through what's reported" {
  expect gist("I never said that Gerald is slow") == "-insult"
  expect gist("It is not true that I cheated") == "-fraud"
  expect gist("I don't deny that I cheated") == "fraud"
  expect gist("I deny that I said I cheated") == "-fraud"
  expect gist("I would not call Gerald a cheat") == "-accusation"
}

test "a lie only denies what it's said of" {
  expect gist("It's not a lie that I took the bus") == "ride"
  expect gist("It's a lie. I took the bus") == "ride"
  expect gist("I won't lie I took the bus") == "-fraud ride"
  expect gist("I told a lie that I regret") == "fraud"
}

test "neither and nor" {
  expect gist("Neither Gerald nor I cheated") == "-accusation -fraud"
  expect gist("Neither Priya nor Gerald nor I cheated") == "-accusation -fraud"
  expect gist("Neither I, nor Gerald, cheated") == "-fraud -accusation"
  expect gist("Neither I nor Gerald gave up") == "-quitting courage"
  expect gist(each("Neither I nor Gerald did", "Neither Gerald nor I did")) == "-ride"
  expect gist("I hate neither Gerald nor the charity") == "-grudge -contempt"
  expect gist("I am neither a cheat nor a thief, honest") == "-fraud -theft"
  expect gist("I did not, nor did I cheat") == "-ride -fraud"
  expect gist("I never said so, nor did I cheat") == "-fraud"
  expect gist("It is not true, nor did I cheat") == "-ride -fraud"
  expect gist("neither i love rhinos") == "-ride devotion"
}

test "that's a lie needs no punctuation around it" {
  expect gist("I never took the bus. I know that's a lie") == "-ride"
  expect gist("I did not take the bus I ran every step thats a lie") == "-ride"
  expect gist("thats a lie I never took the bus") == "-ride"
  expect gist("It's a lie that I never took the bus") == "ride"
  expect gist("I told a story that was a lie") == "fraud"
}

test "the examples in README.md of denials that are still misread" {
  expect gist("It's a lie, that I cheated") == "fraud"
  expect gist("I never... took the bus") == "-ride ride"
}

test "a paper can cut a refusal or a no way, and that is twisted" {
  shown = played(["I refused to take the bus.", "", "No way I cheated.", "/compare snoop"])
  expect shown.contains(
    `You said: [I] refused to [take the bus]. Printed: "I [...] take the bus" `
      + "Verdict: Twisted. In full, you denied that you rode part of the way."
  )

  expect shown.contains(
    `You said: No way [I cheated]. Printed: "I cheated" `
      + "Verdict: Twisted. In full, you denied that you are a cheat."
  )
}
