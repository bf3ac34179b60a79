// These tests run the real main on a simulated machine.
import server/scenarios { run_command }
import ./helpers { Scrap, was_said }

// All that the game prints for these lines of input, without its line breaks.
fn output_for(lines: [Text]) -> Text {
  var output = ""
  scenarios.run(main, autostart: false, () => {
    result = run_command("", input: lines.map(line => line + "\n").join(""))
    expect result.exit_code == 0 and result.stderr == ""
    output = result.stdout.words().list().join(" ")
  })

  output
}

test "three answers make the papers, and the papers make the next questions" with scenarios {
  output =
    output_for(["I never gave up", "I don't hate Gerald", "I did not take the bus", "nobody"])
  (_, some(monday)) = output.cut_text("MONDAY: THE PAPERS") else panic("no papers")
  expect monday.contains(`"I never gave up"`)
  expect monday.contains(`"I [...] hate Gerald"`)
  expect monday.contains(`"I did [...] take the bus"`)
  expect monday.contains(`You said "I never gave up". Nobody suffers like that for nothing.`)
}

test "the end of the input ends the game quietly" with scenarios {
  expect output_for([]).ends_with("Tell us what it was like.")
}

test "the week has four interviews" with scenarios {
  output = output_for(List.filled(30, ""))
  expect output.count(" OF 4 ") == 4 and output.count("THE PAPERS") == 4
}

test "a command is never taken as an answer" with scenarios {
  output = output_for(["/compare", "It hurt", "help", "/oops", "/transcript", "quit", "No", "No"])
  expect output.contains("That isn't in print yet.")
  expect output.contains("I don't know what oops means.")
  expect output.contains("You: It hurt Rex Barker, The Daily Clash:")
  expect output.count("Rex Barker, The Daily Clash:") == 4
  expect not output.contains("THE PAPERS")
}

test "any article can be compared, even after the week is over" with scenarios {
  week: List<Text> = ["I never cheated"] + List.filled(20, "")
  (_, some(archive)) =
    output_for(week + ["/compare 1 snoop"]).cut_text("SAID AND PRINTED") else panic("no comparison")
  expect archive.contains(`You said: [I] never [cheated] Printed: "I [...] cheated"`)
  expect not archive.contains("BEACON")
}

test "a friend is hurt by the paper, and won back in person" with scenarios {
  output = output_for(["", "I don't hate Gerald", "", "Gerald, please", "", "I don't hate him", ""])
  (monday, some(tuesday)) = output.cut_text("Gerald takes a seat") else panic("no guest")
  expect monday.contains("You can't stand me?")
  expect tuesday.contains("So it isn't true that you cannot stand me.")
  expect tuesday.count("I was there") == 1
}

test "a guest comes for one day only" with scenarios {
  expect output_for(["", "", "", "gran", "", "", "", "", "", "", ""]).count("I was there") == 1
}

test "an unclear invitation is asked for again" with scenarios {
  output = output_for(["", "", "", "Gran and Priya", "the mayor"])
  expect output.count("There is one spare chair.") == 2 and not output.contains("INTERVIEW 2")
}

test "all that a whole game prints in quotation marks was said" (answers: [List<Scrap>; 6])
    with scenarios {
  set_time_limit(120s)
  typed = answers.map(scraps => scraps.map(scrap => scrap.text).join(""))
  lines = typed[..3] + ["gerald"] + typed[3..] + ["/compare", "/transcript", "nobody"]
  spoken = typed.map(line => line.replace("\"", "'").replace("[", "(").replace("]", ")"))
  output = output_for(lines)
  expect output.count("\"") % 2 == 0
  for at, part in output.split_text("\"") {
    if at % 2 == 1 { expect spoken.any(answer => was_said(part, answer)) }
  }

  for answer in spoken { expect output.contains("You: {answer.trim()}") }
}

test "the reader's check notices a false quotation" {
  expect was_said("I [...] cheated", "I never cheated")
  expect not was_said(each("I cheated", "cheated [...] I", "I [...] never"), "I never cheated")
}

test "the target can be reached without losing a friend" with scenarios {
  output = output_for([
    "It hurt, but I ran for the rhinos",
    "Gerald is my friend",
    "No",
    "gerald",
    "I carried a boy. Thanks to the crowd!",
    "No. I love Gerald",
    "No",
    "priya",
    "I am a hero and I will run again",
    "No",
    "No. I love rhinos",
    "nobody",
    "Yes",
    "No",
    "No",
  ])

  expect output.contains("new mud wallow")
  expect ["scrapbook", "zebra", "new calf"].all(keepsake => output.contains(keepsake))
}

test "the help says what each paper is listening for" with scenarios {
  expect output_for(["/help"])
    .contains("The Snoop would love to hear that you rode part of the way;")
}

test "a friend who heard a list denied sees through the paper" with scenarios {
  expect output_for(["", "", "", "priya", "", "", "I am not a cheat or a liar."]).contains(
    `The Snoop has you saying "I am [...] a cheat", and I know you meant no such thing. `
      + "Nothing we can't survive."
  )
}

test "nobody who reads about the boy takes him for Gerald" with scenarios {
  output = output_for(["I helped a boy. He was very brave.", "", ""])
  expect output.contains(`went to another runner's aid: "I helped a boy" ---`)
  expect output.contains("Readers of The Beacon give £500.")
  expect not output.contains("Such nice things about Gerald.")
}

test "a paper can still leave the boy out" with scenarios {
  output = output_for(["I met a boy. He was very brave.", "", ""])
  expect output.contains(`it thinks the world of Gerald: "He was very brave"`)
  expect output.contains("Such nice things about Gerald.")
}

// What a guest makes of the second day, when only their own paper's reporter gets an answer.
fn output_with_guest(guest: Str, position: Size, line: Str) -> Text {
  var answers: List<Text> = ["", "", ""]
  answers[position] = line
  output_for(["", "", "", guest] + answers + ["/compare 2"])
}

test "a short form after a denial doesn't cost me Priya" with scenarios {
  (line, printed) = each(
    ("I never took the bus. That's a lie.", "I [...] took the bus"),
    ("I never touched the money. That's stealing.", "I [...] touched the money"),
  )

  expect output_with_guest("Priya", 2, line)
    .contains("saying \"{printed}\", and I know you meant no such thing. Nothing we can't survive.")
}

test "a short form doesn't make a twisted quotation fair" with scenarios {
  expect output_for(["", "", "I'm not a cheat. It's a lie.", "/compare 1 snoop"]).contains(
    `Printed: "I'm [...] a cheat" Verdict: Twisted. In full, you denied that you are a cheat.`
  )
}

test "calling others liars doesn't make me one" with scenarios {
  expect output_with_guest("Priya", 2, "I ran every step. They're lying, and you're a liar.")
    .contains("Priya: I was there, and I heard it all. Nothing we can't survive.")
}

test "a short form doesn't accuse Gerald" with scenarios {
  output = output_with_guest("Gerald", 1, "Gerald never cheated, thats a lie")
  expect output.contains("I know you meant no such thing. Nothing in that to fall out over.")
  expect output.contains("Twisted. In full, you denied that Gerald broke the rules.")
}

test "a stupid question is no insult to Gerald, and is quoted as it was typed" with scenarios {
  output = output_with_guest("Gerald", 1, "Gerald is my friend. It's a stupid question.")
  expect output.contains("Something in my eye holes. Priya:")
  expect output.contains(`through gritted teeth: "It's a stupid question"`)
}

test "calling Gran a hero doesn't make me one" with scenarios {
  (short, long) = ("I thank Gran. She's a hero.", "I thank Gran. She is a hero.")
  expect output_with_guest("Gran", 0, short).replace("She's", "She is")
    == output_with_guest("Gran", 0, long)
}

test "I'm is about me, and He's about Gerald" with scenarios {
  output =
    output_for(["", "I met Gerald. He's a fool.", "I'm a cheat. I've had a beer.", "/compare 1"])
  expect output.contains(`"He's a fool" Verdict: Fair. You said that you think Gerald a fool.`)
  expect output.contains(
    `"I'm a cheat. I've had a beer" Verdict: Fair. You said that you are a cheat. `
      + "Verdict: Fair. You said that you ran on more than water."
  )
}

test "an exclamation after a denial doesn't cost me Priya" with scenarios {
  expect output_with_guest("Priya", 2, "I never took the bus. {each("What a lie!", "Liar!")}")
    .contains(
      `saying "I [...] took the bus", and I know you meant no such thing. Nothing we can't survive.`
    )
}

test "a verb after a cry of lie doesn't make a Yes of it" with scenarios {
  line = each("It's a lie. Did Gerald tell you that?", "That's a lie! Didn't take the bus.")
  expect not output_with_guest("Priya", 2, line).contains("I have an auditor in my office")
}

test "lying in a hedge doesn't make me a liar" with scenarios {
  expect not output_for(["", "", "No, I was just lying in a hedge"]).contains("it is a cheat")
}

test "a friend whom I rule out doesn't get the chair" with scenarios {
  output = output_for(["", "", "", each("Anyone but Gerald", "not Gerald")])
  expect output.contains("There is one spare chair.") and not output.contains("takes a seat")
}

test "Gran doesn't take an I did for the answer to a question that she never saw" with scenarios {
  output = output_for(["", "", "I did, that is for the rhinos"])
  beacon = output.cut_text("--- THE DAILY CLASH").0.cut_text("--- THE BEACON").1 else ""
  expect output.contains("So you rode part of the way.") == beacon.contains("rode part of the way")
}

test "/compare explains the beer that Priya read about" with scenarios {
  expect output_for(["", "", "I never spent the donations on beer.", "/compare 1 snoop"]).contains(
    `Printed: "I [...] spent the donations on beer" `
      + "Verdict: Twisted. In full, you denied that you dipped into the donations. "
      + "Verdict: Twisted. It has you saying that you ran on more than water, which you denied. "
      + "Misquoted?"
  )
}

test "/compare judges another paper's story in a quotation" with scenarios {
  expect output_for(["I never cheated to help a runner.", "", "", "/compare 1 beacon"]).contains(
    "Verdict: Twisted. In full, you denied that you went to another runner's aid. "
      + "Verdict: Twisted. It has you saying that you are a cheat, which you denied. Asked:"
  )
}

test "a fair report doesn't hide a twisted quotation from the ending" with scenarios {
  week: List<Text> = ["", "", "I cheated. If I cheated for a beer"] + List.filled(12, "")
  output = output_for(week + ["/compare 1 snoop"])
  expect output.contains(
    "You never said that you ran on more than water, but Priya believes it. "
      + "Quotations printed: 1. Twisted: 1."
  )

  expect output.contains(
    "Verdict: Fair. You said that you are a cheat. Verdict: Twisted. "
      + "It has you saying that you ran on more than water, which you only supposed."
  )
}

test "a bus that I could have taken isn't one that I took" with scenarios {
  line = "I could have taken the bus, but I didn't."
  expect output_for(["", "", line, "/compare 1 snoop"]).contains(
    `You said: [I] could [have taken the bus], but I didn't. Printed: "I [...] have taken the bus" `
      + "Verdict: Twisted. In full, you denied that you rode part of the way."
  )
}

test "Priya hears that I only would have given up" with scenarios {
  output = output_with_guest("Priya", 0, "I would have given up, but I kept going.")
  expect output.contains(
    `saying "I [...] have given up", and I know you meant no such thing. Nothing we can't survive.`
  )

  expect output.contains("Twisted. In full, you only supposed that you gave up along the way.")
}

test "a blow that I should have struck is only supposed" with scenarios {
  expect output_for(["", "I should have hit Gerald.", "", "/compare 1 clash"]).contains(
    `Printed: "I [...] have hit Gerald" `
      + "Verdict: Twisted. In full, you only supposed that you came to blows with Gerald."
  )
}

test "Priya's ride isn't mine" with scenarios {
  output = output_with_guest("Priya", 2, "I ran, Priya took the bus.")
  expect output.contains(
    `saying "I [...] took the bus", and I know you meant no such thing. Nothing we can't survive.`
  )

  expect output.contains("Twisted. In full, you never said that you rode part of the way.")
}

test "being accused of cheating isn't cheating" with scenarios {
  expect output_for(["", "", "I was accused of cheating.", "/compare 1 snoop"]).contains(
    `You said: [I was] accused of [cheating]. Printed: "I was [...] cheating" `
      + "Verdict: Twisted. In full, you only supposed that you are a cheat."
  )
}

test "the archive goes by the last interview and the last paper that a command names"
    with scenarios {
  verb = each("/compare", "/papers", "/transcript")
  week: List<Text> = ["It hurt", "Yes", "Yes", "nobody", "No", "No", "No"]
  expect output_for(week + ["{verb} 2 snoop 1 clash"]) == output_for(week + ["{verb} 1 clash"])
}

test "a smear that I repeat is no confession, and my complaint is upheld" with scenarios {
  line = "I never took the bus. They say I took the bus, but I ran."
  output = output_for(["", "", line, "/compare snoop", "/complain snoop"])
  expect output.contains(
    `Printed: "I [...] took the bus [...] I took the bus" `
      + "Verdict: Twisted. In full, you only supposed that you rode part of the way."
  )

  expect output.contains("We withdraw the claim that it rode part of the way.")
}

test "Priya hears that I'm only repeating a smear" with scenarios {
  (line, printed, story) = each(
    ("I ran every step. You say that I am a liar.", "I am a liar", "are a cheat"),
    ("I ran every step. You called me a liar.", "me a liar", "are a cheat"),
    (
      "I ran, but people think I stole the money.",
      "I stole the money",
      "dipped into the donations",
    ),
    ("I am sad that people think I cheated.", "I cheated", "are a cheat"),
  )

  output = output_with_guest("Priya", 2, line)
  expect output.contains(
    "saying \"{printed}\", and I know you meant no such thing. Nothing we can't survive."
  )

  expect output.contains("Twisted. In full, you only supposed that you {story}.")
}

test "what I rang up and said is still my own word" with scenarios {
  expect output_for(["", "", "I rang the office and said I took the bus.", "/compare snoop"])
    .contains(`Printed: "I took the bus" Verdict: Fair. You said that you rode part of the way.`)
}

test "someone else at the bus stop isn't a Yes" with scenarios {
  output = output_for(["Thank you to everyone.", "", "It was someone else.", "/compare"])
  expect output.contains(
    `You said: [Thank you to everyone]. Printed: "Thank you to everyone" `
      + "Verdict: Fair. You said that you owe everything to your supporters."
  )

  expect output.contains(`the rhino squirmed: "It was someone else"`)
  expect output.contains(
    `You said: [It was someone else]. Printed: "It was someone else" Misquoted?`
  )
}

test "hating everyone at the sanctuary isn't devotion" with scenarios {
  expect output_for(["", "", "I hate everyone at the sanctuary.", "/compare snoop"]).contains(
    `Printed: "I hate everyone at the sanctuary" `
      + "Verdict: Fair. You said that you have no time for the charity."
  )
}

test "what someone else did still says nothing against me" with scenarios {
  output = output_for([
    "I helped someone who gave up.",
    "",
    "I bet someone else took the bus.",
    "/compare",
  ])
  expect output.contains(
    `You said: [I helped someone] who gave up. Printed: "I helped someone" Verdict: Fair.`
  )

  expect output.contains(
    `You said: [I] helped someone who [gave up]. Printed: "I [...] gave up" `
      + "Verdict: Twisted. In full, you never said that you gave up along the way."
  )

  expect output.contains(
    `You said: [I] bet someone else [took the bus]. Printed: "I [...] took the bus" `
      + "Verdict: Twisted. In full, you never said that you rode part of the way."
  )
}

test "a paper quotes someone and their who together, if that suits it better" with scenarios {
  expect output_for(["I am just someone who loves rhinos.", "", "", "/compare beacon"]).contains(
    `Printed: "I am just someone who loves rhinos" `
      + "Verdict: Fair. You said that you did it all for the rhinos."
  )
}

test "a quotation doesn't end on a that or an even" with scenarios {
  (line, printed) = each(
    ("It hurt so much that I cried.", "It hurt so much"),
    ("I kept going even though my legs hurt.", "I kept going [...] my legs hurt"),
  )

  expect output_for([line, "", "", "/compare beacon"])
    .contains("Printed: \"{printed}\" Verdict: Fair. You said that you ran through agony.")
}

test "a denial before an even when is still a denial" with scenarios {
  expect output_for(["", "", "I never took the bus, even when I was last.", "/compare snoop"])
    .contains(
      `Printed: "I [...] took the bus" Verdict: Twisted. In full, you denied that you rode part `
    )
}
