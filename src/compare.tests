import ./helpers { coverage, flattened, interview, played }
import ./stories { Paper }

fn snoop_compared(first: Str, third: Str) -> Text {
  exchanges = interview(first, "", third)
  var page = Page()
  print_comparison(edit page, coverage(exchanges)[2], exchanges)
  flattened(page).cut_last_text("--- ").1 else ""
}

test "a comparison shows every answer, and what was kept of it" {
  expect snoop_compared("It hurt.", "I did not take the bus.")
    == "ONE RHINO TO THE FINISH, PLEASE "
      + "Asked: Well? You said: It hurt. Printed: (nothing) "
      + "Asked: Well? You said: (silence) Printed: (nothing) "
      + `Asked: Well? You said: [I did] not [take the bus]. Printed: "I did [...] take the bus" `
      + "Verdict: Twisted. In full, you denied that you rode part of the way."
}

test "the verdict says what the whole answer did" {
  expect snoop_compared("", "I cheated").ends_with("Fair. You said that you are a cheat.")
  expect snoop_compared("", "If I cheated").ends_with("you only supposed that you are a cheat.")
  expect snoop_compared("", "I ran. Gran cheated").ends_with("you never said that you are a cheat.")
}

// Each quotation that a paper takes from a lone answer, and the verdicts on it.
fn judged(paper: Paper, line: Str) -> Text {
  exchanges = interview("", "", line)
  var page = Page()
  print_comparison(edit page, coverage(exchanges)[Int(paper)], exchanges)
  flattened(page).cut_last_text("Printed: ").1 else ""
}

const denied = "Verdict: Twisted. In full, you denied that"

test "a paper that clips a denied list has twisted it" {
  line = each("I am not a cheat or a liar.", "I am not a cheat, a liar or a thief.")
  expect judged(:snoop, line) == `"I am [...] a cheat" ` + "{denied} you are a cheat."
  expect judged(:snoop, "I'm not a liar and a cheat.")
    == `"I'm [...] a liar" ` + "{denied} you are a cheat."
  expect judged(:snoop, "I never had a beer or a gin.")
    == `"I [...] had a beer" ` + "{denied} you ran on more than water."
  expect judged(:clash, "I don't want a fight or a rematch.")
    == `"a rematch" ` + "{denied} you have a score to settle with Gerald."
}

test "neither and nor deny it of both" {
  line = "Neither Gerald nor I cheated."
  expect judged(:snoop, line) == `"I cheated" ` + "{denied} you are a cheat."
  expect judged(:clash, line) == `"Gerald [...] cheated" ` + "{denied} Gerald broke the rules."
}

test "what follows a denial with a verb of its own was really said" {
  expect judged(:beacon, "I never cheated and love the rhinos.")
    == `"love the rhinos" Verdict: Fair. You said that you did it all for the rhinos.`
  expect judged(:clash, "I am not a cheat, the giraffe is a cheat.")
    == `"the giraffe is a cheat" Verdict: Fair. You said that Gerald broke the rules.`
}

test "a denial needs no apostrophe" {
  expect judged(:snoop, "I couldnt have taken the bus.")
    == `"I [...] have taken the bus" ` + "{denied} you rode part of the way."
}

test "to call something a lie is to deny it" {
  expect judged(:snoop, "It's a lie that I took the bus.")
    == `"I took the bus" ` + "{denied} you rode part of the way."
}

test "what isn't true is denied, with no that" {
  expect verdict(
    Remark { story: :fraud, stance: :stated },
    interview("", "", "It is not true I cheated.")[2],
  ) == :changed_from(:denied)
}

test "to refuse to do something is to deny doing it" {
  expect judged(:snoop, "I refused to give up.")
    == `"I [...] give up" ` + "{denied} you gave up along the way."
}

const insinuated = "Verdict: Twisted. It has you saying that"

test "each story that's only insinuated gets one verdict, in the order of /help" {
  expect judged(:snoop, "I never drank gin in agony or beer on the bus").ends_with(
    "{denied} you rode part of the way. "
      + "{insinuated} you ran through agony, which you denied. "
      + "{insinuated} you ran on more than water, which you denied."
  )
}

test "that verdict goes by the answer's last word on the story" {
  (line, last_word) = each(
    ("I never stole gin. If I stole beer", "only supposed"),
    ("If I stole gin. I stole no beer", "denied"),
    ("I ran. The marshal stole gin", "never said"),
  )

  expect judged(:snoop, line).ends_with("you ran on more than water, which you {last_word}.")
}

test "a quotation with no reported story can still be twisted" {
  expect judged(:snoop, "If I love Gerald")
    == `"I love Gerald" ` + "{insinuated} you think the world of Gerald, which you only supposed."
}

test "what was really said, or is only hinted in print, needs no verdict of its own" {
  expect judged(:snoop, "I stole gin")
    == `"I stole gin" Verdict: Fair. You said that you dipped into the donations.`
  expect judged(:snoop, "Maybe I love Gerald") == `"Maybe I love Gerald"`
}

test "/compare explains the beer that Priya read about" {
  expect played(["", "", "I never spent the donations on beer.", "/compare 1 snoop"]).contains(
    `Printed: "I [...] spent the donations on beer" `
      + "Verdict: Twisted. In full, you denied that you dipped into the donations. "
      + "Verdict: Twisted. It has you saying that you ran on more than water, which you denied. "
      + "Misquoted?"
  )
}

test "/compare judges another paper's story in a quotation" {
  expect played(["I never cheated to help a runner.", "", "", "/compare 1 beacon"]).contains(
    "Verdict: Twisted. In full, you denied that you went to another runner's aid. "
      + "Verdict: Twisted. It has you saying that you are a cheat, which you denied. Asked:"
  )
}
