import ./helpers { coverage, flattened, interview }

fn snoop_compared(first: Str, third: Str) -> Text {
  exchanges = interview(first, "", third)
  var page = Page()
  print_comparison(edit page, coverage(exchanges)[2], exchanges)
  flattened(page).cut_last_text("--- ").1 else ""
}

test "a comparison shows every answer, and what was kept of it" {
  expect snoop_compared("It hurt.", "I did not take the bus.")
    == "ONE RHINO TO THE FINISH, PLEASE "
      + "Asked: Well? You said: It hurt. Printed: (nothing) "
      + "Asked: Well? You said: (silence) Printed: (nothing) "
      + `Asked: Well? You said: [I did] not [take the bus]. Printed: "I did [...] take the bus" `
      + "Verdict: Twisted. In full, you denied that you rode part of the way."
}

test "the verdict says what the whole answer did" {
  expect snoop_compared("", "I cheated").ends_with("Fair. You said that you are a cheat.")
  expect snoop_compared("", "If I cheated").ends_with("you only supposed that you are a cheat.")
  expect snoop_compared("", "I ran. Gran cheated").ends_with("you never said that you are a cheat.")
}
