// Where the scissors end a clause, as the fragments and the quotations show it.
import ./helpers { fragment_texts, heard, played }

const first_clauses: List<Text> = [
  "It hurt so much",
  "I am glad",
  "I never ran so fast",
  "I took the bus home",
  "I nearly quit",
]

const second_clauses: List<Text> = [
  "I cried",
  "he never cheated",
  "everyone stared",
  "Gerald was rude",
  "the hill is awful",
  "you say I stole",
]

test "a that or an even before a clause is left out as an and is, and changes no meaning" {
  (first, second) = (each(first_clauses), each(second_clauses))
  for (joint, plain) in [
    ("that", "and"),
    ("even though", "though"),
    ("even if", "if"),
    ("even when", "when"),
  ] {
    (line, bare) = ("{first} {joint} {second}", "{first} {plain} {second}")
    expect (line, fragment_texts(line)) == (line, fragment_texts(bare))
    expect (line, heard(line)) == (line, heard(bare))
  }
}

test "nor is either quoted on its own" {
  expect fragment_texts("{each("Even if", "Even though", "That")} I cried") == ["I cried"]
}

test "a that or an even with no clause straight after it is kept" {
  (line, kept) = each(
    ("I did that. I ran", "I did that"),
    ("I did that, I ran", "I did that"),
    ("I did that and I ran", "I did that"),
    ("I did that nor did I run", "I did that"),
    ("We are even, though I lost", "We are even"),
    ("We are even though. I lost", "We are even"),
    ("I ran even when tired", "I ran even when tired"),
  )

  expect fragment_texts(line)[0] == kept
}

test "a quotation doesn't end on a that or an even" {
  (line, printed) = each(
    ("It hurt so much that I cried.", "It hurt so much"),
    ("I kept going even though my legs hurt.", "I kept going [...] my legs hurt"),
  )

  expect played([line, "", "", "/compare beacon"])
    .contains("Printed: \"{printed}\" Verdict: Fair. You said that you ran through agony.")
}

test "the scissors take a short form as one word" {
  expect fragment_texts("I ran. That's not fair")
    == ["I ran", "That's not fair", "That's [...] fair"]
  expect fragment_texts("Gerald won, youre slow") == ["Gerald won, youre slow"]
}
