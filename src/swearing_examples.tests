// The owner's examples of swearing, and what it does to the rest of a game.
import ./helpers { expect_shown, pages }
import ./stories { Paper }

test "friends and reporters repeat a quotation as it was printed" {
  expect_shown(
    ["Bloody agony.", "Bloody Gerald cheated.", "No.", "nobody", "", ""],
    [
      "the rhino nodded bravely:\n      \"agony\"\n",
      "that Gerald broke the rules:\n      \"Gerald cheated\"\n",
      `quotes you: "agony". Your poor feet!`,
      `quotes you: "Gerald cheated". Me, break the rules?`,
      `Our readers now know that you ran through agony. You said "agony". Nobody`,
      "You said \"Gerald\n  cheated\". That's quite a charge.",
    ],
  )
}

test "/compare and /transcript keep my swearing" {
  expect_shown(
    ["", "Gerald is a fool, damn.", "", "/compare clash", "/transcript"],
    [
      """
        You said: [Gerald is a fool], damn.
          Printed:  "Gerald is a fool"
          Verdict:  Fair. You said that you think Gerald a fool.
        """,
      "You:         Gerald is a fool, damn.\n",
    ],
  )
}

test "an oath leaves nothing to print, and nothing to complain of" {
  expect_shown(
    ["", "", "Bollocks!", "/compare snoop", "/complain snoop", "nobody", "", ""],
    [
      """
          WHAT IS THE RHINO HIDING?

          Asked whether it rode part of the way, the rhino said nothing that we can
          print.

        --- YOUR PHONE BUZZES
        """,
      "Readers of The Snoop take back £100.",
      "  You said: Bollocks!\n  Printed:  (nothing)\n",
      "Your complaint against The Snoop is thrown out.",
      "Our readers still don't know whether you rode part of the way. Let's try\n  another.",
    ],
  )
}

test "each paper tells swearing from silence by its own question, and so does /papers" {
  for shown in pages(["Damn and bugger.", "*CRAP*", "", "/papers"])[2..] {
    expect shown.contains("ran through agony, the rhino said nothing that we can print.")
    expect shown.contains("settle with Gerald, the rhino said nothing that we can print.")
    expect shown.contains("rode part of the way, the rhino said nothing at all.")
    expect not shown.has('"')
  }
}

test "longer words are still printed" {
  expect_shown(
    ["Damnation.", "Gerald is bloody-minded.", "The suit is scrap."],
    [
      "rather spoiled the moment:\n      \"Damnation\"\n",
      "through gritted teeth:\n      \"Gerald is bloody-minded\"\n",
      "squirmed:\n      \"The suit is scrap\"\n",
    ],
  )
}

test "a friend in the room hears what I meant" {
  answers: List<Text> = ["", "BLOODY Gerald cheated, *damn*.", ""]
  expect_shown(["", "", "", "Gerald"] + answers + ["/compare 2 clash"], [
    "Gerald: I was there, and I heard it all. Me, break the rules?",
    """
      You said: BLOODY [Gerald cheated], *damn*.
        Printed:  "Gerald cheated"
        Verdict:  Fair. You said that Gerald broke the rules.
      """,
  ])
}

test "apart from its wording, a week with an unprintable answer is a week with a silence" {
  (day, paper) = (each(0..4), each(Paper.all))
  var lines = List.filled_by<Text>(15, at => ["It hurt", "I hate Gerald", "No", "Priya"][at % 4])
  lines[4 * day + Int(paper)] = ""
  silent = pages(lines)
  lines[4 * day + Int(paper)] = "Shit, but damn!"
  sworn = pages(lines)
  expect sworn.join(" ").count("that we can print") == 1
  expect sworn.map(shown => shown.replace("that we can print", "at all")) == silent
}

test "a correction still gives my whole answer" {
  shown = pages(["", "", "I never took the bloody bus. Damn!", "/complain snoop"])
  expect shown[2].contains(`finally came clean: "I [...] took the [...] bus"`)
  expect shown[3].contains(`the rhino said in full: "I never took the bloody bus. Damn!"`)
}
