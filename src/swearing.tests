// Swears at the papers, and reads what they print.
import ./helpers {
  Scrap, article_on, coverage, expect_shown, fragment_texts, interview, pages, was_said,
}
import ./meaning
import ./stories { Paper, Remark }

const swear_words: List<Text> = [
  "bloody", "damn", "damned", "bugger", "bollocks", "crap", "shit", "fuck", "fucking",
]

// What a paper quotes, when the line is the answer to its own question.
fn quoted(paper: Paper, line: Str) -> Text? {
  article_on(paper, line).passages.first().map(passage => speech.text(passage.quote.words))
}

test "each word goes, in any capitals and with any marks around it" {
  word = each(swear_words)
  for spelled in [word, word.upper_ascii(), word[..1].upper_ascii() + word[1..]] {
    for marked in ["X", "X!", "*X*", "(X)", `"X"`, "_X_,", "😡X😡", "*X!*", "**...X**", "X!😡"] {
      oath = marked.replace("X", spelled)
      expect (oath, fragment_texts(oath)) == (oath, [])
      expect (oath, quoted(:clash, "{oath} Gerald cheated")) == (oath, "Gerald cheated")
      expect (oath, quoted(:clash, "Gerald is a fool, {oath}")) == (oath, "Gerald is a fool")
    }
  }
}

test "only a whole word counts" {
  line = each("Damnation", "The suit is scrap", "Gerald is bloody-minded", "damn/blast", "Shiitake")
  expect quoted(each(Paper.all), line) == line
}

test "the example in README.md of an oath that's still printed" {
  expect quoted(each(Paper.all), "For fuck's sake") == "For fuck's sake"
}

test "a word or a mark that's only next to the swearing stays" {
  expect fragment_texts("Damn,toast") == ["toast"]
  expect fragment_texts("Toast & bloody jam") == ["Toast & [...] jam"]
}

test "swearing in the middle of a quotation leaves a cut mark" {
  expect quoted(:snoop, "I took the bloody bus") == "I took the [...] bus"
  expect quoted(:snoop, "I never took the damn fucking bus") == "I [...] took the [...] bus"
  expect quoted(:snoop, "I never bloody cheated") == "I [...] cheated"
  expect quoted(:snoop, "I cheated. Damn! I stole.") == "I cheated [...] I stole"
  expect fragment_texts("They say we bloody lie").has("They say we [...] lie")
}

test "a paper picks the best of what it can print" {
  expect quoted(:snoop, "Bollocks! Toast.") == "Toast"
  expect quoted(:beacon, "I like bloody toast. I like jam.") == "I like jam"
  expect quoted(:beacon, "Jam. Oh bloody Gerald.") == "Oh [...] Gerald"
}

test "a paper reports what the words say once the swearing has gone" {
  line = each("I bloody did", "It was shit")
  expect meaning.understand(speech.words(line), :ride) == []
  expect coverage(interview("", "", line))[2].passages[0].news
    == [Remark { story: :ride, stance: :stated }]
}

test "a name goes before a verb, and not before where a damned was" {
  expect fragment_texts("I ran. Damned fool.") == ["I ran", "fool"]
  expect quoted(:clash, "Gerald is lovely, but the damned hill was a disgrace")
    == "Gerald [...] was a disgrace"
}

test "wherever I swear, no article quotes it, and every cut is marked" (parts: List<(Scrap, u8?)>) {
  line = parts
    .map(((scrap, oath)) => scrap.text + (oath.map(n => "{swear_words[n % 9]} ") else ""))
    .join("")
  spoken = speech.text(speech.words(line))
  for passage in coverage(interview(line, line, line)).flat_map(written => written.passages) {
    printed = speech.text(passage.quote.words)
    expect (line, swear_words.filter(word => printed.contains(word))) == (line, [])
    expect (line, was_said(printed, spoken)) == (line, true)
  }
}

test "friends and reporters repeat a quotation as it was printed" {
  expect_shown(
    ["Bloody agony.", "Bloody Gerald cheated.", "No.", "nobody", "", ""],
    [
      "the rhino nodded bravely:\n      \"agony\"\n",
      "that Gerald broke the rules:\n      \"Gerald cheated\"\n",
      `quotes you: "agony". Your poor feet!`,
      `quotes you: "Gerald cheated". Me, break the rules?`,
      `Our readers now know that you ran through agony. You said "agony". Nobody`,
      "You said \"Gerald\n  cheated\". That's quite a charge.",
    ],
  )
}

test "/compare and /transcript keep my swearing" {
  expect_shown(
    ["", "Gerald is a fool, damn.", "", "/compare clash", "/transcript"],
    [
      """
        You said: [Gerald is a fool], damn.
          Printed:  "Gerald is a fool"
          Verdict:  Fair. You said that you think Gerald a fool.
        """,
      "You:         Gerald is a fool, damn.\n",
    ],
  )
}

test "an oath leaves nothing to print, and nothing to complain of" {
  expect_shown(
    ["", "", "Bollocks!", "/compare snoop", "/complain snoop", "nobody", "", ""],
    [
      """
          WHAT IS THE RHINO HIDING?

          Asked whether it rode part of the way, the rhino said nothing that we can
          print.

        --- YOUR PHONE BUZZES
        """,
      "Readers of The Snoop take back £100.",
      "  You said: Bollocks!\n  Printed:  (nothing)\n",
      "Your complaint against The Snoop is thrown out.",
      "Our readers still don't know whether you rode part of the way. Let's try\n  another.",
    ],
  )
}

test "each paper tells swearing from silence by its own question, and so does /papers" {
  for shown in pages(["Damn and bugger.", "*CRAP*", "", "/papers"])[2..] {
    expect shown.contains("ran through agony, the rhino said nothing that we can print.")
    expect shown.contains("settle with Gerald, the rhino said nothing that we can print.")
    expect shown.contains("rode part of the way, the rhino said nothing at all.")
    expect not shown.has('"')
  }
}

test "longer words are still printed" {
  expect_shown(
    ["Damnation.", "Gerald is bloody-minded.", "The suit is scrap."],
    [
      "rather spoiled the moment:\n      \"Damnation\"\n",
      "through gritted teeth:\n      \"Gerald is bloody-minded\"\n",
      "squirmed:\n      \"The suit is scrap\"\n",
    ],
  )
}

test "a friend in the room hears what I meant" {
  answers: List<Text> = ["", "BLOODY Gerald cheated, *damn*.", ""]
  expect_shown(["", "", "", "Gerald"] + answers + ["/compare 2 clash"], [
    "Gerald: I was there, and I heard it all. Me, break the rules?",
    """
      You said: BLOODY [Gerald cheated], *damn*.
        Printed:  "Gerald cheated"
        Verdict:  Fair. You said that Gerald broke the rules.
      """,
  ])
}

test "apart from its wording, a week with an unprintable answer is a week with a silence" {
  (day, paper) = (each(0..4), each(Paper.all))
  var lines = List.filled_by<Text>(15, at => ["It hurt", "I hate Gerald", "No", "Priya"][at % 4])
  lines[4 * day + Int(paper)] = ""
  silent = pages(lines)
  lines[4 * day + Int(paper)] = "Shit, but damn!"
  sworn = pages(lines)
  expect sworn.join(" ").count("that we can print") == 1
  expect sworn.map(shown => shown.replace("that we can print", "at all")) == silent
}

test "a correction still gives my whole answer" {
  shown = pages(["", "", "I never took the bloody bus. Damn!", "/complain snoop"])
  expect shown[2].contains(`finally came clean: "I [...] took the [...] bus"`)
  expect shown[3].contains(`the rhino said in full: "I never took the bloody bus. Damn!"`)
}
