import ./helpers { expect_page, flattened, game_after, reply_to }

const reminder = "Misquoted? You can complain about one paper, as in /complain snoop."
const none_in_hand = "You can make one complaint each morning, before the interview."
const name_one = "Name one of this morning's papers, as in /complain snoop."

// The Beacon and The Daily Clash are fair to these answers, and The Snoop twists the last.
const sunday: List<Text> = ["It hurt.", "Yes.", "I never took the bus."]

// The lines that lead up to the papers about that interview, which counts from 1.
fn up_to_morning(number: Size) -> List<Text> { List.filled<Text>(4 * (number - 1), "") + sunday }

fn expect_refusal(lines: [Text], line: Str, refusal: Str) {
  before = game_after(lines)
  var game = copy before
  expect flattened(game.respond(line)).starts_with(refusal)
  expect game == before
}

test "there's no complaint before the first papers, or once an interview has begun" {
  so_far = each(0, 1, 2, 4, 5, 6)
  lines = (sunday + ["nobody", "Yes.", "Yes."])[..so_far]
  expect_refusal(
    lines,
    each("/complain snoop", "complain", "/complain 3 snoop clash"),
    none_in_hand,
  )
  expect not reply_to(lines + ["/help"]).contains("Misquoted?")
}

test "a complaint has to name one of this morning's papers" {
  line = each(
    "complain",
    "/complain 2",
    "/complain snoop clash",
    "/complain snoop clash snoop",
    "/complain 1 snoop",
    "/complain 3 snoop",
    "/complain 1 2 snoop",
    "/complain 2 1 snoop",
  )

  expect_refusal(up_to_morning(2), line, "{name_one} {reminder} Who will you bring")
}

test "an unknown word is refused before anything else" {
  word = each("times", "5", "0")
  expect_refusal(sunday[..each(0, 3)], "/complain {word}", "I don't know what {word} means.")
}

test "a paper or the latest interview can be named twice" {
  line = each("/complain snoop snoop", "/COMPLAIN 2 Snoop 2", "/complain snoop 2")
  expect reply_to(up_to_morning(2) + [line]).contains("TUESDAY: THE PRESS COUNCIL")
}

test "each morning brings one complaint, whether it's upheld or thrown out" {
  morning = up_to_morning(each(1..5))
  expect reply_to(morning).contains(reminder)
  expect reply_to(morning + ["/papers", "the mayor"]).contains(reminder)

  complained = morning + ["/complain {each(Paper.all).name}"]
  expect not reply_to(complained).contains("Misquoted?")
  expect_refusal(complained, "/complain snoop", none_in_hand)
}

test "a complaint isn't carried over, and the next morning brings another" {
  tuesday = sunday + [each("/complain snoop", "/help"), "nobody"] + sunday + ["/complain snoop"]
  expect reply_to(tuesday).contains("Your complaint against The Snoop is upheld.")
  expect_refusal(tuesday, "/complain clash", none_in_hand)
}

test "quitting with a complaint in hand prints nothing" {
  expect reply_to(up_to_morning(each(1, 4)) + ["/quit"]) == ""
}

test "a complaint that's thrown out changes nothing that comes after it" {
  expect reply_to(sunday + ["/complain 1 beacon"])
    .contains("= Your complaint against The Beacon is thrown out. Who will you bring")

  var complained = game_after(sunday + ["/complain beacon"]), quiet = game_after(sunday)
  for line in ["Gran"] + up_to_morning(3) + ["/papers 1", "/compare 1"] {
    expect complained.respond(line).lines == quiet.respond(line).lines
  }
}

test "the help lists the command" {
  expect game_after([])
    .respond("/help").lines
    .has("  /complain     ask the Press Council for a correction")
}

test "/papers shows a correction after its own article, and the rest of the archive is unchanged" {
  before: List<Text> = ["I am no hero. I took the bus.", "", ""]
  tuesday = ["nobody"] + sunday
  var game = game_after(before + ["/complain beacon"] + tuesday)
  var quiet = game_after(before + tuesday)
  correction = "--- THE BEACON: A CORRECTION {"-".repeat(47)} "
    + "This appears on page 31, under the crossword. "
    + "Asked whether it ran through agony, the rhino said in full: "
    + `"I am no hero. I took the bus." We withdraw the claim that it is a hero. `
  expect flattened(game.respond("/papers 1"))
    == flattened(quiet.respond("/papers 1")).replace("--- THE DAILY", "{correction}--- THE DAILY")
  expect flattened(game.respond("/papers 1 beacon")).contains(correction)

  for line in ["/papers 1 snoop", "/papers 2 snoop", "/compare 1", "/transcript 1"] {
    expect game.respond(line).lines == quiet.respond(line).lines
  }

  expect not flattened(game.respond("/papers 2")).contains("CORRECTION")
}

// All that's said on the phone in reply to the last of these lines.
fn phone_after(lines: [Text]) -> Text {
  rest = reply_to(lines).cut_text("YOUR PHONE BUZZES ").1 else panic("nobody rang")
  rest.trim_chars("-").cut_text(" --- ").0.cut_text(" Who will you bring").0.trim()
}

test "the paper's reader gives up what's withdrawn, and nobody else does" {
  lines: List<Text> = ["I never cheated to help a runner.", "", "", "/complain beacon"]
  expect phone_after(lines)
    == "Gran: I've read the correction. "
      + "So it isn't true that you went to another runner's aid. I believe you. "
      + "So it isn't true that you are a cheat. I believe you."
  expect game_after(lines).beliefs.values() == [[], [], [:rescue, :fraud]]
}

test "a complaint backfires with what a reprinted answer states, but not with the other answers" {
  expect phone_after(["I am no hero. I took the bus.", "I stole.", "", "/complain beacon"])
    == "Gran: I've read the correction. So it isn't true that you are a hero. I believe you. "
      + "So you rode part of the way. I didn't bring you up for that."
}

test "a short reply in a reprinted answer is read with its question" {
  expect phone_after(["", "", "Yes. I am no hero.", "/complain beacon"])
    .ends_with("So you rode part of the way. I didn't bring you up for that.")
}

test "a friend keeps what they believed before that morning, unless it was corrected then" {
  again = ["nobody"] + sunday + ["/complain snoop"]
  expect phone_after(sunday + again) == "Priya: I've read the correction. It changes nothing."
  expect game_after(sunday + again).beliefs.get(:priya) == [:ride]
  expect phone_after(sunday + ["/complain snoop"] + again)
    .ends_with("So it isn't true that you rode part of the way. I believe you.")
}

test "a correction doesn't bring back what a guest gave up in person" {
  lines = sunday + ["Priya"] + sunday + ["/complain snoop"]
  expect phone_after(lines) == "Priya: I've read the correction. It changes nothing."
  expect game_after(lines).beliefs.get(:priya) is some(believed) and not believed.has(:ride)
}

test "a friend has no words for a story that they don't care about" {
  lines: List<Text> = ["It hurt. I never gave up.", "I gave up.", "", "/complain snoop"]
  expect phone_after(lines) == "Priya: I've read the correction. It changes nothing."
  expect game_after(lines).beliefs.get(:priya) == [:courage, :quitting]
}

// The appeal's total and what moved it, in reply to the last of these lines.
fn appeal_after(lines: [Text]) -> Text {
  rest = reply_to(lines).cut_text("THE APPEAL: ").1 else panic("no appeal")
  rest.cut('.').0.words().filter(word => not word.starts_with("--")).join(" ")
}

test "a correction undoes half of what its withdrawn stories moved, for better or worse" {
  expect appeal_after(["I never gave up.", "", "I never took the bus.", "/complain snoop"])
    == "£2,900 OF £5,000 Readers of The Snoop give £400"
  expect appeal_after(["I am no hero. I took the bus.", "", "", "/complain beacon"])
    == "£2,650 OF £5,000 Readers of The Beacon take back £150"
  expect appeal_after([
    "Gerald cheated.",
    "I never said that Gerald is a fool.",
    "",
    "/complain clash",
  ]) == "£3,250 OF £5,000 Readers of The Daily Clash take back £100"
}

test "a story that stands, or was only insinuated, brings nothing back" {
  expect appeal_after(["I took the bus.", "", "I never took the bus.", "/complain snoop"])
    == "£2,500 OF £5,000 Readers of The Snoop turn the page"
  expect appeal_after(["", "", "I never spent the donations on beer.", "/complain snoop"])
    == "£2,750 OF £5,000 Readers of The Snoop give £250"
}

test "The Snoop's readers never see that The Beacon has withdrawn a scandal" {
  expect appeal_after(["I never cheated to help a runner.", "", "", "/complain beacon"])
    == "£2,850 OF £5,000 Readers of The Beacon take back £250"
}

test "a withdrawn story is still old news, which costs little and brings nothing back" {
  tuesday = sunday + ["/complain snoop", "nobody", "", "", "I never took the bus."]
  expect reply_to(tuesday).contains("MID-RACE RIDE: THE RHINO SAYS IT AGAIN")
  expect reply_to(tuesday).contains("Readers of The Snoop take back £150.")
  expect appeal_after(tuesday + ["/complain snoop"])
    == "£3,050 OF £5,000 Readers of The Snoop turn the page"
}

const afresh = "We have had to print a correction, so let's start afresh."

// What each reporter will ask next, after these lines.
fn questions_after(lines: [Text]) -> List<Text> {
  game = game_after(lines)
  Paper.all.map(paper => game.week.question(paper).text())
}

test "a reporter whose headline was corrected starts afresh, and the others carry on" {
  lines: List<Text> = ["I am no hero.", "I don't hate Gerald.", "I never took the bus."]
  (paper, wording) = each(
    (Paper.beacon, "What drives you? Was it all for the rhinos?"),
    (Paper.clash, "Be honest. Is Gerald a bit ridiculous?"),
    (Paper.snoop, "Your collecting bucket came back rather light. Did you take the money?"),
  )

  var expected = questions_after(lines)
  expected[Int(paper)] = "{afresh} {wording}"
  expect questions_after(lines + ["/complain {paper.name}"]) == expected
}

test "a reporter follows up a headline whose own quotation stands" {
  (first, second, paper) = each(
    ("Gerald cheated.", "I never said that Gerald is a fool.", "clash"),
    ("I took the bus.", "I never took the bus.", "snoop"),
    // The paper quotes the same words, from the same places, of both answers.
    ("I took the bus.", "I took the bus if you like.", "snoop"),
  )

  lines: List<Text> = [first, second, ""]
  expect reply_to(lines + ["/complain {paper}"]).contains("is upheld.")
  expect questions_after(lines + ["/complain {paper}"]) == questions_after(lines)
}

test "a reporter starts afresh if the headline's quotation was corrected, though its story stands" {
  expect questions_after(["I never took the bus.", "I took the bus.", "", "/complain snoop"])[2]
    .starts_with(afresh)
}

test "a reporter starts afresh for one day only, and doesn't ask about a withdrawn story" {
  lines: List<Text> = ["", "", "I never stole the money.", "/complain snoop"]
  expect questions_after(lines)[2]
    == "{afresh} The course passes eleven pubs. Did you stop for a beer?"
  expect questions_after(lines + ["nobody"] + sunday)[2].contains(`You said "I [...] took the bus"`)
}

test "the ending counts the corrected quotations, if there are any" {
  first_day: List<Text> = ["I never gave up.", "", "I never took the bus."]
  rest = List.filled<Text>(12, "")
  expect reply_to(first_day + ["/complain snoop"] + rest)
    .contains("Quotations printed: 3. Twisted: 2. Corrected: 2. Made up: not one word.")
  expect reply_to(first_day + ["/complain beacon"] + rest)
    .contains("Quotations printed: 3. Twisted: 2. Made up: not one word.")
}

test "only a complaint that's upheld on Thursday prints the ending again" {
  thursday = up_to_morning(4)
  expect reply_to(thursday).contains("The appeal closes at £2,750,")
  expect reply_to(thursday).contains("but Priya believes it.")

  again = reply_to(thursday + ["/complain snoop"])
  expect again.contains("The appeal closes at £3,000,") and not again.contains("Priya believes it.")
  expect again.contains("Corrected: 1. Made up: not one word. The archive is open")

  expect not reply_to(thursday + ["/complain beacon"]).contains("THE ZIP COMES FREE")
  expect not reply_to(up_to_morning(3) + ["/complain snoop"]).contains("THE ZIP COMES FREE")
}

// The rest are whole pages, with the wording and layout that the owner asked for.
test "two misquotes are corrected, and Ivy starts afresh" {
  var lines: List<Text> = [
    "My legs were in agony but I never gave up.",
    "No.",
    "No, I never took the bus. I ran every step!",
    "/complain snoop",
  ]
  expect_page(lines, """
    === MONDAY: THE PRESS COUNCIL ==============================================

    Your complaint against The Snoop is upheld.

    --- THE SNOOP: A CORRECTION ------------------------------------------------
      This appears on page 31, under the crossword.

      Asked whether it ran through agony, the rhino said in full:
          "My legs were in agony but I never gave up."

      Asked whether it rode part of the way, the rhino said in full:
          "No, I never took the bus. I ran every step!"

      We withdraw the claim that it rode part of the way.
      We withdraw the claim that it gave up along the way.

    --- YOUR PHONE BUZZES ------------------------------------------------------

      Priya:  I've read the correction. So it isn't true that you rode part of
              the way. I believe you. So it isn't true that you gave up along
              the way. I believe you.

    --- THE APPEAL: £2,900 OF £5,000 -------------------------------------------
      Readers of The Snoop give £400.
    """)

  lines += ["/complain clash", "nobody", "Yes.", "No."]
  expect_page(lines, """
    Ivy Grubb, The Snoop:
      We have had to print a correction, so let's start afresh. Your collecting
      bucket came back rather light. Did you take the money?
    """)
}

test "a complaint is refused three ways, and then thrown out" {
  var lines: List<Text> = ["/complain snoop"]
  expect_page(lines, "You can make one complaint each morning, before the interview.")

  lines += ["It hurt.", "Yes.", "I never took the bus.", "complain"]
  expect_page(lines, "Name one of this morning's papers, as in /complain snoop.")

  lines += ["/complain 2 snoop"]
  expect_page(lines, "Name one of this morning's papers, as in /complain snoop.")

  lines += ["/complain snoop clash"]
  expect_page(lines, "Name one of this morning's papers, as in /complain snoop.")

  lines += ["/complain times"]
  expect_page(lines, "I don't know what times means. Try /help.")

  lines += ["/complain 1 beacon"]
  expect_page(lines, """
    === MONDAY: THE PRESS COUNCIL ==============================================

    Your complaint against The Beacon is thrown out.
    """)

  lines += ["/complain snoop"]
  expect_page(lines, "You can make one complaint each morning, before the interview.")

  lines += ["/help", "Gran", "Yes.", "/complain snoop"]
  expect_page(lines, "You can make one complaint each morning, before the interview.")
}

test "correcting The Beacon loses money, and tells Gran about the bus" {
  var lines: List<Text> = ["I am no hero. I took the bus.", "", "", "/complain beacon"]
  expect_page(lines, """
    === MONDAY: THE PRESS COUNCIL ==============================================

    Your complaint against The Beacon is upheld.

    --- THE BEACON: A CORRECTION -----------------------------------------------
      This appears on page 31, under the crossword.

      Asked whether it ran through agony, the rhino said in full:
          "I am no hero. I took the bus."

      We withdraw the claim that it is a hero.

    --- YOUR PHONE BUZZES ------------------------------------------------------

      Gran:   I've read the correction. So it isn't true that you are a hero. I
              believe you. So you rode part of the way. I didn't bring you up
              for that.

    --- THE APPEAL: £2,650 OF £5,000 -------------------------------------------
      Readers of The Beacon take back £150.
    """)

  lines += ["nobody"]
  expect_page(lines, """
    Hope Lovell, The Beacon:
      We have had to print a correction, so let's start afresh. What drives you?
      Was it all for the rhinos?
    """)
}

test "a story that I really told isn't withdrawn" {
  var lines: List<Text> = ["I took the bus.", "", "I never took the bus.", "/complain snoop"]
  expect_page(lines, """
    === MONDAY: THE PRESS COUNCIL ==============================================

    Your complaint against The Snoop is upheld.

    --- THE SNOOP: A CORRECTION ------------------------------------------------
      This appears on page 31, under the crossword.

      Asked whether it rode part of the way, the rhino said in full:
          "I never took the bus."

    --- YOUR PHONE BUZZES ------------------------------------------------------

      Priya:  I've read the correction. It changes nothing.

    --- THE APPEAL: £2,500 OF £5,000 -------------------------------------------
      Readers of The Snoop turn the page.
    """)

  lines += ["nobody", "", ""]
  expect_page(lines, """
    Ivy Grubb, The Snoop:
      Our readers now know that you rode part of the way. You said "I took the
      bus". That suit has no pockets. Did the fare come out of the donations?
    """)
}

test "an insinuated story is withdrawn, but brings no money back" {
  lines: List<Text> = ["", "", "I never spent the donations on beer.", "/complain snoop"]
  expect_page(lines, """
    === MONDAY: THE PRESS COUNCIL ==============================================

    Your complaint against The Snoop is upheld.

    --- THE SNOOP: A CORRECTION ------------------------------------------------
      This appears on page 31, under the crossword.

      Asked whether it rode part of the way, the rhino said in full:
          "I never spent the donations on beer."

      We withdraw the claim that it dipped into the donations.
      We withdraw the claim that it ran on more than water.

    --- YOUR PHONE BUZZES ------------------------------------------------------

      Priya:  I've read the correction. So it isn't true that you dipped into
              the donations. I believe you. So it isn't true that you ran on
              more than water. I believe you.

    --- THE APPEAL: £2,750 OF £5,000 -------------------------------------------
      Readers of The Snoop give £250.
    """)
}

test "an older belief and older news outlast a correction" {
  var lines: List<Text> = [
    "",
    "",
    "I never took the bus.",
    "nobody",
    "",
    "",
    "I never took the bus, and I never stole the money.",
    "/complain 1 snoop",
    "/complain 2 snoop",
  ]
  expect_page(lines, """
    === TUESDAY: THE PRESS COUNCIL =============================================

    Your complaint against The Snoop is upheld.

    --- THE SNOOP: A CORRECTION ------------------------------------------------
      This appears on page 31, under the crossword.

      Asked whether it dipped into the donations, the rhino said in full:
          "I never took the bus, and I never stole the money."

      We withdraw the claim that it rode part of the way.
      We withdraw the claim that it dipped into the donations.

    --- YOUR PHONE BUZZES ------------------------------------------------------

      Priya:  I've read the correction. So it isn't true that you dipped into
              the donations. I believe you.

    --- THE APPEAL: £2,250 OF £5,000 -------------------------------------------
      Readers of The Snoop give £250.
    """)

  lines += ["Priya", "", ""]
  expect_page(lines, """
    Ivy Grubb, The Snoop:
      We have had to print a correction, so let's start afresh. The course
      passes eleven pubs. Did you stop for a beer?
    """)

  lines += ["I never stole the money and I never had a beer.", "/complain snoop"]
  expect_page(lines, """
    === WEDNESDAY: THE PRESS COUNCIL ===========================================

    Your complaint against The Snoop is upheld.

    --- THE SNOOP: A CORRECTION ------------------------------------------------
      This appears on page 31, under the crossword.

      Asked whether it ran on more than water, the rhino said in full:
          "I never stole the money and I never had a beer."

      We withdraw the claim that it dipped into the donations.
      We withdraw the claim that it ran on more than water.

    --- YOUR PHONE BUZZES ------------------------------------------------------

      Priya:  I've read the correction. It changes nothing.

    --- THE APPEAL: £2,100 OF £5,000 -------------------------------------------
      Readers of The Snoop give £150.
    """)
}

test "Rex follows up a headline that wasn't corrected" {
  var lines: List<Text> = [
    "Gerald cheated.",
    "I never said that Gerald is a fool.",
    "",
    "/complain clash",
  ]
  expect_page(lines, """
    === MONDAY: THE PRESS COUNCIL ==============================================

    Your complaint against The Daily Clash is upheld.

    --- THE DAILY CLASH: A CORRECTION ------------------------------------------
      This appears on page 31, under the crossword.

      Asked whether it has a score to settle with Gerald, the rhino said in
      full:
          "I never said that Gerald is a fool."

      We withdraw the claim that it thinks Gerald a fool.

    --- YOUR PHONE BUZZES ------------------------------------------------------

      Gerald: I've read the correction. So it isn't true that you think me a
              fool. I believe you.

    --- THE APPEAL: £3,250 OF £5,000 -------------------------------------------
      Readers of The Daily Clash take back £100.
    """)

  lines += ["nobody", ""]
  expect_page(lines, """
    Rex Barker, The Daily Clash:
      Our readers now know that Gerald broke the rules. You said "Gerald
      cheated". That's quite a charge. Do you hate him for it?
    """)
}

test "Thursday's complaint brings the ending up to date" {
  var lines: List<Text> = [
    "I did it for the rhinos. My legs were in agony.",
    "Yes.",
    "No.",
    "nobody",
    "I helped a boy. I will run again.",
    "I don't hate Gerald.",
    "No.",
    "/complain clash",
  ]
  expect_page(lines, """
    === TUESDAY: THE PRESS COUNCIL =============================================

    Your complaint against The Daily Clash is upheld.

    --- THE DAILY CLASH: A CORRECTION ------------------------------------------
      This appears on page 31, under the crossword.

      Asked whether it thinks Gerald a fool, the rhino said in full:
          "I don't hate Gerald."

      We withdraw the claim that it cannot stand Gerald.

    --- YOUR PHONE BUZZES ------------------------------------------------------

      Gerald: I've read the correction. So it isn't true that you cannot stand
              me. I believe you.

    --- THE APPEAL: £4,750 OF £5,000 -------------------------------------------
      Readers of The Daily Clash take back £100.
    """)

  lines += ["nobody", "I thank the crowd. Gerald is lovely."]
  expect_page(lines, """
    Rex Barker, The Daily Clash:
      We have had to print a correction, so let's start afresh. There is yellow
      fur on your horn. Did you and Gerald come to blows?
    """)

  lines += ["No.", "No.", "nobody", "Yes.", "No.", "I never took the bus.", "/complain snoop"]
  expect_page(lines, """
    === THURSDAY: THE PRESS COUNCIL ============================================

    Your complaint against The Snoop is upheld.

    --- THE SNOOP: A CORRECTION ------------------------------------------------
      This appears on page 31, under the crossword.

      Asked whether it dipped into the donations, the rhino said in full:
          "I never took the bus."

      We withdraw the claim that it rode part of the way.

    --- YOUR PHONE BUZZES ------------------------------------------------------

      Priya:  I've read the correction. So it isn't true that you rode part of
              the way. I believe you.

    --- THE APPEAL: £5,450 OF £5,000 -------------------------------------------
      Readers of The Snoop give £250.

    === THE ZIP COMES FREE =====================================================

    The appeal closes at £5,450. The rhinos get their new mud wallow, and never
    read a word about it.

    Gran has started a scrapbook, and stops strangers to show it to them.

    Gerald has moved your check-up to half past six in the morning.

    Priya sends the standard letter of thanks.

    Quotations printed: 12. Twisted: 2. Corrected: 2. Made up: not one word.
    """)
}
