// The owner's examples of complaints, with the wording and layout that were asked for.
import ./helpers { expect_page }

test "two misquotes are corrected, and Ivy starts afresh" {
  var lines: List<Text> = [
    "My legs were in agony but I never gave up.",
    "No.",
    "No, I never took the bus. I ran every step!",
    "/complain snoop",
  ]
  expect_page(lines, """
    === MONDAY: THE PRESS COUNCIL ==============================================

    Your complaint against The Snoop is upheld.

    --- THE SNOOP: A CORRECTION ------------------------------------------------
      This appears on page 31, under the crossword.

      Asked whether it ran through agony, the rhino said in full:
          "My legs were in agony but I never gave up."

      Asked whether it rode part of the way, the rhino said in full:
          "No, I never took the bus. I ran every step!"

      We withdraw the claim that it rode part of the way.
      We withdraw the claim that it gave up along the way.

    --- YOUR PHONE BUZZES ------------------------------------------------------

      Priya:  I've read the correction. So it isn't true that you rode part of
              the way. I believe you. So it isn't true that you gave up along
              the way. I believe you.

    --- THE APPEAL: £2,900 OF £5,000 -------------------------------------------
      Readers of The Snoop give £400.
    """)

  lines += ["/complain clash", "nobody", "Yes.", "No."]
  expect_page(lines, """
    Ivy Grubb, The Snoop:
      We have had to print a correction, so let's start afresh. Your collecting
      bucket came back rather light. Did you take the money?
    """)
}

test "a complaint is refused three ways, and then thrown out" {
  var lines: List<Text> = ["/complain snoop"]
  expect_page(lines, "You can make one complaint each morning, before the interview.")

  lines += ["It hurt.", "Yes.", "I never took the bus.", "complain"]
  expect_page(lines, "Name one of this morning's papers, as in /complain snoop.")

  lines += ["/complain 2 snoop"]
  expect_page(lines, "Name one of this morning's papers, as in /complain snoop.")

  lines += ["/complain snoop clash"]
  expect_page(lines, "Name one of this morning's papers, as in /complain snoop.")

  lines += ["/complain times"]
  expect_page(lines, "I don't know what times means. Try /help.")

  lines += ["/complain 1 beacon"]
  expect_page(lines, """
    === MONDAY: THE PRESS COUNCIL ==============================================

    Your complaint against The Beacon is thrown out.
    """)

  lines += ["/complain snoop"]
  expect_page(lines, "You can make one complaint each morning, before the interview.")

  lines += ["/help", "Gran", "Yes.", "/complain snoop"]
  expect_page(lines, "You can make one complaint each morning, before the interview.")
}

test "correcting The Beacon loses money, and tells Gran about the bus" {
  var lines: List<Text> = ["I am no hero. I took the bus.", "", "", "/complain beacon"]
  expect_page(lines, """
    === MONDAY: THE PRESS COUNCIL ==============================================

    Your complaint against The Beacon is upheld.

    --- THE BEACON: A CORRECTION -----------------------------------------------
      This appears on page 31, under the crossword.

      Asked whether it ran through agony, the rhino said in full:
          "I am no hero. I took the bus."

      We withdraw the claim that it is a hero.

    --- YOUR PHONE BUZZES ------------------------------------------------------

      Gran:   I've read the correction. So it isn't true that you are a hero. I
              believe you. So you rode part of the way. I didn't bring you up
              for that.

    --- THE APPEAL: £2,650 OF £5,000 -------------------------------------------
      Readers of The Beacon take back £150.
    """)

  lines += ["nobody"]
  expect_page(lines, """
    Hope Lovell, The Beacon:
      We have had to print a correction, so let's start afresh. What drives you?
      Was it all for the rhinos?
    """)
}

test "a story that I really told isn't withdrawn" {
  var lines: List<Text> = ["I took the bus.", "", "I never took the bus.", "/complain snoop"]
  expect_page(lines, """
    === MONDAY: THE PRESS COUNCIL ==============================================

    Your complaint against The Snoop is upheld.

    --- THE SNOOP: A CORRECTION ------------------------------------------------
      This appears on page 31, under the crossword.

      Asked whether it rode part of the way, the rhino said in full:
          "I never took the bus."

    --- YOUR PHONE BUZZES ------------------------------------------------------

      Priya:  I've read the correction. It changes nothing.

    --- THE APPEAL: £2,500 OF £5,000 -------------------------------------------
      Readers of The Snoop turn the page.
    """)

  lines += ["nobody", "", ""]
  expect_page(lines, """
    Ivy Grubb, The Snoop:
      Our readers now know that you rode part of the way. You said "I took the
      bus". That suit has no pockets. Did the fare come out of the donations?
    """)
}

test "an insinuated story is withdrawn, but brings no money back" {
  lines: List<Text> = ["", "", "I never spent the donations on beer.", "/complain snoop"]
  expect_page(lines, """
    === MONDAY: THE PRESS COUNCIL ==============================================

    Your complaint against The Snoop is upheld.

    --- THE SNOOP: A CORRECTION ------------------------------------------------
      This appears on page 31, under the crossword.

      Asked whether it rode part of the way, the rhino said in full:
          "I never spent the donations on beer."

      We withdraw the claim that it dipped into the donations.
      We withdraw the claim that it ran on more than water.

    --- YOUR PHONE BUZZES ------------------------------------------------------

      Priya:  I've read the correction. So it isn't true that you dipped into
              the donations. I believe you. So it isn't true that you ran on
              more than water. I believe you.

    --- THE APPEAL: £2,750 OF £5,000 -------------------------------------------
      Readers of The Snoop give £250.
    """)
}

test "an older belief and older news outlast a correction" {
  var lines: List<Text> = [
    "",
    "",
    "I never took the bus.",
    "nobody",
    "",
    "",
    "I never took the bus, and I never stole the money.",
    "/complain 1 snoop",
    "/complain 2 snoop",
  ]
  expect_page(lines, """
    === TUESDAY: THE PRESS COUNCIL =============================================

    Your complaint against The Snoop is upheld.

    --- THE SNOOP: A CORRECTION ------------------------------------------------
      This appears on page 31, under the crossword.

      Asked whether it dipped into the donations, the rhino said in full:
          "I never took the bus, and I never stole the money."

      We withdraw the claim that it rode part of the way.
      We withdraw the claim that it dipped into the donations.

    --- YOUR PHONE BUZZES ------------------------------------------------------

      Priya:  I've read the correction. So it isn't true that you dipped into
              the donations. I believe you.

    --- THE APPEAL: £2,250 OF £5,000 -------------------------------------------
      Readers of The Snoop give £250.
    """)

  lines += ["Priya", "", ""]
  expect_page(lines, """
    Ivy Grubb, The Snoop:
      We have had to print a correction, so let's start afresh. The course
      passes eleven pubs. Did you stop for a beer?
    """)

  lines += ["I never stole the money and I never had a beer.", "/complain snoop"]
  expect_page(lines, """
    === WEDNESDAY: THE PRESS COUNCIL ===========================================

    Your complaint against The Snoop is upheld.

    --- THE SNOOP: A CORRECTION ------------------------------------------------
      This appears on page 31, under the crossword.

      Asked whether it ran on more than water, the rhino said in full:
          "I never stole the money and I never had a beer."

      We withdraw the claim that it dipped into the donations.
      We withdraw the claim that it ran on more than water.

    --- YOUR PHONE BUZZES ------------------------------------------------------

      Priya:  I've read the correction. It changes nothing.

    --- THE APPEAL: £2,100 OF £5,000 -------------------------------------------
      Readers of The Snoop give £150.
    """)
}

test "Rex follows up a headline that wasn't corrected" {
  var lines: List<Text> = [
    "Gerald cheated.",
    "I never said that Gerald is a fool.",
    "",
    "/complain clash",
  ]
  expect_page(lines, """
    === MONDAY: THE PRESS COUNCIL ==============================================

    Your complaint against The Daily Clash is upheld.

    --- THE DAILY CLASH: A CORRECTION ------------------------------------------
      This appears on page 31, under the crossword.

      Asked whether it has a score to settle with Gerald, the rhino said in
      full:
          "I never said that Gerald is a fool."

      We withdraw the claim that it thinks Gerald a fool.

    --- YOUR PHONE BUZZES ------------------------------------------------------

      Gerald: I've read the correction. So it isn't true that you think me a
              fool. I believe you.

    --- THE APPEAL: £3,250 OF £5,000 -------------------------------------------
      Readers of The Daily Clash take back £100.
    """)

  lines += ["nobody", ""]
  expect_page(lines, """
    Rex Barker, The Daily Clash:
      Our readers now know that Gerald broke the rules. You said "Gerald
      cheated". That's quite a charge. Do you hate him for it?
    """)
}

test "Thursday's complaint brings the ending up to date" {
  var lines: List<Text> = [
    "I did it for the rhinos. My legs were in agony.",
    "Yes.",
    "No.",
    "nobody",
    "I helped a boy. I will run again.",
    "I don't hate Gerald.",
    "No.",
    "/complain clash",
  ]
  expect_page(lines, """
    === TUESDAY: THE PRESS COUNCIL =============================================

    Your complaint against The Daily Clash is upheld.

    --- THE DAILY CLASH: A CORRECTION ------------------------------------------
      This appears on page 31, under the crossword.

      Asked whether it thinks Gerald a fool, the rhino said in full:
          "I don't hate Gerald."

      We withdraw the claim that it cannot stand Gerald.

    --- YOUR PHONE BUZZES ------------------------------------------------------

      Gerald: I've read the correction. So it isn't true that you cannot stand
              me. I believe you.

    --- THE APPEAL: £4,750 OF £5,000 -------------------------------------------
      Readers of The Daily Clash take back £100.
    """)

  lines += ["nobody", "I thank the crowd. Gerald is lovely."]
  expect_page(lines, """
    Rex Barker, The Daily Clash:
      We have had to print a correction, so let's start afresh. There is yellow
      fur on your horn. Did you and Gerald come to blows?
    """)

  lines += ["No.", "No.", "nobody", "Yes.", "No.", "I never took the bus.", "/complain snoop"]
  expect_page(lines, """
    === THURSDAY: THE PRESS COUNCIL ============================================

    Your complaint against The Snoop is upheld.

    --- THE SNOOP: A CORRECTION ------------------------------------------------
      This appears on page 31, under the crossword.

      Asked whether it dipped into the donations, the rhino said in full:
          "I never took the bus."

      We withdraw the claim that it rode part of the way.

    --- YOUR PHONE BUZZES ------------------------------------------------------

      Priya:  I've read the correction. So it isn't true that you rode part of
              the way. I believe you.

    --- THE APPEAL: £5,450 OF £5,000 -------------------------------------------
      Readers of The Snoop give £250.

    === THE ZIP COMES FREE =====================================================

    The appeal closes at £5,450. The rhinos get their new mud wallow, and never
    read a word about it.

    Gran has started a scrapbook, and stops strangers to show it to them.

    Gerald has moved your check-up to half past six in the morning.

    Priya sends the standard letter of thanks.

    Quotations printed: 12. Twisted: 2. Corrected: 2. Made up: not one word.
    """)
}
