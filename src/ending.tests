import ./helpers { flattened, interview, pages, played }

test "the ending counts the money, the twists and the false beliefs" {
  var record = Week(), page = Page()
  record.go_to_press(interview("I never gave up", "I don't hate Gerald", ""))
  beliefs = Map.of_pairs([(Friend.gerald, copy [Story.grudge][..])])
  print(edit page, record, beliefs)
  expect flattened(page).cut_text("= The ").1
    == "appeal closes at £3,200, which is £1,800 short. "
      + "The rhinos get a large puddle. "
      + "Gerald has moved your check-up to half past six in the morning. "
      + "You never said that you cannot stand Gerald, but Gerald believes it. "
      + "Quotations printed: 3. Twisted: 2. Made up: not one word."
}

expect outcome(5000).contains("new mud wallow")
expect outcome(2999).contains("less than you had")

test "the target can be reached without losing a friend" {
  output = played([
    "It hurt, but I ran for the rhinos",
    "Gerald is my friend",
    "No",
    "gerald",
    "I carried a boy. Thanks to the crowd!",
    "No. I love Gerald",
    "No",
    "priya",
    "I am a hero and I will run again",
    "No",
    "No. I love rhinos",
    "nobody",
    "Yes",
    "No",
    "No",
  ])

  expect output.contains("new mud wallow")
  expect ["scrapbook", "zebra", "new calf"].all(keepsake => output.contains(keepsake))
}

test "a fair report doesn't hide a twisted quotation from the ending" {
  week: List<Text> = ["", "", "I cheated. If I cheated for a beer"] + List.filled(12, "")
  output = played(week + ["/compare 1 snoop"])
  expect output.contains(
    "You never said that you ran on more than water, but Priya believes it. "
      + "Quotations printed: 1. Twisted: 1."
  )

  expect output.contains(
    "Verdict: Fair. You said that you are a cheat. Verdict: Twisted. "
      + "It has you saying that you ran on more than water, which you only supposed."
  )
}

test "a week with a hint, a confession, a repeat and a denial, and no guests" {
  shown = pages([
    "I thank the crowd.",
    "",
    "Maybe.",
    "nobody",
    "",
    "",
    "Yes.",
    "no one",
    "",
    "",
    "I took the bus.",
    "none",
    "I hurt. I love rhinos.",
    "",
    "No.",
  ])

  expect shown[10].contains(`quotes you: "I took the bus". The trustees haven't forgotten the last`)
  expect shown[10].contains("THE APPEAL: £2,550 OF £5,000")
  expect shown[13].contains(`You said "I took the bus". Moving on. The course passes eleven pubs.`)
  expect shown[14].contains(
    `it ran through agony, adding that it did it all for the rhinos: "I hurt. I love rhinos"`
  )

  expect shown[14].contains(
    "The appeal closes at £3,200, which is £1,800 short. The rhinos get a large puddle. "
      + "Gran has started a scrapbook, and stops strangers to show it to them. "
      + "Gerald nods to you in the park. At his height it is hard to miss. "
      + "Priya would like the suit back, as soon as you can get out of it. "
      + "Quotations printed: 6. Twisted: 0. Made up: not one word."
  )
}
