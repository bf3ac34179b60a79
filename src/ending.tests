import ./helpers { flattened, interview }

test "the ending counts the money, the twists and the false beliefs" {
  var record = Week(), page = Page()
  record.go_to_press(interview("I never gave up", "I don't hate Gerald", ""))
  beliefs = Map.of_pairs([(Friend.gerald, copy [Story.grudge][..])])
  print(edit page, record, beliefs)
  expect flattened(page).cut_text("= The ").1
    == "appeal closes at £3,200, which is £1,800 short. "
      + "The rhinos get a large puddle. "
      + "Gerald has moved your check-up to half past six in the morning. "
      + "You never said that you cannot stand Gerald, but Gerald believes it. "
      + "Quotations printed: 3. Twisted: 2. Made up: not one word."
}

expect outcome(5000).contains("new mud wallow")
expect outcome(2999).contains("less than you had")
