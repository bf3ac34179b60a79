import ./helpers { coverage, interview }

fn ruling(paper: Paper, first: Str, second: Str, third: Str) -> Correction? {
  exchanges = interview(first, second, third)
  correction_of(coverage(exchanges)[Int(paper)], exchanges)
}

fn Correction.answers(self) -> List<Text> { @reprints.map(reprint => speech.text(reprint.answer)) }

test "a complaint about a fair article is thrown out, whatever the other papers did" {
  expect ruling(each(Paper.beacon, Paper.clash), "It hurt.", "Yes.", "I never took the bus.")
    is none
  expect ruling(each(Paper.all), "", "", "") is none
}

test "twisted answers are reprinted in their order, and stories withdrawn in the order of /help" {
  correction = try ruling(:snoop, "I never gave up.", "I had a beer.", "No, I never took the bus!")
  expect correction.answers() == ["I never gave up.", "No, I never took the bus!"]
  expect correction.reprints.map(reprint => reprint.asked) == [:courage, :ride]
  expect correction.withdrawn == [:ride, :quitting]
}

test "a story that another answer states isn't withdrawn, even if the paper didn't quote it" {
  first = each("I gave up.", "I gave up. I stole. I took the bus.")
  correction = try ruling(:snoop, first, "", "I never gave up.")
  expect correction.answers() == ["I never gave up."] and correction.withdrawn.is_empty()
}

test "a paper withdraws what it only insinuated, even another paper's story" {
  expect ruling(:beacon, "I never cheated to help a runner.", "", "")?.withdrawn
    == [:rescue, :fraud]
}

test "a complaint is upheld for an insinuation beside a fair report" {
  expect ruling(:snoop, "", "", "I cheated. If I cheated for a beer")?.withdrawn == [:doping]
}
