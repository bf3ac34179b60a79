import ./helpers { coverage, interview }

fn snoop_after(answer: Str) -> Article { coverage(interview("", "", answer))[2] }

test "the first questions need no coverage" {
  expect Paper.all.map(paper => next(paper, []).asked) == [:courage, :challenge, :ride]
}

test "a reporter follows up what was printed, and not what was meant" {
  question = next(:snoop, [snoop_after("I did not take the bus")])
  expect question.asked == :theft
  expect question.text()
    == "Our readers now know that you rode part of the way. "
      + `You said "I did [...] take the bus". `
      + "That suit has no pockets. Did the fare come out of the donations?"
}

test "a denial is pressed once, and then dropped" {
  denial = snoop_after("No")
  expect next(:snoop, [denial]).asked == :ride
  expect next(:snoop, [denial]).text().contains(`deny that you rode part of the way. You said "No"`)
  expect next(:snoop, [denial, denial]).asked == :theft
}

test "a reporter who got nothing says so, and tries another story" {
  question = next(:snoop, [snoop_after("")])
  expect question.asked == :theft
  expect question.text().starts_with("Our readers still don't know whether you rode")
}

test "nobody asks about what the paper has already printed" {
  expect next(:snoop, [snoop_after("I took the bus and I stole")]).asked == :doping
}

test "a follow-up stays on the paper's angle, and has no quotation marks of its own" {
  story = each(Story.all)
  expect follow_up(story).asked.paper == story.paper
  expect not (plain_question(story) + follow_up(story).wording + to_your_face(story)).has('"')
}
