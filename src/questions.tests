import ./helpers { coverage, interview }

fn snoop_after(answer: Str) -> Article { coverage(interview("", "", answer))[2] }

test "the first questions need no coverage" {
  expect Paper.all.map(paper => next(paper, []).asked) == [:courage, :challenge, :ride]
}

test "a reporter follows up what was printed, and not what was meant" {
  question = next(:snoop, [snoop_after("I did not take the bus")])
  expect question.asked == :theft
  expect question.text()
    == "Our readers now know that you rode part of the way. "
      + `You said "I did [...] take the bus". `
      + "That suit has no pockets. Did the fare come out of the donations?"
}

test "a denial is pressed once, and then dropped" {
  denial = snoop_after("No")
  expect next(:snoop, [denial]).asked == :ride
  expect next(:snoop, [denial]).text().contains(`deny that you rode part of the way. You said "No"`)
  expect next(:snoop, [denial, denial]).asked == :theft
}

test "a reporter who got nothing says so, and tries another story" {
  question = next(:snoop, [snoop_after("")])
  expect question.asked == :theft
  expect question.text().starts_with("Our readers still don't know whether you rode")
}

test "nobody asks about what the paper has already printed" {
  expect next(:snoop, [snoop_after("I took the bus and I stole")]).asked == :doping
}

test "a follow-up stays on the paper's angle, and has no quotation marks of its own" {
  story = each(Story.all)
  expect follow_up(story).asked.paper == story.paper
  expect not (plain_question(story) + follow_up(story).wording + to_your_face(story)).has('"')
}

fn clash_after(asked: Story, answers: [Text]) -> Article {
  Article { ..coverage(interview(answers[0], answers[1], answers[2]))[1], asked }
}

const four_feuds: List<Text> = ["I hate Gerald. Gerald is slow", "Yes", "Gerald cheated"]

test "a reporter doesn't forget what their own paper printed" {
  past = [
    clash_after(:challenge, four_feuds),
    clash_after(:scuffle, ["Gerald tripped me", "", ""]),
    clash_after(:insult, ["", "", ""]),
  ]

  expect not next(:clash, past).text().contains("still don't know whether you think Gerald a fool")
}

test "a reporter with one story left doesn't call it another" {
  past = [clash_after(:challenge, four_feuds), clash_after(:scuffle, ["", "", ""])]
  expect next(:clash, past).asked == :scuffle and not next(:clash, past).text().contains("another")
}

type Feud = challenge | insult | grudge | scuffle | accusation | denial | silence

table told(feud: Feud) -> Str {
  :challenge  => "I want a rematch"
  :insult     => "Gerald is slow"
  :grudge     => "I hate Gerald"
  :scuffle    => "Gerald tripped me"
  :accusation => "Gerald cheated"
  :denial     => "No"
  :silence    => ""
}

test "what a reporter says about the coverage so far is true" (days: List<[Feud; 3]>) {
  var past = List<Article>()
  for feuds in days.first_items(8) {
    question = next(:clash, past)
    text = question.text()
    for story in past.flat_map(written => written.revelations()) {
      expect (text, text.contains("still don't know whether {to_your_face(story)}"))
        == (text, false)
    }

    if past.last()?.asked == question.asked {
      expect (text, text.contains("try another") or text.contains("Moving on")) == (text, false)
    }

    past.push(clash_after(question.asked, feuds.map(feud => copy told(feud))))
  }
}
