import ./helpers { coverage, interview, played }

fn believed(friend: Friend, before: [Story], line: Str, guest: Friend?) -> List<Story> {
  exchanges = interview("", line, "")
  revise(
    before,
    evidence(friend, Day { interview: exchanges, articles: coverage(exchanges) }, guest),
  )
}

test "each friend believes only their own paper" {
  line = "I did not cheat, I love Gerald and I never called him slow"
  expect believed(:gran, [], line, none) == [:praise]
  expect believed(:gerald, [], line, none) == [:insult]
  expect believed(:priya, [], line, none) == [:fraud]
}

test "a guest isn't fooled, and doesn't tell the others" {
  line = "I love Gerald and I never called him slow"
  expect believed(:gerald, [], line, :gerald) == [:praise]
  expect believed(:gerald, [], line, :gran) == [:insult]
}

test "a guest hears what their paper would never print" {
  expect believed(:gran, [], "I cheated", none).is_empty()
  expect believed(:gran, [], "I cheated", :gran) == [:fraud]
}

test "only a denial in person puts an old story right" {
  expect believed(:gerald, [:challenge], "No", :gerald).is_empty()
  expect believed(:gerald, [:challenge], "No", none) == [:challenge]
  expect believed(:gerald, [:challenge], "Maybe not", :gerald) == [:challenge]
}

test "warmth is the sum of what's believed" {
  expect warmth(:gerald, [:praise, :insult, :ride]) == 1
}

test "a friend is hurt by the paper, and won back in person" {
  output = played(["", "I don't hate Gerald", "", "Gerald, please", "", "I don't hate him", ""])
  (monday, some(tuesday)) = output.cut_text("Gerald takes a seat") else panic("no guest")
  expect monday.contains("You can't stand me?")
  expect tuesday.contains("So it isn't true that you cannot stand me.")
  expect tuesday.count("I was there") == 1
}

test "a guest comes for one day only" {
  expect played(["", "", "", "gran", "", "", "", "", "", "", ""]).count("I was there") == 1
}
