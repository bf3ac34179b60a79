import ./helpers { coverage, interview }

fn gerald_says(before: [Story], line: Str, guest: Friend?) -> Text {
  exchanges = interview("", line, "")
  react(:gerald, before, Day { interview: exchanges, articles: coverage(exchanges) }, guest).speech
}

test "a reader reacts to the clipping" {
  expect gerald_says([], "I don't hate Gerald", none)
    == "I've read The Daily Clash. "
      + `It says that you cannot stand me, and quotes you: "I [...] hate Gerald". `
      + "You can't stand me? I lent you my good socks."
  expect gerald_says([], "No", none)
    .contains("It says you deny that you have a score to settle with me.")
}

test "a friend quotes the words behind the headline, and not just the first in the article" {
  exchanges = interview("I had a beer", "", "I never took the bus")
  day = Day { interview: exchanges, articles: coverage(exchanges) }
  expect react(:priya, [], day, each(none, some(Friend.priya))).speech
    .contains(`"I [...] took the bus"`)
}

test "a guest sees through the clipping, and takes back what they believed" {
  expect gerald_says([:grudge], "I don't hate Gerald", :gerald)
    == "I was there, and I heard it all. "
      + `The Daily Clash has you saying "I [...] hate Gerald", and I know you meant no such thing. `
      + "So it isn't true that you cannot stand me. I believe you."
}

test "a guest is hurt by what you really said" {
  expect gerald_says([], "I hate Gerald", :gerald)
    == "I was there, and I heard it all. You can't stand me? I lent you my good socks."
}

test "only Gran's disappointments go without a line of their own" {
  friend = each(Friend.all)
  story = each(Story.all)
  expect (outburst(friend, story) is none)
    == (feeling(friend, story) == 0 or (friend == :gran and feeling(friend, story) < 0))
}
