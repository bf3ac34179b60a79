// Draws denials of each kind that the game promises to understand. What each one denies is known
// from how it was built, and is checked against /compare and a friend who was in the room.
import ./compare
import ./friends
import ./helpers { coverage, interview }
import ./stories { Remark, Story }
import ./week { Day }

// The line denies all of `denied`, and states `stated` and nothing else.
fn expect_heard(line: Str, denied: [Story], stated: [Story]) {
  exchanges = interview("", "", line)
  for story in Story.all {
    verdict = compare.verdict(Remark { story, stance: :stated }, exchanges[2])
    expect (line, story, verdict == :fair) == (line, story, stated.has(story))
    expect (line, story, verdict == :changed_from(:denied)) == (line, story, denied.has(story))
  }

  day = Day { interview: exchanges, articles: coverage(exchanges) }
  expect Set.of(friends.revise(denied, friends.evidence(:priya, day, :priya))) == Set.of(stated)
}

table Denial | text: Str {
  never      | "I never took"
  did_not    | "I did not take"
  contracted | "Honestly, I didn't take"
  reported   | "I never said that I took"
  refuted    | "It is not true that I took"
}

table Item  | text: Str              | story: Story? {
  train     | "the train"            | :ride
  taxi      | "a big black taxi"     | :ride
  bike      | "a borrowed bike"      | :ride
  lift      | "a lift from a friend" | :ride
  money     | "any of the money"     | :theft
  gin       | "gin"                  | :doping
  pint      | "half a pint of beer"  | :doping
  pills     | "those pills that day" | :doping
  challenge | "my revenge"           | :challenge
  nap       | "a nap"                | none
}

table Joint | text: Str {
  comma     | ", "
  either    | " or "
  both      | " and "
  comma_or  | ", or "
  comma_and | ", and "
}

// Ways to go on after a list, each of which is outside the denial.
table Sequel | text: Str                    | stated: Story? {
  stop       | "."                          | none
  but        | ", but a hero"               | :glory
  sentence   | ". The rhinos!"              | :devotion
  pronoun    | " and I love the rhinos"     | :devotion
  because    | " because I am a hero"       | :glory
  verb       | " and love the rhinos"       | :devotion
  past_verb  | " and helped a boy"          | :rescue
  odd_verb   | " and cherish the rhinos"    | :devotion
  name       | ", the giraffe is a cheat"   | :accusation
  name_acts  | ", and Gerald cheats"        | :accusation
  shortened  | ", Gerald's a fool"          | :insult
  two_names  | ", Gerald and I are friends" | :praise
}

test "a denial covers all of a list, and nothing after it" (
  denial: Denial,
  first: Item,
  more: List<(Joint, Item)>,
  sequel: Sequel,
) {
  list = first.text + more.map(((joint, item)) => joint.text + item.text).join("")
  items = [first] + more.map(((_, item)) => item)
  expect_heard(
    "{denial.text} {list}{sequel.text}",
    items.filter_map(item => item.story),
    [sequel].filter_map(said => said.stated),
  )
}

table Subject | text: Str     | is_me: Bool | is_rival: Bool {
  speaker     | "I"           | true        | false
  me          | "me"          | true        | false
  gerald      | "Gerald"      | false       | true
  giraffe     | "the giraffe" | false       | true
  he          | "he"          | false       | true
  priya       | "Priya"       | false       | false
  crew        | "my crew"     | false       | false
}

test "neither and nor deny it of everyone named" {
  subjects = [each(Subject.all), each(Subject.all)]
  (deed, scandal) = each(("cheated", Story.fraud), ("had a beer or a gin", Story.doping))
  var denied = List<Story>()
  if subjects.any(subject => subject.is_me) { denied.push(scandal) }
  if subjects.any(subject => subject.is_rival) { denied.push(:accusation) }

  opening = each("Neither", "I think neither")
  expect_heard("{opening} {subjects[0].text} nor {subjects[1].text} {deed}.", denied, [])
}

test "neither and nor deny it of both things" {
  (first, second) = (each(Item.all), each(Item.all))
  denied = [first, second].filter_map(item => item.story)
  expect_heard("I took neither {first.text} nor {second.text}.", denied, [])
}
