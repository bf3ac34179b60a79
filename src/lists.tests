// How far a denial reaches over a list. Generated lists are in denials.tests and
// suppositions.tests.
import ./helpers { gist }

test "a denial covers each thing in a list" {
  expect gist("I am not a cheat, a liar or a thief") == "-fraud -fraud -theft"
  expect gist("I'm not a cheat and not a liar or a thief") == "-fraud -fraud -theft"
  expect gist("I am not a cheat or a liar, believe me") == "-fraud -fraud"
  expect gist("I am not a cheat or a liar who took the bus") == "-fraud -fraud -ride"
  expect gist("I never called Gerald a cheat or a fool") == "-accusation -insult"
  expect gist("I never had a fight or a beer with Gerald") == "-doping"
  expect gist("I never had a nap or a gin or sank pints") == "-doping -doping"
  expect gist("Maybe I am not a cheat or a thief") == "?fraud ?theft"
}

test "the things in a denied list share its verb" {
  expect gist("I never took the train or the charity money") == "-ride -theft"
  expect gist("I don't hate the charity or Gerald") == "-contempt -grudge"
  expect gist("I don't hate the hill or Gerald's friend or the charity").ends_with("-contempt")
}

test "a list needs a denial before it, and ends with its sentence or its things" {
  expect gist("I am a cheat and a thief") == "fraud theft"
  expect gist("I don't deny that I am a cheat and a thief") == "fraud theft"
  expect gist("No, the rhinos") == "-ride devotion"
  expect gist(each("I am no cheat; a hero", "I am no cheat - a hero")) == "-fraud glory"
  expect gist("I am no cheat, and definitely a hero") == "-fraud glory"
  expect gist("I am no cheat, and all for the rhinos") == "-fraud devotion"
  expect gist("I am no cheat, I am a hero and a thief") == "-fraud glory theft"
}

test "after a list, a verb is still denied if it follows an or, but not an and" {
  expect gist("I never hailed a cab or a taxi or took the bus") == "-ride"
  expect gist("I never hailed a cab or a taxi and took the bus") == "ride"
  expect gist("Neither Gerald nor I had a nap or a rest or cheated") == "-accusation -fraud"
}
