import ./helpers { gist }

test "a verb such as told only reports a clause that comes straight after it" {
  expect gist("I never told a lie I love the rhinos") == "-fraud devotion"
  expect gist("I never felt better I love the rhinos") == "devotion"
  expect gist("Gerald is not mean I love him") == "-insult praise"
  expect gist("I can't say, I love Gerald") == "praise"
  expect gist("I never said I cheated, and that giraffe is a fool") == "-fraud insult"
}
