import ./helpers { gist }

test "every story can be told in plain words" {
  expect gist("My feet hurt") == "courage"
  expect gist("I ran for the rhinos") == "devotion"
  expect gist("I carried a boy over the line") == "rescue"
  expect gist("I am a hero") == "glory"
  expect gist("Thanks to the volunteers") == "gratitude"
  expect gist("Gerald and I are friends") == "praise"
  expect gist("I will run next year") == "encore"
  expect gist("I can beat Gerald") == "challenge"
  expect gist("I passed that stupid giraffe") == "insult"
  expect gist("I hate him") == "grudge"
  expect gist("Gerald tripped me") == "scuffle"
  expect gist("I saw Gerald take the bus") == "accusation"
  expect gist("I took a taxi") == "ride"
  expect gist("I took money from the charity") == "theft"
  expect gist("I had a pint") == "doping"
  expect gist("I gave up") == "quitting"
  expect gist("I cheated") == "fraud"
  expect gist("The charity is a joke") == "contempt"
}

test "some denials are news" {
  expect gist("I never gave up") == "-quitting courage"
  expect gist("I don't like Gerald") == "-praise grudge"
  expect gist("I don't care about rhinos") == "-devotion contempt"
}

test "innocent words stay innocent when they're heard in full" {
  expect gist(each("", "No comment", "I don't know", "I passed a bus", "The driver was slow")) == ""
  expect gist("I took the bus home") == ""
  expect gist("I spent the money on the rhinos") == "devotion"
  expect gist("I met a marshal and he was rude") == ""
}
