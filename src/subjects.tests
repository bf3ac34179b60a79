import ./helpers { gist, played }

test "a clause without a subject borrows one" {
  expect gist("Gerald sat down and took the bus") == "accusation"
  expect gist("I sat down and took the bus") == "ride"
  expect gist("Gerald is tall and stupid") == "insult"
}

test "nobody who reads about the boy takes him for Gerald" {
  output = played(["I helped a boy. He was very brave.", "", ""])
  expect output.contains(`went to another runner's aid: "I helped a boy" ---`)
  expect output.contains("Readers of The Beacon give £500.")
  expect not output.contains("Such nice things about Gerald.")
}

test "a paper can still leave the boy out" {
  output = played(["I met a boy. He was very brave.", "", ""])
  expect output.contains(`it thinks the world of Gerald: "He was very brave"`)
  expect output.contains("Such nice things about Gerald.")
}
