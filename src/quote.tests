const answer = "No, I did not take the bus, honestly."

test "only a cut in the middle is marked" {
  said = speech.words(answer)
  expect clip(said, [0, 1, 2, 3]).text() == `"No, I did not"`
  expect clip(said, [4, 5, 6]).text() == `"take the bus"`
  expect clip(said, [1, 2, 4, 5, 6]).text() == `"I did [...] take the bus"`
  expect clip(said, [0, 6]).text() == `"No [...] bus"`
  expect clip(said, [0, 2, 3, 6]).cuts() == 2
}

test "a quotation is shown in its whole answer" {
  said = speech.words(answer)
  expect clip(said, [1, 2, 4, 5, 6]).in_context(said) == "No, [I did] not [take the bus], honestly."
  expect clip(said, [0, 7]).in_context(said) == "[No], I did not take the bus, [honestly]."
}

test "words can't be reordered, repeated or left out altogether" {
  expect Places.of([2, 1]) is none
  expect Places.of([1, 1]) is none
  expect Places.of([]) is none
}
