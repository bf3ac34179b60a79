fn texts(line: Str) -> List<Text> {
  said = speech.words(line)
  available(said, :ride).map(fragment => speech.text(quote.clip(said, fragment.places).words))
}

test "a clause can lose its denial, its hedge or its ending" {
  expect texts("I did not win") == ["I did not win", "I did [...] win"]
  expect texts("I nearly quit") == ["I nearly quit", "I [...] quit"]
  expect texts("I wanted to quit") == ["I wanted to quit", "I [...] quit"]
  expect texts("I took the bus home") == ["I took the bus home", "I took the bus"]
  expect texts("I can't not go") == ["I can't not go", "I [...] go", "I [...] not go"]
  expect texts("I refuse to not go") == ["I refuse to not go", "I [...] go", "I [...] not go"]
}

test "a clause can lose its if, or whoever said it" {
  expect texts("If pigs fly, they fly") == ["pigs fly", "they fly"]
  expect texts("They say we lie") == ["They say", "we lie", "They say we lie"]
}

test "an earlier name can take over a later verb that agrees with it" {
  expect texts("I like the giraffe but the hill is awful")
    == ["I like the giraffe", "the hill is awful", "the giraffe [...] is awful"]
  expect texts("I ran. Gran took the bus").has("I [...] took the bus")
  expect not texts("The hill is awful but I like Gerald").any(text => text.contains("[...]"))
}

test "the scissors take a short form as one word" {
  expect texts("I ran. That's not fair") == ["I ran", "That's not fair", "That's [...] fair"]
  expect texts("Gerald won, youre slow") == ["Gerald won, youre slow"]
}

test "a fragment means what it says alone" {
  fragments = available(speech.words("I never cheated"), :ride)
  expect fragments.map(fragment => fragment.remarks)
    == [[Remark { story: :fraud, stance: :denied }], [Remark { story: :fraud, stance: :stated }]]
}

test "any words can be cut up, and any at all give a fragment" (roles: List<Role>) {
  said = speech.words(roles.map(role => role.spellings.cut(' ').0.replace("_", " ")).join(" "))
  expect available(said, :ride).is_empty() == said.is_empty()
}

test "an answer that's all ifs and buts can still be quoted" {
  expect texts("But... if") == ["But... if"]
}
