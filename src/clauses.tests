// Shows a supposed clause with ? before it, and a reported one with >.
fn outline(line: Str) -> Text {
  said = speech.words(line)
  split(said, lexicon.roles_of(said))
    .map(clause => {
      supposed = if clause.is_supposed { "?" } else { "" }
      reported = if clause.is_reported { ">" } else { "" }
      supposed + reported + said[clause.from..clause.to].map(word => word.text).join(" ")
    })
    .join(" | ")
}

test "joints and punctuation divide clauses" {
  expect outline("No, I ran and I won. It hurt but so what")
    == "No | I ran | I won | It hurt | what"
  expect outline("I was so tired, so I sat down") == "I was so tired | I sat down"
  expect outline("I neither cheated nor lied") == "I neither cheated | nor lied"
}

test "a new subject begins a clause without any punctuation" {
  expect outline("no i like gerald he is nice") == "no | i like gerald | he is nice"
  expect outline("if I cheated the judges would know") == "?I cheated | ?the judges would know"
}

test "some things stay in one clause" {
  line = each(
    "Gerald and I are friends",
    "Maybe I cheated",
    "Never did I cheat",
    "I did it for the rhinos",
    "I did not cheat or lie",
  )

  expect outline(line) == line
  expect outline("I never, ever cheated") == "I never ever cheated"
}

test "an if reaches both ways, as far as a but or a full stop" {
  expect outline("I ran. I would hate him if he cheated, but he didn't")
    == "I ran | ?I would hate him | ?he cheated | he didn't"
  expect outline("I like him and if he won, I would cheer")
    == "I like him | ?he won | ?I would cheer"
}

test "questions and jokes are only supposed" {
  expect outline("Did I cheat? No.") == "?Did I cheat | No"
  expect outline("I ran. Gerald is slow. Just kidding") == "I ran | ?Gerald is slow | ?Just kidding"
}

test "reported clauses can nest" {
  expect outline("I deny that I said the hill was easy") == "I deny | >I said | >the hill was easy"
  expect outline("It is not true that I cheated") == "It is not true | >I cheated"
  expect outline("Yes I cheated") == "Yes | I cheated"
}

test "clauses are in order, and only joints fall between them" (roles: List<Role>, commas: u8) {
  said = List.filled_by(roles.size, at => Word {
    text: "x",
    after: if at % 8 == commas % 8 { ", " } else { " " },
  })

  var next = 0
  for clause in split(said, roles) + [Clause { from: said.size, to: said.size + 1 }] {
    expect next <= clause.from < clause.to
    expect roles[next..clause.from].all(
      role => role is :contrast | :condition | :addition | :weak_joint | :that
    )
    next = clause.to
  }
}
