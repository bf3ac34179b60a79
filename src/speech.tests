fn texts(line: Str) -> List<Text> { words(line).map(word => word.text) }

test "punctuation separates words, with or without a space" {
  expect texts("No,I didn't... honestly - never!") == ["No", "I", "didn't", "honestly", "never"]
}

test "numbers and hyphenated words stay whole" {
  expect texts("£1,000 for 26.2 non-stop miles in 6:40.")
    == ["£1,000", "for", "26.2", "non-stop", "miles", "in", "6:40"]
}

test "a line without words is a silence" { expect words(each("", "   ", "...", "?! -")).is_empty() }

test "an answer can't close a quotation, fake a cut or steer the terminal" {
  expect text(words("I said “no\" [...]\u{1b}[2J  ok")) == "I said 'no' (...) (2J ok"
}

test "whatever is typed, no quotation mark, bracket or empty word comes out" (line: Text) {
  expect not text(words(line)).bytes.any(byte => byte is '"' | '[' | ']' | '\n' | 27)
  expect words(line).all(word => not word.text.is_empty() and not word.text.has(' '))
}

table Piece | text: Str {
  word      | "rhino"
  accented  | "é"
  digit     | "7"
  comma     | ","
  stop      | "."
  dash      | "-"
  spaced    | " x"
}

test "the words spell out the line that was typed" (pieces: List<Piece>) {
  line = "I" + pieces.map(piece => piece.text).join("")
  expect text(words(line)) == line
}

test "a stray bracket or quotation mark isn't a word that a quotation could begin with" {
  expect texts("oh [...] the hill") == ["oh", "the", "hill"]
  expect texts(`"No," I said`) == ["'No", "I", "said"]
}
