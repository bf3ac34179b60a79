import ./helpers { expect_page }

fn texts(line: Str) -> List<Text> { words(line).map(word => word.text) }

test "punctuation separates words, with or without a space" {
  expect texts("No,I didn't... honestly - never!") == ["No", "I", "didn't", "honestly", "never"]
}

test "numbers and hyphenated words stay whole" {
  expect texts("£1,000 for 26.2 non-stop miles in 6:40.")
    == ["£1,000", "for", "26.2", "non-stop", "miles", "in", "6:40"]
}

test "a line without words is a silence" { expect words(each("", "   ", "...", "?! -")).is_empty() }

test "an answer can't close a quotation, fake a cut or steer the terminal" {
  expect text(words("I said “no\" [...]\u{1b}[2J  ok")) == "I said 'no' (...) (2J ok"
}

test "whatever is typed, no quotation mark, bracket or empty word comes out" (line: Text) {
  expect not text(words(line)).bytes.any(byte => byte is '"' | '[' | ']' | '\n' | 27)
  expect words(line).all(word => not word.text.is_empty() and not word.text.has(' '))
}

table Piece | text: Str {
  word      | "rhino"
  accented  | "é"
  digit     | "7"
  comma     | ","
  stop      | "."
  dash      | "-"
  spaced    | " x"
}

test "the words spell out the line that was typed" (pieces: List<Piece>) {
  line = "I" + pieces.map(piece => piece.text).join("")
  expect text(words(line)) == line
}

test "a stray bracket or quotation mark isn't a word that a quotation could begin with" {
  expect texts("oh [...] the hill") == ["oh", "the", "hill"]
  expect texts(`"No," I said`) == ["'No", "I", "said"]
}

// What's left of a line without its spaces, and without the marks that the record may change.
fn ink(line: Str) -> List<Char> {
  line.char_list().filter(c => {
    not c.is_space()
      and not c.is_unsafe_to_print()
      and not "\"'“”„\u{201f}«»\u{ff02}‘’´`ʼ′[]()".char_list().has(c)
  })
}

test "whatever is typed, nothing is added, lost or moved after the first word" (
  parts: List<(Text, Piece)>,
) {
  line = "I" + parts.map(((any_text, piece)) => any_text + piece.text).join("")
  expect ink(text(words(line))) == ink(line)
}

test "words that were typed apart are never run together" (parts: List<Text>) {
  found = texts("I " + parts.join(" rhino ") + " end")
  expect found.count(word => word == "rhino") >= parts.size - 1 and found[0] == "I"
}

test "/compare shows my own marks as the record has them, and my numbers whole" {
  expect_page(
    [`They shouted "hero" [twice], and I raised £1,000 in 26.2 miles.`, "", "", "/compare beacon"],
    """
      You said: They shouted 'hero' (twice), and [I raised £1,000 in 26.2
                  miles].
        Printed:  "I raised £1,000 in 26.2 miles"
        Verdict:  Fair. You said that you did it all for the rhinos.
      """,
  )
}
