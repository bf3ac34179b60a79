// Swears at the papers, and reads what they print.
import ./helpers { Scrap, article_on, coverage, fragment_texts, interview, was_said }
import ./meaning
import ./stories { Paper, Remark }

const swear_words: List<Text> = [
  "bloody", "damn", "damned", "bugger", "bollocks", "crap", "shit", "fuck", "fucking",
]

// What a paper quotes, when the line is the answer to its own question.
fn quoted(paper: Paper, line: Str) -> Text? {
  article_on(paper, line).passages.first().map(passage => speech.text(passage.quote.words))
}

test "each word goes, in any capitals and with any marks around it" {
  word = each(swear_words)
  for spelled in [word, word.upper_ascii(), word[..1].upper_ascii() + word[1..]] {
    for marked in ["X", "X!", "*X*", "(X)", `"X"`, "_X_,", "😡X😡", "*X!*", "**...X**", "X!😡"] {
      oath = marked.replace("X", spelled)
      expect (oath, fragment_texts(oath)) == (oath, [])
      expect (oath, quoted(:clash, "{oath} Gerald cheated")) == (oath, "Gerald cheated")
      expect (oath, quoted(:clash, "Gerald is a fool, {oath}")) == (oath, "Gerald is a fool")
    }
  }
}

test "only a whole word counts" {
  line = each("Damnation", "The suit is scrap", "Gerald is bloody-minded", "damn/blast", "Shiitake")
  expect quoted(each(Paper.all), line) == line
}

test "a word or a mark that's only next to the swearing stays" {
  expect fragment_texts("Damn,toast") == ["toast"]
  expect fragment_texts("Toast & bloody jam") == ["Toast & [...] jam"]
}

test "swearing in the middle of a quotation leaves a cut mark" {
  expect quoted(:snoop, "I took the bloody bus") == "I took the [...] bus"
  expect quoted(:snoop, "I never took the damn fucking bus") == "I [...] took the [...] bus"
  expect quoted(:snoop, "I never bloody cheated") == "I [...] cheated"
  expect quoted(:snoop, "I cheated. Damn! I stole.") == "I cheated [...] I stole"
  expect fragment_texts("They say we bloody lie").has("They say we [...] lie")
}

test "a paper picks the best of what it can print" {
  expect quoted(:snoop, "Bollocks! Toast.") == "Toast"
  expect quoted(:beacon, "I like bloody toast. I like jam.") == "I like jam"
  expect quoted(:beacon, "Jam. Oh bloody Gerald.") == "Oh [...] Gerald"
}

test "a paper reports what the words say once the swearing has gone" {
  line = each("I bloody did", "It was shit")
  expect meaning.understand(speech.words(line), :ride) == []
  expect coverage(interview("", "", line))[2].passages[0].news
    == [Remark { story: :ride, stance: :stated }]
}

test "a name goes before a verb, and not before where a damned was" {
  expect fragment_texts("I ran. Damned fool.") == ["I ran", "fool"]
  expect quoted(:clash, "Gerald is lovely, but the damned hill was a disgrace")
    == "Gerald [...] was a disgrace"
}

test "wherever I swear, no article quotes it, and every cut is marked" (parts: List<(Scrap, u8?)>) {
  line = parts
    .map(((scrap, oath)) => scrap.text + (oath.map(n => "{swear_words[n % 9]} ") else ""))
    .join("")
  spoken = speech.text(speech.words(line))
  for passage in coverage(interview(line, line, line)).flat_map(written => written.passages) {
    printed = speech.text(passage.quote.words)
    expect (line, swear_words.filter(word => printed.contains(word))) == (line, [])
    expect (line, was_said(printed, spoken)) == (line, true)
  }
}
