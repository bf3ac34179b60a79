import ./lexicon
import ./speech { Word }
import ./stories { Paper, Story }
import ./taste { Taste }

fn clipping(line: Str, taste: Taste) -> Text {
  said = speech.words(line)
  excerpt =
    best(fragments.available(said, :ride), Editor { said, asked: :ride, taste }) else return ""
  speech.text(quote.clip(said, excerpt.places()).words)
}

test "three papers find three stories in one answer" {
  line = "I never gave up, and I would not call Gerald a cheat"
  expect clipping(line, Taste { paper: :beacon }) == "I never gave up"
  expect clipping(line, Taste { paper: :clash }) == "Gerald a cheat"
  expect clipping(line, Taste { paper: :snoop }) == "I [...] gave up"
}

test "a confession beats a denial, and a denial beats nothing" {
  expect clipping("No. Absolutely not.", Taste { paper: :snoop }) == "Absolutely"
  expect clipping("It was sunny. No.", Taste { paper: :snoop }) == "No"
}

test "two good fragments are joined, in the order they were said" {
  expect clipping("If I cheated, sue me, but I never took the bus", Taste { paper: :snoop })
    == "I cheated, sue me [...] I [...] took the bus"
}

test "a fragment is worth only what it says after the one before" {
  beacon = Taste { paper: :beacon }
  expect clipping("I helped a boy. He was very brave.", beacon) == "I helped a boy"
  expect clipping("I helped a boy, but he was very brave.", beacon) == "I helped a boy"
  expect clipping("Gerald is lovely and helped a boy.", beacon) == "helped a boy"
  expect clipping("I had a beer. Yes.", Taste { paper: :snoop }) == "Yes"
}

test "a paper finds another pair if the strongest doesn't read through" {
  beacon = Taste { paper: :beacon }
  expect clipping("I helped a boy. He was brave. It hurt.", beacon)
    == "I helped a boy [...] It hurt"
  expect clipping("I helped a boy. I helped a dog. He was brave.", beacon)
    == "I helped a boy. I helped a dog"
  expect clipping("I helped a boy. I thank him.", beacon) == "I helped a boy. I thank him"
}

test "a question mark that would be printed spoils a confession" {
  snoop = Taste { paper: :snoop }
  expect clipping("Did I cheat? I stole.", snoop) == "I stole"
  expect clipping("Did I cheat? Well, I stole.", snoop) == "Did I cheat [...] I stole"
  expect clipping("I want a rematch, but Gerald? took the bus", Taste { paper: :clash })
    == "Gerald? took the bus"
}

test "a denial doesn't reach over a cut to a clause with its own verb" {
  expect clipping("I never gave up, but thanks to the crowd", Taste { paper: :beacon })
    == "I never gave up [...] thanks to the crowd"
}

test "fresh news beats old" {
  line = "I carried a boy. I will run again. My feet hurt."
  expect clipping(line, Taste { paper: :beacon }) == "I carried a boy. I will run again"
  expect clipping(line, Taste { paper: :beacon, old_news: [:rescue] })
    == "I will run again. My feet hurt"
}

test "a paper prints something even if nothing suits it" {
  expect clipping("Well, I like toast", Taste { paper: :clash }) == "I like toast"
  expect clipping("", Taste { paper: :clash }) == ""
}

table Phrase | text: Str {
  denial     | "I never cheated"
  bus        | "Gran took the bus"
  gerald     | "I like Gerald"
  hill       | "the hill was awful"
  rhinos     | "if I love rhinos"
  no         | "no"
  boy        | "I helped a boy"
  brave      | "he was brave"
  helped     | "helped a runner"
  thanked    | "I thank him"
  question   | "did I steal? I lied"
}

fn score(excerpt: Excerpt, editor: Editor) -> Int {
  second = excerpt.second else return editor.taste.appeal(excerpt.first)
  opening = editor.opening(excerpt.first, excerpt.first.last() + 1 != second.start())
  opening.appeal + editor.taste.appeal_as(second, editor.news_after(opening, second)) - 18
}

test "trying every pair finds nothing better" (phrases: List<Phrase>, paper: Paper) {
  said = speech.words(phrases.first_items(8).map(phrase => phrase.text).join(", "))
  all = fragments.available(said, :ride)
  editor = Editor { said, asked: :ride, taste: Taste { paper } }
  var scores: List<Int> = all.map(first => score(Excerpt { first }, editor))
  for a in all {
    for b in all {
      if a.last() < b.start() {
        scores.push(score(Excerpt { first: a, second: copy b }, editor))
      }
    }
  }

  expect best(all, editor).map(excerpt => score(excerpt, editor)) == scores.max()
}

// The rest is a slow editor, written from NOTES.md. It shares neither `Editor` nor `Taste` with the
// search, and knows what an excerpt says only by typing it back in and reading it straight through.
data SlowEditor { said: List<Word>, asked: Story, paper: Paper, old_news: List<Story> }

fn SlowEditor.points(self, remark: Remark) -> Int {
  if remark.story.paper != @paper { return 0 }
  if remark.stance == :supposed { return 10 }
  if remark.stance == :denied {
    return if @paper == :beacon { 0 } else { 8 }
  }

  remark.story.weight * 20 / if @old_news.has(remark.story) { 2 } else { 1 }
}

fn SlowEditor.typed(self, fragment: Fragment) -> Text {
  var text = ""
  for at, place in fragment.places {
    if at > 0 {
      text.add(if fragment.places[at - 1] + 1 == place { @said[place - 1].after } else { " " })
    }

    text.add(@said[place].text)
  }

  text
}

fn SlowEditor.hear(self, text: Str) -> List<Remark> {
  meaning.understand(speech.words(text), @asked)
}

// What a fragment is worth where it makes these remarks.
fn SlowEditor.worth(self, fragment: Fragment, remarks: [Remark]) -> Int {
  alone = @hear(@typed(fragment))
  var worth = min(
    remarks.map(remark => @points(remark)).max() else 0,
    alone.map(remark => @points(remark)).max() else 0,
  )

  if alone.all(remark => remark.stance != :stated or remark.story.paper == @paper) { worth += 4 }
  if fragment.has_subject { worth += 2 }
  if every at in 1..fragment.places.size { fragment.places[at - 1] + 1 == fragment.places[at] } {
    worth += 1
  }

  worth
}

fn SlowEditor.score(self, first: Fragment, then: Fragment?) -> Int {
  second = then else return @worth(first, @hear(@typed(first)))

  // A cut between two fragments ends a clause, but not the sentence.
  gap = if first.last() + 1 == second.start() {
    copy @said[first.last()].after
  } else if lexicon.roles_of(@said)[second.start()].begins_noun() {
    ", "
  } else {
    " but "
  }

  opening = @hear(@typed(first) + gap)
  whole = @hear(@typed(first) + gap + @typed(second))
  if whole.first_items(opening.size) != opening { return 0 }  // The second has undone the first.

  lead = opening.max_by(remark => @points(remark))
  rest = whole[opening.size..].filter(remark => lead != remark or @hear(@typed(second)).has(remark))
  @worth(first, opening) + @worth(second, rest) - 18
}

table Saying | text: Str {
  cheat      | "I never cheated"
  bus        | "I took the bus home"
  borrowed   | "had a beer"
  stole      | "did I steal"
  quit       | "I nearly gave up"
  grit       | "I never gave up"
  friend     | "Gerald is lovely"
  dislike    | "I don't like Gerald"
  hill       | "the hill was awful"
  rude       | "he was rude"
  rematch    | "I want a rematch"
  boy        | "I helped a boy"
  brave      | "he was brave"
  helped     | "helped a runner"
  rhinos     | "I love rhinos"
  yes        | "yes"
  no         | "no"
  toast      | "I ate toast"
  cry        | "what a lie"
}

table Pause | text: Str {
  stop      | ". "
  question  | "? "
  comma     | ", "
  both      | " and "
  but       | ", but "
  condition | ", if "
}

test "an editor who types every excerpt back in finds nothing better" (
  parts: List<(Saying, Pause)>,
  asked: Story,
  old_news: List<Story>,
) {
  line = parts.first_items(5).map(((saying, pause)) => saying.text + pause.text).join("")
  said = speech.words(line)
  all = fragments.available(said, asked)
  for paper in Paper.all {
    taste = Taste { paper, old_news: copy old_news.first_items(6) }
    slow_editor = SlowEditor { said, asked, paper, old_news: taste.old_news }
    chosen = best(all, Editor { said, asked, taste }) else return
    var highest = 0
    for first in all {
      highest = max(highest, slow_editor.score(first, none))
      for second in all.filter(later => first.last() < later.start()) {
        highest = max(highest, slow_editor.score(first, copy second))
      }
    }

    printed = "{paper.name} takes {quote.clip(said, chosen.places()).text()} from {line}"
    expect "{printed}: {slow_editor.score(chosen.first, chosen.second)}" == "{printed}: {highest}"
  }
}
