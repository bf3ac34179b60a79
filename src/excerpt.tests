import ./speech
import ./stories { Paper }
import ./taste { Taste }

fn clipping(line: Str, taste: Taste) -> Text {
  said = speech.words(line)
  excerpt =
    best(fragments.available(said, :ride), Editor { said, asked: :ride, taste }) else return ""
  speech.text(quote.clip(said, excerpt.places()).words)
}

test "three papers find three stories in one answer" {
  line = "I never gave up, and I would not call Gerald a cheat"
  expect clipping(line, Taste { paper: :beacon }) == "I never gave up"
  expect clipping(line, Taste { paper: :clash }) == "Gerald a cheat"
  expect clipping(line, Taste { paper: :snoop }) == "I [...] gave up"
}

test "a confession beats a denial, and a denial beats nothing" {
  expect clipping("No. Absolutely not.", Taste { paper: :snoop }) == "Absolutely"
  expect clipping("It was sunny. No.", Taste { paper: :snoop }) == "No"
}

test "two good fragments are joined, in the order they were said" {
  expect clipping("If I cheated, sue me, but I never took the bus", Taste { paper: :snoop })
    == "I cheated, sue me [...] I [...] took the bus"
}

test "a fragment is worth only what it says after the one before" {
  beacon = Taste { paper: :beacon }
  expect clipping("I helped a boy. He was very brave.", beacon) == "I helped a boy"
  expect clipping("I helped a boy, but he was very brave.", beacon) == "I helped a boy"
  expect clipping("Gerald is lovely and helped a boy.", beacon) == "helped a boy"
  expect clipping("I had a beer. Yes.", Taste { paper: :snoop }) == "Yes"
}

test "a paper finds another pair if the strongest doesn't read through" {
  beacon = Taste { paper: :beacon }
  expect clipping("I helped a boy. He was brave. It hurt.", beacon)
    == "I helped a boy [...] It hurt"
  expect clipping("I helped a boy. I helped a dog. He was brave.", beacon)
    == "I helped a boy. I helped a dog"
  expect clipping("I helped a boy. I thank him.", beacon) == "I helped a boy. I thank him"
}

test "a question mark that would be printed spoils a confession" {
  snoop = Taste { paper: :snoop }
  expect clipping("Did I cheat? I stole.", snoop) == "I stole"
  expect clipping("Did I cheat? Well, I stole.", snoop) == "Did I cheat [...] I stole"
  expect clipping("I want a rematch, but Gerald? took the bus", Taste { paper: :clash })
    == "Gerald? took the bus"
}

test "a denial doesn't reach over a cut to a clause with its own verb" {
  expect clipping("I never gave up, but thanks to the crowd", Taste { paper: :beacon })
    == "I never gave up [...] thanks to the crowd"
}

test "fresh news beats old" {
  line = "I carried a boy. I will run again. My feet hurt."
  expect clipping(line, Taste { paper: :beacon }) == "I carried a boy. I will run again"
  expect clipping(line, Taste { paper: :beacon, old_news: [:rescue] })
    == "I will run again. My feet hurt"
}

test "a paper prints something even if nothing suits it" {
  expect clipping("Well, I like toast", Taste { paper: :clash }) == "I like toast"
  expect clipping("", Taste { paper: :clash }) == ""
}

table Phrase | text: Str {
  denial     | "I never cheated"
  bus        | "Gran took the bus"
  gerald     | "I like Gerald"
  hill       | "the hill was awful"
  rhinos     | "if I love rhinos"
  no         | "no"
  boy        | "I helped a boy"
  brave      | "he was brave"
  helped     | "helped a runner"
  thanked    | "I thank him"
  question   | "did I steal? I lied"
}

fn score(excerpt: Excerpt, editor: Editor) -> Int {
  second = excerpt.second else return editor.taste.appeal(excerpt.first)
  opening = editor.opening(excerpt.first, excerpt.first.last() + 1 != second.start())
  opening.appeal + editor.taste.appeal_as(second, editor.news_after(opening, second)) - 18
}

test "trying every pair finds nothing better" (phrases: List<Phrase>, paper: Paper) {
  said = speech.words(phrases.first_items(8).map(phrase => phrase.text).join(", "))
  all = fragments.available(said, :ride)
  editor = Editor { said, asked: :ride, taste: Taste { paper } }
  var scores: List<Int> = all.map(first => score(Excerpt { first }, editor))
  for a in all {
    for b in all {
      if a.last() < b.start() {
        scores.push(score(Excerpt { first: a, second: copy b }, editor))
      }
    }
  }

  expect best(all, editor).map(excerpt => score(excerpt, editor)) == scores.max()
}
