import ./speech
import ./stories { Paper }

fn clipping(line: Str, taste: Taste) -> Text {
  said = speech.words(line)
  excerpt = best(fragments.available(said, :ride), taste) else return ""
  speech.text(quote.clip(said, excerpt.places()).words)
}

test "three papers find three stories in one answer" {
  line = "I never gave up, and I would not call Gerald a cheat"
  expect clipping(line, Taste { paper: :beacon }) == "I never gave up"
  expect clipping(line, Taste { paper: :clash }) == "Gerald a cheat"
  expect clipping(line, Taste { paper: :snoop }) == "I [...] gave up"
}

test "a confession beats a denial, and a denial beats nothing" {
  expect clipping("No. Absolutely not.", Taste { paper: :snoop }) == "Absolutely"
  expect clipping("It was sunny. No.", Taste { paper: :snoop }) == "No"
}

test "two good fragments are joined, in the order they were said" {
  expect clipping("If I cheated, sue me, but I never took the bus", Taste { paper: :snoop })
    == "I cheated, sue me [...] I [...] took the bus"
}

test "fresh news beats old" {
  line = "I carried a boy. I will run again. My feet hurt."
  expect clipping(line, Taste { paper: :beacon }) == "I carried a boy. I will run again"
  expect clipping(line, Taste { paper: :beacon, old_news: [:rescue] })
    == "I will run again. My feet hurt"
}

test "a paper prints something even if nothing suits it" {
  expect clipping("Well, I like toast", Taste { paper: :clash }) == "I like toast"
  expect clipping("", Taste { paper: :clash }) == ""
}

table Phrase | text: Str {
  denial     | "I never cheated"
  bus        | "Gran took the bus"
  gerald     | "I like Gerald"
  hill       | "the hill was awful"
  rhinos     | "if I love rhinos"
  no         | "no"
}

test "trying every pair finds nothing better" (phrases: List<Phrase>, paper: Paper) {
  said = speech.words(phrases.first_items(8).map(phrase => phrase.text).join(", "))
  all = fragments.available(said, :ride)
  taste = Taste { paper }
  var scores: List<Int> = all.map(fragment => Int(taste.appeal(fragment)))
  for a in all {
    for b in all {
      if a.last() < b.start() { scores.push(taste.appeal(a) + taste.appeal(b) - 18) }
    }
  }

  found = best(all, taste).map(excerpt => {
    taste.appeal(excerpt.first) + (excerpt.second.map(second => taste.appeal(second) - 18) else 0)
  })

  expect found == scores.max()
}
