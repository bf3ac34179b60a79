import ./council
import ./helpers { coverage, flattened, interview, played }
import ./taste { Taste }

fn printed(written: Article) -> Text {
  var page = Page()
  print(edit page, written)
  flattened(page).cut_last_text("--- ").1 else ""
}

test "a paper quotes any answer that suits it, in order, and leads with the strongest" {
  papers = coverage(interview("I never gave up", "I like Gerald", "I did not take the bus"))
  expect printed(papers[2])
    == "ONE RHINO TO THE FINISH, PLEASE "
      + "Transport bosses could not say if a rhinoceros pays full fare. "
      + `The rhino let slip that it gave up along the way: "I [...] gave up" `
      + `Asked whether it rode part of the way, the rhino finally came clean: "I did [...] take the bus"`
  expect papers[2].revelations() == [:ride, :quitting]
  expect papers[0].revelations() == [:courage, :praise]
}

test "a denial makes a headline, but not a fact" {
  clash = coverage(interview("", "No.", ""))[1]
  expect headline(clash) == "RHINO DENIES GRUDGE MATCH"
  expect clash.revelations().is_empty()
}

test "a paper with nothing to use still reports on its own question" {
  papers = coverage(interview("I like toast", "Toast is nice", ""))
  expect printed(papers[0])
    == "LOCAL PERSON COMPLETES RUN (SEE PAGE 31) "
      + `Asked whether it ran through agony, the rhino rather spoiled the moment: "I like toast"`
  expect printed(papers[2])
    == "WHAT IS THE RHINO HIDING? "
      + "Asked whether it rode part of the way, the rhino said nothing at all."
}

test "old news leads only when there's no other" {
  taste = Taste { paper: :snoop, old_news: [:ride] }
  expect headline(article.write(interview("", "", "Yes"), taste))
    == "MID-RACE RIDE: THE RHINO SAYS IT AGAIN"
  expect headline(article.write(interview("I had a beer", "", "Yes"), taste)) == "WINO RHINO"
}

test "the papers' own words have no quotation marks" {
  story = each(Story.all)
  expect not (subject(story) + splash(story) + standfirst(story) + story.gist).has('"')
}

const replies: List<Text> = ["Yes", "I did", "No", "Of course", "Maybe", "It was not", "Not yet"]
const gaps: List<Text> = [" ", ", ", ". ", " and ", ", that is ", " youre ", ", theyre ", " well "]

const tales: List<Text> = [
  "for the rhinos", "I helped a boy", "Gerald is slow", "I had a beer", "I took the bus", "toast",
]

test "a reader needs nothing that isn't on the page" (answers: [List<(u8, u8, u8)>; 3]) {
  lines = answers.map(parts => {
    parts.first_items(3)
      .map(((reply, gap, tale)) => {
        replies[reply % replies.size] + gaps[gap % gaps.size] + tales[tale % tales.size]
      })
      .join(". ")
  })

  for written in coverage(interview(lines[0], lines[1], lines[2])) {
    between_quotations = printed(written).split('"').map(part => copy part)
    for at, passage in written.passages {
      if between_quotations[2 * at].contains("whether {passage.asked.gist}") { continue }

      // The question wasn't printed, so it can't matter which it was.
      for asked in Story.all {
        expect (passage.quote.text(), Passage { ..passage, asked }.remarks())
          == (passage.quote.text(), passage.remarks())
      }
    }
  }
}

fn snoop_correction(first: Str, third: Str) -> List<Text> {
  exchanges = interview(first, "No.", third)
  var page = Page()
  correction = council.correction_of(coverage(exchanges)[2], exchanges) else panic("thrown out")
  print_correction(edit page, correction)
  page.lines
}

test "a correction gives each question and its whole answer, and then what's withdrawn" {
  first = "My legs were in agony but I never gave up."
  expect snoop_correction(first, "No, I never took the bus. I ran every step!") == [
    "",
    "--- THE SNOOP: A CORRECTION ------------------------------------------------",
    "  This appears on page 31, under the crossword.",
    "",
    "  Asked whether it ran through agony, the rhino said in full:",
    `      "My legs were in agony but I never gave up."`,
    "",
    "  Asked whether it rode part of the way, the rhino said in full:",
    `      "No, I never took the bus. I ran every step!"`,
    "",
    "  We withdraw the claim that it rode part of the way.",
    "  We withdraw the claim that it gave up along the way.",
  ]
}

test "a correction that withdraws nothing ends with its last answer" {
  expect snoop_correction("I took the bus.", "I never took the bus.").last()
    == `      "I never took the bus."`
}

test "a reprinted answer can't close its quotation or fake a cut" {
  expect snoop_correction("", `I never took the bus, "honest" [...] guv`)
    .has(`      "I never took the bus, 'honest' (...) guv"`)
}

test "Gran doesn't take an I did for the answer to a question that she never saw" {
  output = played(["", "", "I did, that is for the rhinos"])
  beacon = output.cut_text("--- THE DAILY CLASH").0.cut_text("--- THE BEACON").1 else ""
  expect output.contains("So you rode part of the way.") == beacon.contains("rode part of the way")
}

test "a paper gives another reporter's question if its quotation has a reply to it" {
  shown = played(["", "", "I did, that is for the rhinos", "/compare beacon"])
  expect shown.contains(
    "The rhino was asked whether it rode part of the way. "
      + `The gentle giant revealed that it did it all for the rhinos: "I did, that is for the rhinos"`
  )

  expect shown.contains("So you rode part of the way. I didn't bring you up for that.")
  expect shown.contains("Verdict: Fair. You said that you did it all for the rhinos. Misquoted?")
}
