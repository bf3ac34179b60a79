// The papers' own words, which go around the quotations.
import ./article { Article, Passage }
import ./council { Correction, Reprint }
import ./page { Block, Page }
import ./quote
import ./stories { Paper, Stance, Story }

table subject(story: Story) -> Str {
  :courage    => "ORDEAL"
  :devotion   => "NOBLE MOTIVE"
  :rescue     => "RESCUE"
  :glory      => "HEROISM"
  :gratitude  => "THANK-YOU"
  :praise     => "FRIENDSHIP"
  :encore     => "COMEBACK"
  :challenge  => "GRUDGE MATCH"
  :insult     => "GIRAFFE JIBE"
  :grudge     => "GIRAFFE RIFT"
  :scuffle    => "ROADSIDE BRAWL"
  :accusation => "GIRAFFE FOUL PLAY"
  :ride       => "MID-RACE RIDE"
  :theft      => "BUCKET RAID"
  :doping     => "DRINKS STATION BINGE"
  :quitting   => "MILE 20 WALKOUT"
  :fraud      => "RACE FIX"
  :contempt   => "CHARITY SNUB"
}

table splash(story: Story) -> Str {
  :courage    => "THICK SKIN, BIG HEART"
  :devotion   => "26 MILES FOR THE LAST OF ITS KIND"
  :rescue     => "ANGEL WITH A HORN"
  :glory      => "ARISE, SIR RHINO"
  :gratitude  => "HUMBLE GIANT THANKS THE HERD"
  :praise     => "RHINO'S TOUCHING TRIBUTE TO RIVAL"
  :encore     => "THE RHINO WILL CHARGE AGAIN"
  :challenge  => "HORN V NECK: IT'S ON"
  :insult     => "RHINO GOES FOR THE THROAT (ALL SIX FEET OF IT)"
  :grudge     => "IT'S WAR ON THE SAVANNAH"
  :scuffle    => "RUMBLE IN THE FUN RUN"
  :accusation => "GIRAFFE WON BY A CROOKED NECK, FUMES RHINO"
  :ride       => "ONE RHINO TO THE FINISH, PLEASE"
  :theft      => "HORN IN THE TILL"
  :doping     => "WINO RHINO"
  :quitting   => "RHI-NO MORE: THE MOMENT IT CRACKED"
  :fraud      => "NOT A RHINO BUT A CHEETAH"
  :contempt   => "LET THEM GO EXTINCT, SNEERS FAKE RHINO"
}

table standfirst(story: Story) -> Str {
  :courage    => "Inside nine kilos of grey foam, a nation has found its backbone."
  :devotion   => "Readers are advised to have a tissue, and a cheque book, to hand."
  :rescue     => "Others ran past. One large grey figure did not."
  :glory      => "Calls grew last night for a statue, or at least a bench."
  :gratitude  => "Its voice was muffled, we believe by emotion."
  :praise     => "There was not a dry eye in the room, or in the suit."
  :encore     => "The suit is at the cleaner's, who has asked for more time."
  :challenge  => "Bookmakers have opened betting on the grudge match of the century."
  :insult     => "Gerald the Giraffe, 54, a dentist, was said to be lying down."
  :grudge     => "Friends fear the pair may never share a waterhole again."
  :scuffle    => "Children wept as the foam flew, a man near the scene imagined."
  :accusation => "Race chiefs face demands to have the giraffe measured."
  :ride       => "Transport bosses could not say if a rhinoceros pays full fare."
  :theft      => "Pensioners put coins in that bucket. Some of them were foreign."
  :doping     => "The horn could hold almost two pints, our expert calculates."
  :quitting   => "Sponsors who paid by the mile are consulting their calculators."
  :fraud      => "The Snoop can further reveal that it is not even a real rhinoceros."
  :contempt   => "A baby rhino, shown the remarks, was too upset to comment."
}

table empty_handed(paper: Paper) -> Str {
  :beacon => "LOCAL PERSON COMPLETES RUN (SEE PAGE 31)"
  :clash  => "ICY SILENCE BETWEEN RHINO AND GIRAFFE"
  :snoop  => "WHAT IS THE RHINO HIDING?"
}

// The words before "that", for a story that the question didn't ask about.
table reported(paper: Paper, stance: Stance) -> Str {
  :beacon | :stated   => "The gentle giant revealed"
  :clash  | :stated   => "Pawing the ground, the rhino made it clear"
  :snoop  | :stated   => "The rhino let slip"
  _       | :supposed => "The rhino would not rule out"
  _       | :denied   => "Unprompted, the rhino rushed to deny"
}

// How the rhino met a question. The stance is none if it said nothing that the paper could use.
table replied(paper: Paper, stance: Stance?) -> Str {
  :beacon | some(:stated)   => "nodded bravely"
  :clash  | some(:stated)   => "did not hold back"
  :snoop  | some(:stated)   => "finally came clean"
  _       | some(:supposed) => "would not rule it out"
  _       | some(:denied)   => "was suspiciously quick to deny it"
  :beacon | none            => "rather spoiled the moment"
  :clash  | none            => "answered through gritted teeth"
  :snoop  | none            => "squirmed"
}

pub fn headline(article: Article) -> Text {
  claim not result.has('"')

  lead = article.lead else return empty_handed(article.paper)
  story = lead.news.story
  match lead.news.stance {
    :stated if lead.is_old_news => "{subject(story)}: THE RHINO SAYS IT AGAIN"
    :stated => splash(story)
    :supposed => "RHINO HINTS AT {subject(story)}"
    :denied => "RHINO DENIES {subject(story)}"
  }
}

// The papers' own words have no quotation marks.
proof fn is_unquoted(paper: Paper) {
  claim every story: Story { not story.gist.has('"') }
  claim every stance: Stance { not reported(paper, stance).has('"') }
  claim every stance: Stance? { not replied(paper, stance).has('"') }
}

fn introduction(paper: Paper, passage: Passage) -> Text {
  claim not result.has('"')

  proof is_unquoted(paper)
  first = passage.news.first()
  var text = if first is some(news) and news.story != passage.asked {
    question = if passage.needs_question() {
      "The rhino was asked whether {passage.asked.gist}. "
    } else {
      ""
    }

    "{question}{reported(paper, news.stance)} that {news.story.gist}"
  } else {
    "Asked whether {passage.asked.gist}, the rhino {replied(paper, first.map(news => news.stance))}"
  }

  if passage.news.get(1) is some(more) { text.add(", adding that {more.story.gist}") }
  text + ":"
}

fn print_top(edit page: Page, article: Article) {
  claim page.quoted() == (old page).quoted()

  page.heading(article.paper.title.upper_ascii(), "-")
  page.add(headline(article), "  ")
  if article.lead is some(lead) and lead.news.stance == :stated and not lead.is_old_news {
    prove not standfirst(lead.news.story).has('"')
    page.add(standfirst(lead.news.story), "  ")
  }
}

fn print_passage(edit page: Page, paper: Paper, passage: Passage) {
  claim page.quoted()
    == (old page).quoted() + [Block { label: "      ", text: passage.quote.text() }]

  page.paragraph(introduction(paper, passage), "  ")
  page.add(passage.quote.text(), "      ")
}

fn silence(article: Article) -> Text {
  claim not result.has('"')

  nothing = if article.is_unprintable { "nothing that we can print" } else { "nothing at all" }
  "Asked whether {article.asked.gist}, the rhino said {nothing}."
}

pub fn print(edit page: Page, article: Article) {
  // All that's printed with quotation marks is the article's quotations, each once and in order.
  spec start = (old page).quoted().size
  claim page.quoted().size == start + article.passages.size
  claim every at, passage in article.passages {
    page.quoted()[start + at].text == passage.quote.text()
  }

  print_top(edit page, article)
  for at, passage in article.passages {
    invariant page.quoted().size == start + at

    print_passage(edit page, article.paper, passage)
  }

  if not article.passages.any(passage => passage.asked == article.asked) {
    page.paragraph(silence(article), "  ")
  }
}

fn reintroduction(asked: Story) -> Text {
  claim not result.has('"')

  "Asked whether {asked.gist}, the rhino said in full:"
}

fn withdrawal(story: Story) -> Text {
  claim not result.has('"')

  "We withdraw the claim that {story.gist}."
}

fn print_reprint(edit page: Page, reprint: Reprint) {
  claim page.quoted()
    == (old page).quoted() + [Block { label: "      ", text: quote.in_full(reprint.answer) }]

  page.paragraph(reintroduction(reprint.asked), "  ")
  page.add(quote.in_full(reprint.answer), "      ")
}

fn print_withdrawals(edit page: Page, withdrawn: [Story]) {
  claim page.quoted() == (old page).quoted()

  if not withdrawn.is_empty() { page.blank() }
  for story in withdrawn { page.add(withdrawal(story), "  ") }
}

pub fn print_correction(edit page: Page, correction: Correction) {
  // All that's printed with quotation marks is the reprinted answers, each whole, once and in
  // order.
  spec start = (old page).quoted().size
  claim page.quoted().size == start + correction.reprints.size
  claim every at, reprint in correction.reprints {
    page.quoted()[start + at].text == quote.in_full(reprint.answer)
  }

  page.heading("{correction.paper.title.upper_ascii()}: A CORRECTION", "-")
  page.add("This appears on page 31, under the crossword.", "  ")
  for reprint in correction.reprints { print_reprint(edit page, reprint) }

  print_withdrawals(edit page, correction.withdrawn)
}
