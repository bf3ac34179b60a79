// Plays whole weeks, and reads what's printed as a player would, with no help from the record.
import ./helpers { Scrap, flattened, game_after, pages, played, was_said }

// Marks each word with its answer's number, so that no other answer could be the source of a
// quotation. The game reads past these marks, except that a marked "I" can't be spliced.
fn marked(scraps: [Scrap], number: Int) -> Text {
  mark = number.to_radix(2, 4).replace("0", "_").replace("1", "*")
  typed = scraps.map(scrap => scrap.text).join("")
  typed.words()
    .map(word => {
      last = word.bytes.find_last_where(byte => byte.is_letter()) else return copy word
      if word == "I" { copy word } else { "{word[..last + 1]}{mark}{word[last + 1..]}" }
    })
    .join(" ")
}

// The line as the record has it.
fn spoken(typed: Str) -> Text { typed.replace("\"", "'").replace("[", "(").replace("]", ")") }

fn after(text: Str, start: Str) -> Text { text.cut_text(start).1 else panic("no {start}") }

fn between(text: Str, start: Str, end: Str) -> Text { after(text, start).cut_text(end).0.trim() }

fn pieces(text: Str, separator: Str) -> List<Text> {
  text.split_text(separator).map(piece => copy piece)
}

fn quotations(text: Str) -> List<Text> {
  parts = pieces(text, "\"")
  expect parts.size % 2 == 1
  List.filled_by(parts.size / 2, at => parts[2 * at + 1])
}

// What comes under a paper's name, as far as the next heading.
fn column(text: Str, paper: Paper) -> Text {
  after(text, "--- {paper.title.upper_ascii()} -")
    .trim_chars("-")
    .cut_text(" --- ").0
    .cut_text(" Misquoted? ").0
    .cut_text(" The archive is open").0
}

// One day, as the player saw it. `morning` is the page that followed the last answer, and `hearing`
// the one that followed a complaint, if there was one.
data Played {
  guest: Friend?,
  questions: List<Text>,
  answers: List<Text>,
  morning: Text,
  hearing: Text,
}

fn play(
  edit game: Game,
  typed: [Text],
  guests: [Friend?],
  complaints: [Paper] = [],
) -> List<Played> {
  var days = List<Played>(), shown = flattened(game.opening())
  for day, guest in guests {
    if day > 0 { shown = flattened(game.respond(guest?.title else "nobody")) }
    var questions = List<Text>()
    for at, paper in Paper.all {
      questions.push(after(shown, "{paper.reporter}, {paper.title}: "))
      shown = flattened(game.respond(typed[3 * day + at]))
    }

    days.push(Played {
      guest,
      questions,
      answers: typed[3 * day..3 * day + 3].map(spoken),
      morning: shown,
      hearing: complaints.get(day).map(paper => flattened(game.respond("/complain {paper.name}")))
        else "",
    })
  }

  days
}

fn or_silence(answer: Str) -> Text {
  if answer.is_empty() { "(silence)" } else { answer }
}

// A quotation, and the position of the answer that /compare sets it beside.
data Credit { source: Size, quotation: Text, is_twisted: Bool }

// Checks one paper's part of /compare against the day that was played.
fn credits(comparison: Str, day: Played) -> List<Credit> {
  exchanges = pieces(comparison, " Asked: ")[1..]
  expect exchanges.size == 3

  var found = List<Credit>()
  for source, exchange in exchanges {
    expect exchange.starts_with("{day.questions[source]} You said: ")
    said = between(exchange, " You said: ", " Printed: ")
    expect said.replace("[", "").replace("]", "") == or_silence(day.answers[source])

    printed = after(exchange, " Printed: ")
    if printed == "(nothing)" {
      expect not said.has('[')
      continue
    }

    [quotation] = quotations(printed) else panic("not one quotation")
    expect was_said(quotation, day.answers[source])
    expect pieces(said, "[")[1..].map(run => copy run.cut(']').0).join(" [...] ") == quotation
    found.push(Credit { source, quotation, is_twisted: printed.contains("Verdict: Twisted.") })
  }

  found
}

// The article has these quotations in this order, and none is put to another reporter's question.
fn expect_article(article: Str, credited: [Credit]) {
  expect quotations(article) == credited.map(credit => credit.quotation)
  parts = pieces(article, "\"")
  for at, credit in credited {
    for story in Story.all {
      if parts[2 * at].contains("Asked whether {story.gist},") {
        expect story.paper == Paper.all[credit.source]
      }
    }
  }
}

// What a friend says about a morning's papers.
fn speech_of(friend: Friend, morning: Str) -> Text {
  next = Friend.all.get(Int(friend) + 1).map(other => " {other.title}: ") else " --- THE APPEAL"
  between(after(morning, "YOUR PHONE BUZZES"), " {friend.title}: ", next)
}

type Scraps = List<Scrap> where it.size <= 16

test "every quotation of a week is from the answer and the day that it's credited to" (
  answers: [Scraps; 12],
  invited: [Friend?; 3],
) {
  set_time_limit(120s)
  var game = Game()
  days = play(edit game, List.filled_by(12, at => marked(answers[at], at)), [
    none,
    invited[0],
    invited[1],
    invited[2],
  ])
  var all = List<Credit>()
  for at, day in days {
    compared = flattened(game.respond("/compare {at + 1}"))
    reprinted = flattened(game.respond("/papers {at + 1}"))
    var accounted_for = 0
    for friend in Friend.all {
      paper = friend.paper
      credited = credits(column(compared, paper), day)
      expect_article(column(day.morning, paper), credited)
      expect column(reprinted, paper) == column(day.morning, paper)

      // The paper's reader and its reporter quote only this article.
      said = speech_of(friend, day.morning)
      question = days.get(at + 1).map(next => next.questions[Int(paper)]) else ""
      for cited in quotations(said) + quotations(question) {
        expect credited.any(credit => credit.quotation == cited)
      }

      // Both quote what's under the headline, so they never pick different words.
      if not question.is_empty() and said.has('"') {
        expect quotations(said) == quotations(question)
      }

      expect said.starts_with(
        if day.guest == friend { "I was there" } else { "I've read {paper.title}." }
      )
      accounted_for += credited.size + quotations(said).size
      all.append(credited)
    }

    expect quotations(day.morning).size == accounted_for
  }

  expect days[0].questions.all(question => not question.has('"'))
  expect days[3].morning.contains(
    "Quotations printed: {all.size}. Twisted: {all.count(credit => credit.is_twisted)}."
  )
}

test "the transcript of each day has just its own questions and answers, in order" (
  answers: [Scraps; 12],
) {
  set_time_limit(120s)
  var game = Game()
  days = play(edit game, List.filled_by(12, at => marked(answers[at], at)), [none; 4])
  whole = flattened(game.respond("/transcript"))
  for at, day in days {
    expected = List
      .filled_by(3, turn => {
        "{Paper.all[turn].reporter}: {day.questions[turn]} You: {or_silence(day.answers[turn])}"
      })
      .join(" ")

    alone = flattened(game.respond("/transcript {at + 1}"))
    expect alone.count("THE TRANSCRIPT") == 1
    for shown in [whole, alone] {
      listed = after(shown, "INTERVIEW {at + 1}: THE TRANSCRIPT ").trim_chars("=").trim()
      expect listed.cut_text(" === ").0.cut_text(" Misquoted? ").0 == expected
    }
  }
}

test "marked words are still understood, and can't pass for another answer's" {
  scraps: List<Scrap> = [:me, :never, :bus]
  var game = Game()
  days = play(edit game, ["", "", marked(scraps, 5)], [none])
  quotation = "I [...] took_*_* the_*_* bus_*_*"
  expect quotations(column(days[0].morning, :snoop)) == [quotation]
  expect was_said(quotation, marked(scraps, 5)) and not was_said(quotation, marked(scraps, 2))
}

test "an interview that hasn't been given isn't on the record" {
  var game = Game()
  expect flattened(game.respond("/transcript 2")).starts_with("That isn't on the record yet.")
}

// The game after its first day, and an invitation.
fn inviting(line: Str) -> Game { game_after(["", "", "", line]) }

test "a friend comes if I ask for them, and never if I rule them out" {
  friend = each(Friend.all)
  for line in ["X", "X, please", "I'll bring X today", "I would like X to come"] {
    game = inviting(line.replace("X", friend.title))
    expect (line, game.guest, game.stage) == (line, friend, :answering([]))
  }

  for objection in [
    "not",
    "No",
    "never",
    "anyone but",
    "anybody except",
    "someone other than",
    "anyone apart from",
    "someone instead of",
    "I don't want",
    "I wont bring",
    "I refuse to bring",
    "nobody, least of all",
    "I'll go without",
  ] {
    game = inviting("{objection} {friend.title}")
    expect (objection, game.guest, game.stage) == (objection, none, :inviting)
  }
}

test "the example in README.md of an invitation that's misread" {
  expect inviting("Leave Gerald at home").guest == :gerald
}

test "I can always go alone" {
  game = inviting(each("", "nobody", "Nobody.", "none", "no one"))
  expect game.guest is none and game.stage == :answering([])
}

test "an unclear invitation is asked for again" {
  output = played(["", "", "", "Gran and Priya", "the mayor"])
  expect output.count("There is one spare chair.") == 2 and not output.contains("INTERVIEW 2")
}

test "a friend whom I rule out doesn't get the chair" {
  output = played(["", "", "", each("Anyone but Gerald", "not Gerald")])
  expect output.contains("There is one spare chair.") and not output.contains("takes a seat")
}

test "the chair is offered until I name just one friend" {
  shown = pages(["", "", "", "Anyone but Gerald", "Gran and Priya", "the mayor", "Priya, please"])
  for again in shown[3..6] {
    expect again.starts_with("There is one spare chair. Type one name, or nobody. Misquoted?")
  }

  expect shown[6].contains("= Priya takes a seat at the back. Hope Lovell, The Beacon:")
}

table Framing | text: Str {
  stated      | "I "
  denied      | "I never "
  supposed    | "If I "
  others      | "I ran. The marshal "
}

// Most of these tell several stories, for one paper or for two.
table Deed | text: Str {
  cheated  | "cheated"
  spent    | "spent the donations on beer"
  rode     | "took the bus to the pub"
  helped   | "cheated to help a runner"
  shoved   | "shoved that stupid giraffe"
  quit     | "quit in agony for a gin"
  raised   | "raised money to beat Gerald"
}

type Sentences = List<(Framing, Deed)> where it.size <= 2

fn as_line(sentences: Sentences) -> Text {
  sentences.map(((framing, deed)) => "{framing.text}{deed.text}.").join(" ")
}

test "/compare explains each false belief, and the ending counts what it calls twisted" (
  answers: [Sentences; 4],
  position: u8,
  invited: [Friend?; 3],
  complaints: List<Paper>,
) {
  set_time_limit(120s)
  var game = Game(), typed: List<Text> = List.filled(12, "")
  for day, sentences in answers { typed[3 * day + position % 3] = as_line(sentences) }

  days = play(edit game, typed, [none, invited[0], invited[1], invited[2]], complaints)
  compared = List.filled_by(4, at => flattened(game.respond("/compare {at + 1}")))
  endings = days[3].morning + days[3].hearing
  var twisted = 0
  for friend in Friend.all {
    columns = compared.map(comparison => column(comparison, friend.paper))
    for at, day in days {
      twisted += credits(columns[at], day).count(credit => credit.is_twisted)
    }

    objections = columns
      .flat_map(text => pieces(text, "Verdict: Twisted. ")[1..])
      .map(verdict => copy verdict.cut('.').0)
    for gist in Story.all.map(stories.to_your_face) {
      if endings.contains("You never said that {gist}, but {friend.title} believes it.") {
        expect (typed, gist, objections.any(text => text.contains(gist))) == (typed, gist, true)
      }
    }
  }

  expect days[3].morning.contains(" Twisted: {twisted}.")
}

// All that the readers gave on a page, less all that they took back.
fn takings(shown: Str) -> Int {
  pounds_after(shown, " give £") - pounds_after(shown, " take back £")
}

fn pounds_after(shown: Str, words: Str) -> Int {
  pieces(shown, words)[1..]
    .sum(rest => rest.cut('.').0.replace(",", "").to_int() else panic("no amount"))
}

// Checks a complaint's page against what /compare and the day's own papers showed.
fn expect_hearing(day: Played, paper: Paper, twisted: [Credit]) {
  ruling = if twisted.is_empty() { "thrown out" } else { "upheld" }
  expect day.hearing.contains("Your complaint against {paper.title} is {ruling}.")
  expect quotations(day.hearing) == twisted.map(credit => day.answers[credit.source])
  for friend in Friend.all {
    is_reader = friend.paper == paper and not twisted.is_empty()
    expect day.hearing.contains("{friend.title}: I've read the correction.") == is_reader
    expect day.hearing.contains("Readers of {friend.paper.title}") == is_reader
  }

  // A correction only undoes what its article did, and never more than half of it.
  moved = takings(after(day.morning, "Readers of {paper.title}").cut('.').0)
  undone = -takings(day.hearing)
  expect min(moved, 0) <= 2 * undone <= max(moved, 0)
}

test "the rulings, the corrections, the reporters and the ending agree with /compare" (
  answers: [Sentences; 12],
  invited: [Friend?; 3],
  complaints: [Paper; 4],
) {
  set_time_limit(120s)
  var game = Game(), corrected = 0, total = 3000
  days =
    play(edit game, answers.map(as_line), [none, invited[0], invited[1], invited[2]], complaints)
  for at, day in days {
    paper = complaints[at]
    compared = column(flattened(game.respond("/compare {at + 1}")), paper)
    twisted = credits(compared, day).filter(credit => credit.is_twisted)
    expect_hearing(day, paper, twisted)

    for story in Story.all {
      if compared.contains("Fair. You said that {stories.to_your_face(story)}.") {
        expect not day.hearing.contains("We withdraw the claim that {story.gist}.")
      }
    }

    for reporter, question in days.get(at + 1).map(next => next.questions) else [] {
      if question.contains("correction") {
        expect reporter == Int(paper) and not twisted.is_empty() and not question.has('"')
      }
    }

    corrected += twisted.size
    total += takings(day.morning) + takings(day.hearing)
  }

  last = if days[3].hearing.contains("upheld") { days[3].hearing } else { days[3].morning }
  expect last.contains("The appeal closes at £{total.with_commas()}")
  expect last.contains(" Corrected: {corrected}.") == (corrected > 0)
}
