// The flow of a game: a line comes in, and a page goes out.
part complaints, turns

import ./article { Article, Exchange }
import ./commands { Command, Verb }
import ./compare
import ./council { Correction }
import ./ending
import ./friends { Friend }
import ./fund { pounds }
import ./invitations
import ./newsprint
import ./page { Page }
import ./reactions { Reaction }
import ./speech
import ./stories { Paper, Story }
import ./week { Day, Week, day_names }

type Stage = inviting | answering(so_far: List<Exchange>) | studying | finished

pub type Game {
  week: Week = Week(),
  stage: Stage = :answering([]),
  // Who has come to today's interview. On the day of the race, nobody can get through the crowd.
  guest: Friend? = none,
  beliefs: Map<Friend, List<Story>> = Map.of(Friend.all, friend => (friend, List<Story>())),
  // What they believed before the latest interview and its papers. A correction leaves that alone.
  overnight_beliefs: Map<Friend, List<Story>> = Map(),
}
  // An interview in progress has had the right questions, and has one still to come.
  claim if @stage is :answering(so_far) { so_far.size < Paper.all.size and @week.has_asked(so_far) }

pub fn Game.new() -> Game {
  claim result.guest is none and result.week.days.is_empty() and result.stage == :answering([])
  claim every friend: Friend {
    result.beliefs.get(friend) is some(believed) and believed.is_empty()
  }

  Game {}
}

const introduction = """
  You have just run a marathon dressed as a rhinoceros, in aid of a rhino sanctuary. Your training
  partner, Gerald, ran as a giraffe and beat you by a neck. The zip is stuck, and here comes the
  press. The Beacon wants a hero, The Daily Clash wants a feud, and The Snoop wants a scandal.
  """

const instructions = """
  Answer each question on one line, in simple clauses, with as many ifs, buts and denials as you
  like. All three reporters hear every answer. They will never put a word in your mouth, but they
  do have scissors.
  """

fn print_friends(edit page: Page) {
  page.paragraph("Three people will know only what they read, unless you bring them along:")
  for friend in Friend.all {
    page.add("{friend.title}, {friend.who}, reads {friend.paper.title}.", "  ")
  }
}

pub fn Game.opening(self) -> Page {
  claim @asks(result)

  var page = Page()
  page.heading("THE RHINOCEROS SPEAKS OUT", "#")
  page.paragraph(introduction)
  page.paragraph(
    "The sanctuary needs {pounds(fund.target)} for a mud wallow, and has {pounds(fund.pledged)}. "
      + "You have {week.interview_count} interviews. Each new story of a hero or a feud brings "
      + "money in, and each scandal sends it back."
  )
  print_friends(edit page)
  page.paragraph(instructions)
  page.paragraph("I never gave up, and if Gerald is slow, he is still my friend.", "For example: ")
  page.paragraph("Type /help at any time for the commands.")
  @prompt(edit page)
  page
}

fn Game.print_venue(self, edit page: Page) {
  day = @week.days.size
  page.heading("{day_names[day].upper_ascii()}: INTERVIEW {day + 1} OF {week.interview_count}", "=")
  if @guest is some(friend) { page.paragraph("{friend.title} takes a seat at the back.") }
}

// During an interview, the page ends with the question that the next answer will be filed under.
spec fn Game.asks(self, page: Page) -> Bool {
  if @stage is :answering(so_far) {
    page.blocks.last() is some(last) and last.text == @week.question(Paper.all[so_far.size]).text()
  }
}

fn Game.prompt(self, edit page: Page) {
  claim @asks(page)

  if @has_complaint() {
    page.paragraph("Misquoted? You can complain about one paper, as in /complain snoop.")
  }

  match @stage {
    :inviting => page.paragraph(
      "Who will you bring to hear today's interview: Gran, Gerald, Priya or nobody? "
        + "(Or /compare the papers with what you said.)"
    )
    :answering(so_far) => {
      if so_far.is_empty() { @print_venue(edit page) }

      paper = Paper.all[so_far.size]
      page.paragraph("{paper.reporter}, {paper.title}:")
      page.add(@week.question(paper).text(), "  ")
    }
    :studying => page.paragraph("The archive is open: try /compare 1, or /quit to leave.")
    :finished => {}
  }
}

fn Game.answer(edit self, edit page: Page, take interview: List<Exchange>, line: Str) {
  proved require @stage == :answering(interview)
  claim took_answer(old self, self, old interview, line)

  // The morning's papers are all printed, and they're about the interview that has just ended.
  claim Game.print_papers.calls.size == @week.days.size - (old @week).days.size
  claim before Game.print_papers(game, _, day, only) {
    day == game.week.days.size - 1 and only is none
  }

  question = @week.question(Paper.all[interview.size])
  answer = speech.words(line)
  interview.push(Exchange { asked: question.asked, question: question.text(), answer })
  if interview.size < Paper.all.size {
    @stage = :answering(interview)
    return
  }

  @week.go_to_press(interview)
  @stage = if @week.is_over() { :studying } else { :inviting }
  @print_papers(edit page, @week.days.size - 1, none)
  @overnight_beliefs = @beliefs
  @hear_from_friends(edit page)
  @print_appeal(edit page, @week.responses(@week.days.size - 1))
  if @week.is_over() { ending.print(edit page, @week, @beliefs) }
}

fn Game.print_appeal(self, edit page: Page, responses: [(Paper, Int)]) {
  page.heading("THE APPEAL: {pounds(@week.raised())} OF {pounds(fund.target)}", "-")
  for (paper, amount) in responses { page.add(fund.describe(paper, amount), "  ") }
}

fn print_reaction(edit page: Page, reaction: Reaction) {
  page.paragraph(reaction.speech, "  {reaction.friend.title}:".pad_end(10))
}

fn Game.hear_from_friends(edit self, edit page: Page) {
  proved require @week.days.size > 0
  claim have_reacted(old @beliefs, @beliefs, @week.days[@week.days.size - 1], @guest)
  claim identical(self, Game { ..old self, beliefs: @beliefs })

  page.heading("YOUR PHONE BUZZES", "-")
  for friend, edit beliefs in @beliefs {
    reaction = reactions.react(friend, beliefs, @week.days[@week.days.size - 1], @guest)
    print_reaction(edit page, reaction)
    beliefs = reaction.beliefs
  }
}

fn Game.invite(edit self, edit page: Page, line: Str) {
  claim took_invitation(old self, self, line)

  words = speech.words(line).map(word => word.text.lower_ascii())
  named = Friend.all.filter(friend => words.has(friend.name))
  is_clear = named.size == 1 and not invitations.has_objection(line)
  if not is_clear and not (named.is_empty() and invitations.means_nobody(line)) {
    page.paragraph("There is one spare chair. Type one name, or nobody.")
    return
  }

  @guest = named.first()
  @stage = :answering([])
}

fn Game.articles(self, day: Size, only: Paper?) -> List<Article> {
  require day < @week.days.size
  claim every written in result { @week.days[day].articles.has(written) }
  claim every written in @week.days[day].articles {
    if only is none or only == written.paper { result.has(written) }
  }

  @week.days[day].articles.filter(written => only is none or only == written.paper)
}

fn Game.print_papers(self, edit page: Page, day: Size, only: Paper?) {
  require day < @week.days.size

  // It prints that day's articles, and all that were asked for.
  claim before newsprint.print(_, written) { @week.days[day].articles.has(written) }
  claim every written in @week.days[day].articles {
    if only is none or only == written.paper { newsprint.print(article: written) called }
  }

  page.heading("{day_names[day + 1].upper_ascii()}: THE PAPERS", "=")
  for written in @articles(day, only) {
    newsprint.print(edit page, written)
    if @week.days[day].correction_in(written.paper) is some(correction) {
      newsprint.print_correction(edit page, correction)
    }
  }
}

fn Game.print_comparisons(self, edit page: Page, day: Size, only: Paper?) {
  require day < @week.days.size

  // Each article that was asked for is compared, and only with the interview that it came from.
  claim before compare.print_comparison(_, written, interview) {
    @week.days[day].articles.has(written) and interview == @week.days[day].interview
  }

  claim every wanted in @week.days[day].articles {
    if only is none or only == wanted.paper { compare.print_comparison(written: wanted) called }
  }

  page.heading("INTERVIEW {day + 1}: SAID AND PRINTED", "=")
  page.paragraph("The words that a paper kept are in [square brackets].")
  for written in @articles(day, only) {
    compare.print_comparison(edit page, written, @week.days[day].interview)
  }
}

// With no day, this shows the whole week, including any answers that haven't yet gone to press.
fn Game.print_transcripts(self, edit page: Page, only: Size?) {
  var interviews = @week.days.map(day => day.interview)
  if @stage is :answering(so_far) and not so_far.is_empty() { interviews.push(so_far) }
  if (only else 0) >= interviews.size { page.paragraph("That isn't on the record yet.") }

  for day, interview in interviews {
    if only is some(wanted) and wanted != day { continue }
    page.heading("INTERVIEW {day + 1}: THE TRANSCRIPT", "=")
    compare.print_transcript(edit page, interview)
  }
}

fn print_help(edit page: Page) {
  page.paragraph(instructions)
  for paper in Paper.all {
    wanted = Story.all.filter(story => story.paper == paper).map(stories.to_your_face)
    page.paragraph("{paper.title} would love to hear that {wanted.join("; or that ")}.")
  }

  print_friends(edit page)
  page.blank()
  for verb in Verb.all { page.add(verb.summary, "  /{verb.name}".pad_end(16)) }
  page.paragraph("Add an interview's number, or beacon, clash or snoop, as in /compare 1 snoop.")
}

fn Game.obey(edit self, edit page: Page, command: Command) {
  claim if command.verb == :complain {
    took_complaint(old self, self, command)
  } else {
    took_command(old self, self, command.verb == :quit)
  }

  named_day = command.days.last()
  paper = command.papers.last()
  day = named_day else max(@week.days.size - 1, 0)
  match command.verb {
    :compare | :papers if day >= @week.days.size => page.paragraph("That isn't in print yet.")
    :compare => @print_comparisons(edit page, day, paper)
    :papers => @print_papers(edit page, day, paper)
    :transcript => @print_transcripts(edit page, named_day)
    :complain => @complain(edit page, command)
    :help => print_help(edit page)
    :quit => @stage = :finished
  }
}

fn Game.take_line(edit self, edit page: Page, line: Str) {
  claim took_line(old self, self, line)

  command = commands.parse(line) catch mistake {
    page.paragraph("I don't know what {speech.text(speech.words(mistake.word))} means. Try /help.")
    return
  }

  if command is some(known) {
    @obey(edit page, known)
  } else if @stage is :answering(so_far) {
    @answer(edit page, so_far, line)
  } else if @stage is :inviting {
    @invite(edit page, line)
  }
}

pub fn Game.is_finished(self) -> Bool { @stage is :finished }

pub fn Game.respond(edit self, line: Str) -> Page {
  claim took_line(old self, self, line) and @asks(result)

  var page = Page()
  @take_line(edit page, line)
  @prompt(edit page)
  page
}
