// The flow of a game: a line comes in, and a page goes out.
import ./article { Article, Exchange }
import ./commands { Command, Verb }
import ./compare
import ./newsprint
import ./page { Page }
import ./speech
import ./stories { Paper }
import ./week { Week, day_names }

type Stage = answering(so_far: List<Exchange>) | studying | finished

pub type Game { week: Week = Week(), stage: Stage = :answering([]) }

pub fn Game.new() -> Game { Game {} }

const introduction = """
  You have just run a marathon dressed as a rhinoceros, in aid of a rhino sanctuary. Your training
  partner, Gerald, ran as a giraffe and beat you by a neck. The zip is stuck, and here comes the
  press. The Beacon wants a hero, The Daily Clash wants a feud, and The Snoop wants a scandal.
  """

const instructions = """
  Answer each question on one line, in simple clauses, with as many ifs, buts and denials as you
  like. All three reporters hear every answer. They will never put a word in your mouth, but they
  do have scissors.
  """

pub fn Game.opening(self) -> Page {
  var page = Page()
  page.heading("THE RHINOCEROS SPEAKS OUT", "#")
  page.paragraph(introduction)
  page.paragraph(instructions)
  page.paragraph("I never gave up, and if Gerald is slow, he is still my friend.", "For example: ")
  page.paragraph("Type /help at any time for the commands.")
  @prompt(edit page)
  page
}

fn Game.today(self) -> Text { day_names[@week.days.size] }

fn Game.prompt(self, edit page: Page) {
  match @stage {
    :answering(so_far) => {
      if so_far.is_empty() {
        page.heading(
          "{@today().upper_ascii()}: INTERVIEW {@week.days.size + 1} OF {week.interview_count}",
          "=",
        )
      }

      paper = Paper.all[so_far.size]
      page.paragraph("{paper.reporter}, {paper.title}:")
      page.add(@week.question(paper).text(), "  ")
    }
    :studying => page.paragraph("The archive is open: try /compare 1, or /quit to leave.")
    :finished => {}
  }
}

fn Game.answer(edit self, edit page: Page, take interview: List<Exchange>, line: Str) {
  question = @week.question(Paper.all[interview.size])
  answer = speech.words(line)
  interview.push(Exchange { asked: question.asked, question: question.text(), answer })
  if interview.size < Paper.all.size {
    @stage = :answering(interview)
    return
  }

  @week.go_to_press(interview)
  @print_papers(edit page, @week.days.size - 1, none)
  @stage = if @week.is_over() { :studying } else { :answering([]) }
}

fn Game.articles(self, day: Size, only: Paper?) -> List<Article> {
  @week.days[day].articles.filter(written => only is none or only == written.paper)
}

fn Game.print_papers(self, edit page: Page, day: Size, only: Paper?) {
  page.heading("{day_names[day + 1].upper_ascii()}: THE PAPERS", "=")
  for written in @articles(day, only) { newsprint.print(edit page, written) }
}

fn Game.print_comparisons(self, edit page: Page, day: Size, only: Paper?) {
  page.heading("INTERVIEW {day + 1}: SAID AND PRINTED", "=")
  page.paragraph("The words that a paper kept are in [square brackets].")
  for written in @articles(day, only) {
    compare.print_comparison(edit page, written, @week.days[day].interview)
  }
}

// With no day, this shows the whole week, including any answers that haven't yet gone to press.
fn Game.print_transcripts(self, edit page: Page, only: Size?) {
  var interviews = @week.days.map(day => day.interview)
  if @stage is :answering(so_far) and not so_far.is_empty() { interviews.push(so_far) }
  if (only else 0) >= interviews.size { page.paragraph("That isn't on the record yet.") }

  for day, interview in interviews {
    if only is some(wanted) and wanted != day { continue }
    page.heading("INTERVIEW {day + 1}: THE TRANSCRIPT", "=")
    compare.print_transcript(edit page, interview)
  }
}

fn print_help(edit page: Page) {
  page.paragraph(instructions)
  page.blank()
  for verb in Verb.all { page.add(verb.summary, "  /{verb.name}".pad_end(16)) }
  page.paragraph("Add an interview's number, or beacon, clash or snoop, as in /compare 1 snoop.")
}

fn Game.obey(edit self, edit page: Page, command: Command) {
  day = command.day else max(@week.days.size - 1, 0)
  match command.verb {
    :compare | :papers if day >= @week.days.size => page.paragraph("That isn't in print yet.")
    :compare => @print_comparisons(edit page, day, command.paper)
    :papers => @print_papers(edit page, day, command.paper)
    :transcript => @print_transcripts(edit page, command.day)
    :help => print_help(edit page)
    :quit => @stage = :finished
  }
}

fn Game.take_line(edit self, edit page: Page, line: Str) {
  command = commands.parse(line) catch mistake {
    page.paragraph("I don't know what {speech.text(speech.words(mistake.word))} means. Try /help.")
    return
  }

  if command is some(known) {
    @obey(edit page, known)
  } else if @stage is :answering(so_far) {
    @answer(edit page, so_far, line)
  }
}

pub fn Game.is_finished(self) -> Bool { @stage is :finished }

pub fn Game.respond(edit self, line: Str) -> Page {
  var page = Page()
  @take_line(edit page, line)
  @prompt(edit page)
  page
}
