// The flow of a game: a line comes in, and a page goes out.
import ./article { Exchange }
import ./newsprint
import ./page { Page }
import ./speech
import ./stories { Paper }
import ./week { Week, day_names }

type Stage = answering(so_far: List<Exchange>) | finished

pub type Game { week: Week = Week(), stage: Stage = :answering([]) }

pub fn Game.new() -> Game { Game {} }

const introduction = """
  You have just run a marathon dressed as a rhinoceros, in aid of a rhino sanctuary. Your training
  partner, Gerald, ran as a giraffe and beat you by a neck. The zip is stuck, and here comes the
  press. The Beacon wants a hero, The Daily Clash wants a feud, and The Snoop wants a scandal.
  """

const instructions = """
  Answer each question on one line, in simple clauses, with as many ifs, buts and denials as you
  like. All three reporters hear every answer. They will never put a word in your mouth, but they
  do have scissors.
  """

pub fn Game.opening(self) -> Page {
  var page = Page()
  page.heading("THE RHINOCEROS SPEAKS OUT", "#")
  page.paragraph(introduction)
  page.paragraph(instructions)
  page.paragraph("I never gave up, and if Gerald is slow, he is still my friend.", "For example: ")
  @prompt(edit page)
  page
}

fn Game.today(self) -> Text { day_names[@week.days.size] }

fn Game.prompt(self, edit page: Page) {
  match @stage {
    :answering(so_far) => {
      if so_far.is_empty() { page.heading("{@today().upper_ascii()}: THE INTERVIEW", "=") }
      paper = Paper.all[so_far.size]
      page.paragraph("{paper.reporter}, {paper.title}:")
      page.add(@week.question(paper).text(), "  ")
    }
    :finished => {}
  }
}

fn Game.answer(edit self, edit page: Page, take interview: List<Exchange>, line: Str) {
  question = @week.question(Paper.all[interview.size])
  answer = speech.words(line)
  interview.push(Exchange { asked: question.asked, question: question.text(), answer })
  if interview.size < Paper.all.size {
    @stage = :answering(interview)
    return
  }

  @week.go_to_press(interview)
  @print_papers(edit page, @week.days.size - 1)
  @stage = if @week.is_over() { :finished } else { :answering([]) }
}

fn Game.print_papers(self, edit page: Page, day: Size) {
  page.heading("{day_names[day + 1].upper_ascii()}: THE PAPERS", "=")
  for written in @week.days[day].articles { newsprint.print(edit page, written) }
}

pub fn Game.is_finished(self) -> Bool { @stage is :finished }

pub fn Game.respond(edit self, line: Str) -> Page {
  var page = Page()
  match @stage {
    :answering(so_far) => @answer(edit page, so_far, line)
    :finished => {}
  }

  @prompt(edit page)
  page
}
