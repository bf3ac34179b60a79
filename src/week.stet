// The record of the week so far: each day's interview, and the articles that were written from it.
import ./article { Article, Exchange }
import ./questions { Question }
import ./quote
import ./stories { Paper }
import ./taste { Taste }

// Each day's interview is in the next morning's papers.
pub const day_names: List<Text> = ["Sunday", "Monday", "Tuesday", "Wednesday", "Thursday"]
pub const interview_count = 4

pub data Day { interview: List<Exchange>, articles: List<Article> }

spec fn quotes_faithfully(written: Article, interview: [Exchange]) -> Bool {
  every passage in written.passages {
    passage.source < interview.size
      and quote.is_faithful(passage.quote, interview[passage.source].answer)
  }
}

pub type Week { pub readonly days: List<Day> = [] }
  // Every quotation on file is faithful to the transcript that's filed with it.
  claim every day in @days {
    every written in day.articles { quotes_faithfully(written, day.interview) }
  }

pub fn Week.new() -> Week { Week {} }

pub fn Week.is_over(self) -> Bool { @days.size >= interview_count }

pub fn Week.back_issues(self, paper: Paper) -> List<Article> {
  @days.flat_map(day => day.articles).filter(written => written.paper == paper)
}

pub fn Week.question(self, paper: Paper) -> Question { questions.next(paper, @back_issues(paper)) }

fn Week.taste(self, paper: Paper) -> Taste {
  Taste { paper, old_news: @back_issues(paper).flat_map(written => written.revelations()) }
}

pub fn Week.go_to_press(edit self, interview: [Exchange]) {
  // The interview is filed whole, and nothing that's already on file changes.
  claim @days.size == (old @days).size + 1 and @days[..@days.size - 1] == old @days
  claim @days[@days.size - 1].interview == interview

  articles = Paper.all.map(paper => article.write(interview, @taste(paper)))
  @days.push(Day { interview, articles })
}
