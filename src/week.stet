// The record of the week so far: each day's interview, and the articles that were written from it.
import ./article { Article, Exchange }
import ./fund
import ./questions { Question }
import ./quote
import ./stories { Paper, Story }
import ./taste { Taste }

// Each day's interview is in the next morning's papers.
pub const day_names: List<Text> = ["Sunday", "Monday", "Tuesday", "Wednesday", "Thursday"]
pub const interview_count = 4

pub data Day { interview: List<Exchange>, articles: List<Article> }

spec fn quotes_faithfully(written: Article, interview: [Exchange]) -> Bool {
  every passage in written.passages {
    passage.source < interview.size
      and quote.is_faithful(passage.quote, interview[passage.source].answer)
  }
}

pub type Week { pub readonly days: List<Day> = [] }
  // Every quotation on file is faithful to the transcript that's filed with it.
  claim every day in @days {
    every written in day.articles { quotes_faithfully(written, day.interview) }
  }

pub fn Week.new() -> Week { Week {} }

pub fn Week.is_over(self) -> Bool { @days.size >= interview_count }

pub fn Week.back_issues(self, paper: Paper) -> List<Article> {
  @days.flat_map(day => day.articles).filter(written => written.paper == paper)
}

pub fn Week.question(self, paper: Paper) -> Question { questions.next(paper, @back_issues(paper)) }

// The stories that were printed as fact before a day's articles.
fn Week.old_news(self, day: Size) -> List<Story> {
  @days[..day].flat_map(earlier => earlier.articles.flat_map(written => written.revelations()))
}

// What each paper's readers gave, or took back, on reading a day's articles.
pub fn Week.responses(self, day: Size) -> List<(Paper, Int)> {
  @days[day].articles.map(written => (written.paper, fund.response(written, @old_news(day))))
}

pub fn Week.raised(self) -> Int {
  var total = fund.pledged
  for day in 0..@days.size { total += @responses(day).sum(((_, amount)) => amount) }
  total
}

pub fn Week.go_to_press(edit self, interview: [Exchange]) {
  // The interview is filed whole, and nothing that's already on file changes.
  claim @days.size == (old @days).size + 1 and @days[..@days.size - 1] == old @days
  claim @days[@days.size - 1].interview == interview

  old_news = @old_news(@days.size)
  articles =
    Paper.all.map(paper => article.write(interview, Taste { paper, old_news: copy old_news }))
  @days.push(Day { interview, articles })
}
