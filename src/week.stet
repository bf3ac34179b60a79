// The record of the week so far: each day's interview, its articles, and any ruling on one of them.
import ./article { Article, Exchange }
import ./council { Correction, Ruling }
import ./fund
import ./questions { Question }
import ./quote
import ./stories { Paper, Story }
import ./taste { Taste }

// Each day's interview is in the next morning's papers.
pub const day_names: List<Text> = ["Sunday", "Monday", "Tuesday", "Wednesday", "Thursday"]
pub const interview_count = 4

// `old_news` has the stories that were printed as fact before that day's articles.
// `ruling` is none unless I have complained about one of them.
pub data Day {
  interview: List<Exchange>,
  articles: List<Article>,
  old_news: List<Story> = [],
  ruling: Ruling? = none,
}

pub fn Day.correction_in(self, paper: Paper) -> read Correction? {
  claim if result is some(found) { found.paper == paper and @ruling == Ruling.upheld(found) }
  claim if @ruling is some(:upheld(filed)) and filed.paper == paper { result is not none }

  if @ruling is some(:upheld(correction)) and correction.paper == paper { correction } else { none }
}

spec fn quotes_faithfully(written: Article, interview: [Exchange]) -> Bool {
  every passage in written.passages {
    passage.source < interview.size
      and quote.is_faithful(passage.quote, interview[passage.source].answer)
  }
}

// Each article is just what its paper writes, so all that `article.write` claims is true of it.
spec fn is_covered(day: Day) -> Bool {
  every written in day.articles {
    day.interview.any(exchange => exchange.asked.paper == written.paper)
      and written
        == article.write(day.interview, Taste { paper: written.paper, old_news: day.old_news })
  }
}

spec fn has_every_paper(day: Day) -> Bool {
  day.articles.size == Paper.all.size and every at, written in day.articles {
    written.paper == Paper.all[at] and article.is_on_angle(written)
  }
}

spec fn reveals(day: Day, story: Story) -> Bool {
  any written in day.articles {
    any passage in written.passages { stories.states(passage.news, story) }
  }
}

pub type Week { pub readonly days: List<Day> = [] }
  // Every quotation on file is faithful to the transcript that's filed with it.
  claim every day in @days {
    every written in day.articles { quotes_faithfully(written, day.interview) }
  }

  // Each paper came out once a day, with its own article on that day's interview.
  claim every day in @days { has_every_paper(day) and is_covered(day) }

  // A paper counts as old news just what was printed as fact on an earlier day.
  claim every at, day in @days {
    every story: Story {
      day.old_news.has(story) == any earlier in 0..at { reveals(@days[earlier], story) }
    }
  }

// Every quotation on file is its paper's best, of the answer and the day that it's credited to.
pub proof fn quotations_on_file_are_best(week: Week, day: Size, at: Size) {
  require day < week.days.size and at < week.days[day].articles.size

  spec filed = week.days[day]
  spec taste = Taste { paper: Paper.all[at], old_news: filed.old_news }
  claim if article.write(filed.interview, taste) returns _ {
    article.is_best_coverage(filed.articles[at], filed.interview, taste)
  }
}

pub fn Week.new() -> Week { Week {} }

pub fn Week.is_over(self) -> Bool { @days.size >= interview_count }

pub fn Week.back_issues(self, paper: Paper) -> List<Article> {
  // These are the paper's own articles, one for each day, and oldest first.
  claim result.size == @days.size
  claim every at, written in result {
    written.paper == paper and @days[at].articles.has(written) and article.is_on_angle(written)
  }

  @days.map(day => day.articles[Int(paper)])
}

pub fn Week.question(self, paper: Paper) -> Question {
  claim result.asked.paper == paper

  // The last headline's quotation is read back just when this paper hasn't corrected it.
  claim if @days.last() is some(day) and day.articles[Int(paper)].lead is some(lead) {
    (result.cited is none)
      == (day.ruling is some(:upheld(filed))
        and filed.paper == paper
        and any reprint in filed.reprints { reprint.source == lead.source })
  }

  correction = if @days.last() is some(day) { day.correction_in(paper) } else { none }
  questions.next(paper, @back_issues(paper), correction)
}

// Change anything about a week but a paper's own articles and corrections, such as what was really
// said, or the other papers. Its reporter asks the same, word for word.
pub proof fn reporters_know_only_their_paper(paper: Paper, one: Week, another: Week) {
  require one.days.size == another.days.size
  require every day in 0..one.days.size {
    one.days[day].articles[Int(paper)] == another.days[day].articles[Int(paper)]
      and one.days[day].correction_in(paper) == another.days[day].correction_in(paper)
  }

  claim if one.question(paper) returns first {
    if another.question(paper) returns second { first == second }
  }
}

// The stories that have been printed as fact.
fn revealed(days: [Day]) -> List<Story> {
  claim every story: Story {
    result.has(story) == any day in days { reveals(day, story) }
  }

  days.flat_map(day => day.articles.flat_map(written => written.revelations()))
}

fn cover(interview: [Exchange], old_news: [Story]) -> Day {
  claim result.interview == interview and result.old_news == old_news and result.ruling is none
  claim has_every_paper(result) and is_covered(result)
  claim every written in result.articles { quotes_faithfully(written, interview) }

  articles =
    Paper.all.map(paper => article.write(interview, Taste { paper, old_news: copy old_news }))
  Day { interview, articles, old_news }
}

// What each paper's readers gave, or took back, on reading a day's articles.
pub fn Week.responses(self, day: Size) -> List<(Paper, Int)> {
  @days[day].articles.map(written => (written.paper, fund.response(written, @days[day].old_news)))
}

// What the readers of that day's correction gave, or took back, if it had one.
pub fn Day.second_thoughts(self) -> Int {
  some(:upheld(correction)) = @ruling else return 0
  fund.second_thoughts(@articles[Int(correction.paper)], @old_news, correction.withdrawn)
}

pub fn Week.raised(self) -> Int {
  var total = fund.pledged
  for at, day in @days {
    total += @responses(at).sum(((_, amount)) => amount) + day.second_thoughts()
  }

  total
}

// The reporters have asked in turn, each the question that follows from the coverage so far.
pub spec fn Week.has_asked(self, interview: [Exchange]) -> Bool {
  interview.size <= Paper.all.size and every at, exchange in interview {
    exchange.asked == @question(Paper.all[at]).asked
      and exchange.question == @question(Paper.all[at]).text()
  }
}

pub fn Week.go_to_press(edit self, interview: [Exchange]) {
  proved require interview.size == Paper.all.size and @has_asked(interview)

  // The interview is filed whole, and nothing that's already on file changes.
  claim @days.size == (old @days).size + 1 and @days[..@days.size - 1] == old @days
  claim @days[@days.size - 1].interview == interview and @days[@days.size - 1].ruling is none

  @days.push(cover(interview, revealed(@days)))
}

// The latest day has gained the ruling on that paper's article, and nothing else on file has
// changed.
pub spec fn has_ruled(before: Week, after: Week, paper: Paper) -> Bool {
  last = before.days.size - 1
  last >= 0
    and after.days.size == before.days.size
    and after.days[..last] == before.days[..last]
    and after.days[last] == Day { ..before.days[last], ruling: after.days[last].ruling }
    and after.days[last].ruling
      == match council.correction_of(
        before.days[last].articles[Int(paper)],
        before.days[last].interview,
      ) {
        some(correction) => Ruling.upheld(correction)
        none => Ruling.thrown_out
      }
}

pub fn Week.hear_complaint(edit self, paper: Paper) {
  proved require @days.last() is some(latest) and latest.ruling is none
  claim has_ruled(old self, self, paper)

  edit day = @days[@days.size - 1]
  day.ruling = match council.correction_of(day.articles[Int(paper)], day.interview) {
    some(correction) => Ruling.upheld(correction)
    none => Ruling.thrown_out
  }
}
