// The sanctuary's appeal, in pounds. Donors are readers, so only what's printed moves it.
import ./article { Article }
import ./stories { Paper, Story }

pub const pledged = 3000
pub const target = 5000

// A feud brings money in too, since readers like to pick a side.
table pounds_per_weight(paper: Paper) -> Int {
  :beacon => 100
  :clash  => 50
  :snoop  => -100
}

// What a paper's readers do on a day when it has no new story.
fn without_news(written: Article) -> Int {
  match (written.paper, written.lead.map(lead => lead.news.stance)) {
    (:beacon | :clash, some(:stated)) => 50
    (:beacon | :clash, _) => 0
    (:snoop, some(:stated)) => -150
    (:snoop, some(:denied)) => -50
    (:snoop, some(:supposed) | none) => -100
  }
}

fn worth(story: Story, paper: Paper) -> Int { story.weight * pounds_per_weight(paper) }

// The stories that an article is the first to print as fact.
fn fresh_stories(written: Article, old_news: [Story]) -> List<Story> {
  written.revelations().filter(story => not old_news.has(story))
}

// What readers give, or take back, over an article. `old_news` is what they had already been told.
pub fn response(written: Article, old_news: [Story]) -> Int {
  fresh = fresh_stories(written, old_news)
  if fresh.is_empty() { return without_news(written) }
  fresh.sum(story => worth(story, written.paper))
}

// What they do on reading that some of the article is withdrawn. Only half of them find it.
pub fn second_thoughts(written: Article, old_news: [Story], withdrawn: [Story]) -> Int {
  undone = fresh_stories(written, old_news).filter(story => withdrawn.has(story))
  -undone.sum(story => worth(story, written.paper) / 2)
}

pub fn pounds(amount: Int) -> Text { "£{amount.with_commas()}" }

pub fn describe(paper: Paper, amount: Int) -> Text {
  match amount.sign() {
    1 => "Readers of {paper.title} give {pounds(amount)}."
    -1 => "Readers of {paper.title} take back {pounds(-amount)}."
    else => "Readers of {paper.title} turn the page."
  }
}
