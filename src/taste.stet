// How well a fragment suits a paper's angle.
import ./fragments { Fragment }
import ./stories { Paper, Remark, Story }

// `old_news` has the stories that the paper has already printed as fact.
pub data Taste { paper: Paper, old_news: List<Story> = [] }

type Points = Int where 0 <= it <= 100
pub type Appeal = Int where 0 <= it <= 107

// The points for the feeblest thing that a paper can use, which is a denial.
pub const least_useful = 8

// A second fragment has to earn more than this, which only a statement on the paper's angle does.
pub const cost_of_joining = 18

// A denial is a story of sorts for a paper that wants dirt, but not for one that wants a hero.
pub fn Taste.points(self, remark: Remark) -> Points {
  if remark.story.paper != @paper { return 0 }

  match remark.stance {
    :stated => remark.story.weight * if @old_news.has(remark.story) { 10 } else { 20 }
    :supposed => 10
    :denied => if @paper == :beacon { 0 } else { least_useful }
  }
}

fn Taste.points_if_any(self, news: Remark?) -> Points {
  if news is some(remark) { @points(remark) } else { 0 }
}

// The remark that the paper would report, if it has a use for any.
pub fn Taste.news_in(self, remarks: [Remark]) -> Remark? {
  claim if result is some(news) { remarks.has(news) and @points(news) > 0 }
  claim every remark in remarks {
    @points(remark) <= if result is some(news) { @points(news) } else { 0 }
  }

  remarks.filter(remark => @points(remark) > 0).max_by(remark => @points(remark))
}

fn Taste.polish(self, fragment: Fragment) -> Int {
  helps_a_rival =
    fragment.remarks.any(remark => { remark.stance == :stated and remark.story.paper != @paper })

  (if helps_a_rival { 0 } else { 4 })
    + (if fragment.has_subject { 2 } else { 0 })
    + (if fragment.is_uncut() { 1 } else { 0 })
}

pub fn Taste.appeal(self, fragment: Fragment) -> Appeal {
  // Polish never outweighs substance: whatever suits the angle beats whatever doesn't.
  claim (result >= least_useful) == fragment.remarks.any(remark => @points(remark) > 0)

  @points_if_any(@news_in(fragment.remarks)) + @polish(fragment)
}

// The appeal of a fragment that's printed beside another, and gives `news` there. A paper doesn't
// join two fragments to make a story that neither has alone, so it's never worth more for that.
pub fn Taste.appeal_as(self, fragment: Fragment, news: Remark?) -> Appeal {
  claim result <= @appeal(fragment)
  claim if news is none { result < least_useful }

  min(@points_if_any(news) + @polish(fragment), @appeal(fragment))
}
