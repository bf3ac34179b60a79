// What the people in your life know. Each reads one paper, and hears only the interviews that they
// come to.
import ./article { Article, Exchange }
import ./council { Correction }
import ./meaning
import ./stories { Paper, Remark, Story }
import ./week { Day }

pub table Friend | title: Str | paper: Paper | who: Str {
  gran           | "Gran"     | :beacon      | "who brought you up"
  gerald         | "Gerald"   | :clash       | "the giraffe"
  priya          | "Priya"    | :snoop       | "who runs the sanctuary"
}

// All that reaches one friend in a day. `heard` is none unless they were at the interview.
pub data Evidence { paper: Article, heard: List<Remark>? }

pub fn remarks_of(interview: [Exchange]) -> List<Remark> {
  // A guest hears all that each answer says, and nothing else.
  claim every exchange in interview {
    every remark in meaning.understand(exchange.answer, exchange.asked) { result.has(remark) }
  }

  claim every remark in result {
    any exchange in interview {
      meaning.understand(exchange.answer, exchange.asked).has(remark)
    }
  }

  interview.flat_map(exchange => meaning.understand(exchange.answer, exchange.asked))
}

pub fn evidence(friend: Friend, day: Day, guest: Friend?) -> Evidence {
  claim result.paper.paper == friend.paper and day.articles.has(result.paper)
  claim result.heard == if guest == friend { some(remarks_of(day.interview)) } else { none }

  paper = day.articles.first_where(written => written.paper == friend.paper)
    else panic("every paper comes out every day")
  Evidence { paper, heard: if guest == friend { remarks_of(day.interview) } else { none } }
}

// Someone who was there trusts their own ears over the paper, and accepts a denial to their face.
pub fn revise(beliefs: [Story], seen: Evidence) -> List<Story> {
  // Nobody gets an idea from nowhere, and a misquote never fools someone who was there.
  claim every story in result {
    beliefs.has(story)
      or if seen.heard is some(heard) {
        heard.has(Remark { story, stance: :stated })
      } else {
        any passage in seen.paper.passages {
          passage.remarks().has(Remark { story, stance: :stated })
        }
      }
  }

  // Someone who stayed away forgets nothing.
  claim if seen.heard is none {
    every story in beliefs { result.has(story) }
  }

  // They believe all that their paper's quotations state.
  claim if seen.heard is none {
    every passage in seen.paper.passages {
      if passage.remarks() returns remarks {
        every story: Story {
          if stories.states(remarks, story) { result.has(story) }
        }
      }
    }
  }

  // A guest believes all that was stated, and gives up a belief just when it was only denied.
  claim if seen.heard is some(heard) {
    every story: Story {
      if heard.has(Remark { story, stance: :stated }) {
        result.has(story)
      } else if beliefs.has(story) {
        result.has(story) != heard.has(Remark { story, stance: :denied })
      }
    }
  }

  if seen.heard is some(heard) {
    return Story.all.filter(story => {
      stories.states(heard, story)
        or (beliefs.has(story) and not heard.has(Remark { story, stance: :denied }))
    })
  }

  printed = seen.paper.passages.flat_map(passage => passage.remarks())
  prove every passage in seen.paper.passages {
    if passage.remarks() returns remarks {
      every remark in remarks { printed.has(remark) }
    }
  }

  Story.all.filter(story => beliefs.has(story) or stories.states(printed, story))
}

// `overnight` is what they believed before that morning, which didn't come from the article.
pub fn reconsider(beliefs: [Story], overnight: [Story], correction: Correction) -> List<Story> {
  // They believe all that the reprinted answers state, and get no idea from anywhere else.
  spec in_full = correction.remarks()
  claim every story: Story {
    if stories.states(in_full, story) { result.has(story) }
  }

  claim every story in result { beliefs.has(story) or stories.states(in_full, story) }

  // Otherwise they give up a belief just when it's withdrawn, and is new that morning.
  claim every story in beliefs {
    if not stories.states(in_full, story) {
      result.has(story) == (overnight.has(story) or not correction.withdrawn.has(story))
    }
  }

  reprinted = correction.remarks()
  Story.all.filter(story => {
    stories.states(reprinted, story)
      or (beliefs.has(story) and (overnight.has(story) or not correction.withdrawn.has(story)))
  })
}

// How believing a story changes what a friend thinks of you.
pub fn feeling(friend: Friend, story: Story) -> Int {
  match (friend, story.paper, story) {
    (:gran, :beacon, _) => 1
    (:gran, :clash, _) => -1
    (:gran, :snoop, _) => -2
    (:gerald, _, :praise) => 3
    (:gerald, _, :challenge) => -1
    (:gerald, :clash, _) => -2
    (:priya, _, :devotion) => 2
    (:priya, _, :encore) => 1
    (:priya, _, :doping | :quitting) => -1
    (:priya, :snoop, _) => -2
    else => 0
  }
}

pub fn warmth(friend: Friend, beliefs: [Story]) -> Int {
  beliefs.sum(story => feeling(friend, story))
}
