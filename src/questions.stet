// What the reporters ask. They're given the coverage so far, and no transcript.
import ./article { Article, Lead }
import ./council { Correction }
import ./quote { Quote }
import ./stories { Paper, Remark, Story, to_your_face }

// A yes to `wording` would confirm `asked`. `cited` is a quotation that the reporter reads back.
pub data Question { asked: Story, preamble: Text, cited: Quote?, wording: Text }

table plain_question(story: Story) -> Str {
  :courage    => "Twenty-six miles in that suit! Did it hurt? Tell us what it was like."
  :devotion   => "What drives you? Was it all for the rhinos?"
  :rescue     => "A runner fell at mile 18, and people saw something grey. Did you help?"
  :glory      => "Children are drawing pictures of you. Are you a hero?"
  :gratitude  => "Is there anyone you would like to thank?"
  :praise     => "You trained with Gerald all winter. Is he a good friend?"
  :encore     => "Will we see that horn on the start line next year?"
  :challenge  => "Gerald the Giraffe beat you by a neck. Do you want a rematch?"
  :insult     => "Be honest. Is Gerald a bit ridiculous?"
  :grudge     => "You and Gerald left in separate cars. Do you hate him?"
  :scuffle    => "There is yellow fur on your horn. Did you and Gerald come to blows?"
  :accusation => "Gerald ran the last mile very fast for a dentist. Did he cheat?"
  :ride       => "Something large and grey was seen near the number 42 stop. Did you take the bus?"
  :theft      => "Your collecting bucket came back rather light. Did you take the money?"
  :doping     => "The course passes eleven pubs. Did you stop for a beer?"
  :quitting   => "You were seen lying in a hedge at mile 20. Did you give up?"
  :fraud      => "Nobody can see who is inside that suit. Are you a fraud?"
  :contempt   => "You have never been to see the animals. Are you sick of the charity?"
}

data FollowUp { asked: Story, wording: Str }

// Where each story leads, once it's in print.
table follow_up(story: Story) -> FollowUp {
  :courage    => then(:devotion, "Nobody suffers like that for nothing. Was it for the rhinos?")
  :devotion   => then(:rescue, "And your heart goes out to people too. Did you help anyone?")
  :rescue     => then(:glory, "There's a word for people who do that. Are you a hero?")
  :glory      => then(:gratitude, "No hero does it alone. Is there anyone you want to thank?")
  :gratitude  => then(:praise, "So many people behind you! Is Gerald a friend as well?")
  :praise     => then(:encore, "What a pair you make. Will you run with him next year?")
  :encore     => then(:devotion, "All that, twice! Is it for the rhinos?")
  :challenge  => then(:insult, "Fighting talk. So you think he's slow?")
  :insult     => then(:grudge, "That sounds personal. Do you hate him?")
  :grudge     => then(:scuffle, "Feelings like that boil over. Did it come to blows?")
  :scuffle    => then(:accusation, "Something must have started it. Did he cheat?")
  :accusation => then(:grudge, "That's quite a charge. Do you hate him for it?")
  :ride       => then(:theft, "That suit has no pockets. Did the fare come out of the donations?")
  :theft      => then(:doping, "It must have gone on something. Was it beer?")
  :doping     => then(:quitting, "That would explain the hedge at mile 20. Did you give up?")
  :quitting   => then(:fraud, "And yet there's a medal round your neck. Did you cheat?")
  :fraud      => then(:contempt, "So much for the good cause. Do you despise the charity?")
  :contempt   => then(:theft, "Then why carry the bucket? Did you keep the money?")
}

fn then(asked: Story, wording: Str) -> FollowUp { FollowUp { asked, wording } }

fn times_asked(story: Story, past: [Article]) -> Int {
  claim result == askings(story, past)

  past.count(old => old.asked == story)
}

fn is_printed(story: Story, past: [Article]) -> Bool {
  claim result == was_printed(story, past)

  past.any(old => old.revelations().has(story))
}

spec fn was_printed(story: Story, past: [Article]) -> Bool {
  opaque
  any written in past {
    any passage in written.passages { passage.news.has(Remark { story, stance: :stated }) }
  }
}

spec fn askings(story: Story, past: [Article]) -> Int {
  past.count(written => written.asked == story)
}

// A story that hasn't been printed is fresher than one that has, and then one that's asked less.
spec fn is_no_staler(story: Story, other: Story, past: [Article]) -> Bool {
  if was_printed(story, past) == was_printed(other, past) {
    askings(story, past) <= askings(other, past)
  } else {
    was_printed(other, past)
  }
}

spec fn is_freshest(asked: Story, paper: Paper, past: [Article]) -> Bool {
  asked.paper == paper and every other: Story {
    if other.paper == paper { is_no_staler(asked, other, past) }
  }
}

// A reporter follows up a story that was printed, presses once on a denial or a hint, and otherwise
// moves to a fresh story.
spec fn follows_from(asked: Story, news: Remark, paper: Paper, past: [Article]) -> Bool {
  (lead_on, most) = if news.stance == :stated {
    (follow_up(news.story).asked, 0)
  } else {
    (news.story, 1)
  }

  if not was_printed(lead_on, past) and askings(lead_on, past) <= most {
    asked == lead_on
  } else {
    is_freshest(asked, paper, past)
  }
}

// The words put to me are those that a yes would confirm.
spec fn is_well_put(question: Question) -> Bool {
  question.wording.ends_with(plain_question(question.asked)) or any story: Story {
    follow_up(story).asked == question.asked and follow_up(story).wording == question.wording
  }
}

// The paper's first story of those that it has done least with.
fn freshest(paper: Paper, past: [Article]) -> Story {
  claim is_freshest(result, paper, past)

  own = Story.all.filter(story => story.paper == paper)
  chosen = own.min_by(story => (is_printed(story, past), times_asked(story, past)))
    else panic("every paper has stories")

  prove every other in own { is_no_staler(chosen, other, past) }
  chosen
}

fn reminder(news: Remark) -> Text {
  claim not result.has('"')

  gist = to_your_face(news.story)
  match news.stance {
    :stated => "Our readers now know that {gist}. You said"
    :supposed => "Our readers saw you hint that {gist}. You said"
    :denied => "Our readers saw you deny that {gist}. You said"
  }
}

// The reporters' own words have no quotation marks.
proof fn is_unquoted(story: Story) {
  claim not plain_question(story).has('"')
  claim not follow_up(story).wording.has('"')
  claim not to_your_face(story).has('"')
}

// A paper that's short of stories can come straight back to the one that it last asked about.
fn is_repeat(asked: Story, past: [Article]) -> Bool { past.last()?.asked == asked }

fn following(paper: Paper, lead: Lead, past: [Article]) -> Question {
  claim follows_from(result.asked, lead.news, paper, past) and is_well_put(result)
  claim result.cited == lead.quote and not result.preamble.has('"') and not result.wording.has('"')

  story = lead.news.story
  next = follow_up(story)
  var asked = freshest(paper, past)
  opening = if is_repeat(asked, past) { "Once more." } else { "Moving on." }
  var wording = "{opening} {plain_question(asked)}"
  proof is_unquoted(asked)
  proof is_unquoted(story)
  if lead.news.stance == :stated {
    if not is_printed(next.asked, past) and times_asked(next.asked, past) == 0 {
      asked = next.asked
      wording = next.wording
    }
  } else if times_asked(story, past) < 2 and not is_printed(story, past) {
    asked = story
    wording = "That won't satisfy them, so in your own words, please. {plain_question(story)}"
  }

  Question { asked, preamble: reminder(lead.news), cited: lead.quote, wording }
}

// What's said before asking about `asked`, when the last question, about `wasted`, made no
// headline.
fn regret(wasted: Story, asked: Story, past: [Article]) -> Text {
  claim not result.has('"')

  letdown = if is_printed(wasted, past) {
    "Our readers learned nothing new."
  } else {
    "Our readers still don't know whether {to_your_face(wasted)}."
  }

  letdown + if is_repeat(asked, past) { " Let's try again." } else { " Let's try another." }
}

// No correction has reprinted the answer behind the headline.
spec fn stands(lead: Lead, correction: Correction?) -> Bool {
  if correction is some(printed) {
    every reprint in printed.reprints { reprint.source != lead.source }
  }
}

// Two answers can give the same quotation, so this goes by the answer and not by the words.
fn is_corrected(lead: Lead, correction: Correction?) -> Bool {
  correction is some(printed) and printed.reprints.any(reprint => reprint.source == lead.source)
}

// `past` has the paper's own articles, oldest first, and `correction` is of the last of them.
pub fn next(paper: Paper, past: [Article], correction: Correction? = none) -> Question {
  proved require every written in past { written.paper == paper and article.is_on_angle(written) }
  claim result.asked.paper == paper and is_well_put(result)
  claim if past.last() is some(last) and last.lead is some(lead) and stands(lead, correction) {
    follows_from(result.asked, lead.news, paper, past)
  } else {
    is_freshest(result.asked, paper, past)
  }

  // Nobody asks about what the paper has already printed as fact, while it has any other story.
  claim if was_printed(result.asked, past) {
    every story: Story {
      if story.paper == paper { was_printed(story, past) }
    }
  }

  // A reporter reads back the quotation under the last headline, unless it has been corrected, and
  // never any other.
  claim result.cited
    == if past.last() is some(last) and last.lead is some(lead) and stands(lead, correction) {
      some(lead.quote)
    } else {
      none
    }

  claim not result.preamble.has('"') and not result.wording.has('"')

  if past.last() is some(last) and last.lead is some(lead) and not is_corrected(lead, correction) {
    return following(paper, lead, past)
  }

  asked = freshest(paper, past)
  proof is_unquoted(asked)
  preamble = match past.last() {
    some(last) if last.lead is none => regret(last.asked, asked, past)
    some(_) => "We have had to print a correction, so let's start afresh."
    none => ""
  }

  Question { asked, preamble, cited: none, wording: plain_question(asked) }
}

pub fn Question.text(self) -> Text {
  // The quotation is read back exactly, and no other is added.
  claim if @cited is some(quote) {
    result == "{@preamble} {quote.text()}. {@wording}"
  } else if result.has('"') {
    @preamble.has('"') or @wording.has('"')
  }

  if @cited is some(quote) {
    "{@preamble} {quote.text()}. {@wording}"
  } else {
    "{@preamble} {@wording}".trim()
  }
}
