// What a friend says to you once the papers are out, or a correction.
import ./council { Correction }
import ./friends { Evidence, Friend, feeling }
import ./stories { Story, to_your_face }
import ./week { Day }

pub data Reaction { friend: Friend, beliefs: List<Story>, speech: Text }

// What a friend says on coming to believe a story, if they have something special to say.
table outburst(friend: Friend, story: Story) -> Str? {
  :gran   | :courage    => "Your poor feet! I'm posting you a bowl."
  :gran   | :devotion   => "All for those animals. You were just the same about the hamster."
  :gran   | :rescue     => "Going to someone's aid, and in that outfit! I've told the whole bus."
  :gran   | :glory      => "A hero! I've had it laminated."
  :gran   | :gratitude  => "You remembered to say thank you. I taught you that."
  :gran   | :praise     => "Such nice things about Gerald. I do hope someone tells him."
  :gran   | :encore     => "Running again! I'd better start knitting a horn warmer."
  :gerald | :challenge  => "A score to settle? I thought it was a fun run."
  :gerald | :insult     => "So that's what you think of me. My patients read this, you know."
  :gerald | :grudge     => "You can't stand me? I lent you my good socks."
  :gerald | :scuffle    => "We came to blows? I can't even lift my arms in that costume."
  :gerald | :accusation => "Me, break the rules? I stopped at the red lights."
  :gerald | :praise     => "You said that about me? Excuse me. Something in my eye holes."
  :priya  | :ride       => "You rode? People sponsored you by the mile, not by the stop."
  :priya  | :theft      => "The donations! I have an auditor in my office, eating my biscuits."
  :priya  | :doping     => "We gave you a bottle of water. What did you put in it?"
  :priya  | :quitting   => "You gave up? We have two thousand mugs that say UNSTOPPABLE."
  :priya  | :fraud      => "A cheat! The trustees want your picture out of the gift shop."
  :priya  | :contempt   => "No time for us? We named a dung heap after you. It's an honour."
  :priya  | :devotion   => "It really was for the rhinos. I'll tell them tonight."
  :priya  | :encore     => "And you'll run again! I've already sent off the form."
  _       | _           => none
}

table small_talk(friend: Friend, is_cold: Bool) -> Str {
  :gran   | false => "Nothing new, but I bought six copies anyway."
  :gran   | true  => "I've turned your photograph to face the wall."
  :gerald | false => "Nothing in that to fall out over. Still on for a jog on Friday?"
  :gerald | true  => "I'm still waiting for an explanation. To my face, if you can reach."
  :priya  | false => "Nothing we can't survive. Do keep it that way."
  :priya  | true  => "The trustees haven't forgotten the last lot."
}

// Gerald doesn't speak of himself by name.
pub fn in_their_words(friend: Friend, story: Story) -> Text {
  if friend != :gerald { return to_your_face(story) }
  if story == :accusation {
    "I broke the rules"
  } else {
    to_your_face(story).replace("Gerald", "me")
  }
}

fn on_the_paper(friend: Friend, seen: Evidence) -> Text {
  title = seen.paper.paper.title
  opening = if seen.heard is none {
    "I've read {title}."
  } else {
    "I was there, and I heard it all."
  }

  lead = seen.paper.lead else return opening
  story = in_their_words(friend, lead.news.story)
  if seen.heard is some(heard) {
    if lead.news.stance != :stated or heard.has(lead.news) { return opening }
    return "{opening} {title} has you saying {lead.quote.text()}, and I know you meant no such thing."
  }

  match lead.news.stance {
    :stated => "{opening} It says that {story}, and quotes you: {lead.quote.text()}."
    :supposed => "{opening} It says you hinted that {story}."
    :denied => "{opening} It says you deny that {story}."
  }
}

// What a friend says about the stories that they've given up or learned, of those they care about.
fn on_changes(friend: Friend, before: [Story], beliefs: [Story]) -> List<Text> {
  dropped = before.filter(story => not beliefs.has(story) and feeling(friend, story) != 0)
  learned = beliefs
    .filter(story => not before.has(story) and feeling(friend, story) != 0)
    .sorted_by(story => (-feeling(friend, story).abs(), -story.weight))

  var sentences = List<Text>()
  for story in dropped {
    sentences.push("So it isn't true that {in_their_words(friend, story)}. I believe you.")
  }

  for story in learned.first_items(2) {
    line = outburst(friend, story).map(line => copy line)
    sentences.push(line else "So {in_their_words(friend, story)}. I didn't bring you up for that.")
  }

  sentences
}

fn respond(friend: Friend, before: [Story], seen: Evidence) -> Reaction {
  claim result.beliefs == friends.revise(before, seen)

  beliefs = friends.revise(before, seen)
  var sentences = on_changes(friend, before, beliefs)
  if sentences.is_empty() {
    sentences.push(small_talk(friend, friends.warmth(friend, beliefs) < 0))
  }

  Reaction { friend, beliefs, speech: "{on_the_paper(friend, seen)} {sentences.join(" ")}" }
}

pub fn react(friend: Friend, beliefs: [Story], day: Day, guest: Friend?) -> Reaction {
  claim result.beliefs == friends.revise(beliefs, friends.evidence(friend, day, guest))

  respond(friend, beliefs, friends.evidence(friend, day, guest))
}

pub fn react_to_correction(
  friend: Friend,
  before: [Story],
  overnight: [Story],
  correction: Correction,
) -> Reaction {
  claim result.beliefs == friends.reconsider(before, overnight, correction)

  beliefs = friends.reconsider(before, overnight, correction)
  var sentences = on_changes(friend, before, beliefs)
  if sentences.is_empty() { sentences.push("It changes nothing.") }
  Reaction { friend, beliefs, speech: "I've read the correction. {sentences.join(" ")}" }
}

// Change anything about a day but a friend's own paper, such as what was really said, or the other
// papers. If the friend wasn't there, they believe the same, and say the same, word for word.
pub proof fn absent_friends_know_only_their_paper(
  friend: Friend,
  beliefs: [Story],
  one: Day,
  another: Day,
  guest: Friend?,
) {
  require guest != friend
  require one.articles.first_where(written => written.paper == friend.paper)
    == another.articles.first_where(written => written.paper == friend.paper)

  claim if react(friend, beliefs, one, guest) returns first {
    if react(friend, beliefs, another, guest) returns second { first == second }
  }
}
