// How the week turned out.
import ./compare
import ./friends { Friend }
import ./fund { pounds }
import ./page { Page }
import ./stories { Story }
import ./week { Week }

type Mood = cold | cool | warm

fn mood(warmth: Int) -> Mood {
  if warmth > 0 { :warm } else if warmth == 0 { :cool } else { :cold }
}

table epilogue(friend: Friend, mood: Mood) -> Str {
  :gran   | :warm => "Gran has started a scrapbook, and stops strangers to show it to them."
  :gran   | :cool => "Gran asks whether you did anything nice at the weekend."
  :gran   | :cold => "Gran tells the neighbours that it was some other rhinoceros."
  :gerald | :warm => "Gerald has entered you both for next year, as the two ends of a zebra."
  :gerald | :cool => "Gerald nods to you in the park. At his height it is hard to miss."
  :gerald | :cold => "Gerald has moved your check-up to half past six in the morning."
  :priya  | :warm => "Priya names the new calf after you. It is a great deal better looking."
  :priya  | :cool => "Priya sends the standard letter of thanks."
  :priya  | :cold => "Priya would like the suit back, as soon as you can get out of it."
}

fn outcome(total: Int) -> Text {
  raised = "The appeal closes at {pounds(total)}"
  if total >= fund.target {
    "{raised}. The rhinos get their new mud wallow, and never read a word about it."
  } else if total >= fund.pledged {
    "{raised}, which is {pounds(fund.target - total)} short. The rhinos get a large puddle."
  } else {
    "{raised}, which is less than you had before you opened your mouth."
  }
}

// Counts the quotations that were printed, and those that /compare calls twisted.
fn tally(week: Week) -> (Int, Int) {
  var printed = 0, twisted = 0
  for day in week.days {
    for passage in day.articles.flat_map(written => written.passages) {
      printed += 1
      if compare.is_twisted(passage, day.interview[passage.source]) { twisted += 1 }
    }
  }

  (printed, twisted)
}

fn count_corrected(week: Week) -> Int {
  week.days.sum(day => if day.ruling is some(:upheld(correction)) {
    correction.reprints.size
  } else {
    0
  })
}

pub fn print(edit page: Page, week: Week, beliefs: Map<Friend, List<Story>>) {
  page.heading("THE ZIP COMES FREE", "=")
  page.paragraph(outcome(week.raised()))

  said = week.days.flat_map(day => friends.remarks_of(day.interview))
  for friend, believed in beliefs {
    page.paragraph(epilogue(friend, mood(friends.warmth(friend, believed))))
    for story in believed {
      if friends.feeling(friend, story) == 0 or stories.states(said, story) { continue }
      page.add(
        "You never said that {stories.to_your_face(story)}, but {friend.title} believes it.",
        "  ",
      )
    }
  }

  (printed, twisted) = tally(week)
  corrected = count_corrected(week)
  corrections = if corrected > 0 { " Corrected: {corrected}." } else { "" }
  page.paragraph(
    "Quotations printed: {printed}. Twisted: {twisted}.{corrections} Made up: not one word."
  )
}
