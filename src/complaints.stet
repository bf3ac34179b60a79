// What happens when I take one of the morning's articles to the Press Council.
part of game

// A morning lasts until that day's interview begins, and Thursday has no interview.
fn Game.has_complaint(self) -> Bool {
  @stage is :inviting | :studying and @week.days.last() is some(day) and day.ruling is none
}

// The paper that a complaint is against, if it names just one, and no interview but the latest.
fn defendant(command: Command, latest: Size) -> Paper? {
  paper = try command.papers.first()
  is_clear = command.papers.all(other => other == paper) and command.days.all(day => day == latest)
  if is_clear { paper } else { none }
}

fn Game.hear_from_reader(edit self, edit page: Page, correction: Correction) {
  claim have_reconsidered(old self, self, correction)
  claim identical(self, Game { ..old self, beliefs: @beliefs })

  page.heading("YOUR PHONE BUZZES", "-")
  for friend, edit beliefs in @beliefs {
    if friend.paper != correction.paper { continue }

    overnight = @overnight_beliefs.get(friend) else panic("every friend had the morning's paper")
    reaction = reactions.react_to_correction(friend, beliefs, overnight, correction)
    print_reaction(edit page, reaction)
    beliefs = reaction.beliefs
  }
}

fn Game.complain(edit self, edit page: Page, command: Command) {
  claim took_complaint(old self, self, command)

  if not @has_complaint() {
    page.paragraph("You can make one complaint each morning, before the interview.")
    return
  }

  day = @week.days.size - 1
  paper = defendant(command, day) else {
    page.paragraph("Name one of this morning's papers, as in /complain snoop.")
    return
  }

  @week.hear_complaint(paper)
  page.heading("{day_names[day + 1].upper_ascii()}: THE PRESS COUNCIL", "=")
  correction = @week.days[day].correction_in(paper) else {
    page.paragraph("Your complaint against {paper.title} is thrown out.")
    return
  }

  page.paragraph("Your complaint against {paper.title} is upheld.")
  newsprint.print_correction(edit page, correction)
  @hear_from_reader(edit page, correction)
  @print_appeal(edit page, [(paper, @week.days[day].second_thoughts())])
  if @week.is_over() { ending.print(edit page, @week, @beliefs) }
}
