// What one line of input may do to a game. `Game.respond` is proved to do just this.
part of game

// Each friend has made up their mind from the day's papers or its interview, and only `guest` was
// let in to hear that.
spec fn have_reacted(
  before: Map<Friend, List<Story>>,
  after: Map<Friend, List<Story>>,
  day: Day,
  guest: Friend?,
) -> Bool {
  every friend: Friend {
    if before.get(friend) is some(believed) {
      after.get(friend) == reactions.react(friend, believed, day, guest).beliefs
    } else {
      not after.has(friend)
    }
  }
}

// The guest is the one friend that the line names, or nobody if it names none.
spec fn is_invited(guest: Friend?, line: Str) -> Bool {
  every friend: Friend {
    (guest == friend) == any word in speech.words(line) { word.text.lower_ascii() == friend.name }
  }
}

// The interview has one more exchange than it had, whose answer is the whole line.
spec fn is_answered(before: [Exchange], after: [Exchange], line: Str) -> Bool {
  after.size == before.size + 1
    and after[..before.size] == before
    and after[before.size].answer == speech.words(line)
}

// The line went on the record. If it was the day's last answer, the day went to press, the friends
// reacted, and the next interview needs an invitation of its own.
spec fn took_answer(before: Game, after: Game, so_far: [Exchange], line: Str) -> Bool {
  days = after.week.days
  after.guest == before.guest
    and if after.stage is :answering(longer) {
      is_answered(so_far, longer, line) and keeps_record(before, after)
    } else {
      days.size == before.week.days.size + 1
        and days[..days.size - 1] == before.week.days
        and is_answered(so_far, days[days.size - 1].interview, line)
        and days[days.size - 1].ruling is none
        and identical(after.overnight_beliefs, before.beliefs)
        and have_reacted(before.beliefs, after.beliefs, days[days.size - 1], before.guest)
        and after.stage
          == if days.size < week.interview_count { Stage.inviting } else { Stage.studying }
    }
}

spec fn keeps_record(before: Game, after: Game) -> Bool {
  identical(after.week, before.week)
    and identical(after.beliefs, before.beliefs)
    and identical(after.overnight_beliefs, before.overnight_beliefs)
}

// The line asks for this friend and nobody else, or with no guest, says to go alone.
spec fn asks_for(guest: Friend?, line: Str) -> Bool {
  is_invited(guest, line)
    and if guest is none {
      invitations.means_nobody(line)
    } else {
      not invitations.has_objection(line)
    }
}

// An invitation begins an interview. It's refused just when it's unclear, and then changes nothing.
spec fn took_invitation(before: Game, after: Game, line: Str) -> Bool {
  (keeps_record(before, after) and after.stage == :answering([]) and asks_for(after.guest, line))
    or (identical(after, before)
      and not asks_for(none, line)
      and every friend: Friend { not asks_for(friend, line) })
}

// The friend who takes the paper has read its correction, and the others believe what they did.
spec fn have_reconsidered(before: Game, after: Game, correction: Correction) -> Bool {
  every friend: Friend {
    if friend.paper == correction.paper and before.beliefs.get(friend) is some(believed) {
      before.overnight_beliefs.get(friend) is some(overnight)
        and after.beliefs.get(friend) == friends.reconsider(believed, overnight, correction)
    } else {
      after.beliefs.get(friend) == before.beliefs.get(friend)
    }
  }
}

// It's a morning with no ruling yet, and the command names this paper alone, and no other
// interview.
spec fn is_admissible(game: Game, command: Command, paper: Paper) -> Bool {
  game.stage is :inviting | :studying
    and (game.week.days.last() is some(latest) and latest.ruling is none)
    and command.papers.has(paper)
    and (every other in command.papers { other == paper })
    and every day in command.days { day == game.week.days.size - 1 }
}

// A complaint gets its ruling, and changes a friend's mind only by a correction. One that isn't
// admissible changes nothing.
spec fn took_complaint(before: Game, after: Game, command: Command) -> Bool {
  if command.papers.first() is some(paper) and is_admissible(before, command, paper) {
    week.has_ruled(before.week, after.week, paper)
      and identical(after, Game { ..before, week: after.week, beliefs: after.beliefs })
      and if after.week.days[after.week.days.size - 1].ruling is some(:upheld(correction)) {
        correction.paper == paper and have_reconsidered(before, after, correction)
      } else {
        identical(after.beliefs, before.beliefs)
      }
  } else {
    identical(after, before)
  }
}

// Quitting ends the game, and no other command but a complaint changes anything.
spec fn took_command(before: Game, after: Game, is_quitting: Bool) -> Bool {
  keeps_record(before, after)
    and after.guest == before.guest
    and after.stage == if is_quitting { Stage.finished } else { before.stage }
}

// All that one line of input does to a game.
spec fn took_line(before: Game, after: Game, line: Str) -> Bool {
  if commands.parse(line) returns none {
    match before.stage {
      :answering(so_far) => took_answer(before, after, so_far, line)
      :inviting => took_invitation(before, after, line)
      :studying | :finished => identical(after, before)
    }
  } else if commands.parse(line) returns some(command) and command.verb == :complain {
    took_complaint(before, after, command)
  } else {
    took_command(before, after, commands.parse(line) returns some(Command { verb: :quit, .. }))
  }
}
