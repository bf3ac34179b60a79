// Finds the words that say what only could have happened. Unlike a hedge, "could have" gives way to
// a denial, and is still a verb that shows where a clause begins, so it has no role of its own.
import ./lexicon { Role, spelling }
import ./speech { Word }

fn is_followed_by(said: [Word], at: Size, next: Str) -> Bool {
  said[at].after == " " and said.get(at + 1) is some(word) and spelling(word) == next
}

// True at the first word of "could have", "would have", "should have" and "I'd have".
pub fn begins_could_have(said: [Word], roles: [Role], at: Size) -> Bool {
  if roles.get(at + 1) != :other_helper or not is_followed_by(said, at, "have") { return false }

  word = spelling(said[at])
  word is "could" | "should"
    or ((word == "would" or word.ends_with("'d")) and not is_followed_by(said, at + 1, "to"))
}

pub fn has_could_have(said: [Word], roles: [Role]) -> Bool {
  any at in 0..said.size { begins_could_have(said, roles, at) }
}

// True if the words have a "might have" or an "accused of". Unlike other hedges, these reach as far
// as "could have" does, over a list that follows them.
pub fn has_far_reaching_hedge(said: [Word], roles: [Role]) -> Bool {
  any at, role in roles {
    role is :hedge
      and (spelling(said[at]) == "accused"
        or (spelling(said[at]) == "might" and is_followed_by(said, at, "have")))
  }
}
