// Finds the words that say what only could have happened, and the replies that leave it at that.
// Unlike a hedge, "could have" gives way to a denial, and is still a verb that shows where a clause
// begins, so it has no role of its own.
import ./lexicon { Role, spelling }
import ./replies
import ./speech { Word }

fn is_followed_by(said: [Word], at: Size, next: Str) -> Bool {
  said[at].after == " " and said.get(at + 1) is some(word) and spelling(word) == next
}

// True at the first word of "could have", "would have", "should have" and "I'd have".
pub fn begins_could_have(said: [Word], roles: [Role], at: Size) -> Bool {
  if roles.get(at + 1) != :other_helper or not is_followed_by(said, at, "have") { return false }

  word = spelling(said[at])
  word is "could" | "should"
    or ((word == "would" or word.ends_with("'d")) and not is_followed_by(said, at + 1, "to"))
}

pub fn has_could_have(said: [Word], roles: [Role]) -> Bool {
  any at in 0..said.size { begins_could_have(said, roles, at) }
}

// True if the words have a "might have" or an "accused of". Unlike other hedges, these reach as far
// as "could have" does, over a list that follows them.
pub fn has_far_reaching_hedge(said: [Word], roles: [Role]) -> Bool {
  any at, role in roles {
    role is :hedge
      and (spelling(said[at]) == "accused"
        or (spelling(said[at]) == "might" and is_followed_by(said, at, "have")))
  }
}

// Something has been supposed, and a reply may settle it. `has_but` is true if a "but" has come
// since, in the sentence that's being read.
pub data Supposition { is_mine: Bool, has_but: Bool = false }

// True of a reply that doesn't say that it happened, as in "I nearly gave up, but | I did it", "I
// could have quit. | I really could" and "Gerald says I quit. Of course | he does".
pub fn Supposition.is_left_open(self, said: [Word], roles: [Role]) -> Bool {
  if not replies.is_reply(roles) or roles.any(role => role.is_denial()) { return false }

  has_did_it = any at in 1..said.size {
    spelling(said[at - 1]) == "did" and spelling(said[at]) == "it"
  }

  is_about_another = (roles.has(:he) or said.any(word => spelling(word) == "you"))
    and not roles.any(role => role is :speaker | :me)
  (@has_but and has_did_it) or replies.is_conditional(said) or (@is_mine and is_about_another)
}
