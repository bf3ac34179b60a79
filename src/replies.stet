// Tells a short reply, which answers the question, from words that only look like one.
import ./lexicon { Cue, Role, spelling }
import ./speech { Word }

// A short reply, such as "Yes", "Not yet" or "I did not", which has no news of its own.
pub fn is_reply(roles: [Role]) -> Bool {
  roles.any(role => role.answers()) and roles.all(role => role.fits_reply())
}

// A reply such as "it is" or "you are", which after "that's a lie" only says so again.
pub fn is_tag(roles: [Role]) -> Bool {
  roles.any(role => role is :thing | :that)
    and roles.all(
      role => role is :thing | :that | :filler | :weak_joint
        or (role.is_helper() and not role.is_denial())
    )
}

// Unlike "yes", these only strengthen a denial that follows them.
fn is_emphatic(word: Word) -> Bool {
  spelling(word) is "indeed" | "certainly" | "definitely" | "absolutely"
}

// True of a reply that has nothing but such words to make it a Yes, unlike "I certainly did".
pub fn is_only_emphasis(said: [Word], roles: [Role]) -> Bool {
  is_reply(roles) and every at, role in roles { not role.answers() or is_emphatic(said[at]) }
}

// True of the "categorically not" of "Absolutely, categorically not", with or without its comma.
pub fn is_emphatic_no(said: [Word], roles: [Role], cues: [Cue?], is_after_emphasis: Bool) -> Bool {
  roles[roles.size - 1].is_denial()
    and (is_after_emphasis or said.any(is_emphatic))
    and every at, role in roles {
      role.fits_reply() or (cues[at] is none and lexicon.looks_like_adverb(said[at]))
    }
}

// True if the words run straight on into the end of a comparison, as "I ran as fast as" and "I did
// all that" do into "I could".
pub fn ends_in_comparison(said: [Word]) -> Bool {
  for word in reverse said.last_items(2) {
    if word.after != " " { break }
    match spelling(word) {
      "as" | "than" | "what" | "all" | "everything" | "best" => return true
      "that" => continue
      else => break
    }
  }

  false
}

// True if a reply that ends before `to` only begins one, as "I did as well | as I could" does.
pub fn begins_comparison(said: [Word], to: Size) -> Bool {
  2 <= to < said.size
    and said[to - 1].after == " "
    and said[to - 2..to + 1].map(spelling).join(" ") == "as well as"
}

// True if a reply's verb is could, would or should.
pub fn is_conditional(said: [Word]) -> Bool {
  said.any(word => spelling(word) is "could" | "would" | "should" or spelling(word).ends_with("'d"))
}
