// What the answer to "Who will you bring?" says, apart from the names in it.
import ./lexicon
import ./speech

pub fn means_nobody(line: Str) -> Bool {
  words = speech.words(line).map(word => word.text.lower_ascii())
  words.is_empty() or words == ["nobody"] or words == ["none"] or words == ["no", "one"]
}

// True of "not Gerald" and "anyone but Gerald", which may name a friend only to rule them out.
pub fn has_objection(line: Str) -> Bool {
  said = speech.words(line)
  lexicon.roles_of(said).any(role => role.is_denial() or role is :contrast)
    or said.any(word => lexicon.spelling(word) is "except" | "than" | "apart" | "instead")
}
