// Finds the words that lead up to a reported clause, such as "told you" and "admitted to Gran".
import ./lexicon { Role, form, spelling }
import ./speech { Word }

// What the last words of a clause leave open.
pub type Awaited =
  | nothing
  | report     // The next clause is reported, as it is after "I never said".
  | quotation  // It's reported if it opens a quotation, as it may after "I never said,".
  | guess      // It's reported if it begins with someone's name and a verb, as after "I bet".

// Unlike "say", these only report a clause that comes straight after them and their hearer, so
// "I told a lie" and "I felt awful" report nothing.
fn is_avowal(said: [Word], at: Size) -> Bool {
  match spelling(said[at]) {
    "admit" | "admits" | "admitted" | "admitting" | "confess" | "confessed" | "confessing" => true
    "imply" | "implied" | "implying" | "mention" | "mentioned" | "means" | "meant" => true
    "accept" | "accepted" | "agree" | "agreed" | "feel" | "felt" | "reckon" => true
    // "Gerald isn't mean" has no "do" before it.
    "mean" => said[..at].last_items(2).any(lexicon.is_do)
    else => false
  }
}

// Where the "you", "Gran" or "the press" that ends at `last` begins.
fn start_of_hearer(said: [Word], roles: [Role], last: Size) -> Size? {
  if last > 0 and form(said[last - 1]) is some(:article) { return last - 1 }

  is_person = roles[last] is :me | :him | :stranger | :rival
    or spelling(said[last]) is "you" | "her" | "them"
    or lexicon.is_bystander(said[last])
  if is_person { last } else { none }
}

// True if a clause's words end with a verb that can report, or with that and its hearer.
pub fn ends_in_verb(said: [Word], roles: [Role]) -> Bool {
  if said.is_empty() { return false }

  last = said.size - 1
  if roles[last] is :report or is_avowal(said, last) { return true }

  hearer = start_of_hearer(said, roles, last) else return false
  (hearer > 0 and lexicon.is_telling(said[hearer - 1]))
    or (hearer > 1
      and spelling(said[hearer - 1]) == "to"
      and (roles[hearer - 2] is :report or is_avowal(said, hearer - 2)))
}

// What such a verb leads to, across the mark after it.
pub table awaited_across(mark: Str) -> Awaited {
  "" or ":" => :report
  ","       => :quotation
  else      => :nothing
}

pub fn Awaited.reports(self, first: Word) -> Bool {
  self is :report or (self is :quotation and first.text.starts_with("'"))
}
