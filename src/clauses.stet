// Divides an answer into clauses, and works out how far each "if" reaches.
import ./lexicon { Role }
import ./quote
import ./speech { Word }

// The words from..to of an answer. The "and", "but" or "if" before them belongs to no clause.
pub data Clause {
  from: Size,
  to: Size,
  // It completes the clause before it, as in "I never said | I cheated".
  is_reported: Bool = false,
  // It's under an "if", in a question, or taken back as a joke.
  is_supposed: Bool = false,
}

// A scope is the part of a sentence that one "if" covers. It ends at a "but" or an "and if".
type Splitter {
  clauses: List<Clause> = [],
  scope_start: Size = 0,
  is_scope_supposed: Bool = false,
  open: OpenClause,
}

type OpenClause {
  from: Size,
  is_reported: Bool = false,
  has_subject: Bool = false,
  has_verb: Bool = false,
  has_report: Bool = false,
  has_denial: Bool = false,
  is_only_hedges: Bool = true,
  is_only_yes_or_no: Bool = true,
}

fn OpenClause.add(edit self, role: Role) {
  if role.begins_noun() { @has_subject = true }
  if role.is_verb() or role is :speaker | :he { @has_verb = true }
  if role.reports() or role is :yes { @has_report = true }
  if role is :denial | :no | :refutation { @has_denial = true }
  if role is not :hedge | :filler { @is_only_hedges = false }
  if not role.is_yes_or_no() { @is_only_yes_or_no = false }
}

// Ends the open clause before `to`, and opens another at `next`.
fn Splitter.close(edit self, to: Size, next: Size, is_reported: Bool = false) {
  if @open.from < to {
    @clauses.push(Clause { from: @open.from, to, is_reported: @open.is_reported })
  }

  @open = OpenClause { from: next, is_reported }
}

fn Splitter.end_scope(edit self) {
  if @is_scope_supposed {
    for at in @scope_start..@clauses.size { @clauses[at].is_supposed = true }
  }

  @scope_start = @clauses.size
  @is_scope_supposed = false
}

fn begins_noun(roles: [Role], at: Int) -> Bool {
  roles.get(at) is some(role) and role.begins_noun()
}

// True at "the judges would" or "Gerald is".
fn begins_subject_and_verb(roles: [Role], at: Int) -> Bool {
  verb_at = if roles[at] is :determiner { at + 2 } else { at + 1 }
  roles[at].begins_noun() and roles.get(verb_at) is some(verb) and verb.is_helper()
}

// Players often leave out punctuation, so a new subject is enough to begin a clause.
fn OpenClause.is_ended_by(self, roles: [Role], at: Size) -> Bool {
  if at == @from or @is_only_hedges { return false }

  previous = roles[at - 1]
  if roles[at] is :nor | :jest { return true }
  if previous.reports() { return roles[at].begins_noun() }
  if previous is :yes | :no and @is_only_yes_or_no { return roles[at].begins_noun() }
  if previous is :addition | :determiner { return false }
  if roles[at].is_subject_pronoun() { return @has_subject or not previous.is_helper() }
  @has_verb and @has_subject and begins_subject_and_verb(roles, at)
}

// True at the "and" of "Not me, and I never cheated", which doesn't join two names.
fn OpenClause.is_disclaimer(self, roles: [Role], at: Size) -> Bool {
  next = roles.get(at + 1) else return false
  @has_denial
    and (next.is_subject_pronoun() or next.is_name() or begins_subject_and_verb(roles, at + 1))
}

fn Splitter.take_word(edit self, roles: [Role], at: Size) {
  role = roles[at]
  is_first = at == @open.from
  is_reporting = @open.has_report or (not is_first and roles[at - 1].is_denial())
  match role {
    :contrast => {
      @close(at, at + 1)
      @end_scope()
    }
    :condition => {
      @close(at, at + 1)
      if roles.get(at - 1) is some(:addition) { @end_scope() }
      @is_scope_supposed = true
    }
    // The "and" in "Gerald and I" joins two names, and not two clauses.
    :addition if @open.has_verb or not @open.has_subject => @close(at, at + 1)
    :addition if @open.is_disclaimer(roles, at) => @close(at, at + 1)
    :weak_joint if is_first or begins_noun(roles, at + 1) => @close(at, at + 1)
    :that if is_reporting and begins_noun(roles, at + 1) => @close(at, at + 1, true)
    else => {
      if @open.is_ended_by(roles, at) {
        @close(at, at, @open.has_report and roles[at - 1] is not :yes)
      }

      if role is :jest { @is_scope_supposed = true }
      @open.add(role)
    }
  }
}

const sentence_enders = ascii_set(".!?;")
const full_stops = ascii_set(".!?")

// The marks in the gap between two words. A cut isn't one.
pub fn punctuation(gap: Str) -> Text {
  if gap is "" | " " or gap == quote.cut_mark { "" } else { gap.replace("[...]", "").trim() }
}

pub fn is_punctuated(word: Word) -> Bool { not punctuation(word.after).is_empty() }

pub fn ends_sentence(gap: Str) -> Bool {
  punctuation(gap).bytes.find_in(sentence_enders) is not none
}

// A semicolon ends an "if" or a list, but the clause after it can still share a subject.
pub fn is_full_stop(gap: Str) -> Bool { punctuation(gap).bytes.find_in(full_stops) is not none }

// A comma only ends a clause before a new subject or a "nor", or after a yes or a no, so that the
// denial in "I never, ever cheated" keeps its reach.
fn Splitter.take_punctuation(edit self, gap: Str, roles: [Role], next: Size) {
  mark = punctuation(gap)
  if mark.is_empty() { return }

  if ends_sentence(gap) {
    @close(next, next)
    if mark.has('?') { @is_scope_supposed = true }
    if roles.get(next) is not some(:jest) { @end_scope() }
  } else if begins_noun(roles, next) or roles.get(next) is some(:nor) or @open.is_only_yes_or_no {
    @close(next, next)
  }
}

// True if a clause that came straight after this one, or after a cut, would be reported by it.
pub fn Clause.breaks_off_report(self, said: [Word], roles: [Role]) -> Bool {
  (gap, last) = (said[@to - 1].after, roles[@to - 1])
  if gap == quote.cut_mark { return last.reports() }
  gap == " " and last is not :yes and roles[@from..@to].any(role => role.reports() or role is :yes)
}

// With `is_reported`, the words complete a clause that came before them.
pub fn split(said: [Word], roles: [Role], is_reported: Bool = false) -> List<Clause> {
  require roles.size == said.size

  var splitter = Splitter { open: OpenClause { from: 0, is_reported } }
  for at, word in said {
    splitter.take_word(roles, at)
    splitter.take_punctuation(word.after, roles, at + 1)
  }

  splitter.close(said.size, said.size)
  splitter.end_scope()
  splitter.clauses
}
