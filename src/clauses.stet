// Divides an answer into clauses, and works out how far each "if" reaches.
import ./lexicon { Role, form, spelling }
import ./quote
import ./speech { Word }

// The words from..to of an answer. The "and", "but" or "if" before them belongs to no clause.
pub data Clause {
  from: Size,
  to: Size,
  // It completes the clause before it, as in "I never said | I cheated".
  is_reported: Bool = false,
  // It's under an "if", in a question, or taken back as a joke.
  is_supposed: Bool = false,
}

// A scope is the part of a sentence that one "if" covers. It ends at a "but" or an "and if".
type Splitter {
  said: [Word],
  roles: [Role],
  clauses: List<Clause> = [],
  scope_start: Size = 0,
  is_scope_supposed: Bool = false,
  open: OpenClause,
}

type OpenClause {
  from: Size,
  is_reported: Bool = false,
  has_subject: Bool = false,
  has_verb: Bool = false,
  has_report: Bool = false,
  // It has an "of course" or the like, with no denial after it, as "certainly not" has.
  is_affirming: Bool = false,
  has_denial: Bool = false,
  is_only_hedges: Bool = true,
  is_only_yes_or_no: Bool = true,
}

fn OpenClause.add(edit self, role: Role) {
  if role.begins_noun() { @has_subject = true }
  if role.is_verb() or role is :speaker | :he { @has_verb = true }
  if role.reports() { @has_report = true }
  if role is :yes or role.is_denial() { @is_affirming = role is :yes }
  if role.is_denial() and role is not :neither | :nor { @has_denial = true }
  if role is not :hedge | :filler { @is_only_hedges = false }
  if not role.is_yes_or_no() { @is_only_yes_or_no = false }
}

// True if a clause that ran straight on from this one would complete it.
fn OpenClause.can_report(self) -> Bool { @has_report or @is_affirming }

// Ends the open clause before `to`, and opens another at `next`.
fn Splitter.close(edit self, to: Size, next: Size, is_reported: Bool = false) {
  if @open.from < to {
    @clauses.push(Clause { from: @open.from, to, is_reported: @open.is_reported })
  }

  @open = OpenClause { from: next, is_reported }
}

fn Splitter.end_scope(edit self) {
  if @is_scope_supposed {
    for at in @scope_start..@clauses.size { @clauses[at].is_supposed = true }
  }

  @scope_start = @clauses.size
  @is_scope_supposed = false
}

// True if a noun comes after the word at `at`, in the same sentence.
fn Splitter.is_before_noun(self, at: Size) -> Bool {
  @roles.get(at + 1) is some(next) and next.begins_noun() and not ends_sentence(@said[at].after)
}

// True at "the judges would" or "Gerald is", but not at the "a lie" of "that's a lie. Did".
fn Splitter.begins_subject_and_verb(self, at: Size) -> Bool {
  verb_at = if @roles[at] is :determiner { at + 2 } else { at + 1 }
  @roles[at].begins_noun()
    and @roles.get(verb_at) is some(verb)
    and verb.is_helper()
    and not @said[at..verb_at].any(is_punctuated)
}

// True at the "as" of "I don't see myself as a cheat", which joins no two clauses.
pub fn is_likening(said: [Word], at: Size) -> Bool {
  spelling(said[at]) == "as" and said.get(at + 1) is some(next) and form(next) is some(:indefinite)
}

// True at the "so" of "so I ran", but not of "so tired". In "as a boy was hurt", the verb shows
// that a clause follows after all.
fn Splitter.joins_clause(self, at: Size) -> Bool {
  @is_before_noun(at) and (not is_likening(@said, at) or @begins_subject_and_verb(at + 1))
}

// True at the "anyone" of "I never asked anyone" and the "people" of "I don't pay people to lie".
// A clause that began there would escape the denial.
fn Splitter.is_denied_object(self, at: Size) -> Bool {
  if @roles[at] is not :stranger or not @open.has_denial { return false }

  spelling(@said[at]) == "anyone"
    or spelling(@said[at - 1]) is "let" | "to"
    or (@said.get(at + 1) is some(next) and spelling(next) == "to")
}

// Players often leave out punctuation, so a new subject is enough to begin a clause. "A lie" isn't,
// since in "that's a lie did you hear" it's far more likely to be ending one.
fn Splitter.begins_clause(self, at: Size) -> Bool {
  if at == @open.from or @open.is_only_hedges { return false }

  (previous, role) = (@roles[at - 1], @roles[at])
  if role is :nor | :jest { return true }
  if previous.reports() { return role.begins_noun() }
  if previous is :yes | :no and @open.is_only_yes_or_no { return role.begins_noun() }
  if previous is :addition | :determiner { return false }
  if @is_denied_object(at) { return false }
  if role.is_subject_pronoun() { return @open.has_subject or not previous.is_helper() }
  @open.has_verb
    and @open.has_subject
    and @begins_subject_and_verb(at)
    and form(@said[at]) is not some(:indefinite)
}

// True at the "and" of "Not me, and I never cheated", which doesn't join two names.
fn Splitter.ends_disclaimer(self, at: Size) -> Bool {
  if not @open.has_denial or not @is_before_noun(at) { return false }

  next = @roles[at + 1]
  next.is_subject_pronoun() or next.is_name() or @begins_subject_and_verb(at + 1)
}

fn Splitter.take_word(edit self, at: Size) {
  role = @roles[at]
  is_first = at == @open.from
  is_reporting = @open.can_report() or (not is_first and @roles[at - 1].is_denial())
  match role {
    :contrast => {
      @close(at, at + 1)
      @end_scope()
    }
    :condition => {
      @close(at, at + 1)
      if @roles.get(at - 1) is some(:addition) { @end_scope() }
      @is_scope_supposed = true
    }
    // The "and" in "Gerald and I" joins two names, and not two clauses.
    :addition if @open.has_verb or not @open.has_subject => @close(at, at + 1)
    :addition if @ends_disclaimer(at) => @close(at, at + 1)
    :weak_joint if is_first or @joins_clause(at) => @close(at, at + 1)
    :that if is_reporting and @is_before_noun(at) => @close(at, at + 1, true)
    else => {
      if @begins_clause(at) {
        @close(at, at, @open.can_report() and @roles[at - 1] is not :yes)
      }

      if role is :jest { @is_scope_supposed = true }
      @open.add(role)
    }
  }
}

const sentence_enders = ascii_set(".!?;")
const full_stops = ascii_set(".!?")

// The marks in the gap between two words. A cut isn't one.
pub fn punctuation(gap: Str) -> Text {
  if gap is "" | " " or gap == quote.cut_mark { "" } else { gap.replace("[...]", "").trim() }
}

pub fn is_punctuated(word: Word) -> Bool { not punctuation(word.after).is_empty() }

pub fn ends_sentence(gap: Str) -> Bool {
  punctuation(gap).bytes.find_in(sentence_enders) is not none
}

// A semicolon ends an "if" or a list, but the clause after it can still share a subject.
pub fn is_full_stop(gap: Str) -> Bool { punctuation(gap).bytes.find_in(full_stops) is not none }

// A comma only ends a clause before a new subject or a "nor", or after a yes or a no, so that the
// denial in "I never, ever cheated" keeps its reach.
fn Splitter.take_punctuation(edit self, at: Size) {
  (gap, next) = (@said[at].after[..], at + 1)
  mark = punctuation(gap)
  if mark.is_empty() { return }

  if ends_sentence(gap) {
    @close(next, next)
    if mark.has('?') { @is_scope_supposed = true }
    if @roles.get(next) is not some(:jest) { @end_scope() }
  } else if @is_before_noun(at) or @roles.get(next) is some(:nor) or @open.is_only_yes_or_no {
    @close(next, next)
  }
}

// True if a clause that came straight after this one, or after a cut, would be reported by it.
pub fn Clause.breaks_off_report(self, said: [Word], roles: [Role]) -> Bool {
  (gap, last) = (said[@to - 1].after, roles[@to - 1])
  if gap == quote.cut_mark { return last.reports() }
  if gap != " " or last is :yes { return false }

  var open = OpenClause { from: @from }
  for role in roles[@from..@to] { open.add(role) }
  open.can_report()
}

// True if the next clause begins with a "nor", in the same sentence.
pub fn Clause.is_before_nor(self, next: Clause, said: [Word], roles: [Role]) -> Bool {
  roles[next.from] is :nor and not said[@to - 1..next.from].any(word => ends_sentence(word.after))
}

// With `is_reported`, the words complete a clause that came before them.
pub fn split(said: [Word], roles: [Role], is_reported: Bool = false) -> List<Clause> {
  require roles.size == said.size

  var splitter = Splitter { said, roles, open: OpenClause { from: 0, is_reported } }
  for at in 0..said.size {
    splitter.take_word(at)
    splitter.take_punctuation(at)
  }

  splitter.close(said.size, said.size)
  splitter.end_scope()
  splitter.clauses
}
