// Divides an answer into clauses, and works out how far each "if" reaches. This is the part that
// the papers and a listener share. What each does besides is in scissors.stet and hearing.stet.
import ./bystanders
import ./guesses
import ./hearsay
import ./lexicon { Role, form, spelling }
import ./punctuation { ends_sentence, is_punctuated, marks_in }
import ./quote
import ./reports { Awaited }
import ./speech { Word }
import ./strangers

// The words from..to of an answer. The "and", "but" or "if" before them belongs to no clause.
pub data Clause {
  from: Size,
  to: Size,
  // It completes the clause before it, as in "I never said | I cheated" and "I helped someone | who
  // gave up".
  is_reported: Bool = false,
  // It's reported along with an earlier one, as in "I never said I cheated | or that I stole".
  is_also_reported: Bool = false,
  // It's under an "if", in a question, or taken back as a joke.
  is_supposed: Bool = false,
  // It has a "someone" or the like after its start, whom a "who" can go on to describe.
  has_stranger: Bool = false,
}

// A scope is the part of a sentence that one "if" covers. It ends at a "but" or an "and if".
type Splitter {
  said: [Word],
  roles: [Role],
  splits_assurances: Bool = false,
  clauses: List<Clause> = [],
  scope_start: Size = 0,
  is_scope_supposed: Bool = false,
  // A clause of this scope has been reported, and none since has had a verb of its own.
  was_in_report: Bool = false,
  open: OpenClause,
}

type OpenClause {
  from: Size,
  is_reported: Bool = false,
  is_also_reported: Bool = false,
  has_subject: Bool = false,
  has_verb: Bool = false,
  has_report: Bool = false,
  has_stranger: Bool = false,
  // It has an "of course" or the like, with no denial after it, as "certainly not" has.
  is_affirming: Bool = false,
  has_denial: Bool = false,
  is_only_hedges: Bool = true,
  is_only_yes_or_no: Bool = true,
  fits_reply: Bool = true,
}

fn OpenClause.add(edit self, role: Role) {
  if role.begins_noun() { @has_subject = true }
  if role.is_verb() or role is :speaker | :he { @has_verb = true }
  if role.reports() { @has_report = true }
  if role is :yes or role.is_denial() { @is_affirming = role is :yes }
  if role.is_denial() and role is not :neither | :nor { @has_denial = true }
  if role is not :hedge | :filler { @is_only_hedges = false }
  if not role.is_yes_or_no() { @is_only_yes_or_no = false }
  if not role.fits_reply() { @fits_reply = false }
}

// True if a clause that ran straight on from this one would complete it.
fn OpenClause.can_report(self) -> Bool { @has_report or @is_affirming }

fn Splitter.is_in_report(self) -> Bool {
  @open.is_reported or @open.is_also_reported or (@was_in_report and not @open.has_verb)
}

// Ends the open clause before `to`, and opens another at `next`.
fn Splitter.close(edit self, to: Size, next: Size, is_reported: Bool = false) {
  if @open.from < to {
    @clauses.push(Clause {
      from: @open.from,
      to,
      is_reported: @open.is_reported,
      is_also_reported: @open.is_also_reported,
      has_stranger: @open.has_stranger,
    })

    @was_in_report = @is_in_report()
  }

  @open = OpenClause { from: next, is_reported }
}

fn Splitter.end_scope(edit self) {
  if @is_scope_supposed {
    for at in @scope_start..@clauses.size { @clauses[at].is_supposed = true }
  }

  @scope_start = @clauses.size
  @is_scope_supposed = false
  @was_in_report = false
}

// True if a noun or "that giraffe" comes after the word at `at`, across any gap within a sentence.
fn Splitter.is_before_noun_in_sentence(self, at: Size) -> Bool {
  @roles.get(at + 1) is some(next)
    and (next.begins_noun() or guesses.begins_with_that_giraffe(@said, @roles, at + 1))
    and not ends_sentence(@said[at].after)
}

// True if what somebody else says begins straight after the word at `at`.
fn Splitter.is_before_hearsay(self, at: Size) -> Bool {
  mark = marks_in(@said[at].after)
  not ends_sentence(mark) and hearsay.begins_clause(@said, @roles, at + 1, mark.has(','))
}

// True at "the judges would" or "Gerald is", but not at the "a lie" of "that's a lie. Did".
fn Splitter.begins_subject_and_verb(self, at: Size) -> Bool {
  verb_at = if @roles[at] is :determiner { at + 2 } else { at + 1 }
  @roles[at].begins_noun()
    and @roles.get(verb_at) is some(verb)
    and verb.is_helper()
    and not @said[at..verb_at].any(is_punctuated)
}

// True at the "as" of "I don't see myself as a cheat", which joins no two clauses.
pub fn is_likening(said: [Word], at: Size) -> Bool {
  spelling(said[at]) == "as" and said.get(at + 1) is some(next) and form(next) is some(:indefinite)
}

// True at the "so" of "so I ran", but not of "so tired". In "as a boy was hurt", the verb shows
// that a clause follows after all.
fn Splitter.joins_clause(self, at: Size) -> Bool {
  (@is_before_noun_in_sentence(at)
      and (not is_likening(@said, at) or @begins_subject_and_verb(at + 1)))
    or @is_before_hearsay(at)
    or (spelling(@said[at]) == "then"
      and not ends_sentence(@said[at].after)
      and bystanders.has_likely_verb(@said, @roles, at + 1))
}

// True at the "anyone" of "I never asked anyone" and the "people" of "I don't pay people to lie".
// A clause that began there would escape the denial.
fn Splitter.is_denied_object(self, at: Size) -> Bool {
  if @roles[at] is not :stranger or not @open.has_denial { return false }

  spelling(@said[at]) == "anyone"
    or spelling(@said[at - 1]) is "let" | "to"
    or lexicon.is_telling(@said[at - 1])
    or (not is_punctuated(@said[at]) and @said.get(at + 1) is some(next) and spelling(next) == "to")
}

// True if the open clause, ended before `to`, would pass for a Yes or a No when it's only
// unfinished, as "it was not", "it's just that" and the "not" of "not everyone" are.
fn Splitter.is_unfinished(self, to: Size) -> Bool {
  if not @open.fits_reply { return false }

  for at in reverse @open.from..to {
    if @roles[at] is :filler { continue }

    word = spelling(@said[at]).replace("'", "")
    if word is "not" | "hardly" | "without" | "absolutely" | "definitely" | "certainly"
        and (@open.is_only_yes_or_no or (at > @open.from and is_punctuated(@said[at - 1]))) {
      return true
    }

    if @roles[at] is not :denial | :that { return lexicon.is_be_or_have(@said[at]) }
  }

  false
}

// True at a "someone" or the like that stays with the words before it. "No" is whole without it.
fn Splitter.is_object(self, at: Size) -> Bool {
  if not strangers.may_be_object(@said[at], @roles[at]) { return false }
  if @is_unfinished(at) { return true }

  previous = @roles[at - 1]
  previous is not :that | :nor
    and not (previous is :yes | :no and @open.is_only_yes_or_no)
    and not strangers.is_subject(@said, @roles, at)
}

// True if more than "maybe" or "all the" has come before `at` in the open clause.
fn Splitter.is_past_start(self, at: Size) -> Bool {
  if @open.is_only_hedges or @roles[at - 1] is :addition { return false }

  for earlier in reverse @open.from..at {
    is_preamble = @roles[earlier] is :determiner or form(@said[earlier]) is some(:quantity | :of)
    if not is_preamble { return true }
  }

  false
}

// True at the word after "I'm sure", which is heard as if a "that" came before it.
fn Splitter.runs_on_from_assurance(self, at: Size) -> Bool {
  @said[at - 1].after == " "
    and guesses.ends_in_assurance(@said[@open.from..at], @roles[@open.from..at])
    and not (@roles.get(at) is some(role) and role.is_joint())
}

// Players often leave out punctuation, so a new subject is enough to begin a clause. "A lie" isn't,
// since in "that's a lie did you hear" it's far more likely to be ending one.
fn Splitter.begins_clause(self, at: Size) -> Bool {
  if at == @open.from or @open.is_only_hedges { return false }

  (previous, role) = (@roles[at - 1], @roles[at])
  if role is :nor | :jest { return true }
  if @splits_assurances and @runs_on_from_assurance(at) {
    return role.begins_noun() or @is_before_hearsay(at - 1)
  }

  if @is_object(at) { return false }
  if previous.reports() { return role.begins_noun() }
  if previous is :yes | :no and @open.is_only_yes_or_no { return role.begins_noun() }
  if previous is :addition | :determiner { return false }
  if previous is :that and at - 1 > @open.from and @is_before_hearsay(at - 1) {
    return not @is_unfinished(at)
  }

  if @is_denied_object(at) { return false }
  if role.is_subject_pronoun() { return @open.has_subject or not previous.is_helper() }
  if not @begins_subject_and_verb(at) {
    return role.is_name() and @roles.get(at + 1) == :past_verb and @ends_in_report(at)
  }

  (@open.has_verb and @open.has_subject and form(@said[at]) is not some(:indefinite))
    or @ends_in_report(at)
}

// True at the "and" of "Not me, and I never cheated", which doesn't join two names.
fn Splitter.ends_disclaimer(self, at: Size) -> Bool {
  if not @open.has_denial or not @is_before_noun_in_sentence(at) { return false }

  next = @roles[at + 1]
  next.is_subject_pronoun() or next.is_name() or @begins_subject_and_verb(at + 1)
}

// True at the "and" of "it hurts and Gerald says", but not of "the Snoop and Gerald say".
fn Splitter.joins_hearsay(self, at: Size) -> Bool {
  @is_before_hearsay(at)
    and (@open.has_report or @said[@open.from..at].any(word => form(word) is some(:verb)))
}

// What the open clause would leave open, if it ended before `to`.
fn Splitter.awaited(self, to: Size) -> Awaited {
  (gap, last) = (@said[to - 1].after[..], @roles[to - 1])
  if gap == " " and last is not :yes and @open.can_report() { return :report }
  if gap == quote.cut_mark and last.reports() { return :report }
  if @runs_on_from_assurance(to) { return :report }
  if @ends_in_guess(to) { return :guess }

  across = reports.awaited_across(marks_in(gap))
  if across is :nothing or gap == "" or not @ends_in_report(to) { :nothing } else { across }
}

// True if the open clause, as far as `to`, ends with words such as "said" or "told you".
fn Splitter.ends_in_report(self, to: Size) -> Bool {
  reports.ends_in_verb(@said[@open.from..to], @roles[@open.from..to])
}

// True if the open clause, as far as `to`, ends with words such as "I bet" and runs on.
fn Splitter.ends_in_guess(self, to: Size) -> Bool {
  to > @open.from
    and guesses.ends_in_guess(@said[@open.from..to], @roles[@open.from..to])
    and not is_punctuated(@said[to - 1])
}

// True at the "Gerald" of "I know Gerald cheated", and at the "that" of "I know that Priya quit".
fn Splitter.begins_guess(self, at: Size) -> Bool {
  if @roles[at] is not :plain | :determiner | :rival | :that { return false }

  has_that = @roles[at] is :that and not is_punctuated(@said[at])
  @ends_in_guess(at) and guesses.begins_clause(@said, @roles, if has_that { at + 1 } else { at })
}

// True if a clause after a "that" at `at` would complete the open one.
fn Splitter.reports_that(self, at: Size) -> Bool {
  @open.can_report() or (at > @open.from and @roles[at - 1].is_denial()) or @ends_in_report(at)
}

// True at the second "that" of "I never said that I cheated or that I stole", and at an "or" with
// no "that" before a pronoun. It isn't at the "that" of "and that giraffe is a fool".
fn Splitter.goes_on_reporting(self, at: Size) -> Bool {
  if at == 0 or not @is_in_report() or not @is_before_noun_in_sentence(at) { return false }
  if @roles[at] is not :that {
    return form(@said[at]) is some(:or_joint) and @roles[at + 1].is_subject_pronoun()
  }

  (is_listing(@said[at - 1]) or marks_in(@said[at - 1].after) == ",")
    and (not @roles[at + 1].is_name() or spelling(@said[at + 1]) == "gerald")
}

fn is_listing(word: Word) -> Bool { form(word) is some(:or_joint | :and_joint) }

fn Splitter.take_word(edit self, at: Size) {
  role = @roles[at]
  is_first = at == @open.from
  match role {
    :contrast => {
      @close(at, at + 1)
      @end_scope()
    }
    :condition => {
      @close(at, at + 1)
      if @roles.get(at - 1) is some(:addition) { @end_scope() }
      @is_scope_supposed = true
    }
    // The "and" in "Gerald and I" joins two names, and not two clauses.
    :addition if @open.has_verb or not @open.has_subject => @close(at, at + 1)
    :addition if @ends_disclaimer(at) or @joins_hearsay(at) => @close(at, at + 1)
    :that | :weak_joint if @goes_on_reporting(at) => {
      @close(if not is_first and is_listing(@said[at - 1]) { at - 1 } else { at }, at + 1)
      @open.is_also_reported = true
    }
    :weak_joint if is_first or @joins_clause(at) => @close(at, at + 1)
    :that if @reports_that(at) and (@is_before_noun_in_sentence(at) or @is_before_hearsay(at)) => {
      @close(at, at + 1, true)
    }
    :that if @begins_guess(at) => @close(at, at + 1, true)
    else => {
      if (@open.has_stranger and strangers.is_relative(@said, @roles, at)) or @begins_guess(at) {
        @close(at, at, true)
      } else if @begins_clause(at) {
        @close(at, at, @awaited(at) is :report)
      }

      if role is :jest { @is_scope_supposed = true }
      if strangers.may_be_object(@said[at], role) and @is_past_start(at) {
        @open.has_stranger = true
      }

      // An "and" goes on with "who fell", as it does with "someone fell".
      if at == @open.from and @open.is_reported and strangers.is_relative(@said, @roles, at) {
        @open.has_subject = true
      }

      // The verb of "Priya left me" has no role, but an "and" after it still ends the clause.
      if (is_first or @roles[at - 1] is :addition)
          and bystanders.has_verb_at_once(@said, @roles, at) {
        @open.has_verb = true
      }

      @open.add(role)
    }
  }
}

// A comma only ends a clause before a new subject or a "nor", or after a yes or a no, so that the
// denial in "I never, ever cheated" keeps its reach.
fn Splitter.take_punctuation(edit self, at: Size) {
  (gap, next) = (@said[at].after[..], at + 1)
  mark = marks_in(gap)
  if mark.is_empty() { return }

  if ends_sentence(gap) {
    @close(next, next)
    if mark.has('?') { @is_scope_supposed = true }
    if @roles.get(next) is not some(:jest) { @end_scope() }
  } else if @is_before_noun_in_sentence(at)
      or (mark.has(',') and bystanders.has_verb_at_once(@said, @roles, next))
      or @is_before_hearsay(at)
      or @roles.get(next) is some(:nor)
      or @open.is_only_yes_or_no {
    @close(next, next, next < @said.size and @awaited(next).reports(@said[next]))
  }
}

// What this clause leaves open for one that comes straight after it, or after a cut.
pub fn Clause.awaited(self, said: [Word], roles: [Role]) -> Awaited {
  var open = OpenClause { from: @from }
  for role in roles[@from..@to] { open.add(role) }
  Splitter { said, roles, open }.awaited(@to)
}

// True if the words would pass for a Yes or a No when they're only unfinished, as "it was" is.
pub fn is_unfinished_reply(said: [Word], roles: [Role]) -> Bool {
  var open = OpenClause { from: 0 }
  for role in roles { open.add(role) }
  Splitter { said, roles, open }.is_unfinished(said.size)
}

// True if the next clause begins with a "nor", in the same sentence.
pub fn Clause.is_before_nor(self, next: Clause, said: [Word], roles: [Role]) -> Bool {
  roles[next.from] is :nor and not said[@to - 1..next.from].any(word => ends_sentence(word.after))
}

// With `is_reported`, the words complete a clause that came before them. With `splits_assurances`,
// "I'm sure | it hurt" is two clauses.
pub fn split(
  said: [Word],
  roles: [Role],
  is_reported: Bool = false,
  splits_assurances: Bool = false,
) -> List<Clause> {
  require roles.size == said.size

  var splitter = Splitter {
    said,
    roles,
    splits_assurances,
    open: OpenClause { from: 0, is_reported },
  }

  for at in 0..said.size {
    splitter.take_word(at)
    splitter.take_punctuation(at)
  }

  splitter.close(said.size, said.size)
  splitter.end_scope()
  splitter.clauses
}
