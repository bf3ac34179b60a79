// Works out what some words say. The same reading serves for a whole answer and for a clipping of
// it, so a paper gains only by the words that it leaves out.
//
// This file takes the clauses in turn, and keeps the context. Each job on a clause is elsewhere:
// whom it's about in subjects.stet, whether it's denied or supposed in reach.stet, whether it
// answers the question in topics.stet, and which stories it tells in scenes.stet.
part topics

import ./breaks { BreakOff }
import ./clauses { Clause }
import ./denials
import ./exclamations { Sentence, Spared }
import ./hearing { Words }
import ./lists
import ./punctuation { ends_sentence, is_full_stop }
import ./reach { Force, OpenList, Reach, ReportingClause }
import ./replies
import ./rhinos { Concern }
import ./scenes { Scene }
import ./speech { Word }
import ./stories { Remark, Story }
import ./subjects { Cast, Party, Subjects }
import ./suppositions { Supposition }
import ./verbs

// What earlier clauses have settled. It holds none of their words, so few contexts are possible.
pub type Context {
  cast: Cast = Cast {},               // Who has been named.
  reach: Reach = Reach {},            // The denial or supposition that hangs over the next clause.
  topic: Topic,                       // What a short reply would answer.
  sentence: Sentence = Sentence {},   // Whether the sentence is only an exclamation so far.
  concern: Concern = :nothing,        // How far it has got with the rhinos.
  break_off: BreakOff = BreakOff {},  // Where the words that were last read broke off.
}

pub fn Context.new(asked: Story?) -> Context { Context { topic: Topic { story: asked } } }

// What a clause is like, in the context that it came in.
type Findings {
  clause: Clause,
  about: Subjects,
  force: Force,
  is_reply: Bool,
  ends_comparison: Bool,
  // For each word, whom a cry of lie spares, and whether it describes the rhinos' plight.
  spared: List<Spared>,
  plights: List<Bool>,
  concern: Concern,
}

fn Context.examine(self, clause: Clause, all: Words) -> Findings {
  words = all.within(clause)
  continued = @reach.list_continued_by(clause, all)
  shared = if continued is some(list) { list.subjects[..] } else { [] }
  is_cry = @sentence.opens_with_cry(clause, all, @break_off.is_mid_sentence)
  (plights, concern) = rhinos.plights(words.said, words.roles, words.cues, @concern)
  Findings {
    clause,
    about: @cast.subjects_of(words, shared, clause.is_reported, is_cry),
    force: @reach.force_of(clause, all, continued),
    is_reply: @topic.is_reply(words),
    ends_comparison: @topic.ends_comparison(clause, all, @break_off),
    spared: exclamations.spared_by_cries(clause, all, @sentence.spared),
    plights,
    concern,
  }
}

fn Context.stories_in(self, found: Findings, all: Words) -> List<Remark> {
  scene = Scene(all.within(found.clause), @cast, found.about.own, @sentence.is_exclaiming)
  found.about.all.flat_map(
    subject => scene.remarks_in_clause(subject, found.force, found.spared, found.plights)
  )
}

fn Context.stories_in_item(self, item: Clause, all: Words, list: OpenList) -> List<Remark> {
  words = all.within(item)
  scene = Scene(words, @cast, @cast.subject_of(words.said, words.roles), @sentence.is_exclaiming)
  stance = @reach.stance_of_item(item, all)
  list.subjects.flat_map(subject => scene.remarks_in_item(subject, list.verb, stance))
}

// Moves the context past a clause.
fn Context.pass_clause(edit self, found: Findings, all: Words) {
  (words, subject) = (all.within(found.clause), found.about.main)
  last_spared = found.spared[found.spared.size - 1]
  @cast.note_names(words)
  @cast.subject = subject
  @reach = Reach {
    reporting: found.force.reporting(found.clause, all, last_spared.subject_left(subject)),
    list: found.force.list(words, found.about.all),
  }

  @topic.pass_clause(found, words)
  @sentence.spared = last_spared
  @concern = if subject == :cause { found.concern } else { :nothing }
}

// Moves it past the punctuation and the joining words between a clause that ends before `to` and
// the next, which begins at `next`.
fn Context.pass_gap(edit self, all: Words, to: Size, next: Size) {
  if not lists.is_joined(all.said, to - 1, next) { @reach.list = none }
  @topic.pass_gap(all, to, next)
  if all.said[to - 1..next].any(word => is_full_stop(word.after)) { @sentence = Sentence {} }
}

// Some words, and what has been made of them so far.
type Listener {
  words: Words,
  // This only matters after an "indeed" or the like, so it's empty if there can't be one.
  is_denial_ahead: List<Bool>,
  // Where these words break off. Until they have all been heard, the context has the break before.
  end: BreakOff,
  context: Context,
  // The last clause that reported another, for any that it goes on to report.
  last_reporting: ReportingClause = ReportingClause {},
  remarks: List<Remark> = [],
}

fn Listener.add(edit self, remarks: [Remark]) {
  last = remarks.last() else return
  @context.topic.follow(last, @context.cast.subject)
  @remarks.extend(remarks)
}

// Adds what a clause says of its subject, apart from what an exclamation has to hold back.
fn Listener.tell(edit self, remarks: [Remark]) {
  for remark in remarks {
    if @context.sentence.holds_back(remark) {
      @context.sentence.held.push_unique(remark)
    } else {
      @add([remark])
    }
  }
}

// In "I never said I cheated | or that I stole", the last clause is under the "never said" too.
fn Listener.recall_reporting(edit self, clause: Clause) {
  if clause.is_reported { @last_reporting = @context.reach.reporting }
  if clause.is_also_reported {
    @context.reach.reporting = ReportingClause { ..@last_reporting, is_unsure: true }
  }
}

// Takes the items that a clause adds to an open list, and returns what's left of the clause.
fn Listener.take_items(edit self, clause: Clause) -> Clause {
  list = @context.reach.list else return clause
  if reach.is_inside_report(clause, @words) { return clause }

  (items, from) = lists.items(@words.said, @words.roles, @words.cues, clause, list.is_supposed)
  for item in items {
    // A cry of lie ends a supposed list, as in "I could have quit, you liar".
    if list.is_supposed
        and exclamations.has_cry(exclamations.spared_by_cries(item, @words, :nobody)) {
      return Clause { ..clause, from: item.from }
    }

    @tell(@context.stories_in_item(item, @words, list))
    @context.cast.note_names(@words.within(item))
  }

  Clause { ..clause, from }
}

// What a clause says depends on the context before it, and is then added to the one after it.
fn Listener.take_clause(edit self, clause: Clause, next: Clause?) {
  found = @context.examine(clause, @words)
  remarks = if found.is_reply {
    @answer_in(found, next)
  } else {
    @context.stories_in(found, @words)
  }

  @context.pass_clause(found, @words)
  if found.is_reply { @add(remarks) } else { @tell(remarks) }
}

fn Listener.take_all(edit self, parts: [Clause]) {
  for index, clause in parts {
    next = parts.get(index + 1).map(part => copy part)
    @recall_reporting(clause)
    released = @context.sentence.settle(clause, @words, @context.cast)
    @add(released)
    rest = @take_items(clause)
    if rest.from < rest.to { @take_clause(rest, next) }
    @context.pass_gap(@words, clause.to, next?.from else @words.said.size)
  }

  @context.break_off = @end
}

pub data Reading {
  remarks: List<Remark>,
  context: Context,
  // The words turn the sentence that they continue into a question, an "if" or a joke, or show that
  // it was no Yes.
  undoes_earlier: Bool,
}

// Reads on from where `context` was left. If more is to come, the last word's `after` has the
// punctuation or the cut that comes before it.
pub fn read_on(typed: [Word], context: Context) -> Reading {
  prepared = hearing.prepare(typed)
  words = prepared.words()
  parts = hearing.split(words, context.break_off.reports(words))
  may_emphasize = context.topic.is_after_emphasis or words.roles.has(:yes)
  is_denial_ahead = if may_emphasize { denials.ahead(words.said, words.roles, parts) } else { [] }
  undoes_earlier = (context.break_off.is_mid_sentence
      and parts.first() is some(first)
      and first.is_supposed)
    or (context.topic.is_after_emphasis and is_denial_ahead[0])
    or context.break_off.leads_to_guess(words)

  var listener = Listener { words, is_denial_ahead, end: breaks.after(words, parts), context }
  listener.take_all(parts)
  Reading { remarks: take listener.remarks, context: take listener.context, undoes_earlier }
}

// The remarks that the words make, in order, in answer to a question about `asked`.
pub fn understand(said: [Word], asked: Story) -> List<Remark> {
  read_on(said, Context(asked)).remarks
}
