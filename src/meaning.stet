// Works out what some words say. The same reading serves for a whole answer and for a clipping of
// it, so a paper gains only by the words that it leaves out.
import ./breaks { BreakOff }
import ./bystanders
import ./clauses { Clause }
import ./denials
import ./exclamations { Sentence }
import ./guesses
import ./hearing { Words }
import ./hearsay
import ./lists
import ./punctuation { ends_sentence, is_full_stop }
import ./reach { OpenList, Reach, ReportingClause }
import ./replies
import ./reports
import ./rhinos { Concern }
import ./scenes { Scene }
import ./speech { Word }
import ./stories { Remark, Story }
import ./strangers
import ./subjects { Cast }
import ./suppositions { Supposition }
import ./verbs

// What earlier clauses have settled. It holds none of their words, so few contexts are possible.
pub type Context {
  // What a short reply would answer.
  topic: Story?,
  supposition: Supposition? = none,
  cast: Cast = Cast {},
  break_off: BreakOff = BreakOff {},
  reach: Reach = Reach {},
  // The last clause was the end of a comparison, and so may be a reply that it reports.
  is_after_comparison: Bool = false,
  sentence: Sentence = Sentence {},
  // Something has been called a lie, in this sentence or an earlier one.
  has_cried_lie: Bool = false,
  // The last clause was only an "indeed" or the like, and its sentence goes on.
  is_after_emphasis: Bool = false,
  concern: Concern = :nothing,
}

pub fn Context.new(asked: Story?) -> Context { Context { topic: asked } }

// Some words, and what has been made of them so far.
type Listener {
  words: Words,
  // This only matters after an "indeed" or the like, so it's empty if there can't be one.
  is_denial_ahead: List<Bool>,
  context: Context,
  // Where these words break off. Until they have all been heard, the context has the break before.
  end: BreakOff,
  // The last clause that reported another, for any that it goes on to report.
  last_reporting: ReportingClause = ReportingClause {},
  remarks: List<Remark> = [],
}

// A reply settles what the speaker has just wondered aloud, or else answers the question.
fn Listener.add(edit self, remarks: [Remark]) {
  last = remarks.last() else return
  @context.topic = if last.stance == :supposed { last.story } else { none }
  if last.stance == :supposed {
    @context.supposition = Supposition {
      is_mine: @context.cast.subject == :me or last.story.paper == :snoop,
    }
  }

  @remarks.extend(remarks)
}

// Adds what a clause says of its subject, apart from what an exclamation has to hold back.
fn Listener.tell(edit self, remarks: [Remark]) {
  for remark in remarks {
    if @context.sentence.holds_back(remark) {
      @context.sentence.held.push_unique(remark)
    } else {
      @add([remark])
    }
  }
}

fn Listener.take_item(edit self, item: Clause, list: OpenList) {
  words = @words.within(item)
  own = @context.cast.subject_of(words.said, words.roles)
  scene = Scene(words, @context.cast, own, @context.sentence.is_exclaiming)
  stance = @context.reach.stance_of_item(item, @words)
  @tell(list.subjects.flat_map(subject => scene.remarks_in_item(subject, list.verb, stance)))
  @context.cast.note_names(@words.within(item))
}

// Takes the items that a clause adds to an open list, and returns what's left of the clause.
fn Listener.take_items(edit self, clause: Clause) -> Clause {
  list = @context.reach.list else return clause
  if reach.is_inside_report(clause, @words) { return clause }

  (items, from) = lists.items(@words.said, @words.roles, @words.cues, clause, list.is_supposed)
  for item in items {
    if list.is_supposed
        and exclamations.has_cry(exclamations.spared_by_cries(item, @words, :nobody)) {
      return Clause { ..clause, from: item.from }
    }

    @take_item(item, list)
  }

  Clause { ..clause, from }
}

// True if the next clause has the point of this one, as in "I do say | I won" or
// "Neither I | nor Gerald cheated".
fn Listener.leads_to(self, clause: Clause, following: Clause?) -> Bool {
  next = following else return @end.awaited is :report
  next.is_reported
    or (not @context.cast.alternatives.is_empty()
      and clause.is_before_nor(next, @words.said, @words.roles)
      and @words.cues[next.from..next.to].any(cue => cue is not none))
}

// True of the "I could" of "as fast as I could", and the "I would" of "what I said I would".
fn Listener.ends_comparison(self, clause: Clause) -> Bool {
  (clause.from == 0 and @context.break_off.awaits_comparison)
    or replies.ends_in_comparison(@words.said[..clause.from])
    or (clause.is_reported
      and @context.is_after_comparison
      and replies.is_conditional(@words.said[clause.from..clause.to]))
}

// True of a reply that doesn't confirm what was supposed, and of a Yes that only leads into one, as
// in "Yes, I could".
fn Listener.leaves_open(self, clause: Clause, following: Clause?) -> Bool {
  supposition = @context.supposition else return false
  var reply = clause
  if following is some(next)
      and next.from == clause.to
      and @words.roles[clause.from..clause.to].all(role => role is :yes | :filler)
      and not ends_sentence(@words.said[clause.to - 1].after) {
    reply = next
  }

  supposition.is_left_open(@words.said[reply.from..reply.to], @words.roles[reply.from..reply.to])
}

fn Listener.take_clause(edit self, clause: Clause, next: Clause?) {
  said = @words.said[clause.from..clause.to]
  roles = @words.roles[clause.from..clause.to]
  cues = @words.cues[clause.from..clause.to]
  continued = @context.reach.list_continued_by(clause, @words)
  force = @context.reach.force_of(clause, @words, continued)
  shared = if continued is some(list) { list.subjects[..] } else { [] }
  about = @context.cast.subjects_of(
    @words.within(clause),
    shared,
    clause.is_reported,
    @context.sentence.opens_with_cry(clause, @words, @context.break_off.is_mid_sentence),
  )

  (is_denying, is_supposed) = (force.is_denying(), force.is_supposed)
  spared = exclamations.spared_by_cries(clause, @words, @context.sentence.spared)
  (plights, concern) = rhinos.plights(said, roles, cues, @context.concern)
  is_reply =
    replies.is_reply(roles) or replies.is_emphatic_no(said, roles, cues, @context.is_after_emphasis)
  is_echo = @context.has_cried_lie and not is_denying and replies.is_tag(roles)
  is_emphasis =
    replies.is_only_emphasis(said, roles) and not ends_sentence(said[said.size - 1].after)
  is_comparing = @ends_comparison(clause)
  is_answer = is_reply
    and not is_echo
    and not is_comparing
    and not replies.begins_comparison(@words.said, clause.to)
    and not (is_emphasis and @is_denial_ahead[clause.to])
    and (is_supposed or is_denying or not @leaves_open(clause, next))
  told = if is_reply {
    []
  } else {
    scene = Scene(@words.within(clause), @context.cast, about.own, @context.sentence.is_exclaiming)
    about.all.flat_map(subject => scene.remarks_in_clause(subject, force, spared, plights))
  }

  @context.cast.note_names(@words.within(clause))
  @context.cast.subject = about.main
  @context.is_after_emphasis = is_emphasis
  @context.concern = if about.main == :cause { concern } else { :nothing }
  @context.sentence.spared = spared[roles.size - 1]
  if exclamations.has_cry(spared) { @context.has_cried_lie = true }
  @context.is_after_comparison = is_comparing
  @context.reach = Reach {
    reporting: force.reporting(clause, @words, @context.sentence.spared.subject_left(about.main)),
    list: force.list(@words.within(clause), about.all),
  }

  if not is_reply {
    // It needn't tell a story, as "I nearly fell" doesn't.
    if is_supposed and @context.supposition is none and verbs.has_any(said, roles, cues) {
      @context.supposition = Supposition { is_mine: about.main == :me }
    }

    @tell(told)
  } else if is_answer and not @leads_to(clause, next) and @context.topic is some(story) {
    @add([Remark { story, stance: reach.stance(is_supposed, is_denying) }])
  }
}

pub data Reading {
  remarks: List<Remark>,
  context: Context,
  // The words turn the sentence that they continue into a question, an "if" or a joke, or show that
  // it was no Yes.
  undoes_earlier: Bool,
}

// Reads on from where `context` was left. If more is to come, the last word's `after` has the
// punctuation or the cut that comes before it.
pub fn read_on(typed: [Word], context: Context) -> Reading {
  prepared = hearing.prepare(typed)
  words = prepared.words()
  (said, roles) = (words.said, words.roles)
  parts = hearing.split(words, context.break_off.reports(words))
  may_emphasize = context.is_after_emphasis or roles.has(:yes)
  var listener = Listener {
    words,
    is_denial_ahead: if may_emphasize { denials.ahead(said, roles, parts) } else { [] },
    end: breaks.after(words, parts),
    context,
  }

  for index, clause in parts {
    next = parts.get(index + 1).map(part => copy part)
    if clause.is_reported { listener.last_reporting = listener.context.reach.reporting }
    if clause.is_also_reported {
      listener.context.reach.reporting = ReportingClause {
        ..listener.last_reporting,
        is_unsure: true,
      }
    }

    released = listener.context.sentence.settle(clause, words, listener.context.cast)
    listener.add(released)
    rest = listener.take_items(clause)
    if rest.from < rest.to { listener.take_clause(rest, next) }

    next_from = next?.from else said.size
    if not lists.is_joined(said, clause.to - 1, next_from) { listener.context.reach.list = none }
    if edit listener.context.supposition is some(supposition) {
      supposition.has_but = roles[clause.to..next_from].has(:contrast)
        or (supposition.has_but and not ends_sentence(said[clause.to - 1].after))
    }

    if said[clause.to - 1..next_from].any(word => is_full_stop(word.after)) {
      listener.context.sentence = Sentence {}
    }
  }

  listener.context.break_off = listener.end
  undoes_earlier = (context.break_off.is_mid_sentence
      and parts.first() is some(first)
      and first.is_supposed)
    or (context.is_after_emphasis and listener.is_denial_ahead[0])
    or context.break_off.leads_to_guess(words)
  Reading { remarks: take listener.remarks, context: take listener.context, undoes_earlier }
}

// The remarks that the words make, in order, in answer to a question about `asked`.
pub fn understand(said: [Word], asked: Story) -> List<Remark> {
  read_on(said, Context(asked)).remarks
}
