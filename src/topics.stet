// Decides whether a clause is a short reply that answers the question, and keeps track of what it
// would be answering. replies.stet knows what such replies look like.
part of meaning

type Topic {
  // The question, or else what the speaker has just wondered aloud. Any other story ends it.
  story: Story?,
  supposition: Supposition? = none,
  // Something has been called a lie, in this sentence or an earlier one.
  has_cried_lie: Bool = false,
  // The last clause was only an "indeed" or the like, and its sentence goes on.
  is_after_emphasis: Bool = false,
  // The last clause was the end of a comparison.
  is_after_comparison: Bool = false,
}

// Takes in the latest remark, which came from a clause about `subject`.
fn Topic.follow(edit self, remark: Remark, subject: Party?) {
  if remark.stance == :supposed {
    @story = remark.story
    @supposition = Supposition { is_mine: subject == :me or remark.story.paper == :snoop }
  } else {
    @story = none
  }
}

fn Topic.pass_clause(edit self, found: Findings, words: Words) {
  if exclamations.has_cry(found.spared) { @has_cried_lie = true }
  @is_after_emphasis = is_open_emphasis(words)
  @is_after_comparison = found.ends_comparison

  // What's supposed needn't tell a story, as "I nearly fell" doesn't.
  if found.force.is_supposed
      and not found.is_reply
      and @supposition is none
      and verbs.has_any(words.said, words.roles, words.cues) {
    @supposition = Supposition { is_mine: found.about.main == :me }
  }
}

fn Topic.pass_gap(edit self, all: Words, to: Size, next: Size) {
  if edit @supposition is some(supposition) {
    supposition.has_but = all.roles[to..next].has(:contrast)
      or (supposition.has_but and not ends_sentence(all.said[to - 1].after))
  }
}

fn Topic.is_reply(self, words: Words) -> Bool {
  replies.is_reply(words.roles)
    or replies.is_emphatic_no(words.said, words.roles, words.cues, @is_after_emphasis)
}

// True of a clause that's only an "indeed" or the like, if its sentence goes on.
fn is_open_emphasis(words: Words) -> Bool {
  replies.is_only_emphasis(words.said, words.roles)
    and not ends_sentence(words.said[words.said.size - 1].after)
}

// True of the "I could" of "as fast as I could", and the "I would" of "what I said I would".
fn Topic.ends_comparison(self, clause: Clause, all: Words, before: BreakOff) -> Bool {
  (clause.from == 0 and before.awaits_comparison)
    or replies.ends_in_comparison(all.said[..clause.from])
    or (clause.is_reported
      and @is_after_comparison
      and replies.is_conditional(all.within(clause).said))
}

// What a short reply says about the topic. It says nothing if it has another job in its sentence.
fn Listener.answer_in(self, reply: Findings, next: Clause?) -> List<Remark> {
  story = @context.topic.story else return []
  has_other_job = @echoes_cry(reply)
    or @is_in_comparison(reply)
    or @strengthens_denial(reply.clause)
    or @leaves_supposition_open(reply, next)
    or @leads_into(reply.clause, next)
  if has_other_job { return [] }

  [Remark { story, stance: reach.stance(reply.force.is_supposed, reply.force.is_denying()) }]
}

// True of the "it is" of "That's a lie, it is".
fn Listener.echoes_cry(self, reply: Findings) -> Bool {
  @context.topic.has_cried_lie
    and not reply.force.is_denying()
    and replies.is_tag(@words.within(reply.clause).roles)
}

// True of both halves of "I did as well | as I could".
fn Listener.is_in_comparison(self, reply: Findings) -> Bool {
  reply.ends_comparison or replies.begins_comparison(@words.said, reply.clause.to)
}

// True of the "Indeed" of "Indeed I did not".
fn Listener.strengthens_denial(self, clause: Clause) -> Bool {
  is_open_emphasis(@words.within(clause)) and @is_denial_ahead[clause.to]
}

// True of a reply that doesn't confirm what was supposed, and of a Yes that only leads into one, as
// in "Yes, I could".
fn Listener.leaves_supposition_open(self, reply: Findings, following: Clause?) -> Bool {
  supposition = @context.topic.supposition else return false
  if reply.force.is_supposed or reply.force.is_denying() { return false }

  var words = @words.within(reply.clause)
  if following is some(next)
      and next.from == reply.clause.to
      and words.roles.all(role => role is :yes | :filler)
      and not ends_sentence(@words.said[reply.clause.to - 1].after) {
    words = @words.within(next)
  }

  supposition.is_left_open(words.said, words.roles)
}

// True if the next clause has the point of this one, as in "I do say | I won" or
// "Neither I | nor Gerald cheated".
fn Listener.leads_into(self, clause: Clause, following: Clause?) -> Bool {
  next = following else return @end.awaited is :report
  next.is_reported
    or (clause.is_before_nor(next, @words.said, @words.roles)
      and not @context.cast.alternatives_after(@words.within(clause).roles).is_empty()
      and @words.within(next).cues.any(cue => cue is not none))
}
