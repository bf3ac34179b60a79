// Works out what some words say. The same reading serves for a whole answer and for a clipping of
// it, so a paper gains only by the words that it leaves out.
import ./bystanders
import ./clauses { Clause }
import ./exclamations { Spared }
import ./guesses
import ./hearing { Words }
import ./hearsay
import ./lexicon { Cue, Role }
import ./lists
import ./punctuation { ends_sentence, is_full_stop, is_punctuated, marks_in }
import ./replies
import ./reports { Awaited }
import ./rhinos { Concern }
import ./speech { Word }
import ./stories { Remark, Stance, Story }
import ./strangers
import ./subjects { Cast, Party }
import ./suppositions { Supposition }
import ./verbs

// What earlier clauses have settled. It holds none of their words, so few contexts are possible.
pub type Context {
  // What a short reply would answer.
  topic: Story?,
  supposition: Supposition? = none,
  cast: Cast = Cast {},
  // The words broke off in the middle of a sentence, or just before a reported clause.
  is_mid_sentence: Bool = false,
  awaited: Awaited = :nothing,
  // They broke off where a "who" would describe somebody else, as after "I helped someone".
  awaits_who: Bool = false,
  // They broke off before the end of a comparison, as after "I did what".
  awaits_comparison: Bool = false,
  // This applies to the next clause if it's a reported one.
  reporting: ReportingClause = ReportingClause {},
  list: OpenList? = none,
  // The sentence so far has no verb and names nobody. What it would say of the subject that it
  // borrows is held back, until it turns out to be more than an exclamation.
  is_exclaiming: Bool = true,
  held: List<Remark> = [],
  // Whom the sentence's last word spared, by being in a cry of lie.
  spared: Spared = :nobody,
  // Something has been called a lie, in this sentence or an earlier one.
  has_cried_lie: Bool = false,
  // The last clause was only an "indeed" or the like, and its sentence goes on.
  is_after_emphasis: Bool = false,
  concern: Concern = :nothing,
}

pub fn Context.new(asked: Story?) -> Context { Context { topic: asked } }

// What a clause does to one that it reports. An unsure denial never makes a confession of it.
data ReportingClause {
  is_denying: Bool = false,
  is_hearsay: Bool = false,
  is_unsure: Bool = false,
  is_comparing: Bool = false,
}

// A denial or a supposition that further items can join. They share its subjects and its verb, as
// in "I never took the money or the train".
type OpenList { subjects: List<Party>, verb: Cue?, is_supposed: Bool }

// The facts about a clause that decide which story a cue in it tells.
type Scene {
  subject: Party,
  // It only says what a bystander did or feels.
  is_anothers: Bool,
  has_rival: Bool,
  has_cause: Bool,
  has_taking: Bool,
  // Any money that's named next is taken, as it is after "kept" but not after "took part to raise".
  takes_money: Bool = false,
  is_excused: Bool,
  is_for_cause: Bool,
}

fn mentions_me(said: [Word], roles: [Role]) -> Bool {
  roles.any(role => role is :speaker | :me)
    or said.any(word => lexicon.spelling(word) is "my" | "our")
}

fn Context.scene(self, words: Words, subject: Party) -> Scene {
  (said, roles, cues) = (words.said, words.roles, words.cues)
  cause_at = roles.find_last_where(role => @cast.party(role) == :cause)
  Scene {
    subject,
    is_anothers: subject == :bystander and not @is_exclaiming and not mentions_me(said, roles),
    has_rival: roles.any(role => @cast.party(role) == :rival),
    has_cause: cause_at is not none,
    has_taking: cues.has(:taking),
    is_excused: cues.has(:excuse),
    is_for_cause: cause_at is some(at) and cues[..at].has(:money) and not cues.has(:source),
  }
}

// Wrongdoing is a scandal if it's mine, and an accusation if it's Gerald's.
fn Scene.blame(self, scandal: Story) -> Story? {
  match @subject {
    :me => scandal
    :rival => :accusation
    :cause | :bystander | :other => none
  }
}

// `next` is the party that the word after the cue names, as in "that stupid giraffe".
fn Scene.story(self, cue: Cue, next: Party?) -> Story? {
  target = if next is some(:rival) { Party.rival } else { @subject }
  is_mine = @subject == :me
  match cue {
    :ordeal | :abuse if target == :rival => :insult
    :ordeal | :abuse | :cheat if target == :cause => :contempt
    :help | :merit if target == :rival and not is_mine => :praise
    :thanks if @is_anothers => :gratitude  // "Gran" is such a cue.
    _ if @is_anothers => none
    :grit | :ordeal if target != :rival and target != :cause => :courage
    :quitting if is_mine => :quitting
    :help if is_mine and not @has_cause => :rescue
    :merit if is_mine => :glory
    :warmth | :love | :thanks if @has_rival => :praise
    :love if is_mine and @has_cause => :devotion
    :hate if @has_rival => :grudge
    :hate if is_mine and @has_cause => :contempt
    :cheat => @blame(:fraud)
    :ride if @has_taking and not @is_excused => @blame(:ride)
    :money if @takes_money and not @is_excused and not @is_for_cause => @blame(:theft)
    :booze if not @is_excused => @blame(:doping)
    :stealing => @blame(:theft)
    :raising if target != :rival => :devotion
    :foul if @has_rival => :scuffle
    :contest if @has_rival => :challenge
    :rematch => :challenge
    :again if is_mine and not @has_rival => :encore
    :thanks => :gratitude
    else => none
  }
}

// The scene for a word that may be in a cry of lie.
fn Scene.sparing(self, spared: Spared) -> Scene {
  is_spared = match spared {
    :nobody => false
    :me => @subject == :me
    :both => true
  }

  if is_spared { Scene { ..self, subject: :other } } else { self }
}

// These are only ever told of me or Gerald. The rest need no subject, as in "Thanks to the crowd".
fn is_personal(story: Story) -> Bool {
  story is not :courage | :devotion | :gratitude | :challenge | :contempt
}

fn is_confession(remark: Remark) -> Bool {
  remark.stance == :stated and remark.story.paper != :beacon
}

// Some denials are news in themselves, as in "I never gave up" or "I don't like Gerald".
fn implied_by_denying(cue: Cue, story: Story) -> Story? {
  match (cue, story) {
    (:quitting, _) => :courage
    (:warmth | :love, :praise) => :grudge
    (:love, :devotion) => :contempt
    else => none
  }
}

// True if the denial at `at` undoes an earlier one in its clause, as in "I can't not go", "I don't
// deny it" and "I never run without gin". Most only say it again, as in "never took no bus", "never
// not once" and "didn't cheat didn't steal".
fn cancels(said: [Word], roles: [Role], at: Size) -> Bool {
  if at == 0 or roles[at - 1] is :no or is_punctuated(said[at - 1]) { return false }

  match lexicon.spelling(said[at]) {
    "not" => roles[at - 1].is_denial()
      and not is_punctuated(said[at])
      and roles.get(at + 1) is some(next)
      and not next.is_yes_or_no()
      and not next.names_a_party()
      and (next is not :determiner or lexicon.spelling(said[at - 1]) == "not")
    "never" | "no" => false
    else => roles[at] is :denial | :refusal | :refutation
  }
}

// For each word, and for the clause's end, says whether a denial is in force there.
fn denials(said: [Word], roles: [Role], is_inherited: Bool) -> List<Bool> {
  var is_denied = false, found: List<Bool> = [is_inherited]
  for at, role in roles {
    if role is :refutation and exclamations.ends_what_a_lie(said, at) {
      is_denied = not is_inherited
    } else if role.is_denial() {
      is_denied = not (is_denied and cancels(said, roles, at))
    }

    found.push(is_denied != is_inherited)
  }

  found
}

// For each word, and for the end, says whether a denial comes there or later in the sentence, with
// no joining word before it. Two that cancel, as in "without a doubt", are no denial, and nor is
// "no question".
fn denials_ahead(said: [Word], roles: [Role], parts: [Clause]) -> List<Bool> {
  var found = List.filled(said.size + 1, false)
  for clause in parts {
    (from, to) = (clause.from, clause.to)
    if denials(said[from..to], roles[from..to], false)[to - from] {
      for at in from..to {
        found[at] = roles[at].is_denial() and said.get(at + 1).map(lexicon.spelling) != "question"
      }
    }
  }

  for at in reverse 0..said.size {
    is_joining = roles[at].is_joint() and roles[at] is not :that
    if found[at + 1] and not is_joining and not ends_sentence(said[at].after) { found[at] = true }
  }

  found
}

fn stance(is_supposed: Bool, is_denied: Bool) -> Stance {
  if is_supposed { :supposed } else if is_denied { :denied } else { :stated }
}

// True at the verb of "I stole nothing", but not at the noun of "he is my friend, nothing less".
fn has_denied_object(said: [Word], roles: [Role], at: Size) -> Bool {
  roles.get(at + 1) is some(:nobody | :neither) and not is_punctuated(said[at])
}

fn is_raise(word: Word) -> Bool {
  lexicon.spelling(word) is "raise" | "raises" | "raised" | "raising"
}

fn remarks_in(
  scene: Scene,
  parties: [Party?],
  said: [Word],
  roles: [Role],
  cues: [Cue?],
  denied: [Bool],
  spared: [Spared],
  plights: [Bool],
  is_supposed: Bool,
) -> List<Remark> {
  pities = rhinos.pities(said, roles, cues)
  var remarks = List<Remark>(), is_pitying = false, so_far = scene
  for at, hint in cues {
    so_far.takes_money = hint == :taking or (so_far.takes_money and not is_raise(said[at]))
    cue = hint else continue
    is_denied = denied[at] or has_denied_object(said, roles, at)

    // What's denied stays denied, even if it looks like a cry, as in "not a thief, liar or fool".
    here = if is_denied { so_far } else { so_far.sparing(spared[at]) }
    story = here.story(cue, parties.get(at + 1) else none) else continue
    if story is :contempt | :devotion and (plights[at] or pities[at]) {
      // The "don't" of "I don't like seeing rhinos killed" denies only the liking.
      if cue is :love and not denied[0] { is_pitying = true }
      continue
    }

    remark = Remark { story, stance: stance(is_supposed, is_denied) }
    remarks.push_unique(remark)
    if remark.stance == :denied and implied_by_denying(cue, story) is some(implied) {
      remarks.push_unique(Remark { story: implied, stance: :stated })
    }
  }

  // Any mention of the cause counts as devotion, unless the clause is about something worse.
  if parties.find(:cause) is some(at)
      and (is_pitying or not denied[at])
      and not rhinos.means_nothing(said, roles, denied)
      and scene.subject != :rival
      and not remarks.any(remark => remark.story.paper == :snoop) {
    remarks.push_unique(Remark { story: :devotion, stance: stance(is_supposed, false) })
  }

  remarks
}

// The verb that things can be the objects of, if it's one that bears on a story.
fn verb_of(roles: [Role], cues: [Cue?]) -> Cue? {
  for at, cue in cues {
    is_noun = roles.get(at - 1) is some(:determiner)
    if cue is some(:taking | :love | :hate | :foul | :contest) and not is_noun { return cue }
  }

  none
}

// Some words, and what has been made of them so far.
type Listener {
  words: Words,
  // This only matters after an "indeed" or the like, so it's empty if there can't be one.
  is_denial_ahead: List<Bool>,
  context: Context,
  begins_sentence: Bool,
  // The last clause that reported another, for any that it goes on to report.
  last_reporting: ReportingClause = ReportingClause {},
  remarks: List<Remark> = [],
}

// A reply settles what the speaker has just wondered aloud, or else answers the question.
fn Listener.add(edit self, remarks: [Remark]) {
  last = remarks.last() else return
  @context.topic = if last.stance == :supposed { last.story } else { none }
  if last.stance == :supposed {
    @context.supposition = Supposition {
      is_mine: @context.cast.subject == :me or last.story.paper == :snoop,
    }
  }

  @remarks.extend(remarks)
}

// Adds what a clause says of its subject, apart from what an exclamation has to hold back.
fn Listener.tell(edit self, remarks: [Remark]) {
  for remark in remarks {
    if @context.is_exclaiming and is_personal(remark.story) {
      @context.held.push_unique(remark)
    } else {
      @add([remark])
    }
  }
}

// What was held back is said after all if the sentence has a verb, as in "Drunk, | I fell", or
// names the subject that it borrowed, as in "What a cheat, | Gerald". It isn't in
// "What a cheat, | Priya took the bus".
fn Listener.settle_exclamation(edit self, clause: Clause) {
  if not @context.is_exclaiming { return }
  if bystanders.has_verb_at_once(@words.said, @words.roles, clause.from) {
    @context.held.clear()
    @context.is_exclaiming = false
    return
  }

  roles = @words.roles[clause.from..clause.to]
  has_verb =
    verbs.has_any(@words.said[clause.from..clause.to], roles, @words.cues[clause.from..clause.to])
  named = roles.filter_map(role => @context.cast.party(role))
  if not has_verb and named.is_empty() { return }

  held = replace(edit @context.held, [])
  if has_verb or named.any(party => party == @context.cast.subject) { @add(held) }
  @context.is_exclaiming = false
}

// A sentence that opens by crying lie isn't calling us liars, however it goes on.
fn Listener.opens_with_cry(self, clause: Clause) -> Bool {
  (from, to) = (clause.from, clause.to)
  if not @words.cues[from..to].has(some(:cheat)) { return false }

  is_first = if from > 0 { ends_sentence(@words.said[from - 1].after) } else { @begins_sentence }
  (@context.is_exclaiming or is_first)
    and exclamations.is_verbless_cry(
      @words.said[from..to],
      @words.roles[from..to],
      @words.cues[from..to],
    )
}

fn Listener.take_item(edit self, item: Clause, list: OpenList) {
  said = @words.said[item.from..item.to]
  roles = @words.roles[item.from..item.to]
  cues = @words.cues[item.from..item.to]
  parties = roles.map(role => @context.cast.party(role))
  denied = List.filled(roles.size, true)
  spared = List.filled(roles.size, Spared.nobody)
  plights = List.filled(roles.size, false)
  is_supposed =
    list.is_supposed or item.is_supposed or roles.has(:hedge) or @context.reporting.is_hearsay
  alone = @context.scene(@words.within(item), @context.cast.subject_of(said, roles))
  for subject in list.subjects {
    takes_money = list.verb == :taking
    scene = Scene { ..alone, subject, has_taking: alone.has_taking or takes_money, takes_money }
    if list.verb is some(verb) and scene.story(verb, none) is some(story) {
      @tell([Remark { story, stance: stance(is_supposed, true) }])
    }

    @tell(remarks_in(scene, parties, said, roles, cues, denied, spared, plights, is_supposed))
  }

  @context.cast.note_names(@words.within(item))
}

// A "nor" stands beside the clause before it, even after a "said", so their denials don't cancel.
fn Listener.is_inside_report(self, clause: Clause) -> Bool {
  (clause.is_reported or clause.is_also_reported) and @words.roles[clause.from] is not :nor
}

// True of a denial that may leave the next clause standing. "That's a lie", "no way" and "I can't
// say:" can stand alone, and what "I never told anyone" can still be true.
fn Listener.is_unsure(self, clause: Clause) -> Bool {
  (said, roles) = (@words.said[clause.from..clause.to], @words.roles[clause.from..clause.to])
  if not roles.any(role => role.reports()) { return reports.ends_in_verb(said, roles) }
  if marks_in(said[said.size - 1].after) == ":" { return true }

  @words.roles.get(clause.to) != :that and any at, role in roles {
    role is :truth | :refutation
      and lexicon.spelling(said[at]) is not "deny" | "denies" | "denied" | "doubt"
  }
}

// True of the "took the bus" of "I never had a beer or a gin or took the bus". An "and" may begin
// something that I did do, but an "or" with no subject only goes on with the list.
fn Listener.is_alternative(self, clause: Clause) -> Bool {
  roles = @words.roles[clause.from..clause.to]
  @context.list is not none
    and lists.follows_or(@words.said, clause.from)
    and not roles[0].begins_noun()
    and not hearsay.has_other_subject(@words.said[clause.from..clause.to], roles)
    and not roles.any(role => role.is_denial())
}

// With no "that" after the lie, "that's a lie I never cheated" denies it twice over. So an unsure
// denial doesn't cancel one in the clause after it.
fn Listener.inherits_denial(self, clause: Clause) -> Bool {
  @context.reporting.is_denying
    and @is_inside_report(clause)
    and not (@context.reporting.is_unsure
      and @words.roles[clause.from..clause.to].any(role => role.is_denial()))
}

// A cry of lie ends a supposed list, as in "I could have quit, you liar".
fn Listener.has_cry(self, item: Clause) -> Bool {
  exclamations.spared_by_cries(@words.said, @words.roles, @words.cues, item, :nobody)
    .any(whom => whom != :nobody)
}

// Takes the items that a clause adds to an open list, and returns what's left of the clause.
fn Listener.take_items(edit self, clause: Clause) -> Clause {
  list = @context.list else return clause
  if @is_inside_report(clause) { return clause }

  (items, from) = lists.items(@words.said, @words.roles, @words.cues, clause, list.is_supposed)
  for item in items {
    if list.is_supposed and @has_cry(item) { return Clause { ..clause, from: item.from } }
    @take_item(item, list)
  }

  Clause { ..clause, from }
}

// True if the next clause has the point of this one, as in "I do say | I won" or
// "Neither I | nor Gerald cheated".
fn Listener.leads_to(self, clause: Clause, following: Clause?) -> Bool {
  next = following else return @context.awaited is :report
  next.is_reported
    or (not @context.cast.alternatives.is_empty()
      and clause.is_before_nor(next, @words.said, @words.roles)
      and @words.cues[next.from..next.to].any(cue => cue is not none))
}

// True of the "I could" of "as fast as I could", and the "I would" of "what I said I would".
fn Listener.ends_comparison(self, clause: Clause) -> Bool {
  (clause.from == 0 and @context.awaits_comparison)
    or replies.ends_in_comparison(@words.said[..clause.from])
    or (clause.is_reported
      and @context.reporting.is_comparing
      and replies.is_conditional(@words.said[clause.from..clause.to]))
}

// True of a reply that doesn't confirm what was supposed, and of a Yes that only leads into one, as
// in "Yes, I could".
fn Listener.leaves_open(self, clause: Clause, following: Clause?) -> Bool {
  supposition = @context.supposition else return false
  var reply = clause
  if following is some(next)
      and next.from == clause.to
      and @words.roles[clause.from..clause.to].all(role => role is :yes | :filler)
      and not ends_sentence(@words.said[clause.to - 1].after) {
    reply = next
  }

  supposition.is_left_open(@words.said[reply.from..reply.to], @words.roles[reply.from..reply.to])
}

fn Listener.take_clause(edit self, clause: Clause, next: Clause?) {
  said = @words.said[clause.from..clause.to]
  roles = @words.roles[clause.from..clause.to]
  cues = @words.cues[clause.from..clause.to]
  parties = roles.map(role => @context.cast.party(role))
  is_alternative = @is_alternative(clause)
  goes_on_supposing = is_alternative and @context.list?.is_supposed == true
  shared = if is_alternative and @context.list is some(list) { list.subjects[..] } else { [] }
  about = @context.cast.subjects_of(
    @words.within(clause),
    shared,
    clause.is_reported,
    @opens_with_cry(clause),
  )
  scene = Scene { ..@context.scene(@words.within(clause), about.own), subject: about.main }

  is_inherited = @inherits_denial(clause)
  is_unsurely_denied = is_inherited and @context.reporting.is_unsure
  denied = denials(said, roles, (is_alternative and not goes_on_supposing) or is_inherited)
  is_denying = denied[roles.size]
  spared =
    exclamations.spared_by_cries(@words.said, @words.roles, @words.cues, clause, @context.spared)
  (plights, concern) = rhinos.plights(said, roles, cues, @context.concern)
  has_denial = denied[0] or roles.any(role => role.is_denial())
  is_unreal = goes_on_supposing
    or suppositions.has_far_reaching_hedge(said, roles)
    or (not has_denial and suppositions.has_could_have(said, roles))
  is_supposed = clause.is_supposed
    or is_unreal
    or roles.has(:hedge)
    or ((clause.is_reported or clause.is_also_reported) and @context.reporting.is_hearsay)
  is_reply =
    replies.is_reply(roles) or replies.is_emphatic_no(said, roles, cues, @context.is_after_emphasis)
  is_echo = @context.has_cried_lie and not is_denying and replies.is_tag(roles)
  is_emphasis =
    replies.is_only_emphasis(said, roles) and not ends_sentence(said[said.size - 1].after)
  is_comparing = @ends_comparison(clause)
  is_answer = is_reply
    and not is_echo
    and not is_comparing
    and not replies.begins_comparison(@words.said, clause.to)
    and not (is_emphasis and @is_denial_ahead[clause.to])
    and (is_supposed or is_denying or not @leaves_open(clause, next))

  @context.cast.note_names(@words.within(clause))
  @context.cast.subject = scene.subject
  @context.is_after_emphasis = is_emphasis
  @context.concern = if scene.subject == :cause { concern } else { :nothing }
  @context.spared = spared[roles.size - 1]
  if spared.any(whom => whom != :nobody) { @context.has_cried_lie = true }
  @context.reporting = ReportingClause {
    is_denying,
    is_hearsay: is_supposed
      or (roles.has(:report) and scene.sparing(@context.spared).subject != :me)
      or hearsay.ends_with_source(said, roles),
    is_unsure: is_denying and (is_unsurely_denied or @is_unsure(clause)),
    is_comparing,
  }

  if not is_reply {
    // It needn't tell a story, as "I nearly fell" doesn't.
    if is_supposed and @context.supposition is none and verbs.has_any(said, roles, cues) {
      @context.supposition = Supposition { is_mine: scene.subject == :me }
    }

    for subject in about.all {
      here = Scene { ..scene, subject }
      var remarks =
        remarks_in(here, parties, said, roles, cues, denied, spared, plights, is_supposed)
      if is_unsurely_denied { remarks.retain(remark => not is_confession(remark)) }
      @tell(remarks)
    }
  } else if is_answer and not @leads_to(clause, next) and @context.topic is some(story) {
    @add([Remark { story, stance: stance(is_supposed, is_denying) }])
  }

  starts_list = (is_denying or is_unreal) and not roles.all(role => role.is_yes_or_no())
  @context.list = if starts_list {
    OpenList { subjects: about.all, verb: verb_of(roles, cues), is_supposed: not is_denying }
  } else {
    none
  }
}

pub data Reading {
  remarks: List<Remark>,
  context: Context,
  // The words turn the sentence that they continue into a question, an "if" or a joke, or show that
  // it was no Yes.
  undoes_earlier: Bool,
}

// Reads on from where `context` was left. If more is to come, the last word's `after` has the
// punctuation or the cut that comes before it.
pub fn read_on(typed: [Word], context: Context) -> Reading {
  prepared = hearing.prepare(typed)
  words = prepared.words()
  (said, roles) = (words.said, words.roles)
  is_guess = context.awaited is :guess and guesses.begins_clause(said, roles, 0)
  is_reported = said.first() is some(first)
    and (context.awaited.reports(first)
      or is_guess
      or (context.awaits_who and strangers.is_relative(said, roles, 0)))
  parts = hearing.split(words, is_reported)
  may_emphasize = context.is_after_emphasis or roles.has(:yes)
  var listener = Listener {
    words,
    is_denial_ahead: if may_emphasize { denials_ahead(said, roles, parts) } else { [] },
    begins_sentence: not context.is_mid_sentence,
    context,
  }

  listener.context.awaited = parts.last().map(last => last.awaited(said, roles)) else :nothing
  listener.context.is_mid_sentence = said.last() is some(last) and not ends_sentence(last.after)
  listener.context.awaits_who = listener.context.is_mid_sentence
    and parts.last() is some(last)
    and last.has_stranger
    and last.to == said.size
  for index, clause in parts {
    next = parts.get(index + 1).map(part => copy part)
    if clause.is_reported { listener.last_reporting = listener.context.reporting }
    if clause.is_also_reported {
      listener.context.reporting = ReportingClause { ..listener.last_reporting, is_unsure: true }
    }

    listener.settle_exclamation(clause)
    rest = listener.take_items(clause)
    if rest.from < rest.to { listener.take_clause(rest, next) }

    next_from = next?.from else said.size
    if not lists.is_joined(said, clause.to - 1, next_from) { listener.context.list = none }
    if edit listener.context.supposition is some(supposition) {
      supposition.has_but = roles[clause.to..next_from].has(:contrast)
        or (supposition.has_but and not ends_sentence(said[clause.to - 1].after))
    }

    if said[clause.to - 1..next_from].any(word => is_full_stop(word.after)) {
      listener.context.is_exclaiming = true
      listener.context.held.clear()
      listener.context.spared = :nobody
    }
  }

  listener.context.awaits_comparison = replies.ends_in_comparison(said)
  undoes_earlier = (context.is_mid_sentence and parts.first() is some(first) and first.is_supposed)
    or (context.is_after_emphasis and listener.is_denial_ahead[0])
    or is_guess
  Reading { remarks: take listener.remarks, context: take listener.context, undoes_earlier }
}

// The remarks that the words make, in order, in answer to a question about `asked`.
pub fn understand(said: [Word], asked: Story) -> List<Remark> {
  read_on(said, Context(asked)).remarks
}
