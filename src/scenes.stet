// Works out which stories a clause tells, once it's known whom it's about and how it's meant.
import ./exclamations { Spared }
import ./hearing { Words }
import ./lexicon { Cue, Role }
import ./reach { Force }
import ./rhinos
import ./speech { Word }
import ./stories { Remark, Stance, Story }
import ./subjects { Cast, Party }

// A clause, and the facts about it that decide which story a cue in it tells.
pub type Scene {
  words: Words,
  cast: read Cast,
  subject: Party,
  // It only says what a bystander did or feels.
  is_anothers: Bool,
  has_rival: Bool,
  has_cause: Bool,
  has_taking: Bool,
  // Any money that's named next is taken, as it is after "kept" but not after "took part to raise".
  takes_money: Bool = false,
  is_excused: Bool,
  is_for_cause: Bool,
}

fn mentions_me(said: [Word], roles: [Role]) -> Bool {
  roles.any(role => role is :speaker | :me)
    or said.any(word => lexicon.spelling(word) is "my" | "our")
}

// `subject` is whom the words themselves point to.
pub fn Scene.new(words: Words, cast: Cast, subject: Party, is_exclaiming: Bool) -> Scene {
  (said, roles, cues) = (words.said, words.roles, words.cues)
  cause_at = roles.find_last_where(role => cast.party(role) == :cause)
  Scene {
    words,
    cast,
    subject,
    is_anothers: subject == :bystander and not is_exclaiming and not mentions_me(said, roles),
    has_rival: roles.any(role => cast.party(role) == :rival),
    has_cause: cause_at is not none,
    has_taking: cues.has(:taking),
    is_excused: cues.has(:excuse),
    is_for_cause: cause_at is some(at) and cues[..at].has(:money) and not cues.has(:source),
  }
}

// Wrongdoing is a scandal if it's mine, and an accusation if it's Gerald's.
fn Scene.blame(self, scandal: Story) -> Story? {
  match @subject {
    :me => scandal
    :rival => :accusation
    :cause | :bystander | :other => none
  }
}

// `next` is the party that the word after the cue names, as in "that stupid giraffe".
fn Scene.story(self, cue: Cue, next: Party?) -> Story? {
  target = if next is some(:rival) { Party.rival } else { @subject }
  is_mine = @subject == :me
  match cue {
    :ordeal | :abuse if target == :rival => :insult
    :ordeal | :abuse | :cheat if target == :cause => :contempt
    :help | :merit if target == :rival and not is_mine => :praise
    :thanks if @is_anothers => :gratitude  // "Gran" is such a cue.
    _ if @is_anothers => none
    :grit | :ordeal if target != :rival and target != :cause => :courage
    :quitting if is_mine => :quitting
    :help if is_mine and not @has_cause => :rescue
    :merit if is_mine => :glory
    :warmth | :love | :thanks if @has_rival => :praise
    :love if is_mine and @has_cause => :devotion
    :hate if @has_rival => :grudge
    :hate if is_mine and @has_cause => :contempt
    :cheat => @blame(:fraud)
    :ride if @has_taking and not @is_excused => @blame(:ride)
    :money if @takes_money and not @is_excused and not @is_for_cause => @blame(:theft)
    :booze if not @is_excused => @blame(:doping)
    :stealing => @blame(:theft)
    :raising if target != :rival => :devotion
    :foul if @has_rival => :scuffle
    :contest if @has_rival => :challenge
    :rematch => :challenge
    :again if is_mine and not @has_rival => :encore
    :thanks => :gratitude
    else => none
  }
}

fn is_raise(word: Word) -> Bool {
  lexicon.spelling(word) is "raise" | "raises" | "raised" | "raising"
}

// The cue at `at`, and the story that it tells.
data Mention { at: Size, cue: Cue, story: Story }

// `spared_at` says whom the word at a place isn't about, because it's in a cry of lie.
fn Scene.mentions(self, spared_at: fn(Size) -> Spared) -> List<Mention> {
  var found = List<Mention>(), here = self
  for at, hint in @words.cues {
    here.takes_money = hint == :taking or (here.takes_money and not is_raise(@words.said[at]))
    cue = hint else continue
    here.subject = spared_at(at).subject_left(@subject)
    next = if @words.roles.get(at + 1) is some(role) { @cast.party(role) } else { none }
    if here.story(cue, next) is some(story) { found.push(Mention { at, cue, story }) }
  }

  found
}

fn Mention.is_about_cause(self) -> Bool { @story is :contempt | :devotion }

// Some denials are news in themselves, as in "I never gave up" or "I don't like Gerald".
fn implied_by_denying(cue: Cue, story: Story) -> Story? {
  match (cue, story) {
    (:quitting, _) => :courage
    (:warmth | :love, :praise) => :grudge
    (:love, :devotion) => :contempt
    else => none
  }
}

fn add_remark(edit remarks: List<Remark>, mention: Mention, stance: Stance) {
  remarks.push_unique(Remark { story: mention.story, stance })
  if stance == :denied and implied_by_denying(mention.cue, mention.story) is some(implied) {
    remarks.push_unique(Remark { story: implied, stance: :stated })
  }
}

// Any mention of the cause counts as devotion, unless it's denied or the clause is about something
// worse. With `is_pitying`, a denial before it is only of liking what's done to the rhinos.
fn Scene.shows_devotion(self, remarks: [Remark], denied: [Bool], is_pitying: Bool) -> Bool {
  @words.roles.find_where(role => @cast.party(role) == :cause) is some(at)
    and (is_pitying or not denied[at])
    and not rhinos.means_nothing(@words.said, @words.roles, denied)
    and @subject != :rival
    and not remarks.any(remark => remark.story.paper == :snoop)
}

fn is_confession(remark: Remark) -> Bool {
  remark.stance == :stated and remark.story.paper != :beacon
}

// What the clause says of one of its subjects. `spared` and `plights` have an entry for each word.
pub fn Scene.remarks_in_clause(
  self,
  subject: Party,
  force: Force,
  spared: [Spared],
  plights: [Bool],
) -> List<Remark> {
  scene = Scene { ..self, subject }
  pities = rhinos.pities(@words.said, @words.roles, @words.cues)

  // What's denied stays denied, even if it looks like a cry, as in "not a thief, liar or fool".
  mentions = scene.mentions(at => if force.denies(@words, at) { :nobody } else { spared[at] })
  var remarks = List<Remark>(), is_pitying = false
  for mention in mentions {
    if not mention.is_about_cause() or not (plights[mention.at] or pities[mention.at]) {
      add_remark(
        edit remarks,
        mention,
        reach.stance(force.is_supposed, force.denies(@words, mention.at)),
      )
    } else if mention.cue is :love and not force.denied[0] {
      // The "don't" of "I don't like seeing rhinos killed" denies only the liking.
      is_pitying = true
    }
  }

  if scene.shows_devotion(remarks, force.denied, is_pitying) {
    remarks.push_unique(Remark { story: :devotion, stance: reach.stance(force.is_supposed, false) })
  }

  if force.is_unsurely_denied { remarks.retain(remark => not is_confession(remark)) }
  remarks
}

// What an item of a list says of one of the list's subjects. It's all denied or all supposed, and
// it shares the list's verb, as in "I never took the money or the train".
pub fn Scene.remarks_in_item(self, subject: Party, verb: Cue?, stance: Stance) -> List<Remark> {
  takes_money = verb == :taking
  scene = Scene { ..self, subject, has_taking: @has_taking or takes_money, takes_money }
  pities = rhinos.pities(@words.said, @words.roles, @words.cues)
  var remarks = List<Remark>()
  for mention in scene.mentions(_ => :nobody) {
    if not (mention.is_about_cause() and pities[mention.at]) {
      add_remark(edit remarks, mention, stance)
    }
  }

  if verb is some(cue) and scene.story(cue, none) is some(story) {
    remarks.insert(0, Remark { story, stance })
  }

  remarks
}
