// The words that the game knows: first their roles, cues and forms, and then the other kinds of
// word that several rules ask about. A few words that matter to just one rule stay with that rule.
// In the tables, an underscore joins a phrase of two words.
import unicode
import ./speech { Word }

// A word's part in the grammar. A helper is a verb such as "did", which can answer a question
// alone.
pub table Role    | spellings: Str {
  speaker         | "i we i'm im i've ive i'd i'll we're we've we'd we'll"
  me              | "me us myself"
  he              | "he he's hes he'd he'll"
  him             | "him his himself"
  stranger        | "she she's they they're they've people everyone everybody anyone someone"
  thing           | "it it's its you you're there there's that's thats"
  rival           | "gerald gerald's giraffe giraffe's"
  charity         | "charity charity's sanctuary conservation"
  animals         | "rhinos calves animals wildlife"
  determiner      | "the a an my our your their this those these"
  helper          | "was had did would could should will can must"
  singular_helper | "is has does"
  other_helper    | "am are were have do"
  past_verb       | "took ran got kept gave stole spent drank rode caught won beat made went felt hurt"
  denial          | "not never hardly without"
  denying_verb
    | "cannot aint amnt arent cant couldnt darent didnt doesnt dont hadnt hasnt havent isnt maynt "
      + "mightnt mustnt neednt oughtnt shant shouldnt usednt wasnt werent wont wouldnt"
  refusal         | "refuse_to refuses_to refused_to refusing_to"
  nobody          | "nobody no_one nothing none"
  no              | "no nope nah"
  neither         | "neither"
  nor             | "nor"
  refutation      | "deny denies denied doubt untrue false nonsense rubbish no_way"
  yes             | "yes yeah yep absolutely definitely certainly of_course sure indeed bring_it"
  truth           | "true"
  hedge
    | "maybe perhaps possibly might may nearly almost allegedly supposedly "
      + "why_would how_could thought_about wanted_to tempted_to accused_of"
  jest            | "just_kidding only_kidding just_joking only_joking"
  report
    | "say says said think thinks thought believe claim claims wrote call calls called saw "
      + "saying claiming calling suggest suggesting pretend heard "
      + "believes believed claimed suggests suggested pretended written"
  condition       | "if unless whether suppose supposing provided imagine"
  contrast        | "but however although though whereas"
  addition        | "and because while"
  weak_joint      | "so then when or yet as since until"
  that            | "that"
  filler
    | "well oh um honestly really ever just even quite actually frankly no_doubt at_all once "
      + "i_repeat i_swear i_promise"
  plain
    | "no_comment no_idea not_only can't_thank cant_thank can't_wait cant_wait couldn't_be "
      + "couldnt_be"
}

// What a word hints at. Which story that makes, if any, depends on the rest of its clause.
pub table Cue | spellings: Str {
  grit
    | "pain painful agony blister blisters hurt hurts sweat heat hot boiling tired exhausted "
      + "cramp struggled suffered tough hard kept_going keep_going carried_on crawled"
  ordeal      | "awful terrible horrible horrid dreadful nightmare hell worst brutal unbearable"
  abuse
    | "idiot fool clown loser stupid silly slow ridiculous disgrace joke waste useless boring "
      + "pathetic annoying ugly smelly smells stinks rude smug vain menace bad mean"
  quitting    | "quit quitting gave_up give_up given_up giving_up dropped_out drop_out"
  help
    | "help helped helping carry carried rescue rescued saved picked lifted " + "comforted bandaged"
  merit       | "hero heroic champion legend star brave proud won winner"
  warmth
    | "friend friends mate pal lovely kind nice good great best decent wonderful brilliant "
      + "amazing gentleman honest fine fair deserved deserves"
  love        | "love loves loved like liked care cared respect admire adore forgive sorry apologise"
  hate
    | "hate hates hated despise loathe dislike resent jealous angry furious feud enemy "
      + "enemies grudge sick_of"
  cheat       | "cheat cheats cheated cheating cheater fraud fake faked liar lie lied lying crook scam"
  ride        | "bus buses taxi cab train tube tram car bike scooter lift shortcut shortcuts short_cut"
  money       | "money cash donations donation funds penny"
  booze
    | "beer beers pub gin wine whisky vodka pint pints drunk alcohol booze steroids drugs "
      + "doped doping pills"
  taking
    | "take took taken taking catch caught ride rode got get used keep kept spend spent "
      + "borrowed boarded touched on by"
  stealing    | "steal stole stolen stealing thief pocketed"
  raising     | "raise raised raising fundraising good_cause"
  foul
    | "trip tripped push pushed shove shoved elbowed barged kicked punched gored hit fight "
      + "fought"
  contest     | "beat beaten faster quicker better_than overtook thrash challenge"
  rematch     | "rematch revenge"
  again       | "again next_year"
  thanks      | "thank thanks grateful owe gran grandma family mum volunteers supporters crowd"
  excuse      | "home after afterwards before later yesterday safe"
  source      | "from"
  other_man   | "man boy marshal steward runner doctor driver mayor"
  idiom       | "felt_like looked_like looks_like would_like hate_to hate_seeing kind_of i_mean"
  resting
    | "lie_down lie_flat lie_in lie_on lie_there lie_under "
      + "lying_down lying_flat lying_in lying_on lying_there lying_under"
}

// What else it takes to tell a thing, such as "half a pint", from a part with a verb of its own.
// A word that's as often a noun, such as "cheat" or "fight", isn't listed as a verb.
pub table Form | spellings: Str {
  or_joint     | "or"
  and_joint    | "and"
  article      | "the my our your their his her"
  indefinite   | "a an"
  quantity     | "any some all half such both very"
  feeling      | "proud grateful sorry glad happy"
  of           | "of"
  preposition  | "for with from to in on at by about like after before during over near against"
  relative     | "who which"
  verb
    | "love loves likes hate hates care cares respect admire adore forgive despise loathe "
      + "dislike resent apologise thank thanks owe want wants need needs deserve deserves help "
      + "helps carry raise take takes get gets keep keeps give gives quit steal steals spend "
      + "drink run runs feel feels hope mean means matter matters hurts kills smells stinks came "
      + "left fell met found knew lost put told sat held became brought bought paid hit overtook"
}

const roles: Map<Text, Role> = index(Role.all, role => role.spellings)
const cues: Map<Text, Cue> = index(Cue.all, cue => cue.spellings)
const forms: Map<Text, Form> = index(Form.all, kind => kind.spellings)

fn index<T: Plain>(kinds: [T], spellings: fn(T) -> Text) -> Map<Text, T> {
  var by_spelling = Map<Text, T>()
  for kind in kinds {
    for spelling in spellings(kind).words() { by_spelling[spelling] = kind }
  }

  by_spelling
}

pub fn set_of(spellings: Str) -> Set<Text> { Set.of(spellings.words().map(word => copy word)) }

pub fn Role.is_helper(self) -> Bool {
  self is :helper | :singular_helper | :other_helper | :denying_verb | :refusal
}

pub fn Role.is_verb(self) -> Bool { @is_helper() or self is :past_verb }

pub fn Role.is_denial(self) -> Bool {
  self is :denial | :denying_verb | :refusal | :nobody | :no | :neither | :nor | :refutation
}

pub fn Role.is_yes_or_no(self) -> Bool { @is_denial() or self is :yes | :truth | :hedge | :filler }

pub fn Role.answers(self) -> Bool {
  @is_helper() or @is_denial() or self is :yes | :truth | :hedge
}

// True of any word that a short reply can have in it.
pub fn Role.fits_reply(self) -> Bool {
  @answers() or self is :speaker | :me | :he | :thing | :that | :filler | :weak_joint
}

pub fn Role.reports(self) -> Bool { self is :report | :refutation | :truth }

pub fn Role.is_joint(self) -> Bool {
  self is :contrast | :condition | :addition | :weak_joint | :that
}

pub fn Role.is_subject_pronoun(self) -> Bool { self is :speaker | :he | :stranger }

pub fn Role.is_name(self) -> Bool { self is :rival | :charity | :animals }

pub fn Role.names_a_party(self) -> Bool { @is_name() or self is :speaker | :me | :he | :him }

pub fn Role.begins_noun(self) -> Bool {
  @is_subject_pronoun() or @is_name() or self is :me | :him | :thing | :determiner
}

// The word in lower case, without any brackets, stars, emoji or other marks around it.
pub fn spelling(word: Word) -> Text {
  if word.text.bytes.all(byte => byte is 'a'..='z') { return word.text }  // Most words are.

  trimmed = word.text.trim_chars(decoration)
  has_plain_ends = trimmed.is_empty() or (trimmed[0] < 128 and trimmed[trimmed.size - 1] < 128)
  if has_plain_ends { trimmed.lower_ascii() } else { without_symbols(trimmed).lower_ascii() }
}

fn without_symbols(text: Str) -> Text {
  chars = text.char_list()
  first = chars.find_where(is_spelled) else return ""
  last = chars.find_last_where(is_spelled) else first
  Text.from_chars(chars[first..last + 1])
}

const decoration = ascii_set_where(byte => not byte.is_letter() and not byte.is_digit())

fn is_spelled(c: Char) -> Bool { unicode.is_letter(c) or c.is_digit() }

const phrase_starts: Set<Text> = Set.of(
  (roles.keys() + cues.keys()).filter(known => known.has('_')).map(pair => copy pair.cut('_').0)
)

// `runs_on` is true if another word follows, with no punctuation or cut between them. `phrase` is
// the two of them together, if they might be one.
type Spelled { word: Text, runs_on: Bool, phrase: Text? }

// Every fragment of an answer is looked up afresh, so each word is spelled out only once for that.
fn spell(said: [Word]) -> List<Spelled> {
  List.filled_by(said.size, at => {
    word = spelling(said[at])
    runs_on = at + 1 < said.size and said[at].after == " "
    phrase = if runs_on and phrase_starts.has(word) {
      some("{word}_{spelling(said[at + 1])}")
    } else {
      none
    }

    Spelled { word, runs_on, phrase }
  })
}

// A word such as "prouder", unlike "cheater" or "beer", isn't a cue.
fn is_comparative(spelled: Spelled) -> Bool {
  spelled.word == "more" or (spelled.word.ends_with("er") and not cues.has(spelled.word))
}

// True if one of the two words after `at` is a comparative, with no punctuation before it.
fn runs_into_comparison(said: [Spelled], at: Int) -> Bool {
  for last in at..at + 2 {
    if not said[last].runs_on { return false }
    if is_comparative(said[last + 1]) { return true }
  }

  false
}

fn role_of_phrase(said: [Spelled], at: Int) -> Role? {
  pair = try said.get(at)?.phrase

  // "I couldn't be prouder" is a turn of phrase, but "I couldn't be a cheat" is a denial.
  if pair is "couldn't_be" | "couldnt_be" and not runs_into_comparison(said, at + 1) { return none }

  roles.get(pair)
}

fn listed_role(said: [Spelled], at: Int) -> Role {
  if role_of_phrase(said, at) is some(role) { return role }
  if role_of_phrase(said, at - 1) is not none { return :filler }

  word = said[at].word
  if roles.get(word) is some(role) { return role }

  verb = word.trim_suffix("'ve")
  if verb.ends_with("n't") or (verb.size < word.size and roles.get(verb) == :denying_verb) {
    return :denying_verb
  }

  if word.size > 4 and word.ends_with("ed") { :past_verb } else { :plain }
}

// True at the "lie" of "it's just a big lie that I cheated" and "what a lie that I cheated", but
// not of "I told a lie that..." or "I won't lie I cheated".
fn calls_a_lie(said: [Spelled], at: Int) -> Bool {
  if said[at].word != "lie" or not said[at].runs_on { return false }

  next = listed_role(said, at + 1)
  if next is not :that and not next.begins_noun() { return false }

  nearby = max(at - 4, 0)
  article = said[nearby..at].find_last_where(spelled => spelled.word == "a") else return false
  if said.get(nearby + article - 1)?.word == "what" {
    return next is :that and at + 2 < said.size and listed_role(said, at + 2).begins_noun()
  }

  for earlier in reverse 0..nearby + article {
    role = listed_role(said, earlier)
    if not role.is_helper() and not role.is_yes_or_no() { return role is :thing | :that }
  }

  false
}

fn role_at(said: [Spelled], at: Int) -> Role {
  if calls_a_lie(said, at) { :refutation } else { listed_role(said, at) }
}

pub fn roles_of(said: [Word]) -> List<Role> {
  spelled = spell(said)
  List.filled_by(said.size, at => role_at(spelled, at))
}

fn cue_at(said: [Spelled], at: Int) -> Cue? {
  if said[at].phrase is some(pair) and cues.get(pair) is some(cue) { return cue }
  if said.get(at - 1)?.phrase is some(pair) and cues.has(pair) { return none }
  if calls_a_lie(said, at) { none } else { cues.get(said[at].word) }
}

pub fn cues_of(said: [Word]) -> List<Cue?> {
  spelled = spell(said)
  List.filled_by(said.size, at => cue_at(spelled, at))
}

// The same as `roles_of` and `cues_of`, with each word spelled out only once for both.
pub fn roles_and_cues_of(said: [Word]) -> (List<Role>, List<Cue?>) {
  spelled = spell(said)
  (
    List.filled_by(said.size, at => role_at(spelled, at)),
    List.filled_by(said.size, at => cue_at(spelled, at)),
  )
}

pub fn form(word: Word) -> Form? { forms.get(spelling(word)) }

pub fn is_swear_word(word: Word) -> Bool {
  spelling(word) is "bloody" | "damn" | "damned" | "bugger" | "bollocks" | "crap" | "shit" | "fuck"
    | "fucking"
}

// The game's other people. Their names have no role, since they're as likely to be who I'm talking
// to as who I'm talking about.
pub fn is_bystander(word: Word) -> Bool {
  spelling(word) is "gran" | "priya" | "hope" | "rex" | "ivy"
}

// This mostly goes by the ending, so it's true of "Sally" too.
pub fn looks_like_adverb(word: Word) -> Bool {
  spelled = spelling(word)
  spelled.ends_with("ly") or spelled is "also" | "always" | "often" | "sometimes" | "later"
}

const adverbs: Set<Text> = set_of(
  "after afterwards again already also always anyway before eventually finally first having "
    + "instead later like now often only please rather sadly somehow sometimes soon still today "
    + "too twice very yesterday"
)

// This goes by a list of what can lead up to a subject or a verb, so it's never true of a name.
pub fn is_known_adverb(word: Word) -> Bool { adverbs.has(spelling(word)) }

// A word that only colours the next, as "really" and "never" do.
fn is_modifier(word: Word, role: Role) -> Bool {
  role is :filler | :denial | :yes
    or looks_like_adverb(word)
    or is_swear_word(word)
    or spelling(word) is "so" | "very" | "still"
}

// What can come between a subject and its main verb, as in "I really don't know" and "I'm pretty
// sure". That takes in hedges and any kind of denial.
pub fn is_modifier_or_helper(word: Word, role: Role) -> Bool {
  role.is_helper() or role.is_yes_or_no() or is_modifier(word, role) or spelling(word) == "pretty"
}

// What can come beside a word and leave it the same part of speech, as in "they all mean so much".
// A helper can't, since it tells "is mean" from "do mean".
pub fn is_modifier_or_quantity(word: Word, role: Role) -> Bool {
  is_modifier(word, role) or spelling(word) is "too" | "all" | "both"
}

// These verbs are listed with no apostrophes, which players often leave out.
fn bare_spelling(word: Word) -> Text { spelling(word).replace("'", "") }

const forms_of_be = "am im aint is isnt hes are arent was wasnt were werent"

const be_or_have: Set<Text> =
  set_of("{forms_of_be} its thats theres youre has hasnt have havent ive weve had hadnt")

const be_or_seem: Set<Text> = set_of(
  "{forms_of_be} be been being become becomes became seem seems seemed look looks looked sound "
    + "sounds smell"
)

// A short reply that ends with one of these may be waiting for a noun, as "it was" and "I had" are.
pub fn is_be_or_have(word: Word) -> Bool { be_or_have.has(bare_spelling(word)) }

// What comes after one of these describes its subject, as it doesn't after "have".
pub fn is_be_or_seem(word: Word) -> Bool { be_or_seem.has(bare_spelling(word)) }

pub fn is_have(word: Word) -> Bool { spelling(word) is "have" | "has" | "had" | "having" }

pub fn is_do(word: Word) -> Bool {
  bare_spelling(word) is "do" | "does" | "did" | "dont" | "doesnt" | "didnt"
}

pub fn is_telling(word: Word) -> Bool { spelling(word) is "tell" | "tells" | "telling" | "told" }

fn ends_in_e(word: Word) -> Bool {
  word.text.bytes.last_where(byte => byte.is_letter()) is some('e' | 'E')
}

// The two words that "could've" or "I'd've" is heard as. "Might've" is heard as "could have", since
// unlike "might have" it gives way to a denial.
pub fn could_have(word: Word) -> List<Text>? {
  if word.text.size < "I'd've".size or not ends_in_e(word) { return none }

  spelled = spelling(word)
  modal = (try spelled.strip_suffix("ve")).trim_suffix("'")
  match modal {
    "could" | "would" | "should" | "i'd" | "we'd" | "he'd" => [modal, "have"]
    "might" => ["could", "have"]
    else => none
  }
}

// These are in none of the tables as verbs, since in a list they're told by their place.
pub fn is_other_past_verb(word: Word) -> Bool {
  spelling(word) is "lied" | "used" | "ate" | "drove" | "sank" | "slept" | "sold" | "swam" | "threw"
}

// Straight after a name, even a verb that the game doesn't know can show by its ending.
pub fn is_verb_after_name(word: Word, role: Role) -> Bool {
  if role.is_verb() or role is :report or form(word) is some(:verb) { return true }
  if is_other_past_verb(word) or could_have(word) is not none { return true }

  spelled = spelling(word)
  spelled is "might" | "may" | "thought" | "fought" | "denies" | "cant" | "couldnt"
    or spelled.ends_with("ed")
    or spelled.ends_with("n't")
    or (role is :plain and spelled.ends_with("s") and not looks_like_adverb(word))
}

expect cues_of(speech.words("I carried on, carried him")) == [none, :grit, none, :help, none]

expect roles_of(speech.words("(GERALD) shouldn’t have cheated"))
  == [:rival, :denying_verb, :other_helper, :past_verb]

expect roles_of(speech.words("No comment. No, comment")) == [:plain, :filler, :no, :plain]

test "no spelling has two roles, two cues or two forms" {
  expect roles.size == Role.all.sum(role => role.spellings.words().count())
  expect cues.size == Cue.all.sum(cue => cue.spellings.words().count())
  expect forms.size == Form.all.sum(kind => kind.spellings.words().count())
}
