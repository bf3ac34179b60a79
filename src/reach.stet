// Works out whether a clause is denied or supposed, by its own words or by an earlier clause that
// reaches over it. One can do that by reporting it, or by beginning a list that it goes on with.
import ./clauses { Clause }
import ./denials
import ./hearing { Words }
import ./hearsay
import ./lexicon { Cue, Role }
import ./lists
import ./punctuation { marks_in }
import ./reports
import ./stories { Stance }
import ./subjects { Party }
import ./suppositions

// What a clause does to one that it reports. An unsure denial never makes a confession of it.
pub data ReportingClause {
  is_denying: Bool = false,
  is_hearsay: Bool = false,
  is_unsure: Bool = false,
}

// A denial or a supposition that further items can join. They share its subjects and its verb, as
// in "I never took the money or the train".
pub data OpenList { subjects: List<Party>, verb: Cue?, is_supposed: Bool }

// What the last clause leaves hanging over the next.
pub data Reach { reporting: ReportingClause = ReportingClause {}, list: OpenList? = none }

// How a clause is meant.
pub data Force {
  // For each word, and for the clause's end, whether a denial is in force there.
  denied: List<Bool>,
  // The denial over it is an unsure one.
  is_unsurely_denied: Bool,
  is_supposed: Bool,
  // It's supposed by a "could have" or the like, which also covers a list after it.
  is_unreal: Bool,
}

pub fn Force.is_denying(self) -> Bool { @denied[@denied.size - 1] }

pub fn Force.denies(self, words: Words, at: Size) -> Bool {
  @denied[at] or denials.has_denied_object(words.said, words.roles, at)
}

pub fn stance(is_supposed: Bool, is_denied: Bool) -> Stance {
  if is_supposed { :supposed } else if is_denied { :denied } else { :stated }
}

// A "nor" stands beside the clause before it, even after a "said", so their denials don't cancel.
pub fn is_inside_report(clause: Clause, all: Words) -> Bool {
  (clause.is_reported or clause.is_also_reported) and all.roles[clause.from] is not :nor
}

// The list that a clause goes on with, as "took the bus" does in "I never had a beer or a gin or
// took the bus". An "and" may begin something that I did do, but an "or" with no subject doesn't.
pub fn Reach.list_continued_by(self, clause: Clause, all: Words) -> OpenList? {
  list = try @list
  words = all.within(clause)
  goes_on = lists.follows_or(all.said, clause.from)
    and not words.roles[0].begins_noun()
    and not hearsay.has_other_subject(words.said, words.roles)
    and not words.roles.any(role => role.is_denial())
  if goes_on { list } else { none }
}

// With no "that" after the lie, "that's a lie I never cheated" denies it twice over. So an unsure
// denial doesn't cancel one in the clause after it.
fn Reach.is_denied_by_report(self, clause: Clause, all: Words) -> Bool {
  @reporting.is_denying
    and is_inside_report(clause, all)
    and not (@reporting.is_unsure and all.within(clause).roles.any(role => role.is_denial()))
}

fn Reach.is_hearsay(self, clause: Clause) -> Bool {
  @reporting.is_hearsay and (clause.is_reported or clause.is_also_reported)
}

// "Could have" gives way to a denial in the clause or over it. "Might have" doesn't.
fn has_unreal_verb(words: Words, is_under_denial: Bool) -> Bool {
  has_denial = is_under_denial or words.roles.any(role => role.is_denial())
  suppositions.has_far_reaching_hedge(words.said, words.roles)
    or (not has_denial and suppositions.has_could_have(words.said, words.roles))
}

// `continued` is the list that the clause goes on with, if any.
pub fn Reach.force_of(self, clause: Clause, all: Words, continued: OpenList?) -> Force {
  words = all.within(clause)
  is_denied_by_report = @is_denied_by_report(clause, all)
  is_under_denial = is_denied_by_report or continued?.is_supposed == false
  is_unreal = continued?.is_supposed == true or has_unreal_verb(words, is_under_denial)
  Force {
    denied: denials.in_force(words.said, words.roles, is_under_denial),
    is_unsurely_denied: is_denied_by_report and @reporting.is_unsure,
    is_supposed: clause.is_supposed or is_unreal or words.roles.has(:hedge) or @is_hearsay(clause),
    is_unreal,
  }
}

// An item of an open list is denied, unless it's supposed.
pub fn Reach.stance_of_item(self, item: Clause, all: Words) -> Stance {
  is_supposed = @list?.is_supposed == true
    or item.is_supposed
    or all.within(item).roles.has(:hedge)
    or @reporting.is_hearsay
  stance(is_supposed, true)
}

// True of a denial that may leave the next clause standing. "That's a lie", "no way" and "I can't
// say:" can stand alone, and what "I never told anyone" can still be true.
fn is_unsure(clause: Clause, all: Words) -> Bool {
  (said, roles) = (all.within(clause).said, all.within(clause).roles)
  if not roles.any(role => role.reports()) { return reports.ends_in_verb(said, roles) }
  if marks_in(said[said.size - 1].after) == ":" { return true }

  all.roles.get(clause.to) != :that and any at, role in roles {
    role is :truth | :refutation
      and lexicon.spelling(said[at]) is not "deny" | "denies" | "denied" | "doubt"
  }
}

// What a clause will do to the next, if it reports it. `source` is who would be saying it.
pub fn Force.reporting(self, clause: Clause, all: Words, source: Party) -> ReportingClause {
  words = all.within(clause)
  ReportingClause {
    is_denying: @is_denying(),
    is_hearsay: @is_supposed
      or (words.roles.has(:report) and source != :me)
      or hearsay.ends_with_source(words.said, words.roles),
    is_unsure: @is_denying() and (@is_unsurely_denied or is_unsure(clause, all)),
  }
}

// The verb that things can be the objects of, if it's one that bears on a story.
fn verb_of(roles: [Role], cues: [Cue?]) -> Cue? {
  for at, cue in cues {
    is_noun = roles.get(at - 1) is some(:determiner)
    if cue is some(:taking | :love | :hate | :foul | :contest) and not is_noun { return cue }
  }

  none
}

// The list that a clause opens. A bare "No" opens none.
pub fn Force.list(self, words: Words, about: [Party]) -> OpenList? {
  if not @is_denying() and not @is_unreal { return none }
  if words.roles.all(role => role.is_yes_or_no()) { return none }

  OpenList {
    subjects: about,
    verb: verb_of(words.roles, words.cues),
    is_supposed: not @is_denying(),
  }
}
