// Finds the excerpt of an answer that best suits a paper.
import ./editor { Editor, Opening }
import ./fragments { Fragment }
import ./meaning { Context }
import ./quote { Places }
import ./stories { Remark }
import ./taste { cost_of_joining, least_useful }

pub data Excerpt { first: Fragment, second: Fragment? = none }

// An excerpt is one of the fragments, or two of them in the order that they were said.
pub spec fn is_available(excerpt: Excerpt, fragments: [Fragment]) -> Bool {
  fragments.has(excerpt.first)
    and if excerpt.second is some(second) {
      fragments.has(second) and excerpt.first.last() < second.start()
    }
}

fn is_cut_between(first: Fragment, second: Fragment) -> Bool { first.last() + 1 < second.start() }

// What a second fragment adds to the appeal of the opening.
spec fn gain(opening: Opening, second: Fragment, editor: Editor) -> Int {
  editor.taste.appeal_as(second, editor.news_after(opening, second)) - cost_of_joining
}

spec fn appeal_of_pair(first: Fragment, second: Fragment, editor: Editor) -> Int {
  opening = editor.opening(first, is_cut_between(first, second))
  editor.taste.appeal_as(first, opening.news) + gain(opening, second, editor)
}

pub spec fn appeal_of(excerpt: Excerpt, editor: Editor) -> Int {
  if excerpt.second is some(second) {
    appeal_of_pair(excerpt.first, second, editor)
  } else {
    editor.taste.appeal(excerpt.first)
  }
}

pub spec fn is_best(excerpt: Excerpt, fragments: [Fragment], editor: Editor) -> Bool {
  is_available(excerpt, fragments) and every other: Excerpt {
    if is_available(other, fragments) { appeal_of(other, editor) <= appeal_of(excerpt, editor) }
  }
}

// For each different opening, the position of the fragment that ends soonest. No other is worth
// putting before a cut, and few openings differ, so a long answer needn't be tried pair by pair.
fn openers(fragments: [Fragment], openings: [Opening]) -> List<Size> {
  require openings.size == fragments.size
  claim every at in result { at < fragments.size }
  claim every i in 0..fragments.size {
    any at in result {
      openings[at] == openings[i] and fragments[at].last() <= fragments[i].last()
    }
  }

  var soonest = Map<Opening, Size>()
  for i, fragment in fragments {
    invariant every opening, at in soonest { at < fragments.size and openings[at] == opening }

    // Each fragment so far is matched by one that opens the same way, and ends no later.
    invariant every done in 0..i {
      soonest.get(openings[done]) is some(at) and fragments[at].last() <= fragments[done].last()
    }

    if soonest.get(openings[i]) is some(at) and fragments[at].last() <= fragment.last() { continue }
    soonest[openings[i]] = i
  }

  soonest.values().sorted_by(at => (fragments[at].last(), at))
}

// The positions of the fragments, by the place of their last word.
fn by_last_word(fragments: [Fragment]) -> Map<Int, List<Size>> {
  claim every last, group in result {
    every at in group { at < fragments.size and fragments[at].last() == last }
  }

  claim every i in 0..fragments.size {
    result.get(fragments[i].last()) is some(group) and group.has(i)
  }

  var groups = Map<Int, List<Size>>()
  for i, fragment in fragments { groups.get_or_insert(fragment.last(), []).push(i) }
  groups
}

data Choice { excerpt: Excerpt, appeal: Int }

spec fn is_sound(choice: Choice, fragments: [Fragment], editor: Editor) -> Bool {
  is_available(choice.excerpt, fragments) and choice.appeal == appeal_of(choice.excerpt, editor)
}

// No pair that ends with `second` has more appeal.
spec fn beats_pairs(appeal: Int, second: Fragment, fragments: [Fragment], editor: Editor) -> Bool {
  every first in fragments {
    if first.last() < second.start() { appeal_of_pair(first, second, editor) <= appeal }
  }
}

// The best pair of fragments, if any has more appeal than `to_beat`.
fn best_pair(fragments: [Fragment], editor: Editor, to_beat: Int) -> Choice? {
  claim if result is some(pair) { is_sound(pair, fragments, editor) and pair.appeal > to_beat }
  claim every second in fragments {
    beats_pairs(result?.appeal else to_beat, second, fragments, editor)
  }

  cut = fragments.map(fragment => editor.opening(fragment, true))
  uncut = fragments.map(fragment => editor.opening(fragment, false))
  candidates = openers(fragments, cut)
  neighbors = by_last_word(fragments)
  var chosen: Choice? = none
  for index, second in fragments {
    // Any pair chosen so far is available, has its true appeal, and beats the single fragments.
    invariant if chosen is some(pair) {
      is_sound(pair, fragments, editor) and pair.appeal > to_beat
    }

    invariant every done in 0..index {
      beats_pairs(chosen?.appeal else to_beat, fragments[done], fragments, editor)
    }

    // In a long answer, most candidates soon can't win, and aren't worth copying.
    needed = (chosen?.appeal else to_beat) - editor.taste.appeal(second) + cost_of_joining
    firsts = candidates.filter(
      at => cut[at].appeal > needed and is_cut_between(fragments[at], second)
    ) + (neighbors.get(second.start() - 1) else [])
    openings =
      firsts.map(at => if is_cut_between(fragments[at], second) { cut[at] } else { uncut[at] })

    // Every opening that could win before this fragment is among them.
    prove every i in 0..fragments.size {
      if cut[i].appeal > needed and is_cut_between(fragments[i], second) { openings.has(cut[i]) }
    }

    // So is that of every fragment that ends just before it.
    prove every i in 0..fragments.size {
      if fragments[i].last() + 1 == second.start() { firsts.has(i) }
    }

    prove every i in 0..fragments.size {
      if fragments[i].last() + 1 == second.start() { openings.has(uncut[i]) }
    }

    if best_opening(openings, second, editor, chosen?.appeal else to_beat) is some((at, appeal)) {
      chosen = Choice {
        excerpt: Excerpt { first: fragments[firsts[at]], second: copy second },
        appeal,
      }
    }
  }

  chosen
}

// The position of the opening that's best before `second`, and the appeal of the two together, if
// that's more than `to_beat`.
fn best_opening(
  openings: [Opening],
  second: Fragment,
  editor: Editor,
  to_beat: Int,
) -> (Size, Int)? {
  claim if result is some((at, appeal)) {
    at < openings.size
      and appeal == openings[at].appeal + gain(openings[at], second, editor)
      and appeal > to_beat
  }

  claim every opening in openings {
    opening.appeal + gain(opening, second, editor) <= (result?.1 else to_beat)
  }

  most = editor.taste.appeal(second) - cost_of_joining
  var chosen: (Size, Int)? = none
  for at, opening in openings {
    // No opening so far does better, even one that was skipped, since joining never adds appeal.
    invariant every done in 0..at {
      openings[done].appeal + gain(openings[done], second, editor) <= (chosen?.1 else to_beat)
    }

    highest = chosen?.1 else to_beat
    if opening.appeal + most <= highest { continue }  // It isn't worth reading.

    appeal = opening.appeal
      + editor.taste.appeal_as(second, editor.news_after(opening, second))
      - cost_of_joining
    if appeal > highest { chosen = (at, appeal) }
  }

  chosen
}

// If excerpts suit equally well, a single fragment is preferred, and then an earlier one.
pub fn best(fragments: [Fragment], editor: Editor) -> Excerpt? {
  claim (result is none) == fragments.is_empty()
  claim if result is some(excerpt) { is_best(excerpt, fragments, editor) }

  alone = try fragments.max_by(fragment => editor.taste.appeal(fragment))
  worth_joining = fragments.filter(fragment => editor.taste.appeal(fragment) > cost_of_joining)
  pair = best_pair(worth_joining, editor, editor.taste.appeal(alone))

  // A pair with any other fragment is worth no more than its better half.
  prove every second in fragments {
    beats_pairs(pair?.appeal else editor.taste.appeal(alone), second, fragments, editor)
  }

  if pair is some(choice) { choice.excerpt } else { Excerpt { first: alone } }
}

// What the paper reports the excerpt as saying.
pub fn Excerpt.news(self, editor: Editor) -> List<Remark> {
  claim if appeal_of(self, editor) >= least_useful { not result.is_empty() }
  claim every news in result { news.story.paper == editor.taste.paper }

  // With `quote.halves`, this shows that the news is in the words as they're printed.
  claim if @second is some(second) {
    before = quote.words_before(editor.said, @first.places, is_cut_between(@first, second))
    one = meaning.read_on(before, Context(editor.asked))
    other = meaning.read_on(quote.clip(editor.said, second.places).words, one.context)
    every remark in result { one.remarks.has(remark) or other.remarks.has(remark) }
  }

  var news = List<Remark>()
  if @second is some(second) {
    opening = editor.opening(@first, is_cut_between(@first, second))
    if opening.news is some(remark) { news.push(remark) }
    if editor.news_after(opening, second) is some(remark) { news.push_unique(remark) }
  } else if editor.taste.news_in(@first.remarks) is some(remark) {
    news.push(remark)
  }

  news
}

pub fn Excerpt.places(self) -> Places {
  if @second is some(second) { Places(@first.places + second.places) } else { @first.places }
}
