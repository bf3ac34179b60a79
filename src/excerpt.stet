// Finds the excerpt of an answer that best suits a paper.
import ./editor { Editor, Opening }
import ./fragments { Fragment }
import ./quote { Places }
import ./stories { Remark }
import ./taste { cost_of_joining }

pub data Excerpt { first: Fragment, second: Fragment? = none }

// An excerpt is one of the fragments, or two of them in the order that they were said.
pub spec fn is_available(excerpt: Excerpt, fragments: [Fragment]) -> Bool {
  fragments.has(excerpt.first)
    and if excerpt.second is some(second) {
      fragments.has(second) and excerpt.first.last() < second.start()
    }
}

fn is_cut_between(first: Fragment, second: Fragment) -> Bool { first.last() + 1 < second.start() }

spec fn appeal_of_pair(first: Fragment, second: Fragment, editor: Editor) -> Int {
  opening = editor.opening(first, is_cut_between(first, second))
  opening.appeal + editor.appeal_after(opening, second) - cost_of_joining
}

pub spec fn appeal_of(excerpt: Excerpt, editor: Editor) -> Int {
  if excerpt.second is some(second) {
    appeal_of_pair(excerpt.first, second, editor)
  } else {
    editor.taste.appeal(excerpt.first)
  }
}

pub spec fn is_best(excerpt: Excerpt, fragments: [Fragment], editor: Editor) -> Bool {
  is_available(excerpt, fragments) and every other: Excerpt {
    if is_available(other, fragments) { appeal_of(other, editor) <= appeal_of(excerpt, editor) }
  }
}

// For each different opening, the position of the fragment that ends soonest. No other is worth
// putting before a cut, and few openings differ, so a long answer needn't be tried pair by pair.
fn openers(fragments: [Fragment], openings: [Opening]) -> List<Size> {
  require openings.size == fragments.size
  claim every at in result { at < fragments.size }
  claim every i in 0..fragments.size {
    any at in result {
      openings[at] == openings[i] and fragments[at].last() <= fragments[i].last()
    }
  }

  var soonest = Map<Opening, Size>()
  for i, fragment in fragments {
    invariant every opening, at in soonest { at < fragments.size and openings[at] == opening }

    // Each fragment so far is matched by one that opens the same way, and ends no later.
    invariant every done in 0..i {
      soonest.get(openings[done]) is some(at) and fragments[at].last() <= fragments[done].last()
    }

    if soonest.get(openings[i]) is some(at) and fragments[at].last() <= fragment.last() { continue }
    soonest[openings[i]] = i
  }

  soonest.values().sorted_by(at => (fragments[at].last(), at))
}

// The positions of the fragments, by the place of their last word.
fn by_last_word(fragments: [Fragment]) -> Map<Int, List<Size>> {
  claim every _, group in result {
    every at in group { at < fragments.size }
  }

  claim every i in 0..fragments.size {
    result.get(fragments[i].last()) is some(group) and group.has(i)
  }

  var groups = Map<Int, List<Size>>()
  for i, fragment in fragments { groups.get_or_insert(fragment.last(), []).push(i) }
  groups
}

// No pair that ends with `second` beats the appeal.
spec fn beats_pairs(appeal: Int, second: Fragment, fragments: [Fragment], editor: Editor) -> Bool {
  every first in fragments {
    if first.last() < second.start() { appeal_of_pair(first, second, editor) <= appeal }
  }
}

// The best pair of fragments, if any has more appeal than `to_beat`.
fn best_pair(fragments: [Fragment], editor: Editor, to_beat: Int) -> Excerpt? {
  claim if result is some(pair) {
    is_available(pair, fragments) and appeal_of(pair, editor) > to_beat
  }

  claim every second in fragments {
    beats_pairs(
      if result is some(pair) { appeal_of(pair, editor) } else { to_beat },
      second,
      fragments,
      editor,
    )
  }

  cut = fragments.map(fragment => editor.opening(fragment, true))
  uncut = fragments.map(fragment => editor.opening(fragment, false))
  candidates = openers(fragments, cut)
  neighbors = by_last_word(fragments)
  var chosen: Excerpt? = none, highest = to_beat
  for second in fragments {
    most = editor.taste.appeal(second)
    firsts = candidates.filter(at => is_cut_between(fragments[at], second))
      + (neighbors.get(second.start() - 1) else [])
    for at in firsts {
      opening = if is_cut_between(fragments[at], second) { cut[at] } else { uncut[at] }
      if opening.appeal + most - cost_of_joining <= highest { continue }

      appeal = opening.appeal + editor.appeal_after(opening, second) - cost_of_joining
      if appeal > highest {
        chosen = Excerpt { first: fragments[at], second: copy second }
        highest = appeal
      }
    }
  }

  chosen
}

// If excerpts suit equally well, a single fragment is preferred, and then an earlier one.
pub fn best(fragments: [Fragment], editor: Editor) -> Excerpt? {
  claim (result is none) == fragments.is_empty()
  claim if result is some(excerpt) { is_best(excerpt, fragments, editor) }

  alone = try fragments.max_by(fragment => editor.taste.appeal(fragment))
  worth_joining = fragments.filter(fragment => editor.taste.appeal(fragment) > cost_of_joining)
  best_pair(worth_joining, editor, editor.taste.appeal(alone)) else Excerpt { first: alone }
}

// What the paper reports the excerpt as saying.
pub fn Excerpt.news(self, editor: Editor) -> List<Remark> {
  var news = List<Remark>()
  if @second is some(second) {
    opening = editor.opening(@first, is_cut_between(@first, second))
    if opening.news is some(remark) { news.push(remark) }
    if editor.news_after(opening, second) is some(remark) { news.push_unique(remark) }
  } else if editor.taste.news_in(@first.remarks) is some(remark) {
    news.push(remark)
  }

  news
}

pub fn Excerpt.places(self) -> Places {
  if @second is some(second) { Places(@first.places + second.places) } else { @first.places }
}
