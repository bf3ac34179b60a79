// Finds the excerpt of an answer that best suits a paper.
import ./fragments { Fragment }
import ./quote { Places }
import ./taste { Appeal, Taste, cost_of_joining }

pub data Excerpt { first: Fragment, second: Fragment? = none }

// An excerpt is one of the fragments, or two of them in the order that they were said.
pub spec fn is_available(excerpt: Excerpt, fragments: [Fragment]) -> Bool {
  fragments.has(excerpt.first)
    and if excerpt.second is some(second) {
      fragments.has(second) and excerpt.first.last() < second.start()
    }
}

pub spec fn appeal_of(excerpt: Excerpt, taste: Taste) -> Int {
  taste.appeal(excerpt.first)
    + if excerpt.second is some(second) { taste.appeal(second) - cost_of_joining } else { 0 }
}

pub spec fn is_best(excerpt: Excerpt, fragments: [Fragment], taste: Taste) -> Bool {
  is_available(excerpt, fragments) and every other: Excerpt {
    if is_available(other, fragments) { appeal_of(other, taste) <= appeal_of(excerpt, taste) }
  }
}

// For each level of appeal, the position of the fragment that ends soonest. No other is worth
// putting first, and there are few levels, so a long answer needn't be tried pair by pair.
fn openers(fragments: [Fragment], appeals: [Appeal]) -> List<Size> {
  require appeals.size == fragments.size
  claim every at in result { at < fragments.size }
  claim every i in 0..fragments.size {
    any at in result {
      appeals[at] == appeals[i] and fragments[at].last() <= fragments[i].last()
    }
  }

  var soonest = Map<Int, Size>()
  for i, fragment in fragments {
    invariant every level, at in soonest { at < fragments.size and appeals[at] == level }

    // Each fragment so far is matched by one that's as appealing, and ends no later.
    invariant every done in 0..i {
      soonest.get(appeals[done]) is some(at) and fragments[at].last() <= fragments[done].last()
    }

    if soonest.get(appeals[i]) is some(at) and fragments[at].last() <= fragment.last() { continue }
    soonest[appeals[i]] = i
  }

  soonest.values()
}

// Positions in a list of fragments, and the appeal of the excerpt that they make.
data Choice { first: Size, second: Size?, appeal: Int }

spec fn is_sound(choice: Choice, fragments: [Fragment], appeals: [Appeal]) -> Bool {
  choice.first < fragments.size
    and if choice.second is some(second) {
      second < fragments.size
        and fragments[choice.first].last() < fragments[second].start()
        and choice.appeal == appeals[choice.first] + appeals[second] - cost_of_joining
    } else {
      choice.appeal == appeals[choice.first]
    }
}

// No pair that ends with `second` beats the choice.
spec fn beats_pairs(choice: Choice, second: Int, fragments: [Fragment], appeals: [Appeal]) -> Bool {
  every first in 0..fragments.size {
    if fragments[first].last() < fragments[second].start() {
      appeals[first] + appeals[second] - cost_of_joining <= choice.appeal
    }
  }
}

fn choose(fragments: [Fragment], appeals: [Appeal]) -> Choice? {
  require appeals.size == fragments.size
  claim (result is none) == fragments.is_empty()
  claim if result is some(choice) {
    is_sound(choice, fragments, appeals) and every at in 0..fragments.size {
      appeals[at] <= choice.appeal and beats_pairs(choice, at, fragments, appeals)
    }
  }

  alone = try appeals.find_max_by(appeal => appeal)
  var choice = Choice { first: alone, second: none, appeal: appeals[alone] }
  candidates = openers(fragments, appeals)
  for second, closer in fragments {
    invariant is_sound(choice, fragments, appeals) and appeals[alone] <= choice.appeal
    invariant every done in 0..second { beats_pairs(choice, done, fragments, appeals) }

    first = candidates.filter(at => fragments[at].last() < closer.start()).max_by(at => appeals[at])
      else continue
    appeal = appeals[first] + appeals[second] - cost_of_joining
    if appeal > choice.appeal { choice = Choice { first, second, appeal } }
  }

  choice
}

// If excerpts suit equally well, a single fragment is preferred, and then an earlier one.
pub fn best(fragments: [Fragment], taste: Taste) -> Excerpt? {
  claim (result is none) == fragments.is_empty()
  claim if result is some(excerpt) { is_best(excerpt, fragments, taste) }

  choice = try choose(fragments, fragments.map(fragment => taste.appeal(fragment)))
  Excerpt { first: fragments[choice.first], second: choice.second.map(at => copy fragments[at]) }
}

pub fn Excerpt.places(self) -> Places {
  if @second is some(second) { Places(@first.places + second.places) } else { @first.places }
}
