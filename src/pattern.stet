// Recognizes a run among events that go by one at a time, by the Knuth-Morris-Pratt method.
//
// All that has to be remembered of the events so far is `matched`: how long a beginning of the run
// they end with, short of all of it.
part proofs/pattern

import ./names { Event }
import ./proofs/matching { endings_nest, ends_like, longest, matched_by, one_more_event, times_in }

pub type Pattern {
  pub readonly run: List<Event>,
  fallbacks: List<Size>,  // for each `matched`, the next to try if the run doesn't go on
  overlap: Size,          // `matched` just after an occurrence
}
  claim @run.size > 0 and @fallbacks.size == @run.size and are_fallbacks(@run, @fallbacks)
  claim @overlap == matched_by(@run, @run)

// What some events did: how much they left matched, and how many occurrences ended among them.
pub data Effect { matched: Size, found: Size }

pub fn Pattern.new(take run: List<Event>) -> Pattern {
  require not run.is_empty()
  claim result.run == old run

  var fallbacks: List<Size> = [0], overlap: Size = 0
  for at in 1..run.size {
    invariant fallbacks.size == at and are_fallbacks(run, fallbacks)
    invariant overlap == longest(run[..at], run, at - 1)

    proof {
      endings_nest(run[..at], run, overlap)
      the_overlap_grows(run, at)
    }

    // It's no use falling back to wait for the same event. Leaving those out keeps a step short,
    // even after thousands of bells.
    fallbacks.push(if run[overlap] == run[at] { fallbacks[overlap] } else { overlap })
    overlap = extend(run, fallbacks, overlap, run[at])
  }

  Pattern { run, fallbacks, overlap }
}

// Returns how much of the run is matched after one more event, which may be all of it.
fn extend(run: [Event], fallbacks: [Size], matched: Size, event: Event) -> Size {
  proved require are_fallbacks(run, fallbacks)
  claim if matched < fallbacks.size <= run.size {
    result == longest(run[..matched] + [event], run, run.size)
  }

  proof if matched < run.size { one_more_event(run[..matched], event, run) }
  var kept = matched
  while run[kept] != event {
    invariant if matched < fallbacks.size <= run.size {
      kept <= matched
        and ends_like(run[..matched], run, kept)
        and every size in kept + 1..=matched {
          if ends_like(run[..matched], run, size) { run[size] != event }
        }
    }

    proof if matched < fallbacks.size <= run.size { endings_nest(run[..matched], run, kept) }

    if kept == 0 { return 0 }
    kept = fallbacks[kept]
  }

  kept + 1
}

pub fn Pattern.step(self, matched: Size, event: Event) -> Effect {
  claim if matched < @run.size { result.is_of(@run, matched, [event]) }

  extended = extend(@run, @fallbacks, matched, event)
  if extended == @run.size { return Effect { matched: @overlap, found: 1 } }
  Effect { matched: extended, found: 0 }
}
