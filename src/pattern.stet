// Recognizes a run among events that go by one at a time, by the Knuth-Morris-Pratt method.
//
// All that has to be remembered of the events so far is `matched`: how long a beginning of the run
// they end with, short of all of it.
import ./names { Event }

pub type Pattern {
  pub readonly run: List<Event>,
  fallbacks: List<Size>,  // for each `matched`, the next to try if the run doesn't go on
  overlap: Size,          // `matched` just after an occurrence
}

// What some events did: how much they left matched, and how many occurrences ended among them.
pub data Effect { matched: Size, found: Size }

pub fn Pattern.new(take run: List<Event>) -> Pattern {
  require not run.is_empty()

  var fallbacks: List<Size> = [0], overlap: Size = 0
  for at in 1..run.size {
    // It's no use falling back to wait for the same event. Leaving those out keeps a step short,
    // even after thousands of bells.
    fallbacks.push(if run[overlap] == run[at] { fallbacks[overlap] } else { overlap })
    overlap = extend(run, fallbacks, overlap, run[at])
  }

  Pattern { run, fallbacks, overlap }
}

// Returns how much of the run is matched after one more event, which may be all of it.
fn extend(run: [Event], fallbacks: [Size], matched: Size, event: Event) -> Size {
  var kept = matched
  while run[kept] != event {
    if kept == 0 { return 0 }
    kept = fallbacks[kept]
  }

  kept + 1
}

pub fn Pattern.step(self, matched: Size, event: Event) -> Effect {
  extended = extend(@run, @fallbacks, matched, event)
  if extended == @run.size { return Effect { matched: @overlap, found: 1 } }
  Effect { matched: extended, found: 0 }
}
