// Why falling back skips no occurrence.
part of pattern

// This is what the events do to a search that arrives with this much matched.
pub spec fn Effect.is_of(self, run: [Event], matched: Int, events: [Event]) -> Bool {
  0 <= matched < run.size
    and @matched == matched_by(run[..matched] + events, run)
    and @found == times_in(run[..matched] + events, run)
}

// Every beginning that lies between the two is followed by the same event as the longer one is.
spec fn is_fallback(run: [Event], matched: Int, fallback: Int) -> Bool {
  opaque

  0 <= matched < run.size
    and (fallback < matched or matched == 0)
    and ends_like(run[..matched], run, fallback)
    and every size in fallback + 1..matched {
      if ends_like(run[..matched], run, size) { run[size] == run[matched] }
    }
}

spec fn are_fallbacks(run: [Event], fallbacks: [Size]) -> Bool {
  every matched, fallback in fallbacks { is_fallback(run, matched, fallback) }
}

proof fn the_overlap_grows(run: [Event], at: Int) {
  require 1 <= at < run.size

  spec overlap = longest(run[..at], run, at - 1)
  claim longest(run[..at + 1], run, at) == longest(run[..overlap] + [run[at]], run, run.size)

  prove run[..at + 1] == run[..at] + [run[at]]
  spec grown = longest(run[..at + 1], run, at)
  spec extended = longest(run[..overlap] + [run[at]], run, run.size)
  prove ends_like(run[..at + 1], run, extended) and extended <= at
  if grown > 0 {
    prove ends_like(run[..at], run, grown - 1) and run[grown - 1] == run[at]
    prove grown - 1 <= overlap
    prove ends_like(run[..overlap], run, grown - 1)
  }
}
