// What a search for a run should know after any events, and why it may forget the rest.

// The events end with the first `size` of the run.
pub spec fn ends_like<T: Exact>(events: [T], run: [T], size: Int) -> Bool {
  opaque

  0 <= size <= events.size and size <= run.size and events[events.size - size..] == run[..size]
}

// The longest beginning of the run that the events end with, up to a limit.
pub spec fn longest<T: Exact>(events: [T], run: [T], limit: Int) -> Int {
  opaque

  claim 0 <= result <= events.size
    and (result <= limit or result == 0)
    and ends_like(events, run, result)
  claim every size in result + 1..=limit { not ends_like(events, run, size) }

  if limit <= 0 { return 0 }
  if ends_like(events, run, limit) { limit } else { longest(events, run, limit - 1) }
}

pub spec fn matched_by<T: Exact>(events: [T], run: [T]) -> Int {
  longest(events, run, run.size - 1)
}

// How many times the run occurs.
pub spec fn times_in<T: Exact>(events: [T], run: [T]) -> Int {
  opaque

  claim result >= 0
  claim if events.size < run.size { result == 0 }

  if events.size == 0 { return 0 }
  times_in(events[..events.size - 1], run) + if ends_like(events, run, run.size) { 1 } else { 0 }
}

pub proof fn one_more_event<T: Exact>(events: [T], event: T, run: [T]) {
  claim every size: Int {
    ends_like(events + [event], run, size)
      == (size == 0
        or (1 <= size <= run.size and ends_like(events, run, size - 1) and run[size - 1] == event))
  }

  claim times_in(events + [event], run)
    == times_in(events, run) + if ends_like(events + [event], run, run.size) { 1 } else { 0 }
}

pub proof fn only_the_end_matters<T: Exact>(start: [T], end: [T], run: [T]) {
  claim every size: Int {
    ends_like(end, run, size) == (size <= end.size and ends_like(start + end, run, size))
  }
}

// Events that end with a beginning of the run have the same shorter endings as it has.
pub proof fn endings_nest<T: Exact>(events: [T], run: [T], outer: Int) {
  require ends_like(events, run, outer)
  claim 0 <= outer <= run.size
  claim every size: Int {
    ends_like(run[..outer], run, size) == (size <= outer and ends_like(events, run, size))
  }
}

// What ends like the run after more events did so before them too.
proof fn an_ending_began_earlier<T: Exact>(events: [T], more: [T], run: [T], size: Int) {
  require size >= more.size, ends_like(events + more, run, size)
  claim ends_like(events, run, size - more.size)
}

proof fn no_ending_reaches_the_start<T: Exact>(start: [T], kept: [T], more: [T], run: [T]) {
  require run.size > 0, matched_by(start + kept, run) <= kept.size
  claim every size in 0..run.size + more.size {
    ends_like(start + kept + more, run, size) == ends_like(kept + more, run, size)
  }

  prove every size in 0..run.size + more.size {
    if size >= more.size and ends_like(start + kept + more, run, size) {
      size <= kept.size + more.size
    }
  } by {
    an_ending_began_earlier(start + kept, more, run, size)
  }
}

// Once all that's matched lies in `kept`, the events before that make no more difference.
pub proof fn the_start_is_forgotten<T: Exact>(start: [T], kept: [T], more: [T], run: [T]) {
  require run.size > 0, matched_by(start + kept, run) <= kept.size
  claim matched_by(start + kept + more, run) == matched_by(kept + more, run)
  claim times_in(start + kept + more, run) - times_in(start + kept, run)
    == times_in(kept + more, run) - times_in(kept, run)

  no_ending_reaches_the_start(start, kept, more, run)

  // Each further event ends an occurrence in both, or in neither.
  prove every at in 0..more.size {
    times_in(start + kept + more[..at + 1], run) - times_in(start + kept + more[..at], run)
      == times_in(kept + more[..at + 1], run) - times_in(kept + more[..at], run)
  } by {
    no_ending_reaches_the_start(start, kept, more[..at + 1], run)
    one_more_event(start + kept + more[..at], more[at], run)
    one_more_event(kept + more[..at], more[at], run)
  }

  prove every at in 0..=more.size {
    times_in(start + kept + more[..at], run) - times_in(start + kept, run)
      == times_in(kept + more[..at], run) - times_in(kept, run)
  }
}

// So a search can go on as if all that it had seen were the part of the run that's matched.
pub proof fn only_the_match_matters<T: Exact>(events: [T], more: [T], run: [T]) {
  require run.size > 0

  spec kept = run[..matched_by(events, run)]
  claim matched_by(events + more, run) == matched_by(kept + more, run)
  claim times_in(events + more, run) == times_in(events, run) + times_in(kept + more, run)

  prove events == events[..events.size - kept.size] + kept
  the_start_is_forgotten(events[..events.size - kept.size], kept, more, run)
}

// `part` is in the events, starting at this position.
pub spec fn occurs_at<T: Exact>(events: [T], part: [T], at: Int) -> Bool {
  0 <= at <= events.size - part.size and events[at..at + part.size] == part
}

// Once all that's matched lies inside the part, the rest of it goes as it would alone.
pub proof fn a_search_catches_up<T: Exact>(run: [T], matched: Int, part: [T], passed: Int) {
  require 0 <= matched < run.size, 0 <= passed <= part.size, passed < run.size
  require matched_by(run[..matched] + part[..passed], run) <= passed
  claim matched_by(run[..matched] + part, run) == matched_by(part, run)
  claim times_in(run[..matched] + part, run)
    == times_in(run[..matched] + part[..passed], run) + times_in(part, run)

  the_start_is_forgotten(run[..matched], part[..passed], part[passed..], run)
}

pub proof fn effects_add_up<T: Exact>(run: [T], matched: Int, part: [T], passed: Int) {
  require 0 <= matched < run.size, 0 <= passed < part.size

  spec seen = run[..matched] + part[..passed]
  spec next = run[..matched_by(seen, run)] + [part[passed]]
  claim matched_by(run[..matched] + part[..passed + 1], run) == matched_by(next, run)
  claim times_in(run[..matched] + part[..passed + 1], run)
    == times_in(seen, run) + times_in(next, run)

  only_the_match_matters(seen, [part[passed]], run)
}

pub proof fn a_beginning_matches_itself<T: Exact>(run: [T], matched: Int) {
  require 0 <= matched < run.size
  claim matched_by(run[..matched], run) == matched
}

pub proof fn one_more_step<T: Exact>(events: [T], run: [T], at: Int) {
  require 0 <= at < events.size
  claim times_in(events[..at + 1], run)
    == times_in(events[..at], run) + if occurs_at(events, run, at + 1 - run.size) { 1 } else { 0 }
}
