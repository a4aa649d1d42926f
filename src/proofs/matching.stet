// What a search for a run should know after any events, and why it may forget the rest.
import /src/names { Event }

// The events end with the first `size` of the run.
pub spec fn ends_like(events: [Event], run: [Event], size: Int) -> Bool {
  opaque

  0 <= size <= min(events.size, run.size) and events[events.size - size..] == run[..size]
}

// The longest beginning of the run that the events end with, up to a limit.
pub spec fn longest(events: [Event], run: [Event], limit: Int) -> Int {
  opaque

  claim 0 <= result <= max(limit, 0) and result <= events.size and ends_like(events, run, result)
  claim every size in result + 1..=limit { not ends_like(events, run, size) }

  if limit <= 0 { return 0 }
  if ends_like(events, run, limit) { limit } else { longest(events, run, limit - 1) }
}

pub spec fn matched_by(events: [Event], run: [Event]) -> Int { longest(events, run, run.size - 1) }

// How many times the run occurs.
pub spec fn times_in(events: [Event], run: [Event]) -> Int {
  opaque

  claim result >= 0
  claim if events.size < run.size { result == 0 }

  if events.is_empty() { return 0 }
  times_in(events[..events.size - 1], run) + if ends_like(events, run, run.size) { 1 } else { 0 }
}

pub proof fn one_more_event(events: [Event], event: Event, run: [Event]) {
  claim every size: Int {
    ends_like(events + [event], run, size)
      == (size == 0
        or (1 <= size <= run.size and ends_like(events, run, size - 1) and run[size - 1] == event))
  }

  claim times_in(events + [event], run)
    == times_in(events, run) + if ends_like(events + [event], run, run.size) { 1 } else { 0 }
}

pub proof fn only_the_end_matters(start: [Event], end: [Event], run: [Event]) {
  claim every size: Int {
    ends_like(end, run, size) == (size <= end.size and ends_like(start + end, run, size))
  }
}

// Events that end with a beginning of the run have the same shorter endings as it has.
pub proof fn endings_nest(events: [Event], run: [Event], outer: Int) {
  require ends_like(events, run, outer)
  claim 0 <= outer <= run.size
  claim every size: Int {
    ends_like(run[..outer], run, size) == (size <= outer and ends_like(events, run, size))
  }

  prove events == events[..events.size - outer] + run[..outer]

  only_the_end_matters(events[..events.size - outer], run[..outer], run)
}

// Once all that's matched lies in `kept`, the events before that make no more difference.
pub proof fn the_start_is_forgotten(start: [Event], kept: [Event], more: [Event], run: [Event]) {
  require run.size > 0, matched_by(start + kept, run) <= kept.size
  claim matched_by(start + kept + more, run) == matched_by(kept + more, run)
  claim times_in(start + kept + more, run) - times_in(start + kept, run)
    == times_in(kept + more, run) - times_in(kept, run)
  decreases more.size

  only_the_end_matters(start, kept + more, run)
  prove start + kept + more == start + (kept + more)
  if more.last() is some(event) {
    spec fewer = more[..more.size - 1]
    the_start_is_forgotten(start, kept, fewer, run)
    one_more_event(start + kept + fewer, event, run)
    one_more_event(kept + fewer, event, run)
    prove start + kept + more == start + kept + fewer + [event]
    prove kept + more == kept + fewer + [event]
  } else {
    prove start + kept + more == start + kept and kept + more == kept
  }
}

// So a search can go on as if all that it had seen were the part of the run that's matched.
pub proof fn only_the_match_matters(events: [Event], more: [Event], run: [Event]) {
  require run.size > 0

  spec kept = run[..matched_by(events, run)]
  claim matched_by(events + more, run) == matched_by(kept + more, run)
  claim times_in(events + more, run) == times_in(events, run) + times_in(kept + more, run)

  prove events == events[..events.size - kept.size] + kept
  the_start_is_forgotten(events[..events.size - kept.size], kept, more, run)
}
