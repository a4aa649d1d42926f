// A run of consecutive events. Positions count from 0.
import ./names { Event }

pub data Stretch { from: Size, count: Size }
pub data PastTheEnd { event_count: Size }

pub spec fn Stretch.is_inside(self, events: [Event]) -> Bool { @from + @count <= events.size }

pub spec fn Stretch.of(self, events: [Event]) -> [Event] {
  if @is_inside(events) { events[@from..@from + @count] } else { [] }
}

// Returns the stretch that was asked for, which runs to the end if it has no count.
pub fn within(event_count: Size, from: Size, count: Size?) -> Stretch {
  // A request is never shortened or moved, and is refused only if some of it isn't there.
  claim fails == (from + (count else 0) > event_count)
  claim if succeeds {
    result.from == from and result.from + result.count <= event_count
  }

  claim if succeeds { result.count == (count else (event_count - from)) }

  if from + (count else 0) > event_count { fail PastTheEnd { event_count } }
  Stretch { from, count: count else (event_count - from) }
}

// Returns the events just before this stretch: this many, or as many as there are.
pub fn Stretch.before(self, count: Int) -> Stretch {
  require count >= 0

  size = min(count, @from)
  Stretch { from: @from - size, count: size }
}

// The same for those just after it.
pub fn Stretch.after(self, count: Int, event_count: Size) -> Stretch {
  require count >= 0, @from + @count <= event_count

  end = @from + @count
  Stretch { from: end, count: min(count, event_count - end) }
}

expect within(5, 2, none) == Stretch { from: 2, count: 3 }
expect within(5, 5, 0) == Stretch { from: 5, count: 0 }
expect within(5, 2, 4) fails PastTheEnd { event_count: 5 }
