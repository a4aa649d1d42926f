// What `find` should give, and why the occurrences' numbers lead to it.
part of matches

// What reading the stretch and comparing at every position gives.
pub spec fn positions_in<T: Exact>(events: [T], run: [T], stretch: Stretch) -> [Int] {
  starts(events, run, stretch.from, stretch.from + stretch.count - run.size + 1)
}

// The positions from `from` up to `to` where the run begins.
pub spec fn starts<T: Exact>(events: [T], run: [T], from: Int, to: Int) -> [Int] {
  opaque

  range_list(from, to).filter(at => occurs_at(events, run, at))
}

pub spec fn Selection.of(self, positions: [Int]) -> [Int] {
  ordered = if @is_backward { positions.reversed() } else { positions }
  rest = ordered[min(@skip, ordered.size)..]
  rest[..min(@limit else rest.size, rest.size)]
}

// Each occurrence's position, by its number.
spec fn numbered(events: [Event], run: [Event]) -> [Int] { starts(events, run, 0, events.size) }

pub spec fn Match.has_right_markers(self, target: Target, events: [Event]) -> Bool {
  opaque

  @position < events.size and @markers == target.markers_in(events[..@position + 1])
}

pub spec fn Matches.target(self) -> Target { @search.target() }

// The positions that are still to come.
pub spec fn Matches.ahead(self, events: [Event]) -> [Int] {
  all = numbered(events, @target().run)
  pending = if @first + @count <= all.size { all[@first..@first + @count] } else { [] }
  @batch.map(found => Int(found.position)).reversed()
    + if @is_backward { pending.reversed() } else { pending }
}

pub spec fn Matches.is_right(self, graph: Graph, meaning: Meaning) -> Bool {
  @search.is_right(graph, meaning)
    and @first + @count <= numbered(meaning.body(top), @target().run).size
    and every found in @batch { found.has_right_markers(@target(), meaning.body(top)) }
}

proof fn starts_split(events: [Event], run: [Event], from: Int, middle: Int, to: Int) {
  require from <= middle <= to
  claim starts(events, run, from, to)
    == starts(events, run, from, middle) + starts(events, run, middle, to)

  prove range_list(from, to) == range_list(from, middle) + range_list(middle, to)
}

// The occurrences that have ended are the first ones.
proof fn found_counts_the_starts(events: [Event], run: [Event], end: Int) {
  require run.size > 0, 0 <= end <= events.size
  claim times_in(events[..end], run) == starts(events, run, 0, end - run.size + 1).size
  claim starts(events, run, 0, end - run.size + 1).is_prefix_of(numbered(events, run))

  prove every at in 0..=events.size {
    times_in(events[..at], run) == starts(events, run, 0, at - run.size + 1).size
  }

  if end >= run.size {
    starts_split(events, run, 0, end - run.size + 1, events.size)
  }
}

proof fn a_stretch_has_consecutive_numbers(events: [Event], run: [Event], stretch: Stretch) {
  require run.size > 0, stretch.is_inside(events)

  spec lead_end = stretch.from + min(run.size - 1, stretch.count)
  spec start = times_in(events[..lead_end], run)
  spec end = times_in(events[..stretch.from + stretch.count], run)
  claim start <= end <= numbered(events, run).size
    and positions_in(events, run, stretch) == numbered(events, run)[start..end]

  found_counts_the_starts(events, run, lead_end)
  found_counts_the_starts(events, run, stretch.from + stretch.count)
  if stretch.count >= run.size {
    starts_split(events, run, 0, stretch.from, stretch.from + stretch.count - run.size + 1)
  }
}

proof fn an_end_gives_a_match(target: Target, events: [Event], end: Progress) {
  spec position = end.length - target.run.size

  require end.is_of(target, events), occurs_at(events, target.run, position)

  claim numbered(events, target.run).get(end.found - 1) == position
  claim position < events.size
    and target.markers_in(events[..position + 1])
      == end.markers - target.markers_in(target.run[1..])

  found_counts_the_starts(events, target.run, end.length)
}
