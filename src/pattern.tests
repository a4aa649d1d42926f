fn as_events(bits: [Bool]) -> List<Event> {
  bits.map(bit => if bit { Event(1) } else { Event(2) })
}

fn ends_with(events: [Event], ending: [Event]) -> Bool { events.last_items(ending.size) == ending }

// The stream is made of beginnings of the run, so it's full of near misses.
test "each step of a pattern agrees with comparing" (
  first: Bool,
  rest: List<Bool>,
  cuts: List<u8>,
) {
  run = as_events([first] + rest)
  pattern = Pattern(run)
  var seen = List<Event>(), matched: Size = 0
  for event in cuts.flat_map(cut => copy run[..1 + Int(cut) % run.size]) {
    seen.push(event)
    effect = pattern.step(matched, event)
    matched = effect.matched
    expect effect.found == if ends_with(seen, run) { 1 } else { 0 }
    expect matched < run.size and ends_with(seen, run[..matched])
    for longer in matched + 1..run.size { expect not ends_with(seen, run[..longer]) }
  }
}

test "a run of one kind of event falls back in one step" {
  expect Pattern(List.filled(5000, Event(1))).fallbacks.all(fallback => fallback == 0)
}
