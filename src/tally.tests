import system { FakeDisk }
import ./plain { passages }
import ./samples { Piece, appended, bodies_of, new_tables, pick_stretch, stream_of }

with Fs, Disk, FileInfo, FileControl = FakeDisk.new()

test "a tally is what expanding and counting gives" (pieces: List<Piece>, from: u16, count: u16) {
  events = stream_of(pieces)
  var grammar = appended(Grammar { tables: new_tables() }, events)
  for stretch in [pick_stretch(events.size, from, count), Stretch { from: 0, count: events.size }] {
    stretch_end = stretch.from + stretch.count
    var expected = Tally {}
    for name in events[stretch.from..stretch_end] {
      event = names.find(edit grammar.tables, name) else panic("it was appended")
      expected.events.get_or_insert(event, 0) += 1
    }

    for (rule, start, end) in passages(bodies_of(edit grammar), 0, 0) {
      if start < stretch.from or end > stretch_end { continue }
      first = Occurrences { times: 0, first_at: start }
      expected.rules.get_or_insert(Rule(u32(rule)), first).times += 1
    }

    expect Tally.of(edit grammar, stretch) == expected
  }
}

// No test could append or expand this many.
test "a trillion events are counted without expanding them" {
  var grammar = appended(Grammar { tables: new_tables() }, ["bell"])
  :node(node) = grammar.first(top) else panic("it was appended")
  for _ in 0..40 {
    half = grammar.symbol(node)
    grammar.set_symbol(node, :rule(grammar.new_rule((half, half))))
  }

  grammar.set_length(top, 1 << 40)
  tally = Tally.of(edit grammar, Stretch { from: 3, count: 1_000_000_000_000 })
  expect tally.events.values() == [1_000_000_000_000]
}
