import system { FakeDisk }
import ./plain { positions_of }
import ./samples {
  Piece, RunChoice, appended, double, letters, long_stream, new_tables, pattern_of, pick_run,
  pick_stretch, stream_of,
}

with Fs, Disk, FileInfo, FileControl = FakeDisk.new()

fn positions(
  edit grammar: Grammar,
  run: [Text],
  stretch: Stretch,
  selection: Selection,
) -> List<Int> {
  pattern = pattern_of(edit grammar, run)
  search = Search(edit grammar, pattern, marker: none)
  var matches = Matches(edit grammar, search, stretch, selection), found = List<Int>()
  total = matches.total()
  while matches.next(edit grammar) is some(next) { found.push(next.position) }
  expect found.size == total
  found
}

fn plain_positions(
  events: [Text],
  run: [Text],
  stretch: Stretch,
  selection: Selection,
) -> List<Int> {
  inside = events[stretch.from..stretch.from + stretch.count]
  var found = positions_of(run, inside).map(at => stretch.from + at)
  if selection.is_backward { found.reverse() }
  found.remove_range(0, min(selection.skip, found.size))
  if selection.limit is some(limit) { found.truncate(min(limit, found.size)) }
  found
}

test "the positions are what reading and comparing gives" (
  pieces: List<Piece>,
  choice: RunChoice,
  from: u16,
  count: u16,
  generated: Selection,
) {
  events = stream_of(pieces)
  run = pick_run(events, choice)
  var grammar = appended(Grammar { tables: new_tables() }, events)
  for stretch in [pick_stretch(events.size, from, count), Stretch { from: 0, count: events.size }] {
    for selection in [generated, Selection {}, Selection { is_backward: true, skip: 1, limit: 3 }] {
      expect positions(edit grammar, run, stretch, selection)
        == plain_positions(events, run, stretch, selection)
    }
  }
}

// The run may begin before a long rule, or go over several of its checkpoints.
test "the positions in long rules are what reading and comparing gives" {
  events = long_stream(u64(each(0..4)), 6000)
  var grammar = appended(Grammar { tables: new_tables() }, events)
  for from in 0..5000 by 499 {
    for size in [1, 3, 700] {
      run = events[from..from + size]
      stretch = Stretch { from: from / 2, count: events.size - from }
      for selection in [Selection {}, Selection { is_backward: true, skip: 1 }] {
        expect positions(edit grammar, run, stretch, selection)
          == plain_positions(events, run, stretch, selection)
      }
    }
  }
}

test "several batches of positions come in order, after a skip of billions" {
  var grammar = appended(Grammar { tables: new_tables() }, letters("abab"))
  for _ in 0..38 { double(edit grammar) }

  (skip, limit) = (5_000_000_000, each(batch_size, 2 * batch_size + 1))
  (run, all) = (letters("bab"), Stretch { from: 0, count: 1 << 40 })
  expect positions(edit grammar, run, all, Selection { skip, limit })
    == List.filled_by(limit, i => 1 + 2 * (skip + i))
  expect positions(edit grammar, run, all, Selection { is_backward: true, skip, limit })
    == List.filled_by(limit, i => all.count - 3 - 2 * (skip + i))
}
