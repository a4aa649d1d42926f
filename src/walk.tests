import system { FakeDisk }
import ./grammar { top }
import ./samples { Piece, appended, letters, new_tables, pick_stretch, stream_of }

with Fs, Disk, FileInfo, FileControl = FakeDisk.new()

fn events_in(edit grammar: Grammar, stretch: Stretch) -> List<Text> {
  var walk = Walk(edit grammar, top, stretch), events = List<Text>()
  while walk.next_event(edit grammar) is some(event) {
    events.push(names.name_of(edit grammar.tables, event).utf8_lossy())
  }

  events
}

test "any stretch reads as it was appended" (pieces: List<Piece>, from: u16, count: u16) {
  events = stream_of(pieces)
  var grammar = appended(Grammar { tables: new_tables() }, events)
  stretch = pick_stretch(events.size, from, count)
  expect events_in(edit grammar, stretch) == events[stretch.from..stretch.from + stretch.count]
}

test "a long repeat is covered by a few pieces" {
  var grammar = appended(Grammar { tables: new_tables() }, letters("ab".repeat(1024)))
  var walk = Walk(edit grammar, top, Stretch { from: 1, count: 2046 }), lengths = List<Int>()
  while walk.next_piece(edit grammar) is some(piece) { lengths.push(grammar.length(piece)) }
  rising = List.filled_by(10, i => 1 << i)
  expect lengths == rising + rising.reversed()
}
