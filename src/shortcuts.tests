import system { FakeDisk }
import ./grammar { top }
import ./samples { appended, long_stream, new_tables }

with Fs, Disk, FileInfo, FileControl = FakeDisk.new()

// Goes through a rule one node at a time.
fn plain_places(edit grammar: Grammar, rule: Rule) -> List<Place> {
  var places = List<Place>(), link = grammar.first(rule), start = 0
  while link is :node(node) {
    places.push(Place { node, start })
    (link, start) = (grammar.next(node), start + grammar.length(grammar.symbol(node)))
  }

  places
}

fn steps_to(edit grammar: Grammar, rule: Rule, offset: Size) -> Int {
  var next = first_place(edit grammar, rule), steps = 0
  while next is some(place) {
    (next, steps) = (advance(edit grammar, place, offset), steps + 1)
  }

  steps
}

test "no two nodes share a record in a lane" {
  heights = List.filled_by(1 << 15, id => height(Node(u32(id))))
  for lane in 0..3 {
    for block in heights.chunks(1 << ((lane + 1) * bits_per_lane)) {
      expect block.count(lanes => lanes > lane) == 1
    }
  }
}

test "after each append, every shortcut leads to the next node in its lane" (seed: u64) {
  var grammar = Grammar { tables: new_tables() }
  for batch in long_stream(seed, 900).chunks(300) {
    grammar = appended(grammar, batch)
    for rule in grammar.rules() {
      places = plain_places(edit grammar, rule)
      for place in places { expect seek(edit grammar, rule, place.start) == place }
      for lane in 0..lane_count {
        in_lane = places.filter(place => height(place.node) > lane)
        for i, place in in_lane {
          expect follow(edit grammar, lane, place) == in_lane.get(i + 1)
        }
      }
    }
  }
}

test "any position in a long rule is a few steps away" {
  noise: List<Text> = List.filled_by(6000, i => "e{i}")
  var grammar = appended(Grammar { tables: new_tables(cache_pages: 1000) }, noise)
  for offset in 0..6000 by 97 { expect steps_to(edit grammar, top, offset) < 300 }

  // Now all of those nodes move to another rule.
  grammar = appended(grammar, noise)
  :rule(rule) = grammar.symbol(seek(edit grammar, top, 0).node) else panic("the noise was repeated")
  expect plain_places(edit grammar, rule).size == 6000
  for offset in 0..6000 by 97 { expect steps_to(edit grammar, rule, offset) < 300 }
}
