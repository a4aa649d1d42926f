// Chooses which occurrences of a run to give, and gives them one at a time.
//
// The occurrences in the whole store are numbered from 0, earliest first. Those in a stretch have
// consecutive numbers, so a total, a skip and a limit are only arithmetic.
part proofs/matches

import ./cursor { Cursor }
import ./grammar { Grammar, top }
import ./names { Event }
import ./proofs/graph { Graph }
import ./proofs/matching { occurs_at, one_more_step, times_in }
import ./proofs/meaning { Meaning }
import ./search { Progress, Search, Target }
import ./stretch { Stretch }

pub data Match {
  position: Size,
  markers: Size,  // from the start of the store, up to and including that position
}

pub type Amount = Int where it >= 0, "can't be negative"

// The order, and which of the occurrences to give in that order.
pub data Selection { is_backward: Bool = false, skip: Amount = 0, limit: Amount? = none }

// A cursor only goes forward, so occurrences are found this many at a time, and then put in order.
const batch_size = 4096

pub type Matches {
  search: Search,
  is_backward: Bool,

  // The numbers of those that have yet to be found.
  first: Size,
  count: Size,

  batch: List<Match> = [],  // those that have been found, with the next to give last
}

pub fn Matches.new(
  edit grammar: Grammar,
  take search: Search,
  stretch: Stretch,
  selection: Selection,
) -> Matches {
  spec events = (old grammar).meaning.body(top)
  spec target = (old search).target()
  claim if succeeds {
    grammar.only_read_since(old grammar) and identical(result.target(), target)
  }

  claim if succeeds and (old search).is_in(grammar) and stretch.is_inside(events) {
    result.is_right(grammar.graph, grammar.meaning)
      and result.ahead(events) == selection.of(positions_in(events, target.run, stretch))
  }

  // Whatever ends within this many events of the stretch's start began before it.
  lead = min(search.pattern.run.size - 1, stretch.count)
  var cursor = Cursor(edit grammar)
  cursor.advance(edit grammar, edit search, :length(stretch.from + lead))
  start = cursor.progress.found
  cursor.advance(edit grammar, edit search, :length(stretch.from + stretch.count))
  end = cursor.progress.found

  proof if (old search).is_in(grammar) and stretch.is_inside(events) {
    a_stretch_has_consecutive_numbers(events, target.run, stretch)
    prove start == times_in(events[..stretch.from + lead], target.run)
    prove end == times_in(events[..stretch.from + stretch.count], target.run)
  }

  skip = min(selection.skip, end - start)
  rest = end - start - skip
  count = min(selection.limit else rest, rest)
  first = if selection.is_backward { end - skip - count } else { start + skip }
  Matches { search, is_backward: selection.is_backward, first, count }
}

// Returns how many are still to come.
pub fn Matches.total(self) -> Size {
  claim every graph: Graph {
    every meaning: Meaning {
      if @is_right(graph, meaning) { result == @ahead(meaning.body(top)).size }
    }
  }

  @count + @batch.size
}

pub fn Matches.next(edit self, edit grammar: Grammar) -> Match? {
  spec events = (old grammar).meaning.body(top)
  spec was_right = (old self).is_right((old grammar).graph, (old grammar).meaning)
  claim if succeeds {
    grammar.only_read_since(old grammar) and identical(@target(), (old self).target())
  }

  claim if succeeds and grammar.is_whole() and was_right {
    @is_right(grammar.graph, grammar.meaning) and match result {
      some(found) => (old self).ahead(events) == [Int(found.position)] + @ahead(events)
        and found.has_right_markers(@target(), events)
      none => (old self).ahead(events) == []
    }
  }

  if @batch.is_empty() and @count > 0 {
    size = min(@count, batch_size)
    if @is_backward {
      @batch = list(edit grammar, edit @search, @first + @count - size, size)
    } else {
      @batch = list(edit grammar, edit @search, @first, size).reversed()
      @first += size
    }

    @count -= size
  }

  prove if grammar.is_whole() and was_right {
    @is_right(grammar.graph, grammar.meaning) and @ahead(events) == (old self).ahead(events)
  }

  @batch.pop()
}

// Returns the occurrences that have these numbers, earliest first.
fn list(edit grammar: Grammar, edit search: Search, first: Size, count: Size) -> List<Match> {
  spec graph = (old grammar).graph
  spec meaning = (old grammar).meaning
  spec target = (old search).target()
  spec events = meaning.body(top)
  spec all = numbered(events, target.run)
  spec was_right = (old search).is_right(graph, meaning)
  claim if succeeds {
    grammar.only_read_since(old grammar) and search.is_still(old search) and result.size == count
  }

  claim if succeeds and grammar.is_whole() and was_right {
    search.is_right(graph, meaning) and every at, given in result {
      all.get(first + at) == Int(given.position) and given.has_right_markers(target, events)
    }
  }

  // The cursor stops at an occurrence's end, so it has passed these markers too.
  size = search.pattern.run.size
  later_markers = search.pattern.run[1..].count(event => event == search.marker)

  prove later_markers == target.markers_in(target.run[1..])

  var cursor = Cursor(edit grammar), found = List<Match>()
  for number in first..first + count {
    invariant grammar.only_read_since(old grammar)
      and search.is_still(old search)
      and found.size == number - first
    invariant if grammar.is_whole() and was_right {
      search.is_right(graph, meaning)
        and cursor.is_right(target, graph, meaning)
        and cursor.progress.found <= number
        and every at, given in found {
          all.get(first + at) == Int(given.position) and given.has_right_markers(target, events)
        }
    }

    cursor.advance(edit grammar, edit search, :found(number + 1))
    end = cursor.progress
    proof if grammar.is_whole() and was_right { an_end_gives_a_match(target, events, end) }
    found.push(Match { position: end.length - size, markers: end.markers - later_markers })
  }

  found
}
