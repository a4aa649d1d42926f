// Chooses which occurrences of a run to give, and gives them one at a time.
//
// The occurrences in the whole store are numbered from 0, earliest first. Those in a stretch have
// consecutive numbers, so a total, a skip and a limit are only arithmetic.
import ./cursor { Cursor }
import ./grammar { Grammar }
import ./search { Search }
import ./stretch { Stretch }

pub data Match {
  position: Size,
  markers: Size,  // from the start of the store, up to and including that position
}

pub type Amount = Int where it >= 0, "can't be negative"

// The order, and which of the occurrences to give in that order.
pub data Selection { is_backward: Bool = false, skip: Amount = 0, limit: Amount? = none }

// A cursor only goes forward, so occurrences are found this many at a time, and then put in order.
const batch_size = 4096

pub type Matches {
  search: Search,
  is_backward: Bool,

  // The numbers of those that have yet to be found.
  first: Size,
  count: Size,

  batch: List<Match> = [],  // those that have been found, with the next to give last
}

pub fn Matches.new(
  edit grammar: Grammar,
  take search: Search,
  stretch: Stretch,
  selection: Selection,
) -> Matches {
  // Whatever ends within this many events of the stretch's start began before it.
  lead = min(search.pattern.run.size - 1, stretch.count)
  var cursor = Cursor(edit grammar)
  cursor.advance(edit grammar, edit search, :length(stretch.from + lead))
  start = cursor.progress.found
  cursor.advance(edit grammar, edit search, :length(stretch.from + stretch.count))
  end = cursor.progress.found

  skip = min(selection.skip, end - start)
  rest = end - start - skip
  count = min(selection.limit else rest, rest)
  first = if selection.is_backward { end - skip - count } else { start + skip }
  Matches { search, is_backward: selection.is_backward, first, count }
}

// Returns how many are still to come.
pub fn Matches.total(self) -> Size { @count + @batch.size }

pub fn Matches.next(edit self, edit grammar: Grammar) -> Match? {
  if @batch.is_empty() and @count > 0 {
    size = min(@count, batch_size)
    if @is_backward {
      @batch = list(edit grammar, edit @search, @first + @count - size, size)
    } else {
      @batch = list(edit grammar, edit @search, @first, size).reversed()
      @first += size
    }

    @count -= size
  }

  @batch.pop()
}

// Returns the occurrences that have these numbers, earliest first.
fn list(edit grammar: Grammar, edit search: Search, first: Size, count: Size) -> List<Match> {
  // The cursor stops at an occurrence's end, so it has passed these markers too.
  size = search.pattern.run.size
  later_markers = search.pattern.run[1..].count(event => event == search.marker)

  var cursor = Cursor(edit grammar), found = List<Match>()
  for number in first..first + count {
    cursor.advance(edit grammar, edit search, :found(number + 1))
    end = cursor.progress
    found.push(Match { position: end.length - size, markers: end.markers - later_markers })
  }

  found
}
