// Counts the events and the routines in a stretch. Each rule's body is read once, however often the
// rule occurs, and passes that number on to its symbols.
import ./grammar { Grammar, Rule, Symbol, top }
import ./names { Event }
import ./stretch { Stretch }
import ./walk { Walk }

pub data Occurrences { times: Size, first_at: Size }

pub data Tally {
  events: Map<Event, Size> = Map(),
  rules: Map<Rule, Occurrences> = Map(),  // only the occurrences that lie wholly in the stretch
}

type Counting {
  tally: Tally = Tally {},
  unread: Map<Rule, Occurrences> = Map(),  // occurrences that haven't been passed on yet
  queue: Heap<(Size, Rule)> = Heap(),      // the unread rules, with their lengths
}

// A rule is longer than those that it uses, so in this order it has all its occurrences when it's
// read.
fn is_longer(a: (Size, Rule), b: (Size, Rule)) -> Bool { a.0 > b.0 }

fn record(edit found: Map<Rule, Occurrences>, rule: Rule, more: Occurrences) {
  edit known = found.get_or_insert(rule, Occurrences { ..more, times: 0 })
  known.times += more.times
  known.first_at = min(known.first_at, more.first_at)
}

fn Counting.add(edit self, symbol: Symbol, length: Size, occurrences: Occurrences) {
  match symbol {
    :event(event) => @tally.events.get_or_insert(event, 0) += occurrences.times
    :rule(rule) => {
      if not @unread.has(rule) { @queue.push((length, rule), is_longer) }
      record(edit @unread, rule, occurrences)
    }
  }
}

fn Counting.read_rule(edit self, edit grammar: Grammar, rule: Rule) {
  var occurrences = @unread.swap_remove(rule) else panic("a rule is queued while it's unread")
  record(edit @tally.rules, rule, occurrences)

  var link = grammar.first(rule)
  while link is :node(node) {
    symbol = grammar.symbol(node)
    length = grammar.length(symbol)
    @add(symbol, length, occurrences)
    occurrences.first_at += length
    link = grammar.next(node)
  }
}

pub fn Tally.of(edit grammar: Grammar, stretch: Stretch) -> Tally {
  var counting = Counting {}, walk = Walk(edit grammar, top, stretch), position = stretch.from
  while walk.next_piece(edit grammar) is some(piece) {
    length = grammar.length(piece)
    counting.add(piece, length, Occurrences { times: 1, first_at: position })
    position += length
  }

  while counting.queue.pop(is_longer) is some((_, rule)) { counting.read_rule(edit grammar, rule) }
  counting.tally
}
