// Counts the events and the routines in a stretch. Each rule's body is read once, however often the
// rule occurs, and passes that number on to its symbols.
part proofs/tally

import ./grammar { Grammar, Rule, Symbol, top }
import ./names { Event }
import ./proofs/graph { Graph }
import ./proofs/meaning { Meaning, neighbors }
import ./stretch { Stretch }
import ./walk { Walk }

pub data Occurrences { times: Size, first_at: Size }

pub data Tally {
  events: Map<Event, Size> = Map(),
  rules: Map<Rule, Occurrences> = Map(),  // only the occurrences that lie wholly in the stretch
}

type Counting {
  tally: Tally = Tally {},
  unread: Map<Rule, Occurrences> = Map(),  // occurrences that haven't been passed on yet
  queue: Heap<(Size, Rule)> = Heap(),      // the unread rules, with their lengths
}

// A rule is longer than those that it uses, so in this order it has all its occurrences when it's
// read.
fn is_longer(a: (Size, Rule), b: (Size, Rule)) -> Bool { a.0 > b.0 }

fn record(edit found: Map<Rule, Occurrences>, rule: Rule, more: Occurrences) {
  claim found.get(rule) is some(now)
    and now.times == ((old found).get(rule)?.times else 0) + more.times
    and identical(SpecMap.of(found), SpecMap.of(old found).with_entry(rule, now))
  claim every other: Rule {
    found.has(other) == (other == rule or (old found).has(other))
  }

  claim every meaning: Meaning {
    every event: Event {
      times_in(SpecMap.of(found), meaning, event)
        == times_in(SpecMap.of(old found), meaning, event)
          + more.times * meaning.body(rule).count_of(event)
    }
  } by {
    occurrences_add_up(SpecMap.of(old found), rule, found[rule], more.times, meaning, event)
  }

  edit known = found.get_or_insert(rule, Occurrences { ..more, times: 0 })
  known.times += more.times
  known.first_at = min(known.first_at, more.first_at)
}

fn Counting.add(edit self, symbol: Symbol, length: Size, occurrences: Occurrences) {
  claim every rule: Rule {
    @unread.has(rule) == ((old @unread).has(rule) or symbol == :rule(rule))
  }

  claim every rule: Rule {
    if @is_forgotten(rule) { (old self).is_forgotten(rule) }
  }

  claim every meaning: Meaning {
    every event: Event {
      @total(meaning, event)
        == (old self).total(meaning, event) + occurrences.times * meaning.of(symbol).count_of(event)
    }
  }

  match symbol {
    :event(event) => @tally.events.get_or_insert(event, 0) += occurrences.times
    :rule(rule) => {
      if not @unread.has(rule) { @queue.push((length, rule), is_longer) }
      record(edit @unread, rule, occurrences)
    }
  }
}

fn Counting.read_rule(edit self, edit grammar: Grammar, rule: Rule) {
  spec meaning = (old grammar).meaning
  claim if succeeds { grammar.only_read_since(old grammar) }
  claim every other: Rule {
    if succeeds and @is_forgotten(other) { other != rule and (old self).is_forgotten(other) }
  }

  claim if succeeds and grammar.is_whole() and (old self).is_in(grammar.graph) {
    @is_in(grammar.graph)
      and every event: Event { @total(meaning, event) == (old self).total(meaning, event) }
  }

  var occurrences = @unread.swap_remove(rule) else panic("a rule is queued while it's unread")
  record(edit @tally.rules, rule, occurrences)

  spec times = occurrences.times
  proof if grammar.has_whole_rule(rule) { neighbors(grammar.graph, meaning, :end(rule)) }
  var link = grammar.first(rule)
  while link is :node(node) {
    invariant grammar.only_read_since(old grammar) and occurrences.times == times
    invariant every other: Rule {
      if @is_forgotten(other) { other != rule and (old self).is_forgotten(other) }
    }

    invariant if grammar.is_whole() and (old self).is_in(grammar.graph) {
      @is_in(grammar.graph) and grammar.graph.has(link) and every event: Event {
        @total(meaning, event) + times * meaning.from(link).count_of(event)
          == (old self).total(meaning, event)
      }
    }

    proof if grammar.is_whole() and grammar.graph.has(link) {
      neighbors(grammar.graph, meaning, link)
    }

    symbol = grammar.symbol(node)
    length = grammar.length(symbol)
    @add(symbol, length, occurrences)
    occurrences.first_at += length
    link = grammar.next(node)
  }
}

pub fn Tally.of(edit grammar: Grammar, stretch: Stretch) -> Tally {
  spec meaning = (old grammar).meaning
  spec events = stretch.of(meaning.body(top))
  claim if succeeds { grammar.only_read_since(old grammar) }

  // Each event's count is what expanding the stretch and counting would give.
  claim if succeeds and grammar.is_whole() and stretch.is_inside(meaning.body(top)) {
    every event: Event { result.times(event) == events.count_of(event) }
  }

  var counting = Counting {}, walk = Walk(edit grammar, top, stretch), position = stretch.from
  while walk.next_piece(edit grammar) is some(piece) {
    invariant grammar.only_read_since(old grammar)
      and every rule: Rule { not counting.is_forgotten(rule) }
    invariant if grammar.is_whole() and stretch.is_inside(meaning.body(top)) {
      walk.is_in(grammar) and counting.is_in(grammar.graph) and every event: Event {
        counting.total(meaning, event) + walk.ahead(meaning).count_of(event)
          == events.count_of(event)
      }
    }

    length = grammar.length(piece)
    counting.add(piece, length, Occurrences { times: 1, first_at: position })
    position += length
  }

  while counting.queue.pop(is_longer) is some((_, rule)) {
    invariant grammar.only_read_since(old grammar)
      and every other: Rule { not counting.is_forgotten(other) }
    invariant if grammar.is_whole() and stretch.is_inside(meaning.body(top)) {
      counting.is_in(grammar.graph)
        and every event: Event { counting.total(meaning, event) == events.count_of(event) }
    }

    counting.read_rule(edit grammar, rule)
  }

  counting.tally
}

// Counts the events in a stretch that have this name.
pub fn count_named(edit grammar: Grammar, stretch: Stretch, name: [u8]) -> Size {
  spec contents = (old grammar).contents()
  spec events = stretch.of(contents.events())
  claim if succeeds { grammar.only_read_since(old grammar) }
  claim if succeeds and grammar.is_whole() and stretch.is_inside(contents.events()) {
    result == events.count(event => contents.catalog.name_of(event) == name)
  }

  found = names.find(edit grammar.tables, name, grammar.catalog)
  proof if grammar.is_whole() {
    names.a_name_counts_as_its_event(contents.catalog, events, name, found)
  }

  event = found else return 0
  Tally.of(edit grammar, stretch).events.get(event) else 0
}
