// Goes through a stretch of a rule's expansion, and opens only the rules that it has to. It keeps
// its own stack, since rules can be nested deeply.
import ./failure { damaged }
import ./grammar { Grammar, Link, Rule, Symbol }
import ./names { Event }
import ./proofs/graph { Graph }
import ./proofs/meaning { Meaning, neighbors }
import ./shortcuts
import ./stretch { Stretch }

pub type Walk {
  resume_at: List<Link>,  // where to go on in each rule that's open, with the innermost last
  remaining: Size,        // in events
}

// The events up to the end of the outermost rule.
spec fn events_from(resume_at: [Link], meaning: Meaning) -> [Event] {
  last = resume_at.last() else return []
  meaning.from(last) + events_from(resume_at[..resume_at.size - 1], meaning)
}

spec fn are_in(links: [Link], graph: Graph) -> Bool {
  every link in links { graph.has(link) }
}

// The events that are still to come.
pub spec fn Walk.ahead(self, meaning: Meaning) -> [Event] {
  events = events_from(@resume_at, meaning)
  events[..min(@remaining, events.size)]
}

pub spec fn Walk.is_in(self, grammar: Grammar) -> Bool {
  grammar.is_whole()
    and are_in(@resume_at, grammar.graph)
    and @remaining <= events_from(@resume_at, grammar.meaning).size
}

pub fn Walk.new(edit grammar: Grammar, rule: Rule, stretch: Stretch) -> Walk {
  spec events = (old grammar).meaning.body(rule)
  claim if succeeds { grammar.only_read_since(old grammar) }
  claim if succeeds and grammar.has_whole_rule(rule) and stretch.is_inside(events) {
    result.is_in(grammar) and result.ahead(grammar.meaning) == stretch.of(events)
  }

  var resume_at = List<Link>(), inside = rule, offset: Size = stretch.from
  if stretch.count == 0 { return Walk { resume_at, remaining: 0 } }

  loop {
    invariant if grammar.has_whole_rule(rule) and stretch.is_inside(events) {
      grammar.graph.rules.has(inside)
        and are_in(resume_at, grammar.graph)
        and offset < grammar.meaning.body(inside).size
        and events[stretch.from..]
          == grammar.meaning.body(inside)[offset..] + events_from(resume_at, grammar.meaning)
    }

    shortcuts.Place { node, start } = shortcuts.seek(edit grammar, inside, offset)
    if start == offset {
      resume_at.push(:node(node))
      return Walk { resume_at, remaining: stretch.count }
    }

    proof if grammar.is_whole() and grammar.graph.symbols.has(node) {
      neighbors(grammar.graph, grammar.meaning, :node(node))
    }

    :rule(inner) = grammar.symbol(node) else fail damaged("rule {inside} has the wrong length")
    resume_at.push(grammar.next(node))
    (inside, offset) = (inner, offset - start)
  }
}

pub fn Walk.next_event(edit self, edit grammar: Grammar) -> Event? {
  spec was_ahead = (old self).ahead((old grammar).meaning)
  claim if succeeds { grammar.only_read_since(old grammar) }
  claim if succeeds and grammar.is_faithful() and (old self).is_in(old grammar) {
    @is_in(grammar) and match result {
      some(event) => was_ahead == [event] + @ahead(grammar.meaning)
      none => was_ahead.is_empty()
    }
  }

  :event(event) = try @next(edit grammar, 1) else fail damaged("a rule has fewer than two events")
  event
}

// Returns the largest symbol that starts here and lies wholly inside the stretch.
pub fn Walk.next_piece(edit self, edit grammar: Grammar) -> Symbol? {
  claim if succeeds { grammar.only_read_since(old grammar) }
  claim if succeeds and grammar.is_faithful() and (old self).is_in(old grammar) {
    @has_passed(result, old self, grammar)
  }

  @next(edit grammar, @remaining)
}

// Since `earlier`, the walk has gone over this symbol, or else found that it had ended.
pub spec fn Walk.has_passed(self, passed: Symbol?, earlier: Walk, grammar: Grammar) -> Bool {
  @is_in(grammar) and match passed {
    some(symbol) => grammar.graph.has_symbol(symbol)
      and earlier.ahead(grammar.meaning) == grammar.meaning.of(symbol) + @ahead(grammar.meaning)
    none => earlier.ahead(grammar.meaning).is_empty()
  }
}

fn Walk.next(edit self, edit grammar: Grammar, max_length: Size) -> Symbol? {
  claim if succeeds { grammar.only_read_since(old grammar) }
  claim if succeeds and grammar.is_faithful() and (old self).is_in(old grammar) {
    @has_passed(result, old self, grammar)
  }

  while @remaining > 0 {
    invariant grammar.only_read_since(old grammar) and @remaining == old @remaining
    invariant if grammar.is_faithful() and (old self).is_in(old grammar) {
      are_in(@resume_at, grammar.graph)
        and events_from(@resume_at, grammar.meaning) == events_from(old @resume_at, grammar.meaning)
    }

    link = @resume_at.pop() else fail damaged("a rule is shorter than its record says")
    :node(node) = link else continue
    proof if grammar.is_whole() and grammar.graph.has(link) {
      neighbors(grammar.graph, grammar.meaning, link)
    }

    @resume_at.push(grammar.next(node))

    symbol = grammar.symbol(node)
    length = grammar.length(symbol)
    if symbol is :rule(inner) and length > max_length {
      proof if grammar.has_whole_rule(inner) {
        neighbors(grammar.graph, grammar.meaning, :end(inner))
      }

      @resume_at.push(grammar.first(inner))
    } else {
      @remaining -= length
      return symbol
    }
  }

  none
}
