// Goes through a stretch of a rule's expansion, and opens only the rules that it has to. It keeps
// its own stack, since rules can be nested deeply.
import ./failure { damaged }
import ./grammar { Grammar, Link, Rule, Symbol }
import ./names { Event }
import ./shortcuts
import ./stretch { Stretch }

pub type Walk {
  resume_at: List<Link>,  // where to go on in each rule that's open, with the innermost last
  remaining: Size,        // in events
}

pub fn Walk.new(edit grammar: Grammar, rule: Rule, stretch: Stretch) -> Walk {
  var resume_at = List<Link>(), inside = rule, offset = stretch.from
  while stretch.count > 0 {
    shortcuts.Place { node, start } = shortcuts.seek(edit grammar, inside, offset)
    if start == offset {
      resume_at.push(:node(node))
      break
    }

    :rule(inner) = grammar.symbol(node) else fail damaged("rule {inside} has the wrong length")
    resume_at.push(grammar.next(node))
    (inside, offset) = (inner, offset - start)
  }

  Walk { resume_at, remaining: stretch.count }
}

pub fn Walk.next_event(edit self, edit grammar: Grammar) -> Event? {
  :event(event) = try @next(edit grammar, 1) else fail damaged("a rule has fewer than two events")
  event
}

// Returns the largest symbol that starts here and lies wholly inside the stretch.
pub fn Walk.next_piece(edit self, edit grammar: Grammar) -> Symbol? {
  @next(edit grammar, @remaining)
}

fn Walk.next(edit self, edit grammar: Grammar, max_length: Size) -> Symbol? {
  while @remaining > 0 {
    link = @resume_at.pop() else fail damaged("a rule is shorter than its record says")
    :node(node) = link else continue
    @resume_at.push(grammar.next(node))

    symbol = grammar.symbol(node)
    length = grammar.length(symbol)
    if symbol is :rule(inner) and length > max_length {
      @resume_at.push(grammar.first(inner))
    } else {
      @remaining -= length
      return symbol
    }
  }

  none
}
