// Takes a search for a run past a whole symbol at once.
//
// Each rule's body is read once, for a summary of what a search finds in that rule alone. A search
// that arrives with part of the run matched may also find occurrences that began earlier. So it
// goes through the rule's first events, until all that it has matched lies inside the rule. That
// takes fewer events than the run has, and from there on the summary is right for it too.
import ./failure { damaged }
import ./grammar { Grammar, Link, Rule, Symbol, top }
import ./names { Event }
import ./pattern { Effect, Pattern }
import ./stretch { Stretch }
import ./walk { Walk }

// What a search knows of the events that it has passed.
pub data Progress {
  length: Size = 0,
  matched: Size = 0,
  found: Size = 0,
  markers: Size = 0,  // how many of the events were the marker
}

pub type Search {
  pub readonly pattern: Pattern,
  pub readonly marker: Event?,
  summaries: Map<Rule, Progress> = Map(),
}

// A rule that has been summarized up to `link`.
type Unfinished { rule: Rule, link: Link, progress: Progress = Progress {} }

// Summarizes every rule, each after those that it uses. It keeps its own stack, as a walk does.
pub fn Search.new(edit grammar: Grammar, take pattern: Pattern, marker: Event?) -> Search {
  var search = Search { pattern, marker }
  var stack: List<Unfinished> = [Unfinished { rule: top, link: grammar.first(top) }]
  while stack.pop() is some(unfinished) {
    if stack.size > grammar.tables.counter(:last_rule) { fail damaged("a rule contains itself") }

    if search.summarize(edit grammar, unfinished) is some((waiting, inner)) {
      stack.push(waiting)
      stack.push(Unfinished { rule: inner, link: grammar.first(inner) })
    }
  }

  search
}

// Finishes a summary, or else returns how far it got, and the rule that it has to wait for.
fn Search.summarize(edit self, edit grammar: Grammar, start: Unfinished) -> (Unfinished, Rule)? {
  rule = start.rule
  length = grammar.length(:rule(rule))
  var link = start.link, progress = start.progress
  while link is :node(node) and progress.length < length {
    symbol = grammar.symbol(node)
    if symbol is :rule(inner) and not @summaries.has(inner) {
      return (Unfinished { rule, link, progress }, inner)
    }

    progress = @past(edit grammar, progress, symbol)
    link = grammar.next(node)
  }

  if link is :node(_) or progress.length != length {
    fail damaged("rule {rule} has the wrong length")
  }

  @summaries[rule] = progress
  none
}

// Returns the progress after a symbol, given that before it.
pub fn Search.past(self, edit grammar: Grammar, before: Progress, symbol: Symbol) -> Progress {
  match symbol {
    :event(event) =>
      before.then(1, if event == @marker { 1 } else { 0 }, @pattern.step(before.matched, event))
    :rule(rule) => {
      summary = @summaries[rule]
      effect = enter(edit grammar, @pattern, before.matched, rule, summary)
      before.then(summary.length, summary.markers, effect)
    }
  }
}

fn Progress.then(self, length: Size, markers: Size, effect: Effect) -> Progress {
  Progress {
    length: @length + length,
    matched: effect.matched,
    found: @found + effect.found,
    markers: @markers + markers,
  }
}

// Returns what a rule does to a search that arrives with this much matched.
pub fn enter(
  edit grammar: Grammar,
  pattern: Pattern,
  matched: Size,
  rule: Rule,
  alone: Progress,
) -> Effect {
  if matched == 0 { return Effect { matched: alone.matched, found: alone.found } }

  var walk = Walk(edit grammar, rule, Stretch { from: 0, count: alone.length })
  var progress = Progress { matched }
  while progress.matched > progress.length {
    event = walk.next_event(edit grammar)
      else return Effect { matched: progress.matched, found: progress.found }
    progress = progress.then(1, 0, pattern.step(progress.matched, event))
  }

  Effect { matched: alone.matched, found: progress.found + alone.found }
}
