// Takes a search for a run past a whole symbol at once.
//
// Each rule's body is read once, for a summary of what a search finds in that rule alone. A search
// that arrives with part of the run matched may also find occurrences that began earlier. So it
// goes through the rule's first events, until all that it has matched lies inside the rule. That
// takes fewer events than the run has, and from there on the summary is right for it too.
//
// A long rule also has a checkpoint now and then, which is a summary of the rule up to there.
import ./failure { damaged }
import ./grammar { Grammar, Link, Rule, Symbol, top }
import ./names { Event }
import ./pattern { Effect, Pattern }
import ./stretch { Stretch }
import ./walk { Walk }

// What a search knows of the events that it has passed.
pub data Progress {
  length: Size = 0,
  matched: Size = 0,
  found: Size = 0,
  markers: Size = 0,  // how many of the events were the marker
}

pub type Search {
  pub readonly pattern: Pattern,
  pub readonly marker: Event?,
  summaries: Map<Rule, Progress> = Map(),
  pub readonly checkpoints: Map<Rule, List<Checkpoint>> = Map(),  // earliest first

  // Recent results of `enter`, by how much was matched, the rule and how much of it was passed.
  // Without them, a long run would be compared afresh for each position that's printed.
  effects: Map<(Size, Rule, Size), Effect> = Map(),
}

// What a search of a rule alone knows when it comes to `link`.
pub data Checkpoint { link: Link, progress: Progress }

// This is about a page of them, so checkpoints take about 1% of the room that the store does.
const nodes_per_checkpoint = 256

const max_effects = 16_384

// A rule that has been summarized up to `link`.
type Unfinished { rule: Rule, link: Link, progress: Progress = Progress {}, node_count: Size = 0 }

// Summarizes every rule, each after those that it uses. It keeps its own stack, as a walk does.
pub fn Search.new(edit grammar: Grammar, take pattern: Pattern, marker: Event?) -> Search {
  var search = Search { pattern, marker }
  var stack: List<Unfinished> = [Unfinished { rule: top, link: grammar.first(top) }]
  while stack.pop() is some(unfinished) {
    if stack.size > grammar.tables.counter(:last_rule) { fail damaged("a rule contains itself") }

    if search.summarize(edit grammar, unfinished) is some((waiting, inner)) {
      stack.push(waiting)
      stack.push(Unfinished { rule: inner, link: grammar.first(inner) })
    }
  }

  search
}

// Finishes a summary, or else returns how far it got, and the rule that it has to wait for.
fn Search.summarize(edit self, edit grammar: Grammar, start: Unfinished) -> (Unfinished, Rule)? {
  rule = start.rule
  length = grammar.length(:rule(rule))
  var link = start.link, progress = start.progress, node_count = start.node_count
  while link is :node(node) and progress.length < length {
    symbol = grammar.symbol(node)
    if symbol is :rule(inner) and not @summaries.has(inner) {
      return (Unfinished { rule, link, progress, node_count }, inner)
    }

    progress = @past(edit grammar, progress, symbol)
    link = grammar.next(node)
    node_count += 1
    if node_count % nodes_per_checkpoint == 0 {
      @checkpoints.get_or_insert(rule, []).push(Checkpoint { link, progress })
    }
  }

  if link is :node(_) or progress.length != length {
    fail damaged("rule {rule} has the wrong length")
  }

  @summaries[rule] = progress
  none
}

// Returns the progress after a symbol, given that before it.
pub fn Search.past(edit self, edit grammar: Grammar, before: Progress, symbol: Symbol) -> Progress {
  match symbol {
    :event(event) =>
      before.then(1, if event == @marker { 1 } else { 0 }, @pattern.step(before.matched, event))
    :rule(rule) => @into(edit grammar, before, rule, @summaries[rule])
  }
}

// The same for as much of a rule as `alone` is a summary of.
pub fn Search.into(
  edit self,
  edit grammar: Grammar,
  before: Progress,
  rule: Rule,
  alone: Progress,
) -> Progress {
  if before.matched == 0 {
    return before.then(alone.length, alone.markers, Effect {
      matched: alone.matched,
      found: alone.found,
    })
  }

  key = (before.matched, rule, alone.length)
  effect = @effects.get(key) else {
    worked_out = enter(edit grammar, @pattern, before.matched, rule, alone)
    if @effects.size == max_effects { @effects.clear() }
    @effects[key] = worked_out
    worked_out
  }

  before.then(alone.length, alone.markers, effect)
}

fn Progress.then(self, length: Size, markers: Size, effect: Effect) -> Progress {
  Progress {
    length: @length + length,
    matched: effect.matched,
    found: @found + effect.found,
    markers: @markers + markers,
  }
}

// Returns what that much of a rule does to a search that arrives with this much matched.
pub fn enter(
  edit grammar: Grammar,
  pattern: Pattern,
  matched: Size,
  rule: Rule,
  alone: Progress,
) -> Effect {
  var walk = Walk(edit grammar, rule, Stretch { from: 0, count: alone.length })
  var progress = Progress { matched }
  while progress.matched > progress.length {
    event = walk.next_event(edit grammar)
      else return Effect { matched: progress.matched, found: progress.found }
    progress = progress.then(1, 0, pattern.step(progress.matched, event))
  }

  Effect { matched: alone.matched, found: progress.found + alone.found }
}
