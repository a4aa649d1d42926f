// Takes a search for a run past a whole symbol at once.
//
// Each rule's body is read once, for a summary of what a search finds in that rule alone. A search
// that arrives with part of the run matched may also find occurrences that began earlier. So it
// goes through the rule's first events, until all that it has matched lies inside the rule. That
// takes fewer events than the run has, and from there on the summary is right for it too.
//
// A long rule also has a checkpoint now and then, which is a summary of the rule up to there.
part proofs/search

import ./failure { damaged }
import ./grammar { Grammar, Link, Node, Rule, Symbol, top }
import ./names { Event }
import ./pattern { Effect, Pattern }
import ./proofs/graph { Graph }
import ./proofs/matching {
  a_beginning_matches_itself, a_search_catches_up, effects_add_up, matched_by, occurs_at,
  only_the_match_matters, times_in,
}
import ./proofs/meaning { Meaning, ends_in, neighbors }
import ./stretch { Stretch }
import ./walk { Walk }

// What a search knows of the events that it has passed.
pub data Progress {
  length: Size = 0,
  matched: Size = 0,
  found: Size = 0,
  markers: Size = 0,  // how many of the events were the marker
}

pub type Search {
  pub readonly pattern: Pattern,
  pub readonly marker: Event?,
  summaries: Map<Rule, Progress> = Map(),
  pub readonly checkpoints: Map<Rule, List<Checkpoint>> = Map(),  // earliest first

  // Recent results of `enter`, by how much was matched, the rule and how much of it was passed.
  // Without them, a long run would be compared afresh for each position that's printed.
  effects: Map<(Size, Rule, Size), Effect> = Map(),
}

// What a search of a rule alone knows when it comes to `link`.
pub data Checkpoint { link: Link, progress: Progress }

// This is about a page of them, so checkpoints take about 1% of the room that the store does.
const nodes_per_checkpoint = 256

const max_effects = 16_384

// A rule that has been summarized up to `link`.
type Unfinished { rule: Rule, link: Link, progress: Progress = Progress {}, node_count: Size = 0 }

// Summarizes every rule, each after those that it uses. It keeps its own stack, as a walk does.
pub fn Search.new(edit grammar: Grammar, take pattern: Pattern, marker: Event?) -> Search {
  spec graph = (old grammar).graph
  spec meaning = (old grammar).meaning
  spec target = Target { run: (old pattern).run, marker }
  claim if succeeds {
    grammar.only_read_since(old grammar) and identical(result.target(), target)
  }

  claim if succeeds and grammar.is_whole() { result.is_in(grammar) }

  proof if grammar.is_whole() { a_rule_is_entered(top, target, graph, meaning) }
  var search = Search { pattern, marker }
  var stack: List<Unfinished> = [Unfinished { rule: top, link: grammar.first(top) }]
  while stack.pop() is some(unfinished) {
    invariant grammar.only_read_since(old grammar) and identical(search.target(), target)
    invariant if grammar.is_whole() {
      search.is_right(graph, meaning)
        and every entry in stack { entry.is_right(target, graph, meaning) }
    }

    if stack.size > grammar.tables.counter(:last_rule) { fail damaged("a rule contains itself") }

    if search.summarize(edit grammar, unfinished) is some((waiting, inner)) {
      proof if grammar.is_whole() { a_rule_is_entered(inner, target, graph, meaning) }
      stack.push(waiting)
      stack.push(Unfinished { rule: inner, link: grammar.first(inner) })
    }
  }

  search
}

// Finishes a summary, or else returns how far it got, and the rule that it has to wait for.
fn Search.summarize(edit self, edit grammar: Grammar, start: Unfinished) -> (Unfinished, Rule)? {
  spec graph = (old grammar).graph
  spec meaning = (old grammar).meaning
  spec target = (old self).target()
  spec was_right = (old self).is_right(graph, meaning) and start.is_right(target, graph, meaning)
  claim if succeeds {
    grammar.only_read_since(old grammar) and identical(@target(), target)
  }

  claim if succeeds and grammar.is_whole() and was_right { @is_right(graph, meaning) }
  claim if succeeds and grammar.is_whole() and was_right and result is some((waiting, inner)) {
    waiting.is_right(target, graph, meaning) and graph.rules.has(inner)
  }

  rule = start.rule
  length = grammar.length(:rule(rule))
  var link = start.link, progress = start.progress, node_count = start.node_count
  while link is :node(node) and progress.length < length {
    invariant grammar.only_read_since(old grammar) and identical(@target(), target)
    invariant if grammar.is_whole() and was_right {
      @is_right(graph, meaning)
        and Checkpoint { link, progress }.is_in(rule, target, graph, meaning)
    }

    proof if grammar.is_whole() and was_right {
      a_node_is_passed(node, progress.length, rule, graph, meaning)
    }

    symbol = grammar.symbol(node)
    if symbol is :rule(inner) and not @summaries.has(inner) {
      return (Unfinished { rule, link, progress, node_count }, inner)
    }

    progress = @past(edit grammar, progress, symbol, proof_only(meaning.body(rule)))
    link = grammar.next(node)

    node_count += 1
    if node_count % nodes_per_checkpoint == 0 {
      @checkpoints.get_or_insert(rule, []).push(Checkpoint { link, progress })
    }
  }

  if link is :node(_) or progress.length != length {
    fail damaged("rule {rule} has the wrong length")
  }

  @summaries[rule] = progress
  none
}

// Returns the progress after a symbol, given that before it.
pub fn Search.past(
  edit self,
  edit grammar: Grammar,
  before: Progress,
  symbol: Symbol,
  events: ProofOnly<[Event]>,
) -> Progress {
  spec graph = (old grammar).graph
  spec meaning = (old grammar).meaning
  spec part = meaning.of(symbol)
  spec was_right = (old self).is_right(graph, meaning)
    and graph.has_symbol(symbol)
    and before.is_of((old self).target(), events)
    and occurs_at(events, part, before.length)
  claim if succeeds { grammar.only_read_since(old grammar) and @is_still(old self) }
  claim if succeeds and grammar.is_whole() and was_right {
    @is_right(graph, meaning)
      and result.is_of(@target(), events)
      and result.length == before.length + part.size
  }

  match symbol {
    :event(event) => {
      effect = @pattern.step(before.matched, event)
      after = before.then(1, if event == @marker { 1 } else { 0 }, effect)
      proof if was_right {
        progress_adds_up(@target(), events, before, part, effect, after)
      }

      after
    }
    :rule(rule) => @into(edit grammar, before, rule, @summaries[rule], events)
  }
}

// The same for as much of a rule as `alone` is a summary of.
pub fn Search.into(
  edit self,
  edit grammar: Grammar,
  before: Progress,
  rule: Rule,
  alone: Progress,
  events: ProofOnly<[Event]>,
) -> Progress {
  spec graph = (old grammar).graph
  spec meaning = (old grammar).meaning
  spec body = meaning.body(rule)
  spec part = body[..min(alone.length, body.size)]
  spec was_right = (old self).is_right(graph, meaning)
    and alone.is_of((old self).target(), body)
    and before.is_of((old self).target(), events)
    and occurs_at(events, body, before.length)
  claim if succeeds { grammar.only_read_since(old grammar) and @is_still(old self) }
  claim if succeeds { result.length == before.length + alone.length }
  claim if succeeds and grammar.has_whole_rule(rule) and was_right {
    @is_right(graph, meaning) and result.is_of(@target(), events)
  }

  effect = @effect_of(edit grammar, before.matched, rule, alone)
  after = before.then(alone.length, alone.markers, effect)
  proof if grammar.has_whole_rule(rule) and was_right {
    progress_adds_up(@target(), events, before, part, effect, after)
  }

  after
}

fn Search.effect_of(
  edit self,
  edit grammar: Grammar,
  matched: Size,
  rule: Rule,
  alone: Progress,
) -> Effect {
  spec body = (old grammar).meaning.body(rule)
  spec was_right = (old self).is_right((old grammar).graph, (old grammar).meaning)
    and alone.is_of((old self).target(), body)
  claim if succeeds { grammar.only_read_since(old grammar) and @is_still(old self) }
  claim if succeeds and grammar.has_whole_rule(rule) and was_right and matched < @pattern.run.size {
    @is_in(grammar)
      and alone.length <= body.size
      and result.is_of(@pattern.run, matched, body[..alone.length])
  }

  if matched == 0 { return Effect { matched: alone.matched, found: alone.found } }

  key = (matched, rule, alone.length)
  if @effects.get(key) is some(known) { return known }

  effect = enter(edit grammar, @pattern, matched, rule, alone, proof_only(@target()))
  if @effects.size == max_effects { @effects.clear() }
  @effects[key] = effect
  effect
}

fn Progress.then(self, length: Size, markers: Size, effect: Effect) -> Progress {
  Progress {
    length: @length + length,
    matched: effect.matched,
    found: @found + effect.found,
    markers: @markers + markers,
  }
}

// Returns what that much of a rule does to a search that arrives with this much matched.
pub fn enter(
  edit grammar: Grammar,
  pattern: Pattern,
  matched: Size,
  rule: Rule,
  alone: Progress,
  target: ProofOnly<Target>,
) -> Effect {
  spec run = pattern.run
  spec body = (old grammar).meaning.body(rule)
  spec part = body[..min(alone.length, body.size)]
  spec was_right = target.run == run and alone.is_of(target, body) and matched < run.size
  claim if succeeds { grammar.only_read_since(old grammar) }
  claim if succeeds and grammar.has_whole_rule(rule) and was_right {
    result.is_of(run, matched, part)
  }

  // However long the rule is, fewer of its events are looked at than the run has.
  claim if matched < run.size { Walk.next_event.calls.size < run.size }

  proof if matched < run.size { a_beginning_matches_itself(run, matched) }
  var walk = Walk(edit grammar, rule, Stretch { from: 0, count: alone.length })
  var so_far = Effect { matched, found: 0 }, passed: Size = 0
  while so_far.matched > passed {
    invariant if matched < run.size { so_far.matched < run.size and passed < run.size }
    invariant if grammar.has_whole_rule(rule) and was_right {
      walk.is_in(grammar)
        and ends_in(part, passed, walk.ahead(grammar.meaning))
        and so_far.is_of(run, matched, part[..passed])
    }

    event = walk.next_event(edit grammar) else return so_far
    proof if grammar.has_whole_rule(rule) and was_right {
      effects_add_up(run, matched, part, passed)
    }

    step = pattern.step(so_far.matched, event)
    so_far = Effect { matched: step.matched, found: so_far.found + step.found }
    passed += 1
  }

  proof if grammar.has_whole_rule(rule) and was_right {
    a_search_catches_up(run, matched, part, passed)
  }

  Effect { matched: alone.matched, found: so_far.found + alone.found }
}
