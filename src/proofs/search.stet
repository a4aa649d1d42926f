// What it means for a search's summaries to be right.
part of search

// What a search is looking for.
pub spec data Target { run: [Event], marker: Event? }

pub spec fn Search.target(self) -> Target { Target { run: @pattern.run, marker: @marker } }

pub spec fn Target.markers_in(self, events: [Event]) -> Int {
  if @marker is some(marker) { events.count_of(marker) } else { 0 }
}

// This is what comparing would give, for as many of the events as have been passed.
pub spec fn Progress.is_of(self, target: Target, events: [Event]) -> Bool {
  opaque

  target.run.size > 0
    and @length <= events.size
    and @matched == matched_by(events[..@length], target.run)
    and @found == times_in(events[..@length], target.run)
    and @markers == target.markers_in(events[..@length])
}

// The link is this many events into the rule.
pub spec fn is_at(link: Link, offset: Int, rule: Rule, graph: Graph, meaning: Meaning) -> Bool {
  opaque

  graph.rules.has(rule)
    and graph.has(link)
    and ends_in(meaning.body(rule), offset, meaning.from(link))
}

pub spec fn Checkpoint.is_in(
  self,
  rule: Rule,
  target: Target,
  graph: Graph,
  meaning: Meaning,
) -> Bool {
  is_at(@link, @progress.length, rule, graph, meaning)
    and @progress.is_of(target, meaning.body(rule))
}

spec fn Unfinished.is_right(self, target: Target, graph: Graph, meaning: Meaning) -> Bool {
  Checkpoint { link: @link, progress: @progress }.is_in(@rule, target, graph, meaning)
}

pub spec fn Search.is_right(self, graph: Graph, meaning: Meaning) -> Bool {
  opaque

  (every rule, summary in @summaries {
    summary.is_of(@target(), meaning.body(rule)) and summary.length == meaning.body(rule).size
  })
    and (every rule, checkpoints in @checkpoints {
      every checkpoint in checkpoints { checkpoint.is_in(rule, @target(), graph, meaning) }
    })
    and every key, effect in @effects { is_effect(effect, key, @pattern.run, meaning) }
}

spec fn is_effect(effect: Effect, key: (Size, Rule, Size), run: [Event], meaning: Meaning) -> Bool {
  opaque

  (matched, rule, length) = key
  length <= meaning.body(rule).size and effect.is_of(run, matched, meaning.body(rule)[..length])
}

pub spec fn Search.is_in(self, grammar: Grammar) -> Bool {
  grammar.is_whole() and @is_right(grammar.graph, grammar.meaning)
}

// Since `earlier`, it may only have remembered other effects.
pub spec fn Search.is_still(self, earlier: Search) -> Bool {
  identical(self, Search { ..earlier, effects: @effects })
}

pub proof fn a_rule_is_entered(rule: Rule, target: Target, graph: Graph, meaning: Meaning) {
  require meaning.explains(graph), graph.rules.has(rule), target.run.size > 0
  claim graph.after.get(:end(rule)) is some(first) and is_at(first, 0, rule, graph, meaning)
  claim Progress {}.is_of(target, meaning.body(rule))
}

pub proof fn a_node_is_passed(node: Node, offset: Int, rule: Rule, graph: Graph, meaning: Meaning) {
  require meaning.explains(graph), is_at(:node(node), offset, rule, graph, meaning)
  claim graph.symbols.get(node) is some(symbol)
    and graph.has_symbol(symbol)
    and occurs_at(meaning.body(rule), meaning.of(symbol), offset)
    and graph.after.get(:node(node)) is some(next)
    and is_at(next, offset + meaning.of(symbol).size, rule, graph, meaning)
}

proof fn progress_adds_up(
  target: Target,
  events: [Event],
  before: Progress,
  part: [Event],
  effect: Effect,
  after: Progress,
) {
  require before.is_of(target, events), occurs_at(events, part, before.length)
  require effect.is_of(target.run, before.matched, part)
  require after.length == before.length + part.size, after.matched == effect.matched
  require after.found == before.found + effect.found
  require after.markers == before.markers + target.markers_in(part)
  claim after.is_of(target, events)

  only_the_match_matters(events[..before.length], part, target.run)
}
