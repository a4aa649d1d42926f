// What each part of a grammar expands to, and why each edit of the Sequitur method leaves that as
// it was.
import /src/grammar { Link, Node, Pair, Rule, Symbol, top, vacant }
import /src/names { Event }
import /src/tables { max_id }
import ./graph {
  Graph, a_last_use_is_alone, every_use_is_counted, only_one_link_leads_to,
  unlisting_makes_no_twins,
}

// These lists are indexed by id.
pub spec type Meaning { owners: [Rule] = [], rests: [[Event]] = [], bodies: [[Event]] = [] }

// The rule that a node is in.
pub spec fn Meaning.owner(self, node: Node) -> Rule {
  opaque

  @owners.get(Int(node)) else top
}

// The events from the start of a node to the end of its rule.
pub spec fn Meaning.rest(self, node: Node) -> [Event] {
  opaque

  @rests.get(Int(node)) else []
}

pub spec fn Meaning.body(self, rule: Rule) -> [Event] {
  opaque

  @bodies.get(Int(rule)) else []
}

pub spec fn Meaning.empty() -> Meaning {
  opaque

  claim result.body(top) == []

  Meaning {}
}

pub spec fn Meaning.of(self, symbol: Symbol) -> [Event] {
  match symbol {
    :event(event) => [event]
    :rule(rule) => @body(rule)
  }
}

pub spec fn Meaning.rule_at(self, link: Link) -> Rule {
  match link {
    :node(node) => @owner(node)
    :end(rule) => rule
  }
}

pub spec fn Meaning.from(self, link: Link) -> [Event] {
  if link is :node(node) { @rest(node) } else { [] }
}

// These are the equations that define expansion.
pub spec fn Meaning.fits(self, graph: Graph) -> Bool {
  opaque

  (every node: Node {
    if graph.symbols.get(node) is some(symbol) {
      next = graph.next(:node(node))
      @rest(node) == @of(symbol) + @from(next) and @owner(node) == @rule_at(next)
    }
  })
    and every rule: Rule {
      if graph.rules.has(rule) {
        first = graph.next(:end(rule))
        @body(rule) == @from(first)
          and @rule_at(first) == rule
          and graph.lengths.get(rule) == @body(rule).size
          and (rule == top or @body(rule).size > 0)
      }
    }
}

// What's left of the events after the first `skipped` is `rest`.
pub spec fn ends_in(events: [Event], skipped: Int, rest: [Event]) -> Bool {
  0 <= skipped <= events.size and events[skipped..] == rest
}

// `to` starts this many events after `from`, in the same rule.
pub spec fn Meaning.is_ahead(self, from: Node, span: Int, to: Node) -> Bool {
  opaque

  span > 0 and @owner(from) == @owner(to) and ends_in(@rest(from), span, @rest(to))
}

pub spec fn Meaning.keeps_the_gaps_of(
  self,
  earlier: Meaning,
  symbols: SpecMap<Node, Symbol>,
) -> Bool {
  every from: Node {
    every span: Int {
      every to: Node {
        if symbols.has(from) and symbols.has(to) and earlier.is_ahead(from, span, to) {
          @is_ahead(from, span, to)
        }
      }
    }
  }
}

spec fn all_ids() -> [Int] { range_list(0, max_id + 1) }

spec fn Meaning.with_node(self, node: Node, owner: Rule, rest: [Event]) -> Meaning {
  opaque

  claim every other: Node {
    result.owner(other) == if other == node { owner } else { @owner(other) }
  }

  claim every other: Node {
    result.rest(other) == if other == node { rest } else { @rest(other) }
  }

  claim every rule: Rule { result.body(rule) == @body(rule) }

  Meaning {
    ..self,
    owners: all_ids().map(id => if id == Int(node) { owner } else { @owners.get(id) else top }),
    rests: all_ids().map(id => if id == Int(node) { rest } else { @rests.get(id) else [] }),
  }
}

spec fn Meaning.with_body(self, rule: Rule, body: [Event]) -> Meaning {
  opaque

  claim every node: Node {
    result.owner(node) == @owner(node) and result.rest(node) == @rest(node)
  }

  claim every other: Rule {
    result.body(other) == if other == rule { body } else { @body(other) }
  }

  Meaning {
    ..self,
    bodies: all_ids().map(id => if id == Int(rule) { body } else { @bodies.get(id) else [] }),
  }
}

// Gives all of a rule's nodes to a rule in which these events follow them.
spec fn Meaning.moved(self, from: Rule, to: Rule, tail: [Event]) -> Meaning {
  opaque

  claim every node: Node {
    result.owner(node) == if @owner(node) == from { to } else { @owner(node) }
  }

  claim every node: Node {
    result.rest(node) == if @owner(node) == from { @rest(node) + tail } else { @rest(node) }
  }

  claim every rule: Rule { result.body(rule) == @body(rule) }

  Meaning {
    ..self,
    owners: all_ids()
      .map(id => if (@owners.get(id) else top) == from { to } else { @owners.get(id) else top }),
    rests: all_ids().map(id => if (@owners.get(id) else top) == from {
      (@rests.get(id) else []) + tail
    } else {
      @rests.get(id) else []
    }),
  }
}

pub spec fn Meaning.explains(self, graph: Graph) -> Bool {
  graph.is_linked() and graph.has_no_dangling_rule() and @fits(graph)
}

pub proof fn the_empty_graph_has_no_events() { claim Meaning.empty().explains(Graph.empty()) }

// What's known around a node or the end of a rule.
pub proof fn neighbors(graph: Graph, meaning: Meaning, link: Link) {
  require meaning.explains(graph), graph.has(link)

  spec next = graph.next(link)
  spec previous = graph.previous(link)
  claim graph.rules.has(top)
  claim graph.after.get(link) == next and graph.has(next) and graph.before.get(next) == link
  claim graph.before.get(link) == previous
    and graph.has(previous)
    and graph.after.get(previous) == link
  claim meaning.rule_at(next) == meaning.rule_at(link)
    and meaning.rule_at(previous) == meaning.rule_at(link)
  claim link == :end(top) or (next != link and previous != link)
  claim if link is :node(node) and graph.symbols.get(node) is some(symbol) {
    meaning.rest(node) == meaning.of(symbol) + meaning.from(next)
      and meaning.of(symbol).size > 0
      and graph.length(symbol) == meaning.of(symbol).size
      and (symbol is :event(_) or symbol is :rule(rule) and rule != top and graph.rules.has(rule))
  }

  claim if link is :end(rule) {
    meaning.body(rule) == meaning.from(next) and graph.lengths.get(rule) == meaning.body(rule).size
  }
}

pub spec fn Meaning.appended(self, node: Node, event: Event) -> Meaning {
  @moved(top, top, [event]).with_node(node, top, [event]).with_body(top, @body(top) + [event])
}

pub proof fn appending_adds_the_event(
  graph: Graph,
  meaning: Meaning,
  node: Node,
  event: Event,
  length: Size,
) {
  require meaning.explains(graph), not graph.symbols.has(node), :event(event) != vacant
  require length == meaning.body(top).size + 1

  spec appended = graph.appended(node, event, length)
  claim meaning.appended(node, event).keeps_the_gaps_of(meaning, graph.symbols)
  claim appended.is_linked()
  claim appended.has_no_dangling_rule()
  claim meaning.appended(node, event).fits(appended)

  neighbors(graph, meaning, :end(top))
  moving_keeps_the_gaps(meaning, top, top, [event], graph.symbols)
}

pub spec fn Meaning.with_rule(self, graph: Graph, rule: Rule, pair: Pair) -> Meaning {
  :node(first) = graph.next(:end(rule)) else return self
  :node(second) = graph.previous(:end(rule)) else return self
  both = @of(pair.0) + @of(pair.1)
  @with_node(first, rule, both).with_node(second, rule, @of(pair.1)).with_body(rule, both)
}

pub proof fn a_new_rule_means_its_pair(
  graph: Graph,
  meaning: Meaning,
  node: Node,
  pair: Pair,
  grown: Graph,
  rule: Rule,
) {
  require meaning.explains(graph), graph.pair(node) == pair, grown.adds_rule_to(graph, rule, pair)
  require pair.0 != vacant, pair.1 != vacant

  spec extended = meaning.with_rule(grown, rule, pair)
  claim extended.keeps_the_gaps_of(meaning, graph.symbols)
  claim grown.is_linked()
  claim grown.has_no_dangling_rule()
  claim extended.fits(grown)
  claim extended.body(top) == meaning.body(top)
    and extended.body(rule) == extended.of(pair.0) + extended.of(pair.1)

  neighbors(graph, meaning, :node(node))
  neighbors(graph, meaning, graph.next(:node(node)))
}

pub proof fn replacing_keeps_the_meaning(
  graph: Graph,
  meaning: Meaning,
  node: Node,
  second: Node,
  rule: Rule,
) {
  require meaning.explains(graph), graph.next(:node(node)) == :node(second)
  require graph.rules.has(rule), rule != top
  require graph.pair(node) is some(pair)
    and meaning.body(rule) == meaning.of(pair.0) + meaning.of(pair.1)

  spec replaced = graph.replaced(node, second, rule)
  claim replaced.is_linked()
  claim replaced.has_no_dangling_rule()
  claim meaning.fits(replaced)

  neighbors(graph, meaning, :node(node))
  neighbors(graph, meaning, :node(second))
}

pub spec fn Meaning.dissolved(self, graph: Graph, node: Node, rule: Rule) -> Meaning {
  @moved(rule, @owner(node), @from(graph.next(:node(node))))
}

pub proof fn dissolving_keeps_the_meaning(graph: Graph, meaning: Meaning, node: Node, rule: Rule) {
  require meaning.explains(graph), graph.symbols.get(node) == :rule(rule), graph.uses(rule) <= 1
  require meaning.owner(node) != rule

  spec dissolved = graph.dissolved(node, rule)
  claim meaning.dissolved(graph, node, rule).keeps_the_gaps_of(meaning, dissolved.symbols)
  claim dissolved.is_linked()
  claim dissolved.has_no_dangling_rule()
  claim meaning.dissolved(graph, node, rule).fits(dissolved)

  neighbors(graph, meaning, :node(node))
  neighbors(graph, meaning, :end(rule))
  a_last_use_is_alone(graph, node, rule)
  moving_keeps_the_gaps(
    meaning,
    rule,
    meaning.owner(node),
    meaning.from(graph.next(:node(node))),
    dissolved.symbols,
  )
}

pub proof fn gaps_add_up(
  meaning: Meaning,
  first: Node,
  span: Int,
  second: Node,
  more: Int,
  third: Node,
) {
  require meaning.is_ahead(first, span, second), meaning.is_ahead(second, more, third)
  claim meaning.is_ahead(first, span + more, third)
}

proof fn moving_keeps_the_gaps(
  meaning: Meaning,
  from: Rule,
  to: Rule,
  tail: [Event],
  symbols: SpecMap<Node, Symbol>,
) {
  claim meaning.moved(from, to, tail).keeps_the_gaps_of(meaning, symbols)
}

pub proof fn listing_changes_nothing_else(graph: Graph, meaning: Meaning, node: Node, pair: Pair) {
  require meaning.explains(graph), graph.lists_no_twins(), graph.pair(node) == pair
  require every other: Node {
    if graph.lists(other, pair) { graph.overlap(node, other) }
  }

  claim meaning.explains(graph.with_listed(node))
  claim graph.with_listed(node).lists_no_twins()
}

// The events, with one kind in place of another.
pub spec fn replaced(events: [Event], from: Event, to: Event) -> [Event] {
  opaque

  claim result.size == events.size
  claim every at, event in events {
    result[at] == if event == from { to } else { event }
  }

  events.map(event => if event == from { to } else { event })
}

pub spec fn Meaning.replaced(self, from: Event, to: Event) -> Meaning {
  opaque

  claim every node: Node {
    result.owner(node) == @owner(node) and result.rest(node) == replaced(@rest(node), from, to)
  }

  claim every rule: Rule { result.body(rule) == replaced(@body(rule), from, to) }

  Meaning {
    ..self,
    rests: all_ids().map(id => replaced(@rests.get(id) else [], from, to)),
    bodies: all_ids().map(id => replaced(@bodies.get(id) else [], from, to)),
  }
}

pub proof fn an_event_is_replaced_in_every_expansion(
  graph: Graph,
  meaning: Meaning,
  edited: Graph,
  from: Event,
  to: Event,
  limit: Int,
) {
  require meaning.explains(graph), edited.replaces_in(graph, from, to, limit)
  require every node: Node {
    if graph.symbols.has(node) { Int(node) < limit }
  }

  spec changed = meaning.replaced(from, to)
  claim changed.keeps_the_gaps_of(meaning, graph.symbols)
  claim edited.has_no_dangling_rule()
  claim changed.fits(edited)
}

pub proof fn an_alias_means_its_symbol(
  graph: Graph,
  meaning: Meaning,
  node: Node,
  alias: Rule,
  body: Node,
  symbol: Symbol,
) {
  require meaning.explains(graph), graph.symbols.get(node) == :rule(alias)
  require graph.is_alias(alias, body), graph.symbols.get(body) == symbol, symbol != vacant

  claim graph.rewritten(node, symbol).has_no_dangling_rule()
  claim meaning.fits(graph.rewritten(node, symbol))
}

pub proof fn an_unused_alias_can_go(graph: Graph, meaning: Meaning, alias: Rule, body: Node) {
  require meaning.explains(graph), graph.lists_no_twins(), graph.is_alias(alias, body)
  require graph.rules.has(alias), alias != top, graph.uses(alias) == 0
  require every node: Node {
    if graph.listed.has(node) { graph.pair(node) is not none }
  }

  spec freed = graph.without_node(body).without_rule(alias)
  claim graph.symbols.has(body) and graph.is_outside_index(body)
  claim freed.is_linked()
  claim freed.has_no_dangling_rule()
  claim meaning.fits(freed)
  claim freed.lists_no_twins()
  claim every node: Node {
    if freed.is_unlisted_pair(node) { graph.is_unlisted_pair(node) }
  }

  neighbors(graph, meaning, :end(alias))
  neighbors(graph, meaning, :node(body))
  every_use_is_counted(graph)
  only_one_link_leads_to(graph, body)
  unlisting_makes_no_twins(graph, freed)
}
