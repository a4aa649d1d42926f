// A grammar as the proofs see it, without its records, free lists and index. Each rule is a ring of
// links, which goes from the rule's end through its nodes and back.
import /src/grammar { Link, Node, Pair, Rule, Symbol, top, vacant }
import /src/names { Event }

pub spec data Graph {
  symbols: SpecMap<Node, Symbol>,  // only for the nodes that aren't free
  rules: SpecSet<Rule>,            // the same for rules
  after: SpecMap<Link, Link>,
  before: SpecMap<Link, Link>,
  lengths: SpecMap<Rule, Size>,
  listed: SpecSet<Node>,
}

pub spec fn Graph.empty() -> Graph {
  ring = SpecMap<Link, Link>().with_entry(:end(top), :end(top))
  Graph {
    symbols: SpecMap(),
    rules: SpecSet<Rule>().with_key(top),
    after: ring,
    before: ring,
    lengths: SpecMap<Rule, Size>().with_entry(top, 0),
    listed: SpecSet(),
  }
}

pub spec fn Graph.has(self, link: Link) -> Bool {
  match link {
    :node(node) => @symbols.has(node)
    :end(rule) => @rules.has(rule)
  }
}

pub spec fn Graph.has_symbol(self, symbol: Symbol) -> Bool {
  if symbol is :rule(rule) { @rules.has(rule) and rule != top } else { true }
}

pub spec fn Graph.next(self, link: Link) -> Link { @after.get(link) else link }

pub spec fn Graph.previous(self, link: Link) -> Link { @before.get(link) else link }

// No link leads to a free node or a free rule, and each is matched by one that leads back.
pub spec fn Graph.is_linked(self) -> Bool {
  opaque

  @rules.has(top)
    and (every link: Link {
      if @has(link) {
        @after.get(link) is some(next) and @has(next) and @before.get(next) == link
      }
    })
    and every link: Link {
      if @has(link) {
        @before.get(link) is some(previous) and @has(previous) and @after.get(previous) == link
      }
    }
}

// Every rule that's used exists, and nothing uses the top one.
pub spec fn Graph.has_no_dangling_rule(self) -> Bool {
  every node: Node {
    if @symbols.get(node) is some(:rule(rule)) { @rules.has(rule) and rule != top }
  }
}

pub spec fn pair_in(
  symbols: SpecMap<Node, Symbol>,
  after: SpecMap<Link, Link>,
  node: Node,
) -> Pair? {
  :node(second) = try after.get(:node(node)) else return none
  (try symbols.get(node), try symbols.get(second))
}

pub spec fn Graph.pair(self, node: Node) -> Pair? { pair_in(@symbols, @after, node) }

pub spec fn Graph.is_listed(self, link: Link) -> Bool { link is :node(node) and @listed.has(node) }

pub spec fn Graph.lists(self, node: Node, pair: Pair) -> Bool {
  @listed.has(node) and @pair(node) == pair
}

// The node has a link onward, which isn't to a free node.
pub spec fn Graph.has_links(self, node: Node) -> Bool {
  @symbols.has(node) and @after.get(:node(node)) is some(next) and (next is :end(_) or @has(next))
}

pub spec fn Graph.length(self, symbol: Symbol) -> Size? {
  match symbol {
    :event(_) => 1
    :rule(rule) => @lengths.get(rule)
  }
}

// Neither half of a listed pair is at this node, so its symbol may change.
pub spec fn Graph.is_outside_index(self, node: Node) -> Bool {
  every other: Node {
    if @listed.has(other) { other != node and @after.get(:node(other)) != :node(node) }
  }
}

// The number of nodes whose symbol is this rule.
pub spec fn uses_in(symbols: SpecMap<Node, Symbol>, rule: Rule) -> Int {
  opaque

  claim result >= 0

  symbols.entry_list().count(entry => entry.value == :rule(rule))
}

pub spec fn Graph.uses(self, rule: Rule) -> Int { uses_in(@symbols, rule) }

pub spec fn Graph.is_underused(self, rule: Rule) -> Bool {
  @rules.has(rule) and rule != top and @uses(rule) < 2
}

pub spec fn Graph.has_no_underused_rule(self) -> Bool {
  every rule: Rule { not @is_underused(rule) }
}

// So a rule without uses is free.
pub spec fn Graph.has_no_unused_rule(self) -> Bool {
  every rule: Rule {
    if @rules.has(rule) and rule != top { @uses(rule) >= 1 }
  }
}

// Every rule is used, and one that's used only once was underused already.
pub spec fn Graph.is_as_well_used_as(self, earlier: Graph) -> Bool {
  @has_no_unused_rule() and every rule: Rule {
    if @is_underused(rule) { earlier.is_underused(rule) }
  }
}

pub spec fn uses_in_pair(pair: Pair, rule: Rule) -> Int {
  one_if(pair.0 == :rule(rule)) + one_if(pair.1 == :rule(rule))
}

pub spec fn Graph.symbol_at(self, link: Link) -> Symbol? {
  if link is :node(node) { @symbols.get(node) } else { none }
}

// The pairs that start at these nodes share a node.
pub spec fn Graph.overlap(self, a: Node, b: Node) -> Bool {
  a == b or @next(:node(a)) == :node(b) or @next(:node(b)) == :node(a)
}

// No pair occurs twice without overlapping.
pub spec fn Graph.has_no_repeated_pair(self) -> Bool {
  opaque

  every a: Node {
    every b: Node {
      if @pair(a) is not none and @pair(a) == @pair(b) { @overlap(a, b) }
    }
  }
}

// The same, of just the listed pairs.
pub spec fn Graph.lists_no_twins(self) -> Bool {
  opaque

  every a: Node {
    every b: Node {
      if @listed.has(a) and @listed.has(b) and @pair(a) == @pair(b) { @overlap(a, b) }
    }
  }
}

pub spec fn Graph.is_unlisted_pair(self, node: Node) -> Bool {
  @pair(node) is not none and not @listed.has(node)
}

pub spec fn Graph.lists_every_pair(self) -> Bool {
  every node: Node { not @is_unlisted_pair(node) }
}

// The body of a rule other than the top one, if that's just two symbols.
pub spec fn Graph.only_pair_of(self, rule: Rule) -> Pair? {
  :node(first) = @next(:end(rule)) else return none
  if rule != top and @rules.has(rule) and @next(@next(:node(first))) == :end(rule) {
    @pair(first)
  } else {
    none
  }
}

// The rule's whole body is this node.
pub spec fn Graph.is_alias(self, rule: Rule, body: Node) -> Bool {
  @next(:end(rule)) == :node(body) and @previous(:end(rule)) == :node(body)
}

// This rule is an alias, as aliases.stet defines that.
pub spec fn Graph.has_alias(self, rule: Rule) -> Bool {
  @rules.has(rule) and rule != top and @next(:end(rule)) is :node(body) and @is_alias(rule, body)
}

pub spec fn Graph.has_no_alias(self) -> Bool {
  every rule: Rule { not @has_alias(rule) }
}

// A store may have an alias already. See "Older files" in README.md.
pub spec fn Graph.has_no_more_aliases_than(self, earlier: Graph) -> Bool {
  every rule: Rule {
    if @has_alias(rule) { earlier.has_alias(rule) }
  }
}

// The pair at this node is the rule's body, but is somewhere else.
pub spec fn Graph.can_replace(self, node: Node, rule: Rule) -> Bool {
  @pair(node) is not none
    and @only_pair_of(rule) == @pair(node)
    and @next(:end(rule)) != :node(node)
}

spec fn one_if(condition: Bool) -> Int {
  if condition { 1 } else { 0 }
}

pub spec fn with_symbol(
  symbols: SpecMap<Node, Symbol>,
  node: Node,
  symbol: Symbol,
) -> SpecMap<Node, Symbol> {
  opaque

  claim every other: Node {
    result.get(other)
      == if other != node {
        symbols.get(other)
      } else if symbol == vacant {
        none
      } else {
        some(symbol)
      }
  }

  claim every rule: Rule {
    uses_in(result, rule)
      == uses_in(symbols, rule)
        + one_if(symbol == :rule(rule))
        - one_if(symbols.get(node) == :rule(rule))
  }

  if symbol == vacant { symbols.without(node) } else { symbols.with_entry(node, symbol) }
}

pub spec fn Graph.with_symbol(self, node: Node, symbol: Symbol) -> Graph {
  Graph { ..self, symbols: with_symbol(@symbols, node, symbol) }
}

pub spec fn Graph.joined(self, left: Link, right: Link) -> Graph {
  Graph { ..self, after: @after.with_entry(left, right), before: @before.with_entry(right, left) }
}

pub spec fn Graph.with_length(self, rule: Rule, length: Size) -> Graph {
  Graph { ..self, lengths: @lengths.with_entry(rule, length) }
}

pub spec fn Graph.with_rule(self, rule: Rule) -> Graph {
  Graph { ..self, rules: @rules.with_key(rule) }
}

pub spec fn Graph.with_listed(self, node: Node) -> Graph {
  Graph { ..self, listed: @listed.with_key(node) }
}

pub spec fn Graph.without_listed(self, node: Node) -> Graph {
  Graph { ..self, listed: @listed.without(node) }
}

// This is `earlier` and a new rule, whose body is two new nodes with the pair's symbols.
pub spec fn Graph.adds_rule_to(self, earlier: Graph, rule: Rule, pair: Pair) -> Bool {
  some(:node(first)) = @after.get(:end(rule)) else return false
  some(:node(second)) = @before.get(:end(rule)) else return false
  some(length) = @lengths.get(rule) else return false
  not earlier.rules.has(rule)
    and not earlier.symbols.has(first)
    and not earlier.symbols.has(second)
    and first != second
    and (if earlier.length(pair.0) is some(a) and earlier.length(pair.1) is some(b) {
      length == a + b
    } else {
      true
    })
    and identical(
      self,
      earlier.with_rule(rule)
        .with_symbol(first, pair.0)
        .with_symbol(second, pair.1)
        .joined(:end(rule), :node(first))
        .joined(:node(first), :node(second))
        .joined(:node(second), :end(rule))
        .with_length(rule, length),
    )
}

pub spec fn Graph.without_node(self, node: Node) -> Graph {
  Graph { ..@with_symbol(node, vacant), after: @after.without(:node(node)) }
}

pub spec fn Graph.without_rule(self, rule: Rule) -> Graph {
  Graph { ..self, rules: @rules.without(rule), after: @after.without(:end(rule)) }
}

pub spec fn Graph.without_listed_link(self, link: Link) -> Graph {
  if link is :node(node) { @without_listed(node) } else { self }
}

// The top rule has a new last node.
pub spec fn Graph.appended(self, node: Node, event: Event, length: Size) -> Graph {
  @with_symbol(node, :event(event))
    .joined(@previous(:end(top)), :node(node))
    .joined(:node(node), :end(top))
    .with_length(top, length)
}

// A pair of nodes has become one use of a rule.
pub spec fn Graph.replaced(self, node: Node, second: Node, rule: Rule) -> Graph {
  @without_listed_link(@previous(:node(node)))
    .without_listed(node)
    .without_listed(second)
    .with_symbol(node, :rule(rule))
    .joined(:node(node), @next(:node(second)))
    .without_node(second)
}

// A rule's body has taken the place of a node that used it.
pub spec fn Graph.dissolved(self, node: Node, rule: Rule) -> Graph {
  before = @previous(:node(node))
  @without_listed_link(before)
    .without_listed(node)
    .joined(before, @next(:end(rule)))
    .joined(@previous(:end(rule)), @next(:node(node)))
    .without_node(node)
    .without_rule(rule)
}

// A node has another symbol, and neither of the pairs that it's in is listed.
pub spec fn Graph.rewritten(self, node: Node, symbol: Symbol) -> Graph {
  @without_listed_link(@previous(:node(node))).without_listed(node).with_symbol(node, symbol)
}

// The two differ at most in which symbols their nodes have, and which pairs are listed.
pub spec fn Graph.has_the_shape_of(self, other: Graph) -> Bool {
  identical(@rules, other.rules)
    and identical(@after, other.after)
    and identical(@before, other.before)
    and identical(@lengths, other.lengths)
}

// This is `earlier` with one event in place of another, at each node whose id is below the limit.
pub spec fn Graph.replaces_in(self, earlier: Graph, from: Event, to: Event, limit: Int) -> Bool {
  @has_the_shape_of(earlier)
    and (every rule: Rule { @uses(rule) == earlier.uses(rule) })
    and every node: Node {
      was = earlier.symbols.get(node)
      @symbols.get(node)
        == if Int(node) < limit and was == :event(from) { some(:event(to)) } else { was }
    }
}

pub proof fn rewriting_makes_two_pairs(graph: Graph, node: Node, symbol: Symbol) {
  require graph.is_linked(), graph.lists_no_twins(), graph.symbols.has(node), symbol != vacant
  require every other: Node {
    if graph.listed.has(other) { graph.pair(other) is not none }
  }

  spec rewritten = graph.rewritten(node, symbol)
  spec before = graph.previous(:node(node))
  claim graph.before.get(:node(node)) == before and graph.has(before)
  claim rewritten.is_outside_index(node)
  claim rewritten.is_linked()
  claim rewritten.lists_no_twins()
  claim every other: Node {
    if rewritten.is_unlisted_pair(other) {
      graph.is_unlisted_pair(other) or other == node or before == :node(other)
    }
  }

  unlisting_makes_no_twins(graph, rewritten)
}

pub proof fn every_use_is_counted(graph: Graph) {
  claim every node: Node {
    if graph.symbols.get(node) is some(:rule(rule)) { graph.uses(rule) >= 1 }
  }
}

pub proof fn only_one_link_leads_to(graph: Graph, node: Node) {
  require graph.is_linked()
  claim every other: Node {
    if graph.symbols.has(other) and graph.next(:node(other)) == :node(node) {
      graph.previous(:node(node)) == :node(other)
    }
  }
}

pub proof fn a_last_use_is_alone(graph: Graph, node: Node, rule: Rule) {
  require graph.symbols.get(node) == :rule(rule), graph.uses(rule) <= 1
  claim every other: Node {
    if graph.symbols.get(other) == :rule(rule) { other == node }
  }
}

pub proof fn no_use_is_made_up(graph: Graph, rule: Rule) {
  require every node: Node { graph.symbols.get(node) != :rule(rule) }
  claim graph.uses(rule) == 0
}

pub proof fn unlisting_makes_no_twins(graph: Graph, edited: Graph) {
  require graph.lists_no_twins()
  require every node: Node {
    if edited.listed.has(node) {
      graph.listed.has(node)
        and edited.pair(node) == graph.pair(node)
        and edited.next(:node(node)) == graph.next(:node(node))
    }
  }

  claim edited.lists_no_twins()
}

pub proof fn dissolving_makes_two_pairs(graph: Graph, node: Node, rule: Rule) {
  require graph.is_linked(), graph.lists_no_twins(), graph.symbols.has(node), graph.rules.has(rule)
  require every other: Node {
    if graph.listed.has(other) { graph.pair(other) is not none }
  }

  spec dissolved = graph.dissolved(node, rule)
  claim dissolved.lists_no_twins()
  claim every other: Node {
    if dissolved.is_unlisted_pair(other) {
      graph.is_unlisted_pair(other)
        or graph.previous(:node(node)) == :node(other)
        or graph.previous(:end(rule)) == :node(other)
    }
  }

  only_one_link_leads_to(graph, node)
  unlisting_makes_no_twins(graph, dissolved)
}
