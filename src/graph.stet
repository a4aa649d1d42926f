// A grammar as the proofs see it, without its records, free lists and index. Each rule is a ring of
// links, which goes from the rule's end through its nodes and back.
import ./grammar { Link, Node, Pair, Rule, Symbol, top, vacant }

pub spec data Graph {
  symbols: SpecMap<Node, Symbol>,  // only for the nodes that aren't free
  rules: SpecSet<Rule>,            // the same for rules
  after: SpecMap<Link, Link>,
  before: SpecMap<Link, Link>,
  lengths: SpecMap<Rule, Size>,
  listed: SpecSet<Node>,
}

pub spec fn Graph.empty() -> Graph {
  ring = SpecMap<Link, Link>().with_entry(:end(top), :end(top))
  Graph {
    symbols: SpecMap(),
    rules: SpecSet<Rule>().with_key(top),
    after: ring,
    before: ring,
    lengths: SpecMap<Rule, Size>().with_entry(top, 0),
    listed: SpecSet(),
  }
}

pub spec fn Graph.has(self, link: Link) -> Bool {
  match link {
    :node(node) => @symbols.has(node)
    :end(rule) => @rules.has(rule)
  }
}

pub spec fn pair_in(
  symbols: SpecMap<Node, Symbol>,
  after: SpecMap<Link, Link>,
  node: Node,
) -> Pair? {
  :node(second) = try after.get(:node(node)) else return none
  (try symbols.get(node), try symbols.get(second))
}

pub spec fn Graph.pair(self, node: Node) -> Pair? { pair_in(@symbols, @after, node) }

pub spec fn Graph.is_listed(self, link: Link) -> Bool { link is :node(node) and @listed.has(node) }

pub spec fn Graph.lists(self, node: Node, pair: Pair) -> Bool {
  @listed.has(node) and @pair(node) == pair
}

// The node has a link onward, which isn't to a free node.
pub spec fn Graph.has_links(self, node: Node) -> Bool {
  @symbols.has(node) and @after.get(:node(node)) is some(next) and (next is :end(_) or @has(next))
}

pub spec fn Graph.length(self, symbol: Symbol) -> Size? {
  match symbol {
    :event(_) => 1
    :rule(rule) => @lengths.get(rule)
  }
}

// Neither half of a listed pair is at this node, so its symbol may change.
pub spec fn Graph.is_outside_index(self, node: Node) -> Bool {
  every other: Node {
    if @listed.has(other) { other != node and @after.get(:node(other)) != :node(node) }
  }
}

// The number of nodes whose symbol is this rule.
pub spec fn uses_in(symbols: SpecMap<Node, Symbol>, rule: Rule) -> Int {
  opaque

  claim result >= 0

  symbols.entry_list().count(entry => entry.value == :rule(rule))
}

pub spec fn Graph.uses(self, rule: Rule) -> Int { uses_in(@symbols, rule) }

spec fn one_if(condition: Bool) -> Int {
  if condition { 1 } else { 0 }
}

pub spec fn with_symbol(
  symbols: SpecMap<Node, Symbol>,
  node: Node,
  symbol: Symbol,
) -> SpecMap<Node, Symbol> {
  opaque

  claim every other: Node {
    result.get(other)
      == if other != node {
        symbols.get(other)
      } else if symbol == vacant {
        none
      } else {
        some(symbol)
      }
  }

  claim every rule: Rule {
    uses_in(result, rule)
      == uses_in(symbols, rule)
        + one_if(symbol == :rule(rule))
        - one_if(symbols.get(node) == :rule(rule))
  }

  if symbol == vacant { symbols.without(node) } else { symbols.with_entry(node, symbol) }
}

pub spec fn Graph.with_symbol(self, node: Node, symbol: Symbol) -> Graph {
  Graph { ..self, symbols: with_symbol(@symbols, node, symbol) }
}

pub spec fn Graph.joined(self, left: Link, right: Link) -> Graph {
  Graph { ..self, after: @after.with_entry(left, right), before: @before.with_entry(right, left) }
}

pub spec fn Graph.with_length(self, rule: Rule, length: Size) -> Graph {
  Graph { ..self, lengths: @lengths.with_entry(rule, length) }
}

pub spec fn Graph.with_rule(self, rule: Rule) -> Graph {
  Graph { ..self, rules: @rules.with_key(rule) }
}

pub spec fn Graph.with_listed(self, node: Node) -> Graph {
  Graph { ..self, listed: @listed.with_key(node) }
}

pub spec fn Graph.without_listed(self, node: Node) -> Graph {
  Graph { ..self, listed: @listed.without(node) }
}

// This is `earlier` and a new rule, whose body is two new nodes with the pair's symbols.
pub spec fn Graph.adds_rule_to(self, earlier: Graph, rule: Rule, pair: Pair) -> Bool {
  some(:node(first)) = @after.get(:end(rule)) else return false
  some(:node(second)) = @before.get(:end(rule)) else return false
  some(length) = @lengths.get(rule) else return false
  not earlier.rules.has(rule)
    and not earlier.symbols.has(first)
    and not earlier.symbols.has(second)
    and first != second
    and (if earlier.length(pair.0) is some(a) and earlier.length(pair.1) is some(b) {
      length == a + b
    } else {
      true
    })
    and identical(
      self,
      earlier.with_rule(rule)
        .with_symbol(first, pair.0)
        .with_symbol(second, pair.1)
        .joined(:end(rule), :node(first))
        .joined(:node(first), :node(second))
        .joined(:node(second), :end(rule))
        .with_length(rule, length),
    )
}

pub spec fn Graph.without_node(self, node: Node) -> Graph {
  Graph { ..@with_symbol(node, vacant), after: @after.without(:node(node)) }
}

pub spec fn Graph.without_rule(self, rule: Rule) -> Graph {
  Graph { ..self, rules: @rules.without(rule), after: @after.without(:end(rule)) }
}

pub proof fn a_use_is_counted(graph: Graph, node: Node, rule: Rule) {
  require graph.symbols.get(node) == :rule(rule)
  claim graph.uses(rule) >= 1

  prove graph.with_symbol(node, vacant).uses(rule) >= 0
}

pub proof fn a_last_use_is_alone(graph: Graph, node: Node, rule: Rule) {
  require graph.symbols.get(node) == :rule(rule), graph.uses(rule) <= 1
  claim every other: Node {
    if graph.symbols.get(other) == :rule(rule) { other == node }
  } by {
    a_use_is_counted(graph.with_symbol(node, vacant), other, rule)
  }
}

pub proof fn no_use_is_made_up(graph: Graph, rule: Rule) {
  require every node: Node { graph.symbols.get(node) != :rule(rule) }
  claim graph.uses(rule) == 0
}
