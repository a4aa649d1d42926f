// What it means for the records to hold a Graph, and why each kind of write keeps them so.
part of grammar

// The free records, with the next to be used last.
pub spec data Spares { nodes: [u32] = [], rules: [u32] = [] }

spec fn stores_symbols(symbols: SpecMap<Node, Symbol>, codes: Column, uses: Column) -> Bool {
  opaque

  (every node: Node {
    symbols.get(node) != vacant and codes.at(Int(node)) == (symbols.get(node) else vacant).code()
  }) and every rule: Rule { uses.at(Int(rule)) == uses_in(symbols, rule) }
}

spec fn stored_link(link: Link, of_nodes: Column, of_rules: Column) -> Int {
  match link {
    :node(node) => of_nodes.at(Int(node))
    :end(rule) => of_rules.at(Int(rule))
  }
}

spec fn stores_links(links: SpecMap<Link, Link>, of_nodes: Column, of_rules: Column) -> Bool {
  opaque

  every from: Link {
    if links.get(from) is some(to) { stored_link(from, of_nodes, of_rules) == to.code() }
  }
}

spec fn stores_lengths(lengths: SpecMap<Rule, Size>, stored: Column) -> Bool {
  opaque

  every rule: Rule {
    if lengths.get(rule) is some(length) { stored.at(Int(rule)) == length }
  }
}

spec fn is_free_list(ids: [u32], head: Int, links: Column, last_id: Int) -> Bool {
  opaque

  head == (ids.last() else 0)
    and (every at, id in ids {
      1 <= id <= last_id and links.at(id) == if at == 0 { 0 } else { ids[at - 1] }
    })
    and every later in 0..ids.size {
      every earlier in 0..later { ids[earlier] != ids[later] }
    }
}

spec fn is_taken(id: u32, spares: [u32], last_id: Int) -> Bool {
  id <= last_id and not spares.has(id)
}

spec fn nodes_are_taken(symbols: SpecMap<Node, Symbol>, spares: [u32], last_id: Int) -> Bool {
  opaque

  every node: Node {
    if symbols.has(node) { u32(node) >= 1 and is_taken(u32(node), spares, last_id) }
  }
}

spec fn rules_are_taken(rules: SpecSet<Rule>, spares: [u32], last_id: Int) -> Bool {
  opaque

  rules.has(top) and every rule: Rule {
    if rules.has(rule) { is_taken(u32(rule), spares, last_id) }
  }
}

spec fn hash_of(pair: Pair) -> Int {
  opaque

  hash(pair)
}

// The index has just the listed nodes, each under the hash of the pair that it starts.
spec fn files_pairs(
  filing: Filing,
  listed: SpecSet<Node>,
  symbols: SpecMap<Node, Symbol>,
  after: SpecMap<Link, Link>,
) -> Bool {
  opaque

  every node: Node {
    filing.has(Int(node)) == listed.has(node)
      and if listed.has(node) {
        pair_in(symbols, after, node) is some(pair) and filing.hashes.at(Int(node)) == hash_of(pair)
      } else {
        true
      }
  }
}

spec fn marks_unlisted(listed: SpecSet<Node>, chains: Column, last_id: Int) -> Bool {
  opaque

  every node: Node {
    if 1 <= Int(node) <= last_id and not listed.has(node) { chains.at(Int(node)) == not_listed }
  }
}

// All that the records have to say, apart from the index.
spec fn stores_rules(cells: Cells, graph: Graph, spares: Spares) -> Bool {
  (last_node, last_rule) = (cells.counter(:last_node), cells.counter(:last_rule))
  stores_symbols(graph.symbols, cells.of(node_symbol), cells.of(rule_uses))
    and stores_links(graph.after, cells.of(node_next), cells.of(rule_first))
    and stores_links(graph.before, cells.of(node_previous), cells.of(rule_last))
    and stores_lengths(graph.lengths, cells.of(rule_length))
    and is_free_list(spares.nodes, cells.counter(:free_node), cells.of(node_next), last_node)
    and is_free_list(spares.rules, cells.counter(:free_rule), cells.of(rule_first), last_rule)
    and nodes_are_taken(graph.symbols, spares.nodes, last_node)
    and rules_are_taken(graph.rules, spares.rules, last_rule)
}

spec fn stores_index(cells: Cells, graph: Graph, filing: Filing) -> Bool {
  pair_index.holds(cells, filing)
    and filing.first_in_limbo == no_record
    and files_pairs(filing, graph.listed, graph.symbols, graph.after)
    and marks_unlisted(graph.listed, cells.of(node_chain), cells.counter(:last_node))
}

pub spec fn stores(cells: Cells, graph: Graph, filing: Filing, spares: Spares) -> Bool {
  stores_rules(cells, graph, spares) and stores_index(cells, graph, filing)
}

pub spec fn Grammar.is_faithful(self) -> Bool { @tables.shadow.is_faithful }

// The records hold the graph, unless a read has disagreed with the shadow.
pub spec fn Grammar.is_sound(self) -> Bool {
  not @is_faithful() or stores(@tables.shadow.cells, @graph, @filing, @spares)
}

pub spec fn Grammar.is_trusted(self) -> Bool { @is_faithful() and @is_sound() }

pub spec fn Grammar.only_read_since(self, earlier: Grammar) -> Bool {
  @tables.shadow.only_read_since(earlier.tables.shadow) and @stands_for_the_same_as(earlier)
}

pub spec fn Grammar.stands_for_the_same_as(self, other: Grammar) -> Bool {
  identical(@graph, other.graph)
    and identical(@filing, other.filing)
    and identical(@spares, other.spares)
    and @means_the_same_as(other)
}

pub spec fn Grammar.means_the_same_as(self, other: Grammar) -> Bool {
  identical(@catalog, other.catalog) and identical(@meaning, other.meaning)
}

pub spec fn Grammar.contents(self) -> Contents {
  Contents {
    shadow: @tables.shadow,
    graph: @graph,
    filing: @filing,
    spares: @spares,
    catalog: @catalog,
    meaning: @meaning,
  }
}

pub spec fn Grammar.is_whole(self) -> Bool { @is_faithful() and @contents().is_whole() }

pub spec fn Grammar.has_whole_rule(self, rule: Rule) -> Bool {
  @is_whole() and @graph.rules.has(rule)
}

// The records now hold this graph, and the names are as they were.
pub spec fn Grammar.holds(self, graph: Graph, earlier: Grammar) -> Bool {
  identical(@graph, graph)
    and @means_the_same_as(earlier)
    and @is_sound()
    and names.are_untouched(@tables.shadow, earlier.tables.shadow)
}

// So are the shortcuts.
pub spec fn Grammar.became(self, graph: Graph, earlier: Grammar) -> Bool {
  @holds(graph, earlier)
    and shortcuts.are_untouched(@tables.shadow.cells, earlier.tables.shadow.cells)
}

// A node that's been taken off the free list, whether or not it has its symbol yet.
spec fn Grammar.has_taken(self, node: Node) -> Bool {
  @graph.symbols.has(node) or @has_spared(node)
}

spec fn Grammar.has_spared(self, node: Node) -> Bool {
  u32(node) >= 1 and is_taken(u32(node), @spares.nodes, @tables.shadow.cells.counter(:last_node))
}

// This much is true even while a bucket of the index is being split.
pub spec fn Grammar.has_bodies(self) -> Bool {
  cells = @tables.shadow.cells
  stores_symbols(@graph.symbols, cells.of(node_symbol), cells.of(rule_uses))
    and stores_links(@graph.after, cells.of(node_next), cells.of(rule_first))
}

spec fn popped(ids: [u32]) -> [u32] { ids[..max(ids.size - 1, 0)] }

pub proof fn listed_nodes_start_pairs(grammar: Grammar) {
  require grammar.is_trusted()
  claim every node: Node {
    if grammar.graph.listed.has(node) { grammar.graph.pair(node) is not none }
  }

  claim every node: Node { grammar.graph.symbols.get(node) != vacant }
}

pub proof fn no_node_is_past_the_last(grammar: Grammar) {
  require grammar.is_trusted()
  claim every node: Node {
    if grammar.graph.symbols.has(node) {
      1 <= Int(node) <= grammar.tables.shadow.cells.counter(:last_node)
    }
  }
}

pub proof fn zeros_store_the_empty_graph() {
  claim stores(Cells.zeros(), Graph.empty(), Filing {}, Spares {})

  zeros_are_chained()
}
