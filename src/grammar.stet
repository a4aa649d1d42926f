// The records of a grammar. A rule's body is a doubly linked list of nodes, and both of its ends
// link back to the rule. Rule 0 is the top one, which stands for the whole stream. Tables of zeros
// are an empty grammar.
part proofs/grammar

import splitmix
import ./failure { damaged }
import ./hash_index { Index, a_waiting_record_is_filed, filed_records_are_in_range, no_record }
import ./layout { Counter, Field, rule_length }
import ./names { Catalog, Event }
import ./page_file { Committed }
import ./proofs/contents { Contents }
import ./proofs/filing { Filing, zeros_are_chained }
import ./proofs/graph { Graph, pair_in, uses_in }
import ./proofs/meaning { Meaning }
import ./proofs/shadow { Cells, Column }
import ./shortcuts
import ./tables { Tables, max_id }

pub type Node = distinct u32 where it <= max_id
pub type Rule = distinct u32 where it <= max_id
pub type Symbol = event(Event) | rule(Rule)
pub type Pair = (Symbol, Symbol)
pub type Link = node(Node) | end(Rule)

pub const top = Rule(0)
pub const vacant = Symbol.event(Event(0))

// A free node has a symbol of zero, which would be event 0, and `node_next` is the next free one.
const node_symbol = Field { table: :nodes, offset: 0 }
const node_previous = Field { table: :nodes, offset: 4 }
const node_next = Field { table: :nodes, offset: 8 }

// A free rule has no uses, and `rule_first` is the next free one. `rule_length` follows these.
const rule_first = Field { table: :rules, offset: 0 }
const rule_last = Field { table: :rules, offset: 4 }
const rule_uses = Field { table: :rules, offset: 8 }

// A node and the one after it are a pair, which is listed in the index under their two symbols.
const node_chain = Field { table: :nodes, offset: 12 }
const not_listed = u32.max_value()  // in `node_chain`

const pair_index = Index {
  bucket: Field { table: :pair_buckets, offset: 0 },
  chain: node_chain,
  last_id: :last_node,
}

pub type Grammar {
  pub tables: Tables,

  // What the tables stand for. See `Contents`.
  pub graph: ProofOnly<Graph> = proof_only(Graph.empty()),
  pub filing: ProofOnly<Filing> = proof_only(Filing {}),
  pub spares: ProofOnly<Spares> = proof_only(Spares {}),
  pub catalog: ProofOnly<Catalog> = proof_only(Catalog {}),
  pub meaning: ProofOnly<Meaning> = proof_only(Meaning.empty()),
}

pub fn Grammar.commit(take self) -> Committed {
  proved require if @is_faithful() { @contents().keeps_the_rules() }
  claim before Tables.commit(tables) { identical(tables.shadow, @tables.shadow) }
  claim if succeeds { Tables.commit returned result }

  @tables.commit()
}

fn Symbol.code(self) -> u32 {
  match self {
    :event(event) => u32(event) * 2
    :rule(rule) => u32(rule) * 2 + 1
  }
}

fn decode_symbol(code: u32) -> Symbol {
  claim result.code() == code

  if code % 2 == 0 { :event(Event(code / 2)) } else { :rule(Rule(code / 2)) }
}

fn Link.code(self) -> u32 {
  match self {
    :end(rule) => u32(rule) * 2
    :node(node) => u32(node) * 2 + 1
  }
}

fn decode_link(code: u32) -> Link {
  claim result.code() == code

  if code % 2 == 0 { :end(Rule(code / 2)) } else { :node(Node(code / 2)) }
}

pub proof fn symbols_and_links_read_back(symbol: Symbol, link: Link) {
  claim decode_symbol(symbol.code()) == symbol
  claim decode_link(link.code()) == link
}

pub fn Grammar.symbol(edit self, node: Node) -> Symbol {
  claim if succeeds { @only_read_since(old self) }
  claim if succeeds and @is_faithful() and @has_bodies() {
    result == (@graph.symbols.get(node) else vacant)
  }

  decode_symbol(@tables.get(node_symbol, Int(node)))
}

pub fn Grammar.is_free(edit self, node: Node) -> Bool {
  claim if succeeds { @only_read_since(old self) }
  claim if succeeds and @is_trusted() { result == not @graph.symbols.has(node) }

  @tables.get(node_symbol, Int(node)) == 0
}

pub fn Grammar.next(edit self, node: Node) -> Link {
  claim if succeeds { @only_read_since(old self) }
  claim if succeeds
      and @is_faithful()
      and @has_bodies()
      and @graph.after.get(:node(node)) is some(link) {
    result == link
  }

  decode_link(@tables.get(node_next, Int(node)))
}

pub fn Grammar.previous(edit self, node: Node) -> Link {
  claim if succeeds { @only_read_since(old self) }
  claim if succeeds and @is_trusted() and @graph.before.get(:node(node)) is some(link) {
    result == link
  }

  decode_link(@tables.get(node_previous, Int(node)))
}

pub fn Grammar.first(edit self, rule: Rule) -> Link {
  claim if succeeds { @only_read_since(old self) }
  claim if succeeds and @is_trusted() and @graph.after.get(:end(rule)) is some(link) {
    result == link
  }

  decode_link(@tables.get(rule_first, Int(rule)))
}

pub fn Grammar.last(edit self, rule: Rule) -> Link {
  claim if succeeds { @only_read_since(old self) }
  claim if succeeds and @is_trusted() and @graph.before.get(:end(rule)) is some(link) {
    result == link
  }

  decode_link(@tables.get(rule_last, Int(rule)))
}

// The number of nodes whose symbol is this rule.
pub fn Grammar.uses(edit self, rule: Rule) -> u32 {
  claim if succeeds { @only_read_since(old self) }
  claim if succeeds and @is_trusted() { result == @graph.uses(rule) }

  @tables.get(rule_uses, Int(rule))
}

// Returns every rule that isn't free, starting with the top one.
pub fn Grammar.rules(edit self) -> List<Rule> {
  claim if succeeds { @only_read_since(old self) }
  claim every rule: Rule {
    if succeeds and @is_trusted() and @graph.rules.has(rule) and @graph.uses(rule) > 0 {
      result.has(rule)
    }
  }

  var rules: List<Rule> = [top]
  for id in 1..=@tables.counter(:last_rule) {
    if @uses(Rule(id)) > 0 { rules.push(Rule(id)) }
  }

  rules
}

// The number of events that a symbol expands to.
pub fn Grammar.length(edit self, symbol: Symbol) -> Size {
  claim if succeeds { @only_read_since(old self) }
  claim if succeeds and @is_trusted() and @graph.length(symbol) is some(length) { result == length }

  match symbol {
    :event(_) => 1
    :rule(rule) => @tables.get_long(rule_length, Int(rule))
  }
}

pub fn Grammar.event_count(edit self) -> Size {
  claim if succeeds { @only_read_since(old self) }
  claim if succeeds and @is_trusted() and @graph.lengths.get(top) is some(length) {
    result == length
  }

  @length(:rule(top))
}

pub fn Grammar.set_length(edit self, rule: Rule, length: Size) {
  proved require @is_sound()
  claim if succeeds { @became((old @graph).with_length(rule, length), old self) }

  @tables.set_long(rule_length, Int(rule), length)
  @graph = proof_only(@graph.with_length(rule, length))
}

// Links the two, so that `right` follows `left`.
pub fn Grammar.join(edit self, left: Link, right: Link) {
  proved require @is_sound()
  proved require if @is_faithful() { @graph.has(left) and not @graph.is_listed(left) }
  claim if succeeds { @became((old @graph).joined(left, right), old self) }

  match left {
    :node(node) => @tables.set(node_next, Int(node), right.code())
    :end(rule) => @tables.set(rule_first, Int(rule), right.code())
  }

  match right {
    :node(node) => @tables.set(node_previous, Int(node), left.code())
    :end(rule) => @tables.set(rule_last, Int(rule), left.code())
  }

  @graph = proof_only(@graph.joined(left, right))
}

// Every symbol is written here, so that the counts of uses stay right.
pub fn Grammar.set_symbol(edit self, node: Node, symbol: Symbol) {
  proved require @is_sound()
  proved require if @is_faithful() { @has_taken(node) and @graph.is_outside_index(node) }
  claim if succeeds { @became((old @graph).with_symbol(node, symbol), old self) }
  claim if succeeds and @is_faithful() { @has_spared(node) }

  if @symbol(node) is :rule(was) {
    @tables.set(rule_uses, Int(was), @tables.get(rule_uses, Int(was)) - 1)
  }

  if symbol is :rule(now) {
    @tables.set(rule_uses, Int(now), @tables.get(rule_uses, Int(now)) + 1)
  }

  @tables.set(node_symbol, Int(node), symbol.code())
  @graph = proof_only(@graph.with_symbol(node, symbol))
}

// Returns a node that isn't linked to anything yet.
pub fn Grammar.new_node(edit self, symbol: Symbol) -> Node {
  proved require @is_sound()
  claim if succeeds { @became((old @graph).with_symbol(result, symbol), old self) }
  claim if succeeds and @is_faithful() {
    not (old @graph).symbols.has(result) and (old @graph).is_outside_index(result)
  }

  node = @reuse_node() else @add_node()
  @set_symbol(node, symbol)
  node
}

fn Grammar.reuse_node(edit self) -> Node? {
  proved require @is_sound()
  claim if succeeds { @became(old @graph, old self) }
  claim if succeeds and @is_faithful() and result is some(node) {
    @has_spared(node) and not @graph.symbols.has(node)
  }

  id = @tables.counter(:free_node)
  if id == 0 { return none }

  @tables.set_counter(:free_node, @tables.get_id(node_next, id))
  @spares = proof_only(Spares { ..@spares, nodes: popped(@spares.nodes) })
  Node(id)
}

fn Grammar.add_node(edit self) -> Node {
  proved require @is_sound()
  claim if succeeds { @became(old @graph, old self) }
  claim if succeeds and @is_faithful() { @has_spared(result) and not @graph.symbols.has(result) }

  spec start = self
  spec index_fields = [pair_index.bucket, node_chain, Counter.last_node.field()]
  var split = pair_index.add_record(edit @tables, edit @filing)
  while split.waiting != no_record {
    invariant @tables.shadow.wrote_only_since(start.tables.shadow, index_fields)
    invariant if @is_faithful() {
      pair_index.holds(@tables.shadow.cells, @filing)
        and pair_index.spares_others(@tables.shadow.cells, start.tables.shadow.cells, @filing)
        and @filing.has_the_same_as(start.filing)
        and @filing.first_in_limbo == split.waiting
        and split.new_id == start.tables.shadow.cells.counter(:last_node) + 1
        and split.new_id == @tables.shadow.cells.counter(:last_node)
    }

    proof if @is_faithful() {
      a_waiting_record_is_filed(pair_index, @tables.shadow.cells, @filing)
    }

    pair = @listed_pair(Node(split.waiting))
    pair_index.refile(edit @tables, edit split.waiting, hash(pair), edit @filing)
  }

  @tables.set(node_chain, split.new_id, not_listed)
  Node(split.new_id)
}

// Frees a node that has been unlinked and unlisted.
pub fn Grammar.free_node(edit self, node: Node) {
  proved require @is_sound()
  proved require if @is_faithful() { @graph.symbols.has(node) and @graph.is_outside_index(node) }
  claim if succeeds { @became((old @graph).without_node(node), old self) }

  @set_symbol(node, vacant)
  @tables.set(node_next, Int(node), @tables.counter(:free_node))
  @tables.set_counter(:free_node, u32(node))
  @graph = proof_only(Graph { ..@graph, after: @graph.after.without(:node(node)) })
  @spares = proof_only(Spares { ..@spares, nodes: @spares.nodes + [u32(node)] })
}

// Returns a rule that has no uses yet, and whose body is the pair.
pub fn Grammar.new_rule(edit self, pair: Pair) -> Rule {
  proved require @is_sound()
  proved require if @is_faithful() { pair.0 != vacant and pair.1 != vacant }
  claim if succeeds { @became(@graph, old self) }
  claim if succeeds and @is_faithful() { @graph.adds_rule_to(old @graph, result, pair) }

  (rule, first, second) = (@unused_rule(), @new_node(pair.0), @new_node(pair.1))
  @join(:end(rule), :node(first))
  @join(:node(first), :node(second))
  @join(:node(second), :end(rule))
  @set_length(rule, @length(pair.0) + @length(pair.1))
  rule
}

fn Grammar.unused_rule(edit self) -> Rule {
  proved require @is_sound()
  claim if succeeds { @became((old @graph).with_rule(result), old self) }
  claim if succeeds and @is_faithful() { not (old @graph).rules.has(result) }

  var id = @tables.counter(:free_rule)
  if id == 0 {
    id = @tables.new_id(:last_rule)
  } else {
    @tables.set_counter(:free_rule, @tables.get_id(rule_first, id))
    @spares = proof_only(Spares { ..@spares, rules: popped(@spares.rules) })
  }

  @graph = proof_only(@graph.with_rule(Rule(id)))
  Rule(id)
}

// Frees a rule that has no uses, and whose nodes have been linked into another.
pub fn Grammar.free_rule(edit self, rule: Rule) {
  proved require @is_sound()
  proved require if @is_faithful() { @graph.rules.has(rule) and rule != top }
  claim if succeeds { @became((old @graph).without_rule(rule), old self) }

  @tables.set(rule_first, Int(rule), @tables.counter(:free_rule))
  @tables.set_counter(:free_rule, u32(rule))
  @graph = proof_only(@graph.without_rule(rule))
  @spares = proof_only(Spares { ..@spares, rules: @spares.rules + [u32(rule)] })
}

// Returns the symbols of a node and of the one after it, unless it's the last in its rule.
pub fn Grammar.pair(edit self, node: Node) -> Pair? {
  claim if succeeds { @only_read_since(old self) }
  claim if succeeds and @is_faithful() and @has_bodies() and @graph.has_links(node) {
    result == @graph.pair(node)
  }

  :node(second) = @next(node) else return none
  (@symbol(node), @symbol(second))
}

fn Grammar.listed_pair(edit self, node: Node) -> Pair {
  claim if succeeds { @only_read_since(old self) }
  claim if succeeds and @is_faithful() and @has_bodies() and @graph.pair(node) is some(pair) {
    result == pair
  }

  @pair(node) else fail damaged("node {node} is in the index, but starts no pair")
}

fn hash(pair: Pair) -> u32 {
  u32.wrap(splitmix.mix((u64(pair.0.code()) << 32) | u64(pair.1.code())))
}

pub fn Grammar.is_listed(edit self, node: Node) -> Bool {
  claim if succeeds { @only_read_since(old self) }
  claim if succeeds and @is_trusted() and @graph.symbols.has(node) {
    result == @graph.listed.has(node)
  }

  proof if @is_trusted() {
    filed_records_are_in_range(pair_index, @tables.shadow.cells, @filing)
  }

  @tables.get(node_chain, Int(node)) != not_listed
}

// Returns a listed node that starts this pair, and that `is_wanted` accepts.
pub fn Grammar.find_pair(edit self, pair: Pair, is_wanted: fn(Node) -> Bool) -> Node? {
  claim if succeeds { @only_read_since(old self) }
  claim if succeeds and @is_trusted() {
    match result {
      some(node) => @graph.lists(node, pair) and is_wanted(node)
      none => every node: Node {
        if @graph.lists(node, pair) { not is_wanted(node) }
      }
    }
  }

  var id = pair_index.first(edit @tables, hash(pair), @filing)
  while id != no_record {
    invariant @only_read_since(old self)
    invariant if @is_trusted() {
      @filing.has(id) == (id != no_record) and every other: Node {
        if @graph.lists(other, pair) and is_wanted(other) { @filing.leads_to(id, Int(other)) }
      }
    }

    node = Node(id)
    if @symbol(node) == pair.0 and @listed_pair(node) == pair and is_wanted(node) { return node }
    id = pair_index.next(edit @tables, id, @filing)
  }

  none
}

pub fn Grammar.list(edit self, node: Node, pair: Pair) {
  proved require @is_sound()
  proved require if @is_faithful() { @graph.pair(node) == pair and not @graph.listed.has(node) }
  claim if succeeds { @became((old @graph).with_listed(node), old self) }

  pair_index.insert(edit @tables, hash(pair), u32(node), edit @filing)
  @graph = proof_only(@graph.with_listed(node))
}

// Takes a node's pair out of the index, if it's there. That has to be done before the pair changes.
pub fn Grammar.unlist(edit self, node: Node) {
  proved require @is_sound()
  proved require if @is_faithful() { @graph.symbols.has(node) }
  claim if succeeds { @became((old @graph).without_listed(node), old self) }

  if @is_listed(node) {
    pair = @listed_pair(node)
    pair_index.remove(edit @tables, hash(pair), u32(node), edit @filing)
    @tables.set(node_chain, Int(node), not_listed)
  }

  @graph = proof_only(@graph.without_listed(node))
}

pub fn Grammar.count_listed(edit self) -> Int { pair_index.count_entries(edit @tables) }

// The number of nodes that have been made and aren't free.
pub fn Grammar.count_nodes(edit self) -> Int {
  claim if succeeds { @only_read_since(old self) }

  var count = Int(@tables.counter(:last_node)), id = @tables.counter(:free_node)
  while id != 0 {
    if count == 0 or not @is_free(Node(id)) or @is_listed(Node(id)) {
      fail damaged("the list of free nodes is broken")
    }

    (count, id) = (count - 1, @tables.get_id(node_next, id))
  }

  count
}

// The same for rules, apart from the top one.
pub fn Grammar.count_rules(edit self) -> Int {
  claim if succeeds { @only_read_since(old self) }

  var count = Int(@tables.counter(:last_rule)), id = @tables.counter(:free_rule)
  while id != 0 {
    if count == 0 or @uses(Rule(id)) > 0 { fail damaged("the list of free rules is broken") }
    (count, id) = (count - 1, @tables.get_id(rule_first, id))
  }

  count
}
