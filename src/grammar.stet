// The records of a grammar. A rule's body is a doubly linked list of nodes, and both of its ends
// link back to the rule. Rule 0 is the top one, which stands for the whole stream. Tables of zeros
// are an empty grammar.
import splitmix
import ./failure { damaged }
import ./filing { Filing }
import ./hash_index { Index, no_record }
import ./names { Event }
import ./tables { Counter, Field, Tables, max_id }

pub type Node = distinct u32 where it <= max_id
pub type Rule = distinct u32 where it <= max_id
pub type Symbol = event(Event) | rule(Rule)
pub type Pair = (Symbol, Symbol)
pub type Link = node(Node) | end(Rule)

pub const top = Rule(0)

// A free node has a symbol of zero, which would be event 0, and `node_next` is the next free one.
const node_symbol = Field { table: :nodes, offset: 0 }
const node_previous = Field { table: :nodes, offset: 4 }
const node_next = Field { table: :nodes, offset: 8 }

// A free rule has no uses, and `rule_first` is the next free one.
const rule_first = Field { table: :rules, offset: 0 }
const rule_last = Field { table: :rules, offset: 4 }
const rule_uses = Field { table: :rules, offset: 8 }
const rule_length = Field { table: :rules, offset: 12 }

// A node and the one after it are a pair, which is listed in the index under their two symbols.
const node_chain = Field { table: :nodes, offset: 12 }
const not_listed = u32.max_value()  // in `node_chain`

const pair_index = Index {
  bucket: Field { table: :pair_buckets, offset: 0 },
  chain: node_chain,
  last_id: :last_node,
}

pub type Grammar { pub tables: Tables, pub filing: ProofOnly<Filing> = proof_only(Filing {}) }

fn Symbol.code(self) -> u32 {
  match self {
    :event(event) => u32(event) * 2
    :rule(rule) => u32(rule) * 2 + 1
  }
}

fn decode_symbol(code: u32) -> Symbol {
  claim result.code() == code

  if code % 2 == 0 { :event(Event(code / 2)) } else { :rule(Rule(code / 2)) }
}

fn Link.code(self) -> u32 {
  match self {
    :end(rule) => u32(rule) * 2
    :node(node) => u32(node) * 2 + 1
  }
}

fn decode_link(code: u32) -> Link {
  claim result.code() == code

  if code % 2 == 0 { :end(Rule(code / 2)) } else { :node(Node(code / 2)) }
}

pub proof fn symbols_and_links_read_back(symbol: Symbol, link: Link) {
  claim decode_symbol(symbol.code()) == symbol
  claim decode_link(link.code()) == link
}

pub fn Grammar.symbol(edit self, node: Node) -> Symbol {
  decode_symbol(@tables.get(node_symbol, Int(node)))
}

pub fn Grammar.is_free(edit self, node: Node) -> Bool { @tables.get(node_symbol, Int(node)) == 0 }

pub fn Grammar.next(edit self, node: Node) -> Link {
  decode_link(@tables.get(node_next, Int(node)))
}

pub fn Grammar.previous(edit self, node: Node) -> Link {
  decode_link(@tables.get(node_previous, Int(node)))
}

pub fn Grammar.first(edit self, rule: Rule) -> Link {
  decode_link(@tables.get(rule_first, Int(rule)))
}

pub fn Grammar.last(edit self, rule: Rule) -> Link {
  decode_link(@tables.get(rule_last, Int(rule)))
}

// The number of nodes whose symbol is this rule.
pub fn Grammar.uses(edit self, rule: Rule) -> u32 { @tables.get(rule_uses, Int(rule)) }

// Returns every rule that isn't free, starting with the top one.
pub fn Grammar.rules(edit self) -> List<Rule> {
  var rules: List<Rule> = [top]
  for id in 1..=@tables.counter(:last_rule) {
    if @uses(Rule(id)) > 0 { rules.push(Rule(id)) }
  }

  rules
}

// The number of events that a symbol expands to.
pub fn Grammar.length(edit self, symbol: Symbol) -> Size {
  match symbol {
    :event(_) => 1
    :rule(rule) => @tables.get_long(rule_length, Int(rule))
  }
}

pub fn Grammar.event_count(edit self) -> Size { @length(:rule(top)) }

pub fn Grammar.set_length(edit self, rule: Rule, length: Size) {
  @tables.set_long(rule_length, Int(rule), length)
}

// Links the two, so that `right` follows `left`.
pub fn Grammar.join(edit self, left: Link, right: Link) {
  match left {
    :node(node) => @tables.set(node_next, Int(node), right.code())
    :end(rule) => @tables.set(rule_first, Int(rule), right.code())
  }

  match right {
    :node(node) => @tables.set(node_previous, Int(node), left.code())
    :end(rule) => @tables.set(rule_last, Int(rule), left.code())
  }
}

// Every symbol is written here, so that the counts of uses stay right.
pub fn Grammar.set_symbol(edit self, node: Node, symbol: Symbol) {
  if @symbol(node) is :rule(was) { @tables.set(rule_uses, Int(was), @uses(was) - 1) }
  if symbol is :rule(now) { @tables.set(rule_uses, Int(now), @uses(now) + 1) }
  @tables.set(node_symbol, Int(node), symbol.code())
}

// Returns a node that isn't linked to anything yet.
pub fn Grammar.new_node(edit self, symbol: Symbol) -> Node {
  var id = @tables.counter(:free_node)
  if id == 0 {
    var split = pair_index.add_record(edit @tables, edit @filing)
    while split.waiting != no_record {
      pair = listed_pair(edit @tables, Node(split.waiting))
      pair_index.refile(edit @tables, edit split, hash(pair), edit @filing)
    }

    id = split.new_id
    @tables.set(node_chain, id, not_listed)
  } else {
    @tables.set_counter(:free_node, @tables.get_id(node_next, id))
  }

  @set_symbol(Node(id), symbol)
  Node(id)
}

// Frees a node that has been unlinked and unlisted.
pub fn Grammar.free_node(edit self, node: Node) {
  @set_symbol(node, :event(Event(0)))
  @tables.set(node_next, Int(node), @tables.counter(:free_node))
  @tables.set_counter(:free_node, u32(node))
}

// Returns a rule that has no uses yet, and whose body is the pair.
pub fn Grammar.new_rule(edit self, pair: Pair) -> Rule {
  var id = @tables.counter(:free_rule)
  if id == 0 {
    id = @tables.new_id(:last_rule)
  } else {
    @tables.set_counter(:free_rule, @tables.get_id(rule_first, id))
  }

  (rule, first, second) = (Rule(id), @new_node(pair.0), @new_node(pair.1))
  @join(:end(rule), :node(first))
  @join(:node(first), :node(second))
  @join(:node(second), :end(rule))
  @set_length(rule, @length(pair.0) + @length(pair.1))
  rule
}

// Frees a rule that has no uses, and whose nodes have been linked into another.
pub fn Grammar.free_rule(edit self, rule: Rule) {
  @tables.set(rule_first, Int(rule), @tables.counter(:free_rule))
  @tables.set_counter(:free_rule, u32(rule))
}

// Returns the symbols of a node and of the one after it, unless it's the last in its rule.
pub fn Grammar.pair(edit self, node: Node) -> Pair? { pair_at(edit @tables, node) }

fn pair_at(edit tables: Tables, node: Node) -> Pair? {
  :node(second) = decode_link(tables.get(node_next, Int(node))) else return none
  first_code = tables.get(node_symbol, Int(node))
  (decode_symbol(first_code), decode_symbol(tables.get(node_symbol, Int(second))))
}

fn listed_pair(edit tables: Tables, node: Node) -> Pair {
  pair_at(edit tables, node) else fail damaged("node {node} is in the index, but starts no pair")
}

fn hash(pair: Pair) -> u32 {
  u32.wrap(splitmix.mix((u64(pair.0.code()) << 32) | u64(pair.1.code())))
}

pub fn Grammar.is_listed(edit self, node: Node) -> Bool {
  @tables.get(node_chain, Int(node)) != not_listed
}

// Returns a listed node that starts this pair, and that `is_wanted` accepts.
pub fn Grammar.find_pair(edit self, pair: Pair, is_wanted: fn(Node) -> Bool) -> Node? {
  var id = pair_index.first(edit @tables, hash(pair), @filing)
  while id != no_record {
    node = Node(id)
    if @symbol(node) == pair.0 and listed_pair(edit @tables, node) == pair and is_wanted(node) {
      return node
    }

    id = pair_index.next(edit @tables, id, @filing)
  }

  none
}

pub fn Grammar.list(edit self, node: Node, pair: Pair) {
  pair_index.insert(edit @tables, hash(pair), u32(node), edit @filing)
}

// Takes a node's pair out of the index, if it's there. That has to be done before the pair changes.
pub fn Grammar.unlist(edit self, node: Node) {
  if not @is_listed(node) { return }

  pair = listed_pair(edit @tables, node)
  pair_index.remove(edit @tables, hash(pair), u32(node), edit @filing)
  @tables.set(node_chain, Int(node), not_listed)
}

pub fn Grammar.count_listed(edit self) -> Int { pair_index.count_entries(edit @tables) }

// The number of nodes that have been made and aren't free.
pub fn Grammar.count_nodes(edit self) -> Int {
  var count = Int(@tables.counter(:last_node)), id = @tables.counter(:free_node)
  while id != 0 {
    if count == 0 or not @is_free(Node(id)) or @is_listed(Node(id)) {
      fail damaged("the list of free nodes is broken")
    }

    (count, id) = (count - 1, @tables.get_id(node_next, id))
  }

  count
}

// The same for rules, apart from the top one.
pub fn Grammar.count_rules(edit self) -> Int {
  var count = Int(@tables.counter(:last_rule)), id = @tables.counter(:free_rule)
  while id != 0 {
    if count == 0 or @uses(Rule(id)) > 0 { fail damaged("the list of free rules is broken") }
    (count, id) = (count - 1, @tables.get_id(rule_first, id))
  }

  count
}
