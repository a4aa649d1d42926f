// Appends events to a grammar by the Sequitur method: a pair that's seen twice becomes a rule, and
// a rule that's used once is dissolved.
//
// A pair that an edit creates is pending, and it's only listed in the index once it's known to have
// no twin. So when nothing is pending, no pair occurs twice. Both of the overlapping pairs in
// "a a a" are listed, so removing one of them leaves the other to be found.
import ./failure { damaged }
import ./grammar { Grammar, Link, Node, Pair, Rule, top }
import ./names { Catalog }
import ./shortcuts

pub type Appender {
  grammar: Grammar,
  pending: List<Node> = [],  // may also hold nodes that have since been listed or freed
  grown: Set<Rule> = Set(),  // the rules that have gained nodes, apart from the top one
  catalog: ProofOnly<Catalog> = proof_only(Catalog {}),
}

pub fn Appender.new(take grammar: Grammar) -> Appender { Appender { grammar } }

// Returns the grammar, ready to be committed.
pub fn Appender.finish(take self) -> Grammar {
  shortcuts.complete(edit @grammar, top)
  for rule in @grown {
    if @grammar.uses(rule) > 0 { shortcuts.complete(edit @grammar, rule) }
  }

  @grammar
}

pub fn Appender.append(edit self, name: [u8]) {
  node = @grammar.new_node(:event(names.find_or_add(edit @grammar.tables, name, edit @catalog)))
  last = @grammar.last(top)
  @grammar.join(last, :node(node))
  @grammar.join(:node(node), :end(top))
  @grammar.set_length(top, @grammar.event_count() + 1)

  // This ends, since each replacement leaves the grammar with fewer pairs.
  @mark_pending(last)
  while @pending.pop() is some(next) { @settle(next) }
}

fn Appender.mark_pending(edit self, link: Link) {
  if link is :node(node) { @pending.push(node) }
}

fn Appender.unlist(edit self, link: Link) {
  if link is :node(node) { @grammar.unlist(node) }
}

// Lists the pair that starts at a node, or replaces it with a rule if it has a twin.
fn Appender.settle(edit self, node: Node) {
  if @grammar.is_free(node) or @grammar.is_listed(node) { return }
  pair = @grammar.pair(node) else return

  (before, after) = (@grammar.previous(node), @grammar.next(node))
  twin = @grammar.find_pair(pair, other => before != :node(other) and after != :node(other)) else {
    @grammar.list(node, pair)
    return
  }

  rule = @rule_of_just(twin) else @make_rule(twin, pair)
  @replace_pair(node, rule)

  // Only the pair's own symbols have lost a use, and a last use of either is in this rule's body.
  @dissolve_if_used_once(@grammar.first(rule), rule)
  @dissolve_if_used_once(@grammar.last(rule), rule)
}

// Returns the rule whose whole body is the pair that starts at a node, unless that's the top one.
fn Appender.rule_of_just(edit self, node: Node) -> Rule? {
  :end(rule) = @grammar.previous(node) else return none
  if rule != top and @grammar.next(node) == @grammar.last(rule) { rule } else { none }
}

// Makes a rule of the pair that starts at a node, and uses it there.
fn Appender.make_rule(edit self, node: Node, pair: Pair) -> Rule {
  rule = @grammar.new_rule(pair)
  @grown.add(rule)
  @mark_pending(@grammar.first(rule))
  @replace_pair(node, rule)
  rule
}

// The pair's first node is rewritten in place, and its second is freed.
fn Appender.replace_pair(edit self, node: Node, rule: Rule) {
  :node(second) = @grammar.next(node) else panic("only a pair is replaced")
  before = @grammar.previous(node)
  @unlist(before)
  @grammar.unlist(node)
  @grammar.unlist(second)

  @grammar.set_symbol(node, :rule(rule))
  @grammar.join(:node(node), @grammar.next(second))
  @free_node(second)

  @pending.push(node)
  @mark_pending(before)
}

// If a node at one end of `parent` is the only use of a rule, links that rule's body in its place.
fn Appender.dissolve_if_used_once(edit self, link: Link, parent: Rule) {
  :node(node) = link else fail damaged("a rule has no body")
  :rule(rule) = @grammar.symbol(node) else return
  if @grammar.uses(rule) > 1 { return }

  (before, last) = (@grammar.previous(node), @grammar.last(rule))
  @unlist(before)
  @grammar.unlist(node)

  @grammar.join(before, @grammar.first(rule))
  @grammar.join(last, @grammar.next(node))
  @free_node(node)
  @grammar.free_rule(rule)
  @grown.add(parent)

  @mark_pending(last)
  @mark_pending(before)
}

fn Appender.free_node(edit self, node: Node) {
  shortcuts.bypass(edit @grammar, node)
  @grammar.free_node(node)
}
