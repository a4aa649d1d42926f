// Checks a whole store against the rules in NOTES.md, and each index and count against the rules'
// bodies. It stops at the first thing that's wrong.
import ./failure { damaged }
import ./grammar { Grammar, Link, Node, Rule, Symbol, top }
import ./names
import ./shortcuts { Place, Verifier }

type Audit {
  ready: List<Rule>,  // rules whose uses have all been seen, and whose bodies haven't
  uses_seen: Map<Rule, Int> = Map(),
  node_count: Int = 0,
  pair_count: Int = 0,
}

pub fn verify(edit grammar: Grammar) {
  claim if succeeds { grammar.only_read_since(old grammar) }

  grammar.tables.verify_pages()
  names.verify(edit grammar.tables)
  listed_count = grammar.count_listed()

  // A rule that contains itself never becomes ready, and nor does one whose count is too high.
  var audit = Audit { ready: [top] }
  while audit.ready.pop() is some(rule) { audit.verify_body(edit grammar, rule) }

  for rule, seen in audit.uses_seen {
    if seen != grammar.uses(rule) { fail damaged("rule {rule} has the wrong count of uses") }
  }

  if audit.uses_seen.size != grammar.count_rules() {
    fail damaged("a rule is neither used nor free")
  }

  if audit.node_count != grammar.count_nodes() { fail damaged("a node is neither used nor free") }
  if audit.pair_count != listed_count { fail damaged("the index has a pair that no rule has") }
}

fn Audit.verify_body(edit self, edit grammar: Grammar, rule: Rule) {
  claim if succeeds { grammar.only_read_since(old grammar) }

  var before = Link.end(rule), link = grammar.first(rule), start = 0, verifier = Verifier()
  while link is :node(node) {
    // This also keeps the walk from going round in a circle, or into another rule.
    if grammar.previous(node) != before { fail damaged("rule {rule} has a broken link") }

    symbol = grammar.symbol(node)
    @verify_symbol(edit grammar, symbol)
    @verify_pair(edit grammar, node)
    verifier.visit(edit grammar, Place { node, start })
    @node_count += 1
    (before, link, start) = (link, grammar.next(node), start + grammar.length(symbol))
  }

  if link != :end(rule) or grammar.last(rule) != before {
    fail damaged("rule {rule} has a broken link")
  }

  if start != grammar.length(:rule(rule)) { fail damaged("rule {rule} has the wrong length") }
  verifier.finish(edit grammar)
}

fn Audit.verify_symbol(edit self, edit grammar: Grammar, symbol: Symbol) {
  claim if succeeds { grammar.only_read_since(old grammar) }

  match symbol {
    :event(event) => if not 1 <= Int(event) <= names.count(edit grammar.tables) {
      fail damaged("event {event} has no name")
    }
    :rule(rule) => {
      uses = grammar.uses(rule)
      if rule == top or uses == 0 { fail damaged("a rule uses rule {rule}, which is dangling") }
      if uses == 1 { fail damaged("rule {rule} is used only once") }

      @uses_seen.increment(rule)
      if @uses_seen[rule] == uses { @ready.push(rule) }
    }
  }
}

fn Audit.verify_pair(edit self, edit grammar: Grammar, node: Node) {
  claim if succeeds { grammar.only_read_since(old grammar) }

  pair = grammar.pair(node) else {
    if grammar.is_listed(node) { fail damaged("node {node} is listed, but starts no pair") }
    return
  }

  @pair_count += 1
  if grammar.find_pair(pair, other => other == node) is none {
    fail damaged("the pair at node {node} isn't in the index")
  }

  overlapping = [grammar.previous(node), :node(node), grammar.next(node)]
  if grammar.find_pair(pair, other => not overlapping.has(:node(other))) is not none {
    fail damaged("the pair at node {node} occurs twice")
  }
}
