// Appends events to a grammar by the Sequitur method: a pair that's seen twice becomes a rule, and
// a rule that's used once is dissolved. A rename, in renaming.stet, mends the rules in the same
// way.
//
// A pair that an edit creates is pending, and it's only listed in the index once it's known to have
// no twin. So when nothing is pending, no pair occurs twice. Both of the overlapping pairs in
// "a a a" are listed, so removing one of them leaves the other to be found.
part renaming, aliases, proofs/sequitur

import ./failure { damaged }
import ./grammar {
  Grammar, Link, Node, Pair, Rule, Symbol, listed_nodes_start_pairs, no_node_is_past_the_last, top,
  vacant,
}
import ./names { Event }
import ./proofs/contents {
  Contents, a_line_is_added, a_name_is_changed, a_spare_name_is_forgotten, two_kinds_are_merged,
}
import ./proofs/graph {
  dissolving_makes_two_pairs, every_use_is_counted, no_use_is_made_up, only_one_link_leads_to,
  rewriting_makes_two_pairs, unlisting_makes_no_twins, uses_in_pair,
}
import ./proofs/meaning {
  a_new_rule_means_its_pair, an_alias_means_its_symbol, an_event_is_replaced_in_every_expansion,
  an_unused_alias_can_go, appending_adds_the_event, dissolving_keeps_the_meaning,
  listing_changes_nothing_else, neighbors, replaced, replacing_keeps_the_meaning,
}
import ./shortcuts

// Appends, renames and merges, and mends the rules after each.
pub type Editor {
  grammar: Grammar,
  pending: List<Node> = [],      // may also hold nodes that have since been listed or freed
  grown: Set<Rule> = Set(),      // the rules that have gained nodes, apart from the top one
  has_made_alias: Bool = false,  // since they were last removed. See aliases.stet.
}

pub fn Editor.new(take grammar: Grammar) -> Editor {
  claim identical(result.contents(), grammar.contents())

  Editor { grammar }
}

// Returns the grammar, ready to be committed.
pub fn Editor.finish(take self) -> Grammar {
  proved require @keeps_the_rules()
  claim if succeeds and result.is_faithful() {
    @is_faithful()
      and result.contents().keeps_the_rules()
      and result.contents().lines() == @contents().lines()
  }

  claim every rule: Rule {
    if succeeds and result.is_faithful() and result.graph.has_alias(rule) { @overlooks_alias(rule) }
  }

  // This reads every rule, so it waits for the last event.
  if @has_made_alias { @remove_aliases() }

  spec start = @grammar
  shortcuts.complete(edit @grammar, top)
  for rule in @grown {
    invariant shortcuts.wrote_only_lanes(@grammar, start) and shortcuts.are_right_in(@grammar)

    proof if @grammar.is_whole() and not @grammar.graph.rules.has(rule) {
      no_use_is_made_up(@grammar.graph, rule)
    }

    if @grammar.uses(rule) > 0 { shortcuts.complete(edit @grammar, rule) }
  }

  @grammar
}

pub fn Editor.append(edit self, name: [u8]) {
  proved require @keeps_the_rules()
  claim if succeeds {
    @keeps_the_rules() and @overlooks_no_more_aliases_than(old self)
  }

  // Expanding the rules gives what it did before, and then this event.
  claim if succeeds and @is_faithful() {
    (old self).is_faithful() and @contents().lines() == (old self).contents().lines() + [name]
  }

  event = names.find_or_add(edit @grammar.tables, name, edit @grammar.catalog)
  proof if @is_faithful() {
    a_line_is_added(@events(), (old self).grammar.catalog, event, @grammar.catalog)
  }

  @add_to_top(event)
  @settle_pending()

  // Nothing is pending, so every pair is listed.
  prove if @is_faithful() { @grammar.graph.lists_every_pair() }
  prove if @is_faithful() { @grammar.graph.has_no_repeated_pair() }
}

fn Editor.settle_pending(edit self) {
  proved require @is_editable()
  claim if succeeds { @pending.is_empty() }
  claim if succeeds { @follows(old self) }
  claim if succeeds and @is_faithful() { @grammar.graph.is_as_well_used_as(old @grammar.graph) }

  // This ends, since each replacement leaves the grammar with fewer pairs.
  while @pending.pop() is some(next) {
    invariant @follows(old self)
    invariant if @is_faithful() { @grammar.graph.is_as_well_used_as(old @grammar.graph) }

    @settle(next)
  }
}

fn Editor.add_to_top(edit self, event: Event) {
  proved require @is_whole(), not @is_faithful() or @grammar.catalog.has(event)
  claim if succeeds { @overlooks_no_more_than(old self) }
  claim if succeeds {
    @is_whole() and identical(@grammar.catalog, old @grammar.catalog)
  }

  claim if succeeds and @is_faithful() {
    (old self).is_faithful() and @events() == (old self).events() + [event]
  }

  claim every rule: Rule {
    if succeeds and @is_faithful() and @grammar.graph.is_underused(rule) {
      (old @grammar.graph).is_underused(rule)
    }
  }

  spec graph = @grammar.graph
  proof if @is_faithful() {
    neighbors(graph, @grammar.meaning, :end(top))
    listed_nodes_start_pairs(@grammar)
  }

  node = @grammar.new_node(:event(event))
  last = @grammar.last(top)
  @grammar.join(last, :node(node))
  @grammar.join(:node(node), :end(top))
  length = @grammar.event_count() + 1
  @grammar.set_length(top, length)
  @mark_pending(last)

  proof if @is_faithful() {
    appending_adds_the_event(graph, @grammar.meaning, node, event, length)
  }

  @grammar.meaning = proof_only(@grammar.meaning.appended(node, event))
  proof if @is_faithful() {
    unlisting_makes_no_twins(graph, @grammar.graph)
    shortcuts.an_edit_keeps_them_right(old @grammar, @grammar)
  }
}

fn Editor.mark_pending(edit self, link: Link) {
  if link is :node(node) { @pending.push(node) }
}

fn unlist(edit grammar: Grammar, link: Link) {
  proved require grammar.is_sound(), not grammar.is_faithful() or grammar.graph.has(link)
  claim if succeeds {
    grammar.became((old grammar.graph).without_listed_link(link), old grammar)
  }

  if link is :node(node) { grammar.unlist(node) }
}

// Lists the pair that starts at a node, or replaces it with a rule if it has a twin.
fn Editor.settle(edit self, node: Node) {
  proved require @is_editable()
  claim if succeeds and @is_faithful() { not @overlooks_pair(node) }
  claim if succeeds { @follows(old self) }
  claim if succeeds and @is_faithful() { @grammar.graph.is_as_well_used_as(old @grammar.graph) }

  if @grammar.is_free(node) or @grammar.is_listed(node) { return }
  pair = @grammar.pair(node) else return

  (before, after) = (@grammar.previous(node), @grammar.next(node))
  twin = @grammar.find_pair(pair, other => before != :node(other) and after != :node(other)) else {
    @list(node, pair)
    return
  }

  rule = @rule_for(pair, twin, node)
  @replace_pair(node, rule)
  proof if @is_faithful() { every_use_is_counted(@grammar.graph) }
  @dissolve_ends(rule)
}

fn Editor.list(edit self, node: Node, pair: Pair) {
  proved require @is_whole()
  proved require if @is_faithful() {
    @grammar.graph.pair(node) == pair
      and not @grammar.graph.listed.has(node)
      and every other: Node {
        if @grammar.graph.lists(other, pair) { @grammar.graph.overlap(node, other) }
      }
  }

  claim if succeeds {
    @follows(old self) and identical(@grammar.graph, (old @grammar.graph).with_listed(node))
  }

  proof if @is_faithful() {
    listing_changes_nothing_else(@grammar.graph, @grammar.meaning, node, pair)
  }

  @grammar.list(node, pair)
}

// Returns a rule that stands for the pair, and is already used at its twin or somewhere else.
fn Editor.rule_for(edit self, pair: Pair, twin: Node, node: Node) -> Rule {
  spec was = old @grammar.graph
  proved require @is_whole()
  proved require if @is_faithful() {
    was.has_no_unused_rule()
      and was.pair(twin) == pair
      and was.pair(node) == pair
      and not was.overlap(node, twin)
  }

  claim if succeeds { @follows(old self) }
  claim if succeeds and @is_faithful() {
    @grammar.graph.can_replace(node, result)
      and @grammar.graph.pair(node) == pair
      and @grammar.graph.has_no_unused_rule()
      and every rule: Rule {
        if rule != result and @grammar.graph.is_underused(rule) { was.is_underused(rule) }
      }
  }

  if @rule_of_just(twin) is some(known) { return known }

  rule = @new_rule(pair, proof_only(twin))
  @replace_pair(twin, rule)
  rule
}

// Returns the rule whose whole body is the pair that starts at a node, unless that's the top one.
fn Editor.rule_of_just(edit self, node: Node) -> Rule? {
  proved require @is_whole(), not @is_faithful() or @grammar.graph.pair(node) is not none
  claim if succeeds {
    @follows(old self) and @grammar.only_read_since(old @grammar)
  }

  claim if succeeds and @is_faithful() and result is some(rule) {
    @grammar.graph.next(:end(rule)) == :node(node)
      and @grammar.graph.only_pair_of(rule) == @grammar.graph.pair(node)
  }

  :end(rule) = @grammar.previous(node) else return none
  if rule != top and @grammar.next(node) == @grammar.last(rule) { rule } else { none }
}

// Makes a rule of the pair that starts at `twin`.
fn Editor.new_rule(edit self, pair: Pair, twin: ProofOnly<Node>) -> Rule {
  spec was = old @grammar.graph
  proved require @is_whole(), not @is_faithful() or was.pair(twin) == pair
  claim if succeeds { @follows(old self) }
  claim if succeeds and @is_faithful() {
    @grammar.graph.only_pair_of(result) == pair
      and (every node: Node {
        if was.symbols.has(node) {
          @grammar.graph.next(:node(node)) == was.next(:node(node))
            and @grammar.graph.pair(node) == was.pair(node)
            and @grammar.graph.next(:end(result)) != :node(node)
        }
      })
      and every rule: Rule {
        rule == result
          or (@grammar.graph.rules.has(rule) == was.rules.has(rule)
            and @grammar.graph.uses(rule) == was.uses(rule) + uses_in_pair(pair, rule))
      }
  }

  proof if @is_faithful() { listed_nodes_start_pairs(@grammar) }
  rule = @grammar.new_rule(pair)
  @grown.add(rule)
  @mark_pending(@grammar.first(rule))

  proof if @is_faithful() {
    a_new_rule_means_its_pair(was, @grammar.meaning, twin, pair, @grammar.graph, rule)
    unlisting_makes_no_twins(was, @grammar.graph)
  }

  @grammar.meaning = proof_only(@grammar.meaning.with_rule(@grammar.graph, rule, pair))
  proof if @is_faithful() { shortcuts.an_edit_keeps_them_right(old @grammar, @grammar) }
  rule
}

// The pair's first node is rewritten in place, and its second is freed.
fn Editor.replace_pair(edit self, node: Node, rule: Rule) {
  spec was = old @grammar.graph
  proved require @is_whole(), not @is_faithful() or was.can_replace(node, rule)
  claim if succeeds { @pending.has(node) }
  claim if succeeds { @follows(old self) }
  claim if succeeds and @is_faithful() {
    @grammar.graph.only_pair_of(rule) == was.pair(node)
      and @grammar.graph.next(:end(rule)) == was.next(:end(rule))
      and identical(@grammar.graph.rules, was.rules)
      and @grammar.graph.uses(rule) == was.uses(rule) + 1
      and (every other: Rule {
        if other != rule and was.pair(node) is some(pair) {
          @grammar.graph.uses(other) == was.uses(other) - uses_in_pair(pair, other)
        }
      })
      and every other: Node {
        if was.pair(other) is not none and not was.overlap(node, other) {
          @grammar.graph.pair(other) == was.pair(other)
        }
      }
  }

  proof if @is_faithful() {
    neighbors(was, @grammar.meaning, :node(node))
    listed_nodes_start_pairs(@grammar)
  }

  :node(second) = @grammar.next(node) else panic("only a pair is replaced")
  proof if @is_faithful() {
    neighbors(was, @grammar.meaning, :node(second))
    only_one_link_leads_to(was, node)
    only_one_link_leads_to(was, second)
  }

  (before, after) = (@grammar.previous(node), @grammar.next(second))
  if leaves_alias(before, after) { @has_made_alias = true }

  unlist(edit @grammar, before)
  @grammar.unlist(node)
  @grammar.unlist(second)

  @grammar.set_symbol(node, :rule(rule))
  @grammar.join(:node(node), after)
  proof if @is_faithful() { shortcuts.an_edit_keeps_them_right(old @grammar, @grammar) }
  free_node(edit @grammar, second)

  @pending.push(node)
  @mark_pending(before)

  prove if @is_faithful() { identical(@grammar.graph, was.replaced(node, second, rule)) }
  proof if @is_faithful() {
    replacing_keeps_the_meaning(was, @grammar.meaning, node, second, rule)
    unlisting_makes_no_twins(was, @grammar.graph)
  }
}

// Only the pair's own symbols have lost a use, and a last use of either is in this rule's body.
fn Editor.dissolve_ends(edit self, rule: Rule) {
  spec was = old @grammar.graph
  proved require @is_whole()
  proved require if @is_faithful() {
    was.uses(rule) >= 2 and was.only_pair_of(rule) is not none and was.has_no_unused_rule()
  }

  claim if succeeds { @follows(old self) }
  claim if succeeds and @is_faithful() and was.only_pair_of(rule) is some(pair) {
    @grammar.graph.is_as_well_used_as(was) and every other: Rule {
      if @grammar.graph.is_underused(other) { uses_in_pair(pair, other) == 0 }
    }
  }

  proof if @is_faithful() { neighbors(was, @grammar.meaning, :end(rule)) }

  @dissolve_if_used_once(@grammar.first(rule), rule)
  proof if @is_faithful() { neighbors(@grammar.graph, @grammar.meaning, :end(rule)) }
  @dissolve_if_used_once(@grammar.last(rule), rule)
}

// If a node at one end of `parent` is the only use of a rule, links that rule's body in its place.
fn Editor.dissolve_if_used_once(edit self, link: Link, parent: Rule) {
  spec was = old @grammar.graph
  proved require @is_whole()
  proved require if @is_faithful() {
    was.has(link)
      and @grammar.meaning.rule_at(link) == parent
      and was.rules.has(parent)
      and was.uses(parent) >= 2
  }

  claim if succeeds { @follows(old self) }
  claim if succeeds and @is_faithful() {
    @grammar.graph.rules.has(parent)
      and @grammar.graph.uses(parent) >= 2
      and (every rule: Rule {
        if @grammar.graph.is_underused(rule) {
          was.is_underused(rule) and was.symbol_at(link) != :rule(rule)
        }
      })
      and (was.previous(:end(parent)) == link
        or @grammar.graph.symbol_at(@grammar.graph.previous(:end(parent)))
          == was.symbol_at(was.previous(:end(parent))))
  }

  claim if succeeds and @is_faithful() and was.has_no_unused_rule() {
    @grammar.graph.has_no_unused_rule()
  }

  :node(node) = link else fail damaged("a rule has no body")
  :rule(rule) = @grammar.symbol(node) else return
  if @grammar.uses(rule) > 1 { return }

  proof if @is_faithful() {
    neighbors(was, @grammar.meaning, :node(node))
    neighbors(was, @grammar.meaning, :end(rule))
    neighbors(was, @grammar.meaning, :end(parent))
    only_one_link_leads_to(was, node)
    listed_nodes_start_pairs(@grammar)
  }

  (before, last) = (@grammar.previous(node), @grammar.last(rule))
  unlist(edit @grammar, before)
  @grammar.unlist(node)

  @grammar.join(before, @grammar.first(rule))
  @grammar.join(last, @grammar.next(node))
  free_node(edit @grammar, node)
  spec bypassed = @grammar
  @grammar.free_rule(rule)
  @grown.add(parent)

  @mark_pending(last)
  @mark_pending(before)

  prove if @is_faithful() { identical(@grammar.graph, was.dissolved(node, rule)) }
  proof if @is_faithful() {
    dissolving_keeps_the_meaning(was, @grammar.meaning, node, rule)
  }

  @grammar.meaning = proof_only(@grammar.meaning.dissolved(was, node, rule))
  proof if @is_faithful() { dissolving_makes_two_pairs(was, node, rule) }
  prove @overlooks_no_more_than(old self)
  proof if @is_faithful() { shortcuts.an_edit_keeps_them_right(bypassed, @grammar) }
}

// Gives a node another symbol, which leaves the pairs on both sides of it pending.
fn Editor.rewrite(edit self, node: Node, symbol: Symbol) {
  spec was = old @grammar.graph
  proved require @grammar.is_sound()
  proved require if @is_faithful() {
    was.is_linked() and was.lists_no_twins() and was.symbols.has(node) and symbol != vacant
  }

  claim if succeeds {
    @grammar.became(@grammar.graph, old @grammar) and @overlooks_no_more_than(old self)
  }

  claim if succeeds and @is_faithful() {
    identical(@grammar.graph, was.rewritten(node, symbol))
      and @grammar.graph.is_linked()
      and @grammar.graph.lists_no_twins()
  }

  proof if @is_faithful() { rewriting_makes_two_pairs(was, node, symbol) }

  before = @grammar.previous(node)
  unlist(edit @grammar, before)
  @grammar.unlist(node)
  @grammar.set_symbol(node, symbol)
  @pending.push(node)
  @mark_pending(before)
}

fn free_node(edit grammar: Grammar, node: Node) {
  proved require grammar.is_sound(), shortcuts.are_right_in(grammar)
  proved require if grammar.is_faithful() {
    grammar.graph.symbols.has(node) and grammar.graph.is_outside_index(node)
  }

  claim if succeeds {
    grammar.holds((old grammar.graph).without_node(node), old grammar)
      and shortcuts.are_right_in(grammar)
  }

  shortcuts.bypass(edit grammar, node)
  spec bypassed = grammar
  grammar.free_node(node)
  proof if grammar.is_faithful() { shortcuts.a_bypassed_node_can_go(bypassed, grammar, node) }
}
