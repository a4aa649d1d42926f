// Renames a kind of event. If another kind has the new name, the two are merged. Pairs that were
// different may then be the same, so they're settled just as those of an append are.
//
// That can leave a rule whose body is just one symbol, as when two rules come to have the same
// pair. Such an alias would list one routine twice, and hide the pairs that it's in from their
// twins. So each of its uses takes that symbol, and then it's freed. A later append can make one
// too, since a merge leaves rules that appending alone wouldn't.
part of sequitur

pub fn Editor.rename(edit self, event: Event, name: [u8]) {
  spec was = (old self).contents()
  proved require @keeps_the_rules(), not @is_faithful() or was.catalog.has(event)
  claim if succeeds {
    @keeps_the_rules() and @overlooks_no_more_aliases_than(old self)
  }

  claim if succeeds and @is_faithful() {
    (old self).is_faithful() and @contents().renames(was, was.catalog.name_of(event), name)
  }

  if names.find(edit @grammar.tables, name, @grammar.catalog) is some(other) and other != event {
    @merge(event, other)
  } else {
    names.change(edit @grammar.tables, event, name, edit @grammar.catalog)
    proof if @is_faithful() { a_name_is_changed(was, @contents(), event, name) }
  }
}

fn Editor.merge(edit self, from: Event, to: Event) {
  spec was = (old self).contents()
  proved require @keeps_the_rules(), from != to
  proved require if @is_faithful() { was.catalog.has(from) and was.catalog.has(to) }
  claim if succeeds {
    @keeps_the_rules() and @overlooks_no_more_aliases_than(old self)
  }

  claim if succeeds and @is_faithful() {
    (old self).is_faithful()
      and @contents().renames(was, was.catalog.name_of(from), was.catalog.name_of(to))
  }

  @replace_event(from, to)
  proof if @is_faithful() { two_kinds_are_merged(was, @contents(), from, to) }
  @forget(from)
  @settle_pending()
  @remove_aliases()

  // Nothing is pending, so every pair is listed.
  prove if @is_faithful() { @grammar.graph.lists_every_pair() }
  prove if @is_faithful() { @grammar.graph.has_no_repeated_pair() }
}

// Forgets the name of an event that no node has.
fn Editor.forget(edit self, event: Event) {
  spec was = (old self).contents()
  proved require @is_editable()
  proved require if @is_faithful() { was.catalog.has(event) and not @events().has(event) }
  claim if succeeds { @is_as_tidy_as(old self) }
  claim if succeeds and @is_faithful() { @contents().lines() == was.lines() }

  last = Event(names.count(edit @grammar.tables))
  @replace_event(last, event)
  names.swap_remove(edit @grammar.tables, event, edit @grammar.catalog)
  proof if @is_faithful() { a_spare_name_is_forgotten(was, @contents(), event, last) }
}

// Nothing lists the nodes that have an event, so this looks at them all.
fn Editor.replace_event(edit self, from: Event, to: Event) {
  spec was = old @grammar.graph
  proved require @is_editable()
  proved require if @is_faithful() { @grammar.catalog.has(from) and @grammar.catalog.has(to) }
  claim if succeeds {
    @is_as_tidy_as(old self) and identical(@grammar.catalog, old @grammar.catalog)
  }

  claim if succeeds and @is_faithful() { @events() == replaced((old self).events(), from, to) }

  // No node is past this id, so the loop misses none.
  proof if @is_faithful() { no_node_is_past_the_last(@grammar) }
  last_id = @grammar.tables.counter(:last_node)

  for id in 1..last_id + 1 {
    invariant @grammar.became(@grammar.graph, old @grammar) and @overlooks_no_more_than(old self)
    invariant if @is_faithful() {
      @grammar.graph.is_linked()
        and @grammar.graph.lists_no_twins()
        and @grammar.graph.replaces_in(was, from, to, id)
    }

    if @grammar.symbol(Node(id)) == :event(from) { @rewrite(Node(id), :event(to)) }
  }

  proof if @is_faithful() {
    an_event_is_replaced_in_every_expansion(
      was,
      @grammar.meaning,
      @grammar.graph,
      from,
      to,
      last_id + 1,
    )
  }

  @grammar.meaning = proof_only(@grammar.meaning.replaced(from, to))
  proof if @is_faithful() {
    shortcuts.an_edit_keeps_them_right(old @grammar, @grammar)
    two_kinds_are_merged((old self).contents(), @contents(), from, to)
  }
}

// A rule that loses an alias may become one. The shortest go first, so that one round is nearly
// always enough, however deeply they're nested.
fn Editor.remove_aliases(edit self) {
  proved require @is_editable(), @pending.is_empty()
  claim if succeeds { @follows(old self) and @pending.is_empty() }
  claim if succeeds and @is_faithful() {
    @grammar.graph.has_no_underused_rule() and @grammar.graph.has_no_alias()
  }

  while has_needless_rule(edit @grammar) {
    invariant @follows(old self) and @is_editable() and @pending.is_empty()

    for (_, rule) in rules_by_length(edit @grammar) {
      proof if @is_faithful() and not @grammar.graph.rules.has(rule) {
        no_use_is_made_up(@grammar.graph, rule)
      }

      if rule != top and @grammar.uses(rule) == 0 { continue }

      @replace_aliases_in(rule)
      @settle_pending()
    }
  }

  @has_made_alias = false
}

fn has_needless_rule(edit grammar: Grammar) -> Bool {
  spec graph = (old grammar).graph
  claim if succeeds { grammar.only_read_since(old grammar) }
  claim if succeeds and grammar.is_trusted() and graph.has_no_unused_rule() and not result {
    graph.has_no_underused_rule() and graph.has_no_alias()
  }

  rules = grammar.rules()
  for at, rule in rules {
    invariant if grammar.is_trusted() {
      every done in rules[..at] { not graph.is_underused(done) and not graph.has_alias(done) }
    }

    if rule != top and (grammar.uses(rule) < 2 or only_node(edit grammar, rule) is not none) {
      return true
    }
  }

  prove every rule: Rule {
    if grammar.is_trusted()
        and graph.has_no_unused_rule()
        and graph.rules.has(rule)
        and rule != top {
      rules.has(rule)
    }
  }

  false
}

fn rules_by_length(edit grammar: Grammar) -> List<(Size, Rule)> {
  claim if succeeds { grammar.only_read_since(old grammar) }

  var rules = List<(Size, Rule)>()
  for rule in grammar.rules() { rules.push((grammar.length(:rule(rule)), rule)) }
  rules.sort_by_int(((length, _)) => length)
  rules
}

// Returns the body of an alias, or none for any other rule.
fn only_node(edit grammar: Grammar, rule: Rule) -> Node? {
  claim if succeeds { grammar.only_read_since(old grammar) }
  claim if succeeds and grammar.has_whole_rule(rule) and result is some(body) {
    grammar.graph.is_alias(rule, body)
  }

  claim if succeeds and grammar.is_trusted() and result is none {
    not grammar.graph.has_alias(rule)
  }

  :node(node) = grammar.first(rule) else return none
  if grammar.last(rule) == :node(node) { node } else { none }
}

fn Editor.replace_aliases_in(edit self, rule: Rule) {
  proved require @is_editable(), not @is_faithful() or @grammar.graph.rules.has(rule)
  claim if succeeds { @follows(old self) and @is_editable() }

  var link = @grammar.first(rule)
  while link is :node(node) {
    if @grammar.symbol(node) is :rule(inner) and only_node(edit @grammar, inner) is some(body) {
      @replace_alias(node, inner, body)  // Its symbol may be an alias too.
    } else {
      link = @grammar.next(node)
    }
  }
}

fn Editor.replace_alias(edit self, node: Node, alias: Rule, body: Node) {
  spec was = old @grammar.graph
  proved require @is_editable()
  proved require if @is_faithful() {
    was.symbols.get(node) == :rule(alias) and was.is_alias(alias, body)
  }

  claim if succeeds { @follows(old self) and @is_editable() }
  claim if succeeds and @is_faithful() { @grammar.graph.symbols.has(node) }

  proof if @is_faithful() { neighbors(was, @grammar.meaning, :end(alias)) }

  symbol = @grammar.symbol(body)
  @rewrite(node, symbol)
  proof if @is_faithful() {
    an_alias_means_its_symbol(was, @grammar.meaning, node, alias, body, symbol)
    shortcuts.an_edit_keeps_them_right(old @grammar, @grammar)
  }

  prove @follows(old self)
  if @grammar.uses(alias) == 0 { @free_alias(alias, body) }
}

fn Editor.free_alias(edit self, alias: Rule, body: Node) {
  spec was = old @grammar.graph
  proved require @is_whole()
  proved require if @is_faithful() {
    was.rules.has(alias) and alias != top and was.is_alias(alias, body) and was.uses(alias) == 0
  }

  claim if succeeds {
    @follows(old self) and identical(@grammar.graph, was.without_node(body).without_rule(alias))
  }

  proof if @is_faithful() { an_unused_alias_can_go(was, @grammar.meaning, alias, body) }

  free_node(edit @grammar, body)
  spec bypassed = @grammar
  @grammar.free_rule(alias)
  proof if @is_faithful() { shortcuts.an_edit_keeps_them_right(bypassed, @grammar) }
}

// Gives a node another symbol, which leaves the pairs on both sides of it pending.
fn Editor.rewrite(edit self, node: Node, symbol: Symbol) {
  spec was = old @grammar.graph
  proved require @grammar.is_sound()
  proved require if @is_faithful() {
    was.is_linked() and was.lists_no_twins() and was.symbols.has(node) and symbol != vacant
  }

  claim if succeeds {
    @grammar.became(@grammar.graph, old @grammar) and @overlooks_no_more_than(old self)
  }

  claim if succeeds and @is_faithful() {
    identical(@grammar.graph, was.rewritten(node, symbol))
      and @grammar.graph.is_linked()
      and @grammar.graph.lists_no_twins()
  }

  proof if @is_faithful() { rewriting_makes_two_pairs(was, node, symbol) }

  before = @grammar.previous(node)
  unlist(edit @grammar, before)
  @grammar.unlist(node)
  @grammar.set_symbol(node, symbol)
  @pending.push(node)
  @mark_pending(before)
}
