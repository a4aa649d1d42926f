// Renames a kind of event. If another kind has the new name, the two are merged. Pairs that were
// different may then be the same, so they're settled just as those of an append are.
//
// That can leave a rule whose body is just one symbol, as when two rules come to have the same
// pair. Such an alias would list one routine twice, and hide the pairs that it's in from their
// twins. So each of its uses takes that symbol, and then it's freed.
part of sequitur

pub fn Appender.rename(edit self, event: Event, name: [u8]) {
  if names.find(edit @grammar.tables, name, @grammar.catalog) is some(other) and other != event {
    @replace_event(event, other)
    @forget(event)
    @settle_pending()
    @remove_aliases()
  } else {
    names.change(edit @grammar.tables, event, name, edit @grammar.catalog)
  }
}

// Forgets the name of an event that no node has.
fn Appender.forget(edit self, event: Event) {
  last = Event(names.count(edit @grammar.tables))
  @replace_event(last, event)
  names.swap_remove(edit @grammar.tables, event, edit @grammar.catalog)
}

// Nothing lists the nodes that have an event, so this looks at them all.
fn Appender.replace_event(edit self, from: Event, to: Event) {
  for id in 1..=@grammar.tables.counter(:last_node) {
    if @grammar.symbol(Node(id)) == :event(from) { @rewrite(Node(id), :event(to)) }
  }
}

// A rule that loses an alias may become one. The shortest go first, so that one round is nearly
// always enough, however deeply they're nested.
fn Appender.remove_aliases(edit self) {
  while has_needless_rule(edit @grammar) {
    for (_, rule) in rules_by_length(edit @grammar) {
      if rule != top and @grammar.uses(rule) == 0 { continue }

      @replace_aliases_in(rule)
      @settle_pending()
    }
  }
}

fn has_needless_rule(edit grammar: Grammar) -> Bool {
  for rule in grammar.rules() {
    if rule != top and (grammar.uses(rule) < 2 or only_node(edit grammar, rule) is not none) {
      return true
    }
  }

  false
}

fn rules_by_length(edit grammar: Grammar) -> List<(Size, Rule)> {
  var rules = List<(Size, Rule)>()
  for rule in grammar.rules() { rules.push((grammar.length(:rule(rule)), rule)) }
  rules.sort_by_int(((length, _)) => length)
  rules
}

// Returns the body of an alias, or none for any other rule.
fn only_node(edit grammar: Grammar, rule: Rule) -> Node? {
  :node(node) = grammar.first(rule) else return none
  if grammar.last(rule) == :node(node) { node } else { none }
}

fn Appender.replace_aliases_in(edit self, rule: Rule) {
  var link = @grammar.first(rule)
  while link is :node(node) {
    if @grammar.symbol(node) is :rule(inner) and only_node(edit @grammar, inner) is some(body) {
      @replace_alias(node, inner, body)  // Its symbol may be an alias too.
    } else {
      link = @grammar.next(node)
    }
  }
}

fn Appender.replace_alias(edit self, node: Node, alias: Rule, body: Node) {
  @rewrite(node, @grammar.symbol(body))
  if @grammar.uses(alias) == 0 {
    free_node(edit @grammar, body)
    @grammar.free_rule(alias)
  }
}

// Gives a node another symbol, which leaves the pairs on both sides of it pending.
fn Appender.rewrite(edit self, node: Node, symbol: Symbol) {
  before = @grammar.previous(node)
  unlist(edit @grammar, before)
  @grammar.unlist(node)
  @grammar.set_symbol(node, symbol)
  @pending.push(node)
  @mark_pending(before)
}
