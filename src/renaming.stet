// Renames a kind of event. If another kind has the new name, the two are merged. Pairs that were
// different may then be the same, so they're settled just as those of an append are.
part of sequitur

pub fn Appender.rename(edit self, event: Event, name: [u8]) {
  if names.find(edit @grammar.tables, name, @grammar.catalog) is some(other) and other != event {
    @replace_event(event, other)
    @forget(event)
    @settle_pending()
  } else {
    names.change(edit @grammar.tables, event, name, edit @grammar.catalog)
  }
}

// Forgets the name of an event that no node has.
fn Appender.forget(edit self, event: Event) {
  last = Event(names.count(edit @grammar.tables))
  @replace_event(last, event)
  names.swap_remove(edit @grammar.tables, event, edit @grammar.catalog)
}

// Nothing lists the nodes that have an event, so this looks at them all.
fn Appender.replace_event(edit self, from: Event, to: Event) {
  for id in 1..=@grammar.tables.counter(:last_node) {
    if @grammar.symbol(Node(id)) == :event(from) { @rewrite(Node(id), :event(to)) }
  }
}

// Gives a node another symbol, which leaves the pairs on both sides of it pending.
fn Appender.rewrite(edit self, node: Node, symbol: Symbol) {
  before = @grammar.previous(node)
  unlist(edit @grammar, before)
  @grammar.unlist(node)
  @grammar.set_symbol(node, symbol)
  @pending.push(node)
  @mark_pending(before)
}
