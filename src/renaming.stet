// Renames a kind of event. If another kind has the new name, the two are merged. Pairs that were
// different may then be the same, so they're settled just as those of an append are.
part of sequitur

pub fn Editor.rename(edit self, event: Event, name: [u8]) {
  spec was = (old self).contents()
  proved require @keeps_the_rules(), not @is_faithful() or was.catalog.has(event)
  claim if succeeds {
    @keeps_the_rules() and @overlooks_no_more_aliases_than(old self)
  }

  claim if succeeds and @is_faithful() {
    (old self).is_faithful() and @contents().renames(was, was.catalog.name_of(event), name)
  }

  if names.find(edit @grammar.tables, name, @grammar.catalog) is some(other) and other != event {
    @merge(event, other)
  } else {
    names.change(edit @grammar.tables, event, name, edit @grammar.catalog)
    proof if @is_faithful() { a_name_is_changed(was, @contents(), event, name) }
  }
}

fn Editor.merge(edit self, from: Event, to: Event) {
  spec was = (old self).contents()
  proved require @keeps_the_rules(), from != to
  proved require if @is_faithful() { was.catalog.has(from) and was.catalog.has(to) }
  claim if succeeds {
    @keeps_the_rules() and @overlooks_no_more_aliases_than(old self)
  }

  claim if succeeds and @is_faithful() {
    (old self).is_faithful()
      and @contents().renames(was, was.catalog.name_of(from), was.catalog.name_of(to))
  }

  @replace_event(from, to)
  proof if @is_faithful() { two_kinds_are_merged(was, @contents(), from, to) }
  @forget(from)
  @settle_pending()
  @remove_aliases()

  // Nothing is pending, so every pair is listed.
  prove if @is_faithful() { @grammar.graph.lists_every_pair() }
  prove if @is_faithful() { @grammar.graph.has_no_repeated_pair() }
}

// Forgets the name of an event that no node has.
fn Editor.forget(edit self, event: Event) {
  spec was = (old self).contents()
  proved require @is_editable()
  proved require if @is_faithful() { was.catalog.has(event) and not @events().has(event) }
  claim if succeeds { @is_as_tidy_as(old self) }
  claim if succeeds and @is_faithful() { @contents().lines() == was.lines() }

  last = Event(names.count(edit @grammar.tables))
  @replace_event(last, event)
  names.swap_remove(edit @grammar.tables, event, edit @grammar.catalog)
  proof if @is_faithful() { a_spare_name_is_forgotten(was, @contents(), event, last) }
}

// Nothing lists the nodes that have an event, so this looks at them all.
fn Editor.replace_event(edit self, from: Event, to: Event) {
  spec was = old @grammar.graph
  proved require @is_editable()
  proved require if @is_faithful() { @grammar.catalog.has(from) and @grammar.catalog.has(to) }
  claim if succeeds {
    @is_as_tidy_as(old self) and identical(@grammar.catalog, old @grammar.catalog)
  }

  claim if succeeds and @is_faithful() { @events() == replaced((old self).events(), from, to) }

  // No node is past this id, so the loop misses none.
  proof if @is_faithful() { no_node_is_past_the_last(@grammar) }
  last_id = @grammar.tables.counter(:last_node)

  for id in 1..last_id + 1 {
    invariant @grammar.became(@grammar.graph, old @grammar) and @overlooks_no_more_than(old self)
    invariant if @is_faithful() {
      @grammar.graph.is_linked()
        and @grammar.graph.lists_no_twins()
        and @grammar.graph.replaces_in(was, from, to, id)
    }

    if @grammar.symbol(Node(id)) == :event(from) { @rewrite(Node(id), :event(to)) }
  }

  proof if @is_faithful() {
    an_event_is_replaced_in_every_expansion(
      was,
      @grammar.meaning,
      @grammar.graph,
      from,
      to,
      last_id + 1,
    )
  }

  @grammar.meaning = proof_only(@grammar.meaning.replaced(from, to))
  proof if @is_faithful() {
    shortcuts.an_edit_keeps_them_right(old @grammar, @grammar)
    two_kinds_are_merged((old self).contents(), @contents(), from, to)
  }
}
