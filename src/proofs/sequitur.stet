// What holds of an Editor between the edits of a cascade.
part of sequitur

pub spec fn Editor.is_faithful(self) -> Bool { @grammar.is_faithful() }

pub spec fn Editor.contents(self) -> Contents { @grammar.contents() }

pub spec fn Editor.keeps_the_rules(self) -> Bool {
  @pending.is_empty() and (not @is_faithful() or @contents().keeps_the_rules())
}

spec fn Editor.events(self) -> [Event] { @contents().events() }

spec fn Editor.is_whole(self) -> Bool { not @is_faithful() or @contents().is_whole() }

// A rule may be down to one use, while it's an alias that's being replaced.
spec fn Editor.is_editable(self) -> Bool {
  @is_whole() and (not @is_faithful() or @grammar.graph.has_no_unused_rule())
}

// A pair that's neither listed nor pending, so that nothing would notice its twin.
spec fn Editor.overlooks_pair(self, node: Node) -> Bool {
  @grammar.graph.is_unlisted_pair(node) and not @pending.has(node)
}

// An alias that would be committed, since nothing says to remove it.
pub spec fn Editor.overlooks_alias(self, rule: Rule) -> Bool {
  @grammar.graph.has_alias(rule) and not @has_made_alias
}

pub spec fn Editor.overlooks_no_more_aliases_than(self, earlier: Editor) -> Bool {
  not @is_faithful() or every rule: Rule {
    if @overlooks_alias(rule) { earlier.overlooks_alias(rule) }
  }
}

// It has lost sight of no pair and no alias.
spec fn Editor.overlooks_no_more_than(self, earlier: Editor) -> Bool {
  @overlooks_no_more_aliases_than(earlier)
    and (not @is_faithful() or every node: Node {
      if @overlooks_pair(node) { earlier.overlooks_pair(node) }
    })
}

// It's whole, has lost sight of no pair or alias, and has left no rule underused.
spec fn Editor.is_as_tidy_as(self, earlier: Editor) -> Bool {
  @is_whole()
    and @overlooks_no_more_than(earlier)
    and if @is_faithful() {
      earlier.is_faithful() and @grammar.graph.is_as_well_used_as(earlier.grammar.graph)
    } else {
      true
    }
}

// It's still whole, with the same events and names, and has lost sight of no pair or alias.
spec fn Editor.follows(self, earlier: Editor) -> Bool {
  @is_whole()
    and @overlooks_no_more_than(earlier)
    and identical(@grammar.catalog, earlier.grammar.catalog)
    and if @is_faithful() { earlier.is_faithful() and @events() == earlier.events() } else { true }
}
