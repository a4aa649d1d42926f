// What holds of an Appender between the edits of a cascade.
part of sequitur

pub spec fn Appender.is_faithful(self) -> Bool { @grammar.is_faithful() }

pub spec fn Appender.contents(self) -> Contents { @grammar.contents() }

pub spec fn Appender.keeps_the_rules(self) -> Bool {
  not @is_faithful() or @contents().keeps_the_rules()
}

spec fn Appender.events(self) -> [Event] { @contents().events() }

spec fn Appender.is_whole(self) -> Bool { not @is_faithful() or @contents().is_whole() }

// A pair that's neither listed nor pending, so that nothing would notice its twin.
spec fn Appender.overlooks(self, node: Node) -> Bool {
  @grammar.graph.is_unlisted_pair(node) and not @pending.has(node)
}

spec fn Appender.overlooks_no_more_than(self, earlier: Appender) -> Bool {
  not @is_faithful() or every node: Node {
    if @overlooks(node) { earlier.overlooks(node) }
  }
}

// It's still whole, with the same events and names, and has lost sight of no pair.
spec fn Appender.follows(self, earlier: Appender) -> Bool {
  @is_whole()
    and @overlooks_no_more_than(earlier)
    and identical(@grammar.catalog, earlier.grammar.catalog)
    and if @is_faithful() { earlier.is_faithful() and @events() == earlier.events() } else { true }
}
