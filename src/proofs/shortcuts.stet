// What it means for the shortcuts to be right. One that's missing only costs time, so these proofs
// don't ask for any to be there.
part of shortcuts

spec fn is_in_lane(node: Node, lane: Lane) -> Bool {
  opaque

  every lower in 0..lane + 1 { is_picked(node, lower) }
}

spec fn record_of(node: Node, lane: Lane) -> Int {
  opaque

  record(node, lane)
}

proof fn no_record_is_shared(lane: Lane) {
  claim every a: Node {
    every b: Node {
      if is_in_lane(a, lane) and is_in_lane(b, lane) and record_of(a, lane) == record_of(b, lane) {
        a == b
      }
    }
  } by {
    one_node_is_picked(a, b, lane)
  }
}

proof fn one_node_is_picked(a: Node, b: Node, lane: Lane) {
  claim if is_in_lane(a, lane) and is_in_lane(b, lane) and record(a, lane) == record(b, lane) {
    a == b
  }

  if lane > 0 { one_node_is_picked(a, b, lane - 1) }
  if is_in_lane(a, lane) and is_in_lane(b, lane) and record(a, lane) == record(b, lane) {
    prove (u32(a) >> (lane * bits_per_lane)) == (u32(b) >> (lane * bits_per_lane))
  }
}

// The records of one lane.
spec data Trail { lane: Lane, previous: Column, next: Column, spans: Column }

spec fn trail_in(cells: Cells, lane: Lane) -> Trail {
  Trail {
    lane,
    previous: cells.of(previous_field(lane)),
    next: cells.of(next_field(lane)),
    spans: cells.of(span_field(lane)),
  }
}

spec fn trail_of(grammar: Grammar, lane: Lane) -> Trail {
  trail_in(grammar.tables.shadow.cells, lane)
}

spec fn Trail.after(self, node: Node) -> Int { @next.at(record_of(node, @lane)) }
spec fn Trail.before(self, node: Node) -> Int { @previous.at(record_of(node, @lane)) }
spec fn Trail.span(self, node: Node) -> Int { @spans.at(record_of(node, @lane)) }

spec fn Trail.leads(self, from: Node, to: Node) -> Bool {
  is_in_lane(from, @lane) and Int(to) != 0 and @after(from) == Int(to)
}

spec fn Trail.leads_back(self, to: Node, from: Node) -> Bool {
  is_in_lane(to, @lane) and Int(from) != 0 and @before(to) == Int(from)
}

spec fn Trail.avoids(self, node: Node) -> Bool {
  not is_in_lane(node, @lane) or (@after(node) == 0 and @before(node) == 0)
}

// Each shortcut joins two nodes of one rule, and says how many events it skips.
spec fn Trail.is_right(self, symbols: SpecMap<Node, Symbol>, meaning: Meaning) -> Bool {
  opaque

  every from: Node {
    every to: Node {
      @leads(from, to) == @leads_back(to, from)
        and if @leads(from, to) {
          symbols.has(from)
            and symbols.has(to)
            and @span(from) <= Int.max_value()
            and meaning.is_ahead(from, @span(from), to)
        } else {
          true
        }
    }
  }
}

pub spec fn are_right(cells: Cells, symbols: SpecMap<Node, Symbol>, meaning: Meaning) -> Bool {
  every lane: Lane { trail_in(cells, lane).is_right(symbols, meaning) }
}

pub spec fn are_right_in(grammar: Grammar) -> Bool {
  not grammar.is_faithful()
    or are_right(grammar.tables.shadow.cells, grammar.graph.symbols, grammar.meaning)
}

spec fn is_lane_field(field: Field) -> Bool { field.table is :lane_1 | :lane_2 | :lane_3 | :lane_4 }

pub spec fn are_untouched(cells: Cells, earlier: Cells) -> Bool {
  every field: Field {
    if is_lane_field(field) { identical(cells.of(field), earlier.of(field)) }
  }
}

pub spec fn wrote_only_lanes(grammar: Grammar, earlier: Grammar) -> Bool {
  (shadow, was) = (grammar.tables.shadow, earlier.tables.shadow)
  (every field: Field {
    is_lane_field(field) or identical(shadow.cells.of(field), was.cells.of(field))
  })
    and shadow.text == was.text
    and (was.is_faithful or not shadow.is_faithful)
    and grammar.stands_for_the_same_as(earlier)
}

// The one lane that has changed since `earlier` is now this.
spec fn became(grammar: Grammar, trail: Trail, earlier: Grammar) -> Bool {
  wrote_only_lanes(grammar, earlier)
    and identical(trail_of(grammar, trail.lane), trail)
    and every other: Lane {
      other == trail.lane or identical(trail_of(grammar, other), trail_of(earlier, other))
    }
}

spec fn Trail.connected(self, from: Node, to: Node, span: Size) -> Trail {
  Trail {
    ..self,
    previous: @previous.set(record_of(to, @lane), Int(from)),
    next: @next.set(record_of(from, @lane), Int(to)),
    spans: @spans.set(record_of(from, @lane), span),
  }
}

spec fn Trail.disconnected(self, from: Node, to: Node) -> Trail {
  Trail {
    ..self,
    previous: @previous.set(record_of(to, @lane), 0),
    next: @next.set(record_of(from, @lane), 0),
  }
}

proof fn a_shortcut_is_right(
  trail: Trail,
  symbols: SpecMap<Node, Symbol>,
  meaning: Meaning,
  from: Node,
  to: Node,
) {
  require trail.is_right(symbols, meaning), trail.leads(from, to) or trail.leads_back(to, from)
  claim trail.leads(from, to) and trail.leads_back(to, from) and from != to
  claim symbols.has(from) and symbols.has(to) and meaning.is_ahead(from, trail.span(from), to)
}

proof fn can_connect(
  trail: Trail,
  symbols: SpecMap<Node, Symbol>,
  meaning: Meaning,
  from: Node,
  to: Node,
  span: Size,
) {
  require trail.is_right(symbols, meaning), meaning.is_ahead(from, span, to)
  require symbols.has(from), Int(from) != 0, is_in_lane(from, trail.lane), trail.after(from) == 0
  require symbols.has(to), Int(to) != 0, is_in_lane(to, trail.lane), trail.before(to) == 0
  claim trail.connected(from, to, span).is_right(symbols, meaning)

  no_record_is_shared(trail.lane)
}

proof fn can_disconnect(
  trail: Trail,
  symbols: SpecMap<Node, Symbol>,
  meaning: Meaning,
  from: Node,
  to: Node,
) {
  require trail.is_right(symbols, meaning), trail.leads(from, to)
  claim trail.disconnected(from, to).is_right(symbols, meaning)

  no_record_is_shared(trail.lane)
  a_shortcut_is_right(trail, symbols, meaning, from, to)
}

// An edit of the rules that keeps the nodes, and the events between them, keeps the shortcuts
// right.
pub proof fn an_edit_keeps_them_right(earlier: Grammar, grammar: Grammar) {
  require are_right(earlier.tables.shadow.cells, earlier.graph.symbols, earlier.meaning)
  require are_untouched(grammar.tables.shadow.cells, earlier.tables.shadow.cells)
  require every node: Node {
    if earlier.graph.symbols.has(node) { grammar.graph.symbols.has(node) }
  }

  require grammar.meaning.keeps_the_gaps_of(earlier.meaning, earlier.graph.symbols)
  claim are_right(grammar.tables.shadow.cells, grammar.graph.symbols, grammar.meaning)
}

pub spec fn avoid(grammar: Grammar, node: Node) -> Bool {
  every lane: Lane { trail_of(grammar, lane).avoids(node) }
}

pub proof fn a_bypassed_node_can_go(earlier: Grammar, grammar: Grammar, node: Node) {
  require are_right(earlier.tables.shadow.cells, earlier.graph.symbols, earlier.meaning),
    avoid(earlier, node)
  require are_untouched(grammar.tables.shadow.cells, earlier.tables.shadow.cells)
  require every other: Node {
    if other != node and earlier.graph.symbols.has(other) { grammar.graph.symbols.has(other) }
  }

  claim are_right(grammar.tables.shadow.cells, grammar.graph.symbols, earlier.meaning)
}

pub proof fn zeros_are_right(symbols: SpecMap<Node, Symbol>, meaning: Meaning) {
  claim are_right(Cells.zeros(), symbols, meaning)
}

// The rule's expansion from `start` on is that of this node and the ones that follow it.
pub spec fn Place.is_in(self, grammar: Grammar, rule: Rule) -> Bool {
  grammar.graph.symbols.has(@node)
    and grammar.meaning.owner(@node) == rule
    and ends_in(grammar.meaning.body(rule), @start, grammar.meaning.rest(@node))
}
