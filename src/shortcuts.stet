// Finds a position in a long rule without going through all of its nodes, as a skip list does.
//
// One node in 32 is in the first lane, one in 32 of those is in the second too, and so on. In each
// of its lanes, a node has a shortcut to the next node of its rule that's in that lane, with the
// number of events between their starts. A node's id decides its lanes, so it needs no pointer.
//
// Replacing a pair doesn't move the start of any node that's left, and a rule only gains nodes at
// its ends. So a cascade just has to `bypass` the nodes that it frees, and the shortcuts that are
// missing can wait for the commit.
part proofs/shortcuts

import splitmix
import ./failure { damaged }
import ./grammar { Grammar, Node, Rule, Symbol }
import ./layout { Field, Table }
import ./proofs/meaning { Meaning, ends_in, gaps_add_up, neighbors }
import ./proofs/shadow { Cells, Column }

const lane_tables = [Table.lane_1, :lane_2, :lane_3, :lane_4]
const lane_count = 4
const bits_per_lane = 5

type Lane = Int where 0 <= it < lane_count

pub data Place { node: Node, start: Size }

// Returns how many lanes a node is in.
fn height(node: Node) -> Int {
  claim 0 <= result <= lane_count
  claim every lane: Lane { is_in_lane(node, lane) == (lane < result) }

  for lane in 0..lane_count {
    if not is_picked(node, lane) { return lane }
  }

  lane_count
}

// Each block of ids has one node in the lane. It's picked by a hash, since a repetitive stream may
// give one rule every other id, or every fourth.
fn is_picked(node: Node, lane: Lane) -> Bool {
  pick = splitmix.mix(u64(record(node, lane) * lane_count + lane) +% splitmix.increment)
  pick % (1 << bits_per_lane) == (u64(node) >> (lane * bits_per_lane)) % (1 << bits_per_lane)
}

// Returns the number of a node's block, which is also that of its record in the lane's table.
fn record(node: Node, lane: Lane) -> Int { Int(node) >> ((lane + 1) * bits_per_lane) }

// In these two fields, 0 means that there's no such node.
fn previous_field(lane: Lane) -> Field { Field { table: lane_tables[lane], offset: 0 } }
fn next_field(lane: Lane) -> Field { Field { table: lane_tables[lane], offset: 4 } }
fn span_field(lane: Lane) -> Field { Field { table: lane_tables[lane], offset: 8 } }

fn previous_in(edit grammar: Grammar, lane: Lane, node: Node) -> Node? {
  claim if succeeds { grammar.only_read_since(old grammar) }
  claim if succeeds and grammar.is_faithful() {
    trail_of(grammar, lane).before(node) == Int(result else Node(0)) and result != Node(0)
  }

  id = grammar.tables.get_id(previous_field(lane), record(node, lane))
  if id == 0 { none } else { Node(id) }
}

// Returns where a node's shortcut in this lane leads.
fn follow(edit grammar: Grammar, lane: Lane, from: Place) -> Place? {
  claim if succeeds { grammar.only_read_since(old grammar) }
  claim if succeeds and result is some(to) { to.start >= from.start and Int(to.node) != 0 }
  claim if succeeds and grammar.is_faithful() {
    trail = trail_of(grammar, lane)
    match result {
      some(to) =>
        trail.after(from.node) == Int(to.node) and to.start == from.start + trail.span(from.node)
      none => trail.after(from.node) == 0
    }
  }

  id = grammar.tables.get_id(next_field(lane), record(from.node, lane))
  if id == 0 { return none }

  span = grammar.tables.get_long(span_field(lane), record(from.node, lane))
  Place { node: Node(id), start: from.start + span }
}

fn connect(edit grammar: Grammar, lane: Lane, from: Node, to: Node, span: Size) {
  claim if succeeds {
    became(grammar, trail_of(old grammar, lane).connected(from, to, span), old grammar)
  }

  grammar.tables.set(next_field(lane), record(from, lane), u32(to))
  grammar.tables.set_long(span_field(lane), record(from, lane), span)
  grammar.tables.set(previous_field(lane), record(to, lane), u32(from))
}

fn disconnect(edit grammar: Grammar, lane: Lane, from: Node, to: Node) {
  claim if succeeds {
    became(grammar, trail_of(old grammar, lane).disconnected(from, to), old grammar)
  }

  grammar.tables.set(next_field(lane), record(from, lane), 0)
  grammar.tables.set(previous_field(lane), record(to, lane), 0)
}

// Takes a node that's about to be freed out of its lanes.
pub fn bypass(edit grammar: Grammar, node: Node) {
  proved require are_right_in(grammar)
  claim if succeeds {
    wrote_only_lanes(grammar, old grammar) and are_right_in(grammar)
  }

  claim if succeeds and grammar.is_faithful() { avoid(grammar, node) }

  for lane in 0..height(node) {
    invariant wrote_only_lanes(grammar, old grammar) and are_right_in(grammar)
    invariant every done: Lane {
      if done < lane and grammar.is_faithful() { trail_of(grammar, done).avoids(node) }
    }

    bypass_in(edit grammar, lane, node)
  }
}

fn bypass_in(edit grammar: Grammar, lane: Lane, node: Node) {
  spec symbols = (old grammar).graph.symbols
  spec meaning = (old grammar).meaning
  proved require is_in_lane(node, lane)
  proved require not grammar.is_faithful() or trail_of(grammar, lane).is_right(symbols, meaning)
  claim if succeeds { became(grammar, trail_of(grammar, lane), old grammar) }
  claim if succeeds and grammar.is_faithful() {
    trail_of(grammar, lane).is_right(symbols, meaning) and trail_of(grammar, lane).avoids(node)
  }

  proof no_record_is_shared(lane)
  after = follow(edit grammar, lane, Place { node, start: 0 })
  if after is some(next) {
    proof if grammar.is_faithful() {
      a_shortcut_is_right(trail_of(grammar, lane), symbols, meaning, node, next.node)
    }

    disconnect(edit grammar, lane, node, next.node)
  }

  before = previous_in(edit grammar, lane, node) else return
  span = grammar.tables.get_long(span_field(lane), record(before, lane))
  proof if grammar.is_faithful() {
    a_shortcut_is_right(trail_of(grammar, lane), symbols, meaning, before, node)
    can_disconnect(trail_of(grammar, lane), symbols, meaning, before, node)
  }

  disconnect(edit grammar, lane, before, node)
  if after is some(next) {
    total: Size = span + next.start
    proof if grammar.is_faithful() {
      gaps_add_up(meaning, before, span, node, next.start, next.node)
      can_connect(trail_of(grammar, lane), symbols, meaning, before, next.node, total)
    }

    connect(edit grammar, lane, before, next.node, total)
  }
}

fn first_place(edit grammar: Grammar, rule: Rule) -> Place? {
  claim if succeeds { grammar.only_read_since(old grammar) }
  claim if succeeds and grammar.has_whole_rule(rule) and result is some(place) {
    place.start == 0 and place.is_in(grammar, rule)
  }

  proof if grammar.has_whole_rule(rule) { neighbors(grammar.graph, grammar.meaning, :end(rule)) }
  if grammar.first(rule) is :node(node) { Place { node, start: 0 } } else { none }
}

// Returns the farthest place that one step reaches without passing `limit`.
fn advance(edit grammar: Grammar, from: Place, limit: Size) -> Place? {
  claim if succeeds { grammar.only_read_since(old grammar) }
  claim if succeeds and result is some(to) { from.start <= to.start <= limit }
  claim if succeeds and grammar.is_whole() and grammar.graph.symbols.has(from.node) {
    match result {
      some(to) => grammar.graph.symbols.has(to.node)
        and grammar.meaning.is_ahead(from.node, to.start - from.start, to.node)
      none => grammar.graph.next(:node(from.node)) is :end(_)
        or from.start + grammar.meaning.of(grammar.graph.symbols[from.node]).size > limit
    }
  }

  for lane in reverse 0..height(from.node) {
    if follow(edit grammar, lane, from) is some(to) and to.start <= limit {
      proof if grammar.is_whole() {
        a_shortcut_is_right(
          trail_of(grammar, lane),
          grammar.graph.symbols,
          grammar.meaning,
          from.node,
          to.node,
        )
      }

      return to
    }
  }

  proof if grammar.is_whole() and grammar.graph.symbols.has(from.node) {
    neighbors(grammar.graph, grammar.meaning, :node(from.node))
  }

  :node(node) = grammar.next(from.node) else return none
  start = from.start + grammar.length(grammar.symbol(from.node))
  if start <= limit { Place { node, start } } else { none }
}

// Adds the shortcuts that a rule lacks. It takes those that are there, so it skips the old nodes.
pub fn complete(edit grammar: Grammar, rule: Rule) {
  proved require not grammar.is_faithful() or grammar.has_whole_rule(rule)
  claim if succeeds {
    wrote_only_lanes(grammar, old grammar) and are_right_in(grammar)
  }

  length = grammar.length(:rule(rule))
  var latest: [Place?; lane_count] = [none; lane_count], next = first_place(edit grammar, rule)
  while next is some(place) {
    invariant wrote_only_lanes(grammar, old grammar) and are_right_in(grammar)
    invariant if grammar.is_faithful() and next is some(ahead) {
      ahead.is_in(grammar, rule) and every lane: Lane {
        if latest[lane] is some(from) {
          from.is_in(grammar, rule) and is_in_lane(from.node, lane) and from.start < ahead.start
        }
      }
    }

    spec arrived = grammar
    for lane in 0..height(place.node) {
      invariant wrote_only_lanes(grammar, arrived) and are_right_in(grammar)
      invariant every other: Lane {
        if grammar.is_faithful() and latest[other] is some(from) {
          from.is_in(grammar, rule)
            and is_in_lane(from.node, other)
            and (from.start < place.start or (other < lane and from == place))
        }
      }

      if latest[lane] is some(from) { fill_gap(edit grammar, lane, from, place, proof_only(rule)) }

      latest[lane] = place
    }

    next = advance(edit grammar, place, length)
  }
}

// Connects two places of a rule, unless either has its shortcut already.
fn fill_gap(edit grammar: Grammar, lane: Lane, from: Place, to: Place, rule: ProofOnly<Rule>) {
  proved require are_right_in(grammar)
  proved require if grammar.is_faithful() {
    from.is_in(grammar, rule)
      and to.is_in(grammar, rule)
      and from.start < to.start
      and is_in_lane(from.node, lane)
      and is_in_lane(to.node, lane)
      and not grammar.graph.symbols.has(Node(0))
  }

  claim if succeeds {
    wrote_only_lanes(grammar, old grammar) and are_right_in(grammar)
  }

  if follow(edit grammar, lane, from) is none and previous_in(edit grammar, lane, to.node) is none {
    span: Size = to.start - from.start
    proof if grammar.is_faithful() {
      can_connect(
        trail_of(grammar, lane),
        grammar.graph.symbols,
        grammar.meaning,
        from.node,
        to.node,
        span,
      )
    }

    connect(edit grammar, lane, from.node, to.node, span)
  }
}

// Returns the node of a rule that covers this offset.
pub fn seek(edit grammar: Grammar, rule: Rule, offset: Size) -> Place {
  claim if succeeds { grammar.only_read_since(old grammar) }
  claim if succeeds and grammar.has_whole_rule(rule) and offset < grammar.meaning.body(rule).size {
    result.is_in(grammar, rule)
      and result.start
        <= offset
        < result.start + grammar.meaning.of(grammar.graph.symbols[result.node]).size
  }

  var place = first_place(edit grammar, rule) else fail damaged("rule {rule} has no body")
  while advance(edit grammar, place, offset) is some(next) {
    invariant if grammar.has_whole_rule(rule) {
      place.is_in(grammar, rule) and place.start <= offset
    }

    place = next
  }

  proof if grammar.has_whole_rule(rule) {
    neighbors(grammar.graph, grammar.meaning, :node(place.node))
  }

  place
}

// Checks one rule's shortcuts against its places, which it's shown in order.
pub type Verifier { latest: [Place?; lane_count] = [none; lane_count] }

pub fn Verifier.new() -> Verifier { Verifier {} }

pub fn Verifier.visit(edit self, edit grammar: Grammar, place: Place) {
  claim if succeeds { grammar.only_read_since(old grammar) }

  for lane in 0..height(place.node) {
    if previous_in(edit grammar, lane, place.node) != @latest[lane]?.node {
      fail damaged("node {place.node} has a wrong shortcut")
    }

    @expect_next(edit grammar, lane, place)
    @latest[lane] = place
  }
}

pub fn Verifier.finish(self, edit grammar: Grammar) {
  claim if succeeds { grammar.only_read_since(old grammar) }

  for lane in 0..lane_count { @expect_next(edit grammar, lane, none) }
}

fn Verifier.expect_next(self, edit grammar: Grammar, lane: Lane, next: Place?) {
  if @latest[lane] is some(from) and follow(edit grammar, lane, from) != next {
    fail damaged("node {from.node} has a wrong shortcut")
  }
}
