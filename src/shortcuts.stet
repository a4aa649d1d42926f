// Finds a position in a long rule without going through all of its nodes, as a skip list does.
//
// One node in 32 is in the first lane, one in 32 of those is in the second too, and so on. In each
// of its lanes, a node has a shortcut to the next node of its rule that's in that lane, with the
// number of events between their starts. A node's id decides its lanes, so it needs no pointer.
//
// Replacing a pair doesn't move the start of any node that's left, and a rule only gains nodes at
// its ends. So a cascade just has to `bypass` the nodes that it frees, and the shortcuts that are
// missing can wait for the commit.
import splitmix
import ./failure { damaged }
import ./grammar { Grammar, Node, Rule }
import ./tables { Field, Table }

const lane_tables = [Table.lane_1, :lane_2, :lane_3, :lane_4]
const lane_count = 4
const bits_per_lane = 5

type Lane = Int where 0 <= it < lane_count

pub data Place { node: Node, start: Size }

// Returns how many lanes a node is in. Each block of ids has one node in the lane. It's picked by a
// hash, since a repetitive stream may give one rule every other id, or every fourth.
fn height(node: Node) -> Int {
  claim 0 <= result <= lane_count

  for lane in 0..lane_count {
    pick = splitmix.mix(u64(record(node, lane) * lane_count + lane) +% splitmix.increment)
    if ((pick ^ (u64(node) >> (lane * bits_per_lane))) % (1 << bits_per_lane)) != 0 { return lane }
  }

  lane_count
}

// Returns the number of a node's block, which is also that of its record in the lane's table.
fn record(node: Node, lane: Lane) -> Int { Int(node) >> ((lane + 1) * bits_per_lane) }

// In these two fields, 0 means that there's no such node.
fn previous_field(lane: Lane) -> Field { Field { table: lane_tables[lane], offset: 0 } }
fn next_field(lane: Lane) -> Field { Field { table: lane_tables[lane], offset: 4 } }
fn span_field(lane: Lane) -> Field { Field { table: lane_tables[lane], offset: 8 } }

pub spec fn wrote_only_lanes(grammar: Grammar, earlier: Grammar) -> Bool {
  (shadow, was) = (grammar.tables.shadow, earlier.tables.shadow)
  (every field: Field {
    field.table is :lane_1 | :lane_2 | :lane_3 | :lane_4
      or identical(shadow.cells.of(field), was.cells.of(field))
  })
    and shadow.text == was.text
    and (was.is_faithful or not shadow.is_faithful)
    and grammar.stands_for_the_same_as(earlier)
}

fn previous_in(edit grammar: Grammar, lane: Lane, node: Node) -> Node? {
  claim if succeeds { grammar.only_read_since(old grammar) }

  id = grammar.tables.get_id(previous_field(lane), record(node, lane))
  if id == 0 { none } else { Node(id) }
}

// Returns where a node's shortcut in this lane leads.
fn follow(edit grammar: Grammar, lane: Lane, from: Place) -> Place? {
  claim if succeeds { grammar.only_read_since(old grammar) }

  id = grammar.tables.get_id(next_field(lane), record(from.node, lane))
  if id == 0 { return none }

  span = grammar.tables.get_long(span_field(lane), record(from.node, lane))
  Place { node: Node(id), start: from.start + span }
}

fn connect(edit grammar: Grammar, lane: Lane, from: Node, to: Node, span: Size) {
  claim if succeeds { wrote_only_lanes(grammar, old grammar) }

  grammar.tables.set(next_field(lane), record(from, lane), u32(to))
  grammar.tables.set_long(span_field(lane), record(from, lane), span)
  grammar.tables.set(previous_field(lane), record(to, lane), u32(from))
}

fn disconnect(edit grammar: Grammar, lane: Lane, from: Node, to: Node) {
  claim if succeeds { wrote_only_lanes(grammar, old grammar) }

  grammar.tables.set(next_field(lane), record(from, lane), 0)
  grammar.tables.set(previous_field(lane), record(to, lane), 0)
}

// Takes a node that's about to be freed out of its lanes.
pub fn bypass(edit grammar: Grammar, node: Node) {
  claim if succeeds { wrote_only_lanes(grammar, old grammar) }

  for lane in 0..height(node) {
    invariant wrote_only_lanes(grammar, old grammar)

    after = follow(edit grammar, lane, Place { node, start: 0 })
    if after is some(next) { disconnect(edit grammar, lane, node, next.node) }

    before = previous_in(edit grammar, lane, node) else continue
    span = grammar.tables.get_long(span_field(lane), record(before, lane))
    disconnect(edit grammar, lane, before, node)
    if after is some(next) {
      connect(edit grammar, lane, before, next.node, span + next.start)
    }
  }
}

fn first_place(edit grammar: Grammar, rule: Rule) -> Place? {
  claim if succeeds { grammar.only_read_since(old grammar) }

  if grammar.first(rule) is :node(node) { Place { node, start: 0 } } else { none }
}

// Returns the farthest place that one step reaches without passing `limit`.
fn advance(edit grammar: Grammar, from: Place, limit: Size) -> Place? {
  claim if succeeds { grammar.only_read_since(old grammar) }
  claim if succeeds and result is some(to) { from.start <= to.start <= limit }

  for lane in reverse 0..height(from.node) {
    invariant grammar.only_read_since(old grammar)

    if follow(edit grammar, lane, from) is some(to) and to.start <= limit { return to }
  }

  :node(node) = grammar.next(from.node) else return none
  start = from.start + grammar.length(grammar.symbol(from.node))
  if start <= limit { Place { node, start } } else { none }
}

// Adds the shortcuts that a rule lacks. It takes those that are there, so it skips the old nodes.
pub fn complete(edit grammar: Grammar, rule: Rule) {
  claim if succeeds { wrote_only_lanes(grammar, old grammar) }

  length = grammar.length(:rule(rule))
  var latest: [Place?; lane_count] = [none; lane_count], next = first_place(edit grammar, rule)
  while next is some(place) {
    invariant wrote_only_lanes(grammar, old grammar)

    for lane in 0..height(place.node) {
      invariant wrote_only_lanes(grammar, old grammar)

      if latest[lane] is some(from) and follow(edit grammar, lane, from) is none {
        connect(edit grammar, lane, from.node, place.node, place.start - from.start)
      }

      latest[lane] = place
    }

    next = advance(edit grammar, place, length)
  }
}

// Returns the node of a rule that covers this offset.
pub fn seek(edit grammar: Grammar, rule: Rule, offset: Size) -> Place {
  claim if succeeds { grammar.only_read_since(old grammar) }

  var place = first_place(edit grammar, rule) else fail damaged("rule {rule} has no body")
  while advance(edit grammar, place, offset) is some(next) {
    invariant grammar.only_read_since(old grammar)

    place = next
  }

  place
}

// Checks one rule's shortcuts against its places, which it's shown in order.
pub type Verifier { latest: [Place?; lane_count] = [none; lane_count] }

pub fn Verifier.new() -> Verifier { Verifier {} }

pub fn Verifier.visit(edit self, edit grammar: Grammar, place: Place) {
  for lane in 0..height(place.node) {
    if previous_in(edit grammar, lane, place.node) != @latest[lane]?.node {
      fail damaged("node {place.node} has a wrong shortcut")
    }

    @expect_next(edit grammar, lane, place)
    @latest[lane] = place
  }
}

pub fn Verifier.finish(self, edit grammar: Grammar) {
  for lane in 0..lane_count { @expect_next(edit grammar, lane, none) }
}

fn Verifier.expect_next(self, edit grammar: Grammar, lane: Lane, next: Place?) {
  if @latest[lane] is some(from) and follow(edit grammar, lane, from) != next {
    fail damaged("node {from.node} has a wrong shortcut")
  }
}
