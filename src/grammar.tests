import system { FakeDisk }
import ./samples { new_tables }

with Fs, Disk, FileInfo, FileControl = FakeDisk.new()

const door = Symbol.event(Event(1))
const bell = Symbol.event(Event(2))

test "a rule knows its body, its length and its uses" {
  var grammar = Grammar { tables: new_tables() }
  expect grammar.first(top) == :end(top) and grammar.event_count() == 0

  inner = grammar.new_rule((door, bell))
  outer = grammar.new_rule((:rule(inner), :rule(inner)))
  expect grammar.length(:rule(outer)) == 4 and grammar.uses(inner) == 2

  :node(first) = grammar.first(outer) else panic("a new rule has a body")
  expect grammar.previous(first) == :end(outer) and grammar.next(first) == grammar.last(outer)
  grammar.set_symbol(first, door)
  expect grammar.pair(first) == (door, Symbol.rule(inner)) and grammar.uses(inner) == 1
}

test "a pair is found while it's listed, however the index grows" {
  var grammar = Grammar { tables: new_tables() }
  :node(node) = grammar.first(grammar.new_rule((door, bell))) else panic("a new rule has a body")
  grammar.list(node, (door, bell))
  for _ in 0..40 {
    _ = grammar.new_node(door)
    expect grammar.find_pair((door, bell), _ => true) == node
    expect grammar.find_pair((door, door), _ => true) is none
  }

  grammar.unlist(node)
  expect grammar.find_pair((door, bell), _ => true) is none
}

test "freed records are used again" {
  var grammar = Grammar { tables: new_tables() }
  rule = grammar.new_rule((door, bell))
  node = grammar.new_node(:rule(rule))
  grammar.free_node(node)
  expect grammar.is_free(node) and grammar.uses(rule) == 0

  grammar.free_rule(rule)
  expect grammar.new_node(bell) == node and grammar.new_rule((bell, door)) == rule
}
