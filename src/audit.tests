import system { FakeDisk }
import ./failure { StoreError }
import ./layout { Field, Table }
import ./samples { Piece, appended, letters, long_stream, new_tables, stream_of }

with Fs, Disk, FileInfo, FileControl = FakeDisk.new()

fn grammar_of(events: [Text]) -> Grammar { appended(Grammar { tables: new_tables() }, events) }

// Returns what the audit finds wrong.
fn finding(edit grammar: Grammar) -> Text {
  verify(edit grammar) catch StoreError.damaged(problem) { return problem }
  "nothing"
}

fn node_at(edit grammar: Grammar, position: Size) -> Node {
  shortcuts.seek(edit grammar, top, position).node
}

test "a grammar passes the audit after every event" (pieces: List<Piece>) {
  var grammar = grammar_of([])
  for event in stream_of(pieces).first_items(60) {
    grammar = appended(grammar, [event])
    expect finding(edit grammar) == "nothing"
  }
}

test "a grammar with long rules passes the audit" (seed: u64) {
  var grammar = grammar_of(long_stream(seed, 1000))
  expect finding(edit grammar) == "nothing"
}

test "a pair that occurs twice is found" {
  var grammar = grammar_of(letters("abcad"))
  (fourth, fifth) = (node_at(edit grammar, 3), node_at(edit grammar, 4))
  b = grammar.symbol(node_at(edit grammar, 1))
  grammar.unlist(fourth)
  grammar.set_symbol(fifth, b)
  grammar.list(fourth, (grammar.symbol(fourth), b))
  expect finding(edit grammar) == "the pair at node 1 occurs twice"
}

test "a rule that's used once is found" {
  var grammar = grammar_of(letters("abcab"))
  grammar.set_symbol(node_at(edit grammar, 3), grammar.symbol(node_at(edit grammar, 2)))
  expect finding(edit grammar) == "rule 1 is used only once"
}

test "a wrong count of uses is found, and so is a dangling rule" {
  var grammar = grammar_of(letters("abcab"))
  uses = Field { table: :rules, offset: 8 }
  grammar.tables.set(uses, 1, 3)
  expect finding(edit grammar) == "rule 1 has the wrong count of uses"

  grammar.tables.set(uses, 1, 0)
  expect finding(edit grammar) == "a rule uses rule 1, which is dangling"
}

test "records that were lost are found" {
  var grammar = grammar_of(letters("abcab"))
  _ = grammar.new_node(grammar.symbol(node_at(edit grammar, 2)))
  expect finding(edit grammar) == "a node is neither used nor free"

  _ = grammar.tables.new_id(:last_rule)
  expect finding(edit grammar) == "a rule is neither used nor free"
}

// These stand for a bug, since the checksums would catch a failing disk.
test "a change to any link, count or length is found" {
  var grammar = grammar_of(letters("abcdbcabcdxaaay") + List.filled_by(150, i => "e{i}"))
  for (table, first, last) in [
    (Table.nodes, 1, 12),
    (:rules, 0, 1),
    (:names, 1, 3),
    (:pair_buckets, 0, 5),
    (:name_buckets, 0, 5),
    (:lane_1, 1, 2),
  ] {
    for record in first..=last {
      for offset in 0..table.record_size by 4 {
        // Nothing uses the top rule, so its count is never read.
        if (table, record, offset) == (Table.rules, 0, 8) { continue }

        field = Field { table, offset }
        was = grammar.tables.get(field, record)
        grammar.tables.set(field, record, was ^ 2)
        expect finding(edit grammar) != "nothing"
        grammar.tables.set(field, record, was)
      }
    }
  }

  expect finding(edit grammar) == "nothing"
}
