import system { FakeDisk }
import ./failure { StoreError }
import ./plain { expand, positions_of }
import ./samples {
  Piece, RunChoice, appended, bodies_of, double, letters, new_tables, pattern_of, pick_run,
  stream_of,
}

with Fs, Disk, FileInfo, FileControl = FakeDisk.new()

fn search_for(edit grammar: Grammar, run: [Text]) -> Search {
  pattern = pattern_of(edit grammar, run)
  Search(edit grammar, pattern, marker: none)
}

test "each summary is what expanding and comparing gives" (pieces: List<Piece>, choice: RunChoice) {
  events = stream_of(pieces)
  run = pick_run(events, choice)
  var grammar = appended(Grammar { tables: new_tables() }, events)
  search = search_for(edit grammar, run)
  bodies = bodies_of(edit grammar)
  expect search.summaries.size == bodies.size
  for rule, summary in search.summaries {
    expanded = expand(bodies, Int(rule))
    expect summary.length == expanded.size and summary.found == positions_of(run, expanded).size
  }
}

test "a long run is counted among a trillion events" {
  var grammar = appended(Grammar { tables: new_tables() }, letters("abab"))
  for _ in 0..38 { double(edit grammar) }
  expect search_for(edit grammar, letters("ba".repeat(2500))).summaries[top].found
    == (1 << 39) - 2500
  expect search_for(edit grammar, letters("ba".repeat(2500) + "a")).summaries[top].found == 0
}

// An unversioned store's checksums can't show that its pages are from different commits.
test "rules that go round in a circle are damage, and not an endless search" {
  var grammar = appended(Grammar { tables: new_tables() }, letters("abab"))
  :node(use) = grammar.first(top) else panic("the top rule has two symbols")
  :rule(rule) = grammar.symbol(use) else panic("both are one rule")
  :node(node) = grammar.first(rule) else panic("it has a body")
  if each(true, false) {
    grammar.set_symbol(node, :rule(rule))
  } else {
    grammar.join(:node(node), :node(node))
  }

  expect search_for(edit grammar, ["a"]) fails StoreError.damaged(_)
}
