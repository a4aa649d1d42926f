import io
import random
import system { FakeDisk }
import ./audit
import ./plain { Bodies, expect_grammar_of, with_name_changed }
import ./samples {
  Piece, appended, bodies_of, disk_reads_of, letters, long_stream, new_tables, open_tables, renamed,
  stream_of,
}

with Fs, Disk, FileInfo, FileControl = FakeDisk.new()

// Shows the top rule, with each other one in brackets.
fn outline(bodies: Bodies, rule: Int) -> Text {
  bodies[rule]
    .map(item => match item {
      :word(word) => copy word
      :rule(inner) => "[{outline(bodies, inner)}]"
    })
    .join("")
}

fn outline_of(text: Str) -> Text {
  var grammar = appended(Grammar { tables: open_tables() }, letters(text))
  outline(bodies_of(edit grammar), 0)
}

test "the grammars that Sequitur is known to make" {
  _ = new_tables()
  expect outline_of("") == ""
  expect outline_of("abcdbc") == "a[bc]d[bc]"
  expect outline_of("abcdbcabcd") == "[a[bc]d][bc][a[bc]d]"
  expect outline_of("abcdeabcde") == "[abcde][abcde]"
  expect outline_of("aaa") == "aaa"
  expect outline_of("aaaa") == "[aa][aa]"
  expect outline_of("aaaaaaaa") == "[[aa][aa]][[aa][aa]]"

  // The "bb" that's left of "bbb" has to be found after its first b has gone into a rule.
  expect outline_of("abbbabcbb") == "[ab][bb][ab]c[bb]"
}

test "every stream of nine events of two kinds keeps the rules" {
  _ = new_tables()
  for bits in 0..1 << 9 {
    events: List<Text> = List.filled_by(9, i => if ((bits >> i) & 1) == 0 { "a" } else { "b" })
    var grammar = appended(Grammar { tables: open_tables() }, events)
    expect_grammar_of(bodies_of(edit grammar), events)
  }
}

test "the rules hold at every commit" (batches: List<List<Piece>>) {
  _ = new_tables()
  var pieces = List<Piece>(), done = 0
  for batch in batches {
    pieces.extend(batch)
    events = stream_of(pieces)
    _ = appended(Grammar { tables: open_tables() }, events[done..]).tables.commit()
    done = events.size

    var grammar = Grammar { tables: open_tables() }
    expect_grammar_of(bodies_of(edit grammar), events)
    expect grammar.event_count() == events.size
  }
}

fn expect_to_hold(edit grammar: Grammar, events: [Text]) {
  bodies = bodies_of(edit grammar)
  expect_grammar_of(bodies, events)
  expect bodies.all((rule, body) => rule == 0 or body.size >= 2)
  expect names.count(edit grammar.tables) == Set.of(events).size
  audit.verify(edit grammar)
}

// Shows the grammar once each x has become an a.
fn merged_outline_of(text: Str) -> Text {
  var grammar = renamed(appended(Grammar { tables: open_tables() }, letters(text)), "x", "a")
  expect_to_hold(edit grammar, letters(text.replace("x", "a")))
  outline(bodies_of(edit grammar), 0)
}

test "a merge makes one rule of those that have become the same" {
  _ = new_tables()
  expect merged_outline_of("abxb") == "[ab][ab]"
  expect merged_outline_of("axax") == "[aa][aa]"
  expect merged_outline_of("ab1ab2xb3xb") == "[ab]1[ab]2[ab]3[ab]"
  expect merged_outline_of("ab1xb2xb") == "[ab]1[ab]2[ab]"
  expect merged_outline_of("abc1abc2xbc3xbc") == "[abc]1[abc]2[abc]3[abc]"
  expect merged_outline_of("ab1abc2abc3xb4xbc5xbc") == "[ab]1[[ab]c]2[[ab]c]3[ab]4[[ab]c]5[[ab]c]"
}

test "two histories that differ in one name are merged into one" (pieces: List<Piece>) {
  before = stream_of(pieces + [:letter(:a)])
  after = with_name_changed(before, "a", "x")
  var grammar = renamed(appended(Grammar { tables: new_tables() }, before + after), "a", "x")
  expect_to_hold(edit grammar, after + after)
}

test "every stream of seven events of three kinds keeps the rules when two are merged" {
  _ = new_tables()
  for code in 0..Int(3).pow(7) {
    events: List<Text> = List.filled_by(7, i => "{code / Int(3).pow(i) % 3}")
    if not events.has("0") { continue }

    var grammar = renamed(appended(Grammar { tables: open_tables() }, events), "0", "1")
    expect_to_hold(edit grammar, with_name_changed(events, "0", "1"))
  }
}

// Only about one such store in a few hundred goes on to make a rule's whole body a twin.
test "the rules hold after each event that follows a merge" {
  var rng = random.new(1)
  _ = new_tables()
  for _ in 0..1000 {
    logged: List<Text> = List.filled_by(6 + rng.below(20), _ => "{rng.below(3)}") + ["0"]
    var grammar = renamed(appended(Grammar { tables: open_tables() }, logged), "0", "1")
    var events = with_name_changed(logged, "0", "1")
    for _ in 0..4 {
      events.push("{1 + rng.below(2)}")
      grammar = appended(grammar, events.last_items(1))
      expect_to_hold(edit grammar, events)
    }
  }
}

type NewName = a | b | c | d | e
type Day { logged: List<Piece>, pick: u8, new_name: NewName }

test "the rules hold after any appends and renames" (days: List<Day>) {
  var grammar = Grammar { tables: new_tables() }, events = List<Text>()
  for day in days {
    grammar = appended(grammar, stream_of(day.logged))
    events.append(stream_of(day.logged))
    expect_to_hold(edit grammar, events)
    if events.is_empty() { continue }

    from = copy events[Int(day.pick) % events.size]
    grammar = renamed(grammar, from, day.new_name.name)
    events = with_name_changed(events, from, day.new_name.name)
    expect_to_hold(edit grammar, events)
  }
}

test "long rules keep their shortcuts while their kinds are merged into one" (seed: u64) {
  var events = long_stream(seed, 600), grammar = appended(Grammar { tables: new_tables() }, events)
  for name in Set.of(events).keys() {
    grammar = renamed(grammar, name, "e0")
    events = with_name_changed(events, name, "e0")
    audit.verify(edit grammar)
    expect plain.expand(bodies_of(edit grammar), 0) == events
  }

  expect_to_hold(edit grammar, events)
}

// Returns the reads that it takes to merge two nests of rules, each of which is in the next.
fn disk_reads_to_merge(depth: Int) -> Int {
  var events = List<Text>()
  for core in ["a", "x"] {
    for size in 1..=depth {
      events.append(List.filled_by(size, i => "e{size - i}") + [core, "{core}{size}"])
    }
  }

  io.remove_tree("store")
  _ = appended(Grammar { tables: new_tables() }, events).tables.commit()
  disk_reads_of(() => {
    _ = renamed(Grammar { tables: open_tables(cache_pages: 1) }, "x", "a")
  })
}

test "a merge doesn't read the rules again for each level of nesting" {
  expect disk_reads_to_merge(80) < 5 * disk_reads_to_merge(20)
}
