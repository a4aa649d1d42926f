import system { FakeDisk }
import ./plain { Bodies, expect_grammar_of }
import ./samples { Piece, appended, bodies_of, letters, new_tables, open_tables, stream_of }

with Fs, Disk, FileInfo, FileControl = FakeDisk.new()

// Shows the top rule, with each other one in brackets.
fn outline(bodies: Bodies, rule: Int) -> Text {
  bodies[rule]
    .map(item => match item {
      :word(word) => copy word
      :rule(inner) => "[{outline(bodies, inner)}]"
    })
    .join("")
}

fn outline_of(text: Str) -> Text {
  var grammar = appended(Grammar { tables: open_tables() }, letters(text))
  outline(bodies_of(edit grammar), 0)
}

test "the grammars that Sequitur is known to make" {
  _ = new_tables()
  expect outline_of("") == ""
  expect outline_of("abcdbc") == "a[bc]d[bc]"
  expect outline_of("abcdbcabcd") == "[a[bc]d][bc][a[bc]d]"
  expect outline_of("abcdeabcde") == "[abcde][abcde]"
  expect outline_of("aaa") == "aaa"
  expect outline_of("aaaa") == "[aa][aa]"
  expect outline_of("aaaaaaaa") == "[[aa][aa]][[aa][aa]]"

  // The "bb" that's left of "bbb" has to be found after its first b has gone into a rule.
  expect outline_of("abbbabcbb") == "[ab][bb][ab]c[bb]"
}

test "every stream of nine events of two kinds keeps the rules" {
  _ = new_tables()
  for bits in 0..1 << 9 {
    events: List<Text> = List.filled_by(9, i => if ((bits >> i) & 1) == 0 { "a" } else { "b" })
    var grammar = appended(Grammar { tables: open_tables() }, events)
    expect_grammar_of(bodies_of(edit grammar), events)
  }
}

test "the rules hold at every commit" (batches: List<List<Piece>>) {
  _ = new_tables()
  var pieces = List<Piece>(), done = 0
  for batch in batches {
    pieces.extend(batch)
    events = stream_of(pieces)
    _ = appended(Grammar { tables: open_tables() }, events[done..]).tables.commit()
    done = events.size

    var grammar = Grammar { tables: open_tables() }
    expect_grammar_of(bodies_of(edit grammar), events)
    expect grammar.event_count() == events.size
  }
}
