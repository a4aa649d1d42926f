import random
import system { FakeDisk, FakeStdout }
import ./samples { appended, double, new_tables }

with Fs, Disk, FileInfo, FileControl = FakeDisk.new(), Stdout = FakeStdout.new()

// With room for one page, each look at another table is a read from the disk.
const store = Store { folder: "store", cache_pages: 1 }

fn disk_reads_of<E>(command: fn() fails E) -> Int {
  before = Disk.read_at_yielding.calls.size
  command()
  Disk.read_at_yielding.calls.size - before
}

// The noise leaves the top rule thousands of symbols long, and many of those are rules.
test "a short stretch at the end of a long rule takes few reads" {
  var rng = random.new(1), noise = List<Text>()
  for _ in 0..6000 { noise.push("e{rng.below(60)}") }
  _ = appended(Grammar { tables: new_tables(cache_pages: 1000) }, noise).tables.commit()

  (range, listing) = (Range { from: 5990, count: 5 }, Listing { top: 9, min_length: 2, show: 9 })
  expect disk_reads_of(() => store.print_counts(Range { from: 0, count: none })) > 5000
  expect disk_reads_of(() => store.print_events(range)) < 400
  expect disk_reads_of(() => store.print_counts(range)) < 400
  expect disk_reads_of(() => store.print_count_of(range, "e1")) < 400
  expect disk_reads_of(() => store.print_routines(range, listing)) < 400
}

// Makes a store of a million days, each of which is one rule of this many different events.
fn store_long_days(size: Int) {
  day = List.filled_by(size, i => "e{i}")
  var grammar = appended(Grammar { tables: new_tables(cache_pages: 1000) }, day + day)
  for _ in 0..19 { double(edit grammar) }
  _ = grammar.tables.commit()
}

// Returns the reads that each further position takes.
fn disk_reads_per_match(run: [Text]) -> Int {
  query = Query {
    range: Range { from: 0, count: none },
    run: run.map(name => copy name.bytes),
    marker: none,
    selection: Selection { limit: 1 },
  }

  few = disk_reads_of(() => store.print_matches(query, context: none))
  more = Query { ..query, selection: Selection { limit: 21 } }
  (disk_reads_of(() => store.print_matches(more, context: none)) - few) / 20
}

// Each day's nodes fill 80 pages.
test "a long rule isn't read again for each position in it" {
  store_long_days(20_000)
  expect disk_reads_per_match(["e10000"]) < 30
  expect disk_reads_per_match(["e9999", "e10000"]) < 30
}

test "a long run isn't compared again for each position" {
  store_long_days(20_000)
  overnight = List.filled_by(3000, i => "e{(19_990 + i) % 20_000}")
  expect disk_reads_per_match(overnight) < 30
}
