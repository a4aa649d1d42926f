import system { FakeDisk, FakeStdout }
import ./samples { appended, disk_reads_of, double, new_tables }

with Fs, Disk, FileInfo, FileControl = FakeDisk.new(), Stdout = FakeStdout.new()

// With room for one page, each look at another table is a read from the disk.
const cramped = Store { folder: "store", cache_pages: 1 }

// Makes a store of a million days, each of which is one rule of this many different events.
fn store_long_days(size: Int) {
  day = List.filled_by(size, i => "e{i}")
  var grammar = appended(Grammar { tables: new_tables(cache_pages: 1000) }, day + day)
  for _ in 0..19 { double(edit grammar) }
  _ = grammar.tables.commit()
}

// Returns the reads that each further position takes.
fn disk_reads_per_match(run: [Text]) -> Int {
  query = Query {
    range: Range { from: 0, count: none },
    run: run.map(name => copy name.bytes),
    marker: none,
    selection: Selection { limit: 1 },
  }

  few = disk_reads_of(() => print_matches(cramped, query, context: none))
  more = Query { ..query, selection: Selection { limit: 21 } }
  (disk_reads_of(() => print_matches(cramped, more, context: none)) - few) / 20
}

// Each day's nodes fill 80 pages.
test "a long rule isn't read again for each position in it" {
  store_long_days(20_000)
  expect disk_reads_per_match(["e10000"]) < 30
  expect disk_reads_per_match(["e9999", "e10000"]) < 30
}

test "a long run isn't compared again for each position" {
  store_long_days(20_000)
  overnight = List.filled_by(3000, i => "e{(19_990 + i) % 20_000}")
  expect disk_reads_per_match(overnight) < 30
}
