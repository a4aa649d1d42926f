import random
import system { FakeDisk, FakeStdout }
import ./samples { appended, new_tables }

with Fs, Disk, FileInfo, FileControl = FakeDisk.new(), Stdout = FakeStdout.new()

// With room for one page, each look at another table is a read from the disk.
const store = Store { folder: "store", cache_pages: 1 }

fn disk_reads_of<E>(command: fn() fails E) -> Int {
  before = Disk.read_at_yielding.calls.size
  command()
  Disk.read_at_yielding.calls.size - before
}

// The noise leaves the top rule thousands of symbols long, and many of those are rules.
test "a short stretch at the end of a long rule takes few reads" {
  var rng = random.new(1), noise = List<Text>()
  for _ in 0..6000 { noise.push("e{rng.below(60)}") }
  _ = appended(Grammar { tables: new_tables(cache_pages: 1000) }, noise).tables.commit()

  (range, listing) = (Range { from: 5990, count: 5 }, Listing { top: 9, min_length: 2, show: 9 })
  expect disk_reads_of(() => store.print_counts(Range { from: 0, count: none })) > 5000
  expect disk_reads_of(() => store.print_events(range)) < 400
  expect disk_reads_of(() => store.print_counts(range)) < 400
  expect disk_reads_of(() => store.print_count_of(range, "e1")) < 400
  expect disk_reads_of(() => store.print_routines(range, listing)) < 400
}
