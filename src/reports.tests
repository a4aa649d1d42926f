import random
import system { FakeDisk, FakeStdout }
import ./samples { appended, disk_reads_of, new_tables }

with Fs, Disk, FileInfo, FileControl = FakeDisk.new(), Stdout = FakeStdout.new()

// With room for one page, each look at another table is a read from the disk.
const cramped = Store { folder: "store", cache_pages: 1 }

// The noise leaves the top rule thousands of symbols long, and many of those are rules.
test "a short stretch at the end of a long rule takes few reads" {
  var rng = random.new(1), noise = List<Text>()
  for _ in 0..6000 { noise.push("e{rng.below(60)}") }
  _ = appended(Grammar { tables: new_tables(cache_pages: 1000) }, noise).tables.commit()

  (range, listing) = (Range { from: 5990, count: 5 }, Listing { top: 9, min_length: 2, show: 9 })
  expect disk_reads_of(() => print_counts(cramped, Range { from: 0, count: none })) > 5000
  expect disk_reads_of(() => print_events(cramped, range)) < 400
  expect disk_reads_of(() => print_counts(cramped, range)) < 400
  expect disk_reads_of(() => print_count_of(cramped, range, "e1")) < 400
  expect disk_reads_of(() => print_routines(cramped, range, listing)) < 400
}
