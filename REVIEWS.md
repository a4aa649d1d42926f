# Reviews
Bugs 1 to 4 and the backup command have since been mended, and each has a test. The owner has
decided that a merge stays as it is, and that the other questions need no change.

## 2027-01-09, at 463746a
Two bugs, and some gaps for the owner to decide. The examples use `stet build -o reprise`.

### Bug 1: an append or a rename that meets a damaged page of its own draft commits, and ruins the store
The `dd` stands for a drive that drops one write to the draft.

```sh
awk -v days=50 -f test/funicular.awk > log
./reprise init s
head -n 200000 log | ./reprise append s
{
  sed -n 200001,210000p log
  sleep 2
  dd if=/dev/zero of=s/journal.draft bs=4096 seek=18 count=1 conv=notrunc status=none
} | ./reprise --cache-pages 16 append s
```

**Right answer:** exit 3, with the 200,000 events still readable. Rule 7 in NOTES.md says that an
append or a rename that meets a damaged page commits nothing, and `pages` was sound throughout.

**What it did:** it said "page 9 of s/journal.draft fails its checksum" and exited with 3, but it had
committed, and had overwritten part of `pages`. `stats` says 210,000 events. `read` prints none and
exits with 3, and so does a further append. Removing `journal` doesn't help, since `pages` is then
reported as damaged. So the earlier events are lost too, unless there's a backup.

Of the draft's 38 pages, zeroed one at a time, 13 left the store damaged, 15 were refused with the
store intact, and 10 did no harm. A rename with the default cache ends the same way if a page of its
`journal` is zeroed while it waits for a reader. It takes a faulty drive, and no wrong event was seen.

### Bug 2 (minor): an append after a merge can leave a rule of one symbol
```sh
./reprise init t
printf '%s\n' door r3 bell door r3 r3 door bell r3 door | ./reprise append t
./reprise rename t r3 bell
echo bell | ./reprise append t
./reprise routines t
```

**Right answer:** one row for `bell door bell`, which occurs three times, at 2, 5 and 8. README.md
said that no routine is listed twice, and NOTES.md that no rule is kept for nothing. A merge itself
leaves no such rule.

**What it did:** `rules` shows `#3 = #2`, and `routines` counts the occurrences at 5 and 8 twice.

```
rule	times	length	first	events
#1	4	2	0	door bell
#2	3	3	2	bell door bell
#3	2	3	5	bell door bell
```

`check` says `ok`, the events are right, and the rule was still there 400 events later. It came up in
38 of 7,551 small random stores with merges, and in none of 5,068 without.

### For the owner to decide
- **README.md's backup command can leave no new backup, without a word.** If STORE is a link, which
  NOTES.md allows, `flock link cp -r link backup` copies just the link. `check backup` says `ok`,
  but a mistaken merge then changes the "backup" too. And if BACKUP exists, the new copy goes inside
  it, so restoring BACKUP gives the first backup. Should the command guard against both?
- **A merge can't be undone, and looks like any other rename.** It prints only `renamed 4 events`, so
  a slip in NEW goes unnoticed. This is the open question in NOTES.md. Should a merge say so, or
  need an option?
- **Memory grows with the kinds of event.** On a 174 MB store of four million names, with
  `--cache-pages 64`, `count` took 330 MB, `rename` and `count --event` 125 MB, and `find` 13 MB.
  Rule 8 says that a store may be far larger than memory. A logger that puts a time in each line
  would come to this. Does that matter?
- **`routines` can list the same events in two rows,** as two different rules, with no rename. On the
  ten years, 723 runs have more than one row, though the first repeat is 559 lines down. After
  merging 40 old codes into their new names, 2,559 do. Should such rows be added together?
- **An old store that hasn't been converted can still be read wrongly.** With one out-of-date page,
  `read` printed four zero bytes in place of `stop`, and exited with 0. `check` reported it.
  README.md names this gap. Should reading an old store warn that it's unprotected?

### Tried, with nothing else found
- 9,000 random stores with 36,000 renames and merges among their appends, against a plain model of
  `read`, `count`, `find`, `routines`, `rules` and `stats`, with caches down to two pages.
- Merges in 15 shapes of up to four million events, such as deep nesting, long bursts and noise
  logged twice, each in under half a second. On the ten years, 40 merges took at most 0.13 s each.
- 40 odd names, including empty, dashed, not UTF-8 and 131 KB, and the largest numbers for options.
- A minute of two writers and a checker at once, with 274 kills, and a rename that waited 69 s.
- 500 mixtures of the pages from before and after a merge, files cut short, a limit on a file's
  size, closed and full outputs, old stores, a store inside another, and piping one into itself.

The slowest answer on the ten years was `find bell --context 1`, at 22 s for three million lines,
against 1 s without the context.

## 2027-01-09, at 2de4e93
A second look at the same code. It found two more bugs, both with a commit that's left in `journal`,
and one gap for the owner. The examples use `stet build -o reprise`, and `read | sleep` stands for a
slow reader, such as `read | less`.

### Bug 3: an out-of-date journal is taken for the pages' own, and loses events or ruins the store
It needs no faulty drive. Two appends come during one slow read, and a copy is refreshed after each.

```sh
awk -v days=50 -f test/funicular.awk > log
./reprise init s
head -n 200000 log | ./reprise append s
./reprise read s | sleep 8 &
sleep 1
sed -n 200001,200100p log | ./reprise append s   # This stays in the journal.
flock s cp -r s/. backup
sed -n 200101,210000p log | ./reprise append s   # The reader ends, so this reaches the pages.
flock s cp -r s/. backup                         # The earlier journal is still in backup.
./reprise append backup < /dev/null
rm -f backup/journal
./reprise read backup | wc -l
```

**Right answer:** the last append exits with 3 and says to remove `journal`, and then all 210,000
events are there. README.md's way is to copy the whole folder afresh, but NOTES.md covers this one:
a `journal` beside other pages than it was written for "is reported as damage until it's removed".
That's what happens if the reader ends before the second append starts.

**What it did:** the append copied the old journal over the sound `pages`, removed it, and only then
exited with 3. `read` prints no events, and says that page 1 fails its checksum.

With smaller appends, nothing is reported at all:

```sh
./reprise init t
yes bell | head -n 200000 | ./reprise append t
./reprise read t | sleep 8 &
sleep 1
echo go | ./reprise append t
flock t cp -r t/. copy
echo stop | ./reprise append t
flock t cp -r t/. copy
./reprise check copy
echo door | ./reprise append copy
./reprise read copy --from 200000
```

`check` says `ok`, though README.md says that it reports any mixture of two commits. The append
succeeds, and `read` prints `go` and `door`. The committed `stop` was in `copy/pages`, and is gone.

### Bug 4: an append that's refused for a damaged journal first ruins the sound pages
This is close to bug 1, but here the journal was committed whole, and is damaged later, while it
lies on the drive or in a backup. So checking a draft before its commit wouldn't cover it.

```sh
./reprise init u
head -n 200000 log | ./reprise append u
./reprise read u | sleep 8 &
sleep 1
sed -n 200001,210000p log | ./reprise append u   # This stays in the journal.
wait
printf X | dd of=u/journal bs=1 seek=41060 conv=notrunc status=none
./reprise append u < /dev/null
rm u/journal
./reprise read u | wc -l
```

**Right answer:** the append exits with 3 and leaves `pages` alone, so that the first 200,000 events
can still be read. They can if that append is left out. Rule 7 in NOTES.md says that an append that
meets a damaged page commits nothing, and rule 4 that it happens whole or not at all.

**What it did:** it exited with 3, but had overwritten part of `pages`, and `read` prints no events.
That happened for 39 of the journal's 40 pages, with one byte changed in one of them at a time. So
one bad byte in the last commit costs the whole store, as soon as the logger next appends.

### For the owner to decide
- **A FILE that's overwritten during its append can give an event that was never logged.** With six
  million lines of `door-open` overwritten in place by as many of `brake-hot`, the append succeeded,
  and stored some of each and one `door-ohot`. README.md names the assumption that the input doesn't
  change. One that was emptied meanwhile, or replaced by `cp`, was refused with "it's busy". Should
  an append also refuse a file whose bytes have changed?

### Tried, with nothing else found
- 1,336 random stores with 18,700 appends, renames and merges, each followed by `check`, and by
  `read` and `find` against a plain model. About half were killed while they waited for a reader,
  and 3,955 of those began from an earlier one's journal. Caches went down to one page, and about a
  third of the stores began just short of another page of versions or a second directory.
- Every Unicode character in a name given to `find`, and some 600 names made of stray bytes, dashes
  and words such as `--help`, given to `rename`, `find`, `--event` and `--marker`.
- Input from a named pipe, a link, a folder, a file that's half read or growing, a closed or
  non-blocking standard input, and the store's own draft. Odd paths for STORE, and odd numbers.
- An interrupt, a hang-up and a termination in the middle of an append, which committed nothing.
- A line of 500 MB, a stream that nests its rules thousands deep, 30 million events in long bursts,
  and runs of up to five million events for `find`.

The slowest was a store three times the size of the default cache: 20 million events of noise took
86 s to append, 34 s to check and 11 s to merge two kinds.
