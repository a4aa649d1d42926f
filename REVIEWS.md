# Reviews

## 2027-01-09, at 463746a
Two bugs, and some gaps for the owner to decide. The examples use `stet build -o reprise`.

### Bug 1: an append or a rename that meets a damaged page of its own draft commits, and ruins the store
The `dd` stands for a drive that drops one write to the draft.

```sh
awk -v days=50 -f test/funicular.awk > log
./reprise init s
head -n 200000 log | ./reprise append s
{
  sed -n 200001,210000p log
  sleep 2
  dd if=/dev/zero of=s/journal.draft bs=4096 seek=18 count=1 conv=notrunc status=none
} | ./reprise --cache-pages 16 append s
```

**Right answer:** exit 3, with the 200,000 events still readable. Rule 7 in NOTES.md says that an
append or a rename that meets a damaged page commits nothing, and `pages` was sound throughout.

**What it did:** it said "page 9 of s/journal.draft fails its checksum" and exited with 3, but it had
committed, and had overwritten part of `pages`. `stats` says 210,000 events. `read` prints none and
exits with 3, and so does a further append. Removing `journal` doesn't help, since `pages` is then
reported as damaged. So the earlier events are lost too, unless there's a backup.

Of the draft's 38 pages, zeroed one at a time, 13 left the store damaged, 15 were refused with the
store intact, and 10 did no harm. A rename with the default cache ends the same way if a page of its
`journal` is zeroed while it waits for a reader. It takes a faulty drive, and no wrong event was seen.

### Bug 2 (minor): an append after a merge can leave a rule of one symbol
```sh
./reprise init t
printf '%s\n' door r3 bell door r3 r3 door bell r3 door | ./reprise append t
./reprise rename t r3 bell
echo bell | ./reprise append t
./reprise routines t
```

**Right answer:** one row for `bell door bell`, which occurs three times, at 2, 5 and 8. README.md
said that no routine is listed twice, and NOTES.md that no rule is kept for nothing. A merge itself
leaves no such rule.

**What it did:** `rules` shows `#3 = #2`, and `routines` counts the occurrences at 5 and 8 twice.

```
rule	times	length	first	events
#1	4	2	0	door bell
#2	3	3	2	bell door bell
#3	2	3	5	bell door bell
```

`check` says `ok`, the events are right, and the rule was still there 400 events later. It came up in
38 of 7,551 small random stores with merges, and in none of 5,068 without.

### For the owner to decide
- **README.md's backup command can leave no new backup, without a word.** If STORE is a link, which
  NOTES.md allows, `flock link cp -r link backup` copies just the link. `check backup` says `ok`,
  but a mistaken merge then changes the "backup" too. And if BACKUP exists, the new copy goes inside
  it, so restoring BACKUP gives the first backup. Should the command guard against both?
- **A merge can't be undone, and looks like any other rename.** It prints only `renamed 4 events`, so
  a slip in NEW goes unnoticed. This is the open question in NOTES.md. Should a merge say so, or
  need an option?
- **Memory grows with the kinds of event.** On a 174 MB store of four million names, with
  `--cache-pages 64`, `count` took 330 MB, `rename` and `count --event` 125 MB, and `find` 13 MB.
  Rule 8 says that a store may be far larger than memory. A logger that puts a time in each line
  would come to this. Does that matter?
- **`routines` can list the same events in two rows,** as two different rules, with no rename. On the
  ten years, 723 runs have more than one row, though the first repeat is 559 lines down. After
  merging 40 old codes into their new names, 2,559 do. Should such rows be added together?
- **An old store that hasn't been converted can still be read wrongly.** With one out-of-date page,
  `read` printed four zero bytes in place of `stop`, and exited with 0. `check` reported it.
  README.md names this gap. Should reading an old store warn that it's unprotected?

### Tried, with nothing else found
- 9,000 random stores with 36,000 renames and merges among their appends, against a plain model of
  `read`, `count`, `find`, `routines`, `rules` and `stats`, with caches down to two pages.
- Merges in 15 shapes of up to four million events, such as deep nesting, long bursts and noise
  logged twice, each in under half a second. On the ten years, 40 merges took at most 0.13 s each.
- 40 odd names, including empty, dashed, not UTF-8 and 131 KB, and the largest numbers for options.
- A minute of two writers and a checker at once, with 274 kills, and a rename that waited 69 s.
- 500 mixtures of the pages from before and after a merge, files cut short, a limit on a file's
  size, closed and full outputs, old stores, a store inside another, and piping one into itself.

The slowest answer on the ten years was `find bell --context 1`, at 22 s for three million lines,
against 1 s without the context.
