# reprise

Keeps years of repetitive events on a small drive. By the Sequitur method, a pair of symbols that's
seen twice becomes a rule, and a rule that's used once is dissolved. The rules, their counts of uses
and the index of pairs live in journaled pages, and are rewritten in place. Any stretch can be read
or counted without expanding the rest.

## Running it
Build it with `stet build -o reprise`. A store is a folder, and an event is a line.

```console
$ ./reprise init store
$ printf '%s\n' door bell brake go bell brake door bell brake go | ./reprise append store
appended 10 events, for a total of 10
$ ./reprise read store --from 3 --count 2
go
bell
$ ./reprise count store
3	bell
3	brake
2	door
2	go
$ ./reprise routines store
rule	times	length	first	events
#1	3	2	1	bell brake
#3	2	4	0	door bell brake go
$ ./reprise rules store
#0 = #3 #1 #3
#1 = bell brake
#3 = door #1 go
$ ./reprise check store
ok
```

| Command | What it does |
|-|-|
| `init STORE` | Makes an empty store. |
| `append STORE [FILE]` | Adds the lines of a file or of standard input, in one commit. With `--at N` it refuses unless the store has exactly N events, which makes a retry safe. |
| `read STORE` | Prints events. |
| `count STORE` | Counts each kind of event, or with `--event NAME` just one. |
| `routines STORE` | Lists the `--top 10` commonest rules of at least `--min-length 2` events, with the position where each first occurs, and its first `--show 12` events. |
| `rules STORE` | Prints every rule. `#0` is the top one. |
| `stats STORE` | Prints the numbers of events, kinds, rules, symbols and bytes. |
| `check STORE` | Verifies every page, rule, count and index. |

`read`, `count` and `routines` take `--from POSITION`, which counts from 0, and `--count EVENTS`.
`--cache-pages N` sets how many 4 KB pages any command keeps in memory, 64 MB of them by default.

The exit code is 0 for success, 1 for a refusal or a disk error that left the events as they were,
2 for a wrong command line, and 3 for a damaged store. It's 4 if the disk failed at the moment of a
commit. After that or a kill, `stats` tells whether the events went in.

Ten years of a made-up funicular (test/funicular.awk) are 16 million events, or 151 MB of text. They
take 4.8 MB, and about 12 seconds to append. Reading at any position then takes a few milliseconds,
and counting all of it under a tenth of a second. Events that never repeat take 20 bytes each, plus
about 16 and its text for each new name.

## How it works
Each module's first lines describe its part of the format.

| Layer | In src/ |
|-|-|
| Checksummed pages, a journal that's committed by a rename, and a bounded cache | page, journal, page_file, cache |
| Growing tables of records, and hash indexes over them | tables, hash_index, names |
| Linked rules, the Sequitur method, and a skip list over each rule's positions | grammar, sequitur, shortcuts |
| Queries | stretch, walk, tally, routines, audit |
| The command | main, commands, notation |

## What's proved
- An append commits at most once, never after an event failed to be read or added, and reports
  success only after that commit.
- A commit syncs the journal before it renames it, and syncs that name before it succeeds. Applying
  a journal overwrites no page until its name is synced, and removes it only once the pages are
  synced. That these steps are enough to survive a crash is only tested.
- A stretch is refused exactly when it goes past the end, and is otherwise neither shortened nor
  moved. Finding its events is only tested.
- Of the routines that were found and are long enough, the list has as many as were asked for, or
  all of them, with the commonest first, and leaves out none that's commoner. Finding and counting
  them is only tested.
- A symbol or a link decodes to what was encoded, and a new bucket of an index takes keys only from
  the one bucket that's split.

## What's checked at run time
Each page's checksum is tested whenever it's read from a file. That can't notice a drive that hands
back an older version of the same page. `check` looks for the contradictions that would leave.

## What's only tested
- **Exact events, no repeated pair and no underused or dangling rule.** Generated streams are
  compared with a plain list and a plain check of the rules, at every commit. A script does the same
  for the ten years.
- **Whole appends.** Simulations try a kill, a power cut and a failing disk at each file operation,
  including in the middle of a cascade, and run commands at the same time. A script kills real runs.
- **True counts.** They're compared with expanding and counting.
- **No needless expansion.** Tests count the steps to a position in a long rule, and count a
  trillion events.
