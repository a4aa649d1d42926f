# reprise

`reprise` keeps years of repetitive events on a small drive. It was made for a funicular that logs
nearly the same door, brake and bell events on every trip. It stores each repeated routine only
once, and you can still read, count or search any part of the log without unpacking the rest.

## Running it
Build it with `stet build -o reprise`. A *store* is a folder, and an *event* is a line of text. This
makes a store, adds ten events to it, and asks about them.

```console
$ ./reprise init store
$ printf '%s\n' door bell brake go bell brake door bell brake go | ./reprise append store
appended 10 events, for a total of 10
$ ./reprise read store --from 3 --count 2
go
bell
$ ./reprise count store
3	bell
3	brake
2	door
2	go
$ ./reprise routines store
rule	times	length	first	events
#1	3	2	1	bell brake
#3	2	4	0	door bell brake go
$ ./reprise rules store
#0 = #3 #1 #3
#1 = bell brake
#3 = door #1 go
```

Each routine is stored as a *rule*, which is a list of *symbols*. A symbol is an event or another
rule. The top rule, `#0`, stands for the whole log.

| Command | What it does |
|-|-|
| `init STORE` | Makes an empty store. |
| `append STORE [FILE]` | Adds the lines of a file or of standard input. With `--at N` it refuses unless the store has exactly N events, which makes a retry safe. |
| `read STORE` | Prints events. |
| `count STORE` | Counts each kind of event, or with `--event NAME` just one. |
| `find STORE [EVENT...]` | Prints each position where those events begin, one straight after another. |
| `routines STORE` | Lists the `--top 10` commonest rules of at least `--min-length 2` events, with the position where each is first used, and its first `--show 12` events. |
| `rename STORE OLD NEW` | Gives every event that's named OLD the name NEW. If NEW is in use, this *merges* the two kinds, which **can't be undone.** |
| `rules STORE` | Prints every rule. |
| `stats STORE` | Prints the numbers of events, kinds, rules, symbols and bytes. |
| `check STORE` | Verifies the whole store, and prints `ok`. |

`read`, `count`, `find` and `routines` can keep to a *stretch* of the log, with `--from POSITION`
and `--count EVENTS`. Positions count from 0. A store is made of 4 KB pages, and `--cache-pages N`
sets how many of them a command keeps in memory, which is 64 MB by default.

An append or a rename makes one *commit*, so it goes in whole or not at all. An input whose last
line has no line feed is refused.

| Exit code | What it means |
|-|-|
| 0 | The command succeeded. An append or a rename that commits but can't print only warns. |
| 1 | The command was refused, or the disk failed, and the events are as they were. |
| 2 | The command line was wrong. |
| 3 | The store is damaged. See [Damage](#damage). |
| 4 | The disk failed at the moment of a commit. After that or a kill, `stats` tells whether the events went in, and `count --event OLD` whether a rename did. |

## What's proved
`stet prove --thorough` proves that these hold for an empty store, and that every append and rename
keeps them true.
- **You get back the exact events.** After an append, the rules expand to the events that were
  there, and then every line of the input, byte for byte and in order. After a rename, they expand
  to the events that were there, with NEW in place of each OLD and no other change.
- **Nothing is stored twice.** No adjacent pair of symbols occurs twice without overlapping, and no
  two kinds of event have the same name.
- **Every rule but the top one is used at least twice,** and its stored count of uses is true. A
  merge checks for two uses every time, and doesn't commit until each rule has them.
- **No *alias* is made,** which is a rule of one symbol other than the top one. An append or a merge
  that makes one on the way checks every rule, and doesn't commit until none is left.
- **Nothing dangles.** Every rule that's used exists, and no link or shortcut leads to a free
  record.

These answers are proved too.
- `read` prints exactly the events of the stretch that was asked for, in order, one on each line. A
  stretch is refused exactly when it goes past the end, and is never shortened or moved.
- The numbers that `count` works out are what expanding and counting would give, and the number
  that `rename` reports is that of the events that were named OLD.
- `find` misses no occurrence and invents none. Its total, its counts of markers, and its positions
  in either order after any skip and limit, are what comparing at every position would give.
- Of the rules that it found and that are long enough, `routines` lists the commonest first, then
  the longest, then the earliest. It lists as many as were asked for, if there are that many, and
  no rule twice.

[More about the proofs](#more-about-the-proofs) covers commits, pages and memory.

## What's only tested
`stet test --thorough --scripts` tests what the proofs leave out.
- **Stored data reads back.** The proofs assume that each field of the store's tables reads back
  what was last written to it, in any run, and that new tables read as zeros. A fault in the disk,
  the cache or the layout of the fields would leave them passing. So each table is compared with a
  plain model, and the rules above are also checked on generated logs and on ten years of trips.
- **A crash leaves a command done or not done.** Simulations try a kill, a power cut and a failing
  disk at each file operation, and scripts kill real runs.
- **Damage is reported.** Commands are run on mixtures of pages from several commits, on damaged and
  out-of-date journals, and on older files.
- **Commands can run side by side.** A slow reader holds an append up for only a few seconds, and
  goes on seeing the commit that it opened. An append stays with its store if that's moved.
- **A command ends,** and doesn't panic or call a sound store damaged. The proofs are only about
  what's committed or printed.
- **Options and input reach the proved code,** and its answers reach the output and the exit code.
  That includes sorting and printing the counts, and for `find`, reading the run from standard
  input, the layout of a line and the events of `--context`.
- **The other answers are right.** Those are the rules that `routines` finds and their counts, what
  `rules`, `stats` and `check` print, and that OLD is no longer a kind after a merge.
- **Nothing is expanded needlessly.** Every command is run on a store of over a trillion events, and
  reads from the disk are counted. It's proved only that `read` makes one walk, of just its stretch,
  that `find` takes fewer events than its run has each time that it compares the start of a rule,
  and that nothing else walks through single events, except to print a routine or a context.

## Finding a run
A crew that logs `new-day` can find the day of a fault, and then read that day.

```console
$ ./reprise init log
$ printf '%s\n' new-day door go new-day door fault-7 go new-day door | ./reprise append log
appended 9 events, for a total of 9
$ ./reprise find log fault-7 --marker new-day --context 2
5	2	new-day door	go new-day
$ ./reprise find log new-day --skip 1 --limit 2
3
7
$ ./reprise read log --from 3 --count 4
new-day
door
fault-7
go
```

The fault is at position 5, on day 2. Skipping the one day before that gives the starts of days 2
and 3, so day 2 has 7 - 3 events. The last day has no next one, so read it without `--count`.

Names match whole, byte for byte, and occurrences may overlap. An EVENT that starts with a dash has
to follow `--`. With no EVENT, the run is the lines of standard input, which can't be empty, so
`read` can be piped in. A run that never occurs, or has an unknown name, prints nothing and exits
with 0.

| Option | What it does |
|-|-|
| `--from`, `--count` | Keep the occurrences that lie wholly in this stretch. Positions still count from the start of the store. |
| `--backward` | Gives the latest first. |
| `--skip N`, `--limit N` | Leave out the first N in that order, and print at most N of the rest. |
| `--marker NAME` | Adds a tab, and the number of NAME events from the start of the store up to and including the position. |
| `--context N` | Adds a tab, the N events before the occurrence, a tab and the N after it, quoted as by `routines`. There are fewer at the ends of the store. |
| `--total` | Prints only the number of occurrences in the stretch. Of these options, it goes only with `--from` and `--count`. |

`find` may give more occurrences than `routines` does, and earlier ones, since that counts the uses
of a rule. The same events may also be split between other rules, or have a second rule with a row
of its own.

## Renaming a kind of event
```console
$ ./reprise init codes
$ printf '%s\n' r3 bell fault-5 r3 bell door-open bell | ./reprise append codes
appended 7 events, for a total of 7
$ ./reprise rename codes fault-5 'brake hot'
renamed 1 event
$ ./reprise rename codes r3 door-open
renamed 2 events
$ ./reprise count codes
3	bell
3	door-open
1	brake hot
```

The second rename is a merge, since `door-open` was in use. To avoid one, ask `count --event NEW`
first.

Every event keeps its position. OLD is forgotten, so appending it later starts a kind of its own.
Names are given as for `find`, and NEW may be empty. A rename is refused if no event is named OLD,
or if NEW has a line feed.

## Backups
```sh
mkdir BACKUP && flock STORE/. cp -r STORE/. BACKUP
```

This makes a separate copy of the last commit, even if STORE is a link. It waits for any append or
rename that's running, since a plain copy can mix two commits. If BACKUP exists, it fails and leaves
that alone, so give each backup a new name. If it fails later on, what it left is no backup.

To restore one, replace the whole folder. Copying one store's files over another's can leave a
journal that's out of date.

## Damage
Each page has a random *version*, which changes whenever it's written, and a checksum that covers
it. So a page that's left as another commit had it, as by a drive that drops a write, counts as
damaged. Any damaged page has about one chance in four billion of passing.

A command that meets one stops, having printed only a true beginning of its answer, and `check`
reports any mixture of two commits. But where all that a command reads is from one earlier commit,
as after restoring a backup, nothing can tell, and it may answer as of that commit.

### A bad journal
A commit is written to `journal.draft`, which is renamed to `journal` and then copied into the file
`pages`. If a slow reader or a full disk holds up the copying, the command warns and succeeds. The
journal is then part of the store, as it may be after a kill, until the next append or rename
finishes it. So **never remove a journal that hasn't been reported.**

If a command exits with 3, run `check`. If that says `ok`, only the draft was damaged, and nothing
was committed, so run the command again. If it names `journal`, stop the logger, move that file out
of the store, and run `check` again.

| What's wrong | What removing the journal gives up |
|-|-|
| It "was written for other pages", as when a copy was refreshed in place. | It gives up nothing if the pages are newer than it. If they were restored from a backup, it gives up the commits since then. |
| It's damaged. | It gives up every append and rename that's only in the journal, which may be several that reported success. `stats` then tells where to append from. |

If `check` still reports damage without the journal, **only a backup helps.** That happens if the
journal is damaged after its copying has begun, since the pages are then part old and part new.

Each commit has a random *stamp*, which is how a journal names the pages that it was written for.
That's checked whenever a journal is found, and again just before it's copied.

### What can't be noticed
- While the header of `pages` is unreadable, a journal is trusted, since a crash can leave it so.
- A write that the drive has lost may read back well from the system's memory, and show only later.
- A logger that dies just after a line feed looks as if it has finished, so its lines are committed.

## Older files
Stores and journals that earlier builds wrote still open. There are four kinds of older file, and
one file may be of several kinds.

| Name | How it's recognized | Shown in test/golden by |
|-|-|-|
| An *unstamped* store or journal | The stamps in its header are zero. | unstamped.pages |
| An *unversioned* store or journal | Its pages have no versions, and its header starts with `reprise store 1` in place of `reprise store 2`. | unversioned/ and unstamped.pages |
| A journal with *shared stamps* | Its build gave one stamp to all the commits that it made beside one reader. That's suspected if the pages have the journal's own stamp, and no version shows that they're from the same commit. | shared-stamps/ |
| A store with an *alias* | `rules` shows one, such as `#3 = #2`. | alias.pages |

In an unversioned store, a page that's out of date can be read as wrong events, or make a command
panic. The next rename or append of events converts the store. That command runs `check` and
rewrites every page, so it takes about as long as `check`, and needs spare room for a copy of the
store. A page that was already out of date is noticed then only if it contradicts the others, as
nearly all do. The builds that wrote unversioned stores refuse a converted one.

A journal that's unstamped or has shared stamps is judged by its counts of events and kinds. If one
with shared stamps and whole pages differ only by a rename to an unused name, nothing shows which is
the later. The journal is then reported, and nothing changes. Removing it gives up at most such
renames, and no event.

## Size and speed
Ten years of a made-up funicular (test/funicular.awk) are 16 million events, or 151 MB of text. They
take 4.9 MB, and about 12 seconds to append. Reading at any position then takes a few milliseconds.
Counting everything, finding a fault or renaming it takes under a tenth of a second.

Events that never repeat take 20 bytes each, plus about 16 and its text for each new name. `find`
and `rename` read every rule, so they take a second or two among millions of such events. The rare
append that has an alias to remove reads every rule too.

## More about the proofs
### Commits
- Each event that an append adds was followed by a line feed in its input, and it commits only if no
  input is left over. That assumes that what's been read doesn't change meanwhile. That an input of
  whole lines is accepted is only tested.
- A rename never commits a name with a line feed. Its other refusals, and that it accepts what it
  should, are only tested.
- An append or a rename commits at most once, and only when all of its work has succeeded. It
  reports success exactly when the commit ends without an error, and warns if the change is still in
  the journal. It isn't proved that a failure leaves the store as it was.
- Until the commit, only the draft is written. It gets each changed page after its last change, and
  every page of an earlier journal that can't be copied yet. That those carried pages keep their
  bytes is only tested.
- Each page is read back, with the right checksum for its version, before the draft is committed,
  and again before `pages` is touched. That the journal's list of pages reads back, that its header
  is the latest and that it belongs with the pages are only tested.
- The draft is synced before it's renamed, and its new name before the command succeeds or any page
  is overwritten. The journal is removed only once each of its pages is in its place and synced.
  That these steps are enough to survive a crash is only tested.

### Pages and memory
- A page is checked every time that it's read from a file, and enters the cache only if its checksum
  is right for the version that's listed for it. No page can pass for two versions, and each write
  changes its version. That the list reads back is only tested, and an unversioned store has none.
- No two records of a table overlap.
- No command's cache holds more pages than `--cache-pages`. Other memory has no proved limit:
  - Every command keeps a few bytes for each page of the store.
  - `count`, `find`, `routines`, `rename`, `check` and a conversion keep an entry for each rule. So
    does an append that has an alias to remove.
  - `count`, `routines` and `rename` also keep one for each kind of event. With four million kinds,
    `count` takes over 300 MB, however small the cache is.
  - A merge keeps a few bytes for each symbol that it changes.
  - `find` keeps its run, an entry for every 256 symbols of a long rule, and about a megabyte more.
    That this doesn't grow with the positions that it prints was only measured by hand.

## How it works
The rules are made by the Sequitur method: a pair of symbols that's seen twice becomes a rule, and a
rule that's used once is dissolved. The rules, their counts of uses and the index of pairs are
rewritten in place. No layer imports one that's listed after it, and each file's first lines
describe its part.

| Layer | In src/ |
|-|-|
| The formats, and the ways to fail | page, header, stamps, layout, failure |
| A store's pages, its journal and a bounded cache | journal, turn, page_file, version_list, older_files, cache |
| Growing tables of records, and hash indexes over them | tables, hash_index, names |
| Linked rules, and a skip list over each rule's positions | grammar, shortcuts |
| Appending, renaming and merging | sequitur, renaming, aliases |
| Queries | stretch, walk, tally, routines, audit |
| Searching for a run | pattern, search, cursor, matches |
| The commands | lines, notation, store, changes, reports, find, main |

src/proofs/ has what only the proofs use, and contents.stet there states the spec's rules. To read a
module without its proofs, run `stet doc src/sequitur.stet --code`. src/main.tests and
src/end_to_end/ run the whole program on a simulated machine, and the scripts in test/ run it on a
real one. NOTES.md has the rules that must always hold, and the finer points of each command.
