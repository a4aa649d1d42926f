# reprise

Keeps years of repetitive events on a small drive. By the Sequitur method, a pair of symbols that's
seen twice becomes a rule, and a rule that's used once is dissolved. The rules, their counts of uses
and the index of pairs live in journaled pages, and are rewritten in place. Any stretch can be read
or counted without expanding the rest, and any run of events can be found.

## Running it
Build it with `stet build -o reprise`. A store is a folder, and an event is a line.

```console
$ ./reprise init store
$ printf '%s\n' door bell brake go bell brake door bell brake go | ./reprise append store
appended 10 events, for a total of 10
$ ./reprise read store --from 3 --count 2
go
bell
$ ./reprise count store
3	bell
3	brake
2	door
2	go
$ ./reprise routines store
rule	times	length	first	events
#1	3	2	1	bell brake
#3	2	4	0	door bell brake go
$ ./reprise rules store
#0 = #3 #1 #3
#1 = bell brake
#3 = door #1 go
$ ./reprise check store
ok
```

| Command | What it does |
|-|-|
| `init STORE` | Makes an empty store. |
| `append STORE [FILE]` | Adds the lines of a file or of standard input, in one commit. With `--at N` it refuses unless the store has exactly N events, which makes a retry safe. |
| `rename STORE OLD NEW` | Gives every event that's named OLD the name NEW, in one commit. |
| `read STORE` | Prints events. |
| `count STORE` | Counts each kind of event, or with `--event NAME` just one. |
| `find STORE [EVENT...]` | Prints each position where those events begin, one straight after another. |
| `routines STORE` | Lists the `--top 10` commonest rules of at least `--min-length 2` events, with the position where each rule is first used, and its first `--show 12` events. |
| `rules STORE` | Prints every rule. `#0` is the top one. |
| `stats STORE` | Prints the numbers of events, kinds, rules, symbols and bytes. |
| `check STORE` | Verifies every page, rule, count and index. |

`read`, `count`, `find` and `routines` take `--from POSITION`, which counts from 0, and
`--count EVENTS`.
`--cache-pages N` sets how many 4 KB pages any command keeps in memory, 64 MB of them by default.

An append whose input isn't empty and doesn't end in a line feed is refused whole. A logger that
dies just after a line feed can't be told from one that has finished, so its lines are committed.

`routines` counts the uses of a rule. The same run of events may also occur split between other
rules, more often and earlier. `find` gives every occurrence.

A page that's left as another commit had it, as by a drive that drops a write, is a damaged page. A
command that meets one stops, having printed only a true beginning of its answer, and `check`
reports any mixture of two commits. But where all that a command reads is from one earlier commit,
as after restoring a backup, nothing can tell, and it may answer as of that commit.

An unversioned store is still read as it was, and gains this protection
with its next rename or append of events. That one command runs `check` and
rewrites every page, so it takes about as long as `check`, and needs spare room for a copy of the
store. A page that was already out of date is noticed then only if it contradicts the others, as
nearly all do. A build from before versions refuses a converted store.

The exit code is 0 for success, 1 for a refusal or a disk error that left the events as they were,
2 for a wrong command line, and 3 for a damaged store. It's 4 if the disk failed at the moment of a
commit. After that or a kill, `stats` tells whether the events went in, and `count --event OLD`
whether a rename did. An append or a rename that commits but can't print warns and succeeds.

Ten years of a made-up funicular (test/funicular.awk) are 16 million events, or 151 MB of text. They
take 4.9 MB, and about 12 seconds to append. Reading at any position then takes a few milliseconds,
and counting all of it under a tenth of a second. Events that never repeat take 20 bytes each, plus
about 16 and its text for each new name.

## Backups
```sh
mkdir BACKUP && flock STORE/. cp -r STORE/. BACKUP
```

This makes a separate copy of the last commit, even if STORE is a link. It waits for any append or
rename that's running, since a plain copy can mix two commits. If BACKUP exists, it fails and leaves
that alone, so give each backup a new name. If it fails later on, what it left is no backup.

To restore one, replace the whole folder. Copying one store's files over another's can leave a
journal that's out of date.

## A bad journal
A commit goes to the file `journal`, and is then copied into `pages`. It stays there for a while
if a reader is slow, the disk is full or the command is killed. The next append or rename finishes a
sound journal, so **never remove one that hasn't been reported.** No journal is copied until all of
it has been read back, and found to belong with the pages.

If a command exits with 3, run `check`. If that says `ok`, only `journal.draft` was damaged, and
nothing was committed, so run the command again. If it names `journal`, stop the logger, move that
file out of the store, and run `check` again.

| What's wrong | What removing the journal gives up |
|-|-|
| It "was written for other pages", as when a copy was refreshed in place | Nothing, if the pages are newer than it. If they were restored from a backup, the commits since then. |
| It's damaged | Every append and rename that's only in the journal, which may be several that reported success. The store goes back to the last commit that was copied. `stats` tells where to append from. |

If a journal with shared stamps and whole pages differ only by a rename to an unused name, nothing
shows which is the later. The journal is then reported, and nothing changes. Removing it gives up at
most such renames.

If `check` still reports damage without the journal, **only a backup helps.** That happens if the
journal is damaged after its copying has begun, since the pages are then part old and part new. A
write that the drive has lost may also read back well from the system's memory, and show only later.

## Finding a run
A crew that logs `new-day` can find the day of a fault, and then read that day.

```console
$ ./reprise init log
$ printf '%s\n' new-day door go new-day door fault-7 go new-day door | ./reprise append log
appended 9 events, for a total of 9
$ ./reprise find log fault-7 --marker new-day --context 2
5	2	new-day door	go new-day
$ ./reprise find log new-day --skip 1 --limit 2
3
7
$ ./reprise read log --from 3 --count 4
new-day
door
fault-7
go
```

The fault is at position 5, on day 2. Skipping the one day before that gives the starts of days 2
and 3, so day 2 has 7 - 3 events. The last day has no next one, so read it without `--count`.

Names match whole, byte for byte, and occurrences may overlap. With no EVENT, the run is the lines
of standard input, so `read` can be piped in. An input that's empty or doesn't end in a line feed is
refused. A run that never occurs, or has an unknown name, prints nothing and exits with 0. An EVENT
that starts with a dash has to follow `--`.

| Option | What it does |
|-|-|
| `--from`, `--count` | Keep the occurrences that lie wholly in this stretch. Positions still count from the start of the store. |
| `--backward` | Gives the latest first. |
| `--skip N`, `--limit N` | Leave out the first N in that order, and print at most N of the rest. |
| `--marker NAME` | Adds a tab, and the number of NAME events from the start of the store up to and including the position. |
| `--context N` | Adds a tab, the N events before the occurrence, a tab and the N after it, quoted as by `routines`. There are fewer at the ends of the store. |
| `--total` | Prints only the number of occurrences in the stretch. Of these options, it goes only with `--from` and `--count`. |

`find` reads every rule once, however short the stretch is. Where two symbols meet it compares some
events, but fewer than the run has. In the ten years, listing a fault with its days and context
takes 0.03 seconds, and the three million bells under a second. A store of six million events that
never repeat has as many symbols, and takes about a second.

## Renaming a kind of event
```console
$ ./reprise init codes
$ printf '%s\n' r3 bell fault-5 r3 bell door-open bell | ./reprise append codes
appended 7 events, for a total of 7
$ ./reprise rename codes fault-5 'brake hot'
renamed 1 event
$ ./reprise rename codes r3 door-open
renamed 2 events
$ ./reprise count codes
3	bell
3	door-open
1	brake hot
```

Every event keeps its position. OLD is forgotten, so appending it later starts a kind of its own.
Names are given as for `find`, and NEW may be empty. A rename is refused if no event is named OLD,
or if NEW has a line feed.

**If NEW is already in use, as `door-open` was here, the two kinds are merged for good.** No rename
can part them again, so if you aren't sure, ask `count --event NEW` first.

A rename reads every rule, and rewrites the names that were first logged after OLD. A merge also
rewrites the rules in which a pair has come to occur twice. In the ten years, either takes under a
tenth of a second. In a store of four million different names, it takes up to two seconds.
Once in a while, a later append has to tidy up after a merge, and then reads every rule too.

## Older files
Every file that an earlier build of `reprise` wrote still opens. Today each page has a *version*,
which is a random number that changes whenever it's written, and each commit has a random *stamp* of
its own. There are four kinds of older file, and one file may be of several kinds.

| Name | How it's recognized | Shown in test/golden by |
|-|-|-|
| An *unstamped* store or journal | The stamps in its header are zero. | unstamped.pages |
| An *unversioned* store or journal | Its header starts with `reprise store 1`, and not `reprise store 2`. | unversioned/ and unstamped.pages |
| A journal with *shared stamps* | The build that wrote it gave one stamp to all the commits that it made beside one reader. That's suspected if the pages have the journal's own stamp, and no version shows that they're from the same commit. | shared-stamps/ |
| A store with an *alias* | `rules` shows a rule of one symbol, such as `#3 = #2`, that isn't the top one. | alias.pages |

## How it works
Each module's first lines describe its part of the format.

| Layer | In src/ |
|-|-|
| Checksummed and versioned pages, a journal that's committed by a rename, and a bounded cache | page, layout, stamps, header, journal, turn, page_file, version_list, older_files, cache |
| Growing tables of records, and hash indexes over them | tables, hash_index, names |
| Linked rules, the Sequitur method, and a skip list over each rule's positions | grammar, sequitur, shortcuts |
| Renaming, merging and removing aliases | renaming, aliases |
| Queries | stretch, walk, tally, routines, audit |
| Finding a run | pattern, search, cursor, matches |
| The command | main, store, changes, reports, find, lines, notation |

src/proofs/ has what only the proofs use, and contents.stet there states the spec's rules. To read a
module without its proofs, run `stet doc src/sequitur.stet --code`.

## What's proved
### The spec's rules
These hold for an empty store, and every append and rename keeps them true.
- **Exact events.** After an append, the rules expand to the events that were there, and then every
  line of the input, byte for byte and in order. After a rename, they expand to the events that
  were there, in order, with NEW in place of each OLD and no other change.
- **No repeated pair.** No adjacent pair occurs twice without overlapping, and no two kinds of event
  have the same name.
- **Every rule is used at least twice,** apart from the top one, and its stored count of uses is
  true. A merge checks for two uses every time, and doesn't commit until each rule has them.
- **No alias is made,** which is a rule of one symbol other than the top one. An append or a merge
  that makes one on the way checks every rule, and doesn't commit until none is left. A store may
  have one already.
- **Nothing dangles.** Every rule that's used exists, and no link or shortcut leads to a free
  record.

These answers are proved too.
- `read` prints exactly the events of the stretch that was asked for, in order, one on each line.
- The count of each event in a stretch, and of the events with a given name, is what expanding and
  counting would give. Sorting and printing the counts is only tested.
- The number that `rename` reports is that of the events that were named OLD.
- `find` misses no occurrence and invents none. Its total, and its positions in either order after
  any skip and limit, are what reading the stretch and comparing at every position would give, and
  each count of markers is true. Reading the run from standard input, the layout of a line and the
  events of `--context` are only tested.

**Where those proofs stop.**
- They assume that each field of a table reads back what was last written to it, in this run or in
  an earlier commit, and that a new store's tables read as zeros. That takes in the disk, the bytes
  in the cache and the layout of the fields. It's only tested, apart from the parts listed below. A
  change that broke it would leave the proofs passing.
- They're about what's committed or printed. That a command ends, and doesn't panic or wrongly call
  a sound store damaged, is only tested.
- Passing the options and the input to the proved code, and its answers to the output and the exit
  code, is only tested.

### Commits
- Each event that an append adds was followed by a line feed in its input, and it commits only if no
  input is left over. That assumes that what's been read doesn't change meanwhile. That an input of
  whole lines is accepted is only tested.
- An append or a rename commits at most once, and only when all of its work has succeeded. It
  reports success exactly when the commit ends without an error, and warns if the change is still in
  the journal. It isn't proved that a failure leaves the store as it was.
- A draft is committed only after each of its pages has been read back, with the right checksum for
  its version. Nothing in `pages` is overwritten or cut off until the same has been done for the
  whole journal. Checking its list of pages, that its header is the latest, and that it belongs
  with the pages, is only tested.
- A rename never commits a name with a line feed. Its other refusals, and that it accepts what it
  should, are only tested.
- Between opening a store and committing, only the journal's draft is written. That's the file
  `journal.draft`, which the commit renames to `journal`.
- If an earlier journal can't be copied into `pages` yet, the new draft has every page that it had.
  That their bytes are the same is only tested.
- Each page that was added or changed is written to the draft after its last change, and before the
  commit. That journal is committed before it's applied, and each of its pages is written to its own
  place before it's removed. That the journal's list of pages reads back is only tested.
- A commit syncs the journal before it renames it, and syncs that name before it succeeds. Applying
  a journal overwrites no page until its name is synced, and removes it only once the pages are
  synced. That these steps are enough to survive a crash is only tested.

### The rest
- No command's cache holds more pages than `--cache-pages`. Other memory has no proved limit:
  - Every command keeps a few bytes for each page of the store.
  - `count`, `find`, `routines`, `rename`, `check` and a conversion keep an entry for each rule. So
    does an append that has an alias to remove.
  - `count`, `routines` and `rename` also keep one for each kind of event. With four million kinds,
    `count` takes over 300 MB, however small the cache is.
  - A merge keeps a few bytes for each symbol that it changes.
  - `find` keeps its run, an entry for every 256 symbols of a long rule, and about a megabyte more.
    That this doesn't grow with the positions that it prints was only measured by hand.
- A page that's read enters the cache only if its checksum is right for the version that's listed
  for it. No page can pass for two versions, and each write gives it another than it had. That the
  list is saved and read back is only tested. Until an unversioned store is converted,
  a page of it that's out of date can be read as wrong events.
- No two records of a table overlap.
- A stretch is refused exactly when it goes past the end, and is otherwise neither shortened nor
  moved.
- `routines` lists the best of the rules that it found and that are long enough: the commonest
  first, then the longest, then the earliest. It lists as many as were asked for, if there are that
  many, and no rule twice. But two rules can stand for the same events, and then each has its own
  row. Finding and counting the rules is only tested.

## What's checked at run time
Each page's checksum is tested whenever it's read from a file, and covers the version that the
commit lists for it. Versions are random, so a page from another commit has at most about one chance
in four billion of passing, as any other damaged page has.

Each commit checks that the store's pages haven't been replaced since the command began, and each
command that finds a journal checks that it was written for those pages, and not for earlier or
later ones. That's checked again just before it's copied. It can't be while the header of `pages` is
unreadable, since a crash may leave it so, and the journal is then trusted.

## What's only tested
- **The tables read back.** Every table is compared with a plain model of its bytes, through small
  caches, commits and abandoned changes. The spec's rules are also checked from end to end, on
  generated streams at every commit, and by a script on the ten years.
- **Whole appends and renames.** Simulations try a kill, a power cut and a failing disk at each file
  operation, including in the middle of a cascade or a merge, and run commands at the same time.
  Scripts kill real runs. For an append, both see that pages really are written before the commit.
- **Bad journals.** Each block of a journal and of a draft is damaged in five ways. Journals from
  generated histories, and ones with shared stamps, are tried beside the pages of other commits, and
  sound ones are finished after copies that were cut short.
- **What a merge leaves.** OLD no longer counts as a kind.
- **No mixture of commits.** Every command is run on generated mixtures of pages and lengths from
  several commits, including those from before a conversion.
- **Older files.** Unstamped and unversioned stores are read and converted, with and without a
  journal, under the same faults as other appends and renames.
- **Commands side by side.** A slow reader holds an append up for only a few seconds, and goes on
  seeing the commit that it opened. An append stays with its store if that's moved.
- **The counts of routines.** They're compared with expanding and counting.
- **No needless expansion.** Every command is run on a store of over a trillion events, and the
  reads from the disk are counted for a short stretch of a long rule, and for each position that
  `find` gives in one. It's proved only that `read` makes one walk, of just its stretch, and that
  `find` takes fewer events than its run has each time that it compares the start of a rule. Nothing
  else asks a walk for single events, except to print those of a routine or a context.
- **What `rules`, `stats` and `check` print.**
