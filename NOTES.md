# Notes

## Open questions about the spec
- **Should an earlier version's journal be kept when nothing shows whether it's out of date?** That
  version gave one stamp to all the commits that it made beside one reader. If such a journal and
  whole pages differ only by a rename to an unused name, either could be the later. The journal is
  reported, and nothing is changed. Removing it gives up at most such renames, and no event.

## Rules that must always hold
1. **I get back what I put in.** Any stretch reads as exactly the events that were committed there,
   changed only by the renames that I asked for.
2. **Nothing is stored twice.** At every commit, no adjacent pair occurs twice without overlapping.
3. **No rule is kept for nothing.** At every commit, every rule but the top one is used at least
   twice, and every rule that's used exists. No append or rename makes a rule of one symbol, apart
   from the top one.
4. **An append or a rename happens whole or not at all.** After a kill, a power cut or a full disk,
   even in the middle of a cascade, the store is as it was before the command or as it is after it.
   If the command reported success, it's as it is after.
5. **The counts are true.** They're what I'd get by expanding the rules and counting.
6. **I don't wait for years of events to see or find a few.** No command expands more than it
   prints, apart from the events that `find` compares where two symbols meet, which are fewer than
   its run has. Its time grows with the rules, the run and what it prints, and not with the events.
   A rename's grows with the rules and the names.
7. **A damaged page is reported,** and never read as events. That includes a page from another
   commit, so no command answers from a mixture of two. An append or a rename that meets one
   commits nothing, and one that doesn't leaves it to be reported. An old store gains that when
   it's converted.
8. **A store may be far larger than memory.** No command keeps more pages than `--cache-pages`.
9. **Every event that an append adds was a whole line of its input.** No name has a line feed, so a
   rename to one that does is refused.
10. **A store that I already have keeps every event,** even if it's killed while being converted.
11. **`find` misses no occurrence and invents none.** Its positions and totals are what I'd get by
    reading the stretch and comparing at every position.
12. **`find` only reads,** and millions of positions take it no more memory than ten do.
13. **A bad journal costs me nothing that was in the pages.** A journal or draft that's damaged or
    out of date before its copying begins is reported, and neither the pages nor the journal change.

## Other rules that a user would notice
- An event is all the bytes before a line feed. A blank line is an event, a carriage return is part
  of one, and so is text that isn't UTF-8.
- Events have no times. A crew can log a marker such as `new-day` as an event.
- Events are never removed, so a store only grows.
- A stretch that goes past the end is refused, and not shortened.
- `count` orders ties by name. `routines` orders them by the longer, and then the earlier.
- In a stretch, a routine counts only where all of it lies inside.
- A rule's number may change with any append or merge, and is used again once the rule is dissolved.
- A rename that merges two kinds counts only the events that were named OLD. The rules may then
  differ from those that appending the same events would make.
- A rule of one symbol that an earlier version left passes `check`. It goes with the next merge, if
  not before.
- Renaming a kind to its own name succeeds, prints its count and changes no event.
- `routines`, `rules` and `find --context` quote a name that's empty, is `...`, starts with `#` or
  has a space, a quote, a backslash or an ASCII control character, and write the last three as
  `\xNN`. The names that `find` and `rename` are given are never quoted.
- `find` reads all of a run from standard input before it opens the store, so a slow pipe holds up
  no append. With an EVENT, it leaves standard input alone.
- `find` refuses a stretch that goes past the end even if a name is unknown or `--limit` is 0, and
  refuses `--total` with `--skip` or `--context` even if that's 0.
- Appends take turns, and one holds its turn until its input ends. Readers see the last commit
  meanwhile. An append waits up to 5 seconds for them to end, and then leaves its commit in the
  journal.
- An append needs spare room for a copy of each page that it changes. If it's committed but can't
  be copied into `pages`, it warns and succeeds. The file `journal` is then part of the store until
  a later append copies it, as it may be after a crash, so a backup takes the whole folder.
- The append that converts an old store first checks it as `check` does, and reports the damage and
  commits nothing if that fails. An empty or refused append leaves an old store in its format.
- A rename takes its turn, uses the journal and converts an old store just as an append does.
- A `journal` beside other pages than it was written for, whether they're older or newer, is
  reported as damage until it's removed. An append is refused if its pages are replaced meanwhile.
- A command that's running stays with its store if the folder is moved. The folder may be reached
  through a link, but the files in it can't be links.
- A store holds up to 2,147,483,647 each of symbols, rules and names, and then refuses appends,
  and a merge that needs more.
