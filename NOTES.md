# Notes

## Rules that must always hold
1. **I get back what I put in.** Any stretch reads as exactly the events that were committed there,
   changed only by the renames that I asked for.
2. **Nothing is stored twice.** At every commit, no adjacent pair occurs twice without overlapping.
3. **No rule is kept for nothing.** At every commit, every rule but the top one is used at least
   twice, and every rule that's used exists. No append or rename makes an alias.
4. **An append or a rename happens whole or not at all.** After a kill, a power cut or a full disk,
   even in the middle of a cascade, the store is as it was before the command or as it is after it.
   If the command reported success, it's as it is after.
5. **The counts and positions are true.** They're what I'd get by expanding the rules, and counting
   or comparing at every position. So `find` misses no occurrence and invents none.
6. **I don't wait for years of events to see or find a few.** No command expands more than it
   prints, apart from the events that `find` compares where two symbols meet, which are fewer than
   its run has. Its time grows with the rules, the run and what it prints, and not with the events.
   A rename's grows with the rules and the names.
7. **A damaged page is reported,** and never read as events. That includes a page from another
   commit, so no command answers from a mixture of two. An append or a rename that meets one
   commits nothing, and one that doesn't leaves it to be reported.
8. **A bad journal costs me nothing that was in the pages.** A journal or draft that's damaged
   before its copying begins is reported, and neither the pages nor the journal change. The same
   goes for a journal beside older or newer pages than it was written for, until it's removed. An
   append or a rename is refused if its pages are replaced while it runs.
9. **A store that I already have keeps every event,** even if it's killed while being converted. An
   unversioned store gains rule 7 when it's converted. The append or rename that converts it first
   checks it as `check` does, and reports the damage and commits nothing if that fails. An empty
   append or a refused command doesn't convert it.
10. **A store may be far larger than memory.** No command keeps more pages than `--cache-pages`.
11. **Every event that an append adds was a whole line of its input.** No name has a line feed, so
    a rename to one that does is refused.
12. **`find` only reads,** and millions of positions take it no more memory than ten do.

## Other rules that a user would notice
- An event is all the bytes before a line feed. A blank line is an event, a carriage return is part
  of one, and so is text that isn't UTF-8.
- Events have no times, and are never removed, so a store only grows.
- `count` orders ties by name.
- In a stretch, a routine counts only where all of it lies inside.
- A rule's number may change with any append or merge, and is used again once the rule is dissolved.
- A rename that merges two kinds counts only the events that were named OLD. The rules may then
  differ from those that appending the same events would make.
- A store that already has an alias passes `check`. The alias goes with the next merge, if not
  before.
- Renaming a kind to its own name succeeds, prints its count and changes no event.
- `routines`, `rules` and `find --context` quote a name that's empty, is `...`, starts with `#` or
  has a space, a quote, a backslash or an ASCII control character, and write the last three as
  `\xNN`. The names that `find` and `rename` are given are never quoted.
- `find` reads all of a run from standard input before it opens the store, so a slow pipe holds up
  no append. With an EVENT, it leaves standard input alone.
- `find` refuses a stretch that goes past the end even if a name is unknown or `--limit` is 0, and
  refuses `--total` with `--skip` or `--context` even if that's 0.
- Appends and renames take turns, and an append holds its turn until its input ends. Readers see
  the last commit meanwhile. A commit waits up to 5 seconds for them to end.
- An append or a rename needs spare room for a copy of each page that it changes.
- A command that's running stays with its store if the folder is moved. The folder may be reached
  through a link, but the files in it can't be links.
- A store holds up to 2,147,483,647 each of symbols, rules and names, and then refuses appends,
  and a merge that needs more.
