// What only older files need: converting an unversioned store, and judging a journal whose stamps
// can't be relied on. "Older files" in README.md names each kind, and says how it's recognized.
part of page_file

// Rewrites each page that still has no version. Otherwise it couldn't be told from what any earlier
// unversioned commit had there.
fn PageFile.convert(edit self) {
  claim @has_drafted_all_of(old self)
  claim if succeeds {
    every number in 1..@page_count { @versions[number] != page.unversioned }
  }

  var bytes = page.blank()
  for number in 1..@page_count {
    if @versions[number] != page.unversioned { continue }

    @read_page(number, edit bytes)
    @write_page(number, edit bytes)
  }
}

// A header that's out of date doesn't match the list, but an unversioned one reads no list. So a
// conversion's journal could otherwise lose the write of its header unnoticed.
fn PageFile.check_header_is_converted(self) {
  if @journal is some(committed) and committed.has_versions() and not @has_versions() {
    fail damaged("page 0 of {committed.name()} is out of date")
  }
}

// Returns whether an older journal belongs with the pages, or none if its stamps can tell.
fn PageFile.judge_older_journal(
  self,
  found: Journal,
  on_pages: Origin,
  folder: io.Folder,
) -> Bool? {
  // An unversioned journal is from before the conversion, whatever its stamps.
  if on_pages.has_versions and not found.has_versions() { return false }

  // Each commit draws its list's version, so that tells apart those that share a stamp.
  is_same_commit = @has_versions() and on_pages.list_version == @list_version
  may_share_stamp = on_pages.stamp == @stamps.own and not is_same_commit
  if @stamps != unstamped and not may_share_stamp { return none }

  is_same_commit or not @is_behind_its_pages(folder)
}

// Whether the pages hold a later commit than the journal does, going by what's in them.
fn PageFile.is_behind_its_pages(self, folder: io.Folder) -> Bool {
  var pages = PageFile { file: folder.open(pages_name), journal: none, turn: none, page_count: 1 }

  // Pages that can't be read by themselves may be half copied.
  stored = {
    pages.read_header()
    pages.totals()
  } catch StoreError(_) {
    return false
  }

  // The pages have what was read, so this fails only if the journal is wrong for them, or damaged.
  journaled = @totals() catch StoreError.damaged(_) { return true }
  if stored != journaled { return stored.are_later_than(journaled) }

  // They differ at most by renames. Nothing tells which of two names came first, so pages that are
  // whole are kept.
  pages.has_versions()
    and pages.stamps == @stamps
    and pages.versions != @versions
    and pages.is_whole()
}

// What a commit holds, as far as that tells it from an earlier one.
data Totals { events: u64, kinds: u32 }

// An append adds events, and a merge takes a kind away. Any other rename changes neither.
fn Totals.are_later_than(self, other: Totals) -> Bool {
  @events > other.events or (@events == other.events and @kinds < other.kinds)
}

fn PageFile.totals(self) -> Totals {
  (events, kinds) = (layout.rule_length, Counter.last_name.field())
  Totals {
    events: @first_page_of(events.table).load_le64(events.offset),
    kinds: @first_page_of(kinds.table).load_le32(kinds.offset),
  }
}

// A table that has no pages reads as zeros.
fn PageFile.first_page_of(self, table: Table) -> List<u8> {
  pages = layout.pages_by_table(@page_count, number => @copy_of(number), until: table)
  number = pages[Int(table)].first() else return page.blank()
  @copy_of(number)
}

fn PageFile.copy_of(self, number: page.Number) -> List<u8> {
  var bytes = page.blank()
  @read_page(number, edit bytes)
  bytes
}

fn PageFile.is_whole(self) -> Bool {
  var bytes = page.blank()
  for number in 1..@page_count {
    @read_page(number, edit bytes) catch StoreError.damaged(_) { return false }
  }

  true
}
