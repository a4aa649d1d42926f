// A store's pages, as its journal amends them. A change writes only to a draft of the journal, so
// other runs can go on reading until it's committed.
//
// There are two locks. The folder's gives changes their turns. The one on the file of pages is
// shared by readers, and is taken alone just to apply a journal. A reader may itself be waiting for
// a change, through a pipe, so a journal that can't be applied soon is carried over to the next
// one.
//
// The folder is opened once, and its files are reached through that. So a run keeps to its own
// store even if that's moved and another takes its name.
part version_list, older_files

import io
import ./failure { CommitError, StoreError, damaged }
import ./header { Header, Origin }
import ./journal { Journal }
import ./layout { Counter, Table }
import ./page
import ./stamps { Stamps, unstamped }
import ./turn { Turn }

const pages_name = "pages"

// How long a commit waits for the readers to end.
const wait_for_readers = 5s

pub type PageFile {
  file: io.File,
  journal: Journal?,  // a change's draft, or the journal that a reader found
  turn: Turn?,        // none for a reader
  stamps: Stamps = unstamped,
  next_stamps: Stamps = unstamped,  // for a change that writes any page
  pub readonly page_count: page.Number,  // not counting the list's
  pub readonly versions: List<page.Version> = [page.unversioned],  // of each of those
  list_version: page.Version = page.unversioned,

  // The pages that have been added or changed in memory since they were last written.
  pub readonly unwritten: ProofOnly<SpecSet<page.Number>> = proof_only(SpecSet()),
}
  claim @page_count >= 1 and @versions.size == @page_count

// Returns false for an unversioned store, where an out-of-date page isn't noticed.
pub fn PageFile.has_versions(self) -> Bool { @list_version != page.unversioned }

spec fn PageFile.has_drafted(self, number: page.Number) -> Bool {
  @journal is some(draft) and draft.has(number)
}

spec fn PageFile.has_drafted_all_of(self, earlier: PageFile) -> Bool {
  every number: page.Number {
    if earlier.has_drafted(number) { @has_drafted(number) }
  }
}

// Makes a store that has just its header.
pub fn create(path: Path) {
  io.make_folders(path)
  folder = io.Folder.open_to_edit(path)

  // A journal that has lost its pages would be taken for the new store's.
  if journal.exists(folder) { fail StoreError.already_exists }

  list_version = page.new_version(page.unversioned)
  pages = Header { page_count: 1, stamps: unstamped.next(), list_version }.encode()
  folder.save_new(pages_name, pages) catch io.Error { reason: :exists, .. } {
    fail StoreError.already_exists
  }
}

// Fails with `no_store` if what's being opened is missing.
fn part_of_store<T: Owned>(open: fn() -> T fails io.Error) -> T {
  open() catch io.Error { reason: :missing, .. } { fail StoreError.no_store }
}

// Reads the latest commit's header and list, and fails if there's a journal for some other pages.
fn load(folder: io.Folder, take file: io.File) -> PageFile {
  claim if succeeds { result.unwritten.is_empty() }

  found = journal.open_committed(folder)
  if found is none { header.check_format(file) }  // With a journal, it may be torn.
  if found is some(committed) and not committed.has(0) { fail damaged("the journal has no header") }

  var opened = PageFile { file, journal: found, turn: none, page_count: 1 }
  opened.read_header()
  opened.check_header_is_converted()
  opened.check_journal_belongs(folder)
  opened
}

// A journal belongs with the pages if it names their stamp.
fn PageFile.check_journal_belongs(self, folder: io.Folder) {
  found = @journal else return

  // A crash may have left the header torn or unreadable, and the journal is what mends that.
  var bytes = page.blank()
  page.read_from(@file, 0, 0, page.unversioned, edit bytes) catch _ { return }

  on_pages = header.origin_of(bytes)
  belongs = @judge_older_journal(found, on_pages, folder) else @stamps.has(on_pages.stamp)
  if not belongs {
    fail damaged(
      "{found.name()} was written for other pages. If these were restored from a backup, remove it"
    )
  }
}

// Opens the store as of its latest commit, which stays as it is until the result is dropped.
pub fn open_to_read(path: Path) -> PageFile {
  claim if succeeds { result.unwritten.is_empty() }

  folder = part_of_store(() => io.Folder.open_to_read(path))
  file = part_of_store(() => folder.open(pages_name))
  file.lock(shared: true)
  load(folder, file)
}

// Waits for any other change to end, finishes one that a crash interrupted, and starts a new one.
pub fn open_to_change(path: Path) -> PageFile {
  claim if succeeds { result.unwritten.is_empty() }

  folder = part_of_store(() => io.Folder.open_to_edit(path))
  lock = folder.lock()
  var opened = load(folder, part_of_store(() => folder.open_to_write(pages_name, create: false)))
  if opened.journal is not none and opened.try_to_apply(folder, 0s) { opened.journal = none }

  turn = Turn(folder, lock, path, opened.file)
  (opened.journal, opened.next_stamps) = match opened.journal {
    some(earlier) => (
      earlier.carry_over(turn.folder, pages_name),
      opened.stamps.next_carrying(turn.stamp_on_pages()),
    )
    none => (journal.start_draft(turn.folder, pages_name, opened.length()), opened.stamps.next())
  }

  opened.turn = turn
  opened
}

// Returns false if there are still readers after the wait.
fn PageFile.try_to_apply(self, folder: io.Folder, wait: Duration) -> Bool {
  committed = @journal else panic("only a journal is applied")
  @file.lock(wait) catch io.Error { reason: :busy, .. } { return false }

  // The pages may have been overwritten during the wait.
  @check_journal_belongs(folder)
  committed.apply(folder, @file)
  @file.unlock()
  true
}

fn PageFile.read_header(edit self) {
  var bytes = page.blank()
  @read_version(0, page.unversioned, edit bytes)
  found = header.decode(bytes, @file.name)
  @page_count = found.page_count
  @versions = List.filled(Int(found.page_count), page.unversioned)
  @list_version = found.list_version
  @stamps = found.stamps
  if @journal is none and @file.size() != Int(@length()) * page.size {
    fail damaged("{@file.name} isn't {@length()} pages long, as its header says")
  }

  @read_list()
}

fn PageFile.read_version(self, number: page.Number, version: page.Version, edit into: [u8]) {
  claim if succeeds { page.is_intact(number, version, into) }

  if @journal is some(amendments) and amendments.read_page(number, version, edit into) { return }
  page.read_from(@file, number, number, version, edit into)
}

fn PageFile.write_version(edit self, number: page.Number, version: page.Version, edit bytes: [u8]) {
  edit draft = @journal else panic("a change has a draft")
  page.seal(number, version, edit bytes)
  draft.write_page(number, version, bytes)
}

pub fn PageFile.read_page(self, number: page.Number, edit into: [u8]) {
  // A page is never handed on if its checksum is wrong, or if it's not the version that's listed.
  claim if succeeds { page.is_intact(number, @versions[number], into) }

  @read_version(number, @versions[number], edit into)
}

// Adds a page at the end, which has to be written before it's read or committed.
pub fn PageFile.add_page(edit self) -> page.Number {
  number = @page_count
  @page_count += 1
  @versions.push(page.unversioned)
  @mark_unwritten(number)
  number
}

// Tells the proofs that a page is being changed in memory. It does nothing at run time.
pub inline fn PageFile.mark_unwritten(edit self, number: page.Number) {
  @unwritten = proof_only(@unwritten.with_key(number))
}

pub fn PageFile.write_page(edit self, number: page.Number, edit bytes: [u8]) {
  require @turn is not none, 1 <= number < @page_count
  claim bytes[..page.content_size] == (old bytes)[..page.content_size]
  claim @page_count == old @page_count
  claim identical(@unwritten, if fails { old @unwritten } else { (old @unwritten).without(number) })

  // The page goes into the draft, and no other leaves it.
  claim if succeeds {
    @has_drafted(number) and Journal.write_page(number: number, bytes: bytes) returned _
  }

  claim @has_drafted_all_of(old self)

  // It's listed with a new version, so the bytes that it had can't be read in its place.
  claim if succeeds {
    @versions == (old @versions).with_item_at(number, @versions[number])
      and @versions[number] != (old @versions)[number]
      and @versions[number] != page.unversioned
      and page.is_intact(number, @versions[number], bytes)
  }

  version = page.new_version(@versions[number])
  @write_version(number, version, edit bytes)
  @versions[number] = version
  @unwritten = proof_only(@unwritten.without(number))
}

// How a commit went. Either way, the change is safely on the disk.
pub type Committed =
  | applied
  | left_in_journal(Text)  // holds why. It's read from there, until a later change applies it.

pub fn PageFile.commit(take self) -> Committed {
  proved require every number: page.Number { not @unwritten.has(number) }

  // If any page was written, a journal is committed that has them all, and a new header.
  claim every number: page.Number {
    if succeeds and @has_drafted(number) { Journal.commit returned _ }
  }

  claim before Journal.commit(journal, _) {
    journal.has(0) and every number: page.Number {
      if @has_drafted(number) { journal.has(number) }
    }
  }

  claim before Journal.commit(_, _) { Turn.still_has returned true }

  // The pages are only touched by applying that journal, once it's committed.
  claim before Journal.apply(applied, _, _) {
    any Journal.commit(committed, _) returned _ { identical(applied, committed) }
  }

  claim never uses files except [
    files.read,
    Journal.write_page,
    Journal.commit,
    Journal.apply,
    io.File.lock,
    io.File.unlock,
    turn.abandon_draft,
  ]
  claim if succeeds and result == :applied {
    after Journal.commit(_, _) returned _ { Journal.apply returned _ }
  }

  // An unversioned store stays that way until one of its pages is written.
  if @journal is some(drafted) and drafted.has_versions() {
    @convert()
    @write_list()
    @stamps = @next_stamps
  }

  turn = @turn else panic("only a change is committed")
  edit draft = @journal else panic("a change has a draft")
  if draft.is_empty() { return :applied }

  if not turn.still_has(@file, pages_name) { fail CommitError.replaced }

  new_header = Header { page_count: @page_count, stamps: @stamps, list_version: @list_version }
  draft.write_page(0, page.unversioned, new_header.encode())
  draft.commit(turn.folder)
  is_applied = @try_to_apply(turn.folder, wait_for_readers) catch io.Error(e) {
    return :left_in_journal("{e}")
  }

  if is_applied { :applied } else { :left_in_journal("the store is still being read") }
}
