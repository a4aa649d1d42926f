import sim
import system { FakeDisk }
import tasks
import ./golden { unversioned_journal, unversioned_pages }

with Fs, Disk, FileInfo, FileControl = FakeDisk.new()

// Fills a page with one byte. It's added first if it's just past the end.
fn fill(edit file: PageFile, number: Int, filler: u8) {
  if number == file.page_count { _ = file.add_page() }
  var bytes = List.filled(page.size, filler)
  file.write_page(u32(number), edit bytes)
}

// Starts a change that fills one page.
fn start_filling_page(number: Int, filler: u8) -> PageFile {
  var file = open_to_change("store")
  fill(edit file, number, filler)
  file
}

// Starts a change that fills every page but the header, and one more.
fn start_filling(filler: u8) -> PageFile {
  var file = open_to_change("store")
  for number in 1..=file.page_count { fill(edit file, number, filler) }
  file
}

// Returns the first byte of each page but the header, or ? where that's reported as damaged.
fn fillers_of(file: PageFile) -> Text {
  var found = "", bytes = page.blank()
  for number in 1..file.page_count {
    file.read_page(number, edit bytes) catch StoreError.damaged(_) { bytes[0] = '?' }
    found.push_char(Char(bytes[0]))
  }

  found
}

fn fillers() -> Text { fillers_of(open_to_read("store")) }

test "a change is seen once it's committed" {
  create("store")
  expect start_filling('a').commit() == :applied
  change = start_filling('b')
  expect fillers() == "a"
  expect change.commit() == :applied
  expect fillers() == "bb"
}

test "a change that's dropped leaves nothing behind" {
  create("store")
  _ = start_filling('a')
  expect fillers() == ""
  expect io.list_names("store") == ["pages"]
}

test "a commit that can't be applied is read from the journal, and applied by the next change" {
  create("store")
  change = start_filling('a')
  Fs.free_bytes = 2 * page.size + 100  // There's room for the rest of the journal, and no more.
  expect change.commit() is :left_in_journal(_)
  expect fillers() == "a"

  Fs.free_bytes = 1_000_000
  _ = open_to_change("store")
  expect io.list_names("store") == ["pages"]
  expect fillers() == "a"
}

test "a power cut leaves the old pages or the new ones, even if it garbles them" {
  create("store")
  _ = start_filling('a').commit()
  Disk.garbles_torn_writes = true
  Disk.power_loss_after = each(0..16)
  is_confirmed = {
    _ = start_filling('b').commit()
    true
  } catch _ {
    false
  }

  Disk.restart(each(0..10))

  found = fillers()
  expect found == "bb" or (found == "a" and not is_confirmed)
  _ = open_to_change("store")
  expect fillers() == found
}

test "a power cut loses nothing that was carried over from an earlier journal" {
  create("store")
  _ = start_filling('a').commit()
  reader = open_to_read("store")
  expect start_filling('b').commit() is :left_in_journal(_)

  Disk.garbles_torn_writes = true
  Disk.power_loss_after = each(0..20)
  is_confirmed = {
    change = start_filling_page(1, 'c')
    _ = take reader
    _ = change.commit()
    true
  } catch _ {
    false
  }

  Disk.restart(each(0..10))

  found = fillers()
  expect found == "cb" or (found == "bb" and not is_confirmed)
  _ = open_to_change("store")
  expect fillers() == found
}

test "what isn't a whole store is refused" {
  expect open_to_read("store") fails StoreError.no_store
  expect open_to_change("store") fails StoreError.no_store

  create("store")
  expect create("store") fails StoreError.already_exists

  _ = start_filling('a').commit()
  io.open_to_write("store/pages").resize(page.size)
  expect open_to_read("store") fails StoreError.damaged(_)
  expect open_to_change("store") fails StoreError.damaged(_)

  io.save("store/pages", "Chapter one, in which a funicular is built")
  expect open_to_read("store") fails StoreError.unknown_format
  expect open_to_change("store") fails StoreError.unknown_format
}

fn unstamped_header(page_count: page.Number) -> List<u8> {
  Header { page_count, stamps: unstamped, list_version: page.unversioned }.encode()
}

test "a header that counts no pages is damaged" {
  create("store")
  io.save("store/pages", unstamped_header(page_count: 0))
  expect open_to_read("store") fails StoreError.damaged("the header of store/pages counts no pages")
}

test "a new store isn't made beside another's journal" {
  Fs.write_file("store/journal", "left behind")
  expect create("store") fails StoreError.already_exists
}

test "a commit isn't called safe if its journal reads back damaged" {
  create("store")
  change = start_filling('a')
  io.open_to_write("store/journal.draft").write_at(0, "!")
  expect change.commit() fails StoreError.damaged(_)
}

test "a commit whose rename can't be synced is unconfirmed" {
  create("store")
  change = start_filling('a')
  Disk.syncs_before_failure = 1
  expect change.commit() fails CommitError.unconfirmed(_)
}

type Step =
  | start_reader
  | end_reader(pick: u8)
  | change(pick: u8, is_committed: Bool)  // fills one page, which may be a new one
  | cut_power(seed: u8)

test "no reader holds up a change for long, or sees a later one" (steps: [Step; 12]) {
  create("store")
  var model = List<u8>(), readers = List<(PageFile, Text)>()
  for count, step in steps {
    match step {
      :start_reader => readers.push((open_to_read("store"), model.utf8_lossy()))
      :end_reader(pick) => if readers.size > 0 { _ = readers.remove(Int(pick) % readers.size) }
      :change(pick, is_committed) => {
        (index, filler) = (Int(pick) % (model.size + 1), u8('a' + count))
        started = Clock.monotonic()
        tasks.limit_waits(2m, () => {
          change = start_filling_page(index + 1, filler)
          if is_committed { expect (change.commit() == :applied) == readers.is_empty() }
        })

        expect Clock.monotonic() - started < 10s
        if is_committed {
          model.grow_to(index + 1, 0)
          model[index] = filler
        }
      }
      :cut_power(seed) => {
        readers.clear()
        Disk.restart(seed)
      }
    }

    expect fillers().bytes == model
    for (reader, seen) in readers { expect fillers_of(reader) == seen }
  }
}

// What's made under a store's name once it has been moved.
type Successor = nothing | idle_store | store_being_changed

test "a change stays with its own store if that's moved, and leaves the next one alone" {
  (successor, is_committed, is_read) = (each(Successor.all), each(true, false), each(true, false))
  create("store")
  reader = if is_read { some(open_to_read("store")) } else { none }
  change = start_filling('a')

  io.rename("store", "moved")
  if successor != :nothing { create("store") }
  other = if successor == :store_being_changed { some(start_filling('b')) } else { none }

  if is_committed { _ = change.commit() } else { _ = take change }
  _ = take reader
  expect fillers_of(open_to_read("moved")) == if is_committed { "a" } else { "" }
  _ = open_to_change("moved")
  expect not io.exists("moved/journal.draft")

  if successor != :nothing { expect fillers() == "" }
  if take other is some(running) { expect running.commit() == :applied and fillers() == "b" }
}

// Commits a change to one page, or adds it, and returns the file of pages.
fn pages_after_filling(number: Int, filler: u8) -> List<u8> {
  expect start_filling_page(number, filler).commit() == :applied
  io.read("store/pages")
}

// Makes a store that reads as "cb". Returns every other file of pages that a backup might have:
// its earlier ones, and one with as many commits that went another way.
fn make_history() -> List<(List<u8>, Text)> {
  create("store")
  empty = io.read("store/pages")
  (a, ab) = (pages_after_filling(1, 'a'), pages_after_filling(2, 'b'))
  fork = pages_after_filling(2, 'x')
  io.save("store/pages", ab)
  _ = pages_after_filling(1, 'c')
  [(empty, ""), (a, "a"), (ab, "ab"), (fork, "ax")]
}

fn restore(pages: [u8], is_in_place: Bool) {
  if not is_in_place { return io.save("store/pages", pages) }

  file = io.open_to_write("store/pages")
  file.resize(0)
  file.write_at(0, pages)
}

test "a change is only committed to the pages that it began with" {
  backups = make_history()
  (pages, contents) = backups[each(0..4)]
  change = start_filling('d')
  restore(pages, is_in_place: each(true, false))

  expect change.commit() fails CommitError.replaced
  expect io.read("store/pages") == pages and fillers() == contents
}

test "a journal is only read with, or applied to, the pages that it was written for" {
  backups = make_history()
  (pages, contents) = backups[each(0..4)]
  reader = open_to_read("store")
  for _ in 0..each(1, 2) { expect start_filling('d').commit() is :left_in_journal(_) }
  _ = take reader
  restore(pages, is_in_place: each(true, false))

  expect open_to_read("store") fails StoreError.damaged(_)
  expect open_to_change("store") fails StoreError.damaged(_)
  io.remove("store/journal")
  expect io.read("store/pages") == pages and fillers() == contents
}

type CutPoint = Int where 0 <= it <= 8

type Happening =
  | commit(pick: u8)  // fills one page beside a reader, so it stays in the journal
  | copy_journal(cut_after: CutPoint?)  // the disk may fail after this many changes
  | cut_power(seed: u8)
  | restore_folder(pick: u8)

// The store's files at some moment, what they read as, and the commits that led to that.
type Backup { pages: List<u8>, journal: List<u8>?, contents: Text, commits: List<u8> }

fn back_up(commits: [u8]) -> Backup {
  journal = if io.exists("store/journal") { some(io.read("store/journal")) } else { none }
  Backup { pages: io.read("store/pages"), journal, contents: fillers(), commits }
}

fn Backup.restore(self) {
  io.save("store/pages", @pages)
  if @journal is some(bytes) { io.save("store/journal", bytes) } else { io.remove("store/journal") }
}

// Returns a backup from after each happening. None may lose a commit, or leave the store refused.
fn backups_after(happenings: [Happening]) -> List<Backup> {
  create("store")
  var backups: List<Backup> = [back_up([])]
  for count, happening in happenings {
    var model = copy backups[count].contents.bytes, commits = copy backups[count].commits
    match happening {
      :commit(pick) => {
        (index, filler) = (Int(pick) % (model.size + 1), u8('a' + count))
        _reader = open_to_read("store")
        expect start_filling_page(index + 1, filler).commit() is :left_in_journal(_)

        model.grow_to(index + 1, 0)
        model[index] = filler
        commits.push(filler)
      }
      :copy_journal(cut_after) => {
        if cut_after is some(changes) { Disk.failing_changes = [changes] }
        _ = open_to_change("store") catch io.Error(_) {}
        Disk.failing_changes = []
      }
      :cut_power(seed) => Disk.restart(seed)
      :restore_folder(pick) => {
        backup = backups[Int(pick) % backups.size]
        backup.restore()
        (model, commits) = (copy backup.contents.bytes, copy backup.commits)
      }
    }

    expect fillers().bytes == model
    backups.push(back_up(commits))
  }

  backups
}

test "whatever a store has been through, a journal never undoes a commit that the pages have" (
  happenings: [Happening; 12],
) {
  backups = backups_after(happenings[..] + [:copy_journal(none)])
  for whole in backups.filter(backup => backup.journal is none) {
    for other in backups.filter(backup => backup.journal is not none) {
      if other.commits.starts_with(whole.commits) { continue }

      Backup { ..whole, journal: other.journal }.restore()
      expect open_to_read("store") fails StoreError.damaged(_)
      expect open_to_change("store") fails StoreError.damaged(_)
      expect io.read("store/pages") == whole.pages and io.read("store/journal") == other.journal
    }
  }
}

test "a journal is finished after any number of commits and of copies that were cut short" (
  rounds: [(u8, CutPoint); 4],
  seed: u8,
) {
  happenings = rounds.flat_map(((pick, cut)) => [Happening.commit(pick), :copy_journal(cut)])
  _ = backups_after(happenings + [:commit(0), :cut_power(seed), :copy_journal(none)])
  expect io.list_names("store") == ["pages"]
}

// Commits beside a reader, which does something while it's being waited for, and then ends.
fn commit_while(take change: PageFile, meanwhile: fn() fails io.Error) -> Committed {
  var unfinished = some(change)
  (committed, _) = tasks.all(
    () => {
      _ = tasks.sleep(1s)
      (unfinished.take() else panic("it's committed once")).commit()
    },
    () => {
      _reader = open_to_read("store")
      _ = tasks.sleep(2s)
      meanwhile()
    },
  )

  committed
}

test "a journal isn't applied to pages that were restored while it waited for a reader" {
  backups = make_history()
  (pages, contents) = backups[each(0..4)]
  expect commit_while(
    start_filling('d'),
    () => restore(pages, is_in_place: true),
  ) fails StoreError.damaged(_)

  io.remove("store/journal")
  expect io.read("store/pages") == pages and fillers() == contents
}

test "a page is only read beside the header of a commit that had it" {
  var history = make_history()
  history.push((io.read("store/pages"), "cb"))
  history.push((pages_after_filling(2, 'd'), "cd"))

  // These commits have the same length, so each page is tried from each of them.
  commits = history.filter(((_, contents)) => contents.size == 2)
  page_count = commits[0].0.size / page.size
  for choice in 0..commits.size.pow(page_count) {
    sources = List.filled_by(page_count, at => choice / commits.size.pow(at) % commits.size)
    var mixed = List<u8>()
    for number, source in sources {
      mixed.extend(commits[source].0[number * page.size..(number + 1) * page.size])
    }

    io.save("store/pages", mixed)
    (pages, contents) = commits[sources[0]]
    found = fillers() catch StoreError.damaged(_) { "??" }
    expect (found == contents) == (mixed == pages)
    for at, byte in found.bytes { expect byte == contents[at] or byte == '?' }
  }
}

test "an out-of-date page is reported beside a journal, and still once that's applied" {
  (fork, _) = make_history()[3]
  reader = open_to_read("store")
  for _ in 0..each(1, 2) {
    expect start_filling_page(1, 'd').commit() is :left_in_journal(_)
  }

  _ = take reader
  io.open_to_write("store/pages").write_at(2 * page.size, fork[2 * page.size..3 * page.size])
  expect fillers() == "d?"
  _ = pages_after_filling(1, 'e')
  expect fillers() == "e?"
}

test "a list of several pages grows and moves, and each of its pages has to be the latest" {
  count = each(versions_per_page - 1, versions_per_page, 2 * versions_per_page)
  create("store")
  var file = open_to_change("store")
  for number in 1..count { fill(edit file, number, 'a') }
  _ = file.commit()
  _ = pages_after_filling(count, 'b')
  earlier = pages_after_filling(count + 1, 'c')
  writes = Disk.changes_tried
  later = pages_after_filling(count + 1, 'd')
  expect Disk.changes_tried - writes < 30
  expect fillers() == "{"a".repeat(count - 1)}bd"

  for number in count + 1..later.size / page.size {
    pages = io.open_to_write("store/pages")
    (start, end) = (number * page.size, (number + 1) * page.size)
    pages.write_at(start, earlier[start..end])
    if number == count + 1 {
      expect fillers() == "{"a".repeat(count - 1)}b?"
    } else {
      expect open_to_read("store") fails StoreError.damaged(_)
    }

    pages.write_at(start, later[start..end])
  }
}

// What a faulty drive may do to one block of a file.
type Fault = flip | zero | keep_earlier_bytes | cut_short | add_another
data Harm { fault: Fault, block: Int }

// The journals here have six pages, and then their endings.
fn each_harm() -> Harm { Harm { fault: each(Fault.all), block: each(0..7) } }

fn Harm.do_to(self, path: Path, earlier: [u8]) {
  file = io.open_to_write(path)
  var bytes = file.read_all()
  start = min(@block, (bytes.size - 1) / page.size) * page.size
  end = min(start + page.size, bytes.size)
  match @fault {
    :flip => bytes[(start + end) / 2] ^= 1
    :zero => bytes[start..end].fill(0)
    :keep_earlier_bytes => for at in start..end { bytes[at] = earlier.get(at) else 0 }
    :cut_short => bytes.truncate(end - 1)
    :add_another => bytes.extend(copy bytes[start..end] + page.blank())
  }

  file.resize(bytes.size)
  file.write_at(0, bytes)
}

// Makes pages that read as "cb", and returns a journal beside them that reads as "ddd". A reader
// keeps it from being applied, so the change that's returned too has carried it over.
fn start_carrying() -> (List<u8>, PageFile) {
  _ = make_history()
  _reader = open_to_read("store")
  expect start_filling('d').commit() is :left_in_journal(_)
  (io.read("store/journal"), start_filling('e'))
}

test "a journal that's damaged anywhere is left alone, and so are the pages" {
  (earlier, change) = start_carrying()
  reader = open_to_read("store")
  expect change.commit() is :left_in_journal(_)
  if each(true, false) { _ = take reader }

  each_harm().do_to("store/journal", earlier)
  (pages, journal) = (io.read("store/pages"), io.read("store/journal"))
  expect open_to_change("store") fails StoreError.damaged(_)
  expect io.read("store/pages") == pages and io.read("store/journal") == journal

  io.remove("store/journal")
  expect fillers() == "cb"
}

test "a journal isn't applied if it's damaged while its commit waits for a reader" {
  (earlier, change) = start_carrying()
  (pages, harm) = (io.read("store/pages"), each_harm())
  problem = {
    _ = commit_while(change, () => harm.do_to("store/journal", earlier))
    "nothing"
  } catch StoreError.damaged(problem) {
    problem
  }

  expect io.read("store/pages") == pages and problem.contains("store/journal ")
}

test "a draft that's damaged anywhere is committed whole, or changes nothing" {
  (earlier, change) = start_carrying()
  reader = open_to_read("store")
  if each(true, false) { _ = take reader }

  pages = io.read("store/pages")
  each_harm().do_to("store/journal.draft", earlier)
  is_committed = {
    _ = change.commit()
    true
  } catch StoreError.damaged(_) {
    false
  }

  if not is_committed {
    expect io.read("store/pages") == pages and io.read("store/journal") == earlier
  }

  expect fillers() == if is_committed { "eeee" } else { "ddd" }
  _ = start_filling('f').commit()
  expect fillers() == if is_committed { "fffff" } else { "ffff" }
}

test "an unstamped journal is still applied, even after it's carried over" {
  create("store")
  reader = open_to_read("store")
  var change = start_filling('a')
  change.next_stamps = unstamped
  expect change.commit() is :left_in_journal(_)
  if each(false, true) {
    expect open_to_change("store").commit() is :left_in_journal(_)
  }

  _ = take reader

  expect fillers() == "a"
  expect start_filling('b').commit() == :applied and fillers() == "bb"
}

fn make_unversioned_store(journal: [u8]) {
  Fs.write_file("store/pages", unversioned_pages)
  Fs.write_file("store/journal", journal)
}

test "an unversioned journal that's carried over stays unversioned until a page is written" {
  make_unversioned_store(unversioned_journal)
  reader = open_to_read("store")
  was = fillers_of(reader)
  expect not was.has('?')
  expect open_to_change("store").commit() is :left_in_journal(_)
  expect io.read("store/journal") == unversioned_journal

  var change = open_to_change("store"), bytes = page.blank()
  change.read_page(1, edit bytes)
  change.write_page(1, edit bytes)
  expect change.commit() is :left_in_journal(_)
  expect open_to_read("store").has_versions() and fillers() == was and fillers_of(reader) == was

  _ = take reader
  expect open_to_change("store").has_versions() and fillers() == was
  expect io.list_names("store") == ["pages"]
}

test "an unversioned journal is refused beside converted pages, whatever its stamps" {
  var journal = copy unversioned_journal
  if each(true, false) {
    // The header was the last page to be drafted.
    end = journal.size / page.size * page.size
    journal[end - page.size..end].copy_from(unstamped_header(page_count: 9))
  }

  make_unversioned_store(journal)

  // The reader makes the conversion carry the journal over.
  reader = open_to_read("store")
  change = start_filling_page(1, 0)
  _ = take reader
  expect change.commit() == :applied

  converted = io.read("store/pages")
  io.save("store/journal", journal)
  expect open_to_read("store") fails StoreError.damaged(_)
  expect open_to_change("store") fails StoreError.damaged(_)
  expect io.read("store/pages") == converted
}

test "a conversion's journal isn't applied if it has kept the header of the one that it carried" {
  make_unversioned_store(unversioned_journal)
  reader = open_to_read("store")
  expect start_filling_page(1, 0).commit() is :left_in_journal(_)
  _ = take reader

  // The header was the last page of the unversioned journal.
  harm = Harm { fault: :keep_earlier_bytes, block: unversioned_journal.size / page.size - 1 }
  harm.do_to("store/journal", unversioned_journal)
  expect open_to_change("store") fails StoreError.damaged(_)
  expect io.read("store/pages") == unversioned_pages
}
