// The journal holds the new version of each page that a change has touched. It's written as a
// draft, and the change is committed by renaming the draft once that's safely on the disk and has
// been read back. So a journal starts out whole, and one that can't be read is damaged, and not
// just unfinished.
//
// The file has the pages, then their numbers, then their versions, and then a trailer of three
// numbers: how many pages the store had before the change, how many are here, and a checksum of all
// that follows the pages. Each number takes four bytes, with the lowest first.
//
// An unversioned journal leaves the versions out. A build that knows only those refuses any other
// journal for its length, before it has written anything.
import crc
import io
import ./failure { CommitError, StoreError, damaged }
import ./page

const draft_name = "journal.draft"
const committed_name = "journal"
const trailer_size = 12

data Entry {
  place: Int,
  version: page.Version,

  // This is known if this run wrote the page. It tells the header from an earlier one.
  checksum: u32? = none,
}

pub type Journal {
  file: io.File,
  old_page_count: page.Number,
  entries: Map<page.Number, Entry> = Map(),  // in the order of the file
}

// Starts a draft, with the same permissions as the file `pages`.
pub fn start_draft(folder: io.Folder, pages: Str, old_page_count: page.Number) -> Journal {
  claim if succeeds { result.old_page_count == old_page_count }

  discard_draft(folder)
  Journal { file: folder.create_new(draft_name, replacing: pages), old_page_count }
}

pub fn discard_draft(folder: io.Folder) { folder.remove(draft_name, durable: false) }

pub fn exists(folder: io.Folder) -> Bool { folder.exists(committed_name) }

// Opens the journal of a change that was committed, and may not have reached the pages yet.
pub fn open_committed(folder: io.Folder) -> Journal? {
  file = folder.open(committed_name) catch io.Error { reason: :missing, .. } { return none }
  size = file.size()
  if size < trailer_size { fail unreadable(file) }

  trailer = file.read_exact(size - trailer_size, trailer_size) else fail unreadable(file)
  count = Int(trailer.load_le32(4))
  list_size = size - trailer_size - count * page.size
  has_versions = list_size == count * 8
  if not has_versions and list_size != count * 4 { fail unreadable(file) }

  list = file.read_exact(count * page.size, list_size) else fail unreadable(file)
  if trailer.load_le32(8) != crc.crc32c(crc.crc32c(0, list), trailer[..8]) { fail unreadable(file) }

  var entries = Map<page.Number, Entry>()
  for place in 0..count {
    version = if has_versions { list.load_le32((count + place) * 4) } else { page.unversioned }
    entries[list.load_le32(place * 4)] = Entry { place, version }
  }

  Journal { file, old_page_count: trailer.load_le32(0), entries }
}

// Starts a draft with all of this journal's pages, which can be committed in its place.
pub fn Journal.carry_over(self, folder: io.Folder, pages: Str) -> Journal {
  claim if succeeds {
    result.old_page_count == @old_page_count and every number, _ in @entries { result.has(number) }
  }

  // The run that committed may have been killed before it did this, and `--at` counts its events.
  folder.sync()

  var draft = start_draft(folder, pages, @old_page_count), bytes = page.blank()
  for number, entry in @entries {
    _ = @read_page(number, entry.version, edit bytes)
    draft.write_page(number, entry.version, bytes)
  }

  draft
}

fn unreadable(file: io.File) -> StoreError { damaged("{file.name} has a broken list of pages") }

pub fn Journal.name(self) -> Str { @file.name }

pub fn Journal.is_empty(self) -> Bool { @entries.is_empty() }

pub fn Journal.has(self, number: page.Number) -> Bool { @entries.has(number) }

// Each page has been read, and was the version that's listed for it.
spec fn Journal.was_read_back(self) -> Bool {
  every number, entry in @entries {
    Journal.read_page(number: number, version: entry.version) returned true
  }
}

pub fn Journal.has_versions(self) -> Bool {
  @entries.any((_, entry) => entry.version != page.unversioned)
}

// Reads the journal's copy of a page, which has to be this version. Returns false if it has none.
pub fn Journal.read_page(
  self,
  number: page.Number,
  version: page.Version,
  edit into: [u8],
) -> Bool {
  claim if succeeds { result == @has(number) }
  claim if succeeds and result { page.is_intact(number, version, into) }

  entry = @entries.get(number) else return false
  page.read_from(@file, entry.place, number, version, edit into)
  true
}

// Puts a sealed page in a draft, in place of any version that's there.
pub fn Journal.write_page(edit self, number: page.Number, version: page.Version, bytes: [u8]) {
  claim @has(number) and @entries[number].version == version
  claim every other, entry in old @entries {
    @has(other)
      and @entries[other].place == entry.place
      and (other == number or @entries[other].version == entry.version)
  }

  claim (old self).has(number) or @entries[number].place == old @entries.size
  claim if succeeds {
    any io.File.write_at(file, at, written) returned _ {
      file.name == @file.name and at == @entries[number].place * page.size and written == bytes
    }
  }

  place = @entries.get(number)?.place else @entries.size
  @entries[number] = Entry { place, version, checksum: page.stored_checksum(bytes) }
  @file.write_at(place * page.size, bytes)
}

// Returns all that follows the pages.
fn Journal.ending(self) -> List<u8> {
  var ending = List<u8>()
  for number, _ in @entries { ending.put_le32(number) }
  if @has_versions() {
    for _, entry in @entries { ending.put_le32(entry.version) }
  }

  ending.put_le32(@old_page_count)
  ending.put_le32(u32(@entries.size))
  ending.put_le32(crc.crc32c(0, ending))
  ending
}

// Reads the whole file back, and fails if any of it isn't as it was written.
fn Journal.verify(self) {
  claim if succeeds { @was_read_back() }

  (ending_at, ending) = (@entries.size * page.size, @ending())
  if @file.size() != ending_at + ending.size or @file.read_exact(ending_at, ending.size) != ending {
    fail unreadable(@file)
  }

  var bytes = page.blank()
  for number, entry in @entries {
    _ = @read_page(number, entry.version, edit bytes)
    if entry.checksum is some(written) and written != page.stored_checksum(bytes) {
      fail damaged("page {number} of {@file.name} is out of date")
    }
  }
}

// Commits a draft. If this fails with anything but `unconfirmed`, nothing was committed.
pub fn Journal.commit(edit self, folder: io.Folder) {
  // A draft only becomes the journal once all of it is on the disk.
  claim before io.Folder.rename(_, _, _, _, _) {
    any io.File.sync(synced) returned _ { synced.name == old @file.name }
  }

  claim before io.File.write_at(_, _, _) { io.File.sync never called }

  // Nor until all of it has been read back, after its last write.
  claim before io.Folder.rename(_, _, _, _, _) { (old self).was_read_back() }
  claim before io.File.write_at(_, _, _) { Journal.read_page never called }

  // Success means that the new name is on the disk too.
  claim if succeeds {
    io.Folder.rename returned _ and io.Folder.sync(path: "") returned _
  }

  claim before io.Folder.sync(_, _) { io.Folder.rename returned _ }

  @file.write_at(@entries.size * page.size, @ending())
  @file.sync()
  @verify()

  {
    folder.rename(draft_name, committed_name, durable: false)
    folder.sync()
    @file = folder.open(committed_name)  // Any damage from now on is reported under that name.
  } catch e {
    fail CommitError.unconfirmed("{e}")
  }
}

// Copies a committed journal's pages to their places, and removes it. It's safe to do this again
// after a crash at any point.
pub fn Journal.apply(self, folder: io.Folder, pages: io.File) {
  // No page is overwritten until the journal's name is on the disk.
  claim before io.File.resize(_, _) { io.Folder.sync(path: "") returned _ }
  claim before io.File.write_at(_, _, _) { io.Folder.sync(path: "") returned _ }

  // Nor until all of the journal has been read back, since half of one would ruin the pages.
  claim before io.File.resize(_, _) { @was_read_back() }
  claim before io.File.write_at(_, _, _) { @was_read_back() }

  // The journal stays until every page that was written is on the disk.
  claim before io.Folder.remove(_, _, _) {
    any io.File.sync(synced) returned _ { synced.name == pages.name }
  }

  claim before io.File.write_at(_, _, _) { io.File.sync never called }

  // Each of the journal's pages has been written to its own place by then, and nothing else has.
  claim before io.Folder.remove(_, _, _) {
    every number, _ in @entries {
      any io.File.write_at(file, at, _) returned _ {
        file.name == pages.name and at == number * page.size
      }
    }
  }

  claim before io.File.write_at(_, at, bytes) {
    any Journal.read_page(_, number, _, found) returned true {
      at == number * page.size and bytes == found
    }
  }

  @verify()

  // The run that committed may have been killed before it did this.
  folder.sync()

  // If a sync failed in an earlier try, the blocks that it added can't be trusted even after
  // they're written again. Every page that's cut off here is in the journal.
  pages.resize(Int(@old_page_count) * page.size)

  var bytes = page.blank()
  for number in @entries.keys().sorted() {
    _ = @read_page(number, @entries[number].version, edit bytes)
    pages.write_at(Int(number) * page.size, bytes)
  }

  pages.sync()

  // A power cut may bring the journal back. That's harmless, since the pages don't change again
  // until another journal has taken its name.
  folder.remove(committed_name, durable: false)
}
