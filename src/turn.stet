// Changes take turns, by the lock on the store's folder. Someone who copies files into the folder
// may not wait for one, so a turn also remembers the pages that it began with.
import io
import ./failure { StoreError }
import ./header
import ./journal
import ./page

// The right to change a store. A change that's dropped gives back the room that its draft took.
pub unique type Turn {
  pub readonly folder: io.Folder,
  lock: io.Lock,
  path: Path,
  identity: io.Stat,      // of the folder
  first_page: List<u8>?,  // of the file of pages, as the change found it
} cleanup abandon_draft(path, identity)

// A cleanup can't be given the open folder, so this looks whether it's still at its path. Nothing
// reads a draft that's left, and the next change removes it.
fn abandon_draft(path: Path, identity: io.Stat) {
  {
    folder = io.Folder.open_to_edit(path)
    if folder.stat() is some(found) and found.is_same_file(identity) {
      journal.discard_draft(folder)
    }
  } catch _ {}
}

// The caller has taken the folder's lock, and finished any journal that it could.
pub fn Turn.new(take folder: io.Folder, take lock: io.Lock, path: Path, pages: io.File) -> Turn {
  first_page = pages.read_exact(0, page.size)
  identity = folder.stat() else fail StoreError.no_store
  Turn { folder, lock, path, identity, first_page }
}

// The stamp that the pages had when the turn began.
pub fn Turn.stamp_on_pages(self) -> u64? { @first_page.map(bytes => header.origin_of(bytes).stamp) }

// Returns false if the pages have been removed or replaced, by someone who didn't wait for a turn.
pub fn Turn.still_has(self, pages: io.File, name: Str) -> Bool {
  @folder.stat(name) is some(found)
    and found.is_same_file(pages.stat())
    and pages.read_exact(0, page.size) == @first_page
}
