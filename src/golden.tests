// The samples in test/golden, which earlier builds wrote. "Older files" in README.md names them.

pub const unstamped_pages: [u8] = embed "../test/golden/unstamped.pages"

// These are from two appends, the second beside a reader.
pub const unversioned_pages: [u8] = embed "../test/golden/unversioned/pages"
pub const unversioned_journal: [u8] = embed "../test/golden/unversioned/journal"
pub const unversioned_events = "door\nbell\nbrake\ngo\nbell\nbrake\nstop\n"

// These commits were made beside one reader, so their journals have shared stamps.
pub const pages_before_sharing: [u8] = embed "../test/golden/shared-stamps/pages"
const journal_of_go: [u8] = embed "../test/golden/shared-stamps/journal-1"
const journal_of_stop: [u8] = embed "../test/golden/shared-stamps/journal-2"
const journal_of_merge: [u8] = embed "../test/golden/shared-stamps/journal-3"
const journal_of_rename: [u8] = embed "../test/golden/shared-stamps/journal-4"

pub table SharingCommit | journal: [u8]     | events: Str {
  go                    | journal_of_go     | "door\nbell\ndoor\nbell\ngo\n"
  stop                  | journal_of_stop   | "door\nbell\ndoor\nbell\ngo\nstop\n"
  merge                 | journal_of_merge  | "door\nbell\ndoor\nbell\ngo\ngo\n"
  rename                | journal_of_rename | "door\nding\ndoor\nding\ngo\ngo\n"
}

// This is from a merge and then an append, which together left these events.
pub const pages_with_alias: [u8] = embed "../test/golden/alias.pages"
pub const merged_trips = "door\nbell\nbell\ndoor\nbell\nbell\ndoor\nbell\nbell\ndoor\nbell\n"
