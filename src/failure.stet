// The ways that a store can fail, apart from a plain error from the disk.

pub type StoreError =
  | no_store
  | already_exists
  | unknown_format
  | full           // a table has run out of ids
  | damaged(Text)  // holds what's wrong

// These can only happen as a change is committed.
pub type CommitError =
  | replaced           // the pages were removed or replaced during the change
  | unconfirmed(Text)  // the disk failed at the moment of the commit, and this is how

// Returns the failure for a store whose files aren't as this program left them.
pub fn damaged(take problem: Text) -> StoreError { :damaged(problem) }
