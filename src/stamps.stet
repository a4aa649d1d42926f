// Each commit draws a stamp, which is a random number that tells its pages from any other's, such
// as a backup's. A journal names the stamps of the pages that it may be applied to.

pub data Stamps {
  base: u64,                // of the pages that this commit's journal amends
  carried: List<u64> = [],  // of the commits since then that it includes, with the earliest first
  own: u64,
}

// As many as a header has room for.
pub const max_carried = 506

// What the header of an unstamped store or journal has.
pub const unstamped = Stamps { base: 0, own: 0 }

fn new_stamp() -> u64 { Random.bytes(8).load_le64(0) }

pub fn Stamps.next(self) -> Stamps { Stamps { base: @own, own: new_stamp() } }

// For a commit that carries this one's journal over. The pages may have the stamp of any commit
// whose copying has begun, and a power cut may change which. If the header has no room for them
// all, the earliest goes, unless it's the one that the pages have now.
pub fn Stamps.next_carrying(self, on_pages: u64?) -> Stamps {
  // So a journal whose copying was cut short is still known for the pages' own.
  claim if on_pages is some(stamp) and (self == unstamped or @has(stamp)) { result.has(stamp) }

  var carried = @carried + [@own]
  if carried.size > max_carried {
    _ = carried.remove(if carried[0] == on_pages { 1 } else { 0 })
  }

  // An unstamped journal doesn't say which pages it amends, so it's taken to be these.
  base = if self == unstamped and on_pages is some(stamp) { stamp } else { @base }
  Stamps { base, carried, own: new_stamp() }
}

pub fn Stamps.has(self, stamp: u64) -> Bool {
  stamp == @base or @carried.has(stamp) or stamp == @own
}
