// Keeps a bounded number of pages in memory. A changed page that has to make room goes to the
// journal's draft, so a change may be far larger than the cache.
import ./page
import ./page_file { Committed, PageFile }

pub type Capacity = Int where it >= 1, "must be at least 1"

type Slot { number: page.Number, is_changed: Bool = false, is_recent: Bool = false }

pub type Cache {
  file: PageFile,
  capacity: Capacity,
  slots: List<Slot> = [],
  bytes: List<u8> = [],  // a page for each slot
  slot_of: List<u32>,    // for each page of the file, its slot or `not_cached`
  clock_hand: Size = 0,  // the next slot to consider for eviction
}
  claim @slots.size <= @capacity and @bytes.size == @slots.size * page.size
  claim every method { @capacity == old @capacity }

  // The slots and `slot_of` agree, so no page is in two slots.
  claim @slot_of.size == @file.page_count and @slot_of[no_page] == not_cached
  claim @slots.size <= not_cached
  claim every number, at in @slot_of {
    at == not_cached or (at < @slots.size and @slots[at].number == number)
  }
  claim every at, slot in @slots {
    if slot.number == no_page { not slot.is_changed } else { @slot_of.get(slot.number) == at }
  }

  // A change stays in its slot, marked as changed, until it has been written.
  claim every number: page.Number {
    if @file.unwritten.has(number) {
      number < @slot_of.size
        and @slot_of[number] != not_cached
        and @slots[@slot_of[number]].is_changed
    }
  }

const not_cached = u32.max_value()

// What a slot holds before its page has been read. It's the header, which is never cached.
const no_page: page.Number = 0

pub fn Cache.new(take file: PageFile, capacity: Capacity) -> Cache {
  proved require file.unwritten.is_empty()
  claim result.capacity == capacity

  slot_of = List.filled(Int(file.page_count), not_cached)
  Cache { file, capacity, slot_of }
}

pub fn Cache.page_count(self) -> page.Number { @file.page_count }

pub fn Cache.file_length(self) -> page.Number { @file.length() }

pub fn Cache.has_versions(self) -> Bool { @file.has_versions() }

// Returns what `look` makes of a page's contents.
pub inline fn Cache.view<T: Owned>(edit self, number: page.Number, look: fn([u8]) -> T) -> T {
  start = @find(number) * page.size
  look(@bytes[start..start + page.content_size])
}

pub inline fn Cache.change(edit self, number: page.Number, rewrite: fn(edit [u8])) {
  claim if succeeds { @file.unwritten.has(number) }

  slot = @find_to_change(number)
  rewrite(edit @bytes[slot * page.size..slot * page.size + page.content_size])
}

// Adds a page of zeros to the file.
pub fn Cache.add_page(edit self) -> page.Number {
  slot = @vacate_slot()
  number = @file.add_page()
  @bytes[slot * page.size..(slot + 1) * page.size].fill(0)
  @slots[slot] = Slot { number, is_changed: true }
  @slot_of.push(u32(slot))
  number
}

pub fn Cache.commit(take self) -> Committed {
  claim if succeeds { PageFile.commit returned _ }

  spec size = @slots.size
  for slot in 0..@slots.size {
    invariant @slots.size == size and every done in 0..slot { not @slots[done].is_changed }

    @write_back(slot)
  }

  @file.commit()
}

spec fn Cache.is_in(self, number: page.Number, slot: Int) -> Bool {
  number != no_page and 0 <= slot < @slots.size and @slots[slot].number == number
}

inline fn Cache.find_to_change(edit self, number: page.Number) -> Int {
  claim if succeeds { @is_in(number, result) and @file.unwritten.has(number) }

  slot = @find(number)
  @slots[slot].is_changed = true
  @file.mark_unwritten(number)
  slot
}

inline fn Cache.find(edit self, number: page.Number) -> Int {
  claim if succeeds { @is_in(number, result) }

  cached = @slot_of[number]
  slot = if cached == not_cached { @load(number) } else { Int(cached) }
  @slots[slot].is_recent = true
  slot
}

fn Cache.load(edit self, number: page.Number) -> Int {
  require number != no_page
  proved require @slot_of.get(number) == not_cached
  claim if succeeds { @is_in(number, result) }
  claim if succeeds {
    page.is_intact(
      number,
      @file.versions[number],
      @bytes[result * page.size..(result + 1) * page.size],
    )
  }

  // A page that couldn't be read isn't left in the cache for the next try to find.
  claim if fails { @slot_of[number] == not_cached }

  slot = @vacate_slot()
  @file.read_page(number, edit @bytes[slot * page.size..(slot + 1) * page.size])
  @slots[slot] = Slot { number }
  @slot_of[number] = u32(slot)
  slot
}

// Returns an empty slot. Once they're all in use, it takes the next one that hasn't been touched
// since the hand last passed it.
fn Cache.vacate_slot(edit self) -> Int {
  claim if succeeds {
    0 <= result < @slots.size and @slots[result].number == no_page
  }

  claim @slot_of.size == old @slot_of.size
  claim every number, at in old @slot_of { at != not_cached or @slot_of[number] == not_cached }

  if @slots.size < min(@capacity, not_cached) {
    @slots.push(Slot { number: no_page })
    @bytes.grow_by(page.size, 0)
    return @slots.size - 1
  }

  loop {
    slot = @clock_hand
    @clock_hand = (slot + 1) % @slots.size
    if replace(edit @slots[slot].is_recent, false) { continue }

    @write_back(slot)
    @slot_of[@slots[slot].number] = not_cached
    @slots[slot] = Slot { number: no_page }
    return slot
  }
}

fn Cache.write_back(edit self, slot: Int) {
  claim @slot_of == old @slot_of
  claim if succeeds {
    0 <= slot < old @slots.size
      and @slots
        == (old @slots).with_item_at(slot, Slot { ..(old @slots)[slot], is_changed: false })
  }

  // What's written is the slot's own page.
  claim before PageFile.write_page(_, number, bytes) {
    (old self).is_in(number, slot)
      and bytes == (old @bytes)[slot * page.size..(slot + 1) * page.size]
  }

  if not @slots[slot].is_changed { return }
  @file.write_page(@slots[slot].number, edit @bytes[slot * page.size..(slot + 1) * page.size])
  @slots[slot].is_changed = false
}
