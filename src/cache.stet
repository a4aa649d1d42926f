// Keeps a bounded number of pages in memory. A changed page that has to make room goes to the
// journal's draft, so a change may be far larger than the cache.
import ./page
import ./page_file { Committed, PageFile }

pub type Capacity = Int where it >= 1, "must be at least 1"

type Slot { number: page.Number, is_changed: Bool = false, is_recent: Bool = false }

pub type Cache {
  file: PageFile,
  capacity: Capacity,
  slots: List<Slot> = [],
  bytes: List<u8> = [],  // a page for each slot
  slot_of: List<u32>,    // for each page of the file, its slot or `not_cached`
  clock_hand: Size = 0,  // the next slot to consider for eviction
}
  claim @slots.size <= @capacity and @bytes.size == @slots.size * page.size
  claim every method { @capacity == old @capacity }

const not_cached = u32.max_value()

// What a slot holds before its page has been read. It's the header, which is never cached.
const no_page: page.Number = 0

pub fn Cache.new(take file: PageFile, capacity: Capacity) -> Cache {
  claim result.capacity == capacity

  slot_of = List.filled(Int(file.page_count), not_cached)
  Cache { file, capacity, slot_of }
}

pub fn Cache.page_count(self) -> page.Number { @file.page_count }

// Returns what `look` makes of a page's contents.
pub inline fn Cache.view<T: Owned>(edit self, number: page.Number, look: fn([u8]) -> T) -> T {
  start = @find(number) * page.size
  look(@bytes[start..start + page.content_size])
}

pub inline fn Cache.change(edit self, number: page.Number, rewrite: fn(edit [u8])) {
  slot = @find(number)
  @slots[slot].is_changed = true
  rewrite(edit @bytes[slot * page.size..slot * page.size + page.content_size])
}

// Adds a page of zeros to the file.
pub fn Cache.add_page(edit self) -> page.Number {
  slot = @vacate_slot()
  number = @file.add_page()
  @bytes[slot * page.size..(slot + 1) * page.size].fill(0)
  @slots[slot] = Slot { number, is_changed: true }
  @slot_of.push(u32(slot))
  number
}

pub fn Cache.commit(take self) -> Committed {
  for slot in 0..@slots.size { @write_back(slot) }
  @file.commit()
}

inline fn Cache.find(edit self, number: page.Number) -> Int {
  cached = @slot_of[number]
  slot = if cached == not_cached { @load(number) } else { Int(cached) }
  @slots[slot].is_recent = true
  slot
}

fn Cache.load(edit self, number: page.Number) -> Int {
  slot = @vacate_slot()
  @file.read_page(number, edit @bytes[slot * page.size..(slot + 1) * page.size])
  @slots[slot] = Slot { number }
  @slot_of[number] = u32(slot)
  slot
}

// Returns an empty slot. Once they're all in use, it takes the next one that hasn't been touched
// since the hand last passed it.
fn Cache.vacate_slot(edit self) -> Int {
  if @slots.size < @capacity {
    @slots.push(Slot { number: no_page })
    @bytes.grow_by(page.size, 0)
    return @slots.size - 1
  }

  loop {
    slot = @clock_hand
    @clock_hand = (slot + 1) % @slots.size
    if replace(edit @slots[slot].is_recent, false) { continue }

    @write_back(slot)
    @slot_of[@slots[slot].number] = not_cached
    @slots[slot] = Slot { number: no_page }
    return slot
  }
}

fn Cache.write_back(edit self, slot: Int) {
  if not @slots[slot].is_changed { return }
  @file.write_page(@slots[slot].number, edit @bytes[slot * page.size..(slot + 1) * page.size])
  @slots[slot].is_changed = false
}
