// What it means for the tables to hold a list of names.
part of names

// What the proofs know of the names. Event 1's is the first.
pub spec data Catalog { names: [[u8]] = [], filing: Filing = Filing {} }

pub spec fn Catalog.has(self, event: Event) -> Bool { 1 <= Int(event) <= @names.size }

pub spec fn Catalog.name_of(self, event: Event) -> [u8] { @names.get(Int(event) - 1) else [] }

pub spec fn Catalog.with_name(self, event: Event, name: [u8]) -> Catalog {
  if not @has(event) { return self }
  Catalog { ..self, names: @names.with_item_at(Int(event) - 1, name) }
}

// This is `earlier` with its last name moved into the event's place.
pub spec fn Catalog.swap_removes(self, earlier: Catalog, event: Event) -> Bool {
  @names.size == earlier.names.size - 1 and every at, name in @names {
    name == earlier.names[if at + 1 == Int(event) { @names.size } else { at }]
  }
}

// No other event has this name.
pub spec fn Catalog.is_free_for(self, name: [u8], event: Event) -> Bool {
  every at, known in @names { known != name or at + 1 == Int(event) }
}

pub spec fn Catalog.has_all(self, events: [Event]) -> Bool {
  opaque

  every event in events { @has(event) }
}

spec fn hash_of(name: [u8]) -> Int {
  opaque

  if name.size <= 1 << 48 { hash(name) } else { 0 }
}

// The name lies between the end of the one before and its own.
spec fn is_laid_out(name: [u8], at: Int, ends: Column, text: [u8]) -> Bool {
  0 <= ends.at(at) <= ends.at(at + 1) <= text.size and text[ends.at(at)..ends.at(at + 1)] == name
}

spec fn are_laid_out(names: [[u8]], ends: Column, text: [u8]) -> Bool {
  opaque

  ends.at(0) == 0
    and 0 <= ends.at(names.size) <= text.size
    and every at, name in names { is_laid_out(name, at, ends, text) }
}

spec fn Catalog.is_indexed(self) -> Bool {
  every id: u32 {
    if 1 <= id <= @names.size {
      @filing.has(id) and @filing.hashes.at(id) == hash_of(@names[id - 1])
    } else {
      not @filing.has(id)
    }
  }
}

// No two events have the same name.
pub spec fn Catalog.has_no_repeat(self) -> Bool {
  every later in 0..@names.size {
    every earlier in 0..later { @names[earlier] != @names[later] }
  }
}

pub spec fn Catalog.is_sound(self) -> Bool {
  opaque

  @is_indexed() and @has_no_repeat() and @filing.first_in_limbo == no_record
}

pub spec fn Catalog.is_spelled_in(self, shadow: Shadow) -> Bool {
  are_laid_out(@names, shadow.cells.of(text_end), shadow.text)
}

pub spec fn Catalog.is_stored_in(self, shadow: Shadow) -> Bool {
  @is_sound()
    and @is_spelled_in(shadow)
    and shadow.cells.counter(:last_name) == @names.size
    and by_text.holds(shadow.cells, @filing)
}

pub spec fn are_untouched(shadow: Shadow, earlier: Shadow) -> Bool {
  identical(shadow.cells.of(text_end), earlier.cells.of(text_end))
    and identical(shadow.cells.of(by_text.bucket), earlier.cells.of(by_text.bucket))
    and identical(shadow.cells.of(by_text.chain), earlier.cells.of(by_text.chain))
    and shadow.cells.counter(:last_name) == earlier.cells.counter(:last_name)
    and shadow.text == earlier.text
    and (earlier.is_faithful or not shadow.is_faithful)
}

pub spec fn wrote_only_names(shadow: Shadow, earlier: Shadow) -> Bool {
  Shadow { ..shadow, text: earlier.text }.wrote_only_since(earlier, [
    text_end,
    by_text.bucket,
    by_text.chain,
    Counter.last_name.field(),
  ])
}

pub proof fn zeros_store_the_empty_catalog() { claim Catalog {}.is_stored_in(Shadow {}) }

pub proof fn a_name_counts_as_its_event(
  catalog: Catalog,
  events: [Event],
  name: [u8],
  found: Event?,
) {
  require catalog.is_sound(), catalog.has_all(events)
  require match found {
    some(event) => catalog.has(event) and catalog.name_of(event) == name
    none => not catalog.names.has(name)
  }

  claim events.count(event => catalog.name_of(event) == name)
    == if found is some(event) { events.count_of(event) } else { 0 }
}

proof fn can_lay_out(names: [[u8]], ends: Column, text: [u8], name: [u8], written: [u8]) {
  spec start = ends.at(names.size)

  require are_laid_out(names, ends, text), names.size < max_id
  require if 0 <= start <= text.size { (text[..start] + name).is_prefix_of(written) }

  claim 0 <= start <= text.size
  claim are_laid_out(names + [name], ends.set(names.size + 1, start + name.size), written)

  the_ends_rise(names, ends, text, names.size)
}

proof fn the_ends_rise(names: [[u8]], ends: Column, text: [u8], last: Int) {
  require are_laid_out(names, ends, text), 0 <= last <= names.size
  claim every id in 0..=last { 0 <= ends.at(id) <= ends.at(last) <= text.size }

  if last > 0 { the_ends_rise(names, ends, text, last - 1) }
}

// These are the same ends, but those from `first` up to `limit` have moved by this distance.
spec fn are_moved(moved: Column, ends: Column, first: Int, limit: Int, distance: Int) -> Bool {
  every id: Int {
    moved.at(id) == ends.at(id) + if first <= id < limit { distance } else { 0 }
  }
}

proof fn can_respell(
  catalog: Catalog,
  ends: Column,
  text: [u8],
  id: Id,
  name: [u8],
  moved: Column,
  written: [u8],
) {
  spec names = catalog.names
  spec start = ends.at(id - 1)
  spec end = ends.at(id)
  spec last_end = ends.at(names.size)

  require are_laid_out(names, ends, text), 1 <= id <= names.size <= max_id
  require are_moved(moved, ends, id, names.size + 1, start + name.size - end)
  require if 0 <= start <= end <= last_end <= text.size {
    (text[..start] + name + text[end..last_end]).is_prefix_of(written)
  }

  claim are_laid_out(catalog.with_name(Event(id), name).names, moved, written)

  the_ends_rise(names, ends, text, names.size)
  the_ends_rise(names, ends, text, id - 1)

  prove every at in Int(id)..names.size { is_laid_out(names[at], at, moved, written) } by {
    the_ends_rise(names, ends, text, at)
  }
}

proof fn can_change(catalog: Catalog, event: Event, name: [u8], filing: Filing) {
  require catalog.is_sound(), catalog.has(event), catalog.is_free_for(name, event)
  require filing.first_in_limbo == no_record
  require every id: u32 {
    filing.has(id) == catalog.filing.has(id)
      and filing.hashes.at(id)
        == if id == u32(event) { hash_of(name) } else { catalog.filing.hashes.at(id) }
  }

  claim Catalog { ..catalog.with_name(event, name), filing }.is_sound()
}

spec fn Catalog.without_last(self) -> Catalog {
  Catalog {
    names: @names[..max(@names.size - 1, 0)],
    filing: @filing.without(u32.wrap(@names.size)),
  }
}

proof fn can_pop(catalog: Catalog, shadow: Shadow) {
  require catalog.is_stored_in(shadow), 1 <= catalog.names.size <= max_id
  claim catalog.without_last().is_sound() and catalog.without_last().is_spelled_in(shadow)
}

proof fn can_add(catalog: Catalog, name: [u8], filing: Filing) {
  require catalog.is_sound(), not catalog.names.has(name), filing.first_in_limbo == no_record
  require every id: u32 {
    if id == catalog.names.size + 1 {
      filing.has(id) and filing.hashes.at(id) == hash_of(name)
    } else {
      filing.has(id) == catalog.filing.has(id)
        and filing.hashes.at(id) == catalog.filing.hashes.at(id)
    }
  }

  claim Catalog { names: catalog.names + [name], filing }.is_sound()
}
