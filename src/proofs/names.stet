// What it means for the tables to hold a list of names.
part of names

// What the proofs know of the names. Event 1's is the first.
pub spec data Catalog { names: [[u8]] = [], filing: Filing = Filing {} }

pub spec fn Catalog.has(self, event: Event) -> Bool { 1 <= Int(event) <= @names.size }

pub spec fn Catalog.name_of(self, event: Event) -> [u8] { @names.get(Int(event) - 1) else [] }

pub spec fn Catalog.has_all(self, events: [Event]) -> Bool {
  opaque

  every event in events { @has(event) }
}

spec fn hash_of(name: [u8]) -> Int {
  opaque

  if name.size <= 1 << 48 { hash(name) } else { 0 }
}

// Each name lies between the end of the one before and its own.
spec fn are_laid_out(names: [[u8]], ends: Column, text: [u8]) -> Bool {
  opaque

  ends.at(0) == 0 and ends.at(names.size) == text.size and every at, name in names {
    0 <= ends.at(at) <= ends.at(at + 1) <= text.size and text[ends.at(at)..ends.at(at + 1)] == name
  }
}

spec fn Catalog.is_indexed(self) -> Bool {
  every id: u32 {
    if 1 <= id <= @names.size {
      @filing.has(id) and @filing.hashes.at(id) == hash_of(@names[id - 1])
    } else {
      not @filing.has(id)
    }
  }
}

// No two events have the same name.
pub spec fn Catalog.has_no_repeat(self) -> Bool {
  every later in 0..@names.size {
    every earlier in 0..later { @names[earlier] != @names[later] }
  }
}

pub spec fn Catalog.is_sound(self) -> Bool {
  opaque

  @is_indexed() and @has_no_repeat() and @filing.first_in_limbo == no_record
}

pub spec fn Catalog.is_spelled_in(self, shadow: Shadow) -> Bool {
  are_laid_out(@names, shadow.cells.of(text_end), shadow.text)
}

pub spec fn Catalog.is_stored_in(self, shadow: Shadow) -> Bool {
  @is_sound()
    and @is_spelled_in(shadow)
    and shadow.cells.counter(:last_name) == @names.size
    and by_text.holds(shadow.cells, @filing)
}

pub spec fn are_untouched(shadow: Shadow, earlier: Shadow) -> Bool {
  identical(shadow.cells.of(text_end), earlier.cells.of(text_end))
    and identical(shadow.cells.of(by_text.bucket), earlier.cells.of(by_text.bucket))
    and identical(shadow.cells.of(by_text.chain), earlier.cells.of(by_text.chain))
    and shadow.cells.counter(:last_name) == earlier.cells.counter(:last_name)
    and shadow.text == earlier.text
    and (earlier.is_faithful or not shadow.is_faithful)
}

pub spec fn wrote_only_names(shadow: Shadow, earlier: Shadow) -> Bool {
  Shadow { ..shadow, text: earlier.text }.wrote_only_since(earlier, [
    text_end,
    by_text.bucket,
    by_text.chain,
    Counter.last_name.field(),
  ])
}

pub proof fn zeros_store_the_empty_catalog() { claim Catalog {}.is_stored_in(Shadow {}) }

pub proof fn a_name_counts_as_its_event(
  catalog: Catalog,
  events: [Event],
  name: [u8],
  found: Event?,
) {
  require catalog.is_sound(), catalog.has_all(events)
  require match found {
    some(event) => catalog.has(event) and catalog.name_of(event) == name
    none => not catalog.names.has(name)
  }

  claim events.count(event => catalog.name_of(event) == name)
    == if found is some(event) { events.count_of(event) } else { 0 }
}

proof fn can_lay_out(names: [[u8]], ends: Column, text: [u8], name: [u8]) {
  require are_laid_out(names, ends, text), names.size < max_id
  claim ends.at(names.size) == text.size
  claim are_laid_out(names + [name], ends.set(names.size + 1, text.size + name.size), text + name)
}

proof fn can_add(catalog: Catalog, name: [u8], filing: Filing) {
  require catalog.is_sound(), not catalog.names.has(name), filing.first_in_limbo == no_record
  require every id: u32 {
    if id == catalog.names.size + 1 {
      filing.has(id) and filing.hashes.at(id) == hash_of(name)
    } else {
      filing.has(id) == catalog.filing.has(id)
        and filing.hashes.at(id) == catalog.filing.hashes.at(id)
    }
  }

  claim Catalog { names: catalog.names + [name], filing }.is_sound()
}
