// Keeps several growing arrays of records in one file, where layout.stet says. A table reads as
// zeros wherever it hasn't been written, and takes pages from the end of the file as it needs them.
import ./cache { Cache }
import ./failure { StoreError, damaged }
import ./layout { Counter, Field, Table, directory_entry, locate }
import ./page
import ./page_file { Committed }
import ./proofs/shadow { Shadow, shadow_of_zeros }

// A link to a record spends one of its 32 bits on saying which table the record is in.
pub const max_id = (1 << 31) - 1
pub type Id = u32 where it <= max_id

pub type Tables {
  cache: Cache,
  pages: List<List<page.Number>>,  // for each table, its pages in order
  pub readonly shadow: ProofOnly<Shadow>,
}

pub fn Tables.load(take cache: Cache, shadow: ProofOnly<Shadow> = shadow_of_zeros()) -> Tables {
  claim if succeeds { identical(result.shadow, shadow) }

  pages =
    layout.pages_by_table(cache.page_count(), number => cache.view(number, bytes => copy bytes))
  Tables { cache, pages, shadow }
}

pub fn Tables.commit(take self) -> Committed {
  claim if succeeds { Cache.commit returned result }

  @cache.commit()
}

pub fn Tables.bytes_on_disk(self) -> Int { Int(@cache.file_length()) * page.size }

pub fn Tables.has_versions(self) -> Bool { @cache.has_versions() }

// Reads every page, and so tests every checksum.
pub fn Tables.verify_pages(edit self) {
  for number in 1..@cache.page_count() { _ = @cache.view(number, bytes => bytes.size) }
}

// Returns how many records fit in the pages that a table has.
pub fn Tables.capacity(self, table: Table) -> Int {
  @pages[Int(table)].size * (page.content_size / table.record_size)
}

pub inline fn Tables.get(edit self, field: Field, record: Int) -> u32 {
  claim if succeeds { @shadow.read_since(old @shadow, field, record, result) }

  (index, at) = locate(field.table, record)
  value = if @pages[Int(field.table)].get(index) is some(number) {
    @cache.view(number, bytes => bytes.load_le32(at + field.offset))
  } else {
    0
  }

  @shadow = proof_only(@shadow.after_read(field, record, value))
  value
}

pub inline fn Tables.set(edit self, field: Field, record: Int, value: u32) {
  claim if succeeds { @shadow.wrote_since(old @shadow, field, record, value) }

  (index, at) = locate(field.table, record)
  number = @page_to_change(field.table, index)
  @cache.change(number, (edit bytes) => bytes.store_le32(at + field.offset, value))
  @shadow = proof_only(@shadow.after_write(field, record, value))
}

// Reads a field of eight bytes.
pub inline fn Tables.get_long(edit self, field: Field, record: Int) -> Size {
  claim if succeeds { @shadow.read_since(old @shadow, field, record, result) }

  (index, at) = locate(field.table, record)
  value = if @pages[Int(field.table)].get(index) is some(number) {
    @cache.view(number, bytes => bytes.load_le64(at + field.offset))
  } else {
    0
  }

  @shadow = proof_only(@shadow.after_read(field, record, value))
  Size.of(value) else fail damaged("record {record} of {field.table.name} has an impossible length")
}

pub inline fn Tables.set_long(edit self, field: Field, record: Int, value: Size) {
  claim if succeeds { @shadow.wrote_since(old @shadow, field, record, value) }

  (index, at) = locate(field.table, record)
  number = @page_to_change(field.table, index)
  @cache.change(number, (edit bytes) => bytes.store_le64(at + field.offset, u64(value)))
  @shadow = proof_only(@shadow.after_write(field, record, value))
}

pub inline fn Tables.counter(edit self, counter: Counter) -> Id {
  claim if succeeds { @shadow.read_since(old @shadow, counter.field(), 0, result) }

  @get_id(counter.field(), 0)
}

pub inline fn Tables.set_counter(edit self, counter: Counter, value: Id) {
  claim if succeeds { @shadow.wrote_since(old @shadow, counter.field(), 0, value) }

  @set(counter.field(), 0, value)
}

// Reads a field that holds an id.
pub inline fn Tables.get_id(edit self, field: Field, record: Int) -> Id {
  claim if succeeds { @shadow.read_since(old @shadow, field, record, result) }

  Id.of(@get(field, record))
    else fail damaged("record {record} of {field.table.name} has an impossible id")
}

// Returns an id that hasn't been used before, given the counter that holds the last one.
pub fn Tables.new_id(edit self, last_id: Counter) -> Id {
  claim if succeeds { result >= 1 }
  claim if succeeds { @shadow.wrote_since(old @shadow, last_id.field(), 0, result) }

  claim if succeeds and @shadow.is_faithful { result == (old @shadow).cells.counter(last_id) + 1 }

  id = Id.of(Int(@counter(last_id)) + 1) else fail StoreError.full
  @set_counter(last_id, id)
  id
}

// Adds the bytes of `name_text` from `start` up to `end` to `out`.
pub fn Tables.read_text(edit self, start: Size, end: Size, edit out: List<u8>) {
  claim if succeeds { @shadow.only_read_since(old @shadow) }
  claim if succeeds and @shadow.is_faithful and start <= end <= @shadow.text.size {
    out == old out + @shadow.text[start..end]
  }

  spec before = out
  var position = start
  while position < end {
    (index, at) = locate(:name_text, position)
    number = @pages[Int(Table.name_text)].get(index) else fail damaged("a name's text is missing")
    size = min(end - position, page.content_size - at)
    @cache.view(number, bytes => out.extend(bytes[at..at + size]))
    position += size
  }

  @shadow = proof_only(
    @shadow.unless(start <= end <= @shadow.text.size and out != before + @shadow.text[start..end])
  )
}

pub fn Tables.write_text(edit self, start: Size, text: [u8]) {
  claim if succeeds { identical(@shadow, (old @shadow).after_text(start, text)) }

  var done = 0
  while done < text.size {
    (index, at) = locate(:name_text, start + done)
    number = @page_to_change(:name_text, index)
    size = min(text.size - done, page.content_size - at)
    @cache.change(number, (edit bytes) => bytes[at..at + size].copy_from(text[done..done + size]))
    done += size
  }

  @shadow = proof_only(@shadow.after_text(start, text))
}

// Puts `text` in place of the bytes from `start` up to `end`, and moves those from there up to
// `last_end` so that they follow it. It holds only about as much of them at a time as `text` has.
pub fn Tables.replace_text(edit self, start: Size, end: Size, last_end: Size, text: [u8]) {
  spec was = (old @shadow).text
  spec is_inside = start <= end <= last_end <= was.size
  claim if succeeds { @shadow.wrote_only_text_since(old @shadow) }
  claim if succeeds and @shadow.is_faithful and is_inside {
    (was[..start] + text + was[end..last_end]).is_prefix_of(@shadow.text)
  }

  var held = copy text, read_to = end, written_to = start
  while read_to < last_end {
    invariant if @shadow.is_faithful and is_inside {
      0 <= written_to <= read_to
        and end <= read_to <= last_end
        and @shadow.text.size == was.size
        and @shadow.text[read_to..] == was[read_to..]
        and @shadow.text[..written_to] + held == was[..start] + text + was[end..read_to]
    }

    next = min(read_to + max(text.size, page.content_size), last_end)
    @read_text(read_to, next, edit held)

    // Nothing is overwritten until it has been read.
    size = min(held.size, next - written_to)
    @write_text(written_to, held[..size])
    held.remove_range(0, size)
    (read_to, written_to) = (next, written_to + size)
  }

  @write_text(written_to, held)
}

inline fn Tables.page_to_change(edit self, table: Table, index: Int) -> page.Number {
  while @pages[Int(table)].size <= index { @add_page(table) }
  @pages[Int(table)][index]
}

fn Tables.add_page(edit self, table: Table) {
  var number = @cache.add_page()
  if directory_entry(number).0 == number { number = @cache.add_page() }

  (directory, place) = directory_entry(number)
  @cache.change(directory, (edit bytes) => bytes[place] = table.code)
  @pages[Int(table)].push(number)
}
