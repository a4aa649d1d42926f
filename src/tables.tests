import system { FakeDisk }
import ./samples { new_tables, open_tables }

with Fs, Disk, FileInfo, FileControl = FakeDisk.new()

type Record = Int where 0 <= it < 700
type Write { is_rule: Bool, record: Record, value: u32 }

fn last_field(is_rule: Bool) -> Field {
  if is_rule { Field { table: :rules, offset: 16 } } else { Field { table: :nodes, offset: 12 } }
}

test "tables that grow in turn keep their own records" (writes: List<Write>) {
  var tables = new_tables(cache_pages: 2), model = Map<(Bool, Int), u32>()
  for write in writes {
    key = (write.is_rule, Int(write.record))
    expect tables.get(last_field(write.is_rule), write.record) == (model.get(key) else 0)
    tables.set(last_field(write.is_rule), write.record, write.value)
    model[key] = write.value
  }

  _ = tables.commit()
  tables = open_tables()
  for (is_rule, record), value in model { expect tables.get(last_field(is_rule), record) == value }
}

type Step =
  | set(Table, Record, word: u8, value: u32)
  | set_long(Table, Record, word: u8, value: Size)
  | write_text(start: u16, text: List<u8>)
  | commit
  | abandon

type SmallCache = Int where 1 <= it <= 5

// The model has each byte that's been written, by its table and its place there.
type Model = Map<(Table, Int), u8>

fn put(edit model: Model, table: Table, start: Int, bytes: [u8]) {
  for at, byte in bytes { model[(table, start + at)] = byte }
}

fn bytes_in(model: Model, table: Table, start: Int, size: Size) -> List<u8> {
  List.filled_by(size, at => model.get((table, start + at)) else 0)
}

// Returns a field of this size, if the table's records have room for one.
fn pick_field(table: Table, word: u8, size: Int) -> Field? {
  if table.record_size < size { return none }
  Field { table, offset: 4 * (Int(word) % ((table.record_size - size) / 4 + 1)) }
}

fn expect_to_agree(edit tables: Tables, model: Model) {
  for (table, at), byte in model {
    if table == :name_text {
      var found = List<u8>()
      tables.read_text(at, at + 1, edit found)
      expect found == [byte]
    } else if at % 4 == 0 {
      field = Field { table, offset: at % table.record_size }
      expect tables.get(field, at / table.record_size).le_bytes() == bytes_in(model, table, at, 4)
    }
  }
}

// The proofs about the grammar take this for granted.
test "every table reads back what it was given, and zeros elsewhere" (
  steps: List<Step>,
  cache_pages: SmallCache,
) {
  var tables = new_tables(cache_pages), model = Model(), committed = Model()
  for step in steps {
    match step {
      :set(table, record, word, value) => if pick_field(table, word, 4) is some(field) {
        start = record * table.record_size + field.offset
        expect tables.get(field, record).le_bytes() == bytes_in(model, table, start, 4)
        tables.set(field, record, value)
        put(edit model, table, start, value.le_bytes())
      }
      :set_long(table, record, word, value) => if pick_field(table, word, 8) is some(field) {
        tables.set_long(field, record, value)
        expect tables.get_long(field, record) == value
        put(edit model, table, record * table.record_size + field.offset, u64(value).le_bytes())
      }
      :write_text(start, text) => {
        tables.write_text(start, text)
        put(edit model, :name_text, start, text)
      }
      :commit => {
        _ = tables.commit()
        (tables, committed) = (open_tables(cache_pages), copy model)
      }
      :abandon => {
        _ = take tables
        (tables, model) = (open_tables(cache_pages), copy committed)
      }
    }
  }

  expect_to_agree(edit tables, model)
}

test "text runs on from one page to the next" {
  var tables = new_tables(), found = List<u8>()
  text = List.filled_by(3 * page.size, i => u8(i % 251))
  tables.write_text(4000, text)
  tables.read_text(4000, 4000 + text.size, edit found)
  expect found == text
}

type TextSize = Int where 0 <= it <= 13_000

fn text_of(size: TextSize) -> List<u8> { List.filled_by(size, i => u8((size + i) % 251)) }

test "text that's replaced is followed by what followed it, whatever the sizes" (
  sizes: [TextSize; 4],
  cache_pages: SmallCache,
) {
  (before, replaced, after) = (text_of(sizes[0]), text_of(sizes[1]), text_of(sizes[2]))
  text = text_of(sizes[3])
  var tables = new_tables(cache_pages), found = List<u8>()
  tables.write_text(0, before + replaced + after)

  end = before.size + replaced.size
  tables.replace_text(before.size, end, end + after.size, text)
  tables.read_text(0, before.size + text.size + after.size, edit found)
  expect found == before + text + after
}

test "a table can outgrow the first directory" {
  var tables = new_tables()
  field = Field { table: :rules, offset: 12 }
  far = 204 * (layout.directory_period + 2)
  tables.set_long(field, far, 1 << 40)
  tables.set_counter(:last_rule, 7)
  _ = tables.commit()

  tables = open_tables()
  expect tables.get_long(field, far) == 1 << 40 and tables.get_long(field, far - 1) == 0
  expect tables.counter(:last_rule) == 7
}

test "a table that has used its last id is full" {
  var tables = new_tables()
  tables.set_counter(:last_node, max_id - 1)
  expect tables.new_id(:last_node) == max_id
  expect tables.new_id(:last_node) fails StoreError.full
}
