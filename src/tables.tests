import system { FakeDisk }
import ./samples { new_tables, open_tables }

with Fs, Disk, FileInfo, FileControl = FakeDisk.new()

type Record = Int where 0 <= it < 700
type Write { is_rule: Bool, record: Record, value: u32 }

fn last_field(is_rule: Bool) -> Field {
  if is_rule { Field { table: :rules, offset: 16 } } else { Field { table: :nodes, offset: 12 } }
}

test "tables that grow in turn keep their own records" (writes: List<Write>) {
  var tables = new_tables(cache_pages: 2), model = Map<(Bool, Int), u32>()
  for write in writes {
    key = (write.is_rule, Int(write.record))
    expect tables.get(last_field(write.is_rule), write.record) == (model.get(key) else 0)
    tables.set(last_field(write.is_rule), write.record, write.value)
    model[key] = write.value
  }

  _ = tables.commit()
  tables = open_tables()
  for (is_rule, record), value in model { expect tables.get(last_field(is_rule), record) == value }
}

test "text runs on from one page to the next" {
  var tables = new_tables(), found = List<u8>()
  text = List.filled_by(3 * page.size, i => u8(i % 251))
  tables.write_text(4000, text)
  tables.read_text(4000, 4000 + text.size, edit found)
  expect found == text
}

test "a table can outgrow the first directory" {
  var tables = new_tables()
  field = Field { table: :rules, offset: 12 }
  far = 204 * (directory_period + 2)
  tables.set_long(field, far, 1 << 40)
  tables.set_counter(:last_rule, 7)
  _ = tables.commit()

  tables = open_tables()
  expect tables.get_long(field, far) == 1 << 40 and tables.get_long(field, far - 1) == 0
  expect tables.counter(:last_rule) == 7
}

test "a table that has used its last id is full" {
  var tables = new_tables()
  tables.set_counter(:last_node, max_id - 1)
  expect tables.new_id(:last_node) == max_id
  expect tables.new_id(:last_node) fails StoreError.full
}
