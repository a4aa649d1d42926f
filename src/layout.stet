// Where each table's records are among the pages. This reads no file itself, so any layer can ask.
//
// Page 1 is a directory, with a byte for each of the pages that follow it that says which table
// owns it. When a directory is full, the next page starts another.
import ./failure { damaged }
import ./page

// A table's code is how a directory names it, so it can never change.
pub table Table | code: u8 | record_size: Int {
  counters      | 1        | 20
  name_text     | 2        | 1
  names         | 3        | 12
  name_buckets  | 4        | 4
  nodes         | 5        | 16
  pair_buckets  | 6        | 4
  rules         | 7        | 20
  lane_1        | 8        | 16
  lane_2        | 9        | 16
  lane_3        | 10       | 16
  lane_4        | 11       | 16
}

// Four or eight bytes of each of a table's records, with the lowest first.
pub data Field { table: Table, offset: Int }

// The fields of the one record in the table `counters`. A counter's offset can never change.
pub table Counter | offset: Int {
  last_name       | 0
  last_node       | 4
  last_rule       | 8
  free_node       | 12
  free_rule       | 16
}

pub inline fn Counter.field(self) -> Field { Field { table: :counters, offset: @offset } }

// How many events a rule stands for. The first rule is the top one, so it has the store's total.
// A rule's other fields are in grammar.stet.
pub const rule_length = Field { table: :rules, offset: 12 }

pub const directory_period = 1 + page.content_size

// Returns the directory that lists a page, and the page's place in it. That's -1 for a directory.
pub fn directory_entry(number: page.Number) -> (page.Number, Int) {
  require number >= 1
  claim result.0 % directory_period == 1 and -1 <= result.1 < page.content_size
  claim number == result.0 + 1 + result.1

  distance = (number - 1) % directory_period
  (number - distance, Int(distance) - 1)
}

// Returns each table's pages in order, by reading the directories with `read_page`. With `until`,
// it stops at the first page of that table.
pub fn pages_by_table<E>(
  page_count: page.Number,
  read_page: fn(page.Number) -> List<u8> fails E,
  until: Table? = none,
) -> List<List<page.Number>> {
  var pages = List.filled(Table.all.size, List<page.Number>()), codes = List<u8>()
  for number in 1..page_count {
    (directory, place) = directory_entry(number)
    if directory == number {
      codes = read_page(directory)
      continue
    }

    owner = Table.all.find_where(table => table.code == codes[place])
      else fail damaged("page {number} belongs to no table")
    pages[owner].push(number)
    if Table.all[owner] == until { break }
  }

  pages
}

// Returns which of a table's pages a record is in, and where it starts there.
pub inline fn locate(table: Table, record: Int) -> (Int, Int) {
  require record >= 0
  claim 0 <= result.1 and result.1 + table.record_size <= page.content_size

  per_page = page.content_size / table.record_size
  (record / per_page, record % per_page * table.record_size)
}

pub proof fn records_do_not_overlap(table: Table, earlier: Size, later: Size) {
  require earlier < later

  spec a = locate(table, earlier)
  spec b = locate(table, later)
  claim a.0 < b.0 or (a.0 == b.0 and a.1 + table.record_size <= b.1)
}
