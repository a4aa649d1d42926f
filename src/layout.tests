import ./failure { StoreError }

// The first directory has a page of names, and then nodes. The second has rules, and then nothing.
fn directory(number: page.Number) -> List<u8> {
  var codes = List.filled(page.content_size, if number == 1 { Table.nodes.code } else { 0 })
  codes[0] = if number == 1 { Table.names.code } else { Table.rules.code }
  codes
}

const second_directory: page.Number = 1 + directory_period

test "each table gets the pages that the directories list for it" {
  pages = pages_by_table(second_directory + 2, directory)
  expect pages[Int(Table.names)] == [2] and pages[Int(Table.rules)] == [second_directory + 1]
  expect pages[Int(Table.nodes)] == List.filled_by(page.content_size - 1, i => u32(3 + i))
  expect pages[Int(Table.counters)].is_empty()
}

test "a page that belongs to no table is damage, unless the search has stopped before it" {
  page_count = second_directory + 3
  expect pages_by_table(page_count, directory) fails StoreError.damaged(_)
  expect pages_by_table(page_count, directory, until: :rules)[Int(Table.rules)].size == 1
}
