import system { FakeDisk }
import ./samples { disk_reads_of, new_tables }

with Fs, Disk, FileInfo, FileControl = FakeDisk.new()

test "each name gets one number, and reads back" (given: List<List<u8>>) {
  var tables = new_tables(), model = List<List<u8>>(), catalog = empty_catalog()
  for name in given + given {
    expect (find(edit tables, name) is none) == not model.has(name)
    model.push_unique(name)
    event = find_or_add(edit tables, name, edit catalog)
    expect model[Int(event) - 1] == name and name_of(edit tables, event) == name
  }

  expect count(edit tables) == model.size
}

test "names are still found after the tables have grown by several pages" {
  var tables = new_tables(cache_pages: 4), catalog = empty_catalog()
  for i in 1..=1500 {
    expect Int(find_or_add(edit tables, "door-{i}", edit catalog)) == i
  }

  for i in 1..=1500 { expect find(edit tables, "door-{i}") == Event(u32(i)) }
}

test "the names can shrink by several pages, and grow again" {
  var tables = new_tables(cache_pages: 16), catalog = empty_catalog()
  for i in 1..=1100 { _ = find_or_add(edit tables, "door-{i}", edit catalog) }
  for id in reverse 1..1000 { swap_remove(edit tables, Event(u32(id)), edit catalog) }
  verify(edit tables)
  for i in 1..=1100 { expect (find(edit tables, "door-{i}") is none) == (i < 1000) }

  for i in 1..=1100 { _ = find_or_add(edit tables, "door-{i}", edit catalog) }
  verify(edit tables)
  expect count(edit tables) == 1100
}

type Step = add(List<u8>) | change(pick: u8, List<u8>) | remove(pick: u8)

test "whatever is done to some names, the others keep theirs" (steps: List<Step>) {
  var tables = new_tables(), model = List<List<u8>>(), catalog = empty_catalog()
  for step in steps {
    match step {
      :add(name) => {
        _ = find_or_add(edit tables, name, edit catalog)
        model.push_unique(name)
      }
      :change(pick, name) => if model.size > 0 and not model.has(name) {
        at = Int(pick) % model.size
        change(edit tables, Event(u32(at + 1)), name, edit catalog)
        expect find(edit tables, replace(edit model[at], name)) is none
      }
      :remove(pick) => if model.size > 0 {
        at = Int(pick) % model.size
        swap_remove(edit tables, Event(u32(at + 1)), edit catalog)
        expect find(edit tables, model.swap_remove(at)) is none
      }
    }

    verify(edit tables)
    expect count(edit tables) == model.size
    for at, name in model { expect name_of(edit tables, Event(u32(at + 1))) == name }
  }
}

fn disk_reads_to_find(edit tables: Tables, name: [u8]) -> Int {
  disk_reads_of(() => { _ = find(edit tables, name) })
}

// A log that was open in a power cut may have a line like this.
test "a long run of zeros doesn't slow the search for other names" {
  var tables = new_tables(cache_pages: 1), catalog = empty_catalog()
  usual = ["door", "bell", "brake", "go"]
  for name in usual { _ = find_or_add(edit tables, name, edit catalog) }
  _ = find_or_add(edit tables, List.filled(400_001, u8(0)), edit catalog)

  for name in usual { expect disk_reads_to_find(edit tables, name) < 20 }
}

// A name is a letter, and then up to 60 pages of that letter.
type LongName { letter: u8, pages: Pages }
type Pages = Int where 0 <= it <= 60

test "the reads to find a short name don't depend on how long the others are" (
  others: [LongName; 3],
  wanted: [u8; 8],
) {
  var tables = new_tables(cache_pages: 1), catalog = empty_catalog()
  for other in others {
    _ = find_or_add(edit tables, List.filled(1 + other.pages * 4096, other.letter), edit catalog)
  }

  for letter in wanted {
    expect disk_reads_to_find(edit tables, [letter]) <= 5 * (others.size + 1)
  }
}
