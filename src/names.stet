// Gives each kind of event a number, so that its name is stored once. The names lie end to end in
// `name_text`, and a name's record says where it ends.
import xxh
import ./failure { damaged }
import ./hash_index { Index }
import ./tables { Field, Id, Tables, max_id }

pub type Event = distinct u32 where it <= max_id

const text_end = Field { table: :names, offset: 0 }

const by_text = Index {
  bucket: Field { table: :name_buckets, offset: 0 },
  chain: Field { table: :names, offset: 8 },
  last_id: :last_name,
}

// Events are numbered from 1 up to this.
pub fn count(edit tables: Tables) -> Id { tables.counter(:last_name) }

pub fn add_name_to(edit tables: Tables, event: Event, edit out: List<u8>) {
  start = tables.get_long(text_end, Int(event) - 1)
  tables.read_text(start, tables.get_long(text_end, Int(event)), edit out)
}

pub fn name_of(edit tables: Tables, event: Event) -> List<u8> {
  var name = List<u8>()
  add_name_to(edit tables, event, edit name)
  name
}

pub fn find(edit tables: Tables, name: [u8]) -> Event? {
  bucket = by_text.bucket_of(edit tables, hash(name))
  Event(try by_text.find(edit tables, bucket, (edit t, id) => name_of(edit t, Event(id)) == name))
}

pub fn find_or_add(edit tables: Tables, name: [u8]) -> Event {
  if find(edit tables, name) is some(known) { return known }

  id = by_text.add_record(edit tables, (edit t, other) => hash(name_of(edit t, Event(other))))
  start = tables.get_long(text_end, id - 1)
  tables.write_text(start, name)
  tables.set_long(text_end, id, start + name.size)
  by_text.insert(edit tables, by_text.bucket_of(edit tables, hash(name)), id)
  Event(id)
}

// Fails unless each name leads to its own number.
pub fn verify(edit tables: Tables) {
  last_id = count(edit tables)
  if by_text.count_entries(edit tables) != last_id { fail damaged("a name isn't in the index") }

  for id in 1..=last_id {
    name = name_of(edit tables, Event(id))
    if find(edit tables, name) != Event(id) { fail damaged("name {id} can't be looked up") }
  }
}

fn hash(name: [u8]) -> u32 { xxh.xxh32(name) }
