// Gives each kind of event a number, so that its name is stored once. The names lie end to end in
// `name_text`, and a name's record says where it ends.
part proofs/names

import xxh
import ./failure { damaged }
import ./hash_index { Index, a_waiting_record_is_filed, no_record }
import ./layout { Counter, Field }
import ./proofs/filing { Filing, zeros_are_chained }
import ./proofs/shadow { Column, Shadow }
import ./tables { Id, Tables, max_id }

pub type Event = distinct u32 where it <= max_id

const text_end = Field { table: :names, offset: 0 }

const by_text = Index {
  bucket: Field { table: :name_buckets, offset: 0 },
  chain: Field { table: :names, offset: 8 },
  last_id: :last_name,
}

pub fn empty_catalog() -> ProofOnly<Catalog> { proof_only(Catalog {}) }

// Events are numbered from 1 up to this.
pub fn count(edit tables: Tables) -> Id { tables.counter(:last_name) }

pub fn add_name_to(edit tables: Tables, event: Event, edit out: List<u8>) {
  claim if succeeds { tables.shadow.only_read_since(old tables.shadow) }
  claim every catalog: Catalog {
    if succeeds
        and tables.shadow.is_faithful
        and catalog.has(event)
        and catalog.is_spelled_in(old tables.shadow) {
      out == old out + catalog.name_of(event)
    }
  }

  start = tables.get_long(text_end, Int(event) - 1)
  tables.read_text(start, tables.get_long(text_end, Int(event)), edit out)
}

pub fn name_of(edit tables: Tables, event: Event) -> List<u8> {
  claim if succeeds { tables.shadow.only_read_since(old tables.shadow) }
  claim every catalog: Catalog {
    if succeeds
        and tables.shadow.is_faithful
        and catalog.has(event)
        and catalog.is_spelled_in(old tables.shadow) {
      result == catalog.name_of(event)
    }
  }

  var name = List<u8>()
  add_name_to(edit tables, event, edit name)
  name
}

// The sizes are compared first, so that a very long name isn't read in each search of its bucket.
fn is_named(edit tables: Tables, event: Event, name: [u8]) -> Bool {
  claim if succeeds { tables.shadow.only_read_since(old tables.shadow) }
  claim every catalog: Catalog {
    if succeeds
        and tables.shadow.is_faithful
        and catalog.has(event)
        and catalog.is_spelled_in(old tables.shadow) {
      result == (catalog.name_of(event) == name)
    }
  }

  size = tables.get_long(text_end, Int(event)) - tables.get_long(text_end, Int(event) - 1)
  size == name.size and name_of(edit tables, event) == name
}

pub fn find(
  edit tables: Tables,
  name: [u8],
  catalog: ProofOnly<Catalog> = empty_catalog(),
) -> Event? {
  claim if succeeds { tables.shadow.only_read_since(old tables.shadow) }
  claim if succeeds and tables.shadow.is_faithful and catalog.is_stored_in(old tables.shadow) {
    match result {
      some(event) => catalog.has(event) and catalog.name_of(event) == name
      none => not catalog.names.has(name)
    }
  }

  spec start = tables.shadow
  var id = by_text.first(edit tables, hash(name), proof_only(catalog.filing))
  while id != no_record {
    invariant tables.shadow.only_read_since(start)
    invariant if tables.shadow.is_faithful and catalog.is_stored_in(start) {
      catalog.filing.has(id) == (id != no_record) and every at, known in catalog.names {
        if known == name { catalog.filing.leads_to(id, at + 1) }
      }
    }

    if is_named(edit tables, Event(id), name) { return Event(id) }
    id = by_text.next(edit tables, id, proof_only(catalog.filing))
  }

  none
}

pub fn find_or_add(edit tables: Tables, name: [u8], edit catalog: ProofOnly<Catalog>) -> Event {
  proved require if tables.shadow.is_faithful { catalog.is_stored_in(tables.shadow) }
  claim if succeeds { wrote_only_names(tables.shadow, old tables.shadow) }

  // The event has this name, and the others keep theirs.
  claim if succeeds and tables.shadow.is_faithful {
    catalog.is_stored_in(tables.shadow)
      and catalog.has(result)
      and catalog.name_of(result) == name
      and (old catalog).names.is_prefix_of(catalog.names)
  }

  if find(edit tables, name, catalog) is some(known) { return known }

  var filing: ProofOnly<Filing> = proof_only(catalog.filing)
  id = add_record(edit tables, catalog, edit filing)
  spec ends = tables.shadow.cells.of(text_end)
  spec text = tables.shadow.text
  start = tables.get_long(text_end, id - 1)
  tables.write_text(start, name)
  tables.set_long(text_end, id, start + name.size)
  by_text.insert(edit tables, hash(name), id, edit filing)

  proof if tables.shadow.is_faithful {
    can_lay_out(catalog.names, ends, text, name, tables.shadow.text)
    can_add(catalog, name, filing)
  }

  catalog = proof_only(Catalog { names: catalog.names + [name], filing })
  Event(id)
}

fn add_record(
  edit tables: Tables,
  catalog: ProofOnly<Catalog>,
  edit filing: ProofOnly<Filing>,
) -> Id {
  proved require identical(filing, catalog.filing)
  proved require if tables.shadow.is_faithful { catalog.is_stored_in(tables.shadow) }
  spec index_fields = [by_text.bucket, by_text.chain, Counter.last_name.field()]
  claim if succeeds {
    tables.shadow.wrote_only_since(old tables.shadow, index_fields)
  }

  claim if succeeds and tables.shadow.is_faithful {
    by_text.is_ready(tables.shadow, filing)
      and filing.has_the_same_as(catalog.filing)
      and not filing.has(result)
      and result == catalog.names.size + 1
      and result == tables.shadow.cells.counter(:last_name)
  }

  split = by_text.add_record(edit tables, edit filing)
  refile_all(edit tables, split.waiting, catalog, edit filing)
  split.new_id
}

fn refile_all(
  edit tables: Tables,
  first: Id,
  catalog: ProofOnly<Catalog>,
  edit filing: ProofOnly<Filing>,
) {
  proved require if tables.shadow.is_faithful {
    catalog.is_sound()
      and catalog.is_spelled_in(tables.shadow)
      and by_text.holds(tables.shadow.cells, filing)
      and filing.has_the_same_as(catalog.filing)
      and filing.first_in_limbo == first
  }

  spec start = old tables.shadow
  claim if succeeds {
    tables.shadow.wrote_only_since(start, [by_text.bucket, by_text.chain])
  }

  claim if succeeds and tables.shadow.is_faithful {
    by_text.is_ready(tables.shadow, filing) and filing.has_the_same_as(catalog.filing)
  }

  var waiting: Id = first
  while waiting != no_record {
    invariant tables.shadow.wrote_only_since(start, [by_text.bucket, by_text.chain])
    invariant if tables.shadow.is_faithful {
      by_text.holds(tables.shadow.cells, filing)
        and filing.has_the_same_as(catalog.filing)
        and filing.first_in_limbo == waiting
    }

    proof if tables.shadow.is_faithful {
      a_waiting_record_is_filed(by_text, tables.shadow.cells, filing)
    }

    name = name_of(edit tables, Event(waiting))
    by_text.refile(edit tables, edit waiting, hash(name), edit filing)
  }
}

// Gives an event a name that no other has.
pub fn change(edit tables: Tables, event: Event, name: [u8], edit catalog: ProofOnly<Catalog>) {
  proved require if tables.shadow.is_faithful {
    catalog.is_stored_in(tables.shadow) and catalog.has(event) and catalog.is_free_for(name, event)
  }

  claim if succeeds { wrote_only_names(tables.shadow, old tables.shadow) }
  claim if succeeds and tables.shadow.is_faithful {
    catalog.is_stored_in(tables.shadow)
      and catalog.names == (old catalog).with_name(event, name).names
  }

  var filing: ProofOnly<Filing> = proof_only(catalog.filing)
  old_name = name_of(edit tables, event)
  by_text.remove(edit tables, hash(old_name), u32(event), edit filing)
  by_text.insert(edit tables, hash(name), u32(event), edit filing)
  respell(edit tables, u32(event), name, catalog)

  proof if tables.shadow.is_faithful { can_change(catalog, event, name, filing) }
  catalog = proof_only(Catalog { ..catalog.with_name(event, name), filing })
}

// The names that follow this one move to make room.
fn respell(edit tables: Tables, id: Id, name: [u8], catalog: ProofOnly<Catalog>) {
  spec was = old tables.shadow
  proved require if was.is_faithful {
    catalog.is_spelled_in(was) and 1 <= id <= catalog.names.size == was.cells.counter(:last_name)
  }

  claim if succeeds {
    Shadow { ..tables.shadow, text: was.text }.wrote_only_since(was, [text_end])
  }

  claim if succeeds and tables.shadow.is_faithful {
    catalog.with_name(Event(id), name).is_spelled_in(tables.shadow)
  }

  spec ends = was.cells.of(text_end)
  last_id = count(edit tables)
  (start, end) = (tables.get_long(text_end, id - 1), tables.get_long(text_end, id))
  tables.replace_text(start, end, tables.get_long(text_end, last_id), name)

  spec written = tables.shadow
  distance = start + name.size - end
  for moved in id..last_id + 1 {
    invariant tables.shadow.wrote_only_since(written, [text_end])
    invariant if tables.shadow.is_faithful {
      are_moved(tables.shadow.cells.of(text_end), ends, id, moved, distance)
    }

    tables.set_long(text_end, moved, tables.get_long(text_end, moved) + distance)
  }

  proof if tables.shadow.is_faithful {
    can_respell(catalog, ends, was.text, id, name, tables.shadow.cells.of(text_end), written.text)
  }
}

// Forgets an event's name. The last event takes its number, so that the numbers have no gap.
pub fn swap_remove(edit tables: Tables, event: Event, edit catalog: ProofOnly<Catalog>) {
  proved require if tables.shadow.is_faithful {
    catalog.is_stored_in(tables.shadow) and catalog.has(event)
  }

  claim if succeeds { wrote_only_names(tables.shadow, old tables.shadow) }
  claim if succeeds and tables.shadow.is_faithful {
    catalog.is_stored_in(tables.shadow) and catalog.swap_removes(old catalog, event)
  }

  last = Event(count(edit tables))
  name = pop(edit tables, edit catalog)
  if event != last { change(edit tables, event, name, edit catalog) }
}

// Forgets the last event's name, and returns it.
fn pop(edit tables: Tables, edit catalog: ProofOnly<Catalog>) -> List<u8> {
  proved require if tables.shadow.is_faithful {
    catalog.is_stored_in(tables.shadow) and catalog.names.size >= 1
  }

  claim if succeeds { wrote_only_names(tables.shadow, old tables.shadow) }
  claim if succeeds and tables.shadow.is_faithful {
    catalog.is_stored_in(tables.shadow)
      and catalog.names + [result] == (old catalog).names
      and not catalog.names.has(result)
  }

  id = count(edit tables)
  proof if tables.shadow.is_faithful { can_pop(catalog, tables.shadow) }
  name = name_of(edit tables, Event(id))
  var filing: ProofOnly<Filing> = proof_only(catalog.filing)
  by_text.remove(edit tables, hash(name), id, edit filing)
  waiting = by_text.drop_record(edit tables, edit filing)
  catalog = proof_only(catalog.without_last())
  refile_all(edit tables, waiting, catalog, edit filing)
  catalog = proof_only(Catalog { names: catalog.names, filing })
  name
}

// Fails unless each name leads to its own number.
pub fn verify(edit tables: Tables) {
  claim if succeeds { tables.shadow.only_read_since(old tables.shadow) }

  last_id = count(edit tables)
  if by_text.count_entries(edit tables) != last_id { fail damaged("a name isn't in the index") }

  for id in 1..=last_id {
    name = name_of(edit tables, Event(id))
    if find(edit tables, name) != Event(id) { fail damaged("name {id} can't be looked up") }
  }
}

fn hash(name: [u8]) -> u32 { xxh.xxh32(name) }
