// A hash index over a table's records, with each bucket's records chained through one of their own
// fields. It uses linear hashing: every new record adds a bucket and splits one other, so the index
// is never rebuilt.
import ./failure { damaged }
import ./tables { Counter, Field, Id, Tables }

pub data Index {
  bucket: Field,     // a bucket's first record
  chain: Field,      // the next record in the same bucket
  last_id: Counter,  // the table's highest id, which is also the highest bucket
}

// Records are numbered from 1, so this ends a chain.
const no_record = 0

// Returns a mask of the bits that it takes to write this number.
fn mask_for(bucket: u32) -> u32 {
  var mask = bucket | (bucket >> 1)
  mask |= mask >> 2
  mask |= mask >> 4
  mask |= mask >> 8
  mask | (mask >> 16)
}

// Returns the bucket that was split to make this one.
fn parent_bucket(bucket: u32) -> u32 { bucket & (mask_for(bucket) >> 1) }

fn bucket_for(hash: u32, last_bucket: Id) -> u32 {
  claim result <= last_bucket

  mask = mask_for(last_bucket)
  if (hash & mask) <= last_bucket { hash & mask } else { hash & (mask >> 1) }
}

// So `add_record` only has to look through one bucket.
pub proof fn a_new_bucket_takes_only_from_its_parent(hash: u32, last: Id) {
  require last < tables.max_id

  claim bucket_for(hash, last + 1) == bucket_for(hash, last)
    or (bucket_for(hash, last + 1) == last + 1
      and bucket_for(hash, last) == parent_bucket(last + 1))

  // The mask stays as it is until the buckets fill it, and then it gains a bit.
  prove if last < mask_for(last) { mask_for(last + 1) == mask_for(last) } by bits
  prove last <= mask_for(last) by bits
  prove if last == mask_for(last) {
    (mask_for(last + 1) >> 1) == last
      and mask_for(last + 1) == (last | (last + 1))
      and (last & (last + 1)) == 0
  } by bits

  low_bits_of_a_match(hash, mask_for(last + 1), last + 1)
  prove ((mask_for(last + 1) >> 1) & mask_for(last + 1)) == (mask_for(last + 1) >> 1) by bits
  if last == mask_for(last) { one_more_bit(hash, last) }
}

proof fn low_bits_of_a_match(hash: u32, mask: u32, bucket: u32) {
  claim if ((mask >> 1) & mask) == (mask >> 1) and (hash & mask) == bucket {
    (hash & (mask >> 1)) == (bucket & (mask >> 1))
  } by bits
}

proof fn one_more_bit(hash: u32, mask: Id) {
  require (mask & (mask + 1)) == 0
  claim (hash & mask) <= mask by bits
  claim if (hash & (mask | (mask + 1))) <= mask {
    (hash & (mask | (mask + 1))) == (hash & mask)
  } by bits
}

pub inline fn Index.bucket_of(self, edit tables: Tables, hash: u32) -> u32 {
  bucket_for(hash, tables.counter(@last_id))
}

// Returns the first record in the bucket that `is_wanted` accepts.
pub inline fn Index.find<E>(
  self,
  edit tables: Tables,
  bucket: u32,
  is_wanted: fn(edit Tables, Id) -> Bool fails E,
) -> Id? {
  var id = tables.get_id(@bucket, bucket)
  while id != no_record {
    if is_wanted(edit tables, id) { return id }
    id = tables.get_id(@chain, id)
  }

  none
}

pub inline fn Index.insert(self, edit tables: Tables, bucket: u32, id: Id) {
  tables.set(@chain, id, tables.get(@bucket, bucket))
  tables.set(@bucket, bucket, id)
}

pub inline fn Index.remove(self, edit tables: Tables, bucket: u32, id: Id) {
  after = tables.get(@chain, id)
  var before = tables.get(@bucket, bucket)
  if before == id {
    tables.set(@bucket, bucket, after)
    return
  }

  while before != no_record {
    next = tables.get(@chain, before)
    if next == id {
      tables.set(@chain, before, after)
      return
    }

    before = next
  }

  fail damaged("record {id} is missing from {@bucket.table.name}")
}

// Returns the id for a new record, which isn't in the index yet.
pub fn Index.add_record<E>(
  self,
  edit tables: Tables,
  hash_of: fn(edit Tables, Id) -> u32 fails E,
) -> Id {
  new_id = tables.new_id(@last_id)
  parent = parent_bucket(new_id)
  var id = tables.get_id(@bucket, parent)
  tables.set(@bucket, parent, no_record)
  while id != no_record {
    next = tables.get_id(@chain, id)
    @insert(edit tables, bucket_for(hash_of(edit tables, id), new_id), id)
    id = next
  }

  new_id
}

// Counts the records in the index, and fails if a chain goes round in a circle or out of the table.
pub fn Index.count_entries(self, edit tables: Tables) -> Int {
  last_id = tables.counter(@last_id)
  if last_id > tables.capacity(@chain.table) { fail damaged("{@chain.table.name} is cut short") }

  var count = 0
  for bucket in 0..=last_id {
    var id = tables.get_id(@bucket, bucket)
    while id != no_record {
      count += 1
      if id > last_id or count > last_id { fail damaged("{@bucket.table.name} has a broken chain") }
      id = tables.get_id(@chain, id)
    }
  }

  count
}
