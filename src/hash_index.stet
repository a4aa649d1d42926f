// A hash index over a table's records, with each bucket's records chained through one of their own
// fields. It uses linear hashing: every new record adds a bucket and splits one other, so the index
// is never rebuilt.
part proofs/hash_index

import ./failure { damaged }
import ./layout { Counter, Field }
import ./proofs/filing {
  Filing, a_chain_skips_nothing, a_chain_starts_at_its_head, can_enter_limbo, can_insert,
  can_leave_limbo, can_remove_first, can_remove_next, limbo,
}
import ./proofs/shadow { Cells, Column, Shadow }
import ./tables { Id, Tables }

pub data Index {
  bucket: Field,     // a bucket's first record
  chain: Field,      // the next record in the same bucket
  last_id: Counter,  // the table's highest id, which is also the highest bucket
} where bucket != chain and bucket.table != :counters and chain.table != :counters

// Records are numbered from 1, so this ends a chain.
pub const no_record = 0

// Returns a mask of the bits that it takes to write this number.
fn mask_for(bucket: u32) -> u32 {
  var mask = bucket | (bucket >> 1)
  mask |= mask >> 2
  mask |= mask >> 4
  mask |= mask >> 8
  mask | (mask >> 16)
}

// Returns the bucket that was split to make this one.
fn parent_bucket(bucket: u32) -> u32 { bucket & (mask_for(bucket) >> 1) }

fn bucket_for(hash: u32, last_bucket: Id) -> u32 {
  claim result <= last_bucket

  mask = mask_for(last_bucket)
  if (hash & mask) <= last_bucket { hash & mask } else { hash & (mask >> 1) }
}

inline fn Index.bucket_of(self, edit tables: Tables, hash: u32) -> u32 {
  claim if succeeds { tables.shadow.only_read_since(old tables.shadow) }
  claim if succeeds and tables.shadow.is_faithful {
    result == home(hash, tables.shadow.cells.counter(@last_id))
  }

  bucket_for(hash, tables.counter(@last_id))
}

// Starts a search, which goes on by `next` until it comes to `no_record`.
pub inline fn Index.first(self, edit tables: Tables, hash: u32, filing: ProofOnly<Filing>) -> Id {
  claim if succeeds { tables.shadow.only_read_since(old tables.shadow) }
  claim if succeeds and tables.shadow.is_faithful and @is_ready(old tables.shadow, filing) {
    filing.has(result) == (result != no_record) and every id: u32 {
      if filing.has(id) and filing.hashes.at(id) == hash { filing.leads_to(result, id) }
    }
  }

  tables.get_id(@bucket, @bucket_of(edit tables, hash))
}

pub inline fn Index.next(self, edit tables: Tables, after: Id, filing: ProofOnly<Filing>) -> Id {
  claim if succeeds { tables.shadow.only_read_since(old tables.shadow) }
  claim if succeeds
      and tables.shadow.is_faithful
      and @is_ready(old tables.shadow, filing)
      and filing.has(after) {
    filing.has(result) == (result != no_record) and every id: u32 {
      if id != after and filing.leads_to(after, id) { filing.leads_to(result, id) }
    }
  }

  tables.get_id(@chain, after)
}

pub inline fn Index.insert(
  self,
  edit tables: Tables,
  hash: u32,
  id: Id,
  edit filing: ProofOnly<Filing>,
) {
  proved require if tables.shadow.is_faithful {
    @holds(tables.shadow.cells, filing)
      and not filing.has(id)
      and 1 <= id <= tables.shadow.cells.counter(@last_id)
  }

  claim if succeeds {
    tables.shadow.wrote_only_since(old tables.shadow, [@bucket, @chain])
  }

  claim if succeeds and tables.shadow.is_faithful {
    @holds(tables.shadow.cells, filing)
      and filing.adds_to(old filing, id, hash)
      and @spares_others(tables.shadow.cells, (old tables.shadow).cells, filing)
  }

  spec heads = tables.shadow.cells.of(@bucket)
  spec links = tables.shadow.cells.of(@chain)
  bucket = @bucket_of(edit tables, hash)
  tables.set(@chain, id, tables.get(@bucket, bucket))
  tables.set(@bucket, bucket, id)

  proof if tables.shadow.is_faithful { can_insert(filing, heads, links, bucket, id, hash) }
  filing = proof_only(filing.with_first(heads, bucket, id, hash))
}

pub inline fn Index.remove(
  self,
  edit tables: Tables,
  hash: u32,
  id: Id,
  edit filing: ProofOnly<Filing>,
) {
  proved require if tables.shadow.is_faithful {
    @holds(tables.shadow.cells, filing) and filing.has(id)
  }

  claim if succeeds {
    tables.shadow.wrote_only_since(old tables.shadow, [@bucket, @chain])
  }

  claim if succeeds and tables.shadow.is_faithful {
    @holds(tables.shadow.cells, filing)
      and identical(filing, (old filing).without(id))
      and @spares_others(tables.shadow.cells, (old tables.shadow).cells, filing)
  }

  spec start = tables.shadow
  spec heads = start.cells.of(@bucket)
  spec links = start.cells.of(@chain)
  bucket = @bucket_of(edit tables, hash)
  after = tables.get(@chain, id)
  var before = tables.get(@bucket, bucket)
  if before == id {
    tables.set(@bucket, bucket, after)
    proof if tables.shadow.is_faithful { can_remove_first(filing, heads, links, bucket, id) }
    filing = proof_only(filing.without(id))
    return
  }

  while before != no_record {
    invariant tables.shadow.only_read_since(start) and identical(filing, old filing)
    invariant if tables.shadow.is_faithful {
      after == links.at(id) and (before == no_record or filing.has(before))
    }

    next = tables.get(@chain, before)
    proof if tables.shadow.is_faithful { a_chain_skips_nothing(filing, heads, links, before) }
    if next == id {
      tables.set(@chain, before, after)
      proof if tables.shadow.is_faithful { can_remove_next(filing, heads, links, before, id) }
      filing = proof_only(filing.without(id))
      return
    }

    before = next
  }

  fail damaged("record {id} is missing from {@bucket.table.name}")
}

// A new record, which isn't in the index yet, and the first of those that wait to be refiled.
pub data Split { new_id: Id, waiting: Id }

// Adds a record and its bucket. The caller then has to `refile` until no record is waiting.
pub fn Index.add_record(self, edit tables: Tables, edit filing: ProofOnly<Filing>) -> Split {
  proved require @is_ready(tables.shadow, filing)
  claim if succeeds { result.new_id >= 1 }
  claim if succeeds {
    tables.shadow.wrote_only_since(old tables.shadow, [@bucket, @last_id.field()])
  }

  claim if succeeds and tables.shadow.is_faithful {
    @holds(tables.shadow.cells, filing)
      and filing.has_the_same_as(old filing)
      and filing.first_in_limbo == result.waiting
      and result.new_id == tables.shadow.cells.counter(@last_id)
      and result.new_id == (old tables.shadow).cells.counter(@last_id) + 1
  }

  spec heads = tables.shadow.cells.of(@bucket)
  spec links = tables.shadow.cells.of(@chain)
  new_id = tables.new_id(@last_id)
  parent = parent_bucket(new_id)
  waiting = tables.get_id(@bucket, parent)
  tables.set(@bucket, parent, no_record)

  proof if tables.shadow.is_faithful {
    can_enter_limbo(filing, heads, links, parent)
    only_the_parent_loses_records(new_id)
  }

  filing = proof_only(filing.with_limbo(heads, parent))
  Split { new_id, waiting }
}

// Undoes `add_record`, once the last record is out of the index. Returns the first of those that
// were in its bucket, which wait to be refiled.
pub fn Index.drop_record(self, edit tables: Tables, edit filing: ProofOnly<Filing>) -> Id {
  spec last_id = (old tables.shadow).cells.counter(@last_id)
  proved require @is_ready(tables.shadow, filing)
  proved require if tables.shadow.is_faithful { last_id >= 1 and not filing.has(last_id) }
  claim if succeeds {
    tables.shadow.wrote_only_since(old tables.shadow, [@bucket, @last_id.field()])
  }

  claim if succeeds and tables.shadow.is_faithful {
    @holds(tables.shadow.cells, filing)
      and filing.has_the_same_as(old filing)
      and filing.first_in_limbo == result
      and tables.shadow.cells.counter(@last_id) == last_id - 1
  }

  spec heads = tables.shadow.cells.of(@bucket)
  spec links = tables.shadow.cells.of(@chain)
  last = tables.counter(@last_id)
  waiting = tables.get_id(@bucket, last)
  tables.set(@bucket, last, no_record)
  tables.set_counter(@last_id, last - 1)

  proof if tables.shadow.is_faithful {
    can_enter_limbo(filing, heads, links, last)
    only_the_last_bucket_loses_records(last)
  }

  filing = proof_only(filing.with_limbo(heads, last))
  waiting
}

// Puts the first waiting record, which has this hash, back in the index.
pub inline fn Index.refile(
  self,
  edit tables: Tables,
  edit waiting: Id,
  hash: u32,
  edit filing: ProofOnly<Filing>,
) {
  proved require if tables.shadow.is_faithful {
    @holds(tables.shadow.cells, filing)
      and filing.first_in_limbo == waiting
      and waiting != no_record
      and filing.hashes.at(waiting) == hash
  }

  claim if succeeds {
    tables.shadow.wrote_only_since(old tables.shadow, [@bucket, @chain])
  }

  claim if succeeds and tables.shadow.is_faithful {
    @holds(tables.shadow.cells, filing)
      and filing.has_the_same_as(old filing)
      and filing.first_in_limbo == waiting
      and @spares_others(tables.shadow.cells, (old tables.shadow).cells, filing)
  }

  spec heads = tables.shadow.cells.of(@bucket)
  spec links = tables.shadow.cells.of(@chain)
  id = waiting
  waiting = tables.get_id(@chain, id)

  proof if tables.shadow.is_faithful {
    a_chain_starts_at_its_head(filing, heads, links, limbo)
    can_leave_limbo(filing, heads, links, id)
  }

  filing = proof_only(Filing { ..filing.without(id), first_in_limbo: waiting })
  @insert(edit tables, hash, id, edit filing)
}

// Counts the records in the index, and fails if a chain goes round in a circle or out of the table.
pub fn Index.count_entries(self, edit tables: Tables) -> Int {
  claim if succeeds { tables.shadow.only_read_since(old tables.shadow) }

  last_id = tables.counter(@last_id)
  if last_id > tables.capacity(@chain.table) { fail damaged("{@chain.table.name} is cut short") }

  var count = 0
  for bucket in 0..=last_id {
    var id = tables.get_id(@bucket, bucket)
    while id != no_record {
      count += 1
      if id > last_id or count > last_id { fail damaged("{@bucket.table.name} has a broken chain") }
      id = tables.get_id(@chain, id)
    }
  }

  count
}
