// What it means for an index to hold its records, and why a split loses none.
part of hash_index

// So `add_record` only has to look through one bucket.
pub proof fn a_new_bucket_takes_only_from_its_parent(hash: u32, last: Id) {
  require last < tables.max_id

  claim bucket_for(hash, last + 1) == bucket_for(hash, last)
    or (bucket_for(hash, last + 1) == last + 1
      and bucket_for(hash, last) == parent_bucket(last + 1))

  // The mask stays as it is until the buckets fill it, and then it gains a bit.
  prove if last < mask_for(last) { mask_for(last + 1) == mask_for(last) } by bits
  prove last <= mask_for(last) by bits
  prove if last == mask_for(last) {
    (mask_for(last + 1) >> 1) == last
      and mask_for(last + 1) == (last | (last + 1))
      and (last & (last + 1)) == 0
  } by bits

  low_bits_of_a_match(hash, mask_for(last + 1), last + 1)
  prove ((mask_for(last + 1) >> 1) & mask_for(last + 1)) == (mask_for(last + 1) >> 1) by bits
  if last == mask_for(last) { one_more_bit(hash, last) }
}

proof fn low_bits_of_a_match(hash: u32, mask: u32, bucket: u32) {
  claim if ((mask >> 1) & mask) == (mask >> 1) and (hash & mask) == bucket {
    (hash & (mask >> 1)) == (bucket & (mask >> 1))
  } by bits
}

proof fn one_more_bit(hash: u32, mask: Id) {
  require (mask & (mask + 1)) == 0
  claim (hash & mask) <= mask by bits
  claim if (hash & (mask | (mask + 1))) <= mask {
    (hash & (mask | (mask + 1))) == (hash & mask)
  } by bits
}

spec fn home(hash: Int, last: Int) -> Int {
  opaque

  claim 0 <= result <= tables.max_id

  if u32.of(hash) is some(known) and Id.of(last) is some(bucket) {
    bucket_for(known, bucket)
  } else {
    0
  }
}

// The chains are whole, and each record is in the bucket for its hash, unless a split has it.
pub spec fn is_filed(filing: Filing, heads: Column, links: Column, last: Int) -> Bool {
  opaque

  filing.is_chained(heads, links) and every id: u32 {
    if filing.has(id) {
      id <= last
        and 0 <= filing.hashes.at(id) <= u32.max_value()
        and (filing.buckets.at(id) == limbo
          or filing.buckets.at(id) == home(filing.hashes.at(id), last))
    }
  }
}

pub spec fn Index.holds(self, cells: Cells, filing: Filing) -> Bool {
  is_filed(filing, cells.of(@bucket), cells.of(@chain), cells.counter(@last_id))
}

// That, with no split under way, as far as the reads have agreed.
pub spec fn Index.is_ready(self, shadow: Shadow, filing: Filing) -> Bool {
  if shadow.is_faithful {
    @holds(shadow.cells, filing) and filing.first_in_limbo == no_record
  } else {
    true
  }
}

// The records outside the index haven't had their links written since `earlier`.
pub spec fn Index.spares_others(self, cells: Cells, earlier: Cells, filing: Filing) -> Bool {
  every id: u32 {
    filing.has(id) or cells.of(@chain).at(id) == earlier.of(@chain).at(id)
  }
}

pub proof fn filed_records_are_in_range(index: Index, cells: Cells, filing: Filing) {
  require index.holds(cells, filing)
  claim every id: u32 {
    if filing.has(id) {
      1 <= id <= cells.counter(index.last_id) and cells.of(index.chain).at(id) <= tables.max_id
    }
  }
}

proof fn only_the_parent_loses_records(new_id: Id) {
  require new_id >= 1
  claim every hash: u32 {
    home(hash, new_id) == home(hash, new_id - 1) or home(hash, new_id - 1) == parent_bucket(new_id)
  } by {
    a_new_bucket_takes_only_from_its_parent(hash, u32(new_id - 1))
  }
}

proof fn only_the_last_bucket_loses_records(last: Id) {
  require last >= 1
  claim every hash: u32 {
    home(hash, last - 1) == home(hash, last) or home(hash, last) == last
  } by {
    a_new_bucket_takes_only_from_its_parent(hash, u32(last - 1))
  }
}

pub proof fn a_waiting_record_is_filed(index: Index, cells: Cells, filing: Filing) {
  require index.holds(cells, filing), filing.first_in_limbo != no_record
  claim filing.has(filing.first_in_limbo)

  a_chain_starts_at_its_head(filing, cells.of(index.bucket), cells.of(index.chain), limbo)
}
