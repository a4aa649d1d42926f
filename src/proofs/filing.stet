// Which records a hash index holds, and what it means for its chains to agree.
import /src/tables { max_id }
import ./shadow { Column }

// While a bucket is split, the records that it had wait in this one.
pub const limbo = -1

pub spec data Filing {
  hashes: Column = Column.zeros(),
  buckets: Column = Column.zeros(),
  ranks: Column = Column.zeros(),  // these fall along a chain, and are 0 outside the index
  first_in_limbo: Int = 0,
}

pub fn empty_filing() -> ProofOnly<Filing> { proof_only(Filing {}) }

pub spec fn Filing.has(self, id: Int) -> Bool { @ranks.at(id) > 0 }

// The same records have the same hashes, wherever they are.
pub spec fn Filing.has_the_same_as(self, other: Filing) -> Bool {
  every id: u32 {
    @has(id) == other.has(id) and @hashes.at(id) == other.hashes.at(id)
  }
}

pub spec fn Filing.adds_to(self, earlier: Filing, id: u32, hash: u32) -> Bool {
  @first_in_limbo == earlier.first_in_limbo
    and identical(@hashes, earlier.hashes.set(id, hash))
    and every other: u32 { @has(other) == (other == id or earlier.has(other)) }
}

// Following the chain from `from` comes to `id`.
pub spec fn Filing.leads_to(self, from: Int, id: Int) -> Bool {
  @has(from)
    and @has(id)
    and @buckets.at(from) == @buckets.at(id)
    and @ranks.at(id) <= @ranks.at(from)
}

pub spec fn Filing.first_in(self, heads: Column, bucket: Int) -> Int {
  if bucket == limbo { @first_in_limbo } else { heads.at(bucket) }
}

// Each bucket's chain goes once through each of its records, and through no others.
pub spec fn Filing.is_chained(self, heads: Column, links: Column) -> Bool {
  opaque

  (every bucket: Int {
    first = @first_in(heads, bucket)
    first == 0 or (@has(first) and @buckets.at(first) == bucket)
  })
    and (every id: Int {
      if @has(id) {
        1 <= id <= max_id
          and limbo <= @buckets.at(id) <= max_id
          and @leads_to(@first_in(heads, @buckets.at(id)), id)
          and (links.at(id) == 0 or (links.at(id) != id and @leads_to(id, links.at(id))))
      }
    })
    and every from: Int {
      every id: Int {
        if from != id and @leads_to(from, id) {
          @ranks.at(id) < @ranks.at(from) and @leads_to(links.at(from), id)
        }
      }
    }
}

pub spec fn Filing.with_first(self, heads: Column, bucket: u32, id: u32, hash: u32) -> Filing {
  Filing {
    ..self,
    hashes: @hashes.set(id, hash),
    buckets: @buckets.set(id, bucket),
    ranks: @ranks.set(id, max(@ranks.at(heads.at(bucket)), 0) + 1),
  }
}

pub spec fn Filing.without(self, id: u32) -> Filing { Filing { ..self, ranks: @ranks.set(id, 0) } }

pub spec fn Filing.with_limbo(self, heads: Column, bucket: u32) -> Filing {
  Filing {
    ..self,
    buckets: @buckets.replace(bucket, limbo, max_id),
    first_in_limbo: heads.at(bucket),
  }
}

pub proof fn a_chain_starts_at_its_head(filing: Filing, heads: Column, links: Column, bucket: Int) {
  require filing.is_chained(heads, links), limbo <= bucket <= max_id

  spec first = filing.first_in(heads, bucket)
  claim not filing.has(0)
  claim first == 0 or (filing.has(first) and filing.buckets.at(first) == bucket)
  claim every id: u32 {
    if filing.has(id) and filing.buckets.at(id) == bucket { filing.leads_to(first, id) }
  }
}

pub proof fn a_chain_skips_nothing(filing: Filing, heads: Column, links: Column, from: u32) {
  require filing.is_chained(heads, links), filing.has(from)

  spec next = links.at(from)
  claim not filing.has(0) and 0 <= next <= max_id
  claim next == 0 or (next != from and filing.leads_to(from, next))
  claim every id: u32 {
    if id != from and filing.leads_to(from, id) { filing.leads_to(next, id) }
  }
}

pub proof fn can_insert(
  filing: Filing,
  heads: Column,
  links: Column,
  bucket: u32,
  id: u32,
  hash: u32,
) {
  require filing.is_chained(heads, links), 1 <= id <= max_id, bucket <= max_id, not filing.has(id)
  claim filing.with_first(heads, bucket, id, hash)
    .is_chained(heads.set(bucket, id), links.set(id, heads.at(bucket)))
}

pub proof fn can_remove_first(filing: Filing, heads: Column, links: Column, bucket: u32, id: u32) {
  require filing.is_chained(heads, links), bucket <= max_id, id != 0, heads.at(bucket) == id
  claim filing.without(id).is_chained(heads.set(bucket, links.at(id)), links)

  a_chain_starts_at_its_head(filing, heads, links, bucket)
  a_chain_skips_nothing(filing, heads, links, id)
}

pub proof fn can_remove_next(filing: Filing, heads: Column, links: Column, before: u32, id: u32) {
  require filing.is_chained(heads, links),
    filing.has(id),
    filing.has(before),
    links.at(before) == id
  claim filing.without(id).is_chained(heads, links.set(before, links.at(id)))
}

pub proof fn can_enter_limbo(filing: Filing, heads: Column, links: Column, bucket: u32) {
  require filing.is_chained(heads, links), filing.first_in_limbo == 0
  claim filing.with_limbo(heads, bucket).is_chained(heads.set(bucket, 0), links)
}

pub proof fn can_leave_limbo(filing: Filing, heads: Column, links: Column, id: u32) {
  require filing.is_chained(heads, links), filing.first_in_limbo == id, id != 0
  claim Filing { ..filing.without(id), first_in_limbo: links.at(id) }.is_chained(heads, links)

  a_chain_starts_at_its_head(filing, heads, links, limbo)
  a_chain_skips_nothing(filing, heads, links, id)
}

pub proof fn zeros_are_chained() { claim Filing {}.is_chained(Column.zeros(), Column.zeros()) }
