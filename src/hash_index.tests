import system { FakeDisk }
import ./proofs/filing { empty_filing }
import ./samples { new_tables }

const sample = Index {
  bucket: Field { table: :pair_buckets, offset: 0 },
  chain: Field { table: :nodes, offset: 12 },
  last_id: :last_node,
}

// With few hashes, chains get long.
type Hash = u32 where it < 24
type Step = add(Hash) | remove(pick: u8)

test "the index finds just the records that are in it" (steps: List<Step>)
    with Fs, Disk, FileInfo, FileControl = FakeDisk.new() {
  var tables = new_tables(), hashes = Map<Id, u32>(), removed = Set<Id>()
  var filing = empty_filing()
  for step in steps {
    match step {
      :add(hash) => {
        var split = sample.add_record(edit tables, edit filing)
        while split.waiting != no_record {
          waiting_hash = hashes[split.waiting]
          sample.refile(edit tables, edit split, waiting_hash, edit filing)
        }

        sample.insert(edit tables, hash, split.new_id, edit filing)
        hashes[split.new_id] = hash
      }
      :remove(pick) => if hashes.size > 0 {
        id = hashes.keys()[Int(pick) % hashes.size]
        if removed.has(id) {
          expect sample.remove(
            edit tables,
            hashes[id],
            id,
            edit filing,
          ) fails failure.StoreError.damaged(_)
        } else {
          sample.remove(edit tables, hashes[id], id, edit filing)
          removed.add(id)
        }
      }
    }
  }

  for id, hash in hashes {
    var found = sample.first(edit tables, hash, filing)
    while found != no_record and found != id { found = sample.next(edit tables, found, filing) }
    expect (found == no_record) == removed.has(id)
  }
}
