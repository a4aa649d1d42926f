import system { FakeDisk }
import ./proofs/filing { empty_filing }
import ./samples { new_tables }

const sample = Index {
  bucket: Field { table: :pair_buckets, offset: 0 },
  chain: Field { table: :nodes, offset: 12 },
  last_id: :last_node,
}

// With few hashes, chains get long.
type Hash = u32 where it < 24
type Step = add(Hash) | remove(pick: u8) | drop

fn refile_all(edit tables: Tables, first: Id, hashes: Map<Id, u32>) {
  var waiting: Id = first, filing = empty_filing()
  while waiting != no_record {
    hash = hashes[waiting]
    sample.refile(edit tables, edit waiting, hash, edit filing)
  }
}

test "the index finds just the records that are in it" (steps: List<Step>)
    with Fs, Disk, FileInfo, FileControl = FakeDisk.new() {
  var tables = new_tables(), hashes = Map<Id, u32>(), removed = Set<Id>()
  var filing = empty_filing()
  for step in steps {
    match step {
      :add(hash) => {
        split = sample.add_record(edit tables, edit filing)
        refile_all(edit tables, split.waiting, hashes)
        sample.insert(edit tables, hash, split.new_id, edit filing)
        hashes[split.new_id] = hash
      }
      :remove(pick) => if hashes.size > 0 {
        id = hashes.keys()[Int(pick) % hashes.size]
        if removed.has(id) {
          expect sample.remove(
            edit tables,
            hashes[id],
            id,
            edit filing,
          ) fails failure.StoreError.damaged(_)
        } else {
          sample.remove(edit tables, hashes[id], id, edit filing)
          removed.add(id)
        }
      }
      :drop => if hashes.keys().last() is some(id) {
        if not removed.has(id) { sample.remove(edit tables, hashes[id], id, edit filing) }
        waiting = sample.drop_record(edit tables, edit filing)
        refile_all(edit tables, waiting, hashes)
        _ = hashes.swap_remove(id)
        _ = removed.swap_remove(id)
      }
    }
  }

  expect sample.count_entries(edit tables) == hashes.size - removed.size
  for id, hash in hashes {
    var found = sample.first(edit tables, hash, filing)
    while found != no_record and found != id { found = sample.next(edit tables, found, filing) }
    expect (found == no_record) == removed.has(id)
  }
}
